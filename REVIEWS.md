# Reviews

## 2027-01-08, at fc7cf2e (after holds)
One bug, which is of speed. I found no wrong answer and no panic.

### What I tried
All of it went through a built program that adds the package, as a user would.
- 66,500 small random schedules of up to 25 live calls each, against a new model in exact fractions that tries every lane at every microsecond. They mixed all four calls, urgent, tall and over-wide items, ties, repeated ids, empty lists, a clock that goes back, and both ends of the ranges of times and priorities. Every placement and sampled frame agreed.
- The largest sizes, gap, durations and limits together, with a hold from the earliest time to the latest.
- Live streams of 100,000 and 400,000 items, with frames, take-downs, bands, urgent items and holds, one of them for ever. They took 3 s and 18 s.
- The same plan with only the limits or the priorities changed, and the gaps that are listed for the owner below.

### Bug: with no limit on waiting, a plan takes minutes even though nothing waits
**Input.** A day of comments at five a second, with two priorities. One in twenty stands at the top.

```stet
screen = Screen { width: 1920, height: 1080, lane_height: 40, gap: 16 }
items = List.filled_by(400_000, at => Item {
  arrival: at * 200ms,
  width: 40 + at * 37 % 600,
  height: 36,
  priority: if at % 10 == 0 { 0 } else { 1 },
  motion: if at % 20 == 0 { :top } else { :glide },
  max_delay: captions.longest_time,
})
schedule = captions.plan(screen, items)
```

**The right answer** is the plan in about half a second. Every item enters as it arrives, and 14 of the 27 lanes stay empty. With the default limit of 2 s, the very same placements come back in 0.5 s. README.md offers `longest_time` for "as long as it takes", and warns against it only if items "can arrive faster than they're shown". NOTES.md allows a queue of a thousand, and here there's no queue at all.

**What it did.** It gave the right placements after 200 s, and a second run, of just the code above, took 387 s. The time grows with the square of the number of items:

| Items | Limit of 2 s | `longest_time` |
|-|-|-|
| 100,000 | 0.2 s | 10 s |
| 200,000 | 0.2 s | 46 s |
| 400,000 | 0.5 s | 200 s |

With a limit of an hour, the 400,000 take 8 s. With no limit and one priority, they take 0.8 s.

A milder case has one priority, and bands. On that screen, 86,400 `:bottom` items of 300 by 36 arrive one a second and last 4 s, and a band with top 960 and height 120 is up for 3 s in every 5. Nothing waits. The plan takes 0.03 s with a limit of 2 s, and 3.2 s with none.

### For the owner to decide
These follow the rules as NOTES.md has them, so I don't count them as bugs, but each could hurt a user. The small cases use the screen, comments and notices of the ticket on holds, with an urgent priority of 5.

1. **On a busy screen, a hold usually stops short, and the call doesn't say so.** On one lane, plan a notice of priority 9 at 0 s and a comment at 2 s. At 3 s, hold the notice until 10 s. It leaves at 4.67 s, for a comment of priority 0. That's NOTES.md's first open question, and it isn't rare. On 27 lanes of live comments, I added 200 urgent `:top` notices, and held each until 15 s after it arrived. This many stopped short, all within 6.3 s of entering:

   | Comments a second | 4 s notice, held after 3 s | 4 s notice, held after 1 s | 2 s notice, held after 1 µs |
   |-|-|-|-|
   | 2 | 56 | 2 | 36 |
   | 20 | 200 | 92 | 199 |

   So README.md's advice to hold well ahead can't save a short notice. Should a hold, or at least an urgent notice's, cut the comments that are coming up behind it?
2. **A hold can take a notice off sooner.** On one lane, plan a notice at 0 s and a comment of priority 5 at 2 s. At 1 s, hold the notice until 10 s. It was to leave at 4 s, and now leaves at 2 s (NOTES.md's fourth question).
3. **A call with nothing to do can cut another item.** On two lanes, plan comment 0 and notice 1 at 0 s. At 2 s, add notice 2, of priority 5, and notice 3, of priority 6, which arrives at 4 s. Only comment 0 is cut, and both newcomers are on time. Still at 2 s, hold comment 0 until 0 s, which holds nothing but plans again. Notices 2 and 3 swap lanes, and notice 1 is now cut at 2 s too, though nobody enters sooner. Should an urgent item keep the lane that it has already cleared?
4. **A hold is lost to a cut whose cause has gone, or to the briefest band.** On one lane, plan a notice at 0 s. At 1 s, add an urgent one that arrives at 3 s. At 2 s, take that down and hold the first until 20 s. It leaves an empty screen at 3 s. With just a band of 1 µs at 5 s in place of the urgent notice, it leaves at 5 s (NOTES.md's third and second questions).
5. **An item that's added late can be dropped from an empty screen.** One with a limit of 0 s is, if `now` is 1 µs after its arrival.
6. **The stated limits of speed are real.** A live queue of 2,000 headlines took 31 s, and 100,000 bands listed latest first took 17 s. With two hours of 100,000 items loaded ahead, one `hold` took 0.6 s, which a viewer would see.

## 2027-01-08, at 5956042 (a second look at the same code)
One new bug, a mild one of speed. I found no answer that breaks a stated rule, and no panic. The bug in the review above is still open.

### What I tried
- Items that can never be shown, bands from several sources, crowded live streams with longer limits, one very slow item, a million items at one instant, taking everything down, and streams in which every item is urgent.
- A call that only plans again, on 3.7 million small live states. Without an urgent priority it never changed a placement. With one, see the first item for the owner.
- Whether a crowded live screen sheds the least important, against one plan of the same items.
- A caller built for JavaScript and for Wasm. On 20,000 random schedules with all four calls, and sizes and times of every magnitude, both gave the native build's checksum of placements and frames. JavaScript was 5 to 7 times slower on live streams.
- The demo, `stet release` of the package, and `stet release` and `stet prove deps` in a project that adds it. They pass, apart from the last item for the owner.

### Bug: with no limit on waiting, each item that can never fit slows every later call
**Input.** A ticker of two lanes, with the lower one always kept clear. A headline is added every 5 s for two weeks, and one in ten has two lines, so it never fits.

```stet
screen = Screen { width: 1920, height: 80, lane_height: 40, gap: 16 }
var schedule = captions.plan(screen, [], [Band { top: 40, height: 40 }])
for at in 0..241_920 {
  item = Item {
    arrival: at * 5s,
    width: 40 + at * 37 % 600,
    height: if at % 10 == 0 { 76 } else { 36 },
    max_delay: captions.longest_time,
  }
  schedule.add([item], now: item.arrival)
}
```

**The right answer** takes about 0.1 s. Each one-line headline enters as it arrives, and each tall one is dropped for good, since a band can't be removed. So there's no queue, and README.md only warns of items that arrive faster than they're shown. The same placements take 0.08 s with a limit of 2 s, and 0.04 s from one `plan` with no limit. So it isn't the bug above, which is in `plan` and needs two priorities or timed bands.

**What it did.** It gave the right placements after 233 s. The time grows with the square of the stream's length: 3.7 s for two days, 16 s for four and 51 s for seven. The last `add` took only 2 ms, so this hurts someone who replays a log, and not yet a viewer.

A day of comments at one a second took 107 s, against 0.05 s with a limit of 2 s. That screen was 320 high with a lasting band over its lowest 120, and one comment in twenty was 240 high. Items that are taller than the screen itself do it too, more mildly (1.7 s against 0.04 s). Taking down each dropped headline brings the ticker back to 0.08 s.

### For the owner to decide
These follow the rules as they're written, or limits that README.md names.

1. **Any unrelated call can drop an urgent item, and leave another cut for nobody.** This is a worse outcome of item 3 above. Use the ticket's screen, comments and notices, with three lanes and an urgent priority of 5.
   - Plan comment 0 at 0 s and notice 1 at 1 s, which take lanes 0 and 1.
   - At 1.5 s, add comment 2, which is 80 high, has priority 5 and arrives at 2 s, and notice 3, which has priority 6 and arrives at 3 s. Both are on time. Comment 2 takes lanes 0 and 1 and cuts notice 1 at 2 s, and notice 3 takes lane 2.
   - At 1.6 s, add a comment of priority 0 that's due at 60 s. Notice 3 moves to lane 1, which was cleared for comment 2, and **comment 2 is dropped**. Notice 1 still leaves at 2 s, though nothing enters then.

   It doesn't need a tall item, but it's rare: planning again left more items dropped in 445 of the 3.7 million states. Should an urgent item keep its lane when planning again wouldn't let it enter sooner?
2. **A crowded live screen can shed the most important items.** On 27 lanes, 1920 wide, I added 50 comments a second for ten minutes, 40 to 239 wide, and every 3 s one of them was a 1200-wide comment of priority 9. With the default limit, 17 of those 200 were shown, against 89% of the priority 0 ones. With 200-wide `:top` notices in their place, 1 was. All 200 are shown by one `plan`, with urgency, or if their limit is 5 s. README.md's first paragraph says that "crowded moments shed the least important", and only a row of its Speed table hints at this. Should it tell live callers to give important items a longer limit?
3. **A limit of 30 s is enough to fall behind a live video.** README.md's cure for a crowd is "a real `max_delay`". On 27 lanes, one minute of 100 comments a second, added a frame at a time, took 4 s with a limit of 2 s, 23 s with 10 s, and 114 s with 30 s. The last has more than the thousand waiting items that NOTES.md allows for.
4. **Two lists of bands that are each in order are slow when they're joined.** Two faces that are tracked through a two-hour film, with a band 300 high for each at 25 frames a second, took 119 s to plan. With the same bands sorted by `from`, it took 0.5 s. README.md's only example of this is a list that's latest first.
5. **A caller under `must only panic explicitly` couldn't pass a frame's id straight to `placement`.** Its release was refused, since the prover didn't find that `position.id` is below `size()`. It passed once the caller tested that itself.
