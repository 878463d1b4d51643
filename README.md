# captions
This Stet package lays out text that glides across a screen, such as live comments over a video or the headlines of a news ticker. It gives each item a lane where it can't run into another, and delays or drops the item if there's no room. You supply the sizes and times, ask where everything is at any moment, and draw it yourself.

## An example
Make a program and add the package to it, where DIR is this folder:

    stet new example tool empty
    cd example
    stet add DIR you/captions

Put this in src/main.stet, and run it with `stet run src/main.stet`. It plans three items around a subtitle, adds a fourth as the video plays, and asks where they all are after four seconds.

```stet
import you/captions { Band, Item, Screen }

fn main() {
  screen = Screen { width: 1280, height: 160, lane_height: 40, gap: 16 }
  subtitle = Band { top: 120, height: 40, from: 0s, until: 30s }
  items = [
    Item { arrival: 0s, width: 200, height: 32 },
    Item { arrival: 0.5s, width: 600, height: 32, priority: 1 },
    Item { arrival: 1s, width: 300, height: 32, motion: :top, duration: 4s },
  ]

  var schedule = captions.plan(screen, items, [subtitle])
  schedule.add([Item { arrival: 3s, width: 100, height: 32 }], now: 3s)  // A live comment.

  for position in schedule.positions_at(4s) {
    Console.print("item {position.id} is at {position.x}, {position.y}")
  }
}
```

That prints:

    item 1 is at 457, 0
    item 0 is at 540, 40
    item 3 is at 1107, 40
    item 2 is at 490, 80

demo/main.stet is a longer program, which draws comments in a terminal.

## Screens, bands and items
A `Screen` is divided into *lanes* of `lane_height`, which are numbered from 0 at the top. Its `gap` is the least space between two items in a lane, and is 0 by default.

A `Band` is a strip across the whole screen that's kept clear, as for a subtitle. It keeps out any item that it would cover a part of. Without `from` and `until`, it's always there.

An `Item` either glides across the screen or stands still, and one that stands still is called a *notice*. An item *arrives* when you'd like it to appear, *enters* when it does appear, and *leaves* when it goes. If it can't enter within its *limit*, it's *dropped*, and isn't shown.

| Field | Default | Meaning |
|-|-|-|
| `arrival` | | When it arrives, counted from any starting point. |
| `width`, `height` | | Its size, which is at least 1. It takes up as many whole lanes as its height needs. |
| `priority` | `0` | A higher number is more important. |
| `motion` | `:glide` | `:glide` crosses from right to left. `:top` and `:bottom` are notices, which stand in the middle of a lane. |
| `duration` | `8s` | How long it's on screen. It glides the screen's width plus its own in that time, so wider is faster. |
| `max_delay` | `2s` | Its limit. `captions.longest_time` means as long as it takes. |

Distances are whole numbers below 2^31, in any unit. For motion that's smoother than a pixel, measure in 64ths of one. A size or a time that's out of range, or a band that ends before it begins, panics where you build it, so check a measured size with `Length.of(width)`.

## Making a plan
`plan(screen, items, bands)` returns a `Schedule`. The items may be in any order, and the bands can be left out. An item's id is its place in the list.

Items take turns to choose, by higher priority, then earlier arrival, then lower id. A lane is *blocked* for an item if it would stick out below the screen there, be in a band, or come closer than the gap to an item that chose before it. Each item takes the earliest time within its limit at which some lane isn't blocked. It then takes the highest such lane, or the lowest if it's a `:bottom` item. So a crowded plan sheds its least important items.

| Call | What it returns |
|-|-|
| `schedule.positions_at(time)` | The *frame* for that time, which lists the `id` and top left corner (`x`, `y`) of everything on screen, with `x` rounded down. You can ask for any time, in any order. |
| `schedule.position(id, time)` | The same for one item, or none if it isn't on screen. |
| `schedule.placement(id)` | The item's `lane`, and when it `enters` and `leaves`, or none if it was dropped. |
| `schedule.size()` | The number of items, including those that were dropped. Any call panics if it's given an id that isn't below this. |

A frame's list goes from the top lane down, and a tall item is listed under its first lane. Within a lane, items are in the order in which they entered, which isn't always left to right. Two that entered together are in the order in which they chose.

To glide from left to right, draw every item at `screen.width - x - item.width`, even a notice. Items that are mirrored and items that aren't can run into each other.

## Changing a schedule as it plays
Four *live calls* change a schedule. Each takes `now`, the time that you've played up to, so make it before you draw the frame for that time. An item *has entered* if it entered before `now`. A live call never moves such an item, but it can *cut* it, which makes it leave early.

| Call | What it does |
|-|-|
| `schedule.add(items, now)` | Adds items, with ids that go on from `schedule.size()`. |
| `schedule.take_down(ids, now)` | Cuts those of the items that are on screen at `now`, and drops for good those that haven't entered. One that has left stays as it was. Ids may repeat. |
| `schedule.add_bands(bands, now)` | Adds bands, each of which counts from its start or from `now`, whichever is later. If one would cover an item that has entered, that item is cut when the band begins to count. |
| `schedule.hold(ids, until, now)` | Keeps notices up for longer (see Holding a notice). Ids may repeat. |

Each call then plans whatever hasn't entered again, from `now`, around the items that have. So a placement can change, and a crowded-out item can get another chance, until the item has entered or its limit has passed. An item that's added after its limit has passed is dropped, even from an empty screen. An item can also lose its turn to one that a later call displaces, and so is never shown.

The four calls share one clock. Given an empty list, they only move it. They fail with `ClockWentBack` if `now` is earlier than it was last time, and then change nothing. To change the past or the screen, or to remove a band, make a new plan.

An item that's cut moves as before, and is on screen until just before its placement's `leaves`. It's in nobody's way from then on. A cut can be brought forward, but is never put off or undone, even if its cause goes away.

### Urgent items
If you give a `Screen` an `urgent_priority`, items of that priority or higher are *urgent*. By default none is. An urgent item never waits for a less important one, even if that has entered. It takes the earliest time at which some lane isn't blocked apart from such items, and cuts the ones in its way. If there's no such time within its limit, it's dropped and cuts nothing. In a first plan nothing has entered, so urgency changes nothing.

When an urgent item has a placement and is planned again, it keeps its lane if it can enter there at that earliest time with no further cut. Otherwise, of the lanes that it could take then, it prefers:
1. one that needs no cut;
2. then the one whose most important item to be cut has the lowest priority;
3. then the one with the fewest items to cut;
4. then the highest, or the lowest for a `:bottom` item.

The items that it cuts leave as it enters. But if it glides, a notice stays until it's reached. A gliding item *reaches* a notice at the last microsecond when it's still at least the gap to the notice's right, or as it enters if it never is.

### Holding a notice
`schedule.hold([id], until: 30s, now: 3s)` keeps a notice just where it is until just before 30 s, with the same id, lane and entry. It can be held again, and cut like any other item. A hold does nothing to an item that glides, hasn't entered, has left or was to stay that long anyway. One that leaves at `now` has left.

An urgent notice's hold doesn't stop for less important items. Each of those that has entered, and would run into it while it's held, is cut when it reaches the notice. How long each hold lasts is judged by the placements before the call, so the order of ids doesn't matter. If one hold's cut clears the way for another notice, you can hold that one again.

A notice may leave before `until`, so read `placement(id)` to see when:
- A hold ends when a band would cover the notice, or when it's reached by a gliding item that has already entered and that it may not cut. If that item is taken down, you can hold the notice again. Comments start to enter behind a notice a few seconds before it's due to leave, so hold it well ahead of that, or make it urgent.
- A hold does nothing to a notice that has been cut, even if the cut is still to come.
- A more important, urgent item that hasn't entered cuts a held notice that's now in its way, as it would any other.
- A hold may send urgent items that haven't entered to other lanes. They cut there as usual, even a notice that was just held, which may then leave sooner than it would have without the hold.

## Limits
- **A crowded live screen can shed important items that aren't urgent,** because they have to wait for whatever has entered. At 50 comments a second on 27 lanes, 1 of 200 important notices was shown. All of them were shown when they were urgent, or had a limit of 5 s.
- **In a live crowd, a long limit falls behind the video,** because each call plans all the waiting items again. A minute at 100 comments a second took 114 s with a limit of 30 s, and 5 s with a limit of 2 s. Speed, below, has the other costs.
- **A caller under `must only panic explicitly` has to test a frame's id** before it asks for that `placement`, as in `if position.id < schedule.size() { … }`. The test always passes, but Stet's prover doesn't find that by itself. It does know what `size()` is after a plan and after each live call, so the ids of the items that you've just given need no test.

## What's proved
Stet's prover has checked the following for every screen, list of items and list of bands, and after any number of live calls.
- No two items overlap at any instant, or come closer in a lane than the gap. No item is in a band while the band counts, or above or below the screen.
- No item enters before it arrives, or waits beyond its limit.
- A frame lists just what's on screen, in the order given above, at the positions that the placements and the time determine. So seeking gives what playing through would.
- Items take their turns, times and lanes as Making a plan and Urgent items say. So one waits or is dropped only if every lane is blocked, or it's taken down.
- Each live call does what its row in the table says, and keeps the clock as described. It changes no position before its `now`, and never puts off a cut.
- An item leaves early only for the causes given above, and at the times given there. It leaves late only if it's held, and a hold lasts as long as Holding a notice says, without the notice moving or blinking.
- A call with nothing new changes no placement, at the same time or later. That's a `hold` of items that can't be held, a `take_down` of items that have left or been dropped, or an `add_bands` of bands that cover no item as it's placed.
- Planning, reading a frame or a placement, and each live call all finish, with no panic and no overflow, provided that each id is below `size()`.

The proofs stop here:
- After a live call, the rules on blocked lanes cover only the time from its `now` on.
- A wait, a drop or a cut was needed by the plan as it stood then. The item that it was for may since have been moved, dropped, cut or taken down.
- An urgent item's lane is proved to be the best at its turn to choose. It may not be the best in the finished schedule, since later cuts can free other lanes.
- "Blocked" is judged by items' exact positions, before `x` is rounded, and over their whole paths, including the parts that are beyond the screen's edge. layout/geometry.stet and layout/rules/ have the definitions.
- Nothing is proved about how long a call takes. The proofs assume that Stet's own library does what it claims, and that memory doesn't run out, which it can on a screen with a huge number of lanes (see Speed).

## What's only tested
- The defaults, and the ranges of sizes and times, are as this page says.
- Urgency changes nothing in a first plan, and the order of a hold's ids changes no placement.
- A call with something new passes an urgent item's old lane on to that item's turn. Finding that lane, and keeping it once it's passed on, are proved.
- Adding an item that's due after all the others have left changes none of their placements.
- A call with an empty list stays cheap, however many lanes and items there are, and a lasting item doesn't slow later frames once it's taken down.
- A long limit costs about what a short one does, where items wait briefly or not at all, or can never fit. Bands cost about the same in any order. test/speed.stet times those.
- The example above prints what's shown. test/readme.sh runs it from this file, in a project of its own.
- A caller under `must only panic explicitly` can use ids as Limits says, and is refused if one may not be below `size()`. test/callers.sh proves and releases such callers, in a project of their own.
- The proofs' definitions say what this page does. In tiny worlds, the package is compared with a model that tries every lane at every microsecond, and with a player that moves items step by step. At real sizes, it's compared with a plain scheduler that finds each wait by bisection. test/large.stet does that for a plan of 200,000 items, for about 50,000 that are added live, and for about 17,000 with all three kinds of cut, and again with holds.

## Speed
bench/main.stet measured these on one core, with 27 lanes.

| Job | Time |
|-|-|
| Plan 100,000 items over two hours | 0.4 s |
| Plan 1,000,000 items over a minute, two hours or a day | 5 to 9 s, in 210 MB |
| Get a frame from that two-hour plan | 8 µs |
| Add 100 live items a second, a frame at a time | 0.6 ms a frame |
| Add 20 live comments a second for ten minutes, and an urgent notice every second | 0.3 s, and all 600 notices are shown, where 2 are without urgency |
| Add 20 live comments a second for ten minutes, and hold a name before each | 0.5 s |
| Plan 30,000 items that arrive in one second and wait without limit | 16 s |

The last grows with the square of the queue's length, so give items a short `max_delay` if they can arrive faster than they're shown. A live call with an empty list costs next to nothing, so you can call it on every frame. Any other costs as much as planning all that hasn't entered yet, so feed a live schedule as it plays, and don't load hours ahead. With 500,000 items ahead, taking one down or holding one takes 2 to 3 s. A schedule keeps every item, so that you can seek back.

These were measured by hand, and also grow faster than you might expect:
- **A live queue.** Each call plans the whole queue again. Adding 1,000 headlines that wait without limit, one at a time and much faster than one lane can show them, takes 5 s in all, and 2,000 take 40 s.
- **Lanes.** Each takes about 100 bytes, and every frame looks at all of them. So don't give a huge height to mean "no limit": 2^31 - 1 with lanes of 40 takes 5 GB, and a second a frame. Lanes that are much lower than the items are slow too. With 1,080 lanes of one pixel, 10,000 items take 6 to 9 s.
- **A very long schedule.** Putting an item or a band into a lane moves all the later ones along. One lane with 100,000 headlines of mixed priority takes 3 s, and with 400,000 it takes 40 s. A list of bands is sorted for you, so give `add_bands` many at once if they aren't in order of time.
- **A band that stays up and begins inside a lane.** An item that passes above it looks through all the earlier bands in that lane. With 20,000 subtitles there, 1,000,000 `:bottom` items take 18 s.
