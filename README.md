# captions
A Stet package that assigns comments or headlines that glide across a screen to lanes. Faster ones never catch slower ones, and crowded moments shed the least important. You supply sizes and times, and draw the result yourself.

Add it with `stet add DIR you/captions`, where DIR is this folder.

```stet
import you/captions { Band, Item, Screen }

fn main() {
  screen = Screen { width: 1280, height: 160, lane_height: 40, gap: 16 }
  subtitle = Band { top: 120, height: 40, from: 0s, until: 30s }
  items = [
    Item { arrival: 0s, width: 200, height: 32 },
    Item { arrival: 0.5s, width: 600, height: 32, priority: 1 },
    Item { arrival: 1s, width: 300, height: 32, motion: :top, duration: 4s },
  ]

  var schedule = captions.plan(screen, items, [subtitle])
  schedule.add([Item { arrival: 3s, width: 100, height: 32 }], now: 3s)  // A live comment.

  for position in schedule.positions_at(4s) {
    Console.print("item {position.id} is at {position.x}, {position.y}")
  }
}
```

That prints:

    item 1 is at 457, 0
    item 0 is at 540, 40
    item 3 is at 1107, 40
    item 2 is at 490, 80

demo/main.stet is a whole program, which draws comments in a terminal.

## Calls
| Call | What it does |
|-|-|
| `plan(screen, items, bands)` | Returns a `Schedule`. Items may be in any order, and the bands can be left out. An item's id is its place in the list. |
| `schedule.positions_at(time)` | Lists the `id` and top left corner (`x`, `y`) of everything on screen. Call it for any time, in any order. |
| `schedule.position(id, time)` | The same for one item, or none if it isn't on screen. |
| `schedule.placement(id)` | The item's `lane`, and when it `enters` and `leaves`, or none if it was dropped. An id has to be below `schedule.size()`. |
| `schedule.add(items, now)` | Adds live items, with ids that go on from `schedule.size()`. Call it before you draw the frame for `now`. |
| `schedule.take_down(ids, now)` | Cuts those of the items that are on screen at `now`, and drops for good those that haven't entered. One that has left stays as it was. Ids may repeat, and have to be below `schedule.size()`. |
| `schedule.add_bands(bands, now)` | Adds bands, each of which counts from its start or from `now`, whichever is later. An entered item that one would cover is cut when it begins to count. |
| `schedule.hold(ids, until, now)` | Keeps those of the items that are stationary and showing where they are until just before `until`, if that's safe (see Holding a notice). Ids may repeat, and have to be below `schedule.size()`. |

A frame's list goes from the top lane down, and a tall item is listed under its first lane. Within a lane, items are in the order in which they entered, which isn't always left to right. Two that entered together go by higher priority, then earlier arrival, then lower id.

`add`, `take_down`, `add_bands` and `hold` share one clock. They never move an item that has entered, which means before `now`, and they plan the rest again from `now`. Given an empty list, they only move the clock. They fail with `ClockWentBack` if `now` is earlier than it was last time, and then change nothing. To change the past or the screen, or to remove a band, make a new plan.

| An `Item`'s field | Default | Meaning |
|-|-|-|
| `arrival` | | When it should enter, counted from any starting point. |
| `width`, `height` | | Its size, which is at least 1. It takes up as many whole lanes as its height needs. |
| `priority` | `0` | A higher number is more important. |
| `motion` | `:glide` | `:glide` crosses from right to left. `:top` and `:bottom` stand in the middle of a lane. |
| `duration` | `8s` | How long it's on screen. It glides the screen's width plus its own in that time, so wider is faster. |
| `max_delay` | `2s` | How long it may wait before it's dropped. `captions.longest_time` means as long as it takes. |

A `Screen`'s `gap` is the least space between two items in a lane, and is 0 by default. A `Band` is a strip across the screen, and keeps out any item that it would cover a part of. Without `from` and `until`, it's always there.

Distances are whole numbers below 2^31, in any unit, and `x` is rounded down. For motion that's smoother than a pixel, measure in 64ths of one. To glide from left to right, draw every item at `screen.width - x - item.width`, even a stationary one. Items that are mirrored and items that aren't can run into each other. A size or time that's out of its type's range panics where you build the Item, so check a measured one with `Length.of(width)`.

## Cuts and urgent items
An item that's cut moves as before, and is on screen until just before its placement's `leaves`. It's in nobody's way from then on. A cut can be brought forward, but is never put off or undone, even if its cause goes away.

A gliding item *reaches* a stationary one at the last microsecond when it's still at least the gap to its right, or as it enters if it never is.

Give a `Screen` an `urgent_priority`, and items of that priority or higher are urgent. By default none is. An urgent item never waits for an entered item of lower priority. It takes the earliest time at which some lane is safe apart from those, and cuts the ones in its way. If there's no such time within its limit, it's dropped and cuts nothing. When it has a placement and is planned again, it keeps its lane if it can enter there at that earliest time with no further cut. Otherwise, among those lanes, it prefers:
1. one that needs no cut;
2. then the one whose most important item to be cut has the lowest priority;
3. then the one with the fewest items to cut;
4. then the highest, or the lowest for a `:bottom` item.

Those items leave as it enters. But if it glides, a stationary one stays until it's reached, whether or not it's held.

In a first plan nothing has entered, so urgency changes nothing.

## Holding a notice
`schedule.hold([id], until: 30s, now: 3s)` keeps a `:top` or `:bottom` item up for longer, with the same id, lane and entry. It can be held again, and cut like any other item. A hold does nothing to an item that glides, hasn't entered, has left or was to stay that long anyway. One that leaves at `now` has left.

An urgent notice's hold doesn't stop for entered items of lower priority. Each of those that would run into it while it's held is cut when it reaches the notice. How long each hold lasts is judged by the placements before the call, so the order of ids doesn't matter. If one hold's cut clears the way for another notice, you can hold that one again.

A notice may leave before `until`, so read `placement(id)` to see when:
- A hold ends when a band would cover the notice, or when it's reached by a gliding item that has already entered and that it may not cut. If that item is taken down, you can hold the notice again. Comments start to enter behind a notice a few seconds before it's due to leave, so hold it well ahead of that, or make it urgent.
- A hold does nothing to a notice that has been cut, even if the cut is still to come.
- A more important, urgent item that hasn't entered cuts a held notice that's now in its way. If that item glides, the notice stays until it's reached.
- A hold may send urgent items that haven't entered to other lanes. They cut there as usual, even a notice that was just held, which may then leave sooner than it would have without the hold.

## What's proved
These hold for every screen, list of items and list of bands, and after any number of live calls, which are `add`, `take_down`, `add_bands` and `hold`.

On screen:
- No two items overlap at any instant, or come closer in a lane than the gap.
- No item is in a band while the band counts, or above or below the screen.
- A frame lists each item that's on screen once, in the order given under Calls, at the position that its placement and the time determine. So seeking gives what playing through would.

Waiting, and the choice of lane:
- No item enters before it arrives, or waits beyond its limit.
- An item is delayed or dropped only if every lane is blocked for all the time that it waits, or it's taken down. A lane is blocked if the item would stick out below the screen, be in a band, or come closer than the gap to an item that goes before it.
- Items go by higher priority, then earlier arrival, then lower id. In a live call, an item that has already entered goes before all that haven't, apart from urgent ones of higher priority.
- An item takes the highest lane that isn't blocked, or the lowest if it's a `:bottom` item. An urgent item instead keeps the lane that it had, if that needs no cut, or else follows the four preferences. It cuts just the items in its way.

Live calls:
- No call changes a position before its `now`. An item that has entered keeps its lane and its entry, and never leaves later than it was to unless it's held. A cut is never put off.
- An item that has entered is only cut at the `now` when it's taken down, or as a new band that would cover it begins to count, or for a more important, urgent item that it's in the way of. A hold can put it in that item's way.
- A cut for an urgent item comes as that enters. But a stationary item stays until an urgent gliding one reaches it, and a gliding item that's cut by a hold stays until it reaches the notice.
- An item that's taken down is never on screen from then on. If it hadn't entered, it has no placement.
- `hold` holds just those of its items that are stationary, have entered, haven't left or been cut, and were to leave before `until`. Each then stays until `until`, or until it would meet a band or a gliding item that has entered, as that was placed before the call, whichever comes first. An urgent notice doesn't stop for a lesser item. A more important, urgent item can still cut either kind.
- A held notice is in every frame from when it entered until its placement says that it leaves, just where it first stood.
- A call with nothing new changes no placement, at the same time or later. That's a `hold` of items that can't be held, a `take_down` of items that have left or been dropped, or an `add_bands` of bands that cover no item as it's placed.
- A live call fails only if the clock went back, and then changes nothing. Given an empty list, it only moves the clock.

Each call in the table of calls finishes, with no panic and no overflow, provided that an id is below `size()`. Nothing is proved about how long it takes.

Where the proofs stop:
- After a live call, the rules on blocked lanes cover only the time from its `now` on. So an item that's added after its arrival waits until `now`, and if its limit has passed by then, it's dropped even from an empty screen.
- A wait, a drop or a cut was needed by the plan as it stood then. The item that it was for may since have been moved, dropped, cut or taken down.
- An urgent item's lane is proved to be the best at its turn to choose. It may not be the best in the finished schedule, since later cuts can free other lanes. Finding the lane that it had is proved too, but that a call with something new passes that lane on to its turn is only tested.
- "Blocked" is judged by items' exact positions, before `x` is rounded, and over their whole paths, including the parts that are beyond the screen's edge. layout/geometry.stet and layout/rules.stet have the definitions.
- They assume that Stet's own library does what it claims, and that memory doesn't run out. That can happen on a screen with a huge number of lanes (see Speed).

## What's only tested
- The defaults, and the ranges of sizes and times.
- That a call with an empty list stays cheap, however many lanes and items there are, and that a lasting item doesn't slow later frames once it's taken down.
- That a long limit costs about what a short one does, where items wait briefly or not at all, or can never fit, and that bands cost about the same in any order. test/speed.stet times those.
- That adding an item that's due after all the others have left changes none of their placements.
- That urgency changes nothing in a first plan.
- The example above. test/readme.sh runs it from this file, in a project of its own, and compares what it prints.
- That the proofs' definitions say what this page does. In tiny worlds, the package is compared with a model that tries every lane at every microsecond, and with a player that moves items step by step. At real sizes, it's compared with a plain scheduler that finds each wait by bisection. test/large.stet does that for a plan of 200,000 items, for about 50,000 that are added live, and for about 17,000 with all three kinds of cut, and again with holds.

## What's checked at run time
A size or a time that's out of range, a band that ends before it begins, and an id that isn't below `size()` each panic in the caller's code.

## Speed
bench/main.stet measured these on one core, with 27 lanes.

| Job | Time |
|-|-|
| Plan 100,000 items over two hours | 0.4 s |
| Plan 1,000,000 items over a minute, two hours or a day | 5 to 9 s, in 210 MB |
| Get a frame from that two-hour plan | 8 µs |
| Add 100 live items a second, a frame at a time | 0.6 ms a frame |
| Add 20 live comments a second for ten minutes, and an urgent notice every second | 0.3 s, and all 600 notices are shown, where 2 are without urgency |
| Add 20 live comments a second for ten minutes, and hold a name before each | 0.5 s |
| Plan 30,000 items that arrive in one second and wait without limit | 16 s |

The last grows with the square of the queue's length, so give items a real `max_delay` if they can arrive faster than they're shown. An `add`, `take_down`, `add_bands` or `hold` with an empty list costs next to nothing, so you can call it on every frame. Any other costs as much as planning all that hasn't entered yet, so feed a live schedule as it plays, and don't load hours ahead. With 500,000 items ahead, taking one down or holding one takes 2 to 3 s. A schedule keeps every item, so that you can seek back.

These were measured by hand, and also grow faster than you might expect:
- **A live queue.** Each call plans the whole queue again. Adding 1,000 headlines that wait without limit, one at a time and much faster than one lane can show them, takes 5 s in all, and 2,000 take 40 s.
- **Lanes.** Each takes about 100 bytes, and every frame looks at all of them. So don't give a huge height to mean "no limit": 2^31 - 1 with lanes of 40 takes 5 GB, and a second a frame. Lanes that are much lower than the items are slow too. With 1,080 lanes of one pixel, 10,000 items take 6 to 9 s.
- **A very long schedule.** Putting an item or a band into a lane moves all the later ones along. One lane with 100,000 headlines of mixed priority takes 3 s, and with 400,000 it takes 40 s. A list of bands is sorted for you, so give `add_bands` many at once if they aren't in order of time.
- **A band that stays up and begins inside a lane.** An item that passes above it looks through all the earlier bands in that lane. With 20,000 subtitles there, 1,000,000 `:bottom` items take 18 s.
