# Notes

## Open questions about the spec
- **May an important item make an earlier, less important one wait or be dropped?** Taken as yes, since otherwise a crowd would shed the latest items and not the least important. So a lane isn't "safe" for an item if a more important one needs it a moment later.
- **Do stationary items share lanes with gliding ones?** Taken as yes, since no two items may overlap. Players that draw them on a layer of their own can make two schedules.
- **What shape is a band?** Taken as a strip across the whole width, which may be limited to a stretch of time, as a subtitle is.
- **What do the rules mean for live items, which aren't known in advance?** `add` judges rules 4, 5 and 8 by what's known when it's called. It never moves an item that has entered, so that item keeps its lane even if a more important one then arrives.
- **May a live item lose its turn to one that's never shown?** Taken as yes. On one lane, A arrives at 1 s and is dropped for B, which is due at 2 s. At 1.5 s, `add` brings C, which displaces B, so A was dropped from an empty screen for nothing. The alternative is to answer no to the first question.
- **Is the strip below the last whole lane a lane?** Taken as no, so no item starts there, though a tall one may reach into it. The alternative lets a low item use it, and moves low `:bottom` items down into it.
- **How long can a queue get?** Taken as up to about a thousand items waiting at once, since time grows with the square of that (README.md, Speed). Longer ones need an index of each lane's gaps, or a rule that an item joins the back of the queue even if an earlier gap is safe, which gives up rule 4.
- **How many lanes can a screen have?** Taken as any number, though each costs memory and time even when it's empty, and 2^31 would need about 200 GB. The alternatives are a limit that `Screen` enforces, or keeping only the lanes that are in use.

## Rules that must always hold
1. No two items overlap at any instant while they're on screen.
2. No item enters a protected band, or sticks out above or below the screen.
3. No item appears before it arrives, or waits longer than its limit.
4. An item waits, or is dropped, only if no lane is safe. That's judged by its own height, and not by the whole lanes that it takes up.
5. An item never waits, or is dropped, for the sake of a less important one.
6. Seeking to a time gives exactly the positions that playing through would.
7. Adding live items never changes what has already been shown.
8. Items choose in order of priority, then of arrival, then of id. Each takes the earliest safe time, and then the highest safe lane, or the lowest for a `:bottom` item.
9. A frame lists items by first lane from the top, then by when they entered, and then in the order in which they chose.

## Other rules
- An item is at the top of its first lane.
- An item is on screen, and a band is up, from its start until just before its end. So one can begin at the microsecond when another ends.
- An item that's taller than the screen is dropped, and so is every item on a screen that's lower than one lane. A stationary one that's wider than the screen is shown, and sticks out on both sides.
- An item that's added after its limit has passed is dropped.
- `add` gives a crowded-out item another chance if its limit hasn't passed, so `placement` can change until an item has entered or timed out.
- Times and limits can be up to 10,000 years, so that their sums fit in a Duration.
