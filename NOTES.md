# Notes

## Open questions about the spec
None.

## Rules that must always hold
1. No two items overlap at any instant while they're on screen. Stationary and gliding items share the same lanes.
2. No item enters a protected band, or sticks out above or below the screen. A band is a strip across the whole width, and may be limited to a stretch of time.
3. No item appears before it arrives, or waits longer than its limit.
4. An item waits, or is dropped, only if no lane is safe or it was taken down. That's judged by its own height, and not by the whole lanes that it takes up. A lane isn't safe if a more important item needs it a moment later.
5. An item never waits, or is dropped, for the sake of a less important one that hasn't entered. An urgent item doesn't for one that has entered, either.
6. Seeking to a time gives exactly the positions that playing through would.
7. No call changes a frame before its `now`. An item that has entered, which means before `now`, is never moved, and can only be cut short or held.
8. Items choose in order of priority, then of arrival, then of id. Each takes the earliest safe time, and then the highest safe lane, or the lowest for a `:bottom` item. An urgent item that has a placement keeps its lane, if it can enter there at that time with no further cut. Otherwise it first prefers a lane that needs no cut, then the one whose most important item to cut has the lowest priority, and then the one with the fewest to cut.
9. A frame lists items by first lane from the top, then by when they entered, and then in the order in which they chose.
10. An item leaves early only because it was taken down, a new band would cover it, or it was in the way of a more important, urgent item. It's cut at `now`, when the band begins to count, or when the urgent item enters. But a stationary item stays until an urgent gliding one reaches it, and an item that's in the way of an urgent notice's hold stays until it reaches that notice.
11. An item that's cut moves as before until it leaves, and is in nobody's way from then on. A cut can be brought forward, but is never put off or undone, even if its cause goes away.
12. An item that's taken down is never on screen from then on.
13. An item leaves later than it was to only because it's held, which takes a stationary item that has entered, hasn't left and hasn't been cut. It then stays until the time that's asked for, or for as long as rules 1 and 2 allow among the bands and the items that have entered, as they were placed before the call. An urgent notice doesn't stop for lesser items. A held item can still be cut.
14. A held item never moves or blinks. It's in every frame from when it entered until its placement says that it leaves.
15. A call that plans again with nothing new, at the same time or later, changes no placement.

## Other rules
- An item is at the top of its first lane.
- An item is on screen, and a band is up, from its start until just before its end. So one can begin at the microsecond when another ends.
- An item that's taller than the screen is dropped, and so is every item on a screen that's lower than one lane. A stationary one that's wider than the screen is shown, and sticks out on both sides.
- An item that's added after its limit has passed is dropped.
- Planning again gives a crowded-out item another chance if its limit hasn't passed, so `placement` can change until an item has entered or timed out. After that, only a cut or a hold can change it.
- A band that's given live cuts nothing if it's already over, or lasts no time.
- A hold that stops short isn't a cut. If what stopped it goes away, the notice can be held again, but doesn't stay longer by itself.
- A hold's cuts stay, even if the same call then has a more important, urgent item cut the notice before they're due.
- An urgent item that's dropped has no lane to keep if it gets another chance.
- A tall item counts once among the items to cut, however many lanes it shares with the urgent one.
- Times and limits can be up to 10,000 years, so that their sums fit in a Duration.
- On a live schedule, rules 4, 5 and 8 are judged by what's known at each call. So an item may lose its turn to one that's never shown. On one lane, A arrives at 1 s and is dropped for B, which is due at 2 s. At 1.5 s, `add` brings C, which displaces B, and A stays dropped if its limit has passed.
- The strip below the last whole lane isn't a lane. No item starts there, though a tall one may reach into it.
- A queue is meant to hold up to about a thousand waiting items, since time grows with the square of that (README.md, Speed).
- A screen may have any number of lanes, though each costs memory and time even when it's empty, and 2^31 would need about 200 GB.
