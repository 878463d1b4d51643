# Notes

## Open questions about the spec
None.

## Rules that must always hold
README.md explains the words that these use.

1. No two items overlap at any instant while they're on screen. Stationary and gliding items share the same lanes.
2. No item enters a protected band, or sticks out above or below the screen.
3. No item appears before it arrives, or waits longer than its limit.
4. An item waits, or is dropped, only if it was taken down or no lane is safe. That's judged by its own height, and not by the whole lanes that it takes up. A more important item that needs a lane a moment later makes it unsafe. A less important one does so only if it has entered, and never for an urgent item.
5. Items choose in order of priority, then of arrival, then of id. Each takes the earliest safe time, and then the highest safe lane, or the lowest for a `:bottom` item. An urgent item instead keeps the lane that it had, if that needs no further cut, or else takes the one where its cuts do least harm.
6. Seeking to a time gives exactly the positions that playing through would. A frame lists them by first lane from the top, then by entry, and then in the order in which the items chose.
7. No call changes a frame before its `now`. Once an item has entered, only the time when it leaves can change, by a cut or a hold, and a held item can still be cut. It's in every frame until it leaves, moving or standing as before, and is in nobody's way after that.
8. An item is cut only because it's taken down, a new band would cover it, or it's in the way of a more important, urgent item. It leaves at `now`, as the band begins to count, or as the urgent item enters. But a notice stays until an urgent gliding item reaches it, and an item that's in the way of an urgent notice's hold stays until it reaches that notice. A cut can be brought forward, but is never put off or undone, even if its cause goes away.
9. A hold keeps a notice that's showing, and hasn't been cut, until the time that's asked for, or for as long as rules 1 and 2 allow among the bands and the items that have entered, as they were placed before the call. An urgent notice doesn't stop for lesser items.
10. An item that's taken down is never on screen from then on.
11. A call that plans again with nothing new, at the same time or later, changes no placement.
12. A program that imports the package can prove what `size()` is after a plan or a live call, and so use the ids of the new and the earlier items under `must only panic explicitly`. It's refused if an id may not be below `size()`.

## Other rules
- An item is at the top of its first lane.
- The strip below the last whole lane isn't a lane. No item starts there, though a tall one may reach into it.
- An item that's taller than the screen is dropped, and so is every item on a screen that's lower than one lane. A stationary one that's wider than the screen is shown, and sticks out on both sides.
- An item is on screen, and a band is up, from its start until just before its end. So one can begin at the microsecond when another ends.
- A band that's given live cuts nothing if it's already over, or lasts no time.
- A hold that stops short isn't a cut, and doesn't grow longer by itself if what stopped it goes away.
- A hold's cuts stay, even if the same call then has a more important, urgent item cut the notice before they're due.
- An urgent item that's dropped has no lane to keep if it gets another chance.
- A tall item counts once among the items to cut, however many lanes it shares with the urgent one.
- Times and limits can be up to 10,000 years, so that their sums fit in a Duration.
- A queue is meant to hold up to about a thousand waiting items.
