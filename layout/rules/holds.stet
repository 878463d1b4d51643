// Which items can be held, for how long, and what runs into them if they are.
part of board

// Whether an item is stationary, has entered, hasn't left or been cut, and leaves before `until`.
pub spec fn Board.can_hold(self, id: Int, until: Duration, now: Duration) -> Bool {
  0 <= id < @items.size
    and @items[id].motion != :glide
    and @slots[id] is some(slot)
    and not slot.is_cut
    and slot.enters < now < slot.leaves < until
}

// Whether a notice that was held to the end of this slot would meet a band, or a gliding item that
// entered before `now` and that it may not cut.
spec fn Board.is_hold_blocked(self, id: Int, slot: Slot, now: Duration) -> Bool {
  0 <= id < @items.size
    and (meets_band(@screen, @closures.bands, visit(@items[id], slot), slot.lane)
      or any other, place in @slots {
        @items[other].motion == :glide
          and if_entered(place, now) is not none
          and not may_cut(@screen, @items[id], @items[other])
          and @runs_into(id, slot, other)
      })
}

// Whether `held` is an item's slot, made to last until `until`, or else until one more microsecond
// wouldn't be safe.
pub spec fn Board.is_longest_hold(
  self,
  id: Int,
  held: Slot,
  until: Duration,
  now: Duration,
) -> Bool {
  0 <= id < @items.size
    and @slots[id] is some(slot)
    and held == Slot { ..slot, leaves: held.leaves }
    and slot.leaves <= held.leaves <= until
    and not @is_hold_blocked(id, held, now)
    and (held.leaves == until
      or @is_hold_blocked(id, Slot { ..slot, leaves: held.leaves + 1us }, now))
}

// Whether an item has been held for as long as it could be, or else made way for an urgent one.
pub spec fn Board.is_held_or_cut_for_urgent(
  self,
  before: Board,
  id: Int,
  until: Duration,
  now: Duration,
) -> Bool {
  if not (0 <= id < before.slots.size <= @slots.size) { return false }
  slot = @slots[id] else return false
  was = before.slots[id] else return false
  asked = Slot { ..was, leaves: until }
  before.is_longest_hold(id, slot, until, now)
    or (is_at_most_cut(slot, asked, now) and @is_cut_for_urgent(id, asked, now))
}

// If `other` is a follower of a stationary item in this slot, returns when it gets there.
spec fn Board.reach_time(self, other: Int, item: Item, slot: Slot) -> Duration? {
  if not (0 <= other < @items.size) or @items[other].motion != :glide { return none }
  theirs = @slots[other] else return none
  time = theirs.enters + motion.time_to_reach(@screen, @items[other], item)
  shares_lane = theirs.lane < slot.lane + @screen.lanes_for(item)
    and slot.lane < theirs.lane + @screen.lanes_for(@items[other])
  if shares_lane and slot.leaves <= time < theirs.leaves { time } else { none }
}

// Whether a stationary item could be held until a time, and not a microsecond more, before `other`
// ran into it.
spec fn Board.is_reached_at(self, id: Int, other: Int, time: Duration) -> Bool {
  0 <= id < @items.size
    and @slots[id] is some(slot)
    and slot.leaves <= time
    and not @runs_into(id, Slot { ..slot, leaves: time }, other)
    and @runs_into(id, Slot { ..slot, leaves: time + 1us }, other)
}

// Whether a lesser item reaches an urgent notice at a time, and the notice's hold lasts past then.
spec fn Board.hold_cuts(
  self,
  notice: Int,
  id: Int,
  time: Duration,
  until: Duration,
  now: Duration,
) -> Bool {
  @can_hold(notice, until, now)
    and @is_reached_at(notice, id, time)
    and may_cut(@screen, @items[notice], @items[id])
    and time < until
    and @slots[notice] is some(slot)
    and not @is_hold_blocked(notice, Slot { ..slot, leaves: time + 1us }, now)
}
