// What a cut does to a slot, and why an item may be cut.
//
// Apart from being taken down, there are three causes, and each has a definition which says that an
// item was cut for it: `is_cut_for_band`, `is_cut_for_urgent` and `is_cut_for_hold`. To say that
// there was no other cause, use `has_cuts_only_for_bands` or `is_same_or_cut_for_urgent`.
part of board

// A slot as it is after a cut at a time, which does nothing if it was to end by then anyway.
pub spec fn cut_at(place: Slot?, time: Duration) -> Slot? {
  if place is some(slot) and time < slot.leaves {
    Slot { ..slot, leaves: time, is_cut: true }
  } else {
    place
  }
}

// Whether a slot has the lane and the entry that it had, doesn't end later than it did, and hasn't
// been cut before `now`. Each cut is remembered.
spec fn is_at_most_cut(slot: Slot, was: Slot, now: Duration) -> Bool {
  slot.lane == was.lane
    and slot.enters == was.enters
    and min(was.leaves, now) <= slot.leaves <= was.leaves
    and slot.is_cut == (was.is_cut or slot.leaves < was.leaves)
}

// Whether an item enters before `now` on neither board, or on both and has at most been cut.
pub spec fn Board.keeps_past_of(self, before: Board, id: Int, now: Duration) -> Bool {
  0 <= id < @slots.size
    and if id < before.slots.size and if_entered(before.slots[id], now) is some(was) {
      @slots[id] is some(slot) and is_at_most_cut(slot, was, now)
    } else {
      if_entered(@slots[id], now) is none
    }
}

pub spec fn Board.has_same_past(self, before: Board, now: Duration) -> Bool {
  before.slots.size <= @slots.size
    and every id in 0..@slots.size { @keeps_past_of(before, id, now) }
}

// Whether a band would cover any of an item while both are there.
pub spec fn Board.is_covered(self, id: Int, band: Band) -> Bool {
  0 <= id < @items.size
    and @slots[id] is some(slot)
    and covers(@screen, band, @items[id], slot.lane)
    and is_up_during(band, visit(@items[id], slot))
}

// Whether an item leaves just as one of these bands begins to count, which would have covered it.
pub spec fn Board.is_cut_for_band(self, before: Board, id: Int, bands: [Band], now: Time) -> Bool {
  0 <= id < @slots.size and @slots[id] is some(slot) and any band in bands {
    before.is_covered(id, counted_from(band, now)) and slot.leaves == max(band.from, now)
  }
}

// Whether each item is as it was, or has been cut as one of these bands begins, which would cover
// it.
spec fn Board.has_cuts_only_for_bands(self, before: Board, bands: [Band]) -> Bool {
  @slots.size == before.slots.size and every id, place in before.slots {
    @slots[id] == place or any band in bands {
      before.is_covered(id, band) and @slots[id] == cut_at(place, band.from)
    }
  }
}

// Whether an item leaves as an urgent one enters. But if it's stationary and that one glides, it
// has to stay until one more microsecond wouldn't be safe.
spec fn leaves_just_in_time(screen: Screen, cut: Visit, urgent: Visit) -> Bool {
  not collide(screen, cut, urgent)
    and if cut.item.motion != :glide and urgent.item.motion == :glide {
      urgent.enters <= cut.leaves
        and collide(screen, Visit { ..cut, leaves: cut.leaves + 1 }, urgent)
    } else {
      urgent.enters == cut.leaves
    }
}

// Whether an item that had the slot `was` has been cut just in time for this urgent one. That says
// when it leaves, and not that the cut was allowed.
spec fn Board.is_cut_just_in_time(self, id: Int, was: Slot, urgent: Visit) -> Bool {
  0 <= id < @items.size
    and @slots[id] is some(slot)
    and slot.leaves < was.leaves
    and slot == Slot { ..was, leaves: slot.leaves, is_cut: true }
    and leaves_just_in_time(@screen, visit(@items[id], slot), urgent)
}

// Whether an item that had the slot `was` has been cut for a more important, urgent one that enters
// at `now` or later, and would have been in that one's way.
pub spec fn Board.is_cut_for_urgent(self, id: Int, was: Slot, now: Duration) -> Bool {
  0 <= id < @items.size and @slots[id] is some(slot) and any other, place in @slots {
    place is some(urgent)
      and may_cut(@screen, @items[other], @items[id])
      and now <= urgent.enters
      and leaves_just_in_time(@screen, visit(@items[id], slot), visit(@items[other], urgent))
      and is_in_the_way(@screen, @items[id], was, visit(@items[other], urgent), urgent.lane)
  }
}

// Whether an item that had entered before `now` is as it was, unless it made way for an urgent one.
pub spec fn Board.is_same_or_cut_for_urgent(self, before: Board, id: Int, now: Duration) -> Bool {
  0 <= id < before.slots.size <= @slots.size
    and if if_entered(before.slots[id], now) is some(was) {
      @slots[id] == was or @is_cut_for_urgent(id, was, now)
    } else {
      true
    }
}

// Whether an item has been cut by the hold of one of these notices.
pub spec fn Board.is_cut_for_hold(
  self,
  before: Board,
  id: Int,
  notices: [Size],
  until: Duration,
  now: Duration,
) -> Bool {
  0 <= id < before.slots.size <= @slots.size
    and @slots[id] is some(slot)
    and @slots[id] == cut_at(before.slots[id], slot.leaves)
    and any notice in notices { before.hold_cuts(notice, id, slot.leaves, until, now) }
}
