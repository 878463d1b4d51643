// Which items needn't be planned again. An item is decided if it's too late to place it, or there's
// no room for it. The first is easy to tell, so the claims and the code both use `is_too_late`. The
// second isn't, so the claims use `has_no_room`, and the code `plainly_has_no_room`.
part of board

pub spec fn Board.is_decided(self, id: Size, now: Time) -> Bool {
  id < @items.size and (@is_too_late(id, now) or @has_no_room(id, now))
}

// Whether an item has entered, timed out or been taken down.
pub fn Board.is_too_late(self, id: Size, now: Time) -> Bool {
  require id < @items.size

  if @slots[id] is some(slot) { return slot.enters < now }
  @is_taken_down[id] or @items[id].deadline() < now
}

// Whether an item has no slot, and the bands keep it out of every lane that it fits, from `now`
// right up to its deadline. A band is never removed, so that stays true.
spec fn Board.has_no_room(self, id: Size, now: Time) -> Bool {
  if id >= @items.size or @slots[id] is not none { return false }
  item = @items[id]
  every time in max(item.arrival, now).micros()..=item.deadline().micros() {
    every lane in 0..@screen.lane_count() {
      if fits(@screen, item, lane) {
        meets_band(@screen, @closures.bands, uncut(item, time), lane)
      }
    }
  }
}

// Whether an item has no slot, and wherever it fits, the first band that it would wait for outlasts
// its limit. It looks no further, so that it's quick. An item that it misses is just planned again.
pub fn Board.plainly_has_no_room(self, id: Size, now: Time) -> Bool {
  require id < @items.size
  claim if result { @has_no_room(id, now) }

  if @slots[id] is not none { return false }
  item = @items[id]
  earliest = max(item.arrival, now)
  for first_lane in 0..@screen.choices_for(item) {
    var opens = earliest
    for lane in first_lane..first_lane + @screen.lanes_for(item) {
      invariant every time in earliest.micros()..opens.micros() {
        meets_band(@screen, @closures.bands, uncut(item, time), first_lane)
      }

      opens = max(opens, @closures.wait_until_clear(item, first_lane, lane, earliest, earliest))
    }

    if opens <= item.deadline() { return false }
  }

  true
}
