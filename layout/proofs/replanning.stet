// Why planning again with nothing new gives each item the slot that it had.
part of board

// Whether an item can't enter sooner than in a slot that's free, and has no reason to take another
// lane. If there's no slot, it can't enter at all.
pub spec fn Board.is_still_best(
  self,
  item: Item,
  place: Slot?,
  had_lane: Size?,
  now: Time,
) -> Bool {
  earliest = max(item.arrival, now)
  slot = place else return @blocks_every_lane(item, earliest.micros(), item.deadline().micros() + 1)

  earliest <= slot.enters <= item.deadline()
    and not is_retimed(item, slot)
    and fits(@screen, item, slot.lane)
    and @is_free(item, slot.lane, slot.enters.micros())
    and @blocks_every_lane(item, earliest.micros(), slot.enters.micros())
    and if counts_as_urgent(@screen, item) {
      had_lane == slot.lane
    } else {
      @blocks_better_lanes(item, slot)
    }
}

// Whether `before` is a finished plan of the same items, which no band has since come to cover, and
// these are the lanes of its urgent items.
spec fn Board.has_nothing_new(self, before: Board, had_lanes: LanesById, now: Time) -> Bool {
  @screen == before.screen
    and @items == before.items
    and before.has_retimed_only_before(now)
    and (every band in before.closures.bands { @closures.bands.has(band) })
    and every id in 0..@items.size {
      before.waits_only_as_needed(id, now)
        and before.has_best_lane(id, now)
        and (@is_taken_down[id] or not before.is_taken_down[id])
        and had_lanes.get(id) == before.lane_to_keep(id, now)
        and every band in @closures.bands { not before.is_covered(id, band) }
    }
}

// Whether nothing has happened to a plan since, except that what hadn't entered was withdrawn, and
// is among these items.
pub spec fn Board.is_only_withdrawn(
  self,
  before: Board,
  ids: [Size],
  had_lanes: LanesById,
  now: Time,
) -> Bool {
  @has_nothing_new(before, had_lanes, now) and every id, place in before.slots {
    @slots[id] == if_entered(place, now)
      and (@slots[id] == place or (ids.has(id) and not @is_taken_down[id]))
  }
}

// Whether just these items, and those that have entered, have the slots that they had before.
pub spec fn Board.has_put_back(self, before: Board, ids: [Size], now: Time) -> Bool {
  @slots.size == before.slots.size and every id, place in before.slots {
    @slots[id] == if ids.has(id) { place } else { if_entered(place, now) }
  }
}

// Once all that go before an item have their slots back, it's kept out of just what it was before.
pub proof fn chooses_as_before(
  board: Board,
  before: Board,
  id: Size,
  had_lanes: LanesById,
  now: Time,
) {
  require id < board.items.size, board.has_nothing_new(before, had_lanes, now)
  require board.slots[id] is none, not board.is_taken_down[id]
  require every other, place in before.slots {
    board.slots[other] == place
      or (board.slots[other] is none
        and if_entered(place, now) is none
        and not goes_before(board.items, other, id))
  }

  spec item = board.items[id]
  claim board.is_still_best(item, before.slots[id], had_lanes.get(id), now)

  prove before.waits_only_as_needed(id, now) and before.has_best_lane(id, now)
  prove every lane: Int {
    every time: Int {
      if before.is_blocked_in_plan(id, lane, time, now) {
        board.is_blocked_at_turn(item, lane, time)
      }
    }
  }

  if before.slots[id] is some(slot) {
    prove slot.enters >= now and visit(item, slot) == uncut(item, slot.enters.micros())
    prove not meets_band(board.screen, board.closures.bands, visit(item, slot), slot.lane)
    prove board.is_free(item, slot.lane, slot.enters.micros())
  }
}
