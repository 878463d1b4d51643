// Makes a change to a plan, and then plans again whatever hasn't entered, one item at a time.
import ./board { Board, LanesById, chooses_as_before, cut_at, goes_before, if_entered }
import ./closures { counted_from }
import ./input { Band, Item, Time }

// What a live call asks for. A first plan is an `add` to an empty board.
pub type Change = add([Item]) | take_down([Size]) | add_bands([Band]) | hold([Size], Time)

pub fn Change.is_empty(self) -> Bool {
  match self {
    :add(items) => items.is_empty()
    :take_down(ids) | :hold(ids, _) => ids.is_empty()
    :add_bands(bands) => bands.is_empty()
  }
}

// Withdraws what hasn't entered before `now`, makes the change, and places the undecided items
// again.
pub fn replan(edit board: Board, edit undecided: List<Size>, change: Change, now: Time) {
  proved require change.has_ids_below(board.items.size)
  proved require are_distinct(undecided) and every id in undecided { id < board.items.size }
  proved require every id in 0..board.items.size { undecided.has(id) or board.is_decided(id, now) }
  proved require board.has_retimed_only_before(now) and board.hides_taken_down(now)
  proved require every id in 0..board.items.size { board.waits_only_as_needed(id, now) }
  proved require every id in 0..board.items.size { board.has_best_lane(id, now) }

  // What a Schedule claims of its board and its undecided items holds again afterward.
  claim are_distinct(undecided) and every id in undecided { id < board.items.size }
  claim every id in 0..board.items.size { undecided.has(id) or board.is_decided(id, now) }
  claim board.has_retimed_only_before(now) and board.hides_taken_down(now)
  claim every id in 0..board.items.size { board.waits_only_as_needed(id, now) }
  claim every id in 0..board.items.size { board.has_best_lane(id, now) }

  // `is_recorded` implies this, but a user's program only learns the size from a short claim.
  claim board.items.size
    == old board.items.size + if change is :add(items) { items.size } else { 0 }

  // The change is made, and does no more than its call in captions.stet says.
  claim change.is_recorded(board, old board, now)
  claim if change is not :hold(_, _) { board.has_same_past(old board, now) }
  claim if change is :add(_) {
    every id in 0..old board.items.size { board.is_same_or_cut_for_urgent(old board, id, now) }
  }

  claim if change is :take_down(ids) {
    every id, place in old board.slots {
      if ids.has(id) {
        board.slots[id] == cut_at(if_entered(place, now), now)
      } else {
        board.is_same_or_cut_for_urgent(old board, id, now)
      }
    }
  }

  claim if change is :add_bands(bands) {
    every id in 0..board.items.size {
      board.is_same_or_cut_for_urgent(old board, id, now)
        or board.is_cut_for_band(old board, id, bands, now)
    }
  }

  claim if change is :hold(ids, until) {
    every id in 0..board.items.size {
      if ids.has(id) and (old board).can_hold(id, until, now) {
        board.is_held_or_cut_for_urgent(old board, id, until, now)
      } else {
        board.keeps_past_of(old board, id, now)
          and (board.is_same_or_cut_for_urgent(old board, id, now)
            or board.is_cut_for_hold(old board, id, ids, until, now))
      }
    }
  }

  claim board.has_same_frames(old board, now)
  claim if change.is_idle(old board, now) { board.slots == old board.slots }

  had_lanes = board.withdraw(now)
  match change {
    :add(items) => for item in items { undecided.push(board.add(item)) }
    :take_down(ids) => board.take_down(ids, now)
    :add_bands(bands) => board.add_bands(bands.map(band => counted_from(band, now)))
    :hold(ids, until) => board.hold(ids, until, now)
  }

  prove if change is not :hold(_, _) { board.has_same_past(old board, now) }

  prove if change is :add_bands(bands) {
    every id, place in old board.slots {
      board.slots[id] == if_entered(place, now) or board.is_cut_for_band(old board, id, bands, now)
    }
  }

  // A hold is judged by what has entered, so withdrawing the rest made no difference to it.
  prove if change is :hold(ids, until) {
    every id, place in old board.slots {
      if ids.has(id) and (old board).can_hold(id, until, now) {
        board.slots[id] is some(held) and (old board).is_longest_hold(id, held, until, now)
      } else {
        board.slots[id] == if_entered(place, now)
          or board.is_cut_for_hold(old board, id, ids, until, now)
      }
    }
  }

  prove if change.is_idle(old board, now) {
    board.is_only_withdrawn(old board, undecided, had_lanes, now)
  }

  spec changed = board
  place_undecided(edit board, edit undecided, had_lanes, now)

  // An item that the change has cut either keeps that cut, or is cut sooner for an urgent item.
  prove every id in 0..old board.items.size {
    if changed.keeps_past_of(old board, id, now) {
      board.keeps_past_of(old board, id, now)
        and (board.slots[id] == changed.slots[id]
          or board.is_same_or_cut_for_urgent(old board, id, now))
    }
  }
}

// Plans the items that it isn't too late for, on a board that holds only what has entered.
fn place_undecided(edit board: Board, edit undecided: List<Size>, had_lanes: LanesById, now: Time) {
  proved require every id, lane in had_lanes { board.could_keep(id, lane) }
  proved require are_distinct(undecided) and every id in undecided { id < board.items.size }
  proved require every id in 0..board.items.size { undecided.has(id) or board.is_decided(id, now) }
  proved require board.has_only_entered(now) and board.hides_taken_down(now)
  claim board.items == old board.items and board.screen == old board.screen
  claim board.closures.bands == old board.closures.bands
  claim board.is_taken_down == old board.is_taken_down
  claim are_distinct(undecided) and every id in undecided { id < board.items.size }
  claim every id in 0..board.items.size { undecided.has(id) or board.is_decided(id, now) }
  claim board.has_same_past(old board, now)
  claim every id in 0..board.items.size { board.is_same_or_cut_for_urgent(old board, id, now) }
  claim board.has_retimed_only_before(now) and board.hides_taken_down(now)
  claim every id in 0..board.items.size { board.waits_only_as_needed(id, now) }
  claim every id in 0..board.items.size { board.has_best_lane(id, now) }

  // With nothing new, each item gets back the slot that it had.
  claim every before: Board {
    if (old board).is_only_withdrawn(before, old undecided, had_lanes, now) {
      board.slots == before.slots
    }
  }

  undecided = turn_order(board, undecided, now)
  place_in_turn(edit board, undecided, had_lanes, now)

  // With a long limit, an item that can never fit would otherwise slow every later call.
  undecided.retain(id => not board.plainly_has_no_room(id, now))
}

// Returns those of the items that it isn't too late for, in the order in which they choose.
fn turn_order(board: Board, take ids: List<Size>, now: Time) -> List<Size> {
  proved require are_distinct(ids) and every id in ids { id < board.items.size }
  claim are_distinct(result) and are_in_turn(board.items, result)
  claim every id: Size {
    result.has(id) == ((old ids).has(id) and not board.is_too_late(id, now))
  }

  ids.retain(id => not board.is_too_late(id, now))

  // ~ reverses the order of priorities without overflowing.
  ids.sort_by(id => (~board.items[id].priority, board.items[id].arrival, id))
  ids
}

fn place_in_turn(edit board: Board, ids: [Size], had_lanes: LanesById, now: Time) {
  proved require every id, lane in had_lanes { board.could_keep(id, lane) }
  proved require are_distinct(ids) and are_in_turn(board.items, ids)
  proved require every id in ids { board.slots[id] is none and not board.is_taken_down[id] }
  proved require board.has_only_entered(now)

  claim board.items == old board.items and board.screen == old board.screen
  claim board.closures.bands == old board.closures.bands
  claim board.is_taken_down == old board.is_taken_down
  claim board.has_same_past(old board, now) and board.has_retimed_only_before(now)
  claim every id in ids { board.waits_only_as_needed(id, now) }
  claim every id in ids { board.has_best_lane(id, now) }
  claim every id in 0..board.items.size { board.is_same_or_cut_for_urgent(old board, id, now) }
  claim every id, place in old board.slots {
    ids.has(id) or (board.slots[id] is none) == (place is none)
  }

  claim every before: Board {
    if (old board).is_only_withdrawn(before, ids, had_lanes, now) {
      board.has_put_back(before, ids, now)
    }
  }

  for at, id in ids {
    invariant every other, place in old board.slots {
      ids[..at].has(other) or (board.slots[other] is none) == (place is none)
    }

    invariant board.has_same_past(old board, now) and board.has_retimed_only_before(now)
    invariant every other in 0..board.items.size {
      board.is_same_or_cut_for_urgent(old board, other, now)
    }

    // A later item only cuts what the earlier ones didn't wait for, so each earlier choice is still
    // the best.
    invariant every done in 0..at { board.waits_only_as_needed(ids[done], now) }
    invariant every done in 0..at { board.has_best_lane(ids[done], now) }

    invariant every before: Board {
      if (old board).is_only_withdrawn(before, ids, had_lanes, now) {
        board.has_put_back(before, ids[..at], now)
      }
    }

    prove every before: Board {
      if (old board).is_only_withdrawn(before, ids, had_lanes, now) {
        board.is_still_best(board.items[id], before.slots[id], had_lanes.get(id), now)
      }
    } by {
      chooses_as_before(board, before, id, had_lanes, now)
    }

    board.place(id, had_lanes.get(id), now)
  }
}

pub spec fn are_distinct(ids: [Size]) -> Bool {
  every j in 0..ids.size {
    every i in 0..j { ids[i] != ids[j] }
  }
}

spec fn are_in_turn(items: [Item], ids: [Size]) -> Bool {
  (every id in ids { id < items.size }) and every j in 0..ids.size {
    every i in 0..j { goes_before(items, ids[i], ids[j]) }
  }
}

pub spec fn Change.has_ids_below(self, size: Int) -> Bool {
  match self {
    :take_down(ids) | :hold(ids, _) => every id in ids { id < size }
    :add(_) | :add_bands(_) => true
  }
}

// Whether a board has a change's items, take-downs or bands, and otherwise just those that it had.
spec fn Change.is_recorded(self, board: Board, before: Board, now: Time) -> Bool {
  items: [Item] = if self is :add(added) { added } else { [] }
  bands: [Band] = if self is :add_bands(added) {
    added.map(band => counted_from(band, now))
  } else {
    []
  }

  board.screen == before.screen
    and board.items == before.items + items
    and board.closures.bands == before.closures.bands + bands
    and if self is :take_down(ids) {
      every id, was_down in before.is_taken_down {
        board.is_taken_down[id] == (was_down or ids.has(id))
      }
    } else {
      board.is_taken_down == before.is_taken_down + items.map(_ => false)
    }
}

// Whether a change brings nothing new to a board, even if its list isn't empty.
spec fn Change.is_idle(self, board: Board, now: Time) -> Bool {
  match self {
    :add(_) => false
    :take_down(ids) => every id in ids {
      if id < board.slots.size and board.slots[id] is some(slot) { slot.leaves <= now }
    }
    :add_bands(bands) => every band in bands {
      every id in 0..board.items.size { not board.is_covered(id, counted_from(band, now)) }
    }
    :hold(ids, until) => every id in ids { not board.can_hold(id, until, now) }
  }
}
