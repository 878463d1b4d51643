// Makes a change to a plan, and then plans again whatever hasn't entered, one item at a time.
import ./board { Board, LanesById, chooses_as_before, goes_before }
import ./closures { counted_from }
import ./input { Band, Item, Time }

// What a live call asks for. A first plan is an `add` to an empty board.
pub type Change = add([Item]) | take_down([Size]) | add_bands([Band]) | hold([Size], Time)

pub fn Change.is_empty(self) -> Bool {
  match self {
    :add(items) => items.is_empty()
    :take_down(ids) | :hold(ids, _) => ids.is_empty()
    :add_bands(bands) => bands.is_empty()
  }
}

pub spec fn Change.has_ids_below(self, size: Int) -> Bool {
  match self {
    :take_down(ids) | :hold(ids, _) => every id in ids { id < size }
    :add(_) | :add_bands(_) => true
  }
}

// Withdraws what hasn't entered before `now`, makes the change, and places the undecided items
// again.
pub fn replan(edit board: Board, edit undecided: List<Size>, change: Change, now: Time) {
  proved require change.has_ids_below(board.items.size)
  proved require are_distinct(undecided) and every id in undecided { id < board.items.size }
  proved require every id in 0..board.items.size { undecided.has(id) or board.is_decided(id, now) }
  proved require board.hides_taken_down(now)

  had_lanes = board.withdraw(now)
  match change {
    :add(items) => for item in items { undecided.push(board.add(item)) }
    :take_down(ids) => board.take_down(ids, now)
    :add_bands(bands) => board.add_bands(bands.map(band => counted_from(band, now)))
    :hold(ids, until) => board.hold(ids, until, now)
  }

  place_undecided(edit board, edit undecided, had_lanes, now)
}

// Plans the items that it isn't too late for, on a board that holds only what has entered.
fn place_undecided(edit board: Board, edit undecided: List<Size>, had_lanes: LanesById, now: Time) {
  proved require every id, lane in had_lanes { board.could_keep(id, lane) }
  proved require are_distinct(undecided) and every id in undecided { id < board.items.size }
  proved require every id in 0..board.items.size { undecided.has(id) or board.is_decided(id, now) }
  proved require board.has_only_entered(now) and board.hides_taken_down(now)
  claim board.items == old board.items and board.screen == old board.screen
  claim board.closures.bands == old board.closures.bands
  claim board.is_taken_down == old board.is_taken_down
  claim are_distinct(undecided) and every id in undecided { id < board.items.size }
  claim every id in 0..board.items.size { undecided.has(id) or board.is_decided(id, now) }
  claim board.has_same_past(old board, now)
  claim every id in 0..board.items.size { board.is_same_or_cut_for_urgent(old board, id, now) }
  claim board.has_retimed_only_before(now) and board.hides_taken_down(now)
  claim every id in 0..board.items.size { board.waits_only_as_needed(id, now) }
  claim every id in 0..board.items.size { board.has_best_lane(id, now) }

  // With nothing new, each item gets back the slot that it had.
  claim every before: Board {
    if (old board).is_only_withdrawn(before, old undecided, had_lanes, now) {
      board.slots == before.slots
    }
  }

  undecided = turn_order(board, undecided, now)
  place_in_turn(edit board, undecided, had_lanes, now)

  // With a long limit, an item that can never fit would otherwise slow every later call.
  undecided.retain(id => not board.plainly_has_no_room(id, now))
}

// Returns those of the items that it isn't too late for, in the order in which they choose.
fn turn_order(board: Board, take ids: List<Size>, now: Time) -> List<Size> {
  proved require are_distinct(ids) and every id in ids { id < board.items.size }
  claim are_distinct(result) and are_in_turn(board.items, result)
  claim every id: Size {
    result.has(id) == ((old ids).has(id) and not board.is_too_late(id, now))
  }

  ids.retain(id => not board.is_too_late(id, now))

  // ~ reverses the order of priorities without overflowing.
  ids.sort_by(id => (~board.items[id].priority, board.items[id].arrival, id))
  ids
}

fn place_in_turn(edit board: Board, ids: [Size], had_lanes: LanesById, now: Time) {
  proved require every id, lane in had_lanes { board.could_keep(id, lane) }
  proved require are_distinct(ids) and are_in_turn(board.items, ids)
  proved require every id in ids { board.slots[id] is none and not board.is_taken_down[id] }
  proved require board.has_only_entered(now)

  claim board.items == old board.items and board.screen == old board.screen
  claim board.closures.bands == old board.closures.bands
  claim board.is_taken_down == old board.is_taken_down
  claim board.has_same_past(old board, now) and board.has_retimed_only_before(now)
  claim every id in ids { board.waits_only_as_needed(id, now) }
  claim every id in ids { board.has_best_lane(id, now) }
  claim every id in 0..board.items.size { board.is_same_or_cut_for_urgent(old board, id, now) }
  claim every id, place in old board.slots {
    ids.has(id) or (board.slots[id] is none) == (place is none)
  }

  claim every before: Board {
    if (old board).is_only_withdrawn(before, ids, had_lanes, now) {
      board.has_put_back(before, ids, now)
    }
  }

  for at, id in ids {
    invariant every other, place in old board.slots {
      ids[..at].has(other) or (board.slots[other] is none) == (place is none)
    }

    invariant board.has_same_past(old board, now) and board.has_retimed_only_before(now)
    invariant every other in 0..board.items.size {
      board.is_same_or_cut_for_urgent(old board, other, now)
    }

    // A later item only cuts what the earlier ones didn't wait for, so each earlier choice is still
    // the best.
    invariant every done in 0..at { board.waits_only_as_needed(ids[done], now) }
    invariant every done in 0..at { board.has_best_lane(ids[done], now) }

    invariant every before: Board {
      if (old board).is_only_withdrawn(before, ids, had_lanes, now) {
        board.has_put_back(before, ids[..at], now)
      }
    }

    prove every before: Board {
      if (old board).is_only_withdrawn(before, ids, had_lanes, now) {
        board.is_still_best(board.items[id], before.slots[id], had_lanes.get(id), now)
      }
    } by {
      chooses_as_before(board, before, id, had_lanes, now)
    }

    board.place(id, had_lanes.get(id), now)
  }
}

pub spec fn are_distinct(ids: [Size]) -> Bool {
  every j in 0..ids.size {
    every i in 0..j { ids[i] != ids[j] }
  }
}

spec fn are_in_turn(items: [Item], ids: [Size]) -> Bool {
  (every id in ids { id < items.size }) and every j in 0..ids.size {
    every i in 0..j { goes_before(items, ids[i], ids[j]) }
  }
}
