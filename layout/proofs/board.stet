// What the claims about lanes mean for the rectangles that are drawn.
part of board

pub proof fn never_overlap(board: Board, a: Position, b: Position, time: Duration) {
  require board.is_true_to_slot(a, time), board.is_true_to_slot(b, time)
  claim a.id == b.id or board.are_apart(a, b)

  if a.id != b.id and board.slots[a.id] is some(of_a) and board.slots[b.id] is some(of_b) {
    screen = board.screen
    a_item = board.items[a.id]
    b_item = board.items[b.id]

    // Items that share no lane are apart already.
    if of_b.lane < of_a.lane + screen.lanes_for(a_item)
        and of_a.lane < of_b.lane + screen.lanes_for(b_item) {
      motion.drawn_apart(screen, visit(a_item, of_a), a.x, visit(b_item, of_b), b.x, time.micros())
    }
  }
}

// Counting in whole lanes keeps no two items apart that could have passed above one another.
//
// This backs NOTES.md's rule 4, that a lane is judged safe by an item's own height. The claims on
// waiting excuse a wait by `is_in_the_way`, which counts whole lanes, and this shows that the
// items' own heights give the same answer. It's a result in itself, so no other proof calls it.
pub proof fn lanes_are_exact(screen: Screen, a: Item, of_a: Slot, b: Item, of_b: Slot) {
  spec a_top = of_a.lane * screen.lane_height
  spec b_top = of_b.lane * screen.lane_height

  claim is_in_the_way(screen, a, of_a, visit(b, of_b), of_b.lane)
    == (a_top < b_top + b.height
      and b_top < a_top + a.height
      and collide(screen, visit(a, of_a), visit(b, of_b)))
}

// A band that covers any of an item touches one of its lanes.
proof fn touches_a_lane(screen: Screen, band: Band, item: Item, first_lane: Int) {
  require covers(screen, band, item, first_lane)
  claim any lane in first_lane..first_lane + screen.lanes_for(item) { touches(screen, band, lane) }

  lane = max(first_lane, band.top / screen.lane_height)
  prove touches(screen, band, lane)
}

// Whatever blocks an item is found in one of its lanes.
proof fn safe_in_each_lane(board: Board, item: Item, first_lane: Int, enters: Int) {
  require every lane in first_lane..first_lane + board.screen.lanes_for(item) {
    board.closures.is_clear(item, first_lane, lane, enters)
      and not board.meets_traffic(item, lane, enters)
  }

  claim not board.is_blocked_at_turn(item, first_lane, enters)

  prove every band in board.closures.bands {
    if covers(board.screen, band, item, first_lane) { not is_up_during(band, uncut(item, enters)) }
  } by {
    touches_a_lane(board.screen, band, item, first_lane)
  }

  prove every id, place in board.slots {
    if place is some(slot) and not may_cut(board.screen, item, board.items[id]) {
      not is_in_the_way(board.screen, board.items[id], slot, uncut(item, enters), first_lane)
    }
  } by {
    if place is some(slot) and slot.lane < first_lane + board.screen.lanes_for(item) {
      prove not board.meets_traffic(item, max(first_lane, slot.lane), enters)
    }
  }
}

// A list that has each item to be cut just once is as long as their count.
proof fn counts_each_once(board: Board, item: Item, lane: Int, enters: Int, ids: [Size], end: Int) {
  require 0 <= end <= board.items.size
  require every id: Size {
    ids.has(id) == (id < end and board.needs_cut(id, item, lane, enters))
  }

  require every j in 0..ids.size {
    every i in 0..j { ids[i] != ids[j] }
  }

  decreases end
  claim ids.size == range_list(0, end).count(id => board.needs_cut(id, item, lane, enters))

  if end == 0 {
    if ids.size > 0 { prove ids.has(ids[0]) }
  } else if ids.find_where(id => id == end - 1) is some(at) {
    counts_each_once(board, item, lane, enters, ids.without(at), end - 1)
  } else {
    counts_each_once(board, item, lane, enters, ids, end - 1)
  }
}

// A stationary item that stays longer runs into just the items in its lanes that reach it by then.
proof fn runs_into_followers(board: Board, id: Size, slot: Slot, leaves: Duration) {
  require id < board.items.size, board.slots[id] == slot, board.items[id].motion != :glide
  require board.has_only_entered(slot.leaves), slot.leaves <= leaves

  spec item = board.items[id]
  claim every other, place in board.slots {
    board.runs_into(id, Slot { ..slot, leaves }, other)
      == (board.reach_time(other, item, slot) is some(time) and time < leaves)
  } by {
    if place is some(theirs)
        and not collide(board.screen, visit(board.items[other], theirs), visit(item, slot)) {
      motion.meets_what_reaches_it(
        board.screen,
        visit(board.items[other], theirs),
        visit(item, slot),
        leaves.micros(),
      )
    }
  }
}

// `cut_time` gets an item out of an urgent one's way, and no sooner than the rules say.
proof fn cuts_just_in_time(screen: Screen, item: Item, was: Slot, urgent: Item, enters: Duration) {
  require was.enters < enters <= urgent.deadline(), is_allowed(screen, [], item, was)

  spec comer = uncut(urgent, enters.micros())

  require collide(screen, visit(item, was), comer)

  spec leaves = cut_time(screen, item, urgent, enters)
  claim leaves < was.leaves
    and leaves_just_in_time(screen, visit(item, Slot { ..was, leaves }), comer)

  if item.motion != :glide and urgent.motion == :glide {
    cut = visit(item, Slot { ..was, leaves })
    motion.reaches_what_stays(screen, cut, urgent, comer.enters)
    motion.reaches_what_stays(screen, Visit { ..cut, leaves: cut.leaves + 1 }, urgent, comer.enters)
  }
}

// An item that reaches a notice in spite of other holds' cuts was to reach it then all along.
proof fn was_to_be_reached(
  board: Board,
  before: Board,
  id: Size,
  held: Slot,
  other: Int,
  time: Duration,
  until: Time,
  now: Time,
) {
  require board.screen == before.screen, board.items == before.items
  require before.can_hold(id, until, now), before.is_longest_hold(id, held, until, now)
  require time < held.leaves, board.is_reached_at(id, other, time)
  require before.has_only_entered(now), board.has_only_entered(now)
  require board.slots[id] is some(slot)
    and before.slots[id] is some(was)
    and (slot == was or slot == held)
  require board.items[other].motion != :glide
    or (board.slots[other] is some(theirs)
      and board.slots[other] == cut_at(before.slots[other], theirs.leaves))
  claim before.hold_cuts(id, other, time, until, now)

  if board.slots[id] is some(slot) and before.slots[id] is some(was) {
    runs_into_followers(board, id, slot, time)
    runs_into_followers(board, id, slot, time + 1us)
    prove before.reach_time(other, before.items[id], was) == time
    runs_into_followers(before, id, was, time)
    runs_into_followers(before, id, was, time + 1us)
  }
}
