// Which items an urgent one may cut, and which lane it takes. `is_right_lane` sums that up.
part of board

spec fn counts_as_urgent(screen: Screen, item: Item) -> Bool {
  screen.urgent_priority is some(priority) and priority <= item.priority
}

// Whether an item is urgent, and more important than another.
pub spec fn may_cut(screen: Screen, item: Item, other: Item) -> Bool {
  counts_as_urgent(screen, item) and item.priority > other.priority
}

// Whether the item with this id would have to be cut, for another to enter a lane at a time.
spec fn Board.needs_cut(self, id: Int, item: Item, lane: Int, enters: Int) -> Bool {
  0 <= id < @items.size
    and @slots[id] is some(slot)
    and is_in_the_way(@screen, @items[id], slot, uncut(item, enters), lane)
}

spec fn Board.cut_count(self, item: Item, lane: Int, enters: Int) -> Int {
  claim result >= 0
  claim (result == 0) == every id in 0..@items.size { not @needs_cut(id, item, lane, enters) }

  range_list(0, @items.size).count(id => @needs_cut(id, item, lane, enters))
}

// The highest priority of an item that would have to be cut, of those with ids below `end`. If
// there's none, it's the lowest Int.
spec fn Board.top_cut(self, item: Item, lane: Int, enters: Int, end: Int) -> Int {
  decreases end
  claim every id in 0..end {
    if @needs_cut(id, item, lane, enters) { @items[id].priority <= result }
  }

  claim result >= Int.min_value()
  claim result == Int.min_value() or any id in 0..end {
    @needs_cut(id, item, lane, enters) and @items[id].priority == result
  }

  if end <= 0 { return Int.min_value() }
  rest = @top_cut(item, lane, enters, end - 1)
  if @needs_cut(end - 1, item, lane, enters) { max(rest, @items[end - 1].priority) } else { rest }
}

// Whether an item would rather have `lane` than `other`, given what it would cut in each.
spec fn Board.would_rather(self, item: Item, lane: Int, other: Int, enters: Int) -> Bool {
  count = @cut_count(item, lane, enters)
  other_count = @cut_count(item, other, enters)
  if (count == 0) != (other_count == 0) { return count == 0 }

  top = @top_cut(item, lane, enters, @items.size)
  other_top = @top_cut(item, other, enters, @items.size)
  if top != other_top { return top < other_top }
  if count != other_count { return count < other_count }
  prefers(item, lane, other)
}

// Whether a lane is safe apart from items that may be cut, and the item would rather have no other
// that is.
spec fn Board.is_first_choice(self, item: Item, chosen: Int, enters: Int) -> Bool {
  fits(@screen, item, chosen)
    and not @is_blocked_at_turn(item, chosen, enters)
    and every lane in 0..@screen.lane_count() {
      if fits(@screen, item, lane) and not @is_blocked_at_turn(item, lane, enters) {
        not @would_rather(item, lane, chosen, enters)
      }
    }
}

// The lane of an urgent item that has a slot, and hasn't entered before `now`.
spec fn Board.lane_to_keep(self, id: Size, now: Duration) -> Size? {
  if id >= @items.size or not counts_as_urgent(@screen, @items[id]) { return none }
  if @slots[id] is some(slot) and slot.enters >= now { slot.lane } else { none }
}

// Whether an item is urgent and fits in a lane, as it does in any that `lane_to_keep` gives.
pub spec fn Board.could_keep(self, id: Size, lane: Size) -> Bool {
  id < @items.size and counts_as_urgent(@screen, @items[id]) and fits(@screen, @items[id], lane)
}

// Whether an item can enter a lane at a time with no cut.
spec fn Board.is_free(self, item: Item, lane: Int, enters: Int) -> Bool {
  not @is_blocked_at_turn(item, lane, enters) and @cut_count(item, lane, enters) == 0
}

// Whether an item has kept the lane that it had, if that's free, and else has its first choice.
spec fn Board.is_right_lane(self, item: Item, chosen: Int, had_lane: Size?, enters: Int) -> Bool {
  if had_lane is some(lane) and @is_free(item, lane, enters) {
    chosen == lane
  } else {
    @is_first_choice(item, chosen, enters)
  }
}
