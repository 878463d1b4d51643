// Which item chooses first, when it has to wait, and which lane it takes.
//
// A lane can be blocked in two senses. While an item is being placed, every slot on the board
// counts, so the search claims `is_blocked_at_turn`. A finished plan also has the slots of items
// that chose later, which are no excuse, so a schedule claims `is_blocked_in_plan`.
part of board

// Whether item `a` chooses before item `b`: by priority, then by arrival, and then by id.
pub spec fn goes_before(items: [Item], a: Int, b: Int) -> Bool {
  // However ties are broken, a lesser item never goes first.
  claim if result {
    0 <= a < items.size and 0 <= b < items.size and items[a].priority >= items[b].priority
  }

  if not (0 <= a < items.size and 0 <= b < items.size) { return false }
  if items[a].priority != items[b].priority { return items[a].priority > items[b].priority }
  if items[a].arrival != items[b].arrival { return items[a].arrival < items[b].arrival }
  a < b
}

// Whether an item would rather have `lane` than `other`.
spec fn prefers(item: Item, lane: Int, other: Int) -> Bool {
  match item.motion {
    :glide | :top => lane < other
    :bottom => lane > other
  }
}

// Whether a band, or an item that has been placed and that it may not cut, keeps an item from
// entering a lane at a time.
spec fn Board.is_blocked_at_turn(self, item: Item, lane: Int, enters: Int) -> Bool {
  meets_band(@screen, @closures.bands, uncut(item, enters), lane) or any id, place in @slots {
    place is some(slot)
      and not may_cut(@screen, item, @items[id])
      and is_in_the_way(@screen, @items[id], slot, uncut(item, enters), lane)
  }
}

// Whether an item would collide with one that takes up this lane, and that it may not cut.
spec fn Board.meets_traffic(self, item: Item, lane: Int, enters: Int) -> Bool {
  any id, place in @slots {
    place is some(slot)
      and not may_cut(@screen, item, @items[id])
      and takes_lane(@screen, @items[id], slot, lane)
      and collide(@screen, visit(@items[id], slot), uncut(item, enters))
  }
}

// Whether an item can't enter any lane from `from` until just before `until`.
spec fn Board.blocks_every_lane(self, item: Item, from: Int, until: Int) -> Bool {
  every lane in 0..@screen.lane_count() {
    if fits(@screen, item, lane) {
      every time in from..until { @is_blocked_at_turn(item, lane, time) }
    }
  }
}

// Whether every lane that an item would rather have than its slot's is blocked when it enters.
spec fn Board.blocks_better_lanes(self, item: Item, slot: Slot) -> Bool {
  every lane in 0..@screen.lane_count() {
    if fits(@screen, item, lane) and prefers(item, lane, slot.lane) {
      @is_blocked_at_turn(item, lane, slot.enters.micros())
    }
  }
}

// Whether an item has to make way for another, which goes before it, or else entered before
// `now` and isn't one that it may cut.
spec fn Board.yields_to(self, id: Int, other: Int, now: Duration) -> Bool {
  0 <= id < @items.size
    and 0 <= other < @items.size
    and other != id
    and @slots[other] is some(slot)
    and (goes_before(@items, other, id)
      or (slot.enters < now and not may_cut(@screen, @items[id], @items[other])))
}

// Whether a band, or an item that it yields to, keeps an item from entering a lane at a time.
spec fn Board.is_blocked_in_plan(self, id: Int, lane: Int, enters: Int, now: Duration) -> Bool {
  0 <= id < @items.size
    and (meets_band(@screen, @closures.bands, uncut(@items[id], enters), lane)
      or any other, place in @slots {
        place is some(slot)
          and @yields_to(id, other, now)
          and is_in_the_way(@screen, @items[other], slot, uncut(@items[id], enters), lane)
      })
}

// Whether every lane is blocked for an item from when it arrives, or from `now` if that's later,
// until it enters. If it never does, that has to hold right up to its deadline, unless it has been
// taken down.
pub spec fn Board.waits_only_as_needed(self, id: Int, now: Duration) -> Bool {
  if id < 0 or id >= @items.size { return false }
  if @is_taken_down[id] and @slots[id] is none { return true }
  item = @items[id]
  end = if @slots[id] is some(slot) {
    slot.enters.micros()
  } else {
    item.arrival.micros() + item.max_delay.micros() + 1
  }

  every time in max(item.arrival, now).micros()..end {
    every lane in 0..@screen.lane_count() {
      if fits(@screen, item, lane) { @is_blocked_in_plan(id, lane, time, now) }
    }
  }
}

// Whether an item that enters at `now` or later is blocked from every lane that it would rather
// have. This says nothing about an urgent item, whose choice `is_right_lane` covers.
pub spec fn Board.has_best_lane(self, id: Int, now: Duration) -> Bool {
  if id < 0 or id >= @items.size { return false }
  if counts_as_urgent(@screen, @items[id]) { return true }
  slot = @slots[id] else return true
  slot.enters < now or every lane in 0..@screen.lane_count() {
    if fits(@screen, @items[id], lane) and prefers(@items[id], lane, slot.lane) {
      @is_blocked_in_plan(id, lane, slot.enters.micros(), now)
    }
  }
}
