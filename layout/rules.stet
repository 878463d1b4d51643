// The definitions that the board's claims are written in. A time that's an Int is in microseconds.
part of board

spec fn takes_lane(screen: Screen, item: Item, slot: Slot, lane: Int) -> Bool {
  slot.lane <= lane < slot.lane + screen.lanes_for(item)
}

spec fn visit(item: Item, slot: Slot) -> Visit {
  Visit { item, enters: slot.enters.micros(), leaves: slot.leaves.micros() }
}

spec fn Board.visit_of(self, span: Span) -> Visit {
  require span.id < @items.size

  Visit { item: @items[span.id], enters: span.from.micros(), leaves: span.until.micros() }
}

// Whether an item has been cut or held.
spec fn is_retimed(item: Item, slot: Slot) -> Bool {
  slot.is_cut or slot.leaves != slot.enters + item.duration
}

// Whether a slot is within its item's limit, on the screen, and clear of the bands. It's shorter
// than the item's duration only if it's cut, and longer only if the item is stationary.
spec fn is_allowed(screen: Screen, bands: [Band], item: Item, slot: Slot) -> Bool {
  item.arrival <= slot.enters <= item.arrival + item.max_delay
    and slot.enters < slot.leaves
    and (slot.leaves >= slot.enters + item.duration or slot.is_cut)
    and (slot.leaves <= slot.enters + item.duration
      or (item.motion != :glide and slot.leaves <= longest_time))
    and fits(screen, item, slot.lane)
    and not meets_band(screen, bands, visit(item, slot), slot.lane)
}

// Whether `other`, in its slot, would collide with an item that's in a lane for a time.
spec fn is_in_the_way(screen: Screen, other: Item, slot: Slot, comer: Visit, lane: Int) -> Bool {
  lane < slot.lane + screen.lanes_for(other)
    and slot.lane < lane + screen.lanes_for(comer.item)
    and collide(screen, visit(other, slot), comer)
}

// Whether an item would collide with another, if it had this slot.
spec fn Board.runs_into(self, id: Int, slot: Slot, other: Int) -> Bool {
  0 <= id < @items.size
    and 0 <= other < @items.size
    and other != id
    and @slots[other] is some(theirs)
    and is_in_the_way(@screen, @items[other], theirs, visit(@items[id], slot), slot.lane)
}

// Whether a band would cover any of an item while both are there.
pub spec fn Board.is_covered(self, id: Int, band: Band) -> Bool {
  0 <= id < @items.size
    and @slots[id] is some(slot)
    and covers(@screen, band, @items[id], slot.lane)
    and is_up_during(band, visit(@items[id], slot))
}

// Whether each item is as it was, or has been cut as one of these bands begins, which would cover
// it.
spec fn Board.is_cut_only_by(self, before: Board, bands: [Band]) -> Bool {
  @slots.size == before.slots.size and every id, place in before.slots {
    @slots[id] == place or any band in bands {
      before.is_covered(id, band) and @slots[id] == cut_at(place, band.from)
    }
  }
}

// Whether every item that has been cut or held entered before a time.
pub spec fn Board.has_retimed_only_before(self, time: Duration) -> Bool {
  every id, place in @slots {
    if place is some(slot) and is_retimed(@items[id], slot) { slot.enters < time }
  }
}

// Whether a lane's timeline has a span for each item that takes up the lane, and no others.
spec fn lists_traffic(
  traffic: Timeline,
  screen: Screen,
  items: [Item],
  slots: [Slot?],
  lane: Int,
) -> Bool {
  items.size == slots.size
    and (every id, place in slots {
      if place is some(slot) and takes_lane(screen, items[id], slot, lane) {
        traffic.spans.has(span_of(id, slot))
      }
    })
    and every span in traffic.spans {
      span.id < slots.size
        and slots[span.id] is some(slot)
        and takes_lane(screen, items[span.id], slot, lane)
        and span == span_of(span.id, slot)
    }
}

// Whether items that enter a lane together are in its timeline in the order in which they chose.
spec fn has_ties_in_turn(traffic: Timeline, items: [Item]) -> Bool {
  spans = traffic.spans
  every j in 0..spans.size {
    every i in 0..j {
      spans[i].from < spans[j].from or goes_before(items, spans[i].id, spans[j].id)
    }
  }
}

spec fn counts_as_urgent(screen: Screen, item: Item) -> Bool {
  screen.urgent_priority is some(priority) and priority <= item.priority
}

// Whether an item is urgent, and more important than another.
pub spec fn may_cut(screen: Screen, item: Item, other: Item) -> Bool {
  counts_as_urgent(screen, item) and item.priority > other.priority
}

// Whether a band, or an item that has been placed and that it may not cut, keeps an item from
// entering a lane at a time.
spec fn Board.is_blocked(self, item: Item, lane: Int, enters: Int) -> Bool {
  meets_band(@screen, @closures.bands, uncut(item, enters), lane) or any id, place in @slots {
    place is some(slot)
      and not may_cut(@screen, item, @items[id])
      and is_in_the_way(@screen, @items[id], slot, uncut(item, enters), lane)
  }
}

// Whether an item can't enter any lane from `from` until just before `until`.
spec fn Board.blocks_every_lane(self, item: Item, from: Int, until: Int) -> Bool {
  every lane in 0..@screen.lane_count() {
    if fits(@screen, item, lane) {
      every time in from..until { @is_blocked(item, lane, time) }
    }
  }
}

// Whether an item would collide with one that takes up this lane, and that it may not cut.
spec fn Board.meets_traffic(self, item: Item, lane: Int, enters: Int) -> Bool {
  any id, place in @slots {
    place is some(slot)
      and not may_cut(@screen, item, @items[id])
      and takes_lane(@screen, @items[id], slot, lane)
      and collide(@screen, visit(@items[id], slot), uncut(item, enters))
  }
}

// Whether item `a` chooses before item `b`: by priority, then by arrival, and then by id.
pub spec fn goes_before(items: [Item], a: Int, b: Int) -> Bool {
  // However ties are broken, a lesser item never goes first.
  claim if result {
    0 <= a < items.size and 0 <= b < items.size and items[a].priority >= items[b].priority
  }

  if not (0 <= a < items.size and 0 <= b < items.size) { return false }
  if items[a].priority != items[b].priority { return items[a].priority > items[b].priority }
  if items[a].arrival != items[b].arrival { return items[a].arrival < items[b].arrival }
  a < b
}

// Whether an item has to make way for another, which goes before it, or else entered before
// `now` and isn't one that it may cut.
spec fn Board.yields_to(self, id: Int, other: Int, now: Duration) -> Bool {
  0 <= id < @items.size
    and 0 <= other < @items.size
    and other != id
    and @slots[other] is some(slot)
    and (goes_before(@items, other, id)
      or (slot.enters < now and not may_cut(@screen, @items[id], @items[other])))
}

// Whether a band, or an item that it yields to, keeps an item from entering a lane at a time.
spec fn Board.is_kept_out(self, id: Int, lane: Int, enters: Int, now: Duration) -> Bool {
  0 <= id < @items.size
    and (meets_band(@screen, @closures.bands, uncut(@items[id], enters), lane)
      or any other, place in @slots {
        place is some(slot)
          and @yields_to(id, other, now)
          and is_in_the_way(@screen, @items[other], slot, uncut(@items[id], enters), lane)
      })
}

// Whether an item is kept out of every lane from when it arrives, or from `now` if that's later,
// until it enters. If it never does, that has to hold right up to its deadline, unless it has been
// taken down.
pub spec fn Board.waits_only_as_needed(self, id: Int, now: Duration) -> Bool {
  if id < 0 or id >= @items.size { return false }
  if @is_taken_down[id] and @slots[id] is none { return true }
  item = @items[id]
  end = if @slots[id] is some(slot) {
    slot.enters.micros()
  } else {
    item.arrival.micros() + item.max_delay.micros() + 1
  }

  every time in max(item.arrival, now).micros()..end {
    every lane in 0..@screen.lane_count() {
      if fits(@screen, item, lane) { @is_kept_out(id, lane, time, now) }
    }
  }
}

// Whether an item would rather have `lane` than `other`.
spec fn prefers(item: Item, lane: Int, other: Int) -> Bool {
  match item.motion {
    :glide | :top => lane < other
    :bottom => lane > other
  }
}

// Whether every lane that an item would rather have than its slot's is blocked when it enters.
spec fn Board.blocks_better_lanes(self, item: Item, slot: Slot) -> Bool {
  every lane in 0..@screen.lane_count() {
    if fits(@screen, item, lane) and prefers(item, lane, slot.lane) {
      @is_blocked(item, lane, slot.enters.micros())
    }
  }
}

// Whether an item that enters at `now` or later is kept out of every lane that it would rather
// have. This says nothing about an urgent item, whose choice `is_right_lane` covers.
pub spec fn Board.has_best_lane(self, id: Int, now: Duration) -> Bool {
  if id < 0 or id >= @items.size { return false }
  if counts_as_urgent(@screen, @items[id]) { return true }
  slot = @slots[id] else return true
  slot.enters < now or every lane in 0..@screen.lane_count() {
    if fits(@screen, @items[id], lane) and prefers(@items[id], lane, slot.lane) {
      @is_kept_out(id, lane, slot.enters.micros(), now)
    }
  }
}

// Whether the item with this id would have to be cut, for another to enter a lane at a time.
spec fn Board.needs_cut(self, id: Int, item: Item, lane: Int, enters: Int) -> Bool {
  0 <= id < @items.size
    and @slots[id] is some(slot)
    and is_in_the_way(@screen, @items[id], slot, uncut(item, enters), lane)
}

spec fn Board.cut_count(self, item: Item, lane: Int, enters: Int) -> Int {
  claim result >= 0
  claim (result == 0) == every id in 0..@items.size { not @needs_cut(id, item, lane, enters) }

  range_list(0, @items.size).count(id => @needs_cut(id, item, lane, enters))
}

// The highest priority of an item that would have to be cut, of those with ids below `end`. If
// there's none, it's the lowest Int.
spec fn Board.top_cut(self, item: Item, lane: Int, enters: Int, end: Int) -> Int {
  decreases end
  claim every id in 0..end {
    if @needs_cut(id, item, lane, enters) { @items[id].priority <= result }
  }

  claim result >= Int.min_value()
  claim result == Int.min_value() or any id in 0..end {
    @needs_cut(id, item, lane, enters) and @items[id].priority == result
  }

  if end <= 0 { return Int.min_value() }
  rest = @top_cut(item, lane, enters, end - 1)
  if @needs_cut(end - 1, item, lane, enters) { max(rest, @items[end - 1].priority) } else { rest }
}

// Whether an item would rather have `lane` than `other`, given what it would cut in each.
spec fn Board.would_rather(self, item: Item, lane: Int, other: Int, enters: Int) -> Bool {
  count = @cut_count(item, lane, enters)
  other_count = @cut_count(item, other, enters)
  if (count == 0) != (other_count == 0) { return count == 0 }

  top = @top_cut(item, lane, enters, @items.size)
  other_top = @top_cut(item, other, enters, @items.size)
  if top != other_top { return top < other_top }
  if count != other_count { return count < other_count }
  prefers(item, lane, other)
}

// Whether a lane is safe apart from items that may be cut, and the item would rather have no other
// that is.
spec fn Board.is_first_choice(self, item: Item, chosen: Int, enters: Int) -> Bool {
  fits(@screen, item, chosen)
    and not @is_blocked(item, chosen, enters)
    and every lane in 0..@screen.lane_count() {
      if fits(@screen, item, lane) and not @is_blocked(item, lane, enters) {
        not @would_rather(item, lane, chosen, enters)
      }
    }
}

// The lane of an urgent item that has a slot, and hasn't entered before `now`.
spec fn Board.lane_to_keep(self, id: Size, now: Duration) -> Size? {
  if id >= @items.size or not counts_as_urgent(@screen, @items[id]) { return none }
  if @slots[id] is some(slot) and slot.enters >= now { slot.lane } else { none }
}

pub spec fn Board.could_keep(self, id: Size, lane: Size) -> Bool {
  id < @items.size and counts_as_urgent(@screen, @items[id]) and fits(@screen, @items[id], lane)
}

// Whether an item can enter a lane at a time with no cut.
spec fn Board.is_free(self, item: Item, lane: Int, enters: Int) -> Bool {
  not @is_blocked(item, lane, enters) and @cut_count(item, lane, enters) == 0
}

// Whether an item has kept the lane that it had, if that's free, and else has its first choice.
spec fn Board.is_right_lane(self, item: Item, chosen: Int, had_lane: Size?, enters: Int) -> Bool {
  if had_lane is some(lane) and @is_free(item, lane, enters) {
    chosen == lane
  } else {
    @is_first_choice(item, chosen, enters)
  }
}

// Whether an item leaves as an urgent one enters. But if it's stationary and that one glides, it
// has to stay until one more microsecond wouldn't be safe.
spec fn leaves_just_in_time(screen: Screen, cut: Visit, urgent: Visit) -> Bool {
  not collide(screen, cut, urgent)
    and if cut.item.motion != :glide and urgent.item.motion == :glide {
      urgent.enters <= cut.leaves
        and collide(screen, Visit { ..cut, leaves: cut.leaves + 1 }, urgent)
    } else {
      urgent.enters == cut.leaves
    }
}

// Whether an item that had the slot `was` has been cut just in time for an urgent one.
spec fn Board.is_cut_for(self, id: Int, was: Slot, urgent: Visit) -> Bool {
  0 <= id < @items.size
    and @slots[id] is some(slot)
    and slot.leaves < was.leaves
    and slot == Slot { ..was, leaves: slot.leaves, is_cut: true }
    and leaves_just_in_time(@screen, visit(@items[id], slot), urgent)
}

// Whether an item that had the slot `was` has been cut for a more important, urgent one that enters
// at `now` or later, and would have been in that one's way.
pub spec fn Board.made_way(self, id: Int, was: Slot, now: Duration) -> Bool {
  0 <= id < @items.size and @slots[id] is some(slot) and any other, place in @slots {
    place is some(urgent)
      and may_cut(@screen, @items[other], @items[id])
      and now <= urgent.enters
      and leaves_just_in_time(@screen, visit(@items[id], slot), visit(@items[other], urgent))
      and is_in_the_way(@screen, @items[id], was, visit(@items[other], urgent), urgent.lane)
  }
}

// Whether an item that had entered before `now` is as it was, unless it made way for an urgent one.
pub spec fn Board.is_cut_only_for_urgent(self, before: Board, id: Int, now: Duration) -> Bool {
  0 <= id < before.slots.size <= @slots.size
    and if if_entered(before.slots[id], now) is some(was) {
      @slots[id] == was or @made_way(id, was, now)
    } else {
      true
    }
}

// Whether a slot has the lane and the entry that it had, doesn't end later than it did, and hasn't
// been cut before `now`. Each cut is remembered.
spec fn is_at_most_cut(slot: Slot, was: Slot, now: Duration) -> Bool {
  slot.lane == was.lane
    and slot.enters == was.enters
    and min(was.leaves, now) <= slot.leaves <= was.leaves
    and slot.is_cut == (was.is_cut or slot.leaves < was.leaves)
}

// Whether an item enters before `now` on neither board, or on both and has at most been cut.
pub spec fn Board.keeps_past_of(self, before: Board, id: Int, now: Duration) -> Bool {
  0 <= id < @slots.size
    and if id < before.slots.size and if_entered(before.slots[id], now) is some(was) {
      @slots[id] is some(slot) and is_at_most_cut(slot, was, now)
    } else {
      if_entered(@slots[id], now) is none
    }
}

pub spec fn Board.has_same_past(self, before: Board, now: Duration) -> Bool {
  before.slots.size <= @slots.size
    and every id in 0..@slots.size { @keeps_past_of(before, id, now) }
}

// Whether an item is stationary, has entered, hasn't left or been cut, and leaves before `until`.
pub spec fn Board.can_hold(self, id: Int, until: Duration, now: Duration) -> Bool {
  0 <= id < @items.size
    and @items[id].motion != :glide
    and @slots[id] is some(slot)
    and not slot.is_cut
    and slot.enters < now < slot.leaves < until
}

// Whether an item with this slot would meet a band, or a gliding item that entered before `now` and
// that it may not cut.
spec fn Board.is_obstructed(self, id: Int, slot: Slot, now: Duration) -> Bool {
  0 <= id < @items.size
    and (meets_band(@screen, @closures.bands, visit(@items[id], slot), slot.lane)
      or any other, place in @slots {
        @items[other].motion == :glide
          and if_entered(place, now) is not none
          and not may_cut(@screen, @items[id], @items[other])
          and @runs_into(id, slot, other)
      })
}

// Whether `held` is an item's slot, made to last until `until`, or else until one more microsecond
// wouldn't be safe.
pub spec fn Board.is_longest_hold(
  self,
  id: Int,
  held: Slot,
  until: Duration,
  now: Duration,
) -> Bool {
  0 <= id < @items.size
    and @slots[id] is some(slot)
    and held == Slot { ..slot, leaves: held.leaves }
    and slot.leaves <= held.leaves <= until
    and not @is_obstructed(id, held, now)
    and (held.leaves == until
      or @is_obstructed(id, Slot { ..slot, leaves: held.leaves + 1us }, now))
}

// Whether an item has been held for as long as it could be, or else made way for an urgent one.
pub spec fn Board.is_held(self, before: Board, id: Int, until: Duration, now: Duration) -> Bool {
  if not (0 <= id < before.slots.size <= @slots.size) { return false }
  slot = @slots[id] else return false
  was = before.slots[id] else return false
  asked = Slot { ..was, leaves: until }
  before.is_longest_hold(id, slot, until, now)
    or (is_at_most_cut(slot, asked, now) and @made_way(id, asked, now))
}

// Whether a stationary item could be held until a time, and not a microsecond more, before `other`
// ran into it.
spec fn Board.is_reached_at(self, id: Int, other: Int, time: Duration) -> Bool {
  0 <= id < @items.size
    and @slots[id] is some(slot)
    and slot.leaves <= time
    and not @runs_into(id, Slot { ..slot, leaves: time }, other)
    and @runs_into(id, Slot { ..slot, leaves: time + 1us }, other)
}

// Whether a lesser item reaches an urgent notice at a time, and the notice's hold lasts past then.
spec fn Board.hold_cuts(
  self,
  notice: Int,
  id: Int,
  time: Duration,
  until: Duration,
  now: Duration,
) -> Bool {
  @can_hold(notice, until, now)
    and @is_reached_at(notice, id, time)
    and may_cut(@screen, @items[notice], @items[id])
    and time < until
    and @slots[notice] is some(slot)
    and not @is_obstructed(notice, Slot { ..slot, leaves: time + 1us }, now)
}

// Whether an item has been cut by the hold of one of these notices.
pub spec fn Board.is_cut_for_hold(
  self,
  before: Board,
  id: Int,
  notices: [Size],
  until: Duration,
  now: Duration,
) -> Bool {
  0 <= id < before.slots.size <= @slots.size
    and @slots[id] is some(slot)
    and @slots[id] == cut_at(before.slots[id], slot.leaves)
    and any notice in notices { before.hold_cuts(notice, id, slot.leaves, until, now) }
}

// Whether an item is in every frame from when it enters until it leaves, just where it first was.
pub spec fn Board.stands_as_before(self, before: Board, id: Size) -> Bool {
  id < before.items.size <= @items.size and @slots[id] is some(slot) and every time: Duration {
    if slot.enters <= time < slot.leaves {
      @position(id, time) is some(position) and before.position(id, slot.enters) == position
    }
  }
}

// Whether every frame before `now` shows the same items in the same places on both boards.
pub spec fn Board.has_same_frames(self, before: Board, now: Duration) -> Bool {
  every id in 0..@items.size {
    every time: Duration {
      if time < now {
        @position(id, time) == if id < before.items.size { before.position(id, time) } else { none }
      }
    }
  }
}

pub spec fn if_entered(place: Slot?, now: Duration) -> Slot? {
  if place is some(slot) and slot.enters < now { place } else { none }
}

pub spec fn cut_at(place: Slot?, time: Duration) -> Slot? {
  if place is some(slot) and time < slot.leaves {
    Slot { ..slot, leaves: time, is_cut: true }
  } else {
    place
  }
}

pub spec fn Board.has_only_entered(self, now: Duration) -> Bool {
  every place in @slots {
    if place is some(slot) { slot.enters < now }
  }
}

// Whether every item that has been taken down is off the screen from `now` on.
pub spec fn Board.hides_taken_down(self, now: Duration) -> Bool {
  every id, place in @slots {
    if @is_taken_down[id] and place is some(slot) { slot.leaves <= now }
  }
}

pub spec fn Board.is_on_screen(self, id: Int, time: Duration) -> Bool {
  0 <= id < @items.size and @slots[id] is some(slot) and slot.enters <= time < slot.leaves
}

// Whether a position is where its item's slot puts it, with x rounded down.
pub spec fn Board.is_true_to_slot(self, position: Position, time: Duration) -> Bool {
  if not @is_on_screen(position.id, time) { return false }
  slot = @slots[position.id] else return false
  item = @items[position.id]
  position.y == slot.lane * @screen.lane_height
    and rounds_to(@screen, item, time.micros() - slot.enters.micros(), position.x)
}

// Whether a frame lists item `a` before item `b`: by first lane from the top, then by when they
// entered, and then by which chose first.
pub spec fn Board.is_listed_before(self, a: Size, b: Size) -> Bool {
  if a >= @slots.size or b >= @slots.size { return false }
  of_a = @slots[a] else return false
  of_b = @slots[b] else return false
  if of_a.lane != of_b.lane { return of_a.lane < of_b.lane }
  if of_a.enters != of_b.enters { return of_a.enters < of_b.enters }
  goes_before(@items, a, b)
}

// Whether two items that are drawn at these positions have no point in common, and keep their gap.
pub spec fn Board.are_apart(self, a: Position, b: Position) -> Bool {
  a.id < @items.size
    and b.id < @items.size
    and (a.y + @items[a.id].height <= b.y
      or b.y + @items[b.id].height <= a.y
      or a.x + @items[a.id].width + @screen.gap <= b.x
      or b.x + @items[b.id].width + @screen.gap <= a.x)
}

// Whether an item that's drawn at this position isn't above or below the screen, or in a band.
pub spec fn Board.is_in_bounds(self, position: Position, time: Duration) -> Bool {
  if position.id >= @items.size { return false }
  bottom = position.y + @items[position.id].height
  0 <= position.y and bottom <= @screen.height and every band in @closures.bands {
    if band.from <= time < band.until { bottom <= band.top or band.top + band.height <= position.y }
  }
}
