// What a slot means, and what makes a board's slots valid. The other rules are built on these. Here
// and in them, a time that's an Int is in microseconds.
part of board

spec fn visit(item: Item, slot: Slot) -> Visit {
  Visit { item, enters: slot.enters.micros(), leaves: slot.leaves.micros() }
}

spec fn Board.visit_of(self, span: Span) -> Visit {
  require span.id < @items.size

  Visit { item: @items[span.id], enters: span.from.micros(), leaves: span.until.micros() }
}

spec fn takes_lane(screen: Screen, item: Item, slot: Slot, lane: Int) -> Bool {
  slot.lane <= lane < slot.lane + screen.lanes_for(item)
}

// Whether an item has been cut or held.
spec fn is_retimed(item: Item, slot: Slot) -> Bool {
  slot.is_cut or slot.leaves != slot.enters + item.duration
}

// Whether a slot is within its item's limit, on the screen, and clear of the bands. It's shorter
// than the item's duration only if it's cut, and longer only if the item is stationary.
spec fn is_allowed(screen: Screen, bands: [Band], item: Item, slot: Slot) -> Bool {
  item.arrival <= slot.enters <= item.arrival + item.max_delay
    and slot.enters < slot.leaves
    and (slot.leaves >= slot.enters + item.duration or slot.is_cut)
    and (slot.leaves <= slot.enters + item.duration
      or (item.motion != :glide and slot.leaves <= longest_time))
    and fits(screen, item, slot.lane)
    and not meets_band(screen, bands, visit(item, slot), slot.lane)
}

// Whether `other`, in its slot, would collide with an item that's in a lane for a time.
spec fn is_in_the_way(screen: Screen, other: Item, slot: Slot, comer: Visit, lane: Int) -> Bool {
  lane < slot.lane + screen.lanes_for(other)
    and slot.lane < lane + screen.lanes_for(comer.item)
    and collide(screen, visit(other, slot), comer)
}

// Whether an item would collide with another, if it had this slot.
spec fn Board.runs_into(self, id: Int, slot: Slot, other: Int) -> Bool {
  0 <= id < @items.size
    and 0 <= other < @items.size
    and other != id
    and @slots[other] is some(theirs)
    and is_in_the_way(@screen, @items[other], theirs, visit(@items[id], slot), slot.lane)
}

pub spec fn if_entered(place: Slot?, now: Duration) -> Slot? {
  if place is some(slot) and slot.enters < now { place } else { none }
}

pub spec fn Board.has_only_entered(self, now: Duration) -> Bool {
  every place in @slots {
    if place is some(slot) { slot.enters < now }
  }
}

// Whether every item that has been cut or held entered before a time.
pub spec fn Board.has_retimed_only_before(self, time: Duration) -> Bool {
  every id, place in @slots {
    if place is some(slot) and is_retimed(@items[id], slot) { slot.enters < time }
  }
}

// Whether every item that has been taken down is off the screen from `now` on.
pub spec fn Board.hides_taken_down(self, now: Duration) -> Bool {
  every id, place in @slots {
    if @is_taken_down[id] and place is some(slot) { slot.leaves <= now }
  }
}

// Whether a lane's timeline has a span for each item that takes up the lane, and no others.
spec fn lists_traffic(
  traffic: Timeline,
  screen: Screen,
  items: [Item],
  slots: [Slot?],
  lane: Int,
) -> Bool {
  items.size == slots.size
    and (every id, place in slots {
      if place is some(slot) and takes_lane(screen, items[id], slot, lane) {
        traffic.spans.has(span_of(id, slot))
      }
    })
    and every span in traffic.spans {
      span.id < slots.size
        and slots[span.id] is some(slot)
        and takes_lane(screen, items[span.id], slot, lane)
        and span == span_of(span.id, slot)
    }
}

// Whether items that enter a lane together are in its timeline in the order in which they chose.
spec fn has_ties_in_turn(traffic: Timeline, items: [Item]) -> Bool {
  spans = traffic.spans
  every j in 0..spans.size {
    every i in 0..j {
      spans[i].from < spans[j].from or goes_before(items, spans[i].id, spans[j].id)
    }
  }
}
