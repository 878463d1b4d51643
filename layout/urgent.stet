// Which lane an urgent item takes, and which items are cut to make room for it.
part of board

// What it costs to clear a lane: the highest priority among the items to cut, and how many they
// are.
data Harm { top_priority: Int, count: Size }

// This is less than the harm of any cut, even of an item with the lowest priority.
const no_harm = Harm { top_priority: Int.min_value(), count: 0 }

fn Harm.is_less_than(self, other: Harm) -> Bool {
  if @top_priority != other.top_priority { return @top_priority < other.top_priority }
  @count < other.count
}

// Cuts what's in an urgent item's way in the lane where that does least harm, and returns that
// lane. `first` is the slot that the item would take if lesser ones weren't there.
fn Board.make_room(edit self, item: Item, first: Slot) -> Size {
  lane = @gentlest_lane(item, first)
  for id in @items_in_the_way(item, lane, first.enters) { @cut(id, first.enters) }
  lane
}

fn Board.gentlest_lane(self, item: Item, first: Slot) -> Size {
  choices = @screen.choices_for(item)
  var best = first.lane, least = @harm_of(item, first.lane, first.enters)
  for choice in 0..choices {
    if least == no_harm { break }
    lane = if item.motion == :bottom { choices - 1 - choice } else { choice }
    if @first_safe_time(item, lane, first.enters, first.enters) is none { continue }
    harm = @harm_of(item, lane, first.enters)
    if harm.is_less_than(least) {
      best = lane
      least = harm
    }
  }

  best
}

fn Board.harm_of(self, item: Item, lane: Size, enters: Duration) -> Harm {
  ids = @items_in_the_way(item, lane, enters)
  var top_priority = no_harm.top_priority
  for id in ids { top_priority = max(top_priority, @items[id].priority) }
  Harm { top_priority, count: ids.size }
}

// Lists each item that this one would collide with, if it entered a lane at a time.
fn Board.items_in_the_way(self, item: Item, first_lane: Size, enters: Duration) -> List<Size> {
  var ids = List<Size>()
  for lane in first_lane..first_lane + @screen.lanes_for(item) {
    traffic = @traffic[lane]
    for at in traffic.first_unfinished(enters)..traffic.spans.size {
      span = traffic.spans[at]
      if span.from >= enters + item.duration { break }

      // A tall item is listed under the first lane that the two share.
      if lane > first_lane and @slots[span.id]?.lane != lane { continue }
      stay = span.until - span.from
      if motion.clash(@screen, @items[span.id], span.from, stay, item, enters) is not none {
        ids.push(span.id)
      }
    }
  }

  ids
}
