// Which lane an urgent item takes, and which items are cut to make room for it.
part of board

// What it costs to clear a lane: the highest priority among the items to cut, and how many they
// are.
data Harm { top_priority: Int, count: Size }

// This is less than the harm of any cut, even of an item with the lowest priority.
const no_harm = Harm { top_priority: Int.min_value(), count: 0 }

fn Harm.is_less_than(self, other: Harm) -> Bool {
  if @top_priority != other.top_priority { return @top_priority < other.top_priority }
  @count < other.count
}

spec fn Board.is_harm(self, harm: Harm, item: Item, lane: Int, enters: Int) -> Bool {
  harm.count == @cut_count(item, lane, enters)
    and harm.top_priority == @top_cut(item, lane, enters, @items.size)
}

// Returns the lane that an urgent item had, if that needs no cut. Otherwise it cuts what's in the
// item's way in the lane where that does least harm, and returns that lane. `first` is the slot
// that the item would take if lesser ones weren't there.
fn Board.make_room(edit self, item: Item, first: Slot, had_lane: Size?) -> Size {
  proved require if had_lane is some(lane) { fits(@screen, item, lane) }
  proved require fits(@screen, item, first.lane) and first.enters <= item.deadline()
  proved require @has_retimed_only_before(first.enters) and @blocks_better_lanes(item, first)
  proved require not @is_blocked_at_turn(item, first.lane, first.enters.micros())
  proved require every id, place in @slots {
    if place is some(slot) and may_cut(@screen, item, @items[id]) { slot.enters < first.enters }
  }

  spec enters = first.enters.micros()
  claim @screen == old @screen and @closures.bands == old @closures.bands and @items == old @items
  claim @is_taken_down == old @is_taken_down
  claim fits(@screen, item, result) and not (old self).is_blocked_at_turn(item, result, enters)
  claim (old self).is_right_lane(item, result, had_lane, enters)
  claim every id, place in old @slots {
    if (old self).needs_cut(id, item, result, enters) {
      place is some(was) and @is_cut_just_in_time(id, was, uncut(item, enters))
    } else {
      @slots[id] == place
    }
  }

  if had_lane is some(same)
      and @is_safe_at(item, same, first.enters)
      and @harm_of(item, same, first.enters).count == 0 {
    return same
  }

  lane = @gentlest_lane(item, first)
  ids = @items_in_the_way(item, lane, first.enters)
  for at, id in ids {
    invariant every other, place in old @slots {
      @slots[other]
        == if ids[..at].has(other) {
          cut_at(place, cut_time(@screen, @items[other], item, first.enters))
        } else {
          place
        }
    }

    @cut(id, cut_time(@screen, @items[id], item, first.enters))
  }

  prove every id in ids {
    (old @slots)[id] is some(was) and @is_cut_just_in_time(id, was, uncut(item, enters))
  } by {
    if (old @slots)[id] is some(was) {
      cuts_just_in_time(@screen, @items[id], was, item, first.enters)
    }
  }

  lane
}

// When an item has to leave, if it's in the way of an urgent one that enters at a time.
fn cut_time(screen: Screen, item: Item, urgent: Item, enters: Duration) -> Duration {
  if item.motion == :glide or urgent.motion != :glide { return enters }
  enters + motion.time_to_reach(screen, urgent, item)
}

fn Board.gentlest_lane(self, item: Item, first: Slot) -> Size {
  proved require fits(@screen, item, first.lane) and first.enters <= item.deadline()
  proved require @has_retimed_only_before(first.enters) and @blocks_better_lanes(item, first)
  proved require not @is_blocked_at_turn(item, first.lane, first.enters.micros())
  spec enters = first.enters.micros()
  claim @is_first_choice(item, result, enters)

  choices = @screen.choices_for(item)
  var best = first.lane, least = @harm_of(item, first.lane, first.enters)
  for choice in 0..choices {
    invariant fits(@screen, item, best) and not @is_blocked_at_turn(item, best, enters)
    invariant @is_harm(least, item, best, enters)
    invariant every lane in 0..choices {
      if not @is_blocked_at_turn(item, lane, enters) {
        if (if item.motion == :bottom { lane >= choices - choice } else { lane < choice }) {
          not @would_rather(item, lane, best, enters)
        } else {
          not prefers(item, lane, best)
        }
      }
    }

    if least == no_harm { break }
    lane = item.lane_of_choice(choice, choices)
    if not @is_safe_at(item, lane, first.enters) { continue }
    harm = @harm_of(item, lane, first.enters)
    if harm.is_less_than(least) {
      best = lane
      least = harm
    }
  }

  best
}

fn Board.harm_of(self, item: Item, lane: Size, enters: Duration) -> Harm {
  require lane + @screen.lanes_for(item) <= @screen.lanes_with_strip()
  proved require enters <= item.deadline() and @has_retimed_only_before(enters)
  claim @is_harm(result, item, lane, enters.micros())

  ids = @items_in_the_way(item, lane, enters)
  var top_priority = no_harm.top_priority
  for at, id in ids {
    invariant every done in ids[..at] { @items[done].priority <= top_priority }
    invariant top_priority == Int.min_value()
      or any done in ids[..at] { @items[done].priority == top_priority }

    top_priority = max(top_priority, @items[id].priority)
  }

  proof counts_each_once(self, item, lane, enters.micros(), ids, @items.size)
  Harm { top_priority, count: ids.size }
}

// Lists each item that this one would collide with, if it entered a lane at a time.
fn Board.items_in_the_way(self, item: Item, first_lane: Size, enters: Duration) -> List<Size> {
  require first_lane + @screen.lanes_for(item) <= @screen.lanes_with_strip()
  proved require enters <= item.deadline() and @has_retimed_only_before(enters)
  claim every id: Size {
    result.has(id) == @needs_cut(id, item, first_lane, enters.micros())
  }

  claim every j in 0..result.size {
    every i in 0..j { result[i] != result[j] }
  }

  var ids = List<Size>()
  for lane in first_lane..first_lane + @screen.lanes_for(item) {
    invariant every id: Size {
      ids.has(id)
        == (@needs_cut(id, item, first_lane, enters.micros())
          and @slots[id] is some(slot)
          and max(slot.lane, first_lane) < lane)
    }

    traffic = @traffic[lane]
    for at in traffic.first_unfinished(enters)..traffic.spans.size {
      invariant every id: Size {
        ids.has(id)
          == (@needs_cut(id, item, first_lane, enters.micros())
            and @slots[id] is some(slot)
            and (max(slot.lane, first_lane) < lane
              or (max(slot.lane, first_lane) == lane
                and traffic.spans[..at].any(done => done.id == id))))
      }

      span = traffic.spans[at]
      if span.from >= enters + item.duration { break }

      // A tall item is listed under the first lane that the two share.
      if lane > first_lane and @slots[span.id]?.lane != lane { continue }
      stay = span.until - span.from
      if motion.clash(@screen, @items[span.id], span.from, stay, item, enters) is not none {
        ids.push(span.id)
      }
    }
  }

  ids
}
