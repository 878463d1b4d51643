// Works out what's on screen at a time, and where.
part of board

// The top left corner of an item that's on screen.
pub data Position { id: Size, x: Int, y: Int }

// Returns where an item is at a time, or none if it isn't on screen then.
pub fn Board.position(self, id: Size, time: Duration) -> Position? {
  require id < @items.size
  claim (result is not none) == @is_on_screen(id, time)
  claim if result is some(position) { position.id == id and @is_true_to_slot(position, time) }

  slot = try @slots[id]
  if time < slot.enters or time >= slot.leaves { return none }
  x = motion.left_edge(@screen, @items[id], time - slot.enters)
  Position { id, x, y: slot.lane * @screen.lane_height }
}

// Returns every item that's on screen at a time, lane by lane.
pub fn Board.positions_at(self, time: Duration) -> List<Position> {
  claim every position in result { @is_true_to_slot(position, time) }
  claim every id in 0..@items.size {
    if @is_on_screen(id, time) {
      any position in result { position.id == id }
    }
  }

  claim every j in 0..result.size {
    every i in 0..j { result[i].id != result[j].id }
  }

  claim every j in 0..result.size {
    every i in 0..j { @is_listed_before(result[i].id, result[j].id) }
  }

  var positions = List<Position>()
  for lane, traffic in @traffic {
    for at in traffic.first_unfinished(time)..traffic.spans.size {
      invariant every position in positions {
        @is_true_to_slot(position, time) and @slots[position.id] is some(slot) and slot.lane <= lane
      }

      invariant every position in positions {
        every i in at..traffic.spans.size {
          traffic.spans[i].id != position.id or @slots[position.id]?.lane != lane
        }
      }

      invariant every id in 0..@items.size {
        if @is_on_screen(id, time) and @slots[id] is some(slot) and slot.lane < lane {
          any position in positions { position.id == id }
        }
      }

      invariant every i in 0..at {
        if @is_on_screen(traffic.spans[i].id, time) and @slots[traffic.spans[i].id]?.lane == lane {
          any position in positions { position.id == traffic.spans[i].id }
        }
      }

      span = traffic.spans[at]
      if span.from > time { break }

      // A tall item is in several lanes, and is listed under the first.
      if @slots[span.id]?.lane != lane { continue }
      if @position(span.id, time) is some(position) { positions.push(position) }
    }
  }

  positions
}
