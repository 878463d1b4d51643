// What a frame shows, and what a live call leaves of the frames before it.
part of board

pub spec fn Board.is_on_screen(self, id: Int, time: Duration) -> Bool {
  0 <= id < @items.size and @slots[id] is some(slot) and slot.enters <= time < slot.leaves
}

// Whether a position is where its item's slot puts it, with x rounded down.
pub spec fn Board.is_true_to_slot(self, position: Position, time: Duration) -> Bool {
  if not @is_on_screen(position.id, time) { return false }
  slot = @slots[position.id] else return false
  item = @items[position.id]
  position.y == slot.lane * @screen.lane_height
    and rounds_to(@screen, item, time.micros() - slot.enters.micros(), position.x)
}

// Whether a frame lists item `a` before item `b`: by first lane from the top, then by when they
// entered, and then by which chose first.
pub spec fn Board.is_listed_before(self, a: Size, b: Size) -> Bool {
  if a >= @slots.size or b >= @slots.size { return false }
  of_a = @slots[a] else return false
  of_b = @slots[b] else return false
  if of_a.lane != of_b.lane { return of_a.lane < of_b.lane }
  if of_a.enters != of_b.enters { return of_a.enters < of_b.enters }
  goes_before(@items, a, b)
}

// Whether two items that are drawn at these positions have no point in common, and keep their gap.
pub spec fn Board.are_apart(self, a: Position, b: Position) -> Bool {
  a.id < @items.size
    and b.id < @items.size
    and (a.y + @items[a.id].height <= b.y
      or b.y + @items[b.id].height <= a.y
      or a.x + @items[a.id].width + @screen.gap <= b.x
      or b.x + @items[b.id].width + @screen.gap <= a.x)
}

// Whether an item that's drawn at this position isn't above or below the screen, or in a band.
pub spec fn Board.is_in_bounds(self, position: Position, time: Duration) -> Bool {
  if position.id >= @items.size { return false }
  bottom = position.y + @items[position.id].height
  0 <= position.y and bottom <= @screen.height and every band in @closures.bands {
    if band.from <= time < band.until { bottom <= band.top or band.top + band.height <= position.y }
  }
}

// Whether every frame before `now` shows the same items in the same places on both boards.
pub spec fn Board.has_same_frames(self, before: Board, now: Duration) -> Bool {
  every id in 0..@items.size {
    every time: Duration {
      if time < now {
        @position(id, time) == if id < before.items.size { before.position(id, time) } else { none }
      }
    }
  }
}

// Whether an item is in every frame from when it enters until it leaves, just where it first was.
pub spec fn Board.stands_as_before(self, before: Board, id: Size) -> Bool {
  id < before.items.size <= @items.size and @slots[id] is some(slot) and every time: Duration {
    if slot.enters <= time < slot.leaves {
      @position(id, time) is some(position) and before.position(id, slot.enters) == position
    }
  }
}
