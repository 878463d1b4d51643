// Assigns comments or headlines that glide across a screen to lanes, so that faster ones never
// catch slower ones and crowded moments shed the least important.

pub module

import ./layout/board { Board }
import ./layout/input

pub type Screen = input.Screen
pub type Band = input.Band
pub type Item = input.Item
pub type Motion = input.Motion
pub type Position = board.Position
pub type Distance = input.Distance
pub type Length = input.Length
pub type Time = input.Time
pub type Delay = input.Delay
pub type Lifetime = input.Lifetime

// The largest time that an item can have. As a `max_delay`, it means "as long as it takes".
pub const longest_time: Duration = input.longest_time

// Where and when an item is shown. It's on screen from `enters` until just before `leaves`.
pub data Placement {
  lane: Size,  // Counted from 0 at the top. A tall item also takes up lanes below this one.
  enters: Duration,
  leaves: Duration,
}

// Says where every item is at any moment. An item's id is its position in the list of items.
pub type Schedule { board: Board }

// Schedules the items around the bands. Both may be in any order.
pub fn plan(screen: Screen, items: [Item], bands: [Band] = []) -> Schedule {
  var planned = Board.new(screen, bands), waiting = List<Size>()
  for item in items { waiting.push(planned.add(item)) }

  // The most important items choose first. ~ reverses the order of priorities without overflowing.
  waiting.sort_by(id => (~items[id].priority, items[id].arrival))
  for id in waiting { planned.place(id) }
  Schedule { board: planned }
}

// The number of items, including those that were dropped.
pub fn Schedule.size(self) -> Size { @board.items.size }

// Returns where and when an item is shown, or none if it was dropped.
pub fn Schedule.placement(self, id: Size) -> Placement? {
  require id < @size()

  slot = try @board.slots[id]
  Placement {
    lane: slot.lane,
    enters: slot.enters,
    leaves: slot.enters + @board.items[id].duration,
  }
}

// Returns everything that's on screen at a time, from the top lane down. Nothing is remembered from
// one call to the next, so playing, seeking and rewinding are all the same.
pub fn Schedule.positions_at(self, time: Duration) -> List<Position> { @board.positions_at(time) }

// Returns where one item is at a time, or none if it isn't on screen then.
pub fn Schedule.position(self, id: Size, time: Duration) -> Position? {
  require id < @size()

  @board.position(id, time)
}
