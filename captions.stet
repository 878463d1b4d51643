// Assigns comments or headlines that glide across a screen to lanes, so that faster ones never
// catch slower ones and crowded moments shed the least important.

pub module

import ./layout/board { Board }
import ./layout/input

pub type Screen = input.Screen
pub type Band = input.Band
pub type Item = input.Item
pub type Motion = input.Motion
pub type Position = board.Position
pub type Distance = input.Distance
pub type Length = input.Length
pub type Time = input.Time
pub type Delay = input.Delay
pub type Lifetime = input.Lifetime

// The largest time that an item can have. As a `max_delay`, it means "as long as it takes".
pub const longest_time: Duration = input.longest_time

// Where and when an item is shown. It's on screen from `enters` until just before `leaves`.
pub data Placement {
  lane: Size,  // Counted from 0 at the top. A tall item also takes up lanes below this one.
  enters: Duration,
  leaves: Duration,
}

// Says where every item is at any moment. Items have ids from 0, in the order they were given.
pub type Schedule {
  board: Board,
  now: Time,              // Nothing before this time can change any more.
  undecided: List<Size>,  // The items that the next `add` may still have to place.
}
  claim every id in @undecided { id < @board.items.size }
  claim every id in @undecided { @undecided.count_of(id) == 1 }

// `add` was given an earlier time than it had been before.
pub data ClockWentBack { from: Duration, to: Duration }

ClockWentBack is Shown {
  fn text(self) -> Text { "the schedule's clock can't go back from {@from} to {@to}" }
}

// Schedules the items around the bands. Both may be in any order.
pub fn plan(screen: Screen, items: [Item], bands: [Band] = []) -> Schedule {
  var schedule = Schedule { board: Board.new(screen, bands), now: -longest_time, undecided: [] }
  schedule.replan(items)
  schedule
}

// Adds items to a schedule that has been played up to just before `now`. Whatever has entered by
// then keeps its place. All the rest is planned again, so an important newcomer goes ahead of
// lesser items that are still waiting.
pub fn Schedule.add(edit self, items: [Item], now: Time) fails ClockWentBack {
  // Going back could change what has already been shown.
  if now < @now { fail ClockWentBack { from: @now, to: now } }
  @now = now
  @replan(items)
}

fn Schedule.replan(edit self, newcomers: [Item]) {
  @board.withdraw(@now)
  for item in newcomers { @undecided.push(@board.add(item)) }
  @undecided.retain(id => @board.slots[id] is none and @board.items[id].deadline() >= @now)

  // The most important items choose first. ~ reverses the order of priorities without overflowing.
  @undecided.sort_by(id => (~@board.items[id].priority, @board.items[id].arrival, id))
  for at, id in @undecided {
    invariant every later in at..@undecided.size { @board.slots[@undecided[later]] is none }

    @board.place(id, @now)
  }
}

// The number of items, including those that were dropped.
pub fn Schedule.size(self) -> Size { @board.items.size }

// Returns where and when an item is shown, or none if it was dropped. Until the item has entered or
// its limit has passed, a later `add` may change the answer.
pub fn Schedule.placement(self, id: Size) -> Placement? {
  require id < @size()

  slot = try @board.slots[id]
  Placement {
    lane: slot.lane,
    enters: slot.enters,
    leaves: slot.enters + @board.items[id].duration,
  }
}

// Returns everything that's on screen at a time, from the top lane down. Nothing is remembered from
// one call to the next, so playing, seeking and rewinding are all the same.
pub fn Schedule.positions_at(self, time: Duration) -> List<Position> { @board.positions_at(time) }

// Returns where one item is at a time, or none if it isn't on screen then.
pub fn Schedule.position(self, id: Size, time: Duration) -> Position? {
  require id < @size()

  @board.position(id, time)
}
