// Records which item is in which lane at what time, and finds room for one more.
import ./closures { Closures }
import ./input { Band, Item, Screen, Time }
import ./motion
import ./timeline { Span, Timeline }

// An item's place. A tall item also takes up the lanes below `lane`.
pub data Slot { lane: Size, enters: Duration }

// The top left corner of an item that's on screen.
pub data Position { id: Size, x: Int, y: Int }

pub type Board {
  pub readonly screen: Screen,
  closures: Closures,
  pub readonly items: List<Item>,
  pub readonly slots: List<Slot?>,  // There's one for each item.
  traffic: List<Timeline>,  // For each lane, when each item is in it. A span's id is the item's.
}

pub fn Board.new(screen: Screen, bands: [Band]) -> Board {
  traffic = List.filled(screen.lane_count(), Timeline.new())
  Board { screen, closures: Closures.new(screen, bands), items: [], slots: [], traffic }
}

// Adds an item without placing it, and returns its id.
pub fn Board.add(edit self, item: Item) -> Size {
  @items.push(item)
  @slots.push(none)
  @items.size - 1
}

// Gives an item the earliest safe slot from `now` until its deadline, if there is one.
pub fn Board.place(edit self, id: Size, now: Time) {
  require id < @items.size

  item = @items[id]
  slot = @find_slot(item, max(item.arrival, now)) else return
  span = Span { from: slot.enters, until: slot.enters + item.duration, id }
  for lane in slot.lane..slot.lane + @screen.lanes_for(item) { @traffic[lane].add(span) }
  @slots[id] = slot
}

// Takes back the slots of all the items that haven't entered before `now`.
pub fn Board.withdraw(edit self, now: Time) {
  for edit traffic in @traffic {
    for span in traffic.split_off(now) { @slots[span.id] = none }
  }
}

fn Board.find_slot(self, item: Item, earliest: Duration) -> Slot? {
  choices = @screen.lane_count() - @screen.lanes_for(item) + 1
  var best: Slot? = none, latest = item.deadline()
  for choice in 0..choices {
    lane = if item.motion == :bottom { choices - 1 - choice } else { choice }
    enters = @first_safe_time(item, lane, earliest, latest) else continue
    best = Slot { lane, enters }
    if enters == earliest { break }
    latest = enters - 1us  // Another lane is only better if it's safe sooner.
  }

  best
}

// Returns the first time from `earliest` to `latest` at which the item can safely enter a lane.
fn Board.first_safe_time(
  self,
  item: Item,
  first_lane: Size,
  earliest: Duration,
  latest: Duration,
) -> Duration? {
  var time = earliest
  while time <= latest {
    // Waiting for one thing can put the item in the way of another, so this goes on until a whole
    // round finds nothing to wait for.
    tried = time
    for lane in first_lane..first_lane + @screen.lanes_for(item) {
      time = @closures.wait_until_open(lane, item.duration, time, latest)
      time = @wait_for_traffic(item, lane, time, latest)
    }

    if time == tried { return time }
  }

  none
}

// Returns `earliest` if the item can enter then without a clash in this lane. Otherwise it returns
// a later time, before which the item can't. It gives up once that time is past `latest`.
fn Board.wait_for_traffic(
  self,
  item: Item,
  lane: Size,
  earliest: Duration,
  latest: Duration,
) -> Duration {
  traffic = @traffic[lane]
  var time = earliest
  for at in traffic.first_unfinished(earliest)..traffic.spans.size {
    span = traffic.spans[at]
    if time > latest or span.from >= time + item.duration { break }
    other = @items[span.id]
    if motion.clashes(@screen, other, span.from, item, time) {
      time = span.from + motion.headway(@screen, other, item)
    }
  }

  time
}

// Returns where an item is at a time, or none if it isn't on screen then.
pub fn Board.position(self, id: Size, time: Duration) -> Position? {
  require id < @items.size

  slot = try @slots[id]
  item = @items[id]
  if time < slot.enters or time >= slot.enters + item.duration { return none }
  x = motion.left_edge(@screen, item, time - slot.enters)
  Position { id, x, y: slot.lane * @screen.lane_height }
}

// Returns every item that's on screen at a time, lane by lane.
pub fn Board.positions_at(self, time: Duration) -> List<Position> {
  var positions = List<Position>()
  for lane, traffic in @traffic {
    for at in traffic.first_unfinished(time)..traffic.spans.size {
      span = traffic.spans[at]
      if span.from > time { break }

      // A tall item is in several lanes, and is listed under the first.
      if @slots[span.id]?.lane != lane { continue }
      if @position(span.id, time) is some(position) { positions.push(position) }
    }
  }

  positions
}
