// Assigns comments or headlines that glide across a screen to lanes, so that faster ones never
// catch slower ones and crowded moments shed the least important.

pub module

must only panic explicitly

import ./layout/board { Board, cut_at, if_entered }
import ./layout/closures { counted_from }
import ./layout/input
import ./layout/planner { Change, are_distinct, replan }

pub type Screen = input.Screen
pub type Band = input.Band
pub type Item = input.Item
pub type Motion = input.Motion
pub type Position = board.Position
pub type Distance = input.Distance
pub type Length = input.Length
pub type Time = input.Time
pub type Delay = input.Delay
pub type Lifetime = input.Lifetime

// The largest time that an item can have. As a `max_delay`, it means "as long as it takes".
pub const longest_time: Duration = input.longest_time

// Where and when an item is shown. It's on screen from `enters` until just before `leaves`, which
// is when its duration is over, unless it has been cut or held.
pub data Placement {
  lane: Size,  // Counted from 0 at the top. A tall item also takes up lanes below this one.
  enters: Duration,
  leaves: Duration,
}

// Says where every item is at any moment. Items have ids from 0, in the order they were given.
pub type Schedule {
  board: Board,
  now: Time,              // Nothing before this time can change any more.
  undecided: List<Size>,  // The items that the next call may still have to place.
}
  claim every id in @undecided { id < @board.items.size }
  claim are_distinct(@undecided)
  claim @board.has_retimed_only_before(@now)
  claim every id in 0..@board.items.size { @undecided.has(id) or @board.is_decided(id, @now) }

  // An item that has been taken down is never on screen again.
  claim @board.hides_taken_down(@now)

  // An item is delayed or dropped only if no lane is safe, and never for the sake of a lesser one,
  // or of an equal that came after it, that could still have been moved.
  claim every id in 0..@board.items.size { @board.waits_only_as_needed(id, @now) }

  // Of the lanes that are safe when it enters, it has the highest, or for a `:bottom` the lowest.
  // For an urgent item, see the claims on `Board.place`.
  claim every id in 0..@board.items.size { @board.has_best_lane(id, @now) }

// A call was given an earlier `now` than the one before it.
pub data ClockWentBack { from: Duration, to: Duration }

ClockWentBack is Shown {
  fn text(self) -> Text { "the schedule's clock can't go back from {@from} to {@to}" }
}

// Schedules the items around the bands. Both may be in any order.
pub fn plan(screen: Screen, items: [Item], bands: [Band] = []) -> Schedule {
  claim terminates
  claim never panics
  claim result.size() == items.size  // A user's program needs this to use the items' ids.
  claim result.board.screen == screen and result.board.closures.bands == bands
  claim result.board.items == items and result.now == -longest_time
  claim every is_down in result.board.is_taken_down { not is_down }

  var schedule = Schedule { board: Board.new(screen, bands), now: -longest_time, undecided: [] }
  replan(edit schedule.board, edit schedule.undecided, :add(items), schedule.now)
  schedule
}

// Adds items to a schedule that has been played up to just before `now`. Whatever has entered by
// then keeps its place, though an urgent item may cut it short. All the rest is planned again, so
// an important newcomer goes ahead of lesser items that are still waiting.
pub fn Schedule.add(edit self, items: [Item], now: Time) fails ClockWentBack {
  claim terminates
  claim never panics
  claim fails == (now < old @now)
  claim if fails { identical(self, old self) }
  claim if items.is_empty() { identical(@board, old @board) }
  claim if succeeds { @now == now and @board.items == old @board.items + items }
  claim @board.screen == old @board.screen and @board.closures.bands == old @board.closures.bands
  claim if succeeds {
    @board.is_taken_down == old @board.is_taken_down + items.map(_ => false)
  }

  // Whatever has entered keeps its lane and its time, and nothing else is put in the past.
  claim @board.has_same_past(old @board, now)

  // None of it is cut, except to make way for a more important, urgent item.
  claim every id in 0..old @board.items.size {
    @board.is_same_or_cut_for_urgent(old @board, id, now)
  }

  // Every earlier frame shows the same items in the same places as it did.
  claim @board.has_same_frames(old @board, now)

  @apply(:add(items), now)
}

// Removes items for good. One that's on screen leaves at `now`, one that hasn't entered is dropped,
// and one that has left stays as it was. All that hasn't entered is then planned again.
pub fn Schedule.take_down(edit self, ids: [Size], now: Time) fails ClockWentBack {
  require every id in ids { id < @size() }
  claim terminates
  claim never panics
  claim fails == (now < old @now)
  claim if fails { identical(self, old self) }
  claim if ids.is_empty() { identical(@board, old @board) }
  claim if succeeds { @now == now and @board.items == old @board.items }
  claim @board.screen == old @board.screen and @board.closures.bands == old @board.closures.bands
  claim @board.has_same_past(old @board, now) and @board.has_same_frames(old @board, now)

  // Just these items are taken down, and each keeps what was shown of it.
  claim if succeeds {
    every id, was_down in old @board.is_taken_down {
      @board.is_taken_down[id] == (was_down or ids.has(id))
    }
  }

  claim if succeeds {
    every id in ids {
      @board.slots[id] == cut_at(if_entered((old @board).slots[id], now), now)
    }
  }

  // No other is cut, except to make way for a more important, urgent item.
  claim every id in 0..@size() {
    ids.has(id) or @board.is_same_or_cut_for_urgent(old @board, id, now)
  }

  // If they have all left or been dropped, no placement changes.
  spec is_idle = every id in ids {
    if (old @board).slots[id] is some(slot) { slot.leaves <= now }
  }

  claim if is_idle { @board.slots == old @board.slots }

  @apply(:take_down(ids), now)
}

// Adds bands, which count from their start or from `now`, whichever is later. An item that has
// entered, and that one of them would cover, is cut when that band begins to count. All that hasn't
// entered is then planned again.
pub fn Schedule.add_bands(edit self, bands: [Band], now: Time) fails ClockWentBack {
  claim terminates
  claim never panics
  claim fails == (now < old @now)
  claim if fails { identical(self, old self) }
  claim if bands.is_empty() { identical(@board, old @board) }
  claim if succeeds {
    @now == now
      and @board.closures.bands
        == old @board.closures.bands + bands.map(band => counted_from(band, now))
  }

  claim @board.screen == old @board.screen and @board.items == old @board.items
  claim @board.is_taken_down == old @board.is_taken_down
  claim @board.has_same_past(old @board, now) and @board.has_same_frames(old @board, now)

  // An item is only cut as a band that would cover it begins to count, or for an urgent item.
  claim every id in 0..@size() {
    @board.is_same_or_cut_for_urgent(old @board, id, now)
      or @board.is_cut_for_band(old @board, id, bands, now)
  }

  // If they cover no item as it's placed, no placement changes.
  spec is_idle = every band in bands {
    every id in 0..old @board.items.size {
      not (old @board).is_covered(id, counted_from(band, now))
    }
  }

  claim if is_idle { @board.slots == old @board.slots }

  @apply(:add_bands(bands), now)
}

// Keeps stationary items that are showing where they are until just before `until`. One stops short
// of that when a band would cover it, or a gliding item that has entered would run into it, as
// things stood before the call. But an urgent one doesn't stop for lesser items, which are cut as
// they reach it. Nothing happens to an item that glides, hasn't entered, has left, has been cut or
// was to stay that long anyway. All that hasn't entered is then planned again.
pub fn Schedule.hold(edit self, ids: [Size], until: Time, now: Time) fails ClockWentBack {
  require every id in ids { id < @size() }
  claim terminates
  claim never panics
  claim fails == (now < old @now)
  claim if fails { identical(self, old self) }
  claim if ids.is_empty() { identical(@board, old @board) }
  claim if succeeds { @now == now }
  claim @board.screen == old @board.screen and @board.closures.bands == old @board.closures.bands
  claim @board.items == old @board.items and @board.is_taken_down == old @board.is_taken_down
  claim @board.has_same_frames(old @board, now)

  // Just these items are held. No item is cut, except for a more important, urgent one that enters
  // or is held.
  claim every id in 0..@size() {
    if succeeds and ids.has(id) and (old @board).can_hold(id, until, now) {
      @board.is_held_or_cut_for_urgent(old @board, id, until, now)
    } else {
      @board.keeps_past_of(old @board, id, now)
        and (@board.is_same_or_cut_for_urgent(old @board, id, now)
          or @board.is_cut_for_hold(old @board, id, ids, until, now))
    }
  }

  // If none of them can be held, no placement changes.
  spec is_idle = every id in ids { not (old @board).can_hold(id, until, now) }
  claim if is_idle { @board.slots == old @board.slots }

  // No notice that has entered moves or blinks.
  claim every id, place in old @board.slots {
    if @board.items[id].motion != :glide and if_entered(place, now) is not none {
      @board.stands_as_before(old @board, id)
    }
  }

  @apply(:hold(ids, until), now)
}

// The number of items, including those that were dropped.
pub fn Schedule.size(self) -> Size {
  claim result == @board.items.size  // Claims about every item count on this.

  @board.items.size
}

// Returns where and when an item is shown, or none if it was dropped. Until the item has entered or
// its limit has passed, a later call may change the answer. After that, it can only be cut or held.
pub fn Schedule.placement(self, id: Size) -> Placement? {
  require id < @size()
  claim terminates
  claim never panics
  spec item = @board.items[id]
  claim (result is none) == (@board.slots[id] is none)
  claim if result is some(placement) {
    @board.slots[id] is some(slot)
      and placement == Placement { lane: slot.lane, enters: slot.enters, leaves: slot.leaves }
  }

  // It stays for its whole duration, unless it was cut or held after it had entered.
  claim if result is some(placement) {
    spec stay = placement.leaves.micros() - placement.enters.micros()
    stay == item.duration.micros()
      or (placement.enters < @now
        and 0 < stay
        and (stay < item.duration.micros() or item.motion != :glide))
  }

  // It doesn't appear before it arrives, or wait beyond its limit.
  claim if result is some(placement) { 0s <= placement.enters - item.arrival <= item.max_delay }

  slot = try @board.slots[id]
  Placement { lane: slot.lane, enters: slot.enters, leaves: slot.leaves }
}

// Returns everything that's on screen at a time, from the top lane down, and within a lane in order
// of entry. Nothing is remembered from one call to the next, so playing, seeking and rewinding are
// all the same.
pub fn Schedule.positions_at(self, time: Duration) -> List<Position> {
  claim terminates
  claim never panics

  // It lists each item that's on screen once, and where the item's placement puts it.
  claim every position in result { @board.is_true_to_slot(position, time) }
  claim every id in 0..@size() {
    if @board.is_on_screen(id, time) {
      any position in result { position.id == id }
    }
  }

  claim every j in 0..result.size {
    every i in 0..j { result[i].id != result[j].id }
  }

  claim every j in 0..result.size {
    every i in 0..j { @board.is_listed_before(result[i].id, result[j].id) }
  }

  claim every a in result {
    every b in result { a.id == b.id or @board.are_apart(a, b) }
  }

  claim every position in result { @board.is_in_bounds(position, time) }

  positions = @board.positions_at(time)
  prove every a in positions {
    every b in positions { a.id == b.id or @board.are_apart(a, b) }
  } by {
    board.never_overlap(@board, a, b, time)
  }

  positions
}

// Returns where one item is at a time, or none if it isn't on screen then.
pub fn Schedule.position(self, id: Size, time: Duration) -> Position? {
  require id < @size()
  claim terminates
  claim never panics
  claim (result is not none) == @board.is_on_screen(id, time)
  claim if result is some(position) { position.id == id and @board.is_true_to_slot(position, time) }

  @board.position(id, time)
}

// Every live call goes through here. It's inline because a user's program only learns those of a
// call's claims that are quick to prove, and the ones about the size and the clock need this body.
inline fn Schedule.apply(edit self, change: Change, now: Time) fails ClockWentBack {
  proved require change.has_ids_below(@board.items.size)

  // Going back could change what has already been shown.
  if now < @now { fail ClockWentBack { from: @now, to: now } }
  @now = now

  // With nothing new, the plan stands.
  if not change.is_empty() { replan(edit @board, edit @undecided, change, now) }
}
