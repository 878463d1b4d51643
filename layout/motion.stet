// Where an item is along its lane, and how closely one item can follow another.
//
// Everything is worked out in whole numbers, so no rounding error can let two items touch.
import ./geometry {
  Visit, collide, is_ahead, rounds_to, scaled_left, share_time, stays_ahead, uncut,
}
import ./input { Item, Screen }

part proofs/motion

// Returns the item's left edge, rounded down, when it has been on screen for `elapsed`. A gliding
// item starts just beyond the right edge of the screen, and ends just beyond the left.
pub fn left_edge(screen: Screen, item: Item, elapsed: Duration) -> Int {
  require elapsed >= 0s, item.motion != :glide or elapsed <= item.duration
  claim rounds_to(screen, item, elapsed.micros(), result)

  if item.motion != :glide { return centered_left(screen, item) }
  moved =
    journey(screen, item).mul_div(elapsed.micros(), item.duration.micros(), :ceiling) else never
  screen.width - moved
}

// Returns the least time by which `follower` has to enter a lane after `leader`, if it's to stay
// behind it. That's negative if the leader is stationary and can come and go before the follower
// gets there. The leader is on screen for `stay`, which is its duration unless it's cut or held.
pub fn headway(screen: Screen, leader: Item, stay: Duration, follower: Item) -> Duration {
  proved require leader.can_stay(stay)
  claim -follower.duration <= result <= stay

  match (leader.motion == :glide, follower.motion == :glide) {
    // Both speeds are steady, so the two are closest when the follower enters or the leader leaves.
    (true, true) => max(
      min(stay, time_to_clear(screen, leader, screen.width)),
      stay - time_to_catch(screen, leader, stay, follower),
    )
    (true, false) => min(stay, time_to_clear(screen, leader, centered_left(screen, follower)))
    (false, true) => stay - time_to_approach(screen, follower, centered_right(screen, leader))
    (false, false) => stay
  }
}

// If two items that enter one lane at these times would come closer than the screen's gap, returns
// how long after `a` it is that `b` can enter. `a` is on screen for `a_stay`, and can only have
// been cut or held if it entered first.
pub fn clash(
  screen: Screen,
  a: Item,
  a_enters: Duration,
  a_stay: Duration,
  b: Item,
  b_enters: Duration,
) -> Duration? {
  proved require a.can_stay(a_stay)
  proved require a_stay == a.duration or a_enters < b_enters
  spec of_a = Visit {
    item: a,
    enters: a_enters.micros(),
    leaves: a_enters.micros() + a_stay.micros(),
  }

  claim (result is not none) == collide(screen, of_a, uncut(b, b_enters.micros()))
  claim if result is some(least) { least == headway(screen, a, a_stay, b) }

  proof headways_decide_collisions(screen, of_a, a_stay, b, b_enters.micros())

  // Either may lead, whichever of them enters first.
  lag = headway(screen, a, a_stay, b)
  if b_enters - a_enters >= lag { return none }
  if a_enters - b_enters >= headway(screen, b, b.duration, a) { return none }
  if stops_short(screen, a, a_stay, b) { none } else { lag }
}

// Whether a gliding item is cut before it gets to where a stationary one stands.
fn stops_short(screen: Screen, item: Item, stay: Duration, other: Item) -> Bool {
  stay < item.duration
    and item.motion == :glide
    and other.motion != :glide
    and stay <= time_to_reach(screen, item, other)
}

// How long a gliding item can move until it's only a gap short of where a stationary one stands.
pub fn time_to_reach(screen: Screen, item: Item, other: Item) -> Duration {
  time_to_approach(screen, item, centered_right(screen, other))
}

fn centered_left(screen: Screen, item: Item) -> Int { (screen.width - item.width).floor_div(2) }

fn centered_right(screen: Screen, item: Item) -> Int { centered_left(screen, item) + item.width }

// How far a gliding item moves while it's on screen.
fn journey(screen: Screen, item: Item) -> Int { screen.width + item.width }

// How long a gliding item takes until its right edge is a gap past x, or else it has left.
fn time_to_clear(screen: Screen, item: Item, x: Int) -> Duration {
  require -(1 << 31) <= x <= screen.width

  whole = journey(screen, item)
  distance = min(whole + screen.gap - x, whole)
  (item.duration.micros().mul_div(distance, whole, :ceiling) else never) * 1us
}

// How long a gliding item can move until its left edge is only a gap short of x.
fn time_to_approach(screen: Screen, item: Item, x: Int) -> Duration {
  require 0 <= x < 1 << 32

  distance = max(screen.width - screen.gap - x, 0)
  (item.duration.micros().mul_div(distance, journey(screen, item), :floor) else never) * 1us
}

// How long a gliding item can move until it's only a gap short of where a gliding leader's right
// edge is after `stay`.
inline fn time_to_catch(screen: Screen, leader: Item, stay: Duration, follower: Item) -> Duration {
  require 0s < stay <= leader.duration

  // This is the usual case, and it needs only 64 bits.
  if stay == leader.duration { return time_to_approach(screen, follower, 0) }

  // That edge needn't be at a whole x, so distances here are multiplied by the leader's duration.
  scale = i128(leader.duration.micros())
  edge = (scale - stay.micros()) * journey(screen, leader)
  distance = max(scale * (screen.width - screen.gap) - edge, 0)
  whole = scale * journey(screen, follower)
  Int(i128(follower.duration.micros()).mul_div(distance, whole, :floor) else never) * 1us
}
