// Where an item is along its lane, and how closely one item can follow another.
//
// Everything is worked out in whole numbers, so no rounding error can let two items touch.
import ./geometry { collide, is_ahead, rounds_to, scaled_left, share_time, stays_ahead }
import ./input { Item, Screen }

part proofs/motion

// Returns the item's left edge, rounded down, when it has been on screen for `elapsed`. A gliding
// item starts just beyond the right edge of the screen, and ends just beyond the left.
pub fn left_edge(screen: Screen, item: Item, elapsed: Duration) -> Int {
  require 0s <= elapsed <= item.duration
  claim rounds_to(screen, item, elapsed.micros(), result)

  if item.motion != :glide { return centered_left(screen, item) }
  moved =
    journey(screen, item).mul_div(elapsed.micros(), item.duration.micros(), :ceiling) else never
  screen.width - moved
}

// Returns the least time by which `follower` has to enter a lane after `leader`, if it's to stay
// behind it. That's negative if the leader is stationary and can come and go before the follower
// gets there.
pub fn headway(screen: Screen, leader: Item, follower: Item) -> Duration {
  claim -follower.duration <= result <= leader.duration

  match (leader.motion == :glide, follower.motion == :glide) {
    // Both speeds are steady, so the two are closest when the follower enters or the leader leaves.
    (true, true) => max(
      time_to_clear(screen, leader, screen.width),
      leader.duration - time_to_approach(screen, follower, 0),
    )
    (true, false) => time_to_clear(screen, leader, centered_left(screen, follower))
    (false, true) => {
      right = centered_left(screen, leader) + leader.width
      leader.duration - time_to_approach(screen, follower, right)
    }
    (false, false) => leader.duration
  }
}

// Whether two items that enter one lane at these times would come closer than the screen's gap.
pub fn clashes(screen: Screen, a: Item, a_enters: Duration, b: Item, b_enters: Duration) -> Bool {
  claim result == collide(screen, a, a_enters.micros(), b, b_enters.micros())

  proof headways_decide_collisions(screen, a, a_enters.micros(), b, b_enters.micros())

  // Either may lead, whichever of them enters first.
  b_enters - a_enters < headway(screen, a, b) and a_enters - b_enters < headway(screen, b, a)
}

fn centered_left(screen: Screen, item: Item) -> Int { (screen.width - item.width).floor_div(2) }

// How far a gliding item moves while it's on screen.
fn journey(screen: Screen, item: Item) -> Int { screen.width + item.width }

// How long a gliding item takes until its right edge is a gap past x, or else it has left.
fn time_to_clear(screen: Screen, item: Item, x: Int) -> Duration {
  require -(1 << 31) <= x <= screen.width

  whole = journey(screen, item)
  distance = min(whole + screen.gap - x, whole)
  (item.duration.micros().mul_div(distance, whole, :ceiling) else never) * 1us
}

// How long a gliding item can move until its left edge is only a gap short of x.
fn time_to_approach(screen: Screen, item: Item, x: Int) -> Duration {
  require 0 <= x < 1 << 32

  distance = max(screen.width - screen.gap - x, 0)
  (item.duration.micros().mul_div(distance, journey(screen, item), :floor) else never) * 1us
}
