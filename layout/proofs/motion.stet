// Why a headway is exactly what it takes for one item to stay ahead of another.
part of motion

// Both speeds are steady, so an item that's ahead at two moments is ahead between them.
proof fn ahead_between(
  screen: Screen,
  a: Item,
  b: Item,
  lag: Int,
  first: Int,
  time: Int,
  last: Int,
) {
  require first <= time <= last
  require is_ahead(screen, a, first, b, first - lag), is_ahead(screen, a, last, b, last - lag)
  claim is_ahead(screen, a, time, b, time - lag)

  a_journey = if a.motion == :glide { screen.width + a.width } else { 0 }
  b_journey = if b.motion == :glide { screen.width + b.width } else { 0 }
  gain = a_journey * b.duration.micros() - b_journey * a.duration.micros()
  if gain >= 0 { mul_monotonic(first, time, gain) } else { mul_monotonic(time, last, -gain) }
}

// Compares an item with one that's exactly at x.
proof fn ahead_of_point(screen: Screen, a: Item, a_elapsed: Int, b: Item, b_elapsed: Int, x: Int) {
  require scaled_left(screen, b, b_elapsed) == x * b.duration.micros()
  claim is_ahead(screen, a, a_elapsed, b, b_elapsed)
    == (scaled_left(screen, a, a_elapsed) <= (x - a.width - screen.gap) * a.duration.micros())
}

proof fn behind_point(screen: Screen, a: Item, a_elapsed: Int, b: Item, b_elapsed: Int, x: Int) {
  require scaled_left(screen, a, a_elapsed) == (x - a.width) * a.duration.micros()
  claim is_ahead(screen, a, a_elapsed, b, b_elapsed)
    == ((x + screen.gap) * b.duration.micros() <= scaled_left(screen, b, b_elapsed))
}

proof fn clears_on_time(screen: Screen, item: Item, x: Int, elapsed: Int) {
  require item.motion == :glide, -(1 << 31) <= x <= screen.width, elapsed < item.duration.micros()
  claim (elapsed >= time_to_clear(screen, item, x).micros())
    == (scaled_left(screen, item, elapsed)
      <= (x - item.width - screen.gap) * item.duration.micros())
}

proof fn approaches_on_time(screen: Screen, item: Item, x: Int, elapsed: Int) {
  require item.motion == :glide, 0 <= x < 1 << 32, elapsed > 0
  claim (elapsed <= time_to_approach(screen, item, x).micros())
    == ((x + screen.gap) * item.duration.micros() <= scaled_left(screen, item, elapsed))
}

// Whether `a` is ahead at the start and the end of the time that it shares with `b`, which enters
// `lag` after it.
spec fn is_ahead_at_both_ends(screen: Screen, a: Item, b: Item, lag: Int) -> Bool {
  first = max(0, lag)
  last = min(a.duration.micros(), lag + b.duration.micros())
  is_ahead(screen, a, first, b, first - lag) and is_ahead(screen, a, last, b, last - lag)
}

proof fn both_glide(screen: Screen, a: Item, b: Item, lag: Int) {
  require a.motion == :glide, b.motion == :glide, -b.duration.micros() < lag < a.duration.micros()
  claim (lag >= headway(screen, a, b).micros()) == is_ahead_at_both_ends(screen, a, b, lag)

  if lag < 0 {
    // An item that enters later starts behind.
    prove not is_ahead(screen, a, 0, b, -lag)
  } else if lag + b.duration.micros() < a.duration.micros() {
    // An item that leaves later ends behind.
    ahead_of_point(screen, a, lag + b.duration.micros(), b, b.duration.micros(), -b.width)
    mul_monotonic(lag + b.duration.micros(), a.duration.micros(), journey(screen, a))
  } else {
    ahead_of_point(screen, a, lag, b, 0, screen.width)
    clears_on_time(screen, a, screen.width, lag)
    behind_point(screen, a, a.duration.micros(), b, a.duration.micros() - lag, 0)
    approaches_on_time(screen, b, 0, a.duration.micros() - lag)
  }
}

proof fn only_leader_glides(screen: Screen, a: Item, b: Item, lag: Int) {
  require a.motion == :glide, b.motion != :glide, -b.duration.micros() < lag < a.duration.micros()
  claim (lag >= headway(screen, a, b).micros()) == is_ahead_at_both_ends(screen, a, b, lag)

  first = max(0, lag)
  last = min(a.duration.micros(), lag + b.duration.micros())
  x = centered_left(screen, b)
  ahead_of_point(screen, a, first, b, first - lag, x)
  ahead_of_point(screen, a, last, b, last - lag, x)
  clears_on_time(screen, a, x, first)
  mul_monotonic(first, last, journey(screen, a))
}

proof fn only_follower_glides(screen: Screen, a: Item, b: Item, lag: Int) {
  require a.motion != :glide, b.motion == :glide, -b.duration.micros() < lag < a.duration.micros()
  claim (lag >= headway(screen, a, b).micros()) == is_ahead_at_both_ends(screen, a, b, lag)

  first = max(0, lag)
  last = min(a.duration.micros(), lag + b.duration.micros())
  x = centered_left(screen, a) + a.width
  behind_point(screen, a, first, b, first - lag, x)
  behind_point(screen, a, last, b, last - lag, x)
  approaches_on_time(screen, b, x, last - lag)
  mul_monotonic(first - lag, last - lag, journey(screen, b))
  prove time_to_approach(screen, b, x) < b.duration
}

proof fn neither_glides(screen: Screen, a: Item, a_elapsed: Int, b: Item, b_elapsed: Int) {
  require a.motion != :glide, b.motion != :glide
  claim not is_ahead(screen, a, a_elapsed, b, b_elapsed)
}

proof fn headway_decides_the_ends(screen: Screen, a: Item, b: Item, lag: Int) {
  require -b.duration.micros() < lag < a.duration.micros()
  claim (lag >= headway(screen, a, b).micros()) == is_ahead_at_both_ends(screen, a, b, lag)

  match (a.motion == :glide, b.motion == :glide) {
    (true, true) => both_glide(screen, a, b, lag)
    (true, false) => only_leader_glides(screen, a, b, lag)
    (false, true) => only_follower_glides(screen, a, b, lag)
    (false, false) => neither_glides(screen, a, max(0, lag), b, max(0, lag) - lag)
  }
}

proof fn headway_is_exact(screen: Screen, a: Item, a_enters: Int, b: Item, b_enters: Int) {
  require share_time(a, a_enters, b, b_enters)
  claim stays_ahead(screen, a, a_enters, b, b_enters)
    == (b_enters - a_enters >= headway(screen, a, b).micros())

  lag = b_enters - a_enters
  first = max(a_enters, b_enters)
  last = min(a_enters + a.duration.micros(), b_enters + b.duration.micros())
  headway_decides_the_ends(screen, a, b, lag)
  if lag >= headway(screen, a, b).micros() {
    prove every time in first..=last {
      is_ahead(screen, a, time - a_enters, b, time - b_enters)
    } by {
      ahead_between(screen, a, b, lag, first - a_enters, time - a_enters, last - a_enters)
    }
  }
}

pub proof fn headways_decide_collisions(
  screen: Screen,
  a: Item,
  a_enters: Int,
  b: Item,
  b_enters: Int,
) {
  claim collide(screen, a, a_enters, b, b_enters)
    == (-headway(screen, b, a).micros() < b_enters - a_enters < headway(screen, a, b).micros())

  if share_time(a, a_enters, b, b_enters) {
    // Either item may be the one that stays ahead.
    headway_is_exact(screen, a, a_enters, b, b_enters)
    headway_is_exact(screen, b, b_enters, a, a_enters)
  }
}

pub proof fn collides_until_headway(
  screen: Screen,
  a: Item,
  a_enters: Int,
  b: Item,
  b_enters: Int,
) {
  require collide(screen, a, a_enters, b, b_enters)

  spec end = a_enters + headway(screen, a, b).micros()
  claim b_enters < end and every time in b_enters..end { collide(screen, a, a_enters, b, time) }

  headways_decide_collisions(screen, a, a_enters, b, b_enters)
}

// Rounding both items down can't close the gap between them.
proof fn drawn_ahead(
  screen: Screen,
  a: Item,
  a_elapsed: Int,
  a_x: Int,
  b: Item,
  b_elapsed: Int,
  b_x: Int,
) {
  require rounds_to(screen, a, a_elapsed, a_x), rounds_to(screen, b, b_elapsed, b_x)
  require is_ahead(screen, a, a_elapsed, b, b_elapsed)
  claim a_x + a.width + screen.gap <= b_x
}

pub proof fn drawn_apart(
  screen: Screen,
  a: Item,
  a_enters: Int,
  a_x: Int,
  b: Item,
  b_enters: Int,
  b_x: Int,
  time: Int,
) {
  require not collide(screen, a, a_enters, b, b_enters)
  require 0 <= time - a_enters < a.duration.micros(), rounds_to(screen, a, time - a_enters, a_x)
  require 0 <= time - b_enters < b.duration.micros(), rounds_to(screen, b, time - b_enters, b_x)
  claim a_x + a.width + screen.gap <= b_x or b_x + b.width + screen.gap <= a_x

  if stays_ahead(screen, a, a_enters, b, b_enters) {
    // Whichever is ahead is drawn ahead.
    drawn_ahead(screen, a, time - a_enters, a_x, b, time - b_enters, b_x)
  } else {
    drawn_ahead(screen, b, time - b_enters, b_x, a, time - a_enters, a_x)
  }
}
