// Why a headway is exactly what it takes for one item to stay ahead of another.
part of motion

// Both speeds are steady, so an item that's ahead at two moments is ahead between them.
proof fn ahead_between(
  screen: Screen,
  a: Item,
  b: Item,
  lag: Int,
  first: Int,
  time: Int,
  last: Int,
) {
  require first <= time <= last
  require is_ahead(screen, a, first, b, first - lag), is_ahead(screen, a, last, b, last - lag)
  claim is_ahead(screen, a, time, b, time - lag)

  a_journey = if a.motion == :glide { screen.width + a.width } else { 0 }
  b_journey = if b.motion == :glide { screen.width + b.width } else { 0 }
  gain = a_journey * b.duration.micros() - b_journey * a.duration.micros()
  if gain >= 0 { mul_monotonic(first, time, gain) } else { mul_monotonic(time, last, -gain) }
}

// Compares an item with one that's exactly at x.
proof fn ahead_of_point(screen: Screen, a: Item, a_elapsed: Int, b: Item, b_elapsed: Int, x: Int) {
  require scaled_left(screen, b, b_elapsed) == x * b.duration.micros()
  claim is_ahead(screen, a, a_elapsed, b, b_elapsed)
    == (scaled_left(screen, a, a_elapsed) <= (x - a.width - screen.gap) * a.duration.micros())
}

proof fn behind_point(screen: Screen, a: Item, a_elapsed: Int, b: Item, b_elapsed: Int, x: Int) {
  require scaled_left(screen, a, a_elapsed) == (x - a.width) * a.duration.micros()
  claim is_ahead(screen, a, a_elapsed, b, b_elapsed)
    == ((x + screen.gap) * b.duration.micros() <= scaled_left(screen, b, b_elapsed))
}

proof fn clears_on_time(screen: Screen, item: Item, x: Int, elapsed: Int) {
  require item.motion == :glide, -(1 << 31) <= x <= screen.width, elapsed < item.duration.micros()
  claim (elapsed >= time_to_clear(screen, item, x).micros())
    == (scaled_left(screen, item, elapsed)
      <= (x - item.width - screen.gap) * item.duration.micros())
}

proof fn approaches_on_time(screen: Screen, item: Item, x: Int, elapsed: Int) {
  require item.motion == :glide, 0 <= x < 1 << 32, elapsed > 0
  claim (elapsed <= time_to_approach(screen, item, x).micros())
    == ((x + screen.gap) * item.duration.micros() <= scaled_left(screen, item, elapsed))
}

proof fn catches_on_time(screen: Screen, a: Item, stay: Duration, b: Item, elapsed: Int) {
  require a.motion == :glide, b.motion == :glide, 0s < stay <= a.duration, elapsed > 0
  claim (elapsed <= time_to_catch(screen, a, stay, b).micros())
    == is_ahead(screen, a, stay.micros(), b, elapsed)

  if stay == a.duration {
    approaches_on_time(screen, b, 0, elapsed)
  } else {
    scale = a.duration.micros()
    distance = scale * (screen.width - screen.gap) - (scale - stay.micros()) * journey(screen, a)
    whole = scale * journey(screen, b)
    time = time_to_catch(screen, a, stay, b).micros()
    prove time * whole <= b.duration.micros() * max(distance, 0) < (time + 1) * whole
    prove is_ahead(screen, a, stay.micros(), b, elapsed)
      == (elapsed * whole <= b.duration.micros() * distance)
    if elapsed > time { mul_monotonic(time + 1, elapsed, whole) }
  }
}

// Whether `a` is ahead at the start and the end of the time that it shares with `b`, which enters
// `lag` after it.
spec fn is_ahead_at_both_ends(screen: Screen, a: Item, stay: Duration, b: Item, lag: Int) -> Bool {
  first = max(0, lag)
  last = min(stay.micros(), lag + b.duration.micros())
  is_ahead(screen, a, first, b, first - lag) and is_ahead(screen, a, last, b, last - lag)
}

proof fn both_glide(screen: Screen, a: Item, stay: Duration, b: Item, lag: Int) {
  require a.motion == :glide, b.motion == :glide
  require a.can_stay(stay), -b.duration.micros() < lag < stay.micros()
  claim (lag >= headway(screen, a, stay, b).micros())
    == is_ahead_at_both_ends(screen, a, stay, b, lag)

  if lag < 0 {
    // An item that enters later starts behind.
    prove not is_ahead(screen, a, 0, b, -lag)
  } else if lag + b.duration.micros() < stay.micros() {
    // An item that leaves later ends behind.
    ahead_of_point(screen, a, lag + b.duration.micros(), b, b.duration.micros(), -b.width)
  } else {
    ahead_of_point(screen, a, lag, b, 0, screen.width)
    clears_on_time(screen, a, screen.width, lag)
    catches_on_time(screen, a, stay, b, stay.micros() - lag)
  }
}

proof fn only_leader_glides(screen: Screen, a: Item, stay: Duration, b: Item, lag: Int) {
  require a.motion == :glide, b.motion != :glide
  require a.can_stay(stay), -b.duration.micros() < lag < stay.micros()
  claim (lag >= headway(screen, a, stay, b).micros())
    == is_ahead_at_both_ends(screen, a, stay, b, lag)

  first = max(0, lag)
  last = min(stay.micros(), lag + b.duration.micros())
  x = centered_left(screen, b)
  ahead_of_point(screen, a, first, b, first - lag, x)
  ahead_of_point(screen, a, last, b, last - lag, x)
  clears_on_time(screen, a, x, first)
  mul_monotonic(first, last, journey(screen, a))
}

proof fn only_follower_glides(screen: Screen, a: Item, stay: Duration, b: Item, lag: Int) {
  require a.motion != :glide, b.motion == :glide
  require a.can_stay(stay), -b.duration.micros() < lag < stay.micros()
  claim (lag >= headway(screen, a, stay, b).micros())
    == is_ahead_at_both_ends(screen, a, stay, b, lag)

  first = max(0, lag)
  last = min(stay.micros(), lag + b.duration.micros())
  x = centered_right(screen, a)
  behind_point(screen, a, first, b, first - lag, x)
  behind_point(screen, a, last, b, last - lag, x)
  approaches_on_time(screen, b, x, last - lag)
  mul_monotonic(first - lag, last - lag, journey(screen, b))
}

proof fn neither_glides(screen: Screen, a: Item, a_elapsed: Int, b: Item, b_elapsed: Int) {
  require a.motion != :glide, b.motion != :glide
  claim not is_ahead(screen, a, a_elapsed, b, b_elapsed)
}

proof fn headway_decides_the_ends(screen: Screen, a: Item, stay: Duration, b: Item, lag: Int) {
  require a.can_stay(stay), -b.duration.micros() < lag < stay.micros()
  claim (lag >= headway(screen, a, stay, b).micros())
    == is_ahead_at_both_ends(screen, a, stay, b, lag)

  match (a.motion == :glide, b.motion == :glide) {
    (true, true) => both_glide(screen, a, stay, b, lag)
    (true, false) => only_leader_glides(screen, a, stay, b, lag)
    (false, true) => only_follower_glides(screen, a, stay, b, lag)
    (false, false) => neither_glides(screen, a, max(0, lag), b, max(0, lag) - lag)
  }
}

proof fn ends_decide(screen: Screen, a: Visit, b: Visit) {
  spec first = max(a.enters, b.enters)
  spec last = min(a.leaves, b.leaves)

  require first <= last

  spec at_ends = is_ahead(screen, a.item, first - a.enters, b.item, first - b.enters)
    and is_ahead(screen, a.item, last - a.enters, b.item, last - b.enters)
  claim stays_ahead(screen, a, b) == at_ends

  if at_ends {
    prove every time in first..=last {
      is_ahead(screen, a.item, time - a.enters, b.item, time - b.enters)
    } by {
      ahead_between(
        screen,
        a.item,
        b.item,
        b.enters - a.enters,
        first - a.enters,
        time - a.enters,
        last - a.enters,
      )
    }
  }
}

proof fn headway_is_exact(screen: Screen, a: Visit, stay: Duration, b: Item, b_enters: Int) {
  require a.item.can_stay(stay), a.leaves == a.enters + stay.micros()
  require share_time(a, uncut(b, b_enters))
  claim stays_ahead(screen, a, uncut(b, b_enters))
    == (b_enters - a.enters >= headway(screen, a.item, stay, b).micros())

  headway_decides_the_ends(screen, a.item, stay, b, b_enters - a.enters)
  ends_decide(screen, a, uncut(b, b_enters))
}

// An item that enters after one that's cut or held can only lead it by standing where it doesn't
// get to.
proof fn leads_a_retimed_item(screen: Screen, a: Visit, stay: Duration, b: Item, b_enters: Int) {
  require a.item.can_stay(stay), stay != a.item.duration, a.leaves == a.enters + stay.micros()
  require a.enters < b_enters < a.leaves
  claim stays_ahead(screen, uncut(b, b_enters), a)
    == (a.enters - b_enters >= headway(screen, b, b.duration, a.item).micros()
      or stops_short(screen, a.item, stay, b))

  lag = b_enters - a.enters
  last = min(stay.micros(), lag + b.duration.micros())
  ends_decide(screen, uncut(b, b_enters), a)
  if b.motion == :glide {
    prove not is_ahead(screen, b, 0, a.item, lag)
  } else if a.item.motion == :glide {
    x = centered_right(screen, b)
    behind_point(screen, b, 0, a.item, lag, x)
    behind_point(screen, b, last - lag, a.item, last, x)
    approaches_on_time(screen, a.item, x, last)
  }
}

proof fn headways_decide_collisions(
  screen: Screen,
  a: Visit,
  stay: Duration,
  b: Item,
  b_enters: Int,
) {
  require a.item.can_stay(stay), a.leaves == a.enters + stay.micros()
  require stay == a.item.duration or a.enters < b_enters
  claim collide(screen, a, uncut(b, b_enters))
    == (-headway(screen, b, b.duration, a.item).micros()
        < b_enters - a.enters
        < headway(screen, a.item, stay, b).micros()
      and not stops_short(screen, a.item, stay, b))

  if share_time(a, uncut(b, b_enters)) {
    // Either item may be the one that stays ahead.
    headway_is_exact(screen, a, stay, b, b_enters)
    if stay == a.item.duration {
      headway_is_exact(screen, uncut(b, b_enters), b.duration, a.item, a.enters)
    } else {
      leads_a_retimed_item(screen, a, stay, b, b_enters)
    }
  }
}

pub proof fn collides_until_headway(
  screen: Screen,
  a: Visit,
  stay: Duration,
  b: Item,
  b_enters: Int,
) {
  require a.item.can_stay(stay), a.leaves == a.enters + stay.micros()
  require stay == a.item.duration or a.enters < b_enters
  require collide(screen, a, uncut(b, b_enters))

  spec end = a.enters + headway(screen, a.item, stay, b).micros()
  claim b_enters < end and every time in b_enters..end { collide(screen, a, uncut(b, time)) }

  headways_decide_collisions(screen, a, stay, b, b_enters)
  prove every time in b_enters..end { collide(screen, a, uncut(b, time)) } by {
    headways_decide_collisions(screen, a, stay, b, time)
  }
}

// A stationary item that stays longer meets just the gliding items that get to it in the extra
// time.
pub proof fn meets_what_reaches_it(screen: Screen, other: Visit, held: Visit, leaves: Int) {
  require held.item.motion != :glide, held.enters < held.leaves <= leaves
  require other.enters < other.leaves, other.enters < held.leaves, not collide(screen, other, held)

  spec longer = Visit { ..held, leaves }
  spec reaches = other.enters + time_to_reach(screen, other.item, held.item).micros()
  claim collide(screen, other, longer)
    == (other.item.motion == :glide and held.leaves <= reaches < min(other.leaves, leaves))

  if share_time(other, held) {
    ends_decide(screen, longer, other)

    last = min(other.leaves, held.leaves)
    new_last = min(other.leaves, leaves)
    if other.item.motion == :glide {
      sides_of_stationary(screen, other, held, last)
      sides_of_stationary(screen, other, held, new_last)
      mul_monotonic(last, new_last, journey(screen, other.item))
    }
  }
}

// A gliding item meets a stationary one that entered first only if that's still there when it's
// reached.
pub proof fn reaches_what_stays(screen: Screen, notice: Visit, item: Item, enters: Int) {
  require item.motion == :glide, notice.item.motion != :glide, notice.enters < enters
  claim collide(screen, notice, uncut(item, enters))
    == (enters + time_to_reach(screen, item, notice.item).micros() < notice.leaves)

  glider = uncut(item, enters)
  if share_time(notice, glider) {
    ends_decide(screen, notice, glider)
    last = min(notice.leaves, glider.leaves)
    sides_of_stationary(screen, glider, notice, enters)
    sides_of_stationary(screen, glider, notice, last)
    behind_point(
      screen,
      notice.item,
      enters - notice.enters,
      item,
      0,
      centered_right(screen, notice.item),
    )
  }
}

// Which side of a stationary item a gliding one is on at a time.
proof fn sides_of_stationary(screen: Screen, glider: Visit, held: Visit, time: Int) {
  require glider.item.motion == :glide, held.item.motion != :glide

  spec elapsed = time - glider.enters
  spec is_behind = is_ahead(screen, held.item, time - held.enters, glider.item, elapsed)
  spec is_past = is_ahead(screen, glider.item, elapsed, held.item, time - held.enters)
  spec left = centered_left(screen, held.item)
  claim not (is_behind and is_past)
  claim if elapsed > 0 {
    is_behind == (elapsed <= time_to_reach(screen, glider.item, held.item).micros())
  }

  claim is_past
    == (scaled_left(screen, glider.item, elapsed)
      <= (left - glider.item.width - screen.gap) * glider.item.duration.micros())

  right = centered_right(screen, held.item)
  ahead_of_point(screen, glider.item, elapsed, held.item, time - held.enters, left)
  if elapsed > 0 { approaches_on_time(screen, glider.item, right, elapsed) }
}

// Rounding both items down can't close the gap between them.
proof fn drawn_ahead(
  screen: Screen,
  a: Item,
  a_elapsed: Int,
  a_x: Int,
  b: Item,
  b_elapsed: Int,
  b_x: Int,
) {
  require rounds_to(screen, a, a_elapsed, a_x), rounds_to(screen, b, b_elapsed, b_x)
  require is_ahead(screen, a, a_elapsed, b, b_elapsed)
  claim a_x + a.width + screen.gap <= b_x
}

pub proof fn drawn_apart(screen: Screen, a: Visit, a_x: Int, b: Visit, b_x: Int, time: Int) {
  require not collide(screen, a, b)
  require a.enters <= time < a.leaves, rounds_to(screen, a.item, time - a.enters, a_x)
  require b.enters <= time < b.leaves, rounds_to(screen, b.item, time - b.enters, b_x)
  claim a_x + a.item.width + screen.gap <= b_x or b_x + b.item.width + screen.gap <= a_x

  if stays_ahead(screen, a, b) {
    // Whichever is ahead is drawn ahead.
    drawn_ahead(screen, a.item, time - a.enters, a_x, b.item, time - b.enters, b_x)
  } else {
    drawn_ahead(screen, b.item, time - b.enters, b_x, a.item, time - a.enters, a_x)
  }
}
