import captions { ClockWentBack, plan }
import ./helpers { comment, outcomes, screen_with }

test "an item that has entered keeps its lane from a more important one" {
  var schedule = plan(screen_with(1), [comment(0s)])
  schedule.add([comment(1s, max_delay: 5s, priority: 9)], now: 1s)
  expect outcomes(schedule) == ["0 at 0s", "0 at 2s"]
}

test "an important newcomer goes ahead of a lesser item that's waiting" {
  var schedule =
    plan(screen_with(1), [comment(0s), comment(0s, max_delay: 3s), comment(0s, max_delay: 5s)])
  expect outcomes(schedule) == ["0 at 0s", "0 at 2s", "0 at 4s"]
  schedule.add([comment(2s, priority: 1)], now: 2s)
  expect outcomes(schedule) == ["0 at 0s", "dropped", "0 at 4s", "0 at 2s"]
}

test "an item gets another chance if what crowded it out is displaced in time" {
  var schedule = plan(screen_with(1), [comment(1s), comment(2.5s, priority: 1)])
  expect outcomes(schedule) == ["dropped", "0 at 2.5s"]
  schedule.add([comment(4s, priority: 2)], now: 1s)
  expect outcomes(schedule) == ["0 at 1s", "dropped", "0 at 4s"]
}

test "an item that's added late enters now, if its limit allows" {
  var schedule = plan(screen_with(2), [])
  schedule.add([comment(0s, max_delay: 1s), comment(0s, max_delay: 1s - 1us)], now: 1s)
  expect outcomes(schedule) == ["0 at 1s", "dropped"]
}

test "a player can call add on every frame, even with hours planned ahead" {
  var schedule = plan(screen_with(2), List.filled_by(7200, second => comment(second * 1s)))
  before = outcomes(schedule)
  for frame in 0..60 * 3600 { schedule.add([], now: frame * 1s / 60) }
  expect outcomes(schedule) == before

  // Those calls still moved the clock, and what hasn't entered can still be displaced.
  expect schedule.add([], now: 59m) fails ClockWentBack { .. }
  schedule.add([comment(1h, priority: 1)], now: 1h)
  expect outcomes(schedule)[..3600] == before[..3600]
  expect outcomes(schedule)[3600] == "dropped"
}

// One pass over the lanes or the items in each call would take this far past a test's limit.
test "an add with no items stays cheap, however much the schedule holds" {
  many = 100_000
  var schedule = match each("lanes", "items to come", "items that are crowded out") {
    "lanes" => plan(screen_with(many), [comment(1h)])
    "items to come" => plan(screen_with(1), List.filled_by(many, at => comment(1h + at * 2s)))
    else => plan(screen_with(1), List.filled(many, comment(1h)))
  }

  before = outcomes(schedule)
  for step in 0..3_000_000 { schedule.add([], now: step * 1ms) }
  expect outcomes(schedule) == before
}

test "taking down nothing, adding no bands and holding nothing stay cheap too" {
  many = 100_000
  var schedule = plan(screen_with(many), List.filled_by(many, at => comment(1h + at * 2s)))
  before = outcomes(schedule)
  for step in 0..1_000_000 {
    schedule.take_down([], now: step * 1ms)
    schedule.add_bands([], now: step * 1ms)
    schedule.hold([], until: 2h, now: step * 1ms)
  }

  expect outcomes(schedule) == before
}

test "the clock can stand still but not go back" {
  var schedule = plan(screen_with(2), [])
  schedule.add([comment(5s)], now: 5s)
  expect schedule.add([comment(4s)], now: 4s) fails ClockWentBack { from: 5s, to: 4s }
  schedule.add([comment(5s)], now: 5s)
  expect outcomes(schedule) == ["0 at 5s", "1 at 5s"]
  expect "{ClockWentBack { from: 5s, to: 4s }}"
    == "the schedule's clock can't go back from 5s to 4s"
}
