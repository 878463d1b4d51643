import captions { ClockWentBack, plan }
import ./helpers { headline, lanes, notice, stays, urgent_lanes }

test "an item that has entered keeps its lane from a more important one" {
  var schedule = plan(lanes(1), [headline(0s)])
  schedule.add([headline(1s, priority: 9, max_delay: 5s)], now: 1s)
  expect stays(schedule) == ["0: 0s to 10s", "0: 2s to 12s"]
}

test "an important newcomer goes ahead of a lesser item that's waiting" {
  var schedule =
    plan(lanes(1), [headline(0s), headline(0s, max_delay: 3s), headline(0s, max_delay: 5s)])
  expect stays(schedule) == ["0: 0s to 10s", "0: 2s to 12s", "0: 4s to 14s"]
  schedule.add([headline(2s, priority: 1)], now: 2s)
  expect stays(schedule) == ["0: 0s to 10s", "dropped", "0: 4s to 14s", "0: 2s to 12s"]
}

test "an item gets another chance if what crowded it out is displaced in time" {
  var schedule = plan(lanes(1), [headline(1s), headline(2.5s, priority: 1)])
  expect stays(schedule) == ["dropped", "0: 2.5s to 12.5s"]
  schedule.add([headline(4s, priority: 2)], now: 1s)
  expect stays(schedule) == ["0: 1s to 11s", "dropped", "0: 4s to 14s"]
}

test "an item that lost its turn to one that's never shown comes back only within its limit" {
  (now, first) = each((1.5s, "dropped"), (1s, "0: 1s to 5s"))
  var schedule = plan(urgent_lanes(1), [notice(1s, max_delay: 0s), notice(2s, 1, max_delay: 0s)])
  expect stays(schedule) == ["dropped", "0: 2s to 6s"]
  schedule.add([notice(5s, 2)], now)
  expect stays(schedule) == [first, "dropped", "0: 5s to 9s"]
}

test "an item that's added late enters now, if its limit allows" {
  var schedule = plan(lanes(2), [])
  schedule.add([headline(0s, max_delay: 1s), headline(0s, max_delay: 1s - 1us)], now: 1s)
  expect stays(schedule) == ["0: 1s to 11s", "dropped"]
}

test "a player can call add on every frame, even with hours planned ahead" {
  var schedule = plan(lanes(2), List.filled_by(7200, second => headline(second * 1s)))
  before = stays(schedule)
  for frame in 0..60 * 3600 { schedule.add([], now: frame * 1s / 60) }
  expect stays(schedule) == before

  // Those calls still moved the clock, and what hasn't entered can still be displaced.
  expect schedule.add([], now: 59m) fails ClockWentBack { .. }
  schedule.add([headline(1h, priority: 1)], now: 1h)
  expect stays(schedule)[..3600] == before[..3600]
  expect stays(schedule)[3600] == "dropped"
}

// One pass over the lanes or the items in each call would take this far past a test's limit.
test "an add with no items stays cheap, however much the schedule holds" {
  many = 100_000
  var schedule = match each("lanes", "items to come", "items that are crowded out") {
    "lanes" => plan(lanes(many), [headline(1h)])
    "items to come" => plan(lanes(1), List.filled_by(many, at => headline(1h + at * 2s)))
    else => plan(lanes(1), List.filled(many, headline(1h)))
  }

  before = stays(schedule)
  for step in 0..3_000_000 { schedule.add([], now: step * 1ms) }
  expect stays(schedule) == before
}

test "taking down nothing, adding no bands and holding nothing stay cheap" {
  many = 100_000
  var schedule = plan(lanes(many), List.filled_by(many, at => headline(1h + at * 2s)))
  before = stays(schedule)
  for step in 0..1_000_000 {
    schedule.take_down([], now: step * 1ms)
    schedule.add_bands([], now: step * 1ms)
    schedule.hold([], until: 2h, now: step * 1ms)
  }

  expect stays(schedule) == before
}

test "the clock can stand still but not go back" {
  var schedule = plan(lanes(2), [])
  schedule.add([headline(5s)], now: 5s)
  expect schedule.add([headline(4s)], now: 4s) fails ClockWentBack { from: 5s, to: 4s }
  schedule.add([headline(5s)], now: 5s)
  expect stays(schedule) == ["0: 5s to 15s", "1: 5s to 15s"]
  expect "{ClockWentBack { from: 5s, to: 4s }}"
    == "the schedule's clock can't go back from 5s to 4s"
}
