import captions { Band, ClockWentBack, Item, Position, plan }
import ./helpers { comment, lanes, notice, stays }

test "a new band cuts what it covers, and other items are planned around it" {
  var schedule = plan(lanes(2), [Item { ..comment(0s), height: 30 }, comment(0s), comment(4s)])
  expect stays(schedule) == ["0: 0s to 8s", "1: 0s to 8s", "0: 4s to 12s"]
  schedule.add_bands([Band { top: 30, height: 50, from: 0s, until: 5s }], now: 3s)
  expect stays(schedule) == ["0: 0s to 8s", "1: 0s to 3s", "0: 5s to 13s"]
  expect schedule.positions_at(2s)
    == [Position { id: 0, x: 700, y: 0 }, Position { id: 1, x: 700, y: 40 }]
  expect schedule.positions_at(3s) == [Position { id: 0, x: 550, y: 0 }]
}

test "a faster item may follow one that's cut before they'd meet" {
  var schedule = plan(lanes(2), [Item { ..comment(0s), height: 80 }]), no_band = copy schedule
  schedule.add_bands([Band { top: 40, height: 40, from: 4s, until: 10s }], now: 1s)
  expect stays(schedule) == ["0: 0s to 4s"]

  fast = Item { ..comment(1s), width: 1000, max_delay: 5s }
  schedule.add([fast], now: 1s)
  expect stays(schedule) == ["0: 0s to 4s", "0: 2.4s to 10.4s"]
  no_band.add([fast], now: 1s)
  expect stays(no_band) == ["0: 0s to 8s", "0: 4s to 12s"]
}

fn top_lane(from: Duration, until: Duration) -> Band { Band { top: 0, height: 40, from, until } }

test "a band that's over, lasts no time or begins as an item leaves cuts nothing" {
  var schedule = plan(lanes(1), [comment(0s)])
  schedule.add_bands([each(top_lane(0s, 3s), top_lane(5s, 5s), top_lane(8s, 9s))], now: 3s)
  expect stays(schedule) == ["0: 0s to 8s"]
}

test "the earliest band cuts an item, however important it is and whichever is given first" {
  var schedule = plan(lanes(1), [notice(0s, priority: Int.max_value())])
  schedule.add_bands([top_lane(3s, 5s), top_lane(2s, 5s), top_lane(2.5s, 5s)], now: 1s)
  schedule.add_bands([top_lane(3s, 5s)], now: 1s)
  expect stays(schedule) == ["0: 0s to 2s"]
}

test "an item that was to enter at now is moved, and not cut" {
  var schedule = plan(lanes(2), [comment(3s)])
  schedule.add_bands([Band { top: 0, height: 40 }], now: 3s)
  expect stays(schedule) == ["1: 3s to 11s"]
}

test "giving no bands only moves the clock, and a call whose clock goes back adds no band" {
  var schedule = plan(lanes(1), [comment(0s), comment(5s)])
  schedule.add_bands([], now: 3s)
  expect schedule.add_bands([top_lane(0s, 1h)], now: 2s) fails ClockWentBack { from: 3s, to: 2s }
  schedule.add([comment(7s)], now: 3s)
  expect stays(schedule) == ["0: 0s to 8s", "0: 5s to 13s", "0: 7s to 15s"]
}
