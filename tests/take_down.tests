import captions { ClockWentBack, Item, Position, longest_time, plan }
import ./helpers { comment, lanes, notice, stays }

test "an item that's taken down leaves at once, and one that's waiting takes its place" {
  var schedule = plan(lanes(1), [notice(0s), notice(1s, max_delay: 5s)])
  expect stays(schedule) == ["0: 0s to 4s", "0: 4s to 8s"]
  schedule.take_down([0], now: 2s)
  expect stays(schedule) == ["0: 0s to 2s", "0: 2s to 6s"]
  expect schedule.positions_at(2s - 1us) == [Position { id: 0, x: 400, y: 0 }]
  expect schedule.positions_at(2s) == [Position { id: 1, x: 400, y: 0 }]
  expect schedule.position(0, 2s) is none

  expect schedule.take_down([1], now: 1s) fails ClockWentBack { from: 2s, to: 1s }
  expect stays(schedule) == ["0: 0s to 2s", "0: 2s to 6s"]
}

test "an item that has left stays as it was, and one that hasn't entered is dropped for good" {
  var schedule = plan(lanes(1), [notice(0s), notice(1s, max_delay: 5s), notice(2s, max_delay: 5s)])
  expect stays(schedule) == ["0: 0s to 4s", "0: 4s to 8s", "dropped"]
  schedule.take_down([0, 1, 1], now: 4s)
  expect stays(schedule) == ["0: 0s to 4s", "dropped", "0: 4s to 8s"]
  schedule.take_down([2], now: 5s)
  expect stays(schedule) == ["0: 0s to 4s", "dropped", "0: 4s to 5s"]
}

test "an item that was crowded out gets no other chance once it's taken down" {
  var schedule = plan(lanes(1), [notice(0s), notice(1s)])
  schedule.take_down([1], now: 1s)
  schedule.take_down([0], now: 2s)
  expect stays(schedule) == ["0: 0s to 2s", "dropped"]
}

test "a tall item that's taken down frees all of its lanes" {
  var schedule = plan(lanes(2), [Item { ..notice(0s), height: 80 }, notice(0s), notice(0s)])
  schedule.take_down([0], now: 1s)
  expect stays(schedule) == ["0: 0s to 1s", "0: 1s to 5s", "1: 1s to 5s"]
}

test "taking down no items only moves the clock, which add shares" {
  var schedule = plan(lanes(1), [comment(0s), comment(5s)])
  schedule.take_down([], now: 3s)
  expect stays(schedule) == ["0: 0s to 8s", "0: 5s to 13s"]
  expect schedule.add([], now: 2s) fails ClockWentBack { from: 3s, to: 2s }
  schedule.add([], now: 4s)
  expect schedule.take_down([], now: 3s) fails ClockWentBack { from: 4s, to: 3s }
}

// If each frame still searched from the notice, this would go far past a test's limit.
test "a lasting notice that's taken down doesn't slow the frames after it" {
  var schedule = plan(lanes(1), [Item { ..notice(0s), duration: longest_time }])
  schedule.take_down([0], now: 1s)
  many = 100_000
  schedule.add(List.filled_by(many, at => notice(1s + at * 4s)), now: 1s)
  for at in 0..many { expect schedule.positions_at(2s + at * 4s).size == 1 }
}
