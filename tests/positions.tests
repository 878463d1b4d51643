import captions { Item, Position, Schedule, longest_time, plan }
import ./helpers { headline, lanes, stays }

test "an item is listed from when it enters until just before it leaves" {
  schedule = plan(lanes(1), [headline(1s)])
  expect schedule.positions_at(1s - 1us) == []
  expect schedule.positions_at(1s) == [Position { id: 0, x: 1000, y: 0 }]
  expect schedule.positions_at(3s) == [Position { id: 0, x: 750, y: 0 }]
  expect schedule.positions_at(11s - 1us) == [Position { id: 0, x: -250, y: 0 }]
  expect schedule.positions_at(11s) == []
}

test "stationary and tall items are listed once, from the top lane down" {
  footer = Item { ..headline(0s, width: 400), height: 80, motion: :bottom }
  schedule = plan(lanes(4), [footer, headline(0s)])
  expect schedule.positions_at(4s)
    == [Position { id: 1, x: 500, y: 0 }, Position { id: 0, x: 300, y: 80 }]
}

fn ids_at(schedule: Schedule, time: Duration) -> List<Int> {
  schedule.positions_at(time).map(position => Int(position.id))
}

test "a frame goes from the top lane down, and within a lane by entry" {
  items = [
    headline(0s, priority: -1, max_delay: 9s),
    headline(2s, priority: 2),
    headline(2s, priority: 3),
    headline(0s),
    headline(0s),
  ]

  schedule = plan(lanes(2), items)
  expect stays(schedule)
    == ["0: 4s to 14s", "1: 2s to 12s", "0: 2s to 12s", "0: 0s to 10s", "1: 0s to 10s"]
  expect ids_at(schedule, 5s) == [3, 2, 0, 4, 1]
}

test "the first to enter a lane is listed first, even if it isn't the leftmost" {
  flash = Item { ..headline(1s, width: 500), motion: :top, duration: 1s }
  expect plan(lanes(1), [flash, headline(0s)]).positions_at(1s)
    == [Position { id: 1, x: 875, y: 0 }, Position { id: 0, x: 250, y: 0 }]
}

test "two that enter a lane together are listed by priority, then arrival, then id" {
  flash = Item { ..headline(1s, width: 500), motion: :top, duration: 1s }
  expect ids_at(plan(lanes(1), [flash, headline(1s, priority: 1)]), 1s) == [1, 0]
  expect ids_at(plan(lanes(1), [flash, headline(1s)]), 1s) == [0, 1]
  expect ids_at(plan(lanes(1), [headline(1s), flash]), 1s) == [0, 1]

  var live = plan(lanes(1), [flash])
  live.add([headline(0s, max_delay: 1s)], now: 1s)
  expect ids_at(live, 1s) == [1, 0]
}

test "an item that's waiting or was dropped has no position" {
  schedule = plan(lanes(1), [headline(0s), headline(0s, max_delay: 5s), headline(0s)])
  expect schedule.position(1, 1s) is none
  expect schedule.position(1, 4s) == Position { id: 1, x: 750, y: 0 }
  expect schedule.position(2, each(0s, 4s)) is none
}

test "the screen is empty at the ends of time" {
  schedule = plan(lanes(1), [headline(-longest_time), headline(longest_time)])
  expect schedule.positions_at(Duration.from_ms(each(Int.min_value(), Int.max_value()))) == []
}
