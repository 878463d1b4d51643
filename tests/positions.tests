import captions { Item, Position, longest_time, plan }
import ./helpers { comment, screen_with }

test "an item is listed from when it enters until just before it leaves" {
  schedule = plan(screen_with(1), [comment(1s)])
  expect schedule.positions_at(1s - 1us) == []
  expect schedule.positions_at(1s) == [Position { id: 0, x: 1000, y: 0 }]
  expect schedule.positions_at(3s) == [Position { id: 0, x: 750, y: 0 }]
  expect schedule.positions_at(11s - 1us) == [Position { id: 0, x: -250, y: 0 }]
  expect schedule.positions_at(11s) == []
}

test "stationary and tall items are listed once, from the top lane down" {
  footer = Item { ..comment(0s, 400), height: 40, motion: :bottom }
  schedule = plan(screen_with(4), [footer, comment(0s)])
  expect schedule.positions_at(4s)
    == [Position { id: 1, x: 500, y: 0 }, Position { id: 0, x: 300, y: 40 }]
}

test "an item that's waiting or was dropped has no position" {
  schedule = plan(screen_with(1), [comment(0s), comment(0s, max_delay: 5s), comment(0s)])
  expect schedule.position(1, 1s) is none
  expect schedule.position(1, 4s) == Position { id: 1, x: 750, y: 0 }
  expect schedule.position(2, each(0s, 4s)) is none
}

test "the screen is empty at the ends of time" {
  schedule = plan(screen_with(1), [comment(-longest_time), comment(longest_time)])
  expect schedule.positions_at(Duration.from_ms(each(Int.min_value(), Int.max_value()))) == []
}
