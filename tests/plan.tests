import captions { Item, Placement, Screen, longest_time, plan }
import ./helpers { comment, outcomes, screen_with }

test "no items make an empty schedule" { expect plan(screen_with(2), []).size() == 0 }

test "a placement says when an item enters and leaves" {
  schedule = plan(screen_with(2), [comment(3s)])
  expect schedule.placement(0) == Placement { lane: 0, enters: 3s, leaves: 13s }
}

test "a fast item takes another lane if it would catch a slow one" {
  expect outcomes(plan(screen_with(2), [comment(0s), comment(4s, 1000)])) == ["0 at 0s", "1 at 4s"]
  expect outcomes(plan(screen_with(2), [comment(0s), comment(5s, 1000)])) == ["0 at 0s", "0 at 5s"]
}

test "an item waits for the lane that's safe first, and only if none is safe now" {
  items = [comment(0s, 1000), comment(0s, max_delay: 9s), comment(1s, max_delay: 9s)]
  expect outcomes(plan(screen_with(2), items)) == ["0 at 0s", "1 at 0s", "1 at 2s"]
}

test "an item waits right up to its limit, and no longer" {
  expect outcomes(plan(screen_with(1), [comment(0s), comment(0s, max_delay: 2s)]))[1] == "0 at 2s"
  too_short = comment(0s, max_delay: 2s - 1us)
  expect outcomes(plan(screen_with(1), [comment(0s), too_short]))[1] == "dropped"
}

test "a crowd sheds its least important items, even if they came first" {
  items = [comment(0s, priority: 1), comment(0.5s, priority: 3), comment(1s, priority: 2)]
  expect outcomes(plan(screen_with(2), items)) == ["dropped", "0 at 500ms", "1 at 1s"]
}

test "the extreme priorities keep their order" {
  items = [
    comment(0s, priority: Int.min_value()),
    comment(0s),
    comment(0s, priority: Int.max_value()),
  ]
  expect outcomes(plan(screen_with(2), items)) == ["dropped", "1 at 0s", "0 at 0s"]
}

test "among equals the first to arrive wins, and then the first in the list" {
  items = [comment(1s), comment(0s), comment(0s)]
  expect outcomes(plan(screen_with(1), items)) == ["dropped", "0 at 0s", "dropped"]
}

test "a lesser item slips in ahead of an important one if it can't be caught" {
  important = comment(5s, 1000, priority: 1)
  expect outcomes(plan(screen_with(1), [comment(0s), important])) == ["0 at 0s", "0 at 5s"]
  expect outcomes(plan(screen_with(1), [comment(1us), important])) == ["dropped", "0 at 5s"]
}

test "a tall item needs all of its lanes at once" {
  tall = Item { ..comment(0s, max_delay: 9s), height: 21 }
  expect outcomes(plan(screen_with(3), [comment(0s), tall, comment(0s)]))
    == ["0 at 0s", "1 at 0s", "dropped"]

  expect outcomes(plan(screen_with(2), [comment(0s), tall])) == ["0 at 0s", "0 at 2s"]
}

test "an item that's taller than the screen is dropped" {
  screen = Screen { width: 1000, height: each(19, 40), lane_height: 20 }
  expect outcomes(plan(screen, [Item { ..comment(0s), height: 41 }])) == ["dropped"]
}

test "a tall item may reach into the strip below the last lane" {
  screen = Screen { width: 1000, height: 50, lane_height: 20 }
  expect outcomes(plan(screen, [Item { ..comment(0s), height: 50 }])) == ["0 at 0s"]
  expect outcomes(plan(screen, [Item { ..comment(0s), height: 51 }])) == ["dropped"]
  expect outcomes(plan(screen, [comment(0s), Item { ..comment(0s), height: 30 }]))
    == ["0 at 0s", "1 at 0s"]
}

test "the strip below the last lane isn't a lane, even for an item that would fit in it" {
  low = Item { ..comment(0s), height: 10, motion: each(:glide, :bottom) }
  expect outcomes(plan(Screen { width: 1000, height: 39, lane_height: 20 }, [low, low]))
    == ["0 at 0s", "dropped"]
}

test "stationary items stack from the top and from the bottom" {
  top = Item { ..comment(0s), motion: :top }
  bottom = Item { ..comment(0s), motion: :bottom }
  expect outcomes(plan(screen_with(4), [bottom, top, bottom, top, top]))
    == ["3 at 0s", "0 at 0s", "2 at 0s", "1 at 0s", "dropped"]
}

test "a gliding item doesn't run through a stationary one" {
  notice = Item { ..comment(0s, 500), motion: :top }
  expect outcomes(plan(screen_with(1), [notice, comment(0s, max_delay: 9s)]))
    == ["0 at 0s", "0 at 8s"]
}

test "a stationary item can come and go before an earlier gliding one reaches it" {
  flash = Item { ..comment(1s, 500), motion: :top, duration: 1s }
  expect outcomes(plan(screen_with(1), [comment(0s), flash])) == ["0 at 0s", "0 at 1s"]
}

test "the extreme times are exact" {
  arrival = each(-longest_time, longest_time)
  still = Item { ..comment(arrival), motion: :top, duration: longest_time, max_delay: longest_time }
  schedule = plan(screen_with(1), [still, still, still])
  expect schedule.placement(1)?.enters == arrival + longest_time
  expect schedule.placement(1)?.leaves == arrival + longest_time * 2
  expect schedule.placement(2) is none
}
