import captions { Item, Placement, Screen, longest_time, plan }
import ./helpers { headline, lanes, stays }

test "no items make an empty schedule" { expect plan(lanes(2), []).size() == 0 }

test "a placement says when an item enters and leaves" {
  schedule = plan(lanes(2), [headline(3s)])
  expect schedule.placement(0) == Placement { lane: 0, enters: 3s, leaves: 13s }
}

test "a fast item takes another lane if it would catch a slow one" {
  expect stays(plan(lanes(2), [headline(0s), headline(4s, width: 1000)]))
    == ["0: 0s to 10s", "1: 4s to 14s"]
  expect stays(plan(lanes(2), [headline(0s), headline(5s, width: 1000)]))
    == ["0: 0s to 10s", "0: 5s to 15s"]
}

test "an item waits for the lane that's safe first, and only if none is safe now" {
  items = [headline(0s, width: 1000), headline(0s, max_delay: 9s), headline(1s, max_delay: 9s)]
  expect stays(plan(lanes(2), items)) == ["0: 0s to 10s", "1: 0s to 10s", "1: 2s to 12s"]
}

test "an item waits right up to its limit, and no longer" {
  expect stays(plan(lanes(1), [headline(0s), headline(0s, max_delay: 2s)]))[1] == "0: 2s to 12s"
  too_short = headline(0s, max_delay: 2s - 1us)
  expect stays(plan(lanes(1), [headline(0s), too_short]))[1] == "dropped"
}

test "a crowd sheds its least important items, even if they came first" {
  items = [headline(0s, priority: 1), headline(0.5s, priority: 3), headline(1s, priority: 2)]
  expect stays(plan(lanes(2), items)) == ["dropped", "0: 500ms to 10.5s", "1: 1s to 11s"]
}

test "the extreme priorities keep their order" {
  items = [
    headline(0s, priority: Int.min_value()),
    headline(0s),
    headline(0s, priority: Int.max_value()),
  ]
  expect stays(plan(lanes(2), items)) == ["dropped", "1: 0s to 10s", "0: 0s to 10s"]
}

test "among equals the first to arrive wins, and then the first in the list" {
  items = [headline(1s), headline(0s), headline(0s)]
  expect stays(plan(lanes(1), items)) == ["dropped", "0: 0s to 10s", "dropped"]
}

test "a lesser item slips in ahead of an important one if it can't be caught" {
  important = headline(5s, priority: 1, width: 1000)
  expect stays(plan(lanes(1), [headline(0s), important])) == ["0: 0s to 10s", "0: 5s to 15s"]
  expect stays(plan(lanes(1), [headline(1us), important])) == ["dropped", "0: 5s to 15s"]
}

test "a tall item needs all of its lanes at once" {
  tall = Item { ..headline(0s, max_delay: 9s), height: 41 }
  expect stays(plan(lanes(3), [headline(0s), tall, headline(0s)]))
    == ["0: 0s to 10s", "1: 0s to 10s", "dropped"]

  expect stays(plan(lanes(2), [headline(0s), tall])) == ["0: 0s to 10s", "0: 2s to 12s"]
}

test "an item that's taller than the screen is dropped" {
  screen = Screen { ..lanes(2), height: each(39, 80) }
  expect stays(plan(screen, [Item { ..headline(0s), height: 81 }])) == ["dropped"]
}

test "a tall item may reach into the strip below the last lane" {
  screen = Screen { ..lanes(2), height: 100 }
  expect stays(plan(screen, [Item { ..headline(0s), height: 100 }])) == ["0: 0s to 10s"]
  expect stays(plan(screen, [Item { ..headline(0s), height: 101 }])) == ["dropped"]
  expect stays(plan(screen, [headline(0s), Item { ..headline(0s), height: 60 }]))
    == ["0: 0s to 10s", "1: 0s to 10s"]
}

test "the strip below the last lane isn't a lane, even for an item that would fit in it" {
  low = Item { ..headline(0s), height: 20, motion: each(:glide, :bottom) }
  expect stays(plan(Screen { ..lanes(1), height: 79 }, [low, low])) == ["0: 0s to 10s", "dropped"]
}

test "stationary items stack from the top and from the bottom" {
  top = Item { ..headline(0s), motion: :top }
  bottom = Item { ..headline(0s), motion: :bottom }
  expect stays(plan(lanes(4), [bottom, top, bottom, top, top]))
    == ["3: 0s to 10s", "0: 0s to 10s", "2: 0s to 10s", "1: 0s to 10s", "dropped"]
}

test "a gliding item doesn't run through a stationary one" {
  standing = Item { ..headline(0s, width: 500), motion: :top }
  expect stays(plan(lanes(1), [standing, headline(0s, max_delay: 9s)]))
    == ["0: 0s to 10s", "0: 8s to 18s"]
}

test "a stationary item can come and go before an earlier gliding one reaches it" {
  flash = Item { ..headline(1s, width: 500), motion: :top, duration: 1s }
  expect stays(plan(lanes(1), [headline(0s), flash])) == ["0: 0s to 10s", "0: 1s to 2s"]
}

test "the extreme times are exact" {
  arrival = each(-longest_time, longest_time)
  still = Item {
    ..headline(arrival),
    motion: :top,
    duration: longest_time,
    max_delay: longest_time,
  }

  schedule = plan(lanes(1), [still, still, still])
  expect schedule.placement(1)?.enters == arrival + longest_time
  expect schedule.placement(1)?.leaves == arrival + longest_time * 2
  expect schedule.placement(2) is none
}
