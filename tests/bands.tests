import captions { Band, Item, Screen, longest_time, plan }
import ./helpers { headline, lanes, notice, stays, urgent_lanes }

const crowd = [headline(0s), headline(0s), headline(0s)]

test "a band keeps out the items that it would touch, and not those beside it" {
  expect stays(plan(lanes(3), crowd, [Band { top: 40, height: 40 }]))
    == ["0: 0s to 10s", "2: 0s to 10s", "dropped"]

  expect stays(plan(lanes(3), crowd, [Band { top: 39, height: 2 }]))
    == ["2: 0s to 10s", "dropped", "dropped"]
}

test "a band that's in an item's lane, but below the item, doesn't keep it out" {
  height = each(30, 70)
  item = Item { ..headline(0s), height }
  expect stays(plan(lanes(2), [item], [Band { top: height, height: 80 }])) == ["0: 0s to 10s"]
  expect stays(plan(lanes(2), [item], [Band { top: height - 1, height: 80 }])) == ["dropped"]
}

test "a tall item doesn't reach into a band" {
  tall = Item { ..headline(0s), height: 80 }
  expect stays(plan(lanes(4), [tall], [Band { top: 60, height: 1 }])) == ["2: 0s to 10s"]
}

test "a tall item doesn't reach into a band that's in the strip below the last lane" {
  screen = Screen { ..lanes(2), height: 100 }
  tall = Item { ..headline(0s), height: 60, motion: :bottom }
  expect stays(plan(screen, [tall], [Band { top: 99, height: 1 }])) == ["0: 0s to 10s"]
  expect stays(plan(screen, [tall], [Band { top: 100, height: 1 }])) == ["1: 0s to 10s"]
}

test "an item leaves before a subtitle appears, or waits until it has gone" {
  subtitle = Band { top: 0, height: 40, from: 10s, until: 12s }
  expect stays(plan(lanes(1), [headline(0s, max_delay: 20s)], [subtitle])) == ["0: 0s to 10s"]
  expect stays(plan(lanes(1), [headline(1us, max_delay: 20s)], [subtitle])) == ["0: 12s to 22s"]
}

test "an item skips the pauses between subtitles that are too short for it" {
  subtitles =
    [60s, 0s, 34s, 23s, 11s].map(from => Band { top: 0, height: 5, from, until: from + 2s })
  expect stays(plan(lanes(1), [headline(0s, max_delay: 1h)], subtitles)) == ["0: 13s to 23s"]
}

test "a band that lasts no time, or is below the screen, closes nothing" {
  band = each(Band { top: 0, height: 40, from: 5s, until: 5s }, Band { top: 40, height: 40 })
  expect stays(plan(lanes(1), [headline(0s)], [band])) == ["0: 0s to 10s"]
}

test "no item can outwait a permanent band" {
  patient = headline(each(-longest_time, longest_time), max_delay: longest_time)
  expect stays(plan(lanes(1), [patient], [Band { top: 0, height: 1 }])) == ["dropped"]
}

test "an item that just outwaits a band keeps its chance while it's crowded out" {
  band = Band { top: 0, height: 40, from: 0s, until: 1h }
  var schedule = plan(lanes(1), [headline(0s, max_delay: 1h), headline(1h, priority: 1)], [band])
  expect schedule.placement(0) is none
  schedule.take_down([1], now: 1s)
  expect schedule.placement(0)?.enters == 1h
}

test "after an hour's wait, an item takes the lane that opens first, even by a microsecond" {
  (opens, lane) = each((3599.999999s, 1), (3600s, 0))
  bands = [
    Band { top: 0, height: 40, from: 0s, until: 3600s },
    Band { top: 40, height: 40, from: 0s, until: opens },
  ]

  schedule = plan(urgent_lanes(2), [notice(0s, max_delay: longest_time)], bands)
  expect stays(schedule) == ["{lane}: {opens} to {opens + 4s}"]
}
