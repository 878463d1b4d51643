import captions { Band, Item, Screen, longest_time, plan }
import ./helpers { comment, outcomes, screen_with }

const crowd = [comment(0s), comment(0s), comment(0s)]

test "a band keeps out the items that it would touch, and not those beside it" {
  expect outcomes(plan(screen_with(3), crowd, [Band { top: 20, height: 20 }]))
    == ["0 at 0s", "2 at 0s", "dropped"]

  expect outcomes(plan(screen_with(3), crowd, [Band { top: 19, height: 2 }]))
    == ["2 at 0s", "dropped", "dropped"]
}

test "a band that's in an item's lane, but below the item, doesn't keep it out" {
  height = each(15, 35)
  item = Item { ..comment(0s), height }
  expect outcomes(plan(screen_with(2), [item], [Band { top: height, height: 40 }])) == ["0 at 0s"]
  expect outcomes(plan(screen_with(2), [item], [Band { top: height - 1, height: 40 }]))
    == ["dropped"]
}

test "a tall item doesn't reach into a band" {
  tall = Item { ..comment(0s), height: 40 }
  expect outcomes(plan(screen_with(4), [tall], [Band { top: 30, height: 1 }])) == ["2 at 0s"]
}

test "a tall item doesn't reach into a band that's in the strip below the last lane" {
  screen = Screen { width: 1000, height: 50, lane_height: 20 }
  tall = Item { ..comment(0s), height: 30, motion: :bottom }
  expect outcomes(plan(screen, [tall], [Band { top: 49, height: 1 }])) == ["0 at 0s"]
  expect outcomes(plan(screen, [tall], [Band { top: 50, height: 1 }])) == ["1 at 0s"]
}

test "an item leaves before a subtitle appears, or waits until it has gone" {
  subtitle = Band { top: 0, height: 20, from: 10s, until: 12s }
  expect outcomes(plan(screen_with(1), [comment(0s, max_delay: 20s)], [subtitle])) == ["0 at 0s"]
  expect outcomes(plan(screen_with(1), [comment(1us, max_delay: 20s)], [subtitle])) == ["0 at 12s"]
}

test "an item skips the pauses between subtitles that are too short for it" {
  subtitles =
    [60s, 0s, 34s, 23s, 11s].map(from => Band { top: 0, height: 5, from, until: from + 2s })
  expect outcomes(plan(screen_with(1), [comment(0s, max_delay: 1h)], subtitles)) == ["0 at 13s"]
}

test "a band that lasts no time, or is below the screen, closes nothing" {
  band = each(Band { top: 0, height: 20, from: 5s, until: 5s }, Band { top: 20, height: 20 })
  expect outcomes(plan(screen_with(1), [comment(0s)], [band])) == ["0 at 0s"]
}

test "no item can outwait a permanent band" {
  patient = comment(each(-longest_time, longest_time), max_delay: longest_time)
  expect outcomes(plan(screen_with(1), [patient], [Band { top: 0, height: 1 }])) == ["dropped"]
}

test "an item that just outwaits a band keeps its chance while it's crowded out" {
  band = Band { top: 0, height: 20, from: 0s, until: 1h }
  var schedule =
    plan(screen_with(1), [comment(0s, max_delay: 1h), comment(1h, priority: 1)], [band])
  expect schedule.placement(0) is none
  schedule.take_down([1], now: 1s)
  expect schedule.placement(0)?.enters == 1h
}
