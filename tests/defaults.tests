// These leave out every field that has a default, and expect what README.md says.
import captions { Band, Item, Placement, Screen, longest_time, plan }
import ./helpers { lanes, stays }

// On a screen that's 1,000 wide, it's all in view after 1.6 s.
const plain = Item { arrival: 0s, width: 250, height: 40 }

test "by default an item has priority 0, glides for 8 s and may wait 2 s" {
  expect plain == Item { ..plain, priority: 0, motion: :glide, duration: 8s, max_delay: 2s }
  expect plan(lanes(1), [plain]).placement(0) == Placement { lane: 0, enters: 0s, leaves: 8s }
}

test "by default an item outwaits a band of 2 s, and no longer one" {
  band = Band { top: 0, height: 40, until: 2s }
  expect stays(plan(lanes(1), [plain], [band])) == ["0: 2s to 10s"]
  expect stays(plan(lanes(1), [plain], [Band { ..band, until: 2s + 1us }])) == ["dropped"]
}

test "by default an item ranks between priorities 1 and -1" {
  items = [Item { ..plain, priority: -1 }, plain, Item { ..plain, priority: 1 }]
  expect stays(plan(lanes(3), items)) == ["2: 0s to 8s", "1: 0s to 8s", "0: 0s to 8s"]
}

test "by default a screen leaves no gap" {
  screen = Screen { width: 1000, height: 40, lane_height: 40 }
  expect stays(plan(screen, [plain, plain])) == ["0: 0s to 8s", "0: 1.6s to 9.6s"]
}

test "by default a band is up whenever an item could be on screen" {
  band = Band { top: 0, height: 40 }
  expect band.from <= -longest_time
  expect band.until.micros() >= 3 * longest_time.micros()
}

test "the longest time is 10,000 years" { expect longest_time == 10_000 * (365 * 24h + 6h) }
