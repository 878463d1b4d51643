import ./input { Length, Motion, longest_time }

const screen = Screen { width: 1000, height: 100, lane_height: 20 }

fn item(width: Length, motion: Motion = :glide) -> Item {
  Item { arrival: 0s, width, height: 20, motion, duration: 10s }
}

test "a gliding item goes from just off the right edge to just off the left" {
  expect left_edge(screen, item(200), 0s) == 1000
  expect left_edge(screen, item(200), 5s) == 400
  expect left_edge(screen, item(200), 10s) == -200
}

test "a wider item moves faster" {
  expect left_edge(screen, item(100), 1s) == 890
  expect left_edge(screen, item(600), 1s) == 840
}

test "a stationary item stays in the middle, even if it's wider than the screen" {
  motion = each(Motion.top, :bottom)
  elapsed = each(0s, 7s)
  expect left_edge(screen, item(200, motion), elapsed) == 400
  expect left_edge(screen, item(1201, motion), elapsed) == -101
}

test "a slower follower waits only until the leader is all in view" {
  expect headway(screen, item(1000), item(250)) == 5s
  expect headway(Screen { ..screen, gap: 100 }, item(1000), item(250)) == 5.5s
}

test "a faster follower waits until it can't catch up" {
  expect headway(screen, item(250), item(1000)) == 5s
  expect headway(Screen { ..screen, gap: 100 }, item(250), item(1000)) == 5.5s
}

test "a stationary item shares a lane with what has passed it or won't reach it" {
  expect headway(screen, item(250), item(500, :top)) == 8s
  expect headway(screen, item(500, :top), item(250)) == 8s
  expect headway(screen, item(500, :top), item(10, :bottom)) == 10s
}

test "a gap that's wider than the screen leaves room for one item at a time" {
  leader = item(10, each(Motion.all))
  follower = item(10, each(Motion.all))
  expect headway(Screen { ..screen, gap: 5000 }, leader, follower) == 10s
}

test "items clash up to the last microsecond of the headway, in either order" {
  expect clashes(screen, item(250), 0s, item(1000), 5s - 1us)
  expect clashes(screen, item(1000), 5s - 1us, item(250), 0s)
  expect not clashes(screen, item(250), 0s, item(1000), 5s)
  expect not clashes(screen, item(1000), 5s, item(250), 0s)
}

test "the largest sizes and times don't overflow" {
  widest = (1 << 31) - 1
  huge = Screen { width: widest, height: 1, lane_height: 1 }
  slow = Item { arrival: 0s, width: widest, height: 1, duration: longest_time }
  expect left_edge(huge, slow, longest_time / 2) == 0
  expect headway(huge, slow, slow) == longest_time / 2
}
