import ./input { Length, Motion, longest_time }

const screen = Screen { width: 1000, height: 100, lane_height: 20 }

fn item(width: Length, motion: Motion = :glide) -> Item {
  Item { arrival: 0s, width, height: 20, motion, duration: 10s }
}

test "a gliding item goes from just off the right edge to just off the left" {
  expect left_edge(screen, item(200), 0s) == 1000
  expect left_edge(screen, item(200), 5s) == 400
  expect left_edge(screen, item(200), 10s) == -200
}

test "a wider item moves faster" {
  expect left_edge(screen, item(100), 1s) == 890
  expect left_edge(screen, item(600), 1s) == 840
}

test "a stationary item stays in the middle, even if it's wider than the screen" {
  motion = each(Motion.top, :bottom)
  elapsed = each(0s, 7s)
  expect left_edge(screen, item(200, motion), elapsed) == 400
  expect left_edge(screen, item(1201, motion), elapsed) == -101
}

test "a slower follower waits only until the leader is all in view" {
  expect headway(screen, item(1000), 10s, item(250)) == 5s
  expect headway(Screen { ..screen, gap: 100 }, item(1000), 10s, item(250)) == 5.5s
}

test "a faster follower waits until it can't catch up" {
  expect headway(screen, item(250), 10s, item(1000)) == 5s
  expect headway(Screen { ..screen, gap: 100 }, item(250), 10s, item(1000)) == 5.5s
}

test "a stationary item shares a lane with what has passed it or won't reach it" {
  expect headway(screen, item(250), 10s, item(500, :top)) == 8s
  expect headway(screen, item(500, :top), 10s, item(250)) == 8s
  expect headway(screen, item(500, :top), 10s, item(10, :bottom)) == 10s
}

test "a gap that's wider than the screen leaves room for one item at a time" {
  leader = item(10, each(Motion.all))
  follower = item(10, each(Motion.all))
  expect headway(Screen { ..screen, gap: 5000 }, leader, 10s, follower) == 10s
}

test "items clash up to the last microsecond of the headway, in either order" {
  expect clash(screen, item(250), 0s, 10s, item(1000), 5s - 1us) == 5s
  expect clash(screen, item(1000), 5s - 1us, 10s, item(250), 0s) == 5s
  expect clash(screen, item(250), 0s, 10s, item(1000), 5s) is none
  expect clash(screen, item(1000), 5s, 10s, item(250), 0s) is none
}

test "the largest sizes and times don't overflow" {
  widest = (1 << 31) - 1
  huge = Screen { width: widest, height: 1, lane_height: 1 }
  slow = Item { arrival: 0s, width: widest, height: 1, duration: longest_time }
  expect left_edge(huge, slow, longest_time / 2) == 0
  expect headway(huge, slow, longest_time, slow) == longest_time / 2
}

test "a faster follower only has to stay behind until its leader is cut" {
  // After 6 s the leader's right edge is at 500, which the follower takes 2.5 s to get to.
  expect headway(screen, item(250), 6s, item(1000)) == 3.5s
  expect headway(Screen { ..screen, gap: 100 }, item(250), 6s, item(1000)) == 4s
}

test "nothing waits for an item beyond its cut" {
  expect headway(screen, item(250), 1s, item(250, each(Motion.all))) == 1s
  expect headway(screen, item(500, :top), 3s, item(250, :top)) == 3s
  expect headway(screen, item(500, :top), 3s, item(250)) == 1s
}

test "a stationary item doesn't clash with one that's cut before it gets there" {
  expect clash(screen, item(250), 0s, 2s, item(500, :top), 1s) is none
  expect clash(screen, item(250), 0s, 2s + 1us, item(500, :top), 1s) == 2s + 1us
}

test "the largest sizes and times are exact with a cut too" {
  widest = (1 << 31) - 1
  huge = Screen { width: widest, height: 1, lane_height: 1 }
  slow = Item { arrival: 0s, width: widest, height: 1, duration: longest_time }
  fast = Item { ..slow, duration: longest_time / 2 }
  expect headway(huge, slow, longest_time * 3 / 4, fast) == longest_time / 8 * 5
  expect headway(huge, slow, longest_time * 3 / 4 + 1us, fast) == longest_time / 8 * 5 + 1us
}

test "a stationary item that outlasts its duration stands still, and is waited for" {
  held = item(500, each(Motion.top, :bottom))
  stay = each(30s, 2 * longest_time)
  expect left_edge(screen, held, stay - 1us) == 250
  expect headway(screen, held, stay, item(250)) == stay - 2s
  expect clash(screen, held, 0s, stay, item(250, :top), stay - 1us) == stay
  expect clash(screen, held, 0s, stay, item(250, :top), stay) is none
}
