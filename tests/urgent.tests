import captions { Band, Item, Screen, plan }
import ./helpers { comment, lanes, notice, stays, urgent_lanes }

const crowd = [Item { ..notice(0s, 1), duration: 20s }, comment(0s), comment(0s), comment(2s)]

test "an urgent item cuts the least important items, and then the fewest" {
  var schedule = plan(urgent_lanes(3), crowd)
  expect stays(schedule) == ["0: 0s to 20s", "1: 0s to 8s", "2: 0s to 8s", "1: 2s to 10s"]
  schedule.add([notice(3s, 5), notice(3s, 5)], now: 3s)
  expect stays(schedule)
    == ["0: 0s to 20s", "1: 0s to 3s", "2: 0s to 3s", "1: 2s to 3s", "2: 3s to 7s", "1: 3s to 7s"]
}

test "by default no item is urgent, and nor is one below the urgent priority" {
  (screen, priority) = each((lanes(3), 5), (lanes(3), Int.max_value()), (urgent_lanes(3), 4))
  var schedule = plan(screen, crowd)
  before = stays(schedule)
  schedule.add([notice(3s, priority), notice(3s, priority)], now: 3s)
  expect stays(schedule) == before + ["dropped", "dropped"]
}

test "an urgent item cuts only what's in its way and less important" {
  var schedule = plan(urgent_lanes(1), [comment(0s), comment(4s)])
  schedule.add([notice(6s, 5)], now: 6s)
  expect stays(schedule) == ["0: 0s to 8s", "0: 4s to 6s", "0: 6s to 10s"]
  schedule.add([notice(7s, 5)], now: 7s)
  expect stays(schedule) == ["0: 0s to 8s", "0: 4s to 6s", "0: 6s to 10s", "dropped"]
  schedule.add([notice(8s, 6)], now: 8s)
  expect stays(schedule) == ["0: 0s to 8s", "0: 4s to 6s", "0: 6s to 8s", "dropped", "0: 8s to 12s"]
}

test "a cut stays when its cause goes away, and can be brought forward" {
  var schedule = plan(urgent_lanes(1), [comment(0s)])
  schedule.add([notice(3s, 5)], now: 1s)
  expect stays(schedule) == ["0: 0s to 3s", "0: 3s to 7s"]
  schedule.take_down([1], now: 2s)
  expect stays(schedule) == ["0: 0s to 3s", "dropped"]
  schedule.take_down([0], now: 2.5s)
  expect stays(schedule) == ["0: 0s to 2.5s", "dropped"]
}

test "an urgent item prefers a lane that needs no cut, but doesn't wait for one" {
  var schedule = plan(urgent_lanes(2), [comment(0s)])
  schedule.add([notice(3s, 5)], now: 3s)
  expect stays(schedule) == ["0: 0s to 8s", "1: 3s to 7s"]

  schedule =
    plan(urgent_lanes(2), [comment(0s)], [Band { top: 40, height: 40, from: 0s, until: 4s }])
  schedule.add([notice(3s, 5)], now: 3s)
  expect stays(schedule) == ["0: 0s to 3s", "0: 3s to 7s"]
}

test "no cut is better than a cut of the lowest priority there is" {
  var schedule = plan(urgent_lanes(2), [notice(0s, Int.min_value())])
  schedule.add([notice(1s, 5)], now: 1s)
  expect stays(schedule) == ["0: 0s to 4s", "1: 1s to 5s"]
}

test "of lanes that are as good, an urgent item takes the highest, or a bottom one the lowest" {
  var schedule = plan(urgent_lanes(3), List.filled(3, notice(0s)))
  schedule.add([Item { ..notice(1s, 5), motion: :bottom }, notice(1s, 5)], now: 1s)
  expect stays(schedule)
    == ["0: 0s to 1s", "1: 0s to 4s", "2: 0s to 1s", "2: 1s to 5s", "0: 1s to 5s"]
}

test "a tall item counts once among the items to cut" {
  var schedule = plan(urgent_lanes(4), [notice(0s), notice(0s), Item { ..notice(0s), height: 80 }])
  schedule.add([Item { ..notice(1s, 5), height: 80 }], now: 1s)
  expect stays(schedule) == ["0: 0s to 4s", "1: 0s to 4s", "2: 0s to 1s", "2: 1s to 5s"]
}

test "an urgent item that's waiting makes its cuts when another call frees its way" {
  var schedule = plan(urgent_lanes(2), [notice(0s, 9), notice(0s)])
  schedule.add([Item { ..notice(1s, 5), height: 80 }], now: 1s)
  expect stays(schedule) == ["0: 0s to 4s", "1: 0s to 4s", "dropped"]
  schedule.take_down([0], now: 2s)
  expect stays(schedule) == ["0: 0s to 2s", "1: 0s to 2s", "0: 2s to 6s"]
}

test "adding a comment that's due in a minute doesn't drop an urgent one" {
  var schedule = plan(urgent_lanes(3), [comment(0s), notice(1s)])
  schedule.add([Item { ..comment(2s), height: 80, priority: 5 }, notice(3s, 6)], now: 1.5s)
  before = stays(schedule)
  expect before == ["0: 0s to 8s", "1: 1s to 4.666666s", "0: 2s to 10s", "2: 3s to 7s"]
  schedule.add([comment(60s)], now: 1.6s)
  expect stays(schedule) == before + ["0: {60s} to {68s}"]
}

test "a hold that holds nothing doesn't make urgent notices swap lanes" {
  var schedule = plan(urgent_lanes(2), [comment(0s), notice(0s)])
  schedule.add([notice(2s, 5), notice(4s, 6)], now: 2s)
  before = stays(schedule)
  expect before == ["0: 0s to 2s", "1: 0s to 4s", "0: 2s to 6s", "1: 4s to 8s"]
  schedule.hold([0], until: 0s, now: 2s)
  expect stays(schedule) == before
}

test "an urgent item doesn't keep a lane that needs a new cut" {
  var schedule = plan(urgent_lanes(2), [notice(0s), notice(4s, 5)])
  expect stays(schedule) == ["0: 0s to 4s", "0: 4s to 8s"]
  schedule.hold([0], until: 10s, now: 1s)
  expect stays(schedule) == ["0: 0s to 10s", "1: 4s to 8s"]
}

test "an urgent item keeps its lane when a higher one is freed, and a plain one moves up" {
  (priority, lane) = each((5, 1), (4, 0))
  var schedule = plan(urgent_lanes(2), [notice(0s, 9), notice(2s, priority)])
  schedule.take_down([0], now: 1s)
  expect stays(schedule) == ["0: 0s to 1s", "{lane}: 2s to 6s"]
}

test "an urgent item that can enter sooner does, and keeps its lane only if that's free then" {
  crowded = [Item { ..notice(0s, 9), duration: 10s }, notice(0s, 9), notice(3s, 5)]
  var schedule = plan(urgent_lanes(2), crowded)
  expect stays(schedule)[2] == "1: 4s to 8s"
  is_freed = each(false, true)
  schedule.take_down(if is_freed { [0, 1] } else { [0] }, now: 1s)
  expect stays(schedule)[2] == if is_freed { "1: 3s to 7s" } else { "0: 3s to 7s" }
}

test "a notice is cut when an urgent comment reaches it, or as an urgent notice enters" {
  (urgent, leaves) = each((comment(2s, 5), 4.666666s), (notice(2s, 5), 2s))
  var schedule = plan(urgent_lanes(1), [Item { ..notice(0s), duration: 10s }])
  schedule.add([urgent], now: 2s)
  expect stays(schedule) == ["0: 0s to {leaves}", "0: 2s to {2s + urgent.duration}"]
}

test "an urgent comment reaches a notice at the gap, or as it enters if it's never that far off" {
  (width, gap, leaves) = each((200, 100, 4s), (200, 400, 2s), (200, 500, 2s), (1200, 0, 2s))
  var schedule =
    plan(Screen { ..urgent_lanes(1), gap }, [Item { ..notice(0s), width, duration: 10s }])
  schedule.add([comment(2s, 5)], now: 2s)
  expect stays(schedule) == ["0: 0s to {leaves}", "0: 2s to 10s"]
}

test "an urgent comment cuts one that isn't all in view yet, up to the last microsecond" {
  (now, leaves) = each((1.333333s, 1.333333s), (1.333334s, 8s))
  var schedule = plan(urgent_lanes(1), [comment(0s)])
  schedule.add([comment(now, 5)], now)
  expect stays(schedule) == ["0: 0s to {leaves}", "0: {now} to {now + 8s}"]
}

test "an urgent item that was dropped has no lane to keep when it gets another chance" {
  var schedule = plan(urgent_lanes(2), [notice(2s, 9), notice(2s, 5)]), undisturbed = copy schedule
  expect stays(schedule) == ["0: 2s to 6s", "1: 2s to 6s"]
  schedule.add([notice(2s, 7)], now: 0.5s)
  expect stays(schedule) == ["0: 2s to 6s", "dropped", "1: 2s to 6s"]
  schedule.take_down([0, 2], now: 1s)
  expect stays(schedule) == ["dropped", "0: 2s to 6s", "dropped"]

  undisturbed.take_down([0], now: 1s)
  expect stays(undisturbed) == ["dropped", "1: 2s to 6s"]
}

test "a screen that's lower than one lane shows nothing, even an urgent item that would fit" {
  var schedule =
    plan(Screen { ..urgent_lanes(1), height: 39 }, [Item { ..comment(0s), height: 20 }])
  schedule.add([Item { ..comment(1s, 9), height: 20 }], now: 1s)
  expect stays(schedule) == ["dropped", "dropped"]
}
