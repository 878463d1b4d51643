import captions { Band, ClockWentBack, Item, Position, Screen, Time, longest_time, plan }
import ./helpers { comment, lanes, notice, stays, urgent_lanes }

test "a notice that's held stays until the latest time that it's given" {
  var schedule = plan(lanes(1), [notice(0s)])
  schedule.hold([0], until: 10s, now: 3s)
  expect stays(schedule) == ["0: 0s to 10s"]
  expect schedule.positions_at(10s - 1us) == [Position { id: 0, x: 400, y: 0 }]
  expect schedule.positions_at(10s).is_empty()

  schedule.hold([0, 0], until: 12s, now: 5s)
  expect stays(schedule) == ["0: 0s to 12s"]
  schedule.hold([0], until: 7s, now: 6s)
  expect stays(schedule) == ["0: 0s to 12s"]
  expect schedule.hold([0], until: 20s, now: 5s) fails ClockWentBack { from: 6s, to: 5s }
  expect stays(schedule) == ["0: 0s to 12s"]
}

test "an item that's waiting for a held notice waits longer, or is dropped" {
  var schedule = plan(lanes(1), [notice(0s)])
  schedule.add([notice(1s, 3, max_delay: 5s)], now: 1s)
  expect stays(schedule) == ["0: 0s to 4s", "0: 4s to 8s"]
  schedule.hold([0], until: 6s, now: 2s)
  expect stays(schedule) == ["0: 0s to 6s", "0: 6s to 10s"]
  schedule.hold([0], until: 7s, now: 3s)
  expect stays(schedule) == ["0: 0s to 7s", "dropped"]
}

test "a comment that hasn't entered takes another lane than a held notice" {
  var schedule = plan(lanes(2), [notice(0s), comment(3s)])
  expect stays(schedule) == ["0: 0s to 4s", "0: 3s to 11s"]
  schedule.hold([0], until: 10s, now: 2s)
  expect stays(schedule) == ["0: 0s to 10s", "1: 3s to 11s"]
  expect schedule.positions_at(5s)
    == [Position { id: 0, x: 400, y: 0 }, Position { id: 1, x: 700, y: 40 }]
}

test "a hold does nothing to an item that has left, glides or hasn't entered" {
  var schedule = plan(lanes(2), [notice(0s), comment(0s), notice(4s)])
  expect stays(schedule) == ["0: 0s to 4s", "1: 0s to 8s", "0: 4s to 8s"]
  schedule.hold([0, 1, 2], until: 20s, now: 4s)
  expect stays(schedule) == ["0: 0s to 4s", "1: 0s to 8s", "0: 4s to 8s"]
}

test "a held notice can be cut for an urgent one, or taken down" {
  var schedule = plan(urgent_lanes(1), [notice(0s)])
  schedule.hold([0], until: 20s, now: 1s)
  schedule.add([notice(6s, 5)], now: 6s)
  expect stays(schedule) == ["0: 0s to 6s", "0: 6s to 10s"]
  schedule.hold([1], until: 30s, now: 7s)
  expect stays(schedule) == ["0: 0s to 6s", "0: 6s to 30s"]
  schedule.take_down([1], now: 12s)
  expect stays(schedule) == ["0: 0s to 6s", "0: 6s to 12s"]
}

test "a tall notice that's held keeps all of its lanes" {
  var schedule = plan(lanes(3), [Item { ..notice(0s), height: 80, motion: :bottom }])
  schedule.hold([0], until: 10s, now: 1s)
  schedule.add([Item { ..notice(5s), motion: :bottom }], now: 5s)
  expect stays(schedule) == ["1: 0s to 10s", "0: 5s to 9s"]
  expect schedule.positions_at(6s)
    == [Position { id: 1, x: 400, y: 0 }, Position { id: 0, x: 400, y: 40 }]
}

test "holding no items only moves the clock, which add shares" {
  var schedule = plan(lanes(1), [notice(0s)])
  schedule.hold([], until: 10s, now: 3s)
  expect stays(schedule) == ["0: 0s to 4s"]
  expect schedule.add([], now: 2s) fails ClockWentBack { from: 3s, to: 2s }
  schedule.add([], now: 4s)
  expect schedule.hold([], until: 10s, now: 3s) fails ClockWentBack { from: 4s, to: 3s }
}

// It glides at 100 a second, so it gets to a notice's right edge at 7 s.
const follower = Item { ..comment(3s), duration: 12s }

test "a hold ends as a comment that has entered gets there, unless the notice may cut it" {
  (gap, leaves) = each((0, 7s), (50, 6.5s))
  priority = each(0, 5)
  var schedule =
    plan(Screen { ..urgent_lanes(1), gap }, [notice(0s, priority), Item { ..follower, priority }])
  schedule.hold([0], until: 20s, now: 3.5s)
  expect stays(schedule) == ["0: 0s to {leaves}", "0: 3s to 15s"]

  // That wasn't a cut, so the notice can be held again once the way is clear.
  schedule.take_down([1], now: 5s)
  expect stays(schedule) == ["0: 0s to {leaves}", "0: 3s to 5s"]
  schedule.hold([0], until: 20s, now: 5s)
  expect stays(schedule) == ["0: 0s to 20s", "0: 3s to 5s"]
}

test "an urgent notice's hold cuts a lesser comment as that reaches it" {
  var schedule = plan(urgent_lanes(1), [notice(0s, 9), comment(2s)])
  schedule.hold([0], until: 10s, now: 3s)
  expect stays(schedule) == ["0: 0s to 10s", "0: 2s to 4.666666s"]
}

test "a comment reaches a held notice at the gap, which ends the comment and not the hold" {
  (gap, leaves) = each((0, 7s), (50, 6.5s))
  var schedule = plan(Screen { ..urgent_lanes(1), gap }, [notice(0s, 5), follower])
  schedule.hold([0], until: 20s, now: 3.5s)
  expect stays(schedule) == ["0: 0s to 20s", "0: 3s to {leaves}"]
}

test "a hold cuts nothing unless the notice is urgent, more important and held long enough" {
  (of_notice, priority, until) = each((4, 0, 10s), (9, 9, 10s), (9, 0, 4.666666s))
  var schedule = plan(urgent_lanes(1), [notice(0s, of_notice), comment(2s, priority)])
  schedule.hold([0], until, now: 3s)
  expect stays(schedule) == ["0: 0s to 4.666666s", "0: 2s to 10s"]
}

test "an urgent notice's hold ends for an equal, and cuts only what gets there before that" {
  var schedule = plan(urgent_lanes(1), [notice(0s, 9), comment(1.5s), comment(3s, 9)])
  schedule.hold([0], until: 10s, now: 3.5s)
  expect stays(schedule) == ["0: 0s to 5.666666s", "0: 1.5s to 4.166666s", "0: 3s to 11s"]

  schedule = plan(urgent_lanes(1), [notice(0s, 9), comment(1.5s, 9), comment(3s)])
  schedule.hold([0], until: 10s, now: 3.5s)
  expect stays(schedule) == ["0: 0s to 4.166666s", "0: 1.5s to 9.5s", "0: 3s to 11s"]
}

test "each hold is judged by the placements before the call" {
  screen = urgent_lanes(2)
  var schedule = plan(screen, [notice(0s, 9), notice(0s, 1), Item { ..comment(2s), height: 80 }])
  ids: List<Size> = each([0, 1], [1, 0], [1, 0, 1, 0])
  schedule.hold(ids, until: 10s, now: 3s)
  expect stays(schedule) == ["0: 0s to 10s", "1: 0s to 4.666666s", "0: 2s to 4.666666s"]
  schedule.hold([1], until: 10s, now: 3s)
  expect stays(schedule) == ["0: 0s to 10s", "1: 0s to 10s", "0: 2s to 4.666666s"]
}

test "a comment that two holds would cut leaves as it reaches the first of the notices" {
  wide = Item { ..notice(0s, 9), width: 400 }
  var both = plan(urgent_lanes(2), [notice(0s, 9), wide, Item { ..comment(2s), height: 80 }])
  var one = copy both
  ids: List<Size> = each([0, 1], [1, 0])
  both.hold(ids, until: 10s, now: 3s)
  expect stays(both) == ["0: 0s to 10s", "1: 0s to 10s", "0: 2s to 4s"]
  one.hold([0], until: 10s, now: 3s)
  expect stays(one) == ["0: 0s to 10s", "1: 0s to 4s", "0: 2s to 4.666666s"]
}

test "a hold's cut stays, even if the same call has the notice cut before then" {
  flash = Item { ..notice(4s, 9), duration: 0.5s }
  var schedule = plan(urgent_lanes(1), [notice(0s, 6), comment(2s), flash])
  expect stays(schedule) == ["0: 0s to 4s", "0: 2s to 10s", "0: 4s to 4.5s"]
  schedule.hold([0], until: 10s, now: 3s)
  expect stays(schedule) == ["0: 0s to 4s", "0: 2s to 4.666666s", "0: 4s to 4.5s"]
}

test "a comment that has gone past doesn't end a hold" {
  var schedule = plan(lanes(1), [comment(0s), Item { ..notice(6s), duration: 1s }])
  schedule.hold([1], until: 20s, now: 6.5s)
  expect stays(schedule) == ["0: 0s to 8s", "0: 6s to 20s"]
}

test "a comment that's cut before it gets there doesn't end a hold" {
  (cut, leaves) = each((7s, 20s), (7s + 1us, 7s))
  var schedule = plan(lanes(2), [notice(0s), Item { ..follower, height: 80 }])
  schedule.add_bands([Band { top: 40, height: 40, from: cut }], now: 3.5s)
  schedule.hold([0], until: 20s, now: 3.5s)
  expect stays(schedule) == ["0: 0s to {leaves}", "0: 3s to {cut}"]
}

test "a hold ends as a band that would cover the notice begins" {
  (top, leaves) = each((0, 9s), (59, 9s), (60, 20s))
  band = Band { top, height: 10, from: 9s, until: 10s }
  var schedule = plan(lanes(2), [Item { ..notice(0s), height: 60 }], [band])
  schedule.hold([0], until: 20s, now: 1s)
  expect stays(schedule) == ["0: 0s to {leaves}"]
}

test "a hold doesn't put off a cut, even if its cause has gone" {
  var schedule = plan(urgent_lanes(1), [notice(0s)])
  schedule.add([notice(3s, 5)], now: 1s)
  schedule.take_down([1], now: 2s)
  schedule.hold([0], until: 20s, now: 2s)
  expect stays(schedule) == ["0: 0s to 3s", "dropped"]
}

test "a second hold doesn't put off a held notice's cut, even one that comes after its duration" {
  cut = each(3s, 4s, 6s)
  var schedule = plan(urgent_lanes(1), [notice(0s)])
  schedule.hold([0], until: 10s, now: 1s)
  schedule.add([notice(cut, 5)], now: 1s)
  schedule.take_down([1], now: 2s)
  schedule.hold([0], until: 20s, now: 2s)
  expect stays(schedule) == ["0: 0s to {cut}", "dropped"]
}

test "a new band cuts a held notice, which can't be held again" {
  var schedule = plan(urgent_lanes(1), [notice(0s)])
  schedule.hold([0], until: 20s, now: 1s)
  schedule.add_bands([Band { top: 0, height: 40, from: 6s, until: 7s }], now: 5s)
  expect stays(schedule) == ["0: 0s to 6s"]
  schedule.hold([0], until: 30s, now: 5.5s)
  expect stays(schedule) == ["0: 0s to 6s"]
}

test "a notice that's held into an urgent comment's way stays until that reaches it" {
  var schedule = plan(urgent_lanes(1), [notice(0s), comment(2s, 5)])
  expect stays(schedule) == ["0: 0s to 4s", "0: 2s to 10s"]
  schedule.hold([0], until: 10s, now: 1s)
  expect stays(schedule) == ["0: 0s to 4.666666s", "0: 2s to 10s"]
}

test "a hold can send an urgent item to another lane, where it cuts a notice that was just held" {
  screen = urgent_lanes(2)
  var schedule = plan(screen, [Item { ..notice(0s, 1), duration: 2s }, notice(0s), notice(3s, 5)])
  expect stays(schedule) == ["0: 0s to 2s", "1: 0s to 4s", "0: 3s to 7s"]
  schedule.hold([0, 1], until: 10s, now: 1s)
  expect stays(schedule) == ["0: 0s to 10s", "1: 0s to 3s", "1: 3s to 7s"]
}

test "a notice can be held from the earliest time to the latest" {
  var schedule = plan(lanes(1), [notice(-longest_time), comment(longest_time - 3s)])
  schedule.hold([0], until: longest_time, now: 1s - longest_time)
  expect schedule.placement(0)?.leaves == longest_time
  expect schedule.placement(1)?.enters == longest_time - 2_666_666us
  expect schedule.positions_at(longest_time - 1us)
    == [Position { id: 0, x: 400, y: 0 }, Position { id: 1, x: 600, y: 0 }]
}

test "at 20 comments a second, every urgent notice is held for as long as is asked" {
  var schedule =
    plan(Screen { width: 1920, height: 1080, lane_height: 40, gap: 16, urgent_priority: 5 }, [])
  var held = List<Size>()
  for step in 0..2000 {
    now: Time = step * 50ms
    schedule.add([Item { ..comment(now), width: 40 + step * 37 % 600 }], now)
    if step % 100 == 0 {
      held.push(schedule.size())
      schedule.add([notice(now, 9)], now)
    }

    // That's a second before the latest notice would leave.
    if step % 100 == 60 {
      schedule.hold(held.last_items(1), until: now + 12s, now: now)
    }
  }

  for at, id in held { expect schedule.placement(id)?.leaves == at * 5s + 15s }
}
