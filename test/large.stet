// Plans a crowded two-hour video at its real size, and then feeds its first half hour to `add` as
// it plays. Each time it checks every item's limit, wait and lane, and frames all the way through.
// Last, it plays ten minutes with urgent items, a moderator and subtitles that are given live, and
// ten in which notices are held.
import captions { Band, ClockWentBack, Item, Motion, Position, Schedule, Screen, Time }
import random
import ../tests/reference { Reference }

const screen = Screen { width: 1920, height: 1080, lane_height: 40, gap: 16 }
const length = 2h
const frame_interval = 377ms

data Broken { rule: Text, time: Duration }

fn main() {
  var rng = random.new(7)
  items = List.filled_by(200_000, _ => Item {
    arrival: rng.below(length.micros()) * 1us,
    width: 1 + rng.below(2500),
    height: 1 + rng.below(if rng.below(10) == 0 { 130 } else { 40 }),
    priority: rng.below(1000),
    motion: if rng.below(5) == 0 { Motion.all[rng.below(3)] } else { :glide },
    duration: (3000 + rng.below(9000)) * 1ms,
    max_delay: rng.below(41) * 100ms,
  })

  subtitles = List.filled_by(length / 30s, at => Band {
    top: 950,
    height: 90,
    from: at * 30s,
    until: at * 30s + 4s,
  })

  check_planned(items, subtitles)
  check_live(items.filter(item => item.arrival < 30m).sorted_by(item => item.arrival), subtitles)
  opening = items.filter(item => item.arrival < 10m).sorted_by(item => item.arrival)
  check_cuts(opening, subtitles)
  check_holds(opening, subtitles)
}

fn check_planned(items: [Item], subtitles: [Band]) {
  schedule = captions.plan(screen, items, subtitles)
  var reference = Reference.new(screen, subtitles)
  reference.add(items, 0s)
  check_placements(schedule, reference, items)
  for step in 1..length / frame_interval {
    _ = checked_frame(schedule, reference, items, subtitles, step * frame_interval)
  }

  check_lesser_items_cost_nothing(schedule, items, subtitles)
}

fn check_live(items: [Item], subtitles: [Band]) {
  var pair = Pair.new(screen, subtitles)
  play(edit pair, items, subtitles, (edit both, arrived, now) => both.add(arrived, now))
}

// Each subtitle is given less than a second ahead, and an item is taken down after most frames.
fn check_cuts(items: [Item], subtitles: [Band]) {
  var pair = Pair.new(Screen { ..screen, urgent_priority: 800 }, [])
  var rng = random.new(8), taken_down = Set<Size>(), given = 0
  play(edit pair, items, subtitles, (edit both, arrived, now) => {
    if subtitles[given].from < now + 1s {
      both.add_bands([subtitles[given]], now)
      given += 1
    }

    both.add(arrived, now)
    if Size.of(both.schedule.size() - 1 - rng.below(200)) is some(id) {
      both.take_down([id], now)
      taken_down.add(id)
    }

    if both.schedule.positions_at(now).any(position => taken_down.has(position.id)) {
      fail Broken { rule: "an item that was taken down is on screen", time: now }
    }
  })

  var cut = 0
  for id, item in items {
    placement = pair.schedule.placement(id) else continue
    if placement.leaves < placement.enters + item.duration and not taken_down.has(id) { cut += 1 }
  }

  if cut < items.size / 50 {
    fail Broken { rule: "too few items are cut for this to test much", time: length }
  }
}

// Before each frame, about a twentieth of what's on screen is held for up to 15 s.
fn check_holds(items: [Item], subtitles: [Band]) {
  var pair = Pair.new(Screen { ..screen, urgent_priority: 950 }, subtitles)
  var rng = random.new(9), in_full = 0, in_part = 0
  play(edit pair, items, subtitles, (edit both, arrived, now) => {
    both.add(arrived, now)
    showing = both.schedule.positions_at(now - 1us).map(position => position.id)
    ids = showing.filter(_ => rng.below(20) == 0)
    before = ids.map(id => both.schedule.placement(id))
    until = now + rng.below(15_000) * 1ms
    both.hold(ids, until, now)
    for at, id in ids {
      if both.schedule.placement(id) == before[at] { continue }
      if both.schedule.placement(id)?.leaves == until { in_full += 1 } else { in_part += 1 }
    }
  })

  if min(in_full, in_part) < 10 {
    fail Broken { rule: "too few notices are held for this to test much", time: length }
  }
}

// Plays a stream, and checks each frame, then each placement, and then that the past is as it was
// seen. Before each frame, `make_calls` has to add the items that have arrived since the last one.
fn play(
  edit pair: Pair,
  items: [Item],
  subtitles: [Band],
  make_calls: fn(edit Pair, [Item], Time) fails ClockWentBack | Broken,
) {
  var seen = List<List<Position>>()
  while pair.schedule.size() < items.size {
    now = seen.size * frame_interval
    arrived = items[pair.schedule.size()..items.partition_point(item => item.arrival <= now)]
    make_calls(edit pair, arrived, now)
    seen.push(checked_frame(pair.schedule, pair.reference, items, subtitles, now))
  }

  check_placements(pair.schedule, pair.reference, items)
  for step, frame in reverse seen {
    time = step * frame_interval
    if pair.schedule.positions_at(time) != frame { fail Broken { rule: "the past changed", time } }
  }
}

// A live schedule and the reference, which are given the same calls.
data Pair { schedule: Schedule, reference: Reference }

fn Pair.new(live_screen: Screen, bands: [Band]) -> Pair {
  Pair {
    schedule: captions.plan(live_screen, [], bands),
    reference: Reference.new(live_screen, bands),
  }
}

fn Pair.add(edit self, items: [Item], now: Time) {
  @schedule.add(items, now)
  @reference.add(items, now)
}

fn Pair.take_down(edit self, ids: [Size], now: Time) {
  @schedule.take_down(ids, now)  // allow(slow-guard): the list is short.
  @reference.take_down(ids, now)
}

fn Pair.add_bands(edit self, bands: [Band], now: Time) {
  @schedule.add_bands(bands, now)
  @reference.add_bands(bands, now)
}

fn Pair.hold(edit self, ids: [Size], until: Time, now: Time) {
  @schedule.hold(ids, until, now)  // allow(slow-guard): the list is short.
  @reference.hold(ids, until, now)
}

fn check_placements(schedule: Schedule, reference: Reference, items: [Item]) {
  var delayed = 0, dropped = 0
  for id, item in items {
    if schedule.placement(id) is some(placement) {
      wait = placement.enters - item.arrival
      if wait < 0s or wait > item.max_delay {
        fail Broken { rule: "item {id} enters early, or past its limit", time: placement.enters }
      }

      if wait > frame_interval { delayed += 1 }
    } else {
      dropped += 1
    }

    // The reference has it wait only while no lane is safe.
    if schedule.placement(id) != reference.placements[id] {
      fail Broken { rule: "item {id} isn't placed as the reference has it", time: item.arrival }
    }
  }

  if min(delayed, dropped) < items.size / 50 {
    fail Broken { rule: "too few items wait or are dropped for this to test much", time: length }
  }
}

// The more important half of the items gets just what it would if the rest had never come.
fn check_lesser_items_cost_nothing(schedule: Schedule, items: [Item], subtitles: [Band]) {
  important = List.filled_by(items.size, id => id).filter(id => items[id].priority >= 500)
  alone = captions.plan(screen, important.map(id => items[id]), subtitles)
  for at, id in important {
    if schedule.placement(id) != alone.placement(at) {
      fail Broken { rule: "item {id} made way for a lesser one", time: items[id].arrival }
    }
  }
}

fn checked_frame(
  schedule: Schedule,
  reference: Reference,
  items: [Item],
  subtitles: [Band],
  time: Duration,
) -> List<Position> {
  frame = schedule.positions_at(time)
  if time > 10s and frame.size < 10 { fail Broken { rule: "the screen is nearly empty", time } }
  up = subtitles.filter(band => band.from <= time < band.until)
  for at, a in frame {
    right = a.x + items[a.id].width
    bottom = a.y + items[a.id].height
    if a.y < 0 or bottom > screen.height { fail Broken { rule: "above or below the screen", time } }
    if up.any(band => a.y < band.top + band.height and band.top < bottom) {
      fail Broken { rule: "in a subtitle", time }
    }

    for b in frame[..at] {
      if b.x < right + screen.gap
          and a.x < b.x + items[b.id].width + screen.gap
          and b.y < bottom
          and a.y < b.y + items[b.id].height {
        fail Broken { rule: "two items overlap, or are closer than the gap", time }
      }
    }
  }

  if frame != reference.frame(time) { fail Broken { rule: "a frame isn't the reference's", time } }
  frame
}
