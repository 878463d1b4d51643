// Times the package on large, made-up streams of comments.
import captions { Band, Item, Schedule, Screen, longest_time, plan }
import random

const screen = Screen { width: 1920, height: 1080, lane_height: 40, gap: 16 }

fn comments(count: Size, length: Duration) -> List<Item> {
  var rng = random.new(1)
  List.filled_by(count, at => Item {
    arrival: length * at / count,
    width: 40 + rng.below(600),
    height: if rng.below(20) == 0 { 60 } else { 36 },
    priority: rng.below(100),
    motion: match rng.below(20) {
      0 => :top
      1 => :bottom
      else => :glide
    },
  })
}

fn subtitles(length: Duration) -> List<Band> {
  List.filled_by(length / 5s, at => Band {
    top: 960,
    height: 120,
    from: at * 5s,
    until: at * 5s + 3s,
  })
}

fn timed(title: Str, make: fn() -> Schedule) -> Schedule {
  start = Clock.monotonic()
  schedule = make()
  took = Clock.monotonic() - start
  var shown = 0
  for id in 0..schedule.size() {
    if schedule.placement(id) is not none { shown += 1 }
  }

  Console.print("{title}: {took.ms()} ms, and {shown.with_commas()} are shown")
  schedule
}

fn time_plan(count: Size, length: Duration) -> Schedule {
  items = comments(count, length)
  timed(
    "{count.with_commas()} items in {length / 1m} minutes",
    () => plan(screen, items, subtitles(length)),
  )
}

fn time_seeks(schedule: Schedule, length: Duration) {
  seeks = 100_000
  var rng = random.new(2), listed = 0
  start = Clock.monotonic()
  for _ in 0..seeks {
    listed += schedule.positions_at(rng.below(length.micros()) * 1us).size
  }

  took = Clock.monotonic() - start
  Console.print("a seek in that: {took / seeks}, for {listed / seeks} items")
}

// Adds items 60 times a second.
fn play_live(items: [Item], urgent_priority: Int? = none) -> Schedule {
  var schedule = plan(Screen { ..screen, urgent_priority }, [])
  for batch in items.chunks_by(item => item.arrival / 16_667us) {
    schedule.add(batch, now: batch[0].arrival) catch e { panic("{e}") }
  }

  schedule
}

// Adds a notice every second to a live stream of comments, and counts the notices that are shown.
fn time_notices(comments_a_second: Size, urgent_priority: Int?) {
  notices = List.filled_by(600, second => Item {
    arrival: second * 1s,
    width: 600,
    height: 36,
    priority: 100,
    motion: :top,
    duration: 4s,
  })

  items = (comments(comments_a_second * 600, 10m) + notices).sorted_by(item => item.arrival)
  kind = if urgent_priority is none { "plain" } else { "urgent" }
  schedule = timed(
    "{comments_a_second} live comments a second, with {kind} notices",
    () => play_live(items, urgent_priority),
  )

  var shown = 0
  for id, item in items {
    if item.priority == 100 and schedule.placement(id) is not none { shown += 1 }
  }

  Console.print("  {shown} of its {notices.size} notices are shown")
}

// Before each add of a live stream, holds a speaker's name for ten more seconds.
fn play_with_hold(items: [Item]) -> Schedule {
  var schedule = plan(screen, [Item { arrival: -1s, width: 600, height: 36, motion: :bottom }])
  for batch in items.chunks_by(item => item.arrival / 16_667us) {
    now = batch[0].arrival
    schedule.hold([0], until: now + 10s, now: now) catch e { panic("{e}") }
    schedule.add(batch, now) catch e { panic("{e}") }
  }

  schedule
}

fn main() {
  _ = time_plan(10_000, 24m)
  _ = time_plan(100_000, 2h)
  time_seeks(time_plan(1_000_000, 2h), 2h)
  _ = time_plan(1_000_000, 24h)
  _ = time_plan(1_000_000, 1m)

  stream = comments(60_000, 10m)
  _ = timed("60,000 live items in 10 minutes", () => play_live(stream))

  for comments_a_second in [20, 50] {
    time_notices(comments_a_second, none)
    time_notices(comments_a_second, 100)
  }

  _ = timed(
    "20 live comments a second, with a held name",
    () => play_with_hold(comments(12_000, 10m)),
  )

  queue = comments(30_000, 1s).map(item => Item { ..item, max_delay: longest_time })
  _ = timed("30,000 items that all wait their turn", () => plan(screen, queue))
}
