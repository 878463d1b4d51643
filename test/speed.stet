// Times pairs of jobs that have the same answer, and should take about as long as each other.
import captions { Band, Distance, Item, Motion, Placement, Schedule, Screen, longest_time, plan }
import random { Rng }

const screen = Screen { width: 1920, height: 1080, lane_height: 40, gap: 16 }
const ticker = Screen { ..screen, height: 80 }

data Differs { job: Text }
data TooSlow { job: Text, took: Duration, usual: Duration }

fn main() {
  check_band_orders()
  check_long_limits()
}

fn check_band_orders() {
  check_order("two faces", face(200) + face(300))
  check_order("a face, latest first", face(200)[..100_000].reversed())
  for seed in 0..6 {
    var rng = random.new(seed)
    check_order("drawn bands {seed}", any_bands(edit rng))
  }
}

// A band for each frame of a two-hour film.
fn face(top: Distance) -> List<Band> {
  List.filled_by(180_000, at => Band { top, height: 300, from: at * 40ms, until: (at + 1) * 40ms })
}

// Bands come from a few sources, each of which lists them in order, latest first or at random.
fn any_bands(edit rng: Rng) -> List<Band> {
  var bands = List<Band>()
  for _ in 0..rng.between(2, 4) {
    var source = List.filled_by(20_000, at => Band {
      top: rng.below(200),
      height: rng.between(100, 300),
      from: at * 360ms,
      until: at * 360ms + rng.below(1000) * 1ms,
    })

    match rng.below(3) {
      0 => source.reverse()
      1 => rng.shuffle(edit source)
      else => {}
    }

    bands.append(source)
  }

  bands
}

// Gives the bands to `plan`, and then in three parts to `add_bands`.
fn check_order(job: Str, bands: [Band]) {
  items = List.filled_by(7200, at => Item { arrival: at * 1s, width: 200, height: 36 })
  sorted = bands.sorted_by(band => band.from)
  compare(job, () => plan(screen, items, sorted), () => plan(screen, items, bands))
  compare("{job}, live", () => add_in_parts(items, sorted), () => add_in_parts(items, bands))
}

fn add_in_parts(items: [Item], bands: [Band]) -> Schedule {
  var schedule = plan(screen, items)
  for some_bands in bands.chunks(bands.size / 3 + 1) {
    schedule.add_bands(some_bands, now: 0s) catch e { panic("{e}") }
  }

  schedule
}

fn check_long_limits() {
  check_limits("a day of comments", a_day_of_comments(), [])
  check_limits("a day of notices over subtitles", a_day_of_notices(), subtitles(24h))
  check_live_limits("a ticker", ticker, two_days_of_headlines(), [Band { top: 40, height: 40 }])
  for seed in 0..12 {
    var rng = random.new(seed)
    (items, bands) = any_stream(edit rng)
    check_limits("stream {seed}", those_shown(items, bands), bands)
    (headlines, covers) = any_cramped_stream(edit rng)
    check_live_limits("cramped stream {seed}", Screen { ..screen, height: 300 }, headlines, covers)
  }
}

fn a_day_of_comments() -> List<Item> {
  List.filled_by(400_000, at => Item {
    arrival: at * 200ms,
    width: 40 + at * 37 % 600,
    height: 36,
    priority: if at % 10 == 0 { 0 } else { 1 },
    motion: if at % 20 == 0 { :top } else { :glide },
  })
}

fn a_day_of_notices() -> List<Item> {
  List.filled_by(86_400, at => Item {
    arrival: at * 1s,
    width: 300,
    height: 36,
    motion: :bottom,
    duration: 4s,
  })
}

// One in ten has two lines.
fn two_days_of_headlines() -> List<Item> {
  List.filled_by(48h / 5s, at => Item {
    arrival: at * 5s,
    width: 40 + at * 37 % 600,
    height: if at % 10 == 0 { 76 } else { 36 },
  })
}

fn subtitles(length: Duration) -> List<Band> {
  List.filled_by(length / 5s, at => Band {
    top: 960,
    height: 120,
    from: at * 5s,
    until: at * 5s + 3s,
  })
}

// From 2 to 8 items arrive on each beat. Bands come and go in a few lanes, with no pause that's
// long enough for an item.
fn any_stream(edit rng: Rng) -> (List<Item>, List<Band>) {
  beat = [100us, 1s, 1h][rng.below(3)]
  count = 100_000
  beats = count / rng.between(2, 8)
  priorities = rng.between(1, 4)
  items = List.filled_by(count, at => Item {
    arrival: beat * beats * at / count,
    width: rng.between(40, 640),
    height: if rng.below(20) == 0 { 100 } else { 36 },
    priority: rng.below(priorities),
    motion: if rng.below(5) == 0 { Motion.all[rng.below(3)] } else { :glide },
    duration: beat * rng.between(4, 10),
    max_delay: 2 * beat,
  })

  top = [0, 500, 960][rng.below(3)]
  bands = List.filled_by(beats / 2, at => Band {
    top,
    height: 120,
    from: 2 * at * beat,
    until: (2 * at + 1) * beat,
  })

  (items, bands)
}

// Items of any height come one at a time, and each waits a second for a band to go. Other bands
// stay for good, from the start or from some later time.
fn any_cramped_stream(edit rng: Rng) -> (List<Item>, List<Band>) {
  items = List.filled_by(20_000, at => Item {
    arrival: at * 10s,
    width: 300,
    height: rng.between(1, 320),
    motion: Motion.all[rng.below(3)],
  })

  brief =
    items.map(item => Band { top: 0, height: 300, from: item.arrival, until: item.arrival + 1s })
  lasting = List.filled_by(rng.below(4), _ => Band {
    top: rng.below(300),
    height: rng.between(1, 100),
    from: rng.between(-10, 10) * 1h,
  })

  (items, brief + lasting)
}

fn those_shown(items: [Item], bands: [Band]) -> List<Item> {
  schedule = plan(screen, items, bands)
  List
    .filled_by(items.size, id => id)
    .filter(id => schedule.placement(id) is not none)
    .map(id => items[id])
}

// The items have to enter within their own limits, so that having none changes nothing.
fn check_limits(job: Str, items: [Item], bands: [Band]) {
  patient = items.map(item => Item { ..item, max_delay: longest_time })
  compare(
    "{job}, with no limit",
    () => plan(screen, items, bands),
    () => plan(screen, patient, bands),
  )
}

// Here an item may also be one that the screen and the bands never have room for.
fn check_live_limits(job: Str, live_screen: Screen, items: [Item], bands: [Band]) {
  patient = items.map(item => Item { ..item, max_delay: longest_time })
  compare(
    "{job}, live with no limit",
    () => play(live_screen, items, bands),
    () => play(live_screen, patient, bands),
  )
}

fn play(live_screen: Screen, items: [Item], bands: [Band]) -> Schedule {
  var schedule = plan(live_screen, [], bands)
  for item in items {
    schedule.add([item], now: item.arrival) catch e { panic("{e}") }
  }

  schedule
}

// A busy machine can slow down either job, so the margin is wide and there are three tries. What
// this looks for grows with the square of the input.
fn compare(job: Str, usual: fn() -> Schedule, other: fn() -> Schedule) {
  for tries_left in reverse 0..3 {
    (expected, usual_time) = timed(usual)
    (placements, took) = timed(other)
    Console.print("{job}: {took.ms()} ms, against {usual_time.ms()}")
    if placements != expected { fail Differs { job } }
    if took <= 3 * usual_time + 50ms { return }
    if tries_left == 0 { fail TooSlow { job, took, usual: usual_time } }
  }
}

fn timed(make: fn() -> Schedule) -> (List<Placement?>, Duration) {
  start = Clock.monotonic()
  schedule = make()
  took = Clock.monotonic() - start
  (List.filled_by(schedule.size(), id => schedule.placement(id)), took)
}
