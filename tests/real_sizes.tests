// Compares the package with the reference, on real screens and at real times. The worlds are
// crowded, and full of ties and near ties.
import captions { Band, Item, Motion, Screen, longest_time, plan }
import random { Rng }
import ./helpers { placements }
import ./reference { Reference }

const screens = [
  Screen { width: 1920, height: 60, lane_height: 60, gap: 80 },  // A ticker.
  Screen { width: 390, height: 219, lane_height: 24 },
  Screen { width: 1920, height: 1080, lane_height: 40, gap: 16 },
  Screen { width: 3840 * 64, height: 2160 * 64, lane_height: 30 * 64, gap: 500 },  // In 64ths.
  Screen { width: (1 << 31) - 1, height: (1 << 31) - 1, lane_height: 1 << 27, gap: 1 << 20 },
]

// Times may count from the start of a video, from 1970 or from anywhere else.
const starts = [0s, -3s, 500_000h, -longest_time, longest_time - 10_000h]

// Neighbors at the ends of the range would tie if they were ever rounded or cut short.
const priorities = [
  Int.min_value(),
  Int.min_value() + 1,
  -1,
  0,
  0,
  0,
  1,
  1 << 32,
  Int.max_value() - 1,
  Int.max_value(),
]

// Items arrive in the 12 beats from `start`.
data Stage { screen: Screen, start: Duration, beat: Duration }

fn one_of<T: Copy>(edit rng: Rng, choices: [T]) -> T { choices[rng.below(choices.size)] }

fn any_stage(edit rng: Rng) -> Stage {
  Stage {
    screen: one_of(edit rng, screens),
    start: one_of(edit rng, starts),
    beat: one_of(edit rng, [1s, 1s, 1m, 24h]),
  }
}

// Returns less than `limit` beats: a whole number of them, a hair more, or anything in between.
fn Stage.any_beats(self, edit rng: Rng, limit: Int) -> Duration {
  spread = one_of(edit rng, [1, 3, @beat.micros()])
  @beat * rng.below(limit) + rng.below(spread) * 1us
}

fn Stage.any_bands(self, edit rng: Rng) -> List<Band> {
  List.filled_by(rng.below(5), _ => {
    always = Band {
      top: rng.below(@screen.height),
      height: rng.between(1, 3 * @screen.lane_height),
    }

    from = @start + @any_beats(edit rng, 20)
    if rng.below(8) == 0 {
      always
    } else {
      Band { ..always, from, until: from + @any_beats(edit rng, 4) }
    }
  })
}

// Returns about as many items as it takes to fill every lane and shed some.
fn Stage.any_crowd(self, edit rng: Rng) -> List<Item> {
  lanes = @screen.height / @screen.lane_height
  List.filled_by(10 + lanes * rng.between(1, 5), _ => Item {
    arrival: @start + @any_beats(edit rng, 12),
    width: rng.between(
      1,
      if rng.below(5) == 0 { min(2 * @screen.width, (1 << 31) - 1) } else { @screen.width / 3 },
    ),
    height: rng.between(1, @screen.lane_height * if rng.below(5) == 0 { 5 } else { 1 }),
    priority: one_of(edit rng, priorities),
    motion: if rng.below(3) == 0 { one_of(edit rng, Motion.all) } else { :glide },
    duration: @beat + @any_beats(edit rng, 12),
    max_delay: @any_beats(edit rng, if rng.below(8) == 0 { 60 } else { 3 }),
  })
}

test "a plan of real size, and its frames, agree with the reference" (seed: Int) {
  var rng = random.new(seed)
  stage = any_stage(edit rng)
  bands = stage.any_bands(edit rng)
  items = stage.any_crowd(edit rng)
  schedule = plan(stage.screen, items, bands)
  var reference = Reference.new(stage.screen, bands)
  reference.add(items, stage.start)
  expect placements(schedule) == reference.placements

  for _ in 0..20 {
    time = stage.start + stage.any_beats(edit rng, 25)
    expect schedule.positions_at(time) == reference.frame(time)
  }
}

test "a live schedule of real size agrees with the reference after each add" (seed: Int) {
  var rng = random.new(seed)
  stage = any_stage(edit rng)
  bands = stage.any_bands(edit rng)
  var known = stage.any_crowd(edit rng)
  live = known.split_off(known.size / 2)
  var schedule = plan(stage.screen, known, bands), reference = Reference.new(stage.screen, bands)
  var now = stage.start
  reference.add(known, now)

  for batch in live.chunks(live.size.ceil_div(5)) {
    now += stage.any_beats(edit rng, 3)
    schedule.add(batch, now)
    reference.add(batch, now)
    expect placements(schedule) == reference.placements
    expect schedule.positions_at(now) == reference.frame(now)
  }
}

test "a schedule of real size with cuts agrees with the reference after each call" (seed: Int) {
  var rng = random.new(seed)
  stage = any_stage(edit rng)
  screen = Screen { ..stage.screen, urgent_priority: one_of(edit rng, priorities) }
  var schedule = plan(screen, []), reference = Reference.new(screen, [])
  var now = stage.start
  for _ in 0..3 {
    crowd = Stage { ..stage, start: now }.any_crowd(edit rng)
    items = crowd[..crowd.size / 3]
    schedule.add(items, now)
    reference.add(items, now)
    expect placements(schedule) == reference.placements

    now += stage.any_beats(edit rng, 3)
    if rng.below(2) == 0 {
      ids = List.filled_by(rng.below(9), _ => Size(rng.below(schedule.size())))
      schedule.take_down(ids, now)
      reference.take_down(ids, now)
    } else {
      bands = stage.any_bands(edit rng)
      schedule.add_bands(bands, now)
      reference.add_bands(bands, now)
    }

    expect placements(schedule) == reference.placements
    expect schedule.positions_at(now) == reference.frame(now)
    now += stage.any_beats(edit rng, 2)
  }
}

test "a schedule of real size with holds agrees with the reference after each call" (seed: Int) {
  var rng = random.new(seed)
  stage = any_stage(edit rng)
  screen = Screen { ..stage.screen, urgent_priority: one_of(edit rng, priorities) }
  bands = stage.any_bands(edit rng)
  var schedule = plan(screen, [], bands), reference = Reference.new(screen, bands)
  var now = stage.start
  for _ in 0..3 {
    crowd = Stage { ..stage, start: now }.any_crowd(edit rng)
    items = crowd[..crowd.size / 3]
    schedule.add(items, now)
    reference.add(items, now)
    expect placements(schedule) == reference.placements

    now += stage.any_beats(edit rng, 12)
    ids = schedule.positions_at(now).map(position => position.id)
    until = now + stage.any_beats(edit rng, 30)
    schedule.hold(ids, until, now)
    reference.hold(ids, until, now)
    expect placements(schedule) == reference.placements
    expect schedule.positions_at(until - 1us) == reference.frame(until - 1us)
  }
}

test "equal items fill 1,080 lanes in order of id, from their own end of the screen" {
  motion = each(Motion.all)
  item = Item { arrival: 0s, width: 300, height: 1, motion, max_delay: 0s }
  schedule = plan(Screen { width: 1920, height: 1080, lane_height: 1 }, List.filled(1081, item))
  for id in 0..1080 {
    expect schedule.placement(id)?.lane == if motion == :bottom { 1079 - id } else { id }
  }

  expect schedule.placement(1080) is none
}
