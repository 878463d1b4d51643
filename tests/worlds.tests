// Compares the package with the model, in worlds so small that every microsecond can be tried and
// most roundings matter.
import captions { Band, Item, Motion, Screen, plan }
import random
import ./model { Model }

fn between(edit rng: random.Rng, low: Int, high: Int) -> Int { low + rng.below(high - low + 1) }

fn any_screen(edit rng: random.Rng) -> Screen {
  Screen {
    width: between(edit rng, 1, 40),
    height: between(edit rng, 2, 14),
    lane_height: between(edit rng, 2, 4),
    gap: if rng.below(10) == 0 { rng.below(50) } else { rng.below(3) },
  }
}

fn any_band(edit rng: random.Rng) -> Band {
  always = Band { top: rng.below(16), height: between(edit rng, 1, 4) }
  if rng.below(6) == 0 { return always }
  from = between(edit rng, -20, 80) * 1us
  Band { ..always, from, until: from + rng.below(if rng.below(4) == 0 { 60 } else { 6 }) * 1us }
}

fn any_item(edit rng: random.Rng, earliest: Int, latest: Int) -> Item {
  Item {
    arrival: between(edit rng, earliest, latest) * 1us,
    width: between(edit rng, 1, if rng.below(5) == 0 { 60 } else { 10 }),
    height: between(edit rng, 1, if rng.below(4) == 0 { 9 } else { 2 }),
    priority: between(edit rng, -1, 1),
    motion: if rng.below(3) == 0 { Motion.all[rng.below(3)] } else { :glide },
    duration: between(edit rng, 1, if rng.below(8) == 0 { 90 } else { 25 }) * 1us,
    max_delay: rng.below(if rng.below(4) == 0 { 60 } else { 8 }) * 1us,
  }
}

test "a plan agrees with the model" (seed: Int) {
  var rng = random.new(seed)
  screen = any_screen(edit rng)
  bands = List.filled_by(rng.below(6), _ => any_band(edit rng))
  items = List.filled_by(rng.below(40), _ => any_item(edit rng, -20, 60))
  var model = Model.new(screen, bands)
  model.add(items)

  schedule = plan(screen, items, bands)
  expect List.filled_by(schedule.size(), id => schedule.placement(id)) == model.placements
}
