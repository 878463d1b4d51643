// Compares the package with the model and the player, in small worlds.
import captions { Band, Item, Position, Time, plan }
import random
import ./helpers { placements }
import ./model { Model }
import ./player
import ./reference { Reference }
import ./worlds {
  Call, World, any_call, any_call_or_hold, any_item, any_screen, any_urgent_world, any_world,
  first_moment, last_moment, make,
}

test "a plan agrees with the model" (seed: Int) {
  var rng = random.new(seed)
  World { screen, bands, items } = any_world(edit rng)
  var model = Model.new(screen, bands)
  model.add(items, first_moment * 1us)
  expect placements(plan(screen, items, bands)) == model.placements
}

test "brief items that wait for many times their duration agree with the model" (seed: Int) {
  var rng = random.new(seed)
  World { screen, bands, items } = any_world(edit rng)
  mixed = items.map(item => if item.priority > 0 {
    item
  } else {
    Item { ..item, duration: rng.between(1, 3) * 1us, max_delay: rng.below(200) * 1us }
  })

  var model = Model.new(screen, bands)
  model.add(mixed, first_moment * 1us)
  expect placements(plan(screen, mixed, bands)) == model.placements
}

test "seeking in any order gives the frames that playing through does" (seed: Int) {
  var rng = random.new(seed)
  World { screen, bands, items } = any_world(edit rng)
  schedule = plan(screen, items, bands)
  frames = player.play(screen, items, placements(schedule), first_moment, last_moment)

  var moments = List.filled_by(frames.size, at => at)
  rng.shuffle(edit moments)
  for at in moments {
    seen = schedule.positions_at((first_moment + at) * 1us)
    expect seen.sorted_by(position => position.id) == frames[at]
  }
}

test "a live schedule agrees with the model, and can be replayed as it was seen" (seed: Int) {
  var rng = random.new(seed)
  World { screen, bands, .. } = any_world(edit rng)
  var schedule = plan(screen, [], bands), model = Model.new(screen, bands)
  var seen = List<List<Position>>()
  for moment in 0..50 {
    now = moment * 1us
    if rng.below(3) == 0 {
      items = List.filled_by(rng.below(5), _ => any_item(edit rng, moment - 4, moment + 8))
      schedule.add(items, now)
      model.add(items, now)
      expect placements(schedule) == model.placements
    }

    seen.push(schedule.positions_at(now))
  }

  for moment, frame in seen { expect schedule.positions_at(moment * 1us) == frame }
}

test "the reference that judges real sizes agrees with the model" (seed: Int) {
  var rng = random.new(seed)
  World { screen, bands, items } = any_world(edit rng)
  var reference = Reference.new(screen, bands), model = Model.new(screen, bands)
  var now = first_moment * 1us
  for batch in items.chunks(15) {
    reference.add(batch, now)
    model.add(batch, now)
    expect reference.placements == model.placements
    now += rng.below(30) * 1us
  }
}

fn Model.make(edit self, call: Call, now: Time) {
  match call {
    :add(items) => @add(items, now)
    :take_down(ids) => @take_down(ids, now)
    :add_bands(bands) => @add_bands(bands, now)
    :hold(ids, until) => @hold(ids, until, now)
  }
}

fn Reference.make(edit self, call: Call, now: Time) {
  match call {
    :add(items) => @add(items, now)
    :take_down(ids) => @take_down(ids, now)
    :add_bands(bands) => @add_bands(bands, now)
    :hold(ids, until) => @hold(ids, until, now)
  }
}

test "cuts and holds agree with the model, and can be replayed as they were seen" (seed: Int) {
  has_holds = each(false, true)
  var rng = random.new(seed)
  World { screen, bands, .. } = any_urgent_world(edit rng)
  var schedule = plan(screen, [], bands), model = Model.new(screen, bands)
  var reference = Reference.new(screen, bands)
  var items = List<Item>(), seen = List<List<Position>>()
  for moment in 0..50 {
    now = moment * 1us
    while rng.below(if has_holds { 2 } else { 3 }) == 0 {
      call = if has_holds {
        any_call_or_hold(edit rng, moment, schedule)
      } else {
        any_call(edit rng, moment, items.size)
      }

      if call is :add(added) { items.extend(added) }
      make(edit schedule, call, now)
      model.make(call, now)
      reference.make(call, now)
      expect reference.placements == model.placements
      expect placements(schedule) == model.placements
    }

    seen.push(schedule.positions_at(now))
  }

  for moment, frame in seen { expect schedule.positions_at(moment * 1us) == frame }
  for moment, frame in player.play(screen, items, model.placements, 0, last_moment) {
    expect schedule.positions_at(moment * 1us).sorted_by(position => position.id) == frame
  }
}

test "many bands in any order agree with the model, in a plan or given live" (seed: Int) {
  var rng = random.new(seed)
  screen = any_screen(edit rng)
  items = List.filled_by(20, _ => any_item(edit rng, 0, 3000))
  bands = List.filled_by(rng.below(400), _ => {
    from = rng.below(1000) * 3us
    Band { top: rng.below(12), height: rng.between(1, 8), from, until: from + rng.below(9) * 1us }
  })

  split = rng.below(bands.size + 1)
  var schedule = plan(screen, items, bands[..split]), model = Model.new(screen, bands[..split])
  model.add(items, 0s)
  expect placements(schedule) == model.placements

  now = rng.below(1000) * 1us
  schedule.add_bands(bands[split..], now)
  model.add_bands(bands[split..], now)
  expect placements(schedule) == model.placements
}
