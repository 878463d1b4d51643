// Compares the package with the model, in worlds so small that every microsecond can be tried and
// most roundings matter.
import captions { Band, Item, Motion, Placement, Position, Schedule, Screen, Time, plan }
import random
import ./helpers { placements }
import ./model { Model }
import ./player
import ./reference { Reference }

// Everything in a world happens between these microseconds.
const first_moment = -21
const last_moment = 220

fn between(edit rng: random.Rng, low: Int, high: Int) -> Int { low + rng.below(high - low + 1) }

fn any_screen(edit rng: random.Rng) -> Screen {
  Screen {
    width: between(edit rng, 1, 40),
    height: between(edit rng, 2, 14),
    lane_height: between(edit rng, 2, 4),
    gap: if rng.below(10) == 0 { rng.below(50) } else { rng.below(3) },
  }
}

fn any_band(edit rng: random.Rng) -> Band {
  always = Band { top: rng.below(16), height: between(edit rng, 1, 4) }
  if rng.below(6) == 0 { return always }
  from = between(edit rng, -20, 80) * 1us
  Band { ..always, from, until: from + rng.below(if rng.below(4) == 0 { 60 } else { 6 }) * 1us }
}

fn any_item(edit rng: random.Rng, earliest: Int, latest: Int) -> Item {
  Item {
    arrival: between(edit rng, earliest, latest) * 1us,
    width: between(edit rng, 1, if rng.below(5) == 0 { 60 } else { 10 }),
    height: between(edit rng, 1, if rng.below(4) == 0 { 9 } else { 2 }),
    priority: between(edit rng, -1, 1),
    motion: if rng.below(3) == 0 { Motion.all[rng.below(3)] } else { :glide },
    duration: between(edit rng, 1, if rng.below(8) == 0 { 90 } else { 25 }) * 1us,
    max_delay: rng.below(if rng.below(4) == 0 { 60 } else { 8 }) * 1us,
  }
}

data World { screen: Screen, bands: List<Band>, items: List<Item> }

fn any_world(edit rng: random.Rng) -> World {
  World {
    screen: any_screen(edit rng),
    bands: List.filled_by(rng.below(6), _ => any_band(edit rng)),
    items: List.filled_by(rng.below(40), _ => any_item(edit rng, -20, 60)),
  }
}

test "a plan agrees with the model" (seed: Int) {
  var rng = random.new(seed)
  World { screen, bands, items } = any_world(edit rng)
  var model = Model.new(screen, bands)
  model.add(items, first_moment * 1us)
  expect placements(plan(screen, items, bands)) == model.placements
}

test "brief items that wait for many times their duration agree with the model" (seed: Int) {
  var rng = random.new(seed)
  World { screen, bands, items } = any_world(edit rng)
  mixed = items.map(item => if item.priority > 0 {
    item
  } else {
    Item { ..item, duration: between(edit rng, 1, 3) * 1us, max_delay: rng.below(200) * 1us }
  })

  var model = Model.new(screen, bands)
  model.add(mixed, first_moment * 1us)
  expect placements(plan(screen, mixed, bands)) == model.placements
}

test "seeking in any order gives the frames that playing through does" (seed: Int) {
  var rng = random.new(seed)
  World { screen, bands, items } = any_world(edit rng)
  schedule = plan(screen, items, bands)
  frames = player.play(screen, items, placements(schedule), first_moment, last_moment)

  var moments = List.filled_by(frames.size, at => at)
  rng.shuffle(edit moments)
  for at in moments {
    seen = schedule.positions_at((first_moment + at) * 1us)
    expect seen.sorted_by(position => position.id) == frames[at]
  }
}

test "no pixel is ever drawn twice, in a band, or above or below the screen" (seed: Int) {
  var rng = random.new(seed)
  World { screen, bands, items } = any_world(edit rng)
  schedule = plan(screen, items, bands)
  for moment in first_moment..last_moment {
    time = moment * 1us
    var drawn = Set<(Int, Int)>()
    for position in schedule.positions_at(time) {
      item = items[position.id]
      for y in position.y..position.y + item.height {
        expect 0 <= y < screen.height
        expect not bands.any(
          band => band.from <= time < band.until and 0 <= y - band.top < band.height
        )
        for x in position.x..position.x + item.width + screen.gap {
          expect not drawn.has((x, y))
          drawn.add((x, y))
        }
      }
    }
  }
}

test "a live schedule agrees with the model, and can be replayed as it was seen" (seed: Int) {
  var rng = random.new(seed)
  World { screen, bands, .. } = any_world(edit rng)
  var schedule = plan(screen, [], bands), model = Model.new(screen, bands)
  var seen = List<List<Position>>()
  for moment in 0..50 {
    now = moment * 1us
    if rng.below(3) == 0 {
      items = List.filled_by(rng.below(5), _ => any_item(edit rng, moment - 4, moment + 8))
      schedule.add(items, now)
      model.add(items, now)
      expect placements(schedule) == model.placements
    }

    seen.push(schedule.positions_at(now))
  }

  for moment, frame in seen { expect schedule.positions_at(moment * 1us) == frame }
}

test "adding no items changes no placement" (seed: Int) {
  var rng = random.new(seed)
  World { screen, bands, items } = any_world(edit rng)
  var schedule = plan(screen, items, bands)
  before = placements(schedule)
  schedule.add([], between(edit rng, -20, 80) * 1us)
  expect placements(schedule) == before
}

test "the reference that judges real sizes agrees with the model" (seed: Int) {
  var rng = random.new(seed)
  World { screen, bands, items } = any_world(edit rng)
  var reference = Reference.new(screen, bands), model = Model.new(screen, bands)
  var now = first_moment * 1us
  for batch in items.chunks(15) {
    reference.add(batch, now)
    model.add(batch, now)
    expect reference.placements == model.placements
    now += rng.below(30) * 1us
  }
}

// From all of its items to none of them may be urgent.
fn any_urgent_world(edit rng: random.Rng) -> World {
  var world = any_world(edit rng)
  if rng.below(5) > 0 { world.screen.urgent_priority = between(edit rng, -1, 2) }
  world
}

test "urgency changes nothing in a first plan" (seed: Int) {
  var rng = random.new(seed)
  World { screen, bands, items } = any_urgent_world(edit rng)
  expect placements(plan(screen, items, bands))
    == placements(plan(Screen { ..screen, urgent_priority: none }, items, bands))
}

type Call = add(List<Item>) | take_down(List<Size>) | add_bands(List<Band>) | hold(List<Size>, Time)

// Most ids are of recent items, since those are the likeliest to be waiting or on screen.
fn any_id(edit rng: random.Rng, size: Size) -> Size {
  size - 1 - rng.below(if rng.below(3) == 0 { size } else { min(size, 6) })
}

// It may be over, be up already, or be yet to come.
fn any_live_band(edit rng: random.Rng, moment: Int) -> Band {
  band = any_band(edit rng)
  if rng.below(4) == 0 { return band }
  from = between(edit rng, moment - 4, moment + 12) * 1us
  Band { ..band, from, until: from + rng.below(5) * 1us }
}

fn any_call(edit rng: random.Rng, moment: Int, size: Size) -> Call {
  match rng.below(6) {
    0 if size > 0 => :take_down(List.filled_by(rng.below(4), _ => any_id(edit rng, size)))
    1 => :add_bands(List.filled_by(rng.below(3), _ => any_live_band(edit rng, moment)))
    else => :add(List.filled_by(rng.below(5), _ => any_item(edit rng, moment - 4, moment + 8)))
  }
}

// A hold is for any items, or for most of those that were just on screen. Extra notices give it
// more to hold.
fn any_call_or_hold(edit rng: random.Rng, moment: Int, schedule: Schedule) -> Call {
  size = schedule.size()
  until = between(edit rng, moment - 3, moment + 40) * 1us
  shown = schedule.positions_at((moment - 1) * 1us).map(position => position.id)
  match rng.below(10) {
    0 if size > 0 => :hold(List.filled_by(rng.below(4), _ => any_id(edit rng, size)), until)
    1..=3 => :hold(shown.filter(_ => rng.below(4) > 0), until)
    4 => :add([Item { ..any_item(edit rng, moment, moment + 3), motion: :top }])
    else => any_call(edit rng, moment, size)
  }
}

fn make(edit schedule: Schedule, call: Call, now: Time) {
  match call {
    :add(items) => schedule.add(items, now)
    :take_down(ids) => schedule.take_down(ids, now)
    :add_bands(bands) => schedule.add_bands(bands, now)
    :hold(ids, until) => schedule.hold(ids, until, now)
  }
}

fn Model.make(edit self, call: Call, now: Time) {
  match call {
    :add(items) => @add(items, now)
    :take_down(ids) => @take_down(ids, now)
    :add_bands(bands) => @add_bands(bands, now)
    :hold(ids, until) => @hold(ids, until, now)
  }
}

fn Reference.make(edit self, call: Call, now: Time) {
  match call {
    :add(items) => @add(items, now)
    :take_down(ids) => @take_down(ids, now)
    :add_bands(bands) => @add_bands(bands, now)
    :hold(ids, until) => @hold(ids, until, now)
  }
}

test "cuts and holds agree with the model, and can be replayed as they were seen" (seed: Int) {
  has_holds = each(false, true)
  var rng = random.new(seed)
  World { screen, bands, .. } = any_urgent_world(edit rng)
  var schedule = plan(screen, [], bands), model = Model.new(screen, bands)
  var reference = Reference.new(screen, bands)
  var items = List<Item>(), seen = List<List<Position>>()
  for moment in 0..50 {
    now = moment * 1us
    while rng.below(if has_holds { 2 } else { 3 }) == 0 {
      call = if has_holds {
        any_call_or_hold(edit rng, moment, schedule)
      } else {
        any_call(edit rng, moment, items.size)
      }

      if call is :add(added) { items.extend(added) }
      make(edit schedule, call, now)
      model.make(call, now)
      reference.make(call, now)
      expect reference.placements == model.placements
      expect placements(schedule) == model.placements
    }

    seen.push(schedule.positions_at(now))
  }

  for moment, frame in seen { expect schedule.positions_at(moment * 1us) == frame }
  for moment, frame in player.play(screen, items, model.placements, 0, last_moment) {
    expect schedule.positions_at(moment * 1us).sorted_by(position => position.id) == frame
  }
}

// A schedule that has been played up to `now`, with calls of every kind.
data Playing { screen: Screen, items: List<Item> = [], schedule: Schedule, now: Time = 0s }

// Returns it as it was after each call.
fn any_history(edit rng: random.Rng) -> List<Playing> {
  World { screen, bands, .. } = any_urgent_world(edit rng)
  var playing = Playing { screen, schedule: plan(screen, [], bands) }
  List.filled_by(50, _ => {
    playing.now += rng.below(3) * 1us
    call = any_call_or_hold(edit rng, playing.now.micros(), playing.schedule)
    if call is :add(added) { playing.items.extend(added) }
    make(edit playing.schedule, call, playing.now)
    playing
  })
}

test "an urgent notice is held for as long as if no lesser item were there" (seed: Int) {
  var rng = random.new(seed)
  for Playing { screen, items, schedule, now } in any_history(edit rng) {
    urgent = screen.urgent_priority else return
    ids = List.filled_by(items.size, id => Size(id))
    to_come = ids.filter(id => (schedule.placement(id)?.enters else now) >= now)
    for Position { id, .. } in schedule.positions_at(now) {
      if items[id].motion == :glide or items[id].priority < urgent { continue }
      var crowded = copy schedule, alone = copy schedule
      crowded.take_down(to_come, now)
      alone.take_down(
        to_come + ids.filter(other => items[other].priority < items[id].priority),
        now,
      )
      crowded.hold([id], until: now + 40us, now: now)
      alone.hold([id], until: now + 40us, now: now)
      expect crowded.placement(id) == alone.placement(id)
    }
  }
}

test "the order of a hold's ids doesn't matter, and nor do repeats" (seed: Int) {
  var rng = random.new(seed)
  for Playing { schedule, now, .. } in any_history(edit rng) {
    ids = schedule.positions_at(now).map(position => position.id)
    var mixed = ids + ids
    rng.shuffle(edit mixed)
    var one = copy schedule, other = copy schedule
    one.hold(ids, until: now + 40us, now: now)
    other.hold(mixed, until: now + 40us, now: now)
    expect placements(one) == placements(other)
  }
}

test "a call with nothing new changes no placement, at the same time or later" (seed: Int) {
  var rng = random.new(seed)
  for Playing { schedule, now, .. } in any_history(edit rng) {
    before = placements(schedule)
    ids = List.filled_by(before.size, id => Size(id))
    idle: Call = match rng.below(4) {
      0 => :add([any_item(edit rng, 1000, 1000)])  // This comes after all the others have left.
      1 => :take_down(ids.filter(id => before[id] is some(placement) and placement.leaves <= now))
      2 => :add_bands([Band { top: 0, height: 20, from: now - 5us, until: now }])
      else => :hold(ids, now)
    }

    var again = copy schedule
    make(edit again, idle, now + rng.below(2) * rng.below(20) * 1us)
    expect placements(again)[..before.size] == before
  }
}

test "a notice is never cut for an urgent item that's still further off than the gap" (seed: Int) {
  var rng = random.new(seed)
  for Playing { screen, items, schedule, now } in any_history(edit rng) {
    added = [Item { ..any_item(edit rng, now.micros(), now.micros() + 4), priority: 2 }]
    all_items = items + added
    var later = copy schedule
    later.add(added, now)
    for notice in schedule.positions_at(now - 1us) {
      item = items[notice.id]
      leaves = later.placement(notice.id)?.leaves else panic("it has entered")
      if item.motion == :glide or schedule.placement(notice.id)?.leaves == leaves { continue }

      // In the next microsecond, a more important item comes within the gap or goes right past.
      expect later.positions_at(leaves).any(other => {
        next = later.position(other.id, leaves + 1us)
        all_items[other.id].priority > item.priority
          and -all_items[other.id].height < other.y - notice.y < item.height
          and not (next is some(position) and position.x >= notice.x + item.width + screen.gap)
      })
    }
  }
}

test "many bands in any order agree with the model, in a plan or given live" (seed: Int) {
  var rng = random.new(seed)
  screen = any_screen(edit rng)
  items = List.filled_by(20, _ => any_item(edit rng, 0, 3000))
  bands = List.filled_by(rng.below(400), _ => {
    from = rng.below(1000) * 3us
    Band {
      top: rng.below(12),
      height: between(edit rng, 1, 8),
      from,
      until: from + rng.below(9) * 1us,
    }
  })

  split = rng.below(bands.size + 1)
  var schedule = plan(screen, items, bands[..split]), model = Model.new(screen, bands[..split])
  model.add(items, 0s)
  expect placements(schedule) == model.placements

  now = rng.below(1000) * 1us
  schedule.add_bands(bands[split..], now)
  model.add_bands(bands[split..], now)
  expect placements(schedule) == model.placements
}
