// Makes up worlds, and calls on them, that are so small that every microsecond can be tried and
// most roundings matter. comparisons.tests and properties.tests use them.
import captions { Band, Item, Motion, Schedule, Screen, Time, plan }
import random { Rng }

// Everything in a world happens between these microseconds.
pub const first_moment = -21
pub const last_moment = 220

pub fn any_screen(edit rng: Rng) -> Screen {
  Screen {
    width: rng.between(1, 40),
    height: rng.between(2, 14),
    lane_height: rng.between(2, 4),
    gap: if rng.below(10) == 0 { rng.below(50) } else { rng.below(3) },
  }
}

fn any_band(edit rng: Rng) -> Band {
  always = Band { top: rng.below(16), height: rng.between(1, 4) }
  if rng.below(6) == 0 { return always }
  from = rng.between(-20, 80) * 1us
  Band { ..always, from, until: from + rng.below(if rng.below(4) == 0 { 60 } else { 6 }) * 1us }
}

pub fn any_item(edit rng: Rng, earliest: Int, latest: Int) -> Item {
  Item {
    arrival: rng.between(earliest, latest) * 1us,
    width: rng.between(1, if rng.below(5) == 0 { 60 } else { 10 }),
    height: rng.between(1, if rng.below(4) == 0 { 9 } else { 2 }),
    priority: rng.between(-1, 1),
    motion: if rng.below(3) == 0 { Motion.all[rng.below(3)] } else { :glide },
    duration: rng.between(1, if rng.below(8) == 0 { 90 } else { 25 }) * 1us,
    max_delay: rng.below(if rng.below(4) == 0 { 60 } else { 8 }) * 1us,
  }
}

pub data World { screen: Screen, bands: List<Band>, items: List<Item> }

pub fn any_world(edit rng: Rng) -> World {
  World {
    screen: any_screen(edit rng),
    bands: List.filled_by(rng.below(6), _ => any_band(edit rng)),
    items: List.filled_by(rng.below(40), _ => any_item(edit rng, -20, 60)),
  }
}

// From all of its items to none of them may be urgent.
pub fn any_urgent_world(edit rng: Rng) -> World {
  var world = any_world(edit rng)
  if rng.below(5) > 0 { world.screen.urgent_priority = rng.between(-1, 2) }
  world
}

pub type Call =
  | add(List<Item>)
  | take_down(List<Size>)
  | add_bands(List<Band>)
  | hold(List<Size>, Time)

// Most ids are of recent items, since those are the likeliest to be waiting or on screen.
fn any_id(edit rng: Rng, size: Size) -> Size {
  size - 1 - rng.below(if rng.below(3) == 0 { size } else { min(size, 6) })
}

// It may be over, be up already, or be yet to come.
fn any_live_band(edit rng: Rng, moment: Int) -> Band {
  band = any_band(edit rng)
  if rng.below(4) == 0 { return band }
  from = rng.between(moment - 4, moment + 12) * 1us
  Band { ..band, from, until: from + rng.below(5) * 1us }
}

pub fn any_call(edit rng: Rng, moment: Int, size: Size) -> Call {
  match rng.below(6) {
    0 if size > 0 => :take_down(List.filled_by(rng.below(4), _ => any_id(edit rng, size)))
    1 => :add_bands(List.filled_by(rng.below(3), _ => any_live_band(edit rng, moment)))
    else => :add(List.filled_by(rng.below(5), _ => any_item(edit rng, moment - 4, moment + 8)))
  }
}

// A hold is for any items, or for most of those that were just on screen. Extra notices give it
// more to hold.
pub fn any_call_or_hold(edit rng: Rng, moment: Int, schedule: Schedule) -> Call {
  size = schedule.size()
  until = rng.between(moment - 3, moment + 40) * 1us
  shown = schedule.positions_at((moment - 1) * 1us).map(position => position.id)
  match rng.below(10) {
    0 if size > 0 => :hold(List.filled_by(rng.below(4), _ => any_id(edit rng, size)), until)
    1..=3 => :hold(shown.filter(_ => rng.below(4) > 0), until)
    4 => :add([Item { ..any_item(edit rng, moment, moment + 3), motion: :top }])
    else => any_call(edit rng, moment, size)
  }
}

pub fn make(edit schedule: Schedule, call: Call, now: Time) {
  match call {
    :add(items) => schedule.add(items, now)
    :take_down(ids) => schedule.take_down(ids, now)
    :add_bands(bands) => schedule.add_bands(bands, now)
    :hold(ids, until) => schedule.hold(ids, until, now)
  }
}

// A schedule that has been played up to `now`, with calls of every kind.
pub data Playing { screen: Screen, items: List<Item> = [], schedule: Schedule, now: Time = 0s }

// Returns it as it was after each call.
pub fn any_history(edit rng: Rng) -> List<Playing> {
  World { screen, bands, .. } = any_urgent_world(edit rng)
  var playing = Playing { screen, schedule: plan(screen, [], bands) }
  List.filled_by(50, _ => {
    playing.now += rng.below(3) * 1us
    call = any_call_or_hold(edit rng, playing.now.micros(), playing.schedule)
    if call is :add(added) { playing.items.extend(added) }
    make(edit playing.schedule, call, playing.now)
    playing
  })
}
