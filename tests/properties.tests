// Tries rules that need no model to judge them, in small worlds.
import captions { Band, Item, Position, Screen, plan }
import random
import ./helpers { placements }
import ./worlds {
  Call, Playing, World, any_history, any_item, any_urgent_world, any_world, first_moment,
  last_moment, make,
}

test "no pixel is ever drawn twice, in a band, or above or below the screen" (seed: Int) {
  var rng = random.new(seed)
  World { screen, bands, items } = any_world(edit rng)
  schedule = plan(screen, items, bands)
  for moment in first_moment..last_moment {
    time = moment * 1us
    var drawn = Set<(Int, Int)>()
    for position in schedule.positions_at(time) {
      item = items[position.id]
      for y in position.y..position.y + item.height {
        expect 0 <= y < screen.height
        expect not bands.any(
          band => band.from <= time < band.until and 0 <= y - band.top < band.height
        )
        for x in position.x..position.x + item.width + screen.gap {
          expect not drawn.has((x, y))
          drawn.add((x, y))
        }
      }
    }
  }
}

test "adding no items changes no placement" (seed: Int) {
  var rng = random.new(seed)
  World { screen, bands, items } = any_world(edit rng)
  var schedule = plan(screen, items, bands)
  before = placements(schedule)
  schedule.add([], rng.between(-20, 80) * 1us)
  expect placements(schedule) == before
}

test "urgency changes nothing in a first plan" (seed: Int) {
  var rng = random.new(seed)
  World { screen, bands, items } = any_urgent_world(edit rng)
  expect placements(plan(screen, items, bands))
    == placements(plan(Screen { ..screen, urgent_priority: none }, items, bands))
}

test "an urgent notice is held for as long as if no lesser item were there" (seed: Int) {
  var rng = random.new(seed)
  for Playing { screen, items, schedule, now } in any_history(edit rng) {
    urgent = screen.urgent_priority else return
    ids = List.filled_by(items.size, id => Size(id))
    to_come = ids.filter(id => (schedule.placement(id)?.enters else now) >= now)
    for Position { id, .. } in schedule.positions_at(now) {
      if items[id].motion == :glide or items[id].priority < urgent { continue }
      var crowded = copy schedule, alone = copy schedule
      crowded.take_down(to_come, now)
      alone.take_down(
        to_come + ids.filter(other => items[other].priority < items[id].priority),
        now,
      )
      crowded.hold([id], until: now + 40us, now: now)
      alone.hold([id], until: now + 40us, now: now)
      expect crowded.placement(id) == alone.placement(id)
    }
  }
}

test "the order of a hold's ids doesn't matter, and nor do repeats" (seed: Int) {
  var rng = random.new(seed)
  for Playing { schedule, now, .. } in any_history(edit rng) {
    ids = schedule.positions_at(now).map(position => position.id)
    var mixed = ids + ids
    rng.shuffle(edit mixed)
    var one = copy schedule, other = copy schedule
    one.hold(ids, until: now + 40us, now: now)
    other.hold(mixed, until: now + 40us, now: now)
    expect placements(one) == placements(other)
  }
}

test "a call with nothing new changes no placement, at the same time or later" (seed: Int) {
  var rng = random.new(seed)
  for Playing { schedule, now, .. } in any_history(edit rng) {
    before = placements(schedule)
    ids = List.filled_by(before.size, id => Size(id))
    idle: Call = match rng.below(4) {
      0 => :add([any_item(edit rng, 1000, 1000)])  // This comes after all the others have left.
      1 => :take_down(ids.filter(id => before[id] is some(placement) and placement.leaves <= now))
      2 => :add_bands([Band { top: 0, height: 20, from: now - 5us, until: now }])
      else => :hold(ids, now)
    }

    var again = copy schedule
    make(edit again, idle, now + rng.below(2) * rng.below(20) * 1us)
    expect placements(again)[..before.size] == before
  }
}

test "a notice is never cut for an urgent item that's still further off than the gap" (seed: Int) {
  var rng = random.new(seed)
  for Playing { screen, items, schedule, now } in any_history(edit rng) {
    added = [Item { ..any_item(edit rng, now.micros(), now.micros() + 4), priority: 2 }]
    all_items = items + added
    var later = copy schedule
    later.add(added, now)
    for notice in schedule.positions_at(now - 1us) {
      item = items[notice.id]
      leaves = later.placement(notice.id)?.leaves else panic("it has entered")
      if item.motion == :glide or schedule.placement(notice.id)?.leaves == leaves { continue }

      // In the next microsecond, a more important item comes within the gap or goes right past.
      expect later.positions_at(leaves).any(other => {
        next = later.position(other.id, leaves + 1us)
        all_items[other.id].priority > item.priority
          and -all_items[other.id].height < other.y - notice.y < item.height
          and not (next is some(position) and position.x >= notice.x + item.width + screen.gap)
      })
    }
  }
}
