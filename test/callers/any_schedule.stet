// What a caller can count on, for any schedule and any arguments. test/callers.sh proves this in a
// project of its own, which has to show that each id is below `size()`, and that no `never` is
// reached. None of it runs.

must only panic explicitly

import captions { Band, Item, Schedule, Screen, Time }

pub fn plan(screen: Screen, items: [Item], bands: [Band], now: Time) {
  var schedule = captions.plan(screen, items, bands)
  if schedule.size() != items.size { never }
  schedule.add([], now) catch _ { never }
}

// Each of these four says what size a call leaves, whether it fails or not, and that once it has
// succeeded, it can't fail at the same `now`.
pub fn add(edit schedule: Schedule, items: [Item], now: Time) {
  size = schedule.size()
  schedule.add(items, now) catch _ {
    if schedule.size() != size { never }
    return
  }

  if schedule.size() != size + items.size { never }
  schedule.add(items, now) catch _ { never }
}

pub fn take_down(edit schedule: Schedule, ids: [Size], now: Time) {
  require every id in ids { id < schedule.size() }

  size = schedule.size()
  schedule.take_down(ids, now) catch _ {
    if schedule.size() != size { never }
    return
  }

  if schedule.size() != size { never }
  schedule.take_down(ids, now) catch _ { never }
}

pub fn add_bands(edit schedule: Schedule, bands: [Band], now: Time) {
  size = schedule.size()
  schedule.add_bands(bands, now) catch _ {
    if schedule.size() != size { never }
    return
  }

  if schedule.size() != size { never }
  schedule.add_bands(bands, now) catch _ { never }
}

pub fn hold(edit schedule: Schedule, ids: [Size], until: Time, now: Time) {
  require every id in ids { id < schedule.size() }

  size = schedule.size()
  schedule.hold(ids, until, now) catch _ {
    if schedule.size() != size { never }
    return
  }

  if schedule.size() != size { never }
  schedule.hold(ids, until, now) catch _ { never }
}

// After an add, every call takes the id of any new or earlier item.
pub fn use_id_after_add(edit schedule: Schedule, items: [Item], id: Size, until: Time, now: Time) {
  require id < schedule.size() + items.size

  schedule.add(items, now)
  _ = schedule.placement(id)
  _ = schedule.position(id, now)
  schedule.hold([id], until, now)
  schedule.take_down([id], now)
}
