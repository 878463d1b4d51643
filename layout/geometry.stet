// The definitions that the package's claims are written in. They say where items are exactly,
// and know nothing of how the package works that out. Times here are in microseconds.
import ./input { Band, Item, Screen }

// One item's time on screen. It stays for its whole duration, unless it's cut short or held.
pub spec data Visit { item: Item, enters: Int, leaves: Int }

pub spec fn uncut(item: Item, enters: Int) -> Visit {
  Visit { item, enters, leaves: enters + item.duration.micros() }
}

// An item's exact left edge multiplied by its duration, which makes it a whole number.
pub spec fn scaled_left(screen: Screen, item: Item, elapsed: Int) -> Int {
  if item.motion == :glide {
    screen.width * item.duration.micros() - (screen.width + item.width) * elapsed
  } else {
    (screen.width - item.width).floor_div(2) * item.duration.micros()
  }
}

// Whether an item's exact left edge rounds down to x.
pub spec fn rounds_to(screen: Screen, item: Item, elapsed: Int, x: Int) -> Bool {
  opaque

  x * item.duration.micros()
    <= scaled_left(screen, item, elapsed)
    < (x + 1) * item.duration.micros()
}

// Whether all of `a` is at least the screen's gap to the left of `b`.
pub spec fn is_ahead(screen: Screen, a: Item, a_elapsed: Int, b: Item, b_elapsed: Int) -> Bool {
  a_end = scaled_left(screen, a, a_elapsed) + (a.width + screen.gap) * a.duration.micros()
  a_end * b.duration.micros() <= scaled_left(screen, b, b_elapsed) * a.duration.micros()
}

// Whether that's so for all the time that they share, up to and including the moment when one
// leaves.
pub spec fn stays_ahead(screen: Screen, a: Visit, b: Visit) -> Bool {
  every time in max(a.enters, b.enters)..=min(a.leaves, b.leaves) {
    is_ahead(screen, a.item, time - a.enters, b.item, time - b.enters)
  }
}

pub spec fn share_time(a: Visit, b: Visit) -> Bool { a.enters < b.leaves and b.enters < a.leaves }

// Whether two items in one lane would come closer than the gap, or pass through each other.
pub spec fn collide(screen: Screen, a: Visit, b: Visit) -> Bool {
  opaque

  share_time(a, b) and not stays_ahead(screen, a, b) and not stays_ahead(screen, b, a)
}

// Whether there's such a lane, and an item at the top of it doesn't stick out below the screen.
pub spec fn fits(screen: Screen, item: Item, lane: Int) -> Bool {
  0 <= lane < screen.lane_count() and lane * screen.lane_height + item.height <= screen.height
}

// Whether a band covers any of an item that's at the top of a lane.
pub spec fn covers(screen: Screen, band: Band, item: Item, lane: Int) -> Bool {
  top = lane * screen.lane_height
  band.top < top + item.height and top < band.top + band.height
}

// Whether a band is up at any moment that an item is on screen.
pub spec fn is_up_during(band: Band, visit: Visit) -> Bool {
  max(visit.enters, band.from.micros()) < min(visit.leaves, band.until.micros())
}

// Whether an item in this lane would ever be in a band.
pub spec fn meets_band(screen: Screen, bands: [Band], visit: Visit, lane: Int) -> Bool {
  any band in bands {
    covers(screen, band, visit.item, lane) and is_up_during(band, visit)
  }
}

pub spec fn touches(screen: Screen, band: Band, lane: Int) -> Bool {
  band.top < (lane + 1) * screen.lane_height and lane * screen.lane_height < band.top + band.height
}

// Cutting an item short never makes it collide with another.
proof fn cutting_is_safe(screen: Screen, whole: Visit, cut: Visit, other: Visit) {
  about collide(screen, whole, other), collide(screen, cut, other)

  require cut.item == whole.item, cut.enters == whole.enters, cut.leaves <= whole.leaves

  claim if collide(screen, cut, other) { collide(screen, whole, other) }
}

proof fn collisions_are_mutual(screen: Screen, a: Visit, b: Visit) {
  about collide(screen, a, b)
  claim collide(screen, a, b) == collide(screen, b, a)
}
