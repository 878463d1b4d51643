// How long a stationary item can be kept where it is.
part of board

// Keeps a stationary item that's showing at `now` until a later time, or for as long as that's
// safe. A cut is never put off. Whatever hasn't entered has to have been withdrawn.
pub fn Board.hold(edit self, id: Size, until: Time, now: Time) {
  require id < @items.size
  proved require @has_only_entered(now)
  claim @screen == old @screen and @closures.bands == old @closures.bands and @items == old @items
  claim @is_taken_down == old @is_taken_down
  claim every other, place in old @slots {
    if other == id and (old self).can_hold(id, until, now) {
      @slots[id] is some(held) and (old self).is_longest_hold(id, held, until, now)
    } else {
      @slots[other] == place
    }
  }

  slot = @slots[id] else return
  if @items[id].motion == :glide or slot.is_cut or not (now < slot.leaves < until) { return }
  @retime(id, Slot { ..slot, leaves: @safe_until(id, slot, until) }, now)
}

// Returns the latest time, up to `until`, at which a stationary item can leave its slot without
// having met a band or a gliding item.
fn Board.safe_until(self, id: Size, slot: Slot, until: Time) -> Duration {
  require id < @items.size
  proved require @slots[id] == slot and @items[id].motion != :glide and slot.leaves <= until
  proved require @has_only_entered(slot.leaves)
  spec held = Slot { ..slot, leaves: result }
  claim slot.leaves <= result <= until
  claim not meets_band(@screen, @closures.bands, visit(@items[id], held), slot.lane)
  claim every other in 0..@items.size { not @runs_into(id, held, other) }
  claim result == until or @is_obstructed(id, Slot { ..slot, leaves: result + 1us }, slot.leaves)

  item = @items[id]
  var leaves: Duration = until
  for lane in slot.lane..slot.lane + @screen.lanes_for(item) {
    invariant every done in slot.lane..lane {
      every band in @closures.bands {
        if touches(@screen, band, done) and covers(@screen, band, item, slot.lane) {
          min(leaves, band.until) <= max(slot.leaves, band.from)
        }
      }
    }

    invariant every done in slot.lane..lane { not @is_reached(item, done, slot.leaves, leaves) }

    leaves = @unreached_until(item, lane, slot.leaves, leaves)
    proof runs_into_what_reaches(self, id, slot, leaves + 1us)
    leaves = @closures.clear_until(item, slot.lane, lane, slot.leaves, leaves)
  }

  proof runs_into_what_reaches(self, id, slot, leaves)
  prove every band in @closures.bands {
    if covers(@screen, band, item, slot.lane) {
      min(leaves, band.until) <= max(slot.leaves, band.from)
    }
  } by {
    touches_a_lane(@screen, band, item, slot.lane)
  }

  prove every other in 0..@items.size { not @runs_into(id, Slot { ..slot, leaves }, other) } by {
    if @slots[other] is some(theirs) and theirs.lane < slot.lane + @screen.lanes_for(item) {
      prove not @is_reached(item, max(slot.lane, theirs.lane), slot.leaves, leaves)
    }
  }

  leaves
}

// Whether `other` glides, and gets to where a stationary item stands from `from` until just before
// `until`.
spec fn Board.reaches(self, other: Int, item: Item, from: Duration, until: Duration) -> Bool {
  0 <= other < @items.size
    and @items[other].motion == :glide
    and @slots[other] is some(slot)
    and from
      <= slot.enters + motion.time_to_reach(@screen, @items[other], item)
      < min(slot.leaves, until)
}

// Whether any item that takes up this lane does.
spec fn Board.is_reached(self, item: Item, lane: Int, from: Duration, until: Duration) -> Bool {
  any other, place in @slots {
    place is some(slot)
      and takes_lane(@screen, @items[other], slot, lane)
      and @reaches(other, item, from, until)
  }
}

// Returns the first time from `from` on at which a gliding item in this lane gets to where a
// stationary one stands, or `until` if that's sooner.
fn Board.unreached_until(
  self,
  item: Item,
  lane: Size,
  from: Duration,
  until: Duration,
) -> Duration {
  require lane < @screen.lanes_with_strip(), from <= until <= longest_time
  claim from <= result <= until and not @is_reached(item, lane, from, result)
  claim result == until or @is_reached(item, lane, from, result + 1us)

  traffic = @traffic[lane]
  var first = until
  for at in traffic.first_unfinished(from)..traffic.spans.size {
    invariant every i in 0..at { not @reaches(traffic.spans[i].id, item, from, first) }

    span = traffic.spans[at]
    other = @items[span.id]
    if other.motion != :glide { continue }

    // It may have gone past already, or be cut before it gets there.
    reaches = span.from + motion.time_to_reach(@screen, other, item)
    if from <= reaches < span.until { first = min(first, reaches) }
  }

  first
}
