// How long a stationary item can be kept where it is, and which items are cut for that.
part of board

// A gliding item that would get to where a stationary one stands, if that stayed longer.
data Follower { id: Size, reaches: Duration }

// Keeps stationary items that are showing at `now` until a later time, or for as long as that's
// safe. An urgent one cuts the lesser items that would run into it. A cut is never put off.
// Whatever hasn't entered has to have been withdrawn.
pub fn Board.hold(edit self, ids: [Size], until: Time, now: Time) {
  proved require every id in ids { id < @items.size }
  proved require @has_only_entered(now)
  claim @screen == old @screen and @closures.bands == old @closures.bands and @items == old @items
  claim @is_taken_down == old @is_taken_down
  claim every id, place in old @slots {
    if ids.has(id) and (old self).can_hold(id, until, now) {
      @slots[id] is some(held) and (old self).is_longest_hold(id, held, until, now)
    } else {
      @slots[id] == place or @is_cut_for_hold(old self, id, ids, until, now)
    }
  }

  // One hold's cuts mustn't lengthen another, so they're all judged before any is made.
  holds = ids.map(id => @longest_hold(id, until, now))
  for at, id in ids {
    invariant @has_only_entered(now)
    invariant every other, place in old @slots {
      if ids[..at].has(other) and (old self).can_hold(other, until, now) {
        @slots[other] == (old self).longest_hold(other, until, now)
      } else {
        @slots[other] == place
          or (@items[other].motion == :glide and @is_cut_for_hold(old self, other, ids, until, now))
      }
    }

    held = holds[at] else continue
    prove every other in 0..@items.size {
      every time: Duration {
        if time < held.leaves and @is_reached_at(id, other, time) {
          (old self).hold_cuts(id, other, time, until, now)
        }
      }
    } by {
      was_to_be_reached(self, old self, id, held, other, time, until, now)
    }

    @prolong(id, held, now)
  }
}

// Returns the slot that a hold would give an item, or none if the item can't be held.
fn Board.longest_hold(self, id: Size, until: Time, now: Time) -> Slot? {
  proved require id < @items.size and @has_only_entered(now)
  claim (result is not none) == @can_hold(id, until, now)
  claim if result is some(held) { @is_longest_hold(id, held, until, now) }

  item = @items[id]
  slot = try @slots[id]
  if item.motion == :glide or slot.is_cut or not (now < slot.leaves < until) { return none }

  var leaves = @uncovered_until(item, slot, until)
  spec clear = leaves
  followers = @followers(item, slot)
  for at, follower in followers {
    invariant slot.leaves <= leaves <= clear
    invariant every done in followers[..at] {
      may_cut(@screen, item, @items[done.id]) or leaves <= done.reaches
    }

    invariant leaves == clear or any done in followers {
      not may_cut(@screen, item, @items[done.id]) and leaves == done.reaches
    }

    if @screen.lets_cut(item, @items[follower.id]) { continue }
    leaves = min(leaves, follower.reaches)
  }

  proof runs_into_followers(self, id, slot, leaves)
  proof runs_into_followers(self, id, slot, leaves + 1us)
  Slot { ..slot, leaves }
}

// Returns the latest time, up to `until`, at which an item can leave its slot without having met a
// band.
fn Board.uncovered_until(self, item: Item, slot: Slot, until: Time) -> Duration {
  proved require is_allowed(@screen, @closures.bands, item, slot) and slot.leaves <= until
  spec held = visit(item, Slot { ..slot, leaves: result })
  claim slot.leaves <= result <= until and not meets_band(@screen, @closures.bands, held, slot.lane)
  claim result == until
    or meets_band(@screen, @closures.bands, Visit { ..held, leaves: held.leaves + 1 }, slot.lane)

  var leaves: Duration = until
  for lane in slot.lane..slot.lane + @screen.lanes_for(item) {
    leaves = @closures.clear_until(item, slot.lane, lane, slot.leaves, leaves)
  }

  prove every band in @closures.bands {
    if covers(@screen, band, item, slot.lane) {
      min(leaves, band.until) <= max(slot.leaves, band.from)
    }
  } by {
    touches_a_lane(@screen, band, item, slot.lane)
  }

  leaves
}

// Gives a stationary item a longer slot, and cuts each item that would run into it as that gets
// there.
fn Board.prolong(edit self, id: Size, held: Slot, now: Time) {
  proved require id < @items.size and @has_only_entered(now) and @items[id].motion != :glide
  proved require @slots[id] is some(was)
    and held == Slot { ..was, leaves: held.leaves }
    and now < was.leaves <= held.leaves
  proved require is_allowed(@screen, @closures.bands, @items[id], held)
  claim @screen == old @screen and @closures.bands == old @closures.bands and @items == old @items
  claim @is_taken_down == old @is_taken_down and @slots[id] == held
  claim every other, place in old @slots {
    if (old self).runs_into(id, held, other) {
      @items[other].motion == :glide
        and @slots[other] is some(cut)
        and @slots[other] == cut_at(place, cut.leaves)
        and cut.leaves < held.leaves
        and (old self).is_reached_at(id, other, cut.leaves)
    } else {
      other == id or @slots[other] == place
    }
  }

  slot = @slots[id] else never
  followers = @followers(@items[id], slot)
  proof runs_into_followers(self, id, slot, held.leaves)
  prove every follower in followers { @is_reached_at(id, follower.id, follower.reaches) } by {
    runs_into_followers(self, id, slot, follower.reaches)
    runs_into_followers(self, id, slot, follower.reaches + 1us)
  }

  for at, follower in followers {
    invariant every other, place in old @slots {
      @slots[other] == place or any done in followers {
        done.id == other
          and done.reaches < held.leaves
          and @slots[other] == cut_at(place, done.reaches)
      }
    }

    invariant every done in followers[..at] {
      if done.reaches < held.leaves {
        @slots[done.id] == cut_at((old @slots)[done.id], done.reaches)
      }
    }

    if follower.reaches < held.leaves { @cut(follower.id, follower.reaches) }
  }

  prove every other in 0..@items.size { not @runs_into(id, held, other) } by {
    runs_into_followers(self, id, slot, held.leaves)
    prove not (@reach_time(other, @items[id], slot) is some(time) and time < held.leaves)
  }

  @retime(id, held, now)
}

// Lists the followers of a stationary item in its slot. A tall one may be listed more than once.
fn Board.followers(self, item: Item, slot: Slot) -> List<Follower> {
  require slot.lane + @screen.lanes_for(item) <= @screen.lanes_with_strip()
  claim every follower in result { @reach_time(follower.id, item, slot) == follower.reaches }
  claim every id in 0..@items.size {
    if @reach_time(id, item, slot) is not none {
      any follower in result { follower.id == id }
    }
  }

  var followers = List<Follower>()
  for lane in slot.lane..slot.lane + @screen.lanes_for(item) {
    invariant every id, place in @slots {
      if @reach_time(id, item, slot) is not none
          and place is some(theirs)
          and max(slot.lane, theirs.lane) < lane {
        any follower in followers { follower.id == id }
      }
    }

    traffic = @traffic[lane]
    for at in traffic.first_unfinished(slot.leaves)..traffic.spans.size {
      invariant every follower in followers {
        @reach_time(follower.id, item, slot) == follower.reaches
      }

      invariant every i in 0..at {
        if @reach_time(traffic.spans[i].id, item, slot) is not none {
          any follower in followers { follower.id == traffic.spans[i].id }
        }
      }

      span = traffic.spans[at]
      other = @items[span.id]
      if other.motion != :glide { continue }

      // It may have gone past already, or be cut before it gets there.
      reaches = span.from + motion.time_to_reach(@screen, other, item)
      if slot.leaves <= reaches < span.until { followers.push(Follower { id: span.id, reaches }) }
    }
  }

  followers
}
