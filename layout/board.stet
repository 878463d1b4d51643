// Records which item is in which lane at what time. This file keeps the slots, and is the only one
// that writes them.
import ./closures { Closures, counted_from }
import ./geometry {
  Visit, collide, covers, fits, is_up_during, meets_band, rounds_to, touches, uncut,
}
import ./input { Band, Item, Screen, Time, longest_time }
import ./motion
import ./timeline { Span, Timeline }

part search, urgent, holds, decided, frames

// The definitions that the claims are written in, and the lemmas. None of these runs.
part rules/slots, rules/waiting, rules/urgent, rules/cuts, rules/holds, rules/frames
part proofs/board, proofs/replanning

// An item's place. A tall item also takes up the lanes below `lane`. It leaves when its duration
// is over, unless it has been cut short or held.
pub data Slot {
  lane: Size,
  enters: Duration,
  leaves: Duration,
  is_cut: Bool = false,  // The times can't tell this, since it may have been held first.
}

pub type LanesById = Map<Size, Size>

pub type Board {
  pub readonly screen: Screen,
  pub readonly closures: Closures,
  pub readonly items: List<Item>,
  pub readonly slots: List<Slot?>,  // There's one for each item.
  pub readonly is_taken_down: List<Bool>,  // And one of these.
  traffic: List<Timeline>,  // For each lane, when each item is in it. A span's id is the item's.
}
  claim @slots.size == @items.size and @traffic.size == @screen.lanes_with_strip()
  claim @is_taken_down.size == @items.size and @closures.screen == @screen

  // Each item is in time, on the screen and clear of the bands.
  claim every id, place in @slots {
    if place is some(slot) { is_allowed(@screen, @closures.bands, @items[id], slot) }
  }

  // No two items collide.
  claim every a in 0..@slots.size {
    every b in 0..@slots.size {
      if a != b and @slots[a] is some(of_a) and @slots[b] is some(of_b) {
        not is_in_the_way(@screen, @items[a], of_a, visit(@items[b], of_b), of_b.lane)
      }
    }
  }

  // The traffic says the same as the slots.
  claim every lane, traffic in @traffic { lists_traffic(traffic, @screen, @items, @slots, lane) }
  claim every traffic in @traffic { has_ties_in_turn(traffic, @items) }

fn span_of(id: Size, slot: Slot) -> Span { Span { from: slot.enters, until: slot.leaves, id } }

pub fn Board.new(screen: Screen, bands: [Band]) -> Board {
  claim result.screen == screen and result.closures.bands == bands and result.items.is_empty()

  traffic = List.filled(screen.lanes_with_strip(), Timeline.new())
  Board {
    screen,
    closures: Closures.new(screen, bands),
    items: [],
    slots: [],
    is_taken_down: [],
    traffic,
  }
}

// Adds an item without placing it, and returns its id.
pub fn Board.add(edit self, item: Item) -> Size {
  claim result == old @items.size
  claim @items == old @items + [item] and @slots == old @slots + [none]
  claim @is_taken_down == old @is_taken_down + [false]
  claim @screen == old @screen and @closures.bands == old @closures.bands

  @items.push(item)
  @slots.push(none)
  @is_taken_down.push(false)
  @items.size - 1
}

// Gives an item the earliest safe slot from `now` until its deadline, if there is one. It has to be
// that item's turn. If it's urgent, it keeps the lane that it had if that's free, and otherwise the
// lesser items in its way are cut.
pub fn Board.place(edit self, id: Size, had_lane: Size?, now: Time) {
  require id < @items.size
  proved require if had_lane is some(lane) { @could_keep(id, lane) }
  proved require @slots[id] is none and @has_retimed_only_before(now)
  proved require every other, place in @slots {
    if place is some(slot) { slot.enters < now or goes_before(@items, other, id) }
  }

  claim @screen == old @screen and @closures.bands == old @closures.bands and @items == old @items
  claim @is_taken_down == old @is_taken_down

  // Just the items that were in its way are cut, and they're ones that it may cut.
  claim every other, place in old @slots {
    if @slots[id] is some(slot)
        and (old self).needs_cut(other, @items[id], slot.lane, slot.enters.micros()) {
      may_cut(@screen, @items[id], @items[other])
        and place is some(was)
        and @is_cut_just_in_time(other, was, visit(@items[id], slot))
    } else {
      other == id or @slots[other] == place
    }
  }

  // As things stood at its turn, it has the lane that the rules give it.
  claim if @slots[id] is some(slot) {
    (old self).is_right_lane(@items[id], slot.lane, had_lane, slot.enters.micros())
  }

  // There's only one right answer, so it gets the same one again.
  claim every place: Slot? {
    if (old self).is_still_best(@items[id], place, had_lane, now) {
      @slots == (old @slots).with_item_at(id, place)
    }
  }

  claim if @slots[id] is some(slot) { slot.enters >= now and not is_retimed(@items[id], slot) }
  claim @waits_only_as_needed(id, now) and @has_best_lane(id, now)

  claim every other in 0..@items.size {
    if goes_before(@items, other, id) and (old self).waits_only_as_needed(other, now) {
      @waits_only_as_needed(other, now)
    }
  }

  claim every other in 0..@items.size {
    if goes_before(@items, other, id) and (old self).has_best_lane(other, now) {
      @has_best_lane(other, now)
    }
  }

  item = @items[id]
  var slot = @find_slot(item, max(item.arrival, now)) else return
  if @screen.is_urgent(item) { slot.lane = @make_room(item, slot, had_lane) }
  spec before = @slots
  @slots[id] = slot
  for lane in slot.lane..slot.lane + @screen.lanes_for(item) {
    invariant every traffic in @traffic { has_ties_in_turn(traffic, @items) }
    invariant every at, traffic in @traffic {
      lists_traffic(
        traffic,
        @screen,
        @items,
        if slot.lane <= at < lane { @slots } else { before },
        at,
      )
    }

    @traffic[lane].add(span_of(id, slot))
  }
}

// Takes items off the screen at `now`, and keeps them from being placed again. Whatever hasn't
// entered has to have been withdrawn.
pub fn Board.take_down(edit self, ids: [Size], now: Time) {
  proved require every id in ids { id < @items.size }
  proved require @has_only_entered(now)
  claim @screen == old @screen and @closures.bands == old @closures.bands and @items == old @items
  claim every id, was_down in old @is_taken_down { @is_taken_down[id] == (was_down or ids.has(id)) }
  claim every id, place in old @slots {
    @slots[id] == if ids.has(id) { cut_at(place, now) } else { place }
  }

  for at, id in ids {
    invariant every other, place in old @slots {
      @slots[other] == if ids[..at].has(other) { cut_at(place, now) } else { place }
    }

    @is_taken_down[id] = true
    @cut(id, now)
  }
}

// Adds bands, and cuts the items that each would cover when it begins. They all have to have
// entered before then.
pub fn Board.add_bands(edit self, bands: [Band]) {
  proved require every band in bands { @has_only_entered(band.from) }
  claim @screen == old @screen and @items == old @items and @is_taken_down == old @is_taken_down
  claim @closures.bands == old @closures.bands + bands
  claim @has_cuts_only_for_bands(old self, bands)

  for at, band in bands {
    invariant every id in 0..@items.size {
      every done in bands[..at] { not @is_covered(id, done) }
    }

    @cut_covered(band)
  }

  @closures.add(bands)
}

fn Board.cut_covered(edit self, band: Band) {
  proved require @has_only_entered(band.from)
  claim @screen == old @screen and @closures.bands == old @closures.bands and @items == old @items
  claim @is_taken_down == old @is_taken_down
  claim every id, place in old @slots {
    @slots[id] == if (old self).is_covered(id, band) { cut_at(place, band.from) } else { place }
  }

  if band.from < band.until {
    frame = @positions_at(band.from)
    for at, position in frame {
      invariant every id, place in old @slots {
        @slots[id]
          == if frame[..at].any(done => done.id == id) and (old self).is_covered(id, band) {
            cut_at(place, band.from)
          } else {
            place
          }
      }

      if band.would_cover(@items[position.id], position.y) { @cut(position.id, band.from) }
    }
  }
}

// Makes an item leave at a time, unless it has no slot or would leave by then anyway.
fn Board.cut(edit self, id: Size, time: Duration) {
  require id < @items.size
  proved require if @slots[id] is some(slot) { slot.enters < time }
  claim @screen == old @screen and @closures.bands == old @closures.bands and @items == old @items
  claim @is_taken_down == old @is_taken_down
  claim every other, place in old @slots {
    @slots[other] == if other == id { cut_at(place, time) } else { place }
  }

  slot = @slots[id] else return
  if slot.leaves <= time { return }
  @retime(id, Slot { ..slot, leaves: time, is_cut: true }, time)
}

// Gives an item that hasn't left by `time` a slot that ends sooner or later than the one that it
// has.
fn Board.retime(edit self, id: Size, slot: Slot, time: Duration) {
  require id < @items.size
  proved require @slots[id] is some(was)
    and was.lane == slot.lane
    and was.enters == slot.enters
    and time < was.leaves
  proved require is_allowed(@screen, @closures.bands, @items[id], slot)
  proved require every other in 0..@items.size { not @runs_into(id, slot, other) }
  claim @screen == old @screen and @closures.bands == old @closures.bands and @items == old @items
  claim @is_taken_down == old @is_taken_down
  claim @slots == (old @slots).with_item_at(id, slot)

  @slots[id] = slot
  for lane in slot.lane..slot.lane + @screen.lanes_for(@items[id]) {
    invariant every traffic in @traffic { has_ties_in_turn(traffic, @items) }
    invariant every at, traffic in @traffic {
      lists_traffic(
        traffic,
        @screen,
        @items,
        if slot.lane <= at < lane { @slots } else { old @slots },
        at,
      )
    }

    @traffic[lane].move_end(id, time, until: slot.leaves)
  }
}

// Takes back the slots of all the items that haven't entered before `now`, and returns the lanes
// that the urgent ones had.
pub fn Board.withdraw(edit self, now: Time) -> LanesById {
  claim @screen == old @screen and @closures.bands == old @closures.bands and @items == old @items
  claim @is_taken_down == old @is_taken_down
  claim every id, place in old @slots { @slots[id] == if_entered(place, now) }
  claim every id: Size { result.get(id) == (old self).lane_to_keep(id, now) }
  claim every id, lane in result { @could_keep(id, lane) }

  var urgent_lanes = LanesById()
  for lane in 0..@traffic.size {
    invariant every id: Size {
      urgent_lanes.get(id)
        == if id < @slots.size and @slots[id] is none {
          (old self).lane_to_keep(id, now)
        } else {
          none
        }
    }

    invariant every at in 0..lane {
      every span: Span {
        @traffic[at].spans.has(span) == ((old @traffic)[at].spans.has(span) and span.from < now)
      }
    }

    invariant every id, place in old @slots {
      @slots[id]
        == if place is some(slot) and slot.lane < lane { if_entered(place, now) } else { place }
    }

    spec before = @slots
    withdrawn = @traffic[lane].split_off(now)
    for at, span in withdrawn {
      invariant every id in 0..before.size {
        @slots[id] == if withdrawn[..at].any(done => done.id == id) { none } else { before[id] }
      }

      invariant every id: Size {
        urgent_lanes.get(id)
          == if id < @slots.size and @slots[id] is none {
            (old self).lane_to_keep(id, now)
          } else {
            none
          }
      }

      if @screen.is_urgent(@items[span.id]) and @slots[span.id] is some(slot) {
        urgent_lanes[span.id] = slot.lane
      }

      @slots[span.id] = none
    }
  }

  urgent_lanes
}
