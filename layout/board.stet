// Records which item is in which lane at what time, and finds room for one more.
import ./closures { Closures, leave_no_room }
import ./geometry {
  Visit, collide, covers, fits, is_up_during, meets_band, rounds_to, touches, uncut,
}
import ./input { Band, Item, Screen, Time, longest_time }
import ./motion
import ./timeline { Span, Timeline }

part rules, urgent, holds, proofs/board, proofs/replanning

// An item's place. A tall item also takes up the lanes below `lane`. It leaves when its duration
// is over, unless it has been cut short or held.
pub data Slot {
  lane: Size,
  enters: Duration,
  leaves: Duration,
  is_cut: Bool = false,  // The times can't tell this, since it may have been held first.
}

pub type LanesById = Map<Size, Size>

// The top left corner of an item that's on screen.
pub data Position { id: Size, x: Int, y: Int }

pub type Board {
  pub readonly screen: Screen,
  pub readonly closures: Closures,
  pub readonly items: List<Item>,
  pub readonly slots: List<Slot?>,  // There's one for each item.
  pub readonly is_taken_down: List<Bool>,  // And one of these.
  traffic: List<Timeline>,  // For each lane, when each item is in it. A span's id is the item's.
}
  claim @slots.size == @items.size and @traffic.size == @screen.lanes_with_strip()
  claim @is_taken_down.size == @items.size and @closures.screen == @screen

  // Each item is in time, on the screen and clear of the bands.
  claim every id, place in @slots {
    if place is some(slot) { is_allowed(@screen, @closures.bands, @items[id], slot) }
  }

  // No two items collide.
  claim every a in 0..@slots.size {
    every b in 0..@slots.size {
      if a != b and @slots[a] is some(of_a) and @slots[b] is some(of_b) {
        not is_in_the_way(@screen, @items[a], of_a, visit(@items[b], of_b), of_b.lane)
      }
    }
  }

  // The traffic says the same as the slots.
  claim every lane, traffic in @traffic { lists_traffic(traffic, @screen, @items, @slots, lane) }
  claim every traffic in @traffic { has_ties_in_turn(traffic, @items) }

fn span_of(id: Size, slot: Slot) -> Span { Span { from: slot.enters, until: slot.leaves, id } }

pub fn Board.new(screen: Screen, bands: [Band]) -> Board {
  claim result.screen == screen and result.closures.bands == bands and result.items.is_empty()

  traffic = List.filled(screen.lanes_with_strip(), Timeline.new())
  Board {
    screen,
    closures: Closures.new(screen, bands),
    items: [],
    slots: [],
    is_taken_down: [],
    traffic,
  }
}

// Adds an item without placing it, and returns its id.
pub fn Board.add(edit self, item: Item) -> Size {
  claim result == old @items.size
  claim @items == old @items + [item] and @slots == old @slots + [none]
  claim @is_taken_down == old @is_taken_down + [false]
  claim @screen == old @screen and @closures.bands == old @closures.bands

  @items.push(item)
  @slots.push(none)
  @is_taken_down.push(false)
  @items.size - 1
}

// Gives an item the earliest safe slot from `now` until its deadline, if there is one. It has to be
// that item's turn. If it's urgent, it keeps the lane that it had if that's free, and otherwise the
// lesser items in its way are cut.
pub fn Board.place(edit self, id: Size, had_lane: Size?, now: Time) {
  require id < @items.size
  proved require if had_lane is some(lane) { @could_keep(id, lane) }
  proved require @slots[id] is none and @has_retimed_only_before(now)
  proved require every other, place in @slots {
    if place is some(slot) { slot.enters < now or goes_before(@items, other, id) }
  }

  claim @screen == old @screen and @closures.bands == old @closures.bands and @items == old @items
  claim @is_taken_down == old @is_taken_down

  // Just the items that were in its way are cut, and they're ones that it may cut.
  claim every other, place in old @slots {
    if @slots[id] is some(slot)
        and (old self).needs_cut(other, @items[id], slot.lane, slot.enters.micros()) {
      may_cut(@screen, @items[id], @items[other])
        and place is some(was)
        and @is_cut_for(other, was, visit(@items[id], slot))
    } else {
      other == id or @slots[other] == place
    }
  }

  // As things stood at its turn, it has the lane that the rules give it.
  claim if @slots[id] is some(slot) {
    (old self).is_right_lane(@items[id], slot.lane, had_lane, slot.enters.micros())
  }

  // There's only one right answer, so it gets the same one again.
  claim every place: Slot? {
    if (old self).is_still_best(@items[id], place, had_lane, now) {
      @slots == (old @slots).with_item_at(id, place)
    }
  }

  claim if @slots[id] is some(slot) { slot.enters >= now and not is_retimed(@items[id], slot) }
  claim @waits_only_as_needed(id, now) and @has_best_lane(id, now)

  claim every other in 0..@items.size {
    if goes_before(@items, other, id) and (old self).waits_only_as_needed(other, now) {
      @waits_only_as_needed(other, now)
    }
  }

  claim every other in 0..@items.size {
    if goes_before(@items, other, id) and (old self).has_best_lane(other, now) {
      @has_best_lane(other, now)
    }
  }

  item = @items[id]
  var slot = @find_slot(item, max(item.arrival, now)) else return
  if @screen.is_urgent(item) { slot.lane = @make_room(item, slot, had_lane) }
  spec before = @slots
  @slots[id] = slot
  for lane in slot.lane..slot.lane + @screen.lanes_for(item) {
    invariant every traffic in @traffic { has_ties_in_turn(traffic, @items) }
    invariant every at, traffic in @traffic {
      lists_traffic(
        traffic,
        @screen,
        @items,
        if slot.lane <= at < lane { @slots } else { before },
        at,
      )
    }

    @traffic[lane].add(span_of(id, slot))
  }
}

// Takes an item off the screen at `now`, and keeps it from being placed again. Whatever hasn't
// entered has to have been withdrawn.
pub fn Board.take_down(edit self, id: Size, now: Time) {
  require id < @items.size
  proved require @has_only_entered(now)
  claim @screen == old @screen and @closures.bands == old @closures.bands and @items == old @items
  claim @is_taken_down == (old @is_taken_down).with_item_at(id, true)
  claim every other, place in old @slots {
    @slots[other] == if other == id { cut_at(place, now) } else { place }
  }

  @is_taken_down[id] = true
  @cut(id, now)
}

// Adds bands, and cuts the items that each would cover when it begins. They all have to have
// entered before then.
pub fn Board.add_bands(edit self, bands: [Band]) {
  proved require every band in bands { @has_only_entered(band.from) }
  claim @screen == old @screen and @items == old @items and @is_taken_down == old @is_taken_down
  claim @closures.bands == old @closures.bands + bands
  claim @is_cut_only_by(old self, bands)

  for at, band in bands {
    invariant every id in 0..@items.size {
      every done in bands[..at] { not @is_covered(id, done) }
    }

    @cut_covered(band)
  }

  @closures.add(bands)
}

fn Board.cut_covered(edit self, band: Band) {
  proved require @has_only_entered(band.from)
  claim @screen == old @screen and @closures.bands == old @closures.bands and @items == old @items
  claim @is_taken_down == old @is_taken_down
  claim every id, place in old @slots {
    @slots[id] == if (old self).is_covered(id, band) { cut_at(place, band.from) } else { place }
  }

  if band.from < band.until {
    frame = @positions_at(band.from)
    for at, position in frame {
      invariant every id, place in old @slots {
        @slots[id]
          == if frame[..at].any(done => done.id == id) and (old self).is_covered(id, band) {
            cut_at(place, band.from)
          } else {
            place
          }
      }

      bottom = position.y + @items[position.id].height
      if band.top < bottom and position.y < band.top + band.height { @cut(position.id, band.from) }
    }
  }
}

// Makes an item leave at a time, unless it has no slot or would leave by then anyway.
fn Board.cut(edit self, id: Size, time: Duration) {
  require id < @items.size
  proved require if @slots[id] is some(slot) { slot.enters < time }
  claim @screen == old @screen and @closures.bands == old @closures.bands and @items == old @items
  claim @is_taken_down == old @is_taken_down
  claim every other, place in old @slots {
    @slots[other] == if other == id { cut_at(place, time) } else { place }
  }

  slot = @slots[id] else return
  if slot.leaves <= time { return }
  @retime(id, Slot { ..slot, leaves: time, is_cut: true }, time)
}

// Gives an item that hasn't left by `time` a slot that ends sooner or later than the one that it
// has.
fn Board.retime(edit self, id: Size, slot: Slot, time: Duration) {
  require id < @items.size
  proved require @slots[id] is some(was)
    and was.lane == slot.lane
    and was.enters == slot.enters
    and time < was.leaves
  proved require is_allowed(@screen, @closures.bands, @items[id], slot)
  proved require every other in 0..@items.size { not @runs_into(id, slot, other) }
  claim @screen == old @screen and @closures.bands == old @closures.bands and @items == old @items
  claim @is_taken_down == old @is_taken_down
  claim @slots == (old @slots).with_item_at(id, slot)

  @slots[id] = slot
  for lane in slot.lane..slot.lane + @screen.lanes_for(@items[id]) {
    invariant every traffic in @traffic { has_ties_in_turn(traffic, @items) }
    invariant every at, traffic in @traffic {
      lists_traffic(
        traffic,
        @screen,
        @items,
        if slot.lane <= at < lane { @slots } else { old @slots },
        at,
      )
    }

    @traffic[lane].move_end(id, time, until: slot.leaves)
  }
}

// Whether it's too late to place an item, which has entered, timed out or been taken down.
pub fn Board.is_settled(self, id: Size, now: Time) -> Bool {
  require id < @items.size

  if @slots[id] is some(slot) { return slot.enters < now }
  @is_taken_down[id] or @items[id].deadline() < now
}

// Whether an item has no slot, and it's plain from the screen and the bands that it never will.
pub fn Board.is_shut_out(self, id: Size, now: Time) -> Bool {
  require id < @items.size
  claim if result { @is_decided(id, now) }

  @slots[id] is none and @closures.shut_out(@items[id], max(@items[id].arrival, now))
}

// Takes back the slots of all the items that haven't entered before `now`, and returns the lanes
// that the urgent ones had.
pub fn Board.withdraw(edit self, now: Time) -> LanesById {
  claim @screen == old @screen and @closures.bands == old @closures.bands and @items == old @items
  claim @is_taken_down == old @is_taken_down
  claim every id, place in old @slots { @slots[id] == if_entered(place, now) }
  claim every id: Size { result.get(id) == (old self).lane_to_keep(id, now) }
  claim every id, lane in result { @could_keep(id, lane) }

  var urgent_lanes = LanesById()
  for lane in 0..@traffic.size {
    invariant every id: Size {
      urgent_lanes.get(id)
        == if id < @slots.size and @slots[id] is none {
          (old self).lane_to_keep(id, now)
        } else {
          none
        }
    }

    invariant every at in 0..lane {
      every span: Span {
        @traffic[at].spans.has(span) == ((old @traffic)[at].spans.has(span) and span.from < now)
      }
    }

    invariant every id, place in old @slots {
      @slots[id]
        == if place is some(slot) and slot.lane < lane { if_entered(place, now) } else { place }
    }

    spec before = @slots
    withdrawn = @traffic[lane].split_off(now)
    for at, span in withdrawn {
      invariant every id in 0..before.size {
        @slots[id] == if withdrawn[..at].any(done => done.id == id) { none } else { before[id] }
      }

      invariant every id: Size {
        urgent_lanes.get(id)
          == if id < @slots.size and @slots[id] is none {
            (old self).lane_to_keep(id, now)
          } else {
            none
          }
      }

      if @screen.is_urgent(@items[span.id]) and @slots[span.id] is some(slot) {
        urgent_lanes[span.id] = slot.lane
      }

      @slots[span.id] = none
    }
  }

  urgent_lanes
}

fn Board.find_slot(self, item: Item, earliest: Duration) -> Slot? {
  proved require @has_retimed_only_before(earliest)
  spec end = if result is some(slot) { slot.enters.micros() } else { item.deadline().micros() + 1 }
  claim @blocks_every_lane(item, earliest.micros(), end)
  claim if result is some(slot) {
    earliest <= slot.enters <= item.deadline()
      and not is_retimed(item, slot)
      and fits(@screen, item, slot.lane)
      and not @is_blocked(item, slot.lane, slot.enters.micros())
  }

  claim if result is some(slot) { @blocks_better_lanes(item, slot) }

  // One lane may be busy for hours while the next is free. So the lanes are searched a stretch of
  // time at once, and each stretch is only a few times as long as the wait so far.
  deadline = item.deadline()
  var from = earliest
  while from <= deadline {
    // No safe time has been skipped.
    invariant from >= earliest and @blocks_every_lane(item, earliest.micros(), from.micros())

    // Each stretch looks again at what's on screen as it begins, so a modest limit isn't split.
    stretch = item.duration + 3 * (from - earliest)
    latest = if deadline - from <= 4 * stretch { deadline } else { from + stretch }
    match @search_lanes(item, from, latest) {
      :found(slot) => return slot
      :none_before(time) => from = time
    }
  }

  none
}

type Search = found(Slot) | none_before(Duration)

// Finds the item's slot if it can enter from `earliest` to `latest`. Otherwise it returns a time
// after those, before which the item can't.
fn Board.search_lanes(self, item: Item, earliest: Duration, latest: Duration) -> Search {
  require earliest <= latest <= item.deadline()
  proved require @has_retimed_only_before(earliest)
  claim match result {
    :found(slot) => earliest <= slot.enters <= latest
      and not is_retimed(item, slot)
      and fits(@screen, item, slot.lane)
      and not @is_blocked(item, slot.lane, slot.enters.micros())
      and @blocks_better_lanes(item, slot)
      and @blocks_every_lane(item, earliest.micros(), slot.enters.micros())
    :none_before(time) =>
      time > latest and @blocks_every_lane(item, earliest.micros(), time.micros())
  }

  choices = @screen.choices_for(item)
  var best: Slot? = none, soonest = item.deadline() + 1us
  for choice in 0..choices {
    invariant soonest > earliest
    invariant if best is some(slot) { slot.enters == soonest <= latest } else { soonest > latest }
    invariant every lane in 0..choices {
      if (if item.motion == :bottom { lane >= choices - choice } else { lane < choice }) {
        every time in earliest.micros()..soonest.micros() { @is_blocked(item, lane, time) }
      }
    }

    // Another lane is only better if it's safe sooner.
    lane = if item.motion == :bottom { choices - 1 - choice } else { choice }
    enters = @first_safe_time(item, lane, earliest, min(latest, soonest - 1us))
    if enters >= soonest { continue }
    soonest = enters
    if enters <= latest { best = Slot { lane, enters, leaves: enters + item.duration } }
    if enters == earliest { break }
  }

  if best is some(slot) { :found(slot) } else { :none_before(soonest) }
}

// Returns the first time from `earliest` to `latest` at which the item can safely enter a lane. If
// there's none, it returns a later time, before which the item can't.
fn Board.first_safe_time(
  self,
  item: Item,
  first_lane: Size,
  earliest: Duration,
  latest: Duration,
) -> Duration {
  require first_lane + @screen.lanes_for(item) <= @screen.lanes_with_strip()
  require latest <= item.deadline()
  proved require @has_retimed_only_before(earliest)
  claim result >= earliest
  claim every time in earliest.micros()..result.micros() { @is_blocked(item, first_lane, time) }
  claim if result <= latest { not @is_blocked(item, first_lane, result.micros()) }

  var time = earliest
  while time <= latest {
    // Waiting for one thing can put the item in the way of another, so this goes on until a whole
    // round finds nothing to wait for.
    tried = time
    for lane in first_lane..first_lane + @screen.lanes_for(item) {
      invariant time >= tried

      invariant if time == tried {
        every done in first_lane..lane {
          @closures.is_clear(item, first_lane, done, time.micros())
            and not @meets_traffic(item, done, time.micros())
        }
      }

      time = @closures.wait_until_clear(item, first_lane, lane, time, latest)
      time = @wait_for_traffic(item, lane, time, latest)
    }

    if time == tried {
      proof safe_in_each_lane(self, item, first_lane, time.micros())
      return time
    }
  }

  time
}

// Returns `earliest` if the item can enter then without a clash in this lane. Otherwise it returns
// a later time, before which the item can't. It gives up once that time is past `latest`. An urgent
// item doesn't wait for lesser ones. At its turn, the only ones with slots are those that have
// entered.
fn Board.wait_for_traffic(
  self,
  item: Item,
  lane: Size,
  earliest: Duration,
  latest: Duration,
) -> Duration {
  require lane < @screen.lanes_with_strip(), latest <= item.deadline()
  proved require @has_retimed_only_before(earliest)
  claim result >= earliest
  claim every time in earliest.micros()..result.micros() { @meets_traffic(item, lane, time) }
  claim if result == earliest and earliest <= latest {
    not @meets_traffic(item, lane, earliest.micros())
  }

  traffic = @traffic[lane]
  is_urgent = @screen.is_urgent(item)
  var time = earliest
  for at in traffic.first_unfinished(earliest)..traffic.spans.size {
    invariant time >= earliest
    invariant if time == earliest {
      every i in 0..at {
        may_cut(@screen, item, @items[traffic.spans[i].id])
          or not collide(@screen, @visit_of(traffic.spans[i]), uncut(item, time.micros()))
      }
    }

    span = traffic.spans[at]
    if time > latest or span.from >= time + item.duration { break }
    other = @items[span.id]
    if is_urgent and other.priority < item.priority { continue }
    stay = span.until - span.from
    if motion.clash(@screen, other, span.from, stay, item, time) is some(headway) {
      proof motion.collides_until_headway(@screen, @visit_of(span), stay, item, time.micros())
      time = span.from + headway
    }
  }

  time
}

// Returns where an item is at a time, or none if it isn't on screen then.
pub fn Board.position(self, id: Size, time: Duration) -> Position? {
  require id < @items.size
  claim (result is not none) == @is_on_screen(id, time)
  claim if result is some(position) { position.id == id and @is_true_to_slot(position, time) }

  slot = try @slots[id]
  if time < slot.enters or time >= slot.leaves { return none }
  x = motion.left_edge(@screen, @items[id], time - slot.enters)
  Position { id, x, y: slot.lane * @screen.lane_height }
}

// Returns every item that's on screen at a time, lane by lane.
pub fn Board.positions_at(self, time: Duration) -> List<Position> {
  claim every position in result { @is_true_to_slot(position, time) }
  claim every id in 0..@items.size {
    if @is_on_screen(id, time) {
      any position in result { position.id == id }
    }
  }

  claim every j in 0..result.size {
    every i in 0..j { result[i].id != result[j].id }
  }

  claim every j in 0..result.size {
    every i in 0..j { @is_listed_before(result[i].id, result[j].id) }
  }

  var positions = List<Position>()
  for lane, traffic in @traffic {
    for at in traffic.first_unfinished(time)..traffic.spans.size {
      invariant every position in positions {
        @is_true_to_slot(position, time) and @slots[position.id] is some(slot) and slot.lane <= lane
      }

      invariant every position in positions {
        every i in at..traffic.spans.size {
          traffic.spans[i].id != position.id or @slots[position.id]?.lane != lane
        }
      }

      invariant every id in 0..@items.size {
        if @is_on_screen(id, time) and @slots[id] is some(slot) and slot.lane < lane {
          any position in positions { position.id == id }
        }
      }

      invariant every i in 0..at {
        if @is_on_screen(traffic.spans[i].id, time) and @slots[traffic.spans[i].id]?.lane == lane {
          any position in positions { position.id == traffic.spans[i].id }
        }
      }

      span = traffic.spans[at]
      if span.from > time { break }

      // A tall item is in several lanes, and is listed under the first.
      if @slots[span.id]?.lane != lane { continue }
      if @position(span.id, time) is some(position) { positions.push(position) }
    }
  }

  positions
}
