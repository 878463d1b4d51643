// Finds the earliest time at which an item can safely enter, and its best lane then.
part of board

// What a search of a stretch of time gives: the earliest safe slot in it, or else a time after it,
// before which the item can't enter. That time needn't be safe itself.
type Search = found(Slot) | none_before(Duration)

// Returns an item's slot, if it can enter from `earliest` to its deadline.
fn Board.find_slot(self, item: Item, earliest: Duration) -> Slot? {
  proved require @has_retimed_only_before(earliest)
  spec end = if result is some(slot) { slot.enters.micros() } else { item.deadline().micros() + 1 }
  claim @blocks_every_lane(item, earliest.micros(), end)
  claim if result is some(slot) {
    earliest <= slot.enters <= item.deadline()
      and not is_retimed(item, slot)
      and fits(@screen, item, slot.lane)
      and not @is_blocked_at_turn(item, slot.lane, slot.enters.micros())
  }

  claim if result is some(slot) { @blocks_better_lanes(item, slot) }

  // One lane may be busy for hours while the next is free. So all the lanes are searched for one
  // stretch of time before any is for the next.
  deadline = item.deadline()
  var from = earliest
  while from <= deadline {
    // No safe time has been skipped.
    invariant from >= earliest and @blocks_every_lane(item, earliest.micros(), from.micros())

    match @search_lanes(item, from, end_of_stretch(item, from, waited: from - earliest)) {
      :found(slot) => return slot
      :none_before(time) => from = time
    }
  }

  none
}

// Returns the end of the stretch to search next. This only affects speed. A short stretch is
// wasteful because each one looks again at what's on screen as it begins, and a long one because it
// follows a busy lane far past the time when another is free.
fn end_of_stretch(item: Item, from: Duration, waited: Duration) -> Duration {
  proved require from <= item.deadline() and waited >= 0s
  claim from <= result <= item.deadline()

  // Adding 3 times the wait so far makes it 4 times as long. So a wait of a thousand durations
  // takes only six stretches, and none looks more than a few times further ahead than it had to.
  stretch = item.duration + 3 * waited

  // Up to 4 stretches are searched as one if they reach the deadline. So a limit of up to 4
  // durations, which is the usual case, is never split.
  if item.deadline() - from <= 4 * stretch { item.deadline() } else { from + stretch }
}

// Searches every lane from `earliest` to `latest`. Of two that are safe as soon, it takes the one
// that the item prefers.
fn Board.search_lanes(self, item: Item, earliest: Duration, latest: Duration) -> Search {
  require earliest <= latest <= item.deadline()
  proved require @has_retimed_only_before(earliest)
  claim match result {
    :found(slot) => earliest <= slot.enters <= latest
      and not is_retimed(item, slot)
      and fits(@screen, item, slot.lane)
      and not @is_blocked_at_turn(item, slot.lane, slot.enters.micros())
      and @blocks_better_lanes(item, slot)
      and @blocks_every_lane(item, earliest.micros(), slot.enters.micros())
    :none_before(time) =>
      time > latest and @blocks_every_lane(item, earliest.micros(), time.micros())
  }

  choices = @screen.choices_for(item)
  var best: Slot? = none, soonest = item.deadline() + 1us
  for choice in 0..choices {
    invariant soonest > earliest
    invariant if best is some(slot) { slot.enters == soonest <= latest } else { soonest > latest }
    invariant every lane in 0..choices {
      if (if item.motion == :bottom { lane >= choices - choice } else { lane < choice }) {
        every time in earliest.micros()..soonest.micros() { @is_blocked_at_turn(item, lane, time) }
      }
    }

    // Another lane is only better if it's safe sooner.
    lane = item.lane_of_choice(choice, choices)
    match @search_lane(item, lane, earliest, min(latest, soonest - 1us)) {
      :found(slot) => {
        best = slot
        soonest = slot.enters
        if soonest == earliest { break }
      }
      :none_before(time) => soonest = min(soonest, time)
    }
  }

  if best is some(slot) { :found(slot) } else { :none_before(soonest) }
}

// Whether an item can enter a lane at a time, if it cuts whatever it may.
fn Board.is_safe_at(self, item: Item, lane: Size, enters: Duration) -> Bool {
  require lane + @screen.lanes_for(item) <= @screen.lanes_with_strip(), enters <= item.deadline()
  proved require @has_retimed_only_before(enters)
  claim result == not @is_blocked_at_turn(item, lane, enters.micros())

  @search_lane(item, lane, enters, enters) is :found(_)
}

// Searches from `earliest` to `latest` for a slot that has this first lane. It's inline because
// most of a plan's time is spent here.
inline fn Board.search_lane(
  self,
  item: Item,
  first_lane: Size,
  earliest: Duration,
  latest: Duration,
) -> Search {
  require first_lane + @screen.lanes_for(item) <= @screen.lanes_with_strip()
  require latest <= item.deadline()
  proved require @has_retimed_only_before(earliest)
  spec end = match result {
    :found(slot) => slot.enters
    :none_before(time) => time
  }

  claim end >= earliest and (end <= latest) == (result is :found(_))
  claim every time in earliest.micros()..end.micros() {
    @is_blocked_at_turn(item, first_lane, time)
  }

  claim if result is :found(slot) {
    slot.lane == first_lane
      and not is_retimed(item, slot)
      and not @is_blocked_at_turn(item, first_lane, end.micros())
  }

  var time = earliest
  while time <= latest {
    // Waiting for one thing can put the item in the way of another, so this goes on until a whole
    // round finds nothing to wait for.
    tried = time
    for lane in first_lane..first_lane + @screen.lanes_for(item) {
      invariant time >= tried

      invariant if time == tried {
        every done in first_lane..lane {
          @closures.is_clear(item, first_lane, done, time.micros())
            and not @meets_traffic(item, done, time.micros())
        }
      }

      time = @closures.wait_until_clear(item, first_lane, lane, time, latest)
      time = @wait_for_traffic(item, lane, time, latest)
    }

    if time == tried {
      proof safe_in_each_lane(self, item, first_lane, time.micros())
      return :found(Slot { lane: first_lane, enters: time, leaves: time + item.duration })
    }
  }

  :none_before(time)
}

// Returns `earliest` if the item can enter then without a clash in this lane. Otherwise it returns
// a later time, before which the item can't. It gives up once that time is past `latest`. An urgent
// item doesn't wait for lesser ones. At its turn, the only ones with slots are those that have
// entered.
fn Board.wait_for_traffic(
  self,
  item: Item,
  lane: Size,
  earliest: Duration,
  latest: Duration,
) -> Duration {
  require lane < @screen.lanes_with_strip(), latest <= item.deadline()
  proved require @has_retimed_only_before(earliest)
  claim result >= earliest
  claim every time in earliest.micros()..result.micros() { @meets_traffic(item, lane, time) }
  claim if result == earliest and earliest <= latest {
    not @meets_traffic(item, lane, earliest.micros())
  }

  traffic = @traffic[lane]
  var time = earliest
  for at in traffic.first_unfinished(earliest)..traffic.spans.size {
    invariant time >= earliest
    invariant if time == earliest {
      every i in 0..at {
        may_cut(@screen, item, @items[traffic.spans[i].id])
          or not collide(@screen, @visit_of(traffic.spans[i]), uncut(item, time.micros()))
      }
    }

    span = traffic.spans[at]
    if time > latest or span.from >= time + item.duration { break }
    other = @items[span.id]
    if @screen.lets_cut(item, other) { continue }
    stay = span.until - span.from
    if motion.clash(@screen, other, span.from, stay, item, time) is some(headway) {
      proof motion.collides_until_headway(@screen, @visit_of(span), stay, item, time.micros())
      time = span.from + headway
    }
  }

  time
}
