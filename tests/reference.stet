// A plain scheduler for real sizes, where the model can't try every microsecond. It finds the end
// of each wait by bisection, so it needs no formula for it. It calls none of the package's code.
//
// Its products fit in an i128 for any size of item, and up to a year on screen.
import captions { Band, Item, Placement, Position, Screen }

pub type Reference {
  screen: Screen,
  bands: List<Band>,
  items: List<Item> = [],
  pub readonly placements: List<Placement?> = [],
  shown: List<Size> = [],                   // In order of entry, and then of choosing.
  dropped: List<Size> = [],                 // Those that the last call found no room for.
  withdrawn_from: Map<Size, Size> = Map(),  // The lane that each item had before this call.
  cut_short: Set<Size> = Set(),
  longest_stay: Duration = 0s,
}

pub fn Reference.new(screen: Screen, bands: [Band]) -> Reference { Reference { screen, bands } }

pub fn Reference.add(edit self, items: [Item], now: Duration) {
  var waiting = @withdraw(now)
  for item in items {
    waiting.push(@items.size)
    @items.push(item)
    @placements.push(none)
    @longest_stay = max(@longest_stay, item.duration)
  }

  @plan(waiting, now)
}

pub fn Reference.take_down(edit self, ids: [Size], now: Duration) {
  if ids.is_empty() { return }
  waiting = @withdraw(now).filter(id => not ids.has(id))
  for id in ids { @cut(id, now) }
  @plan(waiting, now)
}

pub fn Reference.add_bands(edit self, bands: [Band], now: Duration) {
  if bands.is_empty() { return }
  waiting = @withdraw(now)
  for band in bands {
    from = max(band.from, now)
    if band.until <= from { continue }
    @bands.push(Band { ..band, from })
    for id in @shown_during(from, band.until) {
      top = @placement(id).lane * @screen.lane_height
      if band.top < top + @items[id].height and top < band.top + band.height { @cut(id, from) }
    }
  }

  @plan(waiting, now)
}

pub fn Reference.hold(edit self, ids: [Size], until: Duration, now: Duration) {
  if ids.is_empty() { return }
  waiting = @withdraw(now)
  holds = ids.map(id => @longest_hold(id, until, now))
  for at, id in ids {
    held = holds[at] else continue
    for other in @run_into(id, held) {
      @cut(other, @reaches(@items[other], @placement(other).enters, @items[id]))
    }

    @placements[id] = held
    @longest_stay = max(@longest_stay, held.leaves - held.enters)
  }

  @plan(waiting, now)
}

// Whatever rules out one time of leaving rules out all the later ones, so bisection finds the last.
fn Reference.longest_hold(self, id: Size, until: Duration, now: Duration) -> Placement? {
  var held = try @placements[id]
  if @items[id].motion == :glide or held.leaves <= now or @cut_short.has(id) { return none }
  var too_late = until + 1us
  while too_late - held.leaves > 1us {
    longer = Placement { ..held, leaves: held.leaves + (too_late - held.leaves) / 2 }
    if @can_stand(id, longer) { held = longer } else { too_late = longer.leaves }
  }

  held
}

fn Reference.can_stand(self, id: Size, placement: Placement) -> Bool {
  item = Item { ..@items[id], duration: placement.leaves - placement.enters }
  top = placement.lane * @screen.lane_height
  bands = @bands.filter(band => band.top < top + item.height and top < band.top + band.height)
  not bands.any(band => @blocks(:band(band), item, placement.enters))
    and @run_into(id, placement)
      .all(other => @is_urgent(item) and @items[other].priority < item.priority)
}

// The items that would run into a stationary one, if it had this placement.
fn Reference.run_into(self, id: Size, placement: Placement) -> List<Size> {
  item = Item { ..@items[id], duration: placement.leaves - placement.enters }
  @in_the_way(item, placement).filter(other => other != id)
}

// The last time at which a gliding item is still to the right of a stationary one, or else when it
// enters.
fn Reference.reaches(self, glider: Item, enters: Duration, notice: Item) -> Duration {
  var behind = 0s, too_far: Duration = glider.duration
  while too_far - behind > 1us {
    middle = behind + (too_far - behind) / 2
    if @is_left_of(notice, 0s, glider, middle) { behind = middle } else { too_far = middle }
  }

  enters + behind
}

fn Reference.cut(edit self, id: Size, time: Duration) {
  if edit @placements[id] is some(placement) and time < placement.leaves {
    placement.leaves = time
    @cut_short.add(id)
  }
}

// Returns the items that haven't entered, and takes back their placements.
fn Reference.withdraw(edit self, now: Duration) -> List<Size> {
  var waiting = replace(edit @dropped, [])
  @withdrawn_from = Map()
  while @shown.last() is some(id) and @placement(id).enters >= now {
    waiting.push(id)
    @withdrawn_from[id] = @placement(id).lane
    @placements[id] = none
    _ = @shown.pop()
  }

  waiting
}

fn Reference.plan(edit self, take waiting: List<Size>, now: Duration) {
  waiting.retain(id => now - @items[id].arrival <= @items[id].max_delay)
  waiting.sort_with((a, b) => @chooses_before(a, b))
  for id in waiting {
    if @best_placement(@items[id], @withdrawn_from.get(id), now) is some(placement) {
      if @is_urgent(@items[id]) {
        for other in @in_the_way(@items[id], placement) {
          if @items[id].motion == :glide and @items[other].motion != :glide {
            @cut(other, @reaches(@items[id], placement.enters, @items[other]))
          } else {
            @cut(other, placement.enters)
          }
        }
      }

      @placements[id] = placement
      @shown.insert(@count_entered_by(placement.enters), id)
    } else {
      @dropped.push(id)
    }
  }
}

// Returns what's on screen at a time, in the order that README.md gives.
pub fn Reference.frame(self, time: Duration) -> List<Position> {
  positions = @shown_during(time, time).map(id => {
    placement = @placement(id)
    (left, parts) = @exact_left(@items[id], time - placement.enters)
    Position { id, x: Int(left.floor_div(parts)), y: placement.lane * @screen.lane_height }
  })

  positions.sorted_by(position => position.y)
}

fn Reference.chooses_before(self, a: Size, b: Size) -> Bool {
  if @items[a].priority != @items[b].priority { return @items[a].priority > @items[b].priority }
  (@items[a].arrival, a) < (@items[b].arrival, b)
}

fn Reference.is_urgent(self, item: Item) -> Bool {
  @screen.urgent_priority is some(urgent) and item.priority >= urgent
}

fn Reference.placement(self, id: Size) -> Placement {
  @placements[id] else panic("an item that's shown has a placement")
}

fn Reference.count_entered_by(self, time: Duration) -> Size {
  @shown.partition_point(id => @placement(id).enters <= time)
}

fn Reference.shown_during(self, first: Duration, last: Duration) -> List<Size> {
  recent = @shown[@count_entered_by(first - @longest_stay)..@count_entered_by(last)]
  recent.filter(id => @placement(id).leaves > first)
}

fn Reference.best_placement(self, item: Item, had_lane: Size?, now: Duration) -> Placement? {
  earliest = max(item.arrival, now)
  gone = item.arrival + item.max_delay + item.duration
  bands = @bands.filter(band => band.from < gone and earliest < band.until)
  is_urgent = @is_urgent(item)
  others = @shown_during(earliest, gone)
    .map(id => (@items[id], @placement(id)))
    .filter(
      ((other, theirs)) => not (is_urgent
        and theirs.enters < now
        and other.priority < item.priority)
    )

  var safe = List<Placement>()
  lane_height = @screen.lane_height
  for lane in 0..@screen.height / lane_height {
    top = lane * lane_height
    bottom = top + item.height
    if bottom > @screen.height { break }

    var obstacles = List<Obstacle>()
    for band in bands {
      if band.top < bottom and top < band.top + band.height { obstacles.push(:band(band)) }
    }

    for (other, theirs) in others {
      their_top = theirs.lane * lane_height
      if their_top < bottom and top < their_top + other.height {
        obstacles.push(:item(other, theirs))
      }
    }

    enters = @first_safe_time(obstacles, item, earliest) else continue
    safe.push(Placement { lane, enters, leaves: enters + item.duration })
  }

  if item.motion == :bottom { safe.reverse() }
  if not is_urgent { return safe.sorted_by(placement => placement.enters).first() }
  safe.min_by(placement => {
    priorities = @in_the_way(item, placement).map(id => @items[id].priority)
    is_kept = placement.lane == had_lane and priorities.is_empty()
    (placement.enters, not is_kept, priorities.size > 0, priorities.max() else 0, priorities.size)
  })
}

fn Reference.in_the_way(self, item: Item, placement: Placement) -> List<Size> {
  top = placement.lane * @screen.lane_height
  @shown_during(placement.enters, placement.leaves).filter(id => {
    theirs = @placement(id)
    their_top = theirs.lane * @screen.lane_height
    their_top < top + item.height
      and top < their_top + @items[id].height
      and @blocks(:item(@items[id], theirs), item, placement.enters)
  })
}

type Obstacle = band(Band) | item(Item, Placement)

// One obstacle blocks a single stretch of entry times, so bisection finds where that ends.
fn Reference.first_safe_time(
  self,
  obstacles: [Obstacle],
  item: Item,
  earliest: Duration,
) -> Duration? {
  deadline = item.arrival + item.max_delay
  if obstacles.any(one => @blocks(one, item, deadline) and @blocks(one, item, earliest)) {
    return none
  }

  var time = earliest
  while obstacles.first_where(obstacle => @blocks(obstacle, item, time)) is some(blocker) {
    var blocked = time, free = deadline
    if @blocks(blocker, item, free) { return none }
    while free - blocked > 1us {
      middle = blocked + (free - blocked) / 2
      if @blocks(blocker, item, middle) { blocked = middle } else { free = middle }
    }

    time = free
  }

  time
}

fn Reference.blocks(self, obstacle: Obstacle, item: Item, enters: Duration) -> Bool {
  leaves = enters + item.duration
  match obstacle {
    :band(band) => max(band.from, enters) < min(band.until, leaves)
    :item(other, theirs) => {
      // Speeds are steady, so one that's on the left at both ends of the shared time stays there.
      ends = [max(enters, theirs.enters), min(leaves, theirs.leaves)]
      ends[0] < ends[1]
        and not ends.all(time => @is_left_of(item, time - enters, other, time - theirs.enters))
        and not ends.all(time => @is_left_of(other, time - theirs.enters, item, time - enters))
    }
  }
}

fn Reference.is_left_of(self, a: Item, a_elapsed: Duration, b: Item, b_elapsed: Duration) -> Bool {
  (a_left, a_parts) = @exact_left(a, a_elapsed)
  (b_left, b_parts) = @exact_left(b, b_elapsed)
  (a_left + a_parts * (a.width + @screen.gap)) * b_parts <= b_left * a_parts
}

// An item's left edge, as a numerator and a denominator.
fn Reference.exact_left(self, item: Item, elapsed: Duration) -> (i128, i128) {
  if item.motion != :glide { return (i128((@screen.width - item.width) >> 1), 1) }
  duration = i128(item.duration.micros())
  gone = i128(elapsed.micros())
  ((duration - gone) * @screen.width - gone * item.width, duration)
}
