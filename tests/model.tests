// A slow scheduler, written from the spec's words, which tries every lane at every microsecond. It
// calls none of the package's code.
import captions { Band, Item, Placement, Screen }

pub type Model {
  screen: Screen,
  bands: List<Band>,
  items: List<Item> = [],
  pub readonly placements: List<Placement?> = [],
  taken_down: Set<Int> = Set(),
  cut_short: Set<Int> = Set(),
}

pub fn Model.new(screen: Screen, bands: [Band]) -> Model { Model { screen, bands } }

pub fn Model.add(edit self, items: [Item], now: Duration) {
  // With no items, planning again has to come to the same as only moving the clock.
  @items.extend(items)
  @placements.grow_by(items.size, none)
  @plan(now)
}

pub fn Model.take_down(edit self, ids: [Size], now: Duration) {
  if ids.is_empty() { return }
  for id in ids {
    @taken_down.add(id)
    if @has_entered(id, now) { @cut(id, now) }
  }

  @plan(now)
}

pub fn Model.add_bands(edit self, bands: [Band], now: Duration) {
  if bands.is_empty() { return }
  for given in bands {
    if given.until <= now { continue }
    band = Band { ..given, from: max(given.from, now) }
    @bands.push(band)
    for id in 0..@items.size {
      placement = @placements[id] else continue
      if placement.enters < now and @meets(band, @items[id], placement) { @cut(id, band.from) }
    }
  }

  @plan(now)
}

pub fn Model.hold(edit self, ids: [Size], until: Duration, now: Duration) {
  if ids.is_empty() { return }
  ends = ids.map(id => @end_of_hold(id, until, now))
  for at, id in ids {
    end = ends[at] else continue

    // Whatever would run into the notice in its next microsecond is cut.
    while @placements[id] is some(placement) and placement.leaves < end {
      longer = Placement { ..placement, leaves: placement.leaves + 1us }
      for other in @entered_in_the_way(id, longer, now) { @cut(other, placement.leaves) }
      @placements[id] = longer
    }
  }

  @plan(now)
}

// A notice stays one microsecond more for as long as that puts it in no band, and in the way of
// nothing that has entered, apart from lesser items if it's urgent.
fn Model.end_of_hold(self, id: Int, until: Duration, now: Duration) -> Duration? {
  item = @items[id]
  if item.motion == :glide or not @has_entered(id, now) or @cut_short.has(id) { return none }
  var held = try @placements[id]
  while now < held.leaves < until {
    longer = Placement { ..held, leaves: held.leaves + 1us }
    if @bands.any(band => @meets(band, item, longer)) { break }
    if @entered_in_the_way(id, longer, now).any(other => not @may_cut(item, other)) { break }
    held = longer
  }

  held.leaves
}

fn Model.entered_in_the_way(self, id: Int, placement: Placement, now: Duration) -> List<Int> {
  @in_the_way(@items[id], placement).filter(other => other != id and @has_entered(other, now))
}

fn Model.is_urgent(self, item: Item) -> Bool {
  @screen.urgent_priority is some(urgent) and item.priority >= urgent
}

fn Model.may_cut(self, item: Item, other: Int) -> Bool {
  @is_urgent(item) and @items[other].priority < item.priority
}

fn Model.has_entered(self, id: Int, now: Duration) -> Bool {
  @placements[id] is some(placement) and placement.enters < now
}

fn Model.cut(edit self, id: Int, time: Duration) {
  if edit @placements[id] is some(placement) and time < placement.leaves {
    placement.leaves = time
    @cut_short.add(id)
  }
}

fn Model.plan(edit self, now: Duration) {
  before = copy @placements
  var waiting = List<Int>()
  for id in 0..@items.size {
    if @has_entered(id, now) { continue }
    @placements[id] = none
    if not @taken_down.has(id) { waiting.push(id) }
  }

  while not waiting.is_empty() {
    var best = 0
    for at, id in waiting {
      if goes_before(@items[id], @items[waiting[best]]) { best = at }
    }

    id = waiting.remove(best)
    placement = @first_safe_placement(@items[id], before[id]?.lane, now) else continue
    for other in @in_the_way(@items[id], placement) { @make_way(other, @items[id], placement) }
    @placements[id] = placement
  }
}

// A gliding item is cut as the urgent one enters. A stationary one loses a microsecond at a time,
// until it's out of the way.
fn Model.make_way(edit self, id: Int, urgent: Item, placement: Placement) {
  if @items[id].motion == :glide { @cut(id, placement.enters) }
  while @in_the_way(urgent, placement).has(id) and @placements[id] is some(theirs) {
    @cut(id, theirs.leaves - 1us)
  }
}

fn goes_before(a: Item, b: Item) -> Bool {
  a.priority > b.priority or (a.priority == b.priority and a.arrival < b.arrival)
}

fn Model.first_safe_placement(self, item: Item, had_lane: Size?, now: Duration) -> Placement? {
  var lanes = List.filled_by(@screen.height / @screen.lane_height, lane => lane)
  if item.motion == :bottom { lanes.reverse() }
  for delay in 0..=item.max_delay.micros() {
    enters = item.arrival + delay * 1us
    if enters < now { continue }
    safe = lanes
      .map(lane => Placement { lane, enters, leaves: enters + item.duration })
      .filter(placement => @is_safe(item, placement, now))
    if @is_urgent(item)
        and safe.first_where(placement => placement.lane == had_lane) is some(same)
        and @in_the_way(item, same).is_empty() {
      return same
    }

    if safe.min_by(placement => @cost(item, placement)) is some(best) { return best }
  }

  none
}

// Whether a placement needs a cut, the highest priority that it cuts, and how many items it cuts.
fn Model.cost(self, item: Item, placement: Placement) -> (Bool, Int, Int) {
  priorities = @in_the_way(item, placement).map(id => @items[id].priority)
  if priorities.max() is some(highest) { (true, highest, priorities.size) } else { (false, 0, 0) }
}

// An urgent item needn't be safe from lesser ones that have entered.
fn Model.is_safe(self, item: Item, placement: Placement, now: Duration) -> Bool {
  if placement.lane * @screen.lane_height + item.height > @screen.height { return false }
  if @bands.any(band => @meets(band, item, placement)) { return false }
  @in_the_way(item, placement).all(id => @has_entered(id, now) and @may_cut(item, id))
}

fn Model.in_the_way(self, item: Item, placement: Placement) -> List<Int> {
  top = placement.lane * @screen.lane_height
  var ids = List<Int>()
  for id, other in @items {
    theirs = @placements[id] else continue
    their_top = theirs.lane * @screen.lane_height
    if top >= their_top + other.height or their_top >= top + item.height { continue }
    if placement.enters >= theirs.leaves or theirs.enters >= placement.leaves { continue }
    if not @stays_left_of(item, placement, other, theirs)
        and not @stays_left_of(other, theirs, item, placement) {
      ids.push(id)
    }
  }

  ids
}

// Whether any row of the band is one of the item's while both are there.
fn Model.meets(self, band: Band, item: Item, placement: Placement) -> Bool {
  if max(band.from, placement.enters) >= min(band.until, placement.leaves) { return false }
  top = placement.lane * @screen.lane_height
  for y in band.top..band.top + band.height {
    if top <= y < top + item.height { return true }
  }

  false
}

fn Model.stays_left_of(self, a: Item, of_a: Placement, b: Item, of_b: Placement) -> Bool {
  for time in max(of_a.enters, of_b.enters).micros()..=min(of_a.leaves, of_b.leaves).micros() {
    (a_left, a_parts) = @exact_left(a, time - of_a.enters.micros())
    (b_left, b_parts) = @exact_left(b, time - of_b.enters.micros())
    if (a_left + (a.width + @screen.gap) * a_parts) * b_parts > b_left * a_parts { return false }
  }

  true
}

// An item's left edge, as a numerator and a denominator.
fn Model.exact_left(self, item: Item, elapsed: Int) -> (Int, Int) {
  if item.motion != :glide { return ((@screen.width - item.width) >> 1, 1) }
  duration = item.duration.micros()
  (@screen.width * (duration - elapsed) - item.width * elapsed, duration)
}
