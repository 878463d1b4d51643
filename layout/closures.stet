// Which protected bands touch each lane, and when they keep an item out of it.
import ./geometry { covers, is_up_during, meets_band, touches, uncut }
import ./input { Band, Item, Screen, Time, longest_time }
import ./timeline { Span, Timeline }

pub type Closures {
  pub readonly screen: Screen,
  pub readonly bands: List<Band>,
  lanes: List<Timeline>,  // A span's id is its band's position in the list of bands.
}
  claim @lanes.size == @screen.lanes_with_strip()
  claim every lane, timeline in @lanes { lists_closures(timeline, @screen, @bands, lane) }

spec fn lists_closures(timeline: Timeline, screen: Screen, bands: [Band], lane: Int) -> Bool {
  (every id, band in bands {
    if band.from < band.until and touches(screen, band, lane) {
      timeline.spans.has(span_of(band, id))
    }
  })
    and every span in timeline.spans {
      span.id < bands.size
        and span == span_of(bands[span.id], span.id)
        and span.from < span.until
        and touches(screen, bands[span.id], lane)
    }
}

// The part of a band that counts if it's given at `now`. That lasts no time if the band is over.
pub fn counted_from(band: Band, now: Time) -> Band {
  claim result.top == band.top and result.height == band.height and result.from >= now
  claim every time: Duration {
    (result.from <= time < result.until) == (time >= now and band.from <= time < band.until)
  }

  Band { ..band, from: max(band.from, now), until: max(band.until, now) }
}

fn span_of(band: Band, id: Size) -> Span { Span { from: band.from, until: band.until, id } }

pub fn Closures.new(screen: Screen, bands: [Band]) -> Closures {
  claim result.screen == screen and result.bands == bands

  lanes = List.filled(screen.lanes_with_strip(), Timeline.new())
  var closures = Closures { screen, bands: [], lanes }
  closures.add(bands)
  closures
}

pub fn Closures.add(edit self, bands: [Band]) {
  claim @screen == old @screen and @bands == old @bands + bands

  first = @bands.size
  @bands.extend(bands)
  for lane in 0..@lanes.size {
    // The lanes that have been passed already list the new bands.
    invariant every at, timeline in @lanes {
      lists_closures(timeline, @screen, if at < lane { @bands } else { old @bands }, at)
    }

    @lanes[lane].add_all(closures_of(@screen, @bands, first, lane))
  }
}

// Returns a span for each band that closes a lane, from the one at `first` on.
fn closures_of(screen: Screen, bands: [Band], first: Size, lane: Size) -> List<Span> {
  require lane < screen.lanes_with_strip()
  claim every span: Span {
    result.has(span)
      == (first <= span.id < bands.size
        and span == span_of(bands[span.id], span.id)
        and closes(screen, bands[span.id], lane))
  }

  claim every j in 0..result.size {
    every i in 0..j { result[i].id < result[j].id }
  }

  var spans = List<Span>()
  for id in first..bands.size {
    if closes(screen, bands[id], lane) { spans.push(span_of(bands[id], id)) }
  }

  spans
}

fn closes(screen: Screen, band: Band, lane: Size) -> Bool {
  require lane < screen.lanes_with_strip()
  claim result == (band.from < band.until and touches(screen, band, lane))

  top = lane * screen.lane_height
  band.from < band.until and band.top < top + screen.lane_height and top < band.top + band.height
}

// Looks at the bands that touch `lane`, which is one of those that an item would take up from
// `first_lane` down. Returns `earliest` if the item can enter then and be in none of them.
// Otherwise it returns a later time, before which the item can't. It gives up once that time is
// past `latest`.
pub fn Closures.wait_until_clear(
  self,
  item: Item,
  first_lane: Size,
  lane: Size,
  earliest: Duration,
  latest: Duration,
) -> Duration {
  require first_lane <= lane < @screen.lanes_with_strip(), latest <= 2 * longest_time
  claim result >= earliest
  claim if result == earliest and earliest <= latest {
    @is_clear(item, first_lane, lane, earliest.micros())
  }

  claim every time in earliest.micros()..result.micros() {
    meets_band(@screen, @bands, uncut(item, time), first_lane)
  }

  y = first_lane * @screen.lane_height
  closures = @lanes[lane]
  var time = earliest
  for at in closures.first_unfinished(earliest)..closures.spans.size {
    invariant time >= earliest
    invariant if time == earliest {
      every i in 0..at {
        closures.spans[i].until <= time or not @bands[closures.spans[i].id].would_cover(item, y)
      }
    }

    span = closures.spans[at]
    if time > latest or span.from >= time + item.duration { break }
    if time < span.until and @bands[span.id].would_cover(item, y) { time = span.until }
  }

  time
}

// Returns the first time from `from` on at which a band that touches `lane` covers an item that's
// in `first_lane`, or `until` if that's sooner.
pub fn Closures.clear_until(
  self,
  item: Item,
  first_lane: Size,
  lane: Size,
  from: Duration,
  until: Duration,
) -> Duration {
  require first_lane <= lane < @screen.lanes_with_strip(), from <= until
  claim from <= result <= until
  claim every band in @bands {
    if touches(@screen, band, lane) and covers(@screen, band, item, first_lane) {
      min(result, band.until) <= max(from, band.from)
    }
  }

  claim result == until or any band in @bands {
    covers(@screen, band, item, first_lane) and band.from <= result < band.until
  }

  y = first_lane * @screen.lane_height
  closures = @lanes[lane]
  for at in closures.first_unfinished(from)..closures.spans.size {
    span = closures.spans[at]
    if span.from >= until { break }
    if from < span.until and @bands[span.id].would_cover(item, y) { return max(from, span.from) }
  }

  until
}

// Whether an item that entered `first_lane` at a time would be in no band that touches `lane`.
pub spec fn Closures.is_clear(self, item: Item, first_lane: Int, lane: Int, enters: Int) -> Bool {
  every band in @bands {
    if touches(@screen, band, lane) and covers(@screen, band, item, first_lane) {
      not is_up_during(band, uncut(item, enters))
    }
  }
}
