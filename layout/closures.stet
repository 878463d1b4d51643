// When each lane is closed because a protected band touches it.
import ./geometry { is_closed, touches }
import ./input { Band, Lifetime, Screen, longest_time }
import ./timeline { Span, Timeline }

pub type Closures {
  pub readonly screen: Screen,
  pub readonly bands: List<Band>,
  lanes: List<Timeline>,  // A span's id is its band's position in the list of bands.
}
  claim @lanes.size == @screen.lane_count()
  claim every lane, timeline in @lanes { lists_closures(timeline, @screen, @bands, lane) }

spec fn lists_closures(timeline: Timeline, screen: Screen, bands: [Band], lane: Int) -> Bool {
  (every id, band in bands {
    if band.from < band.until and touches(screen, band, lane) {
      timeline.spans.has(span_of(band, id))
    }
  })
    and every span in timeline.spans {
      span.id < bands.size
        and span == span_of(bands[span.id], span.id)
        and span.from < span.until
        and touches(screen, bands[span.id], lane)
    }
}

fn span_of(band: Band, id: Size) -> Span { Span { from: band.from, until: band.until, id } }

pub fn Closures.new(screen: Screen, bands: [Band]) -> Closures {
  claim result.screen == screen and result.bands == bands

  var lanes = List<Timeline>()
  for lane in 0..screen.lane_count() { lanes.push(closures_of(screen, bands, lane)) }

  Closures { screen, bands, lanes }
}

fn closures_of(screen: Screen, bands: [Band], lane: Size) -> Timeline {
  require lane < screen.lane_count()
  claim lists_closures(result, screen, bands, lane)

  var timeline = Timeline.new()
  for id, band in bands {
    if closes(screen, band, lane) { timeline.add(span_of(band, id)) }
  }

  timeline
}

fn closes(screen: Screen, band: Band, lane: Size) -> Bool {
  require lane < screen.lane_count()
  claim result == (band.from < band.until and touches(screen, band, lane))

  top = lane * screen.lane_height
  band.from < band.until and band.top < top + screen.lane_height and top < band.top + band.height
}

// Returns `earliest` if the lane stays open for `duration` from then. Otherwise it returns a later
// time, before which it doesn't. It gives up once that time is past `latest`.
pub fn Closures.wait_until_open(
  self,
  lane: Size,
  duration: Lifetime,
  earliest: Duration,
  latest: Duration,
) -> Duration {
  require lane < @screen.lane_count(), latest <= 2 * longest_time
  claim result >= earliest
  claim if result == earliest and earliest <= latest {
    not is_closed(@screen, @bands, lane, earliest.micros(), duration.micros())
  }

  claim every time in earliest.micros()..result.micros() {
    is_closed(@screen, @bands, lane, time, duration.micros())
  }

  closures = @lanes[lane]
  var time = earliest
  for at in closures.first_unfinished(earliest)..closures.spans.size {
    span = closures.spans[at]
    if time > latest or span.from >= time + duration { break }
    time = max(time, span.until)
  }

  time
}
