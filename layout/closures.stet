// When each lane is closed because a protected band touches it.
import ./input { Band, Screen }
import ./timeline { Span, Timeline }

pub type Closures {
  lanes: List<Timeline>,  // A span's id is its band's position in the list of bands.
}

pub fn Closures.new(screen: Screen, bands: [Band]) -> Closures {
  var lanes = List<Timeline>()
  for lane in 0..screen.lane_count() { lanes.push(closures_of(screen, bands, lane)) }
  Closures { lanes }
}

fn closures_of(screen: Screen, bands: [Band], lane: Size) -> Timeline {
  require lane < screen.lane_count()

  var timeline = Timeline.new()
  for id, band in bands {
    if closes(screen, band, lane) {
      timeline.add(Span { from: band.from, until: band.until, id })
    }
  }

  timeline
}

fn closes(screen: Screen, band: Band, lane: Size) -> Bool {
  require lane < screen.lane_count()

  top = lane * screen.lane_height
  band.from < band.until and band.top < top + screen.lane_height and top < band.top + band.height
}

// Returns `earliest` if the lane stays open for `duration` from then. Otherwise it returns a later
// time, before which it doesn't. It gives up once that time is past `latest`.
pub fn Closures.wait_until_open(
  self,
  lane: Size,
  duration: Duration,
  earliest: Duration,
  latest: Duration,
) -> Duration {
  require lane < @lanes.size

  closures = @lanes[lane]
  var time = earliest
  for at in closures.first_unfinished(earliest)..closures.spans.size {
    span = closures.spans[at]
    if time > latest or span.from >= time + duration { break }
    time = max(time, span.until)
  }

  time
}
