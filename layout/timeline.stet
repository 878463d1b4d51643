// An index of stretches of time, which finds those around a moment without looking at the rest.

// A span includes `from` and stops just short of `until`. Its id is its owner's to interpret.
pub data Span { from: Duration, until: Duration, id: Size }

pub type Timeline {
  pub readonly spans: List<Span> = [],  // These are in order of `from`.
  // ended_by[i] is the latest end of spans[..=i]. A long span may outlast later ones, so the ends
  // themselves aren't in order and can't be searched.
  ended_by: List<Duration> = [],
}

pub fn Timeline.new() -> Timeline { Timeline {} }

pub fn Timeline.add(edit self, span: Span) {
  at = @spans.partition_point(other => other.from <= span.from)
  @spans.insert(at, span)
  @ended_by.insert(at, if at == 0 { span.until } else { max(@ended_by[at - 1], span.until) })
  for later in at + 1..@ended_by.size {
    if @ended_by[later] >= span.until { break }
    @ended_by[later] = span.until
  }
}

// Returns the position of the first span that hasn't ended by `time`.
pub fn Timeline.first_unfinished(self, time: Duration) -> Size {
  @ended_by.partition_point(end => end <= time)
}

// Removes the spans that begin at `time` or later, and returns them.
pub fn Timeline.split_off(edit self, time: Duration) -> List<Span> {
  at = @spans.partition_point(span => span.from < time)
  @ended_by.truncate(at)
  @spans.split_off(at)
}
