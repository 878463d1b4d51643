// An index of stretches of time, which finds those around a moment without looking at the rest.

// A span includes `from` and stops just short of `until`. Its id is its owner's to interpret.
pub data Span { from: Duration, until: Duration, id: Size }

pub type Timeline {
  pub readonly spans: List<Span> = [],
  // ended_by[i] is the latest end of spans[..=i]. A long span may outlast later ones, so the ends
  // themselves aren't in order and can't be searched.
  ended_by: List<Duration> = [],
}
  claim every j in 0..@spans.size {
    every i in 0..j {
      @spans[i].from <= @spans[j].from and @spans[i].id != @spans[j].id
    }
  }

  claim @ended_by.size == @spans.size
  claim every i, span in @spans { span.until <= @ended_by[i] }
  claim every j in 0..@ended_by.size {
    every i in 0..j { @ended_by[i] <= @ended_by[j] }
  }

pub fn Timeline.new() -> Timeline {
  claim result.spans.is_empty()

  Timeline {}
}

pub fn Timeline.add(edit self, span: Span) {
  proved require every other in @spans { other.id != span.id }
  claim every other: Span {
    @spans.has(other) == (other == span or (old @spans).has(other))
  }

  // It goes after every span that begins no later, and the others keep their order.
  spec place = (old @spans).partition_point(other => other.from <= span.from)
  claim @spans == (old @spans)[..place] + [span] + (old @spans)[place..]

  at = @spans.partition_point(other => other.from <= span.from)
  @spans.insert(at, span)
  @ended_by.insert(at, if at == 0 { span.until } else { max(@ended_by[at - 1], span.until) })
  spec before = @ended_by
  for later in at + 1..@ended_by.size {
    // The entries that have been passed are raised to the new span's end.
    invariant every i in 0..before.size {
      @ended_by[i] == if at < i < later { max(before[i], span.until) } else { before[i] }
    }

    if @ended_by[later] >= span.until { break }
    @ended_by[later] = span.until
  }
}

// Sorting a list costs about as much as moving it along this many times.
const few_spans = 32

// Adds spans that may be in any order.
pub fn Timeline.add_all(edit self, take spans: List<Span>) {
  proved require have_distinct_ids(@spans + spans)
  claim every span: Span {
    @spans.has(span) == ((old spans).has(span) or (old @spans).has(span))
  }

  // Adding a span moves all the later ones along. So where there are many, those are taken out and
  // sorted with them, and each then goes at the end.
  if spans.size > few_spans and spans.min_by(span => span.from) is some(first) {
    spans = @split_off(first.from) + spans
    spans.sort_by_int(span => span.from.micros())
  }

  spec kept = @spans
  for at, span in spans {
    invariant every other: Span {
      @spans.has(other) == (kept.has(other) or spans[..at].has(other))
    }

    @add(span)
  }
}

spec fn have_distinct_ids(spans: [Span]) -> Bool {
  every j in 0..spans.size {
    every i in 0..j { spans[i].id != spans[j].id }
  }
}

// Returns the position of the first span that hasn't ended by `time`.
pub fn Timeline.first_unfinished(self, time: Duration) -> Size {
  claim result <= @spans.size and every i in 0..result { @spans[i].until <= time }

  @ended_by.partition_point(end => end <= time)
}

// Makes the span with this id end at `until`, unless it has ended by `time`.
pub fn Timeline.move_end(edit self, id: Size, time: Duration, until: Duration) {
  claim @spans.size == old @spans.size
  claim every i, span in old @spans {
    @spans[i] == if span.id == id and time < span.until { Span { ..span, until } } else { span }
  }

  // A long span that's cut mustn't slow down later searches, so the ends are worked out again.
  first = @first_unfinished(time)
  @ended_by.truncate(first)
  for at in first..@spans.size {
    invariant @spans.size == old @spans.size and @ended_by.size == at
    invariant every i in 0..at { @spans[i].until <= @ended_by[i] }

    if @spans[at].id == id and time < @spans[at].until { @spans[at].until = until }
    @ended_by.push(
      if at == 0 { @spans[at].until } else { max(@ended_by[at - 1], @spans[at].until) }
    )
  }
}

// Removes the spans that begin at `time` or later, and returns them.
pub fn Timeline.split_off(edit self, time: Duration) -> List<Span> {
  claim every span: Span {
    @spans.has(span) == ((old @spans).has(span) and span.from < time)
  }

  claim every span: Span {
    result.has(span) == ((old @spans).has(span) and span.from >= time)
  }

  claim old @spans == @spans + result

  at = @spans.partition_point(span => span.from < time)
  @ended_by.truncate(at)
  @spans.split_off(at)
}
