import random

fn timeline_of(stretches: [(u8, u8)]) -> Timeline {
  var timeline = Timeline.new()
  for id, (from, length) in stretches {
    timeline.add(Span { from: Int(from) * 1s, until: (Int(from) + length) * 1s, id })
  }

  timeline
}

test "a long span is found after shorter ones that began later have ended" {
  timeline = timeline_of([(20, 1), (30, 1), (10, 50), (0, 5)])
  expect timeline.spans.map(span => span.id) == [3, 2, 0, 1]
  expect timeline.first_unfinished(40s) == 1
  expect timeline.first_unfinished(60s) == 4
}

test "the search agrees with a scan from the start" (stretches: List<(u8, u8)>, second: u8) {
  timeline = timeline_of(stretches)
  time = Int(second) * 1s
  expect timeline.spans.size == stretches.size
  expect timeline.spans.map(span => span.from).is_sorted()
  expected = timeline.spans.find_where(span => span.until > time) else timeline.spans.size
  expect timeline.first_unfinished(time) == expected
}

test "the search agrees with a scan after cuts" (stretches: List<(u8, u8)>, cuts: List<u8>) {
  var timeline = timeline_of(stretches)
  order = timeline.spans.map(span => span.id)
  for id, second in cuts {
    timeline.move_end(id, Int(second) * 1s, until: Int(second) * 1s)
  }

  expect timeline.spans.map(span => span.id) == order
  for span in timeline.spans {
    (from, length) = stretches[span.id]
    whole = Int(from) + length
    expect span.until == 1s * if cuts.get(span.id) is some(cut) { min(whole, cut) } else { whole }
  }

  for second in 0..512 {
    expected = timeline.spans.find_where(span => span.until > second * 1s) else timeline.spans.size
    expect timeline.first_unfinished(second * 1s) == expected
  }
}

test "a span whose end is put off is found until then, unless it had already ended" {
  var timeline = timeline_of([(0, 5), (1, 5), (10, 5)])
  for id in [0, 1] { timeline.move_end(id, 5s, until: 30s) }
  expect timeline.spans.map(span => span.until) == [5s, 30s, 15s]
  expect timeline.first_unfinished(29s) == 1
  expect timeline.first_unfinished(30s) == 3
}

test "adding a few spans or many at once gives what adding each would" (seed: Int) {
  var rng = random.new(seed)
  stretches = List.filled_by(100, _ => (u8(rng.below(256)), u8(rng.below(20))))
  whole = timeline_of(stretches)
  known = each(0, 100 - few_spans - 1, 100 - few_spans, 100)
  var timeline = timeline_of(stretches[..known])
  timeline.add_all(whole.spans.filter(span => span.id >= known).sorted_by(span => span.id))
  expect timeline == whole
}
