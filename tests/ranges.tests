// The proofs cover whatever the types allow, so they wouldn't notice if a type came to refuse more.
import captions { Delay, Distance, Length, Lifetime, Time, longest_time }

const farthest = (1 << 31) - 1

test "a distance is from 0, and a size from 1, to just below 2^31" {
  expect [-1, 0, farthest, farthest + 1].filter(n => Distance.of(n) is not none) == [0, farthest]
  expect [0, 1, farthest, farthest + 1].filter(n => Length.of(n) is not none) == [1, farthest]
}

test "an arrival may be negative, a limit may be 0, and all times go up to the longest" {
  times = [-longest_time - 1us, -longest_time, -1us, 0s, 1us, longest_time, longest_time + 1us]
  expect times.filter(time => Time.of(time) is not none)
    == [-longest_time, -1us, 0s, 1us, longest_time]
  expect times.filter(time => Delay.of(time) is not none) == [0s, 1us, longest_time]
  expect times.filter(time => Lifetime.of(time) is not none) == [1us, longest_time]
}
