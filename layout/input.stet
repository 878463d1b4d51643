// What a caller describes: the screen, the bands to keep clear, and the items to show.
import ./geometry { fits }

// Distances are whole numbers of any one unit, such as pixels. They have to fit in 32 bits.
pub type Distance = Int where 0 <= it < 1 << 31
pub type Length = Int where 1 <= it < 1 << 31

// About 10,000 years. An arrival, a delay and a time on screen of this size add up to less than the
// largest Duration, so no sum of times is ever clamped.
pub const longest_time = 87_660_000h

// Times count from any starting point, such as the start of a video.
pub type Time = Duration where -longest_time <= it <= longest_time
pub type Delay = Duration where 0s <= it <= longest_time
pub type Lifetime = Duration where 0s < it <= longest_time

pub data Screen {
  width: Length,
  height: Length,
  lane_height: Length,
  gap: Distance = 0,  // The least space between two items in one lane.
  // Items of this priority or higher are urgent, and cut short any lesser item that has entered and
  // is in their way, whether they're entering or being held. By default, no item is urgent.
  urgent_priority: Int? = none,
}

// A strip across the whole screen that's kept clear from `from` until just before `until`. By
// default, that's always.
pub data Band {
  top: Distance,
  height: Length,
  from: Duration = -3 * longest_time,
  until: Duration = 3 * longest_time,
} where from <= until

// A gliding item crosses the screen from right to left. The others stand in the middle of a lane,
// which is as near to the top or the bottom as it can be.
pub type Motion = glide | top | bottom

pub data Item {
  arrival: Time,
  width: Length,
  height: Length,
  priority: Int = 0,  // A higher number is more important.
  motion: Motion = :glide,
  // How long it's on screen, unless it's cut or held. Of two gliding items with the same duration,
  // the wider is the faster.
  duration: Lifetime = 8s,
  max_delay: Delay = 2s,
}

// The last moment at which an item may enter.
pub fn Item.deadline(self) -> Duration { @arrival + @max_delay }

// Returns the lane that's an item's first choice, its second and so on, counting from 0. A
// `:bottom` item counts up from the lowest of its choices, and any other down from the top.
internal fn Item.lane_of_choice(self, choice: Size, choices: Size) -> Size {
  require choice < choices

  if @motion == :bottom { choices - 1 - choice } else { choice }
}

// Whether a band would cover any of an item whose top is at `y`, if both were there at once. An
// item may not fill its last lane, and then it can pass above a band that's in it.
internal fn Band.would_cover(self, item: Item, y: Int) -> Bool {
  @top - item.height < y < @top + @height
}

// Whether an item can be on screen for so long. A stationary one can outlast its duration, and at
// most be held from the earliest time to the latest.
internal spec fn Item.can_stay(self, stay: Duration) -> Bool {
  0s < stay <= if @motion == :glide { @duration } else { 2 * longest_time }
}

// Lanes are numbered from 0 at the top. A strip at the bottom that's too low for one isn't a lane.
pub fn Screen.lane_count(self) -> Size {
  claim result * @lane_height <= @height < (result + 1) * @lane_height

  @height / @lane_height
}

// A tall item can reach into that strip, so whatever is kept for each lane is kept for it too.
internal fn Screen.lanes_with_strip(self) -> Size {
  claim (result - 1) * @lane_height < @height <= result * @lane_height

  @height.ceil_div(@lane_height)
}

internal fn Screen.is_urgent(self, item: Item) -> Bool {
  @urgent_priority is some(least) and item.priority >= least
}

// Whether an item may cut another short, which takes being urgent and the more important.
internal fn Screen.lets_cut(self, item: Item, other: Item) -> Bool {
  @is_urgent(item) and other.priority < item.priority
}

// How many neighboring lanes an item takes up.
pub fn Screen.lanes_for(self, item: Item) -> Length {
  claim (result - 1) * @lane_height < item.height <= result * @lane_height

  item.height.ceil_div(@lane_height)
}

// How many lanes, from the top, an item can have as its first without sticking out of the screen.
internal fn Screen.choices_for(self, item: Item) -> Size {
  claim every lane: Int { fits(self, item, lane) == (0 <= lane < result) }
  claim result == 0 or result - 1 + @lanes_for(item) <= @lanes_with_strip()

  if item.height > @height { return 0 }
  min((@height - item.height) / @lane_height + 1, @lane_count())
}
