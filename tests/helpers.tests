// The screens and items that the hand-written cases are made of, and how they read a schedule.
import captions { Delay, Item, Length, Placement, Schedule, Screen, Time }

// A screen that's 1,000 wide, with lanes that are 40 high. Each item below is one lane high.
pub fn lanes(count: Length) -> Screen {
  Screen { width: 1000, height: 40 * count, lane_height: 40 }
}

// The same, where items of priority 5 or higher are urgent.
pub fn urgent_lanes(count: Length) -> Screen { Screen { ..lanes(count), urgent_priority: 5 } }

// It glides for 8 s, at 150 a second, and may wait 2 s.
pub fn comment(arrival: Time, priority: Int = 0) -> Item {
  Item { arrival, width: 200, height: 40, priority }
}

// It stands from 400 to 600 for 4 s.
pub fn notice(arrival: Time, priority: Int = 0, max_delay: Delay = 2s) -> Item {
  Item { ..comment(arrival, priority), motion: :top, duration: 4s, max_delay }
}

// It glides for 10 s, at 125 a second, and doesn't wait. It's all in view after just 2 s, so a
// queue of them has round numbers.
pub fn headline(
  arrival: Time,
  priority: Int = 0,
  max_delay: Delay = 0s,
  width: Length = 250,
) -> Item {
  Item { ..comment(arrival, priority), width, duration: 10s, max_delay }
}

pub fn placements(schedule: Schedule) -> List<Placement?> {
  List.filled_by(schedule.size(), id => schedule.placement(id))
}

// Describes each item's lane and time on screen, as in "0: 2s to 6s" or "dropped".
pub fn stays(schedule: Schedule) -> List<Text> {
  placements(schedule).map(place => match place {
    some(placement) => "{placement.lane}: {placement.enters} to {placement.leaves}"
    none => "dropped"
  })
}
