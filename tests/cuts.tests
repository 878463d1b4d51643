// What the tests of cutting and holding items have in common.
import captions { Delay, Item, Length, Schedule, Screen, Time }

// A screen that's 1,000 wide, with lanes that are 40 high.
pub fn lanes(count: Length) -> Screen {
  Screen { width: 1000, height: 40 * count, lane_height: 40 }
}

// It glides for 8 s, at 150 a second.
pub fn comment(arrival: Time) -> Item { Item { arrival, width: 200, height: 40 } }

// It stands from 400 to 600 for 4 s.
pub fn notice(arrival: Time, priority: Int = 0, max_delay: Delay = 2s) -> Item {
  Item { ..comment(arrival), motion: :top, duration: 4s, priority, max_delay }
}

// Describes each item's lane and time on screen, as in "0: 2s to 6s" or "dropped".
pub fn stays(schedule: Schedule) -> List<Text> {
  List.filled_by(schedule.size(), id => match schedule.placement(id) {
    some(placement) => "{placement.lane}: {placement.enters} to {placement.leaves}"
    none => "dropped"
  })
}
