import captions { Delay, Item, Length, Placement, Schedule, Screen, Time }

// A screen that's 1,000 wide, with lanes that are 20 high.
pub fn screen_with(lane_count: Length) -> Screen {
  Screen { width: 1000, height: 20 * lane_count, lane_height: 20 }
}

// An item that takes 10 s to cross. If it's 250 wide, it's all in view after 2 s.
pub fn comment(
  arrival: Time,
  width: Length = 250,
  max_delay: Delay = 0s,
  priority: Int = 0,
) -> Item {
  Item { arrival, width, height: 20, duration: 10s, max_delay, priority }
}

pub fn placements(schedule: Schedule) -> List<Placement?> {
  List.filled_by(schedule.size(), id => schedule.placement(id))
}

// Describes each item's lane and entry time, as in "0 at 2s" or "dropped".
pub fn outcomes(schedule: Schedule) -> List<Text> {
  List.filled_by(schedule.size(), id => match schedule.placement(id) {
    some(placement) => "{placement.lane} at {placement.enters}"
    none => "dropped"
  })
}
