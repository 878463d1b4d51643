// This file is only here for its proofs. It has no "pub module" line, so the package's users can't
// import it.
import cost
import ./captions { Schedule, Time }

// A frame that brings nothing new costs next to nothing, however much is planned.
pub fn add_nothing(edit schedule: Schedule, now: Time) {
  claim cost.steps() <= 10

  schedule.add([], now)
}
