// Plans a crowded two-hour video at its real size, and looks for overlaps in frames all through it.
import captions { Band, Item, Motion, Screen }
import random

const screen = Screen { width: 1920, height: 1080, lane_height: 40, gap: 16 }
const length = 2h

data Broken { rule: Text, time: Duration }

fn main() {
  var rng = random.new(7)
  items = List.filled_by(200_000, _ => Item {
    arrival: rng.below(length.micros()) * 1us,
    width: 1 + rng.below(2500),
    height: 1 + rng.below(if rng.below(10) == 0 { 130 } else { 40 }),
    priority: rng.below(1000),
    motion: if rng.below(5) == 0 { Motion.all[rng.below(3)] } else { :glide },
    duration: (3000 + rng.below(9000)) * 1ms,
  })

  subtitles = List.filled_by(length / 30s, at => Band {
    top: 950,
    height: 90,
    from: at * 30s,
    until: at * 30s + 4s,
  })

  schedule = captions.plan(screen, items, subtitles)
  for step in 1..length / 377ms {
    time = step * 377ms
    frame = schedule.positions_at(time)
    if time > 10s and frame.size < 10 { fail Broken { rule: "the screen is nearly empty", time } }
    for at, a in frame {
      right = a.x + items[a.id].width
      bottom = a.y + items[a.id].height
      if time % 30s < 4s and a.y < 1040 and bottom > 950 {
        fail Broken { rule: "in a subtitle", time }
      }

      for b in frame[..at] {
        if b.x < right
            and a.x < b.x + items[b.id].width
            and b.y < bottom
            and a.y < b.y + items[b.id].height {
          fail Broken { rule: "two items overlap", time }
        }
      }
    }
  }
}
