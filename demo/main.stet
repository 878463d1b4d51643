// Draws comments over a pretend video, a frame every two seconds. Distances here are in characters.
import captions { Band, Item, Length, Motion, Schedule, Screen, Time }

const screen = Screen { width: 60, height: 4, lane_height: 1, gap: 2 }

// The bottom row is kept clear while this is up.
const subtitle = Band { top: 3, height: 1, from: 3s, until: 7s }
const subtitle_text = "[ And the heron takes off. ]"

data Comment { at: Time, text: Text, priority: Int = 0, motion: Motion = :glide }

const comments: List<Comment> = [
  Comment { at: 0s, text: "first!" },
  Comment { at: 0s, text: "* Welcome to the stream *", priority: 9, motion: :top },
  Comment { at: 0.5s, text: "hello from Lisbon" },
  Comment { at: 1.5s, text: "is that a heron or a crane?", priority: 1 },
  Comment { at: 2.5s, text: "lol", priority: -1 },
  Comment { at: 2.5s, text: "buy cheap followers", priority: -9 },
  Comment { at: 3s, text: "a heron, look at the neck", priority: 1 },
  Comment { at: 3s, text: "wow" },
  Comment { at: 4s, text: "so graceful" },
  Comment { at: 4.5s, text: "there it goes!" },
  Comment { at: 6s, text: "Next up: otters", priority: 9, motion: :bottom },
]

fn item_for(comment: Comment) -> Item {
  // A real program would measure the text in its font, and leave out any that has no width.
  width = Length.of(comment.text.size) else panic("a comment is empty")
  Item {
    arrival: comment.at,
    width,
    height: 1,
    priority: comment.priority,
    motion: comment.motion,
    duration: if comment.motion == :glide { 6s } else { 4s },
    max_delay: 1s,
  }
}

// Writes as much of the text as is on the screen.
fn write(edit row: List<u8>, x: Int, text: Str) {
  for offset, byte in text.bytes {
    if 0 <= x + offset < row.size { row[x + offset] = byte }
  }
}

fn print_frame(schedule: Schedule, time: Duration) {
  var rows = List.filled(screen.height, List.filled(screen.width, u8(' ')))
  if subtitle.from <= time < subtitle.until {
    write(edit rows[subtitle.top], (screen.width - subtitle_text.size) / 2, subtitle_text)
  }

  for position in schedule.positions_at(time) {
    write(edit rows[position.y], position.x, comments[position.id].text)
  }

  Console.print("+{"- {time} ".pad_end(screen.width, '-')}+")
  for row in rows { Console.print("|{row.utf8_lossy()}|") }
}

fn main() {
  schedule = captions.plan(screen, comments.map(item_for), [subtitle])
  for second in 2..=8 by 2 { print_frame(schedule, second * 1s) }
  Console.print("+{"-".repeat(screen.width)}+")

  for id, comment in comments {
    match schedule.placement(id) {
      none => Console.print("dropped: {comment.text}")
      some(placement) => if placement.enters > comment.at {
        Console.print("delayed by {(placement.enters - comment.at).ms()} ms: {comment.text}")
      }
    }
  }
}
