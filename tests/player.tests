// Plays placements one microsecond after another, moving each item a step at a time. It calls none
// of the package's code.
import captions { Item, Placement, Position, Screen }

// `ahead` is how far rounding has put an item ahead of itself, in 1/duration parts of a pixel.
data Moving { position: Position, ahead: Int = 0 }

// Returns what's on screen at each microsecond from `from` up to `until`, in order of id.
pub fn play(
  screen: Screen,
  items: [Item],
  placements: [Placement?],
  from: Int,
  until: Int,
) -> List<List<Position>> {
  var frames = List<List<Position>>(), moving = List<Moving>()
  for now in from..until {
    moving.retain(sprite => placements[sprite.position.id]?.leaves != now * 1us)
    for id, item in items {
      placement = placements[id] else continue
      if placement.enters != now * 1us { continue }
      x = if item.motion == :glide { Int(screen.width) } else { (screen.width - item.width) >> 1 }
      moving.push(Moving { position: Position { id, x, y: placement.lane * screen.lane_height } })
    }

    frames.push(moving.map(sprite => sprite.position).sorted_by(position => position.id))
    for edit sprite in moving {
      item = items[sprite.position.id]
      if item.motion != :glide { continue }
      sprite.ahead -= screen.width + item.width
      while sprite.ahead < 0 {
        sprite.ahead += item.duration.micros()
        sprite.position.x -= 1
      }
    }
  }

  frames
}
