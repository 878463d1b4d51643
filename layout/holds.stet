// How long a stationary item can be kept where it is.
part of board

// Keeps a stationary item that's showing at `now` until a later time, or for as long as that's
// safe. A cut is never put off. Whatever hasn't entered has to have been withdrawn.
pub fn Board.hold(edit self, id: Size, until: Time, now: Time) {
  require id < @items.size
  proved require @has_only_entered(now)

  slot = @slots[id] else return
  if @items[id].motion == :glide or slot.is_cut or not (now < slot.leaves < until) { return }
  @retime(id, Slot { ..slot, leaves: @safe_until(id, slot, until) }, now)
}

// Returns the latest time, up to `until`, at which a stationary item can leave its slot without
// having met a band or a gliding item.
fn Board.safe_until(self, id: Size, slot: Slot, until: Time) -> Duration {
  item = @items[id]
  var leaves: Duration = until
  for lane in slot.lane..slot.lane + @screen.lanes_for(item) {
    leaves = @unreached_until(item, lane, slot.leaves, leaves)
    leaves = @closures.clear_until(item, slot.lane, lane, slot.leaves, leaves)
  }

  leaves
}

// Returns the first time from `from` on at which a gliding item in this lane gets to where a
// stationary one stands, or `until` if that's sooner.
fn Board.unreached_until(
  self,
  item: Item,
  lane: Size,
  from: Duration,
  until: Duration,
) -> Duration {
  require lane < @screen.lanes_with_strip()

  traffic = @traffic[lane]
  var first = until
  for at in traffic.first_unfinished(from)..traffic.spans.size {
    span = traffic.spans[at]
    other = @items[span.id]
    if other.motion != :glide { continue }

    // It may have gone past already, or be cut before it gets there.
    reaches = span.from + motion.time_to_reach(@screen, other, item)
    if from <= reaches < span.until { first = min(first, reaches) }
  }

  first
}
