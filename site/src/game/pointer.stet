// What a mouse or a finger does on the stage.
part of game

pub fn grab(event: PointerEvent) -> Grip {
  choice.note_play(@pot)
  stage = stage_of(event.width, event.height)
  take_hold(edit @current, stage, Point { x: event.x, y: event.y })
}

pub fn drag(held: Grip, event: PointerEvent, across: F64) {
  stage = stage_of(event.width, event.height)
  held.drag(edit @current, stage, Point { x: event.x, y: event.y }, across)
}

// A tap lays a shard on the ghost. After a drag, it seats if it can, except in a wager.
pub fn let_go(held: Grip, was_tap: Bool) {
  if was_tap and held is :from_ground(shard) {
    @current.pick_up(shard)
  } else {
    drop_carried()
    if held != :pot and not @current.is_wagering() { make(:press) }
  }
}

pub fn drop_carried() {
  if @current.hand?.place is some(:carried(_)) { @current.put_down() }
}
