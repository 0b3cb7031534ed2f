// What the mouse or a finger does on the canvas.
import shading { Vec2, vec2 }
import ../physics/ship { berth }
import ../scene/slipway
import ./board
import ./yard

// This is the pointer that's held down. A second finger is ignored.
var held: Int? = none

// Where it was pressed, until it has gone far enough from there to be a drag. This is in pixels, so
// the view's zooming doesn't count.
var resting_at: (F64, F64)? = none
const furthest_slip = 3.0

fn point_of(event: PointerEvent) -> Vec2 {
  yard.camera.to_world(
    vec2(F32(event.x / max(event.width, 1.0)), F32(event.y / max(event.height, 1.0)))
  )
}

pub fn press(event: PointerEvent) {
  if event.button != 0 or (@held is some(id) and id != event.id) { return }
  (@held, @resting_at) = (event.id, (event.x, event.y))
  point = point_of(event)
  if board.tool is none { yard.put_hand(point) }
  if yard.is_launched { return }
  if board.tool is not none {
    board.extend_stroke(berth.to_local(point))
  } else if yard.design.hull().contains(berth.to_local(point)) {
    board.pick_up(:reshape)
  } else if (point - slipway.blocks_at).length() < 1.2 {
    yard.knock_away_blocks()
  }
}

pub fn move(event: PointerEvent) {
  if @held != event.id { return }
  if board.tool is none { yard.put_hand(point_of(event)) }
  if @resting_at is some((x, y)) and (event.x - x).hypot(event.y - y) > furthest_slip {
    @resting_at = none
  }

  is_drag = @resting_at is none
  board.follow_pointer(berth.to_local(point_of(event)), is_drag)
}

pub fn release(event: PointerEvent) {
  if @held == event.id and not board.stroke.is_empty() { board.finish_stroke() }
  cancel(event)
}

pub fn cancel(event: PointerEvent) {
  if @held != event.id { return }
  @held = none
  board.drop_stroke()
  yard.put_hand(none)
}
