// Turns held keys and a dragged pointer into steering.
import ./paint/camera
import ./rules/ring { Ring }
import ./rules/steering { Aim, Steering }

// Dragging a meter to the right takes this many meters off the radius.
const tightening_per_meter = 0.45

// `wanted` is where the drag has put the ring so far. The real one follows as fast as keys would
// move it. `x` and `y` are in the window, since the canvas moves when a run starts from the menu.
data Drag { pointer: Int, x: F64, y: F64, wanted: Ring }

// These are physical keys, so one is still let go if Shift has been pressed meanwhile.
var held_keys = Set<Text>()
var drag: Drag? = none

type Direction = left | right | up | down

table direction_of(code: Str) -> Direction? {
  "ArrowLeft" or "KeyA"  => :left
  "ArrowRight" or "KeyD" => :right
  "ArrowUp" or "KeyW"    => :up
  "ArrowDown" or "KeyS"  => :down
  else                   => none
}

fn push(direction: Direction) -> F64 {
  if @held_keys.any(code => direction_of(code) == direction) { 1.0 } else { 0.0 }
}

pub fn steering_for(ring: Ring) -> Steering {
  if @held_keys.is_empty() and @drag is some(drag) {
    return Aim { y: drag.wanted.y, radius: drag.wanted.radius }.steering_for(ring)
  }

  Steering { widen: push(:left) - push(:right), climb: push(:up) - push(:down) }
}

pub fn is_steering_key(event: KeyEvent) -> Bool {
  direction_of(event.code) is not none and not (event.ctrl or event.meta or event.alt)
}

// Every screen calls this, since a key that's pressed there may still be down when a run begins.
pub fn hold_key(event: KeyEvent) {
  if is_steering_key(event) { @held_keys.add(event.code) }
}

pub fn let_go_of_key(event: KeyEvent, ring: Ring) {
  if not @held_keys.has(event.code) { return }
  @held_keys.swap_remove(event.code)
  if @held_keys.is_empty() { carry_on_from(ring) }
}

// A drag that's held goes on from this ring, and whatever the pointer has done so far is dropped.
pub fn carry_on_from(ring: Ring) {
  if edit @drag is some(drag) { drag.wanted = ring }
}

pub fn start_drag(event: PointerEvent, ring: Ring) {
  if event.button != 0 or @drag is not none { return }
  @drag = Drag { pointer: event.id, x: event.client_x, y: event.client_y, wanted: ring }
}

pub fn move_drag(event: PointerEvent) {
  last = @drag else return
  if last.pointer != event.id { return }

  scale = camera.scale_for(event.width, event.height) else return
  y = last.wanted.y - (event.client_y - last.y) / scale
  radius = last.wanted.radius - (event.client_x - last.x) / scale * tightening_per_meter
  @drag = Drag {
    ..last,
    x: event.client_x,
    y: event.client_y,
    wanted: Ring { ..last.wanted, y, radius }.confined(),
  }
}

pub fn end_drag(event: PointerEvent) {
  if @drag?.pointer == event.id { @drag = none }
}

pub fn forget_keys() { @held_keys = Set<Text>() }
pub fn forget_drag() { @drag = none }
