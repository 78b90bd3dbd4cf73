// The keys that are held to walk and turn, and the keys and the drag that look around.
import extra/gestures
import ./game

type Move = forward | backward | left | right

// These go by a key's place, so that WASD suits any keyboard.
table move_for(code: Str) -> Move? {
  "ArrowUp" or "KeyW"    => :forward
  "ArrowDown" or "KeyS"  => :backward
  "ArrowLeft" or "KeyA"  => :left
  "ArrowRight" or "KeyD" => :right
  else                   => none
}

// The slope by which one press tilts the view.
table tilt_for(code: Str) -> F64? {
  "PageUp"   => 0.1
  "PageDown" => -0.1
  else       => none
}

var held = Set<Move>()
var seconds_turning = 0.0
var pointers = gestures.Pointers.new()

pub fn press_key(event: KeyEvent) {
  if event.in_text_field or event.ctrl or event.meta or event.alt { return }

  // Once the day is over, these keys are left to scroll the table of peaks.
  if tilt_for(event.code) is some(slope) and game.flight is none {
    event.prevent_default()
    return game.look_up(slope)
  }

  move = move_for(event.code) else return
  event.prevent_default()

  // A key that's still down mustn't carry her over the top that she has just stopped on.
  if event.repeat { return }
  @held.add(move)
  if move == :forward { game.go(:forward) } else if move == :backward { game.go(:backward) }
}

pub fn release_key(event: KeyEvent) { release(move_for(event.code) else return) }

pub fn release_all() {
  for move in Move.all { release(move) }
}

fn release(move: Move) {
  if not @held.has(move) { return }
  @held.swap_remove(move)
  gait = game.walker?.gait
  if (move == :forward and gait == :forward) or (move == :backward and gait == :backward) {
    game.go(:standing)
  }
}

// A key that's let go in another window is never reported.
task release_on_blur {
  loop {
    await Window.wait_for(["blur"])
    release_all()
  }
}

// How hard she's turning in this frame. It starts gently, so that a tap makes a fine adjustment.
pub fn turning(seconds: F64) -> F64 {
  way = (if @held.has(:right) { 1.0 } else { 0.0 }) - (if @held.has(:left) { 1.0 } else { 0.0 })
  @seconds_turning = if way == 0.0 { 0.0 } else { @seconds_turning + seconds }
  way * min(0.25 + 2.0 * @seconds_turning, 1.0)
}

pub fn press_pointer(event: PointerEvent) { @pointers.press(event) }
pub fn cancel_pointer(event: PointerEvent) { @pointers.cancel(event) }

pub fn move_pointer(event: PointerEvent) {
  motion = @pointers.move(event) else return
  game.drag(motion.dx, motion.dy, event.width, event.height)
}

pub fn lift_pointer(event: PointerEvent) { @pointers.lift(event) }
