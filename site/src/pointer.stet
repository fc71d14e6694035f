// A tap releases midges or picks a larva, and a drag makes a draft. The wheel, two fingers or Shift
// move the view.
import shading { Vec2, vec2 }
import extra/gestures { Motion, Pointers }
import ./viewer

// A drag makes a puff each time it has gone this many pixels.
const puff_spacing = 22.0

// Even the slowest drag blows this hard.
const gentlest: F32 = 170

// A finger and a pen's tip count as this button too.
const main_button = 0

var pointers = Pointers.new()
var last_puff: PointerEvent? = none

fn in_window(x: F64, y: F64, event: PointerEvent) -> Vec2 {
  vec2(F32(x / max(event.width, 1.0)), F32(y / max(event.height, 1.0)))
}

fn in_cave(event: PointerEvent) -> Vec2 { viewer.lens.place_at(in_window(event.x, event.y, event)) }

pub fn press(event: PointerEvent) {
  if event.button != main_button { return }
  @pointers.press(event)

  // A second finger makes it a pinch, even if neither has moved yet.
  @last_puff = if @pointers.count() == 1 { event } else { none }
}

pub fn move(event: PointerEvent) {
  motion = @pointers.move(event) else return
  if motion.pointer_count > 1 or event.shift {
    move_view(motion, event)

    // The last finger to leave a pinch doesn't mean to blow.
    @last_puff = none
  } else {
    blow(event)
  }
}

pub fn lift(event: PointerEvent) {
  if not @pointers.lift(event) { return }

  // Lamps are easier to hit from close by, but must never leave no room to tap between them.
  pixel_size = viewer.lens.view().size.y / F32(max(event.height, 1.0))
  viewer.wish_for(:tap(in_cave(event), 2.5 + pixel_size * 3.5))
}

pub fn cancel(event: PointerEvent) { @pointers.cancel(event) }

pub fn turn_wheel(event: PointerEvent) {
  event.prevent_default()
  move_view(gestures.wheel(event, always_zooms: true), event)
}

fn move_view(motion: Motion, event: PointerEvent) {
  from = in_window(motion.x - motion.dx, motion.y - motion.dy, event)
  viewer.drag_view(from, in_window(motion.x, motion.y, event), F32(motion.scale))
}

fn blow(event: PointerEvent) {
  last = @last_puff else return
  if (event.x - last.x).hypot(event.y - last.y) < puff_spacing { return }

  stroke = in_cave(event) - in_cave(last)
  seconds = F32(max(event.time_stamp - last.time_stamp, 8.0) / 1000.0)
  velocity = stroke.normalize_or_zero() * (gentlest + stroke.length() / seconds * 0.3)
  viewer.wish_for(:puff(in_cave(event), velocity))
  @last_puff = event
}
