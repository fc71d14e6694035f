// A tap releases midges, a hold picks a glowworm, and a drag makes a draft. The wheel, two fingers
// or Shift move the view.
import shading { Vec2, vec2 }
import extra/gestures { Motion, Pointers }
import ./viewer
import ./watching
import ./wishes

// A drag makes a puff each time it has gone this many pixels.
const puff_spacing = 22.0

// Even the slowest drag blows this hard.
const gentlest: F32 = 170

// A finger and a pen's tip count as this button too.
const main_button = 0

// A press that stays still for this long watches the nearest glowworm within this many pixels.
const hold_time = 500ms
const hold_reach: F32 = 20

type Deed = release | watch | blow | move_view

// A press that has stayed still, and so may yet become a hold. `first_under` is the glowworm that
// was under it as it began, which may move during the hold, and so may the view.
data Hold { began: PointerEvent, first_under: Size? }

// A press lasts until every finger has lifted, and does only the first deed that it sets out to.
// `last_puff` is where it last blew or where it began, for as long as it may blow.
type Press { deed: Deed? = none, hold: Hold? = none, last_puff: PointerEvent? = none }

// Returns false if the press has already done something else.
fn Press.settle_on(edit self, wanted: Deed) -> Bool {
  if @deed is none { @deed = wanted }
  @deed == wanted
}

var pointers = Pointers.new()
var latest = Press {}

fn in_window(x: F64, y: F64, event: PointerEvent) -> Vec2 {
  vec2(F32(x / max(event.width, 1.0)), F32(y / max(event.height, 1.0)))
}

fn in_cave(event: PointerEvent) -> Vec2 { viewer.lens.place_at(in_window(event.x, event.y, event)) }

pub fn press(event: PointerEvent) {
  if event.button != main_button { return }
  @pointers.press(event)
  if @pointers.count() == 1 {
    hold = Hold { began: event, first_under: glowworm_under(event) }
    @latest = Press { hold, last_puff: event }
    time_hold()
  } else {
    // A second finger makes it a pinch, even if neither has moved yet.
    @latest = Press { deed: @latest.deed else :move_view }
  }
}

action time_hold() {
  restart if running

  await sleep(hold_time)
  complete_hold()
}

fn glowworm_under(event: PointerEvent) -> Size? {
  pixel_size = viewer.lens.view().size.y / F32(max(event.height, 1.0))
  watching.glowworm_within(in_cave(event), hold_reach * pixel_size)
}

fn complete_hold() {
  hold = @latest.hold.take() else return
  chosen = if hold.first_under is some(id) and watching.is_alive(id) {
    id
  } else {
    glowworm_under(hold.began) else return
  }

  if @latest.settle_on(:watch) { wishes.add(:watch(chosen)) }
}

pub fn move(event: PointerEvent) {
  motion = @pointers.move(event) else return
  @latest.hold = none
  if motion.pointer_count > 1 or event.shift {
    if @latest.settle_on(:move_view) { move_view(motion, event) }
  } else {
    blow(event)
  }
}

pub fn lift(event: PointerEvent) {
  if not @pointers.lift(event) { return }

  // A busy page may hear of the lift before its timer has gone off.
  if @latest.hold is some(hold)
      and event.time_stamp - hold.began.time_stamp >= F64(hold_time.ms()) {
    complete_hold()
  }

  @latest.hold = none
  if @latest.settle_on(:release) { wishes.add(:release(in_cave(event))) }
}

pub fn cancel(event: PointerEvent) {
  @pointers.cancel(event)
  @latest.hold = none
}

// Left to itself, a browser makes a touch into a click or a long press on whatever is under the
// finger by then, which may be a card that has just opened.
pub fn keep_from_clicking(event: BasicEvent) { event.prevent_default() }

// Some browsers open their menu under a finger that's held.
pub fn keep_menu_shut(event: PointerEvent) {
  if event.touch { event.prevent_default() }
}

pub fn turn_wheel(event: PointerEvent) {
  event.prevent_default()
  move_view(gestures.wheel(event, always_zooms: true), event)
}

fn move_view(motion: Motion, event: PointerEvent) {
  from = in_window(motion.x - motion.dx, motion.y - motion.dy, event)
  viewer.drag_view(from, in_window(motion.x, motion.y, event), F32(motion.scale))
}

fn blow(event: PointerEvent) {
  last = @latest.last_puff else return
  if (event.x - last.x).hypot(event.y - last.y) < puff_spacing { return }
  if not @latest.settle_on(:blow) { return }

  stroke = in_cave(event) - in_cave(last)
  seconds = F32(max(event.time_stamp - last.time_stamp, 8.0) / 1000.0)
  velocity = stroke.normalize_or_zero() * (gentlest + stroke.length() / seconds * 0.3)
  wishes.add(:puff(in_cave(event), velocity))
  @latest.last_puff = event
}
