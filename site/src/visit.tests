// A tab together with twins of its world and its view, for tests that have to know what the page
// should be showing. Whatever a method does to the tab, it does to the twins too.
import shading { Vec2, vec2 }
import test_tabs { BrowserTab, wait }
import ./camera { Camera }
import ./caves { cave_after, run }
import ./tabs { open_window, press_pixel, watched_in }
import ./world { World }

pub data Visit {
  tab: BrowserTab,
  world: World,
  lens: Camera,
  width: Int,
  height: Int,
  frame_rate: Int = 60,
}

// It's paused as soon as it opens, which is three frames in.
pub fn Visit.new(
  cave: Int,
  width: Int,
  height: Int,
  has_touch_screen: Bool = false,
  is_for_pictures: Bool = false,
) -> Visit {
  tab = open_window(
    cave,
    width,
    height,
    has_touch_screen: has_touch_screen,
    is_for_pictures: is_for_pictures,
  )
  tab.press("p")
  var lens = Camera()
  lens.resize(F32(width) / F32(height))
  Visit { tab, world: cave_after(50ms, cave: cave), lens, width, height }
}

// The window has the cave's own shape, as `color_in_cave` needs.
pub fn Visit.for_pictures(cave: Int, has_touch_screen: Bool = false) -> Visit {
  Visit(cave, 880, 500, has_touch_screen: has_touch_screen, is_for_pictures: true)
}

// Draws one frame, which stays on the canvas until the next is drawn.
pub fn Visit.draw(self) {
  @tab.set_gpu_drawing(true)
  wait(@frame_time())
  @tab.set_gpu_drawing(false)
}

// ## Time

// It's rounded up, so that a frame always comes in this time.
fn Visit.frame_time(self) -> Duration { 1ms * 1000.ceil_div(@frame_rate) }

// Fewer frames make a long test quicker. Change it only while the cave is paused.
pub fn Visit.set_frame_rate(edit self, per_second: Int) {
  @tab.set_frame_rate(per_second)
  @frame_rate = per_second
}

// How many of the cave's seconds Hurry fits into one of the viewer's. A frame takes 12 steps at
// most. Where that limit bites, every wait has to be a whole number of frames, or a key that's
// pressed between two would bring an extra frame, and the tab would run ahead of its twin.
fn Visit.hurried_speed(self) -> Int { min(6, 12 * @frame_rate / 60) }

// Lets the viewer's time pass, in a cave that's already running.
pub fn Visit.pass(edit self, time: Duration, is_hurried: Bool = false) {
  wait(time)
  run(edit @world, if is_hurried { time * @hurried_speed() } else { time })
}

// Runs a paused cave for this much of the viewer's time, and pauses it again.
pub fn Visit.play(edit self, time: Duration, is_hurried: Bool = false) {
  @tab.press(if is_hurried { "h" } else { "p" })
  @pass(time, is_hurried: is_hurried)
  @tab.press("p")
}

// Takes the cave on by this many of its own seconds, and leaves it paused. It hurries through as
// many of them as make a whole number of frames.
pub fn Visit.skip(edit self, seconds: Int) {
  var hurried = seconds
  while hurried * 1000 % @hurried_speed() != 0 { hurried -= 1 }

  @play(1s * hurried / @hurried_speed(), is_hurried: true)
  if hurried < seconds { @play(1s * (seconds - hurried)) }
}

// ## The view

pub table ViewKey | key: Str | shift: Vec2   | scale: F32 {
  closer          | "+"      | vec2(0, 0)    | 2
  wider           | "-"      | vec2(0, 0)    | 0.5
  left            | "left"   | vec2(0.1, 0)  | 1
  right           | "right"  | vec2(-0.1, 0) | 1
  up              | "up"     | vec2(0, 0.1)  | 1
  down            | "down"   | vec2(0, -0.1) | 1
}

// The view that these keys would lead to.
pub fn Visit.lens_after(self, keys: [ViewKey]) -> Camera {
  var lens = @lens
  for key in keys { lens.drag(vec2(0.5, 0.5), key.shift + 0.5, key.scale) }

  lens
}

pub fn Visit.move_view(edit self, keys: [ViewKey]) {
  for key in keys { @tab.press(key.key) }
  @lens = @lens_after(keys)
}

// Presses the arrow keys until a place is within `slack` of a point in the window, or until the
// view can go no farther.
pub fn Visit.steer(edit self, place: Vec2, to: Vec2, slack: F32) {
  for key in [ViewKey.left, :right, :up] {
    for _ in 0..40 {
      if (to - @lens.in_window(place)).dot(key.shift.normalize_or_zero()) < slack { break }
      @move_view([key])
    }
  }
}

// Waits for the view to come to rest, after Watch has picked a glowworm.
pub fn Visit.finish_glide(edit self) {
  wait(3s)
  @lens.glide_to(@world.stars[@watched()].at + vec2(0, 25), 4)
  @lens.advance(10)
}

pub fn Visit.resize(edit self, width: Int, height: Int) {
  @tab.resize(width, height)
  wait(@frame_time())
  (@width, @height) = (width, height)
  @lens.resize(F32(width) / F32(height))
}

pub fn Visit.pixel_of(self, place: Vec2) -> (F64, F64) {
  at = @lens.in_window(place)
  (F64(at.x) * F64(@width), F64(at.y) * F64(@height))
}

pub fn Visit.place_at(self, x: F64, y: F64) -> Vec2 {
  @lens.place_at(vec2(F32(x / F64(@width)), F32(y / F64(@height))))
}

// ## What the viewer does

// This ends a pause.
pub fn Visit.tap(edit self, x: F64, y: F64, time: Duration = 0s) {
  press_pixel(@tab, x, y, time: time)
  @world.release_midges(@place_at(x, y))
}

// A visit's first draft is to the right. This ends a pause.
pub fn Visit.send_first_draft(edit self) {
  @tab.click("Send a draft")
  @world.send_draft(true)
}

// Fills the air, so that some larvae pupate in the first few seconds. This ends a pause.
pub fn Visit.feast(edit self) {
  for _ in 0..20 {
    @tab.press("m")
    @world.release_midges(@lens.place_at(vec2(0.5, 0.66)))
  }
}

// Presses a place for just over half a second. The twin stands still meanwhile.
pub fn Visit.hold_at(self, place: Vec2) {
  (x, y) = @pixel_of(place)
  press_pixel(@tab, x, y, time: 500ms + @frame_time())
}

// Opens a glowworm's card, by a hold on it.
pub fn Visit.watch(self, id: Int) {
  @hold_at(@world.stars[id].at)
  expect watched_in(@tab) == id
}

pub fn Visit.watched(self) -> Int { watched_in(@tab) else panic("no card is open") }
