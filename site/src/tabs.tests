// Helpers that open the cave in a tab with a GPU, and look at its picture.
import shading { Vec2, vec2 }
import test_tabs { BoundingBox, BrowserTab, TestColor, css, open_blank_tab, wait }
import ./camera { Camera }
import ./world { World }

// The window has the cave's own shape, so all of the cave shows.
const pixels_per_unit = 0.5

pub const canvas = css("canvas")

pub fn open_cave(has_touch_screen: Bool = false) -> BrowserTab {
  tab = open_blank_tab()
  tab.add_gpu()
  if has_touch_screen { tab.add_touch_screen() }
  tab.resize(880, 500)
  tab.visit("/?cave=1")
  wait(50ms)
  tab
}

// Any cave in any window. Drawing takes longer than all the rest of a test, so it's turned off. A
// tab that `is_for_pictures` draws just its first frame, which is when the rock is surveyed.
pub fn open_window(
  cave: Int,
  width: Int,
  height: Int,
  has_touch_screen: Bool = false,
  is_for_pictures: Bool = false,
) -> BrowserTab {
  tab = open_blank_tab()
  tab.add_gpu()
  if has_touch_screen { tab.add_touch_screen() }
  tab.resize(width, height)
  tab.set_gpu_drawing(is_for_pictures)
  tab.visit("/?cave={cave}")
  tab.set_gpu_drawing(false)
  wait(50ms)
  tab
}

// A cave that's paused as soon as it opens.
pub fn open_paused(
  cave: Int,
  width: Int,
  height: Int,
  has_touch_screen: Bool = false,
) -> BrowserTab {
  tab = open_window(cave, width, height, has_touch_screen: has_touch_screen)
  tab.press("p")
  tab
}

// In this window, larva 274's lamp is at (94, 174).
pub fn sideways_phone() -> BrowserTab { open_window(7, 667, 375, has_touch_screen: true) }

// Puts a finger or the main button down on a pixel of the window, whatever is there.
pub fn press_down(tab: BrowserTab, x: F64, y: F64, is_finger: Bool = false) {
  if is_finger {
    tab.finger_down(css("body"), x, y)
  } else {
    tab.point_at(css("body"), x, y)
    tab.pointer_down()
  }
}

pub fn let_go(tab: BrowserTab, is_finger: Bool = false) {
  if is_finger { tab.finger_up() } else { tab.pointer_up() }
}

// It's a tap, unless it's given a time.
pub fn press_pixel(tab: BrowserTab, x: F64, y: F64, is_finger: Bool = false, time: Duration = 0s) {
  press_down(tab, x, y, is_finger: is_finger)
  wait(time)
  let_go(tab, is_finger: is_finger)
}

pub fn contains(outer: BoundingBox, inner: BoundingBox) -> Bool {
  outer.x <= inner.x
    and outer.y <= inner.y
    and outer.x + outer.width >= inner.x + inner.width
    and outer.y + outer.height >= inner.y + inner.height
}

pub fn color_in_cave(tab: BrowserTab, at: Vec2) -> TestColor {
  tab.color_at(css("canvas"), F64(at.x) * pixels_per_unit, F64(at.y) * pixels_per_unit)
}

// Whether anything within a few pixels has a midge's warm color.
pub fn is_amber_near(tab: BrowserTab, at: Vec2) -> Bool {
  [vec2(0, 0), vec2(0, -2), vec2(0, 2), vec2(-2, 0), vec2(2, 0)].any(
    shift => is_amber(color_in_cave(tab, at + shift))
  )
}

// Lets time pass quickly, and then draws the result.
pub fn skip(tab: BrowserTab, time: Duration) {
  tab.set_gpu_drawing(false)
  wait(time)
  tab.set_gpu_drawing(true)
  wait(35ms)
}

pub fn point_in_cave(tab: BrowserTab, at: Vec2) {
  tab.point_at(css("canvas"), F64(at.x) * pixels_per_unit, F64(at.y) * pixels_per_unit)
}

pub fn tap_in_cave(tab: BrowserTab, at: Vec2) {
  point_in_cave(tab, at)
  tab.pointer_down()
  tab.pointer_up()
}

// Presses for just over half a second, wherever the pointer is.
pub fn hold(tab: BrowserTab) {
  tab.pointer_down()
  wait(520ms)
  tab.pointer_up()
}

pub fn hold_in_cave(tab: BrowserTab, at: Vec2) {
  point_in_cave(tab, at)
  hold(tab)
}

fn is_amber(color: TestColor) -> Bool { color.r > 110 and color.r > color.b }

pub fn figures(tab: BrowserTab) -> List<Text> { tab.texts(css(".figures li")) }

pub fn midges_in(tab: BrowserTab) -> Int { figure_for(tab, "midge") }

pub fn tangles_in(tab: BrowserTab) -> Int { figure_for(tab, "tangle") }

fn figure_for(tab: BrowserTab, noun: Str) -> Int {
  shown =
    figures(tab).first_where(figure => figure.contains(noun)) else panic("no {noun} is counted")
  shown.cut(' ').0.to_int() else panic("{shown} has no number")
}

pub fn hints_in(tab: BrowserTab) -> List<Text> { tab.texts(css(".hint span")) }

pub const hints: List<Text> = [
  "Tap to release midges.",
  "Drag to send a draft.",
  "Hold a lamp to read its larva.",
]

pub fn is_paused(tab: BrowserTab) -> Bool { tab.attribute("Pause", "aria-pressed") == "true" }

// The id of the glowworm whose card is open.
pub fn watched_in(tab: BrowserTab) -> Int? {
  heading = try tab.texts(css("aside h2")).first()
  heading.cut(' ').1?.to_int().map(number => number - 1)
}

// The figures in one of the card's two sums, which end with its total.
pub fn numbers_in(tab: BrowserTab, column: Str) -> List<Int> {
  tab.texts(css("[aria-label='{column}'] b"))
    .map(shown => shown.replace(",", "").to_int() else panic("{shown} is no number"))
}

// Where the first constellation's name is, which tells one colony or one view from another.
pub fn eel_in(tab: BrowserTab) -> BoundingBox {
  tab.bounding_box(css(".names li", text: "The Eel"))
}

// The same world that a tab has when it has just been opened, which is three frames in.
pub fn twin(cave: Int = 1) -> World {
  var world = World(cave)
  for _ in 0..3 { world.step() }

  world
}

// Hurries the tab on by this many of the cave's seconds, a multiple of six, and pauses it, and does
// as much to its twin.
pub fn pause_after(tab: BrowserTab, edit world: World, seconds: Int) {
  tab.set_gpu_drawing(false)
  tab.click("Hurry time")
  wait(1s * seconds / 6)
  tab.click("Pause")
  tab.set_gpu_drawing(true)
  wait(35ms)
  for _ in 0..seconds * 60 { world.step() }
}

// Fills the air of a paused cave, so that some larvae pupate in the first few seconds.
pub fn feast(tab: BrowserTab, edit world: World, lens: Camera = Camera()) {
  for _ in 0..20 {
    tab.press("m")
    world.release_midges(lens.place_at(vec2(0.5, 0.66)))
  }
}
