// Helpers that open the cave in a tab, press it, and read what it shows. A test that also has to
// know what the world holds uses a Visit, from visit.tests.
import shading { Vec2, vec2 }
import test_tabs { BoundingBox, BrowserTab, TestColor, css, open_blank_tab, wait }

pub const canvas = css("canvas")

// ## Opening

// Any cave in any window. Drawing takes longer than all the rest of a test, so it's turned off. A
// tab that `is_for_pictures` draws just its first frame, which is when the rock is surveyed.
pub fn open_window(
  cave: Int,
  width: Int,
  height: Int,
  has_touch_screen: Bool = false,
  is_for_pictures: Bool = false,
) -> BrowserTab {
  tab = open_blank_tab()
  tab.add_gpu()
  if has_touch_screen { tab.add_touch_screen() }
  tab.resize(width, height)
  tab.set_gpu_drawing(is_for_pictures)
  tab.visit("/?cave={cave}")
  tab.set_gpu_drawing(false)
  wait(50ms)
  tab
}

// A cave that's paused as soon as it opens.
pub fn open_paused(
  cave: Int,
  width: Int,
  height: Int,
  has_touch_screen: Bool = false,
) -> BrowserTab {
  tab = open_window(cave, width, height, has_touch_screen: has_touch_screen)
  tab.press("p")
  tab
}

// In this window, larva 274's lamp is at (94, 174).
pub fn sideways_phone() -> BrowserTab { open_window(7, 667, 375, has_touch_screen: true) }

// ## Pressing

// Puts a finger or the main button down on a pixel of the window, whatever is there.
pub fn press_down(tab: BrowserTab, x: F64, y: F64, is_finger: Bool = false) {
  if is_finger {
    tab.finger_down(css("body"), x, y)
  } else {
    tab.point_at(css("body"), x, y)
    tab.pointer_down()
  }
}

pub fn let_go(tab: BrowserTab, is_finger: Bool = false) {
  if is_finger { tab.finger_up() } else { tab.pointer_up() }
}

// It's a tap, unless it's given a time.
pub fn press_pixel(tab: BrowserTab, x: F64, y: F64, is_finger: Bool = false, time: Duration = 0s) {
  press_down(tab, x, y, is_finger: is_finger)
  wait(time)
  let_go(tab, is_finger: is_finger)
}

// ## Reading the page

pub fn contains(outer: BoundingBox, inner: BoundingBox) -> Bool {
  outer.x <= inner.x
    and outer.y <= inner.y
    and outer.x + outer.width >= inner.x + inner.width
    and outer.y + outer.height >= inner.y + inner.height
}

pub fn figures(tab: BrowserTab) -> List<Text> { tab.texts(css(".figures li")) }

pub fn midges_in(tab: BrowserTab) -> Int { figure_for(tab, "midge") }

pub fn tangles_in(tab: BrowserTab) -> Int { figure_for(tab, "tangle") }

fn figure_for(tab: BrowserTab, noun: Str) -> Int {
  shown =
    figures(tab).first_where(figure => figure.contains(noun)) else panic("no {noun} is counted")
  shown.cut(' ').0.to_int() else panic("{shown} has no number")
}

pub fn hints_in(tab: BrowserTab) -> List<Text> { tab.texts(css(".hint span")) }

pub const hints: List<Text> = [
  "Tap to release midges.",
  "Drag to send a draft.",
  "Hold a lamp to read its larva.",
]

pub fn is_paused(tab: BrowserTab) -> Bool { tab.attribute("Pause", "aria-pressed") == "true" }

// The id of the glowworm whose card is open.
pub fn watched_in(tab: BrowserTab) -> Int? {
  heading = try tab.texts(css("aside h2")).first()
  heading.cut(' ').1?.to_int().map(number => number - 1)
}

// The figures in one of the card's two sums, which end with its total.
pub fn numbers_in(tab: BrowserTab, column: Str) -> List<Int> {
  tab.texts(css("[aria-label='{column}'] b"))
    .map(shown => shown.replace(",", "").to_int() else panic("{shown} is no number"))
}

// Where the first constellation's name is, which tells one colony or one view from another.
pub fn eel_in(tab: BrowserTab) -> BoundingBox {
  tab.bounding_box(css(".names li", text: "The Eel"))
}

// ## Looking at the picture

// The window has to be 880 by 500, which shows all of the cave at two units to a pixel.
pub fn color_in_cave(tab: BrowserTab, at: Vec2) -> TestColor {
  tab.color_at(canvas, F64(at.x) / 2.0, F64(at.y) / 2.0)
}

// Whether anything within a few pixels has a midge's warm color.
pub fn is_amber_near(tab: BrowserTab, at: Vec2) -> Bool {
  [vec2(0, 0), vec2(0, -2), vec2(0, 2), vec2(-2, 0), vec2(2, 0)].any(
    shift => is_amber(color_in_cave(tab, at + shift))
  )
}

fn is_amber(color: TestColor) -> Bool { color.r > 110 and color.r > color.b }
