import test_tabs { BoundingBox, BrowserTab, css, wait }
import ./camera { Camera }
import ./tabs { open_cave, open_window, pause_after, tap_in_cave, twin, watched_in }
import ./world { World }

with test_tabs

// Watch puts a larva's lamp this far across and down the window, unless it's near an edge.
const watched_at = (0.5, 0.4)

// Whether the card is all in a window of this size, and clear of the larva and of the buttons.
fn is_card_well_placed(tab: BrowserTab, width: Int, height: Int) -> Bool {
  tab.resize(width, height)
  box = tab.bounding_box(css("aside"))
  lamp = BoundingBox {
    x: F64(width) * watched_at.0 - 8.0,
    y: F64(height) * watched_at.1 - 8.0,
    width: 16.0,
    height: 16.0,
  }

  box.x >= 0.0
    and box.x + box.width <= F64(width)
    and box.y >= 0.0
    and box.height >= 120.0
    and not box.overlaps(lamp)
    and not box.overlaps(tab.bounding_box(css(".tools")))
}

fn watching_tab() -> BrowserTab {
  tab = open_cave()
  tab.set_gpu_drawing(false)
  tab.click("Watch a larva")
  wait(20ms)
  tab
}

test "on a phone that's held sideways, the card fits and leaves its larva in sight" {
  set_time_limit(10m)
  tab = watching_tab()
  expect is_card_well_placed(tab, 667, 375) and is_card_well_placed(tab, 568, 320)
}

test "in windows of every shape, the card fits and leaves its larva and the buttons in sight" {
  set_time_limit(10m)
  tab = watching_tab()
  var badly_placed = List<(Int, Int)>()
  for width in [320, 375, 480, 568, 667, 705, 844, 1200, 1920] {
    for height in [300, 375, 480, 553, 640, 800, 1080] {
      // Nothing is as small as this both ways.
      if width + height < 800 { continue }
      if not is_card_well_placed(tab, width, height) { badly_placed.push((width, height)) }
    }
  }

  expect badly_placed == []
}

// A tab that's paused in cave 7, with twins of its world and its view.
type Visit { tab: BrowserTab, world: World, lens: Camera, width: Int, height: Int }

fn Visit.new(width: Int, height: Int) -> Visit {
  tab = open_window(7, width, height)
  tab.press("p")
  var lens = Camera()
  lens.resize(F32(width) / F32(height))
  Visit { tab, world: twin(7), lens, width, height }
}

// The square that a larva's ring fills, and `slack` pixels more on every side. Its lamp is inside.
fn Visit.ring_of(self, id: Int, slack: F64 = 1.0) -> BoundingBox {
  star = @world.stars[id]
  center = @lens.in_window(star.at + star.heading * (star.scale * 6))
  radius = F64((star.scale * 11 + 4) / @lens.view().size.y) * F64(@height) + slack
  BoundingBox {
    x: F64(center.x) * F64(@width) - radius,
    y: F64(center.y) * F64(@height) - radius,
    width: radius * 2.0,
    height: radius * 2.0,
  }
}

fn Visit.card(self) -> BoundingBox { @tab.bounding_box(css("aside")) }

test "the card doesn't open over the lamp that was chosen" {
  set_time_limit(10m)
  visit = Visit(667, 375)
  visit.tab.point_at(css("canvas"), 94.0, 174.0)
  visit.tab.pointer_down()
  visit.tab.pointer_up()
  wait(35ms)
  expect watched_in(visit.tab) == 273
  expect not visit.card().overlaps(visit.ring_of(273))
}

// How much of the width of its parent each of these parts takes, in hundredths.
fn shares_of(tab: BrowserTab, parts: Str, parent: Str) -> List<Int> {
  whole = tab.bounding_boxes(css(parent))[0].width
  tab.bounding_boxes(css(parts))
    .map(box => (box.width * 100.0 / whole).round().to_int_clamped(0, 100))
}

fn are_near(shown: [Int], wanted: [Int]) -> Bool {
  shown.size == wanted.size
    and List.filled_by(shown.size, k => shown[k] - wanted[k]).all(error => error.abs() <= 1)
}

test "the card counts a thief's thefts, and its bars are as long as its figures" {
  set_time_limit(10m)
  tab = open_cave()
  var world = twin()
  pause_after(tab, edit world, 42)
  tab.set_gpu_drawing(false)
  id = world.swarm.stolen_by.keys().first_where(thief => {
    not world.swarm.lost_by.has(thief) and world.colony.worms[thief].body.spent.crawling > 20
  }) else panic("no larva suits")

  tap_in_cave(tab, world.stars[id].at)
  wait(35ms)
  (body, stolen) = (world.colony.worms[id].body, world.swarm.stolen_by.get(id) else 0)
  expect tab.has_text(css("aside .catches"), "It stole {stolen} from its neighbors, and lost 0 to")
  expect are_near(shares_of(tab, ".gauge span", ".gauge"), [
    body.reserve / 10,
    body.lamp * 100 / 12,
    body.lines.sum() * 100 / 78,
  ])

  amounts: List<Int> = [body.spent.light, body.spent.silk, body.spent.crawling]
  expect are_near(
    shares_of(tab, ".split-bar span", ".split-bar"),
    amounts.map(amount => amount * 100 / amounts.sum()),
  )
}

test "a larva lives as many seconds as the viewer does, on a slow screen or a fast one" {
  set_time_limit(10m)
  tab = open_cave()
  tab.set_gpu_drawing(false)
  tab.set_frame_rate(each(20, 144))

  // This one's turn comes halfway through each second, so a frame either way doesn't matter.
  var world = twin()
  tap_in_cave(tab, world.stars[33].at)
  wait(4s)
  for _ in 0..4 * 60 { world.step() }
  expect tab.texts(css("aside h2")) == ["Larva 34"]
  expect tab.texts(css("aside li"))[0] == "{world.colony.worms[33].body.spent.light} on light"
}
