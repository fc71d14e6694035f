import test_tabs { BoundingBox, BrowserTab, css, wait }
import ./tabs { open_cave }

with test_tabs

// Watch puts a larva's lamp this far across and down the window, unless it's near an edge.
const watched_at = (0.5, 0.4)

// Whether the card is all in a window of this size, and clear of the larva and of the buttons.
fn is_card_well_placed(tab: BrowserTab, width: Int, height: Int) -> Bool {
  tab.resize(width, height)
  box = tab.bounding_box(css("aside"))
  lamp = BoundingBox {
    x: F64(width) * watched_at.0 - 8.0,
    y: F64(height) * watched_at.1 - 8.0,
    width: 16.0,
    height: 16.0,
  }

  box.x >= 0.0
    and box.x + box.width <= F64(width)
    and box.y >= 0.0
    and box.height >= 120.0
    and not box.overlaps(lamp)
    and not box.overlaps(tab.bounding_box(css(".tools")))
}

fn watching_tab() -> BrowserTab {
  tab = open_cave()
  tab.set_gpu_drawing(false)
  tab.click("Watch a larva")
  wait(20ms)
  tab
}

test "on a phone that's held sideways, the card fits and leaves its larva in sight" {
  set_time_limit(10m)
  tab = watching_tab()
  expect is_card_well_placed(tab, 667, 375) and is_card_well_placed(tab, 568, 320)
}

test "in windows of every shape, the card fits and leaves its larva and the buttons in sight" {
  set_time_limit(10m)
  tab = watching_tab()
  var badly_placed = List<(Int, Int)>()
  for width in [320, 375, 480, 568, 667, 705, 844, 1200, 1920] {
    for height in [300, 375, 480, 553, 640, 800, 1080] {
      // Nothing is as small as this both ways.
      if width + height < 800 { continue }
      if not is_card_well_placed(tab, width, height) { badly_placed.push((width, height)) }
    }
  }

  expect badly_placed == []
}
