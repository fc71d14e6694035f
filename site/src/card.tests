import test_tabs { BoundingBox, BrowserTab, css, wait }
import ./tabs { open_cave }

with test_tabs

// Watch puts a larva's lamp this far across and down the window, unless it's near an edge.
const watched_at = (0.5, 0.4)

// Whether the card is all in a window of this size, and clear of the larva and of the buttons.
fn is_card_well_placed(tab: BrowserTab, width: Int, height: Int) -> Bool {
  tab.resize(width, height)
  box = tab.bounding_box(css("aside"))
  lamp = BoundingBox {
    x: F64(width) * watched_at.0 - 8.0,
    y: F64(height) * watched_at.1 - 8.0,
    width: 16.0,
    height: 16.0,
  }

  box.x >= 0.0
    and box.x + box.width <= F64(width)
    and box.y >= 0.0
    and box.height >= 120.0
    and not box.overlaps(lamp)
    and not box.overlaps(tab.bounding_box(css(".tools")))
}

fn watching_tab() -> BrowserTab {
  tab = open_cave()
  tab.set_gpu_drawing(false)
  tab.click("Watch a larva")
  wait(20ms)
  tab
}

test "on a phone that's held sideways, the card fits and leaves its larva in sight" {
  set_time_limit(10m)
  tab = watching_tab()
  expect is_card_well_placed(tab, 667, 375) and is_card_well_placed(tab, 568, 320)
}
