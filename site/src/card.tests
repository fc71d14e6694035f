import random
import shading { vec2 }
import test_tabs { BoundingBox, BrowserTab, css, wait }
import ./tabs { contains, midges_in, numbers_in, open_paused, press_pixel, watched_in }
import ./visit { ViewKey, Visit }

with test_tabs

// The square that a larva's ring fills, and `slack` pixels more on every side. Its lamp is inside.
fn ring_of(visit: Visit, id: Int, slack: F64 = 1.0) -> BoundingBox {
  star = visit.world.stars[id]
  center = visit.lens.in_window(star.at + star.heading * (star.scale * 6 * star.forms.larva))
  radius = F64((star.scale * 11 + 4) / visit.lens.view().size.y) * F64(visit.height) + slack
  BoundingBox {
    x: F64(center.x) * F64(visit.width) - radius,
    y: F64(center.y) * F64(visit.height) - radius,
    width: radius * 2.0,
    height: radius * 2.0,
  }
}

fn card_in(visit: Visit) -> BoundingBox { visit.tab.bounding_box(css("aside")) }

test "the card doesn't open over the lamp that was chosen" {
  set_time_limit(10m)
  visit = Visit(7, 667, 375)
  press_pixel(visit.tab, 94.0, 174.0, time: 520ms)
  expect watched_in(visit.tab) == 273
  expect not card_in(visit).overlaps(ring_of(visit, 273))
}

// Checks where the card is, and returns that place.
fn check_card(visit: Visit) -> BoundingBox {
  (box, id) = (card_in(visit), visit.watched())
  expect 0.0 <= box.x and box.x + box.width <= F64(visit.width) and box.width >= 150.0
  expect 0.0 <= box.y and box.y + box.height <= F64(visit.height) and box.height >= 90.0
  expect not box.overlaps(ring_of(visit, id))
    and not box.overlaps(visit.tab.bounding_box(css(".tools")))
  box
}

// Whether the watched larva's ring comes within a few pixels of a box.
fn is_ring_near(visit: Visit, box: BoundingBox) -> Bool {
  box.overlaps(ring_of(visit, visit.watched(), slack: 6.0))
}

test "in windows of every shape, the card fits and leaves its larva and the buttons in sight" {
  set_time_limit(10m)
  var visit = Visit(7, 880, 500)
  visit.tab.click("Watch a larva")
  visit.finish_glide()
  for width in [320, 375, 480, 568, 667, 705, 844, 1200, 1920] {
    for height in [300, 320, 375, 480, 553, 640, 800, 1080] {
      // Nothing is as small as this both ways.
      if width + height < 800 { continue }
      visit.resize(width, height)
      expect check_card(visit).height >= 120.0
      expect not visit.tab.overflows_horizontally(css("aside"))
    }
  }
}

test "as N goes through every larva, the card never covers the ring, and only moves to avoid it" {
  set_time_limit(20m)
  (width, height) = each((667, 375), (375, 667), (1200, 720))
  visit = Visit(7, width, height)
  var last: BoundingBox? = none, moves = 0
  for _ in visit.world.stars.filter(star => visit.lens.shows(star.at)) {
    visit.tab.press("n")
    box = check_card(visit)
    if last is some(was) and was != box {
      expect is_ring_near(visit, was)
      moves += 1
    }

    last = box
  }

  // On the upright phone, every larva that's in view is above the card's first place.
  expect (moves == 0) == (width < height)
}

test "the card leaves the leftmost larva in sight, which Watch can't bring to the middle" {
  set_time_limit(20m)
  var visit = Visit(7, 375, 667)
  while watched_in(visit.tab) != 339 { visit.tab.press("w") }
  visit.finish_glide()

  // Each window is wider than the last, so its view is also the one where Watch comes to rest.
  for (width, height) in [(375, 667), (1200, 720), (667, 375)] {
    visit.resize(width, height)
    expect visit.lens.shows(visit.world.stars[339].at)
    _ = check_card(visit)
  }
}

const windows = [
  (667, 375), (375, 667), (568, 320), (320, 568), (705, 480), (844, 390), (1200, 720),
]

test "the card keeps off the ring as the view moves and the window changes, and otherwise stays" {
  set_time_limit(10m)
  var visit = Visit(7, 667, 375), hand = random.new(1), moves = 0
  visit.tab.press("n")
  var was = check_card(visit)

  // The view leans upward, where the larvae are.
  keys = [ViewKey.closer, :wider, :left, :right, :up, :up, :down]
  for round in 0..300 {
    if round % 10 == 9 {
      (width, height) = windows[hand.below(windows.size)]
      visit.resize(width, height)
      was = check_card(visit)
    }

    if hand.chance(0.3) {
      visit.tab.press("n")
    } else {
      visit.move_view([keys[hand.below(keys.size)]])
    }

    // A card that was cramped may grow back where it is.
    box = check_card(visit)
    if not contains(box, was) {
      expect is_ring_near(visit, was)
      moves += 1
    }

    was = box
  }

  expect moves > 10
}

test "the card gets out of the way of a larva that crawls up to it" {
  set_time_limit(10m)
  var visit = Visit(1, 667, 375)
  rover = 316
  visit.watch(rover)
  first_place = check_card(visit)

  visit.skip(36)
  expect first_place.overlaps(ring_of(visit, rover)) and check_card(visit) != first_place
}

// How much of the width of its parent each of these parts takes, in hundredths.
fn shares_of(tab: BrowserTab, parts: Str, parent: Str) -> List<Int> {
  whole = tab.bounding_boxes(css(parent))[0].width
  tab.bounding_boxes(css(parts))
    .map(box => (box.width * 100.0 / whole).round().to_int_clamped(0, 100))
}

fn are_near(shown: [Int], wanted: [Int]) -> Bool {
  shown.size == wanted.size
    and List.filled_by(shown.size, k => shown[k] - wanted[k]).all(error => error.abs() <= 1)
}

test "the card counts a thief's thefts, and its bars are as long as its figures" {
  set_time_limit(10m)
  var visit = Visit(1, 880, 500)
  visit.skip(42)
  (tab, world) = (visit.tab, visit.world)
  id = world.swarm.stolen_by.keys().first_where(thief => {
    not world.swarm.stolen_from.has(thief) and world.colony.worms[thief].body.spent.crawling > 20
  }) else panic("no larva suits")

  visit.watch(id)
  (body, stolen) = (world.colony.worms[id].body, world.swarm.stolen_by.get(id) else 0)
  expect tab.has_text(css("aside .catches"), "It stole {stolen} from its neighbors, and lost 0 to")
  expect are_near(shares_of(tab, ".gauge span", ".gauge"), [
    body.reserve / 10,
    body.growth / 10,
    body.lamp * 100 / 12,
    body.lines.sum() * 100 / 78,
  ])

  amounts: List<Int> = [body.spent.light, body.spent.silk, body.spent.crawling]
  expect are_near(
    shares_of(tab, ".split-bar span", ".split-bar"),
    amounts.map(amount => amount * 100 / amounts.sum()),
  )
}

test "the card shows what came in, against the reserve and what went out" {
  set_time_limit(10m)
  var visit = Visit(7, 667, 375)
  visit.watch(273)
  expect visit.tab.texts(css("aside li")) == [
    "804 to begin with",
    "0 from meals",
    "804 in all",
    "643 in reserve",
    "0 in growth",
    "101 on light",
    "60 on silk",
    "0 on crawling",
    "0 spilled",
    "804 in all",
  ]

  // Even on a phone, the sums can be read without scrolling.
  for (width, height) in [(667, 375), (375, 667)] {
    visit.resize(width, height)
    expect visit.tab.bounding_boxes(css("aside li")).all(row => contains(card_in(visit), row))
  }
}

test "a larva that ate more than it had room for shows its growth and spill, which add up" {
  set_time_limit(10m)
  var visit = Visit(7, 667, 375)
  visit.skip(60)
  id = visit.world.colony.worms.find_where(worm => worm.body.spent.spilled > 0)
    else panic("no larva suits")
  visit.watch(id)

  body = visit.world.colony.worms[id].body
  (came_in, went_to) =
    (numbers_in(visit.tab, "Energy that came in"), numbers_in(visit.tab, "Energy kept or gone"))
  expect came_in[1] == body.meals * 260 and went_to[1] == 1000 and went_to[5] == body.spent.spilled
  expect came_in[..2].sum() == came_in[2] == went_to[6] == went_to[..6].sum()
}

fn check_sums_and_figures(visit: Visit) {
  card = card_in(visit)
  expect visit.tab.bounding_boxes(css("aside li")).all(row => contains(card, row))

  window = BoundingBox { x: 0.0, y: 0.0, width: F64(visit.width), height: F64(visit.height) }
  shown = visit.tab.bounding_boxes(css(".figures li"))
  expect shown.size == 7 and shown.all(box => contains(window, box) and not box.overlaps(card))
}

test "on a phone, the card follows a pupa until it has laid, off its ring and with its sums in sight" {
  set_time_limit(20m)
  (width, height) = each((375, 667), (667, 375))
  var visit = Visit(7, width, height)
  visit.feast()
  visit.skip(24)
  id = visit.world.seen
      .filter(id => visit.world.stars[id].stage == :pupa)
      .min_by(id => (visit.world.stars[id].at.x - 880).abs())
    else panic("none has pupated")
  visit.watch(id)

  // It zooms in as far as Watch does, with the pupa in the middle of the card's room, where it's
  // most in the way.
  visit.move_view([:closer, :closer])
  visit.steer(copy visit.world.stars[id].at, to: vec2(0.5, 0.4), slack: 0.05)

  var titles = List<Text>()
  visit.tab.press("h")
  while visit.world.colony.living.has(id) {
    _ = check_card(visit)
    check_sums_and_figures(visit)
    titles.extend(visit.tab.texts(css("aside h2")))
    visit.pass(50ms, is_hurried: true)
  }

  visit.tab.press("p")
  check_sums_and_figures(visit)
  expect Set.of(titles).keys() == ["Pupa {id + 1}", "Adult {id + 1}"]

  parent = copy visit.world.colony.worms[id]
  egg = visit.world.colony.worms.find_where(worm => worm.parent == id) else panic("it laid none")
  expect visit.tab.texts(css("aside .doing"))
    == ["It laid eggs {egg + 1}, {egg + 2} and {egg + 3}, and died"]
  went_to = numbers_in(visit.tab, "Energy kept or gone")
  expect visit.tab.has_text(css("aside"), "{parent.body.spent.passed_on.with_commas()} passed on")
  expect went_to[..7].sum() == went_to[7] == numbers_in(visit.tab, "Energy that came in")[2]
}

test "on a phone, each hatchling's card shows its buttons and sums, and a tap on Feed is one midge" {
  set_time_limit(20m)
  (width, height) = each((375, 667), (667, 375))
  var visit = Visit(7, width, height, has_touch_screen: true)
  visit.feast()
  visit.skip(66)
  hatchlings = visit.world.seen.filter(id => {
    star = visit.world.stars[id]
    id >= 420 and star.stage == :larva and visit.lens.shows(star.at)
  })

  expect hatchlings.size >= 5
  var unseen = Set.of(hatchlings.map(id => Int(id)))
  while not unseen.is_empty() {
    visit.tab.press("n")
    if not unseen.swap_remove(visit.watched()) { continue }

    card = check_card(visit)
    check_sums_and_figures(visit)
    parts = visit.tab.bounding_boxes(css("aside :is(h2, .parent, button)"))
    expect parts.size == 4 and parts.all(part => contains(card, part))
  }

  // The twin says how many the river adds meanwhile.
  visit.tab.tap("Feed")
  visit.pass(100ms)
  expect midges_in(visit.tab) == visit.world.swarm.midges.size + 1
}

fn is_card_at_foot(visit: Visit) -> Bool {
  contains(card_in(visit), visit.tab.bounding_box(css("aside .habit")))
    and not contains(card_in(visit), visit.tab.bounding_box(css("aside h2")))
}

fn shows_top_of_card(visit: Visit) -> Bool {
  card = card_in(visit)
  visit.tab.bounding_boxes(css("aside :is(h2, .parent, .doing, button, li)"))
    .all(part => contains(card, part))
}

// A glowworm other than the watched one, whose lamp can be pressed without touching the card.
fn one_in_the_open(visit: Visit) -> Int {
  (card, watched) = (card_in(visit), watched_in(visit.tab))
  visit.world.colony.living.keys().first_where(id => {
    at = visit.lens.in_window(visit.world.stars[id].at)
    id != watched
      and 0.1 < at.x < 0.9
      and 0.1 < at.y < 0.6
      and not card.overlaps(ring_of(visit, id))
  }) else panic("none is in the open")
}

test "a card that's scrolled to its foot stays there, but the next larva's opens at its top" {
  set_time_limit(20m)
  (width, height) = each((375, 667), (667, 375))
  var visit = Visit(7, width, height, has_touch_screen: true)
  visit.set_frame_rate(20)
  visit.tab.press("n")
  for way in ["hold", "N", "Watch", "Watch"] {
    visit.tab.scroll_by(css("aside"), 0.0, 1000.0)
    expect is_card_at_foot(visit)
    visit.play(5s)
    expect is_card_at_foot(visit)

    last = watched_in(visit.tab)
    match way {
      "hold" => visit.watch(one_in_the_open(visit))
      "N" => visit.tab.press("n")
      else => visit.tab.tap("Watch a larva")
    }

    expect watched_in(visit.tab) != last and visit.tab.is_visible("Feed")
    expect shows_top_of_card(visit)
    wait(2s)
    expect shows_top_of_card(visit)
  }
}

fn header_depth(visit: Visit) -> F64 {
  visit.tab.bounding_box(css("aside header")).y - card_in(visit).y
}

test "whatever the viewer does, a card scrolls to its top just when it shows another glowworm" {
  set_time_limit(20m)
  var visit = Visit(7, 375, 667, has_touch_screen: true)
  visit.set_frame_rate(20)
  tab = visit.tab
  tab.press("n")
  at_top = header_depth(visit)
  var hand = random.new(1), changes = 0, stays = 0
  for _ in 0..60 {
    tab.scroll_by(css("aside"), 0.0, -1000.0)
    tab.scroll_by(css("aside"), 0.0, F64(hand.between(10, 60)))
    (last, scrolled) = (watched_in(tab), header_depth(visit))
    expect scrolled < at_top
    match hand.below(6) {
      0 => tab.tap("Watch a larva")
      1 => tab.press("n")
      2 => press_pixel(
        tab,
        150.0,
        if card_in(visit).y > 150.0 { 100.0 } else { 260.0 },
        is_finger: true,
        time: 550ms,
      )
      else => tab.press(["f", "m", "d", "c", "h", "p", "0", "left", "right"][hand.below(9)])
    }

    wait(150ms)
    if watched_in(tab) == last {
      expect (header_depth(visit) - scrolled).abs() < 1.0
      stays += 1
    } else {
      expect header_depth(visit) == at_top
      changes += 1
    }
  }

  expect changes >= 15 and stays >= 15
}

test "a button of the card keeps the focus when N shows another larva" {
  set_time_limit(10m)
  tab = open_paused(7, 375, 667)
  tab.press("n")
  tab.press_in("Feed", "n")
  expect tab.is_focused("Feed")
}
