import random
import shading { Vec2, vec2 }
import test_tabs { BoundingBox, BrowserTab, css, wait }
import ./camera { Camera }
import ./tabs { contains, feast, figures, hold, hold_in_cave, midges_in, numbers_in, open_cave, open_paused, pause_after, point_in_cave, press_pixel, twin, watched_in }
import ./world { World }

with test_tabs

// A tab that's paused as soon as it opens, with twins of its world and its view.
type Visit { tab: BrowserTab, world: World, lens: Camera, width: Int, height: Int }

fn Visit.new(width: Int, height: Int, cave: Int = 7, has_touch_screen: Bool = false) -> Visit {
  tab = open_paused(cave, width, height, has_touch_screen: has_touch_screen)
  var lens = Camera()
  lens.resize(F32(width) / F32(height))
  Visit { tab, world: twin(cave), lens, width, height }
}

// The square that a larva's ring fills, and `slack` pixels more on every side. Its lamp is inside.
fn Visit.ring_of(self, id: Int, slack: F64 = 1.0) -> BoundingBox {
  star = @world.stars[id]
  center = @lens.in_window(star.at + star.heading * (star.scale * 6 * star.forms.larva))
  radius = F64((star.scale * 11 + 4) / @lens.view().size.y) * F64(@height) + slack
  BoundingBox {
    x: F64(center.x) * F64(@width) - radius,
    y: F64(center.y) * F64(@height) - radius,
    width: radius * 2.0,
    height: radius * 2.0,
  }
}

fn Visit.card(self) -> BoundingBox { @tab.bounding_box(css("aside")) }

test "the card doesn't open over the lamp that was chosen" {
  set_time_limit(10m)
  visit = Visit(667, 375)
  visit.tab.point_at(css("canvas"), 94.0, 174.0)
  hold(visit.tab)
  expect watched_in(visit.tab) == 273
  expect not visit.card().overlaps(visit.ring_of(273))
}

// Checks where the card is, and returns that place.
fn Visit.check_card(self) -> BoundingBox {
  (box, id) = (@card(), watched_in(@tab) else panic("no card is open"))
  expect 0.0 <= box.x and box.x + box.width <= F64(@width) and box.width >= 150.0
  expect 0.0 <= box.y and box.y + box.height <= F64(@height) and box.height >= 90.0
  expect not box.overlaps(@ring_of(id)) and not box.overlaps(@tab.bounding_box(css(".tools")))
  box
}

// Whether the watched larva's ring comes within a few pixels of a box.
fn Visit.is_ring_near(self, box: BoundingBox) -> Bool {
  box.overlaps(@ring_of(watched_in(@tab) else panic("no card is open"), slack: 6.0))
}

fn Visit.resize(edit self, width: Int, height: Int) {
  @tab.resize(width, height)
  wait(17ms)
  (@width, @height) = (width, height)
  @lens.resize(F32(width) / F32(height))
}

test "in windows of every shape, the card fits and leaves its larva and the buttons in sight" {
  set_time_limit(10m)
  var visit = Visit(880, 500)
  visit.tab.click("Watch a larva")
  wait(3s)
  id = watched_in(visit.tab) else panic("no card is open")
  visit.lens.glide_to(visit.world.stars[id].at + vec2(0, 25), 4)
  visit.lens.advance(10)
  for width in [320, 375, 480, 568, 667, 705, 844, 1200, 1920] {
    for height in [300, 320, 375, 480, 553, 640, 800, 1080] {
      // Nothing is as small as this both ways.
      if width + height < 800 { continue }
      visit.resize(width, height)
      expect visit.check_card().height >= 120.0
      expect not visit.tab.overflows_horizontally(css("aside"))
    }
  }
}

test "as N goes through every larva, the card never covers the ring, and only moves to avoid it" {
  set_time_limit(20m)
  (width, height) = each((667, 375), (375, 667), (1200, 720))
  visit = Visit(width, height)
  var last: BoundingBox? = none, moves = 0
  for _ in visit.world.stars.filter(star => visit.lens.shows(star.at)) {
    visit.tab.press("n")
    box = visit.check_card()
    if last is some(was) and was != box {
      expect visit.is_ring_near(was)
      moves += 1
    }

    last = box
  }

  // On the upright phone, every larva that's in view is above the card's first place.
  expect (moves == 0) == (width < height)
}

test "the card leaves the leftmost larva in sight, which Watch can't bring to the middle" {
  set_time_limit(20m)
  var visit = Visit(375, 667)
  while watched_in(visit.tab) != 339 { visit.tab.press("w") }
  wait(3s)
  visit.lens.glide_to(visit.world.stars[339].at + vec2(0, 25), 4)
  visit.lens.advance(10)

  // Each window is wider than the last, so its view is also the one where Watch comes to rest.
  for (width, height) in [(375, 667), (1200, 720), (667, 375)] {
    visit.resize(width, height)
    expect visit.lens.shows(visit.world.stars[339].at)
    _ = visit.check_card()
  }
}

const windows = [
  (667, 375), (375, 667), (568, 320), (320, 568), (705, 480), (844, 390), (1200, 720),
]

const view_keys = [
  ("+", vec2(0, 0), 2.0),
  ("-", vec2(0, 0), 0.5),
  ("left", vec2(0.1, 0), 1.0),
  ("right", vec2(-0.1, 0), 1.0),
  ("up", vec2(0, 0.1), 1.0),
  ("up", vec2(0, 0.1), 1.0),
  ("down", vec2(0, -0.1), 1.0),
]

test "the card keeps off the ring as the view moves and the window changes, and otherwise stays" {
  set_time_limit(10m)
  var visit = Visit(667, 375), hand = random.new(1), moves = 0
  visit.tab.press("n")
  var was = visit.check_card()
  for round in 0..300 {
    if round % 10 == 9 {
      (width, height) = windows[hand.below(windows.size)]
      visit.resize(width, height)
      was = visit.check_card()
    }

    if hand.chance(0.3) {
      visit.tab.press("n")
    } else {
      (key, shift, scale) = view_keys[hand.below(view_keys.size)]
      visit.tab.press(key)
      visit.lens.drag(vec2(0.5, 0.5), shift + 0.5, F32(scale))
    }

    // A card that was cramped may grow back where it is.
    box = visit.check_card()
    if not contains(box, was) {
      expect visit.is_ring_near(was)
      moves += 1
    }

    was = box
  }

  expect moves > 10
}

test "the card gets out of the way of a larva that crawls up to it" {
  set_time_limit(10m)
  var visit = Visit(667, 375, cave: 1)
  rover = 316
  at = visit.lens.in_window(visit.world.stars[rover].at)
  visit.tab.point_at(css("canvas"), F64(at.x) * 667.0, F64(at.y) * 375.0)
  hold(visit.tab)
  first_place = visit.check_card()
  expect watched_in(visit.tab) == rover

  visit.tab.press("h")
  wait(6s)
  visit.tab.press("p")
  for _ in 0..36 * 60 { visit.world.step() }
  expect first_place.overlaps(visit.ring_of(rover)) and visit.check_card() != first_place
}

// How much of the width of its parent each of these parts takes, in hundredths.
fn shares_of(tab: BrowserTab, parts: Str, parent: Str) -> List<Int> {
  whole = tab.bounding_boxes(css(parent))[0].width
  tab.bounding_boxes(css(parts))
    .map(box => (box.width * 100.0 / whole).round().to_int_clamped(0, 100))
}

fn are_near(shown: [Int], wanted: [Int]) -> Bool {
  shown.size == wanted.size
    and List.filled_by(shown.size, k => shown[k] - wanted[k]).all(error => error.abs() <= 1)
}

test "the card counts a thief's thefts, and its bars are as long as its figures" {
  set_time_limit(10m)
  tab = open_cave()
  var world = twin()
  pause_after(tab, edit world, 42)
  tab.set_gpu_drawing(false)
  id = world.swarm.stolen_by.keys().first_where(thief => {
    not world.swarm.stolen_from.has(thief) and world.colony.worms[thief].body.spent.crawling > 20
  }) else panic("no larva suits")

  hold_in_cave(tab, world.stars[id].at)
  (body, stolen) = (world.colony.worms[id].body, world.swarm.stolen_by.get(id) else 0)
  expect tab.has_text(css("aside .catches"), "It stole {stolen} from its neighbors, and lost 0 to")
  expect are_near(shares_of(tab, ".gauge span", ".gauge"), [
    body.reserve / 10,
    body.growth / 10,
    body.lamp * 100 / 12,
    body.lines.sum() * 100 / 78,
  ])

  amounts: List<Int> = [body.spent.light, body.spent.silk, body.spent.crawling]
  expect are_near(
    shares_of(tab, ".split-bar span", ".split-bar"),
    amounts.map(amount => amount * 100 / amounts.sum()),
  )
}

test "the card shows what came in, against the reserve and what went out" {
  set_time_limit(10m)
  visit = Visit(667, 375)
  visit.tab.point_at(css("canvas"), 94.0, 174.0)
  hold(visit.tab)
  expect visit.tab.texts(css("aside li")) == [
    "804 to begin with",
    "0 from meals",
    "804 in all",
    "643 in reserve",
    "0 in growth",
    "101 on light",
    "60 on silk",
    "0 on crawling",
    "0 spilled",
    "804 in all",
  ]

  // Even on a phone, the sums can be read without scrolling.
  for (width, height) in [(667, 375), (375, 667)] {
    visit.tab.resize(width, height)
    wait(17ms)
    expect visit.tab.bounding_boxes(css("aside li")).all(row => contains(visit.card(), row))
  }
}

test "a larva that ate more than it had room for shows its growth and spill, which add up" {
  set_time_limit(10m)
  visit = Visit(667, 375)
  var world = twin(7)
  pause_after(visit.tab, edit world, 60)
  visit.tab.set_gpu_drawing(false)
  id = world.colony.worms.find_where(worm => worm.body.spent.spilled > 0)
    else panic("no larva suits")
  at = visit.lens.in_window(world.stars[id].at)
  visit.tab.point_at(css("canvas"), F64(at.x) * 667.0, F64(at.y) * 375.0)
  hold(visit.tab)

  body = world.colony.worms[id].body
  (came_in, went_to) =
    (numbers_in(visit.tab, "Energy that came in"), numbers_in(visit.tab, "Energy kept or gone"))
  expect came_in[1] == body.meals * 260 and went_to[1] == 1000 and went_to[5] == body.spent.spilled
  expect came_in[..2].sum() == came_in[2] == went_to[6] == went_to[..6].sum()
}

test "a larva lives as many seconds as the viewer does, on a slow screen or a fast one" {
  set_time_limit(10m)
  tab = open_cave()
  tab.set_gpu_drawing(false)
  tab.set_frame_rate(each(20, 144))

  // This one's turn comes halfway through each second, so a frame either way doesn't matter.
  var world = twin()
  point_in_cave(tab, world.stars[33].at)
  tab.pointer_down()
  wait(4s)
  for _ in 0..4 * 60 { world.step() }
  expect tab.texts(css("aside h2")) == ["Larva 34"]
  expect tab.texts(css("aside li.lit")) == ["{world.colony.worms[33].body.spent.light} on light"]
}

test "cave 7 opens with 420 shining, and no pupae, adults or eggs" {
  set_time_limit(10m)
  shown = figures(Visit(375, 667).tab)
  expect shown[..2] == ["420 shining", "0 dark"] and shown[4..] == ["0 pupae", "0 adults", "0 eggs"]
}

fn Visit.hold_on(self, id: Int) {
  at = @lens.in_window(@world.stars[id].at)
  @tab.point_at(css("canvas"), F64(at.x) * F64(@width), F64(at.y) * F64(@height))
  hold(@tab)
  expect watched_in(@tab) == id
}

// Zooms in as far as Watch does, with a place in the middle of the card's room, where it's most in
// the way.
fn Visit.close_in_on(edit self, place: Vec2) {
  middle = vec2(0.5, 0.5)
  for _ in 0..2 {
    @tab.press("+")
    @lens.drag(middle, middle, 2)
  }

  for (key, way) in [("left", vec2(-1, 0)), ("right", vec2(1, 0)), ("up", vec2(0, -1))] {
    for _ in 0..40 {
      if (@lens.in_window(place) - vec2(0.5, 0.4)).dot(way) < 0.05 { break }
      @tab.press(key)
      @lens.drag(middle, middle - way / 10, 1)
    }
  }
}

fn Visit.check_sums_and_figures(self) {
  card = @card()
  expect @tab.bounding_boxes(css("aside li")).all(row => contains(card, row))

  window = BoundingBox { x: 0.0, y: 0.0, width: F64(@width), height: F64(@height) }
  shown = @tab.bounding_boxes(css(".figures li"))
  expect shown.size == 7 and shown.all(box => contains(window, box) and not box.overlaps(card))
}

test "on a phone, the card follows a pupa until it has laid, off its ring and with its sums in sight" {
  set_time_limit(20m)
  (width, height) = each((375, 667), (667, 375))
  var visit = Visit(width, height)
  feast(visit.tab, edit visit.world, copy visit.lens)
  pause_after(visit.tab, edit visit.world, 24)
  visit.tab.set_gpu_drawing(false)
  id = visit.world.seen
      .filter(id => visit.world.stars[id].stage == :pupa)
      .min_by(id => (visit.world.stars[id].at.x - 880).abs())
    else panic("none has pupated")
  visit.hold_on(id)
  visit.close_in_on(copy visit.world.stars[id].at)

  var titles = List<Text>()
  visit.tab.press("h")
  while visit.world.colony.living.has(id) {
    _ = visit.check_card()
    visit.check_sums_and_figures()
    titles.extend(visit.tab.texts(css("aside h2")))
    wait(50ms)
    for _ in 0..18 { visit.world.step() }
  }

  visit.tab.press("p")
  visit.check_sums_and_figures()
  expect Set.of(titles).keys() == ["Pupa {id + 1}", "Adult {id + 1}"]

  parent = copy visit.world.colony.worms[id]
  egg = visit.world.colony.worms.find_where(worm => worm.parent == id) else panic("it laid none")
  expect visit.tab.texts(css("aside .doing"))
    == ["It laid eggs {egg + 1}, {egg + 2} and {egg + 3}, and died"]
  went_to = numbers_in(visit.tab, "Energy kept or gone")
  expect visit.tab.has_text(css("aside"), "{parent.body.spent.passed_on.with_commas()} passed on")
  expect went_to[..7].sum() == went_to[7] == numbers_in(visit.tab, "Energy that came in")[2]
}

test "on a phone, each hatchling's card shows its buttons and sums, and a tap on Feed is one midge" {
  set_time_limit(20m)
  (width, height) = each((375, 667), (667, 375))
  var visit = Visit(width, height, has_touch_screen: true)
  feast(visit.tab, edit visit.world, copy visit.lens)
  pause_after(visit.tab, edit visit.world, 66)
  visit.tab.set_gpu_drawing(false)
  hatchlings = visit.world.seen.filter(id => {
    star = visit.world.stars[id]
    id >= 420 and star.stage == :larva and visit.lens.shows(star.at)
  })

  expect hatchlings.size >= 5
  var unseen = Set.of(hatchlings.map(id => Int(id)))
  while not unseen.is_empty() {
    visit.tab.press("n")
    if not unseen.swap_remove(watched_in(visit.tab) else panic("no card is open")) { continue }

    card = visit.check_card()
    visit.check_sums_and_figures()
    parts = visit.tab.bounding_boxes(css("aside :is(h2, .parent, button)"))
    expect parts.size == 4 and parts.all(part => contains(card, part))
  }

  // The twin says how many the river adds meanwhile.
  visit.tab.tap("Feed")
  wait(100ms)
  for _ in 0..6 { visit.world.step() }
  expect midges_in(visit.tab) == visit.world.swarm.midges.size + 1
}

fn Visit.is_card_at_foot(self) -> Bool {
  contains(@card(), @tab.bounding_box(css("aside .habit")))
    and not contains(@card(), @tab.bounding_box(css("aside h2")))
}

fn Visit.shows_top_of_card(self) -> Bool {
  card = @card()
  @tab.bounding_boxes(css("aside :is(h2, .parent, .doing, button, li)"))
    .all(part => contains(card, part))
}

// A glowworm other than the watched one, whose lamp can be pressed without touching the card.
fn Visit.one_in_the_open(self) -> Int {
  (card, watched) = (@card(), watched_in(@tab))
  @world.colony.living.keys().first_where(id => {
    at = @lens.in_window(@world.stars[id].at)
    id != watched and 0.1 < at.x < 0.9 and 0.1 < at.y < 0.6 and not card.overlaps(@ring_of(id))
  }) else panic("none is in the open")
}

test "a card that's scrolled to its foot stays there, but the next larva's opens at its top" {
  set_time_limit(20m)
  (width, height) = each((375, 667), (667, 375))
  var visit = Visit(width, height, has_touch_screen: true)
  visit.tab.set_frame_rate(20)
  visit.tab.press("n")
  for way in ["hold", "N", "Watch", "Watch"] {
    visit.tab.scroll_by(css("aside"), 0.0, 1000.0)
    expect visit.is_card_at_foot()
    visit.tab.press("p")
    wait(5s)
    visit.tab.press("p")
    for _ in 0..5 * 60 { visit.world.step() }
    expect visit.is_card_at_foot()

    last = watched_in(visit.tab)
    match way {
      "hold" => visit.hold_on(visit.one_in_the_open())
      "N" => visit.tab.press("n")
      else => visit.tab.tap("Watch a larva")
    }

    expect watched_in(visit.tab) != last and visit.tab.is_visible("Feed")
    expect visit.shows_top_of_card()
    wait(2s)
    expect visit.shows_top_of_card()
  }
}

fn Visit.header_depth(self) -> F64 { @tab.bounding_box(css("aside header")).y - @card().y }

test "whatever the viewer does, a card scrolls to its top just when it shows another glowworm" {
  set_time_limit(20m)
  visit = Visit(375, 667, has_touch_screen: true)
  tab = visit.tab
  tab.set_frame_rate(20)
  tab.press("n")
  at_top = visit.header_depth()
  var hand = random.new(1), changes = 0, stays = 0
  for _ in 0..60 {
    tab.scroll_by(css("aside"), 0.0, -1000.0)
    tab.scroll_by(css("aside"), 0.0, F64(hand.between(10, 60)))
    (last, scrolled) = (watched_in(tab), visit.header_depth())
    expect scrolled < at_top
    match hand.below(6) {
      0 => tab.tap("Watch a larva")
      1 => tab.press("n")
      2 => press_pixel(
        tab,
        150.0,
        if visit.card().y > 150.0 { 100.0 } else { 260.0 },
        is_finger: true,
        time: 550ms,
      )
      else => tab.press(["f", "m", "d", "c", "h", "p", "0", "left", "right"][hand.below(9)])
    }

    wait(150ms)
    if watched_in(tab) == last {
      expect (visit.header_depth() - scrolled).abs() < 1.0
      stays += 1
    } else {
      expect visit.header_depth() == at_top
      changes += 1
    }
  }

  expect changes >= 15 and stays >= 15
}

test "a button of the card keeps the focus when N shows another larva" {
  set_time_limit(10m)
  tab = Visit(375, 667).tab
  tab.press("n")
  tab.press_in("Feed", "n")
  expect tab.is_focused("Feed")
}
