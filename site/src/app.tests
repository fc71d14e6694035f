import shading { vec2 }
import test_tabs { BoundingBox, BrowserTab, css, open_tab, wait }
import ./chart
import ./glowworm { Stage }
import ./tabs {
  color_in_cave, eel_in, figures, hints, hints_in, hold_in_cave, is_paused, midges_in, open_cave,
  open_window, pause_after, skip, tangles_in, twin,
}
import ./portrait

with test_tabs

test "the figures count what the world has, and Hurry runs it six times as fast" {
  set_time_limit(20m)
  tab = open_cave()
  expect figures(tab)
    == ["420 shining", "0 dark", "50 midges", "0 tangles", "0 pupae", "0 adults", "0 eggs"]

  var world = twin()
  pause_after(tab, edit world, 120)
  tab.click("Send a draft")
  world.send_draft(true)
  pause_after(tab, edit world, 6)
  dark = world.colony.worms.count(worm => worm.stage() == :larva and worm.body.lamp == 0)
  [larvae, pupae, adults, eggs] = [Stage.larva, :pupa, :adult, :egg].map(
    stage => world.colony.worms.count(worm => worm.stage() == stage)
  ) else panic("there are four")

  // No two of these are the same, so they can't be mixed up unseen.
  expect Set.of([0, dark, pupae, adults, eggs]).size == 5
  expect dark > 0
    and world.tangles.knots.size > 0
    and figures(tab) == [
      "{larvae - dark} shining",
      "{dark} dark",
      "{world.swarm.midges.size} midges",
      world.tangles.knots.size.with_noun("tangle", "tangles"),
      pupae.with_noun("pupa", "pupae"),
      adults.with_noun("adult", "adults"),
      eggs.with_noun("egg", "eggs"),
    ]
}

test "the buttons and keys release midges, send drafts and pause, and the hint goes as they do" {
  set_time_limit(10m)
  tab = open_cave()
  tab.set_gpu_drawing(false)
  expect hints_in(tab) == hints

  tab.click("Release midges")
  wait(20ms)
  expect 74 <= midges_in(tab) <= 75
  expect hints_in(tab) == hints[1..]

  tab.press("d")
  wait(3s)
  expect tangles_in(tab) > 30 and hints_in(tab) == hints[2..]

  for key in ["n", "escape"] { tab.press(key) }
  expect tab.count(css(".hint")) == 0 and tab.count(css("aside")) == 0

  tab.click("Pause")
  paused_at = figures(tab)
  wait(2s)
  expect figures(tab) == paused_at and is_paused(tab)

  tab.press("m")
  wait(1s)
  expect figures(tab) != paused_at and tab.attribute("Pause", "aria-pressed") == "false"
}

test "a hold on a lamp rings that larva and shows its accounts" {
  set_time_limit(10m)
  tab = open_cave()
  var world = twin()
  pause_after(tab, edit world, 60)
  id = world.swarm.stolen_from.keys().first_where(loser => {
    not world.swarm.stolen_by.has(loser)
      and world.colony.worms[loser].body.meals >= 2
      and world.stars[loser].scale > 1
  }) else panic("no larva suits")

  (star, worm) = (world.stars[id], world.colony.worms[id])
  on_ring = star.at + star.heading * (star.scale * 6) - vec2(0, star.scale * 11 + 4)
  expect color_in_cave(tab, on_ring).r < 100

  tab.set_gpu_drawing(false)
  hold_in_cave(tab, star.at)
  skip(tab, 0s)
  body = worm.body
  expect color_in_cave(tab, on_ring).r > 100
  expect tab.texts(css("aside h2")) == ["Larva {id + 1}"]
  expect tab.has_text(css("aside .habit"), "A {worm.memory.nature.name},")
  expect tab.texts(css("aside .doing")) == [portrait.doing(worm.mood())]
  expect tab.texts(css("aside dt")) == ["Reserve", "Growth", "Lamp", "Beads"]
  expect tab.texts(css("aside dd"))
    == ["{body.reserve}", "{body.growth}", "{body.lamp}", "{body.lines.sum()}"]
  total = (body.yolk + body.meals * 260).with_commas()
  expect tab.texts(css("aside li")) == [
    "{body.yolk} to begin with",
    "{(body.meals * 260).with_commas()} from meals",
    "{total} in all",
    "{body.reserve.with_commas()} in reserve",
    "{body.growth.with_commas()} in growth",
    "{body.spent.light} on light",
    "{body.spent.silk} on silk",
    "{body.spent.crawling} on crawling",
    "{body.spent.spilled} spilled",
    "{total} in all",
  ]
  lost = world.swarm.stolen_from.get(id) else 0
  expect tab.texts(css("aside .catches"))
    == ["It has eaten {body.meals} midges. It stole 0 from its neighbors, and lost {lost} to them."]

  tab.click("Stop watching")
  wait(35ms)
  expect tab.count(css("aside")) == 0 and color_in_cave(tab, on_ring).r < 100
}

test "Watch flies in to a larva, and Zoom out comes back" {
  set_time_limit(10m)
  tab = open_cave()
  tab.click("Pause")
  expect tab.is_disabled("Zoom out")
  tab.click("Watch a larva")
  skip(tab, 1500ms)
  number = tab.texts(css("aside h2"))[0].cut(' ').1?.to_int() else panic("no larva is named")
  star = World(1).stars[number - 1]
  center = (star.at + vec2(0, 25)).max(vec2(220, 125)).min(vec2(1540, 875))
  expect color_in_cave(tab, vec2(880, 500) + (star.at - center) * 4).b > 220

  tab.click("Zoom out")
  skip(tab, 1500ms)
  expect color_in_cave(tab, star.at).b > 200 and color_in_cave(tab, vec2(1040, 690)).b > 140
  expect tab.is_disabled("Zoom out")

  tab.press("+")
  expect tab.is_enabled("Zoom out")
}

test "a pinch magnifies the cave, and neither blows nor releases anything" {
  set_time_limit(10m)
  tab = open_cave(has_touch_screen: true)
  tab.click("Pause")
  tab.set_gpu_drawing(false)
  tab.finger_down(css("canvas"), 400.0, 100.0, finger: 1)
  tab.finger_down(css("canvas"), 450.0, 100.0, finger: 2)
  tab.finger_move(css("canvas"), 550.0, 100.0, finger: 2)
  tab.finger_up(finger: 2)
  tab.finger_up(finger: 1)
  tab.set_gpu_drawing(true)
  wait(35ms)

  // The first finger stayed on (800, 200), and the fingers ended three times as far apart.
  held = vec2(800, 200)
  near = twin().stars.filter(star => (star.at - held).length() < 60)
  expect near.size > 5
  for star in near {
    expect color_in_cave(tab, held + (star.at - held) * 3).b > 220
  }

  expect hints_in(tab) == hints and midges_in(tab) == 50
}

test "the chart joins bright lamps with lines, and names them where they are" {
  set_time_limit(10m)
  tab = open_cave()
  tab.click("Pause")
  world = twin()
  var sky = chart.Chart()
  sky.advance(world.stars, 1)
  middles = sky.ink.keys().map(link => world.stars[link.from].at.mix(world.stars[link.to].at, 0.5))
  before = middles.sum(at => Int(color_in_cave(tab, at).r))

  tab.click("Star chart")
  skip(tab, 1s)
  expect middles.size > 20
    and middles.sum(at => Int(color_in_cave(tab, at).r)) > before + middles.size * 50
  expect tab.texts(css(".names li")) == sky.constellations.map(named => named.name)
  label = eel_in(tab)
  expect (label.x + label.width / 2 - F64(sky.constellations[0].label_at.x) / 2).abs() < 1.0
  expect (label.y - F64(sky.constellations[0].label_at.y) / 2).abs() < 1.0

  tab.press("c")
  wait(35ms)
  expect tab.count(css(".names li")) == 0
    and middles.sum(at => Int(color_in_cave(tab, at).r)) == before
}

test "an address names its cave whatever else it has, and only by `cave`" {
  set_time_limit(10m)
  tab = open_cave()
  tab.set_gpu_drawing(false)
  first = eel_at(tab, "/?cave=1")
  for address in ["/?cave=1&from=a-friend", "/?cave=1#roof", "/?concave=2&cave=1"] {
    expect eel_at(tab, address) == first
  }

  expect eel_at(tab, "/?cave=2") != first and eel_at(tab, "/?concave=1") != first
}

fn eel_at(tab: BrowserTab, address: Str) -> BoundingBox {
  tab.visit(address)
  wait(50ms)
  tab.click("Star chart")
  wait(20ms)
  eel_in(tab)
}

test "the guide explains the cave and lists the keys" {
  set_time_limit(10m)
  tab = open_window(1, 880, 500)
  tab.click("About this cave")
  expect tab.is_visible("Every star is a hungry larva")
  expect tab.has_text(css("dialog"), "only the owner of the first thread")
  expect tab.has_text(css("dialog"), "lays three eggs and dies")
  expect tab.has_text(css("dialog"), "hold still for half a second")
  expect tab.has_text(css("dialog"), "press Feed on its card")
  expect tab.has_text(css("dl.shortcuts"), "Send a draft")
  expect tab.has_text(css("dl.shortcuts"), "Feed the watched larva")

  tab.click("Back to the cave")
  expect not tab.is_visible("Every star is a hungry larva")
}

test "the controls fit a phone, even when it has zoomed in" {
  set_time_limit(10m)
  tab = open_cave()
  tab.resize(360, 700)
  tab.scroll_by(css("canvas"), 0.0, -200.0)
  wait(20ms)
  expect tab.is_enabled("Zoom out")
  for part in [".tools", ".figures", "h1"] {
    box = tab.bounding_box(css(part))
    expect box.x >= 0.0 and box.x + box.width <= 360.0 and box.y + box.height <= 700.0
  }
}

test "the hint is all in sight and clear of the title, in windows of every shape" {
  set_time_limit(10m)
  tab = open_window(1, 667, 375)
  var spoiled = List<(Int, Int)>()
  for width in [667, 320, 375, 568, 705, 844, 1200] {
    for height in [375, 320, 480, 667, 1080] {
      // Nothing is as small as this both ways.
      if width + height < 800 { continue }
      tab.resize(width, height)
      (hint, title) = (tab.bounding_box(css(".hint")), tab.bounding_box(css("h1")))
      if hint.y < 0.0 or hint.y + hint.height > title.y { spoiled.push((width, height)) }
    }
  }

  expect spoiled == []
}

test "when the GPU is lost and found again, so is the cave" {
  set_time_limit(10m)
  tab = open_cave()
  tab.lose_gpu(missing_for: 1s)
  wait(2100ms)
  expect color_in_cave(tab, World(1).stars[0].at).b > 220
  expect color_in_cave(tab, vec2(1040, 690)).b > color_in_cave(tab, vec2(1040, 450)).b + 50
}

test "a browser with no GPU is told so" {
  tab = open_tab("/")
  wait(50ms)
  expect tab.is_visible("This page needs WebGPU.")
}
