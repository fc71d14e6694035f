import shading { Vec2, vec2 }
import test_tabs { BoundingBox, BrowserTab, css, open_tab, wait }
import ./chart
import ./glowworm { Stage }
import ./tabs { blue_along, color_in_cave, colors_around, drag_in_cave, eel_in, figures, hints, hints_in, hold_in_cave, is_amber_near, is_paused, lilac_in, loner_in, midges_in, open_cave, open_window, pause_after, skip, tangles_in, tap_in_cave, twin }
import ./portrait

with test_tabs

test "each larva's lamp shines blue where it clings, on dark rock" {
  set_time_limit(10m)
  tab = open_cave()
  stars = World(1).stars
  for star in stars[..12] {
    color = color_in_cave(tab, star.at)
    expect color.b > 220 and color.b > color.r
  }

  wall = color_in_cave(tab, vec2(60, 690))
  expect 5 < wall.b < 70
  expect color_in_cave(tab, vec2(1040, 690)).b > wall.b + 50
}

test "a larva's line hangs below it, and ends where its beads do" {
  set_time_limit(10m)
  tab = open_cave()
  world = World(1)
  line = world.silk.threads[loner_in(world) * 3].now
  lit = blue_along(tab, line, Vec2.zero())
  expect lit > blue_along(tab, line, vec2(4, 0)) + 20
  expect lit > blue_along(tab, line, vec2(-4, 0)) + 20
  expect lit > blue_along(tab, line, (line.tip - line.anchor) * 0.7) + 20
}

test "midges show as amber sparks, where the world has them" {
  set_time_limit(10m)
  tab = open_cave()
  world = twin()
  for flier in world.swarm.midges[..6] {
    expect is_amber_near(tab, flier.at) and not is_amber_near(tab, flier.at + vec2(20, 0))
  }
}

test "the river mirrors the brightest lamps, each below its own" {
  set_time_limit(10m)
  tab = open_cave()
  lamps = World(1).stars.filter(star => 350 < star.at.x < 1450).sorted_by(star => -star.glow)
  images = lamps[..16].map(star => vec2(star.at.x, 720 + (720 - star.at.y) / 2.7))
  on_images = images.sum(at => Int(color_in_cave(tab, at).b)) / 16
  beside_them = images.sum(at => Int(color_in_cave(tab, at + vec2(12, 0)).b)) / 16
  expect on_images > 130 and on_images > beside_them + 35
}

test "a tap on the river scatters a handful of midges, and sends a ring across the water" {
  set_time_limit(10m)
  tab = open_cave()
  at = vec2(1000, 800)
  var world = twin()
  world.release_midges(at)
  for _ in 0..8 { world.step() }
  released = world.swarm.midges.filter(flier => 50 <= flier.id < 74)
  expect released.count(flier => is_amber_near(tab, flier.at)) < 3
  tap_in_cave(tab, at)
  skip(tab, 100ms)
  expect released.count(flier => is_amber_near(tab, flier.at)) == 24

  calm = colors_around(tab, at + vec2(48, 0), vec2(16, 4)).count(color => color.b > 110)
  skip(tab, 1100ms)
  expect colors_around(tab, at + vec2(48, 0), vec2(16, 4)).count(color => color.b > 110) > calm + 15
}

test "a drag tangles the threads that it passes, which turn lilac, and leaves the rest alone" {
  set_time_limit(10m)
  tab = open_cave()
  (dragged, spared) = (vec2(760, 170), vec2(1400, 330))
  expect lilac_in(tab, dragged) < 2

  drag_in_cave(tab, vec2(500, 170), 8)
  skip(tab, 1500ms)
  expect lilac_in(tab, dragged) > 8
  expect lilac_in(tab, spared) < 2
}

test "a drag through empty air shows as streaks of spray" {
  set_time_limit(10m)
  tab = open_cave()
  (center, size) = (vec2(400, 620), vec2(110, 110))
  before = colors_around(tab, center, size).count(color => color.g > 55)

  drag_in_cave(tab, vec2(150, 620), 5)
  skip(tab, 100ms)
  expect colors_around(tab, center, size).count(color => color.g > 55) > before + 3
}

test "the figures count what the world has, and Hurry runs it six times as fast" {
  set_time_limit(20m)
  tab = open_cave()
  expect figures(tab)
    == ["420 shining", "0 dark", "50 midges", "0 tangles", "0 pupae", "0 adults", "0 eggs"]

  var world = twin()
  pause_after(tab, edit world, 120)
  tab.click("Send a draft")
  world.send_draft(true)
  pause_after(tab, edit world, 6)
  dark = world.colony.worms.count(worm => worm.stage() == :larva and worm.body.lamp == 0)
  [larvae, pupae, adults, eggs] = [Stage.larva, :pupa, :adult, :egg].map(
    stage => world.colony.worms.count(worm => worm.stage() == stage)
  ) else panic("there are four")

  // No two of these are the same, so they can't be mixed up unseen.
  expect Set.of([0, dark, pupae, adults, eggs]).size == 5
  expect dark > 0
    and world.tangles.knots.size > 0
    and figures(tab) == [
      "{larvae - dark} shining",
      "{dark} dark",
      "{world.swarm.midges.size} midges",
      world.tangles.knots.size.with_noun("tangle", "tangles"),
      pupae.with_noun("pupa", "pupae"),
      adults.with_noun("adult", "adults"),
      eggs.with_noun("egg", "eggs"),
    ]
}

test "the buttons and keys release midges, send drafts and pause, and the hint goes as they do" {
  set_time_limit(10m)
  tab = open_cave()
  tab.set_gpu_drawing(false)
  expect hints_in(tab) == hints

  tab.click("Release midges")
  wait(20ms)
  expect 74 <= midges_in(tab) <= 75
  expect hints_in(tab) == hints[1..]

  tab.press("d")
  wait(3s)
  expect tangles_in(tab) > 30 and hints_in(tab) == hints[2..]

  for key in ["n", "escape"] { tab.press(key) }
  expect tab.count(css(".hint")) == 0 and tab.count(css("aside")) == 0

  tab.click("Pause")
  paused_at = figures(tab)
  wait(2s)
  expect figures(tab) == paused_at and is_paused(tab)

  tab.press("m")
  wait(1s)
  expect figures(tab) != paused_at and tab.attribute("Pause", "aria-pressed") == "false"
}

test "a hold on a lamp rings that larva and shows its accounts" {
  set_time_limit(10m)
  tab = open_cave()
  var world = twin()
  pause_after(tab, edit world, 60)
  id = world.swarm.stolen_from.keys().first_where(loser => {
    not world.swarm.stolen_by.has(loser)
      and world.colony.worms[loser].body.meals >= 2
      and world.stars[loser].scale > 1
  }) else panic("no larva suits")

  (star, worm) = (world.stars[id], world.colony.worms[id])
  on_ring = star.at + star.heading * (star.scale * 6) - vec2(0, star.scale * 11 + 4)
  expect color_in_cave(tab, on_ring).r < 100

  tab.set_gpu_drawing(false)
  hold_in_cave(tab, star.at)
  skip(tab, 0s)
  body = worm.body
  expect color_in_cave(tab, on_ring).r > 100
  expect tab.texts(css("aside h2")) == ["Larva {id + 1}"]
  expect tab.has_text(css("aside .habit"), "A {worm.memory.nature.name},")
  expect tab.texts(css("aside .doing")) == [portrait.doing(worm.mood())]
  expect tab.texts(css("aside dt")) == ["Reserve", "Growth", "Lamp", "Beads"]
  expect tab.texts(css("aside dd"))
    == ["{body.reserve}", "{body.growth}", "{body.lamp}", "{body.lines.sum()}"]
  total = (body.yolk + body.meals * 260).with_commas()
  expect tab.texts(css("aside li")) == [
    "{body.yolk} to begin with",
    "{(body.meals * 260).with_commas()} from meals",
    "{total} in all",
    "{body.reserve.with_commas()} in reserve",
    "{body.growth.with_commas()} in growth",
    "{body.spent.light} on light",
    "{body.spent.silk} on silk",
    "{body.spent.crawling} on crawling",
    "{body.spent.spilled} spilled",
    "{total} in all",
  ]
  lost = world.swarm.stolen_from.get(id) else 0
  expect tab.texts(css("aside .catches"))
    == ["It has eaten {body.meals} midges. It stole 0 from its neighbors, and lost {lost} to them."]

  tab.click("Stop watching")
  wait(35ms)
  expect tab.count(css("aside")) == 0 and color_in_cave(tab, on_ring).r < 100
}

test "a dark larva shows a body but no lamp, and a catch flares on its line" {
  set_time_limit(20m)
  tab = open_cave()
  var world = twin()
  pause_after(tab, edit world, 132)
  dark = world.stars.filter(
    star => star.stage == :larva
      and star.glow < 0.01
      and world.stars.all(other => other.glow < 0.01 or (other.at - star.at).length() > 25)
  )
  expect dark.size > 2
  for star in dark { expect color_in_cave(tab, star.at).b < 150 }

  // Its body is still there, paler than the rock.
  body = dark.max_by(star => star.scale) else panic("none is dark")
  middle = body.at + body.heading * (body.scale * 2.5)
  expect color_in_cave(tab, middle).r > color_in_cave(tab, middle - vec2(0, 7)).r + 15

  fresh = world.swarm.morsels.filter(morsel => morsel.age < 0.5)
  expect fresh.size > 2
  for morsel in fresh {
    expect color_in_cave(tab, world.silk.thread(morsel.line).now.point(morsel.stuck_at)).r > 170
  }
}

test "silk that's cut from a tangle is seen falling to the river" {
  set_time_limit(10m)
  tab = open_cave()
  var world = twin()
  tab.click("Send a draft")
  world.send_draft(true)
  pause_after(tab, edit world, 18)
  falling = world.scraps.filter(scrap => 560 < scrap.curve.tip.y < 700 and scrap.length > 10)
  expect falling.size > 3
  lit = falling.sum(scrap => Int(color_in_cave(tab, scrap.curve.point(0.8)).r))
  beside = falling.sum(scrap => Int(color_in_cave(tab, scrap.curve.point(0.8) + vec2(0, -40)).r))
  expect lit > beside + falling.size * 25
}

test "Watch flies in to a larva, and Zoom out comes back" {
  set_time_limit(10m)
  tab = open_cave()
  tab.click("Pause")
  expect tab.is_disabled("Zoom out")
  tab.click("Watch a larva")
  skip(tab, 1500ms)
  number = tab.texts(css("aside h2"))[0].cut(' ').1?.to_int() else panic("no larva is named")
  star = World(1).stars[number - 1]
  center = (star.at + vec2(0, 25)).max(vec2(220, 125)).min(vec2(1540, 875))
  expect color_in_cave(tab, vec2(880, 500) + (star.at - center) * 4).b > 220

  tab.click("Zoom out")
  skip(tab, 1500ms)
  expect color_in_cave(tab, star.at).b > 200 and color_in_cave(tab, vec2(1040, 690)).b > 140
  expect tab.is_disabled("Zoom out")

  tab.press("+")
  expect tab.is_enabled("Zoom out")
}

test "a pinch magnifies the cave, and neither blows nor releases anything" {
  set_time_limit(10m)
  tab = open_cave(has_touch_screen: true)
  tab.click("Pause")
  tab.set_gpu_drawing(false)
  tab.finger_down(css("canvas"), 400.0, 100.0, finger: 1)
  tab.finger_down(css("canvas"), 450.0, 100.0, finger: 2)
  tab.finger_move(css("canvas"), 550.0, 100.0, finger: 2)
  tab.finger_up(finger: 2)
  tab.finger_up(finger: 1)
  tab.set_gpu_drawing(true)
  wait(35ms)

  // The first finger stayed on (800, 200), and the fingers ended three times as far apart.
  held = vec2(800, 200)
  near = twin().stars.filter(star => (star.at - held).length() < 60)
  expect near.size > 5
  for star in near {
    expect color_in_cave(tab, held + (star.at - held) * 3).b > 220
  }

  expect hints_in(tab) == hints and midges_in(tab) == 50
}

test "the chart joins bright lamps with lines, and names them where they are" {
  set_time_limit(10m)
  tab = open_cave()
  tab.click("Pause")
  world = twin()
  var sky = chart.Chart()
  sky.advance(world.stars, 1)
  middles = sky.ink.keys().map(link => world.stars[link.from].at.mix(world.stars[link.to].at, 0.5))
  before = middles.sum(at => Int(color_in_cave(tab, at).r))

  tab.click("Star chart")
  skip(tab, 1s)
  expect middles.size > 20
    and middles.sum(at => Int(color_in_cave(tab, at).r)) > before + middles.size * 50
  expect tab.texts(css(".names li")) == sky.constellations.map(named => named.name)
  label = eel_in(tab)
  expect (label.x + label.width / 2 - F64(sky.constellations[0].label_at.x) / 2).abs() < 1.0
  expect (label.y - F64(sky.constellations[0].label_at.y) / 2).abs() < 1.0

  tab.press("c")
  wait(35ms)
  expect tab.count(css(".names li")) == 0
    and middles.sum(at => Int(color_in_cave(tab, at).r)) == before
}

test "an address names its cave whatever else it has, and only by `cave`" {
  set_time_limit(10m)
  tab = open_cave()
  tab.set_gpu_drawing(false)
  first = eel_at(tab, "/?cave=1")
  for address in ["/?cave=1&from=a-friend", "/?cave=1#roof", "/?concave=2&cave=1"] {
    expect eel_at(tab, address) == first
  }

  expect eel_at(tab, "/?cave=2") != first and eel_at(tab, "/?concave=1") != first
}

fn eel_at(tab: BrowserTab, address: Str) -> BoundingBox {
  tab.visit(address)
  wait(50ms)
  tab.click("Star chart")
  wait(20ms)
  eel_in(tab)
}

test "the guide explains the cave and lists the keys" {
  set_time_limit(10m)
  tab = open_window(1, 880, 500)
  tab.click("About this cave")
  expect tab.is_visible("Every star is a hungry larva")
  expect tab.has_text(css("dialog"), "only the owner of the first thread")
  expect tab.has_text(css("dialog"), "lays three eggs and dies")
  expect tab.has_text(css("dialog"), "hold still for half a second")
  expect tab.has_text(css("dialog"), "press Feed on its card")
  expect tab.has_text(css("dl.shortcuts"), "Send a draft")
  expect tab.has_text(css("dl.shortcuts"), "Feed the watched larva")

  tab.click("Back to the cave")
  expect not tab.is_visible("Every star is a hungry larva")
}

test "the controls fit a phone, even when it has zoomed in" {
  set_time_limit(10m)
  tab = open_cave()
  tab.resize(360, 700)
  tab.scroll_by(css("canvas"), 0.0, -200.0)
  wait(20ms)
  expect tab.is_enabled("Zoom out")
  for part in [".tools", ".figures", "h1"] {
    box = tab.bounding_box(css(part))
    expect box.x >= 0.0 and box.x + box.width <= 360.0 and box.y + box.height <= 700.0
  }
}

test "the hint is all in sight and clear of the title, in windows of every shape" {
  set_time_limit(10m)
  tab = open_window(1, 667, 375)
  var spoiled = List<(Int, Int)>()
  for width in [667, 320, 375, 568, 705, 844, 1200] {
    for height in [375, 320, 480, 667, 1080] {
      // Nothing is as small as this both ways.
      if width + height < 800 { continue }
      tab.resize(width, height)
      (hint, title) = (tab.bounding_box(css(".hint")), tab.bounding_box(css("h1")))
      if hint.y < 0.0 or hint.y + hint.height > title.y { spoiled.push((width, height)) }
    }
  }

  expect spoiled == []
}

test "when the GPU is lost and found again, so is the cave" {
  set_time_limit(10m)
  tab = open_cave()
  tab.lose_gpu(missing_for: 1s)
  wait(2100ms)
  expect color_in_cave(tab, World(1).stars[0].at).b > 220
  expect color_in_cave(tab, vec2(1040, 690)).b > color_in_cave(tab, vec2(1040, 450)).b + 50
}

test "a browser with no GPU is told so" {
  tab = open_tab("/")
  wait(50ms)
  expect tab.is_visible("This page needs WebGPU.")
}
