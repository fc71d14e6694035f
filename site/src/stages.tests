// What the page shows of the life cycle.
import shading { vec2 }
import test_tabs { css }
import ./caves { plain_to_see }
import ./glowworm { Stage }
import ./tabs { color_in_cave, feast, hold_in_cave, open_cave, pause_after, skip, twin, watched_in }

with test_tabs

test "the hold, N and Watch find the living at every stage, and a child's card names its parent" {
  set_time_limit(20m)
  tab = open_cave()
  var world = twin()
  tab.set_gpu_drawing(false)
  feast(tab, edit world)
  pause_after(tab, edit world, 42)
  tab.set_gpu_drawing(false)
  for (stage, noun) in [(Stage.pupa, "Pupa"), (:adult, "Adult"), (:egg, "Egg")] {
    id = plain_to_see(world, stage)[0]
    tab.press("escape")
    hold_in_cave(tab, world.stars[id].at)
    expect tab.texts(css("aside h2")) == ["{noun} {id + 1}"]
    expect tab.count(css("aside .parent")) == if stage == :egg { 1 } else { 0 }
  }

  id = watched_in(tab) else panic("no card is open")
  egg = copy world.colony.worms[id]
  pause_after(tab, edit world, 18)
  tab.set_gpu_drawing(false)
  expect tab.texts(css("aside h2")) == ["Larva {id + 1}"]
  expect tab.texts(css("aside .parent"))
    == ["Child of {(egg.parent else panic("it has none")) + 1}"]
  expect tab.texts(css("aside li"))[0] == "{egg.body.reserve} to begin with"

  // Some have died among these, and N passes over them.
  living = world.colony.living.keys().sorted_by(other => world.stars[other].at.x)
  start = living.find(id) else panic("it has died")
  passed = living[start + 1..start + 61].map(other => world.stars[other])
  expect Set.of(passed.map(star => star.stage)).size >= 3
  expect world.stars.any(
    star => star.stage == :bred and passed[0].at.x < star.at.x < passed[59].at.x
  )
  for next in living[start + 1..start + 61] {
    tab.press("n")
    expect watched_in(tab) == next
  }

  var stages = Set<Stage>()
  while stages.size < 4 {
    tab.press("w")
    stage = world.colony.worms[watched_in(tab) else panic("no card is open")].stage()
    expect stage.is_alive
    stages.add(stage)
  }
}

test "when a watched larva starves, it and its ring go, and its card stays as it was" {
  set_time_limit(30m)
  tab = open_cave()
  var world = twin(), later = twin()
  for _ in 0..162 * 60 { later.step() }
  id = later.stars.find_where(
    star => star.stage == :starved and star.has_faded_away() and star.scale > 1
  ) else panic("none has starved")
  pause_after(tab, edit world, 144)
  tab.set_gpu_drawing(false)
  star = copy world.stars[id]
  hold_in_cave(tab, star.at)
  skip(tab, 0s)
  on_body = star.at + star.heading * (star.scale * 2.5)
  on_ring = star.at + star.heading * (star.scale * 6) - vec2(0, star.scale * 11 + 4)
  body_color = color_in_cave(tab, on_body)
  expect tab.texts(css("aside .doing")) == ["Dark, until a midge comes"]
  expect color_in_cave(tab, on_ring).r > 100

  pause_after(tab, edit world, 18)
  expect color_in_cave(tab, on_ring).r < 100 and color_in_cave(tab, on_body).r < body_color.r - 15
  tab.set_gpu_drawing(false)
  expect watched_in(tab) == id and tab.texts(css("aside .doing")) == ["It starved in the dark"]
  rows = tab.texts(css("aside li"))
  expect rows[9..] == ["{world.colony.worms[id].body.spent.lost} lost", rows[2]]

  (card, born) = (tab.texts(css("aside")), copy world.colony.worms.size)
  pause_after(tab, edit world, 120)
  tab.set_gpu_drawing(false)
  expect tab.texts(css("aside")) == card and world.colony.worms.size > born

  tab.click("Stop watching")
  expect watched_in(tab) is none
  hold_in_cave(tab, star.at)
  expect watched_in(tab) != id
}
