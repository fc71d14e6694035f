// Picking a glowworm with Watch or N, and following it through its life. hold.tests has the hold.
import shading { Vec2, vec2 }
import test_tabs { css }
import ./caves { plain_to_see, run }
import ./glowworm { Stage }
import ./stars { Star }
import ./tabs { color_in_cave, watched_in }
import ./visit { Visit }
import ./portrait

with test_tabs

fn top_of_ring(star: Star) -> Vec2 {
  star.at + star.heading * (star.scale * 6) - vec2(0, star.scale * 11 + 4)
}

test "a watched larva has a ring, and a card with its accounts" {
  set_time_limit(10m)
  var visit = Visit.for_pictures(1)
  visit.skip(60)
  visit.draw()
  (tab, world) = (visit.tab, visit.world)
  id = world.swarm.stolen_from.keys().first_where(loser => {
    not world.swarm.stolen_by.has(loser)
      and world.colony.worms[loser].body.meals >= 2
      and world.stars[loser].scale > 1
  }) else panic("no larva suits")

  (star, worm) = (world.stars[id], world.colony.worms[id])
  on_ring = top_of_ring(star)
  expect color_in_cave(tab, on_ring).r < 100

  visit.watch(id)
  visit.draw()
  body = worm.body
  expect color_in_cave(tab, on_ring).r > 100
  expect tab.texts(css("aside h2")) == ["Larva {id + 1}"]
  expect tab.has_text(css("aside .habit"), "A {worm.memory.nature.name},")
  expect tab.texts(css("aside .doing")) == [portrait.doing(worm.mood())]
  expect tab.texts(css("aside dt")) == ["Reserve", "Growth", "Lamp", "Beads"]
  expect tab.texts(css("aside dd"))
    == ["{body.reserve}", "{body.growth}", "{body.lamp}", "{body.lines.sum()}"]
  total = (body.yolk + body.meals * 260).with_commas()
  expect tab.texts(css("aside li")) == [
    "{body.yolk} to begin with",
    "{(body.meals * 260).with_commas()} from meals",
    "{total} in all",
    "{body.reserve.with_commas()} in reserve",
    "{body.growth.with_commas()} in growth",
    "{body.spent.light} on light",
    "{body.spent.silk} on silk",
    "{body.spent.crawling} on crawling",
    "{body.spent.spilled} spilled",
    "{total} in all",
  ]
  lost = world.swarm.stolen_from.get(id) else 0
  expect tab.texts(css("aside .catches"))
    == ["It has eaten {body.meals} midges. It stole 0 from its neighbors, and lost {lost} to them."]

  tab.click("Stop watching")
  visit.draw()
  expect tab.count(css("aside")) == 0 and color_in_cave(tab, on_ring).r < 100
}

test "the hold, N and Watch find the living at every stage, and a child's card names its parent" {
  set_time_limit(80m)
  var visit = Visit(1, 880, 500)
  tab = copy visit.tab
  visit.feast()
  visit.skip(42)
  for (stage, noun) in [(Stage.pupa, "Pupa"), (:adult, "Adult"), (:egg, "Egg")] {
    id = plain_to_see(visit.world, stage)[0]
    tab.press("escape")
    visit.watch(id)
    expect tab.texts(css("aside h2")) == ["{noun} {id + 1}"]
    expect tab.count(css("aside .parent")) == if stage == :egg { 1 } else { 0 }
  }

  id = visit.watched()
  egg = copy visit.world.colony.worms[id]
  visit.skip(18)
  expect tab.texts(css("aside h2")) == ["Larva {id + 1}"]
  expect tab.texts(css("aside .parent"))
    == ["Child of {(egg.parent else panic("it has none")) + 1}"]
  expect tab.texts(css("aside li"))[0] == "{egg.body.reserve} to begin with"

  // Some have died among these, and N passes over them.
  world = visit.world
  living = world.colony.living.keys().sorted_by(other => world.stars[other].at.x)
  start = living.find(id) else panic("it has died")
  passed = living[start + 1..start + 61].map(other => world.stars[other])
  expect Set.of(passed.map(star => star.stage)).size >= 3
  expect world.stars.any(
    star => star.stage == :bred and passed[0].at.x < star.at.x < passed[59].at.x
  )
  for next in living[start + 1..start + 61] {
    tab.press("n")
    expect watched_in(tab) == next
  }

  var stages = Set<Stage>()
  while stages.size < 4 {
    tab.press("w")
    stage = world.colony.worms[visit.watched()].stage()
    expect stage.is_alive
    stages.add(stage)
  }
}

test "when a watched larva starves, it and its ring go, and its card stays as it was" {
  set_time_limit(30m)
  var visit = Visit.for_pictures(1), later = copy visit.world
  tab = copy visit.tab
  run(edit later, 162s)
  id = later.stars.find_where(
    star => star.stage == :starved and star.has_faded_away() and star.scale > 1
  ) else panic("none has starved")
  visit.skip(144)
  star = copy visit.world.stars[id]
  visit.watch(id)
  visit.draw()
  on_body = star.at + star.heading * (star.scale * 2.5)
  on_ring = top_of_ring(star)
  body_color = color_in_cave(tab, on_body)
  expect tab.texts(css("aside .doing")) == ["Dark, until a midge comes"]
  expect color_in_cave(tab, on_ring).r > 100

  visit.skip(18)
  visit.draw()
  expect color_in_cave(tab, on_ring).r < 100 and color_in_cave(tab, on_body).r < body_color.r - 15
  expect watched_in(tab) == id and tab.texts(css("aside .doing")) == ["It starved in the dark"]
  rows = tab.texts(css("aside li"))
  expect rows[9..] == ["{visit.world.colony.worms[id].body.spent.lost} lost", rows[2]]

  (card, born) = (tab.texts(css("aside")), copy visit.world.colony.worms.size)
  visit.skip(120)
  expect tab.texts(css("aside")) == card and visit.world.colony.worms.size > born

  tab.click("Stop watching")
  expect watched_in(tab) is none
  visit.hold_at(star.at)
  expect watched_in(tab) != id
}
