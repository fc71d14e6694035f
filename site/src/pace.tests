// How fast the cave's time runs.
import test_tabs { css, wait }
import ./caves { run }
import ./tabs { midges_in, tangles_in }
import ./visit { Visit }

with test_tabs

test "a larva lives as many seconds as the viewer does, on a slow screen or a fast one" {
  set_time_limit(10m)
  var visit = Visit(1, 880, 500)
  visit.set_frame_rate(each(20, 144))

  // This one's turn comes halfway through each second, so a frame either way doesn't matter.
  visit.watch(33)
  visit.play(4s)
  light = visit.world.colony.worms[33].body.spent.light
  expect visit.tab.texts(css("aside h2")) == ["Larva 34"]
  expect visit.tab.texts(css("aside li.lit")) == ["{light} on light"]
}

test "the buttons hurry the cave at six times its pace, and pause it" {
  set_time_limit(10m)
  var visit = Visit(1, 880, 500)
  visit.send_first_draft()
  visit.tab.click("Hurry time")
  wait(500ms)
  visit.tab.click("Pause")
  wait(100ms)
  run(edit visit.world, 3s)
  expect tangles_in(visit.tab) == visit.world.tangles.knots.size > 100
  expect midges_in(visit.tab) == visit.world.swarm.midges.size
}
