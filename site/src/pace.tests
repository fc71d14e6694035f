import test_tabs { BrowserTab, css, wait }
import ./caves { run }
import ./tabs { midges_in, open_paused, tangles_in }
import ./visit { Visit }

with test_tabs

test "a larva lives as many seconds as the viewer does, on a slow screen or a fast one" {
  set_time_limit(10m)
  var visit = Visit(1, 880, 500)
  visit.set_frame_rate(each(20, 144))

  // This one's turn comes halfway through each second, so a frame either way doesn't matter.
  visit.watch(33)
  visit.play(4s)
  light = visit.world.colony.worms[33].body.spent.light
  expect visit.tab.texts(css("aside h2")) == ["Larva 34"]
  expect visit.tab.texts(css("aside li.lit")) == ["{light} on light"]
}

test "the buttons hurry the cave at six times its pace, and pause it" {
  set_time_limit(10m)
  var visit = Visit(1, 880, 500)
  visit.send_first_draft()
  visit.tab.click("Hurry time")
  wait(500ms)
  visit.tab.click("Pause")
  wait(100ms)
  run(edit visit.world, 3s)
  expect tangles_in(visit.tab) == visit.world.tangles.knots.size > 100
  expect midges_in(visit.tab) == visit.world.swarm.midges.size
}

// The buttons that stay pressed, after some keys.
fn buttons_after(tab: BrowserTab, keys: [Str]) -> List<Text> {
  for key in keys { tab.press(key) }
  wait(17ms)
  labels: List<Text> = ["Hurry time", "Pause"]
  labels.filter(label => tab.attribute(label, "aria-pressed") == "true")
}

test "Hurry ends a pause, a pause ends at the natural pace, and a release leaves Hurry on" {
  set_time_limit(10m)
  tab = open_paused(7, 880, 500)
  expect buttons_after(tab, ["h"]) == ["Hurry time"]
  expect buttons_after(tab, ["p"]) == ["Pause"]
  expect buttons_after(tab, ["p"]) == []
  expect buttons_after(tab, ["h", "p", "m"]) == []
  expect buttons_after(tab, ["h", "m"]) == ["Hurry time"]
}

test "a slow screen takes only four steps a frame, so at ten frames a second, six make four" {
  set_time_limit(10m)
  (frame_rate, time) = each((10, 6s), (60, 4s))
  tab = open_paused(7, 880, 500)
  tab.press("n")
  tab.set_frame_rate(frame_rate)
  tab.press("p")
  wait(time)
  tab.press("p")
  expect midges_in(tab) == 89 and tab.texts(css("aside h2")) == ["Larva 340"]
  for row in ["140 in reserve", "40 on light", "72 on silk"] {
    expect tab.texts(css("aside li")).has(row)
  }
}
