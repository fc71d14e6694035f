// Feeding one larva, on the page. The page numbers glowworms from 1, and these ids are from 0.
import test_tabs { BrowserTab, css, wait }
import ./tabs {
  hints, hints_in, hold_in_cave, is_amber_near, is_paused, midges_in, numbers_in, open_paused,
  pause_after, skip, twin, watched_in,
}
import ./world { World }

with test_tabs

fn watch(tab: BrowserTab, world: World, id: Int) {
  tab.set_gpu_drawing(false)
  tab.press("escape")
  hold_in_cave(tab, world.stars[id].at)
  expect watched_in(tab) == id
}

// Runs a paused tab and its twin on, and pauses it again.
fn pass(tab: BrowserTab, edit world: World, seconds: Int) {
  if seconds >= 6 { pause_after(tab, edit world, seconds / 6 * 6) }
  tab.set_gpu_drawing(false)
  tab.press("p")
  wait(1s * (seconds % 6))
  tab.press("p")
  for _ in 0..seconds % 6 * 60 { world.step() }
}

test "Feed ends a pause and sends larva 242 one midge, which is drawn, and is then in its sums" {
  set_time_limit(10m)
  tab = open_paused(7, 880, 500)
  var world = twin(7)
  watch(tab, world, 241)
  expect tab.texts(css("aside h2")) == ["Larva 242"]
  expect numbers_in(tab, "Energy kept or gone")[0] == world.colony.worms[241].body.reserve

  midges = midges_in(tab)
  tab.click("Feed")
  wait(250ms)
  expect not is_paused(tab) and tab.has_text(css("aside .catches"), "It has eaten 0 midges.")

  // The river may have added some too.
  tab.press("p")
  var unfed = copy world
  world.feed(241)
  for _ in 0..15 {
    world.step()
    unfed.step()
  }

  expect midges_in(tab) == unfed.swarm.midges.size + 1 > midges
  skip(tab, 0s)
  sent = world.swarm.midges.first_where(flier => flier.meant_for() == 241) else panic("it has gone")
  expect is_amber_near(tab, sent.at)

  tab.set_gpu_drawing(false)
  tab.press("p")
  wait(1750ms)
  expect tab.has_text(css("aside .catches"), "It has eaten 1 midge.")
  (came_in, went_to) =
    (numbers_in(tab, "Energy that came in"), numbers_in(tab, "Energy kept or gone"))
  expect came_in[1] == 260 and came_in[..2].sum() == came_in[2] == went_to[6] == went_to[..6].sum()
}

test "five presses of F all reach larva 242, whatever is watched after the last, and keep the hint" {
  set_time_limit(10m)
  tab = open_paused(7, 880, 500)
  watch(tab, twin(7), 241)
  for press in 0..5 {
    if press > 0 { wait(1s) }
    tab.press("f")
  }

  tab.press(each("escape", "n"))
  wait(2s)
  for key in ["p", "escape"] { tab.press(key) }
  expect hints_in(tab) == hints[..2]

  watch(tab, twin(7), 241)
  expect numbers_in(tab, "Energy that came in")[1] >= 5 * 260
  expect numbers_in(tab, "Energy kept or gone")[1] > 0
}

test "larva 373 is saved by a midge at 215 seconds, but starves with one on its way at 218" {
  set_time_limit(20m)
  (fed_at, is_saved) = each((215, true), (218, false))
  tab = open_paused(7, 880, 500)
  var world = twin(7)
  pass(tab, edit world, fed_at)
  watch(tab, world, 372)
  expect tab.texts(css("aside .doing")) == ["Dark, until a midge comes"]

  tab.click("Feed")
  wait(1s * (219 - fed_at))
  expect tab.is_visible("Feed") == is_saved
  expect tab.is_visible("It starved in the dark") != is_saved
  expect tab.has_text(css("aside .catches"), "It has eaten 0 midges.") != is_saved
  expect (tab.texts(css("aside dd"))[2] != "0") == is_saved
}

// In a paused cave, nothing changes unless a key changes it.
fn check_cannot_feed(tab: BrowserTab) {
  before = tab.screen()
  tab.press("f")
  wait(100ms)
  expect not tab.is_visible("Feed") and is_paused(tab) and tab.screen() == before
}

test "only a living larva's card has the button, and otherwise F does nothing" {
  set_time_limit(20m)
  tab = open_paused(7, 880, 500)
  var world = twin(7)
  check_cannot_feed(tab)

  pass(tab, edit world, 50)
  watch(tab, world, 202)
  expect tab.texts(css("aside h2")) == ["Larva 203"] and tab.is_visible("Feed")
  for (seconds, title, is_dead) in [
    (10, "Pupa 203", false), (20, "Adult 203", false), (10, "Adult 203", true),
  ] {
    pass(tab, edit world, seconds)
    expect tab.texts(css("aside h2")) == [title]
    expect tab.has_text(css("aside .doing"), "and died") == is_dead
    check_cannot_feed(tab)
  }

  watch(tab, world, 420)
  expect tab.texts(css("aside h2")) == ["Egg 421"]
  check_cannot_feed(tab)
}
