// Feeding one larva, in whole caves and on the page. The page numbers glowworms from 1, and these
// ids are from 0.
import random
import shading { Vec2, direction, vec2 }
import test_tabs { BrowserTab, css, wait }
import ./caves { add_stray, cave_after, dark_in, grow_up, larvae_in, run, with_pupa_near }
import ./colony { LineId }
import ./glowworm { Stage }
import ./helpers { spot }
import ./midge { Midge }
import ./space { steps_per_second }
import ./tabs { hints, hints_in, is_amber_near, is_paused, midges_in, numbers_in }
import ./visit { Visit }
import ./world { World }

// Feeds a larva, and returns the one midge that this adds.
fn feed(edit world: World, id: Size) -> Midge {
  before = copy world.swarm.midges
  expect world.feed(id) == :released
  expect world.swarm.midges.size == world.colony.flying.size == before.size + 1
  world.swarm.midges[before.size]
}

fn find(world: World, sent: Midge) -> Midge? {
  world.swarm.midges.first_where(flier => flier.id == sent.id)
}

fn gap_to_lines(world: World, owner: Size, at: Vec2) -> F32 {
  curves = [0, 1, 2].map(number => world.silk.thread(LineId { owner, number }).now)
  curves
      .flat_map(curve => List.filled_by(101, k => (curve.point(F32(k) / 100) - at).length()))
      .min()
    else panic("it has lines")
}

test "larva 242 of cave 7 has its midge after a quarter of a second, and within two" {
  var world = World(7)
  body = copy world.colony.worms[241].body
  expect (body.spot, body.reserve, body.meals) == (spot(610, 24), 474, 0)

  sent = feed(edit world, 241)
  expect 20 <= gap_to_lines(world, 241, sent.at) <= 35
  run(edit world, 250ms)
  expect world.colony.worms[241].body.meals == 0
  run(edit world, 1750ms)
  expect world.colony.worms[241].body.meals == 1 and find(world, sent) is none
}

test "five midges that are on their way at once all get there, as the lines are hauled in" {
  var world = World(7)
  for _ in 0..5 {
    _ = feed(edit world, 241)
    run(edit world, 100ms)
  }

  expect world.swarm.midges.count(flier => flier.meant_for() == 241) == 5
  run(edit world, 1900ms)
  expect world.colony.worms[241].body.meals == 5
}

test "larva 373 of cave 7 starves 218.2 seconds in, unless it's fed in time" {
  var alone = cave_after(215s), saved = copy alone
  expect alone.colony.worms[372].body.spot == spot(1597, 34)
  _ = feed(edit saved, 372)
  run(edit saved, 4s)
  expect saved.colony.worms[372].stage() == :larva and saved.colony.worms[372].body.lamp > 0

  run(edit alone, 3s)
  var too_late = copy alone
  sent = feed(edit too_late, 372)
  run(edit alone, 180ms)
  expect alone.colony.worms[372].stage() == :larva

  run(edit alone, 20ms)
  run(edit too_late, 200ms)
  expect alone.colony.worms[372].stage() == :starved and too_late.colony.worms[372].body.meals == 0
  expect too_late.colony.worms[372] == alone.colony.worms[372]
  check_flies_on(too_late, sent)
}

// It has chosen a lamp or a place to stray to, and goes on just as another midge would from there.
fn check_flies_on(world: World, sent: Midge) {
  var freed = find(world, sent) else panic("it has gone"), dice = random.new(1)
  :approaching(plan) = sent.errand else panic("it wasn't sent to a larva")
  expect freed.errand is :roaming(whim) and whim.attention > 0 and whim.goal != plan.target

  var ordinary = copy freed, same_dice = random.new(1)
  for _ in 0..10 * steps_per_second {
    ordinary.roam(world.stars, world.colony.living, world.air.wind_at(ordinary.at), edit same_dice)
    freed.advance(world.colony, world.silk, world.stars, world.air, edit dice)
  }

  expect freed == ordinary
}

test "a midge whose larva pupates first flies on as an ordinary one" {
  var world = World(7)
  sent = feed(edit world, 241)
  grow_up(edit world, 241)
  run(edit world, 100ms)
  expect world.colony.worms[241].stage() == :pupa
  check_flies_on(world, sent)
}

test "only a larva can be fed" {
  var (world, id) = with_pupa_near(vec2(880, 200))
  for (time, fed, stage) in [
    (0s, id, Stage.pupa),
    (21s, id, Stage.adult),
    (10s, id, Stage.bred),
    (0s, 420, Stage.egg),
  ] {
    run(edit world, time)
    before = copy world.swarm.midges
    expect world.colony.worms[fed].stage() == stage and world.feed(fed) is none
    expect world.swarm.midges == before
  }
}

test "the 700th midge can be fed to a larva, but not the 701st" {
  var world = World(7)
  while world.swarm.midges.size < 699 { add_stray(edit world, vec2(880, 900)) }
  _ = feed(edit world, 241)
  expect world.feed(241) == :air_is_full and world.colony.flying.size == 700
}

test "a draft pushes it, and once that has passed it comes back to its larva" {
  var calm = World(7)
  sent = feed(edit calm, 241)
  var blown = copy calm
  blown.puff(sent.at, vec2(0, -170))
  run(edit calm, 250ms)
  run(edit blown, 250ms)
  expect (find(blown, sent)?.at.y else 1000) < (find(calm, sent)?.at.y else 0) - 20

  run(edit blown, 3s)
  expect find(blown, sent) is none and blown.colony.worms[241].body.meals == 1
}

test "one that's kept from its larva gets away after 26 seconds, as any midge does" {
  var world = World(7)
  sent = feed(edit world, 241)
  var steps = 0
  while find(world, sent) is some(flier) {
    world.puff(copy flier.at, vec2(0, -170))
    world.step()
    steps += 1
  }

  expect (steps - 26 * steps_per_second).abs() <= 1 and world.colony.escaped == 1
}

test "for every larva it starts inside the cave, 20 to 35 from the nearest line, even in a storm" {
  set_time_limit(4m)
  var world = cave_after(each(0s, 300s), cave: 3), hand = random.new(1)
  for round in 0..3 {
    for id in larvae_in(world) {
      at = Midge.for_larva(0, id, world.silk).at
      expect 0 < at.x < 1760 and 0 < at.y < 1000 and 20 <= gap_to_lines(world, id, at) <= 35
    }

    world.send_draft(round == 0)
    for _ in 0..5 * steps_per_second {
      at = vec2(F32(hand.below(1760)), F32(hand.below(500)))
      world.puff(at, direction(F32(hand.below(7))) * 900)
      world.step()
    }
  }
}

// What became of some midges. `steps` has the time that each took, of those that fed their larva.
data Deliveries { steps: List<Int> = [], stolen: Int = 0 }

// Feeds one larva this many times, a fifth of a second apart, in a copy of the cave.
fn Deliveries.follow(edit self, cave: World, id: Size, presses: Int) {
  var world = copy cave, flying = List<Midge>(), step = 0
  while world.colony.worms[id].stage() == :larva
      and (step < presses * 12 or not flying.is_empty()) {
    if step < presses * 12 and step % 12 == 0 { flying.push(feed(edit world, id)) }
    world.step()
    step += 1

    var meals = world.swarm.morsels.count(morsel => morsel.age == 0 and morsel.line.owner == id)
    for gone in flying.filter(sent => find(world, sent) is none) {
      if meals > 0 {
        @steps.push((gone.age * 60).round().to_int_clamped(0, 9999) + 1)
      } else {
        @stolen += 1
      }

      meals -= 1
    }

    flying = flying.filter_map(sent => find(world, sent))
  }
}

fn deliveries_to(world: World, ids: [Size], presses: Int) -> Deliveries {
  var all = Deliveries {}
  for id in ids { all.follow(world, id, presses) }
  expect all.steps.size + all.stolen > ids.size * presses * 9 / 10
  expect all.steps.filter(steps => not 30 <= steps <= 120) == []
  all
}

// The rest lose it to a line that closes the way, mostly as a larva starts or stops creeping.
test "in still air, at least 49 larvae in 50 get their midge, in half a second to two seconds" {
  set_time_limit(10m)
  world = cave_after(each(0s, 215s, 600s))
  expect deliveries_to(world, larvae_in(world), presses: 1).stolen * 50 <= larvae_in(world).size
}

test "each dark larva of cave 7 gets its midge" {
  set_time_limit(10m)
  world = cave_after(each(215s, 300s))
  dark = dark_in(world)
  expect dark.size > 20 and deliveries_to(world, dark, presses: 1).stolen == 0
}

test "midges that follow each other closely are on time too, though each catch hauls in a line" {
  set_time_limit(10m)
  world = cave_after(215s)
  some_larvae = larvae_in(world).filter(id => id % 4 == 0)
  expect deliveries_to(world, some_larvae, presses: 5).stolen * 50 <= some_larvae.size * 5
}

// ## On the page

test "Feed ends a pause and sends larva 242 one midge, which is drawn, and is then in its sums"
    with test_tabs {
  set_time_limit(10m)
  var visit = Visit.for_pictures(7), unfed = copy visit.world
  tab = copy visit.tab
  visit.watch(241)
  expect tab.texts(css("aside h2")) == ["Larva 242"]
  expect numbers_in(tab, "Energy kept or gone")[0] == visit.world.colony.worms[241].body.reserve

  midges = midges_in(tab)
  tab.click("Feed")
  visit.world.feed(241)
  visit.pass(250ms)
  expect not is_paused(tab) and tab.has_text(css("aside .catches"), "It has eaten 0 midges.")

  // The river may have added some too.
  tab.press("p")
  run(edit unfed, 250ms)
  expect midges_in(tab) == unfed.swarm.midges.size + 1 > midges
  visit.draw()
  sent = visit.world.swarm.midges.first_where(flier => flier.meant_for() == 241)
    else panic("it has gone")
  expect is_amber_near(tab, sent.at)

  visit.play(1750ms)
  expect tab.has_text(css("aside .catches"), "It has eaten 1 midge.")
  (came_in, went_to) =
    (numbers_in(tab, "Energy that came in"), numbers_in(tab, "Energy kept or gone"))
  expect came_in[1] == 260 and came_in[..2].sum() == came_in[2] == went_to[6] == went_to[..6].sum()
}

test "five presses of F all reach larva 242, whatever is watched after the last, and keep the hint"
    with test_tabs {
  set_time_limit(10m)
  visit = Visit(7, 880, 500)
  tab = visit.tab
  visit.watch(241)
  for press in 0..5 {
    if press > 0 { wait(1s) }
    tab.press("f")
  }

  tab.press(each("escape", "n"))
  wait(2s)
  for key in ["p", "escape"] { tab.press(key) }
  expect hints_in(tab) == hints[..2]

  visit.watch(241)
  expect numbers_in(tab, "Energy that came in")[1] >= 5 * 260
  expect numbers_in(tab, "Energy kept or gone")[1] > 0
}

test "larva 373 is saved by a midge at 215 seconds, but starves with one on its way at 218"
    with test_tabs {
  set_time_limit(20m)
  (fed_at, is_saved) = each((215, true), (218, false))
  var visit = Visit(7, 880, 500)
  tab = copy visit.tab
  visit.skip(fed_at)
  visit.watch(372)
  expect tab.texts(css("aside .doing")) == ["Dark, until a midge comes"]

  tab.click("Feed")
  wait(1s * (219 - fed_at))
  expect tab.is_visible("Feed") == is_saved
  expect tab.is_visible("It starved in the dark") != is_saved
  expect tab.has_text(css("aside .catches"), "It has eaten 0 midges.") != is_saved
  expect (tab.texts(css("aside dd"))[2] != "0") == is_saved
}

// In a paused cave, nothing changes unless a key changes it.
fn check_cannot_feed(tab: BrowserTab) {
  before = tab.screen()
  tab.press("f")
  wait(100ms)
  expect not tab.is_visible("Feed") and is_paused(tab) and tab.screen() == before
}

test "only a living larva's card has the button, and otherwise F does nothing" with test_tabs {
  set_time_limit(20m)
  var visit = Visit(7, 880, 500)
  tab = copy visit.tab
  check_cannot_feed(tab)

  visit.skip(50)
  visit.watch(202)
  expect tab.texts(css("aside h2")) == ["Larva 203"] and tab.is_visible("Feed")
  for (seconds, title, is_dead) in [
    (10, "Pupa 203", false), (20, "Adult 203", false), (10, "Adult 203", true),
  ] {
    visit.skip(seconds)
    expect tab.texts(css("aside h2")) == [title]
    expect tab.has_text(css("aside .doing"), "and died") == is_dead
    check_cannot_feed(tab)
  }

  tab.press("escape")
  visit.watch(420)
  expect tab.texts(css("aside h2")) == ["Egg 421"]
  check_cannot_feed(tab)
}
