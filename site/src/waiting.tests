// What the card says of a grown larva that finds no room.
import random { Rng }
import shading { Vec2, vec2 }
import test_tabs { BrowserTab, css, wait }
import ./camera { Camera }
import ./caves { run }
import ./glowworm { Glowworm }
import ./portrait { Portrait }
import ./tabs { contains, hold_in_cave, open_paused, tap_in_cave, twin, watched_in }
import ./world { World }

const waiting = "Fully grown, and waiting for room"
const dark = "Dark, until a midge comes"

// It's on a whole pixel of a window that's 880 by 500.
fn somewhere_on_roof(edit hand: Rng) -> Vec2 {
  vec2(F32(hand.between(20, 860)), F32(hand.between(20, 190))) * 2
}

fn is_grown(worm: Glowworm) -> Bool { worm.stage() == :larva and worm.body.growth == 1000 }

// At 20 frames a second, Hurry takes 12 steps in each. The tab is paused before and after.
fn hurry(tab: BrowserTab, edit world: World, seconds: Int) {
  tab.press("h")
  wait(250ms * seconds)
  tab.press("p")
  run(edit world, 1s * seconds)
}

// The first of some grown larvae to come to something, and how many seconds that takes.
fn first_to(take world: World, ids: [Size], has_come: fn(Glowworm) -> Bool) -> (Size, Int) {
  for second in 1..=600 {
    run(edit world, 1s)
    if ids.first_where(id => has_come(world.colony.worms[id])) is some(id) { return (id, second) }
  }

  panic("none does in ten minutes")
}

fn watch(tab: BrowserTab, world: World, id: Size) {
  tab.press("escape")
  hold_in_cave(tab, world.stars[id].at)
  wait(30ms)
  expect watched_in(tab) == id
}

fn says(tab: BrowserTab, words: Str) -> Bool { tab.texts(css("aside .doing")) == [words] }

test "in a full cave, a grown larva's card says that it's waiting, except while it's dark"
    with test_tabs {
  set_time_limit(30m)
  tab = open_paused(7, 880, 500, has_touch_screen: true)
  tab.set_frame_rate(20)
  var world = twin(7), hand = random.new(1)
  tab.press("h")
  for _ in 0..120 {
    at = somewhere_on_roof(edit hand)
    tap_in_cave(tab, at)
    world.release_midges(Camera().place_at(at / vec2(1760, 1000)))
    wait(250ms)
    run(edit world, 1s)
  }

  tab.press("p")
  grown = world.colony.living.keys().filter(id => is_grown(world.colony.worms[id]))
  hurry(tab, edit world, 1)
  queue = grown.filter(id => is_grown(world.colony.worms[id]))
  expect queue.size > 50

  // The one with the longest sums, and one whose parent is named too, fit a phone.
  fattest = queue.max_by(id => world.colony.worms[id].body.meals) else panic("none waits")
  youngest = queue.max() else panic("none waits")
  expect world.colony.worms[youngest].parent is not none
  for id in [fattest, youngest] {
    watch(tab, world, id)
    for (width, height) in [(375, 667), (667, 375), (880, 500)] {
      tab.resize(width, height)
      wait(50ms)
      card = tab.bounding_box(css("aside"))
      expect says(tab, waiting) and tab.is_visible("Feed")
      expect tab.bounding_boxes(css("aside :is(h2, button, .doing, li)"))
        .all(part => contains(card, part))
    }
  }

  (unlucky, until_dark) = first_to(world, queue, worm => is_grown(worm) and worm.body.reserve == 0)
  watch(tab, world, unlucky)
  for _ in 0..until_dark {
    expect says(tab, waiting)
    hurry(tab, edit world, 1)
  }

  expect says(tab, dark)
  tab.tap("Feed")
  wait(2s)
  tab.press("p")
  world.feed(unlucky)
  run(edit world, 2s)
  expect says(tab, waiting)

  (lucky, until_room) = first_to(world, queue, worm => worm.stage() == :pupa)
  watch(tab, world, lucky)
  expect says(tab, waiting)
  hurry(tab, edit world, until_room)
  expect says(tab, "Hanging in its case")

  // That place has been taken, so the rest wait on.
  watch(tab, world, fattest)
  expect says(tab, waiting)
}

// The rule, as it looks from outside the cave: a larva that's grown when its second comes, and is
// still a larva afterward, has found no room.
type Onlooker { world: World, steps: Int = 0, refused: Set<Size> = Set() }

fn Onlooker.check_card(self, id: Size) {
  (worm, news) = (@world.colony.worms[id], Portrait(@world, id).news())
  if worm.stage() != :larva {
    expect news != waiting
  } else if worm.body.reserve == 0 {
    expect news == dark
  } else {
    expect news == if @refused.has(id) { waiting } else { portrait.doing(worm.mood()) }
  }
}

fn Onlooker.grown(self) -> List<Size> {
  @world.colony.living.keys().filter(id => is_grown(@world.colony.worms[id]))
}

// Checks the cards of the grown after every step, and everyone's at the end.
fn Onlooker.watch_a_second(edit self) {
  for _ in 0..60 {
    grown = @grown()
    @world.step()
    @steps += 1
    for id in grown {
      if id % 60 == @steps % 60 and @world.colony.worms[id].stage() == :larva { @refused.add(id) }
      @check_card(id)
    }
  }

  for id in 0..@world.colony.worms.size { @check_card(id) }
}

test "as a cave fills and empties, a card says that it's waiting for just as long as it is" {
  set_time_limit(10m)
  var onlooker = Onlooker { world: World(7) }, hand = random.new(1)
  for second in 0..480 {
    if second < 120 { onlooker.world.release_midges(somewhere_on_roof(edit hand)) }
    onlooker.watch_a_second()
  }

  endings = onlooker.refused.map(id => onlooker.world.colony.worms[id].stage())
  expect endings.has(:larva) and endings.has(:bred) and endings.has(:starved)
}

test "left alone for ten minutes, cave 7 always has room, and no card says otherwise" {
  set_time_limit(10m)
  var onlooker = Onlooker { world: World(7) }
  for _ in 0..600 { onlooker.watch_a_second() }

  expect onlooker.refused.is_empty() and onlooker.world.colony.worms[202].stage() == :bred
}
