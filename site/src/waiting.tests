// What the card says of a grown larva that finds no room.
import random { Rng }
import shading { Vec2, vec2 }
import test_tabs { BrowserTab, css }
import ./caves { larvae_in, run }
import ./glowworm { Glowworm }
import ./portrait { Portrait }
import ./tabs { contains }
import ./visit { Visit }
import ./world { World }

const waiting = "Fully grown, and waiting for room"
const dark = "Dark, until a midge comes"

// It's on a whole pixel of a window that's 880 by 500.
fn somewhere_on_roof(edit hand: Rng) -> Vec2 {
  vec2(F32(hand.between(20, 860)), F32(hand.between(20, 190))) * 2
}

fn is_grown(worm: Glowworm) -> Bool { worm.stage() == :larva and worm.body.growth == 1000 }

fn grown_in(world: World) -> List<Size> {
  larvae_in(world).filter(id => is_grown(world.colony.worms[id]))
}

// The first of some grown larvae to come to something, and how many seconds that takes.
fn first_to(take world: World, ids: [Size], has_come: fn(Glowworm) -> Bool) -> (Size, Int) {
  for second in 1..=600 {
    run(edit world, 1s)
    if ids.first_where(id => has_come(world.colony.worms[id])) is some(id) { return (id, second) }
  }

  panic("none does in ten minutes")
}

fn says(tab: BrowserTab, words: Str) -> Bool { tab.texts(css("aside .doing")) == [words] }

test "in a full cave, a grown larva's card says that it's waiting, except while it's dark"
    with test_tabs {
  set_time_limit(30m)
  var visit = Visit(7, 880, 500, has_touch_screen: true), hand = random.new(1)
  visit.set_frame_rate(20)
  tab = copy visit.tab

  // At this frame rate, Hurry makes a second of each 250 milliseconds.
  tab.press("h")
  for _ in 0..120 {
    pixel = somewhere_on_roof(edit hand) / 2
    visit.tap(F64(pixel.x), F64(pixel.y))
    visit.pass(250ms, is_hurried: true)
  }

  tab.press("p")
  grown = grown_in(visit.world)
  visit.skip(1)
  queue = grown.filter(id => is_grown(visit.world.colony.worms[id]))
  expect queue.size > 50

  // The one with the longest sums, and one whose parent is named too, fit a phone.
  fattest = queue.max_by(id => visit.world.colony.worms[id].body.meals) else panic("none waits")
  youngest = queue.max() else panic("none waits")
  expect visit.world.colony.worms[youngest].parent is not none
  for id in [fattest, youngest] {
    tab.press("escape")
    visit.watch(id)
    for (width, height) in [(375, 667), (667, 375), (880, 500)] {
      visit.resize(width, height)
      card = tab.bounding_box(css("aside"))
      expect says(tab, waiting) and tab.is_visible("Feed")
      expect tab.bounding_boxes(css("aside :is(h2, button, .doing, li)"))
        .all(part => contains(card, part))
    }
  }

  (unlucky, until_dark) =
    first_to(visit.world, queue, worm => is_grown(worm) and worm.body.reserve == 0)
  tab.press("escape")
  visit.watch(unlucky)
  for _ in 0..until_dark {
    expect says(tab, waiting)
    visit.skip(1)
  }

  expect says(tab, dark)
  tab.tap("Feed")
  visit.world.feed(unlucky)
  visit.pass(2s)
  tab.press("p")
  expect says(tab, waiting)

  (lucky, until_room) = first_to(visit.world, queue, worm => worm.stage() == :pupa)
  tab.press("escape")
  visit.watch(lucky)
  expect says(tab, waiting)
  visit.skip(until_room)
  expect says(tab, "Hanging in its case")

  // That place has been taken, so the rest wait on.
  tab.press("escape")
  visit.watch(fattest)
  expect says(tab, waiting)
}

// The rule, as it looks from outside the cave: a larva that's grown when its second comes, and is
// still a larva afterward, has found no room.
type Onlooker { world: World, steps: Int = 0, refused: Set<Size> = Set() }

fn Onlooker.check_card(self, id: Size) {
  (worm, news) = (@world.colony.worms[id], Portrait(@world, id).news())
  if worm.stage() != :larva {
    expect news != waiting
  } else if worm.body.reserve == 0 {
    expect news == dark
  } else {
    expect news == if @refused.has(id) { waiting } else { portrait.doing(worm.mood()) }
  }
}

// Checks the cards of the grown after every step, and everyone's at the end.
fn Onlooker.watch_a_second(edit self) {
  for _ in 0..60 {
    grown = grown_in(@world)
    @world.step()
    @steps += 1
    for id in grown {
      if id % 60 == @steps % 60 and @world.colony.worms[id].stage() == :larva { @refused.add(id) }
      @check_card(id)
    }
  }

  for id in 0..@world.colony.worms.size { @check_card(id) }
}

test "as a cave fills and empties, a card says that it's waiting for just as long as it is" {
  set_time_limit(10m)
  var onlooker = Onlooker { world: World(7) }, hand = random.new(1)
  for second in 0..480 {
    if second < 120 { onlooker.world.release_midges(somewhere_on_roof(edit hand)) }
    onlooker.watch_a_second()
  }

  endings = onlooker.refused.map(id => onlooker.world.colony.worms[id].stage())
  expect endings.has(:larva) and endings.has(:bred) and endings.has(:starved)
}

test "left alone for ten minutes, cave 7 always has room, and no card says otherwise" {
  set_time_limit(10m)
  var onlooker = Onlooker { world: World(7) }
  for _ in 0..600 { onlooker.watch_a_second() }

  expect onlooker.refused.is_empty() and onlooker.world.colony.worms[202].stage() == :bred
}
