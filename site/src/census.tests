// The figures that the page shows for the whole cave.
import test_tabs
import ./caves { count_at, dark_in }
import ./glowworm { Stage }
import ./tabs { figures, open_paused }
import ./visit { Visit }

with test_tabs

test "cave 7 opens with 420 shining, and no pupae, adults or eggs" {
  set_time_limit(10m)
  shown = figures(open_paused(7, 375, 667))
  expect shown[..2] == ["420 shining", "0 dark"] and shown[4..] == ["0 pupae", "0 adults", "0 eggs"]
}

test "the figures count what the world has" {
  set_time_limit(20m)
  var visit = Visit(1, 880, 500)
  expect figures(visit.tab)
    == ["420 shining", "0 dark", "50 midges", "0 tangles", "0 pupae", "0 adults", "0 eggs"]

  visit.skip(120)
  visit.send_first_draft()
  visit.skip(6)
  (tab, world) = (visit.tab, visit.world)
  dark = dark_in(world).size
  [larvae, pupae, adults, eggs] = [Stage.larva, :pupa, :adult, :egg].map(
    stage => count_at(world, stage)
  ) else panic("there are four")

  // No two of these are the same, so they can't be mixed up unseen.
  expect Set.of([0, dark, pupae, adults, eggs]).size == 5
  expect dark > 0
    and world.tangles.knots.size > 0
    and figures(tab) == [
      "{larvae - dark} shining",
      "{dark} dark",
      "{world.swarm.midges.size} midges",
      world.tangles.knots.size.with_noun("tangle", "tangles"),
      pupae.with_noun("pupa", "pupae"),
      adults.with_noun("adult", "adults"),
      eggs.with_noun("egg", "eggs"),
    ]
}
