import ./helpers { dark_for, family }

fn listed(worm: Glowworm, entries: [Entry]) -> List<Text> {
  entries.map(entry => "{amount(worm.body, entry)} {entry.words}")
}

test "a starved larva's sums show the growth that it lost, and are equal" {
  worm = dark_for(60)
  gone = listed(worm, went_to(worm.stage()))
  expect listed(worm, came_in) == ["900 to begin with", "260 from meals"]
  expect gone[..2] == ["0 in reserve", "0 in growth"] and gone[5..] == ["0 spilled", "160 lost"]
  expect total(worm.body, went_to(worm.stage())) == 1160
}

test "a parent's sums show what it passed on, and are equal" {
  (parent, _) = family()
  expect listed(parent, went_to(parent.stage())).last() == "1930 passed on"
  expect total(parent.body, went_to(parent.stage())) == total(parent.body, came_in) == 2460
}
