import ./helpers { spot }

test "light, silk and crawling draw on the same reserve" {
  var larva = Larva(spot(500, 100), 100)
  larva.shine(5)
  larva.shine(5)
  larva.spin(1)
  expect larva.crawl(spot(503, 98))
  expect larva.reserve == 89
  expect larva.spent == Spending { light: 5, silk: 3, crawling: 3 }
  expect larva.lines == [3, 4, 3]
}

test "a lamp gutters as the reserve runs out, and an empty larva can do nothing" {
  var larva = Larva(spot(500, 100), 12), seen = List<Int>()
  for _ in 0..5 {
    larva.shine(5)
    seen.push(larva.lamp)
  }

  expect seen == [5, 5, 2, 0, 0]
  larva.spin(0)
  expect not larva.crawl(spot(501, 100))
  expect larva.lines == [3, 3, 3] and larva.spot == spot(500, 100)
}

test "a line grows from 3 beads to 26, and a midge is worth 260" {
  var larva = Larva(spot(500, 100), 100)
  for _ in 0..30 { larva.spin(2) }
  expect larva.lines == [3, 3, 26] and larva.reserve == 31

  larva.eat()
  expect larva.reserve == 291
}

test "a full larva spills what it has no room for" {
  var larva = Larva(spot(500, 100), capacity - 10)
  larva.eat()
  expect larva.reserve == capacity and larva.spent.spilled == midge_energy - 10
}
