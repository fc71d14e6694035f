import ./helpers { spot }

test "light, silk and crawling draw on the same reserve" {
  var larva = Larva(spot(500, 100), 100)
  larva.shine(5)
  larva.shine(5)
  larva.spin(1)
  expect larva.crawl(spot(503, 98))
  expect larva.reserve == 89
  expect larva.spent == Spending { light: 5, silk: 3, crawling: 3 }
  expect larva.lines == [3, 4, 3]
}

test "a lamp gutters as the reserve runs out, and an empty larva can do nothing" {
  var larva = Larva(spot(500, 100), 12), seen = List<Int>()
  for _ in 0..5 {
    larva.shine(5)
    seen.push(larva.lamp)
  }

  expect seen == [5, 5, 2, 0, 0]
  larva.spin(0)
  expect not larva.crawl(spot(501, 100))
  expect larva.lines == [3, 3, 3] and larva.spot == spot(500, 100)
}

test "a line grows from 3 beads to 26, and a midge is worth 260" {
  var larva = Larva(spot(500, 100), 100)
  for _ in 0..30 { larva.spin(2) }
  expect larva.lines == [3, 3, 26] and larva.reserve == 31

  larva.eat()
  expect larva.reserve == 291
}

test "what the reserve has no room for becomes growth" {
  var larva = Larva(spot(500, 100), 900)
  larva.eat()
  expect (larva.reserve, larva.growth, larva.spent.spilled) == (1000, 160, 0)
}

test "a larva spills only what its growth has no room for either" {
  var larva = Larva(spot(500, 100), 860)
  for _ in 0..4 { larva.eat() }
  expect (larva.reserve, larva.growth, larva.spent.spilled) == (1000, 900, 0)

  larva.eat()
  expect (larva.reserve, larva.growth, larva.spent.spilled) == (1000, 1000, 160)
}

test "growth pays for no light, silk or crawling" {
  var larva = Larva(spot(500, 100), 900)
  larva.eat()
  for _ in 0..101 { larva.shine(10) }
  larva.spin(0)
  expect not larva.crawl(spot(501, 100))
  expect (larva.reserve, larva.growth, larva.lamp) == (0, 160, 0) and larva.lines == [3, 3, 3]
}
