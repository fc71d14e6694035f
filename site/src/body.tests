import ./helpers { spot }

test "light, silk and crawling draw on the same reserve" {
  var body = Body(spot(500, 100), 100)
  body.shine(5)
  body.shine(5)
  body.spin(1)
  expect body.crawl(spot(503, 98))
  expect body.reserve == 89
  expect body.spent == Spending { light: 5, silk: 3, crawling: 3 }
  expect body.lines == [3, 4, 3]
}

test "a lamp gutters as the reserve runs out, and an empty larva can do nothing" {
  var body = Body(spot(500, 100), 12), seen = List<Int>()
  for _ in 0..5 {
    body.shine(5)
    seen.push(body.lamp)
  }

  expect seen == [5, 5, 2, 0, 0]
  body.spin(0)
  expect not body.crawl(spot(501, 100))
  expect body.lines == [3, 3, 3] and body.spot == spot(500, 100)
}

test "a line grows from 3 beads to 26, and a midge is worth 260" {
  var body = Body(spot(500, 100), 100)
  for _ in 0..30 { body.spin(2) }
  expect body.lines == [3, 3, 26] and body.reserve == 31

  body.eat()
  expect body.reserve == 291
}

test "what the reserve has no room for becomes growth" {
  var body = Body(spot(500, 100), 900)
  body.eat()
  expect (body.reserve, body.growth, body.spent.spilled) == (1000, 160, 0)
}

test "a larva spills only what its growth has no room for either" {
  var body = Body(spot(500, 100), 860)
  for _ in 0..4 { body.eat() }
  expect (body.reserve, body.growth, body.spent.spilled) == (1000, 900, 0)

  body.eat()
  expect (body.reserve, body.growth, body.spent.spilled) == (1000, 1000, 160)
}

test "growth pays for no light, silk or crawling" {
  var body = Body(spot(500, 100), 900)
  body.eat()
  for _ in 0..101 { body.shine(10) }
  body.spin(0)
  expect not body.crawl(spot(501, 100))
  expect (body.reserve, body.growth, body.lamp) == (0, 160, 0) and body.lines == [3, 3, 3]
}
