type Length = Int where 1 <= it <= 2000

const sheet = Torus { width: 300, height: 200 }

fn expect_unbroken(strokes: [Stroke]) {
  for stroke in strokes {
    expect stroke.all(spot => sheet.has(spot))
    for i in 1..stroke.size { expect sheet.distance(stroke[i - 1], stroke[i]) == 1 }
  }
}

test "a line goes by the nearest dots" {
  var hand = Hand { torus: sheet, origin: Spot { x: 1, y: 0 } }
  hand.lines([(0.0, 0.0), (-3.0, 1.0)])
  expect "{hand.strokes[0].map(spot => "{spot}").join(" ")}" == "1,0 0,0 299,1 298,1"
}

test "the cat's strokes are unbroken, wherever it's drawn" (x: u8, y: u8) {
  expect_unbroken(cat(sheet, sheet.wrap(x, y)))
}

test "a flower ends where it began" (seed: Int) {
  strokes = flower(sheet, Spot { x: 0, y: 0 }, seed)
  expect_unbroken(strokes)
  expect strokes is [stroke] and stroke.size > 100 and stroke.first() == stroke.last()
}

test "a scribble is as long as was asked" (seed: Int, length: Length) {
  strokes = scribble(sheet, Spot { x: 0, y: 0 }, seed, length)
  expect_unbroken(strokes)
  expect strokes is [stroke] and stroke.size == length
}

expect scribble(sheet, Spot { x: 0, y: 0 }, 1, 0) == []
