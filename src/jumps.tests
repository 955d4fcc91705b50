import ./glimpses { Glimpse }

type Step = Int where -3 <= it <= 3

const motion = Motion { torus: Torus { width: 1000, height: 1000 }, max_step: 3 }

// Judges a stroke along the top edge, and writes each verdict as a character.
fn marks(xs: [Int]) -> Text {
  motion.judge(xs.map(x => motion.torus.wrap(x, 0)))
    .map(sighting => match sighting.verdict {
      :plausible => "."
      :stray => "S"
      :jump => "J"
      :mended | :lost => panic("these need --mend")
    })
    .join("")
}

test "a pen may rest, go at its top speed or cross an edge" {
  expect marks([2, 2, 2, 5, 2, -1, -4]) == "......."
}

test "one dot too fast is flagged" {
  expect marks([0, 3, 7, 8, 9]) == "..S.."
  expect marks([0, 4, 8, 12]) == "SSSS"
}

test "a misread is flagged wherever it is in the stroke, and its neighbors aren't" {
  expect marks([500, 1, 2, 3]) == "S..."
  expect marks([0, 500, 2, 3]) == ".S.."
  expect marks([0, 1, 500, 3]) == "..S."
  expect marks([0, 1, 2, 500]) == "...S"
  expect marks([0, 500, 700, 300, 12, 13]) == ".SSS.."
}

test "a pen that rests on a smudge isn't believed, unless it stays for long" {
  expect marks(List.filled_by(11, i => if 2 <= i < 10 { 500 } else { 0 })) == "..SSSSSSSS."
  expect marks(List.filled_by(13, i => if 2 <= i < 11 { 500 } else { 0 })) == "..J........J."
}

test "a pen that carries on elsewhere has jumped" { expect marks([0, 1, 500, 501, 502]) == "..J.." }

test "a smudge nearby isn't believed either, since the pen comes back from it" {
  far = each(13..=30)
  expect marks([0, 0, far, far, far, far, 0, 0]) == "..SSSS.."
  expect marks([0, far, far, far, far, 0, 0]) == ".SSSS.."
}

test "a jump is a jump, even if the pen could have walked there in a few glimpses" {
  far = each(7..=30)
  expect marks(List.filled_by(12, i => if i < 2 { 0 } else { far })) == "..J........."
}

test "a misread start is the stray, even if the pen could have walked from it" {
  far = each(7..=30)
  expect marks(List.filled_by(12, i => if i == 0 { far } else { 0 })) == "S..........."
}

test "strokes that are too short to settle it" {
  expect marks([]) == "" and marks([500]) == "." and marks([0, 500]) == "SS"
}

// The third part of a move says whether its glimpse is misread.
test "only the misread glimpses are flagged" (moves: List<(Step, Step, Bool)>) {
  var x = 0, y = 0
  var stroke: List<Spot> = [Spot { x: 0, y: 0 }, Spot { x: 0, y: 0 }]
  var expected: List<Verdict> = [:plausible, :plausible]
  wide = Motion { torus: Torus { width: 60_000, height: 60_000 }, max_step: 3 }
  for at, (across, down, is_misread) in moves {
    (x, y) = (x + across, y + down)
    stroke.push(if is_misread { wide.torus.wrap(30_000, 1000 * at) } else { wide.torus.wrap(x, y) })
    expected.push(if is_misread { :stray } else { :plausible })
  }

  expect wide.judge(stroke).map(sighting => sighting.verdict) == expected
}

test "a later glimpse that has no place is out of reach of everything" {
  (here, far) = (Glimpse.whole(Spot { x: 0, y: 0 }), Glimpse.whole(Spot { x: 500, y: 0 }))
  unread = Glimpse.partial([glimpses.unread])
  anchor = Anchor { spot: Spot { x: 0, y: 0 }, age: 1 }
  expect motion.flag([here, unread], none, 0) == :stray
  expect motion.flag([far, unread], anchor, 0) == :stray
  expect motion.flag([far, unread, far], anchor, 0) == :jump

  // So the step back from it is a long one.
  expect motion.flag([here, unread, unread, here], none, 0) == :plausible
  expect motion.flag([far, far, unread, here], anchor, 0) == :stray
}
