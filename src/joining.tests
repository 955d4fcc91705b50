import ./jumps { Verdict }
import ./samples { plain_joins, plain_line }

type BlockSize = Int where 1 <= it <= 20

const standard = Torus { width: 3125, height: 3125 }

fn line(torus: Torus, from: (Int, Int), to: (Int, Int)) -> Text {
  join = Join { from: torus.wrap(from.0, from.1), to: torus.wrap(to.0, to.1) }
  join.dots(torus).map(dot => "{dot}").join(" ")
}

test "a half rounds toward the later point" {
  expect line(standard, (100, 100), (102, 101)) == "101,101"
  expect line(standard, (102, 101), (100, 100)) == "101,100"
  expect line(standard, (100, 100), (99, 104)) == "100,101 99,102 99,103"
}

test "points that touch have nothing between them" {
  expect line(standard, (0, 0), (each(-1..=1), each(-1..=1))) == ""
}

test "a line crosses the edges if that's shorter" {
  expect line(standard, (3123, 0), (2, 3123)) == "3124,3124 0,3124 1,3123"
  expect line(standard, (2, 3123), (3123, 0)) == "1,3124 0,3124 3124,0"
}

test "a line that goes half way around doesn't cross an edge" {
  torus = Torus { width: 8, height: 4 }
  expect line(torus, (1, 3), (5, 1)) == "2,2 3,2 4,1"
  expect line(torus, (5, 1), (1, 3)) == "4,2 3,2 2,3"
}

test "every line of a small paper is the plain one" {
  torus = each(Torus { width: 9, height: 9 }, Torus { width: 16, height: 2 })
  spots = List.filled_by(torus.area(), i => torus.wrap(i, i / torus.width))
  for from in spots {
    for to in spots {
      expect Join { from, to }.dots(torus) == plain_line(torus, from, to)
    }
  }
}

test "the longest lines of the widest paper are the plain ones" {
  torus = Torus { width: 65_536, height: 65_536 }
  (from, to) = (torus.wrap(-1, 0), torus.wrap(each(32_766, 32_767, 32_768), each(1, -16_384)))
  expect Join { from, to }.dots(torus) == plain_line(torus, from, to)
}

// Each character is a line: a Point, a Mend, a Jump, a stray, a lost glimpse or a blank. The result
// has the numbers of the lines that are joined.
fn joined(lines: Str) -> Text {
  answers = List.filled_by(lines.size, at => verdict_for(lines[at])
    .map(verdict => Sighting { spot: standard.wrap(at, 0), verdict }))

  var joiner = Joiner()
  joiner.add(answers).map(join => "{join.from.x}-{join.to.x}").join(" ")
}

table verdict_for(letter: u8) -> Verdict? {
  'P'  => :plausible
  'M'  => :mended
  'J'  => :jump
  's'  => :stray
  'l'  => :lost
  else => none
}

test "each drawn point is joined from the one before, past those that were left out" {
  expect joined("PMMP") == "0-1 1-2 2-3"
  expect joined("sPslPs") == "1-4"
}

test "a line comes from at most 8 lines back" {
  expect joined("PslslslsP") == "0-8"
  expect joined("PslslslslPP") == "9-10"
}

test "a line leads on from a jump, but not to it or past it" {
  expect joined("PPJPJJsM") == "0-1 2-3 5-7"
}

test "no line crosses a blank line" { expect joined("PP PP Ps sP") == "0-1 3-4" }

test "the joins are the plain ones, wherever the answers are cut" (
  answers: List<Sighting?>,
  block_size: BlockSize,
) {
  var joiner = Joiner(), found = List<Join>()
  for block in answers.chunks(block_size) { found.append(joiner.add(block)) }

  strokes = answers.split_where(answer => answer is none)
  expect found == strokes.flat_map(stroke => plain_joins(stroke.filter_map(answer => answer)))
}
