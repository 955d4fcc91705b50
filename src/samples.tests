// Made-up recordings, and the plain way to read one, for the tests that compare the fast code.
import io
import sim
import ./glimpses
import ./joining { Join }
import ./jumps { Motion, Sighting }
import ./paper { Design, Paper }
import ./pieces { PieceSize, Pieces }
import ./scanner { BadLine }
import ./stamps { Stamp }
import ./stretches { Mark, Stretch }
import ./torus { Spot, Stroke, Torus }

pub fn any_paper() -> Paper {
  Paper(sim.one_of([
    Design { kinds: 3, columns: 2, rows: 5 },
    Design { kinds: 3, columns: 2, rows: 5 },
    paper.standard,
    Design { kinds: 2, columns: 4, rows: 3 },
  ]))
}

// Returns the lines of a pen that sees each of these spots cleanly.
pub fn glimpses_at(sheet: Paper, spots: [Spot]) -> List<u8> {
  var text = List<u8>(), window = List.filled(sheet.window_size(), u8(0))
  for spot in spots {
    sheet.look(spot, edit window)
    glimpses.write(window, sheet.design, edit text)
  }

  text
}

// Returns the lines of a pen that wanders, and at rates that differ from one call to the next, is
// lifted, jumps, glimpses somewhere else or pads a line.
pub fn any_recording(sheet: Paper, line_count: Size) -> List<u8> {
  torus = sheet.torus
  [lifts, jumps, misreads, pads] =
    List.filled_by(4, _ => sim.one_of([2, 8, 40, 100_000])) else panic("there are four")
  var text = List<u8>(), pen = Spot { x: 0, y: 0 }
  for _ in 0..line_count {
    if Sim.below(pads) == 1 { text.extend(sim.one_of([" ", "\t", "               "])) }
    if Sim.below(lifts) == 1 {
      text.push('\n')
      continue
    }

    elsewhere = torus.wrap(Sim.below(torus.width), Sim.below(torus.height))
    pen = torus.wrap(pen.x + Sim.below(7) - 3, pen.y + Sim.below(7) - 3)
    if Sim.below(jumps) == 1 {
      pen = sim.one_of([elsewhere, torus.wrap(pen.x + 2, pen.y - 2)])
    }

    text.append(glimpses_at(sheet, [if Sim.below(misreads) == 1 { elsewhere } else { pen }]))
    if Sim.below(pads) == 1 { text.insert(text.size - 1, sim.one_of([u8('\r'), u8(' ')])) }
  }

  if Sim.below(2) == 1 { _ = text.pop() }
  text
}

// Decodes a line at a time.
pub fn plain_strokes(sheet: Paper, text: [u8]) -> List<Stroke> {
  var decoder = glimpses.Decoder(sheet)
  for at, line in text.lines() {
    decoder.add_line(sheet, line) catch problem { fail BadLine { number: at + 1, problem } }
  }

  decoder.finish()
}

pub fn any_motion(sheet: Paper) -> Motion {
  Motion { torus: sheet.torus, max_step: sim.one_of([3, 3, 3, 1, 2, 60, 65_536]) }
}

// Adds a stretch to the strokes so far, in the form that `Motion.judge_all` gives.
pub fn add_sightings(stretch: Stretch, edit strokes: List<List<Sighting>>) {
  expect stretch.marks.is_sorted_by(mark => mark.at)
  for at in 0..=stretch.spots.size {
    var verdict: jumps.Verdict = :plausible
    for mark in stretch.marks.filter(mark => mark.at == at) {
      expect verdict == :plausible
      if mark.verdict is some(marked) { verdict = marked } else { strokes.push([]) }
    }

    if stretch.spots.get(at) is some(spot) {
      strokes[strokes.size - 1].push(Sighting { spot, verdict })
    }
  }
}

pub fn plain_listing(strokes: [List<Sighting>]) -> Text {
  var text = ""
  for number, stroke in strokes {
    if number > 0 { text.add("\n") }
    for Sighting { spot, verdict } in stroke {
      text.add(match verdict {
        :plausible => "{spot}\n"
        :lost => "?,? lost\n"
        else => "{spot} {verdict.name}\n"
      })
    }
  }

  text
}

// Looks back from each point of a whole stroke.
pub fn plain_joins(stroke: [Sighting]) -> List<Join> {
  var joins = List<Join>()
  for at, later in stroke {
    if later.verdict is :stray | :lost | :jump { continue }
    before = stroke[..at].last_items(8)
    earlier = before.last_where(it => it.verdict is not :stray | :lost) else continue
    joins.push(Join { from: earlier.spot, to: later.spot })
  }

  joins
}

// The dots between two points, in floats, whose `round` takes a half away from zero.
pub fn plain_line(torus: Torus, from: Spot, to: Spot) -> List<Spot> {
  across = shortest(Int(to.x) - from.x, torus.width)
  down = shortest(Int(to.y) - from.y, torus.height)
  steps = torus.distance(from, to)
  List.filled_by(
    max(steps - 1, 0),
    i => torus.wrap(
      from.x + nearest(F64(across * (i + 1)) / F64(steps)),
      from.y + nearest(F64(down * (i + 1)) / F64(steps)),
    ),
  )
}

fn shortest(move: Int, size: Int) -> Int {
  [move, move - size, move + size].min_by(way => way.abs()) else panic("there are three")
}

fn nearest(number: F64) -> Int { number.round().to_int() else panic("a line is finite") }

// Returns spots that wander, often near where a number gains a digit, with marks among them.
pub fn any_spots_and_marks(torus: Torus, count: Size) -> (List<Spot>, List<Mark>) {
  (leaps, marked) = (sim.one_of([2, 30, 1000]), sim.one_of([2, 30, 1000]))
  var spots = List<Spot>(), marks = List<Mark>(), pen = torus.wrap(1234, 567)
  for at in 0..=count {
    for _ in 0..2 {
      if Sim.below(marked) == 1 { marks.push(Mark { at, verdict: none }) }
    }

    if at == count { break }
    if Sim.below(marked) == 1 {
      marks.push(Mark { at, verdict: sim.one_of(jumps.Verdict.all) })
    }

    if Sim.below(leaps) == 1 { pen = torus.wrap(any_coordinate(), any_coordinate()) }
    pen = torus.wrap(pen.x + Sim.below(19) - 9, pen.y + Sim.below(19) - 9)
    spots.push(pen)
  }

  (spots, marks)
}

fn any_coordinate() -> Int { sim.one_of([0, 10, 100, 1000, 10_000, Sim.below(65_536)]) }

// Saves a file on the test's disk.
pub fn as_pieces(text: [u8], piece_size: PieceSize) -> Pieces {
  io.save("recording", text, durable: false)
  file = io.open("recording")
  Pieces { stamp: Stamp { size: text.size, modified: file.stat().modified }, file, piece_size }
}

// Reads a picture back. Braille numbers its dots 1, 2, 3 and 7 down the left, and 4, 5, 6 and 8
// down the right, and dot n is bit n - 1.
pub fn pixels(text: Str) -> Set<(Int, Int)> {
  dots = [(0, 0), (0, 1), (0, 2), (1, 0), (1, 1), (1, 2), (0, 3), (1, 3)]
  var found = Set<(Int, Int)>()
  for row, line in text.lines() {
    for column, character in line.char_list() {
      if character == ' ' { continue }
      for bit, (x, y) in dots {
        if ((Int(character) - 0x2800) >> bit) & 1 == 1 { found.add((2 * column + x, 4 * row + y)) }
      }
    }
  }

  found
}
