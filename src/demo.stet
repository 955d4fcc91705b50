// A guided tour, which goes from the paper to the redrawn doodle and checks the result.
import ./glimpses
import ./joining { Join, Joiner }
import ./jumps { Motion, Sighting }
import ./mender { Mender }
import ./options { Canvas, Doodling, Judging }
import ./paper { Paper }
import ./pen { Pen }
import ./picture
import ./printing
import ./tallies { Tally }
import ./torus { Spot, Stroke, forward }

pub fn tour(paper: Paper, doodling: Doodling, judging: Judging, canvas: Canvas) -> Text {
  truth = doodling.strokes(paper.torus)
  example = paper.torus.wrap(doodling.at.x + 1234, doodling.at.y + 567)
  var toy = doodling.pen(paper)

  // The decoder gets the same lines as it would through a pipe, and nothing else.
  motion = judging.motion(paper)
  found = (if judging.mend {
    mend(paper, motion, edit toy, truth)
  } else {
    decode(paper, motion, edit toy, truth)
  }) catch e {
    panic("the pen sent a bad line: {e.message}")
  }

  [
    printing.describe(paper),
    "Here's a scrap of it, with the pen's window in brackets.",
    printing.scrap(paper, example),
    explain(paper, example),
    "Now the pen draws a {doodling.doodle.name}, and the decoder redraws it from the glimpses alone.",
    redraw(paper, found, canvas),
    "{Tally.of(found).summary(judging)}\n{score(truth, found).text(judging)}\n",
  ].join("\n\n")
}

fn decode(paper: Paper, motion: Motion, edit toy: Pen, truth: [Stroke]) -> List<List<Sighting>> {
  var decoder = glimpses.Decoder(paper)
  toy.trace(paper, truth, line => decoder.add_line(paper, line))
  motion.judge_all(decoder.finish())
}

fn mend(paper: Paper, motion: Motion, edit toy: Pen, truth: [Stroke]) -> List<List<Sighting>> {
  var mender = Mender(paper, motion), answers = List<Sighting?>()
  toy.trace(paper, truth, line => mender.add_line(line, edit answers))
  mender.end_stroke(edit answers)
  answers.split_where(answer => answer is none).map(stroke => stroke.filter_map(answer => answer))
}

// Works through the decoding of one window, and then of the same one with a wrong dot.
fn explain(paper: Paper, spot: Spot) -> Text {
  var window = List.filled(paper.window_size(), u8(0))
  paper.look(spot, edit window)
  height = paper.torus.height
  places = List.filled_by(paper.design.columns, column => paper.column_place(window, column))
  shifts = List.filled_by(places.size - 1, i => forward(places[i], places[i + 1], height))
  Spot { x, y } = paper.locate(window)

  var misread = copy window
  misread[0] = u8((misread[0] + 1) % paper.design.kinds)
  """
    The pen sends {as_line(paper, window)}. How does that say where it is?
      Every column of the paper is the same loop of {height} dots, shifted.
      The window's columns are at these places in the loop: {listed(places)}.
      So from each column to the next, the loop is shifted by: {listed(shifts)}.
      That only happens at x = {x}, whose column starts at place {paper.offset(x)}.
      From there around to place {places[0]} is {y} dots, so the pen is at {x},{y}.
    With one dot misread, {as_line(paper, misread)} is just as valid, but it's at {paper.locate(misread)}.
    Only the jump gives it away.
    """
}

fn listed(numbers: [Int]) -> Text { numbers.map(number => "{number}").join(", ") }

fn as_line(paper: Paper, window: [u8]) -> Text {
  var line = List<u8>()
  glimpses.write(window, paper.design, edit line)
  line.trim().utf8_lossy()
}

fn redraw(paper: Paper, found: [List<Sighting>], canvas: Canvas) -> Text {
  spots = jumps.kept_spots(found)
  joins = if canvas.join { found.flat_map(stroke => joins_in(stroke)) } else { List<Join>() }
  drawn = picture.draw(spots, paper.torus, canvas.size.width, canvas.size.height, joins)
    else return "There's nothing to draw."

  "{drawn.text}\n{drawn.caption()}"
}

fn joins_in(stroke: [Sighting]) -> List<Join> {
  var joiner = Joiner()
  joiner.add(stroke.map(sighting => some(sighting)))
}

// How the decoder did, which only someone who knows the real doodle can say.
data Score {
  right: Int = 0,
  right_but_flagged: Int = 0,
  wrong: Int = 0,
  wrong_and_flagged: Int = 0,
  mended: Int = 0,
  mended_right: Int = 0,
  lost: Int = 0,
}

fn score(truth: [Stroke], found: [List<Sighting>]) -> Score {
  var counts = Score {}
  for number, stroke in truth {
    for at, spot in stroke {
      sighting = found[number][at]
      flagged = Int(sighting.verdict != :plausible)
      if sighting.verdict == :mended {
        counts.mended += 1
        counts.mended_right += Int(sighting.spot == spot)
      } else if sighting.verdict == :lost {
        counts.lost += 1
      } else if sighting.spot == spot {
        counts.right += 1
        counts.right_but_flagged += flagged
      } else {
        counts.wrong += 1
        counts.wrong_and_flagged += flagged
      }
    }
  }

  counts
}

fn Score.text(self, judging: Judging) -> Text {
  if self == (Score { right: @right }) {
    return "That's the doodle, point for point. To see misread dots flagged, try `demo --misread 5`."
  }

  compared = """
    Compared with the real doodle:
      right: {@right.with_commas()}, with {@right_but_flagged.with_commas()} flagged by mistake
      wrong: {@wrong.with_commas()}, with {@wrong_and_flagged.with_commas()} flagged
    """
  if not judging.mend { return compared }

  """
    {compared}
      mended: {@mended.with_commas()}, with {@mended_right.with_commas()} right
      lost: {@lost.with_commas()}
    """
}

test "the score counts what was missed and what was flagged by mistake" {
  (here, there) = (Spot { x: 0, y: 0 }, Spot { x: 1, y: 0 })
  found: List<Sighting> = [
    Sighting { spot: here, verdict: :plausible },
    Sighting { spot: here, verdict: :jump },
    Sighting { spot: there, verdict: :plausible },
    Sighting { spot: there, verdict: :stray },
    Sighting { spot: there, verdict: :stray },
    Sighting { spot: here, verdict: :mended },
    Sighting { spot: there, verdict: :mended },
    Sighting { spot: here, verdict: :lost },
  ]
  expect score([List.filled(8, here)], [found]) == Score {
    right: 2,
    right_but_flagged: 1,
    wrong: 3,
    wrong_and_flagged: 2,
    mended: 2,
    mended_right: 1,
    lost: 1,
  }
}
