// The simulated pen. It's held upright, and now and then it takes a dot for another kind, or
// can't read one.
import random
import ./glimpses
import ./paper { Paper }
import ./torus { Spot, Stroke }

pub type Percent = F64 where 0.0 <= it <= 100.0, "must be from 0 to 100"

pub type Pen {
  window: List<u8>,  // What it saw last.
  misread: Percent,
  rng: random.Rng,
  unread: Percent,
  unread_rng: random.Rng,
}

// `misread` is the share of glimpses that get one wrong dot, and `unread` is the share of the rest
// that get one ?.
pub fn Pen.new(paper: Paper, misread: Percent, seed: Int, unread: Percent = 0.0) -> Pen {
  // Streams of their own keep each kind of error independent of the other, and of a doodle that has
  // the same seed.
  Pen {
    window: List.filled(paper.window_size(), u8(0)),
    misread,
    rng: random.stream(seed, 1),
    unread,
    unread_rng: random.stream(seed, 2),
  }
}

// Follows the strokes, and sends a line for each glimpse and each lift.
pub fn Pen.trace<E>(edit self, paper: Paper, strokes: [Stroke], send: fn([u8]) fails E) {
  var line = List<u8>()
  for number, stroke in strokes {
    if number > 0 { send("\n") }
    for spot in stroke {
      is_clean = @glimpse(paper, spot)
      if @unread > 0.0 and is_clean and @unread_rng.chance(@unread / 100.0) {
        @window[@unread_rng.below(@window.size)] = glimpses.unread
      }

      line.clear()
      glimpses.write(@window, paper.design, edit line)
      send(line)
    }
  }
}

// Fills the window, and returns false if it misread a dot.
fn Pen.glimpse(edit self, paper: Paper, spot: Spot) -> Bool {
  // The pen sees what's under it, unless it reports a misread. Then it sees some other window.
  claim if paper.torus.has(spot) {
    paper.design.allows(@window) and paper.shows(spot, @window) == result
  }

  paper.look(spot, edit @window)
  if not @rng.chance(@misread / 100.0) { return true }

  kinds = paper.design.kinds
  at = @rng.below(@window.size)
  @window[at] = u8((@window[at] + @rng.between(1, kinds - 1)) % kinds)
  false
}
