// Joins the points of a doodle by straight lines, which are made of the paper's dots.
import ./jumps { Anchor, Sighting }
import ./torus { Side, Spot, Torus }

// A point is only joined from one that's at most so many lines back.
const join_range = 8

// A line from one drawn point to a later one.
pub data Join { from: Spot, to: Spot }

// Finds a recording's joins as its answers go by. The anchor is the stroke's last drawn point.
pub type Joiner { anchor: Anchor? = none }

pub fn Joiner.new() -> Joiner { Joiner {} }

// Takes the answers for the next lines, and returns the joins that lead to them.
pub fn Joiner.add(edit self, answers: [Sighting?]) -> List<Join> {
  var joins = List<Join>()
  for answer in answers {
    if @next(answer) is some(join) { joins.push(join) }
  }

  joins
}

// A blank line's answer is none.
fn Joiner.next(edit self, answer: Sighting?) -> Join? {
  Sighting { spot, verdict } = answer else {
    @anchor = none
    return none
  }

  if not verdict.is_kept() {
    if edit @anchor is some(anchor) { anchor.age += 1 }
    return none
  }

  from = try replace(edit @anchor, Anchor { spot, age: 1 })
  if verdict == :jump or from.age > join_range { return none }
  Join { from: from.spot, to: spot }
}

// Returns the dots between its ends, in order. It goes the short way around the paper.
pub fn Join.dots(self, torus: Torus) -> List<Spot> {
  require torus.has(@from), torus.has(@to)

  across = short_move(@from.x, @to.x, torus.width)
  down = short_move(@from.y, @to.y, torus.height)
  steps = max(across.abs(), down.abs())
  var dots = List<Spot>()
  for step in 1..steps {
    dots.push(torus.wrap(@from.x + share(across, step, steps), @from.y + share(down, step, steps)))
  }

  dots
}

// A move backward is negative. If both ways around are as short, it doesn't cross the edge.
fn short_move(from: u16, to: u16, size: Side) -> Int {
  direct = Int(to) - from
  if 2 * direct.abs() <= size { direct } else { direct - direct.sign() * size }
}

// Returns step/steps of a move, to the nearest dot. A half rounds toward the move's end.
fn share(move: Int, step: Int, steps: Int) -> Int {
  move.sign() * ((2 * move.abs() * step + steps) / (2 * steps))
}
