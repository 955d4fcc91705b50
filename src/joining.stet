// Joins the points of a doodle by straight lines, which are made of the paper's dots.
import ./jumps { Anchor, Sighting }
import ./torus { Side, Spot, Torus }

// A point is only joined from one that's at most so many lines back.
const join_range = 8

// A line from one drawn point to a later one.
pub data Join { from: Spot, to: Spot }

// Finds a recording's joins as its answers go by. The anchor is the stroke's last drawn point.
pub type Joiner {
  anchor: Anchor? = none,
  pub readonly seen: ProofOnly<List<Sighting?>> = proof_only([]),
}
  claim if @anchor is some(anchor) {
    is_last_drawn(@seen, @seen.size - anchor.age, @seen.size)
      and @seen[@seen.size - anchor.age]?.spot == anchor.spot
  } else {
    every from in 0..@seen.size { not is_last_drawn(@seen, from, @seen.size) }
  }

// Whether line `from` is drawn, and only strays and lost glimpses follow it before line `to`.
spec fn is_last_drawn(answers: [Sighting?], from: Int, to: Int) -> Bool {
  0 <= from < to <= answers.size
    and answers[from]?.verdict is some(:plausible | :mended | :jump)
    and every between in from + 1..to { answers[between]?.verdict is some(:stray | :lost) }
}

// The rule for whether a recording that has these answers gets this join, between these two lines.
pub spec fn Join.is_due(self, answers: [Sighting?], from: Int, to: Int) -> Bool {
  is_last_drawn(answers, from, to)
    and to - from <= 8
    and answers.get(to) is some(some(later))
    and later.verdict is :plausible | :mended
    and answers[from]?.spot == @from
    and later.spot == @to
}

pub fn Joiner.new() -> Joiner {
  claim result.seen.is_empty()

  Joiner {}
}

// Takes the answers for the next lines, and returns the joins that lead to them.
pub fn Joiner.add(edit self, answers: [Sighting?]) -> List<Join> {
  claim @seen == old @seen + answers
  claim every join: Join {
    result.has(join) == any to in (old @seen).size..@seen.size {
      any from in 0..to { join.is_due(@seen, from, to) }
    }
  }

  // No line is drawn over a lifted pen, to a jump, or to or from a glimpse that was left out.
  claim every join in result {
    any to, later in @seen {
      any from, earlier in @seen[..to] {
        earlier is some(start)
          and start.spot == join.from
          and start.verdict is not :stray | :lost
          and later is some(end)
          and end.spot == join.to
          and end.verdict is not :stray | :lost | :jump
          and every between in from..to { @seen[between] is not none }
      }
    }
  }

  var joins = List<Join>()
  for answer in answers {
    if @next(answer) is some(join) { joins.push(join) }
  }

  joins
}

// A blank line's answer is none.
fn Joiner.next(edit self, answer: Sighting?) -> Join? {
  spec to = (old @seen).size
  claim @seen == old @seen + [answer]
  claim every join: Join {
    (result == join) == any from in 0..to { join.is_due(@seen, from, to) }
  }

  @seen = proof_only(@seen + [answer])
  Sighting { spot, verdict } = answer else {
    @anchor = none
    return none
  }

  if not verdict.is_kept() {
    if edit @anchor is some(anchor) { anchor.age += 1 }
    return none
  }

  from = try replace(edit @anchor, Anchor { spot, age: 1 })
  if verdict == :jump or from.age > join_range { return none }
  Join { from: from.spot, to: spot }
}

// Returns the dots between its ends, in order. It goes the short way around the paper.
pub fn Join.dots(self, torus: Torus) -> List<Spot> {
  require torus.has(@from), torus.has(@to)
  claim result.size == max(torus.steps_between(@from, @to) - 1, 0)
  claim every at, dot in result { @has_step(torus, at + 1, dot) }

  across = short_move(@from.x, @to.x, torus.width)
  down = short_move(@from.y, @to.y, torus.height)
  steps = max(across.abs(), down.abs())
  var dots = List<Spot>()
  for step in 1..steps {
    dots.push(torus.wrap(@from.x + share(across, step, steps), @from.y + share(down, step, steps)))
  }

  dots
}

// The rule for where a line is after so many steps.
spec fn Join.has_step(self, torus: Torus, step: Int, dot: Spot) -> Bool {
  steps = torus.steps_between(@from, @to)
  torus.has(dot)
    and is_along(@from.x, @to.x, torus.width, step, steps, dot.x)
    and is_along(@from.y, @to.y, torus.height, step, steps, dot.y)
}

// A line goes from one of its points to the other, and each of its dots touches the next.
pub proof fn has_no_gaps(join: Join, torus: Torus, step: Int, dot: Spot, next: Spot) {
  spec steps = torus.steps_between(join.from, join.to)

  require torus.has(join.from), torus.has(join.to), 0 <= step < steps
  require join.has_step(torus, step, dot), join.has_step(torus, step + 1, next)

  claim join.has_step(torus, 0, join.from) and join.has_step(torus, steps, join.to)
  claim torus.steps_between(dot, next) <= 1

  moves_by_a_dot(join.from.x, join.to.x, torus.width, step, steps, dot.x, next.x)
  moves_by_a_dot(join.from.y, join.to.y, torus.height, step, steps, dot.y, next.y)
}

proof fn moves_by_a_dot(from: Int, to: Int, size: Int, step: Int, steps: Int, a: Int, b: Int) {
  require offset(from, to, size).abs() <= steps
  require is_along(from, to, size, step, steps, a), is_along(from, to, size, step + 1, steps, b)
  claim (offset(from, a, size) - offset(from, b, size)).abs() <= 1
}

// How far one place in a loop is from another, the short way. That's the direct way if there's a
// tie.
spec fn offset(from: Int, to: Int, size: Int) -> Int {
  if 2 * (to - from) > size { return to - from - size }
  if 2 * (from - to) > size { to - from + size } else { to - from }
}

// Whether a place is the nearest to step/steps of the way from one to another, or the later of two.
spec fn is_along(from: Int, to: Int, size: Int, step: Int, steps: Int, place: Int) -> Bool {
  is_nearest(offset(from, place, size), offset(from, to, size), step, steps)
}

spec fn is_nearest(part: Int, move: Int, step: Int, steps: Int) -> Bool {
  error = 2 * (part * steps - move * step)
  if move >= 0 { -steps < error <= steps } else { -steps <= error < steps }
}

// A move backward is negative. If both ways around are as short, it doesn't cross the edge.
fn short_move(from: u16, to: u16, size: Side) -> Int {
  direct = Int(to) - from
  if 2 * direct.abs() <= size { direct } else { direct - direct.sign() * size }
}

// Returns step/steps of a move, to the nearest dot. A half rounds toward the move's end.
fn share(move: Int, step: Int, steps: Int) -> Int {
  proved require 0 < step < steps
  claim is_nearest(result, move, step, steps) and min(move, 0) <= result <= max(move, 0)

  move.sign() * ((2 * move.abs() * step + steps) / (2 * steps))
}
