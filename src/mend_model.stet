// The model of --mend: the right answer for each line of a recording, and what follows from that.
// This is only for claims, and none of it is built.
part proofs/mend_model

import ./fits { Reach, is_only_fit, resembles }
import ./glimpses { Glimpse }
import ./jumps { Motion, Sighting }
import ./meaning { Line }
import ./paper { Paper }
import ./rulings { Case, Past }
import ./torus { Spot, no_detour_is_shorter }

// A whole recording. A blank line is none.
pub spec data Mending { paper: Paper, motion: Motion, lines: List<Glimpse?> }

// The lines as they were read, which is how the flags see them.
pub spec fn Mending.case(self) -> Case {
  Case { motion: @motion, lines: @lines.map(line => as_line(line)) }
}

spec fn as_line(line: Glimpse?) -> Line {
  glimpse = line else return :blank
  match glimpse {
    :whole(spot) => :glimpse(spot)
    :partial(_) => :partial
  }
}

pub spec fn Mending.glimpse(self, at: Int) -> Glimpse? {
  if 0 <= at < @lines.size { @lines[at] } else { none }
}

pub spec fn Mending.answer(self, at: Int) -> Sighting? {
  if @glimpse(at) is none { return none }
  first = @end_of_doubt(at)
  if at < first <= at + 8 and @glimpse(first) is not none {
    if @mend(@kept_after(at, first), at) is some(spot) {
      return Sighting { spot, verdict: :mended }
    }
  }

  @first_answer(at)
}

// The answer from going through the stroke in order.
pub spec fn Mending.first_answer(self, at: Int) -> Sighting { @sighting(@past_before(at), at) }

pub spec fn Mending.sighting(self, past: Past, at: Int) -> Sighting {
  if @mend(past, at) is some(spot) { return Sighting { spot, verdict: :mended } }
  if past is not :kept(_, _) and @glimpse(at) is some(:whole(spot)) and @is_confirmed(spot, at) {
    return Sighting { spot, verdict: :plausible }
  }

  @case().sighting(past, at)
}

// Whether at least two of the four lines around a glimpse confirm its spot. Like the 8 for mends,
// these numbers aren't taken from the mender, so that one slip can't change both.
pub spec fn Mending.is_confirmed(self, spot: Spot, at: Int) -> Bool {
  earlier = Int(@is_confirmed_by(spot, at, at - 2)) + Int(@is_confirmed_by(spot, at, at - 1))
  later = Int(@is_confirmed_by(spot, at, at + 1)) + Int(@is_confirmed_by(spot, at, at + 2))
  earlier + later >= 2
}

pub spec fn Mending.is_confirmed_by(self, spot: Spot, at: Int, other: Int) -> Bool {
  @is_one_stroke(at, other)
    and @glimpse(other) is some(:partial(_))
    and @mend(:kept(spot, (other - at).abs()), other) is some(fit)
    and fit != spot
}

pub spec fn Mending.past_before(self, at: Int) -> Past {
  if at <= 0 or @glimpse(at - 1) is none { return :lifted }
  past = @past_before(at - 1)
  past.after(@sighting(past, at - 1))
}

// Whether this line comes before its stroke's first kept glimpse.
pub spec fn Mending.is_doubted(self, at: Int) -> Bool {
  @glimpse(at) is not none and @past_before(at + 1) == :doubted
}

// The first line from here on that isn't doubted.
pub spec fn Mending.end_of_doubt(self, at: Int) -> Int {
  decreases max(@lines.size - at, 0)
  claim result >= at and not @is_doubted(result) and every line in at..result { @is_doubted(line) }

  if @is_doubted(at) { @end_of_doubt(at + 1) } else { at }
}

// The nearest kept or mended glimpse after a doubted line. The stroke's first kept one is `first`.
pub spec fn Mending.kept_after(self, at: Int, first: Int) -> Past {
  decreases max(first - at, 0)

  if at + 1 >= first { return :kept(@first_answer(first).spot, 1) }
  later = @kept_after(at + 1, first)
  if @mend(later, at + 1) is some(spot) { :kept(spot, 1) } else { later.after(jumps.lost) }
}

// Where a line is mended to from a kept glimpse, if it is.
pub spec fn Mending.mend(self, past: Past, at: Int) -> Spot? {
  :kept(from, age) = past else return none
  glimpse = try @glimpse(at)
  if not (0 <= age <= 8) { return none }
  if glimpse is :whole(spot) and @case().can_reach(from, spot, age) { return none }
  the_only_fit(@paper, glimpse, Reach { from, steps: age * @motion.max_step })
}

// It looks at every spot that there could be.
spec fn the_only_fit(paper: Paper, glimpse: Glimpse, reach: Reach) -> Spot? {
  opaque

  claim every spot: Spot { (result == spot) == is_only_fit(paper, glimpse, reach, spot) } by {
    prove numbered(spot.x + 65_536 * spot.y) == spot
    prove range_list(0, 1 << 32)[spot.x + 65_536 * spot.y] == spot.x + 65_536 * spot.y
  }

  range_list(0, 1 << 32)
    .find_where(number => is_only_fit(paper, glimpse, reach, numbered(number)))
    .map(number => numbered(number))
}

spec fn numbered(number: Int) -> Spot {
  Spot { x: u16(number.floor_mod(65_536)), y: u16((number / 65_536).floor_mod(65_536)) }
}

// The line of the glimpse that this one is tried from.
spec fn Mending.source(self, at: Int) -> Int {
  if @past_before(at) is :kept(_, age) { return at - age }
  if @kept_after(at, @end_of_doubt(at)) is :kept(_, age) { at + age } else { at }
}

spec fn Mending.kept_spot(self, at: Int) -> Spot? {
  sighting = try @answer(at)
  if sighting.verdict is :stray | :lost { none } else { sighting.spot }
}

// Whether the pen stays down for these two lines and all between them.
pub spec fn Mending.is_one_stroke(self, a: Int, b: Int) -> Bool {
  every at in min(a, b)..=max(a, b) { @glimpse(at) is not none }
}

// A mend is never a guess. It's the only fit within reach of a glimpse that's kept, in the same
// stroke and at most 8 lines away.
pub proof fn mend_is_the_only_fit(model: Mending, at: Int, spot: Spot) {
  require model.answer(at) == Sighting { spot, verdict: :mended }

  spec source = model.source(at)
  spec lines = (at - source).abs()
  claim 1 <= lines <= 8 and model.is_one_stroke(at, source)
  claim model.kept_spot(source) is some(from)
    and model.glimpse(at) is some(glimpse)
    and is_only_fit(
      model.paper,
      glimpse,
      Reach { from, steps: lines * model.motion.max_step },
      spot,
    )

  kept_before_is_kept(model, at)
  if model.is_doubted(at) { kept_after_is_kept(model, at, model.end_of_doubt(at)) }
}

// Whether this is where the pen was at each line, and it kept to its speed from one line to
// another.
spec fn Mending.is_steady(self, path: [Spot], a: Int, b: Int) -> Bool {
  (first, last) = (min(a, b), max(a, b))
  0 <= first
    and last < path.size
    and (every at in first..=last { @paper.torus.has(path[at]) })
    and every at in first..last {
      @paper.torus.steps_between(path[at], path[at + 1]) <= @motion.max_step
    }
}

// If the pen kept to its speed, the glimpse that a mend comes from is right, and the only flaw is
// unread dots or one wrong dot, then the mend is exactly where the pen was.
pub proof fn mend_is_where_the_pen_was(model: Mending, path: [Spot], at: Int, spot: Spot) {
  spec source = model.source(at)

  require model.answer(at) == Sighting { spot, verdict: :mended }
  require model.is_steady(path, at, source), model.kept_spot(source) == path[source]
  require model.glimpse(at) is some(glimpse) and resembles(model.paper, glimpse, path[at])

  claim spot == path[at]

  mend_is_the_only_fit(model, at, spot)
  steady_pen_is_in_reach(model, path, min(at, source), max(at, source))
}

// Whether a line has unread dots, and its only fit from another's place is where the pen moved to.
spec fn Mending.shows_move(self, path: [Spot], from: Int, to: Int) -> Bool {
  @is_one_stroke(from, to)
    and @is_steady(path, from, to)
    and path[to] != path[from]
    and @glimpse(to) is some(glimpse)
    and glimpse is :partial(_)
    and is_only_fit(
      @paper,
      glimpse,
      Reach { from: path[from], steps: (to - from).abs() * @motion.max_step },
      path[to],
    )
}

// A stroke whose glimpses agree isn't dropped. If none has been kept yet, a clean one is kept where
// it is when two others, at most 2 lines away, show the pen's moves.
pub proof fn agreeing_stroke_is_kept(model: Mending, path: [Spot], at: Int, a: Int, b: Int) {
  require at - 2 <= a < b <= at + 2, model.shows_move(path, at, a), model.shows_move(path, at, b)
  require model.glimpse(at) == Glimpse.whole(path[at]), model.past_before(at) is not :kept(_, _)

  claim model.answer(at) == Sighting { spot: path[at], verdict: :plausible }

  prove model.is_confirmed(path[at], at)
}

// Clean glimpses from a pen that keeps to its speed get the same answers as without --mend.
pub proof fn clean_glimpses_are_left_alone(model: Mending, at: Int) {
  require model.case().keeps_to_speed()
  claim model.answer(at) == model.case().answer(at)

  rulings.steady_pen_is_believed(model.case(), at)
  clean_glimpses_are_kept(model, at)
}

// Mending hides no long step. If two lines in a row are both drawn, and too far apart, the second
// is flagged.
pub proof fn long_step_is_still_flagged(model: Mending, at: Int) {
  require model.motion.torus == model.paper.torus
  claim if model.kept_spot(at - 1) is some(from)
      and model.kept_spot(at) is some(to)
      and model.paper.torus.steps_between(from, to) > model.motion.max_step {
    model.answer(at)?.verdict == :jump
  }

  if model.kept_spot(at - 1) is some(from) and model.kept_spot(at) is some(to) {
    if model.is_doubted(at - 1) {
      backward_step_is_short(model, at, from, to)
    } else {
      forward_step_is_short(model, at, from, to)
    }
  }
}
