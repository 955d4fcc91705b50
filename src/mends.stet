// The right answer for each line of a recording under --mend. This is only for claims, and none of
// it is built.
import ./fits { Reach, is_only_fit }
import ./glimpses { Glimpse }
import ./jumps { Motion, Sighting }
import ./meaning { Line }
import ./paper { Paper }
import ./rulings { Case, Past }
import ./torus { Spot }

// A whole recording. A blank line is none.
pub spec data Mending { paper: Paper, motion: Motion, lines: List<Glimpse?> }

// The lines as they were read, which is how the flags see them.
pub spec fn Mending.case(self) -> Case {
  Case { motion: @motion, lines: @lines.map(line => as_line(line)) }
}

spec fn as_line(line: Glimpse?) -> Line {
  glimpse = line else return :blank
  match glimpse {
    :whole(spot) => :glimpse(spot)
    :partial(_) => :partial
  }
}

pub spec fn Mending.glimpse(self, at: Int) -> Glimpse? {
  if 0 <= at < @lines.size { @lines[at] } else { none }
}

pub spec fn Mending.answer(self, at: Int) -> Sighting? {
  if @glimpse(at) is none { return none }
  first = @end_of_doubt(at)
  if at < first <= at + 8 and @glimpse(first) is not none {
    if @mend(@kept_after(at, first), at) is some(spot) {
      return Sighting { spot, verdict: :mended }
    }
  }

  @first_answer(at)
}

// The answer from going through the stroke in order.
pub spec fn Mending.first_answer(self, at: Int) -> Sighting { @sighting(@past_before(at), at) }

pub spec fn Mending.sighting(self, past: Past, at: Int) -> Sighting {
  if @mend(past, at) is some(spot) { return Sighting { spot, verdict: :mended } }
  @case().sighting(past, at)
}

pub spec fn Mending.past_before(self, at: Int) -> Past {
  if at <= 0 or @glimpse(at - 1) is none { return :lifted }
  past = @past_before(at - 1)
  past.after(@sighting(past, at - 1))
}

// Whether this line comes before its stroke's first kept glimpse.
pub spec fn Mending.is_doubted(self, at: Int) -> Bool {
  @glimpse(at) is not none and @past_before(at + 1) == :doubted
}

// The first line from here on that isn't doubted.
pub spec fn Mending.end_of_doubt(self, at: Int) -> Int {
  decreases max(@lines.size - at, 0)
  claim result >= at and not @is_doubted(result) and every line in at..result { @is_doubted(line) }

  if @is_doubted(at) { @end_of_doubt(at + 1) } else { at }
}

// The nearest kept or mended glimpse after a doubted line. The stroke's first kept one is `first`.
pub spec fn Mending.kept_after(self, at: Int, first: Int) -> Past {
  decreases max(first - at, 0)

  if at + 1 >= first { return :kept(@first_answer(first).spot, 1) }
  later = @kept_after(at + 1, first)
  if @mend(later, at + 1) is some(spot) { :kept(spot, 1) } else { later.after(jumps.lost) }
}

// Where a line is mended to from a kept glimpse, if it is.
pub spec fn Mending.mend(self, past: Past, at: Int) -> Spot? {
  :kept(from, age) = past else return none
  glimpse = try @glimpse(at)
  if not (0 <= age <= 8) { return none }
  if glimpse is :whole(spot) and @case().can_reach(from, spot, age) { return none }
  the_only_fit(@paper, glimpse, Reach { from, steps: age * @motion.max_step })
}

// It looks at every spot that there could be.
spec fn the_only_fit(paper: Paper, glimpse: Glimpse, reach: Reach) -> Spot? {
  opaque

  claim every spot: Spot { (result == spot) == is_only_fit(paper, glimpse, reach, spot) } by {
    prove numbered(spot.x + 65_536 * spot.y) == spot
    prove range_list(0, 1 << 32)[spot.x + 65_536 * spot.y] == spot.x + 65_536 * spot.y
  }

  range_list(0, 1 << 32)
    .find_where(number => is_only_fit(paper, glimpse, reach, numbered(number)))
    .map(number => numbered(number))
}

spec fn numbered(number: Int) -> Spot {
  Spot { x: u16(number.floor_mod(65_536)), y: u16((number / 65_536).floor_mod(65_536)) }
}
