// Judges a recording a line at a time, and mends the flawed glimpses that have just one fit.
//
// It holds only the few glimpses whose answers still depend on later ones.
import ./fits { Reach }
import ./glimpses { Glimpse }
import ./jumps { Anchor, Motion, Sighting, lookahead }
import ./paper { Paper }
import ./torus { Spot }

// A glimpse is only mended from a kept one that's at most so many lines away.
const mend_range = 8

pub type Mender {
  paper: read Paper,
  motion: Motion,
  window: List<u8>,
  anchor: Anchor? = none,
  held: List<Glimpse> = [],  // The stroke's glimpses that have no answer yet.
  doubted: Size = 0,         // How many of those are judged, and wait for its first kept one.
}
  claim every glimpse in @held { glimpse.suits(@paper) }

pub fn Mender.new(paper: Paper, motion: Motion) -> Mender {
  Mender { paper, motion, window: List.filled(paper.window_size(), u8(0)) }
}

// Adds any answers that the line settles, in order. A blank line's answer is none.
pub fn Mender.add_line(edit self, line: [u8], edit out: List<Sighting?>) {
  if take glimpses.read_partly(line, @paper, edit @window) is some(glimpse) {
    @held.push(glimpse)
    if @held.size > @doubted + lookahead { @judge_next(edit out) }
  } else {
    @end_stroke(edit out)
    out.push(none)
  }
}

// Adds the answers that are still to come. Call it after the last line.
pub fn Mender.end_stroke(edit self, edit out: List<Sighting?>) {
  while @doubted < @held.size { @judge_next(edit out) }
  for glimpse in @held { out.push(left_out(glimpse)) }
  @held.clear()
  (@anchor, @doubted) = (none, 0)
}

fn Mender.judge_next(edit self, edit out: List<Sighting?>) {
  sighting = @next_sighting()
  if sighting.verdict.is_kept() {
    @answer_doubted(sighting.spot, edit out)
    out.push(sighting)
    @held.remove_range(0, @doubted + 1)
    (@anchor, @doubted) = (Anchor { spot: sighting.spot, age: 1 }, 0)
  } else if @anchor is none and @doubted < mend_range {
    @doubted += 1
  } else {
    // Either it has been tried, or no glimpse that's kept from now on will be near enough.
    out.push(left_out(@held.remove(0)))
    if edit @anchor is some(anchor) { anchor.age += 1 }
  }
}

fn Mender.next_sighting(self) -> Sighting {
  glimpse = @held[@doubted]
  if @anchor is some(anchor) and @mend(glimpse, anchor) is some(spot) {
    return Sighting { spot, verdict: :mended }
  }

  :whole(spot) = glimpse else return left_out(glimpse)
  Sighting { spot, verdict: @motion.flag(@held, each => each.place(), @anchor, @doubted) }
}

// Goes backward from the stroke's first kept glimpse.
fn Mender.answer_doubted(self, first_kept: Spot, edit out: List<Sighting?>) {
  start = out.size
  for glimpse in @held[..@doubted] { out.push(left_out(glimpse)) }

  var anchor = Anchor { spot: first_kept, age: 1 }
  for at in reverse 0..@doubted {
    if @mend(@held[at], anchor) is some(spot) {
      out[start + at] = Sighting { spot, verdict: :mended }
      anchor = Anchor { spot, age: 1 }
    } else {
      anchor.age += 1
    }
  }
}

fn Mender.mend(self, glimpse: Glimpse, anchor: Anchor) -> Spot? {
  proved require glimpse.suits(@paper)

  if anchor.age > mend_range { return none }
  if glimpse is :whole(spot) and @motion.can_reach(anchor, spot) { return none }
  fits.only_fit(@paper, glimpse, Reach { from: anchor.spot, steps: anchor.age * @motion.max_step })
}

// The answer for a glimpse that isn't kept.
fn left_out(glimpse: Glimpse) -> Sighting {
  match glimpse {
    :whole(spot) => Sighting { spot, verdict: :stray }
    :partial(_) => jumps.lost
  }
}
