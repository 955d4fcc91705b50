// Judges a recording a line at a time, and mends the flawed glimpses that have just one fit.
//
// It holds only the few glimpses whose answers still depend on later ones. Its claims say that its
// answers are those of mend_model.stet.
part proofs/mender

import ./fits { Reach }
import ./glimpses { Glimpse }
import ./jumps { Anchor, Motion, Sighting, lookahead, past_of }
import ./mend_model { Mending }
import ./paper { Paper }
import ./rulings
import ./torus { Spot }

// A glimpse is only mended from a kept one that's at most so many lines away.
const mend_range = 8

// A glimpse is confirmed by at least so many others, which are at most so many lines away.
const confirmations_needed = 2
const confirm_range = 2

pub type Mender {
  paper: read Paper,
  motion: Motion,
  window: List<u8>,
  anchor: Anchor? = none,
  held: List<Glimpse> = [],  // The stroke's glimpses that have no answer yet.
  doubted: Size = 0,         // How many of those are judged, and wait for its first kept one.
}
  claim every glimpse in @held { glimpse.suits(@paper) }

// A recording, and the line that the first of some answers is for.
pub spec data Run { model: Mending, start: Int }

pub spec fn Run.has_answers(self, out: [Sighting?]) -> Bool {
  every at, answer in out { answer == @model.answer(@start + at) }
}

// What's left of it after so many answers.
pub spec fn Run.after(self, count: Int) -> Run { Run { ..self, start: @start + count } }

// Whether it stands as it should when the run's first line is the next to be answered.
pub spec fn Mender.is_at(self, run: Run) -> Bool {
  @is_for(run.model) and @holds_start_of(run) and @doubts_rightly(run) and @knows_past(run)
}

spec fn Mender.is_for(self, model: Mending) -> Bool {
  identical(model.paper, @paper) and model.motion == @motion
}

// The held glimpses are the run's first lines.
spec fn Mender.holds_start_of(self, run: Run) -> Bool {
  run.start >= 0 and every at, glimpse in @held { run.model.glimpse(run.start + at) == glimpse }
}

spec fn Mender.doubts_rightly(self, run: Run) -> Bool {
  // Glimpses only wait while the stroke has no kept one, and no more than could be mended from it.
  @doubted <= min(@held.size, if @anchor is none { mend_range } else { 0 })
    // Until then, a glimpse is only let go to make room, so the stroke's nearby lines are all held.
    and (@anchor is not none or @doubted == mend_range or run.model.glimpse(run.start - 1) is none)
    // The model keeps none of those that wait.
    and every line in run.start..run.start + @doubted { run.model.is_doubted(line) }
}

// The anchor is the model's last kept glimpse, for the next line that's to be judged.
spec fn Mender.knows_past(self, run: Run) -> Bool {
  run.model.past_before(run.start + @doubted) == past_of(@anchor, @doubted)
}

// Whether it has given these answers rightly, and is ready for the rest.
pub spec fn Mender.follows(self, run: Run, out: [Sighting?]) -> Bool {
  run.has_answers(out) and @is_at(run.after(out.size))
}

// How many lines it has taken, if it has given so many answers.
pub spec fn Mender.taken(self, count: Int) -> Int { count + @held.size }

// Whether it holds a glimpse to judge, and all the later ones that the flags may ask about.
spec fn Mender.can_judge(self, run: Run) -> Bool {
  @doubted < @held.size
    and (@held.size > @doubted + lookahead or run.model.glimpse(run.start + @held.size) is none)
}

pub fn Mender.new(paper: Paper, motion: Motion) -> Mender {
  claim result.taken(0) == 0
  claim every model: Mending {
    if identical(model.paper, paper) and model.motion == motion {
      result.is_at(Run { model, start: 0 })
    }
  }

  Mender { paper, motion, window: List.filled(paper.window_size(), u8(0)) }
}

// Adds any answers that the line settles, in order. A blank line's answer is none.
pub fn Mender.add_line(edit self, line: [u8], edit out: List<Sighting?>) {
  claim if succeeds { @taken(out.size) == (old self).taken(old out.size) + 1 }

  // If this is the recording's next line, it's accepted, and the answers are the model's.
  claim every run: Run {
    next = run.model.glimpse(run.start + (old self).taken(old out.size))
    if (old self).follows(run, old out) and glimpses.means(line, run.model.paper, next) {
      succeeds and @follows(run, out)
    }
  }

  if take glimpses.read_partly(line, @paper, edit @window) is some(glimpse) {
    @held.push(glimpse)
    if @held.size > @doubted + lookahead { @judge_next(edit out) }
  } else {
    @end_stroke(edit out)
    out.push(none)
  }
}

// Adds the answers that are still to come. Call it after the last line.
pub fn Mender.end_stroke(edit self, edit out: List<Sighting?>) {
  spec taken = (old self).taken(old out.size)
  claim out.size == taken
    and identical(self, Mender { ..old self, anchor: none, held: [], doubted: 0 })
  claim every run: Run {
    if (old self).follows(run, old out) and run.model.glimpse(run.start + taken) is none {
      run.has_answers(out)
    }
  }

  while @doubted < @held.size {
    invariant @taken(out.size) == taken
    invariant every run: Run {
      if (old self).follows(run, old out) and run.model.glimpse(run.start + taken) is none {
        @follows(run, out)
      }
    }

    @judge_next(edit out)
  }

  spec before = out
  for glimpse in @held { out.push(left_out(glimpse)) }
  prove every run: Run {
    if @follows(run, before)
        and @doubted >= @held.size
        and run.model.glimpse(run.start + taken) is none {
      every at, glimpse in @held {
        run.model.answer(run.start + before.size + at) == left_out(glimpse)
      }
    }
  } by {
    prove every at, glimpse in @held {
      run.model.answer(run.start + before.size + at) == left_out(glimpse)
    } by {
      doubted_is_left_out(run.model, run.start + before.size + at, glimpse)
    }
  }

  @held.clear()
  (@anchor, @doubted) = (none, 0)
}

fn Mender.judge_next(edit self, edit out: List<Sighting?>) {
  claim @taken(out.size) == (old self).taken(old out.size)
  claim every run: Run {
    if (old self).follows(run, old out) and (old self).can_judge(run.after(old out.size)) {
      @follows(run, out)
    }
  }

  sighting = @next_sighting()
  if sighting.verdict.is_kept() {
    @answer_doubted(sighting.spot, edit out)
    out.push(sighting)
    @held.remove_range(0, @doubted + 1)
    (@anchor, @doubted) = (Anchor { spot: sighting.spot, age: 1 }, 0)
  } else if @anchor is none and @doubted < mend_range {
    @doubted += 1
  } else {
    // Either it has been tried, or no glimpse that's kept from now on will be near enough.
    out.push(left_out(@held.remove(0)))
    if edit @anchor is some(anchor) { anchor.age += 1 }
  }
}

fn Mender.next_sighting(self) -> Sighting {
  claim every run: Run {
    if @is_at(run) and @can_judge(run) { result == run.model.first_answer(run.start + @doubted) }
  } by {
    same_flag(self, run)
  }

  glimpse = @held[@doubted]
  anchor = @anchor else {
    :whole(spot) = glimpse else return jumps.lost
    is_kept = @motion.can_start(@held, spot, @doubted) or @is_confirmed(spot)
    return Sighting { spot, verdict: if is_kept { :plausible } else { :stray } }
  }

  if @mend(glimpse, anchor) is some(spot) { return Sighting { spot, verdict: :mended } }
  :whole(spot) = glimpse else return jumps.lost
  Sighting { spot, verdict: @motion.flag(@held, anchor, @doubted) }
}

// Whether enough glimpses with unread dots confirm the one that's being judged, which is at `spot`.
fn Mender.is_confirmed(self, spot: Spot) -> Bool {
  require @anchor is none
  claim every run: Run {
    at = run.start + @doubted
    if @is_at(run) and @can_judge(run) and @held[@doubted] is :whole(_) {
      result == run.model.is_confirmed(spot, at)
    }
  }

  var confirmations = 0
  for distance in 1..confirm_range + 1 {
    confirmations += Int(@is_confirmed_by(spot, -distance)) + Int(@is_confirmed_by(spot, distance))
  }

  confirmations >= confirmations_needed
}

// Asks the glimpse that's `offset` lines after the one that's being judged.
fn Mender.is_confirmed_by(self, spot: Spot, offset: Int) -> Bool {
  require @anchor is none, offset.abs() <= confirm_range
  claim every run: Run {
    at = run.start + @doubted
    if @is_at(run) and @can_judge(run) {
      result == run.model.is_confirmed_by(spot, at, at + offset)
    }
  } by {
    neighbor_is_held(self, run, offset)
  }

  other = @held.get(@doubted + offset) else return false

  // A fit at the spot itself shows nothing, since a resting pen's ? may hide a misread dot.
  other is :partial(_)
    and @mend(other, Anchor { spot, age: offset.abs() }) is some(fit)
    and fit != spot
}

// Goes backward from the stroke's first kept glimpse.
fn Mender.answer_doubted(self, first_kept: Spot, edit out: List<Sighting?>) {
  claim out.size == old out.size + @doubted
  claim every run: Run {
    if @follows(run, old out) and is_first_kept(run.model, run.start + out.size, first_kept) {
      run.has_answers(out)
    }
  }

  start = out.size
  for glimpse in @held[..@doubted] { out.push(left_out(glimpse)) }

  var anchor = Anchor { spot: first_kept, age: 1 }
  for at in reverse 0..@doubted {
    invariant out.size == start + @doubted and (old out).is_prefix_of(out)
    invariant every i in 0..at { out[start + i] == left_out(@held[i]) }
    invariant every run: Run {
      first = run.start + out.size
      if @follows(run, old out) and is_first_kept(run.model, first, first_kept) {
        run.model.kept_after(run.start + start + at - 1, first) == past_of(anchor, 0)
          and every i in start + at..out.size { out[i] == run.model.answer(run.start + i) }
      }
    }

    prove every run: Run {
      if @follows(run, old out) and is_first_kept(run.model, run.start + out.size, first_kept) {
        run.model.end_of_doubt(run.start + start + at) == run.start + out.size
          and run.model.first_answer(run.start + start + at) == left_out(@held[at])
      }
    } by {
      doubted_is_left_out(run.model, run.start + start + at, @held[at])
    }

    if @mend(@held[at], anchor) is some(spot) {
      out[start + at] = Sighting { spot, verdict: :mended }
      anchor = Anchor { spot, age: 1 }
    } else {
      anchor.age += 1
    }
  }
}

fn Mender.mend(self, glimpse: Glimpse, anchor: Anchor) -> Spot? {
  proved require glimpse.suits(@paper)

  // It mends a glimpse as the model does, in any run that starts with it.
  claim every run: Run {
    if @is_for(run.model) and run.model.glimpse(run.start) == glimpse {
      result == run.model.mend(past_of(anchor, 0), run.start)
    }
  }

  if anchor.age > mend_range { return none }
  if glimpse is :whole(spot) and @motion.can_reach(anchor, spot) { return none }
  fits.only_fit(@paper, glimpse, Reach { from: anchor.spot, steps: anchor.age * @motion.max_step })
}

// The answer for a glimpse that isn't kept.
fn left_out(glimpse: Glimpse) -> Sighting {
  match glimpse {
    :whole(spot) => Sighting { spot, verdict: :stray }
    :partial(_) => jumps.lost
  }
}
