// The right answer for each line of a recording, and what follows from that. This is only for
// claims, and none of it is built. Nothing is mended here, so a glimpse with an unread dot is lost.
part proofs/rulings

import ./jumps { Motion, Sighting, Verdict, lookahead }
import ./meaning { Line }
import ./torus { Spot }

// What's known of a stroke when one of its glimpses comes.
pub spec type Past =
  | lifted                      // This is its first.
  | doubted                     // None of its glimpses has been kept.
  | kept(spot: Spot, age: Int)  // The last that was kept was so many glimpses ago.

// Some lines of a recording, to its end. A whole recording starts with the pen lifted.
pub spec data Case { motion: Motion, past: Past = :lifted, lines: List<Line> }

pub spec fn Case.followed_by(self, later: [Line]) -> Case { Case { ..self, lines: @lines + later } }

// A blank line's answer is none.
pub spec fn Case.answers(self) -> List<Sighting?> {
  range_list(0, @lines.size).map(at => @answer(at))
}

pub spec fn Case.answer(self, at: Int) -> Sighting? {
  if @is_down(at) { @sighting(@past_before(at), at) } else { none }
}

pub spec fn Case.sighting(self, past: Past, at: Int) -> Sighting {
  spot = @spot(at) else return jumps.lost
  Sighting { spot, verdict: @ruling(past, spot, at) }
}

// Whether the pen is on the paper at this line.
pub spec fn Case.is_down(self, at: Int) -> Bool { @lines.get(at) is some(:glimpse(_) | :partial) }

pub spec fn Case.spot(self, at: Int) -> Spot? {
  if @lines.get(at) is some(:glimpse(spot)) { spot } else { none }
}

pub spec fn Case.past_before(self, at: Int) -> Past {
  if at <= 0 { return @past }
  if not @is_down(at - 1) { return :lifted }
  past = @past_before(at - 1)
  past.after(@sighting(past, at - 1))
}

pub spec fn Past.after(self, sighting: Sighting) -> Past {
  if sighting.verdict is not :stray | :lost { return :kept(sighting.spot, 1) }
  if self is :kept(from, age) { :kept(from, age + 1) } else { :doubted }
}

pub spec fn Case.ruling(self, past: Past, spot: Spot, at: Int) -> Verdict {
  match past {
    :kept(from, age) if @can_reach(from, spot, age) => :plausible
    :kept(from, age) if @carries_on(from, age, at) => :stray
    :kept(_, _) => if @carries_on(spot, 0, at) { :jump } else { :stray }
    :lifted if not @is_down(at + 1) => :plausible
    else => if @carries_on(spot, 0, at) { :plausible } else { :stray }
  }
}

// Whether the pen carries on from where it was `age` ago, to one of the stroke's next few glimpses
// that's within reach. One with two or more glimpses in between only counts if the pen came back to
// it, by a long step.
pub spec fn Case.carries_on(self, from: Spot, age: Int, at: Int) -> Bool {
  any later in at + 1..=at + lookahead {
    @spot(later) is some(to)
      and @is_unbroken(at, later)
      and @can_reach(from, to, age + later - at)
      and (age + later - at <= 2
        or not (@spot(later - 1) is some(last) and @can_reach(last, to, 1)))
  }
}

// Whether the pen stays down between two lines.
pub spec fn Case.is_unbroken(self, from: Int, to: Int) -> Bool {
  every between in from + 1..to { @is_down(between) }
}

pub spec fn Case.can_reach(self, from: Spot, to: Spot, glimpses: Int) -> Bool {
  @motion.torus.steps_between(from, to) <= glimpses * @motion.max_step
}

spec fn Case.verdict(self, at: Int) -> Verdict? { @answer(at)?.verdict }

spec fn Case.is_all_read(self) -> Bool {
  every line in @lines { line is not :partial }
}

pub spec fn Case.keeps_to_speed(self) -> Bool {
  @past == :lifted and @is_all_read() and every at in 0..@lines.size {
    if @spot(at) is some(to) {
      @motion.torus.has(to) and if @spot(at - 1) is some(from) { @can_reach(from, to, 1) }
    }
  }
}

// A pen that keeps to its speed is never flagged.
pub proof fn steady_pen_is_believed(case: Case, at: Int) {
  require case.keeps_to_speed()
  claim if case.spot(at) is some(spot) { case.answer(at) == Sighting { spot, verdict: :plausible } }

  if at > 0 { steady_pen_is_believed(case, at - 1) }
}

// If two glimpses in a row are too far apart, at least one of them is flagged.
pub proof fn long_step_is_flagged(case: Case, at: Int) {
  claim if case.spot(at - 1) is some(from)
      and case.spot(at) is some(to)
      and case.motion.torus.steps_between(from, to) > case.motion.max_step {
    case.verdict(at - 1) == :stray or case.verdict(at) is some(:stray | :jump)
  }
}

// After a glimpse that's kept and any number of strays, the next is flagged just if the pen can't
// have got there. So strays neither hide a jump nor cast doubt on a good glimpse.
pub proof fn strays_change_nothing(case: Case, from: Int, to: Int) {
  require from < to, case.verdict(from) is some(:plausible | :jump)
  require every between in from + 1..to { case.verdict(between) == :stray }
  claim if case.spot(from) is some(here) and case.spot(to) is some(there) {
    (case.verdict(to) == :plausible)
      == (case.motion.torus.steps_between(here, there) <= (to - from) * case.motion.max_step)
  }

  past_after_strays(case, from, to)
}

// A glimpse that the pen carries on from is drawn, however far it came. The exception looks just
// like a lone misread, since the pen could have passed it by, and then only that one is left out.
pub proof fn steady_run_is_drawn(case: Case, at: Int) {
  require case.past == :lifted, case.is_all_read(), case.is_steady_from(at)
  claim if case.verdict(at) == :stray {
    case.spot(at - 1) is some(before)
      and case.spot(at + 1) is some(after)
      and case.can_reach(before, after, 2)
      and case.verdict(at + 1) == :plausible
  }

  kept_is_earlier(case, at)
}

// Whether the stroke goes on from here, and keeps to its speed for the next 8 glimpses that it has.
spec fn Case.is_steady_from(self, at: Int) -> Bool {
  @spot(at + 1) is not none and every later in at + 1..=at + 8 {
    if @is_unbroken(at, later) and @spot(later - 1) is some(from) and @spot(later) is some(to) {
      @can_reach(from, to, 1)
    }
  }
}

// A steady pen misreads one glimpse of a stroke that has at least three, and it lands out of reach
// of the glimpses around it. Then that one is a stray, and no other is flagged.
pub proof fn lone_misread_gets_the_flag(truth: Case, seen: Case, misread: Int) {
  require is_lone_misread(truth, seen, misread)
  claim seen.verdict(misread) == :stray
  claim every at in 0..seen.lines.size {
    if at != misread and truth.spot(at) is some(spot) {
      seen.answer(at) == Sighting { spot, verdict: :plausible }
    }
  }

  verdict_near_misread(truth, seen, misread, misread)
}

spec fn is_lone_misread(truth: Case, seen: Case, misread: Int) -> Bool {
  truth.keeps_to_speed()
    and truth.spot(misread) is not none
    and seen.spot(misread) is some(wrong)
    and seen == Case { ..truth, lines: truth.lines.with_item_at(misread, :glimpse(wrong)) }
    and (any first in misread - 2..=misread {
      every at in first..first + 3 { truth.spot(at) is not none }
    })
    and every near in misread - 1..=misread + 2 {
      if near != misread and truth.spot(near) is some(spot) {
        not truth.can_reach(wrong, spot, (near - misread).abs())
      }
    }
}
