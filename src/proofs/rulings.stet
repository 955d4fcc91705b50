// The inductions behind the claims about flags.
part of rulings

proof fn past_after_strays(case: Case, from: Int, to: Int) {
  require from < to, case.verdict(from) is some(:plausible | :jump)
  require every between in from + 1..to { case.verdict(between) == :stray }
  decreases to - from
  claim case.spot(from) is some(spot) and case.past_before(to) == :kept(spot, to - from)

  if to > from + 1 { past_after_strays(case, from, to - 1) }
}

proof fn kept_is_earlier(case: Case, at: Int) {
  require case.past == :lifted
  decreases max(at, 0)
  claim if case.past_before(at) is :kept(from, age) { age >= 1 and case.spot(at - age) == from }

  if at > 0 { kept_is_earlier(case, at - 1) }
}

// All but the misread glimpse are where a steady pen was.
proof fn steady_near_misread(truth: Case, seen: Case, misread: Int, at: Int) {
  require is_lone_misread(truth, seen, misread)
  claim if at != misread
      and at + 1 != misread
      and seen.spot(at) is some(from)
      and seen.spot(at + 1) is some(to) {
    seen.can_reach(from, to, 1)
  }

  claim if at + 1 == misread and seen.spot(at) is some(from) and seen.spot(at + 2) is some(to) {
    seen.can_reach(from, to, 2)
  }

  if truth.spot(at) is some(a) and truth.spot(at + 1) is some(b) and truth.spot(at + 2) is some(c) {
    torus.no_detour_is_shorter(truth.motion.torus, a, b, c)
  }
}

proof fn misread_is_alone(truth: Case, seen: Case, misread: Int) {
  require is_lone_misread(truth, seen, misread)
  claim seen.past == :lifted
  claim seen.spot(misread) is some(wrong)
    and not seen.carries_on(wrong, 0, misread)
    and if seen.spot(misread - 1) is some(from) { not seen.can_reach(from, wrong, 1) }
  claim if seen.spot(misread - 1) is none { seen.spot(misread + 2) is not none }
  claim if seen.spot(misread - 1) is none or seen.spot(misread - 2) is none {
    seen.spot(misread + 1) is not none
  }
}

proof fn verdict_near_misread(truth: Case, seen: Case, misread: Int, at: Int) {
  require is_lone_misread(truth, seen, misread)
  decreases max(at, 0)
  claim if seen.spot(at) is not none {
    seen.verdict(at) == if at == misread { Verdict.stray } else { Verdict.plausible }
  }

  if at >= 1 { verdict_near_misread(truth, seen, misread, at - 1) }
  if at >= 2 { verdict_near_misread(truth, seen, misread, at - 2) }
  misread_is_alone(truth, seen, misread)
  steady_near_misread(truth, seen, misread, at - 2)
  steady_near_misread(truth, seen, misread, at)
}

// Whether a line of `a` and one of `b` agree, as do so many after them: all that a verdict asks.
pub spec fn have_same_outlook(a: Case, in_a: Int, b: Case, in_b: Int, count: Int) -> Bool {
  a.motion == b.motion
    and count >= 1
    and (count >= lookahead or not a.is_down(in_a + count))
    and every ahead in 0..=count {
      a.spot(in_a + ahead) == b.spot(in_b + ahead)
        and a.is_down(in_a + ahead) == b.is_down(in_b + ahead)
    }
}

proof fn still_carries_on(
  a: Case,
  in_a: Int,
  b: Case,
  in_b: Int,
  from: Spot,
  age: Int,
  count: Int,
) {
  require have_same_outlook(a, in_a, b, in_b, count)
  claim if a.carries_on(from, age, in_a) { b.carries_on(from, age, in_b) }
}

pub proof fn same_outlook_same_ruling(
  a: Case,
  in_a: Int,
  b: Case,
  in_b: Int,
  past: Past,
  spot: Spot,
  count: Int,
) {
  require have_same_outlook(a, in_a, b, in_b, count)
  claim a.ruling(past, spot, in_a) == b.ruling(past, spot, in_b)

  if past is :kept(from, age) {
    still_carries_on(a, in_a, b, in_b, from, age, count)

    // And the other way around, so the pen carries on in each just if it does in the other.
    still_carries_on(b, in_b, a, in_a, from, age, count)
  }
}

// Whether so many lines have all the later ones that their verdicts ask about.
pub spec fn Case.is_settled(self, count: Int) -> Bool {
  0 <= count <= @lines.size and (not @is_down(count - 1) or count + lookahead <= @lines.size)
}

proof fn settled_answers_stay(case: Case, settled: Int, later: [Line], count: Int) {
  require case.is_settled(settled), 0 <= count <= settled
  decreases count

  spec longer = case.followed_by(later)
  claim longer.past_before(count) == case.past_before(count)
  claim every at in 0..count { longer.answer(at) == case.answer(at) }

  if count > 0 {
    last = count - 1
    settled_answers_stay(case, settled, later, last)
    if case.spot(last) is some(spot) {
      outlook = if not case.is_down(settled - 1) { settled - count } else { lookahead }
      same_outlook_same_ruling(case, last, longer, last, case.past_before(last), spot, outlook)
    }
  }
}

// Whether `rest` can stand for the lines of `case` from this one on. It may forget that a stroke
// began with strays, which only matters to the stroke's last glimpse.
pub spec fn Case.goes_on_as(self, line: Int, rest: Case) -> Bool {
  0 <= line <= @lines.size
    and rest.motion == @motion
    and rest.lines == @lines[line..]
    and (rest.past == @past_before(line)
      or rest.past == :lifted and @past_before(line) == :doubted and rest.spot(1) is not none)
}

proof fn later_answers_stay(case: Case, line: Int, rest: Case, count: Int) {
  require case.goes_on_as(line, rest), count >= 0
  decreases count
  claim count == 0 or rest.past_before(count) == case.past_before(line + count)
  claim every at in 0..count { rest.answer(at) == case.answer(line + at) }

  if count > 0 {
    last = count - 1
    later_answers_stay(case, line, rest, last)
    if rest.spot(last) is some(spot) {
      same_outlook_same_ruling(
        rest,
        last,
        case,
        line + last,
        case.past_before(line + last),
        spot,
        lookahead,
      )
    }
  }
}

// So lines that are settled can be answered and forgotten, whatever comes later.
pub proof fn answers_split(case: Case, count: Int, rest: Case, later: [Line]) {
  require case.is_settled(count), case.goes_on_as(count, rest)
  claim case.followed_by(later).answers()
    == case.answers()[..count] + rest.followed_by(later).answers()

  (longer, longer_rest) = (case.followed_by(later), rest.followed_by(later))
  settled_answers_stay(case, count, later, count)
  later_answers_stay(longer, count, longer_rest, longer_rest.lines.size)
}
