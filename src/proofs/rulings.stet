// The inductions behind the claims about flags.
part of rulings

pub proof fn confirms(case: Case, from: Spot, age: Int, at: Int, later: Int) {
  require at < later <= at + lookahead, case.is_unbroken(at, later)
  require case.spot(later) is some(to) and case.can_reach(from, to, age + later - at)
  claim case.is_confirmed(from, age, at)
}

proof fn past_after_strays(case: Case, from: Int, to: Int) {
  require from < to, case.verdict(from) is some(:plausible | :jump)
  require every between in from + 1..to { case.verdict(between) == :stray }
  decreases to - from
  claim case.spot(from) is some(spot) and case.past_before(to) == :kept(spot, to - from)

  if to > from + 1 { past_after_strays(case, from, to - 1) }
}

// All but the misread glimpse are where a steady pen was.
proof fn steady_near_misread(truth: Case, seen: Case, misread: Int, at: Int) {
  require is_lone_misread(truth, seen, misread)
  claim if at != misread
      and at + 1 != misread
      and seen.spot(at) is some(from)
      and seen.spot(at + 1) is some(to) {
    seen.can_reach(from, to, 1)
  }

  claim if at + 1 == misread and seen.spot(at) is some(from) and seen.spot(at + 2) is some(to) {
    seen.can_reach(from, to, 2)
  }

  if truth.spot(at) is some(a) and truth.spot(at + 1) is some(b) and truth.spot(at + 2) is some(c) {
    torus.no_detour_is_shorter(truth.motion.torus, a, b, c)
  }
}

proof fn misread_is_alone(truth: Case, seen: Case, misread: Int) {
  require is_lone_misread(truth, seen, misread)
  claim seen.past == :lifted
  claim seen.spot(misread) is some(wrong)
    and not seen.is_confirmed(wrong, 0, misread)
    and if seen.spot(misread - 1) is some(from) { not seen.can_reach(from, wrong, 1) }
  claim if seen.spot(misread - 1) is none { seen.spot(misread + 2) is not none }
  claim if seen.spot(misread - 1) is none or seen.spot(misread - 2) is none {
    seen.spot(misread + 1) is not none
  }

  prove every at in misread - 2..=misread + lookahead {
    at == misread or seen.spot(at) == truth.spot(at)
  }
}

proof fn verdict_near_misread(truth: Case, seen: Case, misread: Int, at: Int) {
  require is_lone_misread(truth, seen, misread)
  decreases max(at, 0)
  claim if seen.spot(at) is not none {
    seen.verdict(at) == if at == misread { Verdict.stray } else { Verdict.plausible }
  }

  if at >= 1 { verdict_near_misread(truth, seen, misread, at - 1) }
  if at >= 2 { verdict_near_misread(truth, seen, misread, at - 2) }
  misread_is_alone(truth, seen, misread)
  steady_near_misread(truth, seen, misread, at - 2)
  steady_near_misread(truth, seen, misread, at - 1)
  steady_near_misread(truth, seen, misread, at)
  next = if at + 1 == misread { at + 2 } else { at + 1 }
  if at != misread and seen.spot(at) is some(spot) and seen.spot(next) is not none {
    confirms(seen, spot, 0, at, next)
  }

  unfold seen.past_before(at) 2
}
