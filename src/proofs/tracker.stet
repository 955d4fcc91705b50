// Why skipping the short steps, and judging a block at a time, changes no verdict.
part of tracker

// Whether a spot is near the one before, without crossing an edge.
spec fn is_short_step(spots: [Spot], at: Int, max_step: Int) -> Bool {
  spots.get(at - 1) is some(from)
    and spots.get(at) is some(to)
    and -max_step <= to.x - from.x <= max_step
    and -max_step <= to.y - from.y <= max_step
}

// Whether the places are in order, and have every long step before `until`.
spec fn lists_long_steps(places: [Int], spots: [Spot], until: Int, max_step: Int) -> Bool {
  (every j, place in places {
    place < until and every i in 0..j { places[i] < place }
  })
    and every at in 1..min(until, spots.size) {
      places.has(at) or is_short_step(spots, at, max_step)
    }
}

proof fn mask_lists_long_steps(places: [Int], spots: [Spot], at: Int, max_step: Int, long: u64) {
  require lists_long_steps(places, spots, at, max_step)
  require every k in 0..64 { has_bit(long, k) or is_short_step(spots, at + k, max_step) }

  spec added = bits.set_bits(long).map(k => at + k)
  claim lists_long_steps(places + added, spots, at + 64, max_step)

  prove every place in at..at + 64 {
    added.has(place) or is_short_step(spots, place, max_step)
  } by {
    cases has_bit(long, place - at)
  }
}

// The lines that have no answer yet, as if the recording ended with them.
spec fn case_ahead(motion: Motion, anchor: Anchor?, track: Track) -> Case {
  Case { motion, past: past_of(anchor, 0), lines: track.lines() }
}

// Whether so many spots, with these marks, give the right answers for so many lines.
spec fn has_answered(
  case: Case,
  line_count: Int,
  spots: [Spot],
  count: Int,
  marks: [Mark],
) -> Bool {
  0 <= line_count <= case.lines.size
    and 0 <= count <= spots.size
    and marks_fit(marks, count)
    and answers_in(spots[..count], marks) == case.answers()[..line_count]
}

// Whether so many spots are judged, which reach some way into the track's last stroke.
spec fn has_got_to(case: Case, track: Track, count: Int, anchor: Anchor?, marks: [Mark]) -> Bool {
  line_count = count + track.lifts.size
  has_answered(case, line_count, track.spots, count, marks)
    and case.past_before(line_count) == past_of(anchor, count - (track.lifts.last() else 0))
}

proof fn run_is_answered(case: Case, line: Int, spots: [Spot], at: Int, marks: [Mark], size: Int) {
  require has_answered(case, line, spots, at, marks),
    size >= 0,
    at + size <= spots.size,
    line + size <= case.lines.size
  require every i in at..at + size {
    case.answer(line + i - at) == Sighting { spot: spots[i], verdict: :plausible }
  }

  claim has_answered(case, line + size, spots, at + size, marks)
}

proof fn spot_is_answered(case: Case, line: Int, spots: [Spot], at: Size, marks: [Mark]) {
  require has_answered(case, line, spots, at, marks)
  require case.spot(line) is some(spot) and spots.get(at) == spot
  claim case.answer(line) is some(answer)
    and if answer.verdict == :plausible {
      has_answered(case, line + 1, spots, at + 1, marks)
    } else {
      has_answered(case, line + 1, spots, at + 1, marks + [Mark { at, verdict: answer.verdict }])
    }
}

// Whether a whole stroke starts at this line.
spec fn has_stroke(case: Case, stroke: [Spot], offset: Int) -> Bool {
  not case.is_down(offset + stroke.size)
    and every line in offset..offset + stroke.size { case.spot(line) == stroke[line - offset] }
}

proof fn stroke_in_lines(spots: [Spot], from: Int, lifts: [Size], number: Int) {
  require are_in_order(lifts, from, spots.size), 0 <= number <= lifts.size
  decreases lifts.size

  spec lines = lines_from(spots, from, lifts)
  spec start = if number == 0 { from } else { lifts[number - 1] }
  spec end = lifts.get(number) else spots.size
  claim lines.size == spots.size - from + lifts.size
  claim lines[start - from + number..end - from + number] == as_lines(spots[start..end])
  claim number == lifts.size or lines[end - from + number] == :blank

  if not lifts.is_empty() {
    stroke_in_lines(spots, lifts[0], lifts[1..], max(number - 1, 0))
  }
}

proof fn stroke_in_track(case: Case, track: Track, number: Int, start: Int, stroke: [Spot]) {
  require track.is_in_order(), 0 <= number <= track.lifts.size, case.lines == track.lines()
  require start == if number == 0 { 0 } else { track.lifts[number - 1] }
  require stroke == track.spots[start..(track.lifts.get(number) else track.spots.size)]
  claim has_stroke(case, stroke, start + number)
  claim case.lines.size == track.spots.size + track.lifts.size

  stroke_in_lines(track.spots, 0, track.lifts, number)
}

// A glimpse's own stroke decides its verdict.
proof fn same_ruling(case: Case, stroke: [Spot], offset: Int, past: rulings.Past, at: Int) {
  require has_stroke(case, stroke, offset), 0 <= at < stroke.size, offset >= 0
  claim case.spot(offset + at) == stroke[at]
  claim case.ruling(past, stroke[at], offset + at)
    == case.motion.case_of(stroke).ruling(past, stroke[at], at)

  rulings.same_outlook_same_ruling(
    case,
    offset + at,
    case.motion.case_of(stroke),
    at,
    past,
    stroke[at],
    stroke.size - at,
  )
}

proof fn short_steps_are_plausible(case: Case, stroke: [Spot], offset: Int, from: Int, to: Int) {
  require has_stroke(case, stroke, offset), 1 <= from <= to <= stroke.size, offset >= 0
  require case.past_before(offset + from) == :kept(stroke[from - 1], 1)
  require every at in from..to { is_short_step(stroke, at, case.motion.max_step) }
  decreases to
  claim case.past_before(offset + to) == :kept(stroke[to - 1], 1)
  claim every line in offset + from..offset + to {
    case.answer(line) == Sighting { spot: stroke[line - offset], verdict: :plausible }
  }

  if from < to {
    short_steps_are_plausible(case, stroke, offset, from, to - 1)
    prove is_short_step(stroke, to - 1, case.motion.max_step)
      and case.can_reach(stroke[to - 2], stroke[to - 1], 1)
  }
}

// Once a track is judged this far, only the end of its last stroke matters to what comes later.
proof fn rest_is_enough(
  case: Case,
  track: Track,
  count: Int,
  anchor: Anchor?,
  marks: [Mark],
  later: [Line],
) {
  require track.is_in_order(), case.lines == track.lines()
  require has_got_to(case, track, count, anchor, marks)

  spec start = track.lifts.last() else 0

  require count == start or start <= count <= track.spots.size - lookahead

  spec rest = Case { ..case, past: past_of(anchor, 0), lines: as_lines(track.spots[count..]) }
  claim case.followed_by(later).answers()
    == answers_in(track.spots[..count], marks) + rest.followed_by(later).answers()

  stroke_in_lines(track.spots, 0, track.lifts, max(track.lifts.size - 1, 0))
  stroke_in_lines(track.spots, 0, track.lifts, track.lifts.size)
  rulings.answers_split(case, count + track.lifts.size, rest, later)
}
