// Why skipping the short steps, and judging a block at a time, changes no verdict.
part of tracker

// Whether a spot is near the one before, without crossing an edge.
spec fn is_short_step(spots: [Spot], at: Int, max_step: Int) -> Bool {
  spots.get(at - 1) is some(from)
    and spots.get(at) is some(to)
    and -max_step <= to.x - from.x <= max_step
    and -max_step <= to.y - from.y <= max_step
}

// Whether the places are in order, and have every long step in this range.
spec fn lists_long_steps(
  places: [Int],
  spots: [Spot],
  from: Int,
  until: Int,
  max_step: Int,
) -> Bool {
  (every j, place in places {
    place < until and every i in 0..j { places[i] < place }
  })
    and every at in max(from, 1)..min(until, spots.size) {
      places.has(at) or is_short_step(spots, at, max_step)
    }
}

proof fn mask_lists_long_steps(
  places: [Int],
  spots: [Spot],
  from: Int,
  at: Int,
  max_step: Int,
  long: u64,
) {
  require lists_long_steps(places, spots, from, at, max_step)
  require every k in 0..64 { has_bit(long, k) or is_short_step(spots, at + k, max_step) }

  spec added = bits.set_bits(long).map(k => at + k)
  claim lists_long_steps(places + added, spots, from, at + 64, max_step)

  prove every place in at..at + 64 {
    added.has(place) or is_short_step(spots, place, max_step)
  } by {
    cases has_bit(long, place - at)
  }
}

// The lines of a track that have no verdict yet, as if the recording ended with them.
spec fn case_of(motion: Motion, track: Track, progress: Progress) -> Case {
  Case {
    motion,
    past: past_at(track.spots, progress.last_kept, progress.judged),
    lines: lines_from(track.spots, progress.judged, track.lifts),
  }
}

// Whether so many spots, with these marks, give the right answers for so many lines.
spec fn has_answered(
  case: Case,
  line_count: Int,
  spots: [Spot],
  count: Int,
  marks: [Mark],
) -> Bool {
  0 <= line_count <= case.lines.size
    and 0 <= count <= spots.size
    and marks_fit(marks, count)
    and answers_in(spots[..count], marks) == case.answers()[..line_count]
}

// Whether the spots from `from` on are judged, up to some way into the stroke at `start`.
spec fn has_got_to(
  case: Case,
  track: Track,
  from: Size,
  start: Size,
  progress: Progress,
  marks: [Mark],
) -> Bool {
  count = start + progress.judged - from
  line_count = count + track.lifts.size
  max(from, start) <= track.spots.size
    and has_answered(case, line_count, track.spots[from..], count, marks)
    and case.past_before(line_count)
      == past_at(track.spots[start..], progress.last_kept, progress.judged)
}

proof fn run_is_answered(case: Case, line: Int, spots: [Spot], at: Int, marks: [Mark], size: Int) {
  require has_answered(case, line, spots, at, marks),
    size >= 0,
    at + size <= spots.size,
    line + size <= case.lines.size
  require every i in at..at + size {
    case.answer(line + i - at) == Sighting { spot: spots[i], verdict: :plausible }
  }

  claim has_answered(case, line + size, spots, at + size, marks)
}

proof fn spot_is_answered(case: Case, line: Int, spots: [Spot], at: Size, marks: [Mark]) {
  require has_answered(case, line, spots, at, marks)
  require case.spot(line) is some(spot) and spots.get(at) == spot
  claim case.answer(line) is some(answer)
    and if answer.verdict == :plausible {
      has_answered(case, line + 1, spots, at + 1, marks)
    } else {
      has_answered(case, line + 1, spots, at + 1, marks + [Mark { at, verdict: answer.verdict }])
    }
}

// Whether a whole stroke starts at this line, which may be before the first.
spec fn has_stroke(case: Case, stroke: [Spot], offset: Int) -> Bool {
  not case.is_down(offset + stroke.size) and every line in max(offset, 0)..offset + stroke.size {
    case.spot(line) == stroke[line - offset]
  }
}

proof fn stroke_in_lines(spots: [Spot], from: Int, lifts: [Size], number: Int) {
  require are_in_order(lifts, from, spots.size), 0 <= number <= lifts.size
  decreases lifts.size

  spec lines = lines_from(spots, from, lifts)
  spec start = if number == 0 { from } else { lifts[number - 1] }
  spec end = lifts.get(number) else spots.size
  claim lines.size == spots.size - from + lifts.size
  claim lines[start - from + number..end - from + number] == as_lines(spots[start..end])
  claim number == lifts.size or lines[end - from + number] == :blank

  if not lifts.is_empty() {
    stroke_in_lines(spots, lifts[0], lifts[1..], max(number - 1, 0))
  }
}

proof fn stroke_in_track(
  case: Case,
  track: Track,
  from: Int,
  number: Int,
  start: Int,
  stroke: [Spot],
) {
  require are_in_order(track.lifts, from, track.spots.size), 0 <= number <= track.lifts.size
  require case.lines == lines_from(track.spots, from, track.lifts)
  require start == if number == 0 { 0 } else { track.lifts[number - 1] }
  require stroke == track.spots[start..(track.lifts.get(number) else track.spots.size)]
  claim has_stroke(case, stroke, start - from + number)
  claim case.lines.size == track.spots.size - from + track.lifts.size

  stroke_in_lines(track.spots, from, track.lifts, number)
}

// A glimpse's own stroke decides its verdict.
proof fn same_ruling(case: Case, stroke: [Spot], offset: Int, past: rulings.Past, at: Int) {
  require has_stroke(case, stroke, offset), 0 <= at < stroke.size, offset + at >= 0
  claim case.spot(offset + at) == stroke[at]
  claim case.ruling(past, stroke[at], offset + at)
    == case.motion.case_of(stroke).ruling(past, stroke[at], at)

  rulings.same_outlook_same_ruling(
    case,
    offset + at,
    case.motion.case_of(stroke),
    at,
    past,
    stroke[at],
    stroke.size - at,
  )
}

proof fn short_steps_are_plausible(case: Case, stroke: [Spot], offset: Int, from: Int, to: Int) {
  require has_stroke(case, stroke, offset), 1 <= from <= to <= stroke.size, offset + from >= 0
  require case.past_before(offset + from) == :kept(stroke[from - 1], 1)
  require every at in from..to { is_short_step(stroke, at, case.motion.max_step) }
  decreases to
  claim case.past_before(offset + to) == :kept(stroke[to - 1], 1)
  claim every line in offset + from..offset + to {
    case.answer(line) == Sighting { spot: stroke[line - offset], verdict: :plausible }
  }

  if from < to {
    short_steps_are_plausible(case, stroke, offset, from, to - 1)
    prove is_short_step(stroke, to - 1, case.motion.max_step)
      and case.can_reach(stroke[to - 2], stroke[to - 1], 1)
  }
}

proof fn scan_adds_to_case(
  motion: Motion,
  before: Track,
  after: Track,
  progress: Progress,
  lines: [Line],
) {
  require before.lifts.is_empty(),
    progress.judged <= before.spots.size,
    after.extends(before, lines)
  claim are_in_order(after.lifts, progress.judged, after.spots.size)
  claim case_of(motion, after, progress) == case_of(motion, before, progress).followed_by(lines)
}

// Once a track is judged this far, only the end of its last stroke matters to what comes later.
proof fn rest_is_enough(
  motion: Motion,
  track: Track,
  before: Progress,
  start: Size,
  after: Progress,
  marks: [Mark],
  rest: Case,
  later: [Line],
) {
  spec case = case_of(motion, track, before)
  spec from = before.judged
  spec end = start + after.judged

  require are_in_order(track.lifts, from, track.spots.size), start == (track.lifts.last() else 0)
  require has_got_to(case, track, from, start, after, marks)
  require end == max(start, from) or end + lookahead <= track.spots.size
  require rest.motion == motion, rest.lines == as_lines(track.spots[end..])
  require rest.past
    == if after.last_kept is none {
      rulings.Past.lifted
    } else {
      past_at(track.spots[start..], after.last_kept, after.judged)
    }

  require before.last_kept is not none or from == 0

  claim case.followed_by(later).answers()
    == answers_in(track.spots[from..end], marks) + rest.followed_by(later).answers()

  (lifts, count) = (track.lifts, end - from + track.lifts.size)
  stroke_in_lines(track.spots, from, lifts, lifts.size)
  rulings.answers_split(case, count, rest, later)
}
