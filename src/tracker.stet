// Judges a recording as it goes by, and keeps only the few spots that later verdicts depend on.
//
// The verdicts are those of `Motion.judge_all`. Nearly every spot is a short step from one that was
// kept, which makes it plausible, so vectors skip those and the rule is only asked about the rest.
part proofs/tracker

import masks
import cpu/simd512
import ./bits
import ./jumps { Anchor, Motion, Sighting, lookahead, past_of }
import ./meaning { Line, as_lines }
import ./rulings { Case }
import ./scanner { BadLine, Scanner, Track, are_in_order, lines_from }
import ./stretches { Mark, Stretch, answers_in, marks_fit }
import ./tallies { Tally }
import ./torus { Spot, coordinates }

// All that the verdicts on later lines depend on. Its spots are those that have no verdict yet.
pub type OpenStroke { anchor: Anchor? = none, spots: List<Spot> = [] }

pub spec fn OpenStroke.case(self, motion: Motion) -> Case {
  case_ahead(motion, @anchor, Track { spots: @spots })
}

pub fn OpenStroke.new() -> OpenStroke {
  claim every motion: Motion { result.case(motion) == Case { motion, lines: [] } }

  OpenStroke {}
}

pub type Tracker {
  pub readonly tally: Tally = Tally {},
  scanner: read Scanner,
  motion: Motion,
  anchor: Anchor? = none,
  track: Track = Track {},  // The lines that have no answer yet.
  marks: List<Mark> = [],
  // What its stretches have said.
  pub readonly answered: ProofOnly<List<Sighting?>> = proof_only([]),
}

// It's ready for more lines unless a call has failed since it began or resumed.
pub spec fn Tracker.is_ready(self) -> Bool { @track.lifts.is_empty() and @tally.counts(@answered) }

// The lines that it has taken and not yet answered.
spec fn Tracker.case(self) -> Case { case_ahead(@motion, @anchor, @track) }

pub spec fn Tracker.reads_with(self, scanner: Scanner) -> Bool { identical(@scanner, scanner) }

// Any lines that may still come.
pub spec data Future { lines: List<Line> }

// All that it has answered and has yet to, if these lines are the rest of the recording.
pub spec fn Tracker.outcome(self, rest: [Line]) -> List<Sighting?> {
  @answered + @case().followed_by(rest).answers()
}

pub fn Tracker.new(scanner: Scanner, motion: Motion) -> Tracker {
  claim every all: Future {
    result.outcome(all.lines) == Case { motion, lines: all.lines }.answers()
  }

  Tracker { scanner, motion }
}

pub fn Tracker.open_stroke(self) -> OpenStroke {
  proved require @is_ready()
  claim result.case(@motion) == @case()

  OpenStroke { anchor: @anchor, spots: @track.spots }
}

// Forgets the lines so far, and carries on from this stroke.
pub fn Tracker.resume(edit self, stroke: OpenStroke) {
  claim @is_ready() and @answered.is_empty() and @case() == stroke.case(@motion)

  @track.spots.clear()
  @track.spots.extend(stroke.spots)
  @track.lifts.clear()
  (@anchor, @tally) = (stroke.anchor, Tally {})
  @answered = proof_only([])
}

// Returns the stroke that a recording of only these lines would leave open.
pub fn Tracker.stroke_after(edit self, text: [u8]) -> OpenStroke {
  @resume(OpenStroke())
  _ = @add(text, _ => {})
  @open_stroke()
}

// Takes whole lines, and returns how many. The verdicts on the last few wait for the next call.
pub fn Tracker.add<E>(edit self, text: [u8], use: fn(Stretch) fails E) -> Size {
  proved require @is_ready()
  spec lines = (old @scanner).lines_in(text)
  claim if succeeds { @is_ready() and result == lines.size and not lines.has(:bad) }
  claim if fails BadLine(bad) { bad.is_first_in(lines) }
  claim identical(@scanner, old @scanner)

  // It doesn't matter where a recording is cut.
  claim every later: Future {
    if succeeds {
      @outcome(later.lines) == (old self).outcome(lines + later.lines)
    }
  }

  line_count = @scanner.scan(text, edit @track)
  @pass_on(lookahead, use)
  line_count
}

pub fn Tracker.finish<E>(edit self, use: fn(Stretch) fails E) {
  proved require @is_ready()
  claim if succeeds { @answered == (old self).outcome([]) }

  @pass_on(0, use)
}

fn Tracker.pass_on<E>(edit self, held_back: Size, use: fn(Stretch) fails E) {
  proved require @track.is_in_order(), @tally.counts(@answered)
  claim if succeeds { @is_ready() }
  claim if succeeds and held_back == 0 { @answered == old @answered + (old self).case().answers() }
  claim every later: Future {
    if succeeds and held_back >= lookahead {
      @outcome(later.lines) == (old self).outcome(later.lines)
    }
  }

  count = judge_track(@motion, @track, held_back, edit @anchor, edit @marks)
  stretch = Stretch(@track.spots[..count], @marks)
  @tally.add(stretch.tally())
  use(stretch)
  @answered = proof_only(@answered + stretch.answers())

  @track.spots.remove_range(0, count)
  @track.lifts.clear()

  proof stroke_in_lines((old @track).spots, 0, (old @track).lifts, 0)
  prove every later: Future {
    if held_back >= lookahead { @outcome(later.lines) == (old self).outcome(later.lines) }
  } by {
    rest_is_enough((old self).case(), old @track, count, @anchor, @marks, later.lines)
  }
}

// Judges all but the last few spots of the last stroke, and returns how many spots that is.
simd fn judge_track(
  motion: Motion,
  track: Track,
  held_back: Size,
  edit anchor: Anchor?,
  edit marks: List<Mark>,
) -> Size {
  spec case = case_ahead(motion, old anchor, track)
  proved require track.is_in_order()
  claim result == max(track.spots.size - held_back, track.lifts.last() else 0)
  claim has_got_to(case, track, result, anchor, marks)

  simd512.enable()

  marks.clear()
  long_steps = find_long_steps(track.spots, motion.max_step)
  var passed: Size = 0, start: Size = 0, at: Size = 0
  for number in 0..=track.lifts.size {
    invariant every i in 0..passed { long_steps.get(i) is some(place) and place < start + at }
    invariant at == 0

    is_last = number == track.lifts.size
    stroke = track.spots[start..if is_last { track.spots.size } else { track.lifts[number] }]
    end = if is_last { stroke.size - held_back } else { stroke.size }

    // A spot's line is its place in the stroke plus this.
    spec offset = start + number
    proof stroke_in_track(case, track, number, start, stroke)
    while at < end {
      invariant has_answered(case, offset + at, track.spots, start + at, marks)
      invariant case.past_before(offset + at) == past_of(anchor, at)

      proof {
        same_ruling(case, stroke, offset, past_of(anchor, at), at)
        spot_is_answered(case, offset + at, track.spots, start + at, marks)
      }

      verdict = motion.flag(stroke, anchor, at)
      if verdict != :plausible { marks.push(Mark { at: start + at, verdict }) }
      at += 1
      if not verdict.is_kept() {
        if edit anchor is some(kept) { kept.age += 1 }
        continue
      }

      // After a kept spot, all are plausible up to the next long step.
      while long_steps[passed] < start + at { passed += 1 }
      next = min(long_steps[passed] - start, end)
      proof {
        prove every i in at..next { is_short_step(stroke, i, motion.max_step) }

        short_steps_are_plausible(case, stroke, offset, at, next)
        run_is_answered(case, offset + at, track.spots, start + at, marks, next - at)
      }

      (at, anchor) = (next, Anchor { spot: stroke[next - 1], age: 1 })
    }

    if is_last { break }
    (start, at, anchor) = (start + stroke.size, 0, none)
    marks.push(Mark { at: start, verdict: none })
  }

  start + at
}

// Returns the places whose spots are more than a step from the one before. A step across an edge of
// the paper counts as long. The list ends with the number of spots.
inline fn find_long_steps(spots: [Spot], max_step: Int) -> List<Int> {
  proved require max_step >= 0
  claim lists_long_steps(result, spots, spots.size + 1, max_step)

  limit = u16(min(max_step, 0xffff))
  var places = List<Int>(), at = 1
  while at + 64 <= spots.size {
    var long: u64 = 0
    for quarter in 0..4 {
      found = long_steps_x16(spots, at + 16 * quarter, limit)
      long |= u64(found) << (16 * quarter)
    }

    proof mask_lists_long_steps(places, spots, at, max_step, long)
    bits.add_for_each(long, edit places, k => at + k)
    at += 64
  }

  for i in at..spots.size {
    invariant lists_long_steps(places, spots, min(i, spots.size), max_step)

    if max(apart(spots[i - 1].x, spots[i].x), apart(spots[i - 1].y, spots[i].y)) > limit {
      places.push(i)
    }
  }

  places.push(spots.size)
  places
}

// Returns a bit for each of 16 spots, which is set if the step to it is long.
inline fn long_steps_x16(spots: [Spot], first: Size, limit: u16) -> u16 {
  claim every k in 0..16 {
    (result >> k) & 1 == 1 or is_short_step(spots, first + k, limit)
  }

  before = coordinates(spots[first - 1..first + 15])
  after = coordinates(spots[first..first + 16])
  var excess = [u16(0); 32], both = [u32(0); 16]
  for k in 0..32 { excess[k] = apart(before[k], after[k]).saturating_sub(limit) }
  for k in 0..16 {
    both[k] = u32(excess[2 * k]) | (u32(excess[2 * k + 1]) << 16)
  }

  masks.bitmask_x16(k => both[k] != 0)
}

inline fn apart(a: u16, b: u16) -> u16 { max(a, b) - min(a, b) }
