// Judges a recording as it goes by, and keeps only the few spots that later verdicts depend on.
//
// The verdicts are those of `Motion.judge_all`. Nearly every spot is a short step from one that was
// kept, which makes it plausible, so vectors skip those and the rule is only asked about the rest.
part proofs/tracker

import masks
import cpu/simd512
import ./bits
import ./jumps { Motion, Sighting, Verdict, lookahead, past_at }
import ./meaning { Line, as_lines }
import ./rulings { Case }
import ./scanner { BadLine, Scanner, Track, are_in_order, lines_from }
import ./stretches { Mark, Stretch, answers_in, marks_fit }
import ./tallies { Tally }
import ./torus { Spot, coordinates }

// How far the verdicts on a stroke have got, counted from the first spot that's still held.
type Progress { judged: Size = 0, last_kept: Size? = none }
  claim if @last_kept is some(kept) { kept < @judged }

// Between blocks, the strays that began a stroke have been dropped.
spec fn Progress.is_trimmed(self, spots: [Spot]) -> Bool {
  @judged <= spots.size and (@last_kept is not none or @judged == 0)
}

// All that the verdicts on later lines depend on.
pub type OpenStroke { spots: List<Spot> = [], progress: Progress = Progress {} }
  claim @progress.is_trimmed(@spots)

// Its spots that have no verdict yet.
pub spec fn OpenStroke.case(self, motion: Motion) -> Case {
  case_of(motion, Track { spots: @spots }, @progress)
}

pub fn OpenStroke.new() -> OpenStroke {
  claim every motion: Motion { result.case(motion) == Case { motion, lines: [] } }

  OpenStroke {}
}

pub type Tracker {
  pub readonly tally: Tally = Tally {},
  scanner: read Scanner,
  motion: Motion,
  track: Track = Track {},
  progress: Progress = Progress {},
  marks: List<Mark> = [],
  // What its stretches have said.
  pub readonly answered: ProofOnly<List<Sighting?>> = proof_only([]),
}

// It's ready for more lines unless a call has failed since it began or resumed.
pub spec fn Tracker.is_ready(self) -> Bool {
  @track.lifts.is_empty() and @progress.is_trimmed(@track.spots) and @tally.counts(@answered)
}

// The lines that it has taken and not yet answered.
spec fn Tracker.case(self) -> Case { case_of(@motion, @track, @progress) }

pub spec fn Tracker.reads_with(self, scanner: Scanner) -> Bool { identical(@scanner, scanner) }

// Any lines that may still come.
pub spec data Future { lines: List<Line> }

// All that it has answered and has yet to, if these lines are the rest of the recording.
pub spec fn Tracker.outcome(self, rest: [Line]) -> List<Sighting?> {
  @answered + @case().followed_by(rest).answers()
}

pub fn Tracker.new(scanner: Scanner, motion: Motion) -> Tracker {
  claim every all: Future {
    result.outcome(all.lines) == Case { motion, lines: all.lines }.answers()
  }

  Tracker { scanner, motion }
}

pub fn Tracker.open_stroke(self) -> OpenStroke {
  proved require @is_ready()
  claim result.case(@motion) == @case()

  OpenStroke { spots: @track.spots, progress: @progress }
}

// Forgets the lines so far, and carries on from this stroke.
pub fn Tracker.resume(edit self, stroke: OpenStroke) {
  claim @is_ready() and @answered.is_empty() and @case() == stroke.case(@motion)

  @track.spots.clear()
  @track.spots.extend(stroke.spots)
  @track.lifts.clear()
  (@progress, @tally) = (stroke.progress, Tally {})
  @answered = proof_only([])
}

// Returns the stroke that a recording of only these lines would leave open.
pub fn Tracker.stroke_after(edit self, text: [u8]) -> OpenStroke {
  @resume(OpenStroke())
  _ = @add(text, _ => {})
  @open_stroke()
}

// Takes whole lines, and returns how many. The verdicts on the last few wait for the next call.
pub fn Tracker.add<E>(edit self, text: [u8], use: fn(Stretch) fails E) -> Size {
  proved require @is_ready()
  spec lines = (old @scanner).lines_in(text)
  claim if succeeds { @is_ready() and result == lines.size and not lines.has(:bad) }
  claim if fails BadLine(bad) { bad.is_first_in(lines) }
  claim identical(@scanner, old @scanner)

  // It doesn't matter where a recording is cut.
  claim every later: Future {
    if succeeds {
      @outcome(later.lines) == (old self).outcome(lines + later.lines)
    }
  }

  line_count = @scanner.scan(text, edit @track)
  proof scan_adds_to_case(@motion, old @track, @track, @progress, lines)

  @pass_on(lookahead, use)
  line_count
}

pub fn Tracker.finish<E>(edit self, use: fn(Stretch) fails E) {
  proved require @is_ready()
  claim if succeeds { @answered == (old self).outcome([]) }

  @pass_on(0, use)
}

fn Tracker.pass_on<E>(edit self, held_back: Size, use: fn(Stretch) fails E) {
  proved require are_in_order(@track.lifts, @progress.judged, @track.spots.size)
  proved require @progress.is_trimmed(@track.spots), @tally.counts(@answered)
  claim if succeeds { @is_ready() }
  claim if succeeds and held_back == 0 { @answered == old @answered + (old self).case().answers() }
  claim every later: Future {
    if succeeds and held_back >= lookahead {
      @outcome(later.lines) == (old self).outcome(later.lines)
    }
  }

  from = @progress.judged
  last_start = judge_track(@motion, @track, held_back, edit @progress, edit @marks)
  stretch = Stretch(@track.spots[from..last_start + @progress.judged], @marks)
  @tally.add(stretch.tally())
  use(stretch)
  @answered = proof_only(@answered + stretch.answers())
  spec judged = @progress

  spent = @progress.last_kept else @progress.judged
  @track.spots.remove_range(0, last_start + spent)
  @track.lifts.clear()
  @progress = Progress {
    judged: @progress.judged - spent,
    last_kept: @progress.last_kept.map(_ => 0),
  }

  proof stroke_in_lines((old @track).spots, from, (old @track).lifts, 0)
  prove every later: Future {
    if held_back >= lookahead { @outcome(later.lines) == (old self).outcome(later.lines) }
  } by {
    rest_is_enough(
      @motion,
      old @track,
      old @progress,
      last_start,
      judged,
      @marks,
      @case(),
      later.lines,
    )
  }
}

// Judges all but the end of the last stroke, and returns where that stroke starts. The marks count
// from the first spot that had no verdict.
simd fn judge_track(
  motion: Motion,
  track: Track,
  held_back: Size,
  edit progress: Progress,
  edit marks: List<Mark>,
) -> Size {
  spec case = case_of(motion, track, old progress)
  proved require are_in_order(track.lifts, progress.judged, track.spots.size)
  claim result == (track.lifts.last() else 0)
  claim result + progress.judged
    == max(track.spots.size - held_back, max(result, old progress.judged))
  claim has_got_to(case, track, old progress.judged, result, progress, marks)

  simd512.enable()

  from = progress.judged
  marks.clear()
  long_steps = find_long_steps(track.spots, from, motion.max_step)
  var passed: Size = 0, start: Size = 0, at = progress.judged, last_kept = progress.last_kept
  for number in 0..=track.lifts.size {
    invariant every i in 0..passed { long_steps.get(i) is some(place) and place < start + at }
    invariant at == if number == 0 { from } else { 0 }
    invariant if last_kept is some(kept) { kept < at }

    is_last = number == track.lifts.size
    stroke = track.spots[start..if is_last { track.spots.size } else { track.lifts[number] }]
    end = if is_last { stroke.size - held_back } else { stroke.size }

    // A spot's line is its place in the stroke plus this.
    spec offset = start - from + number
    proof stroke_in_track(case, track, from, number, start, stroke)
    while at < end {
      invariant has_answered(case, offset + at, track.spots[from..], start + at - from, marks)
      invariant case.past_before(offset + at) == past_at(stroke, last_kept, at)

      if last_kept is some(kept) and kept + 1 == at {
        while long_steps[passed] < start + at { passed += 1 }
        proof {
          next = min(long_steps[passed] - start, end)
          prove every i in at..next { is_short_step(stroke, i, motion.max_step) } by {
            prove not long_steps.has(start + i)
              and is_short_step(track.spots, start + i, motion.max_step)
          }

          short_steps_are_plausible(case, stroke, offset, at, next)

          run_is_answered(
            case,
            offset + at,
            track.spots[from..],
            start + at - from,
            marks,
            next - at,
          )
        }

        at = min(long_steps[passed] - start, end)
        last_kept = at - 1
        if at == end { break }
      }

      proof {
        same_ruling(case, stroke, offset, past_at(stroke, last_kept, at), at)
        spot_is_answered(case, offset + at, track.spots[from..], start + at - from, marks)
      }

      verdict = motion.verdict(stroke, last_kept, at)
      if verdict != :plausible { marks.push(Mark { at: start + at - from, verdict }) }
      if verdict.is_kept() { last_kept = at }
      at += 1
    }

    if is_last { break }
    (start, at, last_kept) = (start + stroke.size, 0, none)
    marks.push(Mark { at: start - from, verdict: none })
  }

  progress = Progress { judged: at, last_kept }
  start
}

// Returns the places, from `from` on, whose spots are more than a step from the one before. A step
// across an edge of the paper counts as long. The list ends with the number of spots.
inline fn find_long_steps(spots: [Spot], from: Size, max_step: Int) -> List<Int> {
  proved require max_step >= 0
  claim lists_long_steps(result, spots, from, spots.size + 1, max_step)

  limit = u16(min(max_step, 0xffff))
  var places = List<Int>(), at = max(from, 1)
  while at + 64 <= spots.size {
    var long: u64 = 0
    for quarter in 0..4 {
      found = long_steps_x16(spots, at + 16 * quarter, limit)
      long |= u64(found) << (16 * quarter)
    }

    proof mask_lists_long_steps(places, spots, from, at, max_step, long)
    bits.add_for_each(long, edit places, k => at + k)
    at += 64
  }

  for i in at..spots.size {
    invariant lists_long_steps(places, spots, from, min(i, spots.size), max_step)

    if max(apart(spots[i - 1].x, spots[i].x), apart(spots[i - 1].y, spots[i].y)) > limit {
      places.push(i)
    }
  }

  places.push(spots.size)
  places
}

// Returns a bit for each of 16 spots, which is set if the step to it is long.
inline fn long_steps_x16(spots: [Spot], first: Size, limit: u16) -> u16 {
  claim every k in 0..16 {
    (result >> k) & 1 == 1 or is_short_step(spots, first + k, limit)
  }

  before = coordinates(spots[first - 1..first + 15])
  after = coordinates(spots[first..first + 16])
  var excess = [u16(0); 32], both = [u32(0); 16]
  for k in 0..32 { excess[k] = apart(before[k], after[k]).saturating_sub(limit) }
  for k in 0..16 {
    both[k] = u32(excess[2 * k]) | (u32(excess[2 * k + 1]) << 16)
  }

  masks.bitmask_x16(k => both[k] != 0)
}

inline fn apart(a: u16, b: u16) -> u16 { max(a, b) - min(a, b) }
