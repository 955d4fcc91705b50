// Holds the stretches of a recording that can't be read again, at about a byte for each spot.
part proofs/tape

import ./jumps { Sighting }
import ./stretches { Mark, Stretch, answers_in, marks_fit }
import ./torus { Spot }

// Stretches are gathered until they have this many spots, since a slow pipe gives tiny ones.
const reel_spots = 4096

// A step has 8 more than its change in x in the low four bits, and likewise for y in the high four.
// A move that doesn't fit is a `leap`, and its spot is kept whole.
const leap: u8 = 0

type Reel { steps: List<u8>, leaps: List<Spot>, marks: List<Mark>, spots: ProofOnly<List<Spot>> }
  claim are_steps_of(@steps, @spots) and @leaps == leaps_in(@steps, @spots, @steps.size)
  claim marks_fit(@marks, @steps.size)

pub type Tape { reels: List<Reel> = [], spots: List<Spot> = [], marks: List<Mark> = [] }
  claim marks_fit(@marks, @spots.size)

// The answers of all the stretches that were added.
pub spec fn Tape.answers(self) -> List<Sighting?> {
  answers_on(@reels) + answers_in(@spots, @marks)
}

spec fn answers_on(reels: [Reel]) -> List<Sighting?> {
  reels.flat_map(reel => answers_in(reel.spots, reel.marks))
}

pub fn Tape.new() -> Tape {
  claim result.answers().is_empty()

  Tape {}
}

pub fn Tape.add(edit self, stretch: Stretch) {
  claim @answers() == (old self).answers() + stretch.answers()

  for mark in stretch.marks { @marks.push(Mark { ..mark, at: @spots.size + mark.at }) }
  proof stretches_join(@spots, old @marks, stretch.spots, stretch.marks, @marks)
  @spots.extend(stretch.spots)
  if @spots.size < reel_spots { return }

  @reels.push(Reel(@spots, @marks))
  @spots.clear()
  @marks.clear()
}

// Passes on the same spots and marks as were added, though they may be cut at other places.
pub fn Tape.play<E>(self, use: fn(Stretch) fails E) {
  var spots = List<Spot>()
  spec var played = List<Sighting?>()
  for number, reel in @reels {
    invariant played == answers_on(@reels[..number])

    spots.grow_to(reel.steps.size, Spot { x: 0, y: 0 })
    reel.unpack(edit spots[..reel.steps.size])
    stretch = Stretch(spots[..reel.steps.size], reel.marks)
    use(stretch)
    spec played += stretch.answers()
  }

  last = Stretch(@spots, @marks)
  use(last)
  @has_played(proof_only(played + last.answers()))
}

// This does nothing. It makes `play` prove that its stretches had all of the answers, in order.
fn Tape.has_played(self, answers: ProofOnly<List<Sighting?>>) {
  proved require answers == @answers()
}

simd fn Reel.new(spots: [Spot], marks: [Mark]) -> Reel {
  proved require marks_fit(marks, spots.size)
  claim result.spots == spots and result.marks == marks

  var steps = List.filled(spots.size, leap), leaps = List<Spot>()
  for i in 1..spots.size { steps[i] = step(spots[i - 1], spots[i]) }

  var at: Size = 0
  while steps[at..].find(leap) is some(skipped) {
    invariant leaps == leaps_in(steps, spots, at)

    proof no_leaps_between(steps, spots, at, at + skipped)
    leaps.push(spots[at + skipped])
    at += skipped + 1
  }

  proof no_leaps_between(steps, spots, at, steps.size)
  Reel { steps, leaps: copy leaps[..], marks, spots: proof_only(spots) }
}

// The sums wrap here and in `unpack` alike, so a step always leads back to its spot.
inline fn step(from: Spot, to: Spot) -> u8 {
  claim result == leap or after_step(from, result) == to

  (across, down) = (to.x -% from.x +% 8, to.y -% from.y +% 8)
  if (across | down) < 16 { u8.wrap(across | (down <<% 4)) } else { leap }
}

fn Reel.unpack(self, edit spots: [Spot]) {
  require spots.size == @steps.size
  claim spots == @spots

  var x: u16 = 0, y: u16 = 0, leaps_used = 0
  for i, packed in @steps {
    invariant leaps_used == leaps_in(@steps, @spots, i).size
    invariant i == 0 or @spots[i - 1] == Spot { x, y }

    if packed == leap {
      (x, y) = (@leaps[leaps_used].x, @leaps[leaps_used].y)
      leaps_used += 1
    } else {
      (x, y) = (x +% (u16(packed & 15) -% 8), y +% (u16(packed >> 4) -% 8))
    }

    spots[i] = Spot { x, y }
  }
}
