// Holds the stretches of a recording that can't be read again, at about a byte for each spot.
import ./torus { Spot }
import ./tracker { Mark, Stretch, marks_fit }

// Stretches are gathered until they have this many spots, since a slow pipe gives tiny ones.
const reel_spots = 4096

// A step has 8 more than its change in x in the low four bits, and likewise for y in the high four.
// A move that doesn't fit is a `leap`, and its spot is kept whole.
const leap: u8 = 0

type Reel { steps: List<u8>, leaps: List<Spot>, marks: List<Mark> }
  claim marks_fit(@marks, @steps.size)

pub type Tape { reels: List<Reel> = [], spots: List<Spot> = [], marks: List<Mark> = [] }
  claim marks_fit(@marks, @spots.size)

pub fn Tape.new() -> Tape { Tape {} }

pub fn Tape.add(edit self, stretch: Stretch) {
  for mark in stretch.marks { @marks.push(Mark { ..mark, at: @spots.size + mark.at }) }
  @spots.extend(stretch.spots)
  if @spots.size < reel_spots { return }

  @reels.push(Reel(@spots, @marks))
  @spots.clear()
  @marks.clear()
}

// Passes on the same spots and marks as were added, though they may be cut at other places.
pub fn Tape.play<E>(self, use: fn(Stretch) fails E) {
  var spots = List<Spot>()
  for reel in @reels {
    spots.grow_to(reel.steps.size, Spot { x: 0, y: 0 })
    reel.unpack(edit spots[..reel.steps.size])
    use(Stretch(spots[..reel.steps.size], reel.marks))
  }

  use(Stretch(@spots, @marks))
}

simd fn Reel.new(spots: [Spot], marks: [Mark]) -> Reel {
  proved require marks_fit(marks, spots.size)

  var steps = List.filled(spots.size, leap), leaps = List<Spot>()
  for i in 1..spots.size { steps[i] = step(spots[i - 1], spots[i]) }

  var at: Size = 0
  while steps[at..].find(leap) is some(skipped) {
    leaps.push(spots[at + skipped])
    at += skipped + 1
  }

  Reel { steps, leaps: copy leaps[..], marks }
}

// The sums wrap here and in `unpack` alike, so a step always leads back to its spot.
inline fn step(from: Spot, to: Spot) -> u8 {
  (across, down) = (to.x -% from.x +% 8, to.y -% from.y +% 8)
  if (across | down) < 16 { u8.wrap(across | (down <<% 4)) } else { leap }
}

fn Reel.unpack(self, edit spots: [Spot]) {
  require spots.size == @steps.size

  var x: u16 = 0, y: u16 = 0, leaps_used = 0
  for i, packed in @steps {
    if packed == leap {
      (x, y) = (@leaps[leaps_used].x, @leaps[leaps_used].y)
      leaps_used += 1
    } else {
      (x, y) = (x +% (u16(packed & 15) -% 8), y +% (u16(packed >> 4) -% 8))
    }

    spots[i] = Spot { x, y }
  }
}
