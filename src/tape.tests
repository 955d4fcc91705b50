import ./samples { any_spots_and_marks }
import ./torus { Side, Torus }

type SpotCount = Int where 0 <= it <= 3000

fn join(stretch: Stretch, edit all: (List<Spot>, List<Mark>)) {
  all.1.append(stretch.marks.map(mark => Mark { at: all.0.size + mark.at, verdict: mark.verdict }))
  all.0.extend(stretch.spots)
}

test "a tape gives back what was put on it" (side: Side, counts: [SpotCount; 5]) {
  var tape = Tape(), added = (List<Spot>(), List<Mark>()), played = (List<Spot>(), List<Mark>())
  for count in counts {
    (spots, marks) = any_spots_and_marks(Torus { width: side, height: side }, count)
    tape.add(Stretch(spots, marks))
    join(Stretch(spots, marks), edit added)
  }

  tape.play(stretch => join(stretch, edit played))
  expect played == added
}

test "every small move comes back, even across the edges of the largest paper" {
  torus = Torus { width: 65_536, height: 65_536 }
  var spots = List<Spot>()
  for x in -9..=9 {
    for y in -9..=9 { spots.extend([torus.wrap(0, 0), torus.wrap(x, y)]) }
  }

  var unpacked = List.filled(spots.size, Spot { x: 1, y: 1 })
  Reel(spots, []).unpack(edit unpacked)
  expect unpacked == spots
}

// The claims would still hold if every spot were kept whole.
test "a small move takes only a byte" {
  spots = List.filled_by(100, i => Spot { x: u16(7 * i), y: u16(1000 - 7 * i) })
  expect Reel(spots, []).leaps == [spots[0]]
}
