import ./jumps { Sighting, Verdict }
import ./samples { add_sightings, any_spots_and_marks, plain_listing }
import ./torus { Side }

fn expect_plain_lines(stretch: Stretch, torus: Torus) {
  var strokes: List<List<Sighting>> = [[]], out = copy "before\n".bytes
  add_sightings(stretch, edit strokes)
  write(stretch, longest_line(torus), edit out)
  expect out.utf8_lossy() == "before\n{plain_listing(strokes)}"
}

test "the lines are the plain ones" (width: Side, height: Side, count: u8) {
  torus = Torus { width, height }
  (spots, marks) = any_spots_and_marks(torus, count)
  expect_plain_lines(Stretch(spots, marks), torus)
}

test "every number is written right, beside one of any length" {
  other = each(u16(0), u16(99), u16(100), u16(9999), u16(65_535))
  spots = List.filled_by(65_536, x => Spot { x: u16(x), y: other })
    + List.filled_by(65_536, y => Spot { x: other, y: u16(y) })
  expect_plain_lines(Stretch(spots, []), Torus { width: 65_536, height: 65_536 })
}

test "there's room for the longest flag on every line, even on the smallest paper" {
  verdict = each(Verdict.mended, Verdict.lost)
  (spots, marks) =
    (List.filled(500, Spot { x: 2, y: 2 }), List.filled_by(500, at => Mark { at, verdict }))
  expect_plain_lines(Stretch(spots, marks), Torus { width: 3, height: 3 })
}
