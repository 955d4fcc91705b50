type Room = Int where 1 <= it <= 12

const sheet = Torus { width: 50, height: 70 }

// Reads a picture back. Braille numbers its dots 1, 2, 3 and 7 down the left, and 4, 5, 6 and 8
// down the right, and dot n is bit n - 1.
fn pixels(text: Str) -> Set<(Int, Int)> {
  dots = [(0, 0), (0, 1), (0, 2), (1, 0), (1, 1), (1, 2), (0, 3), (1, 3)]
  var found = Set<(Int, Int)>()
  for row, line in text.lines() {
    for column, character in line.char_list() {
      if character == ' ' { continue }
      for bit, (x, y) in dots {
        if ((Int(character) - 0x2800) >> bit) & 1 == 1 { found.add((2 * column + x, 4 * row + y)) }
      }
    }
  }

  found
}

test "a line across the paper's corner stays in one piece" {
  spots = List.filled_by(8, i => sheet.wrap(i - 3, i - 3))
  expect draw(spots, sheet, 80, 24)
    == Picture { text: "⠑⢄\n  ⠑⢄\n", corner: Spot { x: 47, y: 67 }, scale: 1 }
}

test "with enough room, the picture has the spots and nothing else" (points: List<(u8, u8)>) {
  spots = points.map(((x, y)) => sheet.wrap(x, y))
  picture = draw(spots, sheet, 25, 18) else {
    expect spots.is_empty()
    return
  }

  var drawn = Set<Spot>()
  for (x, y) in pixels(picture.text) {
    drawn.add(sheet.wrap(picture.corner.x + x, picture.corner.y + y))
  }

  expect picture.scale == 1 and drawn == Set.of(spots)
}

test "a picture is shrunk to fit" (points: List<(u8, u8)>, columns: Room, rows: Room) {
  spots = points.map(((x, y)) => sheet.wrap(x, y)) + [sheet.wrap(0, 0)]
  Picture { text, corner, scale } = draw(spots, sheet, columns, rows) else panic("there's a spot")
  expect text.lines().size <= rows and text.lines().all(line => line.char_count() <= columns)

  moved = spots.map(spot => sheet.wrap(Int(spot.x) - corner.x, Int(spot.y) - corner.y))
  expect pixels(text) == Set.of(moved.map(spot => (Int(spot.x) / scale, Int(spot.y) / scale)))
}

test "the span leaves out the longest gap" {
  expect covering_span([4], 10) == Span { start: 4, size: 1 }
  expect covering_span([9, 1, 0], 10) == Span { start: 9, size: 3 }
  expect covering_span([2, 7], 10) == Span { start: 2, size: 6 }
  expect covering_span([2, 1, 0], 3) == Span { start: 0, size: 3 }
}
