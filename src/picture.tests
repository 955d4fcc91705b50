import sim
import ./samples { any_spots_and_marks, pixels }

type Room = Int where 1 <= it <= 12

const sheet = Torus { width: 50, height: 70 }

test "a line across the paper's corner stays in one piece" {
  spots = List.filled_by(8, i => sheet.wrap(i - 3, i - 3))
  expect draw(spots, sheet, 80, 24)
    == Picture { text: "⠑⢄\n  ⠑⢄\n", corner: Spot { x: 47, y: 67 }, scale: 1 }
}

test "with enough room, the picture has the spots and nothing else" (points: List<(u8, u8)>) {
  spots = points.map(((x, y)) => sheet.wrap(x, y))
  picture = draw(spots, sheet, 25, 18) else {
    expect spots.is_empty()
    return
  }

  var drawn = Set<Spot>()
  for (x, y) in pixels(picture.text) {
    drawn.add(sheet.wrap(picture.corner.x + x, picture.corner.y + y))
  }

  expect picture.scale == 1 and drawn == Set.of(spots)
}

test "a picture is shrunk to fit" (points: List<(u8, u8)>, columns: Room, rows: Room) {
  spots = points.map(((x, y)) => sheet.wrap(x, y)) + [sheet.wrap(0, 0)]
  Picture { text, corner, scale } = draw(spots, sheet, columns, rows) else panic("there's a spot")
  expect text.lines().size <= rows and text.lines().all(line => line.char_count() <= columns)

  moved = spots.map(spot => sheet.wrap(Int(spot.x) - corner.x, Int(spot.y) - corner.y))
  expect pixels(text) == Set.of(moved.map(spot => (Int(spot.x) / scale, Int(spot.y) / scale)))
}

fn span_of(places: [Int], loop_size: Size) -> Span? {
  covering_span(List.filled_by(loop_size, place => places.has(place)))
}

test "the span leaves out the longest gap" {
  expect span_of([4], 10) == Span { start: 4, size: 1 }
  expect span_of([9, 1, 0], 10) == Span { start: 9, size: 3 }
  expect span_of([2, 7], 10) == Span { start: 2, size: 6 }
  expect span_of([2, 1, 0], 3) == Span { start: 0, size: 3 }
}

test "no shorter span has all the used places" {
  loop_size = each(1..=9)
  for mask in 1..1 << loop_size {
    used = List.filled_by(loop_size, place => place).filter(place => (mask >> place) & 1 == 1)
    sizes =
      used.filter_map(start => used.map(place => (place - start).floor_mod(loop_size) + 1).max())
    expect span_of(used, loop_size)?.size == sizes.min()
  }
}

test "a coverage that's full has the whole paper in its frame" (columns: Room, rows: Room) {
  var coverage = Coverage(sheet)
  for i in 0..70 {
    expect not coverage.is_full()
    coverage.add([sheet.wrap(i + 7, i + 9)])
  }

  expect coverage.is_full() and coverage.frame(columns, rows) == Frame.whole(sheet, columns, rows)
}

test "vectors find the kept spots' pixels" (width: Side, height: Side, room: Side, count: u8) {
  torus = Torus { width, height }
  (spots, marks) = any_spots_and_marks(torus, count)
  (across, down) =
    (Span { start: Sim.below(width), size: width }, Span { start: Sim.below(height), size: height })
  (frame, stretch) = (Frame(torus, across, down, room, room), Stretch(spots, marks))
  var expected = List<Pixel>(), found = List<Pixel>()
  stretch.each_kept_run(run => expected.extend(run.map(spot => frame.pixel(spot))))
  expected.dedup()
  frame.add_pixels(stretch, edit found)
  expect found == expected
}

test "vectors divide exactly, all along the widest paper" {
  span = Span { start: each(0, 65_535), size: 65_536 }
  torus = Torus { width: 65_536, height: 65_536 }
  frame = Frame { torus, across: span, down: span, scale: each(1, 2, 33, 255, 257, 21_846, 32_768) }
  spots = List.filled_by(65_536, i => torus.wrap(i, -i))
  expect frame.all_pixels(spots) == spots.map(spot => frame.pixel(spot))
}

test "a sketch has no room for a pixel beyond its last character" {
  frame = Frame.whole(sheet, 25, 18)
  sketch = Sketch(frame)
  expect sketch.has_room_for([frame.pixel(sheet.wrap(0, 0)), frame.pixel(sheet.wrap(-1, -1))])
  expect not sketch.has_room_for([each(u32(50), u32(72 << 16))])
}

test "a join's dots are framed and shrunk like spots" (from: (u8, u8), to: (u8, u8), room: Room) {
  join = Join { from: sheet.wrap(from.0, from.1), to: sheet.wrap(to.0, to.1) }
  spots = [join.from, join.to, sheet.wrap(0, 0)]
  expect draw(spots, sheet, room, room, [join]) == draw(join.dots(sheet) + spots, sheet, room, room)
}
