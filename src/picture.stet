// Draws spots in Braille characters, each of which has 2 x 4 pixels.
part proofs/picture

import masks
import cpu/simd512
import ./bits
import ./joining { Join }
import ./stretches { Mark, Stretch, is_hidden }
import ./torus { Side, Spot, Torus, coordinates, forward }

const first_braille = 0x2800

// A pixel's bit in its character, by its row and column.
const pixel_bits: [[u8; 2]; 4] = [[0x01, 0x08], [0x02, 0x10], [0x04, 0x20], [0x40, 0x80]]

pub data Picture {
  text: Text,
  corner: Spot,  // The spot at its top left.
  scale: Int,    // How many dots of the paper there are along each side of a pixel.
}

// Draws the part of the paper that has the spots and the joins' dots, shrunk to fit if it needs
// more characters than there's room for. Returns none if there's nothing to draw.
pub fn draw(
  spots: [Spot],
  torus: Torus,
  max_columns: Side,
  max_rows: Side,
  joins: [Join] = [],
) -> Picture? {
  var coverage = Coverage(torus)
  coverage.add(spots)
  for join in joins { coverage.add(join.dots(torus)) }
  frame = try coverage.frame(max_columns, max_rows)
  var sketch = Sketch(frame)
  sketch.add(spots.map(spot => frame.pixel(spot)))
  for join in joins { sketch.add(join.dots(torus).map(dot => frame.pixel(dot))) }
  sketch.finish()
}

// Which columns and rows of the paper have spots in them.
pub type Coverage { torus: Torus, xs: List<Bool>, ys: List<Bool> }
  claim @xs.size == @torus.width and @ys.size == @torus.height

pub spec fn Coverage.covers(self, spot: Spot) -> Bool {
  @xs.get(spot.x) == true and @ys.get(spot.y) == true
}

pub fn Coverage.new(torus: Torus) -> Coverage {
  Coverage { torus, xs: List.filled(torus.width, false), ys: List.filled(torus.height, false) }
}

pub fn Coverage.add(edit self, spots: [Spot]) {
  claim every x, is_used in @xs {
    is_used == ((old @xs)[x] or any spot in spots { spot.x == x })
  }

  claim every y, is_used in @ys {
    is_used == ((old @ys)[y] or any spot in spots { spot.y == y })
  }

  edit xs = @xs[..]
  edit ys = @ys[..]
  for spot in spots { (xs[spot.x], ys[spot.y]) = (true, true) }
}

// Once it's full, no more spots can change the frame.
pub fn Coverage.is_full(self) -> Bool { not @xs.has(false) and not @ys.has(false) }

pub fn Coverage.frame(self, max_columns: Side, max_rows: Side) -> Frame? {
  claim every spot: Spot {
    if @covers(spot) { result is some(frame) and frame.shows(spot) }
  }

  claim if result is some(frame) { frame.just_fits(max_columns, max_rows) }

  // So `draw` loses nothing by stopping its first reading early.
  claim if @is_full() { result == Frame.whole(@torus, max_columns, max_rows) }

  (across, down) = (try covering_span(@xs), try covering_span(@ys))
  Frame(@torus, across, down, max_columns, max_rows)
}

// The part of the paper that's shown.
pub type Frame { torus: Torus, across: Span, down: Span, scale: Side }
  claim @across.is_within(@torus.width) and @down.is_within(@torus.height)

// How far a spot is to the right of the frame's corner, and how far below it.
spec fn Frame.place_of(self, spot: Spot) -> (Int, Int) {
  (@across.place_of(spot.x, @torus.width), @down.place_of(spot.y, @torus.height))
}

pub spec fn Frame.shows(self, spot: Spot) -> Bool {
  @torus.has(spot) and @place_of(spot).0 < @across.size and @place_of(spot).1 < @down.size
}

pub spec fn Frame.pixel_of(self, spot: Spot) -> Int {
  @place_of(spot).0 / @scale + 65_536 * (@place_of(spot).1 / @scale)
}

// Whether it fits in so many characters, and wouldn't if it were shrunk any less.
pub spec fn Frame.just_fits(self, max_columns: Side, max_rows: Side) -> Bool {
  @across.size <= 2 * max_columns * @scale
    and @down.size <= 4 * max_rows * @scale
    and (@across.size > 2 * max_columns * (@scale - 1) or @down.size > 4 * max_rows * (@scale - 1))
}

fn Frame.new(torus: Torus, across: Span, down: Span, max_columns: Side, max_rows: Side) -> Frame {
  proved require across.is_within(torus.width), down.is_within(torus.height)
  claim result.across == across and result.down == down and result.just_fits(max_columns, max_rows)

  scale = max(across.size.ceil_div(2 * max_columns), down.size.ceil_div(4 * max_rows))
  Frame { torus, across, down, scale }
}

// The frame of a `Coverage` that's full.
pub fn Frame.whole(torus: Torus, max_columns: Side, max_rows: Side) -> Frame {
  claim result.just_fits(max_columns, max_rows)

  (across, down) = (Span { start: 0, size: torus.width }, Span { start: 0, size: torus.height })
  Frame(torus, across, down, max_columns, max_rows)
}

// A pixel's x is in the low half, and its y in the high.
pub type Pixel = u32

fn Frame.pixel(self, spot: Spot) -> Pixel {
  claim result == @pixel_of(spot)

  x = forward(@across.start, spot.x, @torus.width) / @scale
  y = forward(@down.start, spot.y, @torus.height) / @scale
  u32(x | (y << 16))
}

// Whether some spot that's kept has this pixel.
pub spec fn Frame.lights(self, stretch: Stretch, pixel: Pixel) -> Bool {
  any spot in stretch.spots { stretch.keeps(spot) and @pixel_of(spot) == pixel }
}

// Adds the pixels of the kept spots. It leaves out those that only repeat the one before.
pub simd fn Frame.add_pixels(self, stretch: Stretch, edit out: List<Pixel>) {
  spec is_on_paper = every spot in stretch.spots { @torus.has(spot) }
  claim every pixel: Pixel {
    if is_on_paper {
      out.has(pixel) == ((old out).has(pixel) or @lights(stretch, pixel))
    }
  }

  simd512.enable()

  var pixels = @all_pixels(stretch.spots), first: Size = 0
  spec own = pixels
  for number, mark in stretch.marks {
    // A hidden spot takes the pixel before it, so it adds nothing.
    invariant repeats_for_hidden(pixels, own, first, stretch.marks[..number])

    if not mark.hides() { continue }
    if mark.at == first { first += 1 } else { pixels[mark.at] = pixels[mark.at - 1] }
  }

  prove every pixel: Pixel {
    if is_on_paper { pixels[first..].has(pixel) == @lights(stretch, pixel) }
  } by {
    only_kept_are_left(self, stretch, pixels, own, first, pixel)
  }

  add_changes(pixels[first..], edit out)
}

// Adds the first pixel, and each that differs from the one before.
inline fn add_changes(pixels: [Pixel], edit out: List<Pixel>) {
  claim has_both(out, old out, pixels)

  out.push(pixels.first() else return)
  var at = 1
  while at + 64 < pixels.size {
    // Leaving out the repeats has lost no pixel so far.
    invariant has_both(out, old out, pixels[..at])

    block = pixels[at - 1..at + 65]
    changes = masks.bitmask_x64(k => block[k + 1] != block[k])
    proof changes_are_enough(out, old out, pixels, at, block, changes)
    bits.add_for_each(changes, edit out, k => block[k + 1])
    at += 64
  }

  for i in at..pixels.size {
    if pixels[i] != pixels[i - 1] { out.push(pixels[i]) }
  }
}

// Returns each spot's `pixel`, and works out 16 at a time.
inline fn Frame.all_pixels(self, spots: [Spot]) -> List<Pixel> {
  claim result.size == spots.size and @are_pixels_of(result, spots)

  // A side of 65,536 wraps to 0, as the differences that it's added to do.
  var starts = [u16(0); 32], sides = [u16(0); 32]
  for k in 0..32 {
    starts[k] = u16(if k % 2 == 0 { @across.start } else { @down.start })
  }

  for k in 0..32 {
    sides[k] = u16.wrap(if k % 2 == 0 { @torus.width } else { @torus.height })
  }

  (scale, reciprocals) = (u16(@scale), [u16(0xffff / @scale); 32])

  var pixels = List<Pixel>()
  pixels.reserve(spots.size)
  for batch in 0..spots.size / 16 {
    invariant pixels.size == 16 * batch and @are_pixels_of(pixels, spots)

    var lanes = coordinates(spots[16 * batch..16 * batch + 16]), quotients = [u16(0); 32]
    for k in 0..32 {
      lanes[k] = lanes[k] -% starts[k] +% (if lanes[k] < starts[k] { sides[k] } else { 0 })
    }

    prove every k in 0..16 {
      if @torus.has(spots[16 * batch + k]) {
        (x, y) = @place_of(spots[16 * batch + k])
        lanes[2 * k] == x and lanes[2 * k + 1] == y
      }
    }

    // The reciprocal is rounded down, so this may be one too small at first.
    for k in 0..32 {
      quotients[k] = u16((u32(lanes[k]) * u32(reciprocals[k])) >> 16)
    }

    for k in 0..32 {
      quotients[k] +%= if lanes[k] -% quotients[k] *% scale >= scale { 1 } else { 0 }
    }

    prove every k in 0..32 { quotients[k] == lanes[k] / scale } by {
      reciprocal_divides(lanes[k], scale)
    }

    var found = [u32(0); 16]
    for k in 0..16 {
      found[k] = u32(quotients[2 * k]) | (u32(quotients[2 * k + 1]) << 16)
    }

    prove every k in 0..16 {
      if @torus.has(spots[16 * batch + k]) { found[k] == @pixel_of(spots[16 * batch + k]) }
    }

    pixels.extend(found)
  }

  for spot in spots[pixels.size..] { pixels.push(@pixel(spot)) }
  pixels
}

// A picture that's being drawn.
pub type Sketch { frame: Frame, columns: Size, cells: List<u8> }
  claim @columns >= 1
  claim every spot: Spot {
    if @frame.shows(spot) {
      u32.of(@frame.pixel_of(spot)) is some(pixel) and @has_place_for(pixel)
    }
  }

spec fn Sketch.has_place_for(self, pixel: Pixel) -> Bool {
  pixel % 65_536 < 2 * @columns and pixel / 65_536 < 4 * (@cells.size / @columns)
}

pub spec fn Sketch.is_lit(self, pixel: Pixel) -> Bool { is_lit_in(@cells, @columns, pixel) }

spec fn is_lit_in(cells: [u8], columns: Int, pixel: Pixel) -> Bool {
  (x, y) = (pixel % 65_536, pixel / 65_536)
  x < 2 * columns
    and cells.get(y / 4 * columns + x / 2) is some(cell)
    and cell & pixel_bits[y % 4][x % 2] != 0
}

pub fn Sketch.new(frame: Frame) -> Sketch {
  claim every pixel: Pixel { not result.is_lit(pixel) }

  // It takes no more characters than the frame was made for.
  claim every max_columns: Side {
    every max_rows: Side {
      if frame.just_fits(max_columns, max_rows) {
        result.columns <= max_columns and result.cells.size <= result.columns * max_rows
      }
    }
  }

  (columns, rows) =
    (frame.across.size.ceil_div(2 * frame.scale), frame.down.size.ceil_div(4 * frame.scale))
  prove every spot: Spot {
    if frame.shows(spot) {
      (x, y) = frame.place_of(spot)
      0 <= x / frame.scale < min(2 * columns, 65_536)
        and 0 <= y / frame.scale < min(4 * rows, 65_536)
    }
  }

  Sketch { frame, columns, cells: List.filled(columns * rows, u8(0)) }
}

// Whether `add` has a place for each of these.
pub fn Sketch.has_room_for(self, pixels: [Pixel]) -> Bool {
  claim result == every pixel in pixels { @has_place_for(pixel) }

  (width, height) = (2 * @columns, 4 * (@cells.size / @columns))
  pixels.all(pixel => (pixel & 0xffff) < width and (pixel >> 16) < height)
}

pub fn Sketch.add(edit self, pixels: [Pixel]) {
  spec has_room = every pixel in pixels { (old self).has_place_for(pixel) }
  claim every other: Pixel {
    if has_room {
      @is_lit(other) == ((old self).is_lit(other) or pixels.has(other))
    }
  }

  columns = @columns
  edit cells = @cells[..]
  for at, pixel in pixels {
    invariant every other: Pixel {
      if has_room {
        is_lit_in(cells, columns, other) == ((old self).is_lit(other) or pixels[..at].has(other))
      }
    }

    spec before = cells
    (x, y) = (Int(pixel & 0xffff), Int(pixel >> 16))
    cells[y / 4 * columns + x / 2] |= pixel_bits[y % 4][x % 2]
    prove every other: Pixel {
      if has_room {
        is_lit_in(cells, columns, other) == (is_lit_in(before, columns, other) or other == pixel)
      }
    } by {
      one_pixel_is_lit(before, cells, columns, pixel, other)
    }
  }
}

pub fn Sketch.draw(edit self, stretch: Stretch) {
  // It lights the pixel of each spot that's kept, and no other.
  spec frame = old @frame
  spec is_in_frame = every spot in stretch.spots {
    if stretch.keeps(spot) { frame.shows(spot) } else { frame.torus.has(spot) }
  }

  claim every pixel: Pixel {
    if is_in_frame {
      @is_lit(pixel) == ((old self).is_lit(pixel) or frame.lights(stretch, pixel))
    }
  }

  var pixels = List<Pixel>()
  @frame.add_pixels(stretch, edit pixels)
  @add(pixels)
}

pub fn Sketch.finish(self) -> Picture {
  var text = ""
  for row in @cells.chunks(@columns) { text.add("{braille(row).trim_end()}\n") }
  Picture {
    text,
    corner: @frame.torus.wrap(@frame.across.start, @frame.down.start),
    scale: @frame.scale,
  }
}

fn braille(cells: [u8]) -> Text {
  var line = ""
  for cell in cells {
    character =
      Char.of(first_braille + u32(cell)) else panic("every Braille pattern is a character")
    line.push_char(if cell == 0 { ' ' } else { character })
  }

  line
}

data Span { start: Int, size: Int }

spec fn Span.is_within(self, loop_size: Int) -> Bool {
  0 <= @start < loop_size and 1 <= @size <= loop_size
}

// How far past its start a place in the loop is.
spec fn Span.place_of(self, place: Int, loop_size: Int) -> Int {
  if place >= @start { place - @start } else { place - @start + loop_size }
}

// Returns the shortest stretch of a loop that has all the used places, which is what's left by the
// longest gap between them. That keeps a doodle in one piece when it crosses an edge.
fn covering_span(is_used: [Bool]) -> Span? {
  claim (result is none) == not is_used.has(true)
  claim if result is some(span) {
    span.is_within(is_used.size) and every place, used in is_used {
      if used { span.place_of(place, is_used.size) < span.size }
    }
  }

  claim if result is some(span) and not is_used.has(false) {
    span == Span { start: 0, size: is_used.size }
  }

  loop_size = is_used.size
  var previous = try is_used.find_last_where(used => used) - loop_size
  var start = 0, longest_step = 0
  for place, used in is_used {
    // The span will leave out the longest step so far, which passes over nothing that's used.
    invariant is_gap(is_used, previous, place) and is_gap(is_used, start - longest_step, start)
    invariant if previous < 0 {
      longest_step == 0 and previous + loop_size >= place and is_used[previous + loop_size]
    } else {
      longest_step >= 1
    }

    invariant is_used.has(false) or previous == place - 1 and start == 0 and longest_step <= 1

    if not used { continue }
    if place - previous > longest_step { (start, longest_step) = (place, place - previous) }
    previous = place
  }

  Span { start, size: loop_size - longest_step + 1 }
}

pub fn Picture.caption(self) -> Text {
  "The picture's top left is at {@corner}, and its scale is 1:{@scale}."
}
