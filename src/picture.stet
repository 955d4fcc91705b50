// Draws spots in Braille characters, each of which has 2 x 4 pixels.
import masks
import cpu/simd512
import ./bits
import ./torus { Side, Spot, Torus, coordinates, forward }
import ./tracker { Stretch }

const first_braille = 0x2800

// A pixel's bit in its character, by its row and column.
const pixel_bits: [[u8; 2]; 4] = [[0x01, 0x08], [0x02, 0x10], [0x04, 0x20], [0x40, 0x80]]

pub data Picture {
  text: Text,
  corner: Spot,  // The spot at its top left.
  scale: Int,    // How many dots of the paper there are along each side of a pixel.
}

// Draws the part of the paper that has the spots, shrunk to fit if it needs more characters than
// there's room for. Returns none if there are no spots.
pub fn draw(spots: [Spot], torus: Torus, max_columns: Side, max_rows: Side) -> Picture? {
  var coverage = Coverage(torus)
  coverage.add(spots)
  frame = try coverage.frame(max_columns, max_rows)
  var sketch = Sketch(frame)
  sketch.add(spots.map(spot => frame.pixel(spot)))
  sketch.finish()
}

// Which columns and rows of the paper have spots in them.
pub type Coverage { torus: Torus, xs: List<Bool>, ys: List<Bool> }

pub fn Coverage.new(torus: Torus) -> Coverage {
  Coverage { torus, xs: List.filled(torus.width, false), ys: List.filled(torus.height, false) }
}

pub fn Coverage.add(edit self, spots: [Spot]) {
  edit xs = @xs[..]
  edit ys = @ys[..]
  for spot in spots { (xs[spot.x], ys[spot.y]) = (true, true) }
}

// Once it's full, no more spots can change the frame.
pub fn Coverage.is_full(self) -> Bool { not @xs.has(false) and not @ys.has(false) }

pub fn Coverage.frame(self, max_columns: Side, max_rows: Side) -> Frame? {
  (across, down) = (try covering_span(@xs), try covering_span(@ys))
  Frame(@torus, across, down, max_columns, max_rows)
}

// The part of the paper that's shown.
pub type Frame { torus: Torus, across: Span, down: Span, scale: Side }

fn Frame.new(torus: Torus, across: Span, down: Span, max_columns: Side, max_rows: Side) -> Frame {
  scale = max(across.size.ceil_div(2 * max_columns), down.size.ceil_div(4 * max_rows))
  Frame { torus, across, down, scale }
}

// The frame of a `Coverage` that's full.
pub fn Frame.whole(torus: Torus, max_columns: Side, max_rows: Side) -> Frame {
  (across, down) = (Span { start: 0, size: torus.width }, Span { start: 0, size: torus.height })
  Frame(torus, across, down, max_columns, max_rows)
}

// A pixel's x is in the low half, and its y in the high.
pub type Pixel = u32

fn Frame.pixel(self, spot: Spot) -> Pixel {
  x = forward(@across.start, spot.x, @torus.width) / @scale
  y = forward(@down.start, spot.y, @torus.height) / @scale
  u32(x | (y << 16))
}

// Adds the pixels of all but the strays. It leaves out those that only repeat the one before.
pub simd fn Frame.add_pixels(self, stretch: Stretch, edit out: List<Pixel>) {
  simd512.enable()

  var pixels = @all_pixels(stretch.spots), first: Size = 0
  for mark in stretch.marks {
    if mark.event != :stray { continue }
    if mark.at == first { first += 1 } else { pixels[mark.at] = pixels[mark.at - 1] }
  }

  add_changes(pixels[first..], edit out)
}

// Adds the first pixel, and each that differs from the one before.
inline fn add_changes(pixels: [Pixel], edit out: List<Pixel>) {
  out.push(pixels.first() else return)
  var at = 1
  while at + 64 < pixels.size {
    block = pixels[at - 1..at + 65]
    bits.add_for_each(masks.bitmask_x64(k => block[k + 1] != block[k]), edit out, k => block[k + 1])
    at += 64
  }

  for i in at..pixels.size {
    if pixels[i] != pixels[i - 1] { out.push(pixels[i]) }
  }
}

// Returns each spot's `pixel`, and works out 16 at a time.
inline fn Frame.all_pixels(self, spots: [Spot]) -> List<Pixel> {
  // A side of 65,536 wraps to 0, as the differences that it's added to do.
  var starts = [u16(0); 32], sides = [u16(0); 32]
  for k in 0..32 {
    starts[k] = u16(if k % 2 == 0 { @across.start } else { @down.start })
  }

  for k in 0..32 {
    sides[k] = u16.wrap(if k % 2 == 0 { @torus.width } else { @torus.height })
  }

  (scale, reciprocals) = (u16(@scale), [u16(0xffff / @scale); 32])

  var pixels = List<Pixel>()
  pixels.reserve(spots.size)
  for batch in 0..spots.size / 16 {
    var lanes = coordinates(spots[16 * batch..16 * batch + 16]), quotients = [u16(0); 32]
    for k in 0..32 {
      lanes[k] = lanes[k] -% starts[k] +% (if lanes[k] < starts[k] { sides[k] } else { 0 })
    }

    // The reciprocal is rounded down, so this may be one too small at first.
    for k in 0..32 {
      quotients[k] = u16((u32(lanes[k]) * u32(reciprocals[k])) >> 16)
    }

    for k in 0..32 {
      quotients[k] +%= if lanes[k] -% quotients[k] *% scale >= scale { 1 } else { 0 }
    }

    var found = [u32(0); 16]
    for k in 0..16 {
      found[k] = u32(quotients[2 * k]) | (u32(quotients[2 * k + 1]) << 16)
    }

    pixels.extend(found)
  }

  for spot in spots[pixels.size..] { pixels.push(@pixel(spot)) }
  pixels
}

// A picture that's being drawn.
pub type Sketch { frame: Frame, columns: Size, cells: List<u8> }

pub fn Sketch.new(frame: Frame) -> Sketch {
  (columns, rows) =
    (frame.across.size.ceil_div(2 * frame.scale), frame.down.size.ceil_div(4 * frame.scale))
  Sketch { frame, columns, cells: List.filled(columns * rows, u8(0)) }
}

// Whether `add` has a place for each of these.
pub fn Sketch.has_room_for(self, pixels: [Pixel]) -> Bool {
  (width, height) = (2 * @columns, 4 * (@cells.size / @columns))
  pixels.all(pixel => (pixel & 0xffff) < width and (pixel >> 16) < height)
}

pub fn Sketch.add(edit self, pixels: [Pixel]) {
  columns = @columns
  edit cells = @cells[..]
  for pixel in pixels {
    (x, y) = (Int(pixel & 0xffff), Int(pixel >> 16))
    cells[y / 4 * columns + x / 2] |= pixel_bits[y % 4][x % 2]
  }
}

pub fn Sketch.draw(edit self, stretch: Stretch) {
  var pixels = List<Pixel>()
  @frame.add_pixels(stretch, edit pixels)
  @add(pixels)
}

pub fn Sketch.finish(self) -> Picture {
  var text = ""
  for row in @cells.chunks(@columns) { text.add("{braille(row).trim_end()}\n") }
  Picture {
    text,
    corner: @frame.torus.wrap(@frame.across.start, @frame.down.start),
    scale: @frame.scale,
  }
}

fn braille(cells: [u8]) -> Text {
  var line = ""
  for cell in cells {
    character =
      Char.of(first_braille + u32(cell)) else panic("every Braille pattern is a character")
    line.push_char(if cell == 0 { ' ' } else { character })
  }

  line
}

data Span { start: Int, size: Int }

// Returns the shortest stretch of a loop that has all the used places, which is what's left by the
// longest gap between them. That keeps a doodle in one piece when it crosses an edge.
fn covering_span(is_used: [Bool]) -> Span? {
  loop_size = is_used.size
  var previous = try is_used.find_last_where(used => used) - loop_size
  var start = 0, longest_step = 0
  for place, used in is_used {
    if not used { continue }
    if place - previous > longest_step { (start, longest_step) = (place, place - previous) }
    previous = place
  }

  Span { start, size: loop_size - longest_step + 1 }
}

pub fn Picture.caption(self) -> Text {
  "The picture's top left is at {@corner}, and its scale is 1:{@scale}."
}
