// Draws spots in Braille characters, each of which has 2 x 4 pixels.
import ./torus { Side, Spot, Torus, forward }

const first_braille = 0x2800

// A pixel's bit in its character, by its row and column.
const pixel_bits: [[u8; 2]; 4] = [[0x01, 0x08], [0x02, 0x10], [0x04, 0x20], [0x40, 0x80]]

pub data Picture {
  text: Text,
  corner: Spot,  // The spot at its top left.
  scale: Int,    // How many dots of the paper there are along each side of a pixel.
}

// Draws the part of the paper that has the spots, shrunk to fit if it needs more characters than
// there's room for. Returns none if there are no spots.
pub fn draw(spots: [Spot], torus: Torus, max_columns: Side, max_rows: Side) -> Picture? {
  across = try covering_span(spots.map(spot => spot.x), torus.width)
  down = try covering_span(spots.map(spot => spot.y), torus.height)
  scale = max(across.size.ceil_div(2 * max_columns), down.size.ceil_div(4 * max_rows))

  columns = across.size.ceil_div(2 * scale)
  var cells = List.filled(columns * down.size.ceil_div(4 * scale), u8(0))
  for spot in spots {
    x = forward(across.start, spot.x, torus.width) / scale
    y = forward(down.start, spot.y, torus.height) / scale
    cells[y / 4 * columns + x / 2] |= pixel_bits[y % 4][x % 2]
  }

  var text = ""
  for row in cells.chunks(columns) { text.add("{braille(row).trim_end()}\n") }
  Picture { text, corner: torus.wrap(across.start, down.start), scale }
}

fn braille(cells: [u8]) -> Text {
  var line = ""
  for cell in cells {
    character =
      Char.of(first_braille + u32(cell)) else panic("every Braille pattern is a character")
    line.push_char(if cell == 0 { ' ' } else { character })
  }

  line
}

data Span { start: Int, size: Int }

// Returns the shortest stretch of a loop that has all the places, which is what's left by the
// longest gap between them. That keeps a doodle in one piece when it crosses an edge.
fn covering_span(places: [u16], loop_size: Side) -> Span? {
  var is_used = List.filled(loop_size, false)
  for place in places { is_used[place] = true }

  var previous = try is_used.find_last_where(used => used) - loop_size
  var start = 0, longest_step = 0
  for place, used in is_used {
    if not used { continue }
    if place - previous > longest_step { (start, longest_step) = (place, place - previous) }
    previous = place
  }

  Span { start, size: loop_size - longest_step + 1 }
}

pub fn Picture.caption(self) -> Text {
  "The picture's top left is at {@corner}, and its scale is 1:{@scale}."
}
