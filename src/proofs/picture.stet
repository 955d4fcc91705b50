// Why a picture has the kept spots' pixels, and no others.
part of picture

// Whether nothing is used between two places. One that's below 0 counts back from the loop's end.
spec fn is_gap(is_used: [Bool], from: Int, to: Int) -> Bool {
  every place, used in is_used {
    if from < place < to or from < place - is_used.size < to { not used }
  }
}

spec fn Frame.are_pixels_of(self, pixels: [Pixel], spots: [Spot]) -> Bool {
  pixels.size <= spots.size and every at, pixel in pixels {
    if @torus.has(spots[at]) { pixel == @pixel_of(spots[at]) }
  }
}

proof fn reciprocal_divides(number: u16, scale: u16) {
  require scale >= 1

  spec guess = (Int(number) * (0xffff / Int(scale))) >> 16
  claim 0 <= guess * scale <= number
  claim number / scale == if number - guess * scale >= scale { guess + 1 } else { guess }

  reciprocal = 0xffff / Int(scale)
  prove 65_536 * guess * scale <= number * reciprocal * scale <= 65_535 * Int(number)
}

// Whether each hidden spot from `first` on repeats the last pixel, and all before it are hidden.
spec fn repeats_for_hidden(pixels: [Pixel], own: [Pixel], first: Int, marks: [Mark]) -> Bool {
  0 <= first <= pixels.size == own.size
    and (every at in 0..first { is_hidden(marks, at) })
    and every at in first..pixels.size {
      if is_hidden(marks, at) {
        at > first and pixels[at] == pixels[at - 1]
      } else {
        pixels[at] == own[at]
      }
    }
}

proof fn only_kept_are_left(
  frame: Frame,
  stretch: Stretch,
  pixels: [Pixel],
  own: [Pixel],
  first: Int,
  pixel: Pixel,
) {
  require repeats_for_hidden(pixels, own, first, stretch.marks), own.size == stretch.spots.size
  require every at, spot in stretch.spots { own[at] == frame.pixel_of(spot) }
  claim pixels[first..].has(pixel) == frame.lights(stretch, pixel)

  prove every spot in stretch.spots {
    stretch.keeps(spot) == any at in 0..own.size {
      stretch.spots[at] == spot and not is_hidden(stretch.marks, at)
    }
  } by {
    stretches.unmarked_spots_are_kept(stretch.spots, stretch.marks, spot)
  }
}

// Whether `out` has every pixel of the other two, and no more.
spec fn has_both(out: [Pixel], before: [Pixel], added: [Pixel]) -> Bool {
  every pixel: Pixel { out.has(pixel) == (before.has(pixel) or added.has(pixel)) }
}

proof fn changes_are_enough(
  out: [Pixel],
  before: [Pixel],
  pixels: [Pixel],
  at: Int,
  block: [Pixel],
  changes: u64,
) {
  require 1 <= at < pixels.size - 64,
    block == pixels[at - 1..at + 65],
    has_both(out, before, pixels[..at])
  require every k in 0..64 { has_bit(changes, k) == (block[k + 1] != block[k]) }

  spec added = bits.set_bits(changes).map(k => block[k + 1])
  claim has_both(out + added, before, pixels[..at + 64])

  prove every k in 0..65 { block[k] == block[0] or added.has(block[k]) }

  prove pixels[..at].has(block[0]) and pixels[..at + 64] == pixels[..at] + block[1..65]
  prove every pixel in added { block[1..65].has(pixel) }
  prove every pixel in block[1..65] { pixel == block[0] or added.has(pixel) }
}

proof fn one_pixel_is_lit(before: [u8], after: [u8], columns: Int, pixel: Pixel, other: Pixel) {
  spec x = Int(pixel) % 65_536
  spec y = Int(pixel) / 65_536
  spec cell = y / 4 * columns + x / 2

  require x < 2 * columns, 0 <= cell < before.size
  require after == before.with_item_at(cell, before[cell] | pixel_bits[y % 4][x % 2])

  claim is_lit_in(after, columns, other) == (is_lit_in(before, columns, other) or other == pixel)

  (other_x, other_y) = (Int(other) % 65_536, Int(other) / 65_536)
  if other_x < 2 * columns and other_y / 4 * columns + other_x / 2 == cell {
    bits_are_apart(before[cell], x % 2, y % 4, other_x % 2, other_y % 4)
  }
}

proof fn bits_are_apart(cell: u8, x: Int, y: Int, other_x: Int, other_y: Int) {
  require 0 <= x < 2, 0 <= y < 4, 0 <= other_x < 2, 0 <= other_y < 4

  spec other = pixel_bits[other_y][other_x]
  claim ((cell | pixel_bits[y][x]) & other != 0)
    == (cell & other != 0 or x == other_x and y == other_y)
}
