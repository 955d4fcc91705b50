// The dot paper: a de Bruijn torus, which has every possible window of dots exactly once.
//
// Every column is a copy of one de Bruijn sequence, rotated upward by that column's offset. The
// shift from each offset to the next follows a second de Bruijn sequence. So each column of a
// window gives a place in the first sequence, the differences between those places spell a word of
// the second, and where that word starts is x. Taking column x's offset from the first place gives
// y.
//
// A window is a list of its dots, a row at a time from the top left, which is the spot that it's
// at.
part proofs/paper

import ./sequence { Sequence, word_code }
import ./torus { Side, Spot, Torus, forward }

// These choose the pattern. Changing one would make all printed paper unreadable.
const column_seed = 1
const shift_seed = 2

// A glimpse has one decimal digit for each dot.
pub type Kinds = Int where 2 <= it <= 10

pub data Design { kinds: Kinds, columns: Side, rows: Side }

// Whether these dots are the right number, and the right kinds, to be a window.
pub spec fn Design.allows(self, window: [u8]) -> Bool {
  window.size == @columns * @rows and every dot in window { dot < @kinds }
}

// The number that the top dots of a window's column spell.
pub spec fn Design.column_code(self, window: [u8], column: Int, rows: Int) -> Int {
  if rows <= 0 { return 0 }
  @column_code(window, column, rows - 1) * @kinds
    + (window.get((rows - 1) * @columns + column) else 0)
}

// A square of nearly ten million dots.
pub const standard = Design { kinds: 5, columns: 2, rows: 5 }

pub table DesignError | message: LogLine {
  one_column          | "a window needs at least 2 columns"
  edges_differ        | "a window of 2 columns needs an odd number of kinds, or the edges won't join"
  too_large           | "the paper would be more than 65,536 dots on a side"
}

pub type Paper {
  pub readonly design: Design,
  pub readonly torus: Torus,
  column: Sequence,
  shifts: Sequence,
  offsets: List<u16>,
}
  claim @column.base == @design.kinds and @column.order == @design.rows
  claim @shifts.base == @torus.height and @shifts.order == @design.columns - 1
  claim @column.digits.size == @torus.height and @shifts.digits.size == @torus.width
  claim @offsets.size == @torus.width and every offset in @offsets { offset < @torus.height }

  // Each column is shifted from the one before, and so is the first from the last.
  claim every x in 0..@torus.width {
    @offsets[(x + 1) % @torus.width] == (@offsets[x] + @shifts.digits[x]) % @torus.height
  }

pub fn Paper.new(design: Design) -> Paper {
  claim if succeeds { result.design == design }

  if design.columns == 1 { fail DesignError.one_column }

  // The edges only join if all the shifts add up to a multiple of the height. With two columns they
  // add up to height * (height - 1) / 2, and with more, to a multiple of that by the height.
  if design.columns == 2 and design.kinds % 2 == 0 { fail DesignError.edges_differ }
  height = sequence.word_count(design.kinds, design.rows) else fail DesignError.too_large
  width = sequence.word_count(height, design.columns - 1) else fail DesignError.too_large

  column = Sequence(design.kinds, design.rows, column_seed)
  shifts = Sequence(height, design.columns - 1, shift_seed)
  var offsets = List<u16>(), offset = 0
  for x, shift in shifts.digits {
    invariant if x == 0 {
      offset == 0
    } else {
      offsets[0] == 0 and offset == (offsets[x - 1] + shifts.digits[x - 1]) % height
    }

    invariant every i in 1..x {
      offsets[i] == (offsets[i - 1] + shifts.digits[i - 1]) % height
    }

    offsets.push(u16(offset))
    offset = (offset + shift) % height
  }

  if offset != 0 { panic("the paper's edges don't join") }
  Paper { design, torus: Torus { width, height }, column, shifts, offsets }
}

pub fn Paper.window_size(self) -> Size { @design.columns * @design.rows }

pub fn Paper.table_bytes(self) -> Int {
  // The tables grow with the paper's sides, and not with its area.
  claim result == 4 * @torus.height + 6 * @torus.width

  @column.table_bytes() + @shifts.table_bytes() + 2 * @offsets.size
}

// Returns the place in the column sequence of a column's top dot.
pub fn Paper.offset(self, x: Size) -> Int { @offsets[x % @torus.width] }

// Returns the place in the column sequence of the column of dots that has this code.
pub fn Paper.place_of_column(self, code: Int) -> Int {
  proved require 0 <= code < @torus.height
  claim never panics

  @column.place_of(code)
}

// Returns the x of the windows whose shifts have this code.
pub fn Paper.x_of_shifts(self, code: Int) -> Int {
  proved require 0 <= code < @torus.width
  claim never panics

  @shifts.place_of(code)
}

// Returns the kind of a dot. The pattern repeats beyond the right and bottom edges.
pub fn Paper.dot(self, x: Size, y: Size) -> u8 {
  claim result == @column.digits[@place_under(x, y)]

  u8(@column.digits[(y + @offset(x)) % @torus.height])
}

// Whether these are the dots of the window at a spot.
pub spec fn Paper.shows(self, spot: Spot, window: [u8]) -> Bool {
  @torus.has(spot)
    and window.size == @design.columns * @design.rows
    and every at in 0..window.size {
      window[at]
        == @column.digits[
          @place_under(spot.x + at % @design.columns, spot.y + at / @design.columns)
        ]
    }
}

// One dot of the window at a spot.
pub spec fn Paper.dot_in(self, spot: Spot, at: Int) -> Int {
  claim 0 <= result < @design.kinds

  @column.digits[@place_under(spot.x + at % @design.columns, spot.y + at / @design.columns)]
}

// The place in the column sequence that a dot is copied from.
spec fn Paper.place_under(self, x: Int, y: Int) -> Int {
  claim 0 <= result < @torus.height

  if x < 0 or y < 0 { 0 } else { (y + @offsets[x % @torus.width]) % @torus.height }
}

// Fills the window with the dots at a spot.
pub fn Paper.look(self, spot: Spot, edit window: [u8]) {
  require window.size == @window_size()
  claim if @torus.has(spot) { @shows(spot, window) }

  for at in 0..window.size {
    window[at] = @dot(spot.x + at % @design.columns, spot.y + at / @design.columns)
  }
}

// Returns the one spot that has this window.
pub fn Paper.locate(self, window: [u8]) -> Spot {
  require window.size == @window_size()
  proved require @design.allows(window)
  claim never panics
  claim @torus.has(result)

  // A clean window decodes to where it came from, even if it lies across the edges.
  claim every spot: Spot {
    if @shows(spot, window) { result == spot }
  }

  // Every possible window is on the paper, at the spot that's returned.
  claim @shows(result, window)

  // This is the arithmetic that `Scanner` does in vectors.
  claim if @design.columns == 2 {
    (left, right) = (@column_place(window, 0), @column_place(window, 1))
    result.x == @x_of_shifts(forward(left, right, @torus.height))
      and result.y == forward(@offset(result.x), left, @torus.height)
  }

  first = @column_place(window, 0)
  var previous = first, shift_code = 0
  for column in 1..@design.columns {
    invariant 0 <= shift_code < Int(@torus.height).power(column - 1)
    invariant every spot: Spot {
      if @shows(spot, window) {
        previous == @place_under(spot.x + column - 1, spot.y)
          and shift_code == word_code(@shifts.digits, @torus.height, spot.x, column - 1)
      }
    }

    invariant every spot: Spot {
      if @torus.has(spot)
          and first == @place_under(spot.x, spot.y)
          and shift_code == word_code(@shifts.digits, @torus.height, spot.x, column - 1) {
        previous == @place_under(spot.x + column - 1, spot.y) and every done in 0..column {
          @has_column(window, done, @place_under(spot.x + done, spot.y))
        }
      }
    }

    prove every spot: Spot { @is_shifted(spot.x + column - 1, spot.y) } by {
      shift_between_columns(self, spot.x + column - 1, spot.y)
    }

    place = @column_place(window, column)
    shift = forward(previous, place, @torus.height)
    prove every spot: Spot { @shifts.ends_in(spot.x, column - 1, shift_code, shift) } by {
      sequence.split_code(@shifts, spot.x, column - 1, shift_code, shift)
    }

    proof power_grows_with_exponent(@torus.height, column, @design.columns - 1)
    shift_code = shift_code * @torus.height + shift
    previous = place
  }

  x = @shifts.place_of(shift_code)

  // The shifts spell the word that starts at the window's x, and no other x has that word.
  prove every spot: Spot {
    if @shows(spot, window) { x == spot.x }
  }

  prove every spot: Spot {
    if @torus.has(spot) {
      wrapped(@place_under(spot.x, spot.y) - @offsets[spot.x], @torus.height) == spot.y
    }
  }

  found = Spot { x: u16(x), y: u16(forward(@offsets[x], first, @torus.height)) }
  prove first == @place_under(found.x, found.y)
  prove @shows(found, window) by { shown_by_columns(self, found, window) }

  found
}

// No window is on the paper twice.
pub proof fn shown_once(paper: Paper, a: Spot, b: Spot, window: [u8]) {
  require paper.shows(a, window), paper.shows(b, window)
  claim a == b

  prove paper.locate(window) == a
}

// A window with any dots misread is located somewhere on the paper, but never where the pen was.
pub proof fn misread_is_elsewhere(paper: Paper, spot: Spot, clean: [u8], seen: [u8]) {
  require paper.shows(spot, clean), paper.design.allows(seen), seen != clean
  claim paper.torus.has(paper.locate(seen)) and paper.locate(seen) != spot
}

// Returns where one column of the window is in the column sequence.
pub fn Paper.column_place(self, window: [u8], column: Size) -> Int {
  require window.size == @window_size(), column < @design.columns
  proved require @design.allows(window)
  claim never panics
  claim every spot: Spot {
    if @shows(spot, window) { result == @place_under(spot.x + column, spot.y) }
  }

  claim result == @place_of_column(@design.column_code(window, column, @design.rows))
  claim 0 <= result < @torus.height
  claim @has_column(window, column, result)

  var code = 0
  for row in 0..@design.rows {
    invariant code == @design.column_code(window, column, row)
    invariant 0 <= code < Int(@design.kinds).power(row)
    invariant every spot: Spot {
      if @shows(spot, window) {
        code == word_code(@column.digits, @design.kinds, @place_under(spot.x + column, spot.y), row)
      }
    }

    invariant every place in 0..@torus.height {
      if code == word_code(@column.digits, @design.kinds, place, row) {
        every done in 0..row { @has_dot(window, column, done, place) }
      }
    }

    prove every place in 0..@torus.height {
      @column.ends_in(place, row, code, window[row * @design.columns + column])
    } by {
      sequence.split_code(@column, place, row, code, window[row * @design.columns + column])
    }

    prove every spot: Spot {
      if @shows(spot, window) {
        window[row * @design.columns + column]
          == @column.digits[(@place_under(spot.x + column, spot.y) + row) % @torus.height]
      }
    } by {
      dot_in_column(self, spot, window, column, row)
    }

    proof power_grows_with_exponent(@design.kinds, row + 1, @design.rows)
    code = code * @design.kinds + window[row * @design.columns + column]
  }

  @column.place_of(code)
}
