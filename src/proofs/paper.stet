// The arithmetic behind the proof that a window is located where it came from.
part of paper

// A difference of two places in a loop, counted forward.
spec fn wrapped(difference: Int, size: Int) -> Int {
  if difference >= 0 { difference } else { difference + size }
}

// Whether the dot to the right of this one is a whole shift further along the column sequence.
spec fn Paper.is_shifted(self, x: Int, y: Int) -> Bool {
  x >= 0
    and wrapped(@place_under(x + 1, y) - @place_under(x, y), @torus.height)
      == @shifts.digits[x % @torus.width]
}

proof fn undo_step(from: Int, step: Int, size: Int) {
  require 0 <= from < size, 0 <= step < size
  claim wrapped((from + step) % size - from, size) == step
}

// Going down a window's column goes along the column sequence.
proof fn dot_in_column(paper: Paper, spot: Spot, window: [u8], column: Int, row: Int) {
  require paper.shows(spot, window),
    0 <= column < paper.design.columns,
    0 <= row < paper.design.rows
  claim window[row * paper.design.columns + column]
    == paper.column.digits[(paper.place_under(spot.x + column, spot.y) + row) % paper.torus.height]
}

// Neighboring columns differ by the same shift in every row.
proof fn shift_between_columns(paper: Paper, x: Int, y: Int) {
  require x >= 0, y >= 0
  claim paper.is_shifted(x, y)

  Torus { width, height } = paper.torus
  offset = paper.offsets[x % width]
  shift = paper.shifts.digits[x % width]
  undo_step((y + offset) % height, shift, height)
}

// Whether a window's dot is the one that's `row` places after this one in the column sequence.
spec fn Paper.has_dot(self, window: [u8], column: Int, row: Int, place: Int) -> Bool {
  place + row >= 0
    and window.get(row * @design.columns + column) is some(dot)
    and dot == @column.digits[(place + row) % @torus.height]
}

// Whether a window's column is the word at this place in the column sequence.
spec fn Paper.has_column(self, window: [u8], column: Int, place: Int) -> Bool {
  every row in 0..@design.rows { @has_dot(window, column, row, place) }
}

// A spot shows a window if it has each of its columns.
proof fn shown_by_columns(paper: Paper, spot: Spot, window: [u8]) {
  require paper.torus.has(spot), paper.design.allows(window)
  require every column in 0..paper.design.columns {
    paper.has_column(window, column, paper.place_under(spot.x + column, spot.y))
  }

  claim paper.shows(spot, window)

  columns = paper.design.columns
  prove every at in 0..window.size {
    window[at]
      == paper.column.digits[paper.place_under(spot.x + at % columns, spot.y + at / columns)]
  } by {
    prove paper.has_dot(
      window,
      at % columns,
      at / columns,
      paper.place_under(spot.x + at % columns, spot.y),
    )
  }
}

pub proof fn code_is_in_range(paper: Paper, window: [u8], column: Int) {
  require paper.design.allows(window)
  claim 0 <= paper.design.column_code(window, column, paper.design.rows) < paper.torus.height

  prove every rows in 0..=paper.design.rows {
    0 <= paper.design.column_code(window, column, rows) < Int(paper.design.kinds).power(rows)
  }
}
