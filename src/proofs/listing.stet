// Why the vectors write each spot's line.
part of listing

// Whether the room has just this text, up to `end`.
spec fn holds(room: [u8], end: Int, text: [u8]) -> Bool {
  0 <= end <= room.size and room[..end] == text
}

spec fn position(spot: Spot) -> List<u8> { signed_decimal(spot.x) + "," + signed_decimal(spot.y) }

spec fn lines_for(spots: [Spot]) -> List<u8> { spots.flat_map(spot => position(spot) + "\n") }

proof fn believed_is_printed(spots: [Spot]) { claim printed(believed(spots)) == lines_for(spots) }

proof fn run_is_printed(spots: [Spot], marks: [Mark], from: Int, to: Int) {
  require 0 <= from <= to <= spots.size, stretches.marks_fit(marks, from)
  claim printed(answers_in(spots[..to], marks))
    == printed(answers_in(spots[..from], marks)) + lines_for(spots[from..to])

  believed_is_printed(spots[from..to])
}

// A lift adds a newline, a flag goes in before the last one, and a lost spot isn't printed.
proof fn mark_is_printed(spots: [Spot], marks: [Mark], number: Int) {
  require stretches.marks_fit(marks, spots.size), 0 <= number < marks.size

  spec mark = marks[number]
  spec before = printed(answers_in(spots[..mark.end()], marks[..number]))
  claim mark.verdict is none or before.size >= 1
  claim printed(answers_in(spots[..mark.end()], marks[..number + 1])) == match mark.verdict {
    none => before + "\n"
    some(:plausible) => before
    some(:stray) => before[..before.size - 1] + " stray\n"
    some(:jump) => before[..before.size - 1] + " jump\n"
    some(:mended) => before[..before.size - 1] + " mended\n"
    some(:lost) => printed(answers_in(spots[..mark.at], marks[..number])) + "?,? lost\n"
  }

  prove marks[..number + 1] == marks[..number] + [mark]
  stretches.one_more_mark(spots, marks[..number], mark)
  if mark.verdict is not none {
    run_is_printed(spots, marks[..number], mark.at, mark.end())
    front = printed(answers_in(spots[..mark.at], marks[..number])) + position(spots[mark.at])
    prove spots[mark.at..mark.end()] == [spots[mark.at]]
    prove before[..before.size - 1] == front
  }
}

// A number without its last few digits.
spec fn shortened(number: Int, dropped: Int) -> Int {
  match dropped {
    0 => number
    1 => number / 10
    2 => number / 100
    3 => number / 1000
    4 => number / 10_000
    else => 0
  }
}

proof fn decimal_digits(number: u16) {
  spec text = signed_decimal(number)
  claim text.size == 1 + extra_digits(number) + Int(number >= 10_000)
  claim every at, byte in text { byte == '0' + shortened(number, text.size - 1 - at) % 10 }

  if number >= 10 { decimal_digits(number / 10) }
}

// One of four digits, counted from the left.
spec fn digit_at(number: Int, place: Int) -> Int { shortened(number, 3 - place) % 10 }

spec fn has_digits(number: u16, upper: u16, lower: u16) -> Bool {
  number >= 10_000
    or upper % 256 == digit_at(number, 0)
      and upper / 256 == digit_at(number, 1)
      and lower % 256 == digit_at(number, 2)
      and lower / 256 == digit_at(number, 3)
}

// Whether this is the digit that a source stands for, in a vector that starts with this lane's.
spec fn is_digit_for(digit: Int, numbers: [u16], first_lane: Int, source: Int) -> Bool {
  numbers.get(first_lane + source % 32 / 2) is some(number)
    and (number >= 10_000 or digit == digit_at(number, source / 32 * 2 + source % 2))
}

// Whether this is the byte that the layout asks for, at some place in a quarter of a batch's lines.
spec fn is_laid_out(byte: u8, numbers: [u16; 32], layout: Layout, quarter: Int, at: Int) -> Bool {
  require 0 <= at < 64

  (source, kept, added) = (layout.sources[at], layout.kept_bits[at], layout.added_bits[at])
  if kept == 0 { return byte == added }
  kept != 0xff
    or added != '0'
    or source >= 64
    or source % 32 >= 16
    or is_digit_for(byte - '0', numbers, 8 * quarter, source)
}

spec fn has_quarter(
  room: [u8],
  numbers: [u16; 32],
  layout: Layout,
  quarter: Int,
  start: Int,
) -> Bool {
  0 <= start <= room.size - 64 and every at in 0..4 * layout.line_size {
    is_laid_out(room[start + at], numbers, layout, quarter, at)
  }
}

spec fn has_quarters(room: [u8], numbers: [u16; 32], layout: Layout, count: Int) -> Bool {
  every quarter in 0..count {
    has_quarter(room, numbers, layout, quarter, 4 * quarter * layout.line_size)
  }
}

proof fn quarter_is_written(
  before: [u8],
  room: [u8],
  numbers: [u16; 32],
  layout: Layout,
  half: Int,
  quarter: Int,
  digits: [u8; 64],
  lines: [u8; 64],
  start: Int,
) {
  require 0 <= half < 2, 0 <= quarter < 2, start == (8 * half + 4 * quarter) * layout.line_size
  require before.size == room.size,
    0 <= start <= room.size - 64,
    has_quarters(before, numbers, layout, 2 * half + quarter)
  require every source in 0..64 { is_digit_for(digits[source], numbers, 16 * half, source) }
  require every k in 0..64 {
    lines[k] == digits[Int((layout.sources[k] +% u8(16 * quarter)) & 63)]
  }

  require every k in 0..64 {
    room[start + k] == (lines[k] & layout.kept_bits[k]) | layout.added_bits[k]
  }

  require every at in 0..start { room[at] == before[at] }
  claim has_quarters(room, numbers, layout, 2 * half + quarter + 1)

  prove every at in 0..64 {
    is_laid_out(room[start + at], numbers, layout, 2 * half + quarter, at)
  }
}

spec data Shape { x_digits: Int, y_digits: Int }
  where 1 <= x_digits <= most_digits, 1 <= y_digits <= most_digits

spec fn Shape.digits(self, lane: Int) -> Int {
  if lane % 2 == 0 { @x_digits } else { @y_digits }
}

// Where a lane's number starts, among its quarter's lines.
spec fn Shape.start(self, lane: Int) -> Int {
  lane / 2 * (@x_digits + @y_digits + 2) + if lane % 2 == 0 { 0 } else { @x_digits + 1 }
}

spec fn ending_of(lane: Int) -> u8 {
  if lane % 2 == 0 { ',' } else { '\n' }
}

spec fn Layout.has_range(self, lane: Int, digits: Int) -> Bool {
  require 0 <= lane < 32, 1 <= digits <= most_digits

  @lowest[lane] == (if digits == 1 { 0 } else { powers_of_ten[digits - 1] })
    and @lowest[lane] + @counts[lane] == powers_of_ten[digits]
}

spec fn Layout.has_digit(self, at: Int, lane: Int, place: Int) -> Bool {
  0 <= at < 64
    and @sources[at] == 32 * (place / 2) + 2 * lane + place % 2
    and @kept_bits[at] == 0xff
    and @added_bits[at] == '0'
}

spec fn Layout.has_number(self, lane: Int, start: Int, digits: Int) -> Bool {
  end = start + digits
  0 <= start <= end < 4 * @line_size
    and @kept_bits[end] == 0
    and @added_bits[end] == ending_of(lane)
    and every at in start..end { @has_digit(at, lane, most_digits - (end - at)) }
}

spec fn Layout.is_for(self, shape: Shape) -> Bool {
  @line_size == shape.x_digits + shape.y_digits + 2
    and (every lane in 0..32 { @has_range(lane, shape.digits(lane)) })
    and every lane in 0..8 { @has_number(lane, shape.start(lane), shape.digits(lane)) }
}

proof fn layouts_are_right(shape: Shape) {
  claim layouts[most_digits * (shape.x_digits - 1) + shape.y_digits - 1].is_for(shape)

  cases shape.x_digits, shape.y_digits
}

proof fn number_is_printed(
  shape: Shape,
  layout: Layout,
  numbers: [u16; 32],
  room: [u8],
  quarter: Int,
  base: Int,
  lane: Int,
) {
  spec k = 8 * quarter + lane
  spec start = base + shape.start(lane)
  spec end = start + shape.digits(lane)

  require 0 <= quarter < 4,
    0 <= lane < 8,
    layout.is_for(shape),
    has_quarter(room, numbers, layout, quarter, base)
  require numbers[k] -% layout.lowest[k] < layout.counts[k]

  claim room[start..end] == signed_decimal(numbers[k]) and room[end] == ending_of(lane)

  decimal_digits(numbers[k])
}

proof fn line_is_printed(shape: Shape, layout: Layout, numbers: [u16; 32], room: [u8], line: Int) {
  spec start = line * layout.line_size

  require layout.is_for(shape), has_quarters(room, numbers, layout, 4), 0 <= line < batch_spots
  require every k in 2 * line..2 * line + 2 { numbers[k] -% layout.lowest[k] < layout.counts[k] }

  claim room[start..start + layout.line_size]
    == position(Spot { x: numbers[2 * line], y: numbers[2 * line + 1] }) + "\n"

  (quarter, lane) = (line / 4, line % 4 * 2)
  base = 4 * quarter * layout.line_size
  (comma, newline) = (start + shape.x_digits, start + layout.line_size - 1)
  prove base + shape.start(lane) == start and base + shape.start(lane + 1) == comma + 1

  number_is_printed(shape, layout, numbers, room, quarter, base, lane)
  number_is_printed(shape, layout, numbers, room, quarter, base, lane + 1)
}

// A batch's lines are right, as far as its numbers have the layout's lengths.
proof fn batch_is_printed(
  shape: Shape,
  layout: Layout,
  spots: [Spot],
  numbers: [u16; 32],
  room: [u8],
  count: Int,
) {
  require layout.is_for(shape),
    has_quarters(room, numbers, layout, 4),
    0 <= count <= spots.size == batch_spots
  require every k, spot in spots { numbers[2 * k] == spot.x and numbers[2 * k + 1] == spot.y }
  require every k in 0..2 * count { numbers[k] -% layout.lowest[k] < layout.counts[k] }
  decreases count
  claim holds(room, count * layout.line_size, lines_for(spots[..count]))

  if count > 0 {
    start = (count - 1) * layout.line_size
    batch_is_printed(shape, layout, spots, numbers, room, count - 1)
    line_is_printed(shape, layout, numbers, room, count - 1)
    prove room[..start + layout.line_size] == room[..start] + room[start..start + layout.line_size]
  }
}
