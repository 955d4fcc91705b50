// Writes the lines that `locate` prints.
//
// Spots in a row nearly always have the same number of digits. So vectors work out four digits of
// each number, for 16 spots at a time, and one shuffle turns those of four spots into their lines.
part proofs/listing

import masks
import cpu/simd512
import ./jumps { Sighting }
import ./stretches { Mark, Stretch, answers_in, believed }
import ./torus { Spot, Torus, coordinates }

const batch_spots = 16
const most_digits = 4
const powers_of_ten: [u16; 5] = [1, 10, 100, 1000, 10_000]

// A batch needs this much room, since its last vector goes past the end of its lines.
const batch_room = 12 * "1234,1234\n".size + 64

// How to write the spots whose x and y have certain numbers of digits. The first three fields are
// about the numbers, as `coordinates` has them, and the rest are about the bytes of four lines.
data Layout {
  line_size: Int where 4 <= it <= 10,
  lowest: [u16; 32],
  counts: [u16; 32],    // How many numbers have as many digits.
  sources: [u8; 64],    // Which digit to take, out of a vector that starts with these four spots'.
  kept_bits: [u8; 64],  // How much of it to keep, which is none for a comma or a newline.
  added_bits: [u8; 64],
}

const layouts = List.filled_by(most_digits * most_digits, i => Layout(1 + i / 4, 1 + i % 4))

fn Layout.new(x_digits: Int, y_digits: Int) -> Layout {
  var layout = Layout {
    line_size: x_digits + y_digits + 2,
    lowest: [0; 32],
    counts: [0; 32],
    sources: [0; 64],
    kept_bits: [0; 64],
    added_bits: [0; 64],
  }

  var at = 0
  for lane in 0..32 {
    (digits, ending) = if lane % 2 == 0 { (x_digits, u8(',')) } else { (y_digits, u8('\n')) }
    layout.lowest[lane] = if digits == 1 { 0 } else { powers_of_ten[digits - 1] }
    layout.counts[lane] = powers_of_ten[digits] - layout.lowest[lane]
    if lane >= 8 { continue }

    for place in most_digits - digits..most_digits {
      layout.sources[at] = u8(32 * (place / 2) + 2 * lane + place % 2)
      (layout.kept_bits[at], layout.added_bits[at]) = (0xff, '0')
      at += 1
    }

    layout.added_bits[at] = ending
    at += 1
  }

  layout
}

// What `locate` should print.
pub spec fn printed(answers: [Sighting?]) -> List<u8> {
  answers.flat_map(answer => line_for(answer))
}

spec fn line_for(answer: Sighting?) -> [u8] {
  Sighting { spot, verdict } = answer else return "\n"
  place = signed_decimal(spot.x) + "," + signed_decimal(spot.y)
  match verdict {
    :plausible => place + "\n"
    :stray => place + " stray\n"
    :jump => place + " jump\n"
    :mended => place + " mended\n"
    :lost => "?,? lost\n"
  }
}

// Returns the most bytes that a line takes, without a flag.
pub fn longest_line(torus: Torus) -> Size { "{torus.wrap(-1, -1)}\n".size }

// Adds a line for each spot and each lift. `longest` is the paper's `longest_line`.
pub simd fn write(stretch: Stretch, longest: Size, edit out: List<u8>) {
  claim out == old out + printed(stretch.answers())

  simd512.enable()

  Stretch { spots, marks } = stretch
  var end = out.size, next: Size = 0
  out.grow_by(spots.size * longest + marks.size * " mended".size + batch_room, 0)
  edit room = out[..]
  for number in 0..=marks.size {
    invariant next == if number == 0 { 0 } else { marks[number - 1].end() }
    invariant holds(room, end, old out + printed(answers_in(spots[..next], marks[..number])))

    until = if marks.get(number) is some(mark) {
      mark.at + Int(mark.verdict is some(verdict) and verdict != :lost)
    } else {
      spots.size
    }

    while next < until {
      invariant holds(room, end, old out + printed(answers_in(spots[..next], marks[..number])))

      spec from = next
      (next, end) = write_alike(spots, next, until, edit room, end)
      proof run_is_printed(spots, marks[..number], from, next)
    }

    proof if number < marks.size { mark_is_printed(spots, marks, number) }

    mark = marks.get(number) else break
    verdict = mark.verdict else {
      end = put("\n", edit room, end)
      continue
    }

    // A flag goes over the newline of its spot.
    match verdict {
      :plausible => {}
      :stray => end = put(" stray\n", edit room, end - 1)
      :jump => end = put(" jump\n", edit room, end - 1)
      :mended => end = put(" mended\n", edit room, end - 1)
      :lost => (next, end) = (next + 1, put("?,? lost\n", edit room, end))
    }
  }

  out.truncate(end)
}

inline fn put(text: [u8], edit room: [u8], at: Size) -> Size {
  claim holds(room, result, (old room)[..at] + text)

  room[at..at + text.size].copy_from(text)
  at + text.size
}

// Writes at least one spot, and goes on while the next has the same layout. Returns how far it got
// in the spots and in the room.
inline fn write_alike(
  spots: [Spot],
  from: Size,
  until: Size,
  edit room: [u8],
  start: Size,
) -> (Size, Size) {
  proved require from < until, start <= room.size
  claim from <= result.0 <= min(until, spots.size)
  claim holds(room, result.1, (old room)[..start] + lines_for(spots[from..result.0]))

  Spot { x, y } = spots[from]
  if from + batch_spots > spots.size or max(x, y) >= powers_of_ten[most_digits] {
    return (from + 1, put_number(y, '\n', edit room, put_number(x, ',', edit room, start)))
  }

  layout = layouts[most_digits * extra_digits(x) + extra_digits(y)]
  spec shape = Shape { x_digits: 1 + extra_digits(x), y_digits: 1 + extra_digits(y) }
  proof layouts_are_right(shape)
  var next = from, end = start
  loop {
    invariant from <= next < until and next + batch_spots <= spots.size
    invariant holds(room, end, (old room)[..start] + lines_for(spots[from..next]))

    numbers = coordinates(spots[next..next + batch_spots])
    write_batch(numbers, layout, edit room[end..end + batch_room])
    unlike = masks.bitmask_x32(k => numbers[k] -% layout.lowest[k] >= layout.counts[k])
    if unlike != 0 or next + 2 * batch_spots > spots.size or next + batch_spots >= until {
      count = min(unlike.trailing_zeros() / 2, until - next)
      proof batch_is_printed(
        shape,
        layout,
        spots[next..next + batch_spots],
        numbers,
        room[end..end + batch_room],
        count,
      )
      return (next + count, end + count * layout.line_size)
    }

    proof batch_is_printed(
      shape,
      layout,
      spots[next..next + batch_spots],
      numbers,
      room[end..end + batch_room],
      batch_spots,
    )
    (next, end) = (next + batch_spots, end + batch_spots * layout.line_size)
  }
}

inline fn extra_digits(number: u16) -> Int {
  Int(number >= 10) + Int(number >= 100) + Int(number >= 1000)
}

// Writes 16 lines. From the first spot that has another layout, they mean nothing.
inline fn write_batch(numbers: [u16; 32], layout: Layout, edit room: [u8]) {
  require room.size == batch_room
  claim has_quarters(room, numbers, layout, 4)

  var upper = [u16(0); 32], lower = [u16(0); 32]
  for k in 0..32 { upper[k] = numbers[k] / 100 }
  for k in 0..32 { lower[k] = two_digits(numbers[k] -% upper[k] *% 100) }
  for k in 0..32 { upper[k] = two_digits(upper[k]) }
  prove every k in 0..32 { has_digits(numbers[k], upper[k], lower[k]) }
  for half in 0..2 {
    // The first two digits of eight spots' numbers, and then their last two.
    var both = [u16(0); 32], digits = [u8(0); 64]
    for k in 0..32 {
      both[k] = if k < 16 { upper[16 * half + k] } else { lower[16 * half + k - 16] }
    }

    for k in 0..32 { digits[..].store_le16(2 * k, both[k]) }
    prove every k in 0..32 {
      digits[2 * k] == both[k] % 256 and digits[2 * k + 1] == both[k] / 256
    }

    for quarter in 0..2 {
      var lines = [u8(0); 64]
      for k in 0..64 {
        lines[k] = digits[Int((layout.sources[k] +% u8(16 * quarter)) & 63)]
      }

      at = (8 * half + 4 * quarter) * layout.line_size
      spec before = room
      for k in 0..64 {
        room[at + k] = (lines[k] & layout.kept_bits[k]) | layout.added_bits[k]
      }

      proof quarter_is_written(before, room, numbers, layout, half, quarter, digits, lines, at)
    }
  }
}

// The tens in the low byte and the ones in the high, for a number below 100.
inline fn two_digits(number: u16) -> u16 {
  claim if number < 100 { result == number / 10 + 256 * (number % 10) }

  tens = u16((u32(number) * 6554) >> 16)
  (number <<% 8) -% tens *% (10 * 256 - 1)
}

fn put_number(number: u16, ending: u8, edit room: [u8], at: Size) -> Size {
  claim holds(room, result, (old room)[..at] + signed_decimal(number) + [ending])

  end = at + 1 + extra_digits(number) + Int(number >= 10_000)
  proof decimal_digits(number)
  var rest = number
  for place in reverse at..end {
    invariant rest == shortened(number, end - place)

    (room[place], rest) = (u8('0' + rest % 10), rest / 10)
  }

  room[end] = ending
  end + 1
}
