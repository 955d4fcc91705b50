// Decodes many lines of glimpses at once.
//
// A *usual* line is a glimpse of a 2x5 window, just as the pen writes it. Those are checked and
// located 16 at a time, in vectors. Any other line, even one with a space after it, is read alone.
part proofs/scanner

import masks
import cpu/simd
import cpu/simd512
import ./glimpses { Problem }
import ./meaning { Line, as_lines, is_line_start, line_of, lines_in }
import ./paper { Paper }
import ./torus { Spot }

const model_line = "00/00/00/00/00\n"
const line_size = 15
const batch_lines = 16
const batch_size = batch_lines * line_size

// A vector of 64 bytes holds four whole lines, so the loads go a little past a batch.
const four_lines = 4 * line_size
const batch_reach = batch_size + 64 - four_lines

// The least that each byte of a vector may be. The last four may be anything.
const lowest_bytes = vector_of(at => if at < four_lines { model_line[at % line_size] } else { 0 })

fn vector_of(byte_at: fn(Int) -> u8) -> [u8; 64] {
  var bytes = [u8(0); 64]
  for at in 0..64 { bytes[at] = byte_at(at) }
  bytes
}

// Where the pen was. Each lift is the number of spots that came before it.
pub data Track { spots: List<Spot> = [], lifts: List<Size> = [] }

fn Track.line_count(self) -> Size { @spots.size + @lifts.size }

pub spec fn Track.is_in_order(self) -> Bool { are_in_order(@lifts, 0, @spots.size) }

// The lines that it stands for.
pub spec fn Track.lines(self) -> List<Line> { lines_from(@spots, 0, @lifts) }

// Whether this is an earlier track with these lines added.
pub spec fn Track.extends(self, earlier: Track, added: [Line]) -> Bool {
  @is_in_order()
    and earlier.spots.is_prefix_of(@spots)
    and (every at in earlier.lifts.size..@lifts.size { @lifts[at] >= earlier.spots.size })
    and @spots.size + @lifts.size == earlier.spots.size + earlier.lifts.size + added.size
    and @lines() == earlier.lines() + added
    and not added.has(:bad)
}

fn Track.lift(edit self) {
  proved require @is_in_order()
  claim @extends(old self, [Line.blank])

  proof one_more_lift(@spots, 0, @lifts, @spots.size)
  @lifts.push(@spots.size)
}

// The first line of a text is number 1.
pub data BadLine { number: Size, problem: Problem }

pub spec fn BadLine.is_first_in(self, lines: [Line]) -> Bool {
  lines.get(@number - 1) == Line.bad and not lines[..@number - 1].has(:bad)
}

// Counts from some earlier lines instead.
pub fn BadLine.after(self, line_count: Size) -> BadLine {
  BadLine { ..self, number: line_count + @number }
}

pub type Scanner { pub readonly paper: read Paper, vectors: Vectors? }
  claim if @vectors is some(vectors) { identical(vectors.paper, @paper) }

// The paper's tables, in the form that vectors look things up in.
type Vectors {
  kinds: u8,
  leeway: [u8; 64],    // How far each byte may be above its `lowest_bytes`.
  places: List<u32>,   // A column's place in the column sequence, by its code.
  columns: List<u32>,  // By a shift: its x in the low half, and that column's offset in the high.
  paper: ProofOnly<Paper>,
} where 1 <= places.size <= 65_535, columns.size == places.size
  claim @paper.design.columns == 2 and @paper.design.rows == 5 and @kinds == @paper.design.kinds
  claim @places.size == @paper.torus.height
  claim every at in 0..64 { @leeway[at] == leeway_at(at, @kinds) }
  claim every code, place in @places { place == @paper.place_of_column(code) }
  claim every shift, column in @columns {
    column & 0xffff == @paper.x_of_shifts(shift) and column >> 16 == @paper.offset(column & 0xffff)
  }

pub fn Scanner.new(paper: Paper) -> Scanner {
  is_2x5 = paper.design.columns == 2 and paper.design.rows == 5
  Scanner { paper, vectors: if is_2x5 { Vectors(paper) } else { none } }
}

fn Vectors.new(paper: Paper) -> Vectors {
  proved require paper.design.columns == 2 and paper.design.rows == 5
  claim identical(result.paper, paper)

  kinds = u8(paper.design.kinds)
  Vectors {
    kinds,
    leeway: vector_of(at => match lowest_bytes[at] {
      '0' => kinds - 1
      0 => 255
      else => 0
    }),
    places: List.filled_by(paper.torus.height, code => u32(paper.place_of_column(code))),
    columns: List.filled_by(paper.torus.height, shift => {
      x = paper.x_of_shifts(shift)
      u32(x | (paper.offset(x) << 16))
    }),
    paper: proof_only(paper),
  }
}

pub spec fn Scanner.lines_in(self, text: [u8]) -> List<Line> { lines_in(@paper, text) }

// Adds the text's lines to the track, and returns how many there were.
pub fn Scanner.scan(self, text: [u8], edit track: Track) -> Size {
  proved require track.is_in_order()
  spec lines = @lines_in(text)
  claim if succeeds { track.extends(old track, lines) and result == lines.size }
  claim if fails bad { bad.is_first_in(lines) }

  before = track.line_count()
  var window = List.filled(@paper.window_size(), u8(0)), at: Size = 0
  while at < text.size {
    invariant at > text.size or is_line_start(text, at)
    invariant track.extends(old track, @lines_in(text[..min(at, text.size)]))

    if @vectors is some(vectors) and looks_usual(text[at..]) {
      spec start = at
      at += vectors.scan(text[at..], edit track)
      proof rest_carries_on(@paper, text, start, text[start..], at - start)
      prove track.extends(old track, @lines_in(text[..at]))
      if text.size - at < batch_reach {
        at += vectors.scan(padded(text[at..]), edit track)
        prove track.extends(old track, @lines_in(text[..at]))
      }

      if at == text.size { break }
    }

    proof meaning.next_line(@paper, text, at)
    line_number = track.line_count() - before + 1
    is_glimpse = @read_line(text, edit at, line_number, edit window)
    proof if is_glimpse {
      more_spots(track.spots, 0, track.lifts, [@paper.locate(window)])
    }

    if is_glimpse { track.spots.push(@paper.locate(window)) } else { track.lift() }
  }

  track.line_count() - before
}

// Returns or fails as `scan` does, but locates nothing.
pub fn Scanner.check(self, text: [u8]) -> Size {
  spec lines = @lines_in(text)
  claim if succeeds { not lines.has(:bad) and result == lines.size }
  claim if fails bad { bad.is_first_in(lines) }

  var window = List.filled(@paper.window_size(), u8(0)), at: Size = 0, line_count: Size = 0
  while at < text.size {
    spec done = @lines_in(text[..min(at, text.size)])

    invariant at > text.size or is_line_start(text, at)
    invariant line_count == done.size and not done.has(:bad)

    if @vectors is some(vectors) and looks_usual(text[at..]) {
      spec start = at
      at += vectors.skip(text[at..], edit line_count)
      proof rest_carries_on(@paper, text, start, text[start..], at - start)
      if text.size - at < batch_reach {
        spec middle = at
        at += vectors.skip(padded(text[at..]), edit line_count)
        proof rest_carries_on(@paper, text, middle, padded(text[middle..]), at - middle)
      }

      if at == text.size { break }
    }

    proof meaning.next_line(@paper, text, at)
    line_count += 1
    _ = @read_line(text, edit at, line_count, edit window)
  }

  line_count
}

// Moves past one line. Returns false if it's blank, and otherwise fills the window.
fn Scanner.read_line(self, text: [u8], edit at: Size, number: Size, edit window: [u8]) -> Bool {
  proved require window.size == @paper.window_size(), at <= text.size
  spec end = old at + text[old at..].find_or_end('\n')
  spec meant = line_of(@paper, text[old at..end])
  claim at == end + 1
  claim if fails bad { meant == :bad and bad.number == number }
  claim if succeeds {
    if result {
      @paper.design.allows(window) and meant == :glimpse(@paper.locate(window))
    } else {
      meant == :blank
    }
  }

  line = text[at..at + text[at..].find_or_end('\n')]
  at += line.size + 1
  prove every dots: List<u8> {
    if glimpses.spells(line.trim(), @paper.design, dots) {
      line_of(@paper, line) == :glimpse(@paper.locate(dots))
    }
  } by {
    meaning.glimpse_means_its_spot(@paper, line, dots, @paper.locate(dots))
  }

  glimpses.read_line(line, @paper.design, edit window) catch problem {
    fail BadLine { number, problem }
  }
}

// This saves trying a batch at each line of a recording that has no usual ones, as with CR LF.
fn looks_usual(text: [u8]) -> Bool { text.get(line_size - 1) == '\n' }

// Lets the vectors read the end of a text too. They stop at the zeros.
fn padded(end: [u8]) -> [u8; 2 * batch_reach] {
  require end.size < batch_reach
  claim every at, byte in result { byte == (end.get(at) else 0) }

  var bytes = [u8(0); 2 * batch_reach]
  bytes[..end.size].copy_from(end)
  bytes
}

// Reads blank lines and usual ones, and returns how many bytes they took. It stops at any other
// line, or where there's too little text left for a batch.
simd fn Vectors.scan(self, text: [u8], edit track: Track) -> Size {
  proved require track.is_in_order()
  claim is_line_start(text, result) and track.extends(old track, lines_in(@paper, text[..result]))

  simd512.enable()
  simd.enable_gathers()

  var at: Size = 0
  while at + batch_reach <= text.size {
    invariant is_line_start(text, at) and track.extends(old track, lines_in(@paper, text[..at]))

    spec earlier = track
    batch = load_batch(text[at..at + batch_reach])
    first = track.spots.size
    track.spots.extend([Spot { x: 0, y: 0 }; batch_lines])
    @locate(@column_codes(batch), edit track.spots[first..first + batch_lines])
    prove every line in 0..batch_lines {
      if @is_usual(batch, line) and @spot_in(batch, line) is some(spot) {
        track.spots[first + line] == spot
      }
    }

    if @is_all_usual(batch) {
      proof {
        batch_carries_on(self, text, at, batch, batch_lines)
        prove track.spots == earlier.spots + @spots_in(batch, batch_lines)
        spots_extend(
          old track,
          lines_in(@paper, text[..at]),
          earlier,
          @spots_in(batch, batch_lines),
          track,
        )
      }

      at += batch_size
      continue
    }

    count = @count_usual(batch)
    track.spots.truncate(first + count)
    proof {
      batch_carries_on(self, text, at, batch, count)
      prove track.spots == earlier.spots + @spots_in(batch, count)
      spots_extend(old track, lines_in(@paper, text[..at]), earlier, @spots_in(batch, count), track)
    }

    at += count * line_size
    if text[at] != '\n' { break }
    proof blank_carries_on(@paper, text, at)
    track.lift()
    at += 1
  }

  at
}

// Passes over the lines that `scan` would read, and counts them.
simd fn Vectors.skip(self, text: [u8], edit line_count: Size) -> Size {
  claim is_line_start(text, result)
  claim line_count == old line_count + lines_in(@paper, text[..result]).size
  claim not lines_in(@paper, text[..result]).has(:bad)

  simd512.enable()

  var at: Size = 0, blanks: Size = 0
  while at + batch_reach <= text.size {
    invariant at - blanks == (lines_in(@paper, text[..at]).size - blanks) * line_size

    batch = load_batch(text[at..at + batch_reach])
    if @is_all_usual(batch) {
      proof batch_carries_on(self, text, at, batch, batch_lines)
      at += batch_size
      continue
    }

    count = @count_usual(batch)
    proof batch_carries_on(self, text, at, batch, count)
    at += count * line_size
    if text[at] != '\n' { break }
    proof blank_carries_on(@paper, text, at)
    blanks += 1
    at += 1
  }

  line_count += blanks + (at - blanks) / line_size
  at
}

// Four vectors of four lines. In a usual line, each dot is its kind, and the other bytes are 0.
type Batch = [u8; 256]

inline fn load_batch(text: [u8]) -> Batch {
  require text.size == batch_reach
  claim is_loaded(result, text)

  var batch = [u8(0); 256]
  for quarter in 0..4 {
    for k in 0..64 {
      batch[64 * quarter + k] = text[four_lines * quarter + k] -% lowest_bytes[k]
    }
  }

  batch
}

inline fn line_start(line: Int) -> Int { line / 4 * 64 + line % 4 * line_size }

inline fn Vectors.is_all_usual(self, batch: Batch) -> Bool {
  claim if result {
    every line in 0..batch_lines { @is_usual(batch, line) }
  }

  var highest = [u8(0); 64]
  for quarter in 0..4 {
    invariant every done in 0..quarter {
      every k in 0..64 { batch[64 * done + k] <= highest[k] }
    }

    for k in 0..64 { highest[k] = max(highest[k], batch[64 * quarter + k]) }
  }

  prove if every k in 0..64 { highest[k] <= @leeway[k] } {
    every line in 0..batch_lines { @is_usual(batch, line) }
  }

  masks.bitmask_x64(k => highest[k] > @leeway[k]) == 0
}

// Returns how many lines come before the first unusual one, in a way that takes no branch.
inline fn Vectors.count_usual(self, batch: Batch) -> Size {
  claim result <= batch_lines and every line in 0..result { @is_usual(batch, line) }

  var usual_bytes: Size = 0
  for quarter in reverse 0..4 {
    invariant @has_usual_bytes(batch, quarter, quarter * four_lines + usual_bytes)

    unusual = masks.bitmask_x64(k => batch[64 * quarter + k] > @leeway[k])
    usual_bytes = min(unusual.trailing_zeros(), four_lines) + Int(unusual == 0) * usual_bytes
  }

  usual_bytes / line_size
}

// Returns the code of each line's left column, and then of its right. Those of an unusual line mean
// nothing, and may wrap.
inline fn Vectors.column_codes(self, batch: Batch) -> [i32; 32] {
  claim every line in 0..batch_lines {
    if @is_usual(batch, line) {
      result[2 * line] == @code_at(batch, line_start(line))
        and result[2 * line + 1] == @code_at(batch, line_start(line) + 1)
    }
  }

  kinds = u16(@kinds)
  (upper_weight, lower_weight) = (i16.wrap(kinds *% kinds *% kinds), i16(kinds))
  var codes = [i32(0); 32]
  for half in 0..2 {
    // Each column has four bytes for its top four dots, and four for its bottom dot and zeros.
    var tops = [u8(0); 64], bottoms = [u8(0); 64]
    for k in 0..64 {
      tops[k] = batch[line_start(8 * half + k / 8) + k % 4 * 3 + k / 4 % 2]
    }

    for k in 0..64 {
      bottoms[k] =
        batch[line_start(8 * half + k / 8) + (if k % 4 == 0 { 12 + k / 4 % 2 } else { 14 })]
    }

    // The product's high byte is the first dot times `kinds`, plus the second.
    var pairs = [i16(0); 32]
    for k in 0..32 {
      pairs[k] = i16((tops[..].load_le16(2 * k) *% ((kinds << 8) | 1)) >> 8)
    }

    for k in 0..16 {
      codes[16 * half + k] = i32(pairs[2 * k]) * upper_weight + i32(pairs[2 * k + 1]) * lower_weight
    }

    for k in 0..16 {
      codes[16 * half + k] +%= i32.wrap(bottoms[..].load_le32(4 * k))
    }
  }

  codes
}

// Does what `Paper.locate` does, for 16 windows. Each `min` only changes an unusual line's number,
// whose spot is thrown away.
inline fn Vectors.locate(self, codes: [i32; 32], edit spots: [Spot]) {
  require spots.size == batch_lines
  claim every line in 0..batch_lines {
    if @spot_for(codes[2 * line], codes[2 * line + 1]) is some(spot) { spots[line] == spot }
  }

  (places, columns) = (@places[..], @columns[..])
  (height, last) = (u32(places.size), u32(u16(places.size - 1)))
  var left = [u32(0); 16], right = [u32(0); 16], shift = [u32(0); 16], found = [u32(0); 16]
  for k in 0..16 { left[k] = u32.wrap(codes[2 * k]) }
  for k in 0..16 { right[k] = u32.wrap(codes[2 * k + 1]) }
  for k in 0..16 { left[k] = places[Int(min(left[k], last))] }
  for k in 0..16 { right[k] = places[Int(min(right[k], last))] }
  for k in 0..16 { shift[k] = min(forward(left[k], right[k], height), last) }
  for k in 0..16 { found[k] = columns[Int(shift[k])] }

  // The column's offset gives way to y.
  for k in 0..16 {
    found[k] = (found[k] & 0xffff) | (forward(found[k] >> 16, left[k], height) <<% 16)
  }

  for k in 0..16 {
    spots[k] = Spot { x: u16.wrap(found[k]), y: u16(found[k] >> 16) }
  }
}

// `torus.forward` without a branch. A difference that's below zero wraps to a huge one.
inline fn forward(from: u32, to: u32, size: u32) -> u32 { min(to -% from, to -% from +% size) }
