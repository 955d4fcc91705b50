// Why the vectors read a usual line as the plain decoder would.
part of scanner

spec fn leeway_at(at: Int, kinds: Int) -> Int {
  if at >= four_lines { 255 } else if at % 3 == 2 { 0 } else { kinds - 1 }
}

spec fn is_loaded(batch: Batch, text: [u8]) -> Bool {
  text.size == batch_reach and every quarter in 0..4 {
    every k in 0..64 {
      batch[64 * quarter + k] == text[four_lines * quarter + k] -% lowest_bytes[k]
    }
  }
}

spec fn Vectors.is_usual(self, batch: Batch, line: Int) -> Bool {
  0 <= line < batch_lines
    and every k in 0..line_size { batch[line_start(line) + k] <= leeway_at(k, @kinds) }
}

// The code of the column whose top dot is here.
spec fn Vectors.code_at(self, batch: Batch, top: Int) -> Int {
  require 0 <= top < 244

  (((batch[top] * @kinds + batch[top + 3]) * @kinds + batch[top + 6]) * @kinds + batch[top + 9])
      * @kinds
    + batch[top + 12]
}

// The spot that the tables give for a window's two codes.
spec fn Vectors.spot_for(self, left: Int, right: Int) -> Spot? {
  (first, second) = (try @places.get(left), try @places.get(right))
  column = try @columns.get(ahead(first, second, @places.size))
  Spot { x: u16(column & 0xffff), y: try u16.of(ahead(column >> 16, first, @places.size)) }
}

spec fn Vectors.spot_in(self, batch: Batch, line: Int) -> Spot? {
  if not (0 <= line < batch_lines) { return none }
  @spot_for(@code_at(batch, line_start(line)), @code_at(batch, line_start(line) + 1))
}

spec fn ahead(from: Int, to: Int, size: Int) -> Int {
  if to >= from { to - from } else { to - from + size }
}

// Whether the bytes are usual from the start of one vector until this byte of the text.
spec fn Vectors.has_usual_bytes(self, batch: Batch, first: Size, until: Int) -> Bool {
  every quarter in first..4 {
    every k in 0..four_lines {
      if quarter * four_lines + k < until { batch[64 * quarter + k] <= @leeway[k] }
    }
  }
}

proof fn tables_locate(vectors: Vectors, window: [u8]) {
  spec design = vectors.paper.design

  require design.allows(window)

  claim vectors.spot_for(design.column_code(window, 0, 5), design.column_code(window, 1, 5))
    == vectors.paper.locate(window)

  paper.code_is_in_range(vectors.paper, window, 0)
  paper.code_is_in_range(vectors.paper, window, 1)
}

// Whether this is one usual line, with its newline.
spec fn is_usual_text(line: [u8], kinds: Int) -> Bool {
  line.size == line_size and every k in 0..line_size {
    if k % 3 == 2 { line[k] == model_line[k] } else { '0' <= line[k] < '0' + kinds }
  }
}

spec fn window_in(line: [u8]) -> List<u8> {
  require line.size == line_size

  range_list(0, 10).map(at => line[at + at / 2] -% '0')
}

proof fn usual_text_is_a_glimpse(vectors: Vectors, line: [u8]) {
  require is_usual_text(line, vectors.kinds)
  claim vectors.paper.design.allows(window_in(line))
  claim line_of(vectors.paper, line[..line_size - 1])
    == :glimpse(vectors.paper.locate(window_in(line)))

  (text, window) = (line[..line_size - 1], window_in(line))
  prove text[0] >= '0' and text[13] >= '0' and text.trim() == text

  meaning.glimpse_means_its_spot(vectors.paper, text, window, vectors.paper.locate(window))
}

// A line that's usual in a batch is a whole line of the text, and means the spot that it's given.
proof fn usual_line_means_its_spot(vectors: Vectors, text: [u8], batch: Batch, line: Int) {
  require text.size >= batch_reach,
    is_loaded(batch, text[..batch_reach]),
    vectors.is_usual(batch, line)
  claim is_line_start(text, (line + 1) * line_size)
  claim vectors.spot_in(batch, line) is some(spot)
    and lines_in(vectors.paper, text[line * line_size..(line + 1) * line_size])
      == [Line.glimpse(spot)]

  bytes = text[line * line_size..(line + 1) * line_size]
  prove every k in 0..line_size { batch[line_start(line) + k] == bytes[k] -% model_line[k] } by {
    lane = line % 4 * line_size + k
    prove batch[64 * (line / 4) + lane]
      == text[..batch_reach][four_lines * (line / 4) + lane] -% lowest_bytes[lane]
    lanes_repeat_the_model(lane)
  }

  usual_text_is_a_glimpse(vectors, bytes)
  tables_locate(vectors, window_in(bytes))
  prove every column in 0..2 {
    vectors.code_at(batch, line_start(line) + column)
      == vectors.paper.design.column_code(window_in(bytes), column, 5)
  }
}

proof fn lanes_repeat_the_model(lane: Int) {
  require 0 <= lane < four_lines
  claim lowest_bytes[lane] == model_line[lane % line_size]
}

spec fn Vectors.spots_in(self, batch: Batch, count: Size) -> List<Spot> {
  range_list(0, count).map(line => @spot_in(batch, line) else Spot { x: 0, y: 0 })
}

// The usual lines at the start of a batch carry on from the lines before it.
proof fn batch_carries_on(vectors: Vectors, text: [u8], at: Size, batch: Batch, count: Size) {
  require at + batch_reach <= text.size,
    is_line_start(text, at),
    is_loaded(batch, text[at..at + batch_reach])
  require count <= batch_lines, every line in 0..count { vectors.is_usual(batch, line) }
  decreases count
  claim is_line_start(text, at + count * line_size)
  claim every line in 0..count { vectors.spot_in(batch, line) is not none }
  claim lines_in(vectors.paper, text[..at + count * line_size])
    == lines_in(vectors.paper, text[..at]) + as_lines(vectors.spots_in(batch, count))

  if count > 0 {
    (start, end) = (at + (count - 1) * line_size, at + count * line_size)
    batch_carries_on(vectors, text, at, batch, count - 1)
    prove text[at..][..batch_reach] == text[at..at + batch_reach]
    usual_line_means_its_spot(vectors, text[at..], batch, count - 1)
    prove text[at..][(count - 1) * line_size..count * line_size] == text[start..end]
    meaning.lines_carry_on(vectors.paper, text, start, end)
    prove as_lines(vectors.spots_in(batch, count))
      == as_lines(vectors.spots_in(batch, count - 1)) + lines_in(vectors.paper, text[start..end])
  }
}

// The lines of the strokes from the one that starts at this spot, which `lifts` ends.
pub spec fn lines_from(spots: [Spot], start: Int, lifts: [Size]) -> List<Line> {
  decreases lifts.size

  end = if lifts.is_empty() { spots.size } else { lifts[0] }
  if not (0 <= start <= end <= spots.size) { return [] }
  if lifts.is_empty() { return as_lines(spots[start..]) }
  as_lines(spots[start..end]) + [Line.blank] + lines_from(spots, end, lifts[1..])
}

pub spec fn are_in_order(lifts: [Size], start: Int, end: Int) -> Bool {
  0 <= start <= end and every j, lift in lifts {
    start <= lift <= end and every i in 0..j { lifts[i] <= lift }
  }
}

proof fn more_spots(spots: [Spot], start: Int, lifts: [Size], more: [Spot]) {
  require are_in_order(lifts, start, spots.size)
  decreases lifts.size
  claim lines_from(spots + more, start, lifts) == lines_from(spots, start, lifts) + as_lines(more)

  if not lifts.is_empty() { more_spots(spots, lifts[0], lifts[1..], more) }
}

proof fn one_more_lift(spots: [Spot], start: Int, lifts: [Size], lift: Size) {
  require are_in_order(lifts, start, spots.size), lift == spots.size
  decreases lifts.size
  claim lines_from(spots, start, lifts + [lift]) == lines_from(spots, start, lifts) + [Line.blank]

  if not lifts.is_empty() { one_more_lift(spots, lifts[0], lifts[1..], lift) }
}

proof fn spots_extend(first: Track, added: [Line], second: Track, more: [Spot], third: Track) {
  require second.extends(first, added),
    third.spots == second.spots + more,
    third.lifts == second.lifts
  claim third.extends(first, added + as_lines(more))

  more_spots(second.spots, 0, second.lifts, more)
}

proof fn blank_carries_on(paper: Paper, text: [u8], at: Size) {
  require is_line_start(text, at), text.get(at) == '\n'
  claim lines_in(paper, text[..at + 1]) == lines_in(paper, text[..at]) + [Line.blank]

  meaning.next_line(paper, text, at)
}

// Whole lines of the rest of a text are lines of the text, even if the rest is padded with zeros.
proof fn rest_carries_on(paper: Paper, text: [u8], at: Size, rest: [u8], size: Int) {
  require is_line_start(text, at), is_line_start(rest, size)
  require every k, byte in rest { byte == (text.get(at + k) else 0) }
  claim is_line_start(text, at + size)
  claim lines_in(paper, text[..at + size])
    == lines_in(paper, text[..at]) + lines_in(paper, rest[..size])

  meaning.lines_carry_on(paper, text, at, at + size)
}
