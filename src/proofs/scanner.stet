// Why the vectors read a usual line as the plain decoder would.
part of scanner

spec fn leeway_at(at: Int, kinds: Int) -> Int {
  if at >= four_lines { 255 } else if at % 3 == 2 { 0 } else { kinds - 1 }
}

spec fn is_loaded(batch: Batch, text: [u8]) -> Bool {
  text.size == batch_reach and every quarter in 0..4 {
    every k in 0..64 {
      batch[64 * quarter + k] == text[four_lines * quarter + k] -% lowest_bytes[k]
    }
  }
}

spec fn Vectors.is_usual(self, batch: Batch, line: Int) -> Bool {
  0 <= line < batch_lines
    and every k in 0..line_size { batch[line_start(line) + k] <= leeway_at(k, @kinds) }
}

// The code of the column whose top dot is here.
spec fn Vectors.code_at(self, batch: Batch, top: Int) -> Int {
  require 0 <= top < 244

  (((batch[top] * @kinds + batch[top + 3]) * @kinds + batch[top + 6]) * @kinds + batch[top + 9])
      * @kinds
    + batch[top + 12]
}

// The spot that the tables give for a window's two codes.
spec fn Vectors.spot_for(self, left: Int, right: Int) -> Spot? {
  (first, second) = (try @places.get(left), try @places.get(right))
  column = try @columns.get(ahead(first, second, @places.size))
  Spot { x: u16(column & 0xffff), y: try u16.of(ahead(column >> 16, first, @places.size)) }
}

spec fn Vectors.spot_in(self, batch: Batch, line: Int) -> Spot? {
  if not (0 <= line < batch_lines) { return none }
  @spot_for(@code_at(batch, line_start(line)), @code_at(batch, line_start(line) + 1))
}

spec fn ahead(from: Int, to: Int, size: Int) -> Int {
  if to >= from { to - from } else { to - from + size }
}

// Whether the bytes are usual from the start of one vector until this byte of the text.
spec fn Vectors.has_usual_bytes(self, batch: Batch, first: Size, until: Int) -> Bool {
  every quarter in first..4 {
    every k in 0..four_lines {
      if quarter * four_lines + k < until { batch[64 * quarter + k] <= @leeway[k] }
    }
  }
}

proof fn usual_bytes_make_usual_lines(vectors: Vectors, batch: Batch, count: Size) {
  require count <= batch_size, vectors.has_usual_bytes(batch, 0, count)
  claim every line in 0..count / line_size { vectors.is_usual(batch, line) }

  prove every line in 0..count / line_size {
    every k in 0..line_size { batch[line_start(line) + k] <= leeway_at(k, vectors.kinds) }
  } by {
    lane = line % 4 * line_size + k
    prove batch[64 * (line / 4) + lane] <= vectors.leeway[lane]
  }
}

proof fn tables_locate(vectors: Vectors, window: [u8]) {
  spec design = vectors.paper.design

  require design.allows(window)

  claim vectors.spot_for(design.column_code(window, 0, 5), design.column_code(window, 1, 5))
    == vectors.paper.locate(window)

  paper.code_is_in_range(vectors.paper, window, 0)
  paper.code_is_in_range(vectors.paper, window, 1)
}

// Whether this is one usual line, with its newline.
spec fn is_usual_text(line: [u8], kinds: Int) -> Bool {
  line.size == line_size and every k in 0..line_size {
    if k % 3 == 2 { line[k] == model_line[k] } else { '0' <= line[k] < '0' + kinds }
  }
}

spec fn window_in(line: [u8]) -> List<u8> {
  require line.size == line_size

  range_list(0, 10).map(at => line[at + at / 2] -% '0')
}

proof fn usual_text_is_a_glimpse(vectors: Vectors, line: [u8]) {
  require is_usual_text(line, vectors.kinds)
  claim vectors.paper.design.allows(window_in(line))
  claim line_of(vectors.paper, line[..line_size - 1])
    == :glimpse(vectors.paper.locate(window_in(line)))

  (text, window) = (line[..line_size - 1], window_in(line))
  prove text[0] >= '0' and text[13] >= '0' and text.trim() == text
  prove vectors.paper.design.allows(window)
  prove every row in 0..5 {
    glimpses.spells_row(text, vectors.paper.design, window, row, 2)
  } by {
    cases row
  }

  meaning.glimpse_means_its_spot(vectors.paper, text, window, vectors.paper.locate(window))
}

// A line that's usual in a batch is a whole line of the text, and means the spot that it's given.
proof fn usual_line_means_its_spot(vectors: Vectors, text: [u8], batch: Batch, line: Int) {
  require text.size >= batch_reach,
    is_loaded(batch, text[..batch_reach]),
    vectors.is_usual(batch, line)
  claim vectors.spot_in(batch, line) is some(spot)
    and lines_in(vectors.paper, text[line * line_size..])
      == [Line.glimpse(spot)] + lines_in(vectors.paper, text[(line + 1) * line_size..])

  rest = text[line * line_size..]
  bytes = rest[..line_size]
  prove every k in 0..line_size { batch[line_start(line) + k] == bytes[k] -% model_line[k] } by {
    lane = line % 4 * line_size + k
    prove batch[64 * (line / 4) + lane]
      == text[..batch_reach][four_lines * (line / 4) + lane] -% lowest_bytes[lane]
    lanes_repeat_the_model(lane)
  }

  prove is_usual_text(bytes, vectors.kinds)
  usual_text_is_a_glimpse(vectors, bytes)
  tables_locate(vectors, window_in(bytes))
  prove every column in 0..2 {
    vectors.code_at(batch, line_start(line) + column)
      == vectors.paper.design.column_code(window_in(bytes), column, 5)
  } by {
    same_code(vectors, batch, line_start(line), bytes, column)
  }

  prove rest[line_size - 1] == '\n'
    and every k in 0..line_size - 1 { rest[k] == bytes[k] and bytes[k] != '\n' }
  prove rest.find_or_end('\n') == line_size - 1
  prove rest[..line_size - 1] == bytes[..line_size - 1]
    and rest[line_size..] == text[(line + 1) * line_size..]
}

proof fn lanes_repeat_the_model(lane: Int) {
  require 0 <= lane < four_lines
  claim lowest_bytes[lane] == model_line[lane % line_size]
}

proof fn same_code(vectors: Vectors, batch: Batch, start: Int, line: [u8], column: Int) {
  require 0 <= start <= 256 - line_size, line.size == line_size, 0 <= column < 2
  require every k in 0..line_size { batch[start + k] == line[k] -% model_line[k] }
  claim vectors.code_at(batch, start + column)
    == vectors.paper.design.column_code(window_in(line), column, 5)

  prove every row in 0..5 {
    window_in(line)[2 * row + column] == batch[start + (3 * row + column)]
  }

  unfold vectors.paper.design.column_code(window_in(line), column, 5) 6
}
