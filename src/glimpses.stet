// What the pen sends, as text. Each line is one glimpse, which is the window's rows from the top
// with a slash between them, and a digit for each dot, as in 01/24/30/11/42. A blank line means
// that the pen was lifted. A dot that it couldn't read is a ?, which only --mend accepts.
part proofs/glimpses

import ./jumps { Placed }
import ./meaning { line_of }
import ./paper { Design, Paper }
import ./torus { Spot, Stroke }

pub table Problem | message: LogLine {
  wrong_shape     | "the glimpse isn't the shape of the window"
  unknown_dot     | "the glimpse has a dot that isn't one of the paper's kinds"
  unread_dot      | "the glimpse has a dot that the pen couldn't read (try --mend)"
}

// Stands in a window for a dot that the pen couldn't read. Its digit is the ?.
pub const unread: u8 = '?' - '0'

// A window with no unread dots is at just one spot, which is all that's kept of it.
pub type Glimpse = whole(Spot) | partial(List<u8>)

pub spec fn Glimpse.suits(self, paper: Paper) -> Bool {
  match self {
    :whole(spot) => paper.torus.has(spot)
    :partial(dots) => may_be_seen(paper.design, dots)
  }
}

pub Glimpse is Placed {
  fn place(self) -> Spot? {
    if self is :whole(spot) { spot } else { none }
  }
}

// Whether this text, with nothing around it, is the glimpse of this window.
pub spec fn spells(text: [u8], design: Design, window: [u8]) -> Bool {
  design.allows(window) and spells_partly(text, design, window)
}

// The same, for a window that may have unread dots.
pub spec fn spells_partly(text: [u8], design: Design, window: [u8]) -> Bool {
  may_be_seen(design, window)
    and text.size == design.rows * (design.columns + 1) - 1
    and every row in 0..design.rows { spells_row(text, design, window, row, design.columns) }
}

pub spec fn may_be_seen(design: Design, window: [u8]) -> Bool {
  window.size == design.columns * design.rows
    and every dot in window { dot < design.kinds or dot == unread }
}

// Whether the text has the slash before a row, and so many of the row's digits.
pub spec fn spells_row(text: [u8], design: Design, window: [u8], row: Int, count: Int) -> Bool {
  start = row * (design.columns + 1)
  (row == 0 or text.get(start - 1) == '/') and every column in 0..count {
    window.get(row * design.columns + column) is some(dot)
      and text.get(start + column) is some(digit)
      and digit == '0' + dot
  }
}

pub fn write(window: [u8], design: Design, edit out: List<u8>) {
  // It adds one line, which spells the window.
  spec start = old out.size
  claim (old out).is_prefix_of(out) and out.size > start and out.last() == '\n'
  claim if may_be_seen(design, window) { spells_partly(out[start..out.size - 1], design, window) }

  for row in 0..design.rows {
    invariant (old out).is_prefix_of(out)
      and out.size == start + max(row * (design.columns + 1) - 1, 0)

    if row > 0 { out.push('/') }
    for column in 0..design.columns { out.push('0' + window[row * design.columns + column]) }
  }

  out.push('\n')
}

// Fills the window from a line, or returns false if the line is blank.
pub fn read_line(line: [u8], design: Design, edit window: [u8]) -> Bool {
  proved require window.size == design.columns * design.rows
  claim if line.trim().is_empty() {
    succeeds and not result
  } else {
    fails or result and spells(line.trim(), design, window)
  }

  // Every glimpse is accepted, and reads back as the window that it spells.
  claim every written: List<u8> {
    if spells(line.trim(), design, written) { succeeds and window == written }
  }

  glimpse = line.trim()
  if glimpse.is_empty() { return false }
  parse(glimpse, design, edit window)
  true
}

// Whether a line stands for this glimpse or, given none, is blank.
pub spec fn means(line: [u8], paper: Paper, glimpse: Glimpse?) -> Bool {
  seen = glimpse else return line.trim().is_empty()
  match seen {
    :whole(spot) => line_of(paper, line) == :glimpse(spot)
    :partial(dots) => spells_partly(line.trim(), paper.design, dots) and dots.has(unread)
  }
}

// Reads a line that may have unread dots. Returns none if it's blank.
pub fn read_partly(line: [u8], paper: Paper, edit window: [u8]) -> Glimpse? {
  require window.size == paper.window_size()
  claim if succeeds and result is some(glimpse) { glimpse.suits(paper) }

  // It accepts just the lines that mean something, and returns that.
  claim if succeeds { means(line, paper, result) }
  claim every meant: Glimpse? {
    if means(line, paper, meant) { succeeds and result == meant }
  }

  text = line.trim()
  if text.is_empty() { return none }
  is_whole = parse_partly(text, paper.design, edit window)
  proof if is_whole {
    meaning.glimpse_means_its_spot(paper, line, window, paper.locate(window))
  }

  if is_whole { :whole(paper.locate(window)) } else { :partial(copy window) }
}

// A line that `write` wrote is one that `read_line` accepts.
pub proof fn newline_is_ignored(line: [u8], design: Design, window: [u8]) {
  require line.last() == '\n', spells_partly(line[..line.size - 1], design, window)
  claim line.trim() == line[..line.size - 1]
}

fn parse(line: [u8], design: Design, edit window: [u8]) {
  proved require window.size == design.columns * design.rows
  claim if succeeds { spells(line, design, window) }
  claim every written: List<u8> {
    if spells(line, design, written) { succeeds and window == written }
  }

  if not parse_partly(line, design, edit window) { fail Problem.unread_dot }
}

// Returns whether every dot was read.
fn parse_partly(line: [u8], design: Design, edit window: [u8]) -> Bool {
  proved require window.size == design.columns * design.rows
  claim if succeeds {
    spells_partly(line, design, window) and result == design.allows(window)
  }

  claim every written: List<u8> {
    if spells_partly(line, design, written) { succeeds and window == written }
  }

  stride = design.columns + 1
  var is_whole = true
  if line.size != design.rows * stride - 1 { fail Problem.wrong_shape }
  for row in 0..design.rows {
    if row > 0 and line[row * stride - 1] != '/' { fail Problem.wrong_shape }
    for column in 0..design.columns {
      byte = line[row * stride + column]
      if byte == '/' { fail Problem.wrong_shape }
      if byte < '0' or byte - '0' >= design.kinds {
        if byte != '?' { fail Problem.unknown_dot }
        is_whole = false
      }

      window[row * design.columns + column] = byte - '0'
    }
  }

  prove every written: List<u8> {
    if spells_partly(line, design, written) { window == written }
  } by {
    spells_one_window(line, design, window, written)
  }

  is_whole
}

// Turns lines into strokes as they arrive. Every blank line starts a stroke, even if that leaves an
// empty one, so the strokes can be printed line for line with the input.
//
// This is the plain decoder, which the demo uses, and which `Scanner` is tested against.
pub type Decoder { pub readonly strokes: List<Stroke>, window: List<u8> }

pub fn Decoder.new(paper: Paper) -> Decoder {
  Decoder { strokes: [Stroke()], window: List.filled(paper.window_size(), u8(0)) }
}

pub fn Decoder.add_line(edit self, paper: Paper, line: [u8]) {
  require @window.size == paper.window_size()

  // It reads a line as the model does, and so as `Scanner` does.
  spec before = old @strokes
  claim match line_of(paper, line) {
    :blank => succeeds and @strokes == before + [Stroke()]
    :glimpse(spot) => succeeds
      and before.last() is some(stroke)
      and @strokes == before[..before.size - 1] + [stroke + [spot]]
    :partial | :bad => fails and @strokes == before
  }

  prove every dots: List<u8> {
    if spells(line.trim(), paper.design, dots) {
      line_of(paper, line) == :glimpse(paper.locate(dots))
    }
  } by {
    meaning.glimpse_means_its_spot(paper, line, dots, paper.locate(dots))
  }

  glimpse = line.trim()
  if glimpse.is_empty() {
    @strokes.push(Stroke())
    return
  }

  parse(glimpse, paper.design, edit @window)
  @strokes[@strokes.size - 1].push(paper.locate(@window))
}

pub fn Decoder.finish(take self) -> List<Stroke> { take @strokes }
