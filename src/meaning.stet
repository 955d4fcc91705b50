// What the text of a recording means. This is only for claims, and none of it is built.
import ./glimpses { spells }
import ./paper { Design, Paper }
import ./torus { Spot }

// A line is only `partial`, with some dots unread, under --mend. Otherwise it's `bad`.
pub spec type Line = blank | glimpse(Spot) | partial | bad

pub spec fn as_lines(spots: [Spot]) -> List<Line> { spots.map(spot => Line.glimpse(spot)) }

// Whether a line starts here, or would if the text went on.
pub spec fn is_line_start(text: [u8], at: Int) -> Bool { at == 0 or text.get(at - 1) == '\n' }

// Only the last line may lack its newline.
pub spec fn lines_in(paper: Paper, text: [u8]) -> List<Line> {
  decreases text.size

  if text.is_empty() { return [] }
  end = text.find_or_end('\n')
  [line_of(paper, text[..end])] + lines_in(paper, text[min(end + 1, text.size)..])
}

pub spec fn line_of(paper: Paper, line: [u8]) -> Line {
  opaque

  claim result is not :partial
  claim (result is :blank) == line.trim().is_empty()
  claim if result is :glimpse(spot) {
    window = dots_in(line.trim(), paper.design)
    spells(line.trim(), paper.design, window) and paper.shows(spot, window)
  }

  if line.trim().is_empty() { return :blank }
  window = dots_in(line.trim(), paper.design)
  if spells(line.trim(), paper.design, window) { :glimpse(paper.locate(window)) } else { :bad }
}

// The window that the text spells, if it spells one.
pub spec fn dots_in(text: [u8], design: Design) -> List<u8> {
  opaque

  range_list(0, design.columns * design.rows)
    .map(at => (text.get(at + at / design.columns) else 0) -% '0')
}

// A line that spells the window at a spot means that spot.
pub proof fn glimpse_means_its_spot(paper: Paper, line: [u8], window: [u8], spot: Spot) {
  require spells(line.trim(), paper.design, window), paper.shows(spot, window)
  claim line_of(paper, line) == :glimpse(spot)

  spelled_dots(line.trim(), paper.design, window)
}

proof fn spelled_dots(text: [u8], design: Design, window: [u8]) {
  require spells(text, design, window)
  claim dots_in(text, design) == window

  prove every at in 0..window.size {
    (text.get(at + at / design.columns) else 0) -% '0' == window[at]
  } by {
    (row, column) = (at / design.columns, at % design.columns)
    prove glimpses.spells_row(text, design, window, row, design.columns)
  }
}

// So it doesn't matter where a text is cut into blocks of whole lines.
pub proof fn lines_join(paper: Paper, front: [u8], back: [u8]) {
  require front.is_empty() or front.last() == '\n'
  decreases front.size
  claim lines_in(paper, front + back) == lines_in(paper, front) + lines_in(paper, back)

  if not front.is_empty() {
    end = front.find_or_end('\n')
    lines_join(paper, front[end + 1..], back)
  }
}

pub proof fn lines_carry_on(paper: Paper, text: [u8], start: Int, end: Int) {
  require 0 <= start <= end <= text.size, is_line_start(text, start)
  claim lines_in(paper, text[..end])
    == lines_in(paper, text[..start]) + lines_in(paper, text[start..end])

  lines_join(paper, text[..start], text[start..end])
}

// What the line that starts here adds, and where it is among all of the text's.
pub proof fn next_line(paper: Paper, text: [u8], start: Int) {
  require 0 <= start < text.size, is_line_start(text, start)

  spec end = start + text[start..].find_or_end('\n')
  spec before = lines_in(paper, text[..start])
  claim lines_in(paper, text[..min(end + 1, text.size)])
    == before + [line_of(paper, text[start..end])]
  claim (before + [line_of(paper, text[start..end])]).is_prefix_of(lines_in(paper, text))

  lines_carry_on(paper, text, start, text.size)
}
