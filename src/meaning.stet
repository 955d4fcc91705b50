// What the text of a recording means. This is only for claims, and none of it is built.
import ./glimpses { spells }
import ./paper { Design, Paper }
import ./torus { Spot }

pub spec type Line = blank | glimpse(Spot) | bad

// Only the last line may lack its newline.
pub spec fn lines_in(paper: Paper, text: [u8]) -> List<Line> {
  decreases text.size

  if text.is_empty() { return [] }
  end = text.find_or_end('\n')
  [line_of(paper, text[..end])] + lines_in(paper, text[min(end + 1, text.size)..])
}

pub spec fn line_of(paper: Paper, line: [u8]) -> Line {
  opaque

  claim (result is :blank) == line.trim().is_empty()
  claim if result is :glimpse(spot) {
    window = dots_in(line.trim(), paper.design)
    spells(line.trim(), paper.design, window) and paper.shows(spot, window)
  }

  if line.trim().is_empty() { return :blank }
  window = dots_in(line.trim(), paper.design)
  if spells(line.trim(), paper.design, window) { :glimpse(paper.locate(window)) } else { :bad }
}

// The window that the text spells, if it spells one.
pub spec fn dots_in(text: [u8], design: Design) -> List<u8> {
  opaque

  range_list(0, design.columns * design.rows)
    .map(at => (text.get(at + at / design.columns) else 0) -% '0')
}

// A line that spells the window at a spot means that spot.
pub proof fn glimpse_means_its_spot(paper: Paper, line: [u8], window: [u8], spot: Spot) {
  require spells(line.trim(), paper.design, window), paper.shows(spot, window)
  claim line_of(paper, line) == :glimpse(spot)

  spelled_dots(line.trim(), paper.design, window)
  unfold line_of(paper, line)
}

proof fn spelled_dots(text: [u8], design: Design, window: [u8]) {
  require spells(text, design, window)
  claim dots_in(text, design) == window

  unfold dots_in(text, design)
  prove every at in 0..window.size {
    (text.get(at + at / design.columns) else 0) -% '0' == window[at]
  } by {
    (row, column) = (at / design.columns, at % design.columns)
    prove 0 <= row < design.rows and at == row * design.columns + column
    prove glimpses.spells_row(text, design, window, row, design.columns)
    prove text.get(row * (design.columns + 1) + column) is some(digit)
      and digit == '0' + window[row * design.columns + column]
  }
}

// So it doesn't matter where a text is cut into blocks of whole lines.
pub proof fn lines_join(paper: Paper, front: [u8], back: [u8]) {
  require front.is_empty() or front.last() == '\n'
  decreases front.size
  claim lines_in(paper, front + back) == lines_in(paper, front) + lines_in(paper, back)

  if not front.is_empty() {
    end = front.find_or_end('\n')
    prove end < front.size and (front + back)[end] == '\n'
    prove (front + back).find_or_end('\n') == end
    prove (front + back)[..end] == front[..end]
      and (front + back)[end + 1..] == front[end + 1..] + back
    lines_join(paper, front[end + 1..], back)
  }
}
