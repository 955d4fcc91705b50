// What the pen sends, as text. Each line is one glimpse, which is the window's rows from the top
// with a slash between them, and a digit for each dot, as in 01/24/30/11/42. A blank line means
// that the pen was lifted.
import ./paper { Design, Paper }
import ./torus { Stroke }

pub table Problem | message: LogLine {
  wrong_shape     | "the glimpse isn't the shape of the window"
  unknown_dot     | "the glimpse has a dot that isn't one of the paper's kinds"
}

pub fn write(window: [u8], design: Design, edit out: List<u8>) {
  for row in 0..design.rows {
    if row > 0 { out.push('/') }
    for column in 0..design.columns { out.push('0' + window[row * design.columns + column]) }
  }

  out.push('\n')
}

// Fills the window from a line, or returns false if the line is blank.
pub fn read_line(line: [u8], design: Design, edit window: [u8]) -> Bool {
  glimpse = line.trim()
  if glimpse.is_empty() { return false }
  parse(glimpse, design, edit window)
  true
}

fn parse(line: [u8], design: Design, edit window: [u8]) {
  stride = design.columns + 1
  if line.size != design.rows * stride - 1 { fail Problem.wrong_shape }
  for row in 0..design.rows {
    if row > 0 and line[row * stride - 1] != '/' { fail Problem.wrong_shape }
    for column in 0..design.columns {
      byte = line[row * stride + column]
      if byte == '/' { fail Problem.wrong_shape }
      if byte < '0' or byte - '0' >= design.kinds { fail Problem.unknown_dot }
      window[row * design.columns + column] = byte - '0'
    }
  }
}

// Turns lines into strokes as they arrive. Every blank line starts a stroke, even if that leaves an
// empty one, so the strokes can be printed line for line with the input.
//
// This is the plain decoder, which the demo uses, and which `Scanner` is tested against.
pub type Decoder { pub readonly strokes: List<Stroke>, window: List<u8> }

pub fn Decoder.new(paper: Paper) -> Decoder {
  Decoder { strokes: [Stroke()], window: List.filled(paper.window_size(), u8(0)) }
}

pub fn Decoder.add_line(edit self, paper: Paper, line: [u8]) {
  glimpse = line.trim()
  if glimpse.is_empty() {
    @strokes.push(Stroke())
    return
  }

  parse(glimpse, paper.design, edit @window)
  @strokes[@strokes.size - 1].push(paper.locate(@window))
}

pub fn Decoder.finish(take self) -> List<Stroke> { take @strokes }
