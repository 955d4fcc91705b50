// Shows the paper as text.
import ./paper { Design, Paper }
import ./torus { Spot, Torus }

pub type Style = symbols | digits

// One for each kind of dot, with the easiest to tell apart first.
const symbols: List<Text> = ["·", "●", "○", "+", "×", "■", "□", "▲", "▽", "◆"]

// Returns `count` dots in a row. Symbols are spaced out, so that the paper looks square.
pub fn row(paper: Paper, from: Spot, count: Size, style: Style) -> Text {
  var line = ""
  for across in 0..count {
    dot = paper.dot(from.x + across, from.y)
    match style {
      :digits => line.push('0' + dot)
      :symbols => {
        if across > 0 { line.push(' ') }
        line.add(symbols[dot])
      }
    }
  }

  line
}

// Shows the window at a spot, in brackets, with some of the paper around it.
pub fn scrap(paper: Paper, spot: Spot) -> Text {
  Design { columns, rows, .. } = paper.design
  margin = 8
  var lines = List<Text>()
  for down in -1..=rows {
    y = spot.y + down
    before = row(paper, paper.torus.wrap(spot.x - margin, y), margin, :symbols)
    inside = row(paper, paper.torus.wrap(spot.x, y), columns, :symbols)
    after = row(paper, paper.torus.wrap(spot.x + columns, y), margin, :symbols)
    (open, close) = if 0 <= down < rows { ("[", "]") } else { (" ", " ") }
    lines.push("  {before}{open}{inside}{close}{after}")
  }

  lines.join("\n")
}

pub fn describe(paper: Paper) -> Text {
  Design { kinds, columns, rows } = paper.design
  Torus { width, height } = paper.torus
  dots = paper.torus.area().with_commas()
  bytes = paper.table_bytes().with_commas()
  """
    The paper is {width}x{height}: {dots} dots of {kinds} kinds, with each {columns}x{rows} window once.
    Locating a window takes {bytes} bytes of tables.
    """
}
