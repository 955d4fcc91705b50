// Shows the paper as text.
import ./paper { Design, Paper }
import ./torus { Spot, Torus }

pub type Style = symbols | digits

// One for each kind of dot, with the easiest to tell apart first.
const symbols: List<Text> = ["·", "●", "○", "+", "×", "■", "□", "▲", "▽", "◆"]

// Returns `count` dots in a row. Symbols are spaced out, so that the paper looks square.
pub fn row(paper: Paper, from: Spot, count: Size, style: Style) -> Text {
  var line = ""
  for across in 0..count {
    dot = paper.dot(from.x + across, from.y)
    match style {
      :digits => line.push('0' + dot)
      :symbols => {
        if across > 0 { line.push(' ') }
        line.add(symbols[dot])
      }
    }
  }

  line
}

pub fn describe(paper: Paper) -> Text {
  Design { kinds, columns, rows } = paper.design
  Torus { width, height } = paper.torus
  dots = paper.torus.area().with_commas()
  bytes = paper.table_bytes().with_commas()
  """
    The paper is {width}x{height}: {dots} dots of {kinds} kinds, with each {columns}x{rows} window once.
    Locating a window takes {bytes} bytes of tables.
    """
}
