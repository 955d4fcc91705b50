import ./torus { Spot }

type Dot = u8 where it < 4

const design = Design { kinds: 4, columns: 3, rows: 2 }

fn parsed(line: [u8]) -> List<u8> {
  var window = List.filled(6, u8(0))
  parse(line, design, edit window)
  window
}

fn written(window: [u8]) -> List<u8> {
  var out = List<u8>()
  write(window, design, edit out)
  out
}

test "a glimpse is its rows, from the top" {
  expect written([0, 1, 2, 3, 0, 1]) == "012/301\n".bytes
}

test "a glimpse reads back as it was written" (dots: [Dot; 6]) {
  window = dots.map(dot => u8(dot))
  expect parsed(written(window).trim()) == window
}

test "a line that isn't a glimpse is refused" {
  expect parsed(
    each("012", "012/30", "012/3012", "0123012", "01/2301", "/12/301")
  ) fails :wrong_shape
  expect parsed(each("012/304", "012/30a", "012/3 1")) fails :unknown_dot
}

test "a damaged line is only accepted if it's another glimpse" {
  var line = copy "012/301".bytes
  at = each(0..line.size)
  for byte in 0..=255 {
    line[at] = u8(byte)
    window = parsed(line) catch _ { continue }
    expect written(window).trim() == line and window.all(dot => dot < design.kinds)
  }
}

test "each blank line starts a stroke, and spaces around a glimpse are ignored" {
  paper = Paper(Design { kinds: 3, columns: 2, rows: 2 })
  var decoder = Decoder(paper)
  for line in ["00/22", " 01/22\t", "", " ", "22/22"] { decoder.add_line(paper, line) }
  expect decoder.finish() == [[Spot { x: 0, y: 0 }, Spot { x: 1, y: 0 }], [], [Spot { x: 0, y: 1 }]]
}

// Reads a line for a paper of 9 x 9 dots, as --mend does.
fn partly(line: [u8]) -> Glimpse? {
  var window = List.filled(4, u8(0))
  read_partly(line, Paper(Design { kinds: 3, columns: 2, rows: 2 }), edit window)
}

test "a glimpse may have unread dots, where that's asked for" {
  expect partly("01/22") == :whole(Spot { x: 1, y: 0 }) and partly(" \r") is none
  expect partly(" 0?/?2\r") == :partial([0, unread, unread, 2])
  expect written([0, unread, 2, 3, 0, unread]) == "0?2/30?\n".bytes
  expect parsed(each("?12/301", "012/30?", "???/???")) fails :unread_dot
}

test "an unread dot excuses no other fault" {
  expect partly(each("?", "0??22", "?0/222", "?/022")) fails :wrong_shape
  expect partly(each("?3/22", "3?/22", "??/?>")) fails :unknown_dot
}
