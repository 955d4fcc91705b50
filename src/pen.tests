// Takes 1,000 glimpses, and returns how many were wrong.
fn count_misreads(misread: Percent, seed: Int) -> Int {
  sheet = Paper(paper.Design { kinds: 3, columns: 3, rows: 2 })
  var pen = Pen(sheet, misread, seed), clean = List.filled(6, u8(0)), wrong_glimpses = 0
  for step in 0..1000 {
    spot = sheet.torus.wrap(step, step / 3)
    sheet.look(spot, edit clean)
    is_clean = pen.glimpse(sheet, spot)
    var wrong_dots = 0
    for at, dot in pen.window { wrong_dots += Int(dot != clean[at]) }
    expect wrong_dots <= 1 and pen.window.all(dot => dot < 3)
    expect is_clean == (wrong_dots == 0)
    wrong_glimpses += wrong_dots
  }

  wrong_glimpses
}

test "the pen misreads one dot, in as many glimpses as was asked" {
  seed = each(1..4)
  expect count_misreads(0.0, seed) == 0
  expect count_misreads(100.0, seed) == 1000
  expect 70 <= count_misreads(10.0, seed) <= 130
}

fn lines_sent(misread: Percent, unread: Percent, seed: Int) -> List<List<u8>> {
  sheet = Paper(paper.Design { kinds: 3, columns: 3, rows: 2 })
  var pen = Pen(sheet, misread, seed, unread), lines = List<List<u8>>()
  stroke = List.filled_by(1000, step => sheet.torus.wrap(step, step / 3))
  pen.trace(sheet, [stroke], line => lines.push(copy line))
  lines
}

test "one dot is unread in that share of the other glimpses, and the misreads stay the same" {
  (unread, least, most) = each((0.0, 0, 0), (20.0, 14, 26), (100.0, 100, 100))
  seed = each(1..4)
  (clean, misread) = (lines_sent(0.0, 0.0, seed), lines_sent(50.0, 0.0, seed))
  var others = 0, unread_count = 0
  for at, line in lines_sent(50.0, unread, seed) {
    others += Int(misread[at] == clean[at])
    if line == misread[at] { continue }
    hidden = line.find('?') else panic("only a ? may differ")
    var filled = copy line
    filled[hidden] = clean[at][hidden]
    expect filled == clean[at] and misread[at] == clean[at] and filled[hidden].is_digit()
    unread_count += 1
  }

  expect least <= 100 * unread_count / others <= most
}

expect lines_sent(0.0, 20.0, 1) != lines_sent(0.0, 20.0, 2)
