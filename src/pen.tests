// Takes 1,000 glimpses, and returns how many were wrong.
fn count_misreads(misread: Percent, seed: Int) -> Int {
  sheet = Paper(paper.Design { kinds: 3, columns: 3, rows: 2 })
  var pen = Pen(sheet, misread, seed), clean = List.filled(6, u8(0)), wrong_glimpses = 0
  for step in 0..1000 {
    spot = sheet.torus.wrap(step, step / 3)
    sheet.look(spot, edit clean)
    pen.glimpse(sheet, spot)
    var wrong_dots = 0
    for at, dot in pen.window { wrong_dots += Int(dot != clean[at]) }
    expect wrong_dots <= 1 and pen.window.all(dot => dot < 3)
    wrong_glimpses += wrong_dots
  }

  expect pen.misread_count == wrong_glimpses
  wrong_glimpses
}

test "the pen misreads one dot, in as many glimpses as was asked" {
  seed = each(1..4)
  expect count_misreads(0.0, seed) == 0
  expect count_misreads(100.0, seed) == 1000
  expect 70 <= count_misreads(10.0, seed) <= 130
}
