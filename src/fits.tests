import ./paper { Design }

fn fit_of(line: Str, x: u16, y: u16, steps: Int) -> Spot? {
  sheet = Paper(paper.standard)
  var window = List.filled(sheet.window_size(), u8(0))
  glimpse = glimpses.read_partly(line, sheet, edit window) else panic("the line isn't blank")
  only_fit(sheet, glimpse, Reach { from: Spot { x, y }, steps })
}

// The window at 1234,567 is 02/40/03/22/10.
test "one wrong dot, or up to three unread ones, fit just at the edge of the reach" {
  line = each("02/40/03/22/11", "32/40/03/22/10", "02/4?/03/22/10", "?2/40/0?/22/?0")
  expect fit_of(line, 1231, 570, 3) == Spot { x: 1234, y: 567 }
  expect fit_of(line, 1231, 570, 2) is none
}

test "a worse glimpse has no fit, and nor has a clean one" {
  line = each("02/40/03/22/01", "??/40/0?/22/?0", "?2/40/03/22/11", "02/40/03/22/10")
  expect fit_of(line, 1234, 567, 0) is none
}

test "there's no choosing among several fits" {
  expect fit_of(each("02/40/03/22/11", "02/4?/03/22/10"), 1234, 567, 8 * 65_536) is none
}

test "a fit may be across the edges" {
  expect fit_of("01/00/0?/03/31", 3124, 3123, 2) == Spot { x: 0, y: 0 }
}
