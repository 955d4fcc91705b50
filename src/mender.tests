import sim
import ./glimpses { unread }
import ./paper { Design }
import ./samples { any_motion, any_paper, any_recording, plain_strokes }

type LineCount = Int where 0 <= it <= 80

// A stroke's windows, as the pen read them.
type Seen = List<List<u8>>

fn answers_for(sheet: Paper, motion: Motion, text: [u8]) -> List<Sighting?> {
  var mender = Mender(sheet, motion), out = List<Sighting?>()
  for line in text.lines() { mender.add_line(line, edit out) }
  mender.end_stroke(edit out)
  out
}

fn as_answers(strokes: [List<Sighting>]) -> List<Sighting?> {
  strokes.map(stroke => stroke.map(each => some(each))).join([none])
}

// The rules for one stroke, slowly. It finds fits by searching the paper.
data Model { sheet: read Paper, max_step: Int, seen: [List<u8>] }

fn Model.place(self, at: Int) -> Spot? {
  if @seen[at].has(unread) { none } else { @sheet.locate(@seen[at]) }
}

fn Model.reaches(self, from: Spot?, to: Spot?, lines: Int) -> Bool {
  from is some(a) and to is some(b) and @sheet.torus.distance(a, b) <= lines * @max_step
}

fn Model.tried(self, at: Int, from: Spot, lines: Int) -> Sighting? {
  if @place(at) is some(spot) and @reaches(from, spot, lines) {
    return Sighting { spot, verdict: :plausible }
  }

  unread_count = @seen[at].count(dot => dot == unread)
  if lines > 8 or unread_count > 3 { return none }
  var found = List<Spot>(), window = List.filled(@sheet.window_size(), u8(0))
  for i in 0..@sheet.torus.area() {
    spot = @sheet.torus.wrap(i, i / @sheet.torus.width)
    if not @reaches(from, spot, lines) { continue }
    @sheet.look(spot, edit window)
    var differences = 0
    for k, dot in @seen[at] { differences += Int(dot != window[k]) }
    if differences == max(unread_count, 1) { found.push(spot) }
  }

  if found is [spot] { Sighting { spot, verdict: :mended } } else { none }
}

fn Model.carries_on(self, spot: Spot, from: Int, at: Int) -> Bool {
  List
    .filled_by(8, i => at + 1 + i)
    .any(
      to => to < @seen.size
        and @reaches(spot, @place(to), to - from)
        and (to - from <= 2 or not @reaches(@place(to - 1), @place(to), 1))
    )
}

fn Model.is_confirmed(self, spot: Spot, at: Int) -> Bool {
  var count = 0
  for other, window in @seen {
    lines = (other - at).abs()
    if lines > 2 or not window.has(unread) { continue }
    count += Int(@tried(other, spot, lines) is some(fit) and fit.spot != spot)
  }

  count >= 2
}

fn Model.judged(self, at: Int, before: [Sighting]) -> Sighting {
  kept = before.find_last_where(each => each.verdict is not :stray | :lost)
  if kept is some(from) and @tried(at, before[from].spot, at - from) is some(found) { return found }
  spot = @place(at) else return jumps.lost
  goes_on_from_here = @carries_on(spot, at, at)
  verdict: jumps.Verdict = if kept is some(from) {
    if goes_on_from_here and not @carries_on(before[from].spot, from, at) { :jump } else { :stray }
  } else {
    if goes_on_from_here or @seen.size == 1 or @is_confirmed(spot, at) {
      :plausible
    } else {
      :stray
    }
  }

  Sighting { spot, verdict }
}

fn Model.answers(self) -> List<Sighting> {
  var answers = List<Sighting>()
  for at in 0..@seen.size { answers.push(@judged(at, answers)) }
  first = answers.find_where(each => each.verdict is not :stray | :lost) else return answers
  var nearest = first
  for at in reverse max(first - 8, 0)..first {
    answers[at] = @tried(at, answers[nearest].spot, nearest - at) else continue
    nearest = at
  }

  answers
}

// A pen that wanders, and at rates that differ from one call to the next, is lifted, jumps,
// misreads a dot or two, or can't read up to four.
fn any_strokes(sheet: Paper, line_count: Size) -> List<Seen> {
  (lifts, leaps) = (sim.one_of([5, 30, 1000]), sim.one_of([8, 1000]))
  (misreads, unreads) = (sim.one_of([0, 10, 50, 90]), sim.one_of([0, 10, 50, 90]))
  var strokes: List<Seen> = [[]], pen = Spot { x: 0, y: 0 }
  for _ in 0..line_count {
    if Sim.below(lifts) == 1 { strokes.push([]) }
    step = if Sim.below(leaps) == 1 { 12 } else { 1 }
    pen = sheet.torus.wrap(pen.x + Sim.below(2 * step + 1) - step, pen.y + Sim.below(3) - 1)
    var window = List.filled(sheet.window_size(), u8(0))
    sheet.look(pen, edit window)
    for _ in 0..Int(Sim.below(100) < misreads) * sim.one_of([1, 1, 2]) {
      window[Sim.below(window.size)] = u8(Sim.below(sheet.design.kinds))
    }

    for _ in 0..Int(Sim.below(100) < unreads) * sim.one_of([1, 1, 3, 4]) {
      window[Sim.below(window.size)] = unread
    }

    strokes[strokes.size - 1].push(window)
  }

  strokes
}

test "the answers are the slow model's" (line_count: LineCount) {
  sheet = Paper(sim.one_of([
    Design { kinds: 3, columns: 2, rows: 2 },
    Design { kinds: 3, columns: 2, rows: 4 },
    Design { kinds: 7, columns: 2, rows: 2 },
    Design { kinds: 2, columns: 3, rows: 3 },
  ]))
  (max_step, strokes) = (sim.one_of([1, 1, 2, 3]), any_strokes(sheet, line_count))
  var text = List<u8>()
  for number, seen in strokes {
    if number > 0 { text.push('\n') }
    for window in seen { glimpses.write(window, sheet.design, edit text) }
  }

  expect answers_for(sheet, Motion { torus: sheet.torus, max_step }, text)
    == as_answers(strokes.map(seen => Model { sheet, max_step, seen }.answers()))
}

test "where nothing is mended, the flags are the usual ones" (line_count: LineCount) {
  sheet = any_paper()
  (motion, text) = (any_motion(sheet), any_recording(sheet, line_count))
  found = answers_for(sheet, motion, text)
  if found.any(answer => answer?.verdict == :mended) { return }
  expect found == as_answers(motion.judge_all(plain_strokes(sheet, text)))
}

test "one clean glimpse, anywhere in a moving pen's stroke, gives back all of it" {
  sheet = Paper(paper.standard)
  (length, hidden) = (each(3..=9), each(1..=3))
  (across, down) = each((1, 0), (0, -1), (-3, 3))
  path = List.filled_by(length, at => sheet.torus.wrap(across * (at - 1), down * (at - 1)))
  for clean in 0..length {
    var text = List<u8>(), window = List.filled(sheet.window_size(), u8(0))
    for at, spot in path {
      sheet.look(spot, edit window)
      if at != clean {
        for k in 0..hidden { window[(at + 3 * k) % window.size] = unread }
      }

      glimpses.write(window, sheet.design, edit text)
    }

    found = answers_for(sheet, Motion { torus: sheet.torus, max_step: 3 }, text)
    expect jumps.kept_spots([found.filter_map(answer => answer)]) == path
  }
}

test "just 8 lines are mended before the first kept glimpse" {
  sheet = Paper(paper.standard)
  text = "02/4?/03/22/10\n".repeat(each(9, 20)) + "02/40/03/22/10\n".repeat(2)
  verdicts = answers_for(sheet, Motion { torus: sheet.torus, max_step: 3 }, text)
    .filter_map(answer => answer?.verdict.name)
  expect verdicts.join(" ")
    == "lost ".repeat(verdicts.size - 10) + "mended ".repeat(8) + "plausible plausible"
}

test "a long stroke isn't held, even if nothing in it is kept" {
  sheet = Paper(paper.standard)
  line = each("02/40/03/22/10", "??/??/??/??/??")
  var mender = Mender(sheet, Motion { torus: sheet.torus, max_step: 3 }), out = List<Sighting?>()
  for _ in 0..100 { mender.add_line(line, edit out) }
  expect mender.held.size <= mend_range + lookahead
}
