import io
import sim
import system { FakeDisk }
import ./listing
import ./paper { Design, Paper }
import ./samples {
  any_motion, any_paper, any_recording, as_pieces, glimpses_at, plain_listing, plain_strokes,
}

type LineCount = Int where 1 <= it <= 600
type SmallSize = Int where 10 <= it <= 3000

with Fs, Disk, FileInfo, FileControl = FakeDisk.new()

fn listed(file: Pieces, sheet: Paper, motion: Motion) -> (Text, Tally) {
  longest = listing.longest_line(sheet.torus)
  (text, tally) = replay(
    file,
    Scanner(sheet),
    motion,
    List<u8>(),
    (stretch: Stretch, edit lines: List<u8>) => listing.write(stretch, longest, edit lines),
    (lines, edit all) => all.extend(lines),
  )

  (text.utf8_lossy(), tally)
}

fn plainly_listed(text: [u8], sheet: Paper, motion: Motion) -> (Text, Tally) {
  strokes = motion.judge_all(plain_strokes(sheet, text))
  (plain_listing(strokes), Tally.of(strokes))
}

// A pen that rests, and then has glimpses too scattered to believe, for longer than a lead-in. They
// go on being strays only because of where it rested, so the guesses about them are wrong.
fn misleading(sheet: Paper) -> List<u8> {
  resting = List.filled(20, sheet.torus.wrap(0, 0))
  scattered = List.filled_by(280, i => sheet.torus.wrap(120, (20 + i) * 97))
  glimpses_at(sheet, resting + scattered)
}

test "pieces of any size give the plain answers" (line_count: LineCount, piece_size: SmallSize) {
  sheet = any_paper()
  (motion, text) = (any_motion(sheet), any_recording(sheet, line_count))
  expect listed(as_pieces(text, piece_size), sheet, motion) == plainly_listed(text, sheet, motion)
}

test "a leg whose guess was wrong is run again, in whatever order the cores finish" {
  sheet = Paper(Design { kinds: 3, columns: 2, rows: 5 })
  (motion, text) = (Motion { torus: sheet.torus, max_step: 1 }, misleading(sheet))
  (file, expected) = (as_pieces(text, 300), plainly_listed(text, sheet, motion))
  simulate(() => {
    found = listed(file, sheet, motion) catch io.Error(_) {
      expect Sim.has_faults()
      return
    }

    expect found == expected
  })
}

test "the first bad line is reported, though a later one may be seen sooner" {
  sheet = Paper(Design { kinds: 3, columns: 2, rows: 5 })
  var text = misleading(sheet)
  (text[15 * 99], text[15 * 101]) = ('7', '/')
  expect listed(as_pieces(text, 300), sheet, Motion {
    torus: sheet.torus,
    max_step: 1,
  }) fails BadLine { number: 100, problem: :unknown_dot }
}

test "a change that's seen is reported, even if it's then undone" {
  (sheet, file) = (Paper(paper.standard), as_pieces("\n", 100))
  motion = Motion { torus: sheet.torus, max_step: 1 }
  Disk.stat_file.answer_next(:ok(io.Stat { ..file.file.stat(), size: 2 }))
  expect listed(file, sheet, motion) fails io.Error { reason: :changed, .. }
}
