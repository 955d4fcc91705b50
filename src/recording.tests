import sim
import system { FakeDisk, FakeStdin }
import ./jumps { Sighting }
import ./paper { Design, Paper }
import ./samples { add_sightings, any_motion, any_paper, any_recording, plain_strokes }

type PartSize = Int where 1 <= it <= 400

const small = Design { kinds: 3, columns: 2, rows: 2 }

with Fs, Disk, FileInfo, FileControl = FakeDisk.new(), Stdin = FakeStdin.new("")

// Follows a pipe that gives so many bytes at a time.
fn trickled(text: [u8], part_size: PartSize, sheet: Paper, motion: Motion) -> List<List<Sighting>> {
  for number, part in text.chunks(part_size).list() { Stdin.after(1ms * (number + 1), part) }
  var strokes: List<List<Sighting>> = [[]]
  tally =
    follow(io.stdin(), Scanner(sheet), motion, stretch => add_sightings(stretch, edit strokes))
  expect tally == Tally.of(strokes)
  strokes
}

test "a slow pipe gives the plain answers" (line_count: u8, part_size: PartSize) {
  sheet = any_paper()
  (motion, text) = (any_motion(sheet), any_recording(sheet, line_count))
  expect trickled(text, part_size, sheet, motion) == motion.judge_all(plain_strokes(sheet, text))
}

test "a byte-order mark may arrive in parts" {
  sheet = Paper(small)
  motion = Motion { torus: sheet.torus, max_step: 3 }
  expect trickled("\u{feff}00/22\n01/22", each(1..=10), sheet, motion)
    == motion.judge_all(plain_strokes(sheet, "00/22\n01/22"))
}

test "a later mark makes a bad line, whose number counts from the start" {
  sheet = Paper(small)
  (motion, text) = (Motion { torus: sheet.torus, max_step: 3 }, "00/22\n\n\u{feff}01/22\n")
  expect trickled(text, each(1..=10), sheet, motion) fails BadLine {
    number: 3,
    problem: :wrong_shape,
  }
}
