import io
import sim
import system { FakeDisk, FakeStdin }
import ./jumps { Motion }
import ./paper { Design, Paper }
import ./samples {
  any_motion, any_paper, any_recording, as_pieces, glimpses_at, plain_joins, plain_line,
  plain_strokes,
}
import ./scanner { Scanner }

type LineCount = Int where 1 <= it <= 600
type SmallSize = Int where 10 <= it <= 3000
type Room = Int where 1 <= it <= 40

with Fs, Disk, FileInfo, FileControl = FakeDisk.new(), Stdin = FakeStdin.new("")

fn expect_plain_picture(sheet: Paper, text: [u8], piece_size: SmallSize, room: Extent) {
  (job, file) =
    (Job { scanner: Scanner(sheet), motion: any_motion(sheet) }, as_pieces(text, piece_size))
  strokes = job.motion.judge_all(plain_strokes(sheet, text))
  drawn = picture.draw(jumps.kept_spots(strokes), sheet.torus, room.width, room.height)
  expect from_file(file, job, room) == (drawn, Tally.of(strokes))
  expect from_stream(Stream(io.open("recording")), job, room) == (drawn, Tally.of(strokes))

  joins = strokes.flat_map(stroke => plain_joins(stroke))
  lines = joins.flat_map(join => plain_line(sheet.torus, join.from, join.to))
  joined = picture.draw(jumps.kept_spots(strokes) + lines, sheet.torus, room.width, room.height)
  expect from_stream(Stream(io.open("recording")), Job { ..job, joins: true }, room)
    == (joined, Tally.of(strokes))
}

test "a file and a stream both give the plain picture" (
  line_count: LineCount,
  piece_size: SmallSize,
  width: Room,
  height: Room,
) {
  sheet = any_paper()
  expect_plain_picture(sheet, any_recording(sheet, line_count), piece_size, Extent {
    width,
    height,
  })
}

test "a recording that goes on after it has covered the paper gives the plain picture" (
  piece_size: SmallSize,
  width: Room,
  height: Room,
) {
  sheet = Paper(Design { kinds: 3, columns: 2, rows: 5 })
  diagonal = List.filled_by(243, i => sheet.torus.wrap(i, i + 50))
  text = glimpses_at(sheet, diagonal) + any_recording(sheet, 600)
  expect_plain_picture(sheet, text, piece_size, Extent { width, height })
}

test "a recording with nothing to draw has no picture" {
  text = each("\n\n", "00/00/00/00/00\n02/40/03/22/10\n")
  expect_plain_picture(Paper(paper.standard), text, 10, Extent { width: 80, height: 24 })
}

test "an empty file has no pieces and no picture" {
  expect_plain_picture(Paper(paper.standard), "", 10, Extent { width: 80, height: 24 })
}

test "no line is lost where a slow pipe cuts a stroke, before or after it covers the paper" {
  sheet = Paper(Design { kinds: 3, columns: 2, rows: 5 })
  motion = Motion { torus: sheet.torus, max_step: 6 }
  job = Job { scanner: Scanner(sheet), motion, joins: true }

  // The pen laps the paper diagonally, and moves over after each lap, so no line hides another.
  spots = List.filled_by(300, i => sheet.torus.wrap(3 * i + i / 81 * 3, 3 * i))
  var dots = copy spots
  for number, spot in spots {
    Stdin.after(1ms * (number + 1), glimpses_at(sheet, [spot]))
    if number > 0 {
      dots.append(plain_line(sheet.torus, spots[number - 1], spot))
    }
  }

  expect from_stream(Stream(none), job, Extent { width: 122, height: 61 })
    == (picture.draw(dots, sheet.torus, 122, 61), Tally { glimpses: 300 })
}
