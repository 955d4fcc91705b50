import sim
import system { FakeDisk }
import ./samples { any_paper, any_recording, as_pieces, plain_strokes }
import ./scanner { BadLine }

type SmallSize = Int where 1 <= it <= 400

with Fs, Disk, FileInfo, FileControl = FakeDisk.new()

test "each line is in one piece, whole" (sizes: List<u8>, has_mark: Bool, piece_size: SmallSize) {
  set_time_limit(120s)
  text = sizes.map(size => "x".repeat(size)).join("\n")
  file = as_pieces(if has_mark { "\u{feff}\n{text}" } else { "\n{text}" }, piece_size)
  var piece = Piece(), so_far = List<u8>()
  for number in 0..file.count() {
    file.read(number, edit piece)
    if piece.lines().is_empty() { continue }
    expect so_far.is_empty() or so_far.ends_with("\n")
    expect so_far.is_empty() or so_far.ends_with(concat(["\n", piece.lead_in()]))
    so_far.extend(piece.lines())
  }

  expect so_far == "\n{text}".bytes
}

test "it's an error if a file grows or shrinks" {
  file = as_pieces("a\nb\n", 100)
  var piece = Piece()
  file.read(0, edit piece)
  expect piece.lines() == "a\nb\n".bytes
  io.open_to_write("recording").resize(each(3, 5))
  expect file.read(0, edit piece) fails io.Error { reason: :changed, .. }
}

test "the check reports a change that it saw, even if that's then undone" {
  file = as_pieces("\n", 100)
  Disk.stat_file.answer_next(:ok(io.Stat { ..file.file.stat(), size: 2 }))
  expect file.check(Scanner(any_paper())) fails io.Error { reason: :changed, .. }
}

test "the check reports the first bad line" (line_count: u8, piece_size: SmallSize) {
  sheet = any_paper()
  var text = any_recording(sheet, line_count)
  for _ in 0..Sim.below(3) { text.insert(Sim.below(text.size + 1), '7') }

  var expected: BadLine? = none, found: BadLine? = none
  _ = plain_strokes(sheet, text) catch bad { expected = bad }
  as_pieces(text, piece_size).check(Scanner(sheet)) catch BadLine(bad) { found = bad }
  expect found == expected
}
