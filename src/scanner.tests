import ./paper { Design }
import ./samples { any_paper, any_recording, glimpses_at, plain_strokes }
import ./torus { Stroke }

fn Track.strokes(self) -> List<Stroke> {
  ends = @lifts + [@spots.size]
  List.filled_by(ends.size, i => copy @spots[(if i == 0 { 0 } else { ends[i - 1] })..ends[i]])
}

fn expect_plain_answer(scanner: Scanner, text: [u8]) {
  var track = Track {}
  expected = plain_strokes(scanner.paper, text) catch bad {
    _ = scanner.scan(text, edit track) catch found {
      expect found == bad and (scanner.check(text) catch e { -e.number }) == -bad.number
      return
    }

    panic("a bad line was accepted")
  }

  expect scanner.scan(text, edit track) == text.lines().size == scanner.check(text)
  expect track.strokes() == expected
}

// Glimpses from all over the paper.
fn usual_lines(sheet: Paper, count: Size) -> List<u8> {
  glimpses_at(sheet, List.filled_by(count, i => sheet.torus.wrap(-i * 1931, i * 2359)))
}

test "a recording is read as it would be a line at a time" (line_count: u8) {
  sheet = any_paper()
  expect_plain_answer(Scanner(sheet), any_recording(sheet, line_count))
}

test "the vectors read any number of kinds, up to the largest codes" {
  kinds = each(3, 5, 7, 9)
  sheet = Paper(Design { kinds, columns: 2, rows: 5 })
  highest = model_line.replace("0", "{kinds - 1}").repeat(20)
  expect_plain_answer(Scanner(sheet), concat([highest, usual_lines(sheet, 3000)]))
}

test "a wrong byte is noticed anywhere in a batch" {
  sheet = Paper(paper.standard)
  (scanner, clean) = (Scanner(sheet), usual_lines(sheet, 34))
  byte = each(u8(0), u8('\n'), u8('\n' + 1), u8('.'), u8('/'), u8('0'), u8('4'), u8('5'), u8(0xb0))
  for at in 0..batch_reach + line_size {
    var text = copy clean
    text[at] = byte
    expect_plain_answer(scanner, text)
  }
}

test "a recording may stop at any byte" {
  sheet = Paper(paper.standard)
  (scanner, text) =
    (Scanner(sheet), concat([usual_lines(sheet, 17), "\n\n", usual_lines(sheet, 17)]))
  for end in 0..=text.size { expect_plain_answer(scanner, text[..end]) }
}

// The claims would still hold if the vectors left every line to the slow path.
test "the vectors read usual lines and blank ones themselves" {
  sheet = Paper(paper.standard)
  vectors = Scanner(sheet).vectors else panic("the standard paper has vectors")
  usual = concat([usual_lines(sheet, 37), "\n", usual_lines(sheet, 21)])
  text = concat([usual, " ".repeat(batch_reach)])
  var track = Track {}, line_count: Size = 0
  expect looks_usual(text) and vectors.is_all_usual(load_batch(text[..batch_reach]))
  expect vectors.scan(text, edit track) == usual.size
  expect vectors.skip(text, edit line_count) == usual.size
}
