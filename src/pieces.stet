// Cuts a file into pieces of whole lines, each of which can be read without the others.
import cores
import io
import ./meaning { is_line_start }
import ./scanner { Scanner }
import ./stamps { Stamp }

// Enough to hold a few dozen lines of any window.
const lead_in_size = 1024

// How far past its end a piece is read at first, to find where its last line stops.
const overhang = 64

pub type PieceSize = Size where it >= 1

// A read fails unless the file still has this stamp afterward, so the pieces are all of one
// version.
pub data Pieces { file: io.File, stamp: Stamp, piece_size: PieceSize }

// A piece has the lines that start in its share of the file. Its lead-in has some that come before.
pub type Piece { bytes: List<u8> = [], start: Size = 0, end: Size = 0 }

pub fn Piece.new() -> Piece { Piece {} }

pub fn Piece.lines(self) -> [u8] {
  if @start == 0 { without_mark(@bytes[..@end]) } else { @bytes[@start..@end] }
}

pub fn Piece.lead_in(self) -> [u8] { @bytes[..@start].cut('\n').1 else @bytes[..0] }

pub fn Pieces.count(self) -> Size {
  // The pieces go from the file's first byte to its last, so no line is left out.
  claim every contents: List<u8> {
    if contents.size == @stamp.size {
      @cut(contents, 0) == 0 and @cut(contents, result) == contents.size
    }
  }

  @stamp.size.ceil_div(@piece_size)
}

// Where a piece's lines start, which is where those of the one before end.
spec fn Pieces.cut(self, contents: [u8], number: Int) -> Int {
  claim 0 <= result <= contents.size
    and (result == contents.size or is_line_start(contents, result))

  share = number * @piece_size
  if share <= 0 { return 0 }
  if share >= contents.size { return contents.size }
  min(share + contents[share - 1..].find_or_end('\n'), contents.size)
}

proof fn cut_is_at(file: Pieces, contents: [u8], number: Int, newline: Int) {
  spec share = min(number * file.piece_size, contents.size)

  require 1 <= share <= newline + 1, newline <= contents.size
  require every at in share - 1..newline { contents[at] != '\n' }

  claim file.cut(contents, number)
    == min(newline + 1 + contents[newline..].find_or_end('\n'), contents.size)
}

// Whether the file has held just these bytes, each time that it was read.
spec fn Pieces.holds(self, contents: [u8]) -> Bool {
  contents.size == @stamp.size and io.holds(@file.name, contents)
}

// Whether so many bytes are those of the file, from `base` on.
spec fn is_copy(bytes: [u8], count: Int, contents: [u8], base: Int) -> Bool {
  0 <= count <= bytes.size
    and 0 <= base <= contents.size - count
    and every at in base..base + count { bytes[at - base] == contents[at] }
}

// Reads into the memory that the piece already has.
pub fn Pieces.read(self, number: Size, edit piece: Piece) {
  require number < @count()
  claim never uses files except [files.read]

  // So each line of the file is in one piece, whole.
  claim every contents: List<u8> {
    if succeeds and @holds(contents) {
      own = contents[@cut(contents, number)..@cut(contents, number + 1)]
      piece.lines() == if number == 0 { unmarked(own) } else { own }
    }
  }

  // The other offsets count from `base`.
  base = max(number * @piece_size - lead_in_size, 0)
  (from, file_end) = (number * @piece_size - base, @stamp.size - base)
  to = min(from + @piece_size, file_end)
  edit bytes = piece.bytes
  var filled = min(to + overhang, file_end)
  @fill(edit bytes, base, 0, filled)

  start = if number == 0 { 0 } else { from + bytes[from - 1..to - 1].find_or_end('\n') }
  prove every contents: List<u8> {
    if @holds(contents) {
      @cut(contents, number) == if start == to { @cut(contents, number + 1) } else { base + start }
    }
  } by {
    if number > 0 {
      prove every at in base + from - 1..base + start - 1 { contents[at] != '\n' } by {
        prove bytes[from - 1..to - 1][at - base - (from - 1)] != '\n'
      }

      cut_is_at(self, contents, number, base + start - 1)
      if start == to { cut_is_at(self, contents, number + 1, base + start - 1) }
    }
  }

  if start == to {
    (piece.start, piece.end) = (0, 0)
    return
  }

  var newline = to - 1 + bytes[to - 1..filled].find_or_end('\n')
  while newline == filled and filled < file_end {
    invariant to - 1 <= newline <= filled <= min(file_end, bytes.size) and to <= filled
    invariant newline == filled or bytes[newline] == '\n'
    invariant every contents: List<u8> {
      if @holds(contents) {
        is_copy(bytes, filled, contents, base)
          and every at in base + to - 1..base + newline { contents[at] != '\n' }
      }
    }

    filled = min(2 * filled, file_end)
    @fill(edit bytes, base, newline, filled)
    newline += bytes[newline..filled].find_or_end('\n')
  }

  prove every contents: List<u8> {
    if @holds(contents) {
      @cut(contents, number + 1) == base + min(newline + 1, filled)
    }
  } by {
    cut_is_at(self, contents, number + 1, base + newline)
  }

  prove every contents: List<u8> {
    if @holds(contents) {
      bytes[start..min(newline + 1, filled)]
        == contents[@cut(contents, number)..@cut(contents, number + 1)]
    }
  }

  (piece.start, piece.end) = (start, min(newline + 1, filled))
}

fn Pieces.fill(self, edit bytes: List<u8>, base: Size, from: Size, to: Size) {
  claim every contents: List<u8> {
    if succeeds
        and @holds(contents)
        and base + to <= @stamp.size
        and is_copy(old bytes, from, contents, base) {
      is_copy(bytes, to, contents, base)
    }
  }

  bytes.grow_to(to, 0)
  if @file.read_at(base + from, edit bytes[from..to]) < to - from { fail @file.error(:changed) }
  @check_unchanged()
}

pub fn Pieces.check_unchanged(self) {
  if Stamp.of(@file.stat()) != @stamp { fail @file.error(:changed) }
}

type Counter { count: Size = 0 }

locked port PieceNumbers = Counter { next }

fn Counter.next(edit self) -> Size { replace(edit @count, @count + 1) }

// Fails at the first line that isn't a glimpse. It uses every core.
pub fn Pieces.check(self, scanner: Scanner) {
  if stamps.first_try(() => @check_out_of_order(scanner)) { return }

  // Only reading in order shows which line is the first, and what its number is.
  var piece = Piece(), line_count = 0
  for number in 0..@count() {
    @read(number, edit piece)
    line_count += scanner.check(piece.lines()) catch bad { fail bad.after(line_count) }
  }
}

fn Pieces.check_out_of_order(self, scanner: Scanner) {
  with PieceNumbers = Counter {} {
    cores.each(min(cores.count(), @count()), _ => {
      var piece = Piece()
      loop {
        number = PieceNumbers.next()
        if number >= @count() { break }
        @read(number, edit piece)
        _ = scanner.check(piece.lines())
      }
    })
  }
}

// A byte-order mark that has nothing after it still makes a line, which is blank.
pub spec fn unmarked(text: [u8]) -> [u8] {
  if not (text.size >= 3 and text[0] == 0xef and text[1] == 0xbb and text[2] == 0xbf) {
    return text
  }

  if text.size == 3 { "\n" } else { text[3..] }
}

// Drops a byte-order mark.
pub fn without_mark(start: [u8]) -> [u8] {
  claim result == unmarked(start)

  rest = start.strip_prefix("\u{feff}") else return start
  if rest.is_empty() { "\n" } else { rest }
}
