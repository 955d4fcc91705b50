// Cuts a file into pieces of whole lines, each of which can be read without the others.
import cores
import io
import ./scanner { Scanner }

// Enough to hold a few dozen lines of any window.
const lead_in_size = 1024

// How far past its end a piece is read at first, to find where its last line stops.
const overhang = 64

pub type PieceSize = Size where it >= 1

// Only the first `size` bytes are ever read, even if the file grows.
pub data Pieces { file: io.File, size: Size, piece_size: PieceSize }

// A piece has the lines that start in its share of the file. Its lead-in has some that come before.
pub type Piece { bytes: List<u8> = [], start: Size = 0, end: Size = 0 }

pub fn Piece.new() -> Piece { Piece {} }

pub fn Piece.lines(self) -> [u8] {
  if @start == 0 { without_mark(@bytes[..@end]) } else { @bytes[@start..@end] }
}

pub fn Piece.lead_in(self) -> [u8] { @bytes[..@start].cut('\n').1 else @bytes[..0] }

pub fn Pieces.count(self) -> Size { @size.ceil_div(@piece_size) }

// Reads into the memory that the piece already has.
pub fn Pieces.read(self, number: Size, edit piece: Piece) {
  require number < @count()

  // The other offsets count from `base`.
  base = max(number * @piece_size - lead_in_size, 0)
  (from, file_end) = (number * @piece_size - base, @size - base)
  to = min(from + @piece_size, file_end)
  edit bytes = piece.bytes
  var filled = min(to + overhang, file_end)
  @fill(edit bytes, base, 0, filled)

  start = if number == 0 { 0 } else { from + bytes[from - 1..to - 1].find_or_end('\n') }
  if start == to {
    (piece.start, piece.end) = (0, 0)
    return
  }

  var newline = to - 1 + bytes[to - 1..filled].find_or_end('\n')
  while newline == filled and filled < file_end {
    filled = min(2 * filled, file_end)
    @fill(edit bytes, base, newline, filled)
    newline += bytes[newline..filled].find_or_end('\n')
  }

  (piece.start, piece.end) = (start, min(newline + 1, filled))
}

fn Pieces.fill(self, edit bytes: List<u8>, base: Size, from: Size, to: Size) {
  bytes.grow_to(to, 0)

  // A file that has shrunk is `busy`, as it is to an `io.Reader`.
  if @file.read_at(base + from, edit bytes[from..to]) < to - from { fail @file.error(:busy) }
}

type Counter { count: Size = 0 }

locked port PieceNumbers = Counter { next }

fn Counter.next(edit self) -> Size { replace(edit @count, @count + 1) }

// Fails at the first line that isn't a glimpse. It uses every core.
pub fn Pieces.check(self, scanner: Scanner) {
  with PieceNumbers = Counter {} {
    cores.each(min(cores.count(), @count()), _ => {
      var piece = Piece()
      loop {
        number = PieceNumbers.next()
        if number >= @count() { break }
        @read(number, edit piece)
        _ = scanner.check(piece.lines())
      }
    })
  } catch _ {
    // Only reading in order shows which line is the first, and what its number is.
    var piece = Piece(), line_count = 0
    for number in 0..@count() {
      @read(number, edit piece)
      line_count += scanner.check(piece.lines()) catch bad { fail bad.after(line_count) }
    }
  }
}

// Drops a byte-order mark. One that has nothing after it still makes a line, which is blank.
pub fn without_mark(start: [u8]) -> [u8] {
  rest = start.strip_prefix("\u{feff}") else return start
  if rest.is_empty() { "\n" } else { rest }
}
