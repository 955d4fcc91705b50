// A recording of glimpses, from a file or from standard input.
import io
import ./jumps { Motion, Tally }
import ./pieces { Pieces, without_mark }
import ./scanner { BadLine, Scanner }
import ./tracker { Stretch, Tracker }

// A piece and what's made from it fit in a core's own cache.
const piece_size = 256 * 1024

// A file that's no larger than this takes less time to read than the other cores take to start.
const small_file_size = 2 * piece_size

// A large file can be read more than once, and on every core. Anything else is read once, in order.
pub type Recording = large_file(Pieces) | stream(io.Reader)

// Reads standard input if there's no path.
pub fn open(path: Path?) -> Recording {
  input = io.reader_or_stdin(path)
  if input.size() is some(size) and size > small_file_size {
    opened = if path is some(named) { io.open(named) } else { io.open_stdin() }

    // The path may lead to another file by now, so the size is asked for again.
    if take opened is some(file) {
      return :large_file(Pieces { size: file.size(), file, piece_size })
    }
  }

  :stream(input)
}

// Passes on the stream's stretches as they arrive.
pub fn follow<E>(
  take input: io.Reader,
  scanner: Scanner,
  motion: Motion,
  use: fn(Stretch) fails E,
) -> Tally {
  var tracker = Tracker(scanner, motion), line_count = 0
  each_block(input, lines => {
    line_count += tracker.add(lines, use) catch BadLine(bad) { fail bad.after(line_count) }
  })

  tracker.finish(use)
  tracker.tally
}

// Passes on whole lines as they arrive. Only the last may lack its newline.
fn each_block<E>(take input: io.Reader, use: fn([u8]) fails E) {
  var is_first = true
  loop {
    searched = input.buffered().size
    has_ended = input.fill(searched + 1) == searched
    text = input.buffered()
    end = if has_ended {
      searched
    } else {
      searched + 1 + (text[searched..].find_last('\n') else continue)
    }

    if end > 0 {
      use(if is_first { without_mark(text[..end]) } else { text[..end] })
    }

    if has_ended { return }
    input.skip(end)
    is_first = false
  }
}
