// A recording of glimpses, from a file or from standard input.
part proofs/recording

import io
import ./jumps { Motion, Sighting }
import ./meaning { Line, is_line_start }
import ./mender { Mender }
import ./options { Canvas, Judging }
import ./paper { Paper }
import ./pieces { Pieces, unmarked, without_mark }
import ./rulings { Case }
import ./scanner { BadLine, Scanner }
import ./stamps { Stamp }
import ./stretches { Stretch }
import ./tallies { Tally }
import ./tracker { Future, Tracker }

// A piece and what's made from it fit in a core's own cache.
const piece_size = 256 * 1024

// A file that's no larger than this takes less time to read than the other cores take to start.
const small_file_size = 2 * piece_size

// Mended answers are passed on so many at a time.
const batch_lines = 4096

// What the command line asks to have done with a recording.
pub data Job { scanner: Scanner, motion: Motion, mends: Bool = false, joins: Bool = false }

// `locate` has no canvas.
pub fn Job.new(paper: Paper, judging: Judging, canvas: Canvas = Canvas {}) -> Job {
  Job {
    scanner: Scanner(paper),
    motion: judging.motion(paper),
    mends: judging.mend,
    joins: canvas.join,
  }
}

// The mender and the joiner can't start in the middle of a recording, as the tracker can.
fn Job.needs_order(self) -> Bool { @mends or @joins }

// A large file can be read more than once, and on every core. Anything else is read once, in order.
pub type Recording = large_file(Pieces) | stream(Stream)

// Only `judge` can read one, so no reading goes without the check of its stamp.
pub type Stream { input: io.Reader, file: io.File?, stamp: Stamp? }

// Reads standard input if there's no file.
pub fn Stream.new(take file: io.File?) -> Stream {
  stamp = Stamp.of_input(file)
  input = if file is some(opened) { opened.reader() } else { io.stdin() }
  Stream { input, file, stamp }
}

// Reads standard input if there's no path.
pub fn open(path: Path?, job: Job) -> Recording {
  opened = if path is some(named) { io.open(named) } else { io.open_stdin() }
  file = take opened else return :stream(Stream(none))
  if not job.needs_order()
      and Stamp.of(file.stat()) is some(stamp)
      and stamp.size > small_file_size {
    return :large_file(Pieces { file, stamp, piece_size })
  }

  :stream(Stream(file))
}

// Passes on the stream's stretches as they arrive. Fails if it's a file that changes meanwhile.
pub fn judge<E>(take stream: Stream, job: Job, use: fn(Stretch) fails E) -> Tally {
  Stream { input, file, stamp } = take stream
  changed = io.Error { path: input.name, reason: :changed }
  tally = (if job.mends {
    mend(input, job.scanner.paper, job.motion, use)
  } else {
    follow(input, job.scanner, job.motion, use)
  }) catch e {
    // A change may be what left a bad line. To an `io.Reader`, a file that has shrunk is `busy`.
    has_shrunk = stamp is not none and e is io.Error { reason: :busy, .. }
    if has_shrunk or Stamp.of_input(file) != stamp { fail changed }
    fail e
  }

  if Stamp.of_input(file) != stamp { fail changed }
  tally
}

fn mend<E>(take input: io.Reader, paper: Paper, motion: Motion, use: fn(Stretch) fails E) -> Tally {
  var mender = Mender(paper, motion), answers = List<Sighting?>(), tally = Tally {}
  var number: Size = 0
  while input.read_until('\n') is some(bytes) {
    number += 1
    line = if number == 1 { without_mark(bytes) } else { bytes[..] }
    mender.add_line(line, edit answers) catch problem { fail BadLine { number, problem } }
    if answers.size < batch_lines { continue }
    tally.add(pass_on(answers, use))
    answers.clear()
  }

  mender.end_stroke(edit answers)
  tally.add(pass_on(answers, use))
  tally
}

fn pass_on<E>(answers: [Sighting?], use: fn(Stretch) fails E) -> Tally {
  (spots, marks) = stretches.spots_and_marks(answers)
  stretch = Stretch(spots, marks)
  use(stretch)
  stretch.tally()
}

fn follow<E>(
  take input: io.Reader,
  scanner: Scanner,
  motion: Motion,
  use: fn(Stretch) fails E,
) -> Tally {
  claim never uses files except [files.read, use]

  // Its stretches have the right answers for all that the stream holds, however that arrives.
  claim every contents: List<u8> {
    if succeeds and is_source_of(input.name, input.end, contents) and input.position() == 0 {
      case = Case { motion, lines: scanner.lines_in(unmarked(contents)) }
      not case.lines.has(:bad)
        and result.counts(case.answers())
        and any Tracker.finish(done, _) returned _ { done.answered == case.answers() }
    }
  }

  var tracker = Tracker(scanner, motion), line_count = 0, has_ended = false
  while not has_ended {
    invariant tracker.is_ready() and tracker.reads_with(scanner)
    invariant input.name == old input.name and input.end == old input.end
    invariant every contents: List<u8> {
      if is_source_of(input.name, input.end, contents) and (old input).position() == 0 {
        has_taken(tracker, scanner, motion, contents, input.position())
          and if has_ended {
            input.position() == contents.size
          } else {
            is_line_start(contents, input.position())
          }
      }
    }

    // A block has whole lines. Only the last may lack its newline.
    searched = input.buffered().size
    has_ended = input.fill(searched + 1) == searched
    text = input.buffered()
    end = if has_ended {
      searched
    } else {
      searched + 1 + (text[searched..].find_last('\n') else continue)
    }

    if end == 0 { continue }
    block = if input.position() == 0 { without_mark(text[..end]) } else { text[..end] }
    spec earlier = tracker
    line_count += tracker.add(block, use) catch BadLine(bad) { fail bad.after(line_count) }
    prove every contents: List<u8> {
      if is_source_of(input.name, input.end, contents) and (old input).position() == 0 {
        has_taken(tracker, scanner, motion, contents, input.position() + end)
      }
    } by {
      prove text[..end] == contents[input.position()..input.position() + end]
      block_is_taken(earlier, tracker, scanner, motion, contents, input.position(), end, block)
    }

    input.skip(end)
  }

  tracker.finish(use)
  prove every contents: List<u8> {
    if is_source_of(input.name, input.end, contents) and (old input).position() == 0 {
      tracker.answered
        == Case {
          motion,
          lines: scanner.lines_in(unmarked(contents)) + Future { lines: [] }.lines,
        }.answers()
    }
  }

  tracker.tally
}

// Whether all that was read under this name agrees with these contents.
spec fn is_source_of(name: Str, limit: Int, contents: [u8]) -> Bool {
  contents.size <= limit and io.holds(name, contents)
}
