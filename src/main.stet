// dotpen: reads the command line and the input, and writes what the other modules work out.
import cli
import io
import ./demo
import ./jumps { Motion }
import ./listing
import ./options { Canvas, Doodling, Extent, Judging, Options, Patch }
import ./paper { DesignError, Paper }
import ./pieces { Pieces }
import ./printing
import ./recording { Stream }
import ./redrawing
import ./relay
import ./scanner { BadLine, Scanner }
import ./stretches { Stretch }
import ./tallies { Tally }
import ./tape { Tape }
import ./torus { Spot, Stroke }

// How much of the paper is printed unless the user says.
const screenful = Extent { width: 40, height: 16 }

// Each case has the message for the user.
type Failure =
  | bad_option(LogLine)
  | bad_glimpse(LogLine)
  | read_failed(LogLine)
  | write_failed(LogLine)

fn main() -> u8 {
  given = cli.read<Options>("dotpen", prints_help: false) catch e {
    if e.reason != :help { return cli.report(e) }
    print(add => for line in e.help { add("{line}\n") }) catch failure { return report(failure) }
    return 0
  }

  run(given) catch failure { return report(failure) }
  0
}

// Returns the exit code.
fn report(failure: Failure) -> u8 {
  match failure {
    :bad_option(message) => cli.report(cli.invalid("dotpen", message))
    :bad_glimpse(message) => io.report(1, "dotpen: {message}")
    :read_failed(message) => io.report(2, "dotpen: {message}")
    :write_failed(message) => io.report(3, "dotpen: the output is incomplete: {message}")
  }
}

fn run(given: Options) {
  sheet = Paper(given.design()) catch e { fail Failure.bad_option(e.message) }
  match given.command else :demo(Doodling {}, Judging {}, Canvas {}) {
    :demo(doodling, judging, canvas) => {
      check_on_paper(sheet, doodling.at)
      if doodling.unread is not none and not judging.mend {
        fail Failure.bad_option("the demo needs --mend to use --unread")
      }

      print(add => add(demo.tour(sheet, doodling, judging, canvas)))
    }
    :paper(patch) => print_paper(sheet, patch)
    :pen(doodling, answer) => {
      check_on_paper(sheet, doodling.at)
      strokes = doodling.strokes(sheet.torus)
      if answer.truth { print_spots(strokes) } else { print_glimpses(sheet, strokes, doodling) }
    }
    :locate(file, judging) => locate(sheet, file?.path(), judging)
    :draw(file, judging, canvas) => redraw(sheet, file?.path(), judging, canvas)
  }
}

fn print_paper(sheet: Paper, patch: Patch) {
  check_on_paper(sheet, patch.at)
  whole = Extent { width: sheet.torus.width, height: sheet.torus.height }
  size = patch.size else if patch.whole { whole } else { whole.cropped(screenful) }
  style: printing.Style = if patch.digits { :digits } else { :symbols }
  print(add => {
    for down in 0..size.height {
      start = sheet.torus.wrap(patch.at.x, patch.at.y + down)
      add("{printing.row(sheet, start, size.width, style)}\n")
    }
  })

  io.print_error(printing.describe(sheet))
}

fn print_glimpses(sheet: Paper, strokes: [Stroke], doodling: Doodling) {
  var toy = doodling.pen(sheet)
  print(add => toy.trace(sheet, strokes, line => add(line)))
}

fn locate(sheet: Paper, file: Path?, judging: Judging) {
  (scanner, motion) = (Scanner(sheet), Motion { torus: sheet.torus, max_step: judging.max_step })
  tally = reading(() => match recording.open(file, judging.mend) {
    :large_file(pieces) => locate_in_file(pieces, scanner, motion)
    :stream(input) => locate_in_stream(input, scanner, motion, judging.mend)
  })

  print_summary(tally, judging)
}

// Nothing is printed if any line is bad, so all of them are checked first.
fn locate_in_file(file: Pieces, scanner: Scanner, motion: Motion) -> Tally {
  file.check(scanner)
  longest = listing.longest_line(motion.torus)
  (_, tally) = relay.replay(
    file,
    scanner,
    motion,
    (),
    (stretch: Stretch, edit lines: List<u8>) => listing.write(stretch, longest, edit lines),
    (lines, edit _) => print(add => add(lines)),
  )

  // More cores read further ahead of the printing, and that mustn't decide whether a change counts.
  file.check_unchanged()
  tally
}

// For the same reason, the answers are held until the stream ends.
fn locate_in_stream(take input: Stream, scanner: Scanner, motion: Motion, mends: Bool) -> Tally {
  var held = Tape(), lines = List<u8>()
  tally = recording.judge(input, scanner, motion, mends, stretch => held.add(stretch))
  longest = listing.longest_line(motion.torus)
  print(add => held.play(stretch => {
    lines.clear()
    listing.write(stretch, longest, edit lines)
    add(lines)
  }))

  tally
}

fn redraw(sheet: Paper, file: Path?, judging: Judging, canvas: Canvas) {
  (scanner, motion) = (Scanner(sheet), Motion { torus: sheet.torus, max_step: judging.max_step })
  (found, tally) = reading(() => match recording.open(file, judging.mend or canvas.join) {
    :large_file(pieces) => redrawing.from_file(pieces, scanner, motion, canvas.size)
    :stream(input) =>
      redrawing.from_stream(input, scanner, motion, canvas.size, judging.mend, canvas.join)
  })

  if found is some(drawn) {
    print(add => add(drawn.text))
    io.print_error(drawn.caption())
  }

  print_summary(tally, judging)
}

fn print_summary(tally: Tally, judging: Judging) {
  io.print_error(tally.summary(judging.mend))
  if not tally.has_many_flags() { return }
  speed = judging.max_step.with_noun("dot", "dots")
  io.print_error(
    "The top speed is {speed} for each glimpse. If the pen moves faster, try a larger --max-step."
  )
}

fn reading<T: Owned>(work: fn() -> T fails BadLine | io.Error | Failure) -> T {
  work() catch e {
    fail match e {
      BadLine(bad) => Failure.bad_glimpse("line {bad.number}: {bad.problem.message}")
      io.Error(error) => Failure.read_failed("{error}")
      Failure(failure) => failure
    }
  }
}

fn print_spots(strokes: [Stroke]) {
  print(add => {
    for number, stroke in strokes {
      if number > 0 { add("\n") }
      for spot in stroke { add("{spot}\n") }
    }
  })
}

fn check_on_paper(sheet: Paper, at: Spot) {
  if sheet.torus.has(at) { return }
  fail Failure.bad_option(
    "--at is off the paper, which is {sheet.torus.width}x{sheet.torus.height}"
  )
}

fn print(fill: fn(fn([u8]) fails io.Error) fails io.Error) {
  io.with_stdout(fill) catch e { fail Failure.write_failed("{e}") }
}
