// dotpen: reads the command line and the input, and writes what the other modules work out.
import cli
import io
import ./demo
import ./locating
import ./options { Canvas, Doodling, Extent, Judging, Options, Patch }
import ./paper { DesignError, Paper }
import ./printing
import ./recording { Job }
import ./redrawing
import ./scanner { BadLine }
import ./tallies { Tally }
import ./torus { Spot, Stroke }

// How much of the paper is printed unless the user says.
const screenful = Extent { width: 40, height: 16 }

// Each case has the message for the user.
type Failure =
  | bad_option(LogLine)
  | bad_glimpse(LogLine)
  | read_failed(LogLine)
  | write_failed(LogLine)

fn main() -> u8 {
  given = cli.read<Options>("dotpen", prints_help: false) catch e {
    if e.reason != :help { return cli.report(e) }
    print(add => for line in e.help { add("{line}\n") }) catch failure { return report(failure) }
    return 0
  }

  run(given) catch failure { return report(failure) }
  0
}

// Returns the exit code.
fn report(failure: Failure) -> u8 {
  match failure {
    :bad_option(message) => cli.report(cli.invalid("dotpen", message))
    :bad_glimpse(message) => io.report(1, "dotpen: {message}")
    :read_failed(message) => io.report(2, "dotpen: {message}")
    :write_failed(message) => io.report(3, "dotpen: the output is incomplete: {message}")
  }
}

fn run(given: Options) {
  sheet = Paper(given.design()) catch e { fail Failure.bad_option(e.message) }
  match given.command else :demo(Doodling {}, Judging {}, Canvas {}) {
    :demo(doodling, judging, canvas) => {
      check_on_paper(sheet, doodling.at)
      if doodling.unread is not none and not judging.mend {
        fail Failure.bad_option("the demo needs --mend to use --unread")
      }

      print(add => add(demo.tour(sheet, doodling, judging, canvas)))
    }
    :paper(patch) => print_paper(sheet, patch)
    :pen(doodling, answer) => {
      check_on_paper(sheet, doodling.at)
      strokes = doodling.strokes(sheet.torus)
      if answer.truth { print_spots(strokes) } else { print_glimpses(sheet, strokes, doodling) }
    }
    :locate(file, judging) => locate(sheet, file?.path(), judging)
    :draw(file, judging, canvas) => redraw(sheet, file?.path(), judging, canvas)
  }
}

fn print_paper(sheet: Paper, patch: Patch) {
  check_on_paper(sheet, patch.at)
  whole = Extent { width: sheet.torus.width, height: sheet.torus.height }
  size = patch.size else if patch.whole { whole } else { whole.cropped(screenful) }
  style: printing.Style = if patch.digits { :digits } else { :symbols }
  print(add => {
    for down in 0..size.height {
      start = sheet.torus.wrap(patch.at.x, patch.at.y + down)
      add("{printing.row(sheet, start, size.width, style)}\n")
    }
  })

  io.print_error(printing.describe(sheet))
}

fn print_glimpses(sheet: Paper, strokes: [Stroke], doodling: Doodling) {
  var toy = doodling.pen(sheet)
  print(add => toy.trace(sheet, strokes, line => add(line)))
}

fn locate(sheet: Paper, file: Path?, judging: Judging) {
  job = Job(sheet, judging)
  tally = reading(() => locating.from_input(file, job, lines => print(add => add(lines))))
  print_summary(tally, judging)
}

fn redraw(sheet: Paper, file: Path?, judging: Judging, canvas: Canvas) {
  job = Job(sheet, judging, canvas)
  (found, tally) = reading(() => redrawing.from_input(file, job, canvas.size))
  if found is some(drawn) {
    print(add => add(drawn.text))
    io.print_error(drawn.caption())
  }

  print_summary(tally, judging)
}

fn print_summary(tally: Tally, judging: Judging) {
  io.print_error(tally.summary(judging))
  if tally.hint(judging) is some(hint) { io.print_error(hint) }
}

fn reading<T: Owned>(work: fn() -> T fails BadLine | io.Error | Failure) -> T {
  work() catch e {
    fail match e {
      BadLine(bad) => Failure.bad_glimpse("line {bad.number}: {bad.problem.message}")
      io.Error(error) => Failure.read_failed("{error}")
      Failure(failure) => failure
    }
  }
}

fn print_spots(strokes: [Stroke]) {
  print(add => {
    for number, stroke in strokes {
      if number > 0 { add("\n") }
      for spot in stroke { add("{spot}\n") }
    }
  })
}

fn check_on_paper(sheet: Paper, at: Spot) {
  if sheet.torus.has(at) { return }
  fail Failure.bad_option(
    "--at is off the paper, which is {sheet.torus.width}x{sheet.torus.height}"
  )
}

fn print(fill: fn(fn([u8]) fails io.Error) fails io.Error) {
  io.with_stdout(fill) catch e { fail Failure.write_failed("{e}") }
}
