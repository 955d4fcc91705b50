// Draws a recording without holding all of its spots.
//
// A spot has no pixel until the frame is known, and the frame depends on which columns and rows are
// used. So the spots are gone through twice. The first time can stop as soon as every column and
// row has been used, since then the frame is the whole paper.
import ./joining { Joiner }
import ./options { Extent }
import ./picture { Coverage, Frame, Picture, Pixel, Sketch }
import ./pieces { Pieces }
import ./recording { Job, Stream }
import ./relay
import ./stretches { Stretch }
import ./tallies { Tally }
import ./tape { Tape }
import ./torus { Spot, Torus }

// Stops the first reading of a file.
data WholePaper {}

// Reads standard input if there's no path. There's no picture if nothing is kept.
pub fn from_input(path: Path?, job: Job, room: Extent) -> (Picture?, Tally) {
  match recording.open(path, job) {
    :large_file(pieces) => from_file(pieces, job, room)
    :stream(input) => from_stream(input, job, room)
  }
}

fn from_file(file: Pieces, job: Job, room: Extent) -> (Picture?, Tally) {
  frame = {
    (coverage, tally) = survey(file, job)
    coverage.frame(room.width, room.height) else return (none, tally)
  } catch WholePaper(_) {
    Frame.whole(job.motion.torus, room.width, room.height)
  }

  (sketch, tally) = relay.replay(
    file,
    job.scanner,
    job.motion,
    Sketch(frame),
    (stretch: Stretch, edit pixels: List<Pixel>) => frame.add_pixels(stretch, edit pixels),
    (pixels, edit drawing) => {
      // The frame shows every spot that the first reading kept. So a pixel beyond it means that the
      // file was rewritten in between, though it kept its stamp.
      if not drawing.has_room_for(pixels) { fail file.file.error(:changed) }
      drawing.add(pixels)
    },
  )

  (sketch.finish(), tally)
}

fn survey(file: Pieces, job: Job) -> (Coverage, Tally) {
  relay.replay(
    file,
    job.scanner,
    job.motion,
    Coverage(job.motion.torus),
    (stretch: Stretch, edit spots: List<Spot>) => stretch.each_kept_run(run => spots.extend(run)),
    (spots, edit coverage) => {
      coverage.add(spots)
      if coverage.is_full() { fail WholePaper {} }
    },
  )
}

// A stream can't be read again, so its stretches are held until the frame is known. The lines that
// join its points may have far more dots than it has glimpses, so they're worked out again instead.
fn from_stream(take input: Stream, job: Job, room: Extent) -> (Picture?, Tally) {
  fresh = Tracer { torus: job.motion.torus, joiner: if job.joins { Joiner() } else { none } }
  var coverage = Coverage(job.motion.torus), held = Tape(), tracer = copy fresh
  var started: Sketch? = none
  tally = recording.judge(input, job, stretch => {
    if edit started is some(sketch) { return tracer.trace(stretch, dots => sketch.draw(dots)) }
    held.add(stretch)
    tracer.trace(stretch, dots => dots.each_kept_run(run => coverage.add(run)))
    if coverage.is_full() {
      started = sketch_of(replace(edit held, Tape()), fresh, coverage, room)
    }
  })

  sketch = take started else sketch_of(held, fresh, coverage, room)
  (sketch?.finish(), tally)
}

fn sketch_of(held: Tape, fresh: Tracer, coverage: Coverage, room: Extent) -> Sketch? {
  var sketch = Sketch(try coverage.frame(room.width, room.height)), tracer = copy fresh
  held.play(stretch => tracer.trace(stretch, dots => sketch.draw(dots)))
  sketch
}

// Follows a recording from its start. It has a joiner if the points are to be joined.
type Tracer { torus: Torus, joiner: Joiner? }

// Passes on all that's drawn for the next stretch: itself, and then each line to one of its points.
fn Tracer.trace(edit self, stretch: Stretch, use: fn(Stretch)) {
  use(stretch)
  edit joiner = @joiner else return
  for join in joiner.add(stretch.unpack()) { use(Stretch(join.dots(@torus), [])) }
}
