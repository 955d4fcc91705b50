// Draws a recording without holding all of its spots.
//
// A spot has no pixel until the frame is known, and the frame depends on which columns and rows are
// used. So the spots are gone through twice. The first time can stop as soon as every column and
// row has been used, since then the frame is the whole paper.
import io
import ./jumps { Motion, Tally }
import ./options { Extent }
import ./picture { Coverage, Frame, Picture, Pixel, Sketch }
import ./pieces { Pieces }
import ./recording
import ./relay
import ./scanner { Scanner }
import ./tape { Tape }
import ./torus { Spot }
import ./tracker { Stretch }

// Stops the first reading of a file.
data WholePaper {}

pub fn from_file(
  file: Pieces,
  scanner: Scanner,
  motion: Motion,
  room: Extent,
) -> (Picture?, Tally) {
  frame = {
    (coverage, tally) = survey(file, scanner, motion)
    coverage.frame(room.width, room.height) else return (none, tally)
  } catch WholePaper(_) {
    Frame.whole(motion.torus, room.width, room.height)
  }

  (sketch, tally) = relay.replay(
    file,
    scanner,
    motion,
    Sketch(frame),
    (stretch: Stretch, edit pixels: List<Pixel>) => frame.add_pixels(stretch, edit pixels),
    (pixels, edit drawing) => {
      if not drawing.has_room_for(pixels) { fail file.file.error(:changed) }
      drawing.add(pixels)
    },
  )

  (sketch.finish(), tally)
}

fn survey(file: Pieces, scanner: Scanner, motion: Motion) -> (Coverage, Tally) {
  relay.replay(
    file,
    scanner,
    motion,
    Coverage(motion.torus),
    (stretch: Stretch, edit spots: List<Spot>) => stretch.each_kept_run(run => spots.extend(run)),
    (spots, edit coverage) => {
      coverage.add(spots)
      if coverage.is_full() { fail WholePaper {} }
    },
  )
}

// A stream can't be read again, so its stretches are held until the frame is known.
pub fn from_stream(
  take input: io.Reader,
  scanner: Scanner,
  motion: Motion,
  room: Extent,
  mends: Bool = false,
) -> (Picture?, Tally) {
  var coverage = Coverage(motion.torus), held = Tape()
  var started: Sketch? = none
  tally = recording.judge(input, scanner, motion, mends, stretch => {
    if edit started is some(sketch) { return sketch.draw(stretch) }
    held.add(stretch)
    stretch.each_kept_run(run => coverage.add(run))
    if coverage.is_full() {
      started = sketch_of(replace(edit held, Tape()), coverage, room)
    }
  })

  sketch = take started else sketch_of(held, coverage, room)
  (sketch?.finish(), tally)
}

fn sketch_of(held: Tape, coverage: Coverage, room: Extent) -> Sketch? {
  var sketch = Sketch(try coverage.frame(room.width, room.height))
  held.play(stretch => sketch.draw(stretch))
  sketch
}
