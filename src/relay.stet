// Works through a large file's pieces on every core.
//
// A verdict can depend on any earlier glimpse of its stroke, but in practice only on the last few.
// So a core guesses how the stroke stands from its piece's lead-in, and does the work, which is a
// *leg*. A baton then goes from leg to leg with the truth, and a leg whose guess was wrong is run
// again. So the answers are always those of one core that reads the file in order.
//
// This is much like `cores.fold`, but it uses the same few buffers throughout.
import cores
import io
import tasks
import ./jumps { Motion }
import ./pieces { Piece, Pieces }
import ./scanner { BadLine, Scanner }
import ./stamps
import ./stretches { Stretch }
import ./tallies { Tally }
import ./tracker { OpenStroke, Tracker }

// With a leg for each core and these, a core can usually carry on while its last leg waits.
const spare_legs = 4

// What some pieces have come to.
data Outcome { stroke: OpenStroke = OpenStroke(), line_count: Size = 0, tally: Tally = Tally {} }

data Leg<T> {
  number: Size,
  items: List<T>,
  guess: OpenStroke? = none,
  outcome: Outcome = Outcome {},
}

// Whichever core has the baton delivers the next leg's items to the total.
data Baton<S> { so_far: Outcome, total: S }

type Start<T> = run(Leg<T>) | wait | done

// A core that's given the baton also gets the leg that's due.
port Relay<T: Owned, S: Owned> {
  start() -> Start<T>
  hand_in(take leg: Leg<T>) -> (Baton<S>, Leg<T>)?
  pass_on(take baton: Baton<S>, take spent: List<T>) -> (Baton<S>, Leg<T>)?
  finish() -> Baton<S>
}

locked type Race<T: Owned, S: Owned> {
  piece_count: Size,
  buffers: List<List<T>>,  // A leg can't start without one.
  baton: Baton<S>?,
  started: Size = 0,
  delivered: Size = 0,
  waiting: List<Leg<T>> = [],
}

const buffer_freed = tasks.Notify.new()

Race is Relay<T, S> {
  fn start(edit self) -> Start<T> {
    if @started == @piece_count { return :done }
    items = @buffers.pop() else return :wait
    @started += 1
    :run(Leg { number: @started - 1, items })
  }

  fn hand_in(edit self, take leg: Leg<T>) -> (Baton<S>, Leg<T>)? {
    @waiting.push(leg)
    @next_to_deliver()
  }

  fn pass_on(edit self, take baton: Baton<S>, take spent: List<T>) -> (Baton<S>, Leg<T>)? {
    @baton = baton
    @delivered += 1
    @buffers.push(spent)
    buffer_freed.wake_all()
    @next_to_deliver()
  }

  fn finish(edit self) -> Baton<S> {
    if @delivered < @piece_count { panic("a piece wasn't delivered") }
    @baton.take() else panic("the last core hands the baton back")
  }
}

fn Race.next_to_deliver<T: Owned, S: Owned>(edit self) -> (Baton<S>, Leg<T>)? {
  at = try @waiting.find_where(leg => leg.number == @delivered)
  (try @baton.take(), @waiting.swap_remove(at))
}

// `prepare` turns stretches into items, on all cores at once, and may be called again for the same
// lines. `deliver` adds the items to the total, in order.
pub fn replay<T: Plain, S: Copy + Owned, E: Copy>(
  file: Pieces,
  scanner: Scanner,
  motion: Motion,
  take total: S,
  prepare: concurrent fn(Stretch, edit List<T>),
  deliver: concurrent fn([T], edit S) fails E,
) -> (S, Tally) {
  core_count = min(cores.count(), file.count())
  buffers = List.filled(core_count + spare_legs, List<T>())
  with Relay<T, S> = Race<T, S> {
    piece_count: file.count(),
    buffers,
    baton: Baton { so_far: Outcome {}, total },
  } {
    cores.each(core_count, _ => {
      var runner = Runner { file, tracker: Tracker(scanner, motion) }
      while take start_leg<T, S>() is some(started) {
        var leg = started

        // A failure counts as a wrong guess, so that it's reported in its turn.
        if not stamps.first_try(() => runner.run(edit leg, none, prepare)) { leg.guess = none }

        var next = Relay<T, S>.hand_in(leg)
        while take next is some((given, ready)) {
          var baton = given, due = ready
          runner.rerun_if_wrong(edit due, baton.so_far, prepare)
          deliver(due.items, edit baton.total)
          baton.so_far.add(take due.outcome)
          next = Relay<T, S>.pass_on(baton, take due.items)
        }
      }
    })

    last = Relay<T, S>.finish()
    (take last.total, last.so_far.tally)
  }
}

fn Outcome.add(edit self, take next: Outcome) {
  @line_count += next.line_count
  @tally.add(next.tally)
  @stroke = take next.stroke
}

// Returns none if every leg has started, or another core has failed.
fn start_leg<T: Owned, S: Owned>() -> Leg<T>? {
  :ok(:run(leg)) = buffer_freed.wait_for_item(() => {
    start = Relay<T, S>.start()
    if start is :wait { none } else { start }
  }) else return none

  leg
}

type Runner { file: read Pieces, tracker: Tracker, piece: Piece = Piece() }

// Guesses the stroke if it isn't known.
fn Runner.run<T: Plain>(
  edit self,
  edit leg: Leg<T>,
  known: OpenStroke?,
  prepare: fn(Stretch, edit List<T>),
) {
  @file.read(leg.number, edit @piece)
  stroke = known else @tracker.stroke_after(@piece.lead_in())
  @tracker.resume(stroke)
  leg.guess = stroke
  leg.items.clear()
  line_count = @tracker.add(@piece.lines(), stretch => prepare(stretch, edit leg.items))
  if leg.number == @file.count() - 1 {
    @tracker.finish(stretch => prepare(stretch, edit leg.items))
  }

  leg.outcome = Outcome { stroke: @tracker.open_stroke(), line_count, tally: @tracker.tally }
}

fn Runner.rerun_if_wrong<T: Plain>(
  edit self,
  edit leg: Leg<T>,
  so_far: Outcome,
  prepare: fn(Stretch, edit List<T>),
) {
  if leg.guess == so_far.stroke { return }
  @run(edit leg, so_far.stroke, prepare) catch BadLine(bad) { fail bad.after(so_far.line_count) }
}
