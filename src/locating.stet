// Gives the lines that `locate` prints for a recording.
//
// Nothing is printed if any line is bad. So a large file is checked before it's judged, and a
// stream's answers are held until it ends.
import ./listing
import ./pieces { Pieces }
import ./recording { Job, Stream }
import ./relay
import ./stretches { Stretch }
import ./tallies { Tally }
import ./tape { Tape }

// Reads standard input if there's no path. It passes whole lines to `show`, in order.
pub fn from_input<E: Copy>(path: Path?, job: Job, show: concurrent fn([u8]) fails E) -> Tally {
  match recording.open(path, job) {
    :large_file(pieces) => from_file(pieces, job, show)
    :stream(input) => from_stream(input, job, show)
  }
}

fn from_file<E: Copy>(file: Pieces, job: Job, show: concurrent fn([u8]) fails E) -> Tally {
  file.check(job.scanner)
  longest = listing.longest_line(job.motion.torus)
  (_, tally) = relay.replay(
    file,
    job.scanner,
    job.motion,
    (),
    (stretch: Stretch, edit lines: List<u8>) => listing.write(stretch, longest, edit lines),
    (lines, edit _) => show(lines),
  )

  // More cores read further ahead of the printing, and that mustn't decide whether a change counts.
  file.check_unchanged()
  tally
}

fn from_stream<E>(take input: Stream, job: Job, show: fn([u8]) fails E) -> Tally {
  var held = Tape(), lines = List<u8>()
  tally = recording.judge(input, job, stretch => held.add(stretch))
  longest = listing.longest_line(job.motion.torus)
  held.play(stretch => {
    lines.clear()
    listing.write(stretch, longest, edit lines)
    show(lines)
  })

  tally
}
