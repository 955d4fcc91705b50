// Counts a recording's verdicts, and words what the user is told about them.
import ./jumps { Sighting, Verdict }
import ./options { Judging }

pub data Tally {
  glimpses: Int = 0,
  strays: Int = 0,
  jumps: Int = 0,
  mended: Int = 0,
  lost: Int = 0,
}

pub spec fn Tally.counts(self, answers: [Sighting?]) -> Bool {
  @glimpses == answers.count(answer => answer is not none)
    and @strays == answers.count(answer => answer?.verdict == :stray)
    and @jumps == answers.count(answer => answer?.verdict == :jump)
    and @mended == answers.count(answer => answer?.verdict == :mended)
    and @lost == answers.count(answer => answer?.verdict == :lost)
}

pub fn Tally.of(strokes: [List<Sighting>]) -> Tally {
  Tally {
    glimpses: strokes.sum(stroke => stroke.size),
    strays: count(strokes, :stray),
    jumps: count(strokes, :jump),
    mended: count(strokes, :mended),
    lost: count(strokes, :lost),
  }
}

pub fn Tally.add(edit self, more: Tally) {
  @glimpses += more.glimpses
  @strays += more.strays
  @jumps += more.jumps
  @mended += more.mended
  @lost += more.lost
}

pub fn Tally.summary(self, judging: Judging) -> Text {
  (strays, jumps) = (@strays.with_noun("stray", "strays"), @jumps.with_noun("jump", "jumps"))
  mending = if judging.mend {
    ", with {@mended.with_commas()} mended and {@lost.with_commas()} lost"
  } else {
    ""
  }

  "Located {@glimpses.with_noun("glimpse", "glimpses")}, and flagged {strays} and {jumps}{mending}."
}

// Many flags may mean that the pen is quicker than it's allowed to be.
pub fn Tally.hint(self, judging: Judging) -> Text? {
  flagged = @strays + @jumps
  if flagged < 10 or 10 * flagged < @glimpses { return none }
  speed = judging.max_step.with_noun("dot", "dots")
  "The top speed is {speed} for each glimpse. If the pen moves faster, try a larger --max-step."
}

fn count(strokes: [List<Sighting>], verdict: Verdict) -> Int {
  strokes.sum(stroke => stroke.count(sighting => sighting.verdict == verdict))
}
