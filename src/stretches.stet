// The answers for part of a recording, in the shape that `locate` and `draw` pass around.
//
// The same answers can be a list with a `Sighting?` for each line, as the mender, the joiner and
// the models have them. This second shape is for speed: nearly every spot is plausible, so a
// stretch marks just the rest, and vectors can print or draw its spots 16 at a time.
part proofs/stretches

import ./jumps { Sighting, Verdict }
import ./tallies { Tally }
import ./torus { Spot }

// The verdict on the spot that it's at. A mark with none is a lift, which comes before that spot,
// and so may be one past the last.
pub data Mark { at: Size, verdict: Verdict? }

// Part of a recording, once it's judged. The marks are in order, and unmarked spots are plausible.
pub type Stretch { pub readonly spots: [Spot], pub readonly marks: [Mark] }
  claim marks_fit(@marks, @spots.size)

pub fn Stretch.new(spots: [Spot], marks: [Mark]) -> Stretch {
  proved require marks_fit(marks, spots.size)

  Stretch { spots, marks }
}

// Makes the parts of a stretch that has these answers.
pub fn spots_and_marks(answers: [Sighting?]) -> (List<Spot>, List<Mark>) {
  claim marks_fit(result.1, result.0.size) and answers_in(result.0, result.1) == answers

  var spots = List<Spot>(), marks = List<Mark>()
  for answer in answers {
    verdict = answer?.verdict
    if verdict != :plausible { marks.push(Mark { at: spots.size, verdict }) }
    if answer is some(sighting) { spots.push(sighting.spot) }
  }

  (spots, marks)
}

// What it says of each of its lines.
pub spec fn Stretch.answers(self) -> List<Sighting?> { answers_in(@spots, @marks) }

// The same, for code that needs to see each line.
pub fn Stretch.unpack(self) -> List<Sighting?> {
  claim result == @answers()

  var answers = List<Sighting?>(), start: Size = 0
  for number, mark in @marks {
    invariant start == if number == 0 { 0 } else { @marks[number - 1].end() }
    invariant answers == answers_in(@spots[..start], @marks[..number])

    add_believed(@spots[start..mark.at], edit answers)
    start = mark.at
    if mark.verdict is some(verdict) {
      answers.push(Sighting { spot: @spots[start], verdict })
      start += 1
    } else {
      answers.push(none)
    }
  }

  add_believed(@spots[start..], edit answers)
  answers
}

fn add_believed(spots: [Spot], edit answers: List<Sighting?>) {
  claim answers == old answers + believed(spots)

  for spot in spots { answers.push(Sighting { spot, verdict: :plausible }) }
}

pub spec fn Stretch.keeps(self, spot: Spot) -> Bool { is_kept_in(@answers(), spot) }

spec fn is_kept_in(answers: [Sighting?], spot: Spot) -> Bool {
  answers.has(Sighting { spot, verdict: :plausible })
    or answers.has(Sighting { spot, verdict: :jump })
    or answers.has(Sighting { spot, verdict: :mended })
}

pub spec fn answers_in(spots: [Spot], marks: [Mark]) -> List<Sighting?> {
  decreases marks.size

  mark = marks.last() else return believed(spots)
  if mark.end() > spots.size { return [] }
  answers_in(spots[..mark.at], marks[..marks.size - 1])
    + [mark.answer(spots)]
    + believed(spots[mark.end()..])
}

pub spec fn believed(spots: [Spot]) -> List<Sighting?> {
  spots.map(spot => some(Sighting { spot, verdict: :plausible }))
}

pub spec fn Mark.answer(self, spots: [Spot]) -> Sighting? {
  Sighting { spot: try spots.get(@at), verdict: try @verdict }
}

// Whether its spot is left out of the picture.
pub fn Mark.hides(self) -> Bool { @verdict is some(:stray | :lost) }

// The first spot that comes after the mark.
pub spec fn Mark.end(self) -> Int {
  if @verdict is none { @at } else { @at + 1 }
}

pub spec fn marks_fit(marks: [Mark], spot_count: Int) -> Bool {
  every j, mark in marks {
    mark.end() <= spot_count and every i in 0..j { marks[i].end() <= mark.at }
  }
}

pub fn Stretch.tally(self) -> Tally {
  claim result.counts(@answers()) by { flags_are_marks(@spots, @marks) }

  var tally = Tally { glimpses: @spots.size }
  for mark in @marks {
    match mark.verdict else continue {
      :plausible => {}
      :stray => tally.strays += 1
      :jump => tally.jumps += 1
      :mended => tally.mended += 1
      :lost => tally.lost += 1
    }
  }

  tally
}

// Passes on all the spots but the strays and the lost.
pub fn Stretch.each_kept_run(self, use: fn([Spot])) {
  var start: Size = 0
  for mark in @marks {
    if not mark.hides() { continue }
    use(@spots[start..mark.at])
    start = mark.at + 1
  }

  use(@spots[start..])
}
