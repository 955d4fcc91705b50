// How a stretch's answers grow with its spots and marks.
part of stretches

pub proof fn more_spots(spots: [Spot], marks: [Mark], from: Int, to: Int) {
  require 0 <= from <= to <= spots.size, marks_fit(marks, from)
  claim answers_in(spots[..to], marks)
    == answers_in(spots[..from], marks) + believed(spots[from..to])
}

pub proof fn one_more_mark(spots: [Spot], marks: [Mark], mark: Mark) {
  require mark.end() <= spots.size
  claim answers_in(spots[..mark.end()], marks + [mark])
    == answers_in(spots[..mark.at], marks) + [mark.answer(spots)]
}

proof fn flags_are_marks(spots: [Spot], marks: [Mark]) {
  require marks_fit(marks, spots.size)
  decreases marks.size

  spec answers = answers_in(spots, marks)
  claim answers.count(answer => answer is not none) == spots.size
  claim answers.count(answer => answer?.verdict == :stray)
    == marks.count(mark => mark.verdict == :stray)
  claim answers.count(answer => answer?.verdict == :jump)
    == marks.count(mark => mark.verdict == :jump)
  claim answers.count(answer => answer?.verdict == :mended)
    == marks.count(mark => mark.verdict == :mended)
  claim answers.count(answer => answer?.verdict == :lost)
    == marks.count(mark => mark.verdict == :lost)

  if marks.last() is some(mark) { flags_are_marks(spots[..mark.at], marks[..marks.size - 1]) }
}

pub spec fn is_hidden(marks: [Mark], at: Int) -> Bool {
  any mark in marks { mark.at == at and mark.verdict is some(:stray | :lost) }
}

pub proof fn unmarked_spots_are_kept(spots: [Spot], marks: [Mark], spot: Spot) {
  require marks_fit(marks, spots.size)
  decreases marks.size
  claim is_kept_in(answers_in(spots, marks), spot)
    == any at in 0..spots.size { spots[at] == spot and not is_hidden(marks, at) }

  if marks.last() is some(mark) {
    (front, earlier) = (spots[..mark.at], marks[..marks.size - 1])
    unmarked_spots_are_kept(front, earlier, spot)
  }
}
