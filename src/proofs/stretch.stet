// How a stretch's answers grow with its spots and marks.
part of tracker

pub proof fn more_spots(spots: [Spot], marks: [Mark], from: Int, to: Int) {
  require 0 <= from <= to <= spots.size, marks_fit(marks, from)
  claim answers_in(spots[..to], marks)
    == answers_in(spots[..from], marks) + believed(spots[from..to])

  if marks.last() is some(mark) {
    prove spots[..to][..mark.at] == spots[..from][..mark.at]
    prove spots[..to][mark.end()..] == spots[..from][mark.end()..] + spots[from..to]
  } else {
    prove spots[..to] == spots[..from] + spots[from..to]
  }
}

pub proof fn one_more_mark(spots: [Spot], marks: [Mark], mark: Mark) {
  require mark.end() <= spots.size
  claim answers_in(spots[..mark.end()], marks + [mark])
    == answers_in(spots[..mark.at], marks) + [mark.answer(spots)]

  prove (marks + [mark])[..marks.size] == marks
    and spots[..mark.end()][..mark.at] == spots[..mark.at]
}

proof fn flags_are_marks(spots: [Spot], marks: [Mark]) {
  require marks_fit(marks, spots.size)
  decreases marks.size

  spec answers = answers_in(spots, marks)
  claim answers.count(answer => answer is not none) == spots.size
  claim answers.count(answer => answer?.verdict == :stray)
    == marks.count(mark => mark.event == :stray)
  claim answers.count(answer => answer?.verdict == :jump)
    == marks.count(mark => mark.event == :jump)

  if marks.last() is some(mark) { flags_are_marks(spots[..mark.at], marks[..marks.size - 1]) }
}
