// Why packing loses nothing.
part of tape

spec fn after_step(from: Spot, packed: u8) -> Spot {
  Spot { x: from.x +% (u16(packed & 15) -% 8), y: from.y +% (u16(packed >> 4) -% 8) }
}

spec fn are_steps_of(steps: [u8], spots: [Spot]) -> Bool {
  steps.size == spots.size and every at, packed in steps {
    packed == leap or at > 0 and after_step(spots[at - 1], packed) == spots[at]
  }
}

// The spots that so many steps leap to.
spec fn leaps_in(steps: [u8], spots: [Spot], count: Int) -> List<Spot> {
  if count <= 0 { return [] }
  earlier = leaps_in(steps, spots, count - 1)
  if steps.get(count - 1) == leap and spots.get(count - 1) is some(spot) {
    earlier + [spot]
  } else {
    earlier
  }
}

proof fn no_leaps_between(steps: [u8], spots: [Spot], from: Int, to: Int) {
  require 0 <= from <= to <= steps.size, every at in from..to { steps[at] != leap }
  claim leaps_in(steps, spots, to) == leaps_in(steps, spots, from)

  if from < to { no_leaps_between(steps, spots, from, to - 1) }
}

// Two stretches make one, once the second's marks count from the first's start.
proof fn stretches_join(
  spots: [Spot],
  marks: [Mark],
  more_spots: [Spot],
  more_marks: [Mark],
  joined: [Mark],
) {
  require marks_fit(marks, spots.size), marks_fit(more_marks, more_spots.size)
  require joined.size == marks.size + more_marks.size, marks.is_prefix_of(joined)
  require every at in marks.size..joined.size {
    mark = more_marks[at - marks.size]
    joined[at].at == spots.size + mark.at and joined[at].verdict == mark.verdict
  }

  decreases more_marks.size
  claim answers_in(spots + more_spots, joined)
    == answers_in(spots, marks) + answers_in(more_spots, more_marks)

  if more_marks.last() is some(mark) {
    stretches_join(
      spots,
      marks,
      more_spots[..mark.at],
      more_marks[..more_marks.size - 1],
      joined[..joined.size - 1],
    )
  }
}
