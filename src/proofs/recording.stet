// Why a stream's blocks add up to all of it.
part of recording

// Whether a tracker stands as it should after so many bytes.
spec fn has_taken(
  tracker: Tracker,
  scanner: Scanner,
  motion: Motion,
  contents: [u8],
  size: Int,
) -> Bool {
  if not (0 <= size <= contents.size) { return false }
  lines = scanner.lines_in(unmarked(contents[..size]))
  not lines.has(:bad)
    and tracker.outcome([]) == Case { motion, lines }.answers()
    and every later: Future {
      tracker.outcome(later.lines) == Case { motion, lines: lines + later.lines }.answers()
    }
}

proof fn block_is_taken(
  before: Tracker,
  after: Tracker,
  scanner: Scanner,
  motion: Motion,
  contents: [u8],
  at: Int,
  size: Int,
  block: [u8],
) {
  require has_taken(before, scanner, motion, contents, at),
    is_line_start(contents, at),
    0 <= size <= contents.size - at
  require block == if at == 0 { unmarked(contents[..size]) } else { contents[at..at + size] }

  spec added = scanner.lines_in(block)

  require not added.has(:bad),
    every later: Future {
      after.outcome(later.lines) == before.outcome(added + later.lines)
    }

  claim has_taken(after, scanner, motion, contents, at + size)

  front = unmarked(contents[..at])
  prove unmarked(contents[..at + size]) == front + block
  meaning.lines_join(scanner.paper, front, block)
  lines = scanner.lines_in(front) + added
  prove every later: Future {
    after.outcome(later.lines) == Case { motion, lines: lines + later.lines }.answers()
  }
}
