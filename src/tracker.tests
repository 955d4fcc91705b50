import sim
import ./jumps { Sighting }
import ./paper
import ./samples { add_sightings, any_motion, any_paper, any_recording, plain_strokes }

type LineCount = Int where 0 <= it <= 600

test "the verdicts are the plain ones, wherever the text is cut" (line_count: LineCount) {
  sheet = any_paper()
  (scanner, motion, text) = (Scanner(sheet), any_motion(sheet), any_recording(sheet, line_count))
  var tracker = Tracker(scanner, motion), stretches = List<(List<Spot>, List<Mark>)>()
  lines = text.split_inclusive('\n')
  for block in lines.chunks(1 + Sim.below(1 << Sim.below(10))) {
    expect tracker.add(concat(block), it => stretches.push((copy it.spots, copy it.marks)))
      == block.size
  }

  tracker.finish(it => stretches.push((copy it.spots, copy it.marks)))

  var found: List<List<Sighting>> = [[]], kept = List<Spot>()
  for (spots, marks) in stretches {
    stretch = Stretch(spots, marks)
    add_sightings(stretch, edit found)
    stretch.each_kept_run(run => kept.extend(run))
  }

  expected = motion.judge_all(plain_strokes(sheet, text))
  expect found == expected and kept == jumps.kept_spots(expected)
  expect tracker.tally == Tally.of(expected)
}

test "a step that's one dot too long is found, in any lane and direction" {
  (across, down) = each((4, 0), (-4, 0), (0, 4), (0, -4))
  for at in 1..80 {
    spots = List.filled_by(80, i => if i < at {
      Spot { x: u16(9 + i % 2 * 3), y: 9 }
    } else {
      Spot { x: u16(9 + (at - 1) % 2 * 3 + across), y: u16(9 + down) }
    })

    expect find_long_steps(spots, 3) == [at, 80] and find_long_steps(spots, 4) == [80]
  }
}

test "a long stroke isn't held" {
  sheet = paper.Paper(paper.standard)
  scanner = Scanner(sheet)
  var tracker = Tracker(scanner, Motion { torus: sheet.torus, max_step: 3 })
  _ = tracker.add("02/40/03/22/10\n".repeat(1000), _ => {})
  expect tracker.track.spots.size == lookahead
}
