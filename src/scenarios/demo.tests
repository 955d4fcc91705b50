// The guided tour.
import server/scenarios { CommandResult, run_command }
import ../main { tiny, with_tool }

test "with no command, the demo works through a window and redraws the cat" with scenarios {
  with_tool(() => {
    tour = run_command("").stdout
    expect tour.contains("The pen sends 02/40/03/22/10.")
    expect tour.contains("so the pen is at 1234,567.")
    expect tour.contains(run_command("draw", input: run_command("pen").stdout).stdout)
    expect tour.contains("That's the doodle, point for point.")
  })
}

test "the whole tour, on a paper that's small enough to check by eye" with scenarios {
  doodle = "--doodle scribble --length 6 --misread 20 --unread 30"
  tour = """
    The paper is 9x9: 81 dots of 3 kinds, with each 2x2 window once.
    Locating a window takes 90 bytes of tables.

    Here's a scrap of it, with the pen's window in brackets.

      ● ● · · ○ · ○ · · ● ● · · ○ · ○ · ·
      ● ○ ○ ● · · ● ·[· ●]○ ○ ● · · ● · ·
      ○ ● ○ ● ● ○ · ○[○ ○]● ○ ● ● ○ · ○ ○
      ● · · ○ ● ○ · ○ ○ ● · · ○ ● ○ · ○ ○

    The pen sends 01/22. How does that say where it is?
      Every column of the paper is the same loop of 9 dots, shifted.
      The window's columns are at these places in the loop: 0, 5.
      So from each column to the next, the loop is shifted by: 5.
      That only happens at x = 1, whose column starts at place 0.
      From there around to place 0 is 0 dots, so the pen is at 1,0.
    With one dot misread, 11/22 is just as valid, but it's at 0,5.
    Only the jump gives it away.

    Now the pen draws a scribble, and the decoder redraws it from the glimpses alone.

    ⢣

    The picture's top left is at 8,6, and its scale is 1:1.

    Located 6 glimpses, and flagged 2 strays and 0 jumps, with 0 mended and 0 lost.
    Compared with the real doodle:
      right: 3, with 0 flagged by mistake
      wrong: 3, with 2 flagged
      mended: 0, with 0 right
      lost: 0

    """
  with_tool(() => {
    expect run_command("demo {tiny} {doodle} --mend --join --max-step 1")
      == CommandResult { stdout: tour }
  })
}

test "the demo scores a pen that misreads" with scenarios {
  with_tool(() => {
    expect run_command("demo --misread 10").stdout
      .ends_with("  right: 759, with 0 flagged by mistake\n  wrong: 88, with 88 flagged\n")
  })
}

test "the demo says how many mends were right" with scenarios {
  with_tool(() => {
    tour = run_command("demo --misread 10 --mend").stdout
    expect tour.contains(run_command("draw", input: run_command("pen").stdout).stdout)
    expect tour.ends_with("""
      Located 847 glimpses, and flagged 0 strays and 0 jumps, with 88 mended and 0 lost.
      Compared with the real doodle:
        right: 759, with 0 flagged by mistake
        wrong: 0, with 0 flagged
        mended: 88, with 88 right
        lost: 0

      """)
  })
}

test "the demo joins as draw does, and its score doesn't change" with scenarios {
  (flaws, mend) = each(("--misread 25", ""), ("--misread 40 --unread 80", "--mend --max-step 300"))
  with_tool(() => {
    seen = run_command("pen {flaws}").stdout
    apart = run_command("draw {mend}", input: seen).stdout
    joined = run_command("draw {mend} --join", input: seen).stdout
    expect joined != apart
    (usual, tour) = (run_command("demo {flaws} {mend}"), run_command("demo {flaws} {mend} --join"))
    expect tour.exit_code == 0 and tour.stdout.contains(joined)
    expect tour.stdout.cut_text("Located").1 == usual.stdout.cut_text("Located").1
  })
}

test "the demo gives no hint" with scenarios {
  with_tool(() => {
    tour = run_command("demo --misread 50")
    expect tour.stderr == "" and not tour.stdout.contains("--max-step")
  })
}

test "the demo copes with the smallest papers, an empty doodle and a useless pen" with scenarios {
  design = each("--kinds 3 --window 2x1", "--kinds 2 --window 3x1")
  doodle = each("--doodle scribble --length 0", "--misread 100")
  mend = each("", "--mend", "--mend --unread 100")
  with_tool(() => {
    expect run_command("demo {design} {doodle} {mend}").exit_code == 0
  })
}
