// The guided tour.
import server/scenarios { run_command }
import ../main { with_tool }

test "with no command, the demo works through a window and redraws the cat" with scenarios {
  with_tool(() => {
    tour = run_command("").stdout
    expect tour.contains("The pen sends 02/40/03/22/10.")
    expect tour.contains("so the pen is at 1234,567.")
    expect tour.contains(run_command("draw", input: run_command("pen").stdout).stdout)
    expect tour.contains("That's the doodle, point for point.")
  })
}

test "the demo scores a pen that misreads" with scenarios {
  with_tool(() => {
    expect run_command("demo --misread 10").stdout
      .ends_with("  right: 759, with 0 flagged by mistake\n  wrong: 88, with 88 flagged\n")
  })
}

test "the demo says how many mends were right" with scenarios {
  with_tool(() => {
    tour = run_command("demo --misread 10 --mend").stdout
    expect tour.contains(run_command("draw", input: run_command("pen").stdout).stdout)
    expect tour.ends_with("""
      Located 847 glimpses, and flagged 0 strays and 0 jumps, with 88 mended and 0 lost.
      Compared with the real doodle:
        right: 759, with 0 flagged by mistake
        wrong: 0, with 0 flagged
        mended: 88, with 88 right
        lost: 0

      """)
  })
}

test "the demo joins as draw does, and its score doesn't change" with scenarios {
  (flaws, mend) = each(("--misread 25", ""), ("--misread 40 --unread 80", "--mend --max-step 300"))
  with_tool(() => {
    seen = run_command("pen {flaws}").stdout
    apart = run_command("draw {mend}", input: seen).stdout
    joined = run_command("draw {mend} --join", input: seen).stdout
    expect joined != apart
    (usual, tour) = (run_command("demo {flaws} {mend}"), run_command("demo {flaws} {mend} --join"))
    expect tour.exit_code == 0 and tour.stdout.contains(joined)
    expect tour.stdout.cut_text("Located").1 == usual.stdout.cut_text("Located").1
  })
}

test "the demo gives no hint" with scenarios {
  with_tool(() => {
    tour = run_command("demo --misread 50")
    expect tour.stderr == "" and not tour.stdout.contains("--max-step")
  })
}

test "the demo copes with the smallest papers, an empty doodle and a useless pen" with scenarios {
  design = each("--kinds 3 --window 2x1", "--kinds 2 --window 3x1")
  doodle = each("--doodle scribble --length 0", "--misread 100")
  mend = each("", "--mend", "--mend --unread 100")
  with_tool(() => {
    expect run_command("demo {design} {doodle} {mend}").exit_code == 0
  })
}
