// Locating clean glimpses, flagging the others, and the hint about --max-step.
import server/scenarios { run_command }
import ../main { expect_located, glimpses_in, located_cleanly, tiny, with_tool }

test "clean glimpses give back the doodle point for point" with scenarios {
  design = each("", tiny, "--kinds 2 --window 4x3")
  doodle = each("cat", "flower --seed 7", "scribble --length 300 --at 5,7")
  with_tool(() => {
    seen = run_command("pen {design} --doodle {doodle}").stdout
    truth = run_command("pen {design} --doodle {doodle} --truth").stdout
    count = truth.lines().count(line => not line.is_empty())
    expect count >= 300
    expect run_command("locate {design}", input: seen)
      == located_cleanly(truth, "{count.with_commas()} glimpses")
  })
}

test "the misread glimpses are flagged as strays, and the rest are untouched" with scenarios {
  with_tool(() => {
    truth = run_command("pen --truth").stdout
    clean = run_command("pen").stdout
    seen = run_command("pen --misread 10").stdout
    found = run_command("locate", input: seen).stdout
    (true_lines, clean_lines, seen_lines) = (truth.lines(), clean.lines(), seen.lines())
    expect seen != clean and found.lines().size == true_lines.size
    for at, line in found.lines() {
      if seen_lines[at] == clean_lines[at] {
        expect line == true_lines[at]
      } else {
        expect line.ends_with(" stray") and not line.starts_with("{true_lines[at]} ")
      }
    }
  })
}

test "a jump is flagged, unless the pen was lifted or is fast enough" with scenarios {
  with_tool(() => {
    here = run_command("pen --doodle scribble --length 2").stdout
    there = run_command("pen --doodle scribble --length 2 --at 0,100").stdout
    jumped = run_command("locate", input: here + there)
    expect jumped.stdout.lines()[2] == "0,100 jump"
    expect jumped.stderr == "Located 4 glimpses, and flagged 0 strays and 1 jump.\n"
    expect run_command("locate", input: "{here}\n{there}").stdout.lines()[3] == "0,100"
    expect run_command("locate --max-step 101", input: here + there).stdout.lines()[2] == "0,100"
  })
}

test "a short jump is flagged once, and loses no glimpse" with scenarios {
  with_tool(() => {
    (here, there) = ("--length 3 --at 100,100", "--length 12 --at 120,100")
    seen = [here, there].map(part => run_command("pen --doodle scribble {part}").stdout).join("")
    found = run_command("locate", input: seen)
    expect found.stdout.lines()[3] == "120,100 jump"
    expect found.stderr == "Located 15 glimpses, and flagged 0 strays and 1 jump.\n"
  })
}

test "a stroke's first glimpse gets the flag when it's misread as a place nearby" with scenarios {
  with_tool(() => {
    clean = run_command("pen --doodle scribble --length 12 --at 294,30").stdout
    truth = run_command("pen --doodle scribble --length 12 --at 294,30 --truth").stdout
    seen = clean.replace("03/12/41/24/42", "03/12/21/24/42")
    expect run_command("locate", input: seen).stdout == truth.replace("294,30", "281,28 stray")
  })
}

fn speed_hint(speed: Str) -> Text {
  "The top speed is {speed} for each glimpse. If the pen moves faster, try a larger --max-step."
}

test "a hand that's too quick is told about --max-step" with scenarios {
  quick = """
    33/34/24/32/41 100,100 stray
    14/14/03/34/33 104,100 stray
    34/33/03/42/22 108,100 stray
    04/31/12/12/23 112,100 stray
    10/01/01/30/21 116,100 stray
    44/40/40/01/41 120,100 stray
    10/32/23/30/41 124,100 stray
    20/40/10/04/42 128,100 stray
    20/32/33/13/44 132,100 stray
    14/34/20/24/24 136,100 stray
    """
  partly_quick = """
    11/12/04/11/00 500,500
    11/22/43/10/02 501,500
    12/22/31/02/20 502,500
    23/20/14/23/01 503,500
    31/02/43/33/10 504,500
    10/22/31/33/02 505,500
    00/23/14/32/24 506,500
    00/34/40/22/40 507,500

    00/21/20/41/01 500,504 stray
    10/44/42/14/43 504,504 stray
    00/12/10/23/31 508,504 stray
    40/44/04/24/13 512,504 stray
    31/31/10/44/41 516,504 stray
    12/13/30/04/41 520,504 stray
    10/21/02/11/13 524,504 stray
    02/40/24/02/02 528,504 stray
    22/44/04/43/02 532,504 stray
    44/01/43/02/21 536,504 stray
    """
  with_tool(() => {
    expect expect_located("", quick)
      == "Located 10 glimpses, and flagged 10 strays and 0 jumps.\n{speed_hint("3 dots")}\n"

    _ = expect_located("", partly_quick)
    drawn = run_command("draw", input: glimpses_in(partly_quick))
    expect drawn.exit_code == 0 and drawn.stdout == "⠉⠉⠉⠉\n"
    expect drawn.stderr.ends_with("10 strays and 0 jumps.\n{speed_hint("3 dots")}\n")
  })
}

test "the hint comes just when 10 or more are flagged, and a tenth of the glimpses" with scenarios {
  (strays, leaps) = each((9, 0), (10, 0), (0, 9), (0, 10), (4, 5), (5, 5), (3, 9))
  (flagged, (step, speed)) = (strays + leaps, each((1, "1 dot"), (7, "7 dots")))
  count = 10 * flagged + each(-1, 0, 1)
  (here, there) = (glimpses_in("33/34/24/32/41"), glimpses_in("02/40/03/22/10"))
  (mended, lost) = (glimpses_in("?3/34/24/32/41"), glimpses_in("??/??/??/??/??"))
  seen = "{here}{there}{here}\n".repeat(strays) + "{here}{here}{there}{there}\n".repeat(leaps)
  others = count - 3 * strays - 4 * leaps
  with_tool(() => {
    for command in ["locate", "locate --mend", "draw", "draw --mend --join"] {
      // The mended and the lost count as glimpses, but not as flagged.
      ending = if command.contains("--mend") { mended + lost } else { here + here }
      input = seen + here.repeat(others - 2) + ending
      found = run_command("{command} --max-step {step}", input: input)
      rest = found.stderr.cut_text("Located {count} glimpses").1 else panic("there's a summary")
      hint = if flagged >= 10 and count <= 10 * flagged { "{speed_hint(speed)}\n" } else { "" }
      expect found.exit_code == 0 and rest.cut('\n').1 == hint
    }
  })
}
