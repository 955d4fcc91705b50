// These tests run the real main on a simulated machine.
import file_details
import sim
import system { FileTime }
import server/scenarios { CommandResult, run_command, start_command, write_file }
import ./samples { pixels }

// The options for a paper of 9 x 9 dots.
const tiny = "--kinds 3 --window 2x2"

fn with_tool(scene: fn()) {
  scenarios.run(main, autostart: false, files: [("corner", "20/10\n")], scene)
}

fn usage_error(message: Str) -> CommandResult {
  CommandResult { exit_code: 2, stderr: "dotpen: {message} (see --help)\n" }
}

fn located_cleanly(stdout: Str, glimpses: Str) -> CommandResult {
  CommandResult { stdout, stderr: "Located {glimpses}, and flagged 0 strays and 0 jumps.\n" }
}

// A test writes a recording as rows. Each has a glimpse, and then what `locate` prints for it, if
// it's accepted. Only a test about the exact bytes, such as a line's ending, spells those out.
fn glimpses_in(rows: Str) -> Text { rows.lines().map(row => "{row.cut(' ').0}\n").join("") }

// Expects the rows' answers, from a pipe and from the file `seen`, and returns the summary.
fn expect_located(options: Str, rows: Str) -> Text {
  input = glimpses_in(rows)
  write_file("seen", input)
  piped = run_command("locate {options}", input: input)
  expect piped.exit_code == 0
  expect piped.stdout == rows.lines().map(row => "{row.cut(' ').1 else ""}\n").join("")
  expect run_command("locate {options} seen") == piped
  piped.stderr
}

test "a small paper is printed whole" with scenarios {
  with_tool(() => {
    expect run_command("paper {tiny} --digits") == CommandResult {
      stdout: """
        001221001
        222121120
        221002120
        000011202
        110210112
        112220010
        222012021
        110102211
        001100202

        """,
      stderr: """
        The paper is 9x9: 81 dots of 3 kinds, with each 2x2 window once.
        Locating a window takes 90 bytes of tables.

        """,
    }
  })
}

test "a patch can cross the wrapped edges" with scenarios {
  with_tool(() => {
    expect run_command("paper {tiny} --at 8,8 --size 3x2").stdout == "○ · ·\n● · ·\n"
  })
}

test "a large paper is cut to a screenful, unless all of it is asked for" with scenarios {
  with_tool(() => {
    expect run_command("paper --digits").stdout.size == 41 * 16
    expect run_command("paper --window 2x3 --digits --whole").stdout.size == 126 * 125
  })
}

test "windows from the printed paper are located, however their lines end" with scenarios {
  with_tool(() => {
    expect run_command("locate {tiny}", input: "00/22\r\n01/22\n\n22/22\n22/21")
      == located_cleanly("0,0\n1,0\n\n0,1\n1,1\n", "4 glimpses")
    expect run_command("locate {tiny} corner") == located_cleanly("8,8\n", "1 glimpse")
    expect run_command("locate", input: "") == located_cleanly("", "0 glimpses")
  })
}

test "a byte-order mark is ignored, but only at the start" with scenarios {
  mark = "\u{feff}"
  with_tool(() => {
    expect run_command("locate {tiny}", input: "{mark}00/22\n")
      == located_cleanly("0,0\n", "1 glimpse")
    expect run_command("locate {tiny}", input: mark) == located_cleanly("\n", "0 glimpses")
    expect run_command("locate {tiny}", input: "\n{mark}00/22\n").exit_code == 1
  })
}

test "clean glimpses give back the doodle point for point" with scenarios {
  design = each("", tiny, "--kinds 2 --window 4x3")
  doodle = each("cat", "flower --seed 7", "scribble --length 300 --at 5,7")
  with_tool(() => {
    seen = run_command("pen {design} --doodle {doodle}").stdout
    truth = run_command("pen {design} --doodle {doodle} --truth").stdout
    count = truth.lines().count(line => not line.is_empty())
    expect count >= 300
    expect run_command("locate {design}", input: seen)
      == located_cleanly(truth, "{count.with_commas()} glimpses")
  })
}

test "the misread glimpses are flagged as strays, and the rest are untouched" with scenarios {
  with_tool(() => {
    truth = run_command("pen --truth").stdout
    clean = run_command("pen").stdout
    seen = run_command("pen --misread 10").stdout
    found = run_command("locate", input: seen).stdout
    (true_lines, clean_lines, seen_lines) = (truth.lines(), clean.lines(), seen.lines())
    expect seen != clean and found.lines().size == true_lines.size
    for at, line in found.lines() {
      if seen_lines[at] == clean_lines[at] {
        expect line == true_lines[at]
      } else {
        expect line.ends_with(" stray") and not line.starts_with("{true_lines[at]} ")
      }
    }
  })
}

test "a jump is flagged, unless the pen was lifted or is fast enough" with scenarios {
  with_tool(() => {
    here = run_command("pen --doodle scribble --length 2").stdout
    there = run_command("pen --doodle scribble --length 2 --at 0,100").stdout
    jumped = run_command("locate", input: here + there)
    expect jumped.stdout.lines()[2] == "0,100 jump"
    expect jumped.stderr == "Located 4 glimpses, and flagged 0 strays and 1 jump.\n"
    expect run_command("locate", input: "{here}\n{there}").stdout.lines()[3] == "0,100"
    expect run_command("locate --max-step 101", input: here + there).stdout.lines()[2] == "0,100"
  })
}

fn speed_hint(speed: Str) -> Text {
  "The top speed is {speed} for each glimpse. If the pen moves faster, try a larger --max-step."
}

test "a hand that's too quick is told about --max-step" with scenarios {
  quick = """
    33/34/24/32/41 100,100 stray
    14/14/03/34/33 104,100 stray
    34/33/03/42/22 108,100 stray
    04/31/12/12/23 112,100 stray
    10/01/01/30/21 116,100 stray
    44/40/40/01/41 120,100 stray
    10/32/23/30/41 124,100 stray
    20/40/10/04/42 128,100 stray
    20/32/33/13/44 132,100 stray
    14/34/20/24/24 136,100 stray
    """
  partly_quick = """
    11/12/04/11/00 500,500
    11/22/43/10/02 501,500
    12/22/31/02/20 502,500
    23/20/14/23/01 503,500
    31/02/43/33/10 504,500
    10/22/31/33/02 505,500
    00/23/14/32/24 506,500
    00/34/40/22/40 507,500

    00/21/20/41/01 500,504 stray
    10/44/42/14/43 504,504 stray
    00/12/10/23/31 508,504 stray
    40/44/04/24/13 512,504 stray
    31/31/10/44/41 516,504 stray
    12/13/30/04/41 520,504 stray
    10/21/02/11/13 524,504 stray
    02/40/24/02/02 528,504 stray
    22/44/04/43/02 532,504 stray
    44/01/43/02/21 536,504 stray
    """
  with_tool(() => {
    expect expect_located("", quick)
      == "Located 10 glimpses, and flagged 10 strays and 0 jumps.\n{speed_hint("3 dots")}\n"

    _ = expect_located("", partly_quick)
    drawn = run_command("draw", input: glimpses_in(partly_quick))
    expect drawn.exit_code == 0 and drawn.stdout == "⠉⠉⠉⠉\n"
    expect drawn.stderr.ends_with("10 strays and 0 jumps.\n{speed_hint("3 dots")}\n")
  })
}

test "the hint comes just when 10 or more are flagged, and a tenth of the glimpses" with scenarios {
  (strays, leaps) = each((9, 0), (10, 0), (0, 9), (0, 10), (4, 5), (5, 5), (3, 9))
  (flagged, (step, speed)) = (strays + leaps, each((1, "1 dot"), (7, "7 dots")))
  count = 10 * flagged + each(-1, 0, 1)
  (here, there) = (glimpses_in("33/34/24/32/41"), glimpses_in("02/40/03/22/10"))
  (mended, lost) = (glimpses_in("?3/34/24/32/41"), glimpses_in("??/??/??/??/??"))
  seen = "{here}{there}{here}\n".repeat(strays) + "{here}{here}{there}{there}\n".repeat(leaps)
  others = count - 3 * strays - 4 * leaps
  with_tool(() => {
    for command in ["locate", "locate --mend", "draw", "draw --mend --join"] {
      // The mended and the lost count as glimpses, but not as flagged.
      ending = if command.contains("--mend") { mended + lost } else { here + here }
      input = seen + here.repeat(others - 2) + ending
      found = run_command("{command} --max-step {step}", input: input)
      rest = found.stderr.cut_text("Located {count} glimpses").1 else panic("there's a summary")
      hint = if flagged >= 10 and count <= 10 * flagged { "{speed_hint(speed)}\n" } else { "" }
      expect found.exit_code == 0 and rest.cut('\n').1 == hint
    }
  })
}

test "the demo gives no hint" with scenarios {
  with_tool(() => {
    tour = run_command("demo --misread 50")
    expect tour.stderr == "" and not tour.stdout.contains("--max-step")
  })
}

test "a short jump is flagged once, and loses no glimpse" with scenarios {
  with_tool(() => {
    (here, there) = ("--length 3 --at 100,100", "--length 12 --at 120,100")
    seen = [here, there].map(part => run_command("pen --doodle scribble {part}").stdout).join("")
    found = run_command("locate", input: seen)
    expect found.stdout.lines()[3] == "120,100 jump"
    expect found.stderr == "Located 15 glimpses, and flagged 0 strays and 1 jump.\n"
  })
}

test "a stroke's first glimpse gets the flag when it's misread as a place nearby" with scenarios {
  with_tool(() => {
    clean = run_command("pen --doodle scribble --length 12 --at 294,30").stdout
    truth = run_command("pen --doodle scribble --length 12 --at 294,30 --truth").stdout
    seen = clean.replace("03/12/41/24/42", "03/12/21/24/42")
    expect run_command("locate", input: seen).stdout == truth.replace("294,30", "281,28 stray")
  })
}

test "a doodle is redrawn without its strays" with scenarios {
  rows = """
    01/00/01/03/31 0,0
    12/00/14/31/10 1,0
    00/00/00/00/00 2431,1381 stray
    00/14/31/10/44 1,1
    00/01/03/31/44 0,1
    """
  with_tool(() => {
    _ = expect_located("", rows)
    expect run_command("draw", input: glimpses_in(rows)) == CommandResult {
      stdout: "⠛\n",
      stderr: """
        The picture's top left is at 0,0, and its scale is 1:1.
        Located 5 glimpses, and flagged 1 stray and 0 jumps.

        """,
    }

    expect run_command("draw", input: "\n") == located_cleanly("", "0 glimpses")
  })
}

test "the picture has just the doodle's points, from a pipe or a large file" with scenarios {
  doodle = "--doodle {each("cat", "flower")} --at 1000,2000"
  with_tool(() => {
    truth = run_command("pen {doodle} --truth").stdout.lines().filter_map(line => Spot.read(line))
    left = truth.map(spot => spot.x).min() else panic("the doodle has points")
    top = truth.map(spot => spot.y).min() else panic("the doodle has points")
    seen = run_command("pen {doodle}").stdout
    write_file("large", "{seen}\n".repeat(600_000.ceil_div(seen.size)))
    for drawn in [run_command("draw", input: seen), run_command("draw large")] {
      expect drawn.stderr.starts_with(
        "The picture's top left is at {left},{top}, and its scale is 1:1."
      )
      expect pixels(drawn.stdout)
        == Set.of(truth.map(spot => (Int(spot.x - left), Int(spot.y - top))))
    }
  })
}

test "a doodle looks the same across the wrapped corner as in the middle" with scenarios {
  with_tool(() => {
    corner = run_command("draw", input: run_command("pen --at 0,0").stdout).stdout
    middle = run_command("draw", input: run_command("pen --at 1500,1500").stdout).stdout
    expect corner == middle and corner.lines().size == 19
    expect run_command("draw --size 80x10", input: run_command("pen").stdout).stdout.lines().size
      == 10
  })
}

test "with no command, the demo works through a window and redraws the cat" with scenarios {
  with_tool(() => {
    tour = run_command("").stdout
    expect tour.contains("The pen sends 02/40/03/22/10.")
    expect tour.contains("so the pen is at 1234,567.")
    expect tour.contains(run_command("draw", input: run_command("pen").stdout).stdout)
    expect tour.contains("That's the doodle, point for point.")
  })
}

test "the demo scores a pen that misreads" with scenarios {
  with_tool(() => {
    expect run_command("demo --misread 10").stdout
      .ends_with("  right: 759, with 0 flagged by mistake\n  wrong: 88, with 88 flagged\n")
  })
}

test "the demo says how many mends were right" with scenarios {
  with_tool(() => {
    tour = run_command("demo --misread 10 --mend").stdout
    expect tour.contains(run_command("draw", input: run_command("pen").stdout).stdout)
    expect tour.ends_with("""
      Located 847 glimpses, and flagged 0 strays and 0 jumps, with 88 mended and 0 lost.
      Compared with the real doodle:
        right: 759, with 0 flagged by mistake
        wrong: 0, with 0 flagged
        mended: 88, with 88 right
        lost: 0

      """)
  })
}

test "the demo copes with the smallest papers, an empty doodle and a useless pen" with scenarios {
  design = each("--kinds 3 --window 2x1", "--kinds 2 --window 3x1")
  doodle = each("--doodle scribble --length 0", "--misread 100")
  mend = each("", "--mend", "--mend --unread 100")
  with_tool(() => {
    expect run_command("demo {design} {doodle} {mend}").exit_code == 0
  })
}

test "input that can't be read is reported" with scenarios {
  rows = """
    00/22

    00/23
    """
  with_tool(() => {
    expect run_command("locate {tiny}", input: glimpses_in(rows)) == CommandResult {
      exit_code: 1,
      stderr: "dotpen: line 3: the glimpse has a dot that isn't one of the paper's kinds\n",
    }

    expect run_command("locate missing")
      == CommandResult { exit_code: 2, stderr: "dotpen: \"missing\": no such file or folder\n" }
  })
}

// What another program may do to a recording. A new version is the same size as the old.
type Meddling = new_version | bad_version | cut | emptied | grown | touched | renamed_over

// Each changes the file's size or its time, but not both.
fn meddle(how: Meddling) {
  file = io.open_to_write("seen")
  (before, text) = (file.stat(), io.read("seen"))
  match how {
    :new_version => file.write_at(0, text.replace("00/22", "20/10"))
    :bad_version => file.write_at(0, text.replace("00/22", "00/2x"))
    :cut => file.resize(text.size - 3)
    :emptied => file.resize(0)
    :grown => file.add("00/22\n")
    :touched => {}
    :renamed_over => io.save("seen", "20/10\n")
  }

  time = if file.size() == before.size { FileTime.from_seconds(0) } else { before.modified }
  file_details.set_times("seen", time, time)
}

test "whenever a file changes, the answer is the old file's or a refusal" with scenarios {
  set_time_limit(120s)
  command = "{each("locate", "locate --mend", "draw", "draw --mend", "draw --join")} {tiny} seen"
  (how, line_count) = (each(Meddling.all), each(20, 600))
  text = "{" ".repeat(1000)}00/22\n".repeat(line_count)
  with_tool(() => {
    write_file("seen", text)
    usual = run_command(command)
    var refusals = 0, operation = 0
    loop {
      operation += 1
      write_file("seen", text)
      (found, meddled) =
        sim.pause_at_file_operation(operation, 1m, () => run_command(command), _ => meddle(how))
      if meddled is none { break }

      // A change may also come before the reading has begun.
      if found == usual or refusals == 0 and found == run_command(command) { continue }
      refusals += 1
      expect found.exit_code == 2
      expect found.stderr == "dotpen: \"seen\": it has changed since it was read\n"
      expect found.stdout == ""
        or command.starts_with("locate") and usual.stdout.starts_with(found.stdout)
    }

    expect (refusals == 0) == (how == :renamed_over)
  })
}

test "options that make no sense are refused" with scenarios {
  with_tool(() => {
    expect run_command("paper --kinds 4") == usage_error(DesignError.edges_differ.message)
    expect run_command("paper --window 9x9") == usage_error(DesignError.too_large.message)
    expect run_command("paper --kinds 11") == usage_error("--kinds must be 2 to 10")
    expect run_command("paper --window 0x3")
      == usage_error("--window must be a width and a height from 1 to 65536, as in 3x4")
    expect run_command("paper --at 3125,0")
      == usage_error("--at is off the paper, which is 3125x3125")
    expect run_command("pen --at 0,3125")
      == usage_error("--at is off the paper, which is 3125x3125")
    expect run_command("pen --misread 101") == usage_error("--misread: must be from 0 to 100")
    expect run_command("pen --unread 101") == usage_error("--unread: must be from 0 to 100")
    expect run_command("demo --unread 5") == usage_error("the demo needs --mend to use --unread")
    expect run_command("demo --unread 0") == usage_error("the demo needs --mend to use --unread")
    expect run_command("pen --length 5") == usage_error("--length is only for --doodle scribble")
    expect run_command("paper --whole --size 1x1")
      == usage_error("--whole and --size can't be used together")
  })
}

test "help goes to standard output" with scenarios {
  with_tool(() => {
    help = run_command("locate --help")
    expect help.exit_code == 0 and help.stderr == ""
    expect help.stdout.contains("\n  --max-step") and help.stdout.ends_with("\n")
  })
}

test "a reader that goes away ends the tool with 141" with scenarios {
  with_tool(() => {
    process = start_command("paper")
    process.close_output()
    expect process.wait_for_exit(1m) == 141
  })
}

fn expect_mends(options: Str, rows: Str) {
  with_tool(() => { _ = expect_located("--mend {options}", rows) })
}

test "glimpses are mended across the corner, and one that has no fit is lost or flagged"
    with scenarios {
  expect_mends(
    "",
    """
      00/43/11/41/33 3121,3121
      34/11/12/30/31 3122,3122
      24/23/03/11/34 3123,3123 mended
      31/3?/10/40/40 3124,3124 mended
      ?1/00/0?/03/3? 0,0 mended
      ??/??/31/10/44 ?,? lost
      40/12/00/02/03 1176,2025 stray
      21/?2/20/32/00 ?,? lost
      24/01/13/00/31 4,4
      14/33/02/11/32 5,5 mended
      """,
  )
}

test "a stroke's start is mended backward, but not across a blank line" with scenarios {
  expect_mends(
    "",
    """
      01/22/?4/34/12 100,200 mended
      44/22/01/41/03 103,200 mended
      34/01/02/24/14 106,200
      33/03/01/44/42 109,200

      33/32/?3/43/24 ?,? lost

      33/42/13/43/24 2099,2990
      """,
  )
}

test "a stroke with one clean glimpse is kept if two others confirm it" with scenarios {
  expect_mends(
    "",
    """
      33/34/24/32/41 100,100
      ?4/41/44/20/14 101,100 mended
      ?4/11/44/02/41 102,100 mended
      ?1/11/40/23/13 103,100 mended

      11/1?/30/31/33 3122,3123 mended
      01/00/01/03/31 0,0
      ?2/00/42/03/4? 2,3 mended

      2?/14/43/22/14 800,900 mended
      41/?4/33/11/24 803,900 mended
      01/41/2?/22/10 806,901 mended
      30/30/13/32/11 809,902

      11/21/02/31/44 60,70
      ?3/40/13/12/43 62,70 mended
      13/40/13/12/4? 62,70 mended
      """,
  )
}

test "no glimpse is confirmed by too few, or ones that don't fit, are too far or are at its place"
    with scenarios {
  expect_mends(
    "",
    """
      43/10/30/20/20 200,300 stray
      41/41/?0/23/04 ?,? lost

      11/10/?1/34/40 ?,? lost

      11/?1/12/10/22 ?,? lost
      02/20/41/00/30 882,2106 stray
      43/42/20/4?/21 ?,? lost

      23/01/22/22/32 40,50 stray
      ??/??/21/44/03 ?,? lost
      20/14/23/02/?2 ?,? lost
      20/04/1?/10/40 ?,? lost

      22/21/00/20/22 186,2487 stray
      ?2/21/00/20/22 ?,? lost
      ?2/21/00/20/22 ?,? lost
      """,
  )
}

// The pen is at 10,10. README.md gives this as a limit.
test "a resting pen that starts with the same misread twice is mended to the misread's place"
    with scenarios {
  expect_mends(
    "",
    """
      22/21/00/20/22 186,2487
      22/21/00/20/22 186,2487
      12/21/00/20/22 186,2487 mended
      12/21/00/20/22 186,2487 mended
      12/21/00/20/22 186,2487 mended
      """,
  )
}

test "a smudge under a slow hand is mended, and a jump is still flagged" with scenarios {
  expect_mends(
    "",
    """
      11/12/04/11/00 500,500
      11/12/04/11/00 500,500
      11/22/44/10/02 501,500 mended
      11/22/44/10/02 501,500 mended
      11/22/44/10/02 501,500 mended
      11/22/44/10/02 501,500 mended
      11/22/44/10/02 501,500 mended
      11/22/44/10/02 501,500 mended
      11/22/44/10/02 501,500 mended
      11/22/44/10/02 501,500 mended
      11/22/44/10/02 501,500 mended
      11/22/44/10/02 501,500 mended
      12/22/31/02/20 502,500
      00/30/22/10/30 900,40 jump
      12/00/24/03/02 901,40 mended
      23/01/42/30/21 902,40
      """,
  )
}

test "a mend comes from at most 8 lines back" with scenarios {
  expect_mends(
    "--max-step 1",
    """
      02/22/03/10/00 50,60
      22/22/34/02/02 51,60
      ??/??/??/??/?? ?,? lost
      ??/??/??/??/?? ?,? lost
      ??/??/??/??/?? ?,? lost
      ??/??/??/??/?? ?,? lost
      ??/??/??/??/?? ?,? lost
      ??/??/??/??/?? ?,? lost
      ??/??/??/??/?? ?,? lost
      ?1/11/21/32/03 59,60 mended
      ??/??/??/??/?? ?,? lost
      ??/??/??/??/?? ?,? lost
      ??/??/??/??/?? ?,? lost
      ??/??/??/??/?? ?,? lost
      ??/??/??/??/?? ?,? lost
      ??/??/??/??/?? ?,? lost
      ??/??/??/??/?? ?,? lost
      ??/??/??/??/?? ?,? lost
      ?2/40/24/23/31 ?,? lost
      24/01/44/30/13 69,60
      """,
  )
}

test "a fit must be within the pen's reach" with scenarios {
  expect_mends(
    "--max-step 2",
    """
      40/13/02/03/33 700,700
      40/13/02/03/33 700,700
      4?/20/00/13/30 702,698 mended
      0?/20/21/10/34 ?,? lost
      21/02/12/00/43 706,698 mended
      """,
  )
}

test "a glimpse with several fits isn't mended" with scenarios {
  expect_mends(
    "--kinds 3 --window 2x2 --max-step 1",
    """
      22/10 1,6
      22/10 1,6
      ?0/01 ?,? lost
      20/01 2,6
      21/01 8,4 stray
      20/01 2,6
      ?1/10 3,6 mended
      01/10 3,6
      """,
  )
}

test "mended glimpses are framed and drawn, and lost ones aren't" with scenarios {
  rows = """
    23/42/32/04/40 10,20 mended
    12/21/44/01/21 11,21
    14/40/12/10/13 12,22
    00/22/02/33/?3 13,23 mended
    ??/??/34/33/03 ?,? lost
    12/43/31/31/01 15,25
    30/13/20/10/03 16,26 mended
    34/03/01/??/41 17,27 mended
    """
  with_tool(() => {
    _ = expect_located("--mend", rows)
    drawn = run_command("draw --mend", input: glimpses_in(rows))
    expect drawn.exit_code == 0 and drawn.stdout == "⠑⢄\n  ⠐⢄\n"
    expect drawn.stderr.ends_with(
      "Located 8 glimpses, and flagged 0 strays and 0 jumps, with 4 mended and 1 lost.\n"
    )
    expect run_command("draw --mend", input: glimpses_in("?2/02/32/23/02")).stdout == ""
  })
}

test "without --mend, an unread dot is a bad line" with scenarios {
  rows = """
    02/40/03/22/10
    ?2/02/32/23/02
    """
  with_tool(() => {
    expect run_command(each("locate", "draw"), input: glimpses_in(rows)) == CommandResult {
      exit_code: 1,
      stderr: "dotpen: line 2: the glimpse has a dot that the pen couldn't read (try --mend)\n",
    }
  })
}

test "--mend reads and refuses other lines as usual" with scenarios {
  command = "{each("locate", "draw")} {tiny}"
  mark = "\u{feff}"
  input = each("", "\n\n", mark, "{mark}00/22\r\n 01/22", "\n{mark}00/22", "00/22\n\n00/23", "0?")
  with_tool(() => {
    usual = run_command(command, input: input)
    stderr = usual.stderr.replace("jumps.", "jumps, with 0 mended and 0 lost.")
    expect run_command("{command} --mend", input: input) == CommandResult { ..usual, stderr }
  })
}

test "--mend changes nothing for clean glimpses" with scenarios {
  design = each("", tiny, "--kinds 2 --window 4x3")
  doodle = each("cat", "scribble --length 5000")
  with_tool(() => {
    seen = run_command("pen {design} --doodle {doodle}").stdout
    for command in ["locate", "draw"] {
      expect run_command("{command} {design} --mend", input: seen).stdout
        == run_command("{command} {design}", input: seen).stdout
    }
  })
}

test "a cat with misread and unread dots is mended point for point" with scenarios {
  flaws = "--misread 5 --unread 5"
  with_tool(() => {
    (seen, truth) = (run_command("pen {flaws}").stdout, run_command("pen --truth").stdout)
    found = run_command("locate --mend", input: seen)
    expect seen.contains("?") and found.stdout.replace(" mended", "") == truth
    expect run_command("demo --mend {flaws}").stdout.contains(found.stderr)
  })
}

// Joining gives this picture from a pipe or a file, and leaves the summary as it was.
fn expect_joined(options: Str, rows: Str, picture: Str, message: Str = "", canvas: Str = "") {
  draw = "draw {options} {canvas}"
  with_tool(() => {
    _ = expect_located(options, rows)
    joined = run_command("{draw} --join", input: glimpses_in(rows))
    expect joined.exit_code == 0 and joined.stdout == picture and joined.stderr.contains(message)
    expect run_command("{draw} --join seen") == joined
    expect run_command("{draw} seen").stderr.lines().last() == joined.stderr.lines().last()
  })
}

test "a quick hand's points are joined" with scenarios {
  rows = """
    33/34/24/32/41 100,100
    41/11/40/23/13 103,100
    30/23/23/31/40 106,100
    31/40/20/11/14 106,103
    31/40/20/11/14 106,103
    11/14/31/22/41 106,106
    23/13/11/43/11 103,103
    33/34/24/32/41 100,100
    """
  expect_joined("", rows, "⠙⢍⠉⡇\n  ⠑⠇\n", "8 glimpses")
}

test "each stroke is joined by itself" with scenarios {
  rows = """
    33/34/24/32/41 100,100
    11/44/02/41/11 102,101
    32/43/34/32/01 105,102
    04/13/42/10/24 107,105

    44/03/33/30/02 117,105
    00/33/12/02/42 115,102
    31/12/12/23/22 112,101
    10/20/32/12/21 110,100
    """
  expect_joined("", rows, "⠑⠒⠤⡀ ⠉⠒⠤⡀\n   ⠑    ⠑\n")
}

test "no line is drawn over a lifted pen" with scenarios {
  rows = """
    43/10/30/20/20 200,300
    11/11/02/33/44 203,300

    30/44/20/01/13 206,300
    01/01/02/12/21 209,300

    03/20/21/43/33 212,300
    """
  expect_joined("", rows, "⠉⠉ ⠉⠉ ⠁\n")
}

test "a line passes over a stray" with scenarios {
  rows = """
    11/12/04/11/00 500,500
    23/20/14/23/01 503,500
    43/02/40/20/42 2979,899 stray
    04/20/42/10/00 509,500
    24/41/43/22/40 512,500
    """
  expect_joined("", rows, "⠉⠉⠉⠉⠉⠉⠁\n", "1 stray")
}

test "a line leads on from a jump, but not to it" with scenarios {
  rows = """
    40/13/02/03/33 700,700
    04/32/03/11/31 703,700
    12/00/43/43/43 706,700
    21/30/13/12/34 720,706 jump
    33/04/44/20/31 723,706
    14/03/02/23/01 726,706
    """
  expect_joined("", rows, "⠉⠉⠉⠁\n          ⠤⠤⠤⠄\n", "1 jump")
}

test "a line leads to a mended point, and comes from at most 8 lines back" with scenarios {
  rows = """
    30/04/23/43/22 900,900
    44/11/34/01/02 903,900
    ?3/33/44/10/43 906,903 mended
    ??/??/??/??/?? ?,? lost
    ??/??/??/??/?? ?,? lost
    ??/??/??/??/?? ?,? lost
    ??/??/??/??/?? ?,? lost
    ??/??/??/??/?? ?,? lost
    ??/??/??/??/?? ?,? lost
    ??/??/??/??/?? ?,? lost
    11/02/32/41/30 916,903
    24/14/32/32/32 919,903
    ??/??/??/??/?? ?,? lost
    ??/??/??/??/?? ?,? lost
    ??/??/??/??/?? ?,? lost
    ??/??/??/??/?? ?,? lost
    ??/??/??/??/?? ?,? lost
    ??/??/??/??/?? ?,? lost
    ??/??/??/??/?? ?,? lost
    ??/??/??/??/?? ?,? lost
    42/01/33/12/20 929,903
    12/41/11/44/12 932,903
    """
  expect_joined("--mend", rows, "⠉⠉⠢⣀⣀⣀⣀⣀⣀⣀    ⢀⣀⡀\n", "15 lost")
}

test "a stroke that's mended from its one clean glimpse is joined" with scenarios {
  rows = """
    ?4/22/34/22/11 1000,1000 mended
    00/2?/40/44/23 1003,1000 mended
    04/32/01/43/04 1006,1003
    01/13/22/02/3? 1009,1006 mended
    40/10/?3/43/00 1012,1006 mended
    """
  expect_joined("--mend", rows, "⠉⠉⠢⡀\n   ⠈⠢⠤⠄\n", "4 mended")
}

test "a move of exactly half the paper is joined without crossing the edge" with scenarios {
  rows = """
    001/011 14,1
    010/100 6,1

    111/100 15,2
    """
  expect_joined("--kinds 2 --window 3x2 --max-step 8", rows, "⠉⠉⠉⠉⠑\n")
}

test "lines are shrunk with the doodle" with scenarios {
  rows = """
    34/22/34/22/11 1000,1000
    44/21/13/43/23 1030,1000
    13/31/13/04/14 1015,1023
    34/22/34/22/11 1000,1000
    """
  expect_joined("--max-step 30", rows, "⠻⡉⠉⠉⠉⠉⣩⠋\n ⠙⣄  ⡰⠁\n  ⠈⢦⡜⠁\n", "1:2", canvas: "--size 8x3")
}

test "locate has no --join" with scenarios {
  with_tool(() => {
    refused = run_command("locate --join", input: glimpses_in("33/34/24/32/41"))
    expect refused.exit_code == 2 and refused.stdout == ""
  })
}

test "--join reads and refuses other lines as usual" with scenarios {
  command = "draw {tiny} {each("", "--mend")}"
  input = each("", "\n\n", "\u{feff}00/22\r\n 01/22", "00/22\n\n00/23", "00/22\n0?/22", "0?")
  with_tool(() => {
    expect run_command("{command} --join", input: input) == run_command(command, input: input)
  })
}

test "--join adds nothing for a pen that moves a dot at a time" with scenarios {
  design = each("", tiny, "--kinds 2 --window 4x3")
  with_tool(() => {
    seen = run_command("pen {design}").stdout
    expect run_command("draw {design} --join", input: seen)
      == run_command("draw {design}", input: seen)
  })
}

test "joining keeps every point, across the corner too, from a pipe or a large file"
    with scenarios {
  with_tool(() => {
    seen = run_command("pen --misread 5").stdout
    var quick = ""
    for at, line in seen.lines() {
      if line.is_empty() or at % 3 == 0 { quick.add("{line}\n") }
    }

    (apart, joined) = (run_command("draw", input: quick), run_command("draw --join", input: quick))
    expect joined.stderr == apart.stderr
    expect pixels(joined.stdout).has_all(pixels(apart.stdout))
    expect pixels(joined.stdout).size > 2 * pixels(apart.stdout).size

    write_file("large", "{quick}\n".repeat(600_000.ceil_div(quick.size)))
    expect run_command("draw --join large").stdout == joined.stdout
  })
}

test "the demo joins as draw does, and its score doesn't change" with scenarios {
  (flaws, mend) = each(("--misread 25", ""), ("--misread 40 --unread 80", "--mend --max-step 300"))
  with_tool(() => {
    seen = run_command("pen {flaws}").stdout
    apart = run_command("draw {mend}", input: seen).stdout
    joined = run_command("draw {mend} --join", input: seen).stdout
    expect joined != apart
    (usual, tour) = (run_command("demo {flaws} {mend}"), run_command("demo {flaws} {mend} --join"))
    expect tour.exit_code == 0 and tour.stdout.contains(joined)
    expect tour.stdout.cut_text("Located").1 == usual.stdout.cut_text("Located").1
  })
}
