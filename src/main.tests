// Runs the real main on a simulated machine. The command line's tests are here, and those of each
// other subject are in scenarios/, which shares these helpers.
import server/scenarios { CommandResult, run_command, start_command, write_file }

// The options for a paper of 9 x 9 dots.
pub const tiny = "--kinds 3 --window 2x2"

pub fn with_tool(scene: fn()) {
  scenarios.run(main, autostart: false, files: [("corner", "20/10\n")], scene)
}

pub fn located_cleanly(stdout: Str, glimpses: Str) -> CommandResult {
  CommandResult { stdout, stderr: "Located {glimpses}, and flagged 0 strays and 0 jumps.\n" }
}

// A test writes a recording as rows. Each has a glimpse, and then what `locate` prints for it, if
// it's accepted. Only a test about the exact bytes, such as a line's ending, spells those out.
pub fn glimpses_in(rows: Str) -> Text { rows.lines().map(row => "{row.cut(' ').0}\n").join("") }

// Expects the rows' answers, from a pipe and from the file `seen`, and returns the summary.
pub fn expect_located(options: Str, rows: Str) -> Text {
  input = glimpses_in(rows)
  write_file("seen", input)
  piped = run_command("locate {options}", input: input)
  expect piped.exit_code == 0
  expect piped.stdout == rows.lines().map(row => "{row.cut(' ').1 else ""}\n").join("")
  expect run_command("locate {options} seen") == piped
  piped.stderr
}

fn usage_error(message: Str) -> CommandResult {
  CommandResult { exit_code: 2, stderr: "dotpen: {message} (see --help)\n" }
}

test "options that make no sense are refused" with scenarios {
  with_tool(() => {
    expect run_command("paper --kinds 4") == usage_error(DesignError.edges_differ.message)
    expect run_command("paper --window 9x9") == usage_error(DesignError.too_large.message)
    expect run_command("paper --kinds 11") == usage_error("--kinds must be 2 to 10")
    expect run_command("paper --window 0x3")
      == usage_error("--window must be a width and a height from 1 to 65536, as in 3x4")
    expect run_command("paper --at 3125,0")
      == usage_error("--at is off the paper, which is 3125x3125")
    expect run_command("pen --at 0,3125")
      == usage_error("--at is off the paper, which is 3125x3125")
    expect run_command("pen --misread 101") == usage_error("--misread: must be from 0 to 100")
    expect run_command("pen --unread 101") == usage_error("--unread: must be from 0 to 100")
    expect run_command("demo --unread 5") == usage_error("the demo needs --mend to use --unread")
    expect run_command("demo --unread 0") == usage_error("the demo needs --mend to use --unread")
    expect run_command("pen --length 5") == usage_error("--length is only for --doodle scribble")
    expect run_command("paper --whole --size 1x1")
      == usage_error("--whole and --size can't be used together")
  })
}

test "help goes to standard output" with scenarios {
  with_tool(() => {
    help = run_command("locate --help")
    expect help.exit_code == 0 and help.stderr == ""
    expect help.stdout.contains("\n  --max-step") and help.stdout.ends_with("\n")
  })
}

test "a reader that goes away ends the tool with 141" with scenarios {
  with_tool(() => {
    process = start_command("paper")
    process.close_output()
    expect process.wait_for_exit(1m) == 141
  })
}
