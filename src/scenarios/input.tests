// What `locate` and `draw` accept and refuse, and a file that changes while they read it.
import file_details
import io
import sim
import system { FileTime }
import server/scenarios { CommandResult, run_command, write_file }
import ../main { glimpses_in, located_cleanly, tiny, with_tool }

test "windows from the printed paper are located, however their lines end" with scenarios {
  with_tool(() => {
    expect run_command("locate {tiny}", input: "00/22\r\n01/22\n\n22/22\n22/21")
      == located_cleanly("0,0\n1,0\n\n0,1\n1,1\n", "4 glimpses")
    expect run_command("locate {tiny} corner") == located_cleanly("8,8\n", "1 glimpse")
    expect run_command("locate", input: "") == located_cleanly("", "0 glimpses")
  })
}

test "a byte-order mark is ignored, but only at the start" with scenarios {
  mark = "\u{feff}"
  with_tool(() => {
    expect run_command("locate {tiny}", input: "{mark}00/22\n")
      == located_cleanly("0,0\n", "1 glimpse")
    expect run_command("locate {tiny}", input: mark) == located_cleanly("\n", "0 glimpses")
    expect run_command("locate {tiny}", input: "\n{mark}00/22\n").exit_code == 1
  })
}

test "an untidy recording gets its flags, with a line for each line" with scenarios {
  input = "\u{feff}23/03/11/34/14\r\n 00/01/03/31/44 \n24/43/00/32/24\n"
    + "01/13/00/31/03\n03/33/14/33/10\n33/43/33/00/04\n31/24/23/44/10\n\n\n22/21/12/00/12"
  with_tool(() => {
    expect run_command("locate", input: input) == CommandResult {
      stdout: "3123,3124\n0,1\n700,80 stray\n4,5\n40,5 jump\n41,6\n44,6\n\n\n9,9\n",
      stderr: "Located 8 glimpses, and flagged 1 stray and 1 jump.\n",
    }
  })
}

test "input that can't be read is reported" with scenarios {
  rows = """
    00/22

    00/23
    """
  with_tool(() => {
    expect run_command("locate {tiny}", input: glimpses_in(rows)) == CommandResult {
      exit_code: 1,
      stderr: "dotpen: line 3: the glimpse has a dot that isn't one of the paper's kinds\n",
    }

    expect run_command("locate missing")
      == CommandResult { exit_code: 2, stderr: "dotpen: \"missing\": no such file or folder\n" }
  })
}

test "without --mend, an unread dot is a bad line" with scenarios {
  rows = """
    02/40/03/22/10
    ?2/02/32/23/02
    """
  with_tool(() => {
    expect run_command(each("locate", "draw"), input: glimpses_in(rows)) == CommandResult {
      exit_code: 1,
      stderr: "dotpen: line 2: the glimpse has a dot that the pen couldn't read (try --mend)\n",
    }
  })
}

test "with --mend, the first bad line is reported, and nothing is printed" with scenarios {
  rows = """
    14/33/02/11/31
    44/33/20/10/13

    0?/00/00/00/05
    00/00
    """
  with_tool(() => {
    expect run_command("locate --mend", input: glimpses_in(rows)) == CommandResult {
      exit_code: 1,
      stderr: "dotpen: line 4: the glimpse has a dot that isn't one of the paper's kinds\n",
    }
  })
}

test "--mend reads and refuses other lines as usual" with scenarios {
  command = "{each("locate", "draw")} {tiny}"
  mark = "\u{feff}"
  input = each("", "\n\n", mark, "{mark}00/22\r\n 01/22", "\n{mark}00/22", "00/22\n\n00/23", "0?")
  with_tool(() => {
    usual = run_command(command, input: input)
    stderr = usual.stderr.replace("jumps.", "jumps, with 0 mended and 0 lost.")
    expect run_command("{command} --mend", input: input) == CommandResult { ..usual, stderr }
  })
}

test "--join reads and refuses other lines as usual" with scenarios {
  command = "draw {tiny} {each("", "--mend")}"
  input = each("", "\n\n", "\u{feff}00/22\r\n 01/22", "00/22\n\n00/23", "00/22\n0?/22", "0?")
  with_tool(() => {
    expect run_command("{command} --join", input: input) == run_command(command, input: input)
  })
}

// What another program may do to a recording. A new version is the same size as the old.
type Meddling = new_version | bad_version | cut | emptied | grown | touched | renamed_over

// Each changes the file's size or its time, but not both.
fn meddle(how: Meddling) {
  file = io.open_to_write("seen")
  (before, text) = (file.stat(), io.read("seen"))
  match how {
    :new_version => file.write_at(0, text.replace("00/22", "20/10"))
    :bad_version => file.write_at(0, text.replace("00/22", "00/2x"))
    :cut => file.resize(text.size - 3)
    :emptied => file.resize(0)
    :grown => file.add("00/22\n")
    :touched => {}
    :renamed_over => io.save("seen", "20/10\n")
  }

  time = if file.size() == before.size { FileTime.from_seconds(0) } else { before.modified }
  file_details.set_times("seen", time, time)
}

test "whenever a file changes, the answer is the old file's or a refusal" with scenarios {
  set_time_limit(120s)
  command = "{each("locate", "locate --mend", "draw", "draw --mend", "draw --join")} {tiny} seen"
  (how, line_count) = (each(Meddling.all), each(20, 600))
  text = "{" ".repeat(1000)}00/22\n".repeat(line_count)
  with_tool(() => {
    write_file("seen", text)
    usual = run_command(command)
    var refusals = 0, operation = 0
    loop {
      operation += 1
      write_file("seen", text)
      (found, meddled) =
        sim.pause_at_file_operation(operation, 1m, () => run_command(command), _ => meddle(how))
      if meddled is none { break }

      // A change may also come before the reading has begun.
      if found == usual or refusals == 0 and found == run_command(command) { continue }
      refusals += 1
      expect found.exit_code == 2
      expect found.stderr == "dotpen: \"seen\": it has changed since it was read\n"
      expect found.stdout == ""
        or command.starts_with("locate") and usual.stdout.starts_with(found.stdout)
    }

    expect (refusals == 0) == (how == :renamed_over)
  })
}
