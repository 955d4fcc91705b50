// Printing the paper, and what the pen sees of it.
import server/scenarios { CommandResult, run_command }
import ../main { glimpses_in, tiny, with_tool }

test "a small paper is printed whole" with scenarios {
  with_tool(() => {
    expect run_command("paper {tiny} --digits") == CommandResult {
      stdout: """
        001221001
        222121120
        221002120
        000011202
        110210112
        112220010
        222012021
        110102211
        001100202

        """,
      stderr: """
        The paper is 9x9: 81 dots of 3 kinds, with each 2x2 window once.
        Locating a window takes 90 bytes of tables.

        """,
    }
  })
}

test "a patch can cross the wrapped edges" with scenarios {
  with_tool(() => {
    expect run_command("paper {tiny} --at 8,8 --size 3x2").stdout == "○ · ·\n● · ·\n"

    patch = run_command("paper {tiny} --at 7,8 --size 4x3")
    expect patch.exit_code == 0 and patch.stderr.contains("90 bytes")
    expect patch.stdout == "· ○ · ·\n· ● · ·\n○ · ○ ○\n"
  })
}

test "a large paper is cut to a screenful, unless all of it is asked for" with scenarios {
  with_tool(() => {
    expect run_command("paper --digits").stdout.size == 41 * 16
    expect run_command("paper --window 2x3 --digits --whole").stdout.size == 126 * 125
  })
}

test "a seed chooses the pen's scribble and its flawed dots" with scenarios {
  scribble = "--doodle scribble --length 8 --at 3124,0 --seed 3"
  rows = """
    30/10/40/40/03
    31/30/10/?0/40
    14/23/03/?1/34
    43/14/20/03/11
    02/34/13/12/30
    41/02/?4/11/12
    32/41/02/34/14
    22/33/24/00/43
    """
  with_tool(() => {
    expect run_command("pen {scribble} --misread 50 --unread 40")
      == CommandResult { stdout: glimpses_in(rows) }
  })
}
