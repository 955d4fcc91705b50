// Printing the paper.
import server/scenarios { CommandResult, run_command }
import ../main { tiny, with_tool }

test "a small paper is printed whole" with scenarios {
  with_tool(() => {
    expect run_command("paper {tiny} --digits") == CommandResult {
      stdout: """
        001221001
        222121120
        221002120
        000011202
        110210112
        112220010
        222012021
        110102211
        001100202

        """,
      stderr: """
        The paper is 9x9: 81 dots of 3 kinds, with each 2x2 window once.
        Locating a window takes 90 bytes of tables.

        """,
    }
  })
}

test "a patch can cross the wrapped edges" with scenarios {
  with_tool(() => {
    expect run_command("paper {tiny} --at 8,8 --size 3x2").stdout == "○ · ·\n● · ·\n"
  })
}

test "a large paper is cut to a screenful, unless all of it is asked for" with scenarios {
  with_tool(() => {
    expect run_command("paper --digits").stdout.size == 41 * 16
    expect run_command("paper --window 2x3 --digits --whole").stdout.size == 126 * 125
  })
}
