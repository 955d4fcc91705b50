// Redrawing a doodle.
import server/scenarios { CommandResult, run_command, write_file }
import ../main { expect_located, glimpses_in, located_cleanly, with_tool }
import ../samples { pixels }
import ../torus { Spot }

test "a doodle is redrawn without its strays" with scenarios {
  rows = """
    01/00/01/03/31 0,0
    12/00/14/31/10 1,0
    00/00/00/00/00 2431,1381 stray
    00/14/31/10/44 1,1
    00/01/03/31/44 0,1
    """
  with_tool(() => {
    _ = expect_located("", rows)
    expect run_command("draw", input: glimpses_in(rows)) == CommandResult {
      stdout: "⠛\n",
      stderr: """
        The picture's top left is at 0,0, and its scale is 1:1.
        Located 5 glimpses, and flagged 1 stray and 0 jumps.

        """,
    }

    expect run_command("draw", input: "\n") == located_cleanly("", "0 glimpses")
  })
}

test "the picture has just the doodle's points, from a pipe or a large file" with scenarios {
  doodle = "--doodle {each("cat", "flower")} --at 1000,2000"
  with_tool(() => {
    truth = run_command("pen {doodle} --truth").stdout.lines().filter_map(line => Spot.read(line))
    left = truth.map(spot => spot.x).min() else panic("the doodle has points")
    top = truth.map(spot => spot.y).min() else panic("the doodle has points")
    seen = run_command("pen {doodle}").stdout
    write_file("large", "{seen}\n".repeat(600_000.ceil_div(seen.size)))
    for drawn in [run_command("draw", input: seen), run_command("draw large")] {
      expect drawn.stderr.starts_with(
        "The picture's top left is at {left},{top}, and its scale is 1:1."
      )
      expect pixels(drawn.stdout)
        == Set.of(truth.map(spot => (Int(spot.x - left), Int(spot.y - top))))
    }
  })
}

test "a doodle looks the same across the wrapped corner as in the middle" with scenarios {
  with_tool(() => {
    corner = run_command("draw", input: run_command("pen --at 0,0").stdout).stdout
    middle = run_command("draw", input: run_command("pen --at 1500,1500").stdout).stdout
    expect corner == middle and corner.lines().size == 19
    expect run_command("draw --size 80x10", input: run_command("pen").stdout).stdout.lines().size
      == 10
  })
}

test "a picture is shrunk to fit its size" with scenarios {
  rows = """
    33/42/04/04/40 10,32
    20/32/22/41/41 11,31
    33/00/20/22/12 12,30
    01/34/03/03/21 13,29
    03/10/42/34/31 14,28
    20/22/12/00/20 2000,2000 stray
    30/13/10/10/03 16,26
    42/04/34/03/01 17,25
    00/22/43/43/30 18,24
    21/02/20/32/32 19,23
    20/10/24/01/22 20,22
    04/01/03/41/13 21,21
    13/42/10/30/10 22,20
    23/02/00/01/03 23,21
    20/01/10/32/21 24,22
    11/00/22/10/02 25,23
    02/21/00/22/21 26,24
    14/00/24/13/44 27,25
    01/43/32/42/43 28,26
    31/22/24/34/23 29,27
    24/44/43/33/24 30,28
    43/32/31/40/14 31,29
    24/12/02/41/33 32,30
    24/22/10/34/01 33,31
    24/04/40/10/11 34,32
    """
  with_tool(() => {
    _ = expect_located("", rows)
    drawn = run_command("draw --size 7x2 seen")
    expect drawn.exit_code == 0 and drawn.stderr.contains("1:2")
    expect drawn.stdout == " ⢠⠞⠑⢄\n⠞⠁   ⠑⠄\n"
  })
}

test "mended glimpses are framed and drawn, and lost ones aren't" with scenarios {
  rows = """
    23/42/32/04/40 10,20 mended
    12/21/44/01/21 11,21
    14/40/12/10/13 12,22
    00/22/02/33/?3 13,23 mended
    ??/??/34/33/03 ?,? lost
    12/43/31/31/01 15,25
    30/13/20/10/03 16,26 mended
    34/03/01/??/41 17,27 mended
    """
  with_tool(() => {
    _ = expect_located("--mend", rows)
    drawn = run_command("draw --mend", input: glimpses_in(rows))
    expect drawn.exit_code == 0 and drawn.stdout == "⠑⢄\n  ⠐⢄\n"
    expect drawn.stderr.ends_with(
      "Located 8 glimpses, and flagged 0 strays and 0 jumps, with 4 mended and 1 lost.\n"
    )
    expect run_command("draw --mend", input: glimpses_in("?2/02/32/23/02")).stdout == ""
  })
}
