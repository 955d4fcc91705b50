// Drawing with --join.
import server/scenarios { run_command, write_file }
import ../main { expect_located, glimpses_in, tiny, with_tool }
import ../samples { pixels }

// Joining gives this picture from a pipe or a file, and leaves the summary as it was.
fn expect_joined(options: Str, rows: Str, picture: Str, message: Str = "", canvas: Str = "") {
  draw = "draw {options} {canvas}"
  with_tool(() => {
    _ = expect_located(options, rows)
    joined = run_command("{draw} --join", input: glimpses_in(rows))
    expect joined.exit_code == 0 and joined.stdout == picture and joined.stderr.contains(message)
    expect run_command("{draw} --join seen") == joined
    expect run_command("{draw} seen").stderr.lines().last() == joined.stderr.lines().last()
  })
}

test "a quick hand's points are joined" with scenarios {
  rows = """
    33/34/24/32/41 100,100
    41/11/40/23/13 103,100
    30/23/23/31/40 106,100
    31/40/20/11/14 106,103
    31/40/20/11/14 106,103
    11/14/31/22/41 106,106
    23/13/11/43/11 103,103
    33/34/24/32/41 100,100
    """
  expect_joined("", rows, "⠙⢍⠉⡇\n  ⠑⠇\n", "8 glimpses")
}

test "each stroke is joined by itself" with scenarios {
  rows = """
    33/34/24/32/41 100,100
    11/44/02/41/11 102,101
    32/43/34/32/01 105,102
    04/13/42/10/24 107,105

    44/03/33/30/02 117,105
    00/33/12/02/42 115,102
    31/12/12/23/22 112,101
    10/20/32/12/21 110,100
    """
  expect_joined("", rows, "⠑⠒⠤⡀ ⠉⠒⠤⡀\n   ⠑    ⠑\n")
}

test "no line is drawn over a lifted pen" with scenarios {
  rows = """
    43/10/30/20/20 200,300
    11/11/02/33/44 203,300

    30/44/20/01/13 206,300
    01/01/02/12/21 209,300

    03/20/21/43/33 212,300
    """
  expect_joined("", rows, "⠉⠉ ⠉⠉ ⠁\n")
}

test "a line passes over a stray" with scenarios {
  rows = """
    11/12/04/11/00 500,500
    23/20/14/23/01 503,500
    43/02/40/20/42 2979,899 stray
    04/20/42/10/00 509,500
    24/41/43/22/40 512,500
    """
  expect_joined("", rows, "⠉⠉⠉⠉⠉⠉⠁\n", "1 stray")
}

test "a line leads on from a jump, but not to it" with scenarios {
  rows = """
    40/13/02/03/33 700,700
    04/32/03/11/31 703,700
    12/00/43/43/43 706,700
    21/30/13/12/34 720,706 jump
    33/04/44/20/31 723,706
    14/03/02/23/01 726,706
    """
  expect_joined("", rows, "⠉⠉⠉⠁\n          ⠤⠤⠤⠄\n", "1 jump")
}

test "a line leads to a mended point, and comes from at most 8 lines back" with scenarios {
  rows = """
    30/04/23/43/22 900,900
    44/11/34/01/02 903,900
    ?3/33/44/10/43 906,903 mended
    ??/??/??/??/?? ?,? lost
    ??/??/??/??/?? ?,? lost
    ??/??/??/??/?? ?,? lost
    ??/??/??/??/?? ?,? lost
    ??/??/??/??/?? ?,? lost
    ??/??/??/??/?? ?,? lost
    ??/??/??/??/?? ?,? lost
    11/02/32/41/30 916,903
    24/14/32/32/32 919,903
    ??/??/??/??/?? ?,? lost
    ??/??/??/??/?? ?,? lost
    ??/??/??/??/?? ?,? lost
    ??/??/??/??/?? ?,? lost
    ??/??/??/??/?? ?,? lost
    ??/??/??/??/?? ?,? lost
    ??/??/??/??/?? ?,? lost
    ??/??/??/??/?? ?,? lost
    42/01/33/12/20 929,903
    12/41/11/44/12 932,903
    """
  expect_joined("--mend", rows, "⠉⠉⠢⣀⣀⣀⣀⣀⣀⣀    ⢀⣀⡀\n", "15 lost")
}

test "a stroke that's mended from its one clean glimpse is joined" with scenarios {
  rows = """
    ?4/22/34/22/11 1000,1000 mended
    00/2?/40/44/23 1003,1000 mended
    04/32/01/43/04 1006,1003
    01/13/22/02/3? 1009,1006 mended
    40/10/?3/43/00 1012,1006 mended
    """
  expect_joined("--mend", rows, "⠉⠉⠢⡀\n   ⠈⠢⠤⠄\n", "4 mended")
}

test "points are joined across the corner" with scenarios {
  rows = """
    10/24/11/44/33 3120,3121
    14/23/03/11/34 3123,3123
    12/00/14/31/10 1,0
    14/24/01/13/00 4,3
    13/00/31/03/32 4,6
    44/13/24/34/14 1,7
    33/23/21/33/10 3123,7
    """
  expect_joined("", rows, "⠑⠢⣀\n   ⠑⢄\n ⢀⣀⣀⠼\n", "3120,3121")
}

test "a move of exactly half the paper is joined without crossing the edge" with scenarios {
  rows = """
    001/011 14,1
    010/100 6,1

    111/100 15,2
    """
  expect_joined("--kinds 2 --window 3x2 --max-step 8", rows, "⠉⠉⠉⠉⠑\n")
}

test "lines are shrunk with the doodle" with scenarios {
  rows = """
    34/22/34/22/11 1000,1000
    44/21/13/43/23 1030,1000
    13/31/13/04/14 1015,1023
    34/22/34/22/11 1000,1000
    """
  expect_joined("--max-step 30", rows, "⠻⡉⠉⠉⠉⠉⣩⠋\n ⠙⣄  ⡰⠁\n  ⠈⢦⡜⠁\n", "1:2", canvas: "--size 8x3")
}

test "--join adds nothing for a pen that moves a dot at a time" with scenarios {
  design = each("", tiny, "--kinds 2 --window 4x3")
  with_tool(() => {
    seen = run_command("pen {design}").stdout
    expect run_command("draw {design} --join", input: seen)
      == run_command("draw {design}", input: seen)
  })
}

test "joining keeps every point, across the corner too, from a pipe or a large file"
    with scenarios {
  with_tool(() => {
    seen = run_command("pen --misread 5").stdout
    var quick = ""
    for at, line in seen.lines() {
      if line.is_empty() or at % 3 == 0 { quick.add("{line}\n") }
    }

    (apart, joined) = (run_command("draw", input: quick), run_command("draw --join", input: quick))
    expect joined.stderr == apart.stderr
    expect pixels(joined.stdout).has_all(pixels(apart.stdout))
    expect pixels(joined.stdout).size > 2 * pixels(apart.stdout).size

    write_file("large", "{quick}\n".repeat(600_000.ceil_div(quick.size)))
    expect run_command("draw --join large").stdout == joined.stdout
  })
}

test "locate has no --join" with scenarios {
  with_tool(() => {
    refused = run_command("locate --join", input: glimpses_in("33/34/24/32/41"))
    expect refused.exit_code == 2 and refused.stdout == ""
  })
}
