// Locating with --mend.
import server/scenarios { run_command }
import ../main { expect_located, tiny, with_tool }

fn expect_mends(options: Str, rows: Str) {
  with_tool(() => { _ = expect_located("--mend {options}", rows) })
}

test "--mend changes nothing for clean glimpses" with scenarios {
  design = each("", tiny, "--kinds 2 --window 4x3")
  doodle = each("cat", "scribble --length 5000")
  with_tool(() => {
    seen = run_command("pen {design} --doodle {doodle}").stdout
    for command in ["locate", "draw"] {
      expect run_command("{command} {design} --mend", input: seen).stdout
        == run_command("{command} {design}", input: seen).stdout
    }
  })
}

test "a cat with misread and unread dots is mended point for point" with scenarios {
  flaws = "--misread 5 --unread 5"
  with_tool(() => {
    (seen, truth) = (run_command("pen {flaws}").stdout, run_command("pen --truth").stdout)
    found = run_command("locate --mend", input: seen)
    expect seen.contains("?") and found.stdout.replace(" mended", "") == truth
    expect run_command("demo --mend {flaws}").stdout.contains(found.stderr)
  })
}

test "glimpses are mended across the corner, and one that has no fit is lost or flagged"
    with scenarios {
  expect_mends(
    "",
    """
      00/43/11/41/33 3121,3121
      34/11/12/30/31 3122,3122
      24/23/03/11/34 3123,3123 mended
      31/3?/10/40/40 3124,3124 mended
      ?1/00/0?/03/3? 0,0 mended
      ??/??/31/10/44 ?,? lost
      40/12/00/02/03 1176,2025 stray
      21/?2/20/32/00 ?,? lost
      24/01/13/00/31 4,4
      14/33/02/11/32 5,5 mended
      """,
  )
}

test "a smudge under a slow hand is mended, and a jump is still flagged" with scenarios {
  expect_mends(
    "",
    """
      11/12/04/11/00 500,500
      11/12/04/11/00 500,500
      11/22/44/10/02 501,500 mended
      11/22/44/10/02 501,500 mended
      11/22/44/10/02 501,500 mended
      11/22/44/10/02 501,500 mended
      11/22/44/10/02 501,500 mended
      11/22/44/10/02 501,500 mended
      11/22/44/10/02 501,500 mended
      11/22/44/10/02 501,500 mended
      11/22/44/10/02 501,500 mended
      11/22/44/10/02 501,500 mended
      12/22/31/02/20 502,500
      00/30/22/10/30 900,40 jump
      12/00/24/03/02 901,40 mended
      23/01/42/30/21 902,40
      """,
  )
}

test "a mend comes from at most 8 lines back" with scenarios {
  expect_mends(
    "--max-step 1",
    """
      02/22/03/10/00 50,60
      22/22/34/02/02 51,60
      ??/??/??/??/?? ?,? lost
      ??/??/??/??/?? ?,? lost
      ??/??/??/??/?? ?,? lost
      ??/??/??/??/?? ?,? lost
      ??/??/??/??/?? ?,? lost
      ??/??/??/??/?? ?,? lost
      ??/??/??/??/?? ?,? lost
      ?1/11/21/32/03 59,60 mended
      ??/??/??/??/?? ?,? lost
      ??/??/??/??/?? ?,? lost
      ??/??/??/??/?? ?,? lost
      ??/??/??/??/?? ?,? lost
      ??/??/??/??/?? ?,? lost
      ??/??/??/??/?? ?,? lost
      ??/??/??/??/?? ?,? lost
      ??/??/??/??/?? ?,? lost
      ?2/40/24/23/31 ?,? lost
      24/01/44/30/13 69,60
      """,
  )
}

test "a fit must be within the pen's reach" with scenarios {
  expect_mends(
    "--max-step 2",
    """
      40/13/02/03/33 700,700
      40/13/02/03/33 700,700
      4?/20/00/13/30 702,698 mended
      0?/20/21/10/34 ?,? lost
      21/02/12/00/43 706,698 mended
      """,
  )
}

test "a glimpse with several fits isn't mended" with scenarios {
  expect_mends(
    "--kinds 3 --window 2x2 --max-step 1",
    """
      22/10 1,6
      22/10 1,6
      ?0/01 ?,? lost
      20/01 2,6
      21/01 8,4 stray
      20/01 2,6
      ?1/10 3,6 mended
      01/10 3,6
      """,
  )
}

test "a stroke's start is mended backward, but not across a blank line" with scenarios {
  expect_mends(
    "",
    """
      01/22/?4/34/12 100,200 mended
      44/22/01/41/03 103,200 mended
      34/01/02/24/14 106,200
      33/03/01/44/42 109,200

      33/32/?3/43/24 ?,? lost

      33/42/13/43/24 2099,2990
      """,
  )
}

test "a stroke with one clean glimpse is kept if two others confirm it" with scenarios {
  expect_mends(
    "",
    """
      33/34/24/32/41 100,100
      ?4/41/44/20/14 101,100 mended
      ?4/11/44/02/41 102,100 mended
      ?1/11/40/23/13 103,100 mended

      11/1?/30/31/33 3122,3123 mended
      01/00/01/03/31 0,0
      ?2/00/42/03/4? 2,3 mended

      2?/14/43/22/14 800,900 mended
      41/?4/33/11/24 803,900 mended
      01/41/2?/22/10 806,901 mended
      30/30/13/32/11 809,902

      11/21/02/31/44 60,70
      ?3/40/13/12/43 62,70 mended
      13/40/13/12/4? 62,70 mended
      """,
  )
}

test "no glimpse is confirmed by too few, or ones that don't fit, are too far or are at its place"
    with scenarios {
  expect_mends(
    "",
    """
      43/10/30/20/20 200,300 stray
      41/41/?0/23/04 ?,? lost

      11/10/?1/34/40 ?,? lost

      11/?1/12/10/22 ?,? lost
      02/20/41/00/30 882,2106 stray
      43/42/20/4?/21 ?,? lost

      23/01/22/22/32 40,50 stray
      ??/??/21/44/03 ?,? lost
      20/14/23/02/?2 ?,? lost
      20/04/1?/10/40 ?,? lost

      22/21/00/20/22 186,2487 stray
      ?2/21/00/20/22 ?,? lost
      ?2/21/00/20/22 ?,? lost
      """,
  )
}

// The pen is at 10,10. README.md gives this as a limit.
test "a resting pen that starts with the same misread twice is mended to the misread's place"
    with scenarios {
  expect_mends(
    "",
    """
      22/21/00/20/22 186,2487
      22/21/00/20/22 186,2487
      12/21/00/20/22 186,2487 mended
      12/21/00/20/22 186,2487 mended
      12/21/00/20/22 186,2487 mended
      """,
  )
}
