// Examples of what the command prints with --revised.
import server/scenarios { CommandResult }
import ./main { run_tool, straight_job }
import ./samples { bracket_job, lagging_table, slack_table, tight_table }

test "--revised replaces only the line of a slowed segment" with scenarios {
  head = "goal tolerance=0.5098 min_feed=1200 zone=10\n{lagging_table}\n"
  path = """
    # the corner
      line  feed=6000 y=-0 x=40   # long side, was feed=9000
      line  x=40 y=20 feed=1200   # short side

    """
  new_path = """
    # the corner
    line x=30.000 y=0.000 feed=6000 # long side, was feed=9000
    line x=40.000 y=0.000 feed=1200
      line  x=40 y=20 feed=1200   # short side

    """
  expect run_tool("--revised", head + path) == CommandResult { stdout: head + new_path }
}

// Returns the bracket with its fillet slowed, and these lines for the side that follows it.
fn revised_bracket(side: Str) -> Text {
  bracket_job
    .replace(
      "arc   center_x=103 center_y=97 degrees=90     feed=6000",
      "arc center_x=103.000 center_y=97.000 degrees=90.000 feed=2961",
    )
    .replace("line  x=100 y=60                              feed=6000", side)
}

test "--revised prints a job from a file with its new feeds" with scenarios {
  stdout = revised_bracket("line x=100.000 y=60.000 feed=1730")
  expect run_tool("--revised bracket") == CommandResult { stdout }
}

test "--revised prints the bracket's zones" with scenarios {
  input = bracket_job.replace("min_feed=200", "min_feed=200 zone=1")
  stdout = revised_bracket("line x=100.000 y=64.000 feed=6000\nline x=100.000 y=60.000 feed=1730")
    .replace("min_feed=200", "min_feed=200 zone=1")
  expect run_tool("--revised", input) == CommandResult { stdout }
}

test "--revised prints an arc's pieces, and names its failure on standard error" with scenarios {
  head = "goal tolerance=0.03 min_feed=1200 zone=12\n{slack_table}"
  path = "arc center_x=0 center_y=-20 degrees=-180 feed=2000\n"
  new_path = """
    arc center_x=0.000 center_y=-20.000 degrees=-72.000 feed=2000
    arc center_x=0.000 center_y=-20.000 degrees=-36.000 feed=1200
    arc center_x=0.000 center_y=-20.000 degrees=-72.000 feed=2000

    """
  stderr = """
    FAILED: segment 1.2 (input line 6) is off by 0.0842 mm at 1200 mm/min, and the tolerance is 0.0300 mm.

    """
  expect run_tool("--revised", head + path)
    == CommandResult { exit_code: 1, stdout: head + new_path, stderr }
}

test "--revised keeps CR LF, and ends an unfinished last line in LF" with scenarios {
  head = "goal tolerance=0.02 min_feed=600 zone=25\n{tight_table}".replace("\n", "\r\n")
  path = "line x=50 y=0 feed=6000#Außenkante\r\nline x=50 y=50 feed=6000"
  new_path = "line x=25.000 y=0.000 feed=6000 #Außenkante\r\nline x=50.000 y=0.000 feed=600\r\n"
    + "line x=50.000 y=25.000 feed=600\nline x=50.000 y=50.000 feed=6000\n"
  stderr = """
    FAILED: segment 1.2 (input line 6) is off by 0.0733 mm at 600 mm/min, and the tolerance is 0.0200 mm.
    FAILED: segment 2.1 (input line 7) is off by 0.0733 mm at 600 mm/min, and the tolerance is 0.0200 mm.

    """
  expect run_tool("--revised", head + path)
    == CommandResult { exit_code: 1, stdout: head + new_path, stderr }
}

test "--revised prints a piece's end to 9 decimals" with scenarios {
  head = "goal tolerance=0.02 min_feed=600 zone=15\n{tight_table}"
  rest = "line x=54 y=22 feed=600\nline x=62 y=16 feed=3000\n"
  pieces = "line x=20.000 y=26.666666667 feed=6000\nline x=30.000 y=40.000 feed=600\n"
  stderr = """
    FAILED: segment 1.2 (input line 6) is off by 0.0752 mm at 600 mm/min, and the tolerance is 0.0200 mm.
    FAILED: segment 2 (input line 7) is off by 0.0752 mm at 600 mm/min, and the tolerance is 0.0200 mm.

    """
  expect run_tool("--revised", head + "line x=30 y=40 feed=6000\n" + rest)
    == CommandResult { exit_code: 1, stdout: head + pieces + rest, stderr }
}

test "--revised prints a piece's sweep to 12 decimals" with scenarios {
  head = "goal tolerance=0.03 min_feed=1200 zone=8.9\n{slack_table}"
  pieces = """
    arc center_x=0.000 center_y=-20.000 degrees=-77.142857142857 feed=2000
    arc center_x=0.000 center_y=-20.000 degrees=-25.714285714286 feed=1200
    arc center_x=0.000 center_y=-20.000 degrees=-77.142857142857 feed=2000

    """
  stderr = """
    FAILED: segment 1.2 (input line 6) is off by 0.0842 mm at 1200 mm/min, and the tolerance is 0.0300 mm.

    """
  expect run_tool("--revised", head + "arc center_x=0 center_y=-20 degrees=-180 feed=2000\n")
    == CommandResult { exit_code: 1, stdout: head + pieces, stderr }
}

test "--revised keeps the decimals that were entered, and never prints -0.000" with scenarios {
  head = "goal tolerance=0.02 min_feed=600\n{tight_table}"
  path = """
    line x=20.0004 y=-0.0000000001 feed=6000 # edge
    arc center_x=0.00025 center_y=0 degrees=30.00049 feed=6000

    """
  new_path = """
    line x=20.0004 y=0.000 feed=600 # edge
    arc center_x=0.00025 center_y=0.000 degrees=30.00049 feed=600

    """
  stderr = """
    FAILED: segment 1 (input line 6) is off by 0.0687 mm at 600 mm/min, and the tolerance is 0.0200 mm.
    FAILED: segment 2 (input line 7) is off by 0.0687 mm at 600 mm/min, and the tolerance is 0.0200 mm.

    """
  expect run_tool("--revised", head + path)
    == CommandResult { exit_code: 1, stdout: head + new_path, stderr }
}

test "--revised gives back a job in which nothing is slowed" with scenarios {
  input = "goal tolerance=0.2   min_feed=600 zone=0.1\n{tight_table}"
    + "\tline y=0 x=50.0 feed=6000  \r\n\nline x=50 y=50 feed=6000 # end"
  expect run_tool("--revised", input) == CommandResult { stdout: input }
}

test "--revised leaves the line of a failure that can't be slowed" with scenarios {
  input = straight_job.replace("0.08", "0.2").replace("feed=6000", "feed=600")
  stderr = """
    FAILED: segment 1 (input line 6) is off by 0.1000 mm at 600 mm/min, and the tolerance is 0.0500 mm.

    """
  expect run_tool("--revised", input) == CommandResult { exit_code: 1, stdout: input, stderr }
}

test "--revised prints no job for input that can't be used" with scenarios {
  input = "goal tolerance=0.02 min_feed=600\n{tight_table}"
    + "line x=50 y=0 feed=6000\nline x=50 y=50 feed=0\n"
  stderr = "contour: line 7: feed must be a whole number from 1 to 1000000\n"
  expect run_tool("--revised", input) == CommandResult { exit_code: 2, stderr }
}

test "--revised prints no job if a point may mark thousands" with scenarios {
  stderr = "contour: line 6: integral_gain=+800.000 has two meanings: "
    + "write +800000 if the point marks thousands, or +800 if it's a decimal point\n"
  input = bracket_job.replace("integral_gain=800000", "integral_gain=+800.000")
  expect run_tool("--revised", input) == CommandResult { exit_code: 2, stderr }
}
