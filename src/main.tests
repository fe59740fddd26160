// These tests run the real main on a simulated machine.
import vectors { vec2 }
import server/scenarios { CommandResult, run_command, start_command }
import ./geometry { Shape }
import ./job { Job }
import ./motion
import ./revision { Attempt }
import ./simulation { Outcome }

const straight_job = """
  goal tolerance=0.05 min_feed=600
  planner acceleration=1000
  x_axis mass=10 position_gain=50 velocity_gain=20000 friction=0 backlash=0.08
  y_axis mass=10 position_gain=50 velocity_gain=20000 friction=0 backlash=0
  start x=0 y=-0.0001
  line x=100 y=-0.0001 feed=6000
  """

const bracket_job: [u8] = embed "../examples/bracket.job"

// Runs a test's commands on a machine that starts with these files.
fn with_tool(scene: fn()) {
  scenarios.run(
    main,
    autostart: false,
    files: [("straight", straight_job), ("bracket", bracket_job.utf8_lossy())],
    scene,
  )
}

test "a job that cuts well is left alone, from a file or standard input" with scenarios {
  stdout = """
    #  shape     to x   to y  feed   error  new feed  new error  result
    1  line   100.000  0.000  6000  0.0400      6000     0.0400  kept

    Slowed 0 of 1 segment.
    Cycle time: 1.100 s (was 1.100 s)
    Every segment is within 0.0500 mm.

    """
  with_tool(() => {
    expect run_command("straight") == CommandResult { stdout }
    expect run_command("", input: straight_job) == CommandResult { stdout }
    expect run_command("-", input: straight_job) == CommandResult { stdout }
  })
}

test "a failure is named, and the exit code is 1" with scenarios {
  stdout = """
    #  shape     to x   to y  feed   error  new feed  new error  result
    1  line   100.000  0.000  6000  0.1000       600     0.1000  FAILED

    Slowed 1 of 1 segment.
    Cycle time: 10.010 s (was 1.100 s)
    FAILED: segment 1 (input line 6) is off by 0.1000 mm at 600 mm/min, and the tolerance is 0.0500 mm.

    """
  with_tool(() => {
    expect run_command("", input: straight_job.replace("0.08", "0.2"))
      == CommandResult { exit_code: 1, stdout }
  })
}

test "failures between good segments are named, and the exit code is 1" with scenarios {
  input = """
    goal tolerance=0.05 min_feed=600
    planner acceleration=1000
    x_axis mass=10 position_gain=50 velocity_gain=20000 friction=0 backlash=0
    y_axis mass=10 position_gain=50 velocity_gain=20000 friction=0 backlash=0
    start x=0 y=0
    line x=10 y=0 feed=1200
    line x=20 y=0 feed=1200

    line x=20 y=10 feed=300
    line x=20 y=20 feed=1200
    """
  stdout = """
    #  shape    to x    to y  feed   error  new feed  new error  result
    1  line   10.000   0.000  1200  0.0000      1200     0.0000  kept
    2  line   20.000   0.000  1200  0.0807       600     0.0610  FAILED
    3  line   20.000  10.000   300  0.0807       300     0.0610  FAILED
    4  line   20.000  20.000  1200  0.0000      1200     0.0000  kept

    Slowed 1 of 4 segments.
    Cycle time: 4.036 s (was 3.538 s)
    FAILED: segment 2 (input line 7) is off by 0.0610 mm at 600 mm/min, and the tolerance is 0.0500 mm.
    FAILED: segment 3 (input line 9) is off by 0.0610 mm at 300 mm/min, and the tolerance is 0.0500 mm.

    """
  with_tool(() => {
    expect run_command("", input: input) == CommandResult { exit_code: 1, stdout }
  })
}

test "entering the printed feeds gives the printed errors and cycle time" with scenarios {
  with_tool(() => {
    first = run_command("bracket").stdout
    rows = first.lines()[1..7].map(row => row.words().map(word => "{word}"))
    var input = ""
    for i, piece in bracket_job.utf8_lossy().split_text("feed=6000") {
      input.add(piece)
      if i < rows.size { input.add("feed={rows[i][6]}") }
    }

    second = run_command("", input: input).stdout
    for i, row in rows {
      expect row[8] == if row[4] == row[6] { "kept" } else { "slowed" }
      expect second.lines()[i + 1].words().list()[4..].join(" ")
        == "{row[6]} {row[7]} {row[6]} {row[7]} kept"
    }

    expect rows.any(row => row[8] == "slowed")
    expect first.lines()[9].starts_with("Cycle time")
    expect second.lines()[9].cut('(').0 == first.lines()[9].cut('(').0
  })
}

test "input that can't be used gets a message, and the exit code is 2" with scenarios {
  with_tool(() => {
    expect run_command("x")
      == CommandResult { exit_code: 2, stderr: "contour: \"x\": no such file or folder\n" }
    expect run_command("", input: "")
      == CommandResult { exit_code: 2, stderr: "contour: there's no goal line\n" }
    expect run_command("", input: "\nstart x=0")
      == CommandResult { exit_code: 2, stderr: "contour: line 2: y is missing\n" }
    expect run_command("--fast")
      == CommandResult { exit_code: 2, stderr: "contour: unknown option --fast (see --help)\n" }
    expect run_command("--help").stdout.contains("usage")
  })
}

test "a reader that goes away ends the tool with 141" with scenarios {
  arguments = each("straight", "--revised straight")
  with_tool(() => {
    process = start_command(arguments)
    process.close_output()
    expect process.wait_for_exit(1m) == 141
  })
}

fn expect_result(input: Str, expected: CommandResult) {
  with_tool(() => { expect run_command("", input: input) == expected })
}

test "a line that turns back keeps its feed" with scenarios {
  input = """
    goal tolerance=0.03 min_feed=1991
    planner acceleration=5000 corner_jump=300
    x_axis mass=25 position_gain=50 velocity_gain=15000 feedforward=1 friction=60 backlash=0.02
    y_axis mass=10 position_gain=50 velocity_gain=4000 feedforward=1 friction=5 backlash=0
    start x=0 y=0
    line x=-8 y=5 feed=6000
    line x=-18 y=5 feed=6000
    line x=82 y=5 feed=6000
    line x=132 y=5 feed=6000
    """
  stdout = """
    #  shape     to x   to y  feed   error  new feed  new error  result
    1  line    -8.000  5.000  6000  0.0571      1991     0.0300  slowed
    2  line   -18.000  5.000  6000  0.0571      6000     0.0299  kept
    3  line    82.000  5.000  6000  0.0552      6000     0.0114  kept
    4  line   132.000  5.000  6000  0.0265      6000     0.0122  kept

    Slowed 1 of 4 segments.
    Cycle time: 1.927 s (was 1.750 s)
    Every segment is within 0.0300 mm.

    """
  expect_result(input, CommandResult { stdout })
}

test "only the step before a corner is slowed" with scenarios {
  input = """
    goal tolerance=0.5098 min_feed=1200 zone=10
    planner acceleration=5000 corner_jump=6000
    x_axis mass=10 position_gain=20 velocity_gain=20000 friction=5 backlash=0
    y_axis mass=10 position_gain=20 velocity_gain=20000 friction=5 backlash=0
    start x=0 y=0
    line x=40 y=0 feed=6000
    line x=40 y=20 feed=1200
    """
  stdout = """
      #  shape    to x    to y  feed   error  new feed  new error  result
    1.1  line   30.000   0.000  6000  0.0000      6000     0.0000  kept
    1.2  line   40.000   0.000  6000  1.1844      1200     0.5098  slowed
      2  line   40.000  20.000  1200  1.1844      1200     0.5098  kept

    Slowed 1 of 2 segments.
    Cycle time: 1.818 s (was 1.418 s)
    Every segment is within 0.5098 mm.

    """
  expect_result(input, CommandResult { stdout })
}

test "the pieces at a corner that can't be mended are named as failures" with scenarios {
  input = """
    goal tolerance=0.02 min_feed=600 zone=25
    planner acceleration=1000
    x_axis mass=10 position_gain=50 velocity_gain=20000 friction=5 backlash=0
    y_axis mass=10 position_gain=50 velocity_gain=20000 friction=5 backlash=0
    start x=0 y=0
    line x=50 y=0 feed=6000
    line x=50 y=50 feed=6000
    """
  stdout = """
      #  shape    to x    to y  feed   error  new feed  new error  result
    1.1  line   25.000   0.000  6000  0.0000      6000     0.0000  kept
    1.2  line   50.000   0.000  6000  0.1430       600     0.0733  FAILED
    2.1  line   50.000  25.000  6000  0.1430       600     0.0733  FAILED
    2.2  line   50.000  50.000  6000  0.0071      6000     0.0071  kept

    Slowed 2 of 2 segments.
    Cycle time: 5.691 s (was 1.200 s)
    FAILED: segment 1.2 (input line 6) is off by 0.0733 mm at 600 mm/min, and the tolerance is 0.0200 mm.
    FAILED: segment 2.1 (input line 7) is off by 0.0733 mm at 600 mm/min, and the tolerance is 0.0200 mm.

    """
  expect_result(input, CommandResult { exit_code: 1, stdout })
}

test "a diagonal is divided, and later segments keep their numbers" with scenarios {
  input = """
    goal tolerance=0.02 min_feed=600 zone=15
    planner acceleration=1000
    x_axis mass=10 position_gain=50 velocity_gain=20000 friction=5 backlash=0
    y_axis mass=10 position_gain=50 velocity_gain=20000 friction=5 backlash=0
    start x=0 y=0
    line x=30 y=40 feed=6000
    line x=54 y=22 feed=600
    line x=62 y=16 feed=3000
    """
  stdout = """
      #  shape    to x    to y  feed   error  new feed  new error  result
    1.1  line   20.000  26.667  6000  0.0010      6000     0.0010  kept
    1.2  line   30.000  40.000  6000  0.1339       600     0.0752  FAILED
      2  line   54.000  22.000   600  0.1339       600     0.0752  FAILED
      3  line   62.000  16.000  3000  0.0071      3000     0.0071  kept

    Slowed 1 of 3 segments.
    Cycle time: 5.341 s (was 3.846 s)
    FAILED: segment 1.2 (input line 6) is off by 0.0752 mm at 600 mm/min, and the tolerance is 0.0200 mm.
    FAILED: segment 2 (input line 7) is off by 0.0752 mm at 600 mm/min, and the tolerance is 0.0200 mm.

    """
  expect_result(input, CommandResult { exit_code: 1, stdout })
}

test "an arc is slowed only where an axis reverses" with scenarios {
  input = """
    goal tolerance=0.03 min_feed=1200 zone=12
    planner acceleration=1000
    x_axis mass=10 position_gain=50 velocity_gain=20000 friction=5 backlash=0.2 feedback=scale
    y_axis mass=10 position_gain=50 velocity_gain=20000 friction=5 backlash=0
    start x=0 y=0
    arc center_x=0 center_y=-20 degrees=-180 feed=2000
    """
  stdout = """
      #  shape    to x     to y  feed   error  new feed  new error  result
    1.1  arc    19.021  -13.820  2000  0.0138      2000     0.0134  kept
    1.2  arc    19.021  -26.180  2000  0.0959      1200     0.0842  FAILED
    1.3  arc     0.000  -40.000  2000  0.0152      2000     0.0152  kept

    Slowed 1 of 1 segment.
    Cycle time: 2.191 s (was 1.932 s)
    FAILED: segment 1.2 (input line 6) is off by 0.0842 mm at 1200 mm/min, and the tolerance is 0.0300 mm.

    """
  expect_result(input, CommandResult { exit_code: 1, stdout })
}

test "a job that's all within tolerance isn't divided" with scenarios {
  input = """
    goal tolerance=0.2 min_feed=600 zone=0.1
    planner acceleration=1000
    x_axis mass=10 position_gain=50 velocity_gain=20000 friction=5 backlash=0
    y_axis mass=10 position_gain=50 velocity_gain=20000 friction=5 backlash=0
    start x=0 y=0
    line x=50 y=0 feed=6000
    line x=50 y=50 feed=6000
    """
  stdout = """
    #  shape    to x    to y  feed   error  new feed  new error  result
    1  line   50.000   0.000  6000  0.1430      6000     0.1430  kept
    2  line   50.000  50.000  6000  0.1430      6000     0.1430  kept

    Slowed 0 of 2 segments.
    Cycle time: 1.200 s (was 1.200 s)
    Every segment is within 0.2000 mm.

    """
  expect_result(input, CommandResult { stdout })
}

test "a segment that's shorter than two zones isn't divided" with scenarios {
  input = """
    goal tolerance=0.02 min_feed=600 zone=25.001
    planner acceleration=1000
    x_axis mass=10 position_gain=50 velocity_gain=20000 friction=5 backlash=0
    y_axis mass=10 position_gain=50 velocity_gain=20000 friction=5 backlash=0
    start x=0 y=0
    line x=50 y=0 feed=6000
    line x=50 y=50 feed=6000
    """
  stdout = """
    #  shape    to x    to y  feed   error  new feed  new error  result
    1  line   50.000   0.000  6000  0.1430       600     0.0733  FAILED
    2  line   50.000  50.000  6000  0.1430       600     0.0733  FAILED

    Slowed 2 of 2 segments.
    Cycle time: 10.020 s (was 1.200 s)
    FAILED: segment 1 (input line 6) is off by 0.0733 mm at 600 mm/min, and the tolerance is 0.0200 mm.
    FAILED: segment 2 (input line 7) is off by 0.0733 mm at 600 mm/min, and the tolerance is 0.0200 mm.

    """
  expect_result(input, CommandResult { exit_code: 1, stdout })
}

test "a zone that's too short is refused" with scenarios {
  input = """
    goal tolerance=0.02 min_feed=600 zone=0.09
    planner acceleration=1000
    x_axis mass=10 position_gain=50 velocity_gain=20000 friction=5 backlash=0
    y_axis mass=10 position_gain=50 velocity_gain=20000 friction=5 backlash=0
    start x=0 y=0
    line x=50 y=0 feed=6000
    line x=50 y=50 feed=6000
    """
  stderr = "contour: line 1: zone must be a number from 0.1 to 10000\n"
  expect_result(input, CommandResult { exit_code: 2, stderr })
}

test "a point that may mark thousands is refused" with scenarios {
  bracket = bracket_job.utf8_lossy()
  stderr = "contour: line 3: acceleration=2.000 has two meanings: "
    + "write 2000 if the point marks thousands, or 2 if it's a decimal point\n"
  input = bracket.replace("acceleration=2000", "acceleration=2.000")
  expect_result(input, CommandResult { exit_code: 2, stderr })
}

test "--revised prints no job if a point may mark thousands" with scenarios {
  bracket = bracket_job.utf8_lossy()
  stderr = "contour: line 6: integral_gain=+800.000 has two meanings: "
    + "write +800000 if the point marks thousands, or +800 if it's a decimal point\n"
  input = bracket.replace("integral_gain=800000", "integral_gain=+800.000")
  expect_revised(input, CommandResult { exit_code: 2, stderr })
}

test "other points are decimal points" with scenarios {
  input = """
    goal tolerance=1.000 min_feed=200 zone=1.000
    planner acceleration=2000.000 corner_jump=300.0
    x_axis mass=12.3450 position_gain=16.667 velocity_gain=8000.000 feedforward=1.000 friction=0.500 viscous_friction=2.50 backlash=0.010
    y_axis mass=12.3450 position_gain=16.667 velocity_gain=8000.000 feedforward=1.000 friction=0.500 viscous_friction=2.50 backlash=0.010
    start x=0 y=0
    line x=2.000 y=0 feed=1200
    arc center_x=2.000 center_y=10.000 degrees=90.000 feed=1200
    """
  stdout = """
    #  shape    to x    to y  feed   error  new feed  new error  result
    1  line    2.000   0.000  1200  0.0000      1200     0.0000  kept
    2  arc    12.000  10.000  1200  0.0164      1200     0.0164  kept

    Slowed 0 of 2 segments.
    Cycle time: 0.897 s (was 0.897 s)
    Every segment is within 1.0000 mm.

    """
  expect_result(input, CommandResult { stdout })
}

fn expect_revised(input: Str, expected: CommandResult) {
  with_tool(() => { expect run_command("--revised", input: input) == expected })
}

test "--revised replaces only the line of a slowed segment" with scenarios {
  head = """
    goal tolerance=0.5098 min_feed=1200 zone=10
    planner acceleration=5000 corner_jump=6000
    x_axis mass=10 position_gain=20 velocity_gain=20000 friction=5 backlash=0
    y_axis mass=10 position_gain=20 velocity_gain=20000 friction=5 backlash=0
    start x=0 y=0


    """
  path = """
    # the corner
      line  feed=6000 y=-0 x=40   # long side, was feed=9000
      line  x=40 y=20 feed=1200   # short side

    """
  new_path = """
    # the corner
    line x=30.000 y=0.000 feed=6000 # long side, was feed=9000
    line x=40.000 y=0.000 feed=1200
      line  x=40 y=20 feed=1200   # short side

    """
  expect_revised(head + path, CommandResult { stdout: head + new_path })
}

// Returns the bracket with its fillet slowed, and these lines for the side that follows it.
fn revised_bracket(side: Str) -> Text {
  bracket_job.utf8_lossy()
    .replace(
      "arc   center_x=103 center_y=97 degrees=90     feed=6000",
      "arc center_x=103.000 center_y=97.000 degrees=90.000 feed=2961",
    )
    .replace("line  x=100 y=60                              feed=6000", side)
}

test "--revised prints a job from a file with its new feeds" with scenarios {
  stdout = revised_bracket("line x=100.000 y=60.000 feed=1730")
  with_tool(() => {
    expect run_command("--revised bracket") == CommandResult { stdout }
  })
}

test "--revised prints the bracket's zones" with scenarios {
  input = bracket_job.utf8_lossy().replace("min_feed=200", "min_feed=200 zone=1")
  stdout = revised_bracket("line x=100.000 y=64.000 feed=6000\nline x=100.000 y=60.000 feed=1730")
    .replace("min_feed=200", "min_feed=200 zone=1")
  expect_revised(input, CommandResult { stdout })
}

test "--revised prints an arc's pieces, and names its failure on standard error" with scenarios {
  head = """
    goal tolerance=0.03 min_feed=1200 zone=12
    planner acceleration=1000
    x_axis mass=10 position_gain=50 velocity_gain=20000 friction=5 backlash=0.2 feedback=scale
    y_axis mass=10 position_gain=50 velocity_gain=20000 friction=5 backlash=0
    start x=0 y=0

    """
  path = "arc center_x=0 center_y=-20 degrees=-180 feed=2000\n"
  new_path = """
    arc center_x=0.000 center_y=-20.000 degrees=-72.000 feed=2000
    arc center_x=0.000 center_y=-20.000 degrees=-36.000 feed=1200
    arc center_x=0.000 center_y=-20.000 degrees=-72.000 feed=2000

    """
  stderr = """
    FAILED: segment 1.2 (input line 6) is off by 0.0842 mm at 1200 mm/min, and the tolerance is 0.0300 mm.

    """
  expect_revised(head + path, CommandResult { exit_code: 1, stdout: head + new_path, stderr })
}

// All that comes between a job's goal and its path.
const tight_table = """
  planner acceleration=1000
  x_axis mass=10 position_gain=50 velocity_gain=20000 friction=5 backlash=0
  y_axis mass=10 position_gain=50 velocity_gain=20000 friction=5 backlash=0
  start x=0 y=0

  """

test "--revised keeps CR LF, and ends an unfinished last line in LF" with scenarios {
  head = "goal tolerance=0.02 min_feed=600 zone=25\n{tight_table}".replace("\n", "\r\n")
  path = "line x=50 y=0 feed=6000#Außenkante\r\nline x=50 y=50 feed=6000"
  new_path = "line x=25.000 y=0.000 feed=6000 #Außenkante\r\nline x=50.000 y=0.000 feed=600\r\n"
    + "line x=50.000 y=25.000 feed=600\nline x=50.000 y=50.000 feed=6000\n"
  stderr = """
    FAILED: segment 1.2 (input line 6) is off by 0.0733 mm at 600 mm/min, and the tolerance is 0.0200 mm.
    FAILED: segment 2.1 (input line 7) is off by 0.0733 mm at 600 mm/min, and the tolerance is 0.0200 mm.

    """
  expect_revised(head + path, CommandResult { exit_code: 1, stdout: head + new_path, stderr })
}

test "--revised prints a piece's end to 9 decimals" with scenarios {
  head = "goal tolerance=0.02 min_feed=600 zone=15\n{tight_table}"
  rest = "line x=54 y=22 feed=600\nline x=62 y=16 feed=3000\n"
  pieces = "line x=20.000 y=26.666666667 feed=6000\nline x=30.000 y=40.000 feed=600\n"
  expect_failing_job(head + "line x=30 y=40 feed=6000\n" + rest, head + pieces + rest)
}

test "--revised prints a piece's sweep to 12 decimals" with scenarios {
  head = """
    goal tolerance=0.03 min_feed=1200 zone=8.9
    planner acceleration=1000
    x_axis mass=10 position_gain=50 velocity_gain=20000 friction=5 backlash=0.2 feedback=scale
    y_axis mass=10 position_gain=50 velocity_gain=20000 friction=5 backlash=0
    start x=0 y=0

    """
  pieces = """
    arc center_x=0.000 center_y=-20.000 degrees=-77.142857142857 feed=2000
    arc center_x=0.000 center_y=-20.000 degrees=-25.714285714286 feed=1200
    arc center_x=0.000 center_y=-20.000 degrees=-77.142857142857 feed=2000

    """
  expect_failing_job(head + "arc center_x=0 center_y=-20 degrees=-180 feed=2000\n", head + pieces)
}

test "--revised keeps the decimals that were entered, and never prints -0.000" with scenarios {
  head = "goal tolerance=0.02 min_feed=600\n{tight_table}"
  path = """
    line x=20.0004 y=-0.0000000001 feed=6000 # edge
    arc center_x=0.00025 center_y=0 degrees=30.00049 feed=6000

    """
  new_path = """
    line x=20.0004 y=0.000 feed=600 # edge
    arc center_x=0.00025 center_y=0.000 degrees=30.00049 feed=600

    """
  expect_failing_job(head + path, head + new_path)
}

fn expect_failing_job(input: Str, printed: Str) {
  with_tool(() => {
    run = run_command("--revised", input: input)
    expect run.stdout == printed and run.exit_code == 1 and run.stderr.starts_with("FAILED")
  })
}

test "--revised gives back a job in which nothing is slowed" with scenarios {
  input = "goal tolerance=0.2   min_feed=600 zone=0.1\n{tight_table}"
    + "\tline y=0 x=50.0 feed=6000  \r\n\nline x=50 y=50 feed=6000 # end"
  expect_revised(input, CommandResult { stdout: input })
}

test "--revised leaves the line of a failure that can't be slowed" with scenarios {
  input = straight_job.replace("0.08", "0.2").replace("feed=6000", "feed=600")
  stderr = """
    FAILED: segment 1 (input line 6) is off by 0.1000 mm at 600 mm/min, and the tolerance is 0.0500 mm.

    """
  expect_revised(input, CommandResult { exit_code: 1, stdout: input, stderr })
}

test "--revised prints no job for input that can't be used" with scenarios {
  input = "goal tolerance=0.02 min_feed=600\n{tight_table}"
    + "line x=50 y=0 feed=6000\nline x=50 y=50 feed=0\n"
  stderr = "contour: line 7: feed must be a whole number from 1 to 1000000\n"
  expect_revised(input, CommandResult { exit_code: 2, stderr })
}

// Generated jobs lie on a grid of whole millimeters, so that where each segment ends can be worked
// out here without the program's geometry.
type Offset = Int where -4 <= it <= 4
type Quarters = Int where -4 <= it <= 4 and it != 0

table Speed     | feed: Int {
  below_minimum | 400
  at_minimum    | 600
  fast          | 6000
}

// The offset leads to a line's end or an arc's center.
data Step { right: Offset, up: Offset, quarters: Quarters?, speed: Speed, has_comment: Bool }
  where right != 0 or up != 0

type Steps = List<Step> where 1 <= it.size <= 6

data Entered { line_number: Int, shape: Text, x: Int, y: Int, feed: Int }
data Drawing { text: Text, segments: List<Entered> }

fn draw(steps: [Step], feeds: [Int]) -> Drawing {
  var text = """
    goal tolerance=0.1 min_feed=600
    planner acceleration=1000 corner_jump=300
    x_axis mass=20 position_gain=70 velocity_gain=8000 feedforward=0.5 friction=20 backlash=0.05
    y_axis mass=10 position_gain=50 velocity_gain=4000 feedforward=0.5 friction=10 backlash=0.02
    start x=3 y=-2

    """
  var segments = List<Entered>(), x = 3, y = -2
  for i, step in steps {
    if step.has_comment { text.add("# line x=99 y=99 feed=1\n") }
    x += step.right
    y += step.up
    if step.quarters is some(quarters) {
      text.add("arc center_x={x} center_y={y} degrees={quarters * 90}")
      var spoke = (-step.right, -step.up)
      for _ in 0..quarters.floor_mod(4) { spoke = (-spoke.1, spoke.0) }
      x += spoke.0
      y += spoke.1
    } else {
      text.add("line x={x} y={y}")
    }

    text.add(" feed={feeds[i]}\n")
    shape = if step.quarters is none { "line" } else { "arc" }
    segments.push(Entered { line_number: text.count("\n"), shape, x, y, feed: feeds[i] })
  }

  Drawing { text, segments }
}

fn cells(line: Str) -> List<Text> { line.words().map(word => "{word}") }

test "what's printed for any job keeps the rules" (steps: Steps) with scenarios {
  set_time_limit(120s)
  drawing = draw(steps, steps.map(step => step.speed.feed))
  with_tool(() => {
    run = run_command("", input: drawing.text)
    lines = run.stdout.lines()
    rows = lines[1..=steps.size].map(line => cells(line))
    new_feeds = rows.map(row => row[6].to_int() else panic("a feed is a whole number"))

    // These two cut the programmed feeds and the printed ones.
    job = job_file.parse(drawing.text)
    before = simulation.cut(job.machine, job.path)
    after = simulation.cut(job.machine, job_file.parse(draw(steps, new_feeds).text).path)

    var failures = List<Text>(), slowed = 0
    for i, entered in drawing.segments {
      Entered { line_number, shape, x, y, feed } = entered
      expect min(feed, 600) <= new_feeds[i] <= feed
      var verdict = "kept"
      if new_feeds[i] < feed {
        verdict = "slowed"
        slowed += 1
      }

      if after.errors[i] > 0.1 {
        verdict = "FAILED"
        failures.push(
          "FAILED: segment {i + 1} (input line {line_number}) is off by {after.errors[i]} mm "
            + "at {min(feed, 600)} mm/min, and the tolerance is 0.1000 mm."
        )
      }

      expect rows[i].join(" ")
        == "{i + 1} {shape} {x}.000 {y}.000 {feed} {before.errors[i]} "
          + "{new_feeds[i]} {after.errors[i]} {verdict}"
    }

    [gap, count, time, ..] = lines[steps.size + 1..] else panic("a summary follows the table")
    expect gap == "" and count.starts_with("Slowed {slowed} of {steps.size} segment")
    expect time == "Cycle time: {after.seconds.to_fixed(3)} s (was {before.seconds.to_fixed(3)} s)"

    ending = lines[steps.size + 4..].join("\n")
    if failures.is_empty() {
      expect ending == "Every segment is within 0.1000 mm." and run.exit_code == 0
    } else {
      expect ending == failures.join("\n") and run.exit_code == 1
    }
  })
}

// The rest of this file reads a zoned table back, and enters each of its rows as a segment.
table Zone | millimeters: F64 {
  finest   | 0.1
  fine     | 0.5
  coarse   | 2.0
}

// Returns where the step ends that a row ends on, as a fraction of its segment.
fn end_of_row(row: [Text], shape: Shape, zone: F64, after: F64) -> F64 {
  var steps = 1
  while shape.length() / F64(steps + 1) >= zone - 1e-6 { steps += 1 }
  [x, y] = row[2..4].map(cell => cell.to_float() else panic("a coordinate is a number"))
    else panic("a point has two coordinates")
  List.filled_by(steps, step => F64(step + 1) / F64(steps)).first_where(fraction => {
    fraction > after and (shape.point_at(fraction) - vec2(x, y)).length() < 0.001
  }) else panic("a row ends on a step")
}

fn entered_part(shape: Shape, from: F64, until: F64) -> Text {
  match shape {
    :line(_) => "line x={shape.point_at(until).x} y={shape.point_at(until).y}"
    :arc(curve) => "arc center_x={curve.center.x} center_y={curve.center.y} "
      + "degrees={(curve.sweep.to_degrees() * (until - from)).round_to(11)}"
  }
}

// The planner rounds squared speeds down. Where a corner's limit is a whole number, the last bit of
// a coordinate decides between that and one less, and only then may an error differ, by 0.0001 mm.
fn expect_errors(job: Job, printed: [Text], entered: Outcome, own: Attempt, text: Str) {
  expect printed == own.outcome.errors.map(error => "{error}")
  entered_moves = motion.plan(job.machine, job_file.parse(text).path)
  var is_same_plan = true
  for i, move in motion.plan(job.machine, own.path) {
    expect (move.shape.point_at(1.0) - entered_moves[i].shape.point_at(1.0)).length() < 1e-9
    if (move.ends_at - entered_moves[i].ends_at).abs() > 1e-11 { is_same_plan = false }
    expect (own.outcome.errors[i].units - entered.errors[i].units).abs() <= 1
  }

  expect not is_same_plan or own.outcome.errors == entered.errors
}

fn expect_zoned_rules(steps: [Step], zone: Zone) {
  drawing = draw(steps, steps.map(step => step.speed.feed))
  job = job_file.parse(drawing.text)
  whole = revision.revise(job).after.outcome
  revised = zones.revise(Job { ..job, zone: zone.millimeters })
  with_tool(() => {
    run = run_command("", input: drawing.text.replace("goal", "goal zone={zone.millimeters}"))
    (table_text, some(summary)) =
      run.stdout.cut_text("\n\n") else panic("a summary follows the table")
    rows = table_text.lines()[1..].map(line => cells(line))
    groups = rows.chunks_by(row => "{row[0].cut('.').0}")
    expect groups.size == steps.size

    var old_text = draw([], []).text, new_text = draw([], []).text
    var failures = List<Text>(), slowed = 0
    for i, pieces in groups {
      Entered { line_number, shape, feed, .. } = drawing.segments[i]
      if pieces.any(row => row[6] != row[4]) { slowed += 1 }
      var from = 0.0
      for piece, row in pieces {
        until = end_of_row(row, job.path[i].shape, zone.millimeters, from)
        old_text.add("{entered_part(job.path[i].shape, from, until)} feed={row[4]}\n")
        new_text.add("{entered_part(job.path[i].shape, from, until)} feed={row[6]}\n")
        from = until

        number = if pieces.size == 1 { "{i + 1}" } else { "{i + 1}.{piece + 1}" }
        expect row[0] == number and row[1] == shape and row[4] == "{feed}"
        expect row[6].to_int() is some(new_feed) and min(feed, 600) <= new_feed <= feed
        expect piece == 0 or row[6] != pieces[piece - 1][6]
        if row[7].to_float() is some(error) and error <= 0.1 {
          expect row[8] == if row[6] == row[4] { "kept" } else { "slowed" }
        } else {
          expect row[8] == "FAILED" and row[6] == "{min(feed, 600)}" and whole.errors[i] > 0.1
          failures.push(
            "FAILED: segment {number} (input line {line_number}) is off by {row[7]} mm "
              + "at {row[6]} mm/min, and the tolerance is 0.1000 mm."
          )
        }
      }

      expect from == 1.0
    }

    before = simulation.cut(job.machine, job_file.parse(old_text).path)
    after = simulation.cut(job.machine, job_file.parse(new_text).path)
    expect_errors(job, rows.map(row => row[5]), before, revised.before, old_text)
    expect_errors(job, rows.map(row => row[7]), after, revised.after, new_text)
    expect after.seconds <= whole.seconds + 1e-9

    lines = summary.lines()
    expect lines[0].starts_with("Slowed {slowed} of {steps.size} segment")
    expect lines[1]
      == "Cycle time: {after.seconds.to_fixed(3)} s (was {before.seconds.to_fixed(3)} s)"
    if failures.is_empty() {
      expect lines[2..].join("\n") == "Every segment is within 0.1000 mm." and run.exit_code == 0
    } else {
      expect lines[2..].join("\n") == failures.join("\n") and run.exit_code == 1
    }
  })
}

test "what's printed for any job with a zone keeps the rules" (steps: Steps, zone: Zone)
    with scenarios {
  set_time_limit(120s)
  expect_zoned_rules(steps, zone)
}

test "a corner after a divided arc may have its speed rounded the other way" with scenarios {
  slow = Step { right: 0, up: 4, quarters: some(1), speed: :at_minimum, has_comment: false }
  steps = [
    Step { ..slow, right: -2, up: 0, quarters: some(4) },
    Step { ..slow, up: -2, quarters: some(4), speed: :fast },
    slow,
    Step { ..slow, right: 3 },
    Step { ..slow, up: -1, quarters: none },
  ]

  expect_zoned_rules(steps, :coarse)
}

test "--revised prints the table's rows in place of each slowed segment" (steps: Steps, zone: Zone?)
    with scenarios {
  set_time_limit(120s)
  drawing = draw(steps, steps.map(step => step.speed.feed))
  goal = if zone is some(size) { "goal zone={size.millimeters}" } else { "goal" }
  input = drawing.text.replace("goal", goal)
  path = job_file.parse(input).path
  with_tool(() => {
    plain = run_command("", input: input)
    rows = plain.stdout.cut_text("\n\n").0.lines()[1..].map(line => cells(line))
    var lines = input.lines().map(line => "{line}\n")
    for i, pieces in rows.chunks_by(row => "{row[0].cut('.').0}") {
      if pieces.all(row => row[6] == row[4]) { continue }
      step = zone?.millimeters else path[i].shape.length()
      lines[drawing.segments[i].line_number - 1] = copied_by_hand(pieces, path[i].shape, step)
    }

    failures = plain.stdout.split_inclusive('\n').filter(line => line.starts_with("FAILED"))
    expect run_command("--revised", input: input) == CommandResult {
      exit_code: plain.exit_code,
      stdout: lines.join(""),
      stderr: failures.join(""),
    }
  })
}

// Returns the lines for one segment's rows of the table. An arc's center is on the grid.
fn copied_by_hand(rows: [List<Text>], shape: Shape, zone: F64) -> Text {
  var text = "", from = 0.0
  for row in rows {
    until = end_of_row(row, shape, zone, from)
    text.add(match shape {
      :line(_) =>
        "line x={by_hand(shape.point_at(until).x, 9)} " + "y={by_hand(shape.point_at(until).y, 9)}"
      :arc(curve) => "arc center_x={curve.center.x}.000 center_y={curve.center.y}.000 "
        + "degrees={by_hand(curve.sweep.to_degrees() * (until - from), 12)}"
    })

    text.add(" feed={row[6]}\n")
    from = until
  }

  text
}

fn by_hand(value: F64, places: Int) -> Text {
  var text = value.round_to(places).to_fixed(places)
  for _ in 3..places { text = "{text.trim_suffix("0")}" }
  if text == "-0.000" { "0.000" } else { text }
}
