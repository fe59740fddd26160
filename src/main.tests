// Examples of the table and the messages that the command prints. Those of --revised are in
// revised_examples.tests.
import server/scenarios { CommandResult, run_command, start_command }
import ./printed_table { Row, read_table }
import ./samples {
  bracket_job, frictionless_table, lagging_table, slack_table, tight_table, turning_table,
}

pub const straight_job = """
  goal tolerance=0.05 min_feed=600
  planner acceleration=1000
  x_axis mass=10 position_gain=50 velocity_gain=20000 friction=0 backlash=0.08
  y_axis mass=10 position_gain=50 velocity_gain=20000 friction=0 backlash=0
  start x=0 y=-0.0001
  line x=100 y=-0.0001 feed=6000
  """

// Runs the real main on a simulated machine that starts with these files.
fn with_tool(scene: fn()) {
  scenarios.run(
    main,
    autostart: false,
    files: [("straight", straight_job), ("bracket", bracket_job)],
    scene,
  )
}

pub fn run_tool(arguments: Str, input: Str = "") -> CommandResult {
  var run = CommandResult {}
  with_tool(() => { run = run_command(arguments, input: input) })
  run
}

test "a job that cuts well is left alone, from a file or standard input" with scenarios {
  stdout = """
    #  shape     to x   to y  feed   error  new feed  new error  result
    1  line   100.000  0.000  6000  0.0400      6000     0.0400  kept

    Slowed 0 of 1 segment.
    Cycle time: 1.100 s (was 1.100 s)
    Every segment is within 0.0500 mm.

    """
  expect run_tool("straight") == CommandResult { stdout }
  expect run_tool("", straight_job) == CommandResult { stdout }
  expect run_tool("-", straight_job) == CommandResult { stdout }
}

test "a failure is named, and the exit code is 1" with scenarios {
  stdout = """
    #  shape     to x   to y  feed   error  new feed  new error  result
    1  line   100.000  0.000  6000  0.1000       600     0.1000  FAILED

    Slowed 1 of 1 segment.
    Cycle time: 10.010 s (was 1.100 s)
    FAILED: segment 1 (input line 6) is off by 0.1000 mm at 600 mm/min, and the tolerance is 0.0500 mm.

    """
  expect run_tool("", straight_job.replace("0.08", "0.2")) == CommandResult { exit_code: 1, stdout }
}

test "failures between good segments are named, and the exit code is 1" with scenarios {
  input = "goal tolerance=0.05 min_feed=600\n{frictionless_table}" + """
    line x=10 y=0 feed=1200
    line x=20 y=0 feed=1200

    line x=20 y=10 feed=300
    line x=20 y=20 feed=1200
    """
  stdout = """
    #  shape    to x    to y  feed   error  new feed  new error  result
    1  line   10.000   0.000  1200  0.0000      1200     0.0000  kept
    2  line   20.000   0.000  1200  0.0807       600     0.0610  FAILED
    3  line   20.000  10.000   300  0.0807       300     0.0610  FAILED
    4  line   20.000  20.000  1200  0.0000      1200     0.0000  kept

    Slowed 1 of 4 segments.
    Cycle time: 4.036 s (was 3.538 s)
    FAILED: segment 2 (input line 7) is off by 0.0610 mm at 600 mm/min, and the tolerance is 0.0500 mm.
    FAILED: segment 3 (input line 9) is off by 0.0610 mm at 300 mm/min, and the tolerance is 0.0500 mm.

    """
  expect run_tool("", input) == CommandResult { exit_code: 1, stdout }
}

test "entering the printed feeds gives the printed errors and cycle time" with scenarios {
  first = read_table(run_tool("bracket").stdout)
  var input = ""
  for i, piece in bracket_job.split_text("feed=6000") {
    input.add(piece)
    if first.rows.get(i) is some(row) { input.add("feed={row.new_feed}") }
  }

  second = read_table(run_tool("", input).stdout)
  expect first.rows.size == second.rows.size == 6
  for i, row in first.rows {
    expect row.verdict == if row.keeps_feed() { "kept" } else { "slowed" }
    expect second.rows[i]
      == Row { ..row, feed: row.new_feed, error: row.new_error, verdict: "kept" }
  }

  expect first.rows.any(row => row.verdict == "slowed")
  expect first.summary[1].starts_with("Cycle time")
  expect second.summary[1].cut('(').0 == first.summary[1].cut('(').0
}

test "input that can't be used gets a message, and the exit code is 2" with scenarios {
  expect run_tool("x")
    == CommandResult { exit_code: 2, stderr: "contour: \"x\": no such file or folder\n" }
  expect run_tool("", "")
    == CommandResult { exit_code: 2, stderr: "contour: there's no goal line\n" }
  expect run_tool("", "\nstart x=0")
    == CommandResult { exit_code: 2, stderr: "contour: line 2: y is missing\n" }
  expect run_tool("--fast")
    == CommandResult { exit_code: 2, stderr: "contour: unknown option --fast (see --help)\n" }
  expect run_tool("--help").stdout.contains("usage")
}

test "a reader that goes away ends the tool with 141" with scenarios {
  arguments = each("straight", "--revised straight")
  with_tool(() => {
    process = start_command(arguments)
    process.close_output()
    expect process.wait_for_exit(1m) == 141
  })
}

test "a line that turns back keeps its feed" with scenarios {
  input = "goal tolerance=0.03 min_feed=1991\n{turning_table}" + """
    line x=-8 y=5 feed=6000
    line x=-18 y=5 feed=6000
    line x=82 y=5 feed=6000
    line x=132 y=5 feed=6000
    """
  stdout = """
    #  shape     to x   to y  feed   error  new feed  new error  result
    1  line    -8.000  5.000  6000  0.0571      1991     0.0300  slowed
    2  line   -18.000  5.000  6000  0.0571      6000     0.0299  kept
    3  line    82.000  5.000  6000  0.0552      6000     0.0114  kept
    4  line   132.000  5.000  6000  0.0265      6000     0.0122  kept

    Slowed 1 of 4 segments.
    Cycle time: 1.927 s (was 1.750 s)
    Every segment is within 0.0300 mm.

    """
  expect run_tool("", input) == CommandResult { stdout }
}

test "only the step before a corner is slowed" with scenarios {
  input = "goal tolerance=0.5098 min_feed=1200 zone=10\n{lagging_table}" + """
    line x=40 y=0 feed=6000
    line x=40 y=20 feed=1200
    """
  stdout = """
      #  shape    to x    to y  feed   error  new feed  new error  result
    1.1  line   30.000   0.000  6000  0.0000      6000     0.0000  kept
    1.2  line   40.000   0.000  6000  1.1844      1200     0.5098  slowed
      2  line   40.000  20.000  1200  1.1844      1200     0.5098  kept

    Slowed 1 of 2 segments.
    Cycle time: 1.818 s (was 1.418 s)
    Every segment is within 0.5098 mm.

    """
  expect run_tool("", input) == CommandResult { stdout }
}

test "the pieces at a corner that can't be mended are named as failures" with scenarios {
  input = "goal tolerance=0.02 min_feed=600 zone=25\n{tight_table}" + """
    line x=50 y=0 feed=6000
    line x=50 y=50 feed=6000
    """
  stdout = """
      #  shape    to x    to y  feed   error  new feed  new error  result
    1.1  line   25.000   0.000  6000  0.0000      6000     0.0000  kept
    1.2  line   50.000   0.000  6000  0.1430       600     0.0733  FAILED
    2.1  line   50.000  25.000  6000  0.1430       600     0.0733  FAILED
    2.2  line   50.000  50.000  6000  0.0071      6000     0.0071  kept

    Slowed 2 of 2 segments.
    Cycle time: 5.691 s (was 1.200 s)
    FAILED: segment 1.2 (input line 6) is off by 0.0733 mm at 600 mm/min, and the tolerance is 0.0200 mm.
    FAILED: segment 2.1 (input line 7) is off by 0.0733 mm at 600 mm/min, and the tolerance is 0.0200 mm.

    """
  expect run_tool("", input) == CommandResult { exit_code: 1, stdout }
}

test "a diagonal is divided, and later segments keep their numbers" with scenarios {
  input = "goal tolerance=0.02 min_feed=600 zone=15\n{tight_table}" + """
    line x=30 y=40 feed=6000
    line x=54 y=22 feed=600
    line x=62 y=16 feed=3000
    """
  stdout = """
      #  shape    to x    to y  feed   error  new feed  new error  result
    1.1  line   20.000  26.667  6000  0.0010      6000     0.0010  kept
    1.2  line   30.000  40.000  6000  0.1339       600     0.0752  FAILED
      2  line   54.000  22.000   600  0.1339       600     0.0752  FAILED
      3  line   62.000  16.000  3000  0.0071      3000     0.0071  kept

    Slowed 1 of 3 segments.
    Cycle time: 5.341 s (was 3.846 s)
    FAILED: segment 1.2 (input line 6) is off by 0.0752 mm at 600 mm/min, and the tolerance is 0.0200 mm.
    FAILED: segment 2 (input line 7) is off by 0.0752 mm at 600 mm/min, and the tolerance is 0.0200 mm.

    """
  expect run_tool("", input) == CommandResult { exit_code: 1, stdout }
}

test "an arc is slowed only where an axis reverses" with scenarios {
  input = "goal tolerance=0.03 min_feed=1200 zone=12\n{slack_table}" + """
    arc center_x=0 center_y=-20 degrees=-180 feed=2000
    """
  stdout = """
      #  shape    to x     to y  feed   error  new feed  new error  result
    1.1  arc    19.021  -13.820  2000  0.0138      2000     0.0134  kept
    1.2  arc    19.021  -26.180  2000  0.0959      1200     0.0842  FAILED
    1.3  arc     0.000  -40.000  2000  0.0152      2000     0.0152  kept

    Slowed 1 of 1 segment.
    Cycle time: 2.191 s (was 1.932 s)
    FAILED: segment 1.2 (input line 6) is off by 0.0842 mm at 1200 mm/min, and the tolerance is 0.0300 mm.

    """
  expect run_tool("", input) == CommandResult { exit_code: 1, stdout }
}

test "a job that's all within tolerance isn't divided" with scenarios {
  input = "goal tolerance=0.2 min_feed=600 zone=0.1\n{tight_table}" + """
    line x=50 y=0 feed=6000
    line x=50 y=50 feed=6000
    """
  stdout = """
    #  shape    to x    to y  feed   error  new feed  new error  result
    1  line   50.000   0.000  6000  0.1430      6000     0.1430  kept
    2  line   50.000  50.000  6000  0.1430      6000     0.1430  kept

    Slowed 0 of 2 segments.
    Cycle time: 1.200 s (was 1.200 s)
    Every segment is within 0.2000 mm.

    """
  expect run_tool("", input) == CommandResult { stdout }
}

test "a segment that's shorter than two zones isn't divided" with scenarios {
  input = "goal tolerance=0.02 min_feed=600 zone=25.001\n{tight_table}" + """
    line x=50 y=0 feed=6000
    line x=50 y=50 feed=6000
    """
  stdout = """
    #  shape    to x    to y  feed   error  new feed  new error  result
    1  line   50.000   0.000  6000  0.1430       600     0.0733  FAILED
    2  line   50.000  50.000  6000  0.1430       600     0.0733  FAILED

    Slowed 2 of 2 segments.
    Cycle time: 10.020 s (was 1.200 s)
    FAILED: segment 1 (input line 6) is off by 0.0733 mm at 600 mm/min, and the tolerance is 0.0200 mm.
    FAILED: segment 2 (input line 7) is off by 0.0733 mm at 600 mm/min, and the tolerance is 0.0200 mm.

    """
  expect run_tool("", input) == CommandResult { exit_code: 1, stdout }
}

test "a zone that's too short is refused" with scenarios {
  input = "goal tolerance=0.02 min_feed=600 zone=0.09\n{tight_table}" + """
    line x=50 y=0 feed=6000
    line x=50 y=50 feed=6000
    """
  stderr = "contour: line 1: zone must be a number from 0.1 to 10000\n"
  expect run_tool("", input) == CommandResult { exit_code: 2, stderr }
}

test "an unstable axis is refused" with scenarios {
  input = """
    goal tolerance=0.05 min_feed=600
    planner acceleration=1000
    x_axis mass=10 position_gain=50 velocity_gain=20000 friction=0 backlash=0
    y_axis mass=10 position_gain=50 velocity_gain=90000 friction=0 backlash=0
    start x=0 y=0
    line x=10 y=0 feed=1200
    """
  stderr = "contour: line 4: with this mass and these gains, the axis is unstable at any feed\n"
  expect run_tool("", input) == CommandResult { exit_code: 2, stderr }
}

test "a point that may mark thousands is refused" with scenarios {
  stderr = "contour: line 3: acceleration=2.000 has two meanings: "
    + "write 2000 if the point marks thousands, or 2 if it's a decimal point\n"
  input = bracket_job.replace("acceleration=2000", "acceleration=2.000")
  expect run_tool("", input) == CommandResult { exit_code: 2, stderr }
}

test "other points are decimal points" with scenarios {
  input = """
    goal tolerance=1.000 min_feed=200 zone=1.000
    planner acceleration=2000.000 corner_jump=300.0
    x_axis mass=12.3450 position_gain=16.667 velocity_gain=8000.000 feedforward=1.000 friction=0.500 viscous_friction=2.50 backlash=0.010
    y_axis mass=12.3450 position_gain=16.667 velocity_gain=8000.000 feedforward=1.000 friction=0.500 viscous_friction=2.50 backlash=0.010
    start x=0 y=0
    line x=2.000 y=0 feed=1200
    arc center_x=2.000 center_y=10.000 degrees=90.000 feed=1200
    """
  stdout = """
    #  shape    to x    to y  feed   error  new feed  new error  result
    1  line    2.000   0.000  1200  0.0000      1200     0.0000  kept
    2  arc    12.000  10.000  1200  0.0164      1200     0.0164  kept

    Slowed 0 of 2 segments.
    Cycle time: 0.897 s (was 0.897 s)
    Every segment is within 1.0000 mm.

    """
  expect run_tool("", input) == CommandResult { stdout }
}
