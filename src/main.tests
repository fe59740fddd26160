// These tests run the real main on a simulated machine.
import server/scenarios { CommandResult, run_command, start_command }

const straight_job = """
  goal tolerance=0.05 min_feed=600
  planner acceleration=1000
  x_axis mass=10 position_gain=50 velocity_gain=20000 friction=0 backlash=0.08
  y_axis mass=10 position_gain=50 velocity_gain=20000 friction=0 backlash=0
  start x=0 y=-0.0001
  line x=100 y=-0.0001 feed=6000
  """

const bracket_job: [u8] = embed "../examples/bracket.job"

// Runs a test's commands on a machine that starts with these files.
fn with_tool(scene: fn()) {
  scenarios.run(
    main,
    autostart: false,
    files: [("straight", straight_job), ("bracket", bracket_job.utf8_lossy())],
    scene,
  )
}

test "a job that cuts well is left alone, from a file or standard input" with scenarios {
  stdout = """
    #  shape     to x   to y  feed   error  new feed  new error  result
    1  line   100.000  0.000  6000  0.0400      6000     0.0400  kept

    Slowed 0 of 1 segment.
    Cycle time: 1.100 s (was 1.100 s)
    Every segment is within 0.0500 mm.

    """
  with_tool(() => {
    expect run_command("straight") == CommandResult { stdout }
    expect run_command("", input: straight_job) == CommandResult { stdout }
    expect run_command("-", input: straight_job) == CommandResult { stdout }
  })
}

test "a failure is named, and the exit code is 1" with scenarios {
  stdout = """
    #  shape     to x   to y  feed   error  new feed  new error  result
    1  line   100.000  0.000  6000  0.1000       600     0.1000  FAILED

    Slowed 1 of 1 segment.
    Cycle time: 10.010 s (was 1.100 s)
    FAILED: segment 1 (input line 6) is off by 0.1000 mm at 600 mm/min, and the tolerance is 0.0500 mm.

    """
  with_tool(() => {
    expect run_command("", input: straight_job.replace("0.08", "0.2"))
      == CommandResult { exit_code: 1, stdout }
  })
}

test "failures between good segments are named, and the exit code is 1" with scenarios {
  input = """
    goal tolerance=0.05 min_feed=600
    planner acceleration=1000
    x_axis mass=10 position_gain=50 velocity_gain=20000 friction=0 backlash=0
    y_axis mass=10 position_gain=50 velocity_gain=20000 friction=0 backlash=0
    start x=0 y=0
    line x=10 y=0 feed=1200
    line x=20 y=0 feed=1200

    line x=20 y=10 feed=300
    line x=20 y=20 feed=1200
    """
  stdout = """
    #  shape    to x    to y  feed   error  new feed  new error  result
    1  line   10.000   0.000  1200  0.0000      1200     0.0000  kept
    2  line   20.000   0.000  1200  0.0807       600     0.0610  FAILED
    3  line   20.000  10.000   300  0.0807       300     0.0610  FAILED
    4  line   20.000  20.000  1200  0.0000      1200     0.0000  kept

    Slowed 1 of 4 segments.
    Cycle time: 4.036 s (was 3.538 s)
    FAILED: segment 2 (input line 7) is off by 0.0610 mm at 600 mm/min, and the tolerance is 0.0500 mm.
    FAILED: segment 3 (input line 9) is off by 0.0610 mm at 300 mm/min, and the tolerance is 0.0500 mm.

    """
  with_tool(() => {
    expect run_command("", input: input) == CommandResult { exit_code: 1, stdout }
  })
}

test "entering the printed feeds gives the printed errors and cycle time" with scenarios {
  with_tool(() => {
    first = run_command("bracket").stdout
    rows = first.lines()[1..7].map(row => row.words().map(word => "{word}"))
    var input = ""
    for i, piece in bracket_job.utf8_lossy().split_text("feed=6000") {
      input.add(piece)
      if i < rows.size { input.add("feed={rows[i][6]}") }
    }

    second = run_command("", input: input).stdout
    for i, row in rows {
      expect row[8] == if row[4] == row[6] { "kept" } else { "slowed" }
      expect second.lines()[i + 1].words().list()[4..].join(" ")
        == "{row[6]} {row[7]} {row[6]} {row[7]} kept"
    }

    expect rows.any(row => row[8] == "slowed")
    expect first.lines()[9].starts_with("Cycle time")
    expect second.lines()[9].cut('(').0 == first.lines()[9].cut('(').0
  })
}

test "input that can't be used gets a message, and the exit code is 2" with scenarios {
  with_tool(() => {
    expect run_command("x")
      == CommandResult { exit_code: 2, stderr: "contour: \"x\": no such file or folder\n" }
    expect run_command("", input: "")
      == CommandResult { exit_code: 2, stderr: "contour: there's no goal line\n" }
    expect run_command("", input: "\nstart x=0")
      == CommandResult { exit_code: 2, stderr: "contour: line 2: y is missing\n" }
    expect run_command("--fast")
      == CommandResult { exit_code: 2, stderr: "contour: unknown option --fast (see --help)\n" }
    expect run_command("--help").stdout.contains("usage")
  })
}

test "a reader that goes away ends the tool with 141" with scenarios {
  with_tool(() => {
    process = start_command("straight")
    process.close_output()
    expect process.wait_for_exit(1m) == 141
  })
}
