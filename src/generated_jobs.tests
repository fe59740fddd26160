// Runs the command on generated jobs, and checks every cell and line that it prints.
import vectors { vec2 }
import server/scenarios { CommandResult }
import ./geometry { Shape }
import ./job { Job }
import ./job_file
import ./main { run_tool }
import ./motion
import ./printed_table { Row, read_table }
import ./revision { Attempt }
import ./segment_search
import ./simulation { Outcome }
import ./zone_search

// Generated jobs lie on a grid of whole millimeters, so that where each segment ends can be worked
// out here without the program's geometry.
type Offset = Int where -4 <= it <= 4
type Quarters = Int where -4 <= it <= 4 and it != 0

table Speed     | feed: Int {
  below_minimum | 400
  at_minimum    | 600
  fast          | 6000
}

// The offset leads to a line's end or an arc's center.
data Step { right: Offset, up: Offset, quarters: Quarters?, speed: Speed, has_comment: Bool }
  where right != 0 or up != 0

type Steps = List<Step> where 1 <= it.size <= 6

data Entered { line_number: Int, shape: Text, x: Int, y: Int, feed: Int }
data Drawing { text: Text, segments: List<Entered> }

fn draw(steps: [Step], feeds: [Int]) -> Drawing {
  var text = """
    goal tolerance=0.1 min_feed=600
    planner acceleration=1000 corner_jump=300
    x_axis mass=20 position_gain=70 velocity_gain=8000 feedforward=0.5 friction=20 backlash=0.05
    y_axis mass=10 position_gain=50 velocity_gain=4000 feedforward=0.5 friction=10 backlash=0.02
    start x=3 y=-2

    """
  var segments = List<Entered>(), x = 3, y = -2
  for i, step in steps {
    if step.has_comment { text.add("# line x=99 y=99 feed=1\n") }
    x += step.right
    y += step.up
    if step.quarters is some(quarters) {
      text.add("arc center_x={x} center_y={y} degrees={quarters * 90}")
      var spoke = (-step.right, -step.up)
      for _ in 0..quarters.floor_mod(4) { spoke = (-spoke.1, spoke.0) }
      x += spoke.0
      y += spoke.1
    } else {
      text.add("line x={x} y={y}")
    }

    text.add(" feed={feeds[i]}\n")
    shape = if step.quarters is none { "line" } else { "arc" }
    segments.push(Entered { line_number: text.count("\n"), shape, x, y, feed: feeds[i] })
  }

  Drawing { text, segments }
}

// What the lines below a table have to say.
data Summary { segments: Int, slowed: Int, before: Outcome, after: Outcome, failures: List<Text> }

fn expect_summary(run: CommandResult, expected: Summary) {
  Summary { segments, slowed, before, after, failures } = expected
  lines = read_table(run.stdout).summary
  [count, time, ..] = lines else panic("a summary begins with a count and a time")
  expect count.starts_with("Slowed {slowed} of {segments} segment")
  expect time == "Cycle time: {after.seconds.to_fixed(3)} s (was {before.seconds.to_fixed(3)} s)"

  ending = lines[2..].join("\n")
  if failures.is_empty() {
    expect ending == "Every segment is within 0.1000 mm." and run.exit_code == 0
  } else {
    expect ending == failures.join("\n") and run.exit_code == 1
  }
}

fn Entered.lowest_feed(self) -> Int { min(@feed, 600) }

fn Entered.failure_line(self, row: Row) -> Text {
  "FAILED: segment {row.number} (input line {@line_number}) is off by {row.new_error} mm "
    + "at {@lowest_feed()} mm/min, and the tolerance is 0.1000 mm."
}

test "what's printed for any job keeps the rules" (steps: Steps) with scenarios {
  set_time_limit(120s)
  drawing = draw(steps, steps.map(step => step.speed.feed))
  run = run_tool("", drawing.text)
  rows = read_table(run.stdout).rows
  expect rows.size == steps.size
  new_feeds = rows.map(row => row.new_feed.to_int() else panic("a feed is a whole number"))

  // These two cut the programmed feeds and the printed ones.
  job = job_file.parse(drawing.text)
  before = simulation.cut(job.machine, job.path)
  after = simulation.cut(job.machine, job_file.parse(draw(steps, new_feeds).text).path)

  var failures = List<Text>(), slowed = 0
  for i, entered in drawing.segments {
    expect entered.lowest_feed() <= new_feeds[i] <= entered.feed
    var verdict = "kept"
    if new_feeds[i] < entered.feed {
      verdict = "slowed"
      slowed += 1
    }

    if after.errors[i] > 0.1 {
      verdict = "FAILED"
      failures.push(entered.failure_line(rows[i]))
    }

    expect rows[i] == Row {
      number: "{i + 1}",
      shape: entered.shape,
      x: "{entered.x}.000",
      y: "{entered.y}.000",
      feed: "{entered.feed}",
      error: "{before.errors[i]}",
      new_feed: "{new_feeds[i]}",
      new_error: "{after.errors[i]}",
      verdict,
    }
  }

  expect_summary(run, Summary { segments: steps.size, slowed, before, after, failures })
}

table Zone | millimeters: F64 {
  finest   | 0.1
  fine     | 0.5
  coarse   | 2.0
}

// Returns where the step ends that a row ends on, as a fraction of its segment.
fn end_of_row(row: Row, shape: Shape, zone: F64, after: F64) -> F64 {
  var steps = 1
  while shape.length() / F64(steps + 1) >= zone - 1e-6 { steps += 1 }
  (some(x), some(y)) = (row.x.to_float(), row.y.to_float()) else panic("coordinates are numbers")
  List.filled_by(steps, step => F64(step + 1) / F64(steps)).first_where(fraction => {
    fraction > after and (shape.point_at(fraction) - vec2(x, y)).length() < 0.001
  }) else panic("a row ends on a step")
}

fn entered_part(shape: Shape, from: F64, until: F64) -> Text {
  match shape {
    :line(_) => "line x={shape.point_at(until).x} y={shape.point_at(until).y}"
    :arc(curve) => "arc center_x={curve.center.x} center_y={curve.center.y} "
      + "degrees={(curve.sweep.to_degrees() * (until - from)).round_to(11)}"
  }
}

// The planner rounds squared speeds down. Where a corner's limit is a whole number, the last bit of
// a coordinate decides between that and one less, and only then may an error differ, by 0.0001 mm.
fn expect_errors(job: Job, printed: [Text], entered: Outcome, own: Attempt, text: Str) {
  expect printed == own.outcome.errors.map(error => "{error}")
  entered_moves = motion.plan(job.machine, job_file.parse(text).path)
  var is_same_plan = true
  for i, move in motion.plan(job.machine, own.path) {
    expect (move.shape.point_at(1.0) - entered_moves[i].shape.point_at(1.0)).length() < 1e-9
    if (move.ends_at - entered_moves[i].ends_at).abs() > 1e-11 { is_same_plan = false }
    expect (own.outcome.errors[i].units - entered.errors[i].units).abs() <= 1
  }

  expect not is_same_plan or own.outcome.errors == entered.errors
}

// Reads a zoned table back, and enters each of its rows as a segment.
fn expect_zoned_rules(steps: [Step], zone: Zone) {
  drawing = draw(steps, steps.map(step => step.speed.feed))
  job = job_file.parse(drawing.text)
  unzoned = segment_search.revise(job).after.outcome
  revised = zone_search.revise(Job { ..job, zone: zone.millimeters })
  run = run_tool("", drawing.text.replace("goal", "goal zone={zone.millimeters}"))
  printed = read_table(run.stdout)
  groups = printed.rows_by_segment()
  expect groups.size == steps.size

  var old_text = draw([], []).text, new_text = draw([], []).text
  var failures = List<Text>(), slowed = 0
  for i, pieces in groups {
    entered = drawing.segments[i]
    if pieces.any(row => not row.keeps_feed()) { slowed += 1 }
    var from = 0.0
    for piece, row in pieces {
      until = end_of_row(row, job.path[i].shape, zone.millimeters, from)
      old_text.add("{entered_part(job.path[i].shape, from, until)} feed={row.feed}\n")
      new_text.add("{entered_part(job.path[i].shape, from, until)} feed={row.new_feed}\n")
      from = until

      number = if pieces.size == 1 { "{i + 1}" } else { "{i + 1}.{piece + 1}" }
      expect row.number == number and row.shape == entered.shape and row.feed == "{entered.feed}"
      expect row.new_feed.to_int() is some(feed) and entered.lowest_feed() <= feed <= entered.feed
      expect piece == 0 or row.new_feed != pieces[piece - 1].new_feed
      if row.new_error.to_float() is some(error) and error <= 0.1 {
        expect row.verdict == if row.keeps_feed() { "kept" } else { "slowed" }
      } else {
        expect row.verdict == "FAILED" and row.new_feed == "{entered.lowest_feed()}"
        expect unzoned.errors[i] > 0.1
        failures.push(entered.failure_line(row))
      }
    }

    expect from == 1.0
  }

  before = simulation.cut(job.machine, job_file.parse(old_text).path)
  after = simulation.cut(job.machine, job_file.parse(new_text).path)
  expect_errors(job, printed.rows.map(row => row.error), before, revised.before, old_text)
  expect_errors(job, printed.rows.map(row => row.new_error), after, revised.after, new_text)
  expect after.seconds <= unzoned.seconds + 1e-9
  expect_summary(run, Summary { segments: steps.size, slowed, before, after, failures })
}

test "what's printed for any job with a zone keeps the rules" (steps: Steps, zone: Zone)
    with scenarios {
  set_time_limit(120s)
  expect_zoned_rules(steps, zone)
}

test "a corner after a divided arc may have its speed rounded the other way" with scenarios {
  slow = Step { right: 0, up: 4, quarters: some(1), speed: :at_minimum, has_comment: false }
  steps = [
    Step { ..slow, right: -2, up: 0, quarters: some(4) },
    Step { ..slow, up: -2, quarters: some(4), speed: :fast },
    slow,
    Step { ..slow, right: 3 },
    Step { ..slow, up: -1, quarters: none },
  ]

  expect_zoned_rules(steps, :coarse)
}

test "--revised prints the table's rows in place of each slowed segment" (steps: Steps, zone: Zone?)
    with scenarios {
  set_time_limit(120s)
  drawing = draw(steps, steps.map(step => step.speed.feed))
  goal = if zone is some(size) { "goal zone={size.millimeters}" } else { "goal" }
  input = drawing.text.replace("goal", goal)
  path = job_file.parse(input).path
  plain = run_tool("", input)
  var lines = input.lines().map(line => "{line}\n")
  for i, pieces in read_table(plain.stdout).rows_by_segment() {
    if pieces.all(row => row.keeps_feed()) { continue }
    step = zone?.millimeters else path[i].shape.length()
    lines[drawing.segments[i].line_number - 1] = copied_by_hand(pieces, path[i].shape, step)
  }

  failures = plain.stdout.split_inclusive('\n').filter(line => line.starts_with("FAILED"))
  expect run_tool("--revised", input) == CommandResult {
    exit_code: plain.exit_code,
    stdout: lines.join(""),
    stderr: failures.join(""),
  }
}

// Returns the lines for one segment's rows of the table. An arc's center is on the grid.
fn copied_by_hand(rows: [Row], shape: Shape, zone: F64) -> Text {
  var text = "", from = 0.0
  for row in rows {
    until = end_of_row(row, shape, zone, from)
    text.add(match shape {
      :line(_) =>
        "line x={by_hand(shape.point_at(until).x, 9)} y={by_hand(shape.point_at(until).y, 9)}"
      :arc(curve) => "arc center_x={curve.center.x}.000 center_y={curve.center.y}.000 "
        + "degrees={by_hand(curve.sweep.to_degrees() * (until - from), 12)}"
    })

    text.add(" feed={row.new_feed}\n")
    from = until
  }

  text
}

fn by_hand(value: F64, places: Int) -> Text {
  var text = value.round_to(places).to_fixed(places)
  for _ in 3..places { text = "{text.trim_suffix("0")}" }
  if text == "-0.000" { "0.000" } else { text }
}
