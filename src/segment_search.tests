import ./job { Machine }
import ./job_file
import ./samples {
  Strokes, drawn_path, ideal_axis, ideal_machine, job_of, out_and_back, path_of, sticky_table,
  turning_table, uneven_table,
}
import ./servo { Axis }

fn Attempt.feeds(self) -> List<Int> { @path.map(segment => Int(segment.feed)) }

const loose_machine = Machine { ..ideal_machine, x: Axis { ..ideal_axis, backlash: 0.2 } }

test "only the two segments at a corner are slowed" {
  job = job_of(path_of([
    "line x=50 y=0 feed=6000",
    "line x=52 y=0 feed=6000",
    "line x=52 y=2 feed=6000",
    "line x=52 y=50 feed=6000",
  ]))

  Revision { before, after, .. } = revise(job)
  expect before.offenders(job) == [1, 2] and after.offenders(job).is_empty()
  expect after.feeds().map(feed => feed < 6000) == [false, true, true, false]
  expect after.outcome.seconds > before.outcome.seconds
}

test "a long line that only strayed because of a fillet keeps its feed" {
  job = job_of(path_of([
    "line x=200 y=0 feed=3000",
    "arc center_x=200 center_y=2 degrees=90 feed=3000",
    "line x=202 y=200 feed=3000",
  ]))

  Revision { before, after, .. } = revise(job)
  expect before.offenders(job) == [0, 1, 2] and after.offenders(job).is_empty()
  expect after.feeds().map(feed => feed < 3000) == [false, true, false]
}

test "a circle that the tool leaves before it's closed is slowed, and nothing fails" {
  job = job_of(path_of([
    "arc center_x=0 center_y=50 degrees=360 feed=6000",
    "line x=-5 y=0 feed=6000",
  ]))
  Revision { before, after, .. } = revise(Job { ..job, tolerance: 0.07 })
  expect before.outcome.errors[0] == before.outcome.errors[1] > 0.07
  expect after.feeds()[0] < 6000 and after.outcome.errors.all(error => error <= 0.07)
}

test "a cut that strays onto the one beside it is slowed, and that one isn't" {
  // The mismatched gains put the tool beside a diagonal by feed / 24,000. The slit is 0.085 mm
  // wide.
  feed = each(2100, 3900)
  job = job_of(
    path_of([
      "line x=50 y=50 feed=120",
      "line x=50.06 y=49.94 feed=120",
      "line x=0.06 y=-0.06 feed={feed}",
    ]),
    Machine { ..ideal_machine, y: Axis { ..ideal_axis, position_gain: 40.0 } },
  )

  Revision { before, after, .. } = revise(job)
  expect before.outcome.errors[2].units == feed * 10_000 / 24_000
  expect after.feeds()[..2] == [120, 120] and after.feeds()[2] <= 1200
  expect after.offenders(job).is_empty()
}

test "a failure doesn't slow the segments that cut well" {
  job = job_of(
    path_of(["line x=0 y=20 feed=3000", "line x=0 y=30 feed=3000", "line x=5 y=30 feed=3000"]),
    loose_machine,
  )

  after = revise(job).after
  expect after.feeds()[0] == 3000 and after.offenders(job).has(2)
}

test "an error that slowing doesn't help fails at the minimum feed" {
  job = job_of(path_of(["line x=5 y=0 feed=6000"]), loose_machine)
  after = revise(job).after
  expect after.feeds() == [100] and after.offenders(job) == [0]
}

test "a feed below the minimum isn't raised to it" {
  job = job_of(path_of(["line x=1 y=0 feed=60"]), loose_machine)
  after = revise(job).after
  expect after.feeds() == [60] and after.offenders(job) == [0]
}

test "an error that equals the tolerance is within it" {
  job = job_of(path_of(["line x=5 y=0 feed=6000"]), loose_machine)
  expect revise(Job { ..job, tolerance: 0.1 }).after.feeds() == [6000]
  expect revise(Job { ..job, tolerance: 0.0999 }).after.feeds() == [100]
}

test "any path ends up within tolerance or at the minimum feed" (strokes: Strokes, is_loose: Bool) {
  set_time_limit(120s)
  machine = if is_loose { loose_machine } else { ideal_machine }
  job = Job { machine, tolerance: 0.15, min_feed: 1000, path: drawn_path(strokes) }
  after = revise(job).after
  for i, error in simulation.cut(machine, after.path).errors {
    expect after.path[i].feed <= job.path[i].feed
    expect error <= 0.15 or after.path[i].feed == min(1000, job.path[i].feed)
  }
}

// Cutting the first arc at its programmed feed would save half a second, but push the last corner
// to 0.1002 mm.
const borderline_job = """
  goal tolerance=0.1 min_feed=1000
  planner acceleration=1000
  x_axis mass=20 position_gain=70 velocity_gain=4000 feedforward=0.5 friction=20 backlash=0.05
  y_axis mass=20 position_gain=50 velocity_gain=4000 integral_gain=2e5 feedforward=0.5 friction=0 backlash=0.05
  start x=0 y=0
  line x=-2 y=-4 feed=6000
  arc center_x=-6 center_y=-6 degrees=180 feed=3000
  line x=-6 y=-10 feed=3000
  line x=-5.5 y=-9.5 feed=6000
  arc center_x=-1.5 center_y=-7.5 degrees=180 feed=6000
  line x=2.25 y=-6 feed=3000
  """

test "feed isn't given back at the price of a failure" {
  job = job_file.parse(borderline_job)
  expect revise(job).after.offenders(job).is_empty()
}

// The sixth segment fails after slowing, and one round of giving back happens to cure it. A later
// round would save 0.02 s, but push it back to 0.0501 mm.
const cured_job = """
  goal tolerance=0.05 min_feed=1500
  planner acceleration=3000 corner_jump=1200
  x_axis mass=80 position_gain=50 velocity_gain=32000 feedforward=1 friction=60 backlash=0.02 feedback=scale
  y_axis mass=20 position_gain=70 velocity_gain=4000 integral_gain=2e5 feedforward=0.7 friction=60 backlash=0
  start x=0 y=0
  line x=5 y=-10 feed=3000
  line x=-5 y=-5 feed=6000
  line x=-3 y=-5 feed=3000
  arc center_x=-13 center_y=-5 degrees=-90 feed=3000
  arc center_x=-13 center_y=-14 degrees=-90 feed=6000
  line x=-9 y=-9 feed=6000
  line x=-9 y=1 feed=6000
  arc center_x=-8.5 center_y=1.5 degrees=180 feed=6000
  line x=-10 y=4 feed=3000
  line x=-14 y=4 feed=6000
  arc center_x=-14.25 center_y=3.5 degrees=-90 feed=6000
  """

test "a failure that giving back has cured isn't brought back by a later round" {
  job = job_file.parse(cured_job)
  var effort = 0.0
  before = Attempt.cut(job, job.path, edit effort)
  expect settle(job, before, edit effort).offenders(job) == [0, 1, 4, 5, 7, 9, 10]
  expect revise(job).after.offenders(job) == [0, 1, 4, 7, 9, 10]
}

const plain_head: Text = """
  goal tolerance=0.05 min_feed=200
  planner acceleration=1000
  x_axis mass=20 position_gain=30 velocity_gain=8000 integral_gain=640000 feedforward=0.5 friction=25 backlash=0.01
  y_axis mass=40 position_gain=30 velocity_gain=16000 integral_gain=1280000 feedforward=0.5 friction=5 backlash=0.04
  start x=0 y=0

  """

test "a long line isn't held back by a small arc three segments before it" {
  path = """
    arc center_x=0 center_y=-5 degrees=90 feed=6000
    arc center_x=-4 center_y=-5 degrees=90 feed=6000
    arc center_x=-4 center_y=-5 degrees=360 feed=6000
    line x=96 y=-6 feed=6000
    """
  job = job_file.parse(plain_head + path)
  after = revise(job).after
  expect after.feeds()[3] == 6000 and after.offenders(job).is_empty()
}

const sticky_head = "goal tolerance=0.1 min_feed=200\n{sticky_table}"

test "a segment that cuts well at its programmed feed isn't left to fail at the minimum" {
  (arc, line, does_line_fail) = each(
    ("arc center_x=20 center_y=0 degrees=-90", "line x=8 y=4", true),
    ("arc center_x=-0.6 center_y=-0.8 degrees=-180", "line x=-0.6 y=-0.8", false),
  )

  after = revise(job_file.parse("{sticky_head}{arc} feed=6000\n{line} feed=6000")).after
  expect after.feeds()[0] == 6000
  expect after.outcome.errors.map(error => error > 0.1) == [false, does_line_fail]
}

// Tries each slowed segment at its programmed feed, with the others as they were revised. That has
// to leave it out of tolerance, put another one out, or save next to no time.
fn expect_no_needless_slowing(job: Job) {
  after = revise(job).after
  for i, programmed in job.path {
    var path = copy after.path
    path[i].feed = programmed.feed
    restored = simulation.cut(job.machine, path)
    var does_harm = restored.errors[i] > job.tolerance
    for other, error in restored.errors {
      if after.outcome.errors[other] <= job.tolerance < error { does_harm = true }
    }

    expect does_harm or after.outcome.seconds - restored.seconds < 0.05
  }
}

test "no segment is slower than programmed for nothing" {
  set_time_limit(120s)
  lead_in = each(
    "line x=-4 y=-6",
    "arc center_x=0 center_y=-5 degrees=90 feed=6000\narc center_x=-4 center_y=-5 degrees=90",
  )

  path = """
    {lead_in} feed=6000
    arc center_x=-4 center_y=-5 degrees={each(-180, 90, 360)} feed=6000
    line {each("x=6 y=-6", "x=-4 y=-5", "x=-10 y=-12")} feed=6000
    """
  head = each(plain_head, sticky_head)
  expect_no_needless_slowing(job_file.parse(head + path))
}

const turning_head = "goal tolerance=0.03 min_feed=500\n{turning_table}"

test "a line isn't left at the minimum feed if it cuts well at its own, in a short or a long job" {
  set_time_limit(120s)
  onward = List.filled_by(each(0, 30), i => "line x={134 + 2 * i} y=5 feed=6000\n")
  job = job_file.parse(turning_head + out_and_back + onward.join(""))
  after = revise(job).after
  expect after.feeds()[..4] == [1911, 6000, 6000, 6000] and after.offenders(job).is_empty()
}

const uneven_head = "goal tolerance=0.03 min_feed=200\n{uneven_table}"

test "a straight cut in short lines is only slowed at its ends" {
  set_time_limit(120s)
  lines = List.filled_by(100, i => "line x={0.6 * F64(i + 1)} y={0.8 * F64(i + 1)} feed=6000\n")
  job = job_file.parse(uneven_head + lines.join(""))
  Revision { before, after, .. } = revise(job)
  expect before.offenders(job) == [0, 1, 2, 98, 99] and after.offenders(job).is_empty()
  expect after.feeds()[7..93].all(feed => feed == 6000)
}

type LineCount = Int where 120 <= it <= 200
type Degrees = Int where 0 <= it < 360
type Curvature = Int where -10 <= it <= 10

table Chord | millimeters: F64 | unevenness: F64 {
  fine      | 0.5              | 0.0
  even      | 1.0              | 0.0
  uneven    | 1.0              | 0.6
  coarse    | 2.0              | 0.0
}

// The curvature is in radians per meter.
test "a gentle curve of short lines is slowed only near where it strays, and in few cuts" (
  count: LineCount,
  chord: Chord,
  heading: Degrees,
  curvature: Curvature,
) {
  set_time_limit(120s)
  var text: Text = uneven_head, x = 0.0, y = 0.0, angle = F64(heading).to_radians()
  for i in 0..count {
    length = chord.millimeters * (1.0 + chord.unevenness * F64(i * i).sin())
    angle += length * F64(curvature) / 1000.0
    x += length * angle.cos()
    y += length * angle.sin()
    text.add("line x={x.to_fixed(3)} y={y.to_fixed(3)} feed=6000\n")
  }

  job = job_file.parse(text)
  Revision { before, after, effort } = revise(job)
  strays = before.offenders(job)
  expect after.offenders(job).is_empty()

  // On these bends, cruising uses nearly all of the tolerance, so braking has to be very gentle.
  (reach, cuts) = if curvature.abs() is 8 | 9 { (80.0, 600.0) } else { (20.0, 150.0) }
  for i, feed in after.feeds() {
    expect feed == 6000 or strays.any(stray => F64((stray - i).abs()) * chord.millimeters <= reach)
  }

  expect effort <= cuts * before.outcome.effort
}
