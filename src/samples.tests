// Machines, paths and helpers that several modules' tests share.
import math { pi }
import vectors { vec2 }
import ./geometry { Point }
import ./job { Feed, Job, Machine, Segment }
import ./job_file
import ./motion { Move }
import ./servo { Axis }

// This has a fast velocity loop and no friction or slack, so textbook formulas apply to it.
pub const ideal_axis = Axis {
  mass: 10.0,
  position_gain: 50.0,
  velocity_gain: 20_000.0,
  integral_gain: 0.0,
  feedforward: 0.0,
  friction: 0.0,
  viscous_friction: 0.0,
  backlash: 0.0,
  feedback: :motor,
}

// The first five lines of a job file, which use every field.
pub const job_head = """
  goal tolerance=0.05 min_feed=300
  planner acceleration=1000 corner_jump=600
  x_axis mass=60 position_gain=50 velocity_gain=18000 integral_gain=9e5 feedforward=0.5 friction=40 viscous_friction=80 backlash=0.02 feedback=scale
  y_axis mass=20 position_gain=50 velocity_gain=9000 feedforward=0.5 friction=5 backlash=0.01
  start x=0 y=0

  """

pub const ideal_machine = Machine {
  x: ideal_axis,
  y: ideal_axis,
  acceleration: 1000.0,
  corner_jump: 0.0,
}

const bracket_file: [u8] = embed "../examples/bracket.job"
pub const bracket_job: Text = bracket_file.utf8_lossy()

// Each of these cutting tables is all that comes between a job's goal and its path.
pub const bracket_table: Text = bracket_job.split_inclusive('\n')
  .filter(line => line.cut(' ').0 is "planner" | "x_axis" | "y_axis" | "start")
  .join("")

// It has a little friction and no slack.
pub const tight_table = """
  planner acceleration=1000
  x_axis mass=10 position_gain=50 velocity_gain=20000 friction=5 backlash=0
  y_axis mass=10 position_gain=50 velocity_gain=20000 friction=5 backlash=0
  start x=0 y=0

  """

pub const frictionless_table = """
  planner acceleration=1000
  x_axis mass=10 position_gain=50 velocity_gain=20000 friction=0 backlash=0
  y_axis mass=10 position_gain=50 velocity_gain=20000 friction=0 backlash=0
  start x=0 y=0

  """

// It leaves a bump where X reverses.
pub const slack_table = """
  planner acceleration=1000
  x_axis mass=10 position_gain=50 velocity_gain=20000 friction=5 backlash=0.2 feedback=scale
  y_axis mass=10 position_gain=50 velocity_gain=20000 friction=5 backlash=0
  start x=0 y=0

  """

// It takes corners fast, and rounds them off widely.
pub const lagging_table = """
  planner acceleration=5000 corner_jump=6000
  x_axis mass=10 position_gain=20 velocity_gain=20000 friction=5 backlash=0
  y_axis mass=10 position_gain=20 velocity_gain=20000 friction=5 backlash=0
  start x=0 y=0

  """

// Its gains put the tool beside a diagonal by feed / 24,000.
pub const mismatched_table = """
  planner acceleration=1000
  x_axis mass=10 position_gain=50 velocity_gain=20000 friction=0 backlash=0
  y_axis mass=10 position_gain=40 velocity_gain=20000 friction=0 backlash=0
  start x=0 y=0

  """

// Friction makes some of its corners worse at a low feed.
pub const sticky_table = """
  planner acceleration=500
  x_axis mass=40 position_gain=30 velocity_gain=8000 integral_gain=320000 feedforward=0.7 friction=25 backlash=0.02 feedback=scale
  y_axis mass=20 position_gain=30 velocity_gain=4000 integral_gain=160000 feedforward=0.7 friction=60 backlash=0
  start x=0 y=0

  """

// On this one, a line that turns back may only cut well once its neighbors have their feed back.
pub const turning_table = """
  planner acceleration=5000 corner_jump=300
  x_axis mass=25 position_gain=50 velocity_gain=15000 feedforward=1 friction=60 backlash=0.02
  y_axis mass=10 position_gain=50 velocity_gain=4000 feedforward=1 friction=5 backlash=0
  start x=0 y=0

  """

// Its axes answer a change of speed differently, so the tool strays if it brakes on a diagonal.
pub const uneven_table = """
  planner acceleration=5000 corner_jump=300
  x_axis mass=25 position_gain=30 velocity_gain=15000 integral_gain=450000 feedforward=0.7 friction=5 backlash=0.005
  y_axis mass=80 position_gain=30 velocity_gain=16000 integral_gain=480000 feedforward=0.7 friction=25 backlash=0
  start x=0 y=0

  """

// Zones can tip its corners out of a tolerance of 0.03 mm.
pub const tipping_table = """
  planner acceleration=2000 corner_jump=300
  x_axis mass=80 position_gain=70 velocity_gain=16000 integral_gain=1280000 feedforward=0.7 friction=25 viscous_friction=200 backlash=0.02
  y_axis mass=10 position_gain=70 velocity_gain=6000 integral_gain=480000 feedforward=0.7 friction=25 viscous_friction=200 backlash=0
  start x=0 y=0

  """

// With no `corner_jump`, the least kink that counts as a corner is a full stop.
pub const stopping_table = """
  planner acceleration=2000
  x_axis mass=80 position_gain=50 velocity_gain=16000 integral_gain=480000 feedforward=1 friction=25 backlash=0.02
  y_axis mass=25 position_gain=50 velocity_gain=5000 integral_gain=150000 feedforward=1 friction=5 backlash=0.02
  start x=0 y=0

  """

// Its third line turns back along the second.
pub const out_and_back = """
  line x=-8 y=5 feed=6000
  line x=-18 y=5 feed=6000
  line x=82 y=5 feed=6000
  line x=132 y=5 feed=6000

  """

// Reads a path that starts at the origin.
pub fn path_of(lines: [Str]) -> List<Segment> { job_file.parse(job_head + lines.join("\n")).path }

pub fn job_of(
  path: List<Segment>,
  machine: Machine = ideal_machine,
  min_feed: Feed = 100,
  zone: F64? = none,
) -> Job {
  Job { machine, tolerance: 0.05, min_feed, zone, path }
}

// Until the plan begins, the tool is told to rest at its start.
pub fn commanded_at(moves: [Move], time: F64) -> Point {
  if time < 0.0 { return moves[0].shape.point_at(0.0) }
  move = moves.last_where(move => move.starts_at <= time) else panic("the first starts at 0")
  move.position_at(time)
}

type Heading = Int where 0 <= it < 12

pub table Reach | millimeters: F64 {
  speck         | 0.002
  short         | 0.5
  long          | 8.0
}

pub table Pace | feed: Feed {
  slow         | 500
  steady       | 3000
  flat_out     | 1_000_000
}

pub table Bend | degrees: F64 {
  left         | 90.0
  right        | -200.0
  circle       | 360.0
}

// How far a joint turns. Anything over 0.001 is a corner.
pub table Kink | radians: F64 {
  tangent      | 0.0
  rounding     | -0.000_9
  faint        | 0.001_1
  slight       | -0.02
  shallow      | 0.14
  square       | -pi / 2.0
  reversal     | pi
}

// A segment for generated paths. `heading` and `reach` lead to a line's end or an arc's center.
// With a `kink`, the segment instead sets off at that angle to the end of the one before it.
pub data Stroke { heading: Heading, reach: Reach, bend: Bend?, pace: Pace, kink: Kink? = none }
pub type Strokes = List<Stroke> where 1 <= it.size <= 6

pub fn drawn_path(strokes: Strokes) -> List<Segment> {
  var path = List<Segment>(), position: Point = vec2(0.0, 0.0)
  for index, stroke in strokes {
    var angle = F64(stroke.heading * 30).to_radians()
    if stroke.kink is some(kink) and path.last() is some(previous) {
      arrival = previous.shape.direction_at(1.0)
      to_center = if stroke.bend is some(bend) { pi / 2.0 * bend.degrees.sign() } else { 0.0 }
      angle = arrival.y.atan2(arrival.x) + kink.radians + to_center
    }

    target = position + vec2(angle.cos(), angle.sin()) * stroke.reach.millimeters
    shape = if stroke.bend is some(bend) {
      geometry.arc(position, target, bend.degrees.to_radians())
    } else {
      geometry.line(position, target)
    }

    position = shape.point_at(1.0)
    path.push(Segment { line_number: index + 1, shape, feed: stroke.pace.feed })
  }

  path
}
