// Machines and paths that several modules' tests share.
import math { pi }
import vectors { vec2 }
import ./geometry
import ./job { Machine, Segment }
import ./job_file
import ./servo { Axis }

// This has a fast velocity loop and no friction or slack, so textbook formulas apply to it.
pub const ideal_axis = Axis {
  mass: 10.0,
  position_gain: 50.0,
  velocity_gain: 20_000.0,
  integral_gain: 0.0,
  feedforward: 0.0,
  friction: 0.0,
  viscous_friction: 0.0,
  backlash: 0.0,
  feedback: :motor,
}

// The first five lines of a job file, which use every field.
pub const job_head = """
  goal tolerance=0.05 min_feed=300
  planner acceleration=1000 corner_jump=600
  x_axis mass=60 position_gain=50 velocity_gain=18000 integral_gain=9e5 feedforward=0.5 friction=40 viscous_friction=80 backlash=0.02 feedback=scale
  y_axis mass=20 position_gain=50 velocity_gain=9000 feedforward=0.5 friction=5 backlash=0.01
  start x=0 y=0

  """

pub const ideal_machine = Machine {
  x: ideal_axis,
  y: ideal_axis,
  acceleration: 1000.0,
  corner_jump: 0.0,
}

// Reads a path that starts at the origin.
pub fn path_of(lines: [Str]) -> List<Segment> { job_file.parse(job_head + lines.join("\n")).path }

type Heading = Int where 0 <= it < 12

pub table Reach | millimeters: F64 {
  speck         | 0.002
  short         | 0.5
  long          | 8.0
}

pub table Pace | feed: job.Feed {
  slow         | 500
  steady       | 3000
  flat_out     | 1_000_000
}

pub table Bend | degrees: F64 {
  left         | 90.0
  right        | -200.0
  circle       | 360.0
}

// How far a joint turns. Anything over 0.001 is a corner.
pub table Kink | radians: F64 {
  tangent      | 0.0
  rounding     | -0.000_9
  faint        | 0.001_1
  slight       | -0.02
  shallow      | 0.14
  square       | -pi / 2.0
  reversal     | pi
}

// A segment for generated paths. `heading` and `reach` lead to a line's end or an arc's center.
// With a `kink`, the segment instead sets off at that angle to the end of the one before it.
pub data Stroke { heading: Heading, reach: Reach, bend: Bend?, pace: Pace, kink: Kink? = none }
pub type Strokes = List<Stroke> where 1 <= it.size <= 6

pub fn drawn_path(strokes: Strokes) -> List<Segment> {
  var path = List<Segment>(), position: geometry.Point = vec2(0.0, 0.0)
  for index, stroke in strokes {
    var angle = F64(stroke.heading * 30).to_radians()
    if stroke.kink is some(kink) and path.last() is some(previous) {
      arrival = previous.shape.direction_at(1.0)
      to_center = if stroke.bend is some(bend) { pi / 2.0 * bend.degrees.sign() } else { 0.0 }
      angle = arrival.y.atan2(arrival.x) + kink.radians + to_center
    }

    target = position + vec2(angle.cos(), angle.sin()) * stroke.reach.millimeters
    shape = if stroke.bend is some(bend) {
      geometry.arc(position, target, bend.degrees.to_radians())
    } else {
      geometry.line(position, target)
    }

    position = shape.point_at(1.0)
    path.push(Segment { line_number: index + 1, shape, feed: stroke.pace.feed })
  }

  path
}
