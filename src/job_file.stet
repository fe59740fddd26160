// Reads a job file. README.md describes the format.
//
// The ranges are far wider than any real table needs. They keep the simulation's numbers finite.
import vectors { vec2 }
import ./fields { Fields, Problem }
import ./geometry { Point, Shape }
import ./job { Feed, Job, Machine, Millimeters, Segment, max_feed, min_length }
import ./servo { Axis, Feedback }

const max_coordinate = 1e6

// There's no line number if the mistake is that something's missing from the file.
pub data Mistake { line_number: Int?, message: Text }

data Goal { tolerance: Millimeters, min_feed: Feed, zone: F64? }
data Planner { acceleration: F64, corner_jump: F64 }

// What the lines so far have said.
type Draft {
  goal: Goal? = none,
  planner: Planner? = none,
  x: Axis? = none,
  y: Axis? = none,
  position: Point? = none,
  path: List<Segment> = [],
}

pub fn parse(input: [u8]) -> Job {
  // Only comments have a use for letters beyond ASCII, and those may be in any encoding.
  text = input.utf8_lossy()
  var draft = Draft {}
  for index, line in text.trim_prefix("\u{feff}").lines() {
    line_number = index + 1
    words = line.cut('#').0.words().list()
    keyword = words.first() else continue
    draft.add(keyword, words[1..], line_number) catch problem {
      fail Mistake { line_number, message: problem.message }
    }
  }

  Goal { tolerance, min_feed, zone } = draft.goal else fail missing("goal line")
  Planner { acceleration, corner_jump } = draft.planner else fail missing("planner line")
  x = draft.x else fail missing("x_axis line")
  y = draft.y else fail missing("y_axis line")
  if draft.path.is_empty() { fail missing("line or arc to cut") }
  Job {
    machine: Machine { x, y, acceleration, corner_jump },
    tolerance,
    min_feed,
    zone,
    path: draft.path,
  }
}

fn missing(what: Str) -> Mistake { Mistake { line_number: none, message: "there's no {what}" } }

fn Draft.add(edit self, keyword: Str, words: [Str], line_number: Int) {
  var given = Fields(words)
  match keyword {
    "goal" if @goal is none => @goal = read_goal(edit given)
    "planner" if @planner is none => @planner = read_planner(edit given)
    "x_axis" if @x is none => @x = read_axis(edit given)
    "y_axis" if @y is none => @y = read_axis(edit given)
    "start" if @position is none => @position = read_point(edit given, "x", "y")
    "goal" | "planner" | "x_axis" | "y_axis" | "start" => {
      fail Problem { message: "{keyword} is given twice" }
    }
    "line" | "arc" => {
      from = @position else fail Problem { message: "the path has to begin with a start line" }
      shape = if keyword == "arc" {
        read_arc(edit given, from)
      } else {
        geometry.line(from, read_point(edit given, "x", "y"))
      }

      reject_tiny("length", shape.length())
      @position = shape.point_at(1.0)
      @path.push(Segment { line_number, shape, feed: read_feed(edit given, "feed") })
    }
    else => fail Problem {
      message: "expected goal, planner, x_axis, y_axis, start, line or arc, but found '{keyword}'",
    }
  }

  given.reject_unread()
}

fn read_goal(edit given: Fields) -> Goal {
  if Millimeters.read(given.word("tolerance")) is some(tolerance) and tolerance > 0 {
    return Goal {
      tolerance,
      min_feed: read_feed(edit given, "min_feed"),
      zone: if given.has("zone") { given.number("zone", 0.1, 1e4) } else { none },
    }
  }

  fail Problem { message: "tolerance must be a number above 0, with at most 4 decimal places" }
}

fn read_planner(edit given: Fields) -> Planner {
  given.reject_thousands_points(["acceleration", "corner_jump"])
  Planner {
    acceleration: given.number("acceleration", 1.0, 1e6),
    corner_jump: given.number_or_zero("corner_jump", F64(max_feed)),
  }
}

fn read_axis(edit given: Fields) -> Axis {
  given.reject_thousands_points([
    "mass", "velocity_gain", "integral_gain", "friction", "viscous_friction",
  ])
  axis = Axis {
    mass: given.number("mass", 0.001, 1e6),
    position_gain: given.number("position_gain", 0.1, 1e4),
    velocity_gain: given.number("velocity_gain", 1.0, 1e10),
    integral_gain: given.number_or_zero("integral_gain", 1e13),
    feedforward: given.number_or_zero("feedforward", 1.0),
    friction: given.number("friction", 0.0, 1e6),
    viscous_friction: given.number_or_zero("viscous_friction", 1e10),
    backlash: given.number("backlash", 0.0, 100.0),
    feedback: read_feedback(edit given),
  }

  if not axis.is_stable() {
    fail Problem { message: "with this mass and these gains, the axis is unstable at any feed" }
  }

  axis
}

fn read_feedback(edit given: Fields) -> Feedback {
  if not given.has("feedback") { return :motor }
  Feedback.from_name(given.word("feedback"))
    else fail Problem { message: "feedback must be motor or scale" }
}

fn read_feed(edit given: Fields, name: Str) -> Feed {
  if given.word(name).to_int() is some(number) and Feed.of(number) is some(feed) { return feed }
  fail Problem { message: "{name} must be a whole number from 1 to {max_feed}" }
}

fn read_point(edit given: Fields, x_name: Str, y_name: Str) -> Point {
  x = given.number(x_name, -max_coordinate, max_coordinate)
  y = given.number(y_name, -max_coordinate, max_coordinate)
  geometry.rounded(vec2(x, y))
}

fn read_arc(edit given: Fields, from: Point) -> Shape {
  center = read_point(edit given, "center_x", "center_y")
  reject_tiny("radius", (from - center).length())
  degrees = given.number("degrees", -360.0, 360.0).round_to(geometry.sweep_places)
  geometry.arc(from, center, degrees.to_radians())
}

// Rounding keeps a step from 1.000 to 1.001 from coming out a hair too short.
fn reject_tiny(what: Str, size: F64) {
  if size.round_to(6) < min_length {
    fail Problem { message: "the {what} must be at least {min_length} mm" }
  }
}
