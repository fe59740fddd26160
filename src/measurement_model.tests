// A plain model of the error measurement, written from README.md and NOTES.md, which
// simulation.tests compares with `simulation.cut`. It keeps the tool's whole track, and shares no
// code or constant with `cut` or the gauge.
import vectors { vec2 }
import ./geometry { Line, Point, Shape }
import ./job { Machine }
import ./motion
import ./servo { Servo }

pub data Sample { time: F64, from: Point, tool: Point }

pub fn model_response(machine: Machine) -> F64 {
  times =
    [machine.x, machine.y].map(axis => 1.0 / axis.position_gain + axis.mass / axis.velocity_gain)
  max(times[0], times[1])
}

pub fn model_track(machine: Machine, moves: [motion.Move]) -> List<Sample> {
  var tool = moves[0].shape.point_at(0.0), track = List<Sample>()
  var x = Servo(machine.x, tool.x), y = Servo(machine.y, tool.y)
  until = moves[moves.size - 1].ends_at + 20.0 * model_response(machine)
  while F64(track.size) * 0.000_25 < until {
    time = F64(track.size + 1) * 0.000_25
    move = moves.last_where(move => move.starts_at < time) else panic("the first starts at 0")
    x.follow(move.position_at(time).x)
    y.follow(move.position_at(time).y)
    track.push(Sample { time, from: tool, tool: vec2(x.tool, y.tool) })
    tool = vec2(x.tool, y.tool)
  }

  track
}

pub fn model_landmarks(shape: Shape) -> List<Point> {
  var steps = 1
  while shape is :arc(curve) and curve.sweep.abs().to_degrees() > 45.001 * F64(steps) { steps += 1 }
  List.filled_by(steps + 1, i => shape.point_at(F64(i) / F64(steps)))
}

pub fn model_errors(moves: [motion.Move], track: [Sample], margin: F64) -> List<Int> {
  var seen = moves.map(_ => List<Sample>()), strays = moves.map(_ => 0.0)
  var is_left = moves.map(_ => false)
  for sample in track {
    var watched = List<(Int, F64)>()
    for i, move in moves {
      if move.starts_at - margin <= sample.time and not is_left[i] {
        watched.push((i, move.shape.distance_to(sample.tool)))
      }
    }

    // A tie goes to the later segment.
    (nearest, stray) =
      watched.reversed().min_by(entry => entry.1) else panic("one is always watched")
    for (i, distance) in watched {
      seen[i].push(sample)
      if distance <= 2.0 * stray { strays[i] = max(strays[i], stray) }
      is_next_to_leave = (i == 0 or is_left[i - 1]) and i + 1 < moves.size
      if is_next_to_leave and moves[i].ends_at + margin < sample.time {
        is_left[i] = i < nearest or has_turned_away(seen[i], moves[i].shape)
      }
    }
  }

  List.filled_by(moves.size, i => {
    least_error(reach => strays[i] <= reach and runs_along(seen[i], moves[i].shape, reach))
  })
}

// Whether the tool has run along a shape, and is now twice as far from its end as that run was off.
fn has_turned_away(track: [Sample], shape: Shape) -> Bool {
  end = shape.point_at(1.0)
  reach = (track[track.size - 1].tool - end).length() / 2.0

  // The first test only saves time.
  passes_in_order(track, model_landmarks(shape), reach) and runs_along(track, shape, reach)
}

// Whether the track comes within `reach` of each point, one after another.
pub fn passes_in_order(track: [Sample], points: [Point], reach: F64) -> Bool {
  var passed = 0
  for sample in track {
    step = Line { from: sample.from, to: sample.tool }
    while points.get(passed) is some(point) and step.distance_to(point) <= reach { passed += 1 }
  }

  passed == points.size
}

// Whether some part of the track passes all of a shape's landmarks without leaving its reach.
fn runs_along(track: [Sample], shape: Shape, reach: F64) -> Bool {
  landmarks = model_landmarks(shape)
  var passed = 0
  for sample in track {
    step = Line { from: sample.from, to: sample.tool }
    while step.distance_to(landmarks[passed]) <= reach {
      passed += 1
      if passed == landmarks.size { return true }
    }

    if shape.distance_to(sample.tool) > reach { passed = 0 }
  }

  false
}

// Returns the least reach that's enough, rounded to a whole number of 0.0001 mm.
fn least_error(is_enough: fn(F64) -> Bool) -> Int {
  var low = 0, high = 1_000_000
  while low < high {
    middle = (low + high) / 2
    if is_enough((F64(middle) + 0.5) / 10_000.0) { high = middle } else { low = middle + 1 }
  }

  low
}
