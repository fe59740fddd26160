// Cuts a path once: plans it, runs both axes along the plan, and measures the tool's track.
import vectors { vec2 }
import ./gauge { Gauge }
import ./job { Machine, Millimeters, Segment }
import ./motion
import ./servo { Servo, cycle_seconds }

// These are in multiples of the slower axis's response time. After the first, under 1% of a lag is
// left. The second is how long the tool gets to reach the end of the path.
const watch_margin = 5.0
const settling_time = 20.0

// There's an error for each segment. `seconds` is the planned cycle time.
pub data Outcome { errors: List<Millimeters>, seconds: F64 }

fn response_seconds(machine: Machine) -> F64 {
  max(machine.x.response_seconds(), machine.y.response_seconds())
}

// How long the tool goes on showing what it was last told to do.
pub fn lag_seconds(machine: Machine) -> F64 { watch_margin * response_seconds(machine) }

pub fn cut(machine: Machine, path: [Segment]) -> Outcome {
  claim result.errors.size == path.size
  claim if motion.plan(machine, path).last() is some(move) {
    identical(result.seconds, move.ends_at)
  }

  moves = motion.plan(machine, path)
  seconds = moves.last()?.ends_at else return Outcome { errors: [], seconds: 0.0 }
  response = response_seconds(machine)
  start = path[0].shape.point_at(0.0)
  var x = Servo(machine.x, start.x), y = Servo(machine.y, start.y)
  var track = Gauge(moves, lag_seconds(machine), start)

  var current = 0, cycles = 0, time = 0.0
  while time < seconds + settling_time * response {
    cycles += 1
    time = F64(cycles) * cycle_seconds
    while current + 1 < moves.size and moves[current].ends_at < time { current += 1 }
    command = moves[current].position_at(time)
    x.follow(command.x)
    y.follow(command.y)
    track.record(time, vec2(x.tool, y.tool))
  }

  errors = track.errors().map(error => {
    Millimeters.from_float(error, :half_up) else panic("stable axes stay near the table")
  })

  Outcome { errors, seconds }
}
