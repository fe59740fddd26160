// Cuts a path once: plans it, runs both axes along the plan, and measures the tool's track.
import vectors { vec2 }
import ./gauge { Gauge }
import ./job { Machine, Millimeters, Segment }
import ./motion { Move }
import ./servo { Servo, cycle_seconds }

// These are in multiples of the slower axis's response time. After the first, under 1% of a lag is
// left. The second is how long the tool gets to reach the end of the path.
const watch_margin = 5.0
const settling_time = 20.0

// A stray takes about this many response times to build up from its cause.
const calm_margin = 2.0

// There's an error for each segment. `seconds` is the planned cycle time, and `effort` is about how
// long this took to simulate, in seconds of cutting one straight line.
pub data Outcome { errors: List<Millimeters>, seconds: F64, effort: F64 = 0.0 }

fn response_seconds(machine: Machine) -> F64 {
  max(machine.x.response_seconds(), machine.y.response_seconds())
}

// How long the tool goes on showing what it was last told to do.
pub fn lag_seconds(machine: Machine) -> F64 { watch_margin * response_seconds(machine) }

pub fn cut(machine: Machine, path: [Segment]) -> Outcome {
  claim result.errors.size == path.size
  claim if motion.plan(machine, path).last() is some(move) {
    identical(result.seconds, move.ends_at)
  }

  moves = motion.plan(machine, path)
  seconds = moves.last()?.ends_at else return Outcome { errors: [], seconds: 0.0 }
  errors = run(machine, moves, (_, _) => {}).map(error => {
    Millimeters.from_float(error, :half_up) else panic("stable axes stay near the table")
  })

  Outcome { errors, seconds, effort: effort_of(machine, moves, seconds) }
}

// The weights are measured. A clock would be simpler, but then the same job could get other feeds.
fn effort_of(machine: Machine, moves: [Move], seconds: F64) -> F64 {
  simulated = seconds + settling_time * response_seconds(machine)
  var effort = 0.8 * simulated
  for move in moves {
    watched = min(move.ends_at - move.starts_at + 2.0 * lag_seconds(machine), simulated)
    effort += watched * (if move.shape is :arc(_) { 1.2 } else { 0.2 })
  }

  effort
}

// A part of a segment, as fractions of its length.
pub data Span { from: F64, until: F64 }

// Returns, for each segment, the parts that are well clear of any stray beyond the tolerance.
pub fn calm_spans(machine: Machine, path: [Segment], tolerance: Millimeters) -> List<List<Span>> {
  moves = motion.plan(machine, path)
  limit = least_stray_beyond(tolerance)
  margin = calm_margin * response_seconds(machine)
  var spans = moves.map(_ => List<Span>()), current = 0, calm_from = 0.0
  _ = run(machine, moves, (time, stray) => {
    while moves.get(current) is some(move) and (stray >= limit or move.ends_at < time) {
      from = max(calm_from, move.starts_at)
      until = if stray >= limit { min(time - margin, move.ends_at) } else { move.ends_at }
      if from < until {
        spans[current].push(Span { from: move.fraction_at(from), until: move.fraction_at(until) })
      }

      if time <= move.ends_at { break }
      current += 1
    }

    if stray >= limit { calm_from = time + margin }
  })

  spans
}

// `cut` rounds an error half up to units of 0.0001 mm before it's judged. So a stray, in mm, is
// only out of tolerance once it's half a unit over.
fn least_stray_beyond(tolerance: Millimeters) -> F64 { (F64(tolerance.units) + 0.5) / 10_000.0 }

// Returns each move's error. After every cycle, `watch` gets the time and how far off the tool is.
fn run(machine: Machine, moves: [Move], watch: fn(F64, F64)) -> List<F64> {
  claim result.size == moves.size

  seconds = moves.last()?.ends_at else return []
  start = moves[0].shape.point_at(0.0)
  var x = Servo(machine.x, start.x), y = Servo(machine.y, start.y)
  var track = Gauge(moves, lag_seconds(machine), start)

  until = seconds + settling_time * response_seconds(machine)
  var current = 0, cycles = 0, time = 0.0
  while time < until {
    cycles += 1
    time = F64(cycles) * cycle_seconds
    while current + 1 < moves.size and moves[current].ends_at < time { current += 1 }
    command = moves[current].position_at(time)
    x.follow(command.x)
    y.follow(command.y)
    track.record(time, vec2(x.tool, y.tool))
    watch(time, track.stray)
  }

  track.errors()
}
