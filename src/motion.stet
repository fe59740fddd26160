// Turns a path and its feeds into where the tool should be at each instant.
import ./geometry { Point, Shape }
import ./job { Machine, Segment, max_feed }
import ./lookahead { Ramp, SquaredSpeed, Stretch, is_drivable }
import ./physics { can_change_speed, can_follow, can_take_corner }

// One segment's part of the plan. Times are in seconds, and speeds in mm/s.
pub type Move {
  pub readonly shape: Shape,
  pub readonly starts_at: F64,
  pub readonly ends_at: F64,
  ramp: Ramp,
  acceleration: F64,
  peak_speed: F64,
  climb_seconds: F64,
  brake_seconds: F64,
}

pub fn plan(machine: Machine, path: [Segment]) -> List<Move> {
  claim result.size == path.size
  claim every i, move in result { identical(move.shape, path[i].shape) }
  claim every i, move in result { move.ramp.peak <= path[i].feed * path[i].feed }
  claim every i, move in result { is_drivable(move.ramp, stretch_at(machine, path, i)) }
  claim every i in 1..result.size { result[i].ramp.entry == result[i - 1].ramp.exit }
  claim if result.size > 0 {
    result[0].ramp.entry == 0 and result[result.size - 1].ramp.exit == 0
  }

  // No corner or arc is taken too fast, and each move is long enough to climb and then to brake.
  claim every i in 1..result.size {
    can_take_corner(machine, path[i - 1].shape, path[i].shape, result[i].ramp.entry)
  }

  claim every move in result { can_follow(machine, move.shape, move.ramp.peak) }
  claim every move in result {
    Ramp { entry, peak, exit } = move.ramp
    can_change_speed(machine, move.shape, (peak - entry) + (peak - exit))
  }

  ramps = lookahead.ramps(List.filled_by(path.size, i => stretch_at(machine, path, i)))
  var moves = List<Move>()
  for i, segment in path {
    invariant moves.size == i
    invariant every done, move in moves {
      move.ramp == ramps[done] and identical(move.shape, path[done].shape)
    }

    starts_at = moves.last()?.ends_at else 0.0
    moves.push(Move(segment.shape, ramps[i], acceleration_on(machine, segment.shape), starts_at))
  }

  moves
}

fn stretch_at(machine: Machine, path: [Segment], index: Int) -> Stretch {
  require 0 <= index < path.size
  claim result.max_cruise <= path[index].feed * path[index].feed
  claim can_follow(machine, path[index].shape, result.max_cruise)
  claim can_change_speed(machine, path[index].shape, result.max_change)
  claim if index > 0 {
    can_take_corner(machine, path[index - 1].shape, path[index].shape, result.max_entry)
  }

  Segment { shape, feed, .. } = path[index]
  acceleration = acceleration_on(machine, shape)
  Stretch {
    max_entry: if index == 0 { 0 } else { corner_limit(machine, path[index - 1].shape, shape) },
    max_cruise: match shape {
      :line(_) => feed * feed
      :arc(curve) => min(feed * feed, squared_speed(acceleration * curve.radius))
    },
    max_change: squared_speed(2.0 * acceleration * shape.length()),
  }
}

// An arc gets this much for turning and as much again for changing speed. The two are at right
// angles, so together they stay within the machine's limit.
fn acceleration_on(machine: Machine, shape: Shape) -> F64 {
  match shape {
    :line(_) => machine.acceleration
    :arc(_) => machine.acceleration * F64(0.5).sqrt()
  }
}

fn corner_limit(machine: Machine, before: Shape, after: Shape) -> SquaredSpeed {
  claim can_take_corner(machine, before, after, result)

  // A drawing's rounded coordinates leave kinks of up to about this, in radians, at a smooth joint.
  smooth = 0.001
  turn = (after.direction_at(0.0) - before.direction_at(1.0)).length()
  if turn <= smooth { return max_feed * max_feed }
  speed = machine.corner_jump / 60.0 / turn
  squared_speed(speed * speed)
}

// Converts a limit from (mm/s)², rounding down. One that allows a climb to the highest feed and a
// stop from it holds nothing back, so it needn't be any larger.
fn squared_speed(limit: F64) -> SquaredSpeed {
  claim result <= 2 * max_feed * max_feed
  claim if 0.0 <= limit <= 1e40 { F64(result) <= limit * 3600.0 }

  (limit * 3600.0).floor().to_int_clamped(0, 2 * max_feed * max_feed)
}

fn speed_of(squared: SquaredSpeed) -> F64 { F64(squared).sqrt() / 60.0 }

fn Move.new(shape: Shape, ramp: Ramp, acceleration: F64, starts_at: F64) -> Move {
  peak_speed = speed_of(ramp.peak)
  climb_seconds = (peak_speed - speed_of(ramp.entry)) / acceleration
  brake_seconds = (peak_speed - speed_of(ramp.exit)) / acceleration

  // This is how far the move falls behind one that's at its peak speed throughout.
  lost = acceleration * (climb_seconds.powi(2) + brake_seconds.powi(2)) / 2.0
  ends_at = starts_at + (shape.length() + lost) / peak_speed
  Move { shape, starts_at, ends_at, ramp, acceleration, peak_speed, climb_seconds, brake_seconds }
}

// Once the move is over, the position stays at its end.
pub fn Move.position_at(self, time: F64) -> Point { @shape.point_at(@fraction_at(time)) }

pub fn Move.fraction_at(self, time: F64) -> F64 {
  if time >= @ends_at { return 1.0 }
  elapsed = time - @starts_at
  climb_left = max(@climb_seconds - elapsed, 0.0)
  braked = max(@brake_seconds - (@ends_at - time), 0.0)
  lost = @acceleration * (@climb_seconds.powi(2) - climb_left.powi(2) + braked.powi(2)) / 2.0
  (@peak_speed * elapsed - lost) / @shape.length()
}
