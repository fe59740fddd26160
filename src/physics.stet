// What the machine allows, for the planner's claims. This shares no code with the planner on
// purpose, so that a slip there can't change what it's judged by.
//
// Squared speeds are in (mm/min)², which is 3,600 times as much as in (mm/s)².
import ./geometry { Shape }
import ./job { Machine }

// On an arc, turning and changing speed each get 1/√2 of the acceleration.
const arc_share = 0.707_106_781

// At a joint, the velocity changes by the speed times the distance between the two directions.
pub spec fn can_take_corner(machine: Machine, before: Shape, after: Shape, squared: Int) -> Bool {
  turn = (after.direction_at(0.0) - before.direction_at(1.0)).length()
  if is_in_range(machine.corner_jump) and is_in_range(turn) and turn > 0.001 {
    speed = machine.corner_jump / turn
    is_within(squared, speed * speed)
  }
}

// Going around an arc takes an acceleration of speed² / radius.
pub spec fn can_follow(machine: Machine, shape: Shape, squared: Int) -> Bool {
  if shape is :arc(curve) and is_in_range(machine.acceleration) and is_in_range(curve.radius) {
    is_within(squared, 3600.0 * arc_share * machine.acceleration * curve.radius)
  }
}

// The squared speed changes by at most 2 × acceleration × length, counting both up and down.
pub spec fn can_change_speed(machine: Machine, shape: Shape, squared_change: Int) -> Bool {
  share = if shape is :arc(_) { arc_share } else { 1.0 }
  if is_in_range(machine.acceleration) and is_in_range(shape.length()) {
    is_within(squared_change, 3600.0 * 2.0 * share * machine.acceleration * shape.length())
  }
}

// A proof about floats needs ranges. This one is far wider than a job file's.
spec fn is_in_range(number: F64) -> Bool { 0.0 <= number <= 1e15 }

// This leaves a part in a million for rounding.
spec fn is_within(squared: Int, limit: F64) -> Bool { F64(squared) <= limit * 1.000_001 + 1e-6 }
