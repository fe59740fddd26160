// Chooses the speed at every joint of the path, looking ahead all the way to its end.
//
// It works on squared speeds, in (mm/min)², because steady braking lowers the square in proportion
// to the distance. They're whole numbers, so no rounding can eat into the room to brake.

pub type SquaredSpeed = Int where 0 <= it

// What one segment allows.
pub data Stretch {
  max_entry: SquaredSpeed,  // at the corner where it begins
  max_cruise: SquaredSpeed,
  max_change: SquaredSpeed,  // over its whole length: 2 × acceleration × length
}

// The speed climbs from `entry` to `peak`, may stay there a while, and falls to `exit`.
pub data Ramp { entry: SquaredSpeed, peak: SquaredSpeed, exit: SquaredSpeed }

pub spec fn is_drivable(ramp: Ramp, stretch: Stretch) -> Bool {
  ramp.entry <= stretch.max_entry
    and ramp.entry <= ramp.peak
    and ramp.exit <= ramp.peak
    and ramp.peak <= stretch.max_cruise
    and (ramp.peak - ramp.entry) + (ramp.peak - ramp.exit) <= stretch.max_change
}

pub fn ramps(stretches: [Stretch]) -> List<Ramp> {
  claim result.size == stretches.size
  claim every i in 0..result.size { is_drivable(result[i], stretches[i]) }

  // The tool starts and ends at rest, and its speed never jumps on the way.
  claim if result.size > 0 { result[0].entry == 0 and result[result.size - 1].exit == 0 }
  claim every i in 1..result.size { result[i].entry == result[i - 1].exit }

  joints = joint_speeds(stretches)
  List.filled_by(stretches.size, i => {
    entry = joints[i]
    exit = joints[i + 1]
    peak = min(stretches[i].max_cruise, (entry + exit + stretches[i].max_change) / 2)
    Ramp { entry, peak, exit }
  })
}

// Whether a stretch may be entered and left at these speeds, if there's time to pick up speed.
spec fn can_brake(stretch: Stretch, entry: Int, exit: Int) -> Bool {
  entry <= stretch.max_entry
    and max(entry, exit) <= stretch.max_cruise
    and entry - exit <= stretch.max_change
}

// Returns the speed at the start of each stretch, and then the speed at the end of the last.
fn joint_speeds(stretches: [Stretch]) -> List<SquaredSpeed> {
  claim result.size == stretches.size + 1, result[0] == 0, result[stretches.size] == 0
  claim every i in 0..stretches.size {
    can_brake(stretches[i], result[i], result[i + 1])
      and result[i + 1] - result[i] <= stretches[i].max_change
  }

  limits = braking_limits(stretches)
  var speeds: List<SquaredSpeed> = [0]
  for i, stretch in stretches {
    speeds.push(min(limits[i + 1], speeds[i] + stretch.max_change))
  }

  speeds
}

// Returns, for each joint, the highest speed from which the tool can brake for all that follows.
fn braking_limits(stretches: [Stretch]) -> List<SquaredSpeed> {
  claim result.size == stretches.size + 1, result[stretches.size] == 0
  claim every i in 0..stretches.size { can_brake(stretches[i], result[i], result[i + 1]) }

  var limits: List<SquaredSpeed> = List.filled(stretches.size + 1, 0)
  for i, stretch in reverse stretches {
    limits[i + 1] = min(limits[i + 1], stretch.max_cruise)
    limits[i] = min(min(stretch.max_entry, stretch.max_cruise), limits[i + 1] + stretch.max_change)
  }

  limits
}

// The harm that look-ahead is there to prevent: the tool is never so fast that braking flat out
// from there would still overrun a later corner or slow segment, however far off that is.
pub proof fn never_too_late_to_brake(stretches: [Stretch], here: Int, later: Int) {
  require 0 <= here <= later < stretches.size
  claim ramps(stretches)[here].entry - stretches[here..later].sum(stretch => stretch.max_change)
    <= min(stretches[later].max_entry, stretches[later].max_cruise)

  braking_adds_up(ramps(stretches), stretches, here, later)
}

proof fn braking_adds_up(planned: [Ramp], stretches: [Stretch], here: Int, later: Int) {
  require 0 <= here <= later < stretches.size, planned.size == stretches.size
  require every i in 0..planned.size { is_drivable(planned[i], stretches[i]) }
  require every i in 1..planned.size { planned[i].entry == planned[i - 1].exit }
  claim planned[here].entry - stretches[here..later].sum(stretch => stretch.max_change)
    <= planned[later].entry

  if here < later { braking_adds_up(planned, stretches, here, later - 1) }
}
