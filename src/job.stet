// What the engineer enters: a machine, a path and what counts as good enough.
import ./geometry { Shape }
import ./servo { Axis }

// In mm/min. The top of the range is far beyond any table, and keeps squared speeds exact.
pub const max_feed = 1_000_000
pub type Feed = Int where 1 <= it <= max_feed

// Errors are rounded to this before they're judged, so a verdict agrees with the printed numbers.
pub type Millimeters = Decimal(4)

// No segment is shorter than this, in mm, so each has a direction.
pub const min_length = 0.001

pub data Segment { line_number: Int, shape: Shape, feed: Feed }

pub data Machine {
  x: Axis,
  y: Axis,
  acceleration: F64,  // the most that the planner may ask for, in mm/s²
  corner_jump: F64,   // the largest sudden change of velocity at a corner, in mm/min
}

pub data Job {
  machine: Machine,
  tolerance: Millimeters,
  min_feed: Feed,
  zone: F64? = none,  // the shortest part of a segment that may get a feed of its own, in mm
  path: List<Segment>,
}
