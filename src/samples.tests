// Machines and paths that several modules' tests share.
import ./servo { Axis }

// This has a fast velocity loop and no friction or slack, so textbook formulas apply to it.
pub const ideal_axis = Axis {
  mass: 10.0,
  position_gain: 50.0,
  velocity_gain: 20_000.0,
  integral_gain: 0.0,
  feedforward: 0.0,
  friction: 0.0,
  viscous_friction: 0.0,
  backlash: 0.0,
  feedback: :motor,
}

// The first five lines of a job file, which use every field.
pub const job_head = """
  goal tolerance=0.05 min_feed=300
  planner acceleration=1000 corner_jump=600
  x_axis mass=60 position_gain=50 velocity_gain=18000 integral_gain=9e5 feedforward=0.5 friction=40 viscous_friction=80 backlash=0.02 feedback=scale
  y_axis mass=20 position_gain=50 velocity_gain=9000 feedforward=0.5 friction=5 backlash=0.01
  start x=0 y=0

  """
