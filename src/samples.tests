// Machines and paths that several modules' tests share.
import ./servo { Axis }

// This has a fast velocity loop and no friction or slack, so textbook formulas apply to it.
pub const ideal_axis = Axis {
  mass: 10.0,
  position_gain: 50.0,
  velocity_gain: 20_000.0,
  integral_gain: 0.0,
  feedforward: 0.0,
  friction: 0.0,
  viscous_friction: 0.0,
  backlash: 0.0,
  feedback: :motor,
}
