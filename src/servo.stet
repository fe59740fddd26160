// One servo axis: a P position loop around a PI velocity loop, which pushes a mass against
// friction. The motor drags the tool behind it through the drive's slack.
//
// Positions are in millimeters and forces in millinewtons, so the SI gains need no conversion.

pub const cycle_seconds = 0.000_25

// What the position loop reads: the motor's encoder, or a linear scale at the tool.
pub type Feedback = motor | scale

pub data Axis {
  mass: F64,              // kg
  position_gain: F64,     // 1/s
  velocity_gain: F64,     // N per m/s
  integral_gain: F64,     // N per m
  feedforward: F64,       // the share of the commanded speed that's fed to the velocity loop
  friction: F64,          // N, whatever the speed
  viscous_friction: F64,  // N per m/s
  backlash: F64,          // mm, from one flank to the other
  feedback: Feedback,
}

// Whether a disturbance dies away. This is the Routh-Hurwitz test on the sampled loop of
// `Servo.follow`, after a bilinear transform, so the two have to change together.
pub fn Axis.is_stable(self) -> Bool {
  half_cycle = cycle_seconds / 2.0
  proportional = @velocity_gain + @integral_gain * half_cycle
  damping = proportional + @viscous_friction
  stiffness = proportional * @position_gain + @integral_gain

  constant = @integral_gain * @position_gain
  linear = stiffness - half_cycle * constant
  square = damping - half_cycle * stiffness
  cubic = @mass - half_cycle * damping
  cubic > 0.0 and square > 0.0 and square * linear > cubic * constant
}

// Roughly how long the axis takes to answer a command: the two loops' time constants together.
pub fn Axis.response_seconds(self) -> F64 { 1.0 / @position_gain + @mass / @velocity_gain }

pub type Servo {
  axis: Axis,
  command: F64,
  motor: F64,
  pub readonly tool: F64,
  speed: F64 = 0.0,
  integral_force: F64 = 0.0,
}

// The axis starts at rest, in the middle of its slack.
pub fn Servo.new(axis: Axis, position: F64) -> Servo {
  Servo { axis, command: position, motor: position, tool: position }
}

// Runs one cycle, at the end of which the axis should be at `next_command`.
pub fn Servo.follow(edit self, next_command: F64) {
  measured = match @axis.feedback {
    :motor => @motor
    :scale => @tool
  }

  wanted_speed = @axis.position_gain * (@command - measured)
    + @axis.feedforward * (next_command - @command) / cycle_seconds
  speed_error = wanted_speed - @speed
  @integral_force += @axis.integral_gain * speed_error * cycle_seconds
  @push(@axis.velocity_gain * speed_error + @integral_force - @axis.viscous_friction * @speed)

  half_slack = @axis.backlash / 2.0
  @tool = @tool.clamp(@motor - half_slack, @motor + half_slack)
  @command = next_command
}

// Moves the mass for one cycle, under a steady force and dry friction. Friction changes sides at
// the instant that the mass stops, and holds it there unless the force is stronger.
fn Servo.push(edit self, force: F64) {
  friction = @axis.friction * 1000.0
  var seconds_left = cycle_seconds
  if @speed != 0.0 {
    acceleration = (force - friction.copysign(@speed)) / @axis.mass
    if (@speed + acceleration * cycle_seconds) * @speed.sign() > 0.0 {
      @accelerate(acceleration, cycle_seconds)
      return
    }

    seconds_to_stop = -@speed / acceleration
    @accelerate(acceleration, seconds_to_stop)
    @speed = 0.0
    seconds_left -= seconds_to_stop
  }

  if force.abs() > friction {
    @accelerate((force - friction.copysign(force)) / @axis.mass, seconds_left)
  }
}

fn Servo.accelerate(edit self, acceleration: F64, seconds: F64) {
  @motor += (@speed + acceleration * seconds / 2.0) * seconds
  @speed += acceleration * seconds
}
