import ./samples { ideal_axis }

// Commands a steady speed in mm/s for two seconds, and returns how far the tool then lags.
fn Servo.cruise(edit self, speed: F64) -> F64 {
  for _ in 0..8000 { @follow(@command + speed * cycle_seconds) }
  @command - @tool
}

fn lag_at_100(axis: Axis) -> F64 {
  var servo = Servo(axis, 0.0)
  servo.cruise(100.0)
}

test "the lag is the speed over the position gain, less the share that's fed forward" {
  expect lag_at_100(ideal_axis).is_near(2.0, 1e-6)
  expect lag_at_100(Axis { ..ideal_axis, feedforward: 0.75 }).is_near(0.5, 1e-6)
  expect lag_at_100(Axis { ..ideal_axis, feedforward: 1.0 }).abs() < 1e-6
}

test "friction adds its force over the loop's stiffness, until an integrator takes it up" {
  // The stiffness is 1,000 N/mm, and the two frictions are 50 N and 20 N.
  rough = Axis { ..ideal_axis, friction: 50.0, viscous_friction: 200.0 }
  expect lag_at_100(rough).is_near(2.07, 1e-6)
  expect lag_at_100(Axis { ..rough, integral_gain: 1e6 }).is_near(2.0, 1e-6)
}

test "accelerating a mass adds its force over the loop's stiffness" {
  // 100 kg at 1 m/s² takes 100 N. The feedforward is half a cycle early, which saves 0.0025 mm.
  var servo = Servo(Axis { ..ideal_axis, mass: 100.0, feedforward: 1.0 }, 0.0)
  for cycle in 1..=4000 { servo.follow(500.0 * (F64(cycle) * cycle_seconds).powi(2)) }
  expect (servo.command - servo.tool).is_near(0.0975, 1e-6)
}

test "friction holds the axis until the force is stronger" {
  var servo = Servo(Axis { ..ideal_axis, friction: 50.0 }, 0.0)
  for _ in 0..100 { servo.follow(0.049) }
  expect servo.tool == 0.0
  for _ in 0..100 { servo.follow(0.051) }
  expect servo.tool > 0.0
}

test "a cycle's push moves the mass as many tiny steps would, through a stop or a reversal" {
  // Friction is 50 N, which alone would take 1.25 mm/s off the speed in one cycle.
  start_speed = each(-3.0, -0.5, 0.0, 0.5, 1.5, 3.0)
  force = each(-200_000.0, -40_000.0, 0.0, 40_000.0, 200_000.0)
  var servo = Servo(Axis { ..ideal_axis, friction: 50.0 }, 0.0)
  servo.speed = start_speed
  servo.push(force)

  var position = 0.0, speed = start_speed
  tiny = cycle_seconds / 10_000.0
  for _ in 0..10_000 {
    speed += force / 10.0 * tiny
    speed -= speed.clamp(-5000.0 * tiny, 5000.0 * tiny)
    position += speed * tiny
  }

  expect servo.speed.is_near(speed, 1e-3) and servo.motor.is_near(position, 1e-6)
}

test "an axis that's told to stay where it is doesn't move" {
  var servo = Servo(Axis { ..ideal_axis, integral_gain: 1e6, feedforward: 1.0 }, 7.0)
  for _ in 0..100 {
    servo.follow(7.0)
    expect servo.tool == 7.0
  }
}

test "after a reversal the tool stands still until the motor has crossed the slack" {
  var servo = Servo(Axis { ..ideal_axis, backlash: 0.1 }, 0.0)
  _ = servo.cruise(10.0)
  expect servo.cruise(0.0).is_near(0.05, 1e-6)
  turned_at = servo.tool
  _ = servo.cruise(-0.045)
  expect servo.tool == turned_at
  _ = servo.cruise(-0.01)
  expect servo.cruise(0.0).is_near(-0.05, 1e-6)
}

test "a scale at the tool takes up the slack" {
  loose = Axis { ..ideal_axis, backlash: 0.1 }
  expect lag_at_100(loose).is_near(2.05, 1e-6)
  expect lag_at_100(Axis { ..loose, feedback: :scale }).is_near(2.0, 1e-6)
}

test "an axis is called stable exactly when a step dies away" {
  axis = Axis {
    ..ideal_axis,
    position_gain: each(20.0, 400.0, 9000.0),
    velocity_gain: each(300.0, 20_000.0, 78_000.0, 82_000.0),
    integral_gain: each(0.0, 1e5, 5e7),
    viscous_friction: each(0.0, 3000.0),
  }

  var servo = Servo(axis, 0.0)
  for _ in 0..100_000 {
    servo.follow(1.0)
    if servo.tool.abs() > 1e6 { break }
  }

  expect axis.is_stable() == servo.tool.is_near(1.0, 0.01)
}
