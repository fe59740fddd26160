// The expected errors come from control theory, and not from running the program.
import ./samples { ideal_axis, ideal_machine, path_of }
import ./servo { Axis }

fn errors_with(x: Axis, y: Axis, lines: [Str]) -> List<F64> {
  outcome = cut(Machine { ..ideal_machine, x, y }, path_of(lines))
  outcome.errors.map(error => F64(error.units) / 10_000.0)
}

test "matched axes cut a diagonal exactly, and mismatched gains cut beside it" {
  diagonal: [Str] = ["line x=100 y=100 feed=6000"]
  expect errors_with(ideal_axis, ideal_axis, diagonal) == [0.0]

  // This is speed × sin(2 × 45°) / 2 × (1/40 - 1/50).
  expect errors_with(ideal_axis, Axis { ..ideal_axis, position_gain: 40.0 }, diagonal) == [0.25]
}

test "a circle shrinks by the loop's gain at its frequency" {
  feed = each(1500, 3000, 6000)
  feedforward = each(0.0, 0.5)
  axis = Axis { ..ideal_axis, feedforward }
  half = "arc center_x=20 center_y=0 degrees=180 feed={feed}"
  error = errors_with(axis, axis, [half, half, half])[1]

  // The closed loop is (50 + feedforward × s) / (0.0005 s² + s + 50). Sampling adds up to 2%.
  frequency = F64(feed) / 60.0 / 20.0
  gain =
    F64(50.0).hypot(feedforward * frequency) / (50.0 - 0.0005 * frequency.powi(2)).hypot(frequency)
  expect (error / (20.0 * (1.0 - gain))).is_near(1.0, 0.02)
}

test "backlash leaves the tool half the slack short, whatever the feed" {
  feed = each(60, 3000)
  errors =
    errors_with(Axis { ..ideal_axis, backlash: 0.2 }, ideal_axis, ["line x=10 y=0 feed={feed}"])
  expect errors == [0.1]
}

test "friction leaves a bump on just the arc where an axis reverses" {
  smooth = Axis { ..ideal_axis, feedforward: 1.0, integral_gain: 1e6 }
  quarter = "arc center_x=-20 center_y=-20 degrees=90 feed=3000"
  errors =
    errors_with(Axis { ..smooth, friction: 100.0 }, smooth, [quarter, quarter, quarter, quarter])

  // X reverses in the second quarter. The force there swings by 200 N, against 1,000 N/mm.
  expect 0.02 < errors[1] < 0.2
  expect errors[2] < 0.001
}

test "a corner is rounded off less at a lower feed" {
  errors = [6000, 600, 60].map(feed => {
    errors_with(ideal_axis, ideal_axis, [
      "line x=20 y=0 feed={feed}",
      "line x=20 y=20 feed={feed}",
    ])[0]
  })

  expect errors[0] > errors[1] > errors[2]

  // Integrating the continuous loop through this corner misses the tip by 0.00959 mm.
  expect errors[2] == 0.0096
}
