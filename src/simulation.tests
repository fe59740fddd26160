// The expected errors come from control theory or a plain model, and not from running the program.
import ./geometry { Shape }
import ./measurement_model {
  model_errors, model_landmarks, model_response, model_track, passes_in_order,
}
import ./samples { Stroke, Strokes, drawn_path, ideal_axis, ideal_machine, path_of }
import ./servo { Axis }

fn errors_with(x: Axis, y: Axis, lines: [Str]) -> List<F64> {
  outcome = cut(Machine { ..ideal_machine, x, y }, path_of(lines))
  outcome.errors.map(error => F64(error.units) / 10_000.0)
}

test "matched axes cut a diagonal exactly, and mismatched gains cut beside it" {
  diagonal: [Str] = ["line x=100 y=100 feed=6000"]
  expect errors_with(ideal_axis, ideal_axis, diagonal) == [0.0]

  // This is speed × sin(2 × 45°) / 2 × (1/40 - 1/50).
  expect errors_with(ideal_axis, Axis { ..ideal_axis, position_gain: 40.0 }, diagonal) == [0.25]
}

test "a slow axis gets time to reach the end, however fast the other is" {
  slow = Axis { ..ideal_axis, position_gain: 2.0 }
  expect errors_with(slow, ideal_axis, ["line x=10 y=0 feed=6000"]) == [0.0]
  expect errors_with(ideal_axis, slow, ["line x=0 y=10 feed=6000"]) == [0.0]
}

test "a circle shrinks by the loop's gain at its frequency" {
  feed = each(1500, 3000, 6000)
  feedforward = each(0.0, 0.5)
  axis = Axis { ..ideal_axis, feedforward }
  half = "arc center_x=20 center_y=0 degrees=180 feed={feed}"
  error = errors_with(axis, axis, [half, half, half])[1]

  // The closed loop is (50 + feedforward × s) / (0.0005 s² + s + 50). Sampling adds up to 2%.
  frequency = F64(feed) / 60.0 / 20.0
  gain =
    F64(50.0).hypot(feedforward * frequency) / (50.0 - 0.0005 * frequency.powi(2)).hypot(frequency)
  expect (error / (20.0 * (1.0 - gain))).is_near(1.0, 0.02)
}

test "backlash leaves the tool half the slack short, whatever the feed" {
  feed = each(60, 3000)
  errors =
    errors_with(Axis { ..ideal_axis, backlash: 0.2 }, ideal_axis, ["line x=10 y=0 feed={feed}"])
  expect errors == [0.1]
}

test "friction leaves a bump on just the arc where an axis reverses" {
  smooth = Axis { ..ideal_axis, feedforward: 1.0, integral_gain: 1e6 }
  quarter = "arc center_x=-20 center_y=-20 degrees=90 feed=3000"
  errors =
    errors_with(Axis { ..smooth, friction: 100.0 }, smooth, [quarter, quarter, quarter, quarter])

  // X reverses in the second quarter. The force there swings by 200 N, against 1,000 N/mm.
  expect 0.02 < errors[1] < 0.2
  expect errors[2] < 0.001
}

test "a corner is rounded off less at a lower feed" {
  errors = [6000, 600, 60].map(feed => {
    errors_with(ideal_axis, ideal_axis, [
      "line x=20 y=0 feed={feed}",
      "line x=20 y=20 feed={feed}",
    ])[0]
  })

  expect errors[0] > errors[1] > errors[2]

  // Integrating the continuous loop through this corner misses the tip by 0.00959 mm.
  expect errors[2] == 0.0096
}

test "an arc is calm except where an axis reverses" {
  smooth = Axis { ..ideal_axis, feedforward: 1.0, integral_gain: 1e6 }
  machine = Machine { ..ideal_machine, x: Axis { ..smooth, friction: 100.0 }, y: smooth }
  path = path_of(["line x=10 y=0 feed=3000", "arc center_x=10 center_y=40 degrees=180 feed=3000"])
  [[_], [rising, falling]] = calm_spans(machine, path, 0.02) else panic("X reverses once")
  expect rising.from == 0.0 and 0.45 < rising.until < 0.5
  expect 0.5 < falling.from < 0.6 and falling.until == 1.0
  expect calm_spans(machine, path, 1.0).map(spans => spans.size) == [1, 1]
}

table Drive | axis: Axis {
  ideal     | ideal_axis
  sluggish  | Axis { ..ideal_axis, position_gain: 8.0 }
  ringing   | Axis { ..ideal_axis, mass: 200.0, velocity_gain: 5000.0, feedforward: 1.0 }
  sticky    | Axis { ..ideal_axis, velocity_gain: 2000.0, friction: 150.0 }
  dragging  | Axis { ..ideal_axis, viscous_friction: 200_000.0, mass: 100.0 }
  loose     | Axis { ..ideal_axis, backlash: 0.3, feedback: :scale }
}

test "the errors are those of a plain model" (strokes: Strokes, x: Drive, y: Drive, stops: Bool) {
  set_time_limit(120s)
  corner_jump = if stops { 0.0 } else { 600.0 }
  machine = Machine { ..ideal_machine, x: x.axis, y: y.axis, corner_jump }
  path = drawn_path(strokes)
  moves = motion.plan(machine, path)
  expected = model_errors(moves, model_track(machine, moves), 5.0 * model_response(machine))
  expect cut(machine, path).errors.map(error => error.units) == expected
}

// This is the harm, whichever segments the tool is compared with and whichever gets the blame.
fn expect_no_hidden_error(path: [Segment], x: Drive, y: Drive) {
  machine = Machine { ..ideal_machine, x: x.axis, y: y.axis }
  track = model_track(machine, motion.plan(machine, path))
  allowed = cut(machine, path).errors.map(error => (F64(error.units) + 0.501) / 10_000.0)
  for sample in track {
    var is_covered = false
    for i, segment in path {
      if segment.shape.distance_to(sample.tool) <= allowed[i] { is_covered = true }
    }

    expect is_covered
  }

  for i, segment in path {
    expect passes_in_order(track, model_landmarks(segment.shape), allowed[i])
    all_along = List.filled_by(101, percent => segment.shape.point_at(F64(percent) / 100.0))
    expect passes_in_order(track, all_along, reach_between_landmarks(segment.shape, allowed[i]))
  }
}

// An arc may bulge out by a factor of 1 / cos 22.5°. A tool that passes behind the center may miss
// a point by up to the chord of 22.5° more. That takes an error as large as the radius, or most of
// it on more than half a circle, whose ends lie behind the center too.
fn reach_between_landmarks(shape: Shape, error: F64) -> F64 {
  :arc(curve) = shape else return error
  is_over_half = curve.sweep.abs().to_degrees() > 180.0
  can_pass_behind = error >= curve.radius or (is_over_half and error > curve.radius / 2.0)
  if can_pass_behind { error + 0.391 * curve.radius } else { 1.083 * error }
}

// In each of these the tool passes behind the center of the arc at `index`.
test "an arc that's cut on the wrong side of its center is off by most of its radius" {
  line = Stroke { heading: 0, reach: :short, bend: none, pace: :steady }
  circle = Stroke { ..line, bend: some(:circle) }
  hook = Stroke { ..line, bend: some(:right), pace: :flat_out }
  dot = Stroke { ..circle, heading: 1, reach: :speck }
  cases: List<(Strokes, Int, Drive, Drive)> = [
    ([dot, Stroke { ..hook, heading: 1, reach: :speck }, dot], 1, :ideal, :ringing),
    ([line, Stroke { ..circle, kink: some(:reversal) }, line], 1, :sluggish, :loose),
    (
      [
        Stroke { ..line, heading: 3 },
        circle,
        Stroke { ..line, heading: 4, bend: some(:left) },
        Stroke { ..line, pace: :flat_out, kink: some(:shallow) },
      ],
      1,
      :ringing,
      :sluggish,
    ),
    (
      [
        Stroke { ..line, heading: 1 },
        Stroke { ..hook, reach: :speck, kink: some(:shallow) },
        Stroke { ..hook, bend: some(:left), kink: some(:faint) },
        Stroke { ..hook, reach: :speck, kink: some(:faint) },
        Stroke { ..hook, kink: some(:reversal) },
      ],
      4,
      :sluggish,
      :loose,
    ),
  ]

  for (strokes, index, x, y) in cases {
    path = drawn_path(strokes)
    error = cut(Machine { ..ideal_machine, x: x.axis, y: y.axis }, path).errors[index]
    expect F64(error.units) / 10_000.0 >= 0.9 * strokes[index].reach.millimeters
    expect_no_hidden_error(path, x, y)
  }
}

test "the tool is never further off than the errors say" (strokes: Strokes, x: Drive, y: Drive) {
  set_time_limit(120s)
  expect_no_hidden_error(drawn_path(strokes), x, y)
}

test "no error hides behind a cut that runs alongside" {
  set_time_limit(120s)
  gap = each(-0.2, -0.05, 0.05, 0.2)
  size = each(2.0, 20.0)
  (out, back) = each(
    ("line x={size} y={size}", "line x={gap} y=0"),
    ("arc center_x=0 center_y={size} degrees=90", "arc center_x=0 center_y={size} degrees=-40"),
  )

  path = path_of([
    "{out} feed=500",
    "line x={size + gap} y={size} feed=30",
    "{back} feed={each(300, 3000)}",
  ])

  expect_no_hidden_error(path, :ideal, each(Drive.all))
}
