import math { pi, tau }
import vectors { vec2 }
import ./job { Machine }
import ./samples { commanded_at, ideal_machine, path_of }

// Measures a made-up tool, which is wherever `distort` puts the command of `delay` seconds ago.
fn errors_of(lines: [Str], delay: F64, distort: fn(Point) -> Point) -> List<F64> {
  moves = motion.plan(ideal_machine, path_of(lines))
  var gauge = Gauge(moves, 0.1, distort(vec2(0.0, 0.0)))
  var time = 0.0
  while time < moves[moves.size - 1].ends_at + delay + 0.01 {
    gauge.record(time, distort(commanded_at(moves, max(time - delay, 0.0))))
    time += 0.000_25
  }

  gauge.errors().map(error => error.round_to(3))
}

const corner: [Str] = ["line x=20 y=0 feed=600", "line x=20 y=20 feed=600"]

test "lag along the path is no error, even when it's longer than the margin" {
  path: [Str] = [corner[0], corner[1], "arc center_x=15 center_y=20 degrees=360 feed=600"]
  expect errors_of(path, each(0.0, 0.05, 0.5), point => point) == [0.0, 0.0, 0.0]
}

test "a tool that lags isn't taken to have left an arc that first leads away from its end" {
  path: [Str] = [
    "arc center_x=0 center_y=0.5 degrees={each(300, 350, 360)} feed=600",
    "line x=-5 y=-5 feed=600",
  ]

  expect errors_of(path, 0.35, point => point) == [0.0, 0.0]
}

test "a bump counts against only the segment that it's on" {
  expect errors_of(corner, 0.0, point => {
    if 5.0 < point.y < 6.0 { point + vec2(0.2, 0.0) } else { point }
  }) == [0.0, 0.2]
}

test "a clipped corner is measured from its tip, on both sides" {
  // The corner is chamfered by 1 mm.
  expect errors_of(corner, 0.0, point => {
    point + vec2(-0.5, 0.5) * max(point.x - point.y - 19.0, 0.0)
  }) == [0.707, 0.707]
}

test "an overshoot just past a corner counts against both sides" {
  expect errors_of(corner, 0.0, point => {
    if 0.1 < point.y < 0.2 { point + vec2(0.3, 0.0) } else { point }
  }) == [0.3, 0.3]
}

test "turning back early is an error, though the tool never leaves the path" {
  spike: [Str] = ["line x=20 y=0 feed=600", "line x=0 y=0 feed=600"]
  expect errors_of(spike, 0.0, point => vec2(min(point.x, 19.5), point.y)) == [0.5, 0.5]
}

test "skipping a loop is an error, though the tool never leaves the path" {
  expect errors_of(["arc center_x=1 center_y=0 degrees=360 feed=600"], 0.0, _ => vec2(0.0, 0.0))
    == [2.0]
}

test "cutting across any quarter of a circle is an error, though the tool never leaves the path" {
  // The tool waits at the start of the quarter, and then leaps to its end.
  circle = "arc center_x=-10 center_y=0 degrees={each(360, -360)} feed=6000"
  from = F64(each(1..6) * 45).to_radians()
  expect errors_of([circle], 0.0, point => {
    angle = point.y.atan2(point.x + 10.0).floor_mod(tau)
    held = if angle < from + pi / 4.0 { from } else { from + pi / 2.0 }
    if from < angle < from + pi / 2.0 { vec2(held.cos() - 1.0, held.sin()) * 10.0 } else { point }
  }) == [2.929]  // This is 10 × (1 - cos 45°).
}

test "an arc's landmarks are its ends and the fewest even steps of at most 45°" {
  degrees = each(-360..=360)
  if degrees == 0 { return }
  shape = path_of(["arc center_x=-10 center_y=0 degrees={degrees} feed=600"])[0].shape
  landmarks = landmarks_of(shape)
  steps = degrees.abs().ceil_div(45)
  expect landmarks.size == steps + 1
  for i, landmark in landmarks {
    angle = (F64(degrees * i) / F64(steps)).to_radians()
    expect (landmark.point - vec2(angle.cos() - 1.0, angle.sin()) * 10.0).length() < 1e-9
  }
}

test "straying onto another cut doesn't hide the error" {
  slot: [Str] = ["line x=20 y=0 feed=600", "line x=20 y=1 feed=600", "line x=0 y=1 feed=600"]
  expect errors_of(slot, 0.0, point => {
    if 5.0 < point.x < 6.0 { vec2(point.x, 1.0 - point.y) } else { point }
  }) == [1.0, 0.0, 1.0]
}

// Plans a cut, and a second pass over it in short lines that are `gap` higher up.
fn two_passes(cut: Str, is_backward: Bool, gap: F64) -> List<Move> {
  var lines: List<Text> = ["{cut} feed=600"]
  shape = path_of([lines[0]])[0].shape
  for step in 1..=100 {
    point = shape.point_at(F64(if is_backward { 100 - step } else { step }) / 100.0)
    lines.push("line x={point.x} y={point.y + gap} feed=600")
  }

  motion.plan(Machine { ..ideal_machine, corner_jump: 600.0 }, path_of([lines.join("\n")]))
}

test "a cycle's work doesn't grow while the tool runs along an earlier cut" {
  (cut, is_backward) = each(
    ("line x=20 y=0", true),
    ("line x=15 y=-10", true),
    ("arc center_x=0 center_y=10 degrees=120", true),
    ("arc center_x=3 center_y=0 degrees=360", true),
    ("arc center_x=3 center_y=0 degrees=-360", false),
  )

  gap = each(0.0, 0.004, -0.05)
  moves = two_passes(cut, is_backward, gap)
  track = two_passes(cut, is_backward, each(gap, 0.0, -gap))
  var gauge = Gauge(moves, 0.1, vec2(0.0, 0.0))
  for cycle in 0..5000 {
    time = F64(cycle) * 0.001
    gauge.record(time, commanded_at(track, time))

    // Each margin holds five or six of the short lines.
    expect gauge.watched_until - gauge.watched_from <= 14
  }
}
