import ./samples { Bend, Kink, Stroke, Strokes, commanded_at, drawn_path, ideal_machine, path_of }

test "a line takes as long as its trapezoid, however it's split" {
  whole = plan(ideal_machine, path_of(["line x=100 y=0 feed=6000"]))
  expect whole[0].ends_at.is_near(1.1, 1e-9)
  expect whole[0].position_at(0.05).x.is_near(1.25, 1e-9)
  expect whole[0].position_at(0.55).x.is_near(50.0, 1e-9)
  expect whole[0].position_at(1.05).x.is_near(98.75, 1e-9)

  split = plan(ideal_machine, path_of(["line x=99 y=0 feed=6000", "line x=100 y=0 feed=6000"]))
  expect split[1].ends_at.is_near(1.1, 1e-6)
}

test "a corner is taken as fast as the allowed jump permits" {
  path = path_of(["line x=50 y=0 feed=6000", "line x=50 y=50 feed=6000", "line x=50 y=0 feed=6000"])
  expect plan(ideal_machine, path).all(move => move.ramp.entry == 0)

  moves = plan(Machine { ..ideal_machine, corner_jump: 600.0 }, path)
  expect speed_of(moves[1].ramp.entry).is_near(7.071, 0.001)
  expect speed_of(moves[2].ramp.entry).is_near(5.0, 0.001)
}

test "any corner between lines and arcs uses all of the allowed jump, and no more" {
  kink = each(Kink.all)
  corner_jump = each(0.0, 2.0, 300.0)
  stroke = Stroke { heading: 1, reach: :long, bend: none, pace: :steady }
  path = drawn_path([
    Stroke { ..stroke, bend: each(none, some(Bend.left), some(Bend.right)) },
    Stroke { ..stroke, bend: each(none, some(Bend.left), some(Bend.right)), kink },
  ])

  angle = kink.radians.abs()
  expected = if angle <= 0.001 {
    3000.0
  } else {
    min(3000.0, corner_jump / 2.0 / (angle / 2.0).sin())
  }

  entry = plan(Machine { ..ideal_machine, corner_jump }, path)[1].ramp.entry
  expect F64(entry).is_near(expected * expected, 1.001)
}

test "a tight arc is entered without a stop, at the speed that it can turn at" {
  path = path_of(["line x=50 y=0 feed=6000", "arc center_x=50 center_y=2 degrees=180 feed=6000"])
  expect speed_of(plan(ideal_machine, path)[1].ramp.entry).is_near(37.606, 0.001)
}

table Planner | acceleration: F64 | corner_jump: F64 {
  stopping    | 1000.0            | 0.0
  gentle      | 300.0             | 30.0
  brisk       | 5000.0            | 600.0
}

fn Planner.machine(self) -> Machine {
  Machine { ..ideal_machine, acceleration: @acceleration, corner_jump: @corner_jump }
}

// Adds up the sudden changes of velocity at the joints that are passed between two times, in mm/s.
// The last test checks that each of those is allowed.
fn jumps_between(moves: [Move], from: F64, until: F64) -> F64 {
  var total = 0.0
  for i in 1..moves.size {
    if from <= moves[i].starts_at <= until {
      turn = moves[i].shape.direction_at(0.0) - moves[i - 1].shape.direction_at(1.0)
      total += speed_of(moves[i].ramp.entry) * turn.length()
    }
  }

  total
}

// This looks at the positions from before the start until after the end.
test "the commanded positions never ask for too much speed or acceleration" (
  strokes: Strokes,
  planner: Planner,
) {
  path = drawn_path(strokes)
  moves = plan(planner.machine(), path)
  step = 0.002
  for index, move in moves {
    var time = move.starts_at - step
    while time < move.ends_at + step {
      here = commanded_at(moves, time)
      before = (here - commanded_at(moves, time - step)) / step
      after = (commanded_at(moves, time + step) - here) / step
      jumps = jumps_between(moves, time - step, time + step)
      expect ((after - before).length() - jumps) / step <= planner.acceleration + 0.001
      if move.starts_at <= time and time + step <= move.ends_at {
        expect after.length() * 60.0 <= F64(path[index].feed) + 0.001
      }

      time += step
    }
  }
}

test "the commanded velocity never jumps at a joint by more than is allowed" (
  strokes: Strokes,
  planner: Planner,
) {
  moves = plan(planner.machine(), drawn_path(strokes))
  instant = 1e-7
  for move in moves {
    here = commanded_at(moves, move.ends_at)
    before = (here - commanded_at(moves, move.ends_at - instant)) / instant
    after = (commanded_at(moves, move.ends_at + instant) - here) / instant
    allowed = max(planner.corner_jump / 60.0, 0.001 * before.length())
    expect (after - before).length() <= allowed + 2.0 * planner.acceleration * instant
  }
}
