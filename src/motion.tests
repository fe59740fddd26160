import ./samples { Strokes, drawn_path, ideal_machine, path_of }

test "a line takes as long as its trapezoid, however it's split" {
  whole = plan(ideal_machine, path_of(["line x=100 y=0 feed=6000"]))
  expect whole[0].ends_at.is_near(1.1, 1e-9)
  expect whole[0].position_at(0.05).x.is_near(1.25, 1e-9)
  expect whole[0].position_at(0.55).x.is_near(50.0, 1e-9)
  expect whole[0].position_at(1.05).x.is_near(98.75, 1e-9)

  split = plan(ideal_machine, path_of(["line x=99 y=0 feed=6000", "line x=100 y=0 feed=6000"]))
  expect split[1].ends_at.is_near(1.1, 1e-6)
}

test "a corner is taken as fast as the allowed jump permits" {
  path = path_of(["line x=50 y=0 feed=6000", "line x=50 y=50 feed=6000", "line x=50 y=0 feed=6000"])
  expect plan(ideal_machine, path).all(move => move.ramp.entry == 0)

  moves = plan(Machine { ..ideal_machine, corner_jump: 600.0 }, path)
  expect speed_of(moves[1].ramp.entry).is_near(7.071, 0.001)
  expect speed_of(moves[2].ramp.entry).is_near(5.0, 0.001)
}

test "a tight arc is entered without a stop, at the speed that it can turn at" {
  path = path_of(["line x=50 y=0 feed=6000", "arc center_x=50 center_y=2 degrees=180 feed=6000"])
  expect speed_of(plan(ideal_machine, path)[1].ramp.entry).is_near(37.606, 0.001)
}

fn commanded_at(moves: [Move], time: F64) -> Point {
  move = moves.last_where(move => move.starts_at <= time) else return moves[0].shape.point_at(0.0)
  move.position_at(time)
}

// This looks only at the positions, from before the start until after the end.
test "the commanded positions never ask for too much speed or acceleration" (strokes: Strokes) {
  path = drawn_path(strokes)
  moves = plan(ideal_machine, path)
  step = 0.002
  for index, move in moves {
    var time = move.starts_at - step
    while time < move.ends_at + step {
      here = commanded_at(moves, time)
      before = (here - commanded_at(moves, time - step)) / step
      after = (commanded_at(moves, time + step) - here) / step
      expect (after - before).length() / step <= 1000.001
      if move.starts_at <= time and time + step <= move.ends_at {
        expect after.length() * 60.0 <= F64(path[index].feed) + 0.001
      }

      time += step
    }
  }
}
