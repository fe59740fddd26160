fn is_at(point: Point, x: F64, y: F64) -> Bool { (point - vec2(x, y)).length() < 1e-9 }

test "a line runs straight between its ends" {
  shape = line(vec2(1.0, 1.0), vec2(4.0, 5.0))
  expect shape.length() == 5.0
  expect is_at(shape.point_at(0.5), 2.5, 3.0)
  expect is_at(shape.direction_at(0.0), 0.6, 0.8)
}

test "an arc turns the way that its sweep says" {
  left = arc(vec2(10.0, 0.0), vec2(0.0, 0.0), pi / 2.0)
  expect left.length().is_near(5.0 * pi, 1e-9)
  expect is_at(left.point_at(1.0), 0.0, 10.0)
  expect is_at(left.direction_at(0.0), 0.0, 1.0)

  right = arc(vec2(10.0, 0.0), vec2(0.0, 0.0), -pi / 2.0)
  expect is_at(right.point_at(1.0), 0.0, -10.0)
  expect is_at(right.direction_at(1.0), -1.0, 0.0)
}

type Coordinate = Int where -9 <= it <= 9
type Degrees = Int where -360 <= it <= 360 and it != 0
data Spot { x: Coordinate, y: Coordinate }

fn Spot.point(self) -> Point { vec2(F64(@x), F64(@y)) }

test "the distance to a shape is that of its nearest point" (
  from: Spot,
  other: Spot,
  degrees: Degrees?,
  tool: Spot,
) {
  shape = if degrees is some(angle) {
    arc(from.point(), other.point(), F64(angle).to_radians())
  } else {
    line(from.point(), other.point())
  }

  var nearest = F64.infinity()
  for step in 0..=2000 {
    nearest = min(nearest, (shape.point_at(F64(step) / 2000.0) - tool.point()).length())
  }

  half_step = shape.length() / 4000.0
  expect nearest - half_step - 1e-9 <= shape.distance_to(tool.point()) <= nearest + 1e-9
}
