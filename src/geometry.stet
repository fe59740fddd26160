// Lines and arcs on the table. Lengths are in millimeters, and angles in radians.
import math { pi, tau }
import vectors { Vec2, vec2 }

pub type Point = Vec2<F64>

// The decimals that a job file holds. Shapes are rounded to these before they're cut, so that
// printing one doesn't change it: even the last decimal can make a smooth joint a corner. A sweep
// needs more, since the radius magnifies its rounding.
pub const point_places = 9
pub const sweep_places = 12

pub data Line { from: Point, to: Point }

// A positive sweep runs counterclockwise. It's at most one full turn either way.
pub data Arc { center: Point, radius: F64, start_angle: F64, sweep: F64 }

pub type Shape = line(Line) | arc(Arc)

pub fn rounded(point: Point) -> Point {
  vec2(point.x.round_to(point_places), point.y.round_to(point_places))
}

pub fn line(from: Point, to: Point) -> Shape { :line(Line { from, to }) }

pub fn arc(from: Point, center: Point, sweep: F64) -> Shape {
  spoke = from - center
  :arc(Arc { center, radius: spoke.length(), start_angle: spoke.y.atan2(spoke.x), sweep })
}

pub fn Shape.length(self) -> F64 {
  match self {
    :line(straight) => (straight.to - straight.from).length()
    :arc(curve) => curve.radius * curve.sweep.abs()
  }
}

// `fraction` runs from 0 at the shape's start to 1 at its end.
pub fn Shape.point_at(self, fraction: F64) -> Point {
  match self {
    :line(straight) => straight.from + (straight.to - straight.from) * fraction
    :arc(curve) => curve.point_at(fraction)
  }
}

// Returns the direction of travel as a unit vector.
pub fn Shape.direction_at(self, fraction: F64) -> Point {
  match self {
    :line(straight) => (straight.to - straight.from) / @length()
    :arc(curve) => {
      outward = curve.outward_at(fraction)
      vec2(-outward.y, outward.x) * curve.sweep.sign()
    }
  }
}

// Returns the part between two fractions.
pub fn Shape.part(self, from: F64, until: F64) -> Shape {
  match self {
    :line(straight) => {
      // A line's start may be an arc's end, which is never printed.
      start = if from == 0.0 { straight.from } else { rounded(@point_at(from)) }
      line(start, rounded(@point_at(until)))
    }
    :arc(curve) => {
      // Rounding makes an eighth of a turn exactly the 45° that one would enter, and not a hair
      // more, which would be measured at one more point.
      degrees = (curve.sweep.to_degrees() * (until - from)).round_to(sweep_places)
      start_angle = curve.start_angle + curve.sweep * from
      :arc(Arc { ..curve, start_angle, sweep: degrees.to_radians() })
    }
  }
}

pub fn Shape.distance_to(self, point: Point) -> F64 {
  match self {
    :line(straight) => straight.distance_to(point)
    :arc(curve) => curve.distance_to(point)
  }
}

// The line may have no length, as the track of a tool at rest does.
pub fn Line.distance_to(self, point: Point) -> F64 {
  span = @to - @from
  offset = point - @from
  along = offset.dot(span)
  if along <= 0.0 { return offset.length() }
  if along >= span.length_squared() { return (point - @to).length() }
  span.cross(offset).abs() / span.length()
}

fn Arc.outward_at(self, fraction: F64) -> Point {
  angle = @start_angle + @sweep * fraction
  vec2(angle.cos(), angle.sin())
}

fn Arc.point_at(self, fraction: F64) -> Point { @center + @outward_at(fraction) * @radius }

fn Arc.distance_to(self, point: Point) -> F64 {
  spoke = point - @center
  turned = ((spoke.y.atan2(spoke.x) - @start_angle) * @sweep.sign()).floor_mod(tau)
  if turned <= @sweep.abs() { return (spoke.length() - @radius).abs() }

  is_nearer_end = turned < pi + @sweep.abs() / 2.0
  (point - @point_at(if is_nearer_end { 1.0 } else { 0.0 })).length()
}
