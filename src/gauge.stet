// Measures each segment's contour error from the tool's track, in two directions:
// - how far the tool strays from the path, and
// - how closely it runs along the segment from start to end. That shows a spike or a loop that's
//   cut short, and a stray onto the cut beside it.
//
// Lag along the path isn't an error. But the tool is only compared with the segments that are being
// cut at about that time, so that a cut elsewhere in the job can't hide an error by lying close by.
import ./geometry { Line, Point, Shape }
import ./motion { Move }

// A stray at a corner may be the fault of either side, as when the tool overshoots from a fast
// segment into a slow one. So it counts against each segment within this many times its distance.
const shared_reach = 2.0

const degrees_between_landmarks = 45.0

// A run passes a segment's landmarks in order, so a circle's start doesn't count as its end. Its
// miss is the most that it's off by, at a landmark or on the way. Here `miss` is the least of any
// run that has passed this landmark and goes on until now.
data Landmark { point: Point, miss: F64 = F64.infinity() }

// What's been seen of one segment.
data Reading {
  landmarks: List<Landmark>,
  distance: F64 = 0.0,  // from where the tool is now
  stray: F64 = 0.0,
  miss: F64 = F64.infinity(),  // of the best run that got to the end
}

pub type Gauge {
  moves: [Move],
  margin_seconds: F64,
  readings: List<Reading>,
  tool: Point,
  watched_from: Int = 0,
  watched_until: Int = 0,
  pub readonly stray: F64 = 0.0,  // how far the tool is from the path now
}

// Each segment is watched for `margin_seconds` before and after its move, and from then on for as
// long as the tool is still nearest to it and on the way to its end.
pub fn Gauge.new(moves: [Move], margin_seconds: F64, tool: Point) -> Gauge {
  readings = moves.map(move => Reading { landmarks: landmarks_of(move.shape) })
  Gauge { moves, margin_seconds, readings, tool }
}

// Returns both ends, and on an arc evenly spaced points between them.
fn landmarks_of(shape: Shape) -> List<Landmark> {
  gaps = match shape {
    :line(_) => 1
    :arc(curve) => (curve.sweep.abs().to_degrees() / degrees_between_landmarks).ceil().to_int()
      else panic("an arc is at most one turn")
  }

  List.filled_by(gaps + 1, i => Landmark { point: shape.point_at(F64(i) / F64(gaps)) })
}

pub fn Gauge.record(edit self, time: F64, tool: Point) {
  while @moves.get(@watched_until) is some(next) and next.starts_at - @margin_seconds <= time {
    @watched_until += 1
  }

  var nearest = @watched_from, stray = F64.infinity()
  for index in @watched_from..@watched_until {
    distance = @moves[index].shape.distance_to(tool)
    @readings[index].distance = distance
    if distance <= stray {
      nearest = index
      stray = distance
    }
  }

  step = Line { from: @tool, to: tool }
  step_length = (tool - @tool).length()
  for edit reading in @readings[@watched_from..@watched_until] {
    if reading.distance <= shared_reach * stray { reading.stray = max(reading.stray, stray) }
    reading.extend_runs(step, step_length)
  }

  @tool = tool
  @stray = stray
  while @watched_from + 1 < @watched_until
      and @moves[@watched_from].ends_at + @margin_seconds < time
      and (@watched_from < nearest or @readings[@watched_from].is_left_behind(tool)) {
    @watched_from += 1
  }
}

// A tool that lags is still closing in on the segment's end. One that's much further off than it
// has been is on a later cut, even if that runs right along this one.
fn Reading.is_left_behind(self, tool: Point) -> Bool {
  end = @landmarks[@landmarks.size - 1].point
  (tool - end).length() > 2.0 * @miss
}

fn Reading.extend_runs(edit self, step: Line, step_length: F64) {
  var miss_so_far = 0.0
  for edit landmark in @landmarks {
    // Most steps are too far away to improve on anything.
    if @distance - step_length < min(landmark.miss, @miss) {
      landmark.miss = min(landmark.miss, max(miss_so_far, step.distance_to(landmark.point)))
    }

    miss_so_far = landmark.miss
    landmark.miss = max(landmark.miss, @distance)
  }

  @miss = min(@miss, miss_so_far)
}

// Returns each segment's largest error so far, in mm.
pub fn Gauge.errors(self) -> List<F64> {
  @readings.map(reading => max(reading.stray, reading.miss))
}
