import vectors { vec2 }
import ./job_file
import ./samples { bracket_table, mismatched_table, tight_table, tipping_table }
import ./simulation

fn revised(text: Str) -> Revision { revise(job_file.parse(text)) }

const corner_job = "goal tolerance=0.02 min_feed=600\n{tight_table}" + """
  line x=50 y=0 feed=6000
  line x=50 y=50 feed=6000
  """

test "if no segment has two steps, the answer is as without a zone" {
  unzoned = segment_search.revise(job_file.parse(corner_job))
  expect revised(corner_job.replace("goal", each("goal", "goal zone=25.001"))) == unzoned
}

test "beside a failure, all but the steps at the corner get their feed back" {
  after = revised(corner_job.replace("goal", "goal zone={each(2, 5, 10)}")).after
  expect after.path.map(row => Int(row.feed)) == [6000, 600, 600, 6000]
  expect after.path[1].shape.length() < 10.001 and after.path[2].shape.length() < 10.001
  expect after.outcome.errors.map(error => error > 0.02) == [false, true, true, false]
}

test "the plate passes in under 16 s" {
  set_time_limit(120s)
  plate = "goal tolerance=0.05 min_feed=200 zone=1\n{bracket_table}" + """
    line x=1000 y=0 feed=12000
    line x=1000 y=500 feed=12000
    line x=0 y=500 feed=12000
    line x=0 y=0 feed=12000
    """
  outcome = revised(plate).after.outcome
  expect outcome.seconds < 16.0 and outcome.errors.all(error => error <= 0.05)
}

fn circle_with(zone: F64) -> Attempt {
  goal = "goal tolerance=0.02 min_feed=200 zone={zone}\n"
  circle = "arc center_x=0 center_y=0 degrees=360 feed=9000"
  revised(goal + bracket_table.replace("start x=0", "start x=200") + circle).after
}

test "the circle passes in under 10 s, and is only slow at its three reversals" {
  set_time_limit(120s)
  after = circle_with(1.0)
  expect after.outcome.seconds < 10.0 and after.outcome.errors.all(error => error <= 0.02)
  expect after.path.map(row => row.feed < 9000) == [false, true, false, true, false, true, false]
}

test "a search that's out of time stops with what it has won" {
  set_time_limit(120s)

  // Whole segments reach this minimum feed at once, so the run without zones is only a few cuts.
  text = corner_job
    .replace("=50 y=0", "=5000 y=0")
    .replace("=50 y=50", "=5000 y=5000")
    .replace("min_feed=600", "min_feed=3000")
  unzoned = revised(text)
  zoned = revised(text.replace("goal", "goal zone=0.1"))
  expect 3.8 * unzoned.effort <= zoned.effort < 4.5 * unzoned.effort
  expect zoned.after.outcome.seconds < 1.01 * zoned.before.outcome.seconds
}

test "a side that's too fast all along is slowed less than its corner" {
  // A feed of 2,400 would do along the diagonals.
  diagonals = "goal tolerance=0.1 min_feed=100 zone=1\n{mismatched_table}" + """
    line x=60 y=60 feed=6000
    line x=0 y=0 feed=6000
    """
  after = revised(diagonals).after
  expect after.outcome.errors.all(error => error <= 0.1)
  for row in after.path {
    if row.shape.length() > 10.0 { expect 2300 < row.feed <= 2401 }
  }

  expect after.path.any(row => row.feed < 1500)
}

test "a step between two reversals gets its feed back, however few steps there are" {
  set_time_limit(120s)
  after = circle_with(104.0)
  expect after.outcome.errors.all(error => error <= 0.02)
  expect after.path.map(row => row.feed < 9000) == [false, true, false, true, false, true, false]
}

// Tries each slowed step at its programmed feed, with the others as they were revised. That has to
// put a piece out of tolerance that isn't part of a failure, or save next to no time.
fn expect_no_needless_slowing(job: Job) {
  after = revise(job).after
  var pieces = List<Piece>()
  for segment, rows in after.path.chunks_by(row => row.line_number) {
    step_length = job.path[segment].shape.length() / F64(division.step_count(job, segment))
    var from = 0
    for row in rows {
      until = from + (row.shape.length() / step_length).round().to_int_clamped(1, 1000)
      pieces.push(Piece { segment, from, until, feed: row.feed })
      from = until
    }
  }

  for piece in pieces.filter(piece => piece.is_slowed(job)) {
    for from in piece.from..piece.until {
      step = Piece { ..piece.as_programmed(job), from, until: from + 1 }
      tried = division.with_raises(job, pieces, [step])
      restored = simulation.cut(job.machine, division.rows_of(job, tried))
      var does_harm = false
      for i, error in restored.errors {
        was_failure = after.outcome.errors[division.index_at(pieces, tried[i])] > job.tolerance
        is_excused = was_failure and tried[i].feed == job.min_feed
        if error > job.tolerance and not is_excused { does_harm = true }
      }

      expect does_harm or after.outcome.seconds - restored.seconds < 0.02
    }
  }
}

test "no step is slower than programmed for nothing" {
  set_time_limit(120s)
  goal = "goal tolerance={each(0.02, 0.05)} min_feed=1000 zone={each(1, 4)}\n"
  path = """
    line x=20 y={each(0, 15)} feed=6000
    {each("line x=20 y=30", "arc center_x=20 center_y=8 degrees=200")} feed=6000
    line x=0 y=30 feed=3000
    """
  expect_no_needless_slowing(job_file.parse(goal + bracket_table + path))
}

// Its first line is 1 mm long. Whole segments leave the corner after the second right at the
// tolerance.
fn hook_with(zone: F64, side: Int, tail: Int) -> Revision {
  hook = "goal tolerance=0.03 min_feed=100 zone={zone}\n{tipping_table}" + """
    line x=-1 y=0 feed=6000
    line x=-1 y={side} feed=6000
    line x={tail - 1} y={side} feed=6000
    """
  revised(hook)
}

test "a line of 300 mm isn't slowed all along for one corner" {
  set_time_limit(120s)
  outcome = hook_with(each(0.5, 1.0), 300, 5).after.outcome
  expect outcome.seconds < 3.4 and outcome.errors.all(error => error <= 0.03)
}

type Side = Int where 10 <= it <= 60
type HalfMillimeters = Int where 1 <= it <= 4

test "a line of any length is slowed only near its corner" (
  side: Side,
  zone: HalfMillimeters,
  has_long_tail: Bool,
) {
  set_time_limit(120s)
  after = hook_with(F64(zone) / 2.0, side, if has_long_tail { 1000 } else { 5 }).after
  expect after.outcome.errors.all(error => error <= 0.03)
  for row in after.path.filter(row => row.feed < 6000) {
    for end in [0.0, 1.0] {
      expect (row.shape.point_at(end) - vec2(-1.0, F64(side))).length() <= 6.0
    }
  }
}
