import ./job { Machine }
import ./samples { Strokes, drawn_path, ideal_axis, ideal_machine, path_of }
import ./servo { Axis }

fn job_of(lines: [Str], machine: Machine = ideal_machine) -> Job {
  Job { machine, tolerance: 0.05, min_feed: 100, path: path_of(lines) }
}

fn Attempt.feeds(self) -> List<Int> { @path.map(segment => Int(segment.feed)) }

const loose_machine = Machine { ..ideal_machine, x: Axis { ..ideal_axis, backlash: 0.2 } }

test "only the two segments at a corner are slowed" {
  job = job_of([
    "line x=50 y=0 feed=6000",
    "line x=52 y=0 feed=6000",
    "line x=52 y=2 feed=6000",
    "line x=52 y=50 feed=6000",
  ])

  Revision { before, after } = revise(job)
  expect before.offenders(job) == [1, 2] and after.offenders(job).is_empty()
  expect after.feeds().map(feed => feed < 6000) == [false, true, true, false]
  expect after.outcome.seconds > before.outcome.seconds
}

test "a long line that only strayed because of a fillet keeps its feed" {
  job = job_of([
    "line x=200 y=0 feed=3000",
    "arc center_x=200 center_y=2 degrees=90 feed=3000",
    "line x=202 y=200 feed=3000",
  ])

  Revision { before, after } = revise(job)
  expect before.offenders(job) == [0, 1, 2] and after.offenders(job).is_empty()
  expect after.feeds().map(feed => feed < 3000) == [false, true, false]
}

test "an error that slowing doesn't help fails at the minimum feed" {
  job = job_of(["line x=5 y=0 feed=6000"], loose_machine)
  after = revise(job).after
  expect after.feeds() == [100] and after.offenders(job) == [0]
}

test "a feed below the minimum isn't raised to it" {
  job = job_of(["line x=1 y=0 feed=60"], loose_machine)
  after = revise(job).after
  expect after.feeds() == [60] and after.offenders(job) == [0]
}

test "an error that equals the tolerance is within it" {
  job = job_of(["line x=5 y=0 feed=6000"], loose_machine)
  expect revise(Job { ..job, tolerance: 0.1 }).after.feeds() == [6000]
  expect revise(Job { ..job, tolerance: 0.0999 }).after.feeds() == [100]
}

test "any path ends up within tolerance or at the minimum feed" (strokes: Strokes, is_loose: Bool) {
  set_time_limit(120s)
  machine = if is_loose { loose_machine } else { ideal_machine }
  job = Job { machine, tolerance: 0.15, min_feed: 1000, path: drawn_path(strokes) }
  after = revise(job).after
  for i, error in simulation.cut(machine, after.path).errors {
    expect after.path[i].feed <= job.path[i].feed
    expect error <= 0.15 or after.path[i].feed == min(1000, job.path[i].feed)
  }
}
