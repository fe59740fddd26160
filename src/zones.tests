import ./job_file

fn revised(text: Str) -> Revision { revise(job_file.parse(text)) }

const corner_job = """
  goal tolerance=0.02 min_feed=600
  planner acceleration=1000
  x_axis mass=10 position_gain=50 velocity_gain=20000 friction=5 backlash=0
  y_axis mass=10 position_gain=50 velocity_gain=20000 friction=5 backlash=0
  start x=0 y=0
  line x=50 y=0 feed=6000
  line x=50 y=50 feed=6000
  """

test "if no segment has two steps, the answer is as without a zone" {
  whole = revision.revise(job_file.parse(corner_job))
  expect revised(corner_job.replace("goal", each("goal", "goal zone=25.001"))) == whole
}

test "beside a failure, all but the steps at the corner get their feed back" {
  after = revised(corner_job.replace("goal", "goal zone={each(2, 5, 10)}")).after
  expect after.path.map(row => Int(row.feed)) == [6000, 600, 600, 6000]
  expect after.path[1].shape.length() < 10.001 and after.path[2].shape.length() < 10.001
  expect after.outcome.errors.map(error => error > 0.02) == [false, true, true, false]
}
