import ./samples { job_of, path_of }

test "a step scales the feed by the root of tolerance over error, but takes a tenth to a half" {
  job = job_of(path_of(["line x=5 y=0 feed=6000"]))
  expect lower_feed(job, 6400, 0.0501) == 5760
  expect lower_feed(job, 6400, 0.128) == 4000
  expect lower_feed(job, 6400, 9.0) == 3200
  expect lower_feed(job, 150, 9.0) == 100
}
