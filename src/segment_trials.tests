import ./job { Feed, Millimeters }
import ./samples { job_of, path_of }

// Tries a line at this feed, after it was slowed to 1000. The tolerance is 0.05 mm.
fn is_harmed(earlier_error: Millimeters, feed: Feed, error: Millimeters) -> Bool {
  job = job_of(path_of(["line x=5 y=0 feed=6000"]))
  slower = path_of(["line x=5 y=0 feed=1000"])
  path = with_raises(job, slower, [Raise { index: 0, feed }])
  trial = Attempt { path, outcome: Outcome { errors: [error], seconds: 1.0 } }
  harmed_segments(job, trial, slower, Outcome { errors: [earlier_error], seconds: 1.0 }) == [0]
}

test is_harmed {
  0.01, 2000, 0.05   => false
  0.09, 2000, 0.05   => false
  0.05, 1000, 0.0501 => true
  0.06, 1000, 0.09   => false
  0.09, 2000, 0.06   => true
}
