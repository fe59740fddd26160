// What the steps of the segment search share: how higher feeds are tried, and what counts as harm.
import ./job { Job, Segment }
import ./revision { Attempt }
import ./simulation { Outcome }

// A higher feed to try for the slowed segment at this index.
pub data Raise { index: Int, feed: Int }

// The path is the job's, apart from feeds that are lower, but not past the minimum.
pub spec fn is_only_slower(path: [Segment], job: Job) -> Bool {
  path.size == job.path.size and every i, segment in path {
    identical(segment.shape, job.path[i].shape)
      and segment.line_number == job.path[i].line_number
      and min(job.min_feed, job.path[i].feed) <= segment.feed <= job.path[i].feed
  }
}

// The attempt is a true cut of such a path.
pub spec fn is_slower_cut(attempt: Attempt, job: Job) -> Bool {
  is_only_slower(attempt.path, job)
    and attempt.outcome.errors.size == attempt.path.size
    and identical(attempt.outcome, simulation.cut(job.machine, attempt.path))
}

// In one of the cuts that were really tried, the tool strayed too far on this segment while it
// still had its programmed feed.
pub spec fn has_strayed(job: Job, index: Int) -> Bool {
  any simulation.cut(machine, tried) returned outcome {
    identical(machine, job.machine)
      and is_only_slower(tried, job)
      and 0 <= index < tried.size
      and outcome.errors.size == tried.size
      and tried[index].feed == job.path[index].feed
      and outcome.errors[index] > job.tolerance
  }
}

// Whatever the raises ask for, a feed only moves back toward the programmed one.
pub fn with_raises(job: Job, path: [Segment], raises: [Raise]) -> List<Segment> {
  claim if is_only_slower(path, job) { is_only_slower(result, job) }
  claim result.size == path.size and every i, segment in result { segment.feed >= path[i].feed }

  var faster = copy path
  for raise in raises {
    edit segment = faster[raise.index]
    segment.feed = raise.feed.clamp(segment.feed, job.path[raise.index].feed)
  }

  faster
}

// `trial` is a cut of the `slower` path with some feeds raised. Returns the indexes of the segments
// that this harmed, which are those out of tolerance. But one that was out of tolerance `earlier`
// may stay so, unless it got a higher feed.
pub fn harmed_segments(job: Job, trial: Attempt, slower: [Segment], earlier: Outcome) -> List<Int> {
  proved require trial.outcome.errors.size == trial.path.size == slower.size == earlier.errors.size
  claim result.is_empty() == every i, error in trial.outcome.errors {
    error <= job.tolerance
      or (earlier.errors[i] > job.tolerance and trial.path[i].feed <= slower[i].feed)
  }

  var harmed = List<Int>()
  for index, error in trial.outcome.errors {
    if error <= job.tolerance { continue }
    is_raised = trial.path[index].feed > slower[index].feed
    if earlier.errors[index] <= job.tolerance or is_raised { harmed.push(index) }
  }

  harmed
}
