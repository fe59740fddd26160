// One round of slowing, which both searches repeat until nothing is left to slow.
import ./job { Feed, Job, Millimeters, Segment }
import ./revision { Attempt, is_settled }

// Returns none if there's nothing left to slow.
pub fn slow_offenders(job: Job, attempt: Attempt) -> List<Segment>? {
  require attempt.outcome.errors.size == attempt.path.size
  claim (result is none) == is_settled(attempt, job)
  claim if result is some(slowed) {
    slowed.size == attempt.path.size and every i, segment in slowed {
      if attempt.outcome.errors[i] <= job.tolerance { segment.feed == attempt.path[i].feed }
    }
  }

  claim if result is some(slowed) {
    every i, segment in attempt.path {
      identical(slowed[i].shape, segment.shape)
        and slowed[i].line_number == segment.line_number
        and min(job.min_feed, segment.feed) <= slowed[i].feed <= segment.feed
    }
  }

  // Each round lowers the sum of the feeds. That alone doesn't show that the rounds end, since a
  // taper may raise some feeds between two of them.
  claim if result is some(slowed) {
    slowed.sum(segment => segment.feed) < attempt.path.sum(segment => segment.feed)
  }

  var path = attempt.path, has_slowed = false
  for i, error in attempt.outcome.errors {
    if error > job.tolerance and path[i].feed > job.min_feed {
      path[i].feed = lower_feed(job, path[i].feed, error)
      has_slowed = true
    }
  }

  if has_slowed { path } else { none }
}

// An error seldom falls faster than the square of the speed, so this step seldom goes too far. It's
// at least a tenth, to be quick about an error that slowing doesn't help.
fn lower_feed(job: Job, feed: Feed, error: Millimeters) -> Feed {
  require feed > job.min_feed
  claim job.min_feed <= result < feed

  share = (F64(job.tolerance.units) / F64(error.units)).sqrt().clamp(0.5, 0.9)
  (F64(feed) * share).to_int_clamped(job.min_feed, feed - 1)
}
