// The first of the two searches, which finds one feed for each whole segment. It slows those that
// are out of tolerance, and then gives back what that took needlessly.
import ./job { Job }
import ./revision { Attempt, Revision, is_settled }
import ./segment_recovery { give_back, is_slow_for_nothing, retry_in_rounds, retry_one_by_one }
import ./segment_settling { settle }
import ./segment_trials { has_strayed, is_only_slower }
import ./simulation

// In a job of up to this many segments, there's time to cut the path again for each one.
const max_tried_alone = 20

pub fn revise(job: Job) -> Revision {
  claim identical(result.before.path, job.path)
  claim is_only_slower(result.after.path, job)
  claim is_settled(result.after, job)
  claim identical(result.before.outcome, simulation.cut(job.machine, job.path))
  claim identical(result.after.outcome, simulation.cut(job.machine, result.after.path))

  // The feed is lowered only where the tool strays too far.
  claim every i, segment in result.after.path {
    if segment.feed < job.path[i].feed { has_strayed(job, i) }
  }

  // A job that cuts well loses no time.
  claim if result.before.outcome.errors.all(error => error <= job.tolerance) {
    identical(result.after.path, job.path)
  }

  claim if job.path.size <= 20 {
    every i in 0..job.path.size { not is_slow_for_nothing(job, result.after, i) }
  }

  var effort = 0.0
  before = Attempt.cut(job, job.path, edit effort)
  if before.offenders(job).is_empty() { return Revision { before, after: before, effort } }
  settled = settle(job, before, edit effort)
  bisected = give_back(job, settled, :bisecting, edit effort)
  retried = retry_in_rounds(job, bisected, edit effort)
  if job.path.size > max_tried_alone { return Revision { before, after: retried, effort } }
  after = retry_one_by_one(job, retried, edit effort)
  Revision { before, after, effort }
}
