// Slows whole segments until each is within tolerance or at the minimum feed, and tapers the feed
// where that slowing spreads.
import ./job { Job, Segment }
import ./revision { Attempt, is_settled }
import ./segment_trials { Raise, harmed_segments, has_strayed, is_slower_cut, with_raises }
import ./slowing { slow_offenders }
import ./tapers { Spread }

spec fn is_slowed_or_astray(attempt: Attempt, job: Job, index: Int) -> Bool {
  attempt.path[index].feed < job.path[index].feed or attempt.outcome.errors[index] > job.tolerance
}

// Slowing one segment changes how its neighbors are cut, so each round cuts the whole path again.
pub fn settle(job: Job, start: Attempt, edit effort: F64) -> Attempt {
  proved require is_slower_cut(start, job)
  claim is_slower_cut(result, job), is_settled(result, job)

  // A claim only sees the cuts that this call makes, so the caller answers for `start`.
  claim every i in 0..job.path.size {
    if is_slowed_or_astray(result, job, i) {
      is_slowed_or_astray(start, job, i) or has_strayed(job, i)
    }
  }

  var attempt = start, spread = Spread(job, start.path, start.offenders(job))
  while slow_offenders(job, attempt) is some(slowed) {
    invariant is_slower_cut(attempt, job)

    raises = harmless_tapers(job, slowed, attempt, edit spread, edit effort)
    attempt = Attempt.cut(job, with_raises(job, slowed, raises), edit effort)
  }

  attempt
}

// Cuts the `slowed` path with any tapers that are proposed for it, and returns the raises of those
// that did no harm. `earlier` is the attempt that was just slowed.
fn harmless_tapers(
  job: Job,
  slowed: [Segment],
  earlier: Attempt,
  edit spread: Spread,
  edit effort: F64,
) -> List<Raise> {
  proved require slowed.size == earlier.outcome.errors.size

  round = spread.propose(job, slowed, Set.of(earlier.offenders(job)))
  if round.is_empty() { return [] }

  tapered = with_raises(job, slowed, round.flat_map(taper => taper.raises))
  trial = Attempt.cut(job, tapered, edit effort)
  var is_harmed = List.filled(slowed.size, false)
  for index in harmed_segments(job, trial, slowed, earlier.outcome) { is_harmed[index] = true }

  round
    .filter(taper => not is_harmed[taper.near_from..taper.near_until].has(true))
    .flat_map(taper => taper.raises)
}
