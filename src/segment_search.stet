// Finds the new feeds, by slowing the segments that are out of tolerance and cutting again.
import ./job { Job, Segment }
import ./revision { Attempt, Revision, is_settled }
import ./segment_proposals { Proposer, Strategy }
import ./segment_trials { Raise, harmed_segments, has_strayed, is_only_slower, with_raises }
import ./simulation { Outcome }
import ./slowing { slow_offenders }
import ./tapers { Spread }

// In a job of up to this many segments, there's time to cut the path again for each one.
const max_tried_alone = 20

// `later` takes no longer than `earlier`, and whatever was within tolerance still is.
spec fn is_no_worse(later: Outcome, earlier: Outcome, job: Job) -> Bool {
  not (later.seconds > earlier.seconds) and every i, error in later.errors {
    if error > job.tolerance { earlier.errors.get(i) is some(was) and was > job.tolerance }
  }
}

// With just this segment back at its programmed feed, the job would pass, and over 0.02 s sooner.
spec fn is_slow_for_nothing(job: Job, attempt: Attempt, index: Int) -> Bool {
  if not (0 <= index < min(job.path.size, attempt.path.size)) { return false }
  path = attempt.path[..index] + [job.path[index]] + attempt.path[index + 1..]
  restored = simulation.cut(job.machine, path)
  attempt.path[index].feed < job.path[index].feed
    and attempt.outcome.seconds - restored.seconds > 0.02
    and restored.errors.all(error => error <= job.tolerance)
}

pub fn revise(job: Job) -> Revision {
  claim identical(result.before.path, job.path)
  claim is_only_slower(result.after.path, job)
  claim is_settled(result.after, job)
  claim identical(result.before.outcome, simulation.cut(job.machine, job.path))
  claim identical(result.after.outcome, simulation.cut(job.machine, result.after.path))

  // The feed is lowered only where the tool strays too far.
  claim every i, segment in result.after.path {
    if segment.feed < job.path[i].feed { has_strayed(job, i) }
  }

  // A job that cuts well loses no time.
  claim if result.before.outcome.errors.all(error => error <= job.tolerance) {
    identical(result.after.path, job.path)
  }

  claim if job.path.size <= 20 {
    every i in 0..job.path.size { not is_slow_for_nothing(job, result.after, i) }
  }

  var effort = 0.0
  before = Attempt.cut(job, job.path, edit effort)
  if before.offenders(job).is_empty() { return Revision { before, after: before, effort } }
  settled = settle(job, before, edit effort)
  bisected = give_back(job, settled, :bisecting, edit effort)
  restored = restore(job, bisected, edit effort)
  if job.path.size > max_tried_alone { return Revision { before, after: restored, effort } }
  after = restore_one_by_one(job, restored, edit effort)
  Revision { before, after, effort }
}

// Slowing one segment changes how its neighbors are cut, so each round cuts the whole path again.
fn settle(job: Job, start: Attempt, edit effort: F64) -> Attempt {
  proved require is_only_slower(start.path, job), start.outcome.errors.size == start.path.size
  proved require identical(start.outcome, simulation.cut(job.machine, start.path))
  claim is_only_slower(result.path, job), is_settled(result, job)
  claim identical(result.outcome, simulation.cut(job.machine, result.path))

  // A claim only sees the cuts that this call makes, so the caller answers for `start`.
  claim every i in 0..job.path.size {
    if is_slowed_or_astray(result, job, i) {
      is_slowed_or_astray(start, job, i) or has_strayed(job, i)
    }
  }

  var attempt = start, spread = Spread(job, start.path, start.offenders(job))
  while slow_offenders(job, attempt) is some(slowed) {
    invariant is_only_slower(attempt.path, job), attempt.outcome.errors.size == attempt.path.size

    raises = harmless_tapers(job, slowed, attempt, edit spread, edit effort)
    attempt = Attempt.cut(job, with_raises(job, slowed, raises), edit effort)
  }

  attempt
}

// Cuts the `slowed` path with any tapers that are proposed for it, and returns the raises of those
// that did no harm. `earlier` is the attempt that was just slowed.
fn harmless_tapers(
  job: Job,
  slowed: [Segment],
  earlier: Attempt,
  edit spread: Spread,
  edit effort: F64,
) -> List<Raise> {
  round = spread.propose(job, slowed, Set.of(earlier.offenders(job)))
  if round.is_empty() { return [] }

  tapered = with_raises(job, slowed, round.flat_map(taper => taper.raises))
  trial = Attempt.cut(job, tapered, edit effort)
  var is_harmed = List.filled(slowed.size, false)
  for index in harmed_segments(job, trial, slowed, earlier.outcome) { is_harmed[index] = true }

  round
    .filter(taper => not is_harmed[taper.near_from..taper.near_until].has(true))
    .flat_map(taper => taper.raises)
}

spec fn is_slowed_or_astray(attempt: Attempt, job: Job, index: Int) -> Bool {
  attempt.path[index].feed < job.path[index].feed or attempt.outcome.errors[index] > job.tolerance
}

// Whether an attempt is worth keeping, since it saves time and does no harm. It's compared with the
// best so far and not with the first, so a failure that has been cured can't come back.
fn is_better(job: Job, trial: Attempt, best: Attempt) -> Bool {
  trial.outcome.seconds < best.outcome.seconds
    and harmed_segments(job, trial, best.path, best.outcome).is_empty()
}

// Wins back feed that settling took needlessly. A round is kept only if, once it's settled in turn,
// it saves time and adds no failure.
fn give_back(job: Job, settled: Attempt, strategy: Strategy, edit effort: F64) -> Attempt {
  proved require is_only_slower(settled.path, job), is_settled(settled, job)
  proved require identical(settled.outcome, simulation.cut(job.machine, settled.path))
  claim is_only_slower(result.path, job), is_settled(result, job)
  claim identical(result.outcome, simulation.cut(job.machine, result.path))
  claim every i, segment in result.path {
    if segment.feed < job.path[i].feed {
      settled.path[i].feed < job.path[i].feed or has_strayed(job, i)
    }
  }

  claim is_no_worse(result.outcome, settled.outcome, job)

  var proposer = Proposer(strategy, job.path, settled.path), best = settled
  loop {
    round = proposer.propose(Set.of(best.offenders(job)))
    if round.is_empty() { return best }

    trial = Attempt.cut(job, with_raises(job, best.path, round), edit effort)
    harmless = proposer.learn(round, harmed_segments(job, trial, best.path, best.outcome))
    if harmless.is_empty() { continue }

    faster = Attempt.cut(job, with_raises(job, best.path, harmless), edit effort)
    next = settle(job, faster, edit effort)
    if is_better(job, next, best) { best = next }
  }
}

// A programmed feed may do no harm once a neighbor has its own back, so they're all proposed again
// until that wins nothing.
fn restore(job: Job, settled: Attempt, edit effort: F64) -> Attempt {
  proved require is_only_slower(settled.path, job), is_settled(settled, job)
  proved require identical(settled.outcome, simulation.cut(job.machine, settled.path))
  claim is_only_slower(result.path, job), is_settled(result, job)
  claim identical(result.outcome, simulation.cut(job.machine, result.path))
  claim every i, segment in result.path {
    if segment.feed < job.path[i].feed {
      settled.path[i].feed < job.path[i].feed or has_strayed(job, i)
    }
  }

  claim is_no_worse(result.outcome, settled.outcome, job)

  var best = settled
  loop {
    next = give_back(job, best, :retrying, edit effort)
    if not (next.outcome.seconds < best.outcome.seconds) { return best }
    best = next
  }
}

// A round only estimates what each proposal saves, and may blame one for another's harm. This cuts
// each by itself.
fn restore_one_by_one(job: Job, settled: Attempt, edit effort: F64) -> Attempt {
  proved require is_only_slower(settled.path, job), is_settled(settled, job)
  proved require identical(settled.outcome, simulation.cut(job.machine, settled.path))
  claim is_only_slower(result.path, job), is_settled(result, job)
  claim identical(result.outcome, simulation.cut(job.machine, result.path))
  claim every i, segment in result.path { segment.feed >= settled.path[i].feed }
  claim is_no_worse(result.outcome, settled.outcome, job)
  claim every i in 0..job.path.size { not is_slow_for_nothing(job, result, i) }

  var best = settled
  loop {
    var has_won = false
    for i, programmed in job.path {
      invariant has_won or every done in 0..i { not is_slow_for_nothing(job, best, done) }

      if best.path[i].feed == programmed.feed { continue }
      trial = Attempt.cut(job, best.path[..i] + [programmed] + best.path[i + 1..], edit effort)
      if is_better(job, trial, best) {
        best = trial
        has_won = true
      }
    }

    if not has_won { return best }
  }
}
