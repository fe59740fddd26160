// Wins back feed that settling took needlessly from whole segments.
import ./job { Job }
import ./revision { Attempt, is_settled }
import ./segment_proposals { Proposer, Strategy }
import ./segment_settling { settle }
import ./segment_trials { harmed_segments, has_strayed, is_slower_cut, with_raises }
import ./simulation

// The search could end with this attempt.
spec fn is_answer(attempt: Attempt, job: Job) -> Bool {
  is_slower_cut(attempt, job) and is_settled(attempt, job)
}

// `later` is an answer that takes no longer than `earlier`, and whatever was within tolerance still
// is. It only slows another segment if the tool has strayed on that one.
spec fn is_no_worse(later: Attempt, earlier: Attempt, job: Job) -> Bool {
  is_answer(later, job)
    and earlier.path.size == earlier.outcome.errors.size == job.path.size
    and not (later.outcome.seconds > earlier.outcome.seconds)
    and every i, programmed in job.path {
      (if later.outcome.errors[i] > job.tolerance { earlier.outcome.errors[i] > job.tolerance })
        and if later.path[i].feed < programmed.feed {
          earlier.path[i].feed < programmed.feed or has_strayed(job, i)
        }
    }
}

// With just this segment back at its programmed feed, the job would pass, and over 0.02 s sooner.
pub spec fn is_slow_for_nothing(job: Job, attempt: Attempt, index: Int) -> Bool {
  if not (0 <= index < min(job.path.size, attempt.path.size)) { return false }
  path = attempt.path[..index] + [job.path[index]] + attempt.path[index + 1..]
  restored = simulation.cut(job.machine, path)
  attempt.path[index].feed < job.path[index].feed
    and attempt.outcome.seconds - restored.seconds > 0.02
    and restored.errors.all(error => error <= job.tolerance)
}

// Whether an attempt is worth keeping, since it saves time and does no harm. It's compared with the
// best so far and not with the first, so a failure that has been cured can't come back.
fn is_better(job: Job, trial: Attempt, best: Attempt) -> Bool {
  proved require is_slower_cut(trial, job), is_slower_cut(best, job)

  trial.outcome.seconds < best.outcome.seconds
    and harmed_segments(job, trial, best.path, best.outcome).is_empty()
}

// Tries each round of raises that the strategy proposes. Those that did no harm are kept if, once
// they're settled in turn, the attempt is better.
pub fn give_back(job: Job, settled: Attempt, strategy: Strategy, edit effort: F64) -> Attempt {
  proved require is_answer(settled, job)
  claim is_no_worse(result, settled, job)

  var proposer = Proposer(strategy, job.path, settled.path), best = settled
  loop {
    round = proposer.propose(Set.of(best.offenders(job)))
    if round.is_empty() { return best }

    trial = Attempt.cut(job, with_raises(job, best.path, round), edit effort)
    harmless = proposer.learn(round, harmed_segments(job, trial, best.path, best.outcome))
    if harmless.is_empty() { continue }

    faster = Attempt.cut(job, with_raises(job, best.path, harmless), edit effort)
    next = settle(job, faster, edit effort)
    if is_better(job, next, best) { best = next }
  }
}

// A programmed feed may do no harm once a neighbor has its own back, so they're all proposed again
// until that wins nothing.
pub fn retry_in_rounds(job: Job, settled: Attempt, edit effort: F64) -> Attempt {
  proved require is_answer(settled, job)
  claim is_no_worse(result, settled, job)

  var best = settled
  loop {
    next = give_back(job, best, :retrying, edit effort)
    if not (next.outcome.seconds < best.outcome.seconds) { return best }
    best = next
  }
}

// A round only estimates what each raise saves, and may blame one for another's harm. This cuts
// each by itself.
pub fn retry_one_by_one(job: Job, settled: Attempt, edit effort: F64) -> Attempt {
  proved require is_answer(settled, job)
  claim is_no_worse(result, settled, job)
  claim every i, segment in result.path { segment.feed >= settled.path[i].feed }
  claim every i in 0..job.path.size { not is_slow_for_nothing(job, result, i) }

  var best = settled
  loop {
    invariant is_no_worse(best, settled, job)

    var has_won = false
    for i, programmed in job.path {
      invariant is_no_worse(best, settled, job)
      invariant has_won or every done in 0..i { not is_slow_for_nothing(job, best, done) }

      if best.path[i].feed == programmed.feed { continue }
      trial = Attempt.cut(job, best.path[..i] + [programmed] + best.path[i + 1..], edit effort)
      if is_better(job, trial, best) {
        best = trial
        has_won = true
      }
    }

    if not has_won { return best }
  }
}
