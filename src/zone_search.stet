// The second of the two searches, which slows only the parts of segments that need it. It starts
// from the feeds for whole segments, and keeps a change only if that saves time and adds no
// failure, so zones never cost anything.
import ./division { Piece, is_division, slows }
import ./job { Job }
import ./revision { Attempt, Revision, is_settled }
import ./segment_search
import ./zone_budget { Budget }
import ./zone_layout { Layout, has_strayed, is_astray, is_cut_of, is_sound }
import ./zone_offers { Offerer, Stage }
import ./zone_rounds { is_refinement, judge_round }

// The stages of one pass, and what an offer has to save in it, in seconds.
data Pass { stages: List<Stage>, min_seconds: F64 }

// The largest gains come first, in case time runs out.
const first_passes: List<Pass> = [
  Pass { stages: [:opening(1.0)], min_seconds: 0.02 },
  Pass {
    stages: [:opening(0.5), :opening(0.2), :restoring, :trimming, :raising],
    min_seconds: 0.1,
  },
  Pass { stages: [:restoring, :trimming], min_seconds: 0.02 },
]

const last_pass = Pass { stages: [:restoring, :trimming, :splitting, :raising], min_seconds: 0.002 }

// Both of the revision's attempts have a row for each of these pieces, and compared with the
// `unzoned` attempt, they cost nothing.
spec fn is_revision_by(job: Job, pieces: [Piece], revised: Revision, unzoned: Attempt) -> Bool {
  is_division(job, pieces)
    and is_cut_of(job, pieces, revised.after)
    and is_cut_of(job, pieces.map(piece => piece.as_programmed(job)), revised.before)
    and unzoned.path.size == job.path.size
    and unzoned.outcome.errors.size == job.path.size
    and every i, piece in pieces {
      (if revised.after.outcome.errors[i] > job.tolerance {
        unzoned.outcome.errors[piece.segment] > job.tolerance
      })
        and if piece.is_slowed(job) {
          unzoned.path[piece.segment].feed < job.path[piece.segment].feed
            or has_strayed(job, piece.segment)
        }
    }
}

pub fn revise(job: Job) -> Revision {
  claim any pieces: List<Piece> {
    is_revision_by(job, pieces, result, segment_search.revise(job).after)
  }

  claim is_settled(result.after, job)
  claim not (result.after.outcome.seconds > segment_search.revise(job).after.outcome.seconds)

  // A job that cuts well isn't divided, and nor is one without a zone or a segment of two steps.
  claim if segment_search.revise(job).before.outcome.errors.all(error => error <= job.tolerance)
      or job.zone is none
      or every i in 0..job.path.size { division.step_count(job, i) == 1 } {
    identical(result, segment_search.revise(job))
  }

  unzoned = segment_search.revise(job)
  pieces = division.undivided(job, unzoned.after.path)
  prove is_revision_by(job, pieces, unzoned, unzoned.after)
  if not pieces.any(piece => piece.steps() > 1 and piece.is_slowed(job)) { return unzoned }

  var budget = Budget(unzoned.effort)
  spec start = unzoned.after
  best = refine(job, Layout { pieces, attempt: unzoned.after }, edit budget)
  prove every i, piece in best.pieces {
    if best.attempt.outcome.errors[i] > job.tolerance {
      is_astray(job, best, piece.segment) and start.outcome.errors[piece.segment] > job.tolerance
    }
  }

  prove every piece in best.pieces {
    if piece.is_slowed(job) {
      slows(job, best.pieces, piece.segment)
        and (start.path[piece.segment].feed < job.path[piece.segment].feed
          or has_strayed(job, piece.segment))
    }
  }

  spec chosen = best.pieces
  programmed = best.pieces.map(piece => piece.as_programmed(job))
  before = Layout.cut(job, programmed, edit budget).attempt
  revised = Revision { before, after: best.attempt, effort: budget.spent }
  prove is_revision_by(job, chosen, revised, start)
  revised
}

// One change may make room for another, so the last pass is repeated until it wins nothing.
fn refine(job: Job, take start: Layout, edit budget: Budget) -> Layout {
  proved require is_sound(job, start), is_settled(start.attempt, job)
  claim is_refinement(job, result, old start)

  var best = start, offerer = Offerer()
  for pass in first_passes {
    invariant is_refinement(job, best, old start)

    best = run_pass(job, best, pass, edit offerer, edit budget)
  }

  loop {
    seconds = best.attempt.outcome.seconds
    best = run_pass(job, best, last_pass, edit offerer, edit budget)
    if not (best.attempt.outcome.seconds < seconds) { return best }
  }
}

fn run_pass(
  job: Job,
  take start: Layout,
  pass: Pass,
  edit offerer: Offerer,
  edit budget: Budget,
) -> Layout {
  proved require is_sound(job, start), is_settled(start.attempt, job)
  claim is_refinement(job, result, old start)

  var best = start
  for stage in pass.stages {
    if budget.is_used_up() { break }
    offerer.begin(job, stage, pass.min_seconds, best, edit budget)
    best = run_stage(job, best, edit offerer, edit budget)
  }

  best
}

// Runs the stage that the offerer has begun, until it's out of offers or of time.
fn run_stage(job: Job, take start: Layout, edit offerer: Offerer, edit budget: Budget) -> Layout {
  proved require is_sound(job, start), is_settled(start.attempt, job)
  claim is_refinement(job, result, old start)

  var best = start
  while not budget.is_used_up() {
    round = offerer.propose(job, best.pieces, edit budget)
    if round.is_empty() { return best }

    verdict = judge_round(job, best, round, edit budget)
    for offer in verdict.refused { offerer.refuse(offer) }
    for offer in verdict.accepted { offerer.accept(offer) }
    if take verdict.better is some(better) { best = better }
  }

  best
}
