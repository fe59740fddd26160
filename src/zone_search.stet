// Slows only the parts of segments that need it. It starts from the feeds for whole segments, and
// keeps a change only if that saves time and adds no failure, so zones never cost anything.
import ./division { Piece, index_at, is_division, rows_of, slows, with_raises }
import ./job { Job, Segment }
import ./revision { Attempt, Revision, is_settled }
import ./segment_search
import ./simulation
import ./slowing { slow_offenders }
import ./zone_budget { Budget }
import ./zone_offers { Offer, Offerer, Stage }

// A division of the path, and how it cut. The attempt has a row for each piece.
data Layout { pieces: List<Piece>, attempt: Attempt }

// The stages of one pass, and what an offer has to save in it, in seconds.
data Pass { stages: List<Stage>, min_seconds: F64 }

// The largest gains come first, in case time runs out.
const first_passes: List<Pass> = [
  Pass { stages: [:opening(1.0)], min_seconds: 0.02 },
  Pass {
    stages: [:opening(0.5), :opening(0.2), :restoring, :trimming, :raising],
    min_seconds: 0.1,
  },
  Pass { stages: [:restoring, :trimming], min_seconds: 0.02 },
]

const last_pass = Pass { stages: [:restoring, :trimming, :splitting, :raising], min_seconds: 0.002 }

// Sampling a corner at other instants may put it this far out of tolerance, as a share of that.
const max_tip = 0.03

// The attempt is the cut of exactly these pieces, each entered as a segment.
spec fn is_cut_of(job: Job, pieces: [Piece], attempt: Attempt) -> Bool {
  attempt.path.size == pieces.size
    and attempt.outcome.errors.size == pieces.size
    and (every i, piece in pieces { identical(attempt.path[i], piece.as_segment(job)) })
    and identical(attempt.outcome, simulation.cut(job.machine, attempt.path))
}

spec fn is_sound(job: Job, layout: Layout) -> Bool {
  is_division(job, layout.pieces) and is_cut_of(job, layout.pieces, layout.attempt)
}

// Whether any piece of this segment is out of tolerance.
spec fn is_astray(job: Job, layout: Layout, segment: Int) -> Bool {
  layout.attempt.outcome.errors.size == layout.pieces.size and any i in 0..layout.pieces.size {
    layout.pieces[i].segment == segment and layout.attempt.outcome.errors[i] > job.tolerance
  }
}

// In one of the cuts that were really tried, the tool strayed too far on this segment.
spec fn has_strayed(job: Job, segment: Int) -> Bool {
  any Layout.cut returned tried { is_sound(job, tried) and is_astray(job, tried, segment) }
}

// `later` takes no longer than `earlier`, and has no failure on another segment. It only slows one
// on which the tool has strayed.
spec fn is_refinement(job: Job, later: Layout, earlier: Layout) -> Bool {
  is_sound(job, later)
    and is_settled(later.attempt, job)
    and (identical(later, earlier)
      or later.attempt.outcome.seconds < earlier.attempt.outcome.seconds)
    and every segment: Int {
      (if is_astray(job, later, segment) { is_astray(job, earlier, segment) })
        and if slows(job, later.pieces, segment) {
          slows(job, earlier.pieces, segment) or has_strayed(job, segment)
        }
    }
}

// Both of the revision's attempts have a row for each of these pieces, and compared with the
// `unzoned` attempt, they cost nothing.
spec fn is_revision_by(job: Job, pieces: [Piece], revised: Revision, unzoned: Attempt) -> Bool {
  is_division(job, pieces)
    and is_cut_of(job, pieces, revised.after)
    and is_cut_of(job, pieces.map(piece => piece.as_programmed(job)), revised.before)
    and unzoned.path.size == job.path.size
    and unzoned.outcome.errors.size == job.path.size
    and every i, piece in pieces {
      (if revised.after.outcome.errors[i] > job.tolerance {
        unzoned.outcome.errors[piece.segment] > job.tolerance
      })
        and if piece.is_slowed(job) {
          unzoned.path[piece.segment].feed < job.path[piece.segment].feed
            or has_strayed(job, piece.segment)
        }
    }
}

pub fn revise(job: Job) -> Revision {
  claim any pieces: List<Piece> {
    is_revision_by(job, pieces, result, segment_search.revise(job).after)
  }

  claim is_settled(result.after, job)
  claim not (result.after.outcome.seconds > segment_search.revise(job).after.outcome.seconds)

  // A job that cuts well isn't divided, and nor is one without a zone or a segment of two steps.
  claim if segment_search.revise(job).before.outcome.errors.all(error => error <= job.tolerance)
      or job.zone is none
      or every i in 0..job.path.size { division.step_count(job, i) == 1 } {
    identical(result, segment_search.revise(job))
  }

  unzoned = segment_search.revise(job)
  pieces = division.undivided(job, unzoned.after.path)
  prove is_revision_by(job, pieces, unzoned, unzoned.after)
  if not pieces.any(piece => piece.steps() > 1 and piece.is_slowed(job)) { return unzoned }

  var budget = Budget(unzoned.effort)
  spec start = unzoned.after
  best = refine(job, Layout { pieces, attempt: unzoned.after }, edit budget)
  prove every i, piece in best.pieces {
    if best.attempt.outcome.errors[i] > job.tolerance {
      is_astray(job, best, piece.segment) and start.outcome.errors[piece.segment] > job.tolerance
    }
  }

  prove every piece in best.pieces {
    if piece.is_slowed(job) {
      slows(job, best.pieces, piece.segment)
        and (start.path[piece.segment].feed < job.path[piece.segment].feed
          or has_strayed(job, piece.segment))
    }
  }

  spec chosen = best.pieces
  programmed = best.pieces.map(piece => piece.as_programmed(job))
  before = Layout.cut(job, programmed, edit budget).attempt
  revised = Revision { before, after: best.attempt, effort: budget.spent }
  prove is_revision_by(job, chosen, revised, start)
  revised
}

fn Layout.cut(job: Job, take pieces: List<Piece>, edit budget: Budget) -> Layout {
  claim result.pieces == old pieces, is_cut_of(job, result.pieces, result.attempt)

  attempt = Attempt.cut(job, rows_of(job, pieces), edit budget.spent)
  Layout { pieces, attempt }
}

// One change may make room for another, so the last pass is repeated until it wins nothing.
fn refine(job: Job, take start: Layout, edit budget: Budget) -> Layout {
  proved require is_sound(job, start), is_settled(start.attempt, job)
  claim is_refinement(job, result, old start)

  var best = start, offerer = Offerer()
  for pass in first_passes {
    invariant is_refinement(job, best, old start)

    best = run_pass(job, best, pass, edit offerer, edit budget)
  }

  loop {
    seconds = best.attempt.outcome.seconds
    best = run_pass(job, best, last_pass, edit offerer, edit budget)
    if not (best.attempt.outcome.seconds < seconds) { return best }
  }
}

fn run_pass(
  job: Job,
  take start: Layout,
  pass: Pass,
  edit offerer: Offerer,
  edit budget: Budget,
) -> Layout {
  proved require is_sound(job, start), is_settled(start.attempt, job)
  claim is_refinement(job, result, old start)

  var best = start
  for stage in pass.stages {
    if budget.is_used_up() { break }

    // Finding the openings takes a cut.
    if stage is :opening(_) { budget.spent += best.attempt.outcome.effort }
    offerer.begin(job, stage, pass.min_seconds, best.pieces, Set.of(best.attempt.offenders(job)))
    best = give_back(job, best, edit offerer, edit budget)
  }

  best
}

fn give_back(job: Job, take start: Layout, edit offerer: Offerer, edit budget: Budget) -> Layout {
  proved require is_sound(job, start), is_settled(start.attempt, job)
  claim is_refinement(job, result, old start)

  var best = start
  while not budget.is_used_up() {
    invariant is_refinement(job, best, old start)

    round = offerer.propose(job, best.pieces, edit budget)
    if round.is_empty() { return best }

    trial = Layout.cut(job, with_offers(job, best.pieces, round), edit budget)
    harmed = trial.harm_since(job, best, excused: trial.tipped_since(job, best))
    var harmless = List<Offer>()
    for offer in round {
      if harmed[offer.near_from..offer.near_until].has(true) {
        offerer.refuse(offer)
      } else {
        harmless.push(offer)
      }
    }

    if harmless.is_empty() { continue }

    faster = if harmless.size == round.size {
      trial
    } else {
      Layout.cut(job, with_offers(job, best.pieces, harmless), edit budget)
    }

    // Any change shifts the instants at which all that follows is sampled. That can tip a distant
    // corner over the tolerance, and settling mends it.
    next = settle(job, faster, edit budget) else break
    new_failures = next.harm_since(job, best, excused: Set())
    if new_failures.has(true) {
      // The other offers come again in the next round.
      for offer in last_before_each(harmless, new_failures) { offerer.refuse(offer) }
    } else {
      // If settling cost more than the offers saved, larger ones may yet pay for it.
      for offer in harmless { offerer.accept(offer) }
      if next.attempt.outcome.seconds < best.attempt.outcome.seconds { best = next }
    }
  }

  best
}

fn with_offers(job: Job, pieces: [Piece], round: [Offer]) -> List<Piece> {
  with_raises(job, pieces, round.map(offer => offer.change))
}

// Returns the pieces that may only have been tipped out of tolerance, though an offer was made on
// the same earlier piece. Each has kept its feed, and is too long for the offer to reach its far
// end.
fn Layout.tipped_since(self, job: Job, earlier: Layout) -> Set<Int> {
  Set.of(@attempt.offenders(job).filter(index => {
    piece = @pieces[index]
    was = earlier.pieces[index_at(earlier.pieces, piece)]
    piece.feed == was.feed
      and piece.steps() < was.steps()
      and zone_offers.seconds_at_feed(job, piece)
        > zone_offers.reach_seconds(job, job.path[piece.segment].feed)
      and F64(@attempt.outcome.errors[index].units) <= (1.0 + max_tip) * F64(job.tolerance.units)
  }))
}

// Returns, for each of the earlier pieces, whether one that begins in it is now out of tolerance. A
// failure may stay one, unless it has been given a higher feed.
fn Layout.harm_since(self, job: Job, earlier: Layout, excused: Set<Int>) -> List<Bool> {
  proved require is_sound(job, self), is_sound(job, earlier)
  claim if excused.is_empty() and not result.has(true) {
    every segment: Int {
      if is_astray(job, self, segment) { is_astray(job, earlier, segment) }
    }
  }

  var harmed = List.filled(earlier.pieces.size, false)
  for index, piece in @pieces {
    invariant not excused.is_empty() or harmed.has(true) or every done in 0..index {
      if @attempt.outcome.errors[done] > job.tolerance {
        is_astray(job, earlier, @pieces[done].segment)
      }
    }

    if @attempt.outcome.errors[index] <= job.tolerance or excused.has(index) { continue }
    was = index_at(earlier.pieces, piece)
    if piece.feed > job.min_feed or earlier.attempt.outcome.errors[was] <= job.tolerance {
      harmed[was] = true
    }
  }

  harmed
}

// Returns the offers to blame for harm that may be near none of them.
fn last_before_each(round: [Offer], harmed: [Bool]) -> List<Offer> {
  var blamed = List<Offer>()
  for index, offer in round {
    from = if index == 0 { 0 } else { offer.near_from }
    until = round.get(index + 1)?.near_from else harmed.size
    if harmed[from..until].has(true) { blamed.push(offer) }
  }

  blamed
}

// Neighbors that come to the same feed are one piece, which is measured afresh. Returns none if
// the budget runs out first.
fn settle(job: Job, start: Layout, edit budget: Budget) -> Layout? {
  proved require is_sound(job, start)
  claim if result is some(settled) {
    is_sound(job, settled) and is_settled(settled.attempt, job) and every segment: Int {
      if slows(job, settled.pieces, segment) {
        slows(job, start.pieces, segment)
          or is_astray(job, start, segment)
          or has_strayed(job, segment)
      }
    }
  }

  var layout = start, is_first_round = true
  while slow_offenders(job, layout.attempt) is some(path) {
    invariant is_sound(job, layout)
    invariant every segment: Int {
      if slows(job, layout.pieces, segment) or is_astray(job, layout, segment) {
        slows(job, start.pieces, segment)
          or is_astray(job, start, segment)
          or has_strayed(job, segment)
      }
    }

    if budget.is_used_up() { return none }
    rows = if is_first_round { sparing_neighbors(job, layout.pieces, path) } else { path }
    layout = Layout.cut(job, division.with_feeds(job, layout.pieces, rows), edit budget)
    is_first_round = false
  }

  layout
}

// Both sides of a corner share its error. If one is slow already and about to be slowed more,
// that's often enough. So the other keeps its programmed feed, since it may be a whole long
// segment.
fn sparing_neighbors(job: Job, pieces: [Piece], rows: [Segment]) -> List<Segment> {
  List.filled_by(rows.size, i => {
    is_spared = not pieces[i].is_slowed(job) and [i - 1, i + 1].any(side => {
      pieces.get(side) is some(other) and other.is_slowed(job) and rows[side].feed < other.feed
    })

    Segment { ..rows[i], feed: if is_spared { pieces[i].feed } else { rows[i].feed } }
  })
}
