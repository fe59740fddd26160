// Slows only the parts of segments that need it. It starts from the feeds for whole segments, and
// keeps a change only if that saves time and adds no failure, so zones never cost anything.
import ./division { Piece, index_at, with_raises }
import ./job { Job }
import ./offers { Offer, Search, Stage }
import ./revision { Attempt, Revision }

// A division of the path, and how it cut. The attempt has a row for each piece.
data Layout { pieces: List<Piece>, attempt: Attempt }

// A run may take five times as long as without zones. The search stops once it has taken this many,
// which leaves room for its last cuts and for effort being an estimate.
const effort_factor = 3.8

// It may always spend this much, about a tenth of a second, so a small job isn't cut short.
const free_effort = 600.0

data Budget { spent: F64, limit: F64 }

fn Budget.is_used_up(self) -> Bool { @spent >= @limit }

// The stages of one pass, and what an offer has to save in it, in seconds.
data Pass { stages: List<Stage>, min_seconds: F64 }

// The largest gains come first, in case time runs out.
const first_passes: List<Pass> = [
  Pass { stages: [:opening(1.0)], min_seconds: 0.02 },
  Pass {
    stages: [:opening(0.5), :opening(0.2), :restoring, :trimming, :raising],
    min_seconds: 0.1,
  },
  Pass { stages: [:restoring, :trimming], min_seconds: 0.02 },
]

const last_pass = Pass { stages: [:restoring, :trimming, :splitting, :raising], min_seconds: 0.002 }

pub fn revise(job: Job) -> Revision {
  whole = revision.revise(job)
  pieces = division.undivided(job, whole.after.path)
  if not pieces.any(piece => piece.steps() > 1 and piece.is_slowed(job)) { return whole }

  limit = max(effort_factor * whole.effort, whole.effort + free_effort)
  var budget = Budget { spent: whole.effort, limit }
  best = refine(job, Layout { pieces, attempt: whole.after }, edit budget)
  programmed = best.pieces.map(piece => piece.as_programmed(job))
  before = Layout(job, programmed, edit budget).attempt
  Revision { before, after: best.attempt, effort: budget.spent }
}

fn Layout.new(job: Job, take pieces: List<Piece>, edit budget: Budget) -> Layout {
  attempt = Attempt(job, division.rows_of(job, pieces), edit budget.spent)
  Layout { pieces, attempt }
}

// One change may make room for another, so the last pass is repeated until it wins nothing.
fn refine(job: Job, start: Layout, edit budget: Budget) -> Layout {
  var best = start, search = Search()
  for pass in first_passes { best = run_pass(job, best, pass, edit search, edit budget) }
  loop {
    seconds = best.attempt.outcome.seconds
    best = run_pass(job, best, last_pass, edit search, edit budget)
    if not (best.attempt.outcome.seconds < seconds) { return best }
  }
}

fn run_pass(
  job: Job,
  take start: Layout,
  pass: Pass,
  edit search: Search,
  edit budget: Budget,
) -> Layout {
  var best = start
  for stage in pass.stages {
    if budget.is_used_up() { break }

    // Finding the openings takes a cut.
    if stage is :opening(_) { budget.spent += best.attempt.outcome.effort }
    search.begin(job, stage, pass.min_seconds, best.pieces, Set.of(best.attempt.offenders(job)))
    best = give_back(job, best, edit search, edit budget)
  }

  best
}

fn give_back(job: Job, take start: Layout, edit search: Search, edit budget: Budget) -> Layout {
  var best = start
  while not budget.is_used_up() {
    round = search.propose(job, best.pieces)
    if round.is_empty() { return best }

    trial = Layout(job, with_offers(job, best.pieces, round), edit budget)
    harmed = trial.harm_since(job, best)
    var harmless = List<Offer>()
    for offer in round {
      if harmed[offer.near_from..offer.near_until].has(true) {
        search.learn(offer, false)
      } else {
        harmless.push(offer)
      }
    }

    if harmless.is_empty() { continue }

    faster = if harmless.size == round.size {
      trial
    } else {
      Layout(job, with_offers(job, best.pieces, harmless), edit budget)
    }

    // Any change shifts the instants at which all that follows is sampled. That can tip a distant
    // piece over the tolerance, and settling mends it.
    next = settle(job, faster, edit budget) else break
    new_failures = next.harm_since(job, best)
    if new_failures.has(true) {
      // The other offers come again in the next round.
      for offer in last_before_each(harmless, new_failures) { search.learn(offer, false) }
    } else {
      // If settling cost more than the offers saved, larger ones may yet pay for it.
      for offer in harmless { search.learn(offer, true) }
      if next.attempt.outcome.seconds < best.attempt.outcome.seconds { best = next }
    }
  }

  best
}

fn with_offers(job: Job, pieces: [Piece], round: [Offer]) -> List<Piece> {
  with_raises(job, pieces, round.map(offer => offer.change))
}

// Returns, for each of the earlier pieces, whether one that begins in it is now out of tolerance. A
// failure may stay one, unless it has been given a higher feed.
fn Layout.harm_since(self, job: Job, earlier: Layout) -> List<Bool> {
  var harmed = List.filled(earlier.pieces.size, false)
  for index in @attempt.offenders(job) {
    piece = @pieces[index]
    was = index_at(earlier.pieces, piece)
    if piece.feed > job.min_feed or earlier.attempt.outcome.errors[was] <= job.tolerance {
      harmed[was] = true
    }
  }

  harmed
}

// Returns the offers to blame for harm that may be near none of them.
fn last_before_each(round: [Offer], harmed: [Bool]) -> List<Offer> {
  var blamed = List<Offer>()
  for index, offer in round {
    from = if index == 0 { 0 } else { offer.near_from }
    until = round.get(index + 1)?.near_from else harmed.size
    if harmed[from..until].has(true) { blamed.push(offer) }
  }

  blamed
}

// Neighbors that come to the same feed are one piece, which is measured afresh. Returns none if
// the budget runs out first.
fn settle(job: Job, start: Layout, edit budget: Budget) -> Layout? {
  var layout = start
  while revision.slow_offenders(job, layout.attempt) is some(path) {
    if budget.is_used_up() { return none }
    layout = Layout(job, division.with_feeds(layout.pieces, path), edit budget)
  }

  layout
}
