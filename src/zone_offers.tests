import ./job { Millimeters }
import ./revision { Attempt }
import ./samples { job_of, path_of }
import ./simulation { Outcome }

// Makes a job of lines that end at these x, in steps of 1 mm.
fn lines_to(ends: [Int]) -> Job {
  job_of(path_of([ends.map(x => "line x={x} y=0 feed=6000").join("\n")]), zone: 1.0)
}

fn all_at(job: Job, feed: Feed) -> List<Piece> {
  division.undivided(job, job.path).map(piece => Piece { ..piece, feed })
}

// Begins a stage as if each of these pieces had been cut with this error.
fn Offerer.begin_on(edit self, job: Job, stage: Stage, pieces: [Piece], error: Millimeters = 0.0) {
  outcome = Outcome { errors: pieces.map(_ => error), seconds: 0.0 }
  layout = Layout { pieces, attempt: Attempt { path: rows_of(job, pieces), outcome } }
  var budget = Budget(0.0)
  @begin(job, stage, 0.002, layout, edit budget)
}

fn Offerer.next_round(edit self, job: Job, pieces: [Piece]) -> List<Offer> {
  var budget = Budget(0.0)
  @propose(job, pieces, edit budget)
}

// Runs a stage to its end, and returns the pieces once each harmless offer has been taken.
fn searched(job: Job, start: [Piece], stage: Stage, is_harmless: fn(Piece) -> Bool) -> List<Piece> {
  var pieces = copy start, offerer = Offerer()
  offerer.begin_on(job, stage, start)
  for _ in 0..100 {
    round = offerer.next_round(job, pieces)
    if round.is_empty() { return pieces }
    for offer in round {
      if is_harmless(offer.change) {
        offerer.accept(offer)
        pieces = with_raises(job, pieces, [offer.change])
      } else {
        offerer.refuse(offer)
      }
    }
  }

  panic("the search ends")
}

test "trimming leaves just the steps that need to be slow" {
  job = lines_to([1000])
  (from, until) = each((0, 1), (1, 999), (437, 440), (990, 1000))
  pieces = searched(job, all_at(job, 600), :trimming, change => {
    change.until <= from or change.from >= until
  })

  expect pieces.filter(piece => piece.feed < 6000) == [Piece { segment: 0, from, until, feed: 600 }]
}

test "raising ends within a notch of the highest feed that works" {
  job = lines_to([1000])
  limit = each(600, 700, 2500, 5999)
  [piece] = searched(job, all_at(job, 600), :raising, change => change.feed <= limit)
    else panic("raising divides nothing")
  expect limit * 98 / 100 <= piece.feed <= limit
}

test "a failure isn't raised, since it stays at the minimum feed" {
  job = lines_to([1000])
  var offerer = Offerer()
  offerer.begin_on(job, :raising, all_at(job, 100), error: 0.0501)
  expect offerer.next_round(job, all_at(job, 100)).is_empty()
}

test "steps that are too short to reach a higher feed aren't offered it" {
  // From rest, 1 mm reaches only 2,683 mm/min.
  job = lines_to([2])
  expect searched(job, all_at(job, 2700), :trimming, _ => true) == all_at(job, 2700)
}

test "no piece is near two offers of a round, and the longest goes first" {
  job = lines_to([10, 110, 120, 130, 140, 150])
  var offerer = Offerer()
  offerer.begin_on(job, :restoring, all_at(job, 600))
  round = offerer.next_round(job, all_at(job, 600))
  expect round.map(offer => (offer.near_from, offer.change.segment, offer.near_until))
    == [(0, 1, 3), (3, 4, 6)]
}

test "what one stage has refused isn't offered by the next" {
  job = lines_to([20])
  pieces = all_at(job, 600)
  var offerer = Offerer()
  offerer.begin_on(job, :restoring, pieces)
  [offer] = offerer.next_round(job, pieces) else panic("there's one piece to restore")
  offerer.refuse(offer)
  offerer.begin_on(job, :restoring, pieces)
  expect offerer.next_round(job, pieces).is_empty()
}

test "weighing offers counts against the budget, even if none is worth a cut" {
  job = lines_to(List.filled_by(200, i => 8 * (i + 1)))
  var offerer = Offerer(), budget = Budget { spent: 0.0, limit: 10.0 }
  offerer.begin_on(job, :splitting, all_at(job, 5999))
  expect offerer.propose(job, all_at(job, 5999), edit budget).is_empty()
  expect 10.0 <= budget.spent < 10.1
}
