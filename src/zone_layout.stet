// What the steps of the zone search share: how a division is cut, and what counts as harm.
import ./division { Piece, index_at, is_division, rows_of, slows }
import ./job { Job, Millimeters }
import ./revision { Attempt }
import ./simulation
import ./zone_budget { Budget }

// A division of the path, and how it cut. The attempt has a row for each piece.
pub data Layout { pieces: List<Piece>, attempt: Attempt }

// A piece that a change has put out of tolerance. `origin` is the index of the piece that it begins
// in, in the layout before that change.
pub data Harm { piece: Piece, error: Millimeters, origin: Int }

// The attempt is the cut of exactly these pieces, each entered as a segment.
pub spec fn is_cut_of(job: Job, pieces: [Piece], attempt: Attempt) -> Bool {
  attempt.path.size == pieces.size
    and attempt.outcome.errors.size == pieces.size
    and (every i, piece in pieces { identical(attempt.path[i], piece.as_segment(job)) })
    and identical(attempt.outcome, simulation.cut(job.machine, attempt.path))
}

pub spec fn is_sound(job: Job, layout: Layout) -> Bool {
  is_division(job, layout.pieces) and is_cut_of(job, layout.pieces, layout.attempt)
}

// Whether any piece of this segment is out of tolerance.
pub spec fn is_astray(job: Job, layout: Layout, segment: Int) -> Bool {
  layout.attempt.outcome.errors.size == layout.pieces.size and any i in 0..layout.pieces.size {
    layout.pieces[i].segment == segment and layout.attempt.outcome.errors[i] > job.tolerance
  }
}

// In one of the cuts that were really tried, the tool strayed too far on this segment.
pub spec fn has_strayed(job: Job, segment: Int) -> Bool {
  any Layout.cut returned tried { is_sound(job, tried) and is_astray(job, tried, segment) }
}

// A segment that's slowed or astray in `later` was so `earlier`, or else the tool has strayed on
// it.
pub spec fn slows_only_strays(job: Job, later: Layout, earlier: Layout) -> Bool {
  is_sound(job, later) and every segment: Int {
    if slows(job, later.pieces, segment) or is_astray(job, later, segment) {
      slows(job, earlier.pieces, segment)
        or is_astray(job, earlier, segment)
        or has_strayed(job, segment)
    }
  }
}

// Simulates the whole path in these pieces, and charges the budget for it.
pub fn Layout.cut(job: Job, take pieces: List<Piece>, edit budget: Budget) -> Layout {
  claim result.pieces == old pieces, is_cut_of(job, result.pieces, result.attempt)

  attempt = Attempt.cut(job, rows_of(job, pieces), edit budget.spent)
  Layout { pieces, attempt }
}

// Returns the pieces that are now out of tolerance. But a failure may stay one, unless it has been
// given a higher feed.
pub fn Layout.harm_since(self, job: Job, earlier: Layout) -> List<Harm> {
  proved require is_sound(job, self), is_sound(job, earlier)
  claim if result.is_empty() {
    every segment: Int {
      if is_astray(job, self, segment) { is_astray(job, earlier, segment) }
    }
  }

  var harms = List<Harm>()
  for index, piece in @pieces {
    invariant not harms.is_empty() or every done in 0..index {
      if @attempt.outcome.errors[done] > job.tolerance {
        is_astray(job, earlier, @pieces[done].segment)
      }
    }

    error = @attempt.outcome.errors[index]
    if error <= job.tolerance { continue }
    origin = index_at(earlier.pieces, piece)
    if piece.feed > job.min_feed or earlier.attempt.outcome.errors[origin] <= job.tolerance {
      harms.push(Harm { piece, error, origin })
    }
  }

  harms
}
