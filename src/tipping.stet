// Any change of feed shifts the instants at which all that follows is sampled. That can tip a
// distant corner, which was right at the tolerance, just over it. The zone search doesn't blame an
// offer for that, or a whole long line could stay slow for one corner. It mends the corner instead.
import ./division { Piece }
import ./job { Job, Segment }
import ./slowing { slow_offenders }
import ./zone_budget { Budget }
import ./zone_layout { Harm, Layout, is_sound, slows_only_strays }
import ./zone_offers { reach_seconds, seconds_at_feed }

// Sampling a corner at other instants may put it this far out of tolerance, as a share of that.
const max_tip = 0.03

// Whether a harmed piece may only have been tipped. It's what an offer left of an earlier piece, at
// the same feed, and it's too long for the offer to reach its far end.
pub fn explains(job: Job, harm: Harm, earlier: Layout) -> Bool {
  Harm { piece, error, origin } = harm
  was = earlier.pieces[origin]
  piece.feed == was.feed
    and piece.steps() < was.steps()
    and seconds_at_feed(job, piece) > reach_seconds(job, job.path[piece.segment].feed)
    and F64(error.units) <= (1.0 + max_tip) * F64(job.tolerance.units)
}

// Makes one gentle round of slowing, if there's need and time for it. One is often enough for a
// corner that was only tipped. If it still strays, the spared side may be at fault, so the rounds
// that follow spare nothing.
pub fn mend(job: Job, take start: Layout, edit budget: Budget) -> Layout {
  proved require is_sound(job, start)
  claim slows_only_strays(job, result, old start)

  if budget.is_used_up() { return start }
  slowed = slow_offenders(job, start.attempt) else return start
  rows = sparing_neighbors(job, start.pieces, slowed)
  Layout.cut(job, division.with_feeds(job, start.pieces, rows), edit budget)
}

// Both sides of a corner share its error. If one is slow already and about to be slowed more, the
// other keeps its programmed feed, since a tenth off a long line could cost more than the offer
// saved.
fn sparing_neighbors(job: Job, pieces: [Piece], rows: [Segment]) -> List<Segment> {
  List.filled_by(rows.size, i => {
    is_spared = not pieces[i].is_slowed(job) and [i - 1, i + 1].any(side => {
      pieces.get(side) is some(other) and other.is_slowed(job) and rows[side].feed < other.feed
    })

    Segment { ..rows[i], feed: if is_spared { pieces[i].feed } else { rows[i].feed } }
  })
}
