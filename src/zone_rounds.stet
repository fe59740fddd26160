// Tries one round of the zone search's offers, and finds which of them to blame for any harm.
import ./division { slows, with_feeds, with_raises }
import ./job { Job }
import ./revision { is_settled }
import ./slowing { slow_offenders }
import ./tipping
import ./zone_budget { Budget }
import ./zone_layout { Harm, Layout, has_strayed, is_astray, is_sound, slows_only_strays }
import ./zone_offers { Offer }

// An offer that's in neither list may come again in the next round. `better` is the layout with the
// accepted ones, unless settling it cost more time than they saved. Larger offers may then yet pay
// for that.
pub data Verdict { refused: List<Offer>, accepted: List<Offer> = [], better: Layout? = none }

// `later` takes no longer than `earlier`, and has no failure on another segment. It only slows one
// on which the tool has strayed.
pub spec fn is_refinement(job: Job, later: Layout, earlier: Layout) -> Bool {
  is_sound(job, later)
    and is_settled(later.attempt, job)
    and (identical(later, earlier)
      or later.attempt.outcome.seconds < earlier.attempt.outcome.seconds)
    and every segment: Int {
      (if is_astray(job, later, segment) { is_astray(job, earlier, segment) })
        and if slows(job, later.pieces, segment) {
          slows(job, earlier.pieces, segment) or has_strayed(job, segment)
        }
    }
}

pub fn judge_round(job: Job, best: Layout, round: [Offer], edit budget: Budget) -> Verdict {
  proved require is_sound(job, best)
  claim if result.better is some(better) { is_refinement(job, better, best) }

  trial = cut_with(job, best, round, edit budget)
  harms = trial.harm_since(job, best).filter(harm => not tipping.explains(job, harm, best))
  (refused, harmless) = blame_nearby(round, harmed_pieces(best, harms))
  if harmless.is_empty() { return Verdict { refused } }

  faster = if refused.is_empty() { trial } else { cut_with(job, best, harmless, edit budget) }
  mended = tipping.mend(job, faster, edit budget)
  settled = settle_pieces(job, mended, edit budget) else return Verdict { refused }
  failures = settled.harm_since(job, best)
  if not failures.is_empty() {
    return Verdict { refused: refused + blame_last_before(harmless, harmed_pieces(best, failures)) }
  }

  saves_time = settled.attempt.outcome.seconds < best.attempt.outcome.seconds
  Verdict { refused, accepted: harmless, better: if saves_time { settled } else { none } }
}

fn cut_with(job: Job, layout: Layout, offers: [Offer], edit budget: Budget) -> Layout {
  Layout.cut(job, with_raises(job, layout.pieces, offers.map(offer => offer.change)), edit budget)
}

// Slows pieces until each is within tolerance or at the minimum feed. Neighbors that come to the
// same feed are one piece, which is measured afresh. Returns none if the budget runs out first.
fn settle_pieces(job: Job, take start: Layout, edit budget: Budget) -> Layout? {
  proved require is_sound(job, start)
  claim if result is some(settled) {
    slows_only_strays(job, settled, old start) and is_settled(settled.attempt, job)
  }

  var layout = start
  while slow_offenders(job, layout.attempt) is some(rows) {
    invariant slows_only_strays(job, layout, old start)

    if budget.is_used_up() { return none }
    layout = Layout.cut(job, division.with_feeds(job, layout.pieces, rows), edit budget)
  }

  layout
}

// Returns, for each of the earlier layout's pieces, whether any of the harm begins in it.
fn harmed_pieces(earlier: Layout, harms: [Harm]) -> List<Bool> {
  var is_harmed = List.filled(earlier.pieces.size, false)
  for harm in harms { is_harmed[harm.origin] = true }
  is_harmed
}

// Returns the offers that are near a harmed piece, and then the others.
fn blame_nearby(round: [Offer], is_harmed: [Bool]) -> (List<Offer>, List<Offer>) {
  var blamed = List<Offer>(), others = List<Offer>()
  for offer in round {
    if is_harmed[offer.near_from..offer.near_until].has(true) {
      blamed.push(offer)
    } else {
      others.push(offer)
    }
  }

  (blamed, others)
}

// Harm may be near none of the offers. This returns the last one before each harmed piece, or the
// first if there's none before it.
fn blame_last_before(round: [Offer], is_harmed: [Bool]) -> List<Offer> {
  var blamed = List<Offer>()
  for index, offer in round {
    from = if index == 0 { 0 } else { offer.near_from }
    until = round.get(index + 1)?.near_from else is_harmed.size
    if is_harmed[from..until].has(true) { blamed.push(offer) }
  }

  blamed
}
