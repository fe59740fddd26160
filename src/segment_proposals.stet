// Slowing goes too far when a segment only strayed because of its neighbor, as a long line does
// after a tight fillet. This proposes feeds to give back. It decides nothing, since the segment
// search tries each proposal.
import ./job { Segment }

// A proposal has to be worth a round. The second limit also keeps a run of tiny segments, which are
// too short to reach a higher feed anyway, from getting feeds that jump up and down.
const min_speedup = 1.02
const min_seconds_saved = 0.02

// Bisecting starts at the programmed feed, with proposals just far enough apart that no two share a
// neighbor. One may still get another's blame. So retrying then proposes each programmed feed once
// more, further apart, and to failures too, since friction can make a low feed the worse one.
pub table Strategy | spacing: Int {
  bisecting        | 3
  retrying         | 8
}

pub data Proposal { index: Int, feed: Int, seconds_saved: F64 = 0.0 }

// One segment's search. `next` is the feed to try, which is above `works` and at most `ceiling`.
data Bracket { length: F64, works: Int, next: Int, ceiling: Int }

pub type Proposer { strategy: Strategy, brackets: List<Bracket> }

pub fn Proposer.new(strategy: Strategy, programmed: [Segment], slowed: [Segment]) -> Proposer {
  brackets = List.filled_by(programmed.size, i => {
    Segment { shape, feed, .. } = programmed[i]
    Bracket { length: shape.length(), works: slowed[i].feed, next: feed, ceiling: feed }
  })

  Proposer { strategy, brackets }
}

// Returns the next round in path order, or nothing when the search is over. Of two neighbors, the
// one with more to gain goes first, since it may use up the tolerance that they share.
pub fn Proposer.propose(self, failures: Set<Int>) -> List<Proposal> {
  var worthwhile = List<Proposal>()
  for index, bracket in @brackets {
    works = F64(bracket.works)
    next = F64(bracket.next)
    seconds_saved = 60.0 * (bracket.length / works - bracket.length / next)
    is_worthwhile = if failures.has(index) {
      @strategy == :retrying and next > works
    } else {
      next >= works * min_speedup and seconds_saved >= min_seconds_saved
    }

    if is_worthwhile {
      worthwhile.push(Proposal { index, feed: bracket.next, seconds_saved })
    }
  }

  var round = List<Proposal>(), too_close = Set<Int>()
  for proposal in worthwhile.sorted_by(proposal => -proposal.seconds_saved) {
    if too_close.has(proposal.index) { continue }
    round.push(proposal)
    for offset in 1 - @strategy.spacing..@strategy.spacing {
      too_close.add(proposal.index + offset)
    }
  }

  round.sorted_by(proposal => proposal.index)
}

// Takes the segments that a round pushed out of tolerance, and blames each on the nearest proposal.
// Returns the proposals that got no blame.
pub fn Proposer.learn(edit self, round: [Proposal], harmed: [Int]) -> List<Proposal> {
  blamed = Set.of(harmed.filter_map(index => {
    round.min_by(proposal => (proposal.index - index).abs())?.index
  }))

  for proposal in round {
    edit bracket = @brackets[proposal.index]
    if blamed.has(proposal.index) {
      bracket.ceiling = proposal.feed
    } else {
      bracket.works = proposal.feed
    }

    bracket.next = match @strategy {
      :bisecting => (bracket.works * bracket.ceiling).isqrt()
      :retrying => bracket.works
    }
  }

  round.filter(proposal => not blamed.has(proposal.index))
}
