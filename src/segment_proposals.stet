// Slowing goes too far when a segment only strayed because of its neighbor, as a long line does
// after a tight fillet. This proposes raises that give feed back. It decides nothing, since the
// segment search tries each of them.
import ./job { Segment }
import ./segment_trials { Raise }

// A raise has to be worth a round. The second limit also keeps a run of tiny segments, which are
// too short to reach a higher feed anyway, from getting feeds that jump up and down.
const min_speedup = 1.02
const min_seconds_saved = 0.02

// Bisecting starts at the programmed feed, with raises just far enough apart that no two share a
// neighbor. One may still get another's blame. So retrying then proposes each programmed feed once
// more, further apart, and to failures too, since friction can make a low feed the worse one.
pub table Strategy | spacing: Int {
  bisecting        | 3
  retrying         | 8
}

// One segment's search. `next` is the feed to try, which is above `works` and at most `ceiling`.
data Bracket { length: F64, works: Int, next: Int, ceiling: Int }

fn Bracket.seconds_saved(self) -> F64 { 60.0 * (@length / F64(@works) - @length / F64(@next)) }

fn Bracket.is_worth_a_round(self) -> Bool {
  F64(@next) >= F64(@works) * min_speedup and @seconds_saved() >= min_seconds_saved
}

pub type Proposer { strategy: Strategy, brackets: List<Bracket> }

pub fn Proposer.new(strategy: Strategy, programmed: [Segment], slowed: [Segment]) -> Proposer {
  brackets = List.filled_by(programmed.size, i => {
    Segment { shape, feed, .. } = programmed[i]
    Bracket { length: shape.length(), works: slowed[i].feed, next: feed, ceiling: feed }
  })

  Proposer { strategy, brackets }
}

// Returns the next round in path order, or nothing when the search is over. Of two neighbors, the
// one with more to gain goes first, since it may use up the tolerance that they share.
pub fn Proposer.propose(self, failures: Set<Int>) -> List<Raise> {
  var worthwhile = List<Int>()
  for index, bracket in @brackets {
    is_worthwhile = if failures.has(index) {
      @strategy == :retrying and bracket.next > bracket.works
    } else {
      bracket.is_worth_a_round()
    }

    if is_worthwhile { worthwhile.push(index) }
  }

  var round = List<Raise>(), too_close = Set<Int>()
  for index in worthwhile.sorted_by(index => -@brackets[index].seconds_saved()) {
    if too_close.has(index) { continue }
    round.push(Raise { index, feed: @brackets[index].next })
    for offset in 1 - @strategy.spacing..@strategy.spacing { too_close.add(index + offset) }
  }

  round.sorted_by(raise => raise.index)
}

// Takes the segments that a round pushed out of tolerance, and blames each on the nearest raise.
// Returns the raises that got no blame.
pub fn Proposer.learn(edit self, round: [Raise], harmed: [Int]) -> List<Raise> {
  blamed = Set.of(harmed.filter_map(index => {
    round.min_by(raise => (raise.index - index).abs())?.index
  }))

  for raise in round {
    edit bracket = @brackets[raise.index]
    if blamed.has(raise.index) { bracket.ceiling = raise.feed } else { bracket.works = raise.feed }

    bracket.next = match @strategy {
      :bisecting => (bracket.works * bracket.ceiling).isqrt()
      :retrying => bracket.works
    }
  }

  round.filter(raise => not blamed.has(raise.index))
}
