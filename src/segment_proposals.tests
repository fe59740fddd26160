import ./job { Feed }
import ./samples { path_of }

// Makes a proposer for lines that end at these x, which were slowed from 6000 to 1000.
fn proposer_for(ends: [F64], strategy: Strategy = :bisecting) -> Proposer {
  programmed = path_of([ends.map(x => "line x={x} y=0 feed=6000").join("\n")])
  Proposer(strategy, programmed, programmed.map(segment => Segment { ..segment, feed: 1000 }))
}

test "the longer of two neighbors goes first, and failures and specks are left out" {
  proposer = proposer_for([10.0, 110.0, 120.0, 130.0, 140.0, 140.1, 140.2, 140.3])
  expect proposer.propose(Set()).map(raise => raise.index) == [1, 4]
  expect proposer.propose(Set.of([1])).map(raise => raise.index) == [0, 3]
}

test "retrying proposes each programmed feed once, far apart, and to a failure however short" {
  var proposer = proposer_for([10.0, 20.0, 20.1, 20.2, 20.3, 20.4, 20.5, 20.6, 30.0], :retrying)
  var rounds = List<List<(Int, Int)>>()
  for _ in 0..4 {
    round = proposer.propose(Set.of([4]))
    rounds.push(round.map(raise => (raise.index, raise.feed)))
    _ = proposer.learn(round, [4])
  }

  expect rounds == [[(0, 6000), (8, 6000)], [(1, 6000)], [(4, 6000)], []]
}

test "the search ends within 5% of the highest feed that works" {
  limit = each(1000, 1100, 2500, 5900, 6000)
  var proposer = proposer_for([500.0]), best = 1000
  for _ in 0..8 {
    round = proposer.propose(Set())
    harmed = round.filter(raise => raise.feed > limit).map(raise => raise.index)
    for raise in proposer.learn(round, harmed) { best = raise.feed }
  }

  expect proposer.propose(Set()).is_empty()
  expect limit * 95 / 100 <= best <= limit
}

test "a raise's gain is the time that the segment would save at its feed" {
  // 100 mm takes 6 s at 1000 mm/min, and 1 s at 6000.
  proposer = proposer_for([100.0])
  expect proposer.propose(Set()) == [Raise { index: 0, feed: 6000 }]
  expect proposer.brackets[0].seconds_saved().round_to(9) == 5.0
}

test "harm is blamed on the nearest raise alone" {
  var proposer = proposer_for([10.0, 20.0, 30.0, 40.0, 50.0, 60.0, 70.0])
  round = proposer.propose(Set())
  expect round.map(raise => raise.index) == [0, 3, 6]

  (harmed, harmless) = each((1, [3, 6]), (2, [0, 6]), (4, [0, 6]), (5, [0, 3]))
  expect proposer.learn(round, [harmed]).map(raise => raise.index) == harmless
}

// A real error can rise and fall with the feed, so these verdicts follow no pattern.
test "the search ends whatever the trials say" (
  strategy: Strategy,
  slowed: Feed,
  verdicts: [Bool; 11],
) {
  programmed = path_of(["line x=1e6 y=0 feed=1000000"])
  var proposer = Proposer(strategy, programmed, [Segment { ..programmed[0], feed: slowed }])
  for is_harmed in verdicts {
    round = proposer.propose(Set())
    _ = proposer.learn(round, round.filter(_ => is_harmed).map(raise => raise.index))
  }

  expect proposer.propose(Set()).is_empty()
}
