import ./samples { path_of }

// Makes a search over lines that end at these x, which were slowed from 6000 to 1000.
fn search_over(ends: [F64]) -> Search {
  programmed = path_of([ends.map(x => "line x={x} y=0 feed=6000").join("\n")])
  Search(programmed, programmed.map(segment => Segment { ..segment, feed: 1000 }))
}

test "the longer of two neighbors goes first, and failures and specks are left out" {
  search = search_over([10.0, 110.0, 120.0, 130.0, 140.0, 140.1, 140.2, 140.3])
  expect search.propose(Set()).map(proposal => proposal.index) == [1, 4]
  expect search.propose(Set.of([1])).map(proposal => proposal.index) == [0, 3]
}

test "the search ends within 5% of the highest feed that works" {
  limit = each(1000, 1100, 2500, 5900, 6000)
  var search = search_over([500.0]), best = 1000
  for _ in 0..8 {
    round = search.propose(Set())
    harmed = round.filter(proposal => proposal.feed > limit).map(proposal => proposal.index)
    for proposal in search.learn(round, harmed) { best = proposal.feed }
  }

  expect search.propose(Set()).is_empty()
  expect limit * 95 / 100 <= best <= limit
}
