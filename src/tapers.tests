import ./job { Feed }
import ./samples { job_of, path_of }

// Makes a job of lines of 1 mm, programmed at 7000, and the same path at these feeds.
fn slowed_to(feeds: [Feed]) -> (Job, List<Segment>) {
  path = path_of([List.filled_by(feeds.size, i => "line x={i + 1} y=0 feed=7000").join("\n")])
  (job_of(path), List.filled_by(path.size, i => Segment { ..path[i], feed: feeds[i] }))
}

fn proposed(feeds: [Feed], source: Int, offender: Int) -> List<(Int, Int)> {
  (job, path) = slowed_to(feeds)
  var spread = Spread(job, job.path, [source])
  spread.propose(job, path, Set.of([offender]))
    .flat_map(taper => { taper.raises.map(raise => (raise.index, raise.feed)) })
}

test "a taper leads from the slow end to the fast one, whichever way the slowing has spread" {
  // In millions, the squares are 49, then 41, 25 and 9 in the middle of each line, and then 1.
  expect proposed([7000, 1000, 1000, 1000, 1000, 500], 5, 1) == [(1, 6403), (2, 5000), (3, 3000)]
  expect proposed([500, 1000, 1000, 1000, 1000, 7000], 0, 4) == [(2, 3000), (3, 5000), (4, 6403)]
}

test "slowing that's short, has stopped or has nowhere to spread isn't tapered" {
  expect proposed([7000, 1000, 1000, 1000, 500], 4, 1).is_empty()
  expect proposed([7000, 1000, 1000, 1000, 1000, 500], 5, 5).is_empty()
  expect proposed([7000, 100, 1000, 1000, 1000, 500], 5, 1).is_empty()
  expect proposed([1000, 1000, 1000, 1000, 1000, 500], 5, 0).is_empty()
}

test "tapers that don't help are proposed ever more seldom" {
  (job, path) = slowed_to([7000, 1000, 1000, 1000, 1000, 500])
  var spread = Spread(job, job.path, [5]), count = 0
  for _ in 0..10_000 { count += spread.propose(job, path, Set.of([1])).size }
  expect 50 < count < 100
}
