import ./samples { Strokes, drawn_path, job_of, path_of }

fn steps_in(shape: Str, zone: F64?) -> Int {
  step_count(job_of(path_of(["{shape} feed=600"]), zone: zone), 0)
}

test steps_in {
  "line x=50 y=0", none                            => 1
  "line x=50 y=0", 10_000.0                        => 1
  "line x=50 y=0", 25.001                          => 1
  "line x=50 y=0", 25.000_001_1                    => 1
  "line x=50 y=0", 25.000_000_9                    => 2
  "line x=30 y=40", 15.0                           => 3
  "line x=0.3 y=0", 0.1                            => 3
  "line x=1e4 y=0", 0.1                            => 100_001
  "arc center_x=0 center_y=-20 degrees=-180", 12.0 => 5
}

type Position = Int where 0 <= it < 5
type SmallFeed = Int where 1 <= it <= 4
data Change { segment: Position, first: Position, last: Position, feed: SmallFeed }

test "changes give the fewest pieces with those feeds" (batches: List<(List<Change>, SmallFeed)>) {
  lines = List.filled_by(5, i => "line x={5 * (i + 1)} y=0 feed=3")
  job = job_of(path_of([lines.join("\n")]), min_feed: 1, zone: 1.0)
  var pieces = undivided(job, job.path), feeds = List.filled(25, 3)
  for (batch, cap) in batches {
    // Each round first lowers the feeds to a cap, and then raises some.
    capped = rows_of(job, pieces).map(row => Segment { ..row, feed: min(row.feed, cap) })
    pieces = with_feeds(job, pieces, capped)
    feeds = feeds.map(feed => min(feed, cap))
    var changes = List<Piece>()
    for Change { segment, first, last, feed } in batch.sorted_by(one => (one.segment, one.first)) {
      if changes.any(other => other.segment == segment and other.until > first) { continue }
      changes.push(Piece { segment, from: first, until: max(first, last) + 1, feed })
      for step in first..=max(first, last) {
        feeds[5 * segment + step] = max(feeds[5 * segment + step], min(feed, 3))
      }
    }

    pieces = with_raises(job, pieces, changes)
    var expected = List<(Int, Int, Int)>()
    for step, feed in feeds {
      if step % 5 == 0 or feed != feeds[step - 1] { expected.push((step, step, feed)) }
      expected[expected.size - 1].1 = step + 1
    }

    expect expected == pieces.map(piece => {
      (5 * piece.segment + piece.from, 5 * piece.segment + piece.until, Int(piece.feed))
    })
  }
}

test "a piece runs exactly along its steps" (strokes: Strokes, first: u8, more: u8) {
  job = job_of(drawn_path(strokes), min_feed: 1, zone: 0.1)
  for segment, whole in job.path {
    steps = step_count(job, segment)
    from = Int(first) % steps
    until = min(from + 1 + Int(more), steps)
    row = Piece { segment, from, until, feed: 7 }.as_segment(job)
    expect row.feed == 7 and row.line_number == whole.line_number
    expect (row.shape is :arc(_)) == (whole.shape is :arc(_))
    for fraction in [0.0, 0.3, 1.0] {
      along = (F64(from) + fraction * F64(until - from)) / F64(steps)
      expect (row.shape.point_at(fraction) - whole.shape.point_at(along)).length() < 1e-9
    }
  }
}

test "a piece of an arc that's a whole number of degrees has the sweep that one would enter" {
  degrees = each(60, 120, -180, 270, 360)
  job = job_of(
    path_of(["arc center_x=57.3 center_y=0 degrees={degrees} feed=600"]),
    min_feed: 1,
    zone: 1.0,
  )
  for from in 0..=degrees.abs() - 45 {
    shape = Piece { segment: 0, from, until: from + 45, feed: 600 }.as_segment(job).shape
    expect shape is :arc(curve) and curve.sweep == F64(45 * degrees.sign()).to_radians()
  }
}
