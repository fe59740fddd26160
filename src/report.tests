import ./division { Piece }
import ./job { Millimeters }
import ./job_file
import ./samples { job_head }
import ./simulation { Outcome }

test "a divided segment has a row for each piece, and counts once" {
  path = "line x=9 y=0 feed=900\n\nline x=9 y=9 feed=900\nline x=0 y=9 feed=900"
  job = job_file.parse(job_head.replace("goal", "goal zone=3") + path)
  pieces = [
    Piece { segment: 0, from: 0, until: 3, feed: 900 },
    Piece { segment: 1, from: 0, until: 1, feed: 500 },
    Piece { segment: 1, from: 1, until: 2, feed: 900 },
    Piece { segment: 1, from: 2, until: 3, feed: 300 },
    Piece { segment: 2, from: 0, until: 3, feed: 300 },
  ]

  errors: List<Millimeters> = [0.01, 0.02, 0.03, 0.06, 0.07]
  before = Attempt {
    path: pieces.map(piece => Piece { ..piece, feed: 900 }.as_segment(job)),
    outcome: Outcome { errors: errors.map(error => error + 0.1), seconds: 1.0 },
  }

  after = Attempt {
    path: pieces.map(piece => piece.as_segment(job)),
    outcome: Outcome { errors, seconds: 2.0 },
  }

  expect describe(job, Revision { before, after }) == """
      #  shape   to x   to y  feed   error  new feed  new error  result
      1  line   9.000  0.000   900  0.1100       900     0.0100  kept
    2.1  line   9.000  3.000   900  0.1200       500     0.0200  slowed
    2.2  line   9.000  6.000   900  0.1300       900     0.0300  kept
    2.3  line   9.000  9.000   900  0.1600       300     0.0600  FAILED
      3  line   0.000  9.000   900  0.1700       300     0.0700  FAILED

    Slowed 2 of 3 segments.
    Cycle time: 2.000 s (was 1.000 s)
    FAILED: segment 2.3 (input line 8) is off by 0.0600 mm at 300 mm/min, and the tolerance is 0.0500 mm.
    FAILED: segment 3 (input line 9) is off by 0.0700 mm at 300 mm/min, and the tolerance is 0.0500 mm.

    """
}
