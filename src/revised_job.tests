import ./job { Feed }
import ./job_file
import ./revision { Attempt }
import ./samples { job_head }
import ./simulation { Outcome }

// Divides each of the job's segments into equal rows, one for each of its new feeds.
fn revision_of(input: [u8], feeds: [List<Feed>]) -> Revision {
  var before = List<Segment>(), after = List<Segment>()
  for i, segment in job_file.parse(input).path {
    count = F64(feeds[i].size)
    for piece, feed in feeds[i] {
      shape = segment.shape.part(F64(piece) / count, F64(piece + 1) / count)
      before.push(Segment { ..segment, shape })
      after.push(Segment { ..segment, shape, feed })
    }
  }

  outcome = Outcome { errors: [], seconds: 0.0 }
  Revision { before: Attempt { path: before, outcome }, after: Attempt { path: after, outcome } }
}

// Returns what becomes of a path that starts at the origin.
fn rewritten(path: Str, feeds: [List<Feed>]) -> Text {
  input = job_head + path
  output = rewrite(input, revision_of(input, feeds))
  expect output.starts_with(job_head)
  output[job_head.size..].utf8_lossy()
}

test "a slowed segment has a line for each row, and the others are left as they are" {
  path = " line y=0  x=9 feed=900 \n\n# top\n\tline feed=900 x=9 y=10\nline x=0 y=1e1 feed=+900"
  expect rewritten(path, [[900], [900, 500, 900], [900]])
    == " line y=0  x=9 feed=900 \n\n# top\n"
      + "line x=9.000 y=3.333 feed=900\n"
      + "line x=9.000 y=6.667 feed=500\n"
      + "line x=9.000 y=10.000 feed=900\n"
      + "line x=0 y=1e1 feed=+900"
}

test "the comment follows the first new line, and each ends as the replaced one did" {
  (tail, first, second) = each(
    ("", "\n", "\n"),
    (" \t\n", "\n", "\n"),
    ("\r\n", "\r\n", "\r\n"),
    ("\r", "\n", "\n"),
    ("#", " #\n", "\n"),
    ("\t # a # b \r\n", " # a # b \r\n", "\r\n"),
    ("# a\rb\n", " # a\rb\n", "\n"),
    ("# a\r\r\n", " # a\r\r\n", "\r\n"),
    ("# a\r", " # a\r\n", "\n"),
  )

  expect rewritten("line x=2 y=0 feed=900{tail}", [[900, 500]])
    == "line x=1.000 y=0.000 feed=900{first}line x=2.000 y=0.000 feed=500{second}"
}

test "a byte order mark and comments that aren't UTF-8 come back as they were" {
  comment: List<u8> = ['#', 0xdf, 0, 0x1b, 0xff, 0xe4, '\n']
  head = concat(["\u{feff}", comment, job_head])
  input = concat([head, "line x=2 y=0 feed=900", comment, comment])
  expect rewrite(input, revision_of(input, [[500]]))
    == concat([head, "line x=2.000 y=0.000 feed=500 ", comment, comment])
}

test "an arc's rows have their own sweeps, and no number is -0.000" {
  path = "arc center_x=-0.0004 center_y=-2 degrees=-360 feed=900\nline x=5 y=-0.0001 feed=900"
  expect rewritten(path, [[500, 900], [500]]) == """
    arc center_x=0.000 center_y=-2.000 degrees=-180.000 feed=500
    arc center_x=0.000 center_y=-2.000 degrees=-180.000 feed=900
    line x=5.000 y=0.000 feed=500

    """
}

test "a sweep that's halfway between two numbers is rounded away from zero, as a coordinate is" {
  sign = each("", "-")
  for whole in 0..360 {
    expect rewritten("arc center_x=0 center_y=5 degrees={sign}{whole}.8125 feed=900", [[500]])
      == "arc center_x=0.000 center_y=5.000 degrees={sign}{whole}.813 feed=500\n"
  }
}
