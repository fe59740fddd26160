import vectors { vec2 }
import ./job { Feed }
import ./job_file
import ./revision { Attempt }
import ./samples { job_head, stopping_table }
import ./simulation { Outcome }
import ./zone_search

// Divides each of the job's segments into equal rows, one for each of its new feeds.
fn revision_of(input: [u8], feeds: [List<Feed>]) -> Revision {
  var before = List<Segment>(), after = List<Segment>()
  for i, segment in job_file.parse(input).path {
    count = F64(feeds[i].size)
    for piece, feed in feeds[i] {
      shape = segment.shape.part(F64(piece) / count, F64(piece + 1) / count)
      before.push(Segment { ..segment, shape })
      after.push(Segment { ..segment, shape, feed })
    }
  }

  outcome = Outcome { errors: [], seconds: 0.0 }
  Revision { before: Attempt { path: before, outcome }, after: Attempt { path: after, outcome } }
}

// Returns what becomes of a path that starts at the origin.
fn rewritten(path: Str, feeds: [List<Feed>]) -> Text {
  input = job_head + path
  output = rewrite(input, revision_of(input, feeds))
  expect output.starts_with(job_head)
  output[job_head.size..].utf8_lossy()
}

test "a slowed segment has a line for each row, and the others are left as they are" {
  path = " line y=0  x=9 feed=900 \n\n# top\n\tline feed=900 x=9 y=10\nline x=0 y=1e1 feed=+900"
  expect rewritten(path, [[900], [900, 500, 900], [900]])
    == " line y=0  x=9 feed=900 \n\n# top\n"
      + "line x=9.000 y=3.333333333 feed=900\n"
      + "line x=9.000 y=6.666666667 feed=500\n"
      + "line x=9.000 y=10.000 feed=900\n"
      + "line x=0 y=1e1 feed=+900"
}

test "the comment follows the first new line, and each ends as the replaced one did" {
  (tail, first, second) = each(
    ("", "\n", "\n"),
    (" \t\n", "\n", "\n"),
    ("\r\n", "\r\n", "\r\n"),
    ("\r", "\n", "\n"),
    ("#", " #\n", "\n"),
    ("\t # a # b \r\n", " # a # b \r\n", "\r\n"),
    ("# a\rb\n", " # a\rb\n", "\n"),
    ("# a\r\r\n", " # a\r\r\n", "\r\n"),
    ("# a\r", " # a\r\n", "\n"),
  )

  expect rewritten("line x=2 y=0 feed=900{tail}", [[900, 500]])
    == "line x=1.000 y=0.000 feed=900{first}line x=2.000 y=0.000 feed=500{second}"
}

test "a byte order mark and comments that aren't UTF-8 come back as they were" {
  comment: List<u8> = ['#', 0xdf, 0, 0x1b, 0xff, 0xe4, '\n']
  head = concat(["\u{feff}", comment, job_head])
  input = concat([head, "line x=2 y=0 feed=900", comment, comment])
  expect rewrite(input, revision_of(input, [[500]]))
    == concat([head, "line x=2.000 y=0.000 feed=500 ", comment, comment])
}

test "an arc's rows have their own sweeps, and no number is -0.000" {
  path = "arc center_x=-4e-10 center_y=-2 degrees=-360 feed=900\nline x=5 y=-1e-10 feed=900"
  expect rewritten(path, [[500, 900], [500]]) == """
    arc center_x=0.000 center_y=-2.000 degrees=-180.000 feed=500
    arc center_x=0.000 center_y=-2.000 degrees=-180.000 feed=900
    line x=5.000 y=0.000 feed=500

    """
}

test "a sweep comes back as it was entered, despite its trip through radians" {
  sign = each("", "-")
  decimals = each("8125", "000000000001", "999999999999")
  for whole in 1..360 {
    degrees = "{sign}{whole}.{decimals}"
    expect rewritten("arc center_x=0 center_y=5 degrees={degrees} feed=900", [[500]])
      == "arc center_x=0.000 center_y=5.000 degrees={degrees} feed=500\n"
  }
}

test "a number is rounded to 9 decimals, and has no trailing zeros after the third" {
  (entered, printed) = each(
    ("30", "30.000"),
    ("-1e6", "-1000000.000"),
    ("0.25", "0.250"),
    ("20.000400", "20.0004"),
    ("-0.0004", "-0.0004"),
    ("-0", "0.000"),
    ("-0.0000000006", "-0.000000001"),
    ("26.6666666666", "26.666666667"),
    ("9.9999999996", "10.000"),
    ("999999.999999999", "999999.999999999"),
  )

  expect rewritten("line x={entered} y=1 feed=900", [[500]])
    == "line x={printed} y=1.000 feed=500\n"
}

test "a piece gets the decimals that it needs" {
  path = "line x=1 y=0 feed=900\narc center_x=1 center_y=5000 degrees=-1 feed=900 # bow"
  expect rewritten(path, [[500, 900, 500], [500, 900, 500]]) == """
    line x=0.333333333 y=0.000 feed=500
    line x=0.666666667 y=0.000 feed=900
    line x=1.000 y=0.000 feed=500
    arc center_x=1.000 center_y=5000.000 degrees=-0.333333333333 feed=500 # bow
    arc center_x=1.000 center_y=5000.000 degrees=-0.333333333333 feed=900
    arc center_x=1.000 center_y=5000.000 degrees=-0.333333333333 feed=500

    """
}

test "rounding doesn't add up along a chain of arcs" {
  count = each(2, 30)
  path = "arc center_x=0 center_y=100 degrees=10.0004 feed=900\n".repeat(count)
  expect rewritten(path, List.filled(count, [500]))
    == "arc center_x=0.000 center_y=100.000 degrees=10.0004 feed=500\n".repeat(count)
}

test "rounding doesn't shrink a segment to nothing, even one that's kept" {
  expect rewritten("arc center_x=0 center_y=1000 degrees=-0.0004 feed=900", [[500]])
    == "arc center_x=0.000 center_y=1000.000 degrees=-0.0004 feed=500\n"
  expect rewritten("line x=1.0006 y=0 feed=900\nline x=1.0016 y=0 feed=900", [[500], [900]])
    == "line x=1.0006 y=0.000 feed=500\nline x=1.0016 y=0 feed=900"
}

// With these, a generated coordinate is anything from a speck to 10 m.
type Digits = Int where -9_999_999 <= it <= 9_999_999
type Scale = Int where 0 <= it <= 6
type Feeds = List<Feed> where 1 <= it.size <= 7

data Move { x: Digits, y: Digits, scale: Scale, sweep: Digits?, feeds: Feeds }

test "any path reads back as its rows" (moves: List<Move>) {
  var input: Text = job_head, feeds = List<List<Feed>>()
  for move in moves {
    unit = 0.001 / 10.0.powi(move.scale)
    (x, y) = (F64(move.x) * unit, F64(move.y) * unit)
    line = if move.sweep is some(sweep) {
      "arc center_x={x} center_y={y} degrees={F64(sweep) * 36e-6} feed=1000000\n"
    } else {
      "line x={x} y={y} feed=1000000\n"
    }

    // A segment that's too short would be refused.
    job = job_file.parse(input + line) catch _ { continue }
    input.add(line)

    // As in any real revision, pieces are at least 0.1 mm long, and neighbors differ in feed.
    length = job.path[feeds.size].shape.length()
    var pieces = copy move.feeds.first_items((length / 0.1).to_int_clamped(1, 7))
    pieces.dedup()
    feeds.push(pieces)
  }

  if feeds.is_empty() { return }
  revised = revision_of(input, feeds)
  entered = job_file.parse(rewrite(input, revised)).path
  expect entered.size == revised.after.path.size
  for i, row in revised.after.path {
    expect entered[i].feed == row.feed and (entered[i].shape is :arc(_)) == (row.shape is :arc(_))
    expect (entered[i].shape.point_at(1.0) - row.shape.point_at(1.0)).length() <= 1e-6
  }
}

// Cuts the printed job at its own feeds. Its path, cycle time and errors have to be the table's, to
// within one in the last digit that the table shows.
fn expect_cuts_as_checked(input: Str) {
  job = job_file.parse(input)
  revised = zone_search.revise(job)
  entered = job_file.parse(rewrite(input, revised)).path
  outcome = simulation.cut(job.machine, entered)
  expect entered.size == revised.after.path.size
  expect outcome.seconds.is_near(revised.after.outcome.seconds, 0.001)
  for i, row in revised.after.path {
    expect (entered[i].shape.point_at(1.0) - row.shape.point_at(1.0)).length() <= 0.001
    expect (outcome.errors[i].units - revised.after.outcome.errors[i].units).abs() <= 1
  }
}

test "a short piece of a diagonal isn't printed with a kink" {
  goal = "goal tolerance=0.03 min_feed=500 zone=0.2\n"
  expect_cuts_as_checked(goal + stopping_table + "line x=-18 y=2 feed=6000\nline x=3 y=7 feed=6000")
}

test "a divided circle comes back closed" {
  input = job_head + "arc center_x=0 center_y=150 degrees=360 feed=900"
  output = rewrite(input, revision_of(input, [[500, 900, 500, 900, 500, 900, 500]]))
  expect job_file.parse(output).path[6].shape.point_at(1.0).length() < 1e-9
}

type Tenths = Int where -60 <= it <= 60
type Sevenths = Int where -14 <= it <= 14 and it != 0
type ZoneTenths = Int where 1 <= it <= 15

// The offset leads to a line's end or an arc's center. Dividing it by 7 gives numbers that no
// decimals can hold.
data Cut { right: Tenths, up: Tenths, half_turns: Sevenths?, is_divided: Bool }
  where right != 0 or up != 0

type Cuts = List<Cut> where 1 <= it.size <= 3

test "any printed job cuts as it was checked" (cuts: Cuts, zone: ZoneTenths?) {
  set_time_limit(120s)
  var input = "goal tolerance=0.03 min_feed=800", at = vec2(0.0, 0.0)
  if zone is some(tenths) { input.add(" zone={F64(tenths) / 10.0}") }
  input.add("\n" + stopping_table)
  for Cut { right, up, half_turns, is_divided } in cuts {
    to = at + vec2(F64(right), F64(up)) / (if is_divided { 7.0 } else { 10.0 })
    input.add(
      if half_turns is some(sevenths) {
        "arc center_x={to.x} center_y={to.y} degrees={F64(sevenths) * 180.0 / 7.0} feed=6000\n"
      } else {
        "line x={to.x} y={to.y} feed=6000\n"
      }
    )

    at = job_file.parse(input).path.last()?.shape.point_at(1.0) else panic("it has a segment")
  }

  expect_cuts_as_checked(input)
}

// Here even the ninth decimal can decide whether the tool stops. Along an axis, a drawing in whole
// micrometers has such joints wherever a line rises by one in 1 mm.
test "a joint that's all but a corner is the same in the printed job" {
  set_time_limit(120s)
  length = each(1.0, 2.0, 3.0)
  (zone, rise) =
    each((" zone=0.14", 0.001), (" zone=0.3", 0.001), ("", 0.001_000_000_45), ("", 0.001_000_000_3))

  expect_cuts_as_checked(
    "goal tolerance=0.03 min_feed=500{zone}\n{stopping_table}line x=10 y=0 feed=6000\n"
      + "line x={10.0 + length} y={rise * length} feed=6000\nline x=12 y=5 feed=6000"
  )
}
