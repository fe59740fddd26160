// What the command prints.
import unicode
import ./geometry { Shape }
import ./job { Job, Segment }
import ./revision { Attempt, Revision }

pub fn describe(job: Job, revised: Revision) -> Text {
  claim result.ends_with(verdict(job, revised.after))

  Revision { before, after, .. } = revised
  slowed = revised.slowed_lines().size
  lines: List<Text> = [
    segment_table(job, revised),
    "Slowed {slowed.with_commas()} of {job.path.size.with_noun("segment", "segments")}.",
    "Cycle time: {after.outcome.seconds.to_fixed(3)} s (was {before.outcome.seconds.to_fixed(3)} s)",
    verdict(job, after),
  ]

  lines.join("\n")
}

// Returns "4" for a segment in one piece, and "4.1", "4.2" and so on for one that's divided. The
// pieces of a segment are the rows from its input line.
fn row_numbers(rows: [Segment]) -> List<Text> {
  var numbers = List<Text>()
  for segment, pieces in rows.chunks_by(row => row.line_number) {
    for piece in 1..=pieces.size {
      numbers.push(if pieces.size == 1 { "{segment + 1}" } else { "{segment + 1}.{piece}" })
    }
  }

  numbers
}

fn segment_table(job: Job, revised: Revision) -> Text {
  Revision { before, after, .. } = revised
  numbers = row_numbers(after.path)
  var results: List<Text> = List.filled_by(after.path.size, i => {
    if revised.is_slowed(i) { "slowed" } else { "kept" }
  })

  for i in after.offenders(job) { results[i] = "FAILED" }

  var rows: List<List<Text>> = [
    ["#", "shape", "to x", "to y", "feed", "error", "new feed", "new error", "result"],
  ]
  for i, segment in after.path {
    end = segment.shape.point_at(1.0)
    rows.push([
      numbers[i],
      shape_name(segment.shape),
      coordinate(end.x),
      coordinate(end.y),
      "{before.path[i].feed}",
      "{before.outcome.errors[i]}",
      "{segment.feed}",
      "{after.outcome.errors[i]}",
      results[i],
    ])
  }

  unicode.format_table(rows, [:right, :left, :right, :right, :right, :right, :right, :right])
}

fn shape_name(shape: Shape) -> Text {
  match shape {
    :line(_) => "line"
    :arc(_) => "arc"
  }
}

// An arc may end a hair below zero, which shouldn't print as -0.000, here or in the revised job.
pub fn coordinate(value: F64) -> Text {
  if value.abs() < 0.0005 { "0.000" } else { value.to_fixed(3) }
}

fn verdict(job: Job, after: Attempt) -> Text {
  // Any rows that are out of tolerance are named in order, and then nothing else is said.
  claim if after.outcome.errors.any(error => error > job.tolerance) {
    numbers = row_numbers(after.path)
    result.bytes == after.offenders(job).flat_map(i => failure_line(job, after, numbers, i).bytes)
  }

  if after.offenders(job).is_empty() { return "Every segment is within {job.tolerance} mm.\n" }
  failure_lines(job, after)
}

pub fn failure_lines(job: Job, after: Attempt) -> Text {
  spec names = row_numbers(after.path)
  claim result.bytes == after.offenders(job).flat_map(i => failure_line(job, after, names, i).bytes)

  numbers = row_numbers(after.path)
  var text = ""
  for i in after.offenders(job) { text.add(failure_line(job, after, numbers, i)) }
  text
}

fn failure_line(job: Job, after: Attempt, numbers: [Text], index: Int) -> Text {
  segment = after.path[index]
  "FAILED: segment {numbers[index]} (input line {segment.line_number}) "
    + "is off by {after.outcome.errors[index]} mm at {segment.feed} mm/min, "
    + "and the tolerance is {job.tolerance} mm.\n"
}
