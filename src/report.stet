// What the command prints.
import unicode
import ./geometry { Shape }
import ./job { Job }
import ./revision { Revision }

pub fn describe(job: Job, revised: Revision) -> Text {
  Revision { before, after } = revised
  slowed = List.filled_by(job.path.size, i => is_slowed(revised, i)).count(is_so => is_so)
  lines: List<Text> = [
    segment_table(job, revised),
    "Slowed {slowed.with_commas()} of {job.path.size.with_noun("segment", "segments")}.",
    "Cycle time: {after.outcome.seconds.to_fixed(3)} s (was {before.outcome.seconds.to_fixed(3)} s)",
    verdict(job, after),
  ]

  lines.join("\n")
}

fn is_slowed(revised: Revision, index: Int) -> Bool {
  revised.after.path[index].feed < revised.before.path[index].feed
}

fn segment_table(job: Job, revised: Revision) -> Text {
  Revision { before, after } = revised
  var results: List<Text> = List.filled_by(job.path.size, i => {
    if is_slowed(revised, i) { "slowed" } else { "kept" }
  })

  for i in after.offenders(job) { results[i] = "FAILED" }

  var rows: List<List<Text>> = [
    ["#", "shape", "to x", "to y", "feed", "error", "new feed", "new error", "result"],
  ]
  for i, segment in after.path {
    end = segment.shape.point_at(1.0)
    rows.push([
      "{i + 1}",
      shape_name(segment.shape),
      coordinate(end.x),
      coordinate(end.y),
      "{before.path[i].feed}",
      "{before.outcome.errors[i]}",
      "{segment.feed}",
      "{after.outcome.errors[i]}",
      results[i],
    ])
  }

  unicode.format_table(rows, [:right, :left, :right, :right, :right, :right, :right, :right])
}

fn shape_name(shape: Shape) -> Text {
  match shape {
    :line(_) => "line"
    :arc(_) => "arc"
  }
}

// An arc may end a hair below zero, which shouldn't print as -0.000.
fn coordinate(value: F64) -> Text {
  if value.abs() < 0.0005 { "0.000" } else { value.to_fixed(3) }
}

fn verdict(job: Job, after: revision.Attempt) -> Text {
  failures = after.offenders(job)
  if failures.is_empty() { return "Every segment is within {job.tolerance} mm.\n" }

  var text = ""
  for i in failures {
    segment = after.path[i]
    text.add("FAILED: segment {i + 1} (input line {segment.line_number}) ")
    text.add("is off by {after.outcome.errors[i]} mm at {segment.feed} mm/min, ")
    text.add("and the tolerance is {job.tolerance} mm.\n")
  }

  text
}
