// Writes the job file again with its new feeds. It works on bytes, since a comment may be in any
// encoding.
import ./job { Segment }
import ./report { coordinate }
import ./revision { Revision }

// `revised` is the revision of the job that `input` holds.
pub fn rewrite(input: [u8], revised: Revision) -> List<u8> {
  slowed = revised.slowed_lines()
  rows = revised.after.path.group_by(row => row.line_number)
  var output = List<u8>()
  for index, line in input.split_inclusive('\n') {
    line_number = index + 1
    if slowed.has(line_number) {
      output.extend(replacement(line, rows[line_number]))
    } else {
      output.extend(line)
    }
  }

  output
}

// `line` includes its ending, if it has one.
fn replacement(line: [u8], rows: [Segment]) -> List<u8> {
  ending = if line.ends_with("\r\n") { "\r\n" } else { "\n" }
  comment = (line.strip_suffix(ending) else line).cut('#').1
  var output = List<u8>()
  for i, row in rows {
    output.extend(row_text(row))
    if i == 0 and comment is some(words) { output.extend(concat([" #", words])) }
    output.extend(ending)
  }

  output
}

fn row_text(row: Segment) -> Text {
  match row.shape {
    :line(_) => {
      end = row.shape.point_at(1.0)
      "line x={coordinate(end.x)} y={coordinate(end.y)} feed={row.feed}"
    }
    :arc(curve) => {
      // The trip through radians mustn't decide which way a sweep such as 2.8125° is rounded.
      degrees = curve.sweep.to_degrees().round_to(12)
      "arc center_x={coordinate(curve.center.x)} center_y={coordinate(curve.center.y)} "
        + "degrees={coordinate(degrees)} feed={row.feed}"
    }
  }
}
