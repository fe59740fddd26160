// Writes the job file again with its new feeds. It works on bytes, since a comment may be in any
// encoding.
import ./geometry { point_places, sweep_places }
import ./job { Segment }
import ./report
import ./revision { Revision }

// What's printed for the input line at this index.
spec fn printed_line(lines: [[u8]], index: Int, revised: Revision) -> [u8] {
  line = lines.get(index) else return []
  if not revised.slows_line(index + 1) { return line }
  replacement(line, revised.after.path.filter(row => row.line_number == index + 1))
}

spec fn printed_job(lines: [[u8]], revised: Revision) -> [u8] {
  range_list(0, lines.size).flat_map(index => printed_line(lines, index, revised))
}

// `revised` is the revision of the job that `input` holds.
pub fn rewrite(input: [u8], revised: Revision) -> List<u8> {
  claim result == printed_job(lines_of(input), revised)

  // A job in which nothing is slowed comes back byte for byte.
  claim if every line_number: Int { not revised.slows_line(line_number) } { result == input }

  slowed = revised.slowed_lines()
  rows = revised.after.path.group_by(row => row.line_number)
  lines = lines_of(input)
  var output = List<u8>()
  for index, line in lines {
    invariant output == range_list(0, index).flat_map(done => printed_line(lines, done, revised))
    invariant if every line_number: Int { not revised.slows_line(line_number) } {
      output == lines[..index].flat_map(done => done)
    }

    line_number = index + 1
    if slowed.has(line_number) {
      output.extend(replacement(line, rows[line_number]))
    } else {
      output.extend(line)
    }
  }

  output
}

// Each line keeps its ending. `split_inclusive` does the same, but doesn't claim that no byte is
// lost.
fn lines_of(input: [u8]) -> List<[u8]> {
  claim result.flat_map(line => line) == input
  claim every i, line in result {
    line.find('\n') == line.size - 1 or (i == result.size - 1 and not line.has('\n'))
  }

  var lines = List<[u8]>(), from = 0
  while from < input.size {
    invariant every i, line in lines {
      line.find('\n') == line.size - 1
        or (from == input.size and i == lines.size - 1 and not line.has('\n'))
    }

    until = if input[from..].find('\n') is some(at) { from + at + 1 } else { input.size }
    lines.push(input[from..until])
    from = until
  }

  lines
}

// `line` includes its ending, if it has one.
fn replacement(line: [u8], rows: [Segment]) -> List<u8> {
  ending = if line.ends_with("\r\n") { "\r\n" } else { "\n" }
  comment = (line.strip_suffix(ending) else line).cut('#').1
  var output = List<u8>()
  for i, row in rows {
    output.extend(row_text(row))
    if i == 0 and comment is some(words) { output.extend(concat([" #", words])) }
    output.extend(ending)
  }

  output
}

fn row_text(row: Segment) -> Text {
  match row.shape {
    :line(_) => {
      end = row.shape.point_at(1.0)
      "line x={number(end.x)} y={number(end.y)} feed={row.feed}"
    }
    :arc(curve) => "arc center_x={number(curve.center.x)} center_y={number(curve.center.y)} "
      + "degrees={number(curve.sweep.to_degrees(), sweep_places)} feed={row.feed}"
  }
}

// Rounds to this many decimals, and leaves out any trailing zeros after the third.
fn number(value: F64, places: Int = point_places) -> Text {
  text = value.to_fixed(places).without_trailing_zeros()
  if text.cut('.').1 is some(decimals) and decimals.size > 3 { return text }

  // This pads to three decimals, and drops the sign of a zero, which would print as -0.000.
  report.coordinate(value)
}
