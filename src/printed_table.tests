// Reads the command's table back, for the tests that look at its cells.

// Each cell is kept as it was printed.
pub data Row {
  number: Text,
  shape: Text,
  x: Text,
  y: Text,
  feed: Text,
  error: Text,
  new_feed: Text,
  new_error: Text,
  verdict: Text,
}

// The summary is the lines after the blank one that ends the table.
pub data PrintedTable { rows: List<Row>, summary: List<Text> }

pub fn read_table(stdout: Str) -> PrintedTable {
  (body, some(summary)) = stdout.cut_text("\n\n") else panic("a summary follows the table")
  PrintedTable {
    rows: body.lines()[1..].map(line => read_row(line)),
    summary: summary.lines().map(line => "{line}"),
  }
}

fn read_row(line: Str) -> Row {
  [number, shape, x, y, feed, error, new_feed, new_error, verdict] =
    line.words().list() else panic("a row has nine cells")
  Row { number, shape, x, y, feed, error, new_feed, new_error, verdict }
}

pub fn Row.keeps_feed(self) -> Bool { @new_feed == @feed }

pub fn PrintedTable.rows_by_segment(self) -> List<[Row]> {
  @rows.chunks_by(row => "{row.number.cut('.').0}")
}
