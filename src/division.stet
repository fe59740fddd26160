// Divides a job's segments into pieces, each of which is a run of whole steps at one feed.
import ./job { Feed, Job, Segment }

// A step may be this much shorter than the zone, in mm.
const rounding = 0.000_001

// The steps `from..until` of the job's segment at this index.
pub data Piece { segment: Int, from: Int, until: Int, feed: Feed }

pub fn step_count(job: Job, segment: Int) -> Int {
  claim result >= 1

  zone = job.zone else return 1
  steps = (job.path[segment].shape.length() / (zone - rounding)).to_int()
    else panic("a segment's length is finite")
  max(steps, 1)
}

// Returns one piece for each segment, with its feed from `path`.
pub fn undivided(job: Job, path: [Segment]) -> List<Piece> {
  List.filled_by(job.path.size, segment => {
    Piece { segment, from: 0, until: step_count(job, segment), feed: path[segment].feed }
  })
}

pub fn Piece.steps(self) -> Int { @until - @from }

pub fn Piece.is_slowed(self, job: Job) -> Bool { @feed < job.path[@segment].feed }

pub fn Piece.as_programmed(self, job: Job) -> Piece {
  Piece { ..self, feed: job.path[@segment].feed }
}

// Returns the index of the piece that holds the first step of `run`.
pub fn index_at(pieces: [Piece], run: Piece) -> Int {
  pieces.partition_point(piece => (piece.segment, piece.until) <= (run.segment, run.from))
}

pub fn rows_of(job: Job, pieces: [Piece]) -> List<Segment> {
  pieces.map(piece => piece.as_segment(job))
}

// Returns the piece as if it had been entered as a segment, on its own segment's input line.
pub fn Piece.as_segment(self, job: Job) -> Segment {
  Segment { line_number, shape, .. } = job.path[@segment]
  steps = step_count(job, @segment)
  if @from == 0 and @until == steps { return Segment { line_number, shape, feed: @feed } }
  part = shape.part(F64(@from) / F64(steps), F64(@until) / F64(steps))
  Segment { line_number, shape: part, feed: @feed }
}

// Raises each change's steps to its feed. Whatever that is, a feed only moves back toward the
// programmed one. The changes are in path order, and don't overlap.
pub fn with_raises(job: Job, pieces: [Piece], changes: [Piece]) -> List<Piece> {
  var changed = List<Piece>(), next = 0
  for piece in pieces {
    var from = piece.from
    while from < piece.until {
      while changes.get(next) is some(past)
          and (past.segment, past.until) <= (piece.segment, from) {
        next += 1
      }

      run = first_run(Piece { ..piece, from }, changes.get(next))
      feed = run.feed.clamp(piece.feed, job.path[piece.segment].feed)
      add_merged(edit changed, Piece { ..run, feed })
      from = run.until
    }
  }

  changed
}

// Returns the first steps of `rest` that are all inside the next change, or all ahead of it.
fn first_run(rest: Piece, next: Piece?) -> Piece {
  change = next else return rest
  if change.segment != rest.segment { return rest }
  if rest.from < change.from { return Piece { ..rest, until: min(rest.until, change.from) } }
  Piece { ..rest, until: min(rest.until, change.until), feed: change.feed }
}

// Gives each piece the feed of its row, and joins the neighbors that then have the same one.
pub fn with_feeds(pieces: [Piece], rows: [Segment]) -> List<Piece> {
  var changed = List<Piece>()
  for i, piece in pieces {
    add_merged(edit changed, Piece { ..piece, feed: rows[i].feed })
  }

  changed
}

fn add_merged(edit pieces: List<Piece>, next: Piece) {
  if pieces.last() is some(last) and last.segment == next.segment and last.feed == next.feed {
    pieces[pieces.size - 1].until = next.until
  } else {
    pieces.push(next)
  }
}
