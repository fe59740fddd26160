// Divides a job's segments into pieces, each of which is a run of whole steps at one feed.
import ./job { Feed, Job, Segment }

// A step may be this much shorter than the zone, in mm.
const rounding = 0.000_001

// The steps `from..until` of the job's segment at this index.
pub data Piece { segment: Int, from: Int, until: Int, feed: Feed }

// In order, the pieces are exactly the job's steps, and neighbors on a segment differ in feed.
pub spec fn is_division(job: Job, pieces: [Piece]) -> Bool {
  is_start_of_division(job, pieces) and ends_at(job, pieces, job.path.size, 0)
}

spec fn is_start_of_division(job: Job, pieces: [Piece]) -> Bool {
  (every piece in pieces { is_allowed(job, piece) })
    and (pieces.size == 0 or (pieces[0].segment == 0 and pieces[0].from == 0))
    and every i in 1..pieces.size {
      leads_to(job, pieces[i - 1], pieces[i].segment, pieces[i].from)
        and (pieces[i - 1].segment != pieces[i].segment or pieces[i - 1].feed != pieces[i].feed)
    }
}

// It's some of one segment's steps, at a feed that's neither raised nor lowered past the minimum.
spec fn is_allowed(job: Job, piece: Piece) -> Bool {
  0 <= piece.segment < job.path.size
    and 0 <= piece.from < piece.until <= step_count(job, piece.segment)
    and min(job.min_feed, job.path[piece.segment].feed)
      <= piece.feed
      <= job.path[piece.segment].feed
}

// Whether this step is the one right after the piece.
spec fn leads_to(job: Job, piece: Piece, segment: Int, step: Int) -> Bool {
  is_allowed(job, piece)
    and if piece.until < step_count(job, piece.segment) {
      segment == piece.segment and step == piece.until
    } else {
      segment == piece.segment + 1 and step == 0
    }
}

spec fn ends_at(job: Job, pieces: [Piece], segment: Int, step: Int) -> Bool {
  if pieces.size == 0 { return segment == 0 and step == 0 }
  leads_to(job, pieces[pieces.size - 1], segment, step)
}

// Whether any piece of this segment is below its programmed feed.
pub spec fn slows(job: Job, pieces: [Piece], segment: Int) -> Bool {
  0 <= segment < job.path.size and any piece in pieces {
    piece.segment == segment and piece.feed < job.path[segment].feed
  }
}

pub fn step_count(job: Job, segment: Int) -> Int {
  require 0 <= segment < job.path.size
  claim result >= 1

  zone = job.zone else return 1
  (job.path[segment].shape.length() / (zone - rounding)).to_int_clamped(1, Int.max_value())
}

// Returns one piece for each segment, with its feed from `path`.
pub fn undivided(job: Job, path: [Segment]) -> List<Piece> {
  List.filled_by(job.path.size, segment => {
    Piece { segment, from: 0, until: step_count(job, segment), feed: path[segment].feed }
  })
}

pub fn Piece.steps(self) -> Int { @until - @from }

pub fn Piece.is_slowed(self, job: Job) -> Bool { @feed < job.path[@segment].feed }

pub fn Piece.as_programmed(self, job: Job) -> Piece {
  Piece { ..self, feed: job.path[@segment].feed }
}

// Returns the index of the piece that holds the first step of `run`.
pub fn index_at(pieces: [Piece], run: Piece) -> Int {
  pieces.partition_point(piece => (piece.segment, piece.until) <= (run.segment, run.from))
}

pub fn rows_of(job: Job, pieces: [Piece]) -> List<Segment> {
  pieces.map(piece => piece.as_segment(job))
}

// Returns the piece as if it had been entered as a segment, on its own segment's input line.
pub fn Piece.as_segment(self, job: Job) -> Segment {
  Segment { line_number, shape, .. } = job.path[@segment]
  steps = step_count(job, @segment)
  if @from == 0 and @until == steps { return Segment { line_number, shape, feed: @feed } }
  part = shape.part(F64(@from) / F64(steps), F64(@until) / F64(steps))
  Segment { line_number, shape: part, feed: @feed }
}

// Raises each change's steps to its feed. Whatever that is, a feed only moves back toward the
// programmed one. The changes are in path order, and don't overlap.
pub fn with_raises(job: Job, pieces: [Piece], changes: [Piece]) -> List<Piece> {
  claim if is_division(job, pieces) { is_division(job, result) }
  claim every piece in result {
    if piece.is_slowed(job) { slows(job, pieces, piece.segment) }
  }

  var changed = List<Piece>(), next = 0
  for i, piece in pieces {
    invariant if is_division(job, pieces) {
      is_start_of_division(job, changed) and ends_like(changed, pieces[..i])
    }

    invariant every done in changed {
      0 <= done.segment < job.path.size
        and if done.is_slowed(job) { slows(job, pieces, done.segment) }
    }

    var from = piece.from
    while from < piece.until {
      invariant if is_division(job, pieces) {
        is_start_of_division(job, changed)
          and piece.from <= from <= piece.until
          and if from == piece.from {
            ends_like(changed, pieces[..i])
          } else {
            changed.last() is some(last) and last.segment == piece.segment and last.until == from
          }
      }

      while changes.get(next) is some(past)
          and (past.segment, past.until) <= (piece.segment, from) {
        next += 1
      }

      run = first_run(Piece { ..piece, from }, changes.get(next))
      feed = run.feed.clamp(piece.feed, job.path[piece.segment].feed)
      add_merged(edit changed, Piece { ..run, feed })
      from = run.until
    }
  }

  changed
}

spec fn ends_like(some_pieces: [Piece], others: [Piece]) -> Bool {
  last = others.last() else return some_pieces.size == 0
  some_pieces.last() is some(own) and own.segment == last.segment and own.until == last.until
}

// Returns the first steps of `rest` that are all inside the next change, or all ahead of it.
fn first_run(rest: Piece, next: Piece?) -> Piece {
  change = next else return rest
  if change.segment != rest.segment { return rest }
  if rest.from < change.from { return Piece { ..rest, until: min(rest.until, change.from) } }
  Piece { ..rest, until: min(rest.until, change.until), feed: change.feed }
}

// Gives each piece the feed of its row, and joins the neighbors that then have the same one.
pub fn with_feeds(job: Job, pieces: [Piece], rows: [Segment]) -> List<Piece> {
  proved require is_division(job, pieces), rows.size == pieces.size
  proved require every i, piece in pieces {
    min(job.min_feed, piece.feed) <= rows[i].feed <= piece.feed
  }

  claim is_division(job, result)
  claim every piece in result {
    any i in 0..pieces.size {
      pieces[i].segment == piece.segment and rows[i].feed == piece.feed
    }
  }

  var changed = List<Piece>()
  for i, piece in pieces {
    invariant is_start_of_division(job, changed) and ends_like(changed, pieces[..i])

    add_merged(edit changed, Piece { ..piece, feed: rows[i].feed })
  }

  changed
}

fn add_merged(edit pieces: List<Piece>, next: Piece) {
  if pieces.last() is some(last) and last.segment == next.segment and last.feed == next.feed {
    pieces[pieces.size - 1].until = next.until
  } else {
    pieces.push(next)
  }
}
