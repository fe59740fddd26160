// What both searches return: a path at its programmed feeds and at its new ones, and how each cut.
import ./job { Job, Segment }
import ./simulation { Outcome }

// A path with some choice of feeds, and how it cut.
pub data Attempt { path: List<Segment>, outcome: Outcome }

// `effort` is that of all the cuts that were tried.
pub data Revision { before: Attempt, after: Attempt, effort: F64 = 0.0 }

// Whatever is out of tolerance can't be slowed any further.
pub spec fn is_settled(attempt: Attempt, job: Job) -> Bool {
  attempt.outcome.errors.size == attempt.path.size and every i, segment in attempt.path {
    attempt.outcome.errors[i] <= job.tolerance or segment.feed <= job.min_feed
  }
}

pub fn Revision.is_slowed(self, index: Int) -> Bool {
  @after.path[index].feed < @before.path[index].feed
}

// Whether any row from this input line is below its programmed feed.
pub spec fn Revision.slows_line(self, line_number: Int) -> Bool {
  any i, row in @after.path {
    row.line_number == line_number and @before.path.get(i) is some(was) and row.feed < was.feed
  }
}

// Returns the input line of each segment that has a slowed row.
pub fn Revision.slowed_lines(self) -> Set<Int> {
  claim every line_number: Int { result.has(line_number) == @slows_line(line_number) }

  var line_numbers = Set<Int>()
  for i, row in @after.path {
    if @is_slowed(i) { line_numbers.add(row.line_number) }
  }

  line_numbers
}

// Simulates the whole path, and adds what that took to `effort`.
pub fn Attempt.cut(job: Job, take path: List<Segment>, edit effort: F64) -> Attempt {
  outcome = simulation.cut(job.machine, path)
  effort += outcome.effort
  Attempt { path, outcome }
}

// Returns the indexes of the segments that are out of tolerance, in order.
pub fn Attempt.offenders(self, job: Job) -> List<Int> {
  claim every i: Int {
    result.has(i) == (0 <= i < @outcome.errors.size and @outcome.errors[i] > job.tolerance)
  }

  var indexes = List<Int>()
  for i, error in @outcome.errors {
    if error > job.tolerance { indexes.push(i) }
  }

  indexes
}
