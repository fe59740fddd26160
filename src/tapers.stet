// On short lines, slowing can spread without end. The tool brakes hard ahead of a slowed line and
// strays there, and slowing that line too only moves the braking back. This proposes to taper the
// feed across the lines that slowing has spread over, which makes the change of speed gentle. It
// decides nothing, since the segment search tries each taper.
import ./job { Job, Segment }
import ./segment_trials { Raise }

// Slowing that has spread over fewer segments than this is left to stop by itself.
const min_spread = 4

// The raises may put the segments `near_from..near_until` out of tolerance.
pub data Taper { raises: List<Raise>, near_from: Int, near_until: Int }

// The segments `from..until`, all of which the slowing has spread over.
data Run { from: Int, until: Int }

// Follows one course of slowing. Its sources are the segments that were slowed or astray at first.
pub type Spread { is_source: List<Bool>, rounds: Int = 0, next_look: Int = 0 }

pub fn Spread.new(job: Job, path: [Segment], offenders: [Int]) -> Spread {
  var is_source = List.filled_by(path.size, i => is_slowed(job, path, i))
  for index in offenders { is_source[index] = true }
  Spread { is_source }
}

fn is_slowed(job: Job, path: [Segment], index: Int) -> Bool {
  path[index].feed < job.path[index].feed
}

// Takes the path after a round of slowing, and the segments that were out of tolerance before it.
pub fn Spread.propose(edit self, job: Job, path: [Segment], offenders: Set<Int>) -> List<Taper> {
  if not @count_round() { return [] }
  @long_runs(job, path)
    .flat_map(run => run.tapers(job, path))
    .filter(taper => taper.is_needed(job, path, offenders))
}

// Returns whether to look for tapers in this round. One that was too short is proposed again once
// the slowing has spread further. That's done ever more seldom, so that it costs few cuts if none
// helps, and can't keep the slowing from ending.
fn Spread.count_round(edit self) -> Bool {
  @rounds += 1
  if @rounds < @next_look { return false }
  @next_look = @rounds + 1 + @rounds / 8
  true
}

fn Spread.covers(self, job: Job, path: [Segment], index: Int) -> Bool {
  is_slowed(job, path, index) and not @is_source[index]
}

fn Spread.long_runs(self, job: Job, path: [Segment]) -> List<Run> {
  var runs = List<Run>()
  for index in 0..path.size {
    if not @covers(job, path, index) { continue }
    if edit runs.last() is some(run) and run.until == index {
      run.until += 1
    } else {
      runs.push(Run { from: index, until: index + 1 })
    }
  }

  runs.filter(run => run.size() >= min_spread)
}

fn Run.size(self) -> Int { @until - @from }

// Returns a taper for each end at which the run meets a segment that has its programmed feed. The
// tenth at the other end stays as it is, in case it has to be that slow.
fn Run.tapers(self, job: Job, path: [Segment]) -> List<Taper> {
  (before, after) = (@from - 1, @until)
  count = @size() * 9 / 10
  var tapers = List<Taper>()
  if before >= 0 and not is_slowed(job, path, before) {
    tapers.push(@taper_between(path, before, before + count + 1))
  }

  if after < path.size and not is_slowed(job, path, after) {
    tapers.push(@taper_between(path, after - count - 1, after))
  }

  tapers
}

// A taper answers for the whole run, and for the segment on either side of it.
fn Run.taper_between(self, path: [Segment], first: Int, last: Int) -> Taper {
  Taper {
    raises: steady_change(path, first, last),
    near_from: max(@from - 1, 0),
    near_until: min(@until + 1, path.size),
  }
}

// Whether it takes in a segment that has just strayed, and could be slowed further.
fn Taper.is_needed(self, job: Job, path: [Segment], offenders: Set<Int>) -> Bool {
  @raises.any(raise => offenders.has(raise.index) and path[raise.index].feed > job.min_feed)
}

// Returns feeds for the segments between these two, that lead from the feed of one to that of the
// other at a steady acceleration.
fn steady_change(path: [Segment], first: Int, last: Int) -> List<Raise> {
  (entry, exit) = (F64(path[first].feed).powi(2), F64(path[last].feed).powi(2))
  length = path[first + 1..last].sum(segment => segment.shape.length())
  var raises = List<Raise>(), done = 0.0
  for index in first + 1..last {
    own = path[index].shape.length()
    squared = entry + (exit - entry) * (done + own / 2.0) / length
    feed = squared.sqrt().to_int() else panic("it's between two feeds")
    raises.push(Raise { index, feed })
    done += own
  }

  raises
}
