// On short lines, slowing can spread without end. The tool brakes hard ahead of a slowed line and
// strays there, and slowing that line too only moves the braking back. This proposes to taper the
// feed across the lines that slowing has spread over, which makes the change of speed gentle. It
// decides nothing, since the segment search tries each taper.
import ./job { Job, Segment }
import ./segment_trials { Raise }

// Slowing that has spread over fewer segments than this is left to stop by itself.
const min_spread = 4

// The raises may put the segments `near_from..near_until` out of tolerance.
pub data Taper { raises: List<Raise>, near_from: Int, near_until: Int }

// Follows one course of slowing. Its sources are the segments that were slowed or astray at first.
pub type Spread { is_source: List<Bool>, rounds: Int = 0, next_look: Int = 0 }

pub fn Spread.new(job: Job, path: [Segment], offenders: [Int]) -> Spread {
  var is_source = List.filled_by(path.size, i => is_slowed(job, path, i))
  for index in offenders { is_source[index] = true }
  Spread { is_source }
}

fn is_slowed(job: Job, path: [Segment], index: Int) -> Bool {
  path[index].feed < job.path[index].feed
}

// Takes the path after a round of slowing, and the segments that were out of tolerance before it.
// A taper that's too short is offered again once the slowing has spread further. That's done ever
// more seldom, so that it costs few cuts if none helps, and can't keep the slowing from ending.
pub fn Spread.propose(edit self, job: Job, path: [Segment], offenders: Set<Int>) -> List<Taper> {
  @rounds += 1
  if @rounds < @next_look { return [] }
  @next_look = @rounds + 1 + @rounds / 8

  var tapers = List<Taper>(), from = 0
  for until in 0..=path.size {
    if until < path.size and is_slowed(job, path, until) and not @is_source[until] { continue }
    if until - from >= min_spread {
      // The tenth that's nearest the source stays as it is, in case it has to be that slow.
      count = (until - from) * 9 / 10
      for (fast, slow) in [(from - 1, from + count), (until, until - 1 - count)] {
        if not (0 <= fast < path.size) or is_slowed(job, path, fast) { continue }
        raises = steady_change(path, min(fast, slow), max(fast, slow))
        if raises.any(one => offenders.has(one.index) and path[one.index].feed > job.min_feed) {
          near_from = max(from - 1, 0)
          tapers.push(Taper { raises, near_from, near_until: min(until + 1, path.size) })
        }
      }
    }

    from = until + 1
  }

  tapers
}

// Returns feeds for the segments between these two, that lead from the feed of one to that of the
// other at a steady acceleration.
fn steady_change(path: [Segment], first: Int, last: Int) -> List<Raise> {
  (entry, exit) = (F64(path[first].feed).powi(2), F64(path[last].feed).powi(2))
  length = path[first + 1..last].sum(segment => segment.shape.length())
  var raises = List<Raise>(), done = 0.0
  for index in first + 1..last {
    own = path[index].shape.length()
    squared = entry + (exit - entry) * (done + own / 2.0) / length
    feed = squared.sqrt().to_int() else panic("it's between two feeds")
    raises.push(Raise { index, feed })
    done += own
  }

  raises
}
