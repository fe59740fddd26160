# Notes

## Rules that must always hold

A row is a piece of a segment, or a whole segment that's in one piece.

1. My path comes back with every segment in its original order and shape. A segment's pieces, in
   order, are exactly that segment, with no gap or overlap. Each is a run of whole steps, and its new
   feed differs from that of the piece before it.
2. No feed is raised, and none is lowered past the minimum feed. So a programmed feed that's below the
   minimum stays as it is.
3. The planned speed never exceeds a row's feed, and always leaves room to brake for what follows.
4. A row is only slowed if the tool strayed too far on its segment, at my feeds or at ones tried on the
   way. A segment that never strayed isn't slowed to save another, even where the last of many short
   lines then fails from braking. A job that's all within tolerance is neither slowed nor divided.
5. Every row ends up within tolerance or is named as a failure, so a segment may fail as several pieces.
   A row is only a failure at the minimum feed, or at a programmed feed below that.
6. The errors and cycle times that I'm shown, old and new, are those of the rows that I'm shown, as if
   I had entered each as a segment. Entering them again may change an error by 0.0001 mm, since the
   last bit of a piece's end can decide how a corner's speed is rounded. Likewise, cut at its own feeds,
   the job that `--revised` prints has the table's path, new cycle time and new errors, each to within
   one in the last digit shown.
7. Zones never cost me anything. No segment fails with `zone` that passes without it, and the cycle
   time is no longer, unless that cures a failure.
8. The job that `--revised` prints has one `line` or `arc` for each row, at that row's new feed. Every
   line but a slowed segment's comes back byte for byte, even that of a failure whose feed wasn't
   lowered. So a job in which nothing is slowed does too.
9. `--revised` changes what's printed, and never the feeds or the exit code.
10. Without `zone`, in a job of up to 20 segments, none stays slowed if restoring just its programmed
    feed saves over 0.02 s and leaves every segment within tolerance.

## Other rules

### Reading the job

- A line ends at LF or CR LF. A CR alone doesn't end it, or its comment.
- Gains that make an axis unstable are refused, since no feed would help.
- A length or a radius under 0.001 mm is refused, as is a number far outside any real table's range.
  The message gives the range.
- Coordinates, and the ends of a line's pieces, are rounded to 9 decimals before they're cut, and sweeps
  to 12. So what's checked is what `--revised` prints.

### Planning and measuring

- A joint that turns by at most 0.001 radians isn't a corner.
- On an arc, turning and changing speed each get 1/√2 of the acceleration.
- The tool starts in the middle of each axis's slack. A stop at a corner doesn't wait for it to arrive.
- A corner that the tool never reaches counts as straying, even if the tool stays on the path.
- A stray counts against the nearest segment, and against any other that's at most twice as far from
  the tool. So both sides of a corner share its error.
- The tool is only compared with segments that are planned within five response times of that instant,
  or that it hasn't left yet. It has left one when it's as near to a later one, or twice as far from its
  end as it got on its run along it. The response time is 1 / position_gain + mass / velocity_gain, for
  the slower axis.
- The cycle time is the planned time. The tool gets 20 response times more to reach the end, which are
  measured but not counted. Any lag that's left then is an error, as when viscous friction is several
  times the velocity gain.
- Errors are rounded to 0.0001 mm, and one that equals the tolerance is within it.

### Choosing the feeds

- Slowing can make things worse, as when an axis with much friction sticks. So a failure's new error may
  be larger than its old one, and a neighbor that was within tolerance may become a failure too. A
  failure still stays at the minimum feed, unless its programmed feed cures it.
- Feeds are tapered, at a steady acceleration, once slowing has spread over four segments or more. So a
  cut in short lines is slowed only near where it strays, when that's enough to pass. The less of the
  tolerance is left at full feed, the longer the taper.
- Feed is given back only if that saves time, and puts no row out of tolerance that was within it
  just before. The error of a row that fails anyway may grow.
- Where slowing either of two whole segments would mend their corner, the one with more time to gain gets
  its feed back first.

### Zones

- Each step may be 0.000001 mm shorter than `zone`, for rounding. So with `zone=0.1`, a line of 10 m has
  100,001 steps.
- Steps get their programmed feed back if that saves over 0.002 s. It takes 0.02 s if that adds two rows,
  or for a feed short of the programmed one, and any saving will do if it removes a row.
- Zones shift the instants at which later segments are sampled. So a corner that's right at the tolerance
  without `zone` may stray with it, and is then slowed more, first on a side that's slow already. So a
  piece may get a lower feed than its whole segment did.

### The printed job

- A replaced line's comment is all from its first `#` to its ending, with any spaces at the end.
- The failure lines follow the job, and are left out if it couldn't be written. If only they can't be
  written, the exit code is still 1.
