# Notes

## Open questions

- **Does a corner that the tool never reaches count as straying?** A tool that turns back early in a
  narrow spike stays close to the path all along, yet the part is wrong. So it counts: the error is
  measured both from the tool to the path and from the path to the tool.
- **What if a programmed feed is already below the minimum?** "No feed is raised" wins. The feed
  stays, and the segment is a failure if it's out of tolerance.
- **Which feed does a failure get?** The minimum, even if slowing didn't help, as with backlash.
- **What if slowing makes things worse?** It can, as when an axis with much friction sticks at a low
  feed. A failure gets its programmed feed back if that cures it. If not, its new error may be larger
  than its old one, and a neighbor that was within tolerance may become a failure too. The table shows
  both errors. The alternative is to give a failure the feed with the least error, and not the minimum.
- **May a segment that's within tolerance be slowed to save the next one?** Taken as no, since feeds
  are lowered "only where the tool strays too far". So when hard braking rings on well past a joint,
  the next segment can fail although a slower approach, or less acceleration, would cure it.
- **Should a curve of short lines keep to the acceleration?** It doesn't, since each joint only has to
  meet `corner_jump`. With the example's planner, a circle of radius 2 mm takes 0.274 s as an arc but
  0.176 s as 200 lines, which asks for 2.5 times the acceleration. The error that this causes is
  measured, but the model has no force limit. The alternative is to treat such a run as an arc.
- **Should the new feeds leave a safety margin?** They don't, and may use up the whole tolerance. For
  a margin, enter a tighter one.

## Rules that must always hold

1. My path comes back with every segment in its original order and shape.
2. No feed is raised, and none is lowered past the minimum feed.
3. The planned speed never exceeds the feed, and always leaves room to brake for what follows.
4. A segment is only slowed if the tool strayed too far on it, at my feeds or at ones tried on the way.
5. Every segment ends up within tolerance or is named as a failure, and it's only a failure at the
   minimum feed.
6. The new errors and cycle time that I'm shown are those of the new feeds that I'm shown.

## Other rules

- Errors are rounded to 0.0001 mm, and one that equals the tolerance is within it.
- A stray counts against the nearest segment, and against any other that's at most twice as far from
  the tool. So both sides of a corner share its error.
- The tool is only compared with segments that are planned within five response times of that instant,
  or that it hasn't left yet. It has left one when it's as near to a later one, or twice as far from its
  end as it got on its run along it. The response time is 1 / position_gain + mass / velocity_gain, for
  the slower axis.
- A segment has one feed from end to end. Where slowing either side would mend a corner, the side with
  more time to gain gets its feed back first.
- Feed is given back only if that saves time, and puts no segment out of tolerance that was within it
  just before. The error of a segment that fails anyway may grow.
- The cycle time is the planned time. The tool gets 20 response times more to reach the end, which are
  measured but not counted. Any lag that's left then is an error, as when viscous friction is several
  times the velocity gain.
- The tool starts in the middle of each axis's slack. A stop at a corner doesn't wait for it to arrive.
- On an arc, turning and changing speed each get 1/√2 of the acceleration.
- A joint that turns by at most 0.001 radians isn't a corner.
- Gains that make an axis unstable are refused, since no feed would help.
- A length or a radius under 0.001 mm is refused, as is a number far outside any real table's range.
  The message gives the range.
- A number with a comma is refused, since 1,500 means different things in German and English.
- A line ends at LF or CR LF. A CR alone doesn't end it, or its comment.
