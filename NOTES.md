# Notes

## Open questions

- **Does a corner that the tool never reaches count as straying?** A tool that turns back early in a
  narrow spike stays close to the path all along, yet the part is wrong. So it counts: the error is
  measured both from the tool to the path and from the path to the tool.
- **What if a programmed feed is already below the minimum?** "No feed is raised" wins. The feed
  stays, and the segment is a failure if it's out of tolerance.
- **Which feed does a failure get?** The minimum, even if slowing didn't help, as with backlash.

## Rules that must always hold

1. My path comes back with every segment in its original order and shape.
2. No feed is raised, and none is lowered past the minimum feed.
3. The planned speed never exceeds the feed, and always leaves room to brake for what follows.
4. A segment is only slowed if the tool strayed too far on it.
5. Every segment ends up within tolerance or is named as a failure, and it's only a failure at the
   minimum feed.
6. The new errors and cycle time that I'm shown are those of the new feeds that I'm shown.
