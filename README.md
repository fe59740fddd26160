# contour

A cutting table rounds off corners, and leaves a bump where an axis reverses. This command helps its
motion engineer find the feeds at which it still holds a tolerance. You give it a path of lines and arcs,
the tolerance, and each axis's mass, gains, friction and backlash. It plans the speeds with look-ahead,
simulates both axes, and measures how far the tool is from the path. It lowers the feed only where that's
too far, and prints the new feeds and the cycle time.

## Running it

Build the command, and run it on [examples/bracket.job](examples/bracket.job), a bracket that has to be cut
to within 0.05 mm:

    stet build
    tmp/main examples/bracket.job

```
#  shape     to x     to y  feed   error  new feed  new error  result
1  line   200.000    0.000  6000  0.0000      6000     0.0000  kept
2  arc    200.000  100.000  6000  0.0206      6000     0.0206  kept
3  line   103.000  100.000  6000  0.0151      6000     0.0151  kept
4  arc    100.000   97.000  6000  0.0748      2961     0.0485  slowed
5  line   100.000   60.000  6000  0.0977      1730     0.0500  slowed
6  line     0.000   60.000  6000  0.0977      6000     0.0500  kept

Slowed 2 of 6 segments.
Cycle time: 7.008 s (was 6.086 s)
Every segment is within 0.0500 mm.
```

Each row is a segment of the path, with the point where it ends. `feed` is the feed that you programmed,
and `error` is how far the tool strays there at your feeds. The next two columns give the same for the new
feeds. Here the fillet and the side after it are slowed, which also mends the corner before segment 6.
Lengths are in mm, and feeds are in mm/min. A segment that's still out of tolerance at the minimum feed is
marked `FAILED`, and named below the table.

With no file, or with `-`, the command reads standard input. Its exit code says how the run went.

| Exit code | Meaning |
|-|-|
| 0 | Every segment is within tolerance. |
| 1 | A segment has failed. |
| 2 | The input can't be used. |
| 3 | The output couldn't be written. |
| 141 | The output's reader went away. |

## The job file

This is the bracket's job, which you can copy to start your own:

```
# A bracket with a large radius, a tight fillet and one sharp corner.
goal    tolerance=0.05 min_feed=200
planner acceleration=2000 corner_jump=300

x_axis mass=80 position_gain=70 velocity_gain=32000 integral_gain=2500000 feedforward=0.7 friction=60 backlash=0.02
y_axis mass=25 position_gain=70 velocity_gain=10000 integral_gain=800000  feedforward=0.7 friction=25 backlash=0.01

start x=0 y=0
line  x=200 y=0                               feed=6000
arc   center_x=200 center_y=50 degrees=180    feed=6000
line  x=103 y=100                             feed=6000
arc   center_x=103 center_y=97 degrees=90     feed=6000
line  x=100 y=60                              feed=6000
line  x=0 y=60                                feed=6000
```

Each line is a keyword and some `name=value` fields, and `#` begins a comment. The first five keywords
appear once each. After `start`, each `line` or `arc` begins where the last one ended. A field that has no
default is required.

| Keyword | Field | Meaning | Default |
|-|-|-|-|
| `goal` | `tolerance` | the largest acceptable error, mm | |
| | `min_feed` | nothing is slowed below this, whole mm/min | |
| | `zone` | the shortest part of a segment that may get its own feed, 0.1 to 10000 mm | none, so one feed for each segment |
| `planner` | `acceleration` | the tool's highest planned acceleration, mm/s² | |
| | `corner_jump` | the sudden change of velocity allowed at a corner, mm/min | 0, a stop at each corner |
| `x_axis`, `y_axis` | `mass` | all that moves, with the motor's reflected inertia, kg | |
| | `position_gain` | Kv in 1/s, where 1 (m/min)/mm is 16.67 | |
| | `velocity_gain` | the velocity loop's P gain, N per m/s | |
| | `integral_gain` | its I gain, N per m: `velocity_gain` over the reset time | 0 |
| | `feedforward` | velocity feedforward, 0 to 1 | 0 |
| | `friction` | dry friction, N | |
| | `viscous_friction` | N per m/s | 0 |
| | `backlash` | the whole slack, flank to flank, mm | |
| | `feedback` | what the position loop reads: `motor`, or a `scale` at the tool | `motor` |
| `start` | `x`, `y` | where the tool rests at first | |
| `line` | `x`, `y` | its end | |
| `arc` | `center_x`, `center_y` | its center | |
| | `degrees` | its sweep: up to 360 counterclockwise, or -360 clockwise | |
| `line`, `arc` | `feed` | whole mm/min | |

Write numbers with a decimal point, and with nothing to mark thousands. A comma is always refused. In
`acceleration`, `corner_jump`, `mass`, `velocity_gain`, `integral_gain`, `friction` and
`viscous_friction`, so is a value that could be German thousands: one to three digits, the first not 0,
then a point and exactly three digits, with or without a plus sign. So for `2.000` write `2000` or `2`,
and for `12.345` write `12345` or `12.3450`. In other fields a point is never taken for thousands, so
`x=2.000` is 2 mm, and `position_gain=16.667` is read as it stands.

## Slowing only parts of segments

A segment has one feed from end to end, unless the goal line has a `zone`. With `zone=1`, only the parts
of the bracket that need it are slowed:

    sed 's/^goal/goal zone=1/' examples/bracket.job | tmp/main

```
  #  shape     to x     to y  feed   error  new feed  new error  result
  1  line   200.000    0.000  6000  0.0000      6000     0.0000  kept
  2  arc    200.000  100.000  6000  0.0206      6000     0.0206  kept
  3  line   103.000  100.000  6000  0.0151      6000     0.0151  kept
  4  arc    100.000   97.000  6000  0.0748      2961     0.0493  slowed
5.1  line   100.000   64.000  6000  0.0744      6000     0.0489  kept
5.2  line   100.000   60.000  6000  0.0977      1730     0.0500  slowed
  6  line     0.000   60.000  6000  0.0977      6000     0.0500  kept

Slowed 2 of 6 segments.
Cycle time: 6.209 s (was 6.086 s)
Every segment is within 0.0500 mm.
```

A segment has as many equal steps as are each at least `zone` long, and at least one. A piece is a run
of steps at one new feed. Each has a row, and is planned, measured and judged as if you had entered it
as a segment, so the old errors are those of the pieces too. "Slowed" counts your segments.

A failure's error may be larger with `zone` than without, since a failed piece is cut as short as its
neighbors allow.

## Printing the job with its new feeds

    tmp/main --revised examples/bracket.job > slower.job

This prints your job file in place of the table and all that's below it. Any failure lines go to
standard error, and the exit code is the same. Input that can't be used prints no job. Save it under
another name, since the shell empties the file after `>` before the job is read.

Every line comes back byte for byte, except that of a slowed segment. That's replaced by a line for each
of its rows, at the row's new feed:

```
line  x=103 y=100                             feed=6000
arc center_x=103.000 center_y=97.000 degrees=90.000 feed=2961
line x=100.000 y=60.000 feed=1730
line  x=0 y=60                                feed=6000
```

Its comment follows the first new line. Each ends as it did, in LF or CR LF, or in LF if it had no ending.

The new numbers are rounded to 9 decimals, or 12 for a sweep, with no trailing zeros after the third.

Cut at its own feeds, the printed job has the table's path, new cycle time and new errors, each to within
one in the last digit shown. The feeds leave no margin, so if you run it through the command, that last
digit may be enough to slow a segment again.

## How long it takes

The run time grows with the cutting time. One part takes well under a second, and a sheet of 3,000
segments that cuts for 50 minutes takes about half a minute. What counts is the cutting time at the new
feeds, so a sheet on which most segments fail can take minutes, and longer if `min_feed` is very low.

With `zone`, the run takes up to about four times as long, or a tenth of a second longer if that's more.
The search for zones stops there, to stay under five times, even if some steps then stay slow for nothing.
That happens most often when nearly every segment fails, since the run without `zone` is then short.

## The model

Each axis is a P position loop around a PI velocity loop, sampled every 0.25 ms. It pushes one rigid
mass against friction, and that drags the tool through the slack. There's no force limit, flex or jerk
limit, and the tool doesn't coast across the slack. The model hasn't been compared with a real table.

A segment's error is the larger of how far the tool strays from the path there, and how closely the
tool runs along the whole segment. That run has to pass its start, points at most 45° apart on an arc,
and its end, in order. Lag along the path isn't an error.

## How the feeds are found

**The segment search** finds one feed for each whole segment. It slows those that are out of tolerance in
rounds, and simulates the whole path after each. On short lines, that slowing can spread, because the tool
brakes hard ahead of a slowed line and strays there too. So the feed is tapered across the lines that
slowing has spread over, as soon as a taper does no harm.

It then gives feed back where it finds that this does no harm. Last, each segment that would gain from
it, and each failure, is tried at its programmed feed, again and again until that wins nothing. In a job
of up to 20 segments, each slowed one is then tried by itself too.

**The zone search** starts from that answer, if the job has a `zone`. It finds where on each slowed segment
the tool strays, and gives the other steps their programmed feed, or else a feed part of the way back.
Then it shortens and speeds up the slow pieces, largest gains first, until it wins nothing or is out of
time.

The feeds are good, but they may not be the fastest, and a failure might pass at feeds that weren't tried.

## What's proved

These rules hold for every job that the command accepts and finishes. They're about the rows, each of
which is a whole segment, or with `zone` a piece of one. "Error" means the error that the simulation
reports. The next section says where each proof stops.

- **The path.** The rows follow the segments that were read, in the same order and shape. No feed is
  raised, or lowered past the minimum.
- **Pieces.** With `zone`, each segment's pieces are all of its steps, in order, with no gap or overlap,
  and neighbors differ in feed. A job that's all within tolerance, or has no segment of two steps, gets
  the answer for whole segments.
- **Zones cost nothing.** The cycle time is no longer than for whole segments, and a piece only fails
  if its whole segment did.
- **Slowing.** A job that's all within tolerance is unchanged. A whole segment is only slowed if it was
  out of tolerance at its programmed feed in one of the simulations that were run. A piece is only slowed
  if some part of its segment was out of tolerance in one of them.
- **Giving feed back.** It puts no segment out of tolerance that was within it, and never lengthens the
  cycle time. Without `zone`, in a job of up to 20 segments, none stays slowed if restoring just its
  programmed feed saves over 0.02 s and leaves every segment within tolerance.
- **Failures.** Every row ends up within tolerance, or at or below the minimum feed. If the output can be
  written, it ends with a line for each row that's out of tolerance, and the exit code is 1 if there is
  one and 0 if not. With `--revised`, the exit code is the same, and those lines are sent to standard
  error.
- **Errors and cycle times.** They come from simulating the rows, at the programmed feeds and at the new
  ones. Each time is when that plan ends.
- **Room to brake.** The planned entry, peak and exit speeds are within each row's feed. They start
  and end at rest, and agree at each joint. Each row is long enough to speed up and then to brake at
  the planner's acceleration, no arc is too tight for its speed, and the velocity jumps by no more than
  `corner_jump` at any joint that turns by over 0.001 radians.
  [src/physics.stet](src/physics.stet) states those three limits apart from the planner, and allows a
  part in a million for rounding.
- **The printed job.** With `--revised`, your lines come back in order, and only those that a slowed row
  came from are replaced. So a job in which nothing is slowed comes back byte for byte.

## What's only tested

- **Reading and printing.** No proof covers how the job is read, or what the table and the failure lines
  say, including their numbers. On generated jobs, every cell is compared with the text that was entered
  and with a new simulation of the printed feeds. With `zone`, each row is entered again as a segment for
  that. Exit codes 2 and 3 have examples, and the rule for thousands points is tried on generated numbers.
- **The printed job.** Only tests show which line a row came from, what's printed in its place, and that
  the printed job cuts as the rows do. On generated jobs, it's checked to have one line for each of the
  table's rows, at its new feed, and generated paths are read back and compared with their rows. Generated
  jobs are also cut as they're printed, and their ends, errors and cycle times are compared with the rows'.
- **Shapes and steps.** The proofs take the lengths, directions and distances of lines and arcs as given.
  Those are tested, as are counting a segment's steps and turning them into a line or an arc.
- **Times and positions.** The proof of room to brake stops at the planned speeds. Tests show that the
  commanded positions keep to the feed, the acceleration and the corner jump, and that look-ahead brakes
  no more than it has to. They use generated paths, and corners from a slight kink to a reversal. Each
  joint is limited by itself, so a curve that's entered as many short lines may be taken faster than the
  acceleration allows.
- **The axes.** They and their stability test are compared with control theory, as for lag, a shrinking
  circle and mismatched gains. Friction is compared with the same motion in much smaller steps.
- **The errors.** No proof says that the simulation reports the right number. The measurement is tried on
  made-up tracks whose errors are known, and compared with a plain model on generated paths and machines.
  On those, the tool is also never further off than the errors say, and it passes all along each segment,
  in order, even beside another cut. Between an arc's measured points it may be further off, by 8%, or by
  more once the error is most of the radius.
- **Tapers.** A segment may only stray because a neighbor has just been slowed, so the proof lets slowing
  spread along a path that was within tolerance there. Tests on one machine show that a taper stops this,
  so that straight cuts and gentle curves of short lines are slowed only near where they stray, and in few
  simulations. If the lines fail at a low feed, no taper helps, and the failure can spread along the whole
  path, which takes minutes.
- **What giving feed back wins.** Beyond the rule for 20 segments, no proof says that it wins anything.
  Tests show that no segment stays slow where its programmed feed would do no harm, on a family of small
  jobs, with failures too, and on one longer job.
- **What zones win.** No proof says that they win anything. Tests show that no step stays slow where its
  programmed feed would do no harm, on a family of small jobs. They also show that a line is slowed only
  near the corner where it strays, for many lengths on one machine.
- **The run time with `zone`.** To stay under five times as long, the search counts an estimate of its
  work, and one job tests that count. The clock was only compared by hand.
- **Finishing.** Each round of slowing is proved to lower the sum of the feeds, but a taper raises some
  again. Only tests show that this ends, and that the searches for feed to give back do.

## What's checked as it runs

Indexes, whole-number arithmetic and the range of each feed are checked wherever the compiler can't
prove them, and so is that each error is a finite number. If one of those checks fails, the command
stops with exit code 101 and prints no feeds.

## Working on the code

`stet prove --thorough` proves the claims, and `stet test --thorough --scripts` runs the tests.
[NOTES.md](NOTES.md) has the rules that a change has to keep. The modules are in src/.

| Job | Modules |
|-|-|
| Running the command | `main` |
| Reading the job | `job_file`, `fields`, `job` |
| Cutting a path once | `simulation`, `geometry`, `motion`, `lookahead`, `physics`, `servo`, `gauge` |
| Serving both searches | `revision`, `slowing` |
| The segment search | `segment_search`, the other `segment_` modules, `tapers` |
| The zone search | `zone_search`, the other `zone_` modules, `division`, `tipping` |
| Printing | `report`, `revised_job` |

A module's tests are beside it. Those of the whole command are in main.tests, revised_examples.tests,
search_examples.tests and generated_jobs.tests, and the scripts in test/ run the built program.
