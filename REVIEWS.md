# Reviews

## 2027-01-08, of commit 5bed2e6

Two bugs were found. The program wasn't changed.

### Bug 1: `--revised` exits with 0, but prints a job that's far out of tolerance and fails

Save this as v.job, and run `tmp/main --revised v.job | tmp/main`.

    goal tolerance=0.03 min_feed=500 zone=0.2
    planner acceleration=2000
    x_axis mass=80 position_gain=50 velocity_gain=16000 integral_gain=480000 feedforward=1 friction=25 backlash=0.02
    y_axis mass=25 position_gain=50 velocity_gain=5000 integral_gain=150000 feedforward=1 friction=5 backlash=0.02
    start x=0 y=0
    line x=-18 y=2 feed=6000
    line x=3 y=7 feed=6000

**The right answer** is a job that cuts about as the table for v.job says: within tolerance, 0.0210 mm
off at the corner, in 0.517 s. The table's four rows do just that when they're entered at their exact
ends. README.md and NOTES.md allow for errors that "differ a little" because the feeds leave no margin.
But this corner had 30% to spare, and its error more than doubles.

**What it did.** The first command printed these lines, with exit code 0 and no warning:

    line x=-17.800 y=1.978 feed=6000
    line x=-18.000 y=2.000 feed=823
    line x=2.804 y=6.953 feed=6000
    line x=3.000 y=7.000 feed=777

The second found that job **0.0504 mm** off at its own feeds, in 0.537 s. It then named two rows as
`FAILED`, at 0.0610 mm, and exited with 1. So whoever cuts the printed job gets a bad part.

Of 3,137 small random jobs that passed with something slowed, 43 were printed as a job that's over the
tolerance by more than 10%, the worst by 84%, and 17 as one that exits with 1. They had a `zone` of 0.1
to 0.5, and no `corner_jump`. On the bracket's axes, the worst was 1% over.

### Bug 2: a cut in short lines takes minutes, and is slowed all along though only its ends stray

This is one straight cut of 2 m, in lines of 1 mm, as a CAM program might write it.

    cat > long.job <<END
    goal tolerance=0.03 min_feed=200
    planner acceleration=5000 corner_jump=300
    x_axis mass=25 position_gain=30 velocity_gain=15000 integral_gain=450000 feedforward=0.7 friction=5 backlash=0.005
    y_axis mass=80 position_gain=30 velocity_gain=16000 integral_gain=480000 feedforward=0.7 friction=25 backlash=0
    start x=0 y=0
    END
    LC_ALL=C awk 'BEGIN { for (i = 1; i <= 2000; i++) printf "line x=%.1f y=%.1f feed=6000\n", 0.6 * i, 0.8 * i }' >> long.job
    time tmp/main long.job

**The right answer** takes seconds, and slows the two ends. README.md says that the run time grows with
the cutting time, at about half a minute for 50 minutes, and this job cuts for 20 s. SPEC.md says that
the feed is lowered "only where the tool strays too far", and at the programmed feeds that's just lines
1 to 3, 1999 and 2000. Giving line i the feed `min(6000, 1000 + 200 * min(i - 1, 2000 - i))` by hand
slows 50 lines, and passes with a cycle time of 20.631 s. The command confirms that in 0.03 s.

**What it did.** It ran for **236 s**, and **slowed 1,999 of 2,000** lines, for a cycle time of 43.509 s
(was 20.020 s). Line 1000 went from 6000 to 2760, though its error is 0.0020 mm at either feed. Nothing
failed. Twice the lines take four times as long: 3.7 s for 250, 15 s for 500, and 65 s for 1,000. The
cut of 1 m takes 0.3 s if it's entered as one line with `zone=1`.

Gentle curves of short lines do the same. On 121 of 1,500 random machines and goals, a cut of 200 such
lines had under 30 out of tolerance and over 150 slowed, and 6 more were stopped after 20 s. On the
bracket's axes, such straight cuts were quick.

### For the owner to decide

README.md or NOTES.md allows each of these, so they aren't counted as bugs. Each could hurt a user.

- **May rounding move the path by more than the tolerance?** With `tolerance=0.003`, a slowed arc of
  radius 1100 and `degrees=30.00049` was printed with `degrees=30.000`. That moves its end by 0.009 mm,
  three times the tolerance, with exit code 0. The limit is 0.01 mm whatever the tolerance is.
- **May one failure spread to the whole path?** It's settled that a neighbor may fail too, but it doesn't
  stop there. Take the first 200 lines of bug 2, with `tolerance=0.05`, `acceleration=2000` and the axes
  below. Only the last line strays at the programmed feeds. After a run of 57 s, all 200 are `FAILED`,
  and the cycle time is 60.002 s (was 2.050 s).

      x_axis mass=80 position_gain=17.0034 velocity_gain=32000 friction=60 backlash=0.01
      y_axis mass=80 position_gain=16.67 velocity_gain=32000 friction=25 backlash=0.01

- **Should a CR alone be refused?** If it ends a comment, the segment on the next line is dropped without
  a word. The bracket then passed with 5 of its 6 segments.
- **Should a curve of short lines get a warning?** It's settled that each joint is limited by itself. A
  circle of radius 2 in 200 lines was planned at feed 6000, which takes 2.5 times the acceleration. Its
  cycle time was 0.176 s, against 0.274 s as an arc.
- **Is a warning in README.md enough for `--revised a.job > a.job`?** It leaves a.job empty, and exits
  with 2.

### What else was tried, with no bug found

- **Text:** a byte order mark, CR LF, no last ending, tabs, and comments with Latin-1, broken UTF-8, NUL,
  more `#` or a segment's words. UTF-16, an empty file, the job twice, `nan`, `inf` and `feed=6.000` are
  refused. A file that's cut inside its last number can't be told from a whole one, and is accepted.
- **Files:** a link, a pipe, a folder, a name that isn't UTF-8, a full or closed output, and a full
  standard error.
- **3,000 random jobs** of lines and arcs, on varied machines. `--revised` always had the table's feeds,
  failure lines and exit code, and its output was accepted. Zones never cost time or added a failure.
- **The errors** of 16 circles without friction, down to a radius of 0.1, matched a separate model to
  0.0001 mm. It measured every 4°, so the gap between an arc's measured points didn't show there.
- **Size:** 200,000 short lines on the bracket's machine took 10 s. The longest line along an axis, 2 km,
  at the top feed with `zone=0.1`, took 201 s and was slowed only at its corner. Without `zone` it took
  190 s, for 22 hours of cutting.

## 2027-01-08, second review, of commit 913fa45

This looked mostly at the choice of feeds, and at the errors with friction and backlash. Two more bugs
were found. Both are rare, and cost cycle time but not accuracy. The program wasn't changed, so bugs 1
and 2 still stand.

### Bug 3: a line is left at the minimum feed, though its programmed feed does no harm

    goal tolerance=0.03 min_feed=500
    planner acceleration=5000 corner_jump=300
    x_axis mass=25 position_gain=50 velocity_gain=15000 feedforward=1 friction=60 backlash=0.02
    y_axis mass=10 position_gain=50 velocity_gain=4000 feedforward=1 friction=5 backlash=0
    start x=0 y=0
    line x=-8 y=5 feed=6000
    line x=-18 y=5 feed=6000
    line x=82 y=5 feed=6000
    line x=132 y=5 feed=6000

**The right answer** leaves segment 3 at 6000, since SPEC.md lowers the feed "only where the tool strays
too far". Enter the command's own answer with just that feed put back: 1911, 6000, 6000, 6000. It passes
with nothing slowed, in **1.938 s**. README.md says that feeds "may not be the fastest", but also that
each segment that would gain is, last of all, "tried once more at its programmed feed".

**What it did.** It gave 1911, 6000, **500**, 6000, for a cycle time of **12.938 s** (was 1.750 s), and
exited with 0. Segment 3's error is 0.0105 mm at either feed.

On this machine, 26 of 66 such out-and-back paths that passed with something slowed had the fault. None
of 1,265 on other machines or goals did, and of 416 random jobs of 20 segments or more, one did.

### Bug 4: with `zone`, all of a 300 mm line is slowed for one corner

    goal tolerance=0.03 min_feed=100 zone=0.5
    planner acceleration=2000 corner_jump=300
    x_axis mass=80 position_gain=70 velocity_gain=16000 integral_gain=1280000 feedforward=0.7 friction=25 viscous_friction=200 backlash=0.02
    y_axis mass=10 position_gain=70 velocity_gain=6000 integral_gain=480000 feedforward=0.7 friction=25 viscous_friction=200 backlash=0
    start x=0 y=0
    line x=-1 y=0 feed=6000
    line x=-1 y=300 feed=6000
    line x=4 y=300 feed=6000

**The right answer** slows just the end of segment 2, and takes about **3.3 s**, as the command finds with
a `zone` of 0.1, 0.2, 0.4 or 2. NOTES.md says that steps get their programmed feed back if that saves
over 0.002 s. Entering the last 2 mm at 900 passes in 3.298 s. Even with no feed below the command's
own, giving 6000 back from y=60 to y=240 passes, in 9.217 s.

**What it did.** It left segment 2 as one row at 995, for a cycle time of **18.237 s** (was 3.188 s), which
is the answer without `zone`, and exited with 0. `zone=1` does the same. This isn't the settled limit on
the search's time, since a copy that may take 100 times as long gave the same answer.

With other lengths from 20 to 1000 mm and a `zone` of 0.5, 1 or 2, 6 of 297 jobs took 2.9 to 5.7 times
their old cycle time. On the bracket's machine and goal, none did.

### For the owner to decide

README.md or NOTES.md allows each of these, or doesn't rule it out. Each could hurt a user.

- **May a job fail that passes at a tighter tolerance?** Keep the bracket's goal, machine and start, and
  cut lines to (50, 0), (49.8, 0.05) and (100, 0) at 6000. Segment 2 is `FAILED` at 0.1045 mm against 0.05,
  but with `tolerance=0.04` or 0.03 the job passes. NOTES.md says that a segment isn't slowed to save the
  next one, but the engineer will think that the part can't be cut. Of 323 failing jobs of simple
  parts, 15 passed with every feed at the minimum.
- **Should a German thousands point be refused, as a comma is?** On the bracket, `integral_gain=800.000` is
  read as 800, and gives 16.356 s in place of 7.008 s. `acceleration=2.000` is read as 2, so nothing is
  slowed and the exit code is 0, though those feeds are 0.0977 mm off at 2000.
- **Should a tiny arc be measured at more points?** A circle of radius 0.1 passed at 0.0999 mm against
  0.1, where a separate model has the tool miss it by 0.1125 mm. README.md names this gap.

### What else was tried, with no bug found

- **A separate model** of the planner and the axes, with friction, backlash and both kinds of feedback. It
  cut 2,407 passing jobs at their new feeds, among them retraced lines, repeated circles and tiny loops.
  Cycle times agreed to 0.002 s, and the tool never strayed over 0.0005 mm past the tolerance, even in 2 s
  more at the end. Only two jobs, both with tiny arcs, missed a point by over 1.03 times the tolerance.
- **12,000 jobs with extreme numbers,** such as nearly unstable gains, feeds of 1 and 1,000,000, lengths of
  0.001 mm and a start 900 m out. 2,037 were refused, none panicked or took 10 s, and each job that
  `--revised` printed was accepted.
- **Run time with `zone`,** on 3,900 jobs. None took both over five times as long and over 0.3 s more.
- **Sheets** on the bracket's machine. The time for stairs, holes and waves grew about in step with their
  size, up to 16,000 segments. 8,000 holes, which cut for an hour, took 138 s. A random path took 15 s for
  1,000 segments and 90 s for 4,000, and one of 16,000 was stopped after 280 s.
- **Numbers and arguments:** `5e-2`, `.05`, `+6000`, `6_000`, `0x10`, a huge tolerance, a no-break space, a
  terminal escape in a keyword, two files, a repeated or shortened option, and a closed standard input.
