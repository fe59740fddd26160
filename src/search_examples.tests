// Examples that pin the exact feeds which the two searches find. Other feeds might keep the rules
// too, so if one of these fails, a search has changed and the new answer needs a look.
import server/scenarios { CommandResult }
import ./main { run_tool }
import ./samples {
  frictionless_table, mismatched_table, out_and_back, sticky_table, stopping_table, tipping_table,
  turning_table, uneven_table,
}

test "a taper leads into the stop at the end of many short lines" with scenarios {
  var input = "goal tolerance=0.03 min_feed=200\n{uneven_table}"
  for i in 1..=24 {
    input.add("line x={(0.6 * F64(i)).to_fixed(1)} y={(0.8 * F64(i)).to_fixed(1)} feed=6000\n")
  }

  stdout = """
     #  shape    to x    to y  feed   error  new feed  new error  result
     1  line    0.600   0.800  6000  0.0823      1611     0.0276  slowed
     2  line    1.200   1.600  6000  0.0823      3011     0.0229  slowed
     3  line    1.800   2.400  6000  0.0530      4514     0.0253  slowed
     4  line    2.400   3.200  6000  0.0157      5400     0.0246  slowed
     5  line    3.000   4.000  6000  0.0152      6000     0.0184  kept
     6  line    3.600   4.800  6000  0.0185      6000     0.0081  kept
     7  line    4.200   5.600  6000  0.0188      6000     0.0147  kept
     8  line    4.800   6.400  6000  0.0186      6000     0.0169  kept
     9  line    5.400   7.200  6000  0.0174      6000     0.0170  kept
    10  line    6.000   8.000  6000  0.0156      6000     0.0167  kept
    11  line    6.600   8.800  6000  0.0137      6000     0.0155  kept
    12  line    7.200   9.600  6000  0.0119      6000     0.0138  kept
    13  line    7.800  10.400  6000  0.0104      6000     0.0121  kept
    14  line    8.400  11.200  6000  0.0090      6000     0.0106  kept
    15  line    9.000  12.000  6000  0.0078      6000     0.0092  kept
    16  line    9.600  12.800  6000  0.0069      6000     0.0080  kept
    17  line   10.200  13.600  6000  0.0060      6000     0.0110  kept
    18  line   10.800  14.400  6000  0.0053      5706     0.0182  slowed
    19  line   11.400  15.200  6000  0.0047      5070     0.0234  slowed
    20  line   12.000  16.000  6000  0.0042      4341     0.0247  slowed
    21  line   12.600  16.800  6000  0.0038      3462     0.0206  slowed
    22  line   13.200  17.600  6000  0.0035      2925     0.0097  slowed
    23  line   13.800  18.400  6000  0.0404      2691     0.0039  slowed
    24  line   14.400  19.200  6000  0.0785      2058     0.0247  slowed

    Slowed 11 of 24 segments.
    Cycle time: 0.346 s (was 0.260 s)
    Every segment is within 0.0300 mm.

    """
  expect run_tool("", input) == CommandResult { stdout }
}

test "a long line is slowed at just one corner" with scenarios {
  input = "goal tolerance=0.03 min_feed=100 zone=1\n{tipping_table}" + """
    line x=-1 y=0 feed=6000
    line x=-1 y=300 feed=6000
    line x=4 y=300 feed=6000
    """
  stdout = """
      #  shape    to x     to y  feed   error  new feed  new error  result
      1  line   -1.000    0.000  6000  0.0034      6000     0.0034  kept
    2.1  line   -1.000  299.000  6000  0.0155      6000     0.0155  kept
    2.2  line   -1.000  300.000  6000  0.0746       895     0.0290  slowed
      3  line    4.000  300.000  6000  0.0746      6000     0.0290  kept

    Slowed 1 of 3 segments.
    Cycle time: 3.242 s (was 3.188 s)
    Every segment is within 0.0300 mm.

    """
  expect run_tool("", input) == CommandResult { stdout }
}

test "feeds are given part of the way back" with scenarios {
  input = "goal tolerance=0.1 min_feed=100 zone=1\n{mismatched_table}" + """
    line x=60 y=60 feed=6000
    line x=0 y=0 feed=6000
    """
  stdout = """
      #  shape    to x    to y  feed   error  new feed  new error  result
    1.1  line    1.429   1.429  6000  0.1088      6000     0.0877  kept
    1.2  line   59.286  59.286  6000  0.2500      2369     0.0987  slowed
    1.3  line   60.000  60.000  6000  0.2513       482     0.0985  slowed
    2.1  line   58.571  58.571  6000  0.2513      6000     0.0985  kept
    2.2  line    0.000   0.000  6000  0.2500      2375     0.0990  slowed

    Slowed 2 of 2 segments.
    Cycle time: 4.460 s (was 1.897 s)
    Every segment is within 0.1000 mm.

    """
  expect run_tool("", input) == CommandResult { stdout }
}

test "an arc passes at its programmed feed beside a failure" with scenarios {
  input = "goal tolerance=0.1 min_feed=200\n{sticky_table}" + """
    arc center_x=20 center_y=0 degrees=-90 feed=6000
    line x=8 y=4 feed=6000
    """
  stdout = """
    #  shape    to x    to y  feed   error  new feed  new error  result
    1  arc    20.000  20.000  6000  0.1671      6000     0.0986  kept
    2  line    8.000   4.000  6000  0.1671       200     0.1066  FAILED

    Slowed 1 of 2 segments.
    Cycle time: 6.618 s (was 1.011 s)
    FAILED: segment 2 (input line 7) is off by 0.1066 mm at 200 mm/min, and the tolerance is 0.1000 mm.

    """
  expect run_tool("", input) == CommandResult { exit_code: 1, stdout }
}

test "a line that turns back keeps its feed in a job of 21 segments" with scenarios {
  var input = "goal tolerance=0.03 min_feed=500\n{turning_table}{out_and_back}"
  for x in 134..=166 by 2 { input.add("line x={x} y=5 feed=6000\n") }
  stdout = """
     #  shape     to x   to y  feed   error  new feed  new error  result
     1  line    -8.000  5.000  6000  0.0571      1911     0.0297  slowed
     2  line   -18.000  5.000  6000  0.0571      6000     0.0294  kept
     3  line    82.000  5.000  6000  0.0552      6000     0.0105  kept
     4  line   132.000  5.000  6000  0.0250      6000     0.0073  kept
     5  line   134.000  5.000  6000  0.0250      6000     0.0073  kept
     6  line   136.000  5.000  6000  0.0250      6000     0.0073  kept
     7  line   138.000  5.000  6000  0.0250      6000     0.0073  kept
     8  line   140.000  5.000  6000  0.0250      6000     0.0073  kept
     9  line   142.000  5.000  6000  0.0250      6000     0.0073  kept
    10  line   144.000  5.000  6000  0.0250      6000     0.0073  kept
    11  line   146.000  5.000  6000  0.0250      6000     0.0073  kept
    12  line   148.000  5.000  6000  0.0250      6000     0.0073  kept
    13  line   150.000  5.000  6000  0.0250      6000     0.0073  kept
    14  line   152.000  5.000  6000  0.0250      6000     0.0073  kept
    15  line   154.000  5.000  6000  0.0250      6000     0.0073  kept
    16  line   156.000  5.000  6000  0.0250      6000     0.0073  kept
    17  line   158.000  5.000  6000  0.0250      6000     0.0073  kept
    18  line   160.000  5.000  6000  0.0250      6000     0.0073  kept
    19  line   162.000  5.000  6000  0.0250      6000     0.0073  kept
    20  line   164.000  5.000  6000  0.0250      6000     0.0073  kept
    21  line   166.000  5.000  6000  0.0265      6000     0.0113  kept

    Slowed 1 of 21 segments.
    Cycle time: 2.278 s (was 2.090 s)
    Every segment is within 0.0300 mm.

    """
  expect run_tool("", input) == CommandResult { stdout }
}

test "a feed below the minimum stays as it is, and fails" with scenarios {
  input = "goal tolerance=0.05 min_feed=600\n{frictionless_table}" + """
    line x=10 y=0 feed=1200
    line x=20 y=0 feed=1200
    line x=20 y=10 feed=300
    line x=20 y=20 feed=1200
    """
  stdout = """
    #  shape    to x    to y  feed   error  new feed  new error  result
    1  line   10.000   0.000  1200  0.0000      1200     0.0000  kept
    2  line   20.000   0.000  1200  0.0807       600     0.0610  FAILED
    3  line   20.000  10.000   300  0.0807       300     0.0610  FAILED
    4  line   20.000  20.000  1200  0.0000      1200     0.0000  kept

    Slowed 1 of 4 segments.
    Cycle time: 4.036 s (was 3.538 s)
    FAILED: segment 2 (input line 7) is off by 0.0610 mm at 600 mm/min, and the tolerance is 0.0500 mm.
    FAILED: segment 3 (input line 8) is off by 0.0610 mm at 300 mm/min, and the tolerance is 0.0500 mm.

    """
  expect run_tool("-", input) == CommandResult { exit_code: 1, stdout }
}

test "a line is divided at a joint that's all but a corner" with scenarios {
  input = "goal tolerance=0.03 min_feed=500 zone=0.11\n{stopping_table}" + """
    line x=10 y=0 feed=6000
    line x=11 y=0.001 feed=6000
    line x=12 y=5 feed=6000
    """
  stdout = """
      #  shape    to x   to y  feed   error  new feed  new error  result
      1  line   10.000  0.000  6000  0.0000      6000     0.0000  kept
    2.1  line   10.111  0.000  6000  0.0001      6000     0.0001  kept
    2.2  line   11.000  0.001  6000  0.0696      1869     0.0245  slowed
    3.1  line   11.043  0.218  6000  0.0696      6000     0.0291  kept
    3.2  line   11.152  0.762  6000  0.0710       500     0.0539  FAILED
    3.3  line   11.935  4.674  6000  0.0754      6000     0.0297  kept
    3.4  line   11.978  4.891  6000  0.1116      1019     0.0109  slowed
    3.5  line   12.000  5.000  6000  0.1116      6000     0.0192  kept

    Slowed 2 of 3 segments.
    Cycle time: 0.360 s (was 0.261 s)
    FAILED: segment 3.2 (input line 8) is off by 0.0539 mm at 500 mm/min, and the tolerance is 0.0300 mm.

    """
  expect run_tool("", input) == CommandResult { exit_code: 1, stdout }
}
