#!/bin/sh
# Runs large jobs through the built program, $PROGRAM, and checks every row that it prints.
set -eu

cat > head.job <<END
goal tolerance=0.05 min_feed=200
planner acceleration=2000 corner_jump=300
x_axis mass=80 position_gain=70 velocity_gain=32000 integral_gain=2.5e6 feedforward=0.7 friction=60 backlash=0.02
y_axis mass=25 position_gain=70 velocity_gain=10000 integral_gain=8e5 feedforward=0.7 friction=25 backlash=0.01
start x=0 y=0
END

# Takes a file of segments, all of which can be brought within tolerance in a few seconds.
check() {
  cat head.job "$1" | timeout 60 "$PROGRAM" > out
  awk -v expected="$(wc -l < "$1")" '
    $1 ~ /^[0-9]+$/ {
      rows++
      if ($7 < $5) slowed++
      if ($1 != rows || $7 > 6000 || $7 < 200 || $8 > 0.05) { print "bad row: " $0; bad = 1 }
    }
    END { exit bad || rows != expected + 0 || slowed == 0 || slowed > rows / 2 }' out
}

# A sheet of 60 parts.
awk 'BEGIN {
  for (part = 0; part < 60; part++) {
    x = part % 10 * 70 + 5; y = int(part / 10) * 50 + 5
    print "line x=" x " y=" y " feed=6000"
    print "line x=" x + 40 " y=" y " feed=6000"
    print "arc center_x=" x + 40 " center_y=" y + 15 " degrees=180 feed=6000"
    print "line x=" x + 3 " y=" y + 30 " feed=6000"
    print "arc center_x=" x + 3 " center_y=" y + 27 " degrees=90 feed=6000"
    print "line x=" x " y=" y " feed=6000"
  }
}' > sheet
check sheet

# A wave in 20,000 short lines, as a CAM program would write it.
LC_ALL=C awk 'BEGIN {
  for (i = 1; i <= 20000; i++) printf "line x=%.3f y=%.3f feed=6000\n", i * 0.2, 10 * sin(i * 0.04)
}' > wave
check wave

# One long line, and then 20,000 short ones that come back almost on top of it.
LC_ALL=C awk 'BEGIN {
  print "line x=3000 y=0 feed=3000"
  for (i = 1; i <= 20000; i++) printf "line x=%.3f y=0.004 feed=3000\n", 3000 - i * 0.15
}' > way_back
check way_back

# With a zone, every segment still has its rows, and the cycle time is within a tenth of the old one.
check_zoned() {
  sed 's/^goal/goal zone=0.1/' head.job | cat - "$1" | timeout 120 "$PROGRAM" > out
  LC_ALL=C awk -v expected="$(wc -l < "$1")" '
    $1 ~ /^[0-9]+(\.1)?$/ { segments++ }
    $1 ~ /^[0-9.]+$/ {
      if (int($1) != segments || $7 > 6000 || $7 < 200 || $8 > 0.05) { print "bad row: " $0; bad = 1 }
    }
    $1 == "Cycle" { is_fast = $3 < 1.1 * $6 }
    END { exit bad || segments != expected + 0 || !is_fast }' out
}

check_zoned sheet

# Two sides of 200,000 steps each.
printf 'line x=20000 y=0 feed=6000\nline x=20000 y=20000 feed=6000\n' > long_sides
check_zoned long_sides

# With --revised, each of the table's rows has one line, of its shape and at its new feed.
check_revised() {
  sed 's/^goal/goal zone=1/' head.job | cat - "$1" > zoned.job
  timeout 120 "$PROGRAM" zoned.job > out
  timeout 120 "$PROGRAM" --revised zoned.job > revised.job
  awk '$1 ~ /^[0-9.]+$/ { print $2, "feed=" $7 }' out > rows
  awk '$1 == "line" || $1 == "arc" { print $1, $NF }' revised.job | cmp - rows
}

head -n 120 sheet > two_rows
check_revised two_rows
check_revised wave

# A straight cut of 2 m in lines of 1 mm, of which only the first three and the last two stray.
cat > short_lines.job <<END
goal tolerance=0.03 min_feed=200
planner acceleration=5000 corner_jump=300
x_axis mass=25 position_gain=30 velocity_gain=15000 integral_gain=450000 feedforward=0.7 friction=5 backlash=0.005
y_axis mass=80 position_gain=30 velocity_gain=16000 integral_gain=480000 feedforward=0.7 friction=25 backlash=0
start x=0 y=0
END
LC_ALL=C awk 'BEGIN {
  for (i = 1; i <= 2000; i++) printf "line x=%.1f y=%.1f feed=6000\n", 0.6 * i, 0.8 * i
}' >> short_lines.job
timeout 10 "$PROGRAM" short_lines.job > out
LC_ALL=C awk '$1 == "Cycle" { is_fast = $3 < 21 } END { exit !is_fast }' out
