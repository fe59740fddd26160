# A bracket with a large radius, a tight fillet and one sharp corner.
goal    tolerance=0.05 min_feed=200
planner acceleration=2000 corner_jump=300

x_axis mass=80 position_gain=70 velocity_gain=32000 integral_gain=2500000 feedforward=0.7 friction=60 backlash=0.02
y_axis mass=25 position_gain=70 velocity_gain=10000 integral_gain=800000  feedforward=0.7 friction=25 backlash=0.01

start x=0 y=0
line  x=200 y=0                               feed=6000
arc   center_x=200 center_y=50 degrees=180    feed=6000
line  x=103 y=100                             feed=6000
arc   center_x=103 center_y=97 degrees=90     feed=6000
line  x=100 y=60                              feed=6000
line  x=0 y=60                                feed=6000
