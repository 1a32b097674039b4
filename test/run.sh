#!/bin/sh
# Runs the built program, $PROGRAM, in an empty folder.
set -eu

mkdir control
echo 'ramp to 200 at 300/h' > control/setpoint
echo auto > control/mode
"$PROGRAM" control --speed 10000 --duration 3h 2> log
grep -q 'time=3:00:00 mode=auto step=none setpoint=200.0 load=200.0 ' log
