#!/bin/sh
# Runs the built program, $PROGRAM, on the example, on a huge schedule and under a storm of saves.
set -eu

"$PROGRAM" "$(dirname "$0")/../example" --speed 10000 --tick 30 --duration 11h 2> log
[ "$(grep -c 'info: tick' log)" = 1320 ]
grep -q 'mode=auto step=5 setpoint=1060.0 load=106' log
grep -q 'info: summary time=11:00:00 .* cone=04$' log

mkdir control
yes 'ramp to 600 at 150/h' | head -n 200000 > control/setpoint
echo 'manual 50' > control/mode
"$PROGRAM" control --speed 10000 --duration 10s 2> log
grep -q 'applied file=setpoint steps=200000 step=1' log

# The largest file that's allowed has 10 MB.
{ head -c 9999990 /dev/zero | tr '\0' '\n'; echo 'jump to 5'; } > control/setpoint
"$PROGRAM" control --speed 10000 --duration 10s 2> log
grep -q 'applied file=setpoint steps=1 step=1' log

# One byte more is too large.
echo >> control/setpoint
"$PROGRAM" control --speed 10000 --duration 10s 2> log
grep -q "rejected file=setpoint reason=\"it's too large\"" log

# This has 10 MB too, and its last line has a Latin-1 byte.
{ head -c 9999990 /dev/zero | tr '\0' '\r'; printf '# 100 \260C\n'; } > control/setpoint
"$PROGRAM" control --speed 10000 --duration 10s 2> log
grep -q 'rejected file=setpoint line=9999991 .*UTF-8' log

# So do these, which are all soaks and all cone ramps.
yes 'soak 1s' | head -n 1250000 > control/setpoint
"$PROGRAM" control --speed 10000 --duration 1m 2> log
grep -q 'applied file=setpoint steps=1250000 step=1' log
[ "$(grep -c 'info: finished' log)" = 60 ]
yes 'ramp to cone 10 at 1/h' | head -n 434782 > control/setpoint
"$PROGRAM" control --speed 10000 --duration 10s 2> log
grep -q 'applied file=setpoint steps=434782 step=1' log

# A firing finds its place again in 10 MB of copies of its move, with a step added above them.
yes 'jump to 5' | head -n 999999 > control/setpoint
{ echo 'hold 1h'; cat control/setpoint; } > edited
: > log
"$PROGRAM" control --speed 100 --duration 1h 2>> log &
kiln=$!
until grep -q 'info: tick' log; do kill -0 "$kiln"; sleep 0.05; done
mv edited control/setpoint
until grep -q 'steps=1000000' log; do kill -0 "$kiln"; sleep 0.05; done
kill "$kiln"
wait "$kiln" || [ $? = 143 ]
ticks=$(sed '/steps=1000000/q' log | grep -c 'info: tick')
grep -q "applied file=setpoint steps=1000000 step=$((ticks * 10 + 2))\$" log

# The largest mode file has a cap after 10 MB of blank lines, or is one line of five million caps.
echo 'jump to 1000' > control/setpoint
{ head -c 9999986 /dev/zero | tr '\0' '\n'; echo 'auto up to 40'; } > control/mode
"$PROGRAM" control --speed 10000 --duration 2h 2> log
grep -q 'applied file=mode mode=auto cap=40.00$' log
grep -q 'info: summary time=2:00:00 peak=305.2 kwh=5.56$' log
{ printf 'auto up to'; yes ' 6' | head -n 4999995 | tr -d '\n'; } > control/mode
"$PROGRAM" control --speed 10000 --duration 10s 2> log
grep -q 'rejected file=mode line=1 .*reason="the cap has to be one number' log
echo 'manual 50' > control/mode

# A file that's larger than memory is rejected like any other. This one takes no room on the disk.
truncate -s 200G control/setpoint
"$PROGRAM" control --speed 10000 --duration 10s 2> log
grep -q 'rejected file=setpoint reason=".*too large' log
grep -q 'info: tick.*output=5.00' log

# The mode is rewritten in two pieces, again and again, and the first piece is valid by itself.
# Another program touches the file between the pieces of one save, and others go by a hard link.
ln control/mode library
echo 'jump to 100' > control/setpoint
"$PROGRAM" control --speed 2000 --duration 3h 2> log &
kiln=$!
until grep -q 'info: tick' log; do kill -0 "$kiln"; sleep 0.01; done
while kill -0 "$kiln" 2> /dev/null; do
  for _ in 1 2 3 4 5; do { printf 'manual 5'; printf '0\n'; } > control/mode; done
  { printf 'manual 5'; touch control/mode; printf '0\n'; } > control/mode
  for _ in 1 2 3 4 5; do { printf 'manual 5'; printf '0\n'; } > library; done
  sleep 0.01
  echo auto > control/mode
  sleep 0.01
done
wait "$kiln"
if grep 'power=5.00' log; then echo 'half of a save was applied'; exit 1; fi
if grep rejected log; then echo 'a file was read as it was being saved'; exit 1; fi

awk '
  $2 != "tick" { next }
  {
    output = substr($10, length("output=") + 1) + 0
    if (output - last > 5.001 || last - output > 5.001) { print "too large a step: " $0; exit 1 }
    if ($4 == "mode=auto" && mode == "mode=manual") {
      switches++
      if (output != last) { print "a bump: " $0; exit 1 }
    }
    last = output
    mode = $4
  }
  END { if (!switches) { print "no switch to automatic was seen"; exit 1 } }
' log
