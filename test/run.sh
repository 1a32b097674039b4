#!/bin/sh
# Edits real files under the built program, $PROGRAM, and sends it real signals. It runs in an empty
# folder.
set -eu
. "$(dirname "$0")/helpers.sh"

# Descriptor 3 has written "manual $1". Adds a 0 after a while, and expects only that to be applied.
finish_power() {
  await_two_more_ticks
  printf '0\n' >&3
  exec 3>&-
  await "applied file=mode mode=manual power=${1}0.00"
  expect_absent "power=$1.00"
  expect_absent rejected
}

mkdir control
echo 'jump to 300' > control/setpoint
echo 'manual 10' > control/mode
start

# A file can be rewritten in place, or replaced as sed does it.
echo 'manual 20' > control/mode
await 'applied file=mode mode=manual power=20.00'
sed -i s/300/400/ control/setpoint
await 'applied file=setpoint'
await 'setpoint=400.0'

# Half of a file isn't applied, however long the rest takes.
exec 3> control/mode
printf 'manual 4' >&3
finish_power 4
await 'output=40.00'

# Nor is it when another program touches it, or it's renamed or linked into place while it's open.
exec 3> control/mode
printf 'manual 2' >&3
touch control/mode
finish_power 2

exec 3> control/draft
printf 'manual 3' >&3
mv control/draft control/mode
finish_power 3

exec 3> draft
printf 'manual 4' >&3
ln -f draft control/mode
finish_power 4
await 'output=40.00'

# A file that's only open logs nothing. A save that it holds up is logged as waiting, once.
expect_waits() {
  waits=$(tail -n "+$opened" log | grep -c 'warn: waiting file=mode reason=' || true)
  [ "$waits" = "$1" ] || { echo "expected $1 waiting lines, but got $waits"; exit 1; }
}

opened=$seen
exec 3>> control/mode
touch control/mode
sleep 1.5
expect_waits 0
echo 'manual 40.5' > control/mode
await 'warn: waiting file=mode'
sleep 1.5
expect_absent 'power=40.50'
exec 3>&-
await 'applied file=mode mode=manual power=40.50'
echo 'manual 40' > control/mode
await 'applied file=mode mode=manual power=40.00'
expect_waits 1

# A typo, a pipe and a link are each rejected, and change nothing.
echo 'atuo' > control/mode
await 'rejected file=mode line=1 text="atuo"'
mkfifo pipe
mv pipe control/mode
await 'rejected file=mode'
await 'info: tick.*mode=manual.*output=40.00'
echo 'jump to 900' > control/other
ln -sf other control/setpoint
await 'rejected file=setpoint.*link'
await 'info: tick.*setpoint=400.0'

# A save that's made while the program is suspended is applied when it goes on, with no bump.
rm control/mode
await 'rejected file=mode reason="no such file'
kill -STOP "$kiln"
echo auto > control/mode
kill -CONT "$kiln"
await 'applied file=mode mode=auto'
await 'info: tick'
sed -n "${seen}p" log | grep -q 'mode=auto.*output=40.00'

# Moving a file away is noticed, and so is making a link, though neither writes anything.
mv control/mode control/aside
await 'rejected file=mode reason="no such file'
ln control/aside control/mode
await 'applied file=mode mode=auto'

# A change that Linux reports as a write with no close doesn't cancel the save before it.
kill -STOP "$kiln"
echo 'manual 70' > control/mode
touch -cm control/mode
kill -CONT "$kiln"
await 'applied file=mode mode=manual power=70.00'

# A file can be saved under another of its names, which Linux doesn't report to this folder.
ln control/mode library
await_two_more_ticks
echo 'manual 60' > library
await 'applied file=mode mode=manual power=60.00'

kill -TERM "$kiln"
expect_exit 143
await 'info: summary'
await 'info: stopped'

# It stops when its log can't be written, whether the reader has gone or the disk is full.
{ timeout 20 "$PROGRAM" control --speed 500 2>&1 || echo $? > code; } | grep -q 'info: tick'
[ "$(cat code)" = 141 ] || { echo "a closed pipe gave exit code $(cat code)"; exit 1; }
"$PROGRAM" control --speed 500 --duration 1m 2> /dev/full &
kiln=$!
expect_exit 1

start
mv control elsewhere
expect_exit 1
await 'info: summary'
await 'kiln: "control": no such file or folder'

# It also stops if its folder is swapped for another in a way that Linux doesn't report: by a link
# that's pointed elsewhere, or by removing a folder that a shell is in.
cp -r elsewhere second
ln -s elsewhere control
start
ln -sfn second control
await 'kiln: "control": no such file or folder'
expect_exit 1

rm control
mv second control
exec 3< control
start
rm control/*
sleep 0.5
rmdir control
mkdir control
await 'kiln: "control": no such file or folder'
expect_exit 1
exec 3<&-

# The program may be in the folder itself. Moving one above it then does no harm.
mkdir studio
mv elsewhere studio/control
: > log
seen=0
(cd studio/control && exec "$PROGRAM" . --speed 500 --duration 24h) 2>> log &
kiln=$!
await 'info: tick'
mv studio school
await_two_more_ticks
echo 'manual 30' > school/control/mode
await 'applied file=mode mode=manual power=30.00'
rm school/control/*
sleep 0.5
rmdir school/control
await 'kiln: ".": no such file or folder'
expect_exit 1
