#!/bin/sh
# Changes real permissions under the built program, $PROGRAM. It runs in an empty folder.
set -eu
. "$(dirname "$0")/helpers.sh"

# Without these capabilities, permissions bind root as they do an ordinary user.
as_user=
if [ "$(id -u)" = 0 ]; then
  as_user='setpriv --bounding-set -lease,-dac_override,-dac_read_search'
  $as_user true || { echo "root's capabilities can't be dropped" > "$SKIP_FILE"; exit 0; }
fi

mkdir control
echo 'hold 9h' > control/setpoint
echo 'manual 100' > control/mode

# A folder that's unreadable at the start is refused.
for permissions in 000 311 644; do
  chmod "$permissions" control
  $as_user "$PROGRAM" control --duration 10s 2> log &
  kiln=$!
  expect_exit 1
  [ "$(cat log)" = 'kiln: "control": access is denied' ]
done
chmod 755 control

# Later on, each file is rejected once, and is applied when it can be read again.
start $as_user
chmod 644 control
await 'rejected file=mode reason="access is denied"'
await_two_more_ticks
expect_count 1 'rejected file=setpoint reason="access is denied"'
chmod 755 control
await 'applied file=mode mode=manual power=100.00'
echo 'manual 20' > control/mode
await 'applied file=mode mode=manual power=20.00'
expect_count 2 'applied file=setpoint'
expect_count 2 rejected

chmod 000 control
chmod 755 control
await_two_more_ticks

# No rights that an owner can have to the folder stop the saves that come after them.
for rights in 0 1 2 3 4 5 6 7; do
  chmod "${rights}00" control
  await_two_more_ticks
  if [ $((rights % 2)) = 0 ]; then chmod u+x control; fi
  echo "manual 4$rights" > control/mode
  await "applied file=mode mode=manual power=4$rights.00"
done
kill -TERM "$kiln"
expect_exit 143

# Files that can still be read aren't rejected, and the folder is still missed when it goes.
start $as_user
chmod 311 control
await_two_more_ticks
echo 'manual 30' > control/mode
await 'applied file=mode mode=manual power=30.00'
expect_absent rejected
mv control elsewhere
expect_exit 1
await 'info: summary'
await 'kiln: "control": no such file or folder'
chmod 755 elsewhere

# Only root can make a file another user's, which keeps Linux from saying whether it's open.
[ -n "$as_user" ] || exit 0
mv elsewhere control
chown 2000 control/mode
ln control/mode library
start $as_user

# Linux reports this touch as a write with no close, and a save through the link not at all.
touch -cm control/mode
await_two_more_ticks
echo 'manual  0' 1<> library  # One write, so that no look finds it empty and starts a longer wait.
await 'applied file=mode mode=manual power=0.00'

touch -cm control/mode
await_two_more_ticks
chmod 000 control/mode
await 'rejected file=mode reason="access is denied"'
chmod 644 control/mode
await 'applied file=mode mode=manual power=0.00'
expect_absent waiting
