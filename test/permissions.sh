#!/bin/sh
# Changes real permissions under the built program.
set -eu
. "$(dirname "$0")/helpers.sh"

# Without these capabilities, permissions bind root as they do an ordinary user.
as_user=
if [ "$(id -u)" = 0 ]; then
  as_user='setpriv --bounding-set -lease,-dac_override,-dac_read_search'
  $as_user true || { echo "root's capabilities can't be dropped" > "$SKIP_FILE"; exit 0; }
fi

a_folder_that_is_unreadable_at_the_start_is_refused() {
  make_control 'hold 9h' 'manual 100'
  for permissions in 000 311 644; do
    chmod "$permissions" control
    $as_user "$PROGRAM" control --duration 10s 2> log &
    kiln=$!
    expect_exit 1
    [ "$(cat log)" = 'kiln: "control": access is denied' ]
  done
  chmod 755 control
}
run_case a_folder_that_is_unreadable_at_the_start_is_refused

hidden_files_are_rejected_once_and_applied_when_they_can_be_read() {
  make_control 'hold 9h' 'manual 100'
  start $as_user
  chmod 644 control
  await 'rejected file=mode reason="access is denied"'
  await_two_more_ticks
  expect_count 1 'rejected file=setpoint reason="access is denied"'
  chmod 755 control
  await 'applied file=mode mode=manual power=100.00'
  echo 'manual 20' > control/mode
  await 'applied file=mode mode=manual power=20.00'
  expect_count 2 'applied file=setpoint'
  expect_count 2 rejected
}
run_case hidden_files_are_rejected_once_and_applied_when_they_can_be_read

no_rights_to_the_folder_stop_the_saves_that_come_after_them() {
  make_control 'hold 9h' 'manual 100'
  start $as_user
  chmod 000 control
  chmod 755 control
  await_two_more_ticks

  for rights in 0 1 2 3 4 5 6 7; do
    chmod "${rights}00" control
    await_two_more_ticks
    if [ $((rights % 2)) = 0 ]; then chmod u+x control; fi
    echo "manual 4$rights" > control/mode
    await "applied file=mode mode=manual power=4$rights.00"
  done
  stop
}
run_case no_rights_to_the_folder_stop_the_saves_that_come_after_them

a_folder_that_cannot_be_listed_is_followed_until_it_is_moved() {
  make_control 'hold 9h' 'manual 100'
  start $as_user
  chmod 311 control
  await_two_more_ticks
  echo 'manual 30' > control/mode
  await 'applied file=mode mode=manual power=30.00'
  expect_absent rejected
  mv control elsewhere
  expect_folder_is_missed control
  chmod 755 elsewhere
}
run_case a_folder_that_cannot_be_listed_is_followed_until_it_is_moved

# Linux won't say whether another user's file is open. It reports this touch as a write with no
# close, and a save through the link not at all.
a_touch_does_not_hold_up_a_file_of_another_user() {
  make_control 'hold 9h' 'manual 30'
  chown 2000 control/mode
  ln control/mode library
  start $as_user

  touch -cm control/mode
  await_two_more_ticks
  # This is one write, so that no look finds the file empty and starts a longer wait.
  echo 'manual  0' 1<> library
  await 'applied file=mode mode=manual power=0.00'

  touch -cm control/mode
  await_two_more_ticks
  chmod 000 control/mode
  await 'rejected file=mode reason="access is denied"'
  chmod 644 control/mode
  await 'applied file=mode mode=manual power=0.00'
  expect_absent waiting
}

# Only root can make a file another user's.
if [ -n "$as_user" ]; then run_case a_touch_does_not_hold_up_a_file_of_another_user; fi
