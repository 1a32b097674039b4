#!/bin/sh
# Edits real files under the built program, and sends it real signals.
set -eu
. "$(dirname "$0")/helpers.sh"

# Starts a firing, and waits until its power has reached a manual 40%.
start_at_40() {
  make_control 'jump to 300' 'manual 40'
  start
  await 'output=40.00'
}

# Descriptor 3 has written "manual $1". Adds a 0 after a while, and expects only that to be applied.
finish_power() {
  await_two_more_ticks
  printf '0\n' >&3
  exec 3>&-
  await "applied file=mode mode=manual power=${1}0.00"
  await "output=${1}0.00"
  expect_absent "power=$1.00"
  expect_absent rejected
}

# ---- Saves

a_file_can_be_rewritten_or_replaced() {
  start_at_40
  echo 'manual 20' > control/mode
  await 'applied file=mode mode=manual power=20.00'
  sed -i s/300/400/ control/setpoint
  await 'applied file=setpoint'
  await 'setpoint=400.0'
  expect_absent rejected
}
run_case a_file_can_be_rewritten_or_replaced

half_a_file_is_never_applied() {
  start_at_40
  exec 3> control/mode
  printf 'manual 5' >&3
  finish_power 5

  # Another program touches it while it's open.
  exec 3> control/mode
  printf 'manual 2' >&3
  touch control/mode
  finish_power 2

  # It's renamed into place while it's open.
  exec 3> control/draft
  printf 'manual 3' >&3
  mv control/draft control/mode
  finish_power 3

  # It's linked into place while it's open.
  exec 3> draft
  printf 'manual 4' >&3
  ln -f draft control/mode
  finish_power 4
}
run_case half_a_file_is_never_applied

an_open_file_is_logged_as_waiting_once_it_changes() {
  start_at_40
  exec 3>> control/mode
  touch control/mode
  sleep 1.5
  expect_absent waiting
  echo 'manual 40.5' > control/mode
  await 'warn: waiting file=mode'
  sleep 1.5
  expect_absent 'power=40.50'
  exec 3>&-
  await 'applied file=mode mode=manual power=40.50'
  echo 'manual 40' > control/mode
  await 'applied file=mode mode=manual power=40.00'
  expect_count 1 'warn: waiting file=mode reason='
}
run_case an_open_file_is_logged_as_waiting_once_it_changes

a_typo_a_pipe_and_a_link_change_nothing() {
  start_at_40
  echo 'atuo' > control/mode
  await 'rejected file=mode line=1 text="atuo"'
  mkfifo pipe
  mv pipe control/mode
  await 'rejected file=mode'
  await 'info: tick.*mode=manual.*output=40.00'
  echo 'jump to 900' > control/other
  ln -sf other control/setpoint
  await 'rejected file=setpoint.*link'
  await 'info: tick.*setpoint=300.0'
  rm control/mode
  await 'rejected file=mode reason="no such file'
}
run_case a_typo_a_pipe_and_a_link_change_nothing

# Neither of these writes anything.
moving_a_file_away_and_linking_it_back_are_noticed() {
  start_at_40
  mv control/mode control/aside
  await 'rejected file=mode reason="no such file'
  ln control/aside control/mode
  await 'applied file=mode mode=manual power=40.00'
}
run_case moving_a_file_away_and_linking_it_back_are_noticed

# Linux doesn't report this save to the control folder.
a_file_can_be_saved_under_another_of_its_names() {
  start_at_40
  ln control/mode library
  await_two_more_ticks
  echo 'manual 60' > library
  await 'applied file=mode mode=manual power=60.00'
}
run_case a_file_can_be_saved_under_another_of_its_names

# ---- Signals

a_save_during_a_suspend_is_applied_with_no_bump() {
  start_at_40
  rm control/mode
  await 'rejected file=mode reason="no such file'
  kill -STOP "$kiln"
  echo auto > control/mode
  kill -CONT "$kiln"
  await 'applied file=mode mode=auto'
  await 'info: tick'
  sed -n "${seen}p" log | grep -q 'mode=auto.*output=40.00'
}
run_case a_save_during_a_suspend_is_applied_with_no_bump

# Linux reports this touch as a write with no close. The suspend puts both in one tick.
a_touch_does_not_cancel_the_save_before_it() {
  start_at_40
  kill -STOP "$kiln"
  echo 'manual 70' > control/mode
  touch -cm control/mode
  kill -CONT "$kiln"
  await 'applied file=mode mode=manual power=70.00'
}
run_case a_touch_does_not_cancel_the_save_before_it

a_signal_stops_it_with_a_summary() {
  start_at_40
  stop
  await 'info: summary'
  await 'info: stopped'
}
run_case a_signal_stops_it_with_a_summary

# ---- Losing the log or the folder

it_stops_when_its_log_is_a_closed_pipe_or_a_full_disk() {
  make_control 'jump to 300' 'manual 40'
  { timeout 20 "$PROGRAM" control --speed 500 2>&1 || echo $? > code; } | grep -q 'info: tick'
  [ "$(cat code)" = 141 ] || { echo "a closed pipe gave exit code $(cat code)"; exit 1; }
  "$PROGRAM" control --speed 500 --duration 1m 2> /dev/full &
  kiln=$!
  expect_exit 1
}
run_case it_stops_when_its_log_is_a_closed_pipe_or_a_full_disk

it_stops_when_its_folder_is_moved() {
  start_at_40
  mv control elsewhere
  expect_folder_is_missed control
}
run_case it_stops_when_its_folder_is_moved

# Linux doesn't report this swap.
it_stops_when_a_link_to_its_folder_is_pointed_elsewhere() {
  make_control 'jump to 300' 'manual 40'
  mv control first
  cp -r first second
  ln -s first control
  start
  ln -sfn second control
  expect_folder_is_missed control
}
run_case it_stops_when_a_link_to_its_folder_is_pointed_elsewhere

# Linux doesn't report that a folder is removed while it's open, as it is when a shell is in it.
it_stops_when_its_open_folder_is_replaced() {
  make_control 'jump to 300' 'manual 40'
  exec 3< control
  start
  rm control/*
  sleep 0.5
  rmdir control
  mkdir control
  expect_folder_is_missed control
}
run_case it_stops_when_its_open_folder_is_replaced

# Moving a folder above then does no harm, but removing its own still stops it.
it_can_run_inside_its_folder() {
  make_control 'jump to 300' 'manual 40'
  mkdir studio
  mv control studio
  launch env -C studio/control "$PROGRAM" . --speed 500 --duration 24h
  mv studio school
  await_two_more_ticks
  echo 'manual 30' > school/control/mode
  await 'applied file=mode mode=manual power=30.00'
  rm school/control/*
  sleep 0.5
  rmdir school/control
  expect_folder_is_missed .
}
run_case it_can_run_inside_its_folder
