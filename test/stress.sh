#!/bin/sh
# Runs the built program on the example, on the largest files and under a storm of saves.
set -eu
. "$(dirname "$0")/helpers.sh"
example=$(cd "$(dirname "$0")/../example" && pwd)

# Fires at top speed for the kiln time $1, and waits for the end.
fire_for() {
  "$PROGRAM" control --speed 10000 --duration "$1" 2> log
}

# Prints the line $2, $1 times.
repeat_line() {
  yes "$2" | head -n "$1"
}

# Prints the byte $2, $1 times.
repeat_byte() {
  head -c "$1" /dev/zero | tr '\0' "$2"
}

# Expects no tick to move the power by more than 5%, and no switch to automatic to move it at all.
expect_smooth_output() {
  awk '
    $2 != "tick" { next }
    {
      output = substr($10, length("output=") + 1) + 0
      if (output - last > 5.001 || last - output > 5.001) { print "too large a step: " $0; exit 1 }
      if ($4 == "mode=auto" && mode == "mode=manual") {
        switches++
        if (output != last) { print "a bump: " $0; exit 1 }
      }
      last = output
      mode = $4
    }
    END { if (!switches) { print "no switch to automatic was seen"; exit 1 } }
  ' log
}

the_example_reaches_its_cone() {
  "$PROGRAM" "$example" --speed 10000 --tick 30 --duration 11h 2> log
  expect_count 1320 'info: tick'
  expect_present 'mode=auto step=5 setpoint=1060.0 load=106'
  expect_present 'info: summary time=11:00:00 .* cone=04$'
}
run_case the_example_reaches_its_cone

# ---- The largest files

a_file_may_have_10_mb_and_no_more() {
  make_control '' 'manual 50'
  { repeat_byte 9999990 '\n'; echo 'jump to 5'; } > control/setpoint
  fire_for 10s
  expect_present 'applied file=setpoint steps=1 step=1'

  echo >> control/setpoint
  fire_for 10s
  expect_present "rejected file=setpoint reason=\"it's too large\""
}
run_case a_file_may_have_10_mb_and_no_more

a_file_that_is_larger_than_memory_is_rejected() {
  make_control '' 'manual 50'
  truncate -s 200G control/setpoint  # This takes no room on the disk.
  fire_for 10s
  expect_present 'rejected file=setpoint reason=".*too large'
  expect_present 'info: tick.*output=5.00'
}
run_case a_file_that_is_larger_than_memory_is_rejected

a_latin_1_byte_is_found_at_the_end_of_10_mb() {
  make_control '' 'manual 50'
  { repeat_byte 9999990 '\r'; printf '# 100 \260C\n'; } > control/setpoint
  fire_for 10s
  expect_present 'rejected file=setpoint line=9999991 .*UTF-8'
}
run_case a_latin_1_byte_is_found_at_the_end_of_10_mb

# The soaks and the cone ramps each fill 10 MB.
huge_schedules_of_ramps_soaks_and_cone_ramps_are_applied() {
  make_control '' 'manual 50'
  repeat_line 200000 'ramp to 600 at 150/h' > control/setpoint
  fire_for 10s
  expect_present 'applied file=setpoint steps=200000 step=1'

  repeat_line 1250000 'soak 1s' > control/setpoint
  fire_for 1m
  expect_present 'applied file=setpoint steps=1250000 step=1'
  expect_count 60 'info: finished'

  repeat_line 434782 'ramp to cone 10 at 1/h' > control/setpoint
  fire_for 10s
  expect_present 'applied file=setpoint steps=434782 step=1'
}
run_case huge_schedules_of_ramps_soaks_and_cone_ramps_are_applied

# The edit adds a step above all of the copies.
a_firing_finds_its_place_in_10_mb_of_copies_of_its_move() {
  make_control '' 'manual 50'
  repeat_line 999999 'jump to 5' > control/setpoint
  { echo 'hold 1h'; cat control/setpoint; } > edited
  launch "$PROGRAM" control --speed 100 --duration 1h
  mv edited control/setpoint
  await 'steps=1000000'
  stop
  ticks=$(head -n "$seen" log | grep -c 'info: tick')
  expect_present "applied file=setpoint steps=1000000 step=$((ticks * 10 + 2))\$"
}
run_case a_firing_finds_its_place_in_10_mb_of_copies_of_its_move

a_cap_is_found_after_10_mb_of_blank_lines() {
  make_control 'jump to 1000' ''
  { repeat_byte 9999986 '\n'; echo 'auto up to 40'; } > control/mode
  fire_for 2h
  expect_present 'applied file=mode mode=auto cap=40.00$'
  expect_present 'info: summary time=2:00:00 peak=305.2 kwh=5.56$'
}
run_case a_cap_is_found_after_10_mb_of_blank_lines

a_line_of_five_million_caps_is_rejected() {
  make_control 'jump to 1000' ''
  { printf 'auto up to'; repeat_line 4999995 ' 6' | tr -d '\n'; } > control/mode
  fire_for 10s
  expect_present 'rejected file=mode line=1 .*reason="the cap has to be one number'
}
run_case a_line_of_five_million_caps_is_rejected

# ---- A storm of saves

# The mode is rewritten in two pieces, again and again, and the first piece is valid by itself.
# Another program touches the file between the pieces of one save, and others go by a hard link.
no_save_in_a_storm_is_read_by_half() {
  make_control 'jump to 100' 'manual 50'
  ln control/mode library
  launch "$PROGRAM" control --speed 2000 --duration 3h
  while kill -0 "$kiln" 2> /dev/null; do
    for _ in 1 2 3 4 5; do { printf 'manual 5'; printf '0\n'; } > control/mode; done
    { printf 'manual 5'; touch control/mode; printf '0\n'; } > control/mode
    for _ in 1 2 3 4 5; do { printf 'manual 5'; printf '0\n'; } > library; done
    sleep 0.01
    echo auto > control/mode
    sleep 0.01
  done
  expect_exit 0
  expect_absent 'power=5.00'
  expect_absent rejected
  expect_smooth_output
}
run_case no_save_in_a_storm_is_read_by_half
