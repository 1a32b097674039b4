# What the scripts have in common. The program is $PROGRAM, and it logs to the file `log`.

# ---- Cases

# Runs a function, with any arguments, in a new folder of its own. Afterward it ends the program,
# $kiln, and any $holder of a lease, if they're still running.
run_case() (
  name=$* kiln= holder=
  trap '[ $? = 0 ] || echo "failed: $name"; end_processes' EXIT
  cd "$(mktemp -d ./case.XXXXXX)"
  "$@"
)

end_processes() {
  for process in $kiln $holder; do
    { kill -KILL "$process" && wait "$process"; } 2> /dev/null || true
  done
}

# Makes the folder `control`, with the setpoint file $1 and the mode file $2.
make_control() {
  mkdir control
  echo "$1" > control/setpoint
  echo "$2" > control/mode
}

# ---- Running the program

# Runs a command that starts the program, in the background, and waits for its first tick.
launch() {
  : > log
  seen=0
  "$@" 2>> log &
  kiln=$!
  await 'info: tick'
}

# Launches a long firing. Any arguments are a command to run the program under.
start() {
  launch "$@" "$PROGRAM" control --speed 500 --duration 24h
}

expect_exit() {
  code=0
  wait "$kiln" 2> /dev/null || code=$?
  kiln=
  [ "$code" = "$1" ] || { echo "expected exit code $1, but got $code"; exit 1; }
}

stop() {
  kill -TERM "$kiln"
  expect_exit 143
}

# Expects the program to end over its folder, which it was given as $1.
expect_folder_is_missed() {
  await 'info: summary'
  await "kiln: \"$1\": no such file or folder"
  expect_exit 1
}

# ---- Reading the log

# Waits up to 30 seconds for a line that matches, after the last one that was waited for. Its number
# is left in $seen.
await() {
  for _ in $(seq 600); do
    found=$(awk -v seen="$seen" -v wanted="$1" 'NR > seen && $0 ~ wanted { print NR; exit }' log)
    if [ -n "$found" ]; then seen=$found; return; fi
    sleep 0.05
  done
  echo "expected '$1' after line $seen, but the log ends with:"
  tail -n 5 log
  exit 1
}

await_two_more_ticks() {
  seen=$(wc -l < log)
  await 'info: tick'
  await 'info: tick'
}

expect_absent() {
  if grep -- "$1" log; then echo "didn't expect '$1'"; exit 1; fi
}

expect_count() {
  count=$(grep -c -- "$2" log || true)
  [ "$count" = "$1" ] || { echo "expected '$2' $1 times, but got it $count times"; exit 1; }
}

expect_present() {
  grep -q -- "$1" log || { echo "expected '$1'"; exit 1; }
}
