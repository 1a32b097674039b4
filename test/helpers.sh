# What the scripts that follow a running kiln's log have in common.

# Waits until the log has a line that matches, after the last one that was waited for.
seen=0
await() {
  for _ in $(seq 600); do
    found=$(awk -v seen="$seen" -v wanted="$1" 'NR > seen && $0 ~ wanted { print NR; exit }' log)
    if [ -n "$found" ]; then seen=$found; return; fi
    sleep 0.05
  done
  echo "expected '$1' after line $seen, but the log ends with:"
  tail -n 5 log
  exit 1
}

await_two_more_ticks() {
  seen=$(wc -l < log)
  await 'info: tick'
  await 'info: tick'
}

expect_absent() {
  if grep -- "$1" log; then echo "didn't expect '$1'"; exit 1; fi
}

expect_count() {
  count=$(grep -c -- "$2" log || true)
  [ "$count" = "$1" ] || { echo "expected '$2' $1 times, but got it $count times"; exit 1; }
}

# Any arguments are a command to run the program under.
start() {
  : > log
  seen=0
  "$@" "$PROGRAM" control --speed 500 --duration 24h 2>> log &
  kiln=$!
  await 'info: tick'
}

expect_exit() {
  code=0
  wait "$kiln" || code=$?
  [ "$code" = "$1" ] || { echo "expected exit code $1, but got $code"; exit 1; }
}

trap 'kill -KILL "$kiln" 2> /dev/null || true' EXIT
