#!/bin/sh
# Keeps write leases on the files of the built program, as a file server may.
set -eu
. "$(dirname "$0")/helpers.sh"
command -v python3 > /dev/null || { echo 'it takes leases with python3' > "$SKIP_FILE"; exit 0; }

# Opens the file $1, writes any text $2, takes a lease, and renames the file to any name $3.
take_lease() {
  rm -f leased
  python3 - "$@" <<'END' &
import fcntl, os, signal, sys, time
path, text, name = (sys.argv[1:] + ["", ""])[:3]
signal.signal(signal.SIGIO, signal.SIG_IGN)  # This is how Linux asks for the lease back.
file = os.open(path, os.O_WRONLY | os.O_CREAT | (os.O_TRUNC if text else 0))
os.write(file, text.encode())
for _ in range(1000):
    try:
        fcntl.fcntl(file, fcntl.F_SETLEASE, fcntl.F_WRLCK)
        break
    except BlockingIOError:  # The program is reading it.
        time.sleep(0.001)
else:
    sys.exit("no lease")
if name:
    os.rename(path, name)
open("leased", "w").close()
time.sleep(60)
END
  holder=$!
  until [ -e leased ]; do kill -0 "$holder"; sleep 0.01; done
}

end_lease() {
  kill "$holder"
  wait "$holder" 2> /dev/null || true
  holder=
}

a_leased_save_waits_for_the_lease_to_end() {
  make_control 'hold 9h' 'manual 100'
  start
  take_lease control/draft 'manual 20' control/mode
  await 'warn: waiting file=mode'
  echo 'hold 8h' > control/setpoint
  await 'applied file=setpoint'
  await_two_more_ticks
  expect_absent 'power=20.00'
  end_lease
  await 'applied file=mode mode=manual power=20.00'
  expect_count 1 waiting
  expect_absent rejected
  stop
}
run_case a_leased_save_waits_for_the_lease_to_end

# However a lease comes to be on either file, the ticks go on and the other file is applied. The
# leased one is logged as waiting just if it has changed, and is applied once it's closed.
a_lease_holds_up_only_its_own_file() {
  file=$1 way=$2
  make_control 'hold 9h' 'manual 100'
  ln "control/$file" library
  case $file in
    mode) text='manual 30' other=setpoint ;;
    setpoint) text='hold 10h' other=mode ;;
  esac

  [ "$way" = from_the_start ] || start
  waits=1
  case $way in
    renamed) take_lease draft "$text" "control/$file" ;;
    rewritten) take_lease "control/$file" "$text" ;;
    linked) take_lease library "$text" ;;
    unchanged) take_lease "control/$file"; waits=0 ;;
    from_the_start) take_lease "control/$file"; start ;;
  esac

  if [ "$waits" = 1 ]; then await "warn: waiting file=$file"; else sleep 1.5; fi
  await_two_more_ticks
  touch "control/$other"
  await "applied file=$other"
  expect_count "$([ "$way" = from_the_start ] && echo 0 || echo 1)" "applied file=$file"
  end_lease
  await "applied file=$file"
  expect_count "$waits" waiting
  expect_absent rejected
  stop
}
for file in mode setpoint; do
  for way in renamed rewritten linked unchanged from_the_start; do
    run_case a_lease_holds_up_only_its_own_file "$file" "$way"
  done
done
