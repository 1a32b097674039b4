#!/bin/sh
# Keeps write leases on the files of the built program, $PROGRAM, as a file server may. It runs in
# an empty folder.
set -eu
. "$(dirname "$0")/helpers.sh"
command -v python3 > /dev/null || { echo 'it takes leases with python3' > "$SKIP_FILE"; exit 0; }

# Opens the file $1, writes any text $2, takes a lease, and renames the file to any name $3.
take_lease() {
  rm -f leased
  python3 - "$@" <<'END' &
import fcntl, os, signal, sys, time
path, text, name = (sys.argv[1:] + ["", ""])[:3]
signal.signal(signal.SIGIO, signal.SIG_IGN)  # This is how Linux asks for the lease back.
file = os.open(path, os.O_WRONLY | os.O_CREAT | (os.O_TRUNC if text else 0))
os.write(file, text.encode())
for _ in range(1000):
    try:
        fcntl.fcntl(file, fcntl.F_SETLEASE, fcntl.F_WRLCK)
        break
    except BlockingIOError:  # The program is reading it.
        time.sleep(0.001)
else:
    sys.exit("no lease")
if name:
    os.rename(path, name)
open("leased", "w").close()
time.sleep(60)
END
  holder=$!
  until [ -e leased ]; do kill -0 "$holder"; sleep 0.01; done
}

end_lease() {
  kill "$holder"
  wait "$holder" 2> /dev/null || true
}

trap 'kill -KILL "$kiln" "$holder" 2> /dev/null || true' EXIT
mkdir control
echo 'hold 9h' > control/setpoint
echo 'manual 100' > control/mode
start

take_lease control/draft 'manual 20' control/mode
await 'warn: waiting file=mode'
echo 'hold 8h' > control/setpoint
await 'applied file=setpoint'
await_two_more_ticks
expect_absent 'power=20.00'
end_lease
await 'applied file=mode mode=manual power=20.00'
expect_count 1 waiting
expect_absent rejected
