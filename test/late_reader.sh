#!/bin/sh
# Opens a lock just to read it, once a cleaner has judged them all and begun to move the others.
set -eu
. "$(dirname "$0")/helpers.sh"
need python3

# The cleaner is stopped for a while, so that it doesn't matter how fast the disk is.
cat > late.py <<'PYTHON'
import os, signal, subprocess, sys, time

first, last, *command = sys.argv[1:]
cleaner = subprocess.Popen(command)
while os.path.exists(first) and cleaner.poll() is None:
    pass
cleaner.send_signal(signal.SIGSTOP)
try:
    os.open(last, os.O_RDONLY)
    time.sleep(2.1)
finally:
    cleaner.send_signal(signal.SIGCONT)
sys.exit(cleaner.wait(50))
PYTHON

# clear_late FIRST LAST OPTION...
clear_late() {
  first=locks/$1 last=$2
  shift 2
  python3 late.py $first locks/$last "$PROGRAM" clear rules locks --json $options "$@" > report
  [ -f locks/$last ] || fail "an open lock was set aside: $(grep $last report)"
  expect_reason $last held_open
  [ "$(grep -c '"set_aside_in":"' report)" = 499 ] || fail "some closed locks were left"
  rm locks/$last
}

for number in $(seq 100 599); do echo $no_such_pid > locks/$number.pid; done
clear_late 100.pid 599.pid

mkdir $(seq -f locks/%g 100 599)
for number in $(seq 100 599); do echo $no_such_pid > locks/$number/a.pid; done
clear_late 100/a.pid 599/a.pid -r
