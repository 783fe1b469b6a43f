#!/bin/sh
# Clears 600 locks that are kept alive only by their flocks, while other flocks come and go. That
# makes a plain reading of /proc/locks skip some.
set -eu
. "$(dirname "$0")/helpers.sh"
need python3

for number in $(seq 600); do echo $no_such_pid > locks/$number.pid; done

cat > holder.py <<'PYTHON'
import fcntl, glob, os, sys, threading, time

def lock(path):
    fcntl.flock(os.open(path, os.O_RDONLY), fcntl.LOCK_EX)

for path in glob.glob("locks/*.pid"):
    lock(path)
for _ in range(int(sys.argv[1])):
    threading.Thread(target=lock, args=["locks/300.pid"], daemon=True).start()
open("held", "w").close()

with open("busy", "w") as busy:
    deadline = time.monotonic() + 100
    while time.monotonic() < deadline:
        fcntl.flock(busy, fcntl.LOCK_EX)
        fcntl.flock(busy, fcntl.LOCK_UN)
PYTHON

# The second time, one lock has more waiters than fit in a page.
for waiters in 0 100; do
  start python3 holder.py $waiters
  wait_until [ -e held ]
  for _ in $(seq 20); do
    lockjudge clear rules locks > report
    [ "$(tail -n 1 report)" = "600 live, 0 dead, 0 uncertain" ] || fail "$(grep -v ^live report)"
  done

  kill $child
  wait $child || true
  children=
  rm held
done
