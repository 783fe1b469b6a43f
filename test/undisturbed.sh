#!/bin/sh
# Checks and clears over and over, while the locks' owner keeps opening them without waiting. A
# lease on any of them would make some of those calls fail.
set -eu
. "$(dirname "$0")/helpers.sh"
need python3

mkdir -p locks/live.d/sub
echo $$ | tee locks/live.pid locks/live.d/pid > locks/live.d/sub/x
echo "$(uname -n) $(date +%s)" > locks/uncertain.lease
: > locks/empty.pid
echo $no_such_pid > locks/flocked.pid
exec 8< locks/flocked.pid
flock 8

cat > owner.py <<'PYTHON'
import os, sys, time

opened, refused, deadline = 0, set(), time.monotonic() + 60
while not os.path.exists("stop") and time.monotonic() < deadline:
    for path in sys.argv[1:]:
        try:
            os.close(os.open(path, os.O_WRONLY | os.O_NONBLOCK))
        except BlockingIOError:
            refused.add(path)
    if not opened:
        open("started", "w").close()
    opened += 1

with open("refused", "w") as file:
    file.write(" ".join(sorted(refused)))
PYTHON

describe() { find locks -mindepth 1 -name .set-aside -prune -o -printf '%p %i %s %m %T@ %C@\n' | sort; }
before=$(describe)
start python3 owner.py $(find locks -type f)
wait_until [ -e started ]
for _ in $(seq 150); do
  for command in check clear; do
    lockjudge $command rules locks > report
    [ "$(tail -n 1 report)" = "3 live, 0 dead, 2 uncertain" ] || fail "$(cat report)"
  done
done

: > stop
wait $child
[ ! -s refused ] || fail "the owner couldn't open: $(cat refused)"
[ "$(describe)" = "$before" ] || fail "a lock changed: $(describe)"
