#!/bin/sh
# Starts a program as README.md's script does, while another cleaner has a neighbouring folder's
# turn. It then asks about a lock whose path is far longer than Linux takes.
set -eu
. "$(dirname "$0")/helpers.sh"
need python3

# expect_exit CODE COMMAND PATH
expect_exit() {
  code=0
  lockjudge "$2" rules locks --only "$3" > report 2>&1 || code=$?
  [ $code = "$1" ] || fail "$2 exited with $code and not $1: $(tail -c 300 report)"
}

mkdir -p locks/run locks/busy/.set-aside/pending
for name in run/db run/other busy/a; do echo $no_such_pid > locks/$name.pid; done
start python3 -c 'import fcntl, os, time
fcntl.flock(os.open("locks/busy/.set-aside", os.O_RDONLY), fcntl.LOCK_EX)
open("has_turn", "w").close()
time.sleep(100)'
wait_until [ -e has_turn ]

expect_exit 0 check run/db.pid
[ -f locks/run/db.pid ] || fail "checking moved the lock"
expect_exit 0 clear run/db.pid
[ "$(ls locks/run)" = other.pid ] || fail "$(ls locks/run)"
expect_exit 0 clear run/db.pid

start sleep 100
echo $child > locks/run/db.pid
expect_exit 3 clear run/db.pid
ln -s run locks/link
expect_exit 2 clear link/db.pid

kill $child
wait $child 2> /dev/null || true
hold reading locks/run/db.pid
expect_exit 4 clear run/db.pid
release $child
expect_exit 0 clear ./run/db.pid
[ "$(ls locks/run/.set-aside | xargs)" = "0001-db.pid 0002-db.pid turn" ] || fail "$(ls -AR locks)"

# This is nearly the longest argument that Linux passes to a program.
deep=$(python3 - <<PYTHON
import os
os.chdir("locks")
for _ in range(500):
    os.mkdir("n" * 255)
    os.chdir("n" * 255)
open("a.pid", "w").write("$no_such_pid\n")
print(("n" * 255 + "/") * 500 + "a.pid")
PYTHON
)

expect_exit 0 clear "$deep"
rm -r locks
[ "$(tail -n 1 report)" = "0 live, 1 dead, 0 uncertain" ] || fail "$(tail -n 1 report)"
