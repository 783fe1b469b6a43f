#!/bin/sh
# Clears directory locks whose processes have ended, but which are in use far below their tops.
set -eu
. "$(dirname "$0")/helpers.sh"

for name in both flocked written idle; do
  mkdir -p locks/$name.d/sub/sub
  echo $no_such_pid > locks/$name.d/pid
  : > locks/$name.d/sub/sub/x
done

exec 7> locks/both.d/sub/x 8< locks/flocked.d/sub/sub/x 9> locks/written.d/sub/sub/x
flock 7
flock 8

# The largest directory that's judged, and one with an entry more.
for name in largest larger; do
  mkdir -p locks/$name.d/sub
  echo $no_such_pid > locks/$name.d/pid
  (cd locks/$name.d/sub && seq 9998 | xargs touch)
done
: > locks/larger.d/sub/extra

code=0
lockjudge clear rules locks --json > report || code=$?
[ $code = 1 ] || fail "it exited with $code: $(cat report)"
expect_reason both.d kernel_lock
expect_reason flocked.d kernel_lock
expect_reason written.d being_written
expect_reason larger.d unreadable
[ "$(echo $(LC_ALL=C ls locks))" = "both.d flocked.d larger.d written.d" ] ||
  fail "wrong locks are left: $(ls locks)"
[ -f locks/.set-aside/0001-idle.d/lock/sub/sub/x ]
[ -f locks/.set-aside/0002-largest.d/lock/sub/9998 ]
