#!/bin/sh
# Clears a folder like /run/lock, where anyone may leave anything.
set -eu
. "$(dirname "$0")/helpers.sh"
chmod 1777 locks

for name in "$(printf 'line\nbreak')" "$(printf 'not\377utf8')" 'back\slash' '-dash' \
  "$(printf '%0251d' 0)" "$(printf 'é%.0s' $(seq 125))"; do
  echo $no_such_pid > "locks/$name.pid"
done

# Only root can give these to another user.
echo $no_such_pid > locks/theirs.pid
ln -s "$(uname -n):$no_such_pid" locks/theirs.link
if [ "$(id -u)" = 0 ]; then chown -h 1234 locks/theirs.pid locks/theirs.link; fi

echo $no_such_pid > outside
ln -s ../outside locks/planted.pid
mkdir locks/planted.d
ln -s ../../outside locks/planted.d/pid

mkdir elsewhere
ln -s ../elsewhere locks/.set-aside
code=0
lockjudge clear rules locks > report 2>&1 || code=$?
[ $code = 2 ] && [ -z "$(ls elsewhere)" ] || fail "a planted archive was used: $(cat report)"
rm locks/.set-aside

lockjudge clear rules locks > report || fail "$(cat report)"
[ "$(tail -n 1 report)" = "0 live, 8 dead, 2 uncertain" ] || fail "$(cat report)"
[ "$(echo $(ls locks))" = "planted.d planted.pid" ] || fail "wrong locks are left: $(ls locks)"
[ -f outside ]
