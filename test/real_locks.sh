#!/bin/sh
# Judges and clears locks whose owners are real processes.
set -eu
. "$(dirname "$0")/helpers.sh"
host=$(uname -n)

start sleep 100
echo $child > locks/running.pid
ln -s "$host:$child" locks/running.link
echo $child > locks/backdated.pid
touch -d 2001-01-01 locks/backdated.pid

true &
ended=$!
wait $ended
echo $ended > locks/ended.pid
ln -s "$host:$no_such_pid" locks/ended.link
mkdir locks/ended.d
echo $no_such_pid > locks/ended.d/pid

# This parent never collects its child, which ends only once the shell has become the sleep.
start sh -c '(until grep -qx sleep /proc/$$/comm; do sleep 0.1; done) &
  echo $! > locks/zombie.pid; exec sleep 100'
is_zombie() { [ -s locks/zombie.pid ] && grep -q ') Z' "/proc/$(cat locks/zombie.pid)/stat"; }
wait_until is_zombie

echo $no_such_pid > locks/flocked.pid
exec 8< locks/flocked.pid
flock 8
exec 9> locks/unfinished.pid
printf $no_such_pid >&9

ln -s "not-$host:$no_such_pid" locks/foreign.link
echo "$host 978307200" > locks/ancient.lease
: > locks/empty.pid
touch -d 2001-01-01 locks/ancient.lease locks/empty.pid
mkdir locks/empty.d
mkfifo locks/pipe.pid
truncate -s 100G locks/huge.pid

lockjudge check rules locks --json > report
[ ! -e locks/.set-aside ] || fail "check made an archive"
expect_reason running.pid owner_running
expect_reason running.link owner_running
expect_reason backdated.pid possible_owner
expect_reason ended.pid process_gone
expect_reason ended.link process_gone
expect_reason ended.d process_gone
expect_reason zombie.pid process_gone
expect_reason flocked.pid kernel_lock
expect_reason unfinished.pid being_written
expect_reason foreign.link other_host
expect_reason ancient.lease no_process
expect_reason empty.pid empty
expect_reason empty.d empty
expect_reason pipe.pid unrecognized
expect_reason huge.pid unrecognized

lockjudge clear rules locks > report
[ "$(echo $(LC_ALL=C ls locks/.set-aside))" = \
  "0001-ended.d 0002-ended.link 0003-ended.pid 0004-zombie.pid turn" ] || fail "$(cat report)"
[ "$(ls locks | wc -l)" = 11 ] || fail "wrong locks are left: $(ls locks)"
[ "$(readlink locks/.set-aside/0002-ended.link/lock)" = "$host:$no_such_pid" ]
grep -qF "process $(cat locks/.set-aside/0004-zombie.pid/lock) is a zombie" \
  locks/.set-aside/0004-zombie.pid/evidence.json

# Once they're let go, the two that were in use are dead too.
exec 8<&- 9>&-
lockjudge check rules locks --json > report
expect_reason flocked.pid process_gone
expect_reason unfinished.pid process_gone
