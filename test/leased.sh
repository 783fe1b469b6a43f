#!/bin/sh
# Judges locks on which real processes hold write leases. Opening one would kill its holder.
set -eu
. "$(dirname "$0")/helpers.sh"
need_python

echo $no_such_pid > locks/a.pid
hold write_lease locks/a.pid
for command in check clear; do
  lockjudge $command rules locks > report
  [ "$(cat report)" = "uncertain  a.pid  a process holds a write lease on it, so it wasn't read
0 live, 0 dead, 1 uncertain" ] || fail "$(cat report)"
done

release $child
lockjudge clear rules locks > report
[ -f locks/.set-aside/0001-a.pid/lock ] || fail "$(cat report)"
