#!/bin/sh
# Clears locks that name an ended process, while other real processes have them open.
set -eu
. "$(dirname "$0")/helpers.sh"
need_python

echo $no_such_pid > locks/a.pid
hold reading locks/a.pid
for command in check clear; do
  lockjudge $command rules locks > report
  [ "$(cat report)" = "uncertain  a.pid  a process has it open (process $no_such_pid)
0 live, 0 dead, 1 uncertain" ] || fail "$(cat report)"
done

release $child
lockjudge clear rules locks > report
[ -f locks/.set-aside/0001-a.pid/lock ] || fail "$(cat report)"
