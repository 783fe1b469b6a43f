#!/bin/sh
# Four cleaners race for 100 stale locks, while an application takes each name as soon as it's free.
set -eu
. "$(dirname "$0")/helpers.sh"

for number in $(seq 100); do echo $no_such_pid > locks/$number.pid; done

cleaners=
for cleaner in 1 2 3 4; do
  (for _ in 1 2 3; do lockjudge clear rules locks --json; done > report.$cleaner) &
  cleaners="$cleaners $!"
done

# With noclobber, the shell creates a file only if the name is free.
set -C
taken=0
deadline=$(($(date +%s) + 50))
while [ $taken -lt 100 ] && [ "$(date +%s)" -lt $deadline ]; do
  for number in $(seq 100); do
    if { echo $$ > locks/$number.pid; } 2> /dev/null; then taken=$((taken + 1)); fi
  done
done

for cleaner in $cleaners; do wait "$cleaner"; done
[ "$(cat locks/*.pid | grep -cx $$)" = 100 ] || fail "a fresh lock is missing"
[ "$(cat locks/.set-aside/*/lock | grep -cx $no_such_pid)" = 100 ] && [ "$(ls locks/.set-aside | wc -l)" = 101 ] ||
  fail "the archive doesn't hold just the stale locks"
! grep '"reason":"changed"' report.* || fail "a cleaner acted on a verdict that was out of date"
