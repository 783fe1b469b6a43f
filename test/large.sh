#!/bin/sh
# Judges a folder of 20,000 locks, and the largest locks that are read, filled to be hard to match.
set -eu
. "$(dirname "$0")/helpers.sh"

for number in $(seq 20000); do echo $no_such_pid > locks/$number.pid; done
echo '*.hard file {*}.{host}.{*}.{time}.{*}.{pid}' >> rules
for number in $(seq 10); do
  yes 1. | tr -d '\n' | head -c 65535 > locks/$number.hard
done

lockjudge check rules locks > report
[ "$(tail -n 1 report)" = "0 live, 20000 dead, 10 uncertain" ] || fail "$(tail -n 1 report)"
