#!/bin/sh
# Has the kernel give a lock's number to a later process, by writing a lock for each number that's
# coming up.
set -eu
. "$(dirname "$0")/helpers.sh"
pid_max=$(cat /proc/sys/kernel/pid_max)

# A busy machine may run through them all during the wait.
for _ in 1 2 3; do
  first=$(sh -c 'echo $$')
  for number in $(seq "$first" $((first + 20000))); do
    echo $((number % pid_max)) > locks/$((number % pid_max)).pid
  done

  sleep 6
  start sleep 100
  if [ -e locks/$child.pid ]; then break; fi
done

echo "$child.pid file {pid}" > rules
lockjudge check rules locks --json --margin 1h > report
expect_reason $child.pid possible_owner

# Where the clock may have been set forward since the boot, a few seconds prove nothing.
if grep -q 'set forward' report; then
  echo "this machine's clock may have been set forward since it booted" > "$SKIP_FILE"
  exit 0
fi

lockjudge clear rules locks --json --margin 2s > report
expect_reason $child.pid number_reused
[ ! -e locks/$child.pid ]
kill -0 $child
