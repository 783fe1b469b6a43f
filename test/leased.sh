#!/bin/sh
# Judges locks on which real processes hold write leases. Opening one would kill its holder.
set -eu
. "$(dirname "$0")/helpers.sh"
need python3

echo $no_such_pid > locks/a.pid
hold write_lease locks/a.pid
for command in check clear; do
  lockjudge $command rules locks > report
  [ "$(cat report)" = "uncertain  a.pid  a process holds a write lease on it, so it wasn't read
0 live, 0 dead, 1 uncertain" ] || fail "$(cat report)"
done

release $child
lockjudge clear rules locks > report
[ -f locks/.set-aside/0001-a.pid/lock ] || fail "$(cat report)"

# Each state of a write lease, on each file that a run could open, whatever the lock holds.
printf '%s\n' '*.flag file' '*.mutex directory' >> rules
for way in write_lease write_lease_and_flock lease_wanted_by_reader lease_wanted_by_writer; do
  rm -r locks
  mkdir locks

  # This one is where a cleaner leaves it if it's killed just after the move.
  echo $no_such_pid > locks/moved.pid
  lockjudge clear rules locks > report
  mv locks/.set-aside/0001-moved.pid locks/.set-aside/pending

  mkdir -p locks/owner.d locks/deep.d/sub/sub locks/bare.mutex
  for file in bare.flag bare.mutex/x owner.d/pid deep.d/pid deep.d/sub/sub/x linked.pid \
    wrong-kind.d free.pid; do
    echo $no_such_pid > locks/$file
  done
  ln -f locks/linked.pid other-name
  echo $$ > locks/running.pid
  echo "far-away.example 5" > locks/foreign.lease
  : > locks/empty.pid

  hold $way other-name locks/bare.flag locks/bare.mutex/x locks/owner.d/pid locks/deep.d/sub/sub/x \
    locks/wrong-kind.d locks/running.pid locks/foreign.lease locks/empty.pid \
    locks/.set-aside/pending/lock
  for command in check clear; do
    lockjudge $command rules locks --json > report || fail "$way: $(cat report)"
    for name in linked.pid bare.flag bare.mutex owner.d deep.d wrong-kind.d running.pid \
      foreign.lease empty.pid; do
      expect_reason $name leased
      [ -e locks/$name ]
    done
    expect_reason free.pid process_gone
  done

  expect_reason moved.pid leased
  [ "$(echo $(ls locks/.set-aside))" = "0001-free.pid turn" ] || fail "$way: $(cat report)"
  release $child
done
