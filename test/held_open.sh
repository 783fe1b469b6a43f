#!/bin/sh
# Clears locks that name an ended process, while other real processes have them open.
set -eu
. "$(dirname "$0")/helpers.sh"
need python3

echo $no_such_pid > locks/a.pid
hold reading locks/a.pid
for command in check clear; do
  lockjudge $command rules locks > report
  [ "$(cat report)" = "uncertain  a.pid  a process has it open (process $no_such_pid)
0 live, 0 dead, 1 uncertain" ] || fail "$(cat report)"
done

release $child
lockjudge clear rules locks > report
[ -f locks/.set-aside/0001-a.pid/lock ] || fail "$(cat report)"

# Each way to have a lock open, by the locks named held-*, and each near miss, by those named free-*.
for name in held-twice held-alias held-renamed held-lease held-thread held-orphan free-replaced \
  written; do
  echo $no_such_pid > locks/$name.pid
done
for name in held-top held-owner held-folder held-file held-pipe free-cwd free-target; do
  mkdir -p locks/$name.d/sub/sub
  echo $no_such_pid | tee locks/$name.d/pid > locks/$name.d/sub/sub/x
done

mkfifo locks/held-pipe.d/sub/pipe
ln locks/held-alias.pid alias
mv locks/held-renamed.pid former-name
target="$(uname -n):$no_such_pid"
: > "locks/$target"
ln -s "$target" locks/held-itself.link
ln -s "$target" locks/free-target.link
ln -s "../$target" locks/free-target.d/link

hold reading locks/held-twice.pid locks/held-twice.pid
first=$child
hold reading locks/held-twice.pid alias former-name locks/held-top.d locks/held-owner.d/pid \
  locks/held-folder.d/sub/sub locks/held-file.d/sub/sub/x locks/held-pipe.d/sub/pipe \
  locks/written.pid locks locks/free-replaced.pid locks/free-target.link locks/free-target.d/link
second=$child
hold path_only locks/held-itself.link
hold read_lease locks/held-lease.pid
hold in_thread_with_own_files locks/held-thread.pid
hold after_first_thread_ends locks/held-orphan.pid
hold writing locks/written.pid
hold working_directory locks/free-cwd.d

mv former-name locks/held-renamed.pid
rm alias locks/free-replaced.pid
echo $no_such_pid > locks/free-replaced.pid

held=$(cd locks && echo held-*)
free=$(cd locks && echo free-*)
for command in check clear; do
  lockjudge $command rules locks --json > report
  for name in $held; do expect_reason $name held_open; done
  for name in $free; do expect_reason $name process_gone; done
  expect_reason written.pid being_written
done

[ "$(cd locks && echo held-* free-*)" = "$held free-*" ] || fail "wrong locks are left: $(ls locks)"
[ "$(grep held-twice report | grep -o 'process [0-9]* has it open' | sort)" = \
  "$(printf 'process %s has it open\n' $first $second | sort)" ] || fail "$(grep held-twice report)"
