#!/bin/sh
# Cleaners race through a tree from different folders, with and without -r, while an application
# takes each name as soon as it's free.
set -eu
. "$(dirname "$0")/helpers.sh"

names=
for folder in locks locks/a locks/a/b locks/a/b/c locks/d $(seq -f locks/a/%g 20); do
  mkdir -p "$folder"
  for number in 1 2 3 4; do names="$names $folder/$number.pid"; done
done
for name in $names; do echo $no_such_pid > "$name"; done

cleaners=
for target in "-r locks" "-r locks" "-r locks/a" "-r locks/a/b" "locks/a"; do
  (for _ in 1 2 3; do lockjudge clear rules $target --json; done >> report) &
  cleaners="$cleaners $!"
done

# With noclobber, the shell creates a file only if the name is free.
set -C
taken=0
deadline=$(($(date +%s) + 50))
while [ $taken -lt 100 ] && [ "$(date +%s)" -lt $deadline ]; do
  for name in $names; do
    if { echo $$ > "$name"; } 2> /dev/null; then taken=$((taken + 1)); fi
  done
done

for cleaner in $cleaners; do wait "$cleaner"; done
[ "$(cat $names | grep -cx $$)" = 100 ] || fail "a fresh lock is missing"
for name in $names; do
  [ "$(cat "${name%/*}"/.set-aside/*-"${name##*/}"/lock)" = $no_such_pid ] ||
    fail "the archive doesn't hold just the stale $name"
done
! grep '"reason":"changed"' report || fail "a cleaner acted on a verdict that was out of date"
