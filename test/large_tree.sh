#!/bin/sh
# Checks 20,000 folders with a dead lock in each, with only 1,024 open files, and beside 10,000 of
# other processes'. It then clears a tenth of them. slow/largest_tree.sh raises those numbers.
set -eu
. "$(dirname "$0")/helpers.sh"
need python3

seq 20000 | awk '{ print "locks/" $1 % 10 "/" $1 }' > folders
mkdir -p $(cat folders)
while read -r folder; do echo $no_such_pid > "$folder/a.pid"; done < folders
echo $no_such_pid > locks/1/9991/open.pid
for _ in $(seq "${holders:-10}"); do hold reading_1000_times locks/1/9991/open.pid; done

ulimit -n 1024
lockjudge check -r rules locks > report
[ "$(tail -n 1 report)" = "0 live, 20000 dead, 1 uncertain" ] || fail "$(tail -n 1 report)"

: "${cleared:=locks/1}"
lockjudge clear -r rules "$cleared" > report
[ -f locks/1/9991/open.pid ] || fail "an open lock was set aside"
for folder in $(grep "^$cleared/" folders); do
  [ -f "$folder/.set-aside/0001-a.pid/lock" ] && [ ! -e "$folder/a.pid" ] || fail "$folder is left"
done
