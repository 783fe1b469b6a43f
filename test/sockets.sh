#!/bin/sh
# Clears directory locks that name an ended process, and have real sockets in them.
set -eu
. "$(dirname "$0")/helpers.sh"
need_python

mkdir locks/a.d
echo $no_such_pid > locks/a.d/pid
hold listening locks/a.d/sock
for command in check clear; do
  lockjudge $command rules locks > report
  [ "$(cat report)" = "uncertain  a.d  it has a socket, which may still be in use (process $no_such_pid)
0 live, 0 dead, 1 uncertain" ] || fail "$(cat report)"
done

[ -S locks/a.d/sock ]
release $child
