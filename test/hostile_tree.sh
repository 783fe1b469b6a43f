#!/bin/sh
# Clears a tree whose paths are far longer than Linux takes, and one whose subfolder keeps being
# swapped for a link.
set -eu
. "$(dirname "$0")/helpers.sh"
need python3

python3 - <<PYTHON
import os
os.chdir("locks")
for _ in range(101):
    os.mkdir("n" * 255)
    os.chdir("n" * 255)
    open("a.pid", "w").write("$no_such_pid\n")
PYTHON

code=0
lockjudge clear -r rules locks > report 2> errors || code=$?
rm -r locks
[ $code = 1 ] || fail "it exited with $code"
[ "$(tail -n 1 report)" = "0 live, 100 dead, 0 uncertain" ] || fail "$(tail -n 1 report)"
[ "$(grep -c 'set aside in' report)" = 100 ] || fail "some locks weren't set aside"
[ "$(sed 's/n\{255\}/N/g; s|N/||g' errors)" = "lockjudge: locks/N: it's over 100 levels down" ] ||
  fail "$(tail -c 200 errors)"

mkdir -p locks/x/y outside/y
echo $no_such_pid > outside/y/theirs.pid
ln -s ../outside locks/link
cat > swap.py <<PYTHON
import ctypes, os, time
AT_FDCWD, RENAME_EXCHANGE = -100, 2
libc = ctypes.CDLL(None)
folder = os.open("locks/x/y", os.O_RDONLY)
open("swapping", "w").close()
deadline = time.monotonic() + 100
while time.monotonic() < deadline:
    libc.renameat2(AT_FDCWD, b"locks/x", AT_FDCWD, b"locks/link", RENAME_EXCHANGE)
    try:
        os.symlink("$(uname -n):$no_such_pid", "ours.link", dir_fd=folder)
    except FileExistsError:
        pass
PYTHON

start python3 swap.py
wait_until [ -e swapping ]
for _ in $(seq 30); do
  for command in check clear; do
    lockjudge $command -r rules locks > report 2>&1 || fail "$(cat report)"
    ! grep theirs report || fail "a lock outside the tree was judged"
  done
done
[ "$(ls -A outside)/$(ls -A outside/y)" = y/theirs.pid ] || fail "$(ls -AR outside)"
