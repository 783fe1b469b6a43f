#!/bin/sh
# Clears directory locks that name an ended process, and have real sockets in them.
set -eu
. "$(dirname "$0")/helpers.sh"
need python3

mkdir locks/a.d
echo $no_such_pid > locks/a.d/pid
hold listening locks/a.d/sock
for command in check clear; do
  lockjudge $command rules locks > report
  [ "$(cat report)" = "uncertain  a.d  it has a socket, which may still be in use (process $no_such_pid)
0 live, 0 dead, 1 uncertain" ] || fail "$(cat report)"
done

[ -S locks/a.d/sock ]
release $child

# Leaves a socket of that type, on which nobody listens.
bind() {
  python3 -c "import socket; socket.socket(socket.AF_UNIX, socket.SOCK_$1).bind('$2')"
}

make_lock() {
  mkdir -p "locks/$1/sub/sub"
  echo $no_such_pid > "locks/$1/pid"
}

# Each type of socket, at each depth.
kept=a.d
for type in STREAM DGRAM SEQPACKET; do
  for path in x sub/.x sub/sub/x; do
    name=$type-${#path}.d
    make_lock $name
    bind $type locks/$name/$path
    kept="$kept $name"
  done
done

# Every other reason to keep a lock comes first, in its order.
for name in leased written open running empty; do
  make_lock $name.d
  bind STREAM locks/$name.d/sock
done

echo $$ > locks/running.d/pid
: > locks/empty.d/pid
: > locks/leased.d/x
hold reading locks/leased.d locks/written.d locks/open.d
hold writing locks/leased.d/pid locks/written.d/pid
hold write_lease locks/leased.d/x

# None of these is a socket.
make_lock free.d
: > locks/free.d/sock
mkfifo locks/free.d/pipe
ln -s ../a.d/sock locks/free.d/link

for command in check clear; do
  lockjudge $command rules locks --json > report
  for name in $kept; do expect_reason $name has_socket; done
  expect_reason leased.d leased
  expect_reason written.d being_written
  expect_reason open.d held_open
  expect_reason running.d owner_running
  expect_reason empty.d empty
  expect_reason free.d process_gone
done

[ "$(echo $(ls locks/.set-aside))" = "0001-free.d turn" ] || fail "$(cat report)"
