#!/bin/sh
# Clears the locks of a process that keeps restarting itself by exec from its second thread. Each
# lock has its owner looked up afresh, so many locks give many chances to catch it halfway.
set -eu
. "$(dirname "$0")/helpers.sh"
need cc

cat > again.c <<'C'
#include <pthread.h>
#include <unistd.h>

void *again(void *path) {
  execl(path, path, NULL);
  return NULL;
}

int main(int count, char **arguments) {
  pthread_t thread;
  pthread_create(&thread, NULL, again, arguments[0]);
  pause();
}
C
cc -pthread -o again again.c

start timeout 100 sh -c 'echo $$ > owner; exec ./again'
wait_until [ -s owner ]
owner=$(cat owner)
for number in $(seq 5000); do echo $owner > locks/$number.pid; done

for _ in $(seq 30); do
  lockjudge clear rules locks -e > report
  ! grep -A 4 ^dead report || fail "a running process's lock was ruled dead"
  [ "$(grep -cE '^(live|uncertain) ' report)" = 5000 ] || fail "$(tail -n 1 report)"
done
kill -0 $owner

# Another such process has a dead lock open all along.
rm -r locks
mkdir locks
echo $no_such_pid > locks/open.pid
start timeout 100 sh -c 'exec 3< locks/open.pid; echo $$ > reader; exec ./again'
wait_until [ -s reader ]
for _ in $(seq 300); do
  lockjudge clear rules locks --json > report
  expect_reason open.pid held_open
done
