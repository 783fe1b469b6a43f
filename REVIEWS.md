# Reviews
The bugs below have since been fixed. So has the first review's first gap, and the other gaps are
among NOTES.md's settled limits.

## 2027-01-07, at e1d1200
One bug, in the report of a tree. No run lost a lock, panicked, or gave 0 for `--only` while a lock
that it should have moved stayed.

**Tried,** with the built program, as root, on ext4 and tmpfs:
- Odd PATHs, names, dates, margins and rule files, links, pipes, a full or closed output, and too
  few open files. 2,500 random patterns against a model, with `-r` and `--only`.
- About 22,000 races of 2 to 20 runs, 7,000 checks beside processes that came and went, and 800
  killed cleaners, of which 134 left a lock in `pending`. Each such lock was recovered.
- 20,000 locks in one folder (20 s to clear), a directory lock with 10,000 entries (1 s), and a path
  of 20 KB. The slowest was a directory lock with 9,000 files under 30 levels of 250-byte names,
  which took 78 s to clear and left 69 MB of evidence.

**Not tried:** another user, a container, a network disk, a reboot or a change of the clock.

### Bug: `-r` can leave a live directory lock out of its report, and exit with 0
The input is a directory lock whose owner replaces a subfolder in it with a file or a link. In bash:

    echo '*.d directory/pid {pid}' > rules
    mkdir -p locks/db.d; echo $$ > locks/db.d/pid; touch locks/db.d/f{1..2000}
    (cd locks/db.d; for i in {1..250}; do
      mkdir cache; sleep .02; rmdir cache; touch cache; sleep .02; rm cache; done) &
    for i in {1..100}; do lockjudge check -r rules locks; echo "exit $?"; done | sort | uniq -c

**The right answer** has a line for `db.d` every time, since it and its pid file never go away. It's
live, or else uncertain with exit code 1, as NOTES.md says of a lock that won't keep still. Without
`-r`, every run gave one of those.

**The program** printed just `0 live, 0 dead, 0 uncertain` and exited with 0 in 21 runs of 100, with
nothing on standard error. `clear -r` did so in 24. The lock isn't moved, but the administrator is
told that the tree has none. With no other files in the lock and no pauses, it was 4 runs in 2,000.
`--only` never gave 0 here.

### Gaps for the owner to decide
README.md or NOTES.md allows each of these, and each could hurt. The worst is first.
1. **Should `clear` look again for readers before a move?** Open files are searched once for the
   whole tree. With 3,000 folders, a lock was set aside 5 s after a process had opened it to read.
   That process then took an exclusive flock on it, and a new file at the same path gave a second.
2. **Should a late write lease be able to kill its holder?** A process that took one just after
   `check` began on 20,000 locks was ended by SIGIO, for which it had no handler.
3. **Should a working directory keep a directory lock?** One whose named process had ended was set
   aside while another process was running in it.
4. **Should root and a service's user be able to clear the same folder?** The first to make
   `.set-aside` shuts the other out. With one that belonged to another user, `clear --only` left a
   dead lock and exited with 1. So a single `clear` by root would stop a service's start script
   after each later crash, and in a shared folder anyone can plant such an archive.
5. **Should `check --only` mention an interrupted run's work?** With a live lock left in
   `.set-aside/pending`, as by a cleaner killed after a mistaken move, it exited with 0 and no line.
   `clear --only` put the lock back, and exited with 3. That state was made by hand.
6. **Should a start script retry on 4?** Another run's reading of a dead lock counts as `held_open`.
   Beside one `check`, `clear --only` left the lock and exited with 4 once in 400 tries, so a
   monitor can stop a start. Among cleaners alone, one of them always cleared it.
7. **Should a crashed server's socket stop its start script until the next boot?** A dead directory
   lock with a socket that nobody listens on got 4.

The open question in NOTES.md comes up on an ordinary machine: `/var --only run/db.pid` exits with
2, since `/var/run` is a link.

## 2027-01-07, second review, at 6d025f3
Two new bugs, of which the first sets aside a running process's lock. The code is the same as in the
review above, so its bug and its gaps still stand.

**Tried,** with the built program, as root, on ext4 and tmpfs:
- Owners that call `exec` or `fork`, that keep starting threads, whose first thread has ended, or
  that have an odd name. A thread's number in a lock, a reused number, and files from before the
  boot.
- About 21,000 runs of `clear`, each stopped at one of its system calls. There the lock was
  replaced, rewritten, opened or locked, its folder or archive was removed, the call failed, or the
  cleaner was killed. The cleaner destroyed no lock, and the next run finished each interrupted
  case.
- Recovery of locks with odd names, times and parts. Root without its capabilities, on locks and
  folders that it then couldn't read or change. Immutable locks, and append-only folders.
- Templates with seven separators and four ways to write a time, 39 patterns against bash, rules
  with a byte-order mark or from a pipe, and 200 rules on 200,000 files (2 s).

**Not tried:** another user, a container, a network disk, a real reboot or a change of the clock.

### Bug 1: a running process's lock is set aside if one of its threads calls `exec` just then
The input is a lock whose owner restarts itself by `exec` from a thread other than its first, as a
Go server may on a reload. It keeps its process number. This one does so without a pause, to hit the
instant. In bash:

    cat > again.c <<'END'
    #include <pthread.h>
    #include <unistd.h>
    void *again(void *path) { execl(path, path, NULL); return 0; }
    int main(int n, char **args) { pthread_t t; pthread_create(&t, 0, again, *args); pause(); }
    END
    gcc -pthread -o again again.c; echo '*.pid file {pid}' > rules; mkdir locks
    timeout 120 sh -c 'echo $$ > locks/db.pid; exec ./again' & sleep 1; pid=$(cat locks/db.pid)
    for i in {1..20000}; do lockjudge clear rules locks --only db.pid -e > report && break; done
    echo "try $i"; cat report; sleep 1; ps $pid; ls locks; kill $pid

**The right answer** is live, with exit code 3, or at worst uncertain. The process wrote the lock
and has run ever since, so SPEC.md and rule 1 of NOTES.md forbid clearing it.

**The program** ruled it dead, since `its process has ended`, with the evidence `process 27726 is a
zombie`. It set the lock aside and exited with 0, so a start script would start a second copy. `ps`
showed the process still running a second later. That happened in all 5 trials, after 786 to 4,415
runs, or 6 to 20 s. `check` ruled the lock of a Go program that loops on `syscall.Exec` dead in 3
runs of 20,220. An owner that calls `exec` from its first thread was live in all 20,220. So it's
rare for a server that seldom reloads, but nothing warns of it.

### Bug 2: some valid templates never fit a time with a zone
The input is a lock whose fields are joined by dashes. In bash:

    echo '*.lock file {host}-{pid}-{time}' > rules; mkdir locks
    sh -c 'echo "$(hostname)-$$-$(date -u +%FT%TZ)"' > locks/crashed.lock
    echo "$(hostname)-$$-$(date -u +%FT%TZ)" > locks/running.lock
    lockjudge clear rules locks

**The right answer** is dead for `crashed.lock`, and live for `running.lock`. By README.md's table,
`db1-812-2027-01-07T08:37:05Z` fits in exactly one way, since no shorter ending of it is a time.

**The program** ruled both uncertain, with `it isn't what its rule describes`, and `--only` exited
with 4 for each. So such a lock is never cleared, and stops its start script after every crash. With
`date +%s` for the time, the crashed one was set aside. `{pid}-{host}-{time}`,
`{host}-{time}-{pid}`, `{pid}:{time}:{*}` and `{time}:{pid}:{*}` fail in the same way.

### More gaps for the owner to decide
1. **Should a lock that's handed on by `fork` count as open?** One named an ended process, and was
   open for reading all along, in a process that forked and exited every 20 ms, as a daemon does
   when it starts. `check` ruled it dead in 427 runs of 3,005, and `clear` set it aside. README.md
   allows for a reader that comes later, but here there was never a moment without one.
2. **Should other programs' shared locks slow clearing this much?** Beside 19,000 shared kernel
   locks on unrelated files, clearing 9 locks took 34 to 45 s, and `--only` 7 to 8 s. One process of
   any user can hold that many. Beside 3,000, the 9 took 1.8 s, where README.md gives 80 ms for
   each.
3. **Should one run clear all of a hard-linked lock's names?** NOTES.md says that the others stay
   until the next run, but each run moves just one. Four names took four runs. Copies of a tree made
   by `cp -al` behave the same.
4. **Should `--json` give a name that isn't UTF-8 in a form that `--only` accepts?** Given the
   reported name of a live `caf\xe9.pid`, `--only` found nothing and exited with 0. Given its real
   bytes, it exited with 3. No document says how such names are written.
