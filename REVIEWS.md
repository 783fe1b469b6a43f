# Reviews

## 2027-01-07, at e1d1200
One bug, in the report of a tree. No run lost a lock, panicked, or gave 0 for `--only` while a lock
that it should have moved stayed.

**Tried,** with the built program, as root, on ext4 and tmpfs:
- Odd PATHs, names, dates, margins and rule files, links, pipes, a full or closed output, and too
  few open files. 2,500 random patterns against a model, with `-r` and `--only`.
- About 22,000 races of 2 to 20 runs, 7,000 checks beside processes that came and went, and 800
  killed cleaners, of which 134 left a lock in `pending`. Each such lock was recovered.
- 20,000 locks in one folder (20 s to clear), a directory lock with 10,000 entries (1 s), and a path
  of 20 KB. The slowest was a directory lock with 9,000 files under 30 levels of 250-byte names,
  which took 78 s to clear and left 69 MB of evidence.

**Not tried:** another user, a container, a network disk, a reboot or a change of the clock.

### Bug: `-r` can leave a live directory lock out of its report, and exit with 0
The input is a directory lock whose owner replaces a subfolder in it with a file or a link. In bash:

    echo '*.d directory/pid {pid}' > rules
    mkdir -p locks/db.d; echo $$ > locks/db.d/pid; touch locks/db.d/f{1..2000}
    (cd locks/db.d; for i in {1..250}; do
      mkdir cache; sleep .02; rmdir cache; touch cache; sleep .02; rm cache; done) &
    for i in {1..100}; do lockjudge check -r rules locks; echo "exit $?"; done | sort | uniq -c

**The right answer** has a line for `db.d` every time, since it and its pid file never go away. It's
live, or else uncertain with exit code 1, as NOTES.md says of a lock that won't keep still. Without
`-r`, every run gave one of those.

**The program** printed just `0 live, 0 dead, 0 uncertain` and exited with 0 in 21 runs of 100, with
nothing on standard error. `clear -r` did so in 24. The lock isn't moved, but the administrator is
told that the tree has none. With no other files in the lock and no pauses, it was 4 runs in 2,000.
`--only` never gave 0 here.

### Gaps for the owner to decide
README.md or NOTES.md allows each of these, and each could hurt. The worst is first.
1. **Should `clear` look again for readers before a move?** Open files are searched once for the
   whole tree. With 3,000 folders, a lock was set aside 5 s after a process had opened it to read.
   That process then took an exclusive flock on it, and a new file at the same path gave a second.
2. **Should a late write lease be able to kill its holder?** A process that took one just after
   `check` began on 20,000 locks was ended by SIGIO, for which it had no handler.
3. **Should a working directory keep a directory lock?** One whose named process had ended was set
   aside while another process was running in it.
4. **Should root and a service's user be able to clear the same folder?** The first to make
   `.set-aside` shuts the other out. With one that belonged to another user, `clear --only` left a
   dead lock and exited with 1. So a single `clear` by root would stop a service's start script
   after each later crash, and in a shared folder anyone can plant such an archive.
5. **Should `check --only` mention an interrupted run's work?** With a live lock left in
   `.set-aside/pending`, as by a cleaner killed after a mistaken move, it exited with 0 and no line.
   `clear --only` put the lock back, and exited with 3. That state was made by hand.
6. **Should a start script retry on 4?** Another run's reading of a dead lock counts as `held_open`.
   Beside one `check`, `clear --only` left the lock and exited with 4 once in 400 tries, so a
   monitor can stop a start. Among cleaners alone, one of them always cleared it.
7. **Should a crashed server's socket stop its start script until the next boot?** A dead directory
   lock with a socket that nobody listens on got 4.

The open question in NOTES.md comes up on an ordinary machine: `/var --only run/db.pid` exits with
2, since `/var/run` is a link.
