# Notes

## Rules that always hold
1. A lock is cleared only if its owner is provably gone: the machine has rebooted since, or no
   process has its number, or every process that has it started after the lock was last touched.
   So age alone never condemns a lock, and one whose process has been running since it wrote it is
   never dead, whatever its threads do.
2. A lock from another host is always uncertain.
3. An empty lock that may still be getting written is left alone.
4. A lock's contents name an owner only if they fit its template in exactly one way.
5. Cleaners that work together, in one folder or in trees that overlap, never remove a fresh lock
   that replaced a stale one, and never wait on each other for ever.
6. No lock is ever destroyed. A dead one is set aside with its evidence, even if the cleaner is
   killed or the power fails.
7. Checking changes nothing, except that it takes an instant's lease on a lock that looks dead.
8. A lock that another process is seen to have open, or to hold a write lease on, is never set
   aside. So one that has been open for the last two seconds stays, even if clearing then takes over
   twice as long. Beside very many open files, those seconds may grow by the time of one search.
9. Judging a lock never signals a process that already held a write lease on it.
10. A run never judges, moves or makes anything outside FOLDER, even if a subfolder is swapped for a
    link. Nothing inside a directory lock or an archive below FOLDER is judged as a lock of its own.
11. A lock that's at its path for a whole run, where the search reaches, gets a line, unless the run
    as a whole fails.
12. With `--only`, no other lock is judged or moved, apart from an interrupted run's work in that
    lock's folder.
13. With `--only`, a run never exits with 0 while a lock that it found at PATH stays there, unless
    `check` ruled it dead.

## Other rules
- A lock was last touched at the latest of its modification time, its inode's change time and the
  time that it states. So `touch -d` can't age a lock, and a chmod or a move back from the archive
  makes it recent.
- A lock was written at the later of its modification time and the time that it states, but on a
  local disk no later than its inode's change time. A process that started up to 2 s after that
  counts as already running, since some disks keep times no finer.
- Everything in a directory lock counts, at any depth: its times, its kernel locks and its writers.
  One that can't be seen whole is uncertain, and the run exits with 1. That's so if it has a part
  that can't be listed, over 10,000 entries or over 32 levels. The same goes for any lock that is,
  or has in it, a file or a folder mounted from another disk.
- In a container, any folder may be shared with processes outside, even the root. So nothing is dead
  there without `--container-only`. The same goes for a /proc that hides other users' processes.
- After the clock has been set forward since the boot, a lock has to be older by that much more. On
  a machine that boots in 1970, only a process that has ended can condemn a lock.
- A judge whose /proc isn't the first process's, as in a hardened service or a chroot, can't see
  whether the clock was set. There too, only a process that has ended can condemn a lock.
- Host names are compared whole, ignoring case, so `db1` isn't `db1.example`. On a network disk,
  `localhost`, `localhost4`, `localhost6` and `ip6-localhost` name no host, whatever domain follows.
- A disk is local only if its file system is a known local kind. Any other counts as a network disk.
  File times there come from another clock, so they condemn a lock only if its own `{time}` agrees.
- A lock is empty if it has only blanks, or is a directory that lacks its file. It's dead only if it
  predates the boot, on a local disk, and its rule has no `{host}`.
- A lock is uncertain if it's of the wrong kind, or doesn't fit its template. More than 64 KiB
  fits no template, and a time of more than 35 bytes isn't read. A rule with no template ignores the
  contents.
- Only a `{time}` that isn't a time rules out a way to fit. One whose `{pid}` no process can have,
  such as 0, still counts against the others.
- A process that /proc hides, or that has the number only inside a container, makes a lock
  uncertain, and never live.
- Linux says whether a file is open for writing only to its owner or root, and on a local disk.
  Otherwise an empty lock is uncertain, and one that ends in its number, host or time with no line
  break is dead only if it predates the boot. Any other is judged without that evidence. A writer is
  looked for, and so reported, only if the lock would otherwise be dead.
- An NFS server's write delegation counts as a write lease. So does any lease that's being broken,
  since Linux then hides its kind. A lock that's seen to gain one just after it was read is `leased`
  too. One that can't be seen whole is still an error, even if it has a lease, and goes unread.
- An open file is known by its disk and its inode's number. If Linux doesn't list its mount, as
  outside its process's chroot, a reader counts by the number alone. There, and between Btrfs
  subvolumes, another file with the same number can keep a dead lock uncertain.
- A lock that looks dead, but changes before the search for a writer or before its move, stays and
  is reported as uncertain.
- A lock that looked dead, and is found open before it's filed, gets `held_open` even if that's for
  writing. It's moved and put back if it's found only after the move, as when the cleaner stalls.
- Reading a lock may update its access time, as any reader does.
- If a fresh lock was moved by mistake and its name has been taken again, it's kept in
  `.set-aside/NUMBER-displaced-NAME`, with its predecessor's evidence, and the run exits with 1.
- If a move reports a failure but was made, as on a network disk, it's treated as any other move.
- Without `-r` or `--only`, `clear` always makes `.set-aside`. Any run refuses one that is a link,
  or that another user owns or can write to, and names the owner if that's another user. None ever
  empties it.
- `clear` first finishes or undoes what an interrupted run left in `.set-aside/pending`, and gives
  that lock a line of its own. On a disk with no journal, a lock may then be set aside twice. One
  that a process has open, or holds a write lease on, goes back.

### With `-r`
- The search skips links, anything named `.set-aside`, folders that a `directory` rule fits, and
  mount points, even those of FOLDER's own disk. A Btrfs subvolume that isn't mounted is searched.
  FOLDER itself is searched whatever its name.
- FOLDER's own subfolders are one level down. Those 101 levels down are errors, unless they'd be
  skipped anyway.
- `**/` stands for folders only where `**` is a whole part. Any other run of stars is one `*`, so
  `run/**` fits only what's directly in `run`.
- A slash anywhere in a pattern makes each choice in its braces a whole path, and none of those may
  have an empty, `.` or `..` part.
- A subfolder that's moved away, or swapped for a link or a file, has vanished. A lock in it that
  looked dead is then reported as changed, if the run had yet to look at it again.
- If /proc fails after the first round, the locks that were left for later are `unreadable`.
- An archive is needed only for a dead lock or an interrupted run's work. One that's a link or a
  file, or is another user's and can't be looked into, is taken to have no such work.
- `evidence.json` names a lock from its own folder, so that a run from anywhere can finish the case.
- `clear` leaves a folder for later if another cleaner is at work there or has been, or if it has an
  interrupted run's work. It then judges that folder's locks afresh, as it does after any wait.
  It never has two turns at once.
- `clear` reads a tree's locks before it takes any turn, as `check` does. So another cleaner may see
  one open for that instant, and leave it to this one as `held_open`.

### With `--only`
- There's no limit on PATH's depth.
- One leading `./` and one trailing slash are dropped. No rule fits a PATH that then has an empty,
  `.` or `..` part, as an absolute one does, or whose last part is `.set-aside`.
- An option that takes a value can't be given twice, so that a second `--only` can't hide the first.
- Something inside a directory lock or an archive gets "no rule" and exit code 2 too, by rule 10.
  No interrupted work is finished there.
- Nothing is at PATH if a file is in place of one of its folders. If one of them can't be looked
  into, or an archive that's needed can't be used, the run exits with 1.
- An interrupted run's lock is listed in the order of its path, and counts in the totals. It affects
  the exit code only by failing. If it goes back to PATH, it's then judged there.
- A run that has no verdict looks at PATH once more. Anything that's there by then is reported as
  changed, with exit code 4. A lock that comes after the dead one was set aside doesn't count.

### Settled limits
The owner has accepted these.
- **Exported disks.** A lock that names no host is uncertain on a network disk, and taken to be this
  machine's on a local one, even if that's exported. Applications that share it need a `{host}`.
- **The clock.** A live lock can be cleared if the clock was set back by more than the margin and
  then forward again, which leaves no trace. So it can if the clock was set forward, and the margin
  is shorter than the time from the boot until /proc was mounted, as 2 s often is.
- **The free name during a move.** Linux can't move a name only if it's still the same file. So if
  an application breaks its own stale lock just as a cleaner does, the fresh one may be moved and
  put back, and its name is free for that instant. On NFS, a directory that's put back can also
  replace an empty one that's made at the same moment.
- **Ten doubtful readings.** Linux can't list all kernel locks and leases at one instant, so the
  list is read up to ten times if there are signs of a gap. The run then goes by what they showed,
  since otherwise any user with many shared locks or waiters could stop all clearing.
- **The instant's lease.** Linux shows that a file has a writer by refusing a lease on it. For those
  microseconds, an `open` for writing waits, or with `O_NONBLOCK` fails with `EAGAIN`. A writer is
  reported before `held_open` and `has_socket`, so locks with those reasons get that lease too.
- **A hard link's other names.** Moving one name of a hard-linked lock touches the others, so each
  run clears just one. If only their times condemn them, the rest stay until the next boot.
- **A lock that won't keep still** for long enough to be read is uncertain, and the run exits
  with 1.
- **A file that's only mapped into memory** isn't taken to be open, since a process can't lock it
  without a descriptor. Any descriptor counts, even one opened with `O_PATH`.
- **The threads of a large process.** No further thread of a process is searched for open files once
  1,000 descriptors have been read, since threads nearly always share them. So a lock can be missed
  in such a process if one of its threads has unshared its descriptors, or calls `exec` just then.
- **A reader that hands a lock on by `fork`.** A search goes through the processes one at a time. It
  can miss a lock that's open all along, if the child starts after they were listed and the parent
  ends before it's reached. That lock may be set aside.
- **A late write lease.** One that's taken after the run has begun to read the locks may still get
  SIGIO, which ends a holder that has no handler.
- **A working directory** doesn't keep a directory lock.
- **A socket that nobody listens on** keeps its directory until the next boot, so `--only` gives 4.
- **Another run's reading** of a dead lock counts as `held_open`, so a monitor's `check` can now and
  then make `clear --only` give 4.
- **Very many shared kernel locks,** even on other files, slow every move, to about 5 s beside
  19,000. Any user can hold that many.
- **One user for each folder.** The first to make `.set-aside` shuts the others out, even root.
- **`check` ignores an interrupted run's work.** A lock in `.set-aside/pending` gets no line, so
  `check --only` can exit with 0 where `clear --only` would put a live lock back.
- **A name that isn't UTF-8** isn't reported in a form that `--only` accepts. README.md says how.
- **A link or a mount point below FOLDER** makes `--only` exit with 2, whether or not anything is
  behind it, since 0 could start a program beside its live lock.
- **A subfolder that's moved out of FOLDER in the middle of a case.** No link is ever followed, and
  `clear` checks that a folder is still in its place before it makes its archive, once it has its
  turn, and before each case and each move. But Linux can't check and change in one step. So despite
  rule 10, a step that has just passed its check is still made in the moved folder, and a case
  that's under way is still finished or undone there, since rule 6 needs that.
