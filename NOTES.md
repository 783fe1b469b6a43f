# Notes

## Rules that always hold
1. A lock is cleared only if its owner is provably gone: the machine has rebooted since, or no
   process has its number, or every process that has it started after the lock was last touched.
   So age alone never condemns a lock, and one whose process has been running since it wrote it is
   never dead, whatever its threads do.
2. A lock from another host is always uncertain.
3. An empty lock that may still be getting written is left alone.
4. A lock's contents name an owner only if they fit its template in exactly one way.
5. Cleaners that work together, in one folder or in trees that overlap, never remove a fresh lock
   that replaced a stale one, and never wait on each other for ever.
6. No lock is ever destroyed. A dead one is set aside with its evidence, even if the cleaner is
   killed or the power fails.
7. Checking changes nothing, except that it takes an instant's lease on a lock that looks dead.
8. A lock that another process is seen to have open, or to hold a write lease on, is never set
   aside. So one that has been open for the last two seconds stays, even if clearing then takes over
   twice as long. Beside very many open files, those seconds may grow by the time of one search.
9. Judging a lock never signals a process that already held a write lease on it.
10. A run never judges, moves or makes anything outside FOLDER, even if a subfolder is swapped for a
    link. Nothing inside a directory lock or an archive below FOLDER is judged as a lock of its own.
11. A lock that's at its path for a whole run, where the search reaches, gets a line, unless the run
    as a whole fails.
12. With `--only`, no other lock is judged or moved, apart from an interrupted run's work in that
    lock's folder.
13. With `--only`, a run never exits with 0 while a lock that it found at PATH stays there, unless
    `check` ruled it dead.

## Other rules
### Evidence
- A lock was last touched at the latest of its modification time, its inode's change time and the
  time that it states. So `touch -d` can't age a lock, and a chmod or a move back from the archive
  makes it recent.
- A lock was written at the later of its modification time and the time that it states, but on a
  local disk no later than its inode's change time. A process that started up to 2 s after that
  counts as already running, since some disks keep times no finer.
- Everything in a directory lock counts, at any depth: its times, kernel locks, leases, writers,
  readers and sockets.
- A lock is uncertain, and the run exits with 1, if it won't keep still for long enough to be read,
  or can't be seen whole. That's so if it has a part that can't be listed or is mounted from another
  disk, over 10,000 entries or over 32 levels, even if it has a lease.
- A lock that looks dead, but changes before the search for a writer or before its move, stays and
  is reported as uncertain.
- After the clock has been set forward since the boot, a lock has to be older by that much more.
  Only a process that has ended can condemn a lock on a machine that boots in 1970, or if the
  judge's /proc isn't the first process's, as in a hardened service or a chroot.
- Host names are compared whole, ignoring case, so `db1` isn't `db1.example`. On a network disk,
  `localhost`, `localhost4`, `localhost6` and `ip6-localhost` name no host, whatever domain follows.
- A disk is local only if its file system is a known local kind, and any other counts as a network
  disk. There a lock that names no host is uncertain, and file times come from another clock, so
  they condemn a lock only if its own `{time}` agrees.
- A process that /proc hides, or that has the number only inside a container, makes a lock
  uncertain, and never live.
- Reading a lock may update its access time, as any reader does.

### Contents
- A lock is empty if it has only blanks, or is a directory that lacks its file. It's dead only if it
  predates the boot, on a local disk, and its rule has no `{host}`.
- A lock of the wrong kind is uncertain. More than 64 KiB fits no template, and a time of more than
  35 bytes isn't read.
- Only a `{time}` that isn't a time rules out a way to fit. One whose `{pid}` no process can have,
  such as 0, still counts against the others. `812:2027-01-07T08:37:05+01:00:x` fits
  `{pid}:{time}:{*}` in two ways, since `+01` is a zone too.
- In a name that isn't UTF-8, the table shows each stray byte as U+FFFD, and `--json` gives byte B
  as the character U+10FE00 + B.

### Locks that something may still hold
- Such a lock is uncertain, and isn't an error. It gets the first of these reasons that fits:
  `leased`, `being_written`, `held_open` and `has_socket`. The last three are given only if it would
  otherwise be dead, and the evidence for `held_open` has each process's number.
- A leased lock goes unread, so the run doesn't wait. An NFS server's write delegation counts as a
  write lease, and so does any lease that's being broken, since Linux then hides its kind. A lock
  that's seen to gain one just after it was read is `leased` too, but a later lease can make the run
  wait.
- Linux says whether a file is open for writing only to its owner or root, and on a local disk.
  Otherwise an empty lock is uncertain, and one that ends in its number, host or time with no line
  break is dead only if it predates the boot. Any other is judged without that evidence.
- Linux shows a writer by refusing a lease, so a lock that then gets `held_open` or `has_socket` has
  had the instant's lease too. Any lock that doesn't look dead is at most read, and nothing ever
  connects to a socket.
- Any descriptor counts as open, even one from `O_PATH`. The locks' folder, a link's target, a
  removed file and one that's only mapped into memory don't.
- An open file is known by its disk and its inode's number. If Linux doesn't list its mount, as
  outside its process's chroot, a reader counts by the number alone. There, and between Btrfs
  subvolumes, another file with the same number can keep a dead lock uncertain.
- `check` searches open files once, after the locks are read. A lock that `clear` finds open later,
  before it's filed, gets `held_open` even if that's for writing. It's put back if it has moved.
- Another run's reading of a dead lock counts as `held_open`. So a monitor's `check` can now and
  then make `clear --only` give 4, and a `clear -r` can make another leave a lock to it.

### The archive
- Without `-r` or `--only`, `clear` always makes `.set-aside`. With them, it's made only where a
  lock is found dead, and one that can't be used is an error only if there's a dead lock or an
  interrupted run's work. One that's a link or a file, or is another user's and can't be looked
  into, is taken to have no such work.
- Any run refuses an archive that is a link or that another user can write to, and names the owner
  of one that's another user's. None ever empties it.
- `clear` first finishes or undoes an interrupted run's work, wherever that run started, and gives
  that lock a line of its own. One that a process has open, or holds a write lease on, goes back as
  `changed`. On a disk with no journal, a lock may be set aside twice.
- `evidence.json` names a lock from its own folder.
- If a fresh lock was moved by mistake and its name has been taken again, it's kept in
  `.set-aside/NUMBER-displaced-NAME`, with its predecessor's evidence, and the run exits with 1.
- If a move reports a failure but was made, as on a network disk, it's treated as any other move.

### With `-r`
- Locks are listed in the byte order of their paths.
- The search enters folders that only `file` or `link` rules name, and Btrfs subvolumes that aren't
  mounted. FOLDER itself is searched whatever its name. Mount points, even of FOLDER's own disk, are
  named on standard error, and aren't errors.
- FOLDER's own subfolders are one level down. Those 101 levels down are errors, unless they'd be
  skipped anyway.
- Only `**/` matches a slash, and only where `**` is a whole part. It may stand for no folder. Any
  other run of stars is one `*`, so `run/**` fits only what's directly in `run`.
- A pattern can't begin or end with a slash, or have an empty, `.` or `..` part. A slash anywhere
  makes each choice in its braces a whole path, which has to keep to that too.
- A subfolder that's moved away, or swapped for a link or a file, has vanished. A lock in it that
  looked dead is then reported as changed, if the run had yet to look at it again.
- `clear` leaves a folder for later if another cleaner is at work there or has been, or if it has an
  interrupted run's work. It then judges that folder's locks afresh, as it does after any wait. If
  /proc has failed by then, they're `unreadable`.

### With `--only`
- PATH isn't a pattern, and may be of any depth. One leading `./` and one trailing slash are
  dropped. The lock is treated as with `-r`, but the tree isn't searched.
- "No rule" is said, and nothing is changed, if no pattern fits PATH, whether or not anything is
  there. So it is if PATH has an empty, `.` or `..` part, as an absolute one does, or ends in
  `.set-aside`. So it is too for a folder that only `file` or `link` rules name, and for something
  inside a directory lock or an archive.
- An option that takes a value can't be given twice, so that a second `--only` can't hide the first.
- If nothing is at PATH, or a file is in place of one of its folders, it gets no line. If one of
  those folders can't be looked into, or an archive that's needed can't be used, the run exits
  with 1.
- An interrupted run's lock is listed in the order of its path, and counts in the totals. It affects
  the exit code only by failing. If it goes back to PATH, it's then judged there.
- A run that has no verdict looks at PATH once more. Anything that's there by then is reported as
  changed, with exit code 4. A lock that comes after the dead one was set aside doesn't count.

### Settled limits
The owner has accepted these, as well as those in README.md.
- **Exported disks.** A lock that names no host is taken to be this machine's on a local disk, even
  if that's exported. Applications that share it need a `{host}`.
- **The clock.** A live lock can be cleared if the clock was set back by more than the margin and
  then forward again, which leaves no trace. So it can if the clock was set forward, and the margin
  is shorter than the time from the boot until /proc was mounted, as 2 s often is.
- **The free name during a move.** Linux can't move a name only if it's still the same file. So if
  an application breaks its own stale lock just as a cleaner does, the fresh one may be moved and
  put back, and its name is free for that instant. On NFS, a directory that's put back can also
  replace an empty one that's made at the same moment.
- **Ten doubtful readings.** Linux can't list all kernel locks and leases at one instant, so the
  list is read up to ten times if there are signs of a gap. The run then goes by what they showed,
  since otherwise any user with many shared locks or waiters could stop all clearing.
- **A hard link's other names.** Moving one name touches the others. If only their times condemn
  them, they then stay until the next boot.
- **The threads of a large process.** No further thread of a process is searched for open files once
  1,000 descriptors have been read, since threads nearly always share them. So a lock can be missed
  in such a process if one of its threads has unshared its descriptors, or calls `exec` just then.
- **A subfolder that's moved out of FOLDER in the middle of a case.** No link is ever followed, and
  `clear` checks that a folder is still in its place before it makes its archive, once it has its
  turn, and before each case and each move. But Linux can't check and change in one step. So despite
  rule 10, a step that has just passed its check is still made in the moved folder, and a case
  that's under way is still finished or undone there, since rule 6 needs that.
