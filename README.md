# lockjudge

After a crash, programs leave lock files behind, and then refuse to start until someone removes
them. Removing one by hand is risky, since its owner may still be running, here or on another host.
lockjudge compares each lock with the machine's boot and its processes, and rules it **live**,
**dead** or **uncertain**. It sets only the dead ones aside, and keeps the evidence with them. It
runs on Linux.

## Clearing a folder
Build the program, and go to an empty folder to try it:

    stet release -o out/lockjudge
    PATH="$PWD/out:$PATH"
    cd "$(mktemp -d)"

Write a rule for each way in which your applications write their locks:

    cat > rules <<'END'
    # name         kind           what it holds
    *.pid          file           {pid}
    *.lease        file           {host} {time}
    SingletonLock  link           {host}-{pid}
    *.lock.d       directory/pid  {pid}
    *.mutex        directory
    END

Then make three locks and clear their folder. Process 1 is always running, and 4194304 never is.

    mkdir locks
    echo 1 > locks/init.pid
    echo 4194304 > locks/crashed.pid
    ln -s laptop-812 locks/SingletonLock
    lockjudge clear rules locks --container-only

That prints:

    uncertain  SingletonLock  it comes from another host (process 812, host laptop)
    dead       crashed.pid    its process has ended (process 4194304)
        set aside in .set-aside/0001-crashed.pid
    live       init.pid       its process is running, and was when it was written (process 1)
    1 live, 1 dead, 1 uncertain

The folder that it names holds the lock, as `lock`, and `evidence.json`. To undo the clearing, move
the lock back. `lockjudge check rules locks` gives the verdicts and changes nothing. Any number of
cleaners may run at once, and they take turns. The example has `--container-only` just so that it
works in a container too, so leave that out on a real host.

| Option | Effect |
|-|-|
| `-r`, `--recursive` | Searches the folder's subfolders too |
| `--only PATH` | Judges just that lock, and gives the answer as the exit code |
| `-e`, `--evidence` | Shows the evidence below each verdict |
| `--json` | Prints a line of JSON for each lock |
| `--margin 60s` | Sets how far apart two times must be for their order to count, from `2s` up. Keep it longer than the kernel takes to boot |
| `--container-only` | In a container, or if /proc hides processes, trusts that none out of sight uses the folder. Without it, nothing is dead there |

A run exits with 1 if a lock couldn't be read or moved or a part of a tree couldn't be done, and
with 2 if it failed as a whole. Otherwise it exits with 0 whatever the verdicts, unless it has
`--only`.

## Rules
A rule has a shell pattern, a kind and a template. The first rule that fits a name and its kind
applies, and names that none fits are ignored. The template describes a `file`'s contents, a
`link`'s target, or the file NAME in a `directory/NAME`. Leave it out if the lock says nothing about
its owner.

| In a template | Matches |
|-|-|
| `{pid}` | A process number |
| `{host}` | A host name |
| `{time}` | Seconds since 1970, or a time with a zone, such as `2027-01-06T12:00:00Z` |
| `{*}` | Anything, as in `{pid} {*}` for PostgreSQL's many lines |
| A space | Any run of spaces, tabs and line breaks |

A lock is uncertain unless its contents fit in exactly one way.

## Verdicts
A lock is **dead** if it was made on this machine, nobody is seen to have it open or to hold a
kernel lock or a write lease on it, and one of these is so:
- It was last touched before the machine booted.
- No process has its number, here or in a container, apart from zombies.
- Each process that has its number started after the lock was last touched.

For a directory with a socket in it, only the first counts.

A lock is **live** if it was made here, has no write lease, and has a kernel lock (flock or fcntl)
or names a process that was already running when it was written. Any other lock is **uncertain**,
and stays.

## A whole tree
With `-r`, each lock is listed by its path, and a dead one goes to its own folder's `.set-aside`.
The search includes hidden folders, but never enters a link, a `.set-aside`, a directory lock or a
mount point. If a subfolder can't be done, it's named on standard error and the rest still are.

With `-r` or `--only`, a pattern may have a slash, and then fits the whole path. There `**/` stands
for any number of folders, as in the rule `**/.git/index.lock file`. A pattern with no slash fits a
name at any depth.

## Just one lock
A start script cares only about its own lock, which it names by its path from the folder:

    #!/bin/sh
    lockjudge clear rules locks --only run/db.pid
    case $? in
      0) exec start-db ;;
      3) echo "the database is already running" ;;
      4) echo "the database may be running, so look at its lock" >&2; exit 1 ;;
      *) exit 1 ;;
    esac

The exit code is 0 if nothing is at that path, or if the lock is dead and, for `clear`, has been set
aside. It's 3 if the lock is live and 4 if it's uncertain, but a failure comes first. It's 2 if no
rule fits the path, or if a link or a mount point is on the way, in which case you should give the
lock's own folder as the folder. A 0 doesn't reserve the name. Two scripts can both get it, so the
program still has to take its lock as usual.

## Limits
- **Every cleaner of a folder must be the same user,** since a `.set-aside` that another user owns
  is refused, even by root. After a `clear` by root, a service's start script fails on each dead
  lock until root's `.set-aside` is moved away. Never move one while a cleaner is running.
- **Don't describe a date that has no zone as `{time}`.** A bare number is a time too, so a part of
  the date may fit, and the lock may then name the wrong process.
- **A process that has a lock open can be missed** if it opened the lock in the last two seconds, or
  hands it on by `fork` and then ends. So can one whose open files Linux won't show, and the
  evidence then says so. That goes for other users' processes unless you're root, for those outside
  a container, and for all of them before Linux 5.14. A working directory doesn't count as open.
- **An application can notice a run,** even a `check`. If a lock looks dead, opening it for writing
  may wait for an instant, or with `O_NONBLOCK` fail with `EAGAIN`. A process that takes a write
  lease after the run has begun may get SIGIO, which ends it if it has no handler.
- **A socket keeps its directory lock** until the next boot or until you remove it, even if nobody
  listens on it.
- **`check` ignores an interrupted `clear`'s work.** A lock that was left in `.set-aside/pending`
  gets no line until the next `clear` files it or puts it back.
- **A hard-linked lock** has just one of its names cleared in each run.
- **`--only` needs the real bytes of a name that isn't UTF-8.** Given the name as it was reported,
  it finds nothing and exits with 0.
- **A busy machine slows clearing.** Each 100,000 open files add about a second to a search for
  readers, and to the two seconds above. `clear` keeps repeating that search, so from some 300,000
  it can take over twice as long. Other programs' shared kernel locks slow each move, to about 5 s
  beside 19,000.

NOTES.md has the finer rules, and the rare ways in which a live lock can still be moved, as on an
exported disk or after the clock was set back and forth.

## What's proved, and what's only tested
The proofs start from the options and the evidence. So these are only tested: reading the command
line, finding every lock, choosing its rule, matching its template, reading /proc and the clock, and
wording the report. The first six rows are SPEC.md's promises.

| Promise | Proved | Only tested |
|-|-|-|
| Only a lock whose owner is gone is cleared | The verdict is just as given above, allowing for the margin and for NOTES.md's doubts. A lock is set aside only if it was ruled dead, by evidence that was gathered on that very lock. | That reboots, reused numbers, zombies and containers are recognized, and which contents count as half written |
| Age alone never condemns a lock | A lock isn't dead if a process with its number has been running since it was last touched. Nor is one that names no process, if it was touched since the boot. | That those times are read correctly |
| A lock from another host is uncertain | It is, whatever the other evidence. A lock whose rule has a `{host}` is never judged as one that needs none. | Which names count as `localhost` |
| An empty lock that may be getting written is left alone | Blank contents name no owner, so such a lock isn't dead if it was touched since the boot. No lock is dead if Linux reports a writer. | That a real writer is reported |
| Two cleaners never remove a fresh lock | Only each cleaner's steps. It locks the archive for itself alone, and moves a lock only if a last look in that turn found it unchanged. It files what it moved as dead only if that's the same lock, and otherwise puts it back, unless the name is taken or the disk fails. | The promise itself, by races, both simulated and real. It rests on flock(2), and on a fresh lock having other contents, times or inodes |
| A dead lock is set aside with its evidence | No step destroys a lock, wherever the cleaner is killed. A lock moves only after `evidence.json` has been written and synced. | That the file gives the reasons, that no lock is lost in a power cut or on a failing disk, and that the next run finishes the work |
| An open or leased lock stays | A lock is set aside only if the latest search showed it closed, and was reckoned to be under two seconds old. One that's in the last list of write leases isn't read or moved. | Finding the open files and the leases, reckoning that age, and that a lease's holder gets no signal |
| `check` changes nothing | It writes, moves and removes nothing. | That the owner of a lock which doesn't look dead notices nothing |
| `-r` keeps to its tree, and misses no lock | The choice of subfolders leaves out archives and directory locks, and one is listed only if it was found in the same mount. Each lock that's to be judged gets a verdict or an error, unless reading it found nothing. | That nothing outside the tree or inside a lock is judged or moved, that each verdict reaches the report, and that cleaners never wait on each other for ever |
| `--only` answers for one lock | No other lock is judged or set aside, apart from an interrupted run's work. It exits with 0 only if its report has no failure, and has the lock as dead (and for `clear`, set aside) or a last look found nothing there. | That the report says what became of the lock, and that a path which `-r` wouldn't reach is refused |

Speed is only tested. Checking 20,000 locks takes about a second. Clearing 20,000 folders beside
100,000 open files takes about 50 s, which slow/largest_tree.sh tries. To run all the other checks,
use `stet prove --thorough` and `stet test --thorough --scripts`.
