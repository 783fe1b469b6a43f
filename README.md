# lockjudge

Rules each leftover lock in a folder or a tree **live**, **dead** or **uncertain**, and sets the
dead ones aside with the evidence. It runs on Linux. Build it with `stet release -o out/lockjudge`.

Describe how each application writes its locks, with a line for each:

    cat > rules <<'END'
    # name         kind           what it holds
    *.pid          file           {pid}
    *.lease        file           {host} {time}
    SingletonLock  link           {host}-{pid}
    *.lock.d       directory/pid  {pid}
    *.mutex        directory
    END

Then check a folder, which changes nothing, or clear it:

    mkdir locks
    echo $$ > locks/shell.pid
    sh -c 'echo $$' > locks/crashed.pid
    ln -s laptop-812 locks/SingletonLock
    out/lockjudge check rules locks --evidence
    out/lockjudge clear rules locks

The last command prints, with your own process numbers:

    uncertain  SingletonLock  it comes from another host (process 812, host laptop)
    dead       crashed.pid    its process has ended (process 4107)
        set aside in .set-aside/0001-crashed.pid
    live       shell.pid      its process is running, and was when it was written (process 4001)
    1 live, 1 dead, 1 uncertain

That folder holds the lock, as `lock`, and `evidence.json`. To undo it, move the lock back. Any
number of cleaners may run at once, as one user, and they take turns. Don't rename `.set-aside`
while one is running. Root on the host sees the most evidence, and in a container nothing is dead
without `--container-only`.

To see whether a lock that looks dead has a writer, both commands take a lease on it for an instant.
An application that opens it for writing just then waits, or with `O_NONBLOCK` gets `EAGAIN`. That
includes a lock that then stays because it's open or has a socket. Any other is at most read.

| Option | Effect |
|-|-|
| `-r`, `--recursive` | Searches the folder's subfolders too |
| `--only PATH` | Judges just that lock, and gives the answer as the exit code |
| `-e`, `--evidence` | Shows the evidence below each verdict |
| `--json` | Prints a line of JSON for each lock |
| `--margin 60s` | How far apart two times must be for their order to count, from `2s` up. Keep it longer than the kernel takes to boot |
| `--container-only` | In a container, or if /proc hides processes, trusts that none out of sight uses the folder |

It exits with 1 if a lock couldn't be read or moved or a part of a tree couldn't be done, and with 2
if the run as a whole failed. Otherwise, without `--only`, it exits with 0 whatever the verdicts.

- **`check` ignores an interrupted `clear`'s work.** A lock that was left in `.set-aside/pending`
  gets no line until the next `clear` files it or puts it back.
- **A hard-linked lock** has just one of its names cleared in each run.
- **In a name that isn't UTF-8,** the table shows each stray byte as U+FFFD, and `--json` gives byte
  B as the character U+10FE00 + B. `--only` needs the real bytes. Given either of those forms, it
  finds nothing and exits with 0.

## A whole tree
With the same rules:

    echo '**/.git/index.lock file' >> rules
    mkdir -p tree/run tree/src/app/.git
    sh -c 'echo $$' > tree/run/a.pid
    touch tree/src/app/.git/index.lock
    out/lockjudge clear -r rules tree

That prints each lock by its path, in byte order:

    dead       run/a.pid                its process has ended (process 4120)
        set aside in run/.set-aside/0001-a.pid
    uncertain  src/app/.git/index.lock  it names no process, and no reboot rules its owner out
    0 live, 1 dead, 1 uncertain

- **The search** includes hidden folders, and those that only `file` or `link` rules name. It never
  enters a link, a `.set-aside`, a folder that a `directory` rule fits, or a mount point. It names
  the mount points on standard error, and they aren't errors.
- **A pattern** with no slash fits a name at any depth, and one with a slash fits the whole path.
  There `**/` stands for any number of folders, even none, and no other wildcard matches a slash. A
  pattern can't begin or end with a slash, or have an empty, `.` or `..` part.
- **A dead lock** goes to its own folder's `.set-aside`, which is made only where a lock is found
  dead. Runs with and without `-r` share these and finish each other's work, wherever they start,
  and any number may run at once.
- **A failure** in a subfolder or an archive is named on standard error, as is a subfolder that's
  over 100 levels down. The rest of the tree is still done, and the run exits with 1.
- **A lock that keeps changing** still gets its line. If it can't be read, it's uncertain, and the
  run exits with 1.

| 20,000 folders with a dead lock in each, allowed 1,024 open files | Measured, on ext4 |
|-|-|
| `check -r` | 1.0 to 1.2 s |
| `check -r`, beside 100,000 open files | 1.9 s |
| `clear -r`, beside 100,000 open files | about 50 s |
| `clear -r` again, with nothing left to move | 8 s |

## Just one lock
A start script cares only about its own lock:

    #!/bin/sh
    lockjudge clear rules locks --only run/db.pid
    case $? in
      0) exec start-db ;;
      3) echo "the database is already running" ;;
      4) echo "the database may be running, so look at its lock" >&2; exit 1 ;;
      *) exit 1 ;;
    esac

Every cleaner of a folder must be the same user, since an archive that another user owns is refused.
So run the script, and any `clear` by hand, as the service's user. After a `clear` by root, the
script fails on each dead lock until root's `.set-aside` is moved away, while no cleaner runs.

| Exit code | Meaning |
|-|-|
| 0 | The lock is dead, and for `clear` was set aside. Or nothing is at PATH, and it gets no line |
| 3 | It's live |
| 4 | It's uncertain |
| 1, 2 | A failure, as above, which comes first |

- **PATH** is the lock's path from the folder, and isn't a pattern. A leading `./` or a trailing
  slash is dropped.
- **The run** goes straight to that lock, and treats it and the rules as `-r` does. `clear` first
  finishes or undoes an interrupted run's work in that lock's folder, which gets its own line.
- **"No rule"** is said on standard error, with exit code 2 and nothing changed, if no pattern fits
  PATH, whether or not anything is there. So it is for a folder that only `file` or `link` rules
  name, and for something inside a directory lock or an archive.
- **A link or a mount point** on the way to PATH exits with 2 as well. Give the lock's own folder as
  the folder instead.
- **0 doesn't reserve the name.** Two scripts can both get it, so the program still has to take its
  lock as usual.

## Rules
A line has a shell pattern, a kind and a template. The first line that fits a name and its kind
applies. Other names are ignored. Without `-r`, subfolders aren't searched, and without that or
`--only`, a pattern can't have a slash. The template describes a `file`'s contents, a `link`'s
target, or the file NAME in a `directory/NAME`. Leave it out if the lock says nothing about its
owner.

| In a template | Matches |
|-|-|
| `{pid}` | A process number |
| `{host}` | A host name |
| `{time}` | Seconds since 1970, or a time with a zone, such as `2027-01-06T12:00:00Z` |
| `{*}` | Anything, as in `{pid} {*}` for PostgreSQL's many lines |
| A space | Any run of spaces, tabs and line breaks |

Contents name an owner only if they fit in exactly one way, and a way counts only if its `{time}`
really is a time. Otherwise the lock is uncertain. So it is with `812:2027-01-07T08:37:05+01:00:x`
under `{pid}:{time}:{*}`, since `+01` is a zone too. A bare number is also a time, so don't describe
a date that has no zone as `{time}`: a part of it may fit.

## Verdicts
A lock is **dead** if it was made on this machine, nobody is seen to have it open or to hold a
kernel lock or a write lease on it, and one of these is so:
- It was last touched before the machine booted.
- No process has its number, here or in a container, apart from zombies.
- Each process that has its number started after the lock was last touched.

For a directory with a socket in it, only the first counts.

A lock is **live** if it was made here, has no write lease, and has a kernel lock (flock or fcntl)
or names a process that was already running when it was written. Anything else is **uncertain**, and
stays. NOTES.md has the fine points, and the cases that no evidence can settle.

### Locks that something may still hold
These are uncertain, and aren't errors. The first reason that fits is given, and each covers all
that's in a directory, at any depth.

| Reason | When |
|-|-|
| `leased` | It has a write lease. It goes unread, so the holder gets no signal and the run doesn't wait |
| `being_written` | It would be dead, but a process has it open for writing |
| `held_open` | It would be dead, but another process has it open, under any name. The evidence gives each one's number |
| `has_socket` | It would be dead, but has a socket and doesn't predate the boot |

They have these limits:
- A write lease is covered if it was held when the run began to read the locks. The holder of a
  later one may still get SIGIO, and make the run wait.
- `check` searches open files once, after the locks are read. `clear` searches again as it goes, so
  a lock that has been open for the last two seconds stays, as `held_open`. A later reader may be
  missed.
- Where the machine has very many open files, those two seconds may grow by the time that searching
  them takes, and clearing may take up to twice as long. It can take longer still if one search
  takes over about 2 s, as it does from some 300,000 files.
- A reader that hands the lock on by `fork` and then ends can be missed, however long the lock has
  been open.
- A working directory, the locks' folder, a link's target, a removed file and one that's only mapped
  into memory don't count as open.
- Where Linux won't show a process's open files, locks are judged without them, and each dead lock's
  evidence says so. That goes for other users' processes unless you're root, for those outside a
  container, and for all of them before Linux 5.14.
- Nothing ever connects to a socket. So one that nobody listens on keeps its directory too, until
  the next boot or until you remove it.

## What's proved, and what's tested
All that follows takes the command, the options and PATH as given. That they're read from the
command line and passed on correctly is only tested.

**The verdict** is proved for any evidence:
- A lock is ruled dead exactly when the evidence shows what's listed above, allowing for the margin,
  and for the doubts that NOTES.md gives about network disks, containers, the clock and half-written
  locks. Which names count as `localhost`, and which contents as half written, is only tested.
- It's ruled live exactly when the evidence shows what's said above, give or take 2 s, of a process
  outside any container. Every other lock is uncertain, including any that names another host.
- A lock with a write lease is always `leased`. One that's held open is never dead, and one with a
  socket is dead only if it predates the boot.
- However old it is, a lock isn't ruled dead if a process with its number has been running since it
  was last touched. Nor is one that names no process, such as an empty one, if it was touched since
  the boot.

**The evidence** is proved to be about the lock that's judged and moved:
- Its times and contents were read under that lock's name. In a directory, the times cover all that
  the listings showed, at every depth.
- The kernel locks are those on its inodes, and the processes are those with the number in it. Both
  were looked up after it was read.
- A dead lock was then seen again, unchanged, and Linux reported no writer. If Linux couldn't tell,
  the verdict allows for a half-written lock.
- Each part of a dead lock was looked for among other processes' open files, after it was read, and
  the search reported none. Nor did the kernel then list a write lease on one.
- The judge takes all processes to be in sight only if it saw a kernel thread, or was told so.
- Blank contents never name an owner, and a lock whose rule has a `{host}` is never judged as one
  that needs none.

Finding every lock, choosing its rule, matching its template, reading /proc and the clock, and
wording the report are only tested. That includes finding the leases and the open files. Reboots,
changes of the clock, mounts, network disks, containers, unseen writers and hidden open files are
simulated. The rest is also tried on real processes, and while other kernel locks come and go. That
a running process is never taken for a zombie is tested on one that keeps calling `exec`, and that
contents fit in just one way is tested against a plain search.

**A write lease** is proved to keep a lock's files from being read, or opened to look for a writer,
if it was in the last list of leases that the run read. That its holder gets no signal is tested on
real leases.

**A fresh lock** is protected by three things, which are proved of each cleaner:
- It takes a turn in a folder, by locking `.set-aside` and `.set-aside/turn` for itself alone until
  it has finished there. Without `-r` or `--only`, it reads no lock before it has its turn.
- It moves only a lock that it ruled dead, and only if a last look, in that turn, found it unchanged
  and saw no writer, kernel lock or write lease. Once it begins on a folder's dead locks, it tries
  each, unless the archive fails.
- It then looks at what it moved, and files it as dead only if it's that same lock. Anything else
  goes back, unless its name has been taken or the disk fails.

That cleaners therefore can't harm each other's successors rests on flock(2), and on a replacement
having other contents, times or inodes. It's tested by racing them, in simulation and for real.

**An open lock** is proved to be moved, and then filed, only if the latest search of open files
showed no part of it open, and was reckoned to be under two seconds old. Reckoning that age is only
tested, by opening a lock at each step of a run, and so is that the lock then gets `held_open`.

**In a tree**, these are proved too:
- A folder's archive is opened only if a lock was found dead, or the archive was seen to exist. Each
  visit to a folder takes one turn at most.
- A lock moves only if its folder was seen in its place after the last look. That it's the folder
  where the lock was judged is checked on every call.
- The search picks just the subfolders that aren't named `.set-aside` and have no `directory` rule.
  It lists one only if it was found to be in the same mount as the top folder.

Recognizing a folder's place and its mount, matching each lock to its folder, and reaching every
folder are only tested. So are the rules that these serve: that nothing outside the tree, or inside
a lock or an archive, is judged or moved, and that cleaners never wait on each other for ever.
That every lock gets a line is partly proved: each lock that's to be judged gets a verdict or an
error, unless reading it found nothing there. Telling when nothing is there, and carrying each
verdict to the report, are only tested.

**With `--only`**, these are proved too:
- It never searches the tree. It judges and sets aside no other lock, apart from finishing an
  interrupted run's work, and opens no archive but the one in its lock's folder.
- It exits with 0 only if its report has no failure, and either has the lock as dead, and for
  `clear` as set aside, or has no verdict on it and a last look found nothing at PATH. It exits with
  3 only if the report has the lock as live, and no failure.

It's only tested that a PATH which `-r` wouldn't reach is refused, and that the report says what
became of the lock. So the rule that a run never exits with 0 while a lock that it found stays,
unless `check` ruled it dead, is only partly proved. It's tried with races, crashes and failing
disks.

**That no lock is lost** is proved of each step, and so holds wherever a cleaner is killed:
- It writes only to files that it has created. Each rename either refuses to replace anything,
  or is the one move into a folder that wasn't there before.
- It removes only the pending case's empty folder, evidence whose lock isn't there, or the second
  name of a lock that's back in its place.
- A lock moves only after `evidence.json` has been written and synced, with the lock's name and a
  way to recognize it.

It's only tested that this file gives the reasons for the verdict, that no lock is lost in a power
cut or on a failing disk, and that the next run finishes the work.

**Checking** is proved to write, move and remove nothing. It takes its instant's lease only on a
lock that's dead, or would be if it weren't open and had no socket. That the owner of any other lock
notices nothing, from `check` or `clear`, is tested on real files.

**Size** is only tested. Checking 20,000 locks takes under a second, even if all are open or leased,
and clearing 1,000 under two. If any lock looks dead, each 100,000 open files on the machine add
about a second to each search. Other programs' shared kernel locks slow each move, to about 0.2 s
beside 3,000 and about 5 s beside 19,000. With `--only`, the size of the tree doesn't count.
test/large_tree.sh tries the tree above in part, and slow/largest_tree.sh in full.
