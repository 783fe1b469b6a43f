fn stat(name: Str, state: Str, threads: Int) -> Text {
  "812 ({name}) {state} 1 812 812 0 -1 4194560 9 0 0 0 1 4 0 0 20 0 {threads} 0 12345 66621440 31\n"
}

test "a process's start time is found whatever it calls itself" {
  name = each("cron", "a b", "x) Z 1 (y", "\n)")
  expect process_state(stat(name, "S", 1)) == :running(123_450ms)
}

test "a zombie has ended only if all its threads have" {
  expect process_state(stat("cron", "Z", 1)) == :zombie
  expect process_state(stat("cron", "Z", 2)) == :running(123_450ms)
}

test "a stat file that's cut short says nothing" {
  expect process_state(each("", "812 (cron", "812 (cron) Z 1 812")) is none
}

test "a process has a number in each container that it's in" {
  expect container_pids("Name:\tNStgid: 1 2\nNStgid:\t812\nNSsid:\t812\t1\n") == []
  expect container_pids("Name:\tcron\nNStgid:\t812\t40\t1\n") == [40, 1]
  expect container_pids("Name:\tcron\n") == []
}

test "only known kinds of disk are local" {
  found = mounts("""
    32 2 254:0 / / rw,relatime shared:1 - ext4 /dev/vda rw
    40 32 0:300 / /mnt/a\\040-\\040b rw - nfs4 files:/locks rw
    41 32 0:51 / /mnt/c rw shared:2 master:3 - fuse.sshfs files: rw
    """)

  expect found.map(mount => (mount.id, mount.is_local())) == [(32, true), (40, false), (41, false)]
  expect found[0].device == Device.of(65_024)
  expect found[1].device == Device.of(0x10_002c)
}

test "kernel locks are found by device and inode" {
  locks = """
    1: FLOCK  ADVISORY  WRITE 812 fe:00:11 0 EOF
    1: -> FLOCK  ADVISORY  WRITE 813 fe:00:11 0 EOF
    2: POSIX  ADVISORY  READ 814 fe:00:12 0 99
    3: OFDLCK ADVISORY  WRITE -1 fe:00:18446744073709551615 0 EOF
    4: LEASE  ACTIVE    READ 815 fe:00:14 0 EOF
    5: FLOCK  ADVISORY  WRITE 816 00:1b:15 0 EOF
    6:   -> POSIX  ADVISORY  WRITE 817 fe:00:16 0 EOF
    """

  expect lock_table(locks, Device { major: 254, minor: 0 }).locked.keys() == [11, 12, -1, 16]
  expect lock_table(locks, none).locked.keys() == [11, 12, -1, 15, 16]
}

test "a lease counts unless it's known to be only for reading" {
  locks = """
    1: LEASE  ACTIVE    WRITE 812 fe:00:11 0 EOF
    2: LEASE  ACTIVE    READ 812 fe:00:12 0 EOF
    3: LEASE  BREAKING  READ 812 fe:00:13 0 EOF
    4: LEASE  BREAKING  UNLCK 812 fe:00:14 0 EOF
    4: -> LEASE  BREAKER   WRITE 813 <none>:0 0 EOF
    5: DELEG  ACTIVE    WRITE 814 fe:00:15 0 EOF
    6: DELEG  ACTIVE    READ 814 fe:00:16 0 EOF
    7: LEASE  ACTIVE    WRITE 812 00:1b:17 0 EOF
    """

  expect lock_table(locks, Device { major: 254, minor: 0 })
    == LockTable { leases: Leases { here: Set.of([11, 13, 14, 15]), elsewhere: Set.of([17]) } }
}

// Any number of open files can have a shared flock or OFD lock, and their lines are all the same.
table Held     | line: Str                     | has_twins: Bool {
  flock        | "FLOCK  ADVISORY  WRITE 5"    | false
  shared_flock | "FLOCK  ADVISORY  READ 5"     | true
  ofd          | "OFDLCK ADVISORY  WRITE -1"   | false
  shared_ofd   | "OFDLCK ADVISORY  READ -1"    | true
  posix        | "POSIX  ADVISORY  WRITE 5"    | false
  shared_posix | "POSIX  ADVISORY  READ 5"     | false
  lease        | "LEASE  ACTIVE    READ 5"     | true
  waiter       | "-> FLOCK  ADVISORY  WRITE 5" | true
}

test "two pieces of the list are joined only by a lock that's really in both" (
  earlier: List<Held>,
  later: List<Held>,
) {
  var lines = List<Text>()
  for at, held in earlier + later {
    lines.push("{at + 1}: {held.line} 00:01:{if held.has_twins { 0 } else { at }} 0 EOF\n")
  }

  first = lines[..earlier.size].join("")
  expect not have_lock_in_common(first, lines[earlier.size..].join(""))
  expect have_lock_in_common(first, lines.join("")) == earlier.any(held => not held.has_twins)
}
