// Parses the files in /proc, as proc(5) describes them.
import system
import ./verdict { Pid, ProcessState, SinceBoot }

// The unit of a process's start time. USER_HZ is 100 wherever Stet runs.
const tick = 10ms

const kernel_thread_flag = 0x20_0000  // PF_KTHREAD

const writing_flags = 0o3  // O_WRONLY and O_RDWR

// O_PATH, and the O_LARGEFILE that open(2) adds otherwise, on x86-64 and on arm64.
const by_path_flags = 0o10_000_000 | 0o100_000 | 0o400_000

// Kinds of file system that only the machine which has mounted them can write. Any other, such as
// NFS, FUSE or one that's yet to be invented, may be shared.
const local_file_systems: List<Text> = [
  "bcachefs", "btrfs", "devtmpfs", "exfat", "ext2", "ext3", "ext4", "f2fs", "jfs", "nilfs2",
  "ntfs3", "overlay", "ramfs", "reiserfs", "rootfs", "tmpfs", "ubifs", "vfat", "xfs", "zfs",
]

pub data Device { major: Int, minor: Int }

pub data Mount { id: Int, parent: Int, device: Device, path: Text, file_system: Text }

// Splits a file's device number as makedev(3) joins it.
pub fn Device.of(number: Int) -> Device {
  Device { major: (number >> 8) & 0xfff, minor: (number & 0xff) | ((number >> 12) & 0xf_ff00) }
}

pub fn Mount.is_local(self) -> Bool { local_file_systems.has(@file_system) }

// Returns what follows the name in /proc/PID/stat. A process chooses its own name, which may have
// spaces and parentheses in it.
fn stat_fields(stat: [u8]) -> List<[u8]> { (stat.cut_last(')').1 else []).words().list() }

pub fn is_kernel_thread(stat: [u8]) -> Bool {
  flags = stat_fields(stat).get(6)?.parse_digits(10) else return false
  (flags & kernel_thread_flag) != 0
}

// Reads /proc/PID/stat. Returns none if it doesn't show what has become of the process.
pub fn process_state(stat: [u8]) -> ProcessState? {
  fields = stat_fields(stat)
  ticks = try (try fields.get(19)).parse_digits(10)
  threads = try fields[17].parse_digits(10)

  // The state is only the first thread's, and the count includes that thread until Linux discards
  // it. That happens when the process is collected, but also when another thread calls exec.
  if fields[0].utf8() is some("Z" | "X") {
    if threads == 0 { return none }
    if threads == 1 { return :zombie }
  }

  :running(try SinceBoot.of(tick * ticks))
}

// Reads /proc/PID/status, and returns the numbers that the process has inside containers, or none
// if they're shown as 0. NSpid won't do, since a thread's numbers change when another calls exec.
pub fn container_pids(status: [u8]) -> List<Pid>? {
  var pids = List<Pid>()
  for index, word in (field(status, "NStgid:") else []).words().list() {
    if index > 0 { pids.push(try Pid.of(try word.parse_digits(10))) }
  }

  pids
}

pub data Descriptor { flags: Int, mount: Int, inode: Int }

// Reads /proc/PID/fdinfo/FD. Returns none on Linux before 5.14, which leaves out the inode.
pub fn descriptor(fdinfo: [u8]) -> Descriptor? {
  Descriptor {
    flags: try (try field(fdinfo, "flags:")).parse_digits(8),
    mount: try (try field(fdinfo, "mnt_id:")).parse_digits(10),
    inode: Int.wrap(try (try field(fdinfo, "ino:")).to_u64()),
  }
}

fn field(lines: [u8], label: Str) -> [u8]? {
  (try lines.split('\n').first_where(line => line.starts_with(label)))[label.size..].trim()
}

// Whether it was opened by a path, as a pipe or a socket isn't, and not for writing.
pub fn Descriptor.is_reader_by_path(self) -> Bool {
  (@flags & by_path_flags) != 0 and (@flags & writing_flags) == 0
}

// Reads /proc/self/mountinfo.
pub fn mounts(mountinfo: [u8]) -> List<Mount> { mountinfo.split('\n').filter_map(parse_mount) }

fn parse_mount(line: [u8]) -> Mount? {
  (details, source) = line.cut_bytes(" - ")
  [id, parent, numbers, _, path, ..] = details.words().list() else return none
  (major, minor) = numbers.cut(':')
  Mount {
    id: try id.parse_digits(10),
    parent: try parent.parse_digits(10),
    device: Device { major: try major.parse_digits(10), minor: try (try minor).parse_digits(10) },
    path: unescaped(path),
    file_system: (try (try source).words().first()).utf8_lossy(),
  }
}

// These are the only bytes that Linux escapes in a mount point's path.
fn unescaped(path: [u8]) -> Text {
  system.decode_file_name(path)
    .replace(`\040`, " ")
    .replace(`\011`, "\t")
    .replace(`\012`, "\n")
    .replace(`\134`, `\`)
}

// The inodes that have a write lease, on the locks' disk and on others. Opening such a file signals
// the lease's holder, and waits for it to let go.
pub data Leases { here: Set<Int> = Set(), elsewhere: Set<Int> = Set() }

// `locked` is the inodes on the locks' disk that have an flock or an fcntl lock.
pub data LockTable { locked: Set<Int> = Set(), leases: Leases = Leases {} }

// Reads /proc/locks. If the locks' device isn't known, every device counts as theirs.
pub fn lock_table(locks: [u8], device: Device?) -> LockTable {
  var found = LockTable {}
  for line in locks.split('\n') {
    (hold, on, inode) = parse_lock(line) else continue
    is_here = device is none or device == on
    match hold {
      :lock => if is_here { found.locked.add(inode) }
      :write_lease if is_here => found.leases.here.add(inode)
      :write_lease => found.leases.elsewhere.add(inode)
    }
  }

  found
}

// Leaves out the lines that may have been cut at either end of a piece of a file.
pub fn whole_lines(piece: [u8], is_first: Bool) -> [u8] {
  end = (piece.find_last('\n') else return []) + 1
  if is_first { piece[..end] } else { piece[..end].cut('\n').1 else [] }
}

// Whether two pieces of /proc/locks list the same lock, whatever its place in the list.
pub fn have_lock_in_common(first: [u8], second: [u8]) -> Bool {
  first.split('\n').any(line => {
    line.find(':') is some(at) and is_landmark(line) and second.contains(line[at..])
  })
}

// Whether no other line can read the same. A waiter's can, which has an arrow before its kind. So
// can a shared lock's, unless it's a POSIX one, of which a process has one for each range.
fn is_landmark(line: [u8]) -> Bool {
  [_, kind, _, access, ..] = line.words().list() else return false
  kind == "POSIX".bytes or access == "WRITE".bytes
}

type Hold = lock | write_lease

// A read lease is neither: a reader doesn't disturb it, and asking whether a file has a writer
// takes one for a moment. A lease that's being broken shows only what it's to become, so it may
// still be for writing. A delegation is the lease that an NFS server holds for a client.
fn hold_of(kind: Str, state: Str, access: Str) -> Hold? {
  match kind {
    "FLOCK" | "POSIX" | "OFDLCK" => :lock
    "LEASE" | "DELEG" if state == "BREAKING" or (state == "ACTIVE" and access == "WRITE") =>
      :write_lease
    else => none
  }
}

fn parse_lock(line: [u8]) -> (Hold, Device, Int)? {
  // A waiter's line, which has an arrow, shows a lock too, in case its holder's was missed.
  words = (try line.utf8()).words().filter(word => word != "->")
  [_, kind, state, access, _, file, ..] = words else return none
  hold = try hold_of(kind, state, access)
  [major, minor, inode] = file.split(':').list() else return none
  device = Device { major: try major.parse_digits(16), minor: try minor.parse_digits(16) }

  // A file's metadata has its inode as an Int with the same bits.
  (hold, device, Int.wrap(try inode.to_u64()))
}
