// Asks Linux about this machine: when it booted, what's running, and which files are locked.
import file_details
import io
import unix { FileInfo, Metadata, Process }
import ./procfs { LockTable, Mount }
import ./verdict { Machine, Pid, ProcessState, Suspect }

// Less than a page, so that the kernel fills it in one go.
const window_bytes = 3072
const spare_bytes = 4096 - window_bytes

// How often to read the kernel's locks, if each reading may have skipped some.
const max_readings = 10

// How often to look at a process, if each look catches it in the middle of an exec.
const max_looks = 10

pub table Unavailable | message: Str {
  host_name           | "this machine's host name can't be read"
  foreign_proc        | "/proc belongs to another PID namespace, so its process numbers aren't ours"
}

pub Unavailable is Shown {
  fn text(self) -> Text { @message }
}

// Returns the mount that holds `folder`, or none if it isn't listed, as in a chroot.
pub fn mount_of(folder: io.Folder) -> Mount? {
  mounts = procfs.mounts(io.read("/proc/self/mountinfo"))
  if FileInfo.id_of(folder.handle) is :ok(identity) {
    return copy try mounts.first_where(mount => mount.id == identity.mount)
  }

  // Linux before 5.8 gives only the device.
  device = procfs.Device.of(folder.stat()?.device else return none)
  copy try mounts.first_where(mount => mount.device == device)
}

// Returns the paths from `folder` at which Linux lists a mount, apart from those in or under
// another. None are known if the folder's own mount or path isn't.
pub fn mount_points_below(folder: io.Folder) -> Set<Text> {
  own = mount_of(folder) else return Set()
  :ok(path) = FileInfo.real_path_of(folder.handle) else return Set()
  prefix = path.trim_suffix("/") + "/"
  var points = Set<Text>()
  for mount in procfs.mounts(io.read("/proc/self/mountinfo")) {
    if mount.parent == own.id and mount.path.strip_prefix(prefix) is some(point) {
      points.add(point)
    }
  }

  points
}

// A Btrfs subvolume has a device of its own, and a bind mount may not, so the devices only decide
// on Linux before 5.8.
pub fn are_in_one_mount(first: io.Folder, second: io.Folder) -> Bool {
  match (FileInfo.id_of(first.handle), FileInfo.id_of(second.handle)) {
    (:ok(one), :ok(other)) => one.mount == other.mount
    else => file_details.metadata_of(first).device == file_details.metadata_of(second).device
  }
}

// `is_container_only` is the administrator's word that nothing outside this container locks there.
pub fn describe_machine(mount: Mount?, is_container_only: Bool = false) -> Machine {
  // A process that can't be found counts as gone only where even the kernel's threads can be seen,
  // or on the administrator's word.
  claim if succeeds {
    result.sees_all_processes == (is_container_only or procfs.is_kernel_thread returned true)
  }

  :ok(host) = Process.host_name() else fail Unavailable.host_name
  boot = Clock.now() - Duration.from_ms(Process.read_clock(:since_boot) / 1_000_000)
  sees_all_processes = not is_in_container() or is_container_only

  // A /proc knows nothing of the clock before it was mounted, when processes outside its container
  // or its service were already running.
  knows_clock = sees_all_processes and has_original_proc()
  Machine {
    host,
    boot,
    earliest_boot: if knows_clock { min(boot, boot_by_first_clock()) } else { none },
    has_local_disk: mount?.is_local() else false,
    sees_all_processes,
  }
}

// The kernel's own threads, of which the first is process 2, can be seen only outside containers.
// A /proc that hides other users' processes counts as one too.
pub fn is_in_container() -> Bool {
  stat = io.read("/proc/2/stat") catch e {
    if e.reason is :denied or is_absent(2, e) { return true }
    fail e
  }

  not procfs.is_kernel_thread(stat)
}

fn proc_metadata() -> Metadata {
  file_details.metadata("/proc", true) else fail io.error("/proc", :missing)
}

// Whether our /proc is the one that the first process mounted. Each new one has its own device.
fn has_original_proc() -> Bool {
  mountinfo = io.read("/proc/1/mountinfo") catch e {
    // It's invalid once that process's first thread has ended, as it does in another's exec.
    if e.reason is :missing | :denied | :invalid { return false }
    fail e
  }

  mounts = procfs.mounts(mountinfo)
  original = mounts.first_where(mount => mount.path == "/proc") else return false
  original.device == procfs.Device.of(proc_metadata().device)
}

// Linux works out the boot time from the present one, so setting the clock forward makes the boot
// and every process's start look later, and live locks look stale. But /proc keeps the time that
// the clock showed when it was mounted. That's after the first process started, by as long as the
// kernel took to set itself up, which the margin has to cover.
fn boot_by_first_clock() -> Moment {
  mounted = proc_metadata().changed.moment()
  if state_of(1) is some(:running(started)) { mounted - started } else { mounted }
}

type Reading = whole | unjoined | too_short

// A lock or a lease counts if any reading shows it.
pub fn lock_table(mount: Mount?) -> LockTable {
  var lines = List<u8>(), seeks = false
  for _ in 0..max_readings {
    match read_kernel_locks(edit lines, seeks) {
      :whole => break
      :unjoined => {}
      :too_short => seeks = true
    }
  }

  procfs.lock_table(lines, mount?.device)
}

// Each read of /proc/locks goes on from a position in a list that keeps changing, so a lock that's
// held all along is skipped if an earlier one is released between two reads. So this reads windows
// that overlap by half, and adds them to `lines`. It says if it may still have a gap.
//
// Two readers that take turns never have to seek, which is quick. But both may skip a lock whose
// waiters overflow the page. A seek doesn't, since it walks the list from its start in one go.
fn read_kernel_locks(edit lines: List<u8>, seeks: Bool) -> Reading {
  readers = [io.open("/proc/locks"), io.open("/proc/locks")]
  var buffer = List.filled(window_bytes, u8(0)), previous = List<u8>(), is_whole = true, turn = 0
  loop {
    start = turn * window_bytes / 2
    size = readers[if seeks { 0 } else { turn % 2 }].read_at(start, edit buffer)
    window = procfs.whole_lines(buffer[..size], turn == 0)
    if turn > 0 and not procfs.have_lock_in_common(previous, window) { is_whole = false }
    lines.extend(window)

    // If such a lock was skipped, the list goes on well past where it seemed to end.
    if size < window_bytes {
      if readers[0].read_at(start + size + spare_bytes / 2, edit buffer) > 0 { return :too_short }
      return if is_whole { :whole } else { :unjoined }
    }

    previous = copy window
    turn += 1
  }
}

// Returns none only if /proc lacks the process and a signal can't find it either. /proc alone can't
// show that it's gone, since it may be mounted to hide other users' processes.
fn state_of(pid: Pid) -> ProcessState? {
  claim if succeeds and result is none { Process.is_alive(pid) returned false }

  for _ in 0..max_looks {
    stat = io.read("/proc/{pid}/stat") catch e {
      if e.reason is :denied { return :hidden }
      if not is_absent(pid, e) { fail e }
      return if Process.is_alive(pid) { :hidden } else { none }
    }

    if procfs.process_state(stat) is some(state) { return state }
  }

  :hidden
}

// It's empty for a process that has gone or is hidden, as well as for one outside any container.
fn container_pids_of(pid: Pid) -> List<Pid> {
  for _ in 0..max_looks {
    status = io.read("/proc/{pid}/status") catch e {
      if e.reason is :denied { return [] }
      if not is_absent(pid, e) { fail e }
      if Process.is_alive(pid) { continue }
      return []
    }

    if procfs.container_pids(status) is some(pids) { return pids }
  }

  []
}

// A read that begins just as the process ends fails with another error than `missing`.
fn is_absent(pid: Pid, failure: io.Error) -> Bool {
  failure.reason is :missing or not io.exists("/proc/{pid}")
}

// The processes in this machine's containers, by the numbers that they have there and would write
// in a lock. Take it after reading the locks, or it may miss a new lock's owner.
pub type Census { outer_pids: Map<Pid, List<Pid>> }

pub fn Census.new() -> Census {
  if procfs.container_pids(io.read("/proc/self/status")) is not some([]) {
    fail Unavailable.foreign_proc
  }

  var outer_pids = Map<Pid, List<Pid>>()
  for name in io.list_names("/proc") {
    pid = Pid.of(name.parse_digits(10) else continue) else continue
    for inner in container_pids_of(pid) { outer_pids.get_or_insert(inner, []).push(pid) }
  }

  Census { outer_pids }
}

// Returns every process that has this number.
pub fn Census.suspects(self, pid: Pid) -> List<Suspect> {
  // The number is looked up here and in each container that has it.
  claim if succeeds {
    state_of(pid) returned _
      and every outer in @outer_pids.get(pid) else [] { state_of(outer) returned _ }
  }

  // No process that's found is left out, so only a failed signal can clear a number entirely.
  claim if succeeds {
    every state_of(_) returned found {
      if found is some(state) {
        any suspect in result { suspect.state == state }
      }
    }
  }

  claim if succeeds and result.is_empty() { Process.is_alive(pid) returned false }

  var suspects = List<Suspect>()
  if state_of(pid) is some(state) { suspects.push(Suspect { state }) }
  for outer in @outer_pids.get(pid) else [] {
    if state_of(outer) is some(state) { suspects.push(Suspect { state, is_in_container: true }) }
  }

  suspects
}
