// Finds the other processes that have certain files open.
//
// It reads each descriptor's fdinfo. Following the links in /proc/PID/fd would need leave to read
// anything, and could hang on another disk whose server is down.
import io
import unix { Process }
import ./kernel
import ./procfs { Descriptor, Device, Mount }
import ./snapshot { Part }
import ./verdict { BlindSpot, Pid }

// A process's threads nearly always share their descriptors, but one may have its own, and the
// first has none once it has ended. So they're searched in turn, until this many have been read.
const enough_descriptors = 1000

// How often to search a process, if its threads end as they're read.
const max_passes = 5

// A lock stays if it has been open for two seconds, of which this leaves a little for the search.
const max_search_age = 1900ms

// A search that's nearly too old is repeated early, so that it seldom has to come between the last
// look at a lock and its move.
pub const early_search_age = 1800ms

pub data OpenFiles {
  holders: Map<Int, List<Pid>> = Map(),  // by inode
  blind_spots: List<BlindSpot> = [],
}

pub spec fn OpenFiles.is_held(self, inode: Int) -> Bool {
  @holders.get(inode) is some(pids) and not pids.is_empty()
}

// Returns each process that has any of these parts open.
pub fn OpenFiles.holders_of(self, parts: [Part]) -> List<Pid> {
  claim every part in parts {
    every pid in @holders.get(part.inode) else [] { result.has(pid) }
  }

  claim result.is_empty() == every part in parts { not @is_held(part.inode) }

  var pids = List<Pid>()
  for part in parts {
    for pid in @holders.get(part.inode) else [] { pids.push_unique(pid) }
  }

  pids
}

// The latest search for some inodes, which is repeated when it has grown too old to go by.
pub type Watch {
  pub readonly inodes: Set<Int>,
  mount: Mount?,
  pub readonly found: OpenFiles = OpenFiles {},
  pub readonly searched_at: MonotonicTime? = none,
  search_time: Duration = 0s,
}

pub fn Watch.new(take inodes: Set<Int>, take mount: Mount?) -> Watch { Watch { inodes, mount } }

pub spec fn Watch.holds_last_search(self) -> Bool {
  last find(sought, _) returned seen and identical(sought, @inodes) and identical(seen, @found)
}

pub fn Watch.search(edit self) {
  claim if succeeds { @searched_at is not none and @holds_last_search() }

  (began, work_before) = (Clock.monotonic(), processor_time())
  @found = find(copy @inodes, copy @mount)
  took = Clock.monotonic() - began

  // Its age leaves out the time that searching needs, or a slow search would never be new enough.
  // But this process may have been stopped, so that's only the time that it spent working, or else
  // what the search before took too.
  @searched_at = began + min(took, max(processor_time() - work_before, @search_time))
  @search_time = took
}

fn processor_time() -> Duration { Duration.from_ms(Process.read_clock(:thread) / 1_000_000) }

// Returns each process that has any of these parts open, by a search that's no older than
// `max_age`.
pub fn Watch.holders_of(edit self, parts: [Part], max_age: Duration = max_search_age) -> List<Pid> {
  require parts.all(part => @inodes.has(part.inode))
  claim if succeeds {
    @searched_at is some(time)
      and last Clock.monotonic returned now
      and now - time <= max_age
      and result.is_empty() == every part in parts { not @found.is_held(part.inode) }
  }

  while not (@searched_at is some(time) and Clock.monotonic() - time <= max_age) { @search() }
  @found.holders_of(parts)
}

type Search {
  inodes: Set<Int>,
  mount: Mount?,
  devices: Map<Int, Device> = Map(),  // by mount, whose number is unique across namespaces
  found: OpenFiles = OpenFiles {},
}

// Looks for those inodes of the disk that's at `mount`.
pub fn find(take inodes: Set<Int>, take mount: Mount?) -> OpenFiles {
  var search = Search { inodes, mount }
  search.learn_mounts("/proc/self")
  for name in io.list_names("/proc") {
    pid = Pid.of(name.parse_digits(10) else continue) else continue
    if pid == Process.pid() { continue }
    search.add_process(pid) catch e { search.pass_over("/proc/{pid}", e) }
  }

  if kernel.is_in_container() { search.found.blind_spots.push(:unlisted_processes) }
  search.found
}

// A thread that calls exec takes the place of the first, and one pass can miss it at both places.
fn Search.add_process(edit self, pid: Pid) {
  for _ in 0..max_passes {
    if @add_threads(pid) or procfs.is_kernel_thread(io.read("/proc/{pid}/stat")) { return }
  }
}

// Returns false if another pass may show more, since each thread had lost its descriptors.
fn Search.add_threads(edit self, pid: Pid) -> Bool {
  var searched = 0, is_done = false
  for id in io.list_names("/proc/{pid}/task") {
    thread: Path = "/proc/{pid}/task/{id}"
    (count, has_any) = @add_thread(pid, thread) catch e {
      if e.reason is :denied { is_done = true }
      @pass_over(thread, e)
      continue
    }

    searched += count
    if searched >= enough_descriptors { return true }
    if has_any { is_done = true }
  }

  is_done
}

// Goes on without a process or a thread that has ended or is private, but not after other failures.
fn Search.pass_over(edit self, task: Path, take failure: io.Error) {
  if failure.reason is :missing or not io.exists(task) { return }
  if failure.reason is not :denied { fail failure }
  @found.blind_spots.push_unique(:hidden_files)
}

// Returns how many descriptors it read, and whether the thread still had any afterward.
fn Search.add_thread(edit self, pid: Pid, thread: Path) -> (Int, Bool) {
  // The second listing has what the first lost if it was cut short by an exec.
  var seen = Set<Text>()
  for _ in 0..2 {
    names = io.list_names("{thread}/fdinfo")
    if names.is_empty() { return (seen.size, false) }
    for name in names {
      if not seen.has(name) and @add_descriptor(pid, thread, name) { seen.add(name) }
    }

    if seen.size >= enough_descriptors { break }
  }

  (seen.size, true)
}

// Returns false if it's no longer there.
fn Search.add_descriptor(edit self, pid: Pid, thread: Path, name: Str) -> Bool {
  fdinfo = io.read("{thread}/fdinfo/{name}") catch io.Error { reason: :missing, .. } {
    return false
  }

  descriptor = procfs.descriptor(fdinfo) else {
    @found.blind_spots.push_unique(:hidden_files)
    return true
  }

  if @inodes.has(descriptor.inode) and @is_on_disk(descriptor, thread) {
    @found.holders.get_or_insert(descriptor.inode, []).push_unique(pid)
  }

  true
}

// A container or a hardened service reaches the same disk through mounts of its own.
fn Search.is_on_disk(edit self, descriptor: Descriptor, thread: Path) -> Bool {
  if not @devices.has(descriptor.mount) { @learn_mounts(thread) }

  // Linux lists no mount for a pipe, a socket or a file in memory, but nor does it list one that's
  // detached, or outside the process's chroot. A writer there is left for the lease to find.
  device = @devices.get(descriptor.mount) else return descriptor.is_reader_by_path()
  @mount is none or @mount?.device == device
}

// A thread that's ending has no mounts, and Linux then calls the read invalid.
fn Search.learn_mounts(edit self, task: Path) {
  mountinfo = io.read("{task}/mountinfo") catch io.Error { reason: :missing | :invalid, .. } {
    return
  }

  for mount in procfs.mounts(mountinfo) { @devices[mount.id] = mount.device }
}
