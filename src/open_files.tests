import system { At, FakeDisk, Fs }
import tasks
import unix { FakeProcess }

with Fs, Disk, FileInfo, FileControl = FakeDisk.new(), Process = FakeProcess.new()

const lock = 11
const root = "1 0 8:1 / / rw - ext4 /dev/sda1 rw\n"

fn open_in(pid: Int, thread: Int, mount: Int = 1, inode: Int = lock, flags: Str = "0100000") {
  Fs.write_file(
    "/proc/{pid}/task/{thread}/fdinfo/{inode}",
    "pos:\t0\nflags:\t{flags}\nmnt_id:\t{mount}\nino:\t{inode}\n",
  )
}

fn look(process_2_flags: Int = 2_129_984) -> OpenFiles {
  Fs.write_file("/proc/2/stat", "2 (kthreadd) S 0 0 0 0 -1 {process_2_flags} 0\n")
  Fs.write_file("/proc/self/mountinfo", root)
  find(Set.of([lock]), procfs.mounts(root)[0])
}

fn held_by(take pids: List<Pid>) -> OpenFiles {
  OpenFiles { holders: Map.of_pairs([(lock, pids)]) }
}

test "each other process is found once, whichever threads have the file" {
  open_in(7, 7)
  open_in(7, 70)
  open_in(8, 8, inode: 12)
  open_in(8, 80)
  open_in(9, 9, inode: 12)
  open_in(Process.pid(), Process.pid())
  expect look() == held_by([7, 8])
}

test "a thread's last descriptor is read, however many it has" {
  for inode in 0..enough_descriptors { open_in(7, 7, inode: 10_000 + inode) }
  open_in(7, 7)
  expect look() == held_by([7])
}

test "an inode's number counts through any mount of its disk, and on no other" {
  Fs.write_file(
    "/proc/7/task/7/mountinfo",
    "20 0 8:1 /locks /run rw - ext4 /dev/sda1 rw\n21 0 8:2 / / rw - ext4 /dev/sda2 rw\n",
  )

  (mount, flags, is_held) = each(
    (20, "0100000", true),
    (21, "0100000", false),
    (99, "02100000", true),   // a file outside its chroot
    (99, "0400000", true),    // the same on arm64
    (99, "010000000", true),  // the same with O_PATH
    (99, "00", false),        // a pipe
    (99, "02004002", false),  // a socket
    (99, "02100002", false),  // a file in memory
  )

  open_in(7, 7, mount, flags: flags)
  expect look() == if is_held { held_by([7]) } else { OpenFiles {} }
}

test "a process whose files aren't shown is noted, and the others are still searched" {
  open_in(7, 7)
  open_in(8, 8)
  match each(0..3) {
    0 => Fs.denied = ["/proc/7/task"]
    1 => Fs.denied = ["/proc/7/task/7/fdinfo"]
    else => Fs.write_file("/proc/7/task/7/fdinfo/{lock}", "pos:\t0\nflags:\t00\nmnt_id:\t1\n")
  }

  expect look() == OpenFiles { ..held_by([8]), blind_spots: [:hidden_files] }
}

test "a container doesn't show the processes outside it" {
  expect look(process_2_flags: 0).blind_spots == [:unlisted_processes]
}

test "a process that has ended hides nothing" {
  io.make_folders(each<Path>("/proc/7", "/proc/7/task/7"))
  expect look() == OpenFiles {}
}

test "a failed read doesn't show that nothing is open" {
  open_in(7, 7)
  Fs.failing_calls = [each(0..40)]
  found = look() catch io.Error(_) { return }
  expect found == held_by([7])
}

// Each read takes that long, as if it stood for very many.
type SlowDisk { delay: Duration }

SlowDisk is Fs {
  forward begin,
    list,
    list_with_stat,
    mkdir,
    mkdir_above,
    prefetch,
    remove,
    rename,
    stat_path,
    write

  fn read(self, at: At, max_bytes: Int) -> Fs.read {
    _ = tasks.sleep(@delay)
    Fs.read(at, max_bytes)
  }
}

fn time_of(work: fn() fails io.Error) -> Duration {
  began = Clock.monotonic()
  work()
  Clock.monotonic() - began
}

test "a watch searches only when its last search is too old, however long a search takes" {
  open_in(7, 7, inode: 12)
  _ = look()
  parts = [
    Part {
      path: "",
      kind: :file,
      inode: lock,
      size: 0,
      modified: io.stat("/proc")?.modified else panic("it's there"),
    },
  ]
  var watch = Watch(Set.of([lock]), none)
  with Fs = SlowDisk { delay: each(1ms, 300ms, 5s) } {
    search_time = time_of(() => watch.search())
    watch.search()
    for _ in 0..3 {
      _ = tasks.sleep(900ms)
      expect time_of(() => { _ = watch.holders_of(parts, 1s) }) == 0s
      _ = tasks.sleep(200ms)
      expect time_of(() => { _ = watch.holders_of(parts, 1s) }) == search_time
    }
  }
}
