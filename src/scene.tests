// A simulated Linux machine named "server", for tests that run the whole program.
import file_details
import io
import server/scenarios { main_host, move_clock, write_file }
import ./main

const rules = """
  *.pid    file           \{pid}
  *.lease  file           \{host} \{time}
  *.link   link           \{host}:\{pid}
  *.d      directory/pid  \{pid}
  *.mutex  directory
  """

const files: [(Str, [u8])] = [
  ("rules", rules),
  ("locks/notes.txt", "This isn't a lock."),
  ("/proc/1/mountinfo", "2 1 0:1 / /proc rw - proc proc rw\n"),
  ("/proc/2/stat", "2 (kthreadd) S 0 0 0 0 -1 2129984 0\n"),
  ("/proc/locks", ""),
  ("/proc/self/status", "NStgid:\t99\n"),
  ("/proc/self/mountinfo", "1 0 0:1 / / rw - ext4 /dev/vda rw\n"),
]

// What a lock holds if its owner has ended, and if it's the process that `with_stale_locks` starts.
// They're the same size, so that a cleaner can't tell them apart by that alone.
pub const stale = "8\n"
pub const fresh = "7\n"

// No process has this number on a real machine either, so the owner's sample cases use it.
pub const no_such_pid = "4194304\n"

pub fn on_machine(steps: fn()) {
  scenarios.run(main.main, autostart: false, files: files, steps)
}

// Runs `steps` beside process 7, with a stale lock at each of these paths in locks.
pub fn with_stale_locks(paths: [Str], steps: fn()) {
  on_machine(() => {
    start_process(7)
    write_locks(paths, stale)
    steps()
  })
}

pub fn write_locks(paths: [Str], contents: Str) {
  for path in paths { write_file("locks/{path}", contents) }
}

// Starts a process with that number now, in place of any that had it.
pub fn start_process(pid: Int) {
  ticks = scenarios.now() / 10
  write_file("/proc/{pid}/stat", "{pid} (app) S {"0 ".repeat(16)}1 0 {ticks} 0 0\n")
  write_file("/proc/{pid}/status", "NStgid:\t{pid}\n")
}

// Makes the machine's boot an hour later than all that has been written.
pub fn reboot() {
  move_clock(Duration.from_ms(scenarios.now()) + 1h)
  main_host().run_function(() => {
    io.remove_tree("/proc")
    io.make_folders("/proc/self")
  })

  for (path, contents) in files {
    if path.starts_with("/proc/") { write_file(path, contents) }
  }
}

// A newly mounted /proc bears the present time.
pub fn mount_proc() {
  main_host().run_function(() => file_details.chmod("/proc", 0o755))
}

// Gives the judge a new /proc of its own, as systemd does for a hardened service.
pub fn mount_private_proc() {
  write_file("/proc/1/mountinfo", "2 1 0:24 / /proc rw - proc proc rw\n")
  mount_proc()
}

pub fn make_link(name: Str, target: Str) {
  main_host().run_function(() => {
    file_details.make_symlink_below(io.Folder.open_to_edit("locks"), name, target)
    io.sync("locks")  // Otherwise a power cut could take the link before any cleaner has run.
  })
}

pub fn make_directory(name: Str) {
  main_host().run_function(() => io.make_folders("locks/{name}"))
}

// Makes a file that belongs to another user, so that Linux won't say whether it has a writer.
pub fn write_foreign_file(name: Str, contents: [u8]) {
  write_file("locks/{name}", contents)
  main_host().edit_disk(disk => disk.user = 0)
  main_host().run_function(() => {
    file_details.set_metadata(io.Folder.open_to_edit("locks"), name, user: 1234)
  })

  main_host().edit_disk(disk => disk.user = 1000)
}

// Makes an archive as that user's cleaner would. Only root can look into a private one.
pub fn make_foreign_archive(prefix: Str, user: Int, is_private: Bool) {
  path = "{prefix}.set-aside"
  main_host().run_function(() => {
    top = io.Folder.open_to_edit("locks")
    top.make_folders(path)
    file_details.set_metadata(top, path, mode: if is_private { 0 } else { 0o700 }, user: user)
  })

  // The fake disk only enforces the modes of its own user's files.
  if is_private { main_host().edit_disk(disk => disk.user = user) }
}

pub fn inode_of(path: Path) -> Int {
  main_host().run_function(() => io.stat(path))?.inode else panic("there's no such file")
}

// Has some process take an flock on that file.
pub fn hold_kernel_lock(inode: Int) {
  write_file("/proc/locks", "1: FLOCK  ADVISORY  WRITE 5 00:01:{inode} 0 EOF\n")
}

// Has some process take a write lease on that file.
pub fn hold_write_lease(inode: Int) {
  write_file("/proc/locks", "1: LEASE  ACTIVE    WRITE 5 00:01:{inode} 0 EOF\n")
}

// Has that process open the file for reading.
pub fn hold_open(pid: Int, inode: Int) {
  write_file(
    "/proc/{pid}/task/{pid}/fdinfo/{inode}",
    "flags:\t0100000\nmnt_id:\t1\nino:\t{inode}\n",
  )
}

pub fn names_in(folder: Path) -> List<Text> {
  main_host().run_function(() => io.list_names(folder))
}

pub fn changes_tried() -> Int { main_host().edit_disk(disk => disk.changes_tried) }

// The contents of each lock file in the archive.
pub fn set_aside_locks() -> List<Text> {
  names_in("locks/.set-aside")
    .filter_map(name => scenarios.read_file("locks/.set-aside/{name}/lock"))
}
