// Has things happen in the middle of a move, where a paused cleaner can't be caught.
import system { At, FakeDisk, Fs, FsError, OpenFile }
import unix { FakeProcess, FileControl }
import ./clear
import ./rules
import ./scene { fresh, stale }
import ./stalls { make_first_case_pending }
import ./survey { Terms }

with Fs, Disk, FileInfo, FileControl = FakeDisk.new(), Process = FakeProcess.new()

const third = "9\n"

fn leave_stale_lock() {
  io.make_folders("/proc/self")
  io.make_folders("/proc/2")
  io.make_folders("locks")
  io.save("/proc/2/stat", "2 (kthreadd) S 0 0 0 0 -1 2129984 0\n")
  io.save("/proc/locks", "")
  io.save("/proc/self/status", "NStgid:\t99\n")
  io.save("/proc/self/mountinfo", "1 0 0:1 / / rw - ext4 /dev/vda rw\n")
  io.save("locks/a.pid", stale)
}

fn terms() -> Terms {
  Terms { rules: rules.parse(`*.pid file {pid}`), margin: 60s, is_container_only: false }
}

fn run_cleaner() -> List<Entry> { clear.run("locks", terms()).into_entries() }

// What the application does when it takes the lock, whether or not that's free.
fn replace_lock(contents: Str) {
  {
    folder = io.Folder.open_to_edit("locks")
    _ = FileControl.remove_in(folder.handle, "a.pid")
    folder.open_to_write("a.pid", durable: false).write_at(0, contents)
  } catch e {
    panic("the application failed: {e}")
  }
}

// NFS renames without replacing by making a link and then removing the old name. Here the
// application breaks its own stale lock in between.
type Nfs {}

Nfs is FileControl {
  forward any_link_in,
    append,
    check_write_access_in,
    chmod_in,
    chown_in,
    clone_file,
    flock,
    link_in,
    make_pipe_in,
    open_append,
    remove_folder_in,
    remove_in,
    reopen,
    send_to_drive,
    set_attribute,
    set_crash_file,
    set_crash_log,
    set_times_in,
    swap_in,
    symlink_in,
    sync_filesystem

  fn rename_new_in(
    self,
    from_folder: OpenFile,
    from: [u8],
    to_folder: OpenFile,
    to: [u8],
  ) -> FileControl.rename_new_in {
    if from != "a.pid".bytes {
      return FileControl.rename_new_in(from_folder, from, to_folder, to)
    }

    if FileControl.link_in(from_folder, from, to_folder, to) is :failed(e) { return :failed(e) }
    replace_lock(fresh)
    if FileControl.remove_in(from_folder, from) is :failed(e) { :failed(e) } else { :done }
  }
}

test "a lock leaves in one step, so that its successor isn't removed in its place" {
  leave_stale_lock()
  entries = with FileControl = Nfs {} { run_cleaner() }
  expect entries.map(entry => entry.set_aside_in) == [".set-aside/0001-a.pid"]
  expect io.read_text("locks/.set-aside/0001-a.pid/lock") == stale

  // The application got its chance only if a link was made.
  expect io.exists("locks/a.pid") == (FileControl.link_in.calls.size > 0)
}

// Surrounds a lock's move with an application's acts. A network disk may also move the lock and
// then report an error, as when it's asked a second time because its reply was lost.
type Meddler { is_replaced_before: Bool, is_taken_after: Bool, error: FsError? }

Meddler is Fs {
  forward begin, list, list_with_stat, mkdir, mkdir_above, prefetch, read, remove, stat_path, write

  fn rename(self, from: At, to: At) -> Fs.rename {
    if @is_replaced_before { replace_lock(fresh) }
    outcome = Fs.rename(from, to)
    if @is_taken_after { replace_lock(third) }
    if @error is some(error) { :failed(error) } else { outcome }
  }
}

// Each lock's path in the folder, and what it holds.
fn all_locks() -> List<Text> {
  io.Folder.open_to_read("locks")
    .walk(enter: _ => true)
    .filter(entry => entry.name == "a.pid" or entry.name.ends_with("/lock"))
    .map(entry => "{entry.name} {io.Folder.open_to_read("locks").read_text(entry.name).trim()}")
}

test "whatever happens as a lock moves, each lock is kept, and with its evidence" {
  leave_stale_lock()
  (is_replaced_before, is_taken_after, expected) = each<(Bool, Bool, List<Text>)>(
    (false, false, [".set-aside/0001-a.pid/lock 8"]),
    (false, true, [".set-aside/0001-a.pid/lock 8", "a.pid 9"]),
    (true, false, ["a.pid 7"]),
    (true, true, [".set-aside/0001-displaced-a.pid/lock 7", "a.pid 9"]),
  )

  error = each<FsError?>(none, :other, :missing)
  entries = with Fs = Meddler { is_replaced_before, is_taken_after, error } { run_cleaner() }
  expect all_locks() == expected
  [entry] = entries else panic("expected one entry")
  expect (entry.set_aside_in is not none) == not is_replaced_before
  expect (entry.error is not none) == (is_replaced_before and is_taken_after)
  for case in io.list_names("locks/.set-aside") {
    if case == "turn" { continue }
    expect io.list_names("locks/.set-aside/{case}") == ["evidence.json", "lock"]
  }
}

test "a lock that the system won't move stays, and leaves no case behind" {
  leave_stale_lock()
  Fs.rename.answer_next(:failed(:denied))
  expect run_cleaner().map(entry => entry.error is not none) == [true]
  expect all_locks() == ["a.pid 8"]
  expect io.list_names("locks/.set-aside") == ["turn"]
}

// Leaves what a cleaner does if it's killed just after it has moved a fresh lock by mistake.
fn leave_fresh_lock_pending() -> (io.Folder, io.Folder) {
  leave_stale_lock()
  _ = run_cleaner()
  make_first_case_pending("locks")
  io.save("locks/.set-aside/pending/lock", fresh)
  (io.Folder.open_to_edit("locks"), io.Folder.open_to_edit("locks/.set-aside/pending"))
}

test "a lock that was put back but not synced survives the next run and a power cut" {
  (locks, pending) = leave_fresh_lock_pending()
  pending.rename_new("lock", "a.pid", durable: false, into: locks)
  var store = Archive.open("locks", locks)
  expect store.recover() is none
  Disk.restart(each(0..40))
  expect all_locks() == ["a.pid 7"]
}

test "a lock that was left with both its names keeps the one outside" {
  (locks, _) = leave_fresh_lock_pending()
  file_details.make_hard_link_in(locks, ".set-aside/pending/lock", "a.pid")
  var store = Archive.open("locks", locks)
  expect store.recover() is some((_, :changed))
  expect all_locks() == ["a.pid 7"]
  expect io.list_names("locks/.set-aside") == ["turn"]
}

fn judge_lock_in_subfolder() -> (io.Folder, Case, Watch) {
  leave_stale_lock()
  top = io.Folder.open_to_edit("locks")
  top.make_folders("x/y")
  top.rename("a.pid", "x/y/a.pid")
  (found, watch) = survey.of(top, ["x/y/a.pid"], terms())
  (top, found.cases[0], watch)
}

test "a subfolder's case can be finished from any folder above it" {
  var (top, case, watch) = judge_lock_in_subfolder()
  var first = Archive.open("locks", top, "x/y")
  expect first.set_aside(case, edit watch) == :set_aside("x/y/.set-aside/0001-a.pid")
  _ = take first

  make_first_case_pending("locks/x/y")
  (start, place, prefix) = each<(Path, Str, Str)>(("locks/x", "y", "y/"), ("locks/x/y", "", ""))
  other_top = io.Folder.open_to_read(start)
  var second = Archive.open(start, other_top, place)
  (entry, outcome) = second.recover() else panic("there's a pending case")
  expect entry.name == "{prefix}a.pid" and outcome == :set_aside("{prefix}.set-aside/0001-a.pid")
}

test "nothing is changed in a folder that has left the tree during the turn" {
  var (top, case, watch) = judge_lock_in_subfolder()
  var store = Archive.open("locks", top, "x/y")
  moved = each("x", "x/y")
  top.rename(moved, "outside", into: io.Folder.open_or_create("other"))
  match each(0..3) {
    0 => file_details.make_symlink(
      "/here/other/outside",
      if moved == "x" { "locks/x" } else { "locks/x/y" },
    )
    1 => top.make_folders("x/y")
    else => {}
  }

  changes = Fs.changes_tried
  expect store.set_aside(case, edit watch) fails io.Error { reason: :changed, .. }
  expect Fs.changes_tried == changes
}

test "evidence that an earlier release wrote is read, and would be written the same" {
  saved = [
    `{"set_aside_at":"2027-01-07T11:13:15.967849Z","finding":{"name":"a.d","verdict":"dead",`,
    `"reason":"process_gone","explanation":"its process has ended (process 8)",`,
    `"evidence":["the disk is local"]},"fingerprint":{"parts":[`,
    `{"name":"","kind":"folder","inode":163,"size":4096,"modified":"1799320395945677775"},`,
    `{"name":"pid","kind":"file","inode":209,"size":2,"modified":"1799320395945677775"}],`,
    `"owner_file":"pid","contents":"OAo="}}`,
  ].join("")

  dossier = json.decode_saved<Dossier>(saved)
  expect dossier.fingerprint.parts.map(part => part.path) == ["", "pid"]
  expect json.encode(dossier) == saved
}
