// Has things happen in the middle of a move, where a paused cleaner can't be caught.
import system { FakeDisk, OpenFile }
import unix { FakeProcess, FileControl }
import ./clear
import ./rules
import ./survey { Terms }

with Fs, Disk, FileInfo, FileControl = FakeDisk.new(), Process = FakeProcess.new()

const stale = "8\n"
const fresh = "7\n"

fn leave_stale_lock() {
  io.make_folders("/proc/self")
  io.make_folders("locks")
  io.save("/proc/locks", "")
  io.save("/proc/self/status", "NSpid:\t99\n")
  io.save("/proc/self/mountinfo", "1 0 0:1 / / rw - ext4 /dev/vda rw\n")
  io.save("locks/a.pid", stale)
}

fn run_cleaner() -> List<Entry> {
  clear.run("locks", Terms {
    rules: rules.parse(`*.pid file {pid}`),
    margin: 60s,
    is_container_only: false,
  })
}

// What the application does when it takes the lock, whether or not that's free.
fn replace_lock(contents: Str) {
  {
    folder = io.Folder.open_to_edit("locks")
    _ = FileControl.remove_in(folder.handle, "a.pid")
    folder.open_to_write("a.pid", durable: false).write_at(0, contents)
  } catch e {
    panic("the application failed: {e}")
  }
}

// NFS renames without replacing by making a link and then removing the old name. Here the
// application breaks its own stale lock in between.
type Nfs {}

Nfs is FileControl {
  forward any_link_in,
    append,
    check_write_access_in,
    chmod_in,
    chown_in,
    clone_file,
    flock,
    link_in,
    make_pipe_in,
    open_append,
    remove_folder_in,
    remove_in,
    reopen,
    send_to_drive,
    set_attribute,
    set_crash_file,
    set_crash_log,
    set_times_in,
    swap_in,
    symlink_in,
    sync_filesystem

  fn rename_new_in(
    self,
    from_folder: OpenFile,
    from: [u8],
    to_folder: OpenFile,
    to: [u8],
  ) -> FileControl.rename_new_in {
    if from != "a.pid".bytes {
      return FileControl.rename_new_in(from_folder, from, to_folder, to)
    }

    if FileControl.link_in(from_folder, from, to_folder, to) is :failed(e) { return :failed(e) }
    replace_lock(fresh)
    if FileControl.remove_in(from_folder, from) is :failed(e) { :failed(e) } else { :done }
  }
}

test "a lock leaves in one step, so that its successor isn't removed in its place" {
  leave_stale_lock()
  entries = with FileControl = Nfs {} { run_cleaner() }
  expect entries.map(entry => entry.set_aside_in) == [".set-aside/0001-a.pid"]
  expect io.read_text("locks/.set-aside/0001-a.pid/lock") == stale

  // The application got its chance only if a link was made.
  expect io.exists("locks/a.pid") == (FileControl.link_in.calls.size > 0)
}
