import system { FakeDisk }
import tasks

with Fs, Disk, FileInfo, FileControl = FakeDisk.new()

fn look(folder: io.Folder, name: Str) -> Snapshot {
  of(folder, name, "pid") else panic("{name} is missing")
}

fn text_of(folder: io.Folder, name: Str) -> Text? {
  (try look(folder, name).fingerprint.contents).utf8_lossy()
}

test "each kind of lock has its contents" {
  folder = io.Folder.open_or_create("locks")
  folder.save("file", "7\n")
  file_details.make_symlink_below(folder, "link", "file")
  folder.make_folders("directory")
  expect text_of(folder, "file") == "7\n"
  expect text_of(folder, "link") == "file"
  expect text_of(folder, "directory") == ""

  folder.save("directory/pid", "8\n")
  expect text_of(folder, "directory") == "8\n"
  expect of(folder, "missing", none) is none
}

test "a pipe, a huge file and a planted link aren't read" {
  folder = io.Folder.open_or_create("locks")
  file_details.make_pipe("locks/pipe", 0o600)
  folder.save("largest", "7".repeat(max_lock_bytes))
  folder.save("huge", "7".repeat(max_lock_bytes + 1))
  folder.make_folders("directory")
  file_details.make_symlink_below(folder, "directory/pid", "../largest")
  expect text_of(folder, "largest") is not none
  expect text_of(folder, each("pipe", "huge", "directory")) is none
}

test "a directory is as recent as anything in it" {
  folder = io.Folder.open_or_create("locks")
  folder.make_folders("lock")
  folder.save("lock/heartbeat", "1")
  before = look(folder, "lock")
  _ = tasks.sleep(1h)
  file = folder.open_to_write("lock/heartbeat")
  file.write_at(0, "2")

  after = look(folder, "lock")
  expect after.modified() - before.modified() >= 1h
  expect after.changed.moment() - before.changed.moment() >= 1h
  expect after.is_open_for_writing and not before.is_open_for_writing
}

test "a fingerprint survives a move, but not a replacement" {
  folder = io.Folder.open_or_create("locks")
  folder.save("lock", "7\n")
  original = look(folder, "lock").fingerprint
  _ = tasks.sleep(1s)
  folder.rename("lock", "moved")
  folder.save("lock", "7\n")
  expect look(folder, "moved").fingerprint == original
  expect look(folder, "lock").fingerprint != original
}
