import system { FakeDisk }
import tasks
import unix { FileInfo }

with Fs, Disk, FileInfo, FileControl = FakeDisk.new()

fn look(folder: io.Folder, lock: Str) -> Snapshot {
  of(folder, lock, "pid", Leases {}) else panic("{lock} is missing")
}

fn text_of(folder: io.Folder, lock: Str) -> Text? {
  (try look(folder, lock).fingerprint.contents).utf8_lossy()
}

test "each kind of lock has its contents" {
  folder = io.Folder.open_or_create("locks")
  folder.save("file", "7\n")
  file_details.make_symlink_below(folder, "link", "file")
  folder.make_folders("directory")
  expect text_of(folder, "file") == "7\n"
  expect text_of(folder, "link") == "file"
  expect text_of(folder, "directory") == ""

  folder.save("directory/pid", "8\n")
  expect text_of(folder, "directory") == "8\n"
  expect of(folder, "missing", none, Leases {}) is none
}

test "a pipe, a huge file and a planted link aren't read" {
  folder = io.Folder.open_or_create("locks")
  file_details.make_pipe("locks/pipe", 0o600)
  folder.save("largest", "7".repeat(max_lock_bytes))
  folder.save("huge", "7".repeat(max_lock_bytes + 1))
  folder.make_folders("directory")
  file_details.make_symlink_below(folder, "directory/pid", "../largest")
  expect text_of(folder, "largest") is not none
  expect text_of(folder, each("pipe", "huge", "directory")) is none
}

test "a directory is as recent as anything in it, at any depth" {
  folder = io.Folder.open_or_create("locks")
  heartbeat = each("lock/heartbeat", "lock/a/heartbeat", "lock/a/b/heartbeat")
  folder.make_folders("lock/a/b")
  folder.save(heartbeat, "1")
  before = look(folder, "lock")
  _ = tasks.sleep(1h)
  file = folder.open_to_write(heartbeat)
  file.write_at(0, "2")

  after = look(folder, "lock")
  expect after.modified() - before.modified() >= 1h
  expect after.changed.moment() - before.changed.moment() >= 1h
  expect after.fingerprint != before.fingerprint
}

test "a second look finds a writer at any depth, or a change" {
  folder = io.Folder.open_or_create("locks")
  path = each("lock/pid", "lock/a/b/x")
  folder.make_folders("lock/a/b")
  folder.save(path, "1")
  seen = look(folder, "lock")
  expect look_again(folder, "lock", seen, Leases {}) == :idle(true)

  file = folder.open_to_write(path)
  expect look_again(folder, "lock", seen, Leases {}) == :being_written
  file.write_at(0, "22")
  expect look_again(folder, "lock", seen, Leases {}) == :changed
}

test "no lease is taken by a first look, or on a lock's successor" {
  folder = io.Folder.open_or_create("locks")
  folder.save("lock", "8\n")
  seen = look(folder, "lock")
  folder.save("lock", "7\n")
  expect look_again(folder, "lock", seen, Leases {}) == :changed
  expect FileInfo.has_writer_in never called
}

test "a directory's links aren't followed, and only its own file names its owner" {
  folder = io.Folder.open_or_create("locks")
  folder.make_folders("lock/sub")
  folder.save("lock/sub/pid", "8\n")
  file_details.make_symlink_below(folder, "lock/sub/loop", ".")
  expect look(folder, "lock").fingerprint.parts.map(part => part.path)
    == ["", "sub", "sub/loop", "sub/pid"]
  expect text_of(folder, "lock") == ""
}

test "a directory that can't be seen whole isn't judged" {
  folder = io.Folder.open_or_create("locks")
  folder.make_folders("deepest" + "/a".repeat(max_lock_levels))
  expect look(folder, "deepest").fingerprint.parts.size == max_lock_levels + 1

  folder.make_folders("deeper" + "/a".repeat(max_lock_levels + 1))
  expect look(folder, "deeper") fails io.Error { reason: :too_large, .. }

  folder.make_folders("mounted/a/disk")
  Fs.mount("locks/mounted/a/disk")
  expect look(folder, "mounted") fails io.Error { reason: :cross_device, .. }

  folder.make_folders("private/a/b")
  Fs.denied = ["locks/private/a/b"]
  expect look(folder, "private") fails io.Error { reason: :denied, .. }
}

test "a lock isn't judged if any part that could be locked is on another disk" {
  folder = io.Folder.open_or_create("locks")
  folder.make_folders("lock/a")
  folder.make_folders("empty")
  for file in ["file", "lock/pid", "lock/a/x"] { folder.save(file, "7\n") }
  mounted = each("file", "empty", "lock", "lock/pid", "lock/a", "lock/a/x")
  Fs.mount("locks/{mounted}")
  expect look(folder, mounted.cut('/').0) fails io.Error { reason: :cross_device, .. }
}

test "a file with another device is judged if its mount is the same, as on an overlay" {
  folder = io.Folder.open_or_create("locks")
  folder.save("file", "7\n")
  Fs.mount("locks/file")
  for _ in 0..2 {
    FileInfo.id_of.answer_next(:ok(unix.FileIdentity { mount: 1, created: none }))
  }

  expect list_parts(folder, "file", Leases {}) is not none
}

test "a directory in a subfolder with another device is judged only if that's a subvolume" {
  folder = io.Folder.open_or_create("locks")
  folder.make_folders("volume/lock")
  Fs.mount("locks/volume")
  expect look(folder, "volume/lock") fails io.Error { reason: :cross_device, .. }

  for _ in 0..2 {
    FileInfo.id_of.answer_next(:ok(unix.FileIdentity { mount: 1, created: none }))
  }

  expect list_parts(folder, "volume/lock", Leases {}) is not none
}

test "a leased file with another device isn't opened to find its mount" {
  folder = io.Folder.open_or_create("locks")
  folder.save("file", "7\n")
  Fs.mount("locks/file")
  leased = Set.of([folder.stat("file")?.inode else panic("it's there")])
  seen = of(folder, "file", none, Leases { here: leased }) else panic("it's there")
  expect seen.fingerprint.contents is none
  expect of(folder, "file", none, Leases { elsewhere: leased }) fails io.Error {
    reason: :cross_device,
    ..,
  }

  expect FileInfo.id_of never called
}

test "a fingerprint survives a move, but not a replacement" {
  folder = io.Folder.open_or_create("locks")
  folder.save("lock", "7\n")
  original = look(folder, "lock").fingerprint
  _ = tasks.sleep(1s)
  folder.rename("lock", "moved")
  folder.save("lock", "7\n")
  expect look(folder, "moved").fingerprint == original
  expect look(folder, "lock").fingerprint != original
}
