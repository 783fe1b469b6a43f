// Looks at one lock on the disk. Others may write its folder, so no link is ever followed.
//
// Throughout, `lock` is the lock's path from `folder`, which may lead through subfolders.
import file_details
import io
import json { Json }
import system { FileKind, FileTime }
import unix { FileInfo, Metadata }
import ./kernel
import ./procfs { Leases }
import ./tree

// Anything larger isn't read, so that a huge file with a lock's name can't exhaust the memory.
pub const max_lock_bytes = 65_536

// Nor is a directory that's larger or deeper than this, which could keep a cleaner busy for hours.
pub const max_entries = 10_000
pub const max_lock_levels = 32

// How often to look at a lock that keeps changing.
const max_attempts = 3

// The lock itself, whose `path` is empty, or something at that path in a lock that's a directory.
pub data Part { path: Text, kind: FileKind, inode: Int, size: Int, modified: FileTime }

pub Part is Json { path as "name" }  // That's the key in the archives that already exist.

// What tells a lock from one that has replaced it, and stays the same when it's moved. The inode
// isn't enough, since a new file often gets the number of one that was just removed. The device is
// left out, since a reboot may renumber it.
pub data Fingerprint {
  parts: List<Part>,
  owner_file: Text?,    // the entry that holds a directory's contents
  contents: List<u8>?,  // none if they're too large, in a thing such as a pipe, or in a leased lock
}

pub data Snapshot { fingerprint: Fingerprint, changed: FileTime }

pub type SecondLook =
  // It's just as it was, and nobody is seen to have it open for writing. That's sure only for this
  // user's own files on a local disk, or for anyone's if this is root.
  | idle(is_sure: Bool)
  | being_written
  | changed

// Returns none if there's no such lock, or its folder has vanished. Fails with `changed` if it
// won't keep still.
pub fn of(folder: io.Folder, lock: Str, owner_file: Text?, leases: Leases) -> Snapshot? {
  // Nothing is read from a lock that has a write lease on any of its parts.
  claim before io.Folder.read(_, _, _) {
    last list_parts(folder, lock) returned some((parts, _))
      and every part in parts { not leases.here.has(part.inode) }
  }

  // The contents were read from these parts, which were still the same afterward.
  claim if succeeds and result is some(seen) {
    last list_parts(folder, lock) returned some((parts, changed))
      and parts == seen.fingerprint.parts
      and changed == seen.changed
      and seen.fingerprint.owner_file == owner_file
      and last read_contents(folder, lock, owner_file, parts) returned contents
      and contents == seen.fingerprint.contents
  }

  for _ in 0..max_attempts {
    {
      (parts, changed) = try list_parts(folder, lock, leases)
      contents = read_contents(folder, lock, owner_file, parts, leases) catch e {
        if list_parts(folder, lock, leases) == (parts, changed) { fail e }
        continue
      }

      if list_parts(folder, lock, leases) == (parts, changed) {
        return Snapshot { fingerprint: Fingerprint { parts, owner_file, contents }, changed }
      }
    } catch e {
      if not tree.has_vanished(e) { fail e }

      // If it's only a part that has vanished, the lock has changed, and is looked at again.
      if not e.path.starts_with("{folder.name_of(lock)}/") { return none }
    }
  }

  fail folder.error(lock, :changed)
}

// The path of something in a lock, where an empty `inner` stands for the lock itself.
spec fn path_of(lock: Str, inner: Str) -> [u8] {
  if inner.is_empty() { lock.bytes } else { lock.bytes + "/".bytes + inner.bytes }
}

spec fn has_no_known_writer(folder: io.Folder, lock: Str, part: Part, is_sure: Bool) -> Bool {
  part.kind is not :file or any io.Folder.is_open_for_writing(asked, path) returned answer {
    asked == folder
      and path.bytes == path_of(lock, part.path)
      and (answer == false or (answer is none and not is_sure))
  }
}

// Linux shows whether a file has a writer only by granting a lease on it. For that instant, an
// application's `open` for writing waits, or with O_NONBLOCK fails. So this is only for a lock that
// looks dead, and it first makes sure that no other has taken that one's place.
pub fn look_again(folder: io.Folder, lock: Str, seen: Snapshot, leases: Leases) -> SecondLook {
  // An idle lock is unchanged, and Linux was asked about each of its files and saw no writer.
  claim if succeeds and result is :idle(is_sure) {
    last of(folder, lock, _) returned some(now)
      and now == seen
      and every part in seen.fingerprint.parts { has_no_known_writer(folder, lock, part, is_sure) }
  }

  // A lock that has been seen to replace the judged one isn't leased.
  claim before io.Folder.is_open_for_writing(_, _) {
    last list_parts(folder, lock) returned some((parts, _)) and parts == seen.fingerprint.parts
  }

  // Nor is one opened that has gained a write lease.
  claim before io.Folder.is_open_for_writing(_, _) {
    every part in seen.fingerprint.parts { not leases.here.has(part.inode) }
  }

  if seen.is_among(leases.here) { return :changed }
  if list_parts(folder, lock, leases) != (seen.fingerprint.parts, seen.changed) { return :changed }
  var is_sure = true
  for at, part in seen.fingerprint.parts {
    invariant every done in seen.fingerprint.parts[..at] {
      has_no_known_writer(folder, lock, done, is_sure)
    }

    if part.kind is not :file { continue }
    has_writer = folder.is_open_for_writing(part_path(lock, part.path))
    if has_writer == true { return :being_written }
    if has_writer is none { is_sure = false }
  }

  // The read comes last, so that a writer who has just finished isn't missed.
  if of(folder, lock, seen.fingerprint.owner_file, leases) == seen {
    :idle(is_sure)
  } else {
    :changed
  }
}

spec fn was_examined(folder: io.Folder, lock: Str, entry: Text) -> Bool {
  any file_details.metadata_in(asked, path) returned _ {
    asked == folder and path.bytes == path_of(lock, entry)
  }
}

spec fn was_searched(folder: io.Folder, lock: Str, part: Part) -> Bool {
  any entries_of(asked, within, listed) returned entries {
    (asked == folder and within == lock and listed == part)
      and every entry in entries { was_examined(folder, lock, entry) }
  }
}

spec fn includes_all_found(lock: Str, parts: [Part], changed: FileTime) -> Bool {
  every file_details.metadata_in(_, path) returned answer {
    if answer is some(found) {
      found.changed <= changed and any part in parts {
        path_of(lock, part.path) == path.bytes
          and (part.kind, part.inode, part.modified) == (found.kind, found.inode, found.modified)
      }
    }
  }
}

// Returns the lock's parts at every depth, and the last time that any of them changed. A tree that
// can't be seen whole is a failure, since what's left out may be in use.
fn list_parts(folder: io.Folder, lock: Str, leases: Leases) -> (List<Part>, FileTime)? {
  // Each folder among the parts was listed, and each entry was examined.
  claim if succeeds and result is some((parts, _)) {
    every part in parts { was_searched(folder, lock, part) }
  }

  // All that was found is a part, and changed no later than the time that's returned.
  claim if succeeds and result is some((parts, changed)) {
    includes_all_found(lock, parts, changed)
  }

  top = try file_details.metadata_in(folder, lock)
  if is_mounted(folder, lock, lock, top, leases) { fail folder.error(lock, :cross_device) }
  var parts: List<Part> = [Part.of("", top)], changed = top.changed, next = 0
  while next < parts.size {
    entries = entries_of(folder, lock, parts[next])
    for at, entry in entries {
      invariant includes_all_found(lock, parts, changed)
      invariant every part in parts[..next] { was_searched(folder, lock, part) }
      invariant every done in entries[..at] { was_examined(folder, lock, done) }

      path = part_path(lock, entry)
      inner = file_details.metadata_in(folder, path) else continue
      if parts.size > max_entries or entry.count("/") >= max_lock_levels {
        fail folder.error(lock, :too_large)
      }

      if is_mounted(folder, lock, path, inner, leases) { fail folder.error(path, :cross_device) }
      parts.push(Part.of(entry, inner))
      if inner.changed > changed { changed = inner.changed }
    }

    next += 1
  }

  (parts, changed)
}

// Whether a file or a folder is on another disk, where its kernel locks aren't looked for.
fn is_mounted(folder: io.Folder, lock: Str, path: Str, found: Metadata, leases: Leases) -> Bool {
  // A file with a write lease isn't opened to find that out.
  claim before io.Folder.open(_, _) {
    not leases.here.has(found.inode) and not leases.elsewhere.has(found.inode)
  }

  if found.device == file_details.metadata_of(folder).device { return false }
  if is_in_subvolume(folder, tree.place_of(lock), found) { return false }
  if found.kind is not :file { return found.kind is :folder }

  // An overlay's files may have the devices of its layers, though they're all in one mount.
  if leases.here.has(found.inode) { return false }
  if leases.elsewhere.has(found.inode) { return true }
  file = folder.open(path) catch io.Error { reason: :missing, .. } { return false }
  match (FileInfo.id_of(file.handle), FileInfo.id_of(folder.handle)) {
    (:ok(inner), :ok(outer)) => inner.mount != outer.mount
    else => true
  }
}

// Whether it has another device only since the lock's own folder does, within the same mount.
fn is_in_subvolume(folder: io.Folder, place: Str, found: Metadata) -> Bool {
  if place.is_empty() { return false }
  home = folder.subfolder(place)
  found.device == file_details.metadata_of(home).device and kernel.are_in_one_mount(folder, home)
}

spec fn entry_of(part: Part, name: Str) -> [u8] {
  if part.path.is_empty() { name.bytes } else { part.path.bytes + "/".bytes + name.bytes }
}

// Returns the paths, from the top of the lock, of what's directly in `part`.
fn entries_of(folder: io.Folder, lock: Str, part: Part) -> List<Text> {
  claim if succeeds and part.kind is :folder {
    io.Folder.list_names failed io.Error { reason: :missing, .. }
      or any io.Folder.list_names(asked, path) returned names {
        asked == folder
          and path.bytes == path_of(lock, part.path)
          and result.size == names.size
          and every at, name in names { result[at].bytes == entry_of(part, name) }
      }
  }

  if part.kind is not :folder { return [] }
  names = folder.list_names(part_path(lock, part.path)) catch io.Error { reason: :missing, .. } {
    return []
  }

  if part.path.is_empty() { names } else { names.map(name => "{part.path}/{name}") }
}

fn Part.of(path: Str, metadata: Metadata) -> Part {
  Metadata { kind, inode, size, modified, .. } = metadata
  Part { path, kind, inode, size, modified }
}

fn part_path(lock: Str, inner: Str) -> Text {
  if inner.is_empty() { lock } else { "{lock}/{inner}" }
}

spec fn was_file_read(folder: io.Folder, path: [u8], bytes: [u8]) -> Bool {
  any io.Folder.read(asked, file, _) returned contents {
    asked == folder and file.bytes == path and contents == bytes
  }
}

fn read_contents(
  folder: io.Folder,
  lock: Str,
  owner_file: Text?,
  parts: [Part],
  leases: Leases,
) -> List<u8>? {
  // They're read from this very lock, unless it's a directory that lacks its file.
  claim if succeeds and result is some(bytes) {
    match parts[0].kind {
      :link => file_details.link_target_in(folder, lock) returned bytes
      :folder => if parts.any(part => owner_file == part.path) {
        owner_file is some(file) and was_file_read(folder, path_of(lock, file), bytes)
      } else {
        bytes.is_empty()
      }
      else => was_file_read(folder, path_of(lock, parts[0].path), bytes)
    }
  }

  if parts.any(part => leases.here.has(part.inode)) { return none }
  match parts[0].kind {
    :link => file_details.link_target_in(folder, lock)
    :folder => match parts.first_where(part => owner_file == part.path) {
      some(part) => read_file(folder, lock, part)
      none => List<u8>()
    }
    else => read_file(folder, lock, parts[0])
  }
}

fn read_file(folder: io.Folder, lock: Str, part: Part) -> List<u8>? {
  if part.kind is not :file or part.size > max_lock_bytes { return none }
  folder.read(part_path(lock, part.path), max_lock_bytes)
}

pub fn Snapshot.kind(self) -> FileKind { @fingerprint.parts[0].kind }

pub fn Snapshot.modified(self) -> Moment {
  @fingerprint.parts.map(part => part.modified.moment()).max() else panic("a lock is its own part")
}

pub fn Snapshot.is_among(self, inodes: Set<Int>) -> Bool {
  @fingerprint.parts.any(part => inodes.has(part.inode))
}
