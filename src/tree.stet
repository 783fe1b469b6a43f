// Finds what the rules name in a folder and its subfolders.
//
// Everything is known by its path from the top folder, and a folder's path is called its place.
// Each use of a path starts again from the top and follows no link, so it can't lead out of the
// tree, and no subfolder has to be kept open.
import io
import printf
import system { FileKind }
import unix { FileInfo }
import ./archive
import ./kernel
import ./rules { Rule }

pub const max_search_levels = 100

// Something to say about a folder, on standard error.
pub data Notice { message: Text, is_error: Bool = true }

pub data Tree {
  locks: Map<Text, List<Text>> = Map(),  // the paths to judge, by each place that was searched
  notices: List<Notice> = [],
}

pub fn path_in(place: Str, name: Str) -> Text {
  if place.is_empty() { name } else { "{place}/{name}" }
}

pub fn place_of(path: Str) -> Str { path[..path.find_last('/') else 0] }

pub fn name_of(path: Str) -> Str { path.cut_last('/').1 else path }

// Whether a path failed since a folder on it has gone, or has been swapped for a link or a file.
// Ask just once, and straight after the failure, since this uses up the record of its cause.
pub fn has_vanished(failure: io.Error) -> Bool {
  if failure.reason is :missing | :link | :not_folder { return true }

  // A link that has already been swapped back shows as a denial that didn't come from Linux.
  failure.reason is :denied and FileInfo.take_cause(:denied) is none
}

// All that could be a lock in a run that doesn't search subfolders.
pub fn names_in(folder: io.Folder) -> List<Text> {
  folder.list_names().filter(name => name != archive.folder_name)
}

// Fails if `top` itself can't be listed.
pub fn search(top: io.Folder, all_rules: [Rule]) -> Tree {
  mount_points = kernel.mount_points_below(top)
  var found = Tree {}, places: List<Text> = [""]
  while places.pop() is some(place) {
    listing = if place.is_empty() {
      list(top, place, all_rules)
    } else {
      list_subfolder(top, place, all_rules, mount_points) catch e {
        match e {
          Notice(notice) => found.notices.push(notice)
          io.Error(error) if has_vanished(error) => {}
          io.Error(error) => found.notices.push(Notice { message: error.unquoted() })
        }

        continue
      }
    }

    found.locks[place] = listing.locks
    places.append(listing.subfolders.reversed())
  }

  found
}

// Lists one folder of the tree again.
pub fn locks_in(folder: io.Folder, place: Str, all_rules: [Rule]) -> List<Text> {
  list(folder, place, all_rules).locks
}

data Listing { locks: List<Text> = [], subfolders: List<Text> = [] }

fn list_subfolder(
  top: io.Folder,
  place: Str,
  all_rules: [Rule],
  mount_points: Set<Text>,
) -> Listing {
  // Nothing is listed in another mount.
  claim before list(folder, _, _) { kernel.are_in_one_mount(top, folder) returned true }

  // A known mount point isn't even opened, which could be denied, or hang if its server is down.
  if mount_points.has(place) { fail Notice.of_mount(top, place) }
  if place.count("/") >= max_search_levels {
    fail Notice { message: "{top.name_of(place)}: it's over {max_search_levels} levels down" }
  }

  folder = top.subfolder(place)
  if not kernel.are_in_one_mount(top, folder) { fail Notice.of_mount(top, place) }
  list(folder, place, all_rules)
}

fn Notice.of_mount(top: io.Folder, place: Str) -> Notice {
  Notice {
    message: "{top.name_of(place)}: not searched, since something is mounted on it",
    is_error: false,
  }
}

fn list(folder: io.Folder, place: Str, all_rules: [Rule]) -> Listing {
  // Unlike `Folder.list`, this looks nothing up, so one entry can't spoil it for the rest.
  entries = match FileInfo.read_folder(folder.handle) {
    :ok(unsorted) => unsorted.sorted_by(entry => entry.name[..])
    :failed(reason) => fail folder.error("", reason)
  }

  var listing = Listing {}
  for entry in entries {
    name = system.decode_file_name(entry.name)
    kind = if entry.kind is :unknown { folder.stat(name)?.kind else continue } else { entry.kind }
    path = path_in(place, name)
    match role_at(path, kind, all_rules) {
      :lock => listing.locks.push(path)
      :subfolder => listing.subfolders.push(path)
      :ignored => {}
    }
  }

  listing
}

type Role = lock | subfolder | ignored

fn role_at(path: Str, kind: FileKind, all_rules: [Rule]) -> Role {
  role_of(name_of(path), kind, rules.find(all_rules, path, kind)?.shape.kind())
}

// `described` is the kind of lock that its rule describes, if it has a rule.
fn role_of(name: Str, kind: FileKind, described: FileKind?) -> Role {
  // No link, archive or directory lock is entered, and every other folder is.
  claim (result == :subfolder)
    == (kind == :folder and name != ".set-aside" and described != :folder)
  claim if name == ".set-aside" { result == :ignored }

  if name == archive.folder_name { return :ignored }
  if kind == :folder and described != :folder { return :subfolder }
  if described is none { :ignored } else { :lock }
}

// The path that was asked about isn't one at which a search would find a lock.
pub data Refusal { message: Text }

pub Refusal is Shown {
  fn text(self) -> Text { printf.replace_control_chars(@message) }
}

fn Refusal.no_rule(path: Str, detail: Str) -> Refusal {
  Refusal { message: "no rule fits \"{path}\"{detail}" }
}

// Finds just the lock at `path`, and lists no folder. Its place is in the result even if nothing is
// at that path, since an interrupted run may have moved the lock.
pub fn go_to(top: io.Folder, path: Str, all_rules: [Rule]) -> Tree {
  claim if succeeds {
    every place, paths in result.locks { place == place_of(path) and paths == [path] }
  }

  if path.split('/').any(part => part is "" | "." | "..") {
    fail Refusal.no_rule(path, ", since it has an empty, . or .. part")
  }

  if role_at(path, :file, all_rules) != :lock { fail Refusal.no_rule(path, "") }
  mount_points = kernel.mount_points_below(top)
  var found = Tree {}
  {
    if can_reach(top, path, all_rules, mount_points) { found.locks[place_of(path)] = [path] }
  } catch io.Error(error) {
    // A live lock may be behind a link, so that doesn't count as finding nothing.
    if error.reason is :link { fail Refusal { message: error.unquoted() } }
    if error.reason is not :missing | :not_folder {
      found.notices.push(Notice { message: error.unquoted() })
    }
  }

  found
}

// Whether a search would enter the path's folder. Fails with a Refusal unless it would also find
// whatever is at that path.
fn can_reach(top: io.Folder, path: Str, all_rules: [Rule], mount_points: Set<Text>) -> Bool {
  for point in mount_points {
    if path.starts_with("{point}/") { fail Refusal.of_mount(top, point) }
  }

  place = place_of(path)
  if not place.is_empty() and not kernel.are_in_one_mount(top, top.subfolder(place)) {
    fail Refusal.of_mount(top, place)
  }

  is_entered = are_all_entered(place, all_rules)
  found = top.stat(path) else return is_entered
  if not is_entered {
    fail Refusal.no_rule(path, ", since it's in a directory lock or an archive")
  }

  if role_at(path, found.kind, all_rules) != :lock {
    fail Refusal.no_rule(path, ", since it's a folder")
  }

  true
}

fn Refusal.of_mount(top: io.Folder, place: Str) -> Refusal {
  Refusal { message: Notice.of_mount(top, place).message }
}

// Whether no folder on the way to `place` is an archive or a directory lock.
fn are_all_entered(place: Str, all_rules: [Rule]) -> Bool {
  var rest = place
  while not rest.is_empty() {
    if role_at(rest, :folder, all_rules) != :subfolder { return false }
    rest = place_of(rest)
  }

  true
}

// Fails with `changed` if the folder has vanished, or been mounted on, since it was searched.
pub fn reopen(take top: io.Folder, place: Str) -> io.Folder {
  if place.is_empty() { return top }
  folder = top.subfolder(place) catch e {
    fail if has_vanished(e) { top.error(place, :changed) } else { e }
  }

  if not kernel.are_in_one_mount(top, folder) { fail top.error(place, :changed) }
  folder
}

// An open folder can be moved out of the tree, or into a lock or an archive.
pub fn is_in_place(top: io.Folder, place: Str, folder: io.Folder) -> Bool {
  found = top.stat(place) catch e {
    if has_vanished(e) { return false }
    fail e
  }

  opened = folder.stat() else return false
  found?.is_same_file(opened) else false
}

pub fn check_in_place(top: io.Folder, place: Str, folder: io.Folder) {
  if not is_in_place(top, place, folder) { fail top.error(place, :changed) }
}
