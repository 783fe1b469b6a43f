import file_details
import system { FakeDisk }

with Fs, Disk, FileInfo, FileControl = FakeDisk.new()

const root_mount = "1 0 0:1 / / rw - ext4 /dev/vda rw\n"

fn make(paths: [Str]) -> io.Folder {
  Fs.write_file("/proc/self/mountinfo", root_mount)
  for path in paths { Fs.write_file("top/{path}", "") }
  io.Folder.open_or_create("top")
}

fn all_rules() -> List<Rule> {
  rules.parse("*.pid file\n*.d directory\nlock link\n.set-* file", allows_paths: true)
}

fn look(top: io.Folder) -> Tree { search(top, all_rules()) }

fn paths_in(top: io.Folder) -> List<Text> { look(top).locks.values().join([]) }

test "each subfolder is searched, even if it's hidden or only a file's or a link's rule names it" {
  top = make(["z.pid", "notes", ".x/y/b.pid", "run/lock/c.pid", "d.pid/e.pid", "empty/notes"])
  expect paths_in(top) == ["z.pid", ".x/y/b.pid", "d.pid/e.pid", "run/lock/c.pid"]
  expect look(top).locks.keys() == ["", ".x", ".x/y", "d.pid", "empty", "run", "run/lock"]
}

test "no link, archive or directory lock is entered" {
  top = make([".set-aside/a.pid", "x/.set-aside/y/a.pid", "y/.set-aside", "x/a.d/a.pid", "x/b.d"])
  file_details.make_symlink_below(top, "lock", "x")
  file_details.make_symlink_below(top, "shortcut", "x/a.d")
  expect paths_in(top) == ["lock", "x/a.d", "x/b.d"]
  expect look(top).notices == []
}

test "a kind that the listing doesn't give is looked up" {
  top = make(["x/a.pid"])
  names = ["x", "gone.pid"]
  FileInfo.read_folder.answer_next(:ok(names.map(name => unix.Entry {
    name: copy name.bytes,
    kind: :unknown,
  })))

  expect paths_in(top) == ["x/a.pid"]
}

test "a folder that's over 100 levels down is named, and the rest are searched" {
  deepest = "a/".repeat(100)
  top = make(["{deepest}a.pid", "{deepest}b.d/pid", "{deepest}c/d/a.pid", "b/a.pid"])
  expect paths_in(top) == ["{deepest}a.pid", "{deepest}b.d", "b/a.pid"]
  expect look(top).notices == [Notice { message: "top/{deepest}c: it's over 100 levels down" }]
}

test "a subfolder that can't be listed is named, unless it has vanished" {
  top = make(["x/a.pid", "y/a.pid", "file"])
  file_details.make_symlink_below(top, "link", "y")
  Fs.denied = ["top/x"]
  names = ["file", "gone", "link", "x", "y"]
  FileInfo.read_folder.answer_next(:ok(names.map(name => unix.Entry {
    name: copy name.bytes,
    kind: :folder,
  })))

  found = look(top)
  expect found.locks.keys() == ["", "y"]
  expect found.notices == [Notice { message: "top/x: access is denied" }]
}

test "the search fails if the top can't be listed" {
  top = make(["a.pid"])
  FileInfo.read_folder.answer_next(:failed(each(:denied, :missing)))
  expect look(top) fails io.Error { path: "top", .. }
}

fn not_searched(place: Str) -> Notice {
  Notice { message: "top/{place}: not searched, since something is mounted on it", is_error: false }
}

test "another disk is named and not searched, unless it's a lock or an archive" {
  top = make(["x/lock/a.pid", "x/a.d/pid", "x/.set-aside/turn", "y/a.pid"])
  for name in ["lock", "a.d", ".set-aside"] { Fs.mount("top/x/{name}") }
  expect paths_in(top) == ["x/a.d", "y/a.pid"]
  expect look(top).notices == [not_searched("x/lock")]
}

test "a listed mount point isn't opened, even if it's of the same disk" {
  name = "a b\t\n\\040"
  top = make(["x/{name}/a.pid", "covered/a.pid", "y/a.pid"])
  Fs.write_file(
    "/proc/self/mountinfo",
    root_mount
      + [
        `2 1 0:1 /srv /here/top/x/a\040b\011\012\134040 rw - ext4 /dev/vda rw`,
        "3 9 0:1 /srv /here/top/covered rw - ext4 /dev/vda rw",
        "4 1 0:1 /srv /here/topy rw - ext4 /dev/vda rw",
      ].join("\n"),
  )

  if each(true, false) { Fs.denied = ["top/x/{name}"] }
  expect paths_in(top) == ["covered/a.pid", "y/a.pid"]
  expect look(top).notices == [not_searched("x/{name}")]
}

test "where Linux gives a folder's mount, its device doesn't decide" {
  top = make(["x/a.pid"])
  is_subvolume = each(true, false)
  if is_subvolume { Fs.mount("top/x") }
  for mount in [1, 1, if is_subvolume { 1 } else { 2 }] {
    FileInfo.id_of.answer_next(:ok(unix.FileIdentity { mount, created: none }))
  }

  expect look(top).locks.has("x") == is_subvolume
}

fn ask(top: io.Folder, path: Str) -> Tree { go_to(top, path, all_rules()) }

fn just(path: Str) -> Tree { Tree { locks: Map.of_pairs([("{place_of(path)}", [path])]) } }

test "one lock is reached without listing any folder, at any depth" {
  path = "{"x/".repeat(each(0, 1, 150))}a.pid"
  top = make([path, "b.pid", "y/a.pid"])
  Fs.denied = ["top/y"]
  expect ask(top, path) == just(path)
  expect FileInfo.read_folder never called
}

test "a lock's folder is found even if the lock isn't there, unless it's missing too" {
  top = make(["x/notes"])
  expect ask(top, "x/a.pid") == just("x/a.pid")
  expect ask(top, each("y/a.pid", "y/z/a.pid", "x/notes/a.pid", "x/notes/y/a.pid")) == Tree {}
}

test "a path that no rule fits is refused, whatever is there" {
  path = each("notes", "x/notes", "x/.set-aside")
  top = make(if each(true, false) { [path] } else { [] })
  if each(true, false) { Fs.denied = ["top/x"] }
  expect ask(top, path) fails Refusal { message: "no rule fits \"{path}\"" }
}

test "a path can't lead out of the tree, or name a lock in two ways" {
  top = make(["a.pid", "x/a.pid"])
  path = each("", "/a.pid", "../top/a.pid", "x/../a.pid", "x//a.pid", "x/./a.pid")
  expect ask(top, path) fails Refusal {
    message: "no rule fits \"{path}\", since it has an empty, . or .. part",
  }
}

test "no link is followed to a lock, even if nothing is behind it" {
  top = make(["x/y/a.pid"])
  file_details.make_symlink_below(top, "link", "x/y")
  expect ask(top, each("link/a.pid", "link/b.pid", "link/z/a.pid")) fails Refusal { .. }
}

test "no lock is looked for in another mount" {
  top = make(["x/y/a.pid"])
  if each(true, false) {
    Fs.mount("top/x")
  } else {
    Fs.write_file("/proc/self/mountinfo", root_mount + "2 1 0:1 /srv /here/top/x rw - ext4 a rw\n")
  }

  expect ask(top, each("x/y/a.pid", "x/y/b.pid")) fails Refusal { .. }
  expect ask(top, "xy.pid") == just("xy.pid")
}

test "a lock's folder that can't be opened is named" {
  top = make(["x/a.pid"])
  Fs.denied = ["top/x"]
  expect ask(top, "x/a.pid") == Tree { notices: [Notice { message: "top/x: access is denied" }] }
}

type Name = plain | file_lock | directory_lock | archive

fn path_of(names: [Name]) -> Text {
  names.map(name => ["x", "a.pid", "b.d", ".set-aside"][Int(name)]).join("/")
}

test "going to a path finds the very locks and folders that a search does" {
  names = List.filled_by(each(1..=3), _ => each(Name.all))
  path = path_of(names)
  (is_there, made) = each((true, path), (true, "{path}/notes"), (false, "{path}.old"))
  top = make([made])
  searched = look(top)
  if searched.locks.values().join([]).has(path) {
    expect ask(top, path) == just(path)
  } else if is_there or names.last() is some(:plain | :archive) {
    expect ask(top, path) fails Refusal { .. }
  } else {
    expect ask(top, path) == if searched.locks.has(place_of(path)) { just(path) } else { Tree {} }
  }
}
