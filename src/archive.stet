// Sets dead locks aside. This is the only module that changes anything, and it keeps:
//
//     .set-aside/turn                      what cleaners lock, to take turns
//     .set-aside/pending/                  the case that's being put together
//     .set-aside/0001-NAME/lock            a dead lock, as it was
//     .set-aside/0001-NAME/evidence.json   why it was ruled dead
import file_details
import io
import json { Json }
import unix { Metadata, Process }
import ./kernel
import ./open_files { Watch }
import ./procfs { LockTable, Mount }
import ./report { Entry }
import ./snapshot { Fingerprint, Snapshot }
import ./survey { Case, Lock }
import ./tree
import ./verdict { Pid }

pub const folder_name = ".set-aside"

// Leaves room for a case's number in the 255 bytes that a name may have.
const max_name_bytes = 200

// Its finding has the lock's name and not its path, since a run from any folder may read it.
data Dossier { set_aside_at: Moment, finding: Entry, fingerprint: Fingerprint }

Dossier is Json { is_saved = true }

// An open archive is this cleaner's turn: no other cleaner has one for the same folder.
pub type Archive {
  pub readonly top: read io.Folder,
  pub readonly place: Text,  // the path from `top` to `locks`
  pub readonly locks: io.Folder,
  store: io.Folder,
  store_lock: io.Lock,
  turn: io.File,
  mount: Mount?,
  last_number: Int,
}
  // The turn lasts as long as the archive, and is always for the same folder.
  claim every method {
    @turn == old @turn
      and @store_lock == old @store_lock
      and @top == old @top
      and @place == old @place
      and @locks == old @locks
      and @store == old @store
  }

pub spec fn Archive.is_kept_in(self, folder: io.Folder) -> Bool { @store == folder }

// Its paths start from the top of the tree.
pub type Outcome =
  | set_aside(path: Text)
  | changed                // It's no longer the lock that was judged, so it stays.
  | held_open(List<Pid>)   // These processes have opened it since it was judged, so it stays.
  | displaced(path: Text)  // A fresh lock was moved by mistake, and its name has been taken since.
  | refused(io.Error)      // The system won't move it.

// The archive's folder could have been planted, or tampered with, by another user.
pub data Untrusted { path: Text, other_owner: Int? = none }

pub Untrusted is Shown {
  fn text(self) -> Text {
    user = @other_owner else return "{@path}: another user owns it or can write to it"
    "{@path}: it belongs to user {user}, so the folder must be cleared as that user, "
      + "or the archive moved away while no cleaner runs"
  }
}

fn check_owner(path: Str, archive: Metadata) {
  if archive.user != Process.user() { fail Untrusted { path, other_owner: archive.user } }
}

// The pending case has a lock, but nothing says where it came from.
pub data Damaged { path: Text }

pub Damaged is Shown {
  fn text(self) -> Text { "{@path}: its evidence is damaged, so move it by hand" }
}

pub type State =
  | absent  // There's no archive, or none that this user could have worked in.
  | idle
  | pending  // A cleaner is in the middle of a case, or was when it was interrupted.

// Looks at a folder's archive without making it or taking a turn.
pub fn state_at(top: io.Folder, place: Str) -> State {
  path = tree.path_in(place, folder_name)
  found = file_details.metadata_in(top, path) catch e {
    if tree.has_vanished(e) or e.reason is :denied { return :absent }
    fail e
  }

  if found?.kind != :folder { return :absent }
  has_case = top.exists("{path}/pending") catch e {
    is_private = e.reason is :denied and found?.user != Process.user()
    if tree.has_vanished(e) or is_private { return :absent }
    fail e
  }

  if has_case { :pending } else { :idle }
}

// Waits until no other cleaner is at work at `place` in the tree at `path`, which the caller has
// open to read as `top`. This and the methods fail with `changed` if the folder has left its place.
pub fn Archive.open(
  path: Path,
  top: io.Folder,
  place: Str = "",
  wait: Duration = forever,
) -> Archive {
  // Every cleaner of a folder locks the same file, alone, and keeps it open.
  claim io.File.lock.calls.size <= 1
  claim if succeeds {
    result.top == top
      and result.place == place
      and tree.is_in_place(top, place, result.locks) returned true
      and io.Folder.subfolder(result.locks, folder_name) returned result.store
      and io.Folder.open_to_write(result.store, "turn") returned result.turn
      and io.File.lock(result.turn, shared: false) returned _
  }

  // It also locks the archive itself, which is the same for as long as it has a case in it.
  claim if succeeds {
    io.Folder.lock(result.store, shared: false) returned result.store_lock
  }

  locks = tree.reopen(io.Folder.open_to_edit(path), place)
  mount = kernel.mount_of(locks)
  tree.check_in_place(top, place, locks)
  store = {
    locks.make_folders(folder_name, mode: 0o700)
    locks.subfolder(folder_name)
  } catch e {
    // Only root can open another user's archive, but anyone can see whose it is.
    if e.reason is :denied
        and file_details.metadata_in(locks, folder_name) is some(found)
        and found.kind is :folder {
      check_owner(locks.name_of(folder_name), found)
    }

    fail e
  }

  metadata = file_details.metadata_of(store)
  check_owner(store.name, metadata)
  if (metadata.mode & 0o022) != 0 { fail Untrusted { path: store.name } }

  // This one holds even if `turn` is removed, as it may be when the archive is emptied.
  store_lock = store.lock(wait)
  tree.check_in_place(top, place, locks)

  // A lock on a file, unlike one on a folder, also holds between the clients of a network disk.
  turn = store.open_to_write("turn", mode: 0o600, durable: false)
  turn.lock(wait)
  tree.check_in_place(top, place, locks)
  last_number = store.list_names().filter_map(case_number).max() else 0
  Archive { top, place, locks, store, store_lock, turn, mount, last_number }
}

// What's wrong with the archive itself, if that's why a lock stayed. No lock can move into one
// that's another mount.
pub fn Archive.fault_behind(self, outcome: Outcome) -> io.Error? {
  :refused(error) = outcome else return none
  if error.reason is :cross_device { @store.error("", :cross_device) } else { none }
}

// An interrupted cleaner may have made its last change, and not synced it.
pub fn Archive.sync(self) {
  claim never uses files except [io.Folder.sync]

  @store.sync()
}

fn case_number(name: Text) -> Int? { Int(try u32.of(try name.cut('-').0.parse_digits(10))) }

// Finishes or undoes the case that an interrupted cleaner left. If that cleaner had moved a lock,
// this returns what it had found, and what has now become of the lock.
pub fn Archive.recover(edit self) -> (Entry, Outcome)? {
  // It doesn't file a lock that's seen to be open.
  claim if succeeds and result is some((_, :set_aside(_))) {
    last Watch.holders_of returned holders and holders.is_empty()
  }

  @sync()
  if not @store.exists("pending") { return none }
  pending = @store.subfolder("pending")
  if not pending.exists("lock") {
    @discard_pending(pending)
    return none
  }

  dossier = json.decode_saved<Dossier>(pending.read("evidence.json")) catch json.Error(_) {
    fail Damaged { path: pending.name }
  }

  // A process may have opened the lock between that cleaner's search and its move.
  inodes = Set.of(dossier.fingerprint.parts.map(part => part.inode))
  var watch = Watch(inodes, @mount)
  holders = watch.holders_of(dossier.fingerprint.parts)
  tree.check_in_place(@top, @place, @locks)
  outcome = if holders.is_empty() {
    @settle(pending, dossier.finding.name, dossier.fingerprint, edit watch)
  } else {
    @put_back(pending, dossier.finding.name, :held_open(holders))
  }

  (Entry { ..dossier.finding, name: tree.path_in(@place, dossier.finding.name) }, outcome)
}

pub fn Archive.set_aside(edit self, case: Case, edit watch: Watch) -> Outcome {
  require tree.place_of(case.lock.path) == @place

  // It writes nothing unless this was just seen to be the lock's folder in the tree.
  claim before Archive.write_dossier(_, _) {
    old @place == tree.place_of(case.lock.path)
      and tree.is_in_place(old @top, old @place, old @locks) returned true
  }

  // It moves only this case's lock, and only once the evidence has been synced.
  claim before Archive.move_if_unchanged(_, lock, _) {
    lock.name() == case.lock.name()
      and lock.snapshot == case.lock.snapshot
      and io.File.sync returned _
  }

  // Both the evidence's bytes and its name are on the disk by then.
  claim before io.Folder.rename(_, _, _, _, into) {
    into is some(pending)
      and io.Folder.subfolder(old @store, "pending") returned pending
      and any io.Folder.create_new(folder, path) returned file {
        folder == old @store
          and path == "pending/evidence.json"
          and io.File.add(file, _) returned _
          and after io.File.add returned _ { io.File.sync(file) returned _ }
      }
      and after io.Folder.create_new returned _ { io.Folder.sync(old @store, "pending") returned _ }
  }

  // The move has nothing to replace, since it's the only one into a folder that wasn't there.
  claim before io.Folder.rename(_, _, to, _, _) {
    to == "lock"
      and io.Folder.exists(old @store, "pending") returned false
      and io.Folder.rename never called
  }

  // Whatever has moved is looked at again, and compared with the lock that was judged.
  claim if succeeds {
    (last io.Folder.exists(_, "lock") returned false and io.Folder.rename never returned _)
      or Archive.settle(_, _, case.lock.name(), case.lock.snapshot.fingerprint) returned result
  }

  tree.check_in_place(@top, @place, @locks)
  if @store.exists("pending") { fail @store.error("pending", :exists) }
  @write_dossier(case)
  pending = @store.subfolder("pending")
  refusal = @move_if_unchanged(case.lock, pending, edit watch) catch e { some(Outcome.refused(e)) }

  // A move that reports a failure may still have been made, as on a network disk.
  if refusal is some(outcome) and not pending.exists("lock") {
    @discard_pending(pending)
    return outcome
  }

  @settle(pending, case.lock.name(), case.lock.snapshot.fingerprint, edit watch)
}

// The evidence is on the disk before the lock moves, so that the lock is never there without it.
fn Archive.write_dossier(self, case: Case) {
  // It says where the lock came from, and how to know it again.
  claim before io.File.add(_, bytes) {
    last json.encode<Dossier>(dossier) returned encoded
      and dossier.finding.name == case.lock.name()
      and dossier.fingerprint == case.lock.snapshot.fingerprint
      and bytes == (json.pretty(encoded) + "\n").bytes
  }

  dossier = Dossier {
    set_aside_at: Clock.now(),
    finding: Entry { ..Entry.of(case), name: case.lock.name() },
    fingerprint: case.lock.snapshot.fingerprint,
  }

  @store.make_folders("pending", mode: 0o700)
  file = @store.create_new("pending/evidence.json", none)
  file.add(json.pretty(json.encode(dossier)) + "\n")
  file.sync()
  @store.sync("pending")
}

spec fn is_unheld(lock: Fingerprint, held: LockTable) -> Bool {
  every part in lock.parts {
    not held.locked.has(part.inode) and not held.leases.here.has(part.inode)
  }
}

spec fn is_closed_by_fresh_search(lock: Fingerprint) -> Bool {
  last Watch.holders_of(_, parts, max_age) returned holders
    and parts == lock.parts
    and max_age < 2s
    and holders.is_empty()
}

// Returns why the lock stays, or none if it has moved.
fn Archive.move_if_unchanged(self, lock: Lock, pending: io.Folder, edit watch: Watch) -> Outcome? {
  // The last look was at the very name that moves, and found the lock as it was judged, and idle.
  claim before io.Folder.rename(folder, from, _, _, _) {
    folder == @locks
      and from == lock.name()
      and last snapshot.look_again(folder, from, lock.snapshot) returned :idle(_)
      and last snapshot.of(folder, from, _) returned seen
      and seen == lock.snapshot
      and last kernel.lock_table returned held
      and is_unheld(lock.snapshot.fingerprint, held)
  }

  // After that look, a search that was under two seconds old showed no part of it open.
  claim before io.Folder.rename(_, _, _, _, _) {
    is_closed_by_fresh_search(lock.snapshot.fingerprint)
      and after snapshot.look_again returned _ { Watch.holders_of returned _ }
  }

  // Its folder was then still in the tree.
  claim before io.Folder.rename(_, _, _, _, _) {
    after snapshot.look_again returned _ { tree.is_in_place(@top, @place, @locks) returned true }
  }

  parts = lock.snapshot.fingerprint.parts
  var holders = watch.holders_of(parts, open_files.early_search_age)
  if holders.is_empty() {
    if not @is_unchanged(lock) { return :changed }
    holders = watch.holders_of(parts)  // That look can take seconds.
  }

  // So can a search, and a lock's successor may be open under the same inode's number.
  if lock.has_left(@top) or not tree.is_in_place(@top, @place, @locks) { return :changed }
  if not holders.is_empty() { return :held_open(holders) }

  // A durable rename would first sync the lock, and give it time to be replaced. On NFS,
  // `rename_new` links and then removes, which would destroy a lock that came in between.
  @locks.rename(
    lock.name(),
    "lock",
    durable: false,
    into: pending,
  ) catch io.Error { reason: :missing, .. } {
    return :changed
  }

  none
}

fn Archive.is_unchanged(self, lock: Lock) -> Bool {
  // Reading the kernel's locks takes milliseconds, so the look at the lock itself comes last.
  held = kernel.lock_table(@mount)
  not lock.snapshot.is_among(held.locked)
    and snapshot.look_again(@locks, lock.name(), lock.snapshot, held.leases) is :idle(_)
}

// An application takes no turns, so it may have replaced its lock, or opened it, between the last
// look and the move. This keeps what was moved only if it's the lock that was judged.
fn Archive.settle(
  edit self,
  pending: io.Folder,
  name: Str,
  judged: Fingerprint,
  edit watch: Watch,
) -> Outcome {
  claim if succeeds and result is :set_aside(_) {
    last snapshot.of(pending, "lock", _) returned some(moved)
      and moved.fingerprint == judged
      and last snapshot.look_again(pending, "lock", _) returned :idle(_)
      and last kernel.lock_table returned held
      and is_unheld(judged, held)
      and is_closed_by_fresh_search(judged)
  }

  // Any other goes back to its name. Only if that's taken does it stay, and then the run says so.
  claim before io.Folder.rename_new(folder, from, to, _, into) {
    from == "pending"
      or (folder == pending and from == "lock" and to == name and into == old @locks)
  }

  claim if succeeds and result is :changed | :held_open(_) | :refused(_) {
    io.Folder.rename_new(pending, "lock", name) returned _
      or last Archive.is_back(_, pending, name) returned true
  }

  claim if succeeds and result is :displaced(_) {
    io.Folder.rename_new(pending, "lock", name) failed io.Error { reason: :exists, .. }
  }

  refusal = @reason_to_put_back(pending, judged, edit watch) catch e {
    return @put_back(pending, name, if e.reason is :changed { :changed } else { :refused(e) })
  }

  match refusal {
    some(outcome) => @put_back(pending, name, outcome)
    none => :set_aside(@file_pending(pending, name))
  }
}

fn Archive.reason_to_put_back(
  self,
  pending: io.Folder,
  judged: Fingerprint,
  edit watch: Watch,
) -> Outcome? {
  if not @holds_judged_lock(pending, judged) { return :changed }
  holders = watch.holders_of(judged.parts)
  if holders.is_empty() { none } else { :held_open(holders) }
}

fn Archive.holds_judged_lock(self, pending: io.Folder, judged: Fingerprint) -> Bool {
  claim if succeeds and result {
    last kernel.lock_table returned held and is_unheld(judged, held)
  }

  held = kernel.lock_table(@mount)
  moved = snapshot.of(pending, "lock", judged.owner_file, held.leases) else return false
  moved.fingerprint == judged
    and not moved.is_among(held.locked)
    and snapshot.look_again(pending, "lock", moved, held.leases) is :idle(_)
}

// Returns `outcome`, unless yet another lock has taken the name meanwhile.
fn Archive.put_back(edit self, pending: io.Folder, name: Str, take outcome: Outcome) -> Outcome {
  // A lock loses its second name only once the first would survive a power cut.
  claim before io.Folder.remove(_, _, _) {
    after io.Folder.rename_new failed _ { io.Folder.sync(old @locks, "") returned _ }
  }

  pending.rename_new(
    "lock",
    name,
    durable: false,
    into: @locks,
  ) catch io.Error { reason: :exists, .. } {
    if not @is_back(pending, name) {
      return :displaced(@file_pending(pending, "displaced-{name}"))
    }

    @locks.sync()
    pending.remove("lock")
  }

  @discard_pending(pending)
  outcome
}

// Whether the lock has both names, as a move can leave it if it's interrupted on NFS, or by a power
// cut on a disk with no journal.
fn Archive.is_back(self, pending: io.Folder, name: Str) -> Bool {
  claim if succeeds and result {
    any io.Folder.stat(folder, path) returned some(inside) {
      folder == pending
        and path == "lock"
        and last io.Folder.stat(@locks, name) returned some(outside)
        and (inside.device, inside.inode) == (outside.device, outside.inode)
    }
  }

  moved = pending.stat("lock") else return false
  @locks.stat(name)?.is_same_file(moved) else false
}

// Gives the pending case its lasting name, and returns its path from the top of the tree.
fn Archive.file_pending(edit self, pending: io.Folder, lock_name: Str) -> Text {
  pending.sync()
  @locks.sync()
  name = "{(@last_number + 1).zero_pad(4)}-{lock_name.first_bytes(max_name_bytes)}"
  @store.rename_new("pending", name)
  @last_number += 1
  tree.path_in(@place, "{folder_name}/{name}")
}

// This can't remove a lock, since the folder goes only if it's empty.
fn Archive.discard_pending(self, pending: io.Folder) {
  // A lock that has just left, even in a run that was then killed, mustn't return in a power cut.
  claim before io.Folder.remove(_, _, _) {
    io.Folder.sync(@locks, "") returned _ and io.Folder.sync(pending, "") returned _
  }

  @locks.sync()
  pending.sync()
  if pending.exists("lock") { fail @store.error("pending", :not_empty) }
  pending.remove("evidence.json")
  if not @store.remove_folder_if_empty("pending") { fail @store.error("pending", :not_empty) }
}
