// Gathers the evidence on locks in or below a folder, and has it judged.
import io
import unix { FileInfo }
import ./kernel
import ./open_files { OpenFiles, Watch }
import ./procfs { Leases, LockTable, Mount }
import ./rules { Rule, Shape }
import ./scopes { Scope }
import ./snapshot { Snapshot }
import ./tree
import ./verdict { Contents, Evidence, Machine, Margin, Pid, Reason, Signature, judge }

// What the administrator has said about the locks.
pub data Terms {
  rules: List<Rule>,
  margin: Margin,
  is_container_only: Bool,
  scope: Scope = :folder,
}

pub data Lock { path: Text, rule: Text, snapshot: Snapshot, contents: Contents, could_go_on: Bool }

// Its name in its own folder.
pub fn Lock.name(self) -> Str { tree.name_of(@path) }

// Whether it's seen to have gone, or to have been replaced or rewritten. This doesn't open it.
pub fn Lock.has_left(self, folder: io.Folder) -> Bool {
  found = folder.stat(@path) catch e { return tree.has_vanished(e) }
  now = found else return true
  before = @snapshot.fingerprint.parts[0]
  (now.inode, now.modified) != (before.inode, before.modified)
}

pub type Case {
  pub readonly lock: Lock,
  pub readonly evidence: Evidence,
  pub readonly margin: Margin,
  pub readonly reason: Reason,
}
  // Nobody can make up a verdict.
  claim (@reason.verdict == :dead) == verdict.is_provably_gone(@evidence, @margin)
  claim (@reason.verdict == :live) == verdict.is_evidently_held(@evidence)
  // The evidence has this lock's contents and times.
  claim describes(@evidence, @lock)
  // Only a reboot condemns a lock that has a socket in it.
  claim if @reason.verdict == :dead and @reason != :before_boot {
    every part in @lock.snapshot.fingerprint.parts { part.kind is not :socket }
  }

pub fn Case.is_dead(self) -> Bool { @reason.verdict == :dead }

// The case as it stands once these processes have been found to have the lock open.
pub fn Case.with_holders(self, take holders: List<Pid>) -> Case {
  require not holders.is_empty()

  evidence = Evidence { ..@evidence, holders }
  Case { ..self, reason: judge(evidence, @margin), evidence }
}

spec fn describes(evidence: Evidence, lock: Lock) -> Bool {
  parts = lock.snapshot.fingerprint.parts
  evidence.contents == lock.contents
    and evidence.changed == lock.snapshot.changed.moment()
    and every part in parts { part.modified.moment() <= evidence.modified }
    and any part in parts { part.modified.moment() == evidence.modified }
}

// The lock is what was seen under its name, and its contents are what a rule for that name made of
// those very bytes.
spec fn was_read_by_its_rule(folder: io.Folder, lock: Lock) -> Bool {
  snapshot.of(folder, lock.path, _) returned some(lock.snapshot)
    and any rules.find(_, path, _) returned some(rule) {
      path == lock.path
        and interpret(lock.snapshot, rule.shape) returned lock.contents
        and could_go_on(lock.snapshot, rule.shape) returned lock.could_go_on
    }
}

// Each part of the lock was looked for among other processes' open files, and none was found.
pub spec fn was_found_closed(lock: Lock) -> Bool {
  any open_files.find(inodes, _) returned open { search_shows_closed(lock, inodes, open) }
}

spec fn search_shows_closed(lock: Lock, sought: Set<Int>, open: OpenFiles) -> Bool {
  every part in lock.snapshot.fingerprint.parts {
    sought.has(part.inode) and not open.is_held(part.inode)
  }
}

// The rest of the evidence is what the kernel said of this lock's inodes and of the number in it.
pub spec fn was_gathered(folder: io.Folder, case: Case) -> Bool {
  was_read_by_its_rule(folder, case.lock)
    and kernel.describe_machine returned case.evidence.machine
    and any Surroundings.of returned surroundings { agrees_with(case, surroundings.held) }
    and were_suspects_sought(case.evidence)
    and if case.reason.verdict == :dead { was_seen_idle(folder, case) }
}

spec fn agrees_with(case: Case, held: LockTable) -> Bool {
  parts = case.lock.snapshot.fingerprint.parts
  case.evidence.has_kernel_lock == (any part in parts { held.locked.has(part.inode) })
    and (case.evidence.has_write_lease
      or every part in parts { not held.leases.here.has(part.inode) })
}

spec fn were_suspects_sought(evidence: Evidence) -> Bool {
  match evidence.contents {
    :signed(Signature { pid: some(pid), .. }) =>
      kernel.Census.suspects(_, pid) returned evidence.suspects
    else => evidence.suspects.is_empty()
  }
}

// The lock was seen again, unchanged and with no writer, and any doubt about that was weighed.
spec fn was_seen_idle(folder: io.Folder, case: Case) -> Bool {
  snapshot.look_again(folder, case.lock.path, case.lock.snapshot) returned :idle(true)
    or (snapshot.look_again(folder, case.lock.path, case.lock.snapshot) returned :idle(false)
      and case.evidence.may_be_unfinished == case.lock.could_go_on)
}

pub data Unreadable { path: Text, error: io.Error }

pub data Survey {
  cases: List<Case> = [],
  changed: List<Text> = [],  // the paths of locks that changed while they were being judged
  unreadable: List<Unreadable> = [],
}

spec fn Survey.lists(self, path: Str) -> Bool {
  (any case in @cases { case.lock.path == path })
    or (any changed in @changed { changed == path })
    or any lock in @unreadable { lock.path == path }
}

pub fn Survey.has_dead(self) -> Bool { @cases.any(case => case.is_dead()) }

// Whether a lock that looked dead has gone or changed, as it would if another cleaner had come by.
pub fn Survey.is_out_of_date(self, folder: io.Folder) -> Bool {
  not @changed.is_empty() or @cases.any(case => case.is_dead() and case.lock.has_left(folder))
}

pub fn Survey.by_place(self) -> Map<Text, Survey> {
  claim every _, part in result {
    every case in part.cases { @cases.has(case) }
  }

  var parts = Map<Text, Survey>()
  for case in @cases {
    parts.get_or_insert(tree.place_of(case.lock.path), Survey {}).cases.push(case)
  }

  for path in @changed {
    parts.get_or_insert(tree.place_of(path), Survey {}).changed.push(path)
  }

  for lock in @unreadable {
    parts.get_or_insert(tree.place_of(lock.path), Survey {}).unreadable.push(lock)
  }

  parts
}

// What the kernel says, apart from the locks themselves.
data Surroundings { machine: Machine, census: kernel.Census, held: LockTable }

// The paths are all in the folder's own mount, so the kernel is asked once for all of them. The
// watch is on every lock that was read, and lets a cleaner go on from this search of open files.
pub fn of(folder: io.Folder, paths: [Text], terms: Terms) -> (Survey, Watch) {
  claim if succeeds {
    every case in result.0.cases { was_gathered(folder, case) and case.margin == terms.margin }
  }

  claim if succeeds {
    every case in result.0.cases { case.reason.verdict != :dead or was_found_closed(case.lock) }
  }

  // No failure can leave a lock out.
  claim if succeeds {
    every path in paths {
      result.0.lists(path) or read_lock(folder, path, _, _) returned none
    }
  }

  // If the run is about one lock, it reads and judges no other.
  proved require every path in paths { terms.scope.covers(path) }
  claim before read_lock(_, path, _, _) { terms.scope.covers(path) }
  claim if succeeds {
    every case in result.0.cases { terms.scope.covers(case.lock.path) }
  }

  // The locks are read first, so that each one's owner, if it's alive, is among what's seen later.
  claim before read_lock(_, _, _, _) {
    kernel.Census.new never called and Surroundings.of never called and open_files.find never called
  }

  // Only the write leases are looked up sooner, so that a lock that has one goes unread.
  claim before read_lock(_, _, _, leases) {
    last kernel.lock_table returned held and identical(leases, held.leases)
  }

  // The kernel is asked about the disk that this folder is on.
  claim before kernel.lock_table(asked) { kernel.mount_of(folder) returned asked }

  mount = kernel.mount_of(folder)
  leases = kernel.lock_table(mount).leases
  (locks, unreadable) = read_locks(folder, paths, terms.rules, leases)
  prove every lock in locks { terms.scope.covers(lock.path) }
  surroundings = Surroundings.of(mount, terms)
  var watch = Watch(inodes_of(locks), mount)
  judged = judge_locks(folder, locks, terms, surroundings, leases, edit watch)
  (Survey { ..judged, unreadable: unreadable + judged.unreadable }, watch)
}

// Returns the locks that are at these paths, and those that can't be read.
fn read_locks(
  folder: io.Folder,
  paths: [Text],
  all_rules: [Rule],
  leases: Leases,
) -> (List<Lock>, List<Unreadable>) {
  claim every lock in result.0 { paths.has(lock.path) and was_read_by_its_rule(folder, lock) }
  claim every path in paths { is_accounted_for(folder, path, result.0, result.1) }

  var locks = List<Lock>(), unreadable = List<Unreadable>()
  for at, path in paths {
    invariant every lock in locks { paths.has(lock.path) and was_read_by_its_rule(folder, lock) }
    invariant every done in paths[..at] { is_accounted_for(folder, done, locks, unreadable) }

    lock = read_lock(folder, path, all_rules, leases) catch error {
      unreadable.push(Unreadable { path, error })
      continue
    }

    locks.push(lock else continue)
  }

  (locks, unreadable)
}

spec fn is_accounted_for(
  folder: io.Folder,
  path: Str,
  locks: [Lock],
  unreadable: [Unreadable],
) -> Bool {
  (any lock in unreadable { lock.path == path })
    or (any lock in locks { lock.path == path })
    or read_lock(folder, path, _, _) returned none
}

// Gives each lock a verdict, unless it has changed or can't be read again.
fn judge_locks(
  folder: io.Folder,
  locks: [Lock],
  terms: Terms,
  surroundings: Surroundings,
  first_leases: Leases,
  edit watch: Watch,
) -> Survey {
  proved require watch.searched_at is none
  proved require every lock in locks {
    every part in lock.snapshot.fingerprint.parts { watch.inodes.has(part.inode) }
  }

  claim if succeeds {
    every lock in locks { result.lists(lock.path) }
  }

  claim if succeeds {
    every case in result.cases {
      locks.has(case.lock) and is_soundly_judged(folder, case, surroundings, terms.margin)
    }
  }

  var found = Survey {}
  for at, lock in locks {
    invariant every done in locks[..at] { found.lists(done.path) }
    invariant every case in found.cases {
      locks.has(case.lock) and is_soundly_judged(folder, case, surroundings, terms.margin)
    }

    invariant identical(watch.inodes, old watch.inodes)
    invariant if watch.searched_at is not none { watch.holds_last_search() }

    // The search of every process is slow, so it waits for the first lock that looks dead.
    evidence = surroundings.evidence_on(lock, first_leases)
    if watch.searched_at is none and judge(evidence, terms.margin).verdict == :dead {
      watch.search()
    }

    weighed = weigh(
      folder, lock, evidence, terms.margin, surroundings.held.leases, watch.found,
    ) catch error {
      found.add_failure(lock.path, error, terms.scope)
      continue
    }

    match weighed {
      some(case) => found.cases.push(case)
      none => found.changed.push(lock.path)
    }
  }

  found
}

spec fn is_soundly_judged(
  folder: io.Folder,
  case: Case,
  surroundings: Surroundings,
  margin: Margin,
) -> Bool {
  case.margin == margin
    and case.evidence.machine == surroundings.machine
    and agrees_with(case, surroundings.held)
    and were_suspects_sought(case.evidence)
    and if case.reason.verdict == :dead {
      was_seen_idle(folder, case) and was_found_closed(case.lock)
    }
}

// In a tree, it's no error if a lock's folder has vanished since the lock was read.
fn Survey.add_failure(edit self, path: Str, take error: io.Error, scope: Scope) {
  if scope.is_in_tree() and tree.has_vanished(error) {
    @changed.push(path)
  } else {
    @unreadable.push(Unreadable { path, error })
  }
}

fn inodes_of(locks: [Lock]) -> Set<Int> {
  claim every lock in locks {
    every part in lock.snapshot.fingerprint.parts { result.has(part.inode) }
  }

  var inodes = Set<Int>()
  for lock in locks {
    for part in lock.snapshot.fingerprint.parts { inodes.add(part.inode) }
  }

  inodes
}

fn Surroundings.of(mount: Mount?, terms: Terms) -> Surroundings {
  // The kernel is asked afresh, about that disk.
  claim if succeeds {
    kernel.lock_table(mount) returned result.held
      and kernel.describe_machine(mount, terms.is_container_only) returned result.machine
  }

  Surroundings {
    census: kernel.Census(),
    held: kernel.lock_table(mount),
    machine: kernel.describe_machine(mount, terms.is_container_only),
  }
}

// All the evidence that can be had without disturbing the lock's owner.
fn Surroundings.evidence_on(self, lock: Lock, first_leases: Leases) -> Evidence {
  Evidence {
    machine: @machine,
    contents: lock.contents,
    modified: lock.snapshot.modified(),
    changed: lock.snapshot.changed.moment(),
    has_write_lease: lock.snapshot.is_among(first_leases.here)
      or lock.snapshot.is_among(@held.leases.here),
    has_kernel_lock: lock.snapshot.is_among(@held.locked),
    suspects: match lock.contents {
      :signed(Signature { pid: some(pid), .. }) => @census.suspects(pid)
      else => []
    },
  }
}

// If the lock looks dead, this looks for a writer and then for any other use of it. It gives the
// verdict, or none if the lock has changed, so that the evidence is no longer about it.
fn weigh(
  folder: io.Folder,
  lock: Lock,
  take evidence: Evidence,
  margin: Margin,
  leases: Leases,
  open: OpenFiles,
) -> Case? {
  proved require describes(evidence, lock)
  claim if succeeds and result is some(case) { case.lock == lock }

  // A lock that the evidence so far leaves live or uncertain is never leased.
  claim never uses FileInfo.has_writer_in except [snapshot.look_again]
  claim before snapshot.look_again(_, path, seen, _) {
    path == lock.path and seen == lock.snapshot and verdict.is_provably_gone(evidence, margin)
  }

  // It's dead only if it looked dead already, and no part of it was found open.
  claim if succeeds and result is some(case) and case.reason.verdict == :dead {
    verdict.is_provably_gone(old evidence, margin)
      and every part in lock.snapshot.fingerprint.parts { not open.is_held(part.inode) }
  }

  if judge(evidence, margin).verdict == :dead {
    match snapshot.look_again(folder, lock.path, lock.snapshot, leases) {
      :idle(is_sure) => evidence.may_be_unfinished = lock.could_go_on and not is_sure
      :being_written => evidence.is_open_for_writing = true
      :changed => return none
    }
  }

  if judge(evidence, margin).verdict == :dead {
    evidence.holders = open.holders_of(lock.snapshot.fingerprint.parts)
    evidence.blind_spots = open.blind_spots
    evidence.has_socket = lock.snapshot.fingerprint.parts.any(part => part.kind is :socket)
  }

  Case { reason: judge(evidence, margin), lock, evidence, margin }
}

// Returns none if no rule calls it a lock, or if it has just been released.
fn read_lock(folder: io.Folder, path: Str, all_rules: [Rule], leases: Leases) -> Lock? {
  claim if succeeds and result is none {
    rules.find(_, path, :folder) returned none or snapshot.of(folder, path, _) returned none
  }

  owner_file: Text? = match (try rules.find(all_rules, path, :folder)).shape {
    :directory(file, _) => file
    :bare(_) | :file(_) | :link(_) => none
  }

  seen = try snapshot.of(folder, path, owner_file, leases)
  rule = rules.find(all_rules, path, seen.kind()) else panic("a rule was found for this path")
  Lock {
    path,
    rule: rule.text,
    snapshot: seen,
    contents: interpret(seen, rule.shape),
    could_go_on: could_go_on(seen, rule.shape),
  }
}

// Whether a writer could have more to add about the lock's owner.
fn could_go_on(seen: Snapshot, shape: Shape) -> Bool {
  bytes = seen.fingerprint.contents else return false
  match shape {
    :file(template) | :directory(_, template) =>
      bytes.trim().is_empty() or template.could_go_on(bytes)
    :bare(_) | :link(_) => false
  }
}

fn interpret(seen: Snapshot, shape: Shape) -> Contents {
  // Only the lock's own bytes, read by its rule's template, can name an owner.
  claim if result is :signed(signature) and shape is :bare(_) { signature == Signature {} }
  claim if result is :signed(signature)
      and shape is :file(template) | :link(template) | :directory(_, template) {
    seen.fingerprint.contents is some(bytes)
      and not bytes.trim().is_empty()
      and template.read(bytes) == signature
  }

  // If its rule has a host, a lock is never taken for one that needs none.
  claim if shape is :file(template) | :link(template) | :directory(_, template)
      and template.names_host() {
    result is :signed(Signature { host: some(_), .. }) | :empty(true) | :unrecognized
  }

  if seen.kind() != shape.kind() { return :unrecognized }
  match shape {
    :bare(_) => :signed(Signature {})
    :file(template) | :link(template) | :directory(_, template) => {
      bytes = seen.fingerprint.contents else return :unrecognized
      if bytes.trim().is_empty() { return :empty(template.names_host()) }
      :signed(template.read(bytes) else return :unrecognized)
    }
  }
}
