// Gathers the evidence on each lock in a folder, and has it judged.
import io
import unix { FileInfo }
import ./archive
import ./kernel
import ./rules { Rule, Shape }
import ./snapshot { Snapshot }
import ./verdict { Contents, Evidence, Machine, Margin, Reason, Signature, judge }

// What the administrator has said about the locks.
pub data Terms { rules: List<Rule>, margin: Margin, is_container_only: Bool }

pub data Lock { name: Text, rule: Text, snapshot: Snapshot, contents: Contents }

pub type Case {
  pub readonly lock: Lock,
  pub readonly evidence: Evidence,
  pub readonly margin: Margin,
  pub readonly reason: Reason,
}
  // Nobody can make up a verdict.
  claim (@reason.verdict == :dead) == verdict.is_provably_gone(@evidence, @margin)

pub data Unreadable { name: Text, error: io.Error }

pub data Survey {
  cases: List<Case> = [],
  changed: List<Text> = [],  // the names of locks that changed while they were being judged
  unreadable: List<Unreadable> = [],
}

// What the kernel says, apart from the locks themselves.
data Surroundings { machine: Machine, census: kernel.Census, locked_inodes: Set<Int> }

pub fn of(folder: io.Folder, terms: Terms) -> Survey {
  var locks = List<Lock>(), found = Survey {}
  for name in folder.list_names() {
    if name == archive.folder_name { continue }
    lock = read_lock(folder, name, terms.rules) catch error {
      found.unreadable.push(Unreadable { name, error })
      continue
    }

    locks.push(lock else continue)
  }

  // The locks were read first, so that each one's owner, if it's alive, is among what's seen now.
  surroundings = Surroundings.of(folder, terms)
  for lock in locks {
    evidence = surroundings.evidence_on(lock)
    weighed = weigh(folder, lock, evidence, terms.margin) catch error {
      found.unreadable.push(Unreadable { name: lock.name, error })
      continue
    }

    if weighed is some(case) { found.cases.push(case) } else { found.changed.push(lock.name) }
  }

  found
}

fn Surroundings.of(folder: io.Folder, terms: Terms) -> Surroundings {
  mount = kernel.mount_of(folder)
  Surroundings {
    census: kernel.Census(),
    locked_inodes: kernel.locked_inodes(mount),
    machine: kernel.describe_machine(mount, terms.is_container_only),
  }
}

// All the evidence that can be had without disturbing the lock's owner.
fn Surroundings.evidence_on(self, lock: Lock) -> Evidence {
  Evidence {
    machine: @machine,
    contents: lock.contents,
    modified: lock.snapshot.modified(),
    changed: lock.snapshot.changed.moment(),
    has_kernel_lock: lock.snapshot.is_among(@locked_inodes),
    suspects: match lock.contents {
      :signed(Signature { pid: some(pid), .. }) => @census.suspects(pid)
      else => []
    },
  }
}

// Looks for a writer if nothing else saves the lock, and gives the verdict. Returns none if the
// lock has changed, so that the evidence is no longer about it.
fn weigh(folder: io.Folder, lock: Lock, take evidence: Evidence, margin: Margin) -> Case? {
  // A lock that other evidence leaves live or uncertain is never leased.
  claim never uses FileInfo.has_writer_in except [snapshot.look_again]
  claim before snapshot.look_again(_, name, seen) {
    name == lock.name and seen == lock.snapshot and verdict.is_provably_gone(evidence, margin)
  }

  if judge(evidence, margin).verdict == :dead {
    match snapshot.look_again(folder, lock.name, lock.snapshot) {
      :idle => {}
      :being_written => evidence.is_open_for_writing = true
      :changed => return none
    }
  }

  Case { reason: judge(evidence, margin), lock, evidence, margin }
}

// Returns none if no rule calls it a lock, or if it has just been released.
fn read_lock(folder: io.Folder, name: Str, all_rules: [Rule]) -> Lock? {
  owner_file: Text? = match (try rules.find(all_rules, name, :folder)).shape {
    :directory(file, _) => file
    :bare(_) | :file(_) | :link(_) => none
  }

  seen = try snapshot.of(folder, name, owner_file)
  rule = rules.find(all_rules, name, seen.kind()) else panic("a rule was found for this name")
  Lock { name, rule: rule.text, snapshot: seen, contents: interpret(seen, rule.shape) }
}

fn interpret(seen: Snapshot, shape: Shape) -> Contents {
  if seen.kind() != shape.kind() { return :unrecognized }
  match shape {
    :bare(_) => :signed(Signature {})
    :file(template) | :link(template) | :directory(_, template) => {
      bytes = seen.fingerprint.contents else return :unrecognized
      if bytes.trim().is_empty() { return :empty(template.names_host()) }
      :signed(template.read(bytes) else return :unrecognized)
    }
  }
}
