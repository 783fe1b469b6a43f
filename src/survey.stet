// Gathers the evidence on each lock in a folder, and has it judged.
import io
import ./archive
import ./kernel
import ./rules { Rule, Shape }
import ./snapshot { Snapshot }
import ./verdict { Contents, Evidence, Margin, Reason, Signature, judge }

// What the administrator has said about the locks.
pub data Terms { rules: List<Rule>, margin: Margin, is_container_only: Bool }

pub data Lock { name: Text, rule: Text, snapshot: Snapshot }

pub type Case {
  pub readonly lock: Lock,
  pub readonly evidence: Evidence,
  pub readonly margin: Margin,
  pub readonly reason: Reason,
}
  // Nobody can make up a verdict.
  claim (@reason.verdict == :dead) == verdict.is_provably_gone(@evidence, @margin)

pub data Unreadable { name: Text, error: io.Error }

pub data Survey { cases: List<Case>, unreadable: List<Unreadable> }

pub fn of(folder: io.Folder, terms: Terms) -> Survey {
  var locks = List<(Lock, Contents)>(), unreadable = List<Unreadable>()
  for name in folder.list_names() {
    if name == archive.folder_name { continue }
    found = read_lock(folder, name, terms.rules) catch error {
      unreadable.push(Unreadable { name, error })
      continue
    }

    locks.push(found else continue)
  }

  // The locks were read first, so that each one's owner, if it's alive, is among what's seen now.
  mount = kernel.mount_of(folder)
  census = kernel.Census()
  locked_inodes = kernel.locked_inodes(mount)
  machine = kernel.describe_machine(mount, terms.is_container_only)
  var cases = List<Case>()
  for (lock, contents) in take locks {
    suspects = match contents {
      :signed(Signature { pid: some(pid), .. }) => census.suspects(pid)
      else => []
    }

    evidence = Evidence {
      machine,
      contents,
      modified: lock.snapshot.modified(),
      changed: lock.snapshot.changed.moment(),
      has_kernel_lock: lock.snapshot.is_among(locked_inodes),
      is_open_for_writing: lock.snapshot.is_open_for_writing,
      suspects,
    }

    cases.push(Case { reason: judge(evidence, terms.margin), lock, evidence, margin: terms.margin })
  }

  Survey { cases, unreadable }
}

// Returns none if no rule calls it a lock, or if it has just been released.
fn read_lock(folder: io.Folder, name: Str, all_rules: [Rule]) -> (Lock, Contents)? {
  owner_file: Text? = match (try rules.find(all_rules, name, :folder)).shape {
    :directory(file, _) => file
    :bare(_) | :file(_) | :link(_) => none
  }

  seen = try snapshot.of(folder, name, owner_file)
  rule = rules.find(all_rules, name, seen.kind()) else panic("a rule was found for this name")
  contents = interpret(seen, rule.shape)
  (Lock { name, rule: rule.text, snapshot: seen }, contents)
}

fn interpret(seen: Snapshot, shape: Shape) -> Contents {
  if seen.kind() != shape.kind() { return :unrecognized }
  match shape {
    :bare(_) => :signed(Signature {})
    :file(template) | :link(template) | :directory(_, template) => {
      bytes = seen.fingerprint.contents else return :unrecognized
      if bytes.trim().is_empty() { return :empty(template.names_host()) }
      :signed(template.read(bytes) else return :unrecognized)
    }
  }
}
