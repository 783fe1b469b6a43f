// Weighs the evidence on one lock. Nothing here reads the system, and nothing here knows what time
// it is now, so a lock's age can't count against it.

// Linux never gives out a larger process number.
pub type Pid = Int where 1 <= it <= 4_194_304

pub type SinceBoot = Duration where it >= 0s

// The coarsest step of a file's times, which is FAT's.
const file_time_step = 2s

// How much earlier than a boot or a process's start a lock has to be, for the order to be sure.
pub type Margin = Duration where it >= file_time_step, "must be at least 2s"

// Any number of machines go by these names, with or without a domain.
const loopback_names: List<Text> = ["localhost", "localhost4", "localhost6", "ip6-localhost"]

fn is_loopback(host: Str) -> Bool { loopback_names.has(host.cut('.').0.lower_ascii()) }

// What a lock says about its owner.
pub data Signature { pid: Pid? = none, host: Text? = none, time: Moment? = none }

pub type Contents =
  | signed(Signature)
  | empty(lacks_host: Bool)  // `lacks_host` is true if a finished lock would have named its host.
  | unrecognized

pub type ProcessState = running(started: SinceBoot) | zombie | hidden

// A process that has the lock's number, either here or inside a container on this machine.
pub data Suspect { state: ProcessState, is_in_container: Bool = false }

pub data Machine {
  host: Text,
  boot: Moment,                     // by the clock as it reads now
  earliest_boot: Moment?,           // by the clock before it was set forward, if that can be known
  has_local_disk: Bool,             // whether the lock's folder is on a disk of this machine's own
  sees_all_processes: Bool = true,  // false in a container, or if /proc hides some
} where (earliest_boot else boot) <= boot

// Why a process could have a lock open without being seen to.
pub table BlindSpot  | explanation: Str {
  hidden_files       | "Linux won't show some processes' open files, so it was judged without them"
  unlisted_processes | "it was judged without the open files of any process that's out of sight"
}

pub data Evidence {
  machine: Machine,
  contents: Contents,
  modified: Moment,
  changed: Moment,  // Unlike `modified`, no program can set this back.
  has_write_lease: Bool = false,
  has_kernel_lock: Bool = false,
  is_open_for_writing: Bool = false,
  may_be_unfinished: Bool = false,  // It could go on, and Linux won't say if it has a writer.
  suspects: List<Suspect> = [],
  holders: List<Pid> = [],  // the other processes that have it, or anything in it, open
  blind_spots: List<BlindSpot> = [],
  has_socket: Bool = false,
}

pub type Verdict = live | dead | uncertain

pub table Reason | verdict: Verdict | explanation: Str {
  owner_running  | :live            | "its process is running, and was when it was written"
  kernel_lock    | :live            | "a process holds a kernel lock on it"
  before_boot    | :dead            | "it was last touched before this machine booted"
  process_gone   | :dead            | "its process has ended"
  number_reused  | :dead            | "its process number now belongs to a process that started later"
  leased         | :uncertain       | "a process holds a write lease on it, so it wasn't read"
  other_host     | :uncertain       | "it comes from another host"
  unknown_host   | :uncertain       | "it doesn't say which host it comes from, and may be another's"
  unrecognized   | :uncertain       | "it isn't what its rule describes"
  being_written  | :uncertain       | "a process has it open for writing"
  held_open      | :uncertain       | "a process has it open"
  has_socket     | :uncertain       | "it has a socket, which may still be in use"
  empty          | :uncertain       | "it's empty, and may still be getting written"
  unfinished     | :uncertain       | "it may be half written, and a writer can't be ruled out"
  no_process     | :uncertain       | "it names no process, and no reboot rules its owner out"
  out_of_sight   | :uncertain       | "its process may be hidden, or outside this container"
  possible_owner | :uncertain       | "a process has its number, and may or may not be its owner"
}

// The lock was made on this machine: it names this host, or only this machine could have made it.
spec fn is_from_here(evidence: Evidence) -> Bool {
  machine = evidence.machine
  match evidence.contents {
    :signed(Signature { host: some(host), .. }) => host.lower_ascii() == machine.host.lower_ascii()
      and (machine.has_local_disk or not is_loopback(host))
    :signed(_) | :empty(false) => machine.has_local_disk
    :empty(true) | :unrecognized => false
  }
}

// Each of the lock's times is more than the margin before `event`, and one is by our own clock.
spec fn is_older_than(evidence: Evidence, event: Moment, margin: Duration) -> Bool {
  evidence.modified + margin < event
    and evidence.changed + margin < event
    and match evidence.contents {
      :signed(Signature { time: some(time), .. }) => time + margin < event
      else => evidence.machine.has_local_disk
    }
}

// That's so of the time when the machine had been up for `uptime`, however its clock was set later.
spec fn is_from_before(evidence: Evidence, uptime: Duration, margin: Duration) -> Bool {
  evidence.machine.earliest_boot is some(boot) and is_older_than(evidence, boot + uptime, margin)
}

// The lock names a process, and whatever has that number now is a zombie or started later.
spec fn has_lost_its_process(evidence: Evidence, margin: Duration) -> Bool {
  evidence.contents is :signed(Signature { pid: some(_), .. })
    and not evidence.may_be_unfinished
    and evidence.machine.sees_all_processes
    and every suspect in evidence.suspects {
      match suspect.state {
        :running(started) => is_from_before(evidence, started, margin)
        :zombie => true
        :hidden => false
      }
    }
}

// The owner that the lock names is gone, though some other process may still have a use for it.
pub spec fn looks_dead(evidence: Evidence, margin: Duration) -> Bool {
  is_from_here(evidence)
    and not evidence.has_write_lease
    and not evidence.has_kernel_lock
    and not evidence.is_open_for_writing
    and not (evidence.may_be_unfinished and evidence.contents is :empty(_))
    and (is_from_before(evidence, 0s, margin) or has_lost_its_process(evidence, margin))
}

pub spec fn is_provably_gone(evidence: Evidence, margin: Duration) -> Bool {
  looks_dead(evidence, margin)
    and evidence.holders.is_empty()
    and (not evidence.has_socket or is_from_before(evidence, 0s, margin))
}

// The lock was written no earlier than `event`, as nearly as a file's times can show. A
// modification time or a stated one may lie in the future, but a local inode's change time can't.
spec fn was_written_since(evidence: Evidence, event: Moment) -> Bool {
  earliest = event - 2s
  is_stated_since =
    evidence.contents is :signed(Signature { time: some(time), .. }) and time >= earliest
  (evidence.modified >= earliest or is_stated_since)
    and (evidence.changed >= earliest or not evidence.machine.has_local_disk)
}

// The lock names a process outside any container, which was already running when it was written.
spec fn names_its_running_owner(evidence: Evidence) -> Bool {
  evidence.contents is :signed(Signature { pid: some(_), .. })
    and any suspect in evidence.suspects {
      suspect.state is :running(started)
        and not suspect.is_in_container
        and was_written_since(evidence, evidence.machine.boot + started)
    }
}

pub spec fn is_evidently_held(evidence: Evidence) -> Bool {
  is_from_here(evidence)
    and not evidence.has_write_lease
    and (evidence.has_kernel_lock or names_its_running_owner(evidence))
}

pub fn judge(evidence: Evidence, margin: Margin) -> Reason {
  // A lock is dead exactly when its owner is provably gone.
  claim (result.verdict == :dead) == is_provably_gone(evidence, margin)

  // Unless it's leased, a lock is live exactly when it's from here, and has a kernel lock or names
  // its running owner.
  claim (result.verdict == :live) == is_evidently_held(evidence)

  // Nobody is told to wait for a process that started after a local lock last changed.
  claim if result == :owner_running and evidence.machine.has_local_disk {
    any suspect in evidence.suspects {
      suspect.state is :running(started)
        and evidence.machine.boot + started <= evidence.changed + 2s
    }
  }

  // A lock from another host is always uncertain.
  claim if evidence.contents is :signed(Signature { host: some(host), .. })
      and host.lower_ascii() != evidence.machine.host.lower_ascii() {
    result.verdict == :uncertain
  }

  // However old it is, a lock isn't taken from a process that was running when it was touched.
  claim every suspect in evidence.suspects {
    if suspect.state is :running(started)
        and evidence.machine.earliest_boot is some(boot)
        and boot + started <= evidence.changed + margin {
      result.verdict != :dead
    }
  }

  // A lock that names no process, as an empty one can't, is safe if it was touched since the boot.
  claim if evidence.contents is not :signed(Signature { pid: some(_), .. })
      and evidence.machine.earliest_boot is some(boot)
      and boot <= evidence.changed + margin {
    result.verdict != :dead
  }

  // If the clock may have been set unseen, only a process that has ended condemns a lock.
  claim if evidence.machine.earliest_boot is none and result.verdict == :dead {
    evidence.contents is :signed(Signature { pid: some(_), .. })
      and every suspect in evidence.suspects { suspect.state is :zombie }
  }

  // Nothing is taken from a process that is writing it or holds a kernel lock on it.
  claim if evidence.is_open_for_writing or evidence.has_kernel_lock { result.verdict != :dead }

  // Nor from one that has it open, which is the reason only if the lock would otherwise be dead.
  claim if not evidence.holders.is_empty() { result.verdict != :dead }
  claim (result == :held_open) == (looks_dead(evidence, margin) and not evidence.holders.is_empty())

  // No server is cut off from a socket that it could have made since the boot.
  claim if evidence.has_socket and result.verdict == :dead {
    result == :before_boot
      and evidence.machine.earliest_boot is some(boot)
      and evidence.changed < boot
  }

  // A write lease outweighs all other evidence.
  claim (result == :leased) == evidence.has_write_lease

  // What a half-written lock says is never held against it, and an empty one is left alone.
  claim if evidence.may_be_unfinished and result.verdict == :dead {
    result == :before_boot and evidence.contents is :signed(_)
  }

  reason = judge_owner(evidence, margin)
  if reason.verdict != :dead { return reason }
  if not evidence.holders.is_empty() { return :held_open }
  if evidence.has_socket and reason != :before_boot { return :has_socket }
  reason
}

// Gives the verdict that stands unless another process may still have a use for a dead lock.
fn judge_owner(evidence: Evidence, margin: Margin) -> Reason {
  claim (result.verdict == :dead) == looks_dead(evidence, margin)

  if evidence.has_write_lease { return :leased }
  if evidence.doubt_about_origin() is some(reason) { return reason }
  if evidence.has_kernel_lock { return :kernel_lock }
  if evidence.suspects.any(suspect => evidence.is_owner(suspect)) { return :owner_running }
  if evidence.is_open_for_writing { return :being_written }
  if evidence.may_be_unfinished and evidence.contents is :empty(_) { return :empty }
  if evidence.predates(0s, margin) { return :before_boot }
  :signed(signature) = evidence.contents else return :empty
  if signature.pid is none { return :no_process }
  if evidence.may_be_unfinished { return :unfinished }
  if not evidence.machine.sees_all_processes { return :out_of_sight }
  if evidence.suspects.all(suspect => suspect.state is :zombie) { return :process_gone }
  if evidence.suspects.all(suspect => evidence.rules_out(suspect, margin)) { return :number_reused }
  :possible_owner
}

// This machine's boot and processes say nothing about a lock unless it was made here.
fn Evidence.doubt_about_origin(self) -> Reason? {
  is_private = @machine.has_local_disk
  match @contents {
    :unrecognized => :unrecognized
    :empty(lacks_host) => if lacks_host or not is_private { :empty } else { none }
    :signed(signature) => {
      host = signature.host else return if is_private { none } else { :unknown_host }
      if host.lower_ascii() != @machine.host.lower_ascii() { return :other_host }
      if not is_private and is_loopback(host) { :unknown_host } else { none }
    }
  }
}

fn Evidence.stated_time(self) -> Moment? {
  if @contents is :signed(signature) { signature.time } else { none }
}

fn Evidence.written(self) -> Moment { max(@modified, @stated_time() else @modified) }

// Whether the lock was surely last touched before the machine had been up for that long.
fn Evidence.predates(self, uptime: SinceBoot, margin: Margin) -> Bool {
  boot = @machine.earliest_boot else return false

  // A network disk's times come from its server's clock, so there the lock has to state one too.
  has_own_time = @machine.has_local_disk or @stated_time() is not none
  has_own_time and max(@written(), @changed) + margin < boot + uptime
}

fn Evidence.is_owner(self, suspect: Suspect) -> Bool {
  :running(started) = suspect.state else return false
  if @contents is not :signed(Signature { pid: some(_), .. }) { return false }

  // A lock may bear a date in the future, but it wasn't written after its inode last changed.
  written = if @machine.has_local_disk { min(@written(), @changed) } else { @written() }
  not suspect.is_in_container and @machine.boot + started <= written + file_time_step
}

fn Evidence.rules_out(self, suspect: Suspect, margin: Margin) -> Bool {
  match suspect.state {
    :running(started) => @predates(started, margin)
    :zombie => true
    :hidden => false
  }
}
