// Puts verdicts and their evidence into words.
import json { Json }
import printf
import system
import time
import unicode
import ./survey { Case, Survey, Unreadable }
import ./tree { Notice }
import ./verdict { Evidence, Suspect, Verdict }

pub data Entry is Json {
  name: Text,
  verdict: Verdict,
  reason: Text,
  explanation: Text,
  evidence: List<Text> = [],
  set_aside_in: Text? = none,
  error: Text? = none,
}

pub data Report {
  recovered: List<Entry> = [],  // the locks that interrupted runs had moved
  entries: List<Entry> = [],    // the locks that this run found
  notices: List<Notice> = [],
}

pub fn Report.into_entries(take self) -> List<Entry> {
  var all = take @recovered
  all.append(take @entries)
  all
}

// Entries with the same name keep their order.
pub fn sort(edit entries: List<Entry>) {
  entries.sort_by(entry => system.raw_name_bytes(entry.name))
}

pub fn Report.has_error(self) -> Bool {
  @recovered.any(entry => entry.error is not none)
    or @entries.any(entry => entry.error is not none)
    or @notices.any(notice => notice.is_error)
}

pub fn Entry.of(case: Case) -> Entry {
  claim result.name == case.lock.path and result.verdict == case.reason.verdict

  Entry {
    name: case.lock.path,
    verdict: case.reason.verdict,
    reason: case.reason.name,
    explanation: case.reason.explanation + named_owner(case.evidence),
    evidence: lock_facts(case) + process_facts(case.evidence) + machine_facts(case),
  }
}

pub fn Entry.of_changed(name: Str) -> Entry {
  Entry {
    name,
    verdict: :uncertain,
    reason: "changed",
    explanation: "it changed after it was judged",
  }
}

pub fn Entry.of_displaced(name: Str, kept_in: Str) -> Entry {
  Entry {
    ..Entry.of_changed(name),
    error: "a fresh lock was moved to {kept_in}, and another took its name before it could go back",
  }
}

pub fn entries_of(found: Survey) -> List<Entry> { found.cases.map(Entry.of) + unjudged(found) }

// The locks that the survey couldn't make a case of.
pub fn unjudged(found: Survey) -> List<Entry> {
  found.changed.map(path => Entry.of_changed(path)) + found.unreadable.map(Entry.of_unreadable)
}

pub fn Entry.of_unreadable(lock: Unreadable) -> Entry {
  Entry {
    name: lock.path,
    verdict: :uncertain,
    reason: "unreadable",
    explanation: "it can't be read",
    error: lock.error.unquoted(),
  }
}

fn named_owner(evidence: Evidence) -> Text {
  :signed(signature) = evidence.contents else return ""
  var owner = List<Text>()
  if signature.pid is some(pid) { owner.push("process {pid}") }
  if signature.host is some(host) { owner.push("host {host}") }
  if owner.is_empty() { "" } else { " ({owner.join(", ")})" }
}

fn to_second(moment: Moment) -> Text { "{time.Timestamp.of(moment.round_down(1s))}" }

fn lock_facts(case: Case) -> List<Text> {
  evidence = case.evidence
  var facts: List<Text> = [
    "its rule is: {case.lock.rule}",
    "it was modified at {to_second(evidence.modified)}",
    "its inode last changed at {to_second(evidence.changed)}",
  ]

  if evidence.contents is :signed(signature) and signature.time is some(stated) {
    facts.push("it gives the time {to_second(stated)}")
  }

  if evidence.has_write_lease { facts.push("it has a write lease") }
  if evidence.has_kernel_lock { facts.push("it has a kernel lock") }
  if evidence.is_open_for_writing { facts.push("it's open for writing") }
  if evidence.may_be_unfinished { facts.push("Linux won't say whether it's open for writing") }
  for pid in evidence.holders.sorted() { facts.push("process {pid} has it open") }
  if evidence.has_socket { facts.push("it has a socket in it") }
  for spot in evidence.blind_spots { facts.push(spot.explanation) }
  facts
}

fn process_facts(evidence: Evidence) -> List<Text> {
  :signed(signature) = evidence.contents else return []
  pid = signature.pid else return []
  place = if evidence.machine.sees_all_processes { "on this machine" } else { "in sight" }
  if evidence.suspects.is_empty() { return ["no process {place} has the number {pid}"] }
  evidence.suspects.map(suspect => process_fact(pid, suspect, evidence.machine.boot))
}

fn process_fact(pid: Int, suspect: Suspect, boot: Moment) -> Text {
  process = if suspect.is_in_container { "a container's process {pid}" } else { "process {pid}" }
  match suspect.state {
    :running(started) => "{process} started at {to_second(boot + started)}"
    :zombie => "{process} is a zombie"
    :hidden => "{process} exists, but its start time is hidden"
  }
}

fn machine_facts(case: Case) -> List<Text> {
  machine = case.evidence.machine
  var facts: List<Text> = [
    "this machine is {machine.host}, and booted at {to_second(machine.boot)}",
    if machine.has_local_disk { "the disk is local" } else { "other machines may share the disk" },
    "times within {case.margin} of each other count as a tie",
  ]

  match machine.earliest_boot.map(earliest => machine.boot - earliest) {
    none => facts.push("whether the clock has been set forward since the boot can't be seen here")
    some(jump) => if jump >= 1s {
      facts.push("the clock has been set forward by {jump.seconds()}s since the boot")
    }
  }

  facts
}

fn Entry.details(self, shows_evidence: Bool) -> List<Text> {
  var lines = List<Text>()
  if shows_evidence { lines.extend(@evidence) }
  if @set_aside_in is some(path) { lines.push("set aside in {path}") }
  if @error is some(message) { lines.push("error: {message}") }
  lines
}

// A line for each lock, and then the totals.
pub fn as_table(entries: [Entry], shows_evidence: Bool) -> Text {
  rows: List<List<Text>> = entries.map(entry => [entry.verdict.name, entry.name, entry.explanation])
  aligned = unicode.format_table(rows, [])
  var text = ""
  for index, line in aligned.lines() {
    text.add("{line}\n")
    for detail in entries[index].details(shows_evidence) {
      text.add("    {printf.replace_control_chars(detail)}\n")
    }
  }

  totals = Verdict.all.map(kind => "{entries.count(entry => entry.verdict == kind)} {kind.name}")
  "{text}{totals.join(", ")}\n"
}

// A line of JSON for each lock.
pub fn as_json(entries: [Entry]) -> Text { entries.map(entry => "{json.encode(entry)}\n").join("") }
