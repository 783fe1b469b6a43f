// Judges locks, and sets the dead ones aside during this cleaner's turn in their folder.
import io
import ./archive { Archive, Outcome }
import ./open_files { Watch }
import ./report { Entry, Report }
import ./scopes { Scope }
import ./survey { Case, Survey, Terms, Unreadable }
import ./tree { Notice }

// The first round clears nearly all of a tree, and the second what other cleaners have touched.
// Only the last waits for a turn, or surveys a folder by itself.
const max_rounds = 3

type Cleaner { path: Path, top: io.Folder, terms: Terms }

// What to do about one folder in this round.
type Plan =
  | put_off
  | just_report
  | sync  // Its archive isn't needed, but an interrupted run may have left that to do.
  | clear_as_surveyed
  | clear_afresh

type Progress = finished | put_off

spec fn was_surveyed(top: io.Folder, case: Case) -> Bool {
  any survey.of(surveyed, _, _) returned (found, _) { surveyed == top and found.cases.has(case) }
}

// No dead lock is passed over, unless the archive has failed.
spec fn has_tried_each_dead_lock() -> Bool {
  if Archive.set_aside never failed {
    last survey.of returned (surveyed, _) and every case in surveyed.cases {
      if case.reason.verdict == :dead { Archive.set_aside(_, case) returned _ }
    }
  }
}

pub fn run(folder: Path, terms: Terms) -> Report {
  if terms.scope.is_in_tree() { return run_in_rounds(folder, terms) }
  Report { entries: run_in_one_turn(folder, terms) }
}

// Clears a folder without its subfolders.
fn run_in_one_turn(folder: Path, terms: Terms) -> List<Entry> {
  // It takes one turn, before it reads any lock.
  claim Archive.open.calls.size <= 1
  claim before survey.of(_, _, _) { Archive.open returned _ }
  claim before Archive.set_aside(store, case) { was_surveyed(store.top, case) }
  claim if succeeds { has_tried_each_dead_lock() }

  cleaner = Cleaner { path: folder, top: io.Folder.open_to_read(folder), terms }
  var done = Report {}
  cleaner.clear_afresh("", edit done)
  done.into_entries()
}

spec fn is_within(scope: Scope, locks: Map<Text, List<Text>>) -> Bool {
  every place, paths in locks {
    scope.reaches(place) and every path in paths { scope.covers(path) }
  }
}

// Clears a tree, or just one lock in it.
//
// A survey searches every process's open files, which is too slow to do in each folder's turn. So
// one survey covers all the folders, and any that can't be cleared by it is left for the next.
fn run_in_rounds(folder: Path, terms: Terms) -> Report {
  // It keeps to what it was asked about.
  claim before survey.of(_, paths, _) {
    every path in paths { terms.scope.covers(path) }
  }

  claim before Archive.set_aside(_, case) { terms.scope.covers(case.lock.path) }
  claim before Archive.open(_, _, place, _) { terms.scope.reaches(place) }
  claim if terms.scope is :lock(_) { tree.search never called and tree.locks_in never called }

  cleaner = Cleaner { path: folder, top: io.Folder.open_to_read(folder), terms }
  searched = terms.scope.find_locks(cleaner.top, terms.rules)
  var done = Report { notices: searched.notices }, left = searched.locks
  for round in 1..=max_rounds {
    invariant is_within(terms.scope, left)

    if left.is_empty() { break }
    var (found, watch) = survey.of(
      cleaner.top,
      left.values().join([]),
      terms,
    ) catch io.Error(error) {
      if round == 1 { fail error }

      // What has moved is still reported, and so is what's left.
      done.notices.push(Notice { message: error.unquoted() })
      for path in left.values().join([]) {
        done.entries.push(Entry.of_unreadable(Unreadable { path, error }))
      }

      break
    }

    prove every case in found.cases { terms.scope.covers(case.lock.path) }
    surveys = found.by_place()
    prove every _, part in surveys {
      every case in part.cases { terms.scope.covers(case.lock.path) }
    }

    var later = Map<Text, List<Text>>()
    for place, paths in left {
      invariant is_within(terms.scope, later)

      part = surveys.get(place) else Survey {}
      progress = cleaner.visit(place, part, round == max_rounds, edit watch, edit done)
      if progress == :put_off { later[place] = paths }
    }

    left = later
  }

  done
}

// Does what one folder needs. Whatever fails here, the other folders are still done.
fn Cleaner.visit(
  self,
  place: Str,
  found: Survey,
  is_last_round: Bool,
  edit watch: Watch,
  edit done: Report,
) -> Progress {
  claim if is_last_round { result == :finished }
  claim before survey.of(_, paths, _) {
    every path in paths { @terms.scope.covers(path) }
  }

  claim before Archive.set_aside(_, case) {
    found.cases.has(case) or @terms.scope.covers(case.lock.path)
  }

  claim if @terms.scope is :lock(_) { tree.search never called and tree.locks_in never called }

  // An archive is made only where a lock was found dead.
  claim before Archive.open(_, _, opened, _) {
    opened == place
      and ((any case in found.cases { case.reason.verdict == :dead })
        or archive.state_at(@top, place) returned :idle | :pending)
  }

  // It takes one turn at most, which ends with this call.
  claim Archive.open.calls.size <= 1

  {
    match @plan(place, found, is_last_round) {
      :put_off => return :put_off
      :just_report => done.entries.append(report.entries_of(found))
      :sync => {
        @sync_if_possible(place)
        done.entries.append(report.entries_of(found))
      }
      :clear_as_surveyed => return @clear_as_surveyed(place, found, edit watch, edit done)
      :clear_afresh => @clear_afresh(place, edit done)
    }
  } catch e {
    cause: Text? = match e {
      io.Error(error) => @cause_of(error, place, found.cases)
      else => "{e}"
    }

    give_up(found.cases, cause, edit done)
    done.entries.append(report.unjudged(found))
  }

  :finished
}

fn Cleaner.plan(self, place: Str, found: Survey, is_last_round: Bool) -> Plan {
  if not is_last_round and found.is_out_of_date(@top) { return :put_off }
  state = archive.state_at(@top, place)

  // Another cleaner may have moved the locks that changed, which only a turn can settle.
  if found.has_dead() or state == :pending or (state == :idle and not found.changed.is_empty()) {
    return if is_last_round { :clear_afresh } else { :clear_as_surveyed }
  }

  if state == :idle { :sync } else { :just_report }
}

// No lock here needs the archive, so it's no error if that's busy or can't be used.
fn Cleaner.sync_if_possible(self, place: Str) {
  Archive.open(@path, @top, place, 0s).sync() catch _ {}
}

// Puts a failure to clear these locks into words. It's none if it only means that their folder has
// vanished, or is being removed.
fn Cleaner.cause_of(self, failure: io.Error, place: Str, cases: [Case]) -> Text? {
  if @is_moot(place, cases, failure) { none } else { failure.unquoted() }
}

fn Cleaner.is_moot(self, place: Str, cases: [Case], failure: io.Error) -> Bool {
  if not @terms.scope.is_in_tree() { return false }
  if failure == @top.error(place, :changed) { return true }
  state = archive.state_at(@top, place) catch _ { return false }
  (state == :absent or (state == :idle and failure.reason is :missing))
    and cases.all(case => not case.is_dead() or case.lock.has_left(@top))
}

// Reports these locks with none moved, and what stopped that.
fn give_up(cases: [Case], cause: Text?, edit done: Report) {
  if cause is some(message) { done.notices.push(Notice { message }) }
  for case in cases { done.entries.push(unmoved_entry(case, cause)) }
}

fn unmoved_entry(case: Case, cause: Text?) -> Entry {
  match cause {
    _ if not case.is_dead() => Entry.of(case)
    some(message) => with_refusal(Entry.of(case), message)
    none => Entry.of_changed(case.lock.path)
  }
}

// Puts the folder off, having moved nothing, if another cleaner is at work there or has been.
fn Cleaner.clear_as_surveyed(
  self,
  place: Str,
  found: Survey,
  edit watch: Watch,
  edit done: Report,
) -> Progress {
  // The evidence never grows old in a wait for a turn.
  claim before Archive.open(_, _, _, wait) { wait == 0s }

  var store = Archive.open(@path, @top, place, 0s) catch io.Error { reason: :busy, .. } {
    return :put_off
  }

  if archive.state_at(@top, place) == :pending or found.is_out_of_date(@top) { return :put_off }
  recover(edit store, edit done)
  @set_dead_aside(edit store, found, edit watch, edit done)
  :finished
}

// Waits for the folder's turn, and does all the work in it.
fn Cleaner.clear_afresh(self, place: Str, edit done: Report) {
  // No other cleaner can act between this one's reading a lock and its moving it.
  claim before survey.of(_, _, _) { Archive.open returned _ }
  claim before Archive.set_aside(store, case) { was_surveyed(store.top, case) }
  claim if succeeds { has_tried_each_dead_lock() }

  var store = Archive.open(@path, @top, place)
  recover(edit store, edit done)
  paths = @terms.scope.locks_in(store.locks, place, @terms.rules)
  var (found, watch) = survey.of(@top, paths, @terms)
  @set_dead_aside(edit store, found, edit watch, edit done)
}

fn recover(edit store: Archive, edit done: Report) {
  (finding, outcome) = store.recover() else return
  done.recovered.push(match outcome {
    :set_aside(path) => Entry { ..finding, set_aside_in: path }
    :refused(error) => with_refusal(finding, error.unquoted())
    :displaced(path) => Entry.of_displaced(finding.name, path)

    // The interrupted run saved only the words of its evidence, so there's no case to judge again
    // with the holders. This line just says that its verdict no longer stands. The lock is back in
    // its place, where a later look gives the reason.
    :changed | :held_open(_) => Entry.of_changed(finding.name)
  })
}

fn Cleaner.set_dead_aside(
  self,
  edit store: Archive,
  found: Survey,
  edit watch: Watch,
  edit done: Report,
) {
  claim before Archive.set_aside(used, case) { used.top == old store.top and found.cases.has(case) }
  claim if Archive.set_aside never failed {
    every case in found.cases {
      if case.reason.verdict == :dead { Archive.set_aside(_, case) returned _ }
    }
  }

  for at, case in found.cases {
    invariant store.top == old store.top
    invariant if Archive.set_aside never failed {
      every tried in found.cases[..at] {
        if tried.reason.verdict == :dead { Archive.set_aside(_, tried) returned _ }
      }
    }

    if not case.is_dead() {
      done.entries.push(Entry.of(case))
      continue
    }

    outcome = store.set_aside(case, edit watch) catch error {
      // After a failure in the archive itself, a case may be half made, so no other is begun.
      rest = found.cases[at..]
      give_up(rest, @cause_of(error, store.place, rest), edit done)
      break
    }

    if store.fault_behind(outcome) is some(fault) {
      done.notices.push_unique(Notice { message: fault.unquoted() })
    }

    done.entries.push(@entry_after(outcome, store.place, case))
  }

  done.entries.append(report.unjudged(found))
}

// The line for a dead lock that this run has tried to set aside.
fn Cleaner.entry_after(self, outcome: Outcome, place: Str, case: Case) -> Entry {
  match outcome {
    :set_aside(path) => Entry { ..Entry.of(case), set_aside_in: path }
    :refused(error) => unmoved_entry(case, @cause_of(error, place, [case]))
    :displaced(path) => Entry.of_displaced(case.lock.path, path)
    :changed => Entry.of_changed(case.lock.path)
    :held_open(holders) => Entry.of(case.with_holders(holders))
  }
}

fn with_refusal(take entry: Entry, cause: Str) -> Entry {
  Entry { ..entry, error: "it couldn't be set aside: {cause}" }
}
