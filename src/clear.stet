// Judges locks, and sets the dead ones aside during this cleaner's turn in their folder.
import io
import ./archive { Archive, Outcome }
import ./kernel
import ./report { Entry, Report }
import ./survey { Survey, Terms }
import ./tree { Notice }

type Cleaner { path: Path, top: io.Folder, terms: Terms }

pub fn run(folder: Path, terms: Terms) -> List<Entry> {
  cleaner = Cleaner { path: folder, top: io.Folder.open_to_read(folder), terms }
  var done = Report {}
  cleaner.clear_afresh("", edit done)
  done.entries
}

pub fn run_on_tree(folder: Path, terms: Terms) -> Report {
  cleaner = Cleaner { path: folder, top: io.Folder.open_to_read(folder), terms }
  searched = tree.search(cleaner.top, terms.rules)
  var done = Report { notices: searched.notices }
  surveys = survey.of(cleaner.top, searched.locks.values().join([]), terms).by_place()
  for place, _ in searched.locks {
    cleaner.visit(place, surveys.get(place) else Survey {}, edit done)
  }

  done
}

// Takes a turn only if the folder needs one. Whatever fails here, the other folders are still done.
fn Cleaner.visit(self, place: Str, found: Survey, edit done: Report) {
  {
    if found.has_dead() or archive.has_pending(@top, place) {
      @clear_afresh(place, edit done)
    } else {
      done.entries.append(report.entries_of(found))
    }
  } catch e {
    cause: Text? = match e {
      archive.Untrusted(untrusted) => untrusted.message()
      archive.Damaged(damaged) => damaged.message()
      kernel.Unavailable(what) => copy what.message
      io.Error(error) => if @is_moot(place, found, error) { none } else { error.unquoted() }
    }

    give_up(found, cause, edit done)
  }
}

// Whether a failure only means that a folder of the tree has vanished, or is being removed.
fn Cleaner.is_moot(self, place: Str, found: Survey, failure: io.Error) -> Bool {
  if not @terms.is_recursive { return false }
  if failure.reason is not :missing { return failure == @top.error(place, :changed) }
  has_pending = archive.has_pending(@top, place) catch _ { return false }
  not has_pending and found.cases.all(case => not case.is_dead() or case.lock.has_left(@top))
}

// Reports a folder's locks with none moved. There's no cause if the folder has vanished.
fn give_up(found: Survey, cause: Text?, edit done: Report) {
  if cause is some(message) { done.notices.push(Notice { message }) }
  for case in found.cases {
    done.entries.push(match cause {
      _ if not case.is_dead() => Entry.of(case)
      some(message) => with_refusal(Entry.of(case), message)
      none => Entry.of_changed(case.lock.path)
    })
  }

  done.entries.append(report.unjudged(found))
}

// Waits for the folder's turn, and does all the work in it.
fn Cleaner.clear_afresh(self, place: Str, edit done: Report) {
  // No other cleaner can act between this one's reading a lock and its moving it.
  claim before survey.of(_, _, _) { Archive.open returned _ }
  claim Archive.open.calls.size <= 1
  claim before Archive.set_aside(store, case) {
    any survey.of(surveyed, _, _) returned found { surveyed == store.top and found.cases.has(case) }
  }

  var store = Archive.open(@path, @top, place)
  if store.recover() is some((entry, outcome)) { done.entries.push(with_outcome(entry, outcome)) }
  paths = if @terms.is_recursive {
    tree.locks_in(store.locks, place, @terms.rules)
  } else {
    tree.names_in(@top)
  }

  @set_dead_aside(edit store, survey.of(@top, paths, @terms), edit done)
}

fn Cleaner.set_dead_aside(self, edit store: Archive, found: Survey, edit done: Report) {
  // No dead lock is passed over, unless the archive has failed.
  claim if Archive.set_aside never failed {
    every case in found.cases {
      if case.reason.verdict == :dead { Archive.set_aside(_, case) returned _ }
    }
  }

  // After a failure in the archive itself, a case may be half made, so no other is begun.
  var failure: Outcome? = none
  for at, case in found.cases {
    invariant if Archive.set_aside never failed {
      failure is none and every tried in found.cases[..at] {
        if tried.reason.verdict == :dead { Archive.set_aside(_, tried) returned _ }
      }
    }

    entry = Entry.of(case)
    if not case.is_dead() {
      done.entries.push(entry)
    } else if failure is some(outcome) {
      done.entries.push(with_outcome(entry, outcome))
    } else {
      outcome = store.set_aside(case) catch e {
        refusal: Outcome = if @is_moot(store.place, found, e) { :changed } else { :refused(e) }
        failure = refusal
        refusal
      }

      // No lock can move into an archive that's another mount.
      if outcome is :refused(io.Error { reason: :cross_device, .. }) {
        done.notices.push_unique(Notice { message: store.error(:cross_device).unquoted() })
      }

      done.entries.push(with_outcome(entry, outcome))
    }
  }

  if failure is some(:refused(error)) { done.notices.push(Notice { message: error.unquoted() }) }
  done.entries.append(report.unjudged(found))
}

fn with_refusal(take entry: Entry, cause: Str) -> Entry {
  Entry { ..entry, error: "it couldn't be set aside: {cause}" }
}

fn with_outcome(take entry: Entry, outcome: Outcome) -> Entry {
  match outcome {
    :set_aside(path) => Entry { ..entry, set_aside_in: path }
    :refused(error) => with_refusal(entry, error.unquoted())
    :changed => Entry.of_changed(entry.name)
    :displaced(path) => Entry {
      ..Entry.of_changed(entry.name),
      error: "a fresh lock was moved to {path}, and another took its name before it could go back",
    }
  }
}
