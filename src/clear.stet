// Judges a folder's locks during this cleaner's turn, and sets the dead ones aside.
import io
import ./archive { Archive, Outcome }
import ./report { Entry }
import ./survey { Terms }
import ./tree

pub fn run(folder: Path, terms: Terms) -> List<Entry> {
  // No other cleaner can act between this one's reading a lock and its moving it.
  claim before survey.of(_, _) { Archive.open returned _ }
  claim Archive.open.calls.size <= 1
  claim before Archive.set_aside(store, case) {
    any survey.of(surveyed, _) returned found { surveyed == store.top and found.cases.has(case) }
  }

  // No dead lock is passed over, unless the archive has failed.
  claim if succeeds and Archive.set_aside never failed {
    last survey.of returned surveyed and every case in surveyed.cases {
      if case.reason.verdict == :dead { Archive.set_aside(_, case) returned _ }
    }
  }

  top = io.Folder.open_to_read(folder)
  var store = Archive.open(folder, top), entries = List<Entry>()
  if store.recover() is some((entry, outcome)) { entries.push(with_outcome(entry, outcome)) }
  found = survey.of(top, tree.names_in(top), terms)

  // After a failure in the archive itself, a case may be half made, so no other is begun.
  var failure: io.Error? = none
  for at, case in found.cases {
    invariant if Archive.set_aside never failed {
      failure is none and every done in found.cases[..at] {
        if done.reason.verdict == :dead { Archive.set_aside(_, done) returned _ }
      }
    }

    entry = Entry.of(case)
    if case.reason.verdict != :dead {
      entries.push(entry)
    } else if failure is some(error) {
      entries.push(with_outcome(entry, :refused(error)))
    } else {
      outcome = store.set_aside(case) catch e {
        failure = e
        Outcome.refused(e)
      }

      entries.push(with_outcome(entry, outcome))
    }
  }

  entries + report.unjudged(found)
}

fn with_outcome(take entry: Entry, outcome: Outcome) -> Entry {
  match outcome {
    :set_aside(path) => Entry { ..entry, set_aside_in: path }
    :refused(error) => Entry { ..entry, error: "it couldn't be set aside: {error.unquoted()}" }
    :changed => Entry.of_changed(entry.name)
    :displaced(path) => Entry {
      ..Entry.of_changed(entry.name),
      error: "a fresh lock was moved to {path}, and another took its name before it could go back",
    }
  }
}
