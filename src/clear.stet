// Judges a folder's locks during this cleaner's turn, and sets the dead ones aside.
import io
import ./archive { Archive, Outcome }
import ./report { Entry }
import ./survey { Terms }

pub fn run(folder: Path, terms: Terms) -> List<Entry> {
  // No other cleaner can act between this one's reading a lock and its moving it.
  claim before survey.of(_, _) { Archive.open returned _ }

  var store = Archive.open(folder), entries = List<Entry>()
  if store.recover() is some((entry, outcome)) { entries.push(with_outcome(entry, outcome)) }
  found = survey.of(store.locks, terms)

  // After a failure in the archive itself, a case may be half made, so no other is begun.
  var failure: io.Error? = none
  for case in found.cases {
    entry = Entry.of(case)
    if case.reason.verdict != :dead {
      entries.push(entry)
    } else if failure is some(error) {
      entries.push(with_outcome(entry, :refused(error)))
    } else {
      outcome = store.set_aside(case) catch e {
        failure = e
        Outcome.refused(e)
      }

      entries.push(with_outcome(entry, outcome))
    }
  }

  entries + report.unjudged(found)
}

fn with_outcome(take entry: Entry, outcome: Outcome) -> Entry {
  match outcome {
    :set_aside(path) => Entry { ..entry, set_aside_in: path }
    :refused(error) => Entry { ..entry, error: "it couldn't be set aside: {error.unquoted()}" }
    :changed => Entry.of_changed(entry.name)
    :displaced(path) => Entry {
      ..Entry.of_changed(entry.name),
      error: "a fresh lock was moved to {path}, and another took its name before it could go back",
    }
  }
}
