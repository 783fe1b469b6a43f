// Puts verdicts into words.
import unicode
import ./survey { Case, Survey }
import ./verdict { Verdict }

// The reason for the verdict, with the owner that the lock names.
fn summary(case: Case) -> Text {
  :signed(signature) = case.evidence.contents else return case.reason.explanation
  var owner = List<Text>()
  if signature.pid is some(pid) { owner.push("process {pid}") }
  if signature.host is some(host) { owner.push("host {host}") }
  if owner.is_empty() { return case.reason.explanation }
  "{case.reason.explanation} ({owner.join(", ")})"
}

// A line for each lock, and then the totals.
pub fn table(found: Survey) -> Text {
  var rows = List<List<Text>>()
  for case in found.cases {
    rows.push([case.reason.verdict.name, case.lock.name, summary(case)])
  }

  for lock in found.unreadable {
    rows.push([Verdict.uncertain.name, lock.name, "it can't be read: {lock.error.reason}"])
  }

  totals = Verdict.all.map(kind => "{rows.count(row => row[0] == kind.name)} {kind.name}")
  "{unicode.format_table(rows, [])}{totals.join(", ")}\n"
}
