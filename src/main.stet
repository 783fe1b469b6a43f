// lockjudge check RULES FOLDER
// lockjudge clear RULES FOLDER
import cli
import io
import printf
import system
import unix { FileInfo }
import ./archive
import ./clear
import ./kernel
import ./procfs { Leases }
import ./report { Report }
import ./rules
import ./scopes { Scope }
import ./snapshot
import ./survey { Terms }
import ./tree
import ./verdict { Margin }

// A lock is set aside only if its owner is provably gone, by evidence that was gathered on that
// very lock, and nothing else moves one out.
claim before archive.Archive.set_aside(store, case) {
  verdict.is_provably_gone(case.evidence, case.margin) and survey.was_gathered(store.top, case)
}

claim before archive.Archive.set_aside(_, case) { survey.was_found_closed(case.lock) }

claim never uses files except [
  files.read,
  archive.Archive.open,
  archive.Archive.sync,
  archive.Archive.recover,
  archive.Archive.set_aside,
]

claim never uses archive.Archive.move_if_unchanged except [archive.Archive.set_aside]

// No lock is looked at without the write leases that the kernel last listed.
claim before snapshot.of(_, _, _, leases) { are_latest(leases) }
claim before snapshot.look_again(_, _, _, leases) { are_latest(leases) }

spec fn are_latest(leases: Leases) -> Bool {
  last kernel.lock_table returned held and identical(leases, held.leases)
}

// A cleaner's turn is neither given up nor shared before its archive closes.
claim never uses io.File.unlock
claim never uses io.File.lock except [archive.Archive.open]
claim never uses io.Folder.lock except [archive.Archive.open]

// Each of these takes one turn at most, and ends it. So no cleaner waits while it has a turn.
claim never uses archive.Archive.open except [clear.run_in_one_turn, clear.Cleaner.visit]

// No lock is destroyed. These are the only ways in which anything on the disk is changed, and the
// rules below keep each one that could do harm away from the locks.
claim never uses files except [
  files.read,
  io.Folder.open_to_edit,
  io.Folder.make_folders,
  io.Folder.open_to_write,
  io.Folder.create_new,
  io.File.add,
  io.File.lock,
  io.Folder.lock,
  io.File.sync,
  io.Folder.sync,
  io.Folder.rename,
  io.Folder.rename_new,
  io.Folder.remove,
  io.Folder.remove_folder_if_empty,
]

// The only rename that could replace something is a lock's move into an empty case.
claim never uses io.Folder.rename except [archive.Archive.move_if_unchanged]

spec fn is_archive(folder: io.Folder) -> Bool {
  any archive.Archive.open returned opened { opened.is_kept_in(folder) }
}

spec fn is_pending_case(folder: io.Folder) -> Bool {
  any io.Folder.subfolder(parent, path) returned found {
    found == folder and path == "pending" and is_archive(parent)
  }
}

// A file is removed only from the pending case. It's evidence whose lock isn't there, or the second
// name of a lock that's back in its place.
claim before io.Folder.remove(folder, path, _) {
  is_pending_case(folder)
    and ((path == "evidence.json" and last io.Folder.exists(folder, "lock") returned false)
      or (path == "lock" and last archive.Archive.is_back(_, folder, _) returned true))
}

// An empty directory can be a lock too.
claim before io.Folder.remove_folder_if_empty(folder, path, _) {
  is_archive(folder) and path == "pending"
}

// Nothing is written but a file that has just been created.
claim before io.File.add(file, _) {
  any io.Folder.create_new returned created { created == file }
}

// Rules each lock in a folder live, dead or uncertain.
data Options {
  margin: Margin = 60s,  // how far apart two times must be for their order to count
  recursive: Bool,       // search the folder's subfolders too
  only: Text?,           // judge just that lock, and exit with 3 if live or 4 if uncertain
  evidence: Bool,        // show the evidence below each verdict
  json: Bool,            // print a line of JSON for each lock
  container_only: Bool,  // in a container, trust that nothing outside it uses the folder
  command: Command,
}

type Command =
  | check(rules: cli.File, folder: cli.File)  // give the verdicts, and change nothing
  | clear(rules: cli.File, folder: cli.File)  // give the verdicts, and set the dead locks aside

Options is cli.Cli {
  margin as "--margin DURATION",
  recursive as "-r --recursive",
  only as "--only PATH",
  evidence as "-e --evidence",
  command as "COMMAND"
}

const exit_incomplete: u8 = 1
const exit_failed: u8 = 2
const exit_live: u8 = 3
const exit_uncertain: u8 = 4

type BadRules { message: Text }

BadRules is Shown {
  fn text(self) -> Text { @message }
}

fn Options.scope(self) -> Scope {
  if @only is some(text) { return :lock(text.trim_prefix("./").trim_suffix("/")) }
  if @recursive { :tree } else { :folder }
}

fn load_terms(file: cli.File, options: Options) -> Terms {
  text = io.read_text(file.path())
  parsed = rules.parse(text, options.scope().is_in_tree()) catch rules.Mistake(mistake) {
    fail BadRules { message: "{file.text()}:{mistake.line_number}: {mistake.message}" }
  }

  if parsed.is_empty() {
    fail BadRules { message: "{file.text()}: there are no rules in it" }
  }

  Terms {
    rules: parsed,
    margin: options.margin,
    is_container_only: options.container_only,
    scope: options.scope(),
  }
}

fn check(folder: Path, terms: Terms) -> Report {
  claim never uses files except [files.read]

  // Asking for a writer takes a lease, which an application could notice.
  claim never uses FileInfo.has_writer_in except [survey.weigh]

  top = io.Folder.open_to_read(folder)
  searched = terms.scope.find_locks(top, terms.rules)
  (found, _) = survey.of(top, searched.locks.values().join([]), terms)
  Report { entries: report.entries_of(found), notices: searched.notices }
}

// The exit code of a run that was asked about the lock at `path`.
fn answer_for(folder: Path, path: Str, is_check: Bool, edit found: Report) -> u8 {
  // Nobody is told to go ahead unless the lock is dead and dealt with, or was seen not to be there.
  claim (result == 0)
    == (not found.has_error() and every entry in found.entries {
      entry.verdict == :dead and (is_check or entry.set_aside_in is not none)
    })

  claim if result == 0 and found.entries.is_empty() {
    last io.Folder.stat(top, path) returned none and io.Folder.open_to_read(folder) returned top
  }

  // A failure comes first, and no verdict is dropped.
  claim (result == 1) == found.has_error()
  claim (result == 3)
    == (not found.has_error() and any entry in found.entries { entry.verdict == :live })
  claim result is 0 | 1 | 3 | 4
  claim if not (old found.entries).is_empty() or (old found).has_error() {
    identical(found, old found)
  }

  if found.entries.is_empty() and not found.has_error() {
    confirm_absence(folder, path, edit found)
  }

  if found.has_error() { return exit_incomplete }
  if found.entries.any(entry => entry.verdict == :live) { return exit_live }
  for entry in found.entries {
    is_out_of_the_way = entry.verdict == :dead and (is_check or entry.set_aside_in is not none)
    if not is_out_of_the_way { return exit_uncertain }
  }

  0
}

// A lock that got no line may have come since, or its folder may have been swapped for a link.
fn confirm_absence(folder: Path, path: Str, edit found: Report) {
  seen = io.Folder.open_to_read(folder).stat(path) catch e {
    found.notices.push(tree.Notice { message: e.unquoted() })
    return
  }

  if seen is not none { found.entries.push(report.Entry.of_changed(path)) }
}

fn run(options: Options) -> u8 {
  // With --only, no other lock is judged or set aside, and no other folder's archive is opened.
  claim before survey.of(_, paths, _) {
    every path in paths { options.scope().covers(path) }
  }

  claim before archive.Archive.set_aside(_, case) { options.scope().covers(case.lock.path) }
  claim before archive.Archive.open(_, _, place, _) { options.scope().reaches(place) }

  // Nor is the tree searched.
  claim if options.only is not none { tree.search never called and tree.locks_in never called }

  claim if succeeds and options.scope() is :lock(path) {
    answer_for(_, path, options.command is :check(_, _)) returned result
  }

  :check(rules_file, folder) | :clear(rules_file, folder) = options.command
  is_check = options.command is :check(_, _)
  terms = load_terms(rules_file, options)
  var found = if is_check { check(folder.path(), terms) } else { clear.run(folder.path(), terms) }
  exit_code = match terms.scope {
    :lock(path) => answer_for(folder.path(), path, is_check, edit found)
    :folder | :tree => if found.has_error() { exit_incomplete } else { 0 }
  }

  for notice in found.notices {
    io.print_error("lockjudge: {printf.replace_control_chars(notice.message)}")
  }

  var entries = found.into_entries()
  if terms.scope.is_in_tree() { report.sort(edit entries) }
  io.write_stdout(
    if options.json { report.as_json(entries) } else { report.as_table(entries, options.evidence) }
  )

  exit_code
}

fn read_options() -> Options {
  options = cli.read<Options>("lockjudge")

  // If the last --only won, the exit code would say nothing of the others.
  if options.only is none { options } else { cli.read<Options>("lockjudge", reject_repeats: true) }
}

fn main() -> u8 {
  options = read_options() catch e { return cli.report(e) }
  run(options) catch e {
    message = match e {
      io.Error(error) => error.unquoted()
      else => "{e}"
    }

    io.report(exit_failed, "lockjudge: {system.unquoted_line(message)}")
  }
}
