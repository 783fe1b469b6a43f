// lockjudge check RULES FOLDER
import cli
import io
import system
import ./kernel
import ./report { Entry }
import ./rules { Rule }
import ./survey
import ./verdict { Margin }

// Rules each lock in a folder live, dead or uncertain.
data Options {
  margin: Margin = 60s,  // how far apart two times must be for their order to count
  evidence: Bool,        // show the evidence below each verdict
  json: Bool,            // print a line of JSON for each lock
  command: Command,
}

type Command =
  | check(rules: cli.File, folder: cli.File)  // give the verdicts, and change nothing

Options is cli.Cli {
  margin as "--margin DURATION", evidence as "-e --evidence", command as "COMMAND"
}

const exit_incomplete: u8 = 1
const exit_failed: u8 = 2

type BadRules { message: Text }

fn load_rules(file: cli.File) -> List<Rule> {
  parsed = rules.parse(io.read_text(file.path())) catch rules.Mistake(mistake) {
    fail BadRules { message: "{file.text()}:{mistake.line_number}: {mistake.message}" }
  }

  if parsed.is_empty() {
    fail BadRules { message: "{file.text()}: there are no rules in it" }
  }

  parsed
}

fn print(entries: [Entry], options: Options) {
  io.write_stdout(
    if options.json { report.as_json(entries) } else { report.as_table(entries, options.evidence) }
  )
}

fn check(rules_file: cli.File, folder: Path, options: Options) -> u8 {
  claim never uses files except [files.read]

  all_rules = load_rules(rules_file)
  found = survey.of(io.Folder.open_to_read(folder), all_rules, options.margin)
  print(found.cases.map(Entry.of) + found.unreadable.map(Entry.of_unreadable), options)
  if found.unreadable.is_empty() { 0 } else { exit_incomplete }
}

fn main() -> u8 {
  options = cli.read<Options>("lockjudge") catch e { return cli.report(e) }
  match options.command {
    :check(rules_file, folder) => check(rules_file, folder.path(), options)
  } catch e {
    message = match e {
      BadRules(bad) => bad.message
      kernel.Unavailable(what) => copy what.message
      io.Error(error) => error.unquoted()
    }

    io.report(exit_failed, "lockjudge: {system.unquoted_line(message)}")
  }
}
