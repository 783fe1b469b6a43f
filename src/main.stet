// lockjudge check RULES FOLDER
import cli
import io
import system
import ./kernel
import ./report
import ./rules { Rule }
import ./survey
import ./verdict { Margin }

// Rules each lock in a folder live, dead or uncertain.
data Options {
  margin: Margin = 60s,  // how far apart two times must be for their order to count
  command: Command,
}

type Command =
  | check(rules: cli.File, folder: cli.File)  // give the verdicts, and change nothing

Options is cli.Cli { margin as "--margin DURATION", command as "COMMAND" }

const exit_incomplete: u8 = 1
const exit_failed: u8 = 2

type BadRules { message: Text }

fn load_rules(file: cli.File) -> List<Rule> {
  parsed = rules.parse(io.read_text(file.path())) catch rules.Mistake(mistake) {
    fail BadRules { message: "{file.text()}:{mistake.line_number}: {mistake.message}" }
  }

  if parsed.is_empty() {
    fail BadRules { message: "{file.text()}: there are no rules in it" }
  }

  parsed
}

fn check(rules_file: cli.File, folder: Path, options: Options) -> u8 {
  claim never uses files except [files.read]

  all_rules = load_rules(rules_file)
  found = survey.of(io.Folder.open_to_read(folder), all_rules, options.margin)
  io.write_stdout(report.table(found))
  if found.unreadable.is_empty() { 0 } else { exit_incomplete }
}

fn main() -> u8 {
  options = cli.read<Options>("lockjudge") catch e { return cli.report(e) }
  match options.command {
    :check(rules_file, folder) => check(rules_file, folder.path(), options)
  } catch e {
    message = match e {
      BadRules(bad) => bad.message
      kernel.Unavailable(what) => copy what.message
      io.Error(error) => error.unquoted()
    }

    io.report(exit_failed, "lockjudge: {system.unquoted_line(message)}")
  }
}
