const example = """
  # Comments and blank lines are skipped.

  app.pid   file           \{pid} \{*}
  *.pid     file           \{pid}
  *.pid     link           \{host}-\{pid}
  *.d       directory/pid  \{pid}
  .#*       link
  """

fn rule_for(name: Str, kind: FileKind) -> Text? {
  rules = parse(example)
  copy (try find(rules, name, kind)).text
}

test "the first rule for a name and a kind applies" {
  expect rule_for("app.pid", :file) == `app.pid file {pid} {*}`
  expect rule_for(".hidden.pid", :file) == `*.pid file {pid}`
  expect rule_for("app.pid", :link) == `*.pid link {host}-{pid}`
  expect rule_for("job.d", :folder) == `*.d directory/pid {pid}`
  expect rule_for(".#notes", :link) == ".#* link"
  expect rule_for("notes.txt", :file) is none
}

test "a name of the wrong kind still has a rule, so that it's reported" {
  expect rule_for("job.d", :pipe) == `*.d directory/pid {pid}`
}

table BadRule   | line: Str                 | message: Str {
  no_kind       | "*.pid"                   | "expected file, link or directory after the pattern"
  unknown_kind  | "*.pid pipe"              | "expected file, link or directory after the pattern"
  slash         | "run/*.pid file"          | "a pattern is for a name, and has no slash"
  no_owner_file | `*.d directory {pid}`     | "say which file holds that, as in directory/pid"
  outside       | `*.d directory/.. {pid}`  | "expected one file's name after directory/"
  nested        | `*.d directory/a/b {pid}` | "expected one file's name after directory/"
  no_template   | "*.d directory/pid"       | `say what that file holds, as in {pid}`
  bad_template  | `*.pid file {host}{pid}`  | "two fields need something between them"
}

test "a mistake names its line" {
  bad = each(BadRule.all)
  expect parse("a file\n\n{bad.line}\n") fails Mistake { line_number: 3, message }
    and message == bad.message
}

test "an invalid pattern is a mistake" { expect parse("!a file") fails Mistake { .. } }

test "any text is read or refused" (text: Text) {
  _ = parse(text) catch Mistake(_) { [] }
}
