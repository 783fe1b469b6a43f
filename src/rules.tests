const example = """
  # Comments and blank lines are skipped.

  app.pid   file           \{pid} \{*}
  *.pid     file           \{pid}
  *.pid     link           \{host}-\{pid}
  *.d       directory/pid  \{pid}
  .#*       link
  """

fn rule_for(name: Str, kind: FileKind) -> Text? {
  rules = parse(example)
  copy (try find(rules, name, kind)).text
}

test "the first rule for a name and a kind applies" {
  expect rule_for("app.pid", :file) == `app.pid file {pid} {*}`
  expect rule_for(".hidden.pid", :file) == `*.pid file {pid}`
  expect rule_for("app.pid", :link) == `*.pid link {host}-{pid}`
  expect rule_for("job.d", :folder) == `*.d directory/pid {pid}`
  expect rule_for(".#notes", :link) == ".#* link"
  expect rule_for("notes.txt", :file) is none
}

test "a name of the wrong kind still has a rule, so that it's reported" {
  expect rule_for("job.d", :pipe) == `*.d directory/pid {pid}`
}

table BadRule   | line: Str                 | message: Str {
  no_kind       | "*.pid"                   | "expected file, link or directory after the pattern"
  unknown_kind  | "*.pid pipe"              | "expected file, link or directory after the pattern"
  slash         | "run/*.pid file"          | "a pattern is for a name, and has no slash"
  no_owner_file | `*.d directory {pid}`     | "say which file holds that, as in directory/pid"
  outside       | `*.d directory/.. {pid}`  | "expected one file's name after directory/"
  nested        | `*.d directory/a/b {pid}` | "expected one file's name after directory/"
  no_template   | "*.d directory/pid"       | `say what that file holds, as in {pid}`
  bad_template  | `*.pid file {host}{pid}`  | "two fields need something between them"
}

test "a mistake names its line" {
  bad = each(BadRule.all)
  expect parse("a file\n\n{bad.line}\n") fails Mistake { line_number: 3, message }
    and message == bad.message
}

test "an invalid pattern is a mistake" { expect parse("!a file") fails Mistake { .. } }

test "any text is read or refused" (text: Text) {
  _ = parse(text) catch Mistake(_) { [] }
}

test "any pattern for a tree is read or refused" (pieces: List<u8>) {
  symbols = ["a", "/", "*", "**", ".", "\{", ",", "}", "[", "]", "!", `\`, "?"]
  pattern = pieces.first_items(12).map(piece => symbols[piece % symbols.size]).join("")
  _ = parse("{pattern} file", allows_paths: true) catch Mistake(_) { [] }
}

test "a pattern fits a name at any depth, or with a slash the whole path" {
  (pattern, fitting, others) = each(
    ("*.pid", "a.pid x/a.pid .x/y/.a.pid", "a.pid/x"),
    ("**", "a a/b", ""),
    ("db/*.pid", "db/a.pid db/.a.pid", "a.pid db/x/a.pid x/db/a.pid"),
    ("**/.git/lock", ".git/lock x/.git/lock x/.y/z/.git/lock", "lock x.git/lock .git/x/lock"),
    ("a/**/b", "a/b a/x/b a/.x/y/b", "ab a/xb x/a/b"),
    ("*/b", "a/b .a/b", "b a/x/b"),
    ("a/**", "a/b a/.b", "a a/b/c"),
    ("**/**", "a a/b/c", ""),
    ("***/b", "a/b", "b a/x/b"),
    (`***\/b`, "a/b", "b a/x/b"),
    (`a\\/b`, `a\/b`, "a/b"),
    ("a**/b", "a/b ax/b", "ab a/x/b"),
    ("a/**.pid", "a/b.pid", "a/x/b.pid"),
    ("x/a?b", "x/a.b", "x/a/b"),
    ("x/a[!c]b", "x/a.b", "x/a/b"),
    (`{a/b,c}.pid`, "a/b.pid c.pid", "x/c.pid"),
    (`a/{**,b/c}`, "a/x a/b/c", "a/x/y"),
  )

  rules = parse("{pattern} file", allows_paths: true)
  for path in fitting.words() { expect find(rules, path, :file) is not none }
  for path in others.words() { expect find(rules, path, :file) is none }
}

test "the first line that fits applies, whichever sort of pattern it has" {
  rules = parse("db/* link\ndb/*.pid file\n*.pid file\nweb/*.pid file", allows_paths: true)
  expect find(rules, "db/a.pid", :file)?.text == "db/*.pid file"
  expect find(rules, "web/a.pid", :file)?.text == "*.pid file"
}

test "a pattern that isn't a plain path below the folder is a mistake" {
  pattern = each(
    "/",
    "/a",
    "a/",
    "**/",
    "a//b",
    ".",
    "..",
    "./a",
    "../a",
    "a/./b",
    "a/..",
    `{a,..}/b`,
    `{a,}/b`,
  )

  expect parse("a file\n{pattern} file", allows_paths: true) fails Mistake { line_number: 2, .. }
}
