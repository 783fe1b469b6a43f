// The administrator's description of each application's locks, with a line for each:
//
//     *.pid          file           {pid}
//     SingletonLock  link           {host}-{pid}
//     *.lock.d       directory/pid  {pid}
import glob
import system { FileKind }
import ./template { Template }

pub type Shape =
  | bare(FileKind)  // It says nothing about its owner, so whatever it holds is ignored.
  | file(Template)
  | link(Template)
  | directory(owner_file: Text, Template)

// A rule fits whatever any of its patterns matches.
pub data Rule { text: Text, patterns: List<glob.Pattern>, shape: Shape }

pub data Mistake { line_number: Int, message: Text }

type Invalid { message: Text }

// A pattern may have a slash only if `allows_paths`, as it is for `-r` and `--only`.
pub fn parse(text: Str, allows_paths: Bool = false) -> List<Rule> {
  var rules = List<Rule>()
  for index, line in text.lines() {
    if line.is_blank() or line.trim().starts_with("#") { continue }
    rule = parse_rule(line.trim(), allows_paths) catch e {
      message = match e {
        Invalid(invalid) => invalid.message
        template.Problem(problem) => copy problem.message
        glob.Error(error) => "the pattern is invalid: {error}"
      }

      fail Mistake { line_number: index + 1, message }
    }

    rules.push(rule)
  }

  rules
}

fn parse_rule(line: Str, allows_paths: Bool) -> Rule {
  (names, rest) = first_word(line)
  (kind, contents) = first_word(rest)
  Rule {
    text: line.words().list().join(" "),
    patterns: parse_pattern(names, allows_paths),
    shape: parse_shape(kind, contents),
  }
}

fn parse_pattern(text: Str, allows_paths: Bool) -> List<glob.Pattern> {
  if allows_paths {
    check_parts(text)
  } else if text.contains("/") {
    fail Invalid { message: "a pattern is for a name, and has no slash" }
  }

  options = glob.Options {}
  whole = glob.Pattern.read(text, options)
  if not text.contains("/") { return [whole] }

  // The "./" keeps a choice that has no slash of its own from fitting at any depth.
  choices = glob.expand_braces(text, options.max_expanded_bytes) else panic("they were just read")
  choices.map(choice => {
    path = with_plain_slashes(choice)
    check_parts(path)
    glob.Pattern.read("./{with_single_stars(path)}", options)
  })
}

// A slash still divides a path if a backslash escapes it.
fn with_plain_slashes(pattern: Str) -> Text {
  pattern.split_text(`\\`).map(piece => piece.replace(`\/`, "/")).join(`\\`)
}

fn check_parts(pattern: Str) {
  if pattern.starts_with("/") or pattern.ends_with("/") {
    fail Invalid { message: "a pattern can't begin or end with a slash" }
  }

  if pattern.split('/').any(part => part is "" | "." | "..") {
    fail Invalid { message: "a pattern can't have an empty, . or .. part" }
  }
}

// Only `**/` may match a slash, but glob would also let a final `**` or a longer run of stars.
fn with_single_stars(pattern: Str) -> Text {
  parts = pattern.split('/').list()
  var kept = List<Text>()
  for at, part in parts {
    is_any_folders = part == "**" and at + 1 < parts.size
    kept.push(if part.trim_chars("*").is_empty() and not is_any_folders { "*" } else { part })
  }

  kept.join("/")
}

// Returns the first word, and what follows the blanks after it.
fn first_word(text: Str) -> (Str, Str) {
  word = text.words().first() else ""
  (word, text[word.size..].trim())
}

fn parse_shape(kind: Str, contents: Str) -> Shape {
  is_bare = contents.is_empty()
  match kind {
    "file" => if is_bare { :bare(:file) } else { :file(Template.parse(contents)) }
    "link" => if is_bare { :bare(:link) } else { :link(Template.parse(contents)) }
    "directory" if is_bare => :bare(:folder)
    "directory" => fail Invalid { message: "say which file holds that, as in directory/pid" }
    else => {
      owner_file = kind.strip_prefix("directory/")
        else fail Invalid { message: "expected file, link or directory after the pattern" }
      if owner_file is "" | "." | ".." or owner_file.contains("/") {
        fail Invalid { message: "expected one file's name after directory/" }
      }

      if is_bare {
        fail Invalid { message: "say what that file holds, as in \{pid}" }
      }

      :directory(owner_file, Template.parse(contents))
    }
  }
}

pub fn Shape.kind(self) -> FileKind {
  match self {
    :bare(kind) => kind
    :file(_) => :file
    :link(_) => :link
    :directory(_, _) => :folder
  }
}

fn Rule.fits(self, path: Str) -> Bool { @patterns.any(pattern => pattern.matches(path)) }

// Returns the first rule for that path and kind, or failing that, the first for that path.
pub fn find(rules: [Rule], path: Str, kind: FileKind) -> read Rule? {
  rules.first_where(rule => rule.shape.kind() == kind and rule.fits(path))
    else rules.first_where(rule => rule.fits(path))
}
