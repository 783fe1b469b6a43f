// The administrator's description of each application's locks, with a line for each:
//
//     *.pid          file           {pid}
//     SingletonLock  link           {host}-{pid}
//     *.lock.d       directory/pid  {pid}
import glob
import system { FileKind }
import ./template { Template }

pub type Shape =
  | bare(FileKind)  // It says nothing about its owner, so whatever it holds is ignored.
  | file(Template)
  | link(Template)
  | directory(owner_file: Text, Template)

pub data Rule { text: Text, pattern: glob.Pattern, shape: Shape }

pub data Mistake { line_number: Int, message: Text }

type Invalid { message: Text }

pub fn parse(text: Str) -> List<Rule> {
  var rules = List<Rule>()
  for index, line in text.lines() {
    if line.is_blank() or line.trim().starts_with("#") { continue }
    rule = parse_rule(line.trim()) catch e {
      message = match e {
        Invalid(invalid) => invalid.message
        template.Problem(problem) => copy problem.message
        glob.Error(error) => "the pattern is invalid: {error}"
      }

      fail Mistake { line_number: index + 1, message }
    }

    rules.push(rule)
  }

  rules
}

fn parse_rule(line: Str) -> Rule {
  (names, rest) = first_word(line)
  (kind, contents) = first_word(rest)
  if names.contains("/") {
    fail Invalid { message: "a pattern is for a name, and has no slash" }
  }

  Rule {
    text: line.words().list().join(" "),
    pattern: glob.Pattern.read(names, glob.Options {}),
    shape: parse_shape(kind, contents),
  }
}

// Returns the first word, and what follows the blanks after it.
fn first_word(text: Str) -> (Str, Str) {
  word = text.words().first() else ""
  (word, text[word.size..].trim())
}

fn parse_shape(kind: Str, contents: Str) -> Shape {
  is_bare = contents.is_empty()
  match kind {
    "file" => if is_bare { :bare(:file) } else { :file(Template.parse(contents)) }
    "link" => if is_bare { :bare(:link) } else { :link(Template.parse(contents)) }
    "directory" if is_bare => :bare(:folder)
    "directory" => fail Invalid { message: "say which file holds that, as in directory/pid" }
    else => {
      owner_file = kind.strip_prefix("directory/")
        else fail Invalid { message: "expected file, link or directory after the pattern" }
      if owner_file is "" | "." | ".." or owner_file.contains("/") {
        fail Invalid { message: "expected one file's name after directory/" }
      }

      if is_bare {
        fail Invalid { message: "say what that file holds, as in \{pid}" }
      }

      :directory(owner_file, Template.parse(contents))
    }
  }
}

pub fn Shape.kind(self) -> FileKind {
  match self {
    :bare(kind) => kind
    :file(_) => :file
    :link(_) => :link
    :directory(_, _) => :folder
  }
}

// Returns the first rule for that name and kind, or failing that, the first for that name.
pub fn find(rules: [Rule], name: Str, kind: FileKind) -> read Rule? {
  rules.first_where(rule => rule.shape.kind() == kind and rule.pattern.matches(name))
    else rules.first_where(rule => rule.pattern.matches(name))
}
