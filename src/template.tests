import time

fn reading(template: Str, contents: Str) -> Signature? { Template.parse(template).read(contents) }

const noon = Moment.from_seconds(1_799_236_800)

test "the locks of well-known applications" {
  expect reading(`{pid}`, "       812\n") == Signature { pid: 812 }  // UUCP and X11
  expect reading(`{pid} {*}`, "812\n/var/lib/postgresql\n5432\n") == Signature { pid: 812 }
  expect reading(`{host}-{pid}`, "web-1-812") == Signature { pid: 812, host: "web-1" }  // Chromium
  expect reading(`{*}@{host}.{pid}:{*}`, "zoë@db1.example.812:1799236800")              // Emacs
    == Signature { pid: 812, host: "db1.example" }
  expect reading(`{"pid": {pid}, {*}}`, `{"pid": 812, "job": 4}`) == Signature { pid: 812 }
}

test "a time is seconds since 1970, or RFC 3339" {
  stamp = each("1799236800", "1799236800.25", "2027-01-06T12:00:00Z", "2027-01-06T13:00:00+01:00")
  expect reading(`{host} {time}`, "db1\n{stamp}\n") == Signature { host: "db1", time: noon }
}

test "a time without a zone, or in milliseconds, isn't guessed at" {
  stamp = each("2027-01-06T12:00:00", "1799236800000", "1799236800.T", "-5", "")
  expect reading(`{host} {time}`, "db1 {stamp}") is none
}

test "only a number that a process can have is a process number" {
  expect reading(`{pid}`, "4194304") == Signature { pid: 4_194_304 }
  contents = each("0", "-1", "+7", "4194305", "99999999999999999999999", "7 7", "7x", "7\0")
  expect reading(`{pid}`, contents) is none
}

test "contents that fit in two ways say nothing" {
  expect reading(`{*} {pid} {*}`, "job 7 on") == Signature { pid: 7 }
  expect reading(`{*} {pid} {*}`, "job 7 812 on") is none
  expect reading(`{*}.{host} {pid}`, "a.db1.example 7") is none
}

test "a number is never cut in two" { expect reading(`{pid}2`, "812") is none }

test "mistakes in a template" {
  expect Template.parse(each(`{pdi}`, `{PID}`, `{anything}`)) fails Problem.unknown_field
  expect Template.parse(`{pid} {pid}`) fails Problem.repeated_field
  expect Template.parse(`{host}{pid}`) fails Problem.adjacent_fields
}

table Separator | text: Str {
  colon         | ":"
  dash          | "-"
  dot           | "."
  space         | " "
}

table HostPart | text: Str {
  letter       | "a"
  digit        | "7"
  dash         | "-"
  dot          | "."
}

test "what an application writes is read back" (
  pid: Pid,
  between: Separator,
  parts: List<HostPart>,
) {
  host = "h" + parts.first_items(max_host_bytes - 1).map(part => part.text).join("")
  expect reading("\{host}{between.text}\{pid}", "{host}{between.text}{pid}\n")
    == Signature { pid, host }
  expect reading("\{pid}{between.text}\{host}", "{pid}{between.text}{host}\n")
    == Signature { pid, host }
}

test "any template can be tried on any contents" (pieces: List<Piece>, contents: List<u8>) {
  _ = Template { pieces }.read(contents)
}

fn is_time(part: [u8]) -> Bool {
  (seconds, fraction) = part.cut('.')
  is_count = not seconds.is_empty() and (seconds + (fraction else [])).all(c => c.is_digit())
  is_count or time.parse(part) is not none
}

// Whether `piece` can be just text[start..end], by README.md's table.
fn fits(piece: Piece, text: [u8], start: Size, end: Size) -> Bool {
  part = text[start..end]
  neighbors = text[..start].last_items(1) + text[end..].first_items(1)
  match piece {
    :literal(byte) => part == [byte]
    :blank => not part.is_empty() and part.all(c => c == ' ') and not neighbors.has(' ')
    :field(:pid) =>
      not part.is_empty() and part.all(c => c.is_digit()) and not neighbors.any(c => c.is_digit())
    :field(:host) => not part.is_empty() and not part.any(c => c is ' ' | ':' | '+')
    :field(:time) => is_time(part)
    :field(:anything) => true
  }
}

// Tries every way to divide the text from `start` on, and returns where the pieces end in each.
fn all_divisions(pieces: [Piece], text: [u8], start: Size) -> List<List<Size>> {
  var divisions = List<List<Size>>()
  if pieces.is_empty() {
    if start == text.size { divisions.push([]) }
    return divisions
  }

  for end in start..=text.size {
    if not fits(pieces[0], text, start, end) { continue }
    for rest in all_divisions(pieces[1..], text, end) { divisions.push([end] + rest) }
  }

  divisions
}

// Every text of up to five characters, each a digit, a letter, a dot or a space.
fn small_texts() -> List<Text> {
  var texts: List<Text> = [""], next = 0
  while texts[next].size < 5 {
    for character in ["7", "a", ".", " "] { texts.push(texts[next] + character) }
    next += 1
  }

  texts
}

test "contents are divided just when a plain search finds one way" {
  template = Template.parse(
    each(
      `{pid}`,
      `{pid} {*}`,
      `{*}.{pid}`,
      `{*} {pid} {*}`,
      `{*}.{pid}.{*}`,
      `{host}.{pid}`,
      `{pid}a{host}`,
      `{host}.{time}`,
      `{*}7{*}`,
    )
  )

  for text in small_texts() {
    ways = all_divisions(template.pieces, text, 0)
    expect template.only_division(text) == if ways.size == 1 { ways[0] } else { none }
  }
}

test "an owner is named just when a plain search finds one way, in any order of the fields" {
  stamp = each(
    "1799236800",
    "1799236800.25",
    "2027-01-06T12:00:00Z",
    "2027-01-06T12:00:00.000Z",
    "2027-01-06T13:00:00+01",
    "2027-01-06T17:30:00+05:30",
    "2027-01-06T07:00:00-0500",
    "2027-01-06T07:00:00.000000000-05:00",
  )

  var fields: List<(Str, Str)> = [
    (`{pid}`, "812"),
    (`{time}`, stamp),
    (`{host}`, "db-2.example"),
    (`{*}`, "job"),
  ]
  var chosen = List<(Str, Str)>()
  for left in reverse 2..=4 { chosen.push(fields.remove(each(0..left))) }
  between = each(Separator.all).text
  template = Template.parse(chosen.map(field => field.0).join(between))
  text = chosen.map(field => field.1).join(between)
  written = Signature {
    pid: if template.pieces.has(:field(:pid)) { 812 } else { none },
    host: if template.names_host() { "db-2.example" } else { none },
    time: if template.pieces.has(:field(:time)) { noon } else { none },
  }

  ways = all_divisions(template.pieces, text, 0)
  expect template.read(text) == if ways.size == 1 { written } else { none }
}

test "a zone's minutes are never taken for a process number, however long the time is" {
  stamp = "2027-01-06T17:30:00.{"0".repeat(each(1..20))}+05:30"
  expect reading(`{time}:{pid}:{*}`, "{stamp}:812:job") is none
}
