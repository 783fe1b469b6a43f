// Templates such as `{host}:{pid}`, which say what an application writes in its lock.
import time
import ./verdict { Pid, Signature }

const max_host_bytes = 255  // The limit of a name in the DNS.
const max_time_bytes = 35   // RFC 3339, with nanoseconds and an offset.

// A time that's too long only by its zone's minutes isn't read, but still counts as a way to fit.
// Otherwise its shorter form would seem the only way, and those minutes could pass for a process.
const max_counted_time_bytes = max_time_bytes + ":00".size

const blanks = ascii_set(" \t\r\n")
const digits = ascii_set("0123456789")
const time_bytes = ascii_set("0123456789.:+-TZ")
const host_bytes = ascii_set_where(c => c.is_letter() or c.is_digit() or c is '-' | '.' | '_')

type Field = pid | host | time | anything
type Piece = literal(u8) | blank | field(Field)

pub type Template { pieces: List<Piece> }

pub table Problem | message: Str {
  unknown_field   | "the fields are \{pid}, \{host}, \{time} and \{*}"
  repeated_field  | "\{pid}, \{host} and \{time} may each be used only once"
  adjacent_fields | "two fields need something between them"
}

pub fn Template.parse(text: Str) -> Template {
  var pieces = List<Piece>(), rest = text.bytes.trim()
  while not rest.is_empty() {
    (piece, size) = first_piece(rest)
    if piece is :field(field) {
      if pieces.last() is some(:field(_)) { fail Problem.adjacent_fields }
      if field is not :anything and pieces.has(piece) { fail Problem.repeated_field }
    }

    pieces.push(piece)
    rest = rest[size..]
  }

  Template { pieces }
}

// Returns the piece that `text` begins with, and its size. Braces around anything but a name are
// literal, as they are in JSON.
fn first_piece(text: [u8]) -> (Piece, Size) {
  if blanks.has(text[0]) { return (:blank, text.skip(0, blanks)) }
  if text.starts_with("\{*}") { return (:field(:anything), 3) }
  if text[0] == '{' and text.find('}') is some(end) and end > 1 {
    name = text[1..end]
    if name.all(c => c.is_letter()) {
      field = Field.from_name(name.utf8_lossy()) else fail Problem.unknown_field
      if field is :anything { fail Problem.unknown_field }
      return (:field(field), end + 1)
    }
  }

  (:literal(text[0]), 1)
}

pub fn Template.names_host(self) -> Bool { @pieces.has(:field(:host)) }

// Whether contents that fit could be just the start of another owner's, as 81 is of 812.
pub fn Template.could_go_on(self, contents: [u8]) -> Bool {
  @pieces.last() is some(:field(:pid | :host | :time)) and not contents.ends_with("\n")
}

// Returns what a lock says. It's none unless the contents fit the template in exactly one way,
// since a guess at the process number could condemn a live lock.
pub fn Template.read(self, contents: [u8]) -> Signature? {
  // A host that the template asks for is never dropped, which could make a foreign lock look local.
  claim if result is some(signature) and @names_host() { signature.host is not none }

  text = contents.trim()
  var signature = Signature {}, start = 0
  for index, end in try @only_division(text) {
    part = text[start..end]
    match @pieces[index] {
      :field(:pid) => signature.pid = some(try Pid.of(try part.parse_digits(10)))
      :field(:host) => signature.host = part.utf8_lossy()
      :field(:time) if part.size > max_time_bytes => return none
      :field(:time) => signature.time = some(try parse_time(part))
      :field(:anything) | :literal(_) | :blank => {}
    }

    start = end
  }

  signature
}

// Reads seconds since 1970, or RFC 3339. A fraction of a second is within any margin.
fn parse_time(text: [u8]) -> Moment? {
  (whole, fraction) = text.cut('.')
  seconds = whole.parse_digits(10) else return time.parse(text)
  if fraction is some(part) and not part.all(c => c.is_digit()) { return none }
  if seconds > time.max_millis / 1000 { none } else { Moment.from_seconds(seconds) }
}

// Returns where each piece ends, if there's just one way to divide `text` among the pieces. Anyone
// may have written the text, so this counts the ways and doesn't try them one by one.
fn Template.only_division(self, text: [u8]) -> List<Size>? {
  claim if result is some(ends) { ends.size == @pieces.size }

  // ways[i][at] is the number of ways in which pieces[i..] fit text[at..], and 2 stands for more.
  var ways = List.filled(@pieces.size + 1, List.filled(text.size + 1, u8(0)))
  ways[@pieces.size][text.size] = 1
  for index, piece in reverse @pieces {
    var ways_before: List<Int> = [0]
    for at, count in ways[index + 1] { ways_before.push(ways_before[at] + count) }
    for at in 0..=text.size {
      (first, last) = piece.ends(text, at) else continue
      var count = 0
      if piece is :field(:time) {
        for end in first..=last {
          rest = ways[index + 1][end]
          if count < 2 and rest > 0 and piece.accepts(text[at..end]) { count += rest }
        }
      } else {
        count = ways_before[last + 1] - ways_before[first]
      }

      ways[index][at] = u8(min(count, 2))
    }
  }

  if ways[0][0] != 1 { return none }
  var ends = List<Size>()
  for index, piece in @pieces {
    at = ends.last() else 0
    (first, _) = piece.ends(text, at) else panic("the piece fits")
    var end = first
    while ways[index + 1][end] == 0 or not piece.accepts(text[at..end]) { end += 1 }
    ends.push(end)
  }

  ends
}

// Any other piece can end at each place that `ends` allows.
fn Piece.accepts(self, part: [u8]) -> Bool {
  self is not :field(:time) or parse_time(part) is not none
}

// Returns the first and the last place where the piece may end, if it can start at `at`.
fn Piece.ends(self, text: [u8], at: Size) -> (Size, Size)? {
  match self {
    :literal(byte) => if text.get(at) == byte { (at + 1, at + 1) } else { none }
    :blank => whole_run(text, at, blanks)
    :field(:pid) => whole_run(text, at, digits)
    :field(:host) => part_of_run(text, at, host_bytes, max_host_bytes)
    :field(:time) => part_of_run(text, at, time_bytes, max_counted_time_bytes)
    :field(:anything) => (at, text.size)
  }
}

fn whole_run(text: [u8], at: Size, set: AsciiSet) -> (Size, Size)? {
  if at > 0 and set.has(text[at - 1]) { return none }
  end = text.skip(at, set)
  if end > at { (end, end) } else { none }
}

fn part_of_run(text: [u8], at: Size, set: AsciiSet, max_bytes: Size) -> (Size, Size)? {
  size = text[at..].first_items(max_bytes).skip(0, set)
  if size > 0 { (at + 1, at + size) } else { none }
}
