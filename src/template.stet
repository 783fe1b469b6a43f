// Templates such as `{host}:{pid}`, which say what an application writes in its lock.
import ./stated_time
import ./verdict { Pid, Signature }

const max_host_bytes = 255  // The limit of a name in the DNS.

const blanks = ascii_set(" \t\r\n")
const digits = ascii_set("0123456789")
const host_bytes = ascii_set_where(c => c.is_letter() or c.is_digit() or c is '-' | '.' | '_')

type Field = pid | host | time | anything
type Piece = literal(u8) | blank | field(Field)

pub type Template { pieces: List<Piece> }

pub table Problem | message: Str {
  unknown_field   | "the fields are \{pid}, \{host}, \{time} and \{*}"
  repeated_field  | "\{pid}, \{host} and \{time} may each be used only once"
  adjacent_fields | "two fields need something between them"
}

pub fn Template.parse(text: Str) -> Template {
  var pieces = List<Piece>(), rest = text.bytes.trim()
  while not rest.is_empty() {
    (piece, size) = first_piece(rest)
    if piece is :field(field) {
      if pieces.last() is some(:field(_)) { fail Problem.adjacent_fields }
      if field is not :anything and pieces.has(piece) { fail Problem.repeated_field }
    }

    pieces.push(piece)
    rest = rest[size..]
  }

  Template { pieces }
}

// Returns the piece that `text` begins with, and its size. Braces around anything but a name are
// literal, as they are in JSON.
fn first_piece(text: [u8]) -> (Piece, Size) {
  if blanks.has(text[0]) { return (:blank, text.skip(0, blanks)) }
  if text.starts_with("\{*}") { return (:field(:anything), 3) }
  if text[0] == '{' and text.find('}') is some(end) and end > 1 {
    name = text[1..end]
    if name.all(c => c.is_letter()) {
      field = Field.from_name(name.utf8_lossy()) else fail Problem.unknown_field
      if field is :anything { fail Problem.unknown_field }
      return (:field(field), end + 1)
    }
  }

  (:literal(text[0]), 1)
}

pub fn Template.names_host(self) -> Bool { @pieces.has(:field(:host)) }

// Whether contents that fit could be just the start of another owner's, as 81 is of 812.
pub fn Template.could_go_on(self, contents: [u8]) -> Bool {
  @pieces.last() is some(:field(:pid | :host | :time)) and not contents.ends_with("\n")
}

// Returns what a lock says. It's none unless the contents fit the template in exactly one way,
// since a guess at the process number could condemn a live lock.
pub fn Template.read(self, contents: [u8]) -> Signature? {
  // A host that the template asks for is never dropped, which could make a foreign lock look local.
  claim if result is some(signature) and @names_host() { signature.host is not none }

  text = contents.trim()
  var signature = Signature {}, start = 0
  for index, end in try @only_division(text) {
    part = text[start..end]
    match @pieces[index] {
      :field(:pid) => signature.pid = some(try Pid.of(try part.parse_digits(10)))
      :field(:host) => signature.host = part.utf8_lossy()
      :field(:time) => signature.time = some(try stated_time.read(part))
      :field(:anything) | :literal(_) | :blank => {}
    }

    start = end
  }

  signature
}

// Returns where each piece ends, if there's just one way to divide `text` among the pieces. Anyone
// may have written the text, so this counts the ways and doesn't try them one by one.
fn Template.only_division(self, text: [u8]) -> List<Size>? {
  claim if result is some(ends) { ends.size == @pieces.size }

  // ways[i][at] is the number of ways in which pieces[i..] fit text[at..], and 2 stands for more.
  var ways = List.filled(@pieces.size + 1, List.filled(text.size + 1, u8(0)))
  ways[@pieces.size][text.size] = 1
  for index, piece in reverse @pieces {
    next_fit = next_fits(ways[index + 1])
    latest_start = if index == 0 { 0 } else { text.size }  // Nothing precedes the first piece.
    for at in 0..=latest_start {
      (first, last) = piece.ends(text, at) else continue
      var count = 0, end = next_fit[first]
      while end <= last and count < 2 {
        if piece.accepts(text[at..end]) { count += ways[index + 1][end] }
        end = next_fit[end + 1]
      }

      ways[index][at] = u8(min(count, 2))
    }
  }

  if ways[0][0] != 1 { return none }
  var ends = List<Size>()
  for index, piece in @pieces {
    at = ends.last() else 0
    (first, _) = piece.ends(text, at) else panic("the piece fits")
    var end = first
    while ways[index + 1][end] == 0 or not piece.accepts(text[at..end]) { end += 1 }
    ends.push(end)
  }

  ends
}

// For each place, returns the first one from there on that has any ways, or else `ways.size`.
fn next_fits(ways: [u8]) -> List<Int> {
  var fits = List.filled(ways.size + 1, ways.size), nearest = ways.size
  for at, count in reverse ways {
    if count > 0 { nearest = at }
    fits[at] = nearest
  }

  fits
}

// Whether the piece can be just `part`, which ends where `ends` allows. That says all there is to
// say of most pieces, but not every run of a time's bytes is a time.
fn Piece.accepts(self, part: [u8]) -> Bool {
  match self {
    :field(:time) => stated_time.is_time(part)
    :field(:pid | :host | :anything) | :literal(_) | :blank => true
  }
}

// Returns the first and the last place where the piece may end, if it can start at `at`.
fn Piece.ends(self, text: [u8], at: Size) -> (Size, Size)? {
  match self {
    :literal(byte) => if text.get(at) == byte { (at + 1, at + 1) } else { none }
    :blank => whole_run(text, at, blanks)
    :field(:pid) => whole_run(text, at, digits)
    :field(:host) => part_of_run(text, at, host_bytes, max_host_bytes)
    :field(:time) => part_of_run(text, at, stated_time.bytes, stated_time.max_bytes)
    :field(:anything) => (at, text.size)
  }
}

fn whole_run(text: [u8], at: Size, set: AsciiSet) -> (Size, Size)? {
  if at > 0 and set.has(text[at - 1]) { return none }
  end = text.skip(at, set)
  if end > at { (end, end) } else { none }
}

fn part_of_run(text: [u8], at: Size, set: AsciiSet, max_bytes: Size) -> (Size, Size)? {
  size = text[at..].first_items(max_bytes).skip(0, set)
  if size > 0 { (at + 1, at + size) } else { none }
}
