// What counts as a `{time}` in a lock: seconds since 1970, or RFC 3339.
import time

// Every time is made of these.
pub const bytes = ascii_set("0123456789.:+-TZ")

// The longest that's read is RFC 3339 with nanoseconds and an offset.
const max_read_bytes = 35

// One that's too long only by its zone's minutes isn't read, but still counts as a way to fit a
// template. Otherwise its shorter form would seem the only way, and those minutes could pass for a
// process.
pub const max_bytes = max_read_bytes + ":00".size

pub fn is_time(text: [u8]) -> Bool { text.size <= max_bytes and parse(text) is not none }

// Returns none if it isn't a time, or is too long to be read.
pub fn read(text: [u8]) -> Moment? {
  if text.size <= max_read_bytes { parse(text) } else { none }
}

// A fraction of a second is within any margin, so a count's is dropped.
fn parse(text: [u8]) -> Moment? {
  (whole, fraction) = text.cut('.')
  seconds = whole.parse_digits(10) else return time.parse(text)
  if fraction is some(part) and not part.all(c => c.is_digit()) { return none }
  if seconds > time.max_millis / 1000 { none } else { Moment.from_seconds(seconds) }
}
