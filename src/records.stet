// Finds records in an arbitrary slice of one startup's log.
//
// A record is a line that begins with a timestamp, as in "[  12.500] motor stalled", along with any
// lines after it that have none. A line only counts once its newline is there.

// Where a record begins, and how long after the startup it was written.
pub data Mark { at: Size, uptime: Duration }

pub data Record { mark: Mark, text: List<u8> }

const microsecond_digits = 6

// Reads the timestamp at the start of a line. Anything finer than a microsecond is dropped.
pub fn parse_uptime(line: [u8]) -> Duration? {
  (stamp, some(_)) = (try line.strip_prefix("[")).cut(']') else return none
  (whole, some(fraction)) = stamp.trim_start().cut('.') else return none
  if not fraction.all(byte => byte.is_digit()) { return none }

  digits = fraction.first_items(microsecond_digits)
  micros = (try digits.parse_digits(10)) * 10.pow(microsecond_digits - digits.size)
  whole_micros = try (try whole.parse_digits(10)).checked_mul(1_000_000)
  Duration.checked_from_micros(try whole_micros.checked_add(micros))
}

// Finds the first record that begins at or after `from`. The slice's first byte is taken to begin a
// line, so a slice from the middle of a log has to include the byte before `from`.
pub fn first_mark(slice: [u8], from: Size) -> Mark? {
  for at in from..slice.size {
    if at > 0 and slice[at - 1] != '\n' { continue }
    length = slice[at..].find('\n') else continue
    if parse_uptime(slice[at..at + length]) is some(uptime) { return Mark { at, uptime } }
  }

  none
}

// Returns the records that begin at or after `from`, which is as for `first_mark`. The slice has to
// end where a record begins or where the log ends, or its last record could be missing some lines.
pub fn split(slice: [u8], from: Size) -> List<Record> {
  var found = List<Record>(), next = first_mark(slice, from)
  while next is some(mark) {
    following = first_mark(slice, mark.at + 1)
    end = following?.at else end_of_whole_lines(slice)
    found.push(Record { mark, text: slice[mark.at..end] })
    next = following
  }

  found
}

fn end_of_whole_lines(slice: [u8]) -> Size {
  if slice.find_last('\n') is some(newline) { newline + 1 } else { 0 }
}
