// Finds records in an arbitrary slice of one startup's log.
//
// A record is a line that begins with a timestamp, as in "[  12.500] motor stalled", along with any
// lines after it that have none. A line only counts once its newline is there.

// Where a record begins, and how long after the startup it was written.
pub data Mark { at: Size, uptime: Duration }

pub data Record { mark: Mark, text: List<u8> }

const microsecond_digits = 6

// Where the parts of "[  12.500]" are: its first digit, its dot and its closing bracket.
spec data Stamp { digits: Int, dot: Int, close: Int }

spec fn has_stamp(line: [u8], stamp: Stamp) -> Bool {
  Stamp { digits, dot, close } = stamp
  0 < digits < dot
    and dot + 1 < close < line.size
    and line[0] == '['
    and line[dot] == '.'
    and line[close] == ']'
    and (every at in 1..digits { line[at].is_space() })
    and (every at in digits..dot { '0' <= line[at] <= '9' })
    and (every at in dot + 1..close { '0' <= line[at] <= '9' })
}

spec fn fraction_micros(fraction: [u8]) -> Int {
  place(fraction, 0) * 100_000
    + place(fraction, 1) * 10_000
    + place(fraction, 2) * 1000
    + place(fraction, 3) * 100
    + place(fraction, 4) * 10
    + place(fraction, 5)
}

spec fn place(fraction: [u8], index: Int) -> Int { Int(fraction.get(index) else '0') - '0' }

// Reads the timestamp at the start of a line. Anything finer than a microsecond is dropped.
pub fn parse_uptime(line: [u8]) -> Duration? {
  // A timestamp is read as the time that it spells, unless that's over 36,000 years.
  claim every stamp: Stamp {
    if has_stamp(line, stamp) {
      seconds = value_of_digits(line[stamp.digits..stamp.dot], 10)
      micros = seconds * 1_000_000 + fraction_micros(line[stamp.dot + 1..stamp.close])
      if result is some(uptime) { uptime.micros() == micros } else { micros > 1 << 60 }
    }
  }

  // Nothing else is taken for one.
  claim if result is not none {
    any stamp: Stamp { has_stamp(line, stamp) }
  }

  claim never panics
  claim terminates

  (inside, some(_)) = (try line.strip_prefix("[")).cut(']') else return none
  trimmed = inside.trim_start()
  (whole, some(fraction)) = trimmed.cut('.') else return none
  spec seen = Stamp {
    digits: inside.size + 1 - trimmed.size,
    dot: inside.size - fraction.size,
    close: inside.size + 1,
  }

  // A line can only be read as a timestamp in one way.
  prove every stamp: Stamp {
    if has_stamp(line, stamp) { stamp == seen }
  }

  prove whole == line[seen.digits..seen.dot] and fraction == line[seen.dot + 1..seen.close]
  if not fraction.all(byte => byte.is_digit()) { return none }

  digits = fraction.first_items(microsecond_digits)
  proof fraction_is_scaled(fraction, digits)
  micros = (try digits.parse_digits(10)) * 10.pow(microsecond_digits - digits.size)
  whole_micros = try (try whole.parse_digits(10)).checked_mul(1_000_000)
  prove has_stamp(line, seen)
  Duration.checked_from_micros(try whole_micros.checked_add(micros))
}

// The timestamp of the record that begins at this position, if one does. The limit on size is that
// of any list that code can be given.
pub spec fn uptime_at(log: [u8], at: Int) -> Duration? {
  if at < 0 or at >= log.size or log.size > 1 << 48 { return none }
  if at > 0 and log[at - 1] != '\n' { return none }
  length = log[at..].find('\n') else return none
  parse_uptime(log[at..at + length])
}

pub spec fn is_first(log: [u8], from: Int, found: Mark?) -> Bool {
  (if found is some(mark) { from <= mark.at and uptime_at(log, mark.at) == mark.uptime })
    and every at in from..(found?.at else log.size) { uptime_at(log, at) is none }
}

pub spec fn is_whole(log: [u8], record: Record) -> Bool {
  uptime_at(log, record.mark.at) == record.mark.uptime
    and is_whole_at(log, record.mark.at, record.text)
}

// The text is a run of the log's whole lines, and stops only at the next record or the log's end.
pub spec fn is_whole_at(log: [u8], start: Int, text: [u8]) -> Bool {
  end = start + text.size
  0 <= start < end <= log.size
    and text == log[start..end]
    and log[end - 1] == '\n'
    and (every at in start + 1..end { uptime_at(log, at) is none })
    and (uptime_at(log, end) is not none or every at in end..log.size { log[at] != '\n' })
}

pub spec fn has_record_at(found: [Record], at: Int) -> Bool {
  any record in found { record.mark.at == at }
}

// They're in the log's order, with no repeats.
pub spec fn are_ascending(found: [Record]) -> Bool {
  every j in 0..found.size {
    every i in 0..j { found[i].mark.at < found[j].mark.at }
  }
}

// Finds the first record that begins at or after `from`. The slice's first byte is taken to begin a
// line, so a slice from the middle of a log has to include the byte before `from`.
pub fn first_mark(slice: [u8], from: Size) -> Mark? {
  claim is_first(slice, from, result)

  for at in from..slice.size {
    invariant every passed in from..at { uptime_at(slice, passed) is none }

    if at > 0 and slice[at - 1] != '\n' { continue }
    length = slice[at..].find('\n') else continue
    if parse_uptime(slice[at..at + length]) is some(uptime) { return Mark { at, uptime } }
  }

  none
}

// Returns the records that begin at or after `from`, which is as for `first_mark`. The slice has to
// end where a record begins or where the log ends, or its last record could be missing some lines.
pub fn split(slice: [u8], from: Size) -> List<Record> {
  claim every record in result { from <= record.mark.at and is_whole(slice, record) }
  claim every at in from..slice.size {
    if uptime_at(slice, at) is not none { has_record_at(result, at) }
  }

  claim are_ascending(result)

  var found = List<Record>(), next = first_mark(slice, from)
  while next is some(mark) {
    invariant if next is some(ahead) {
      from <= ahead.at and uptime_at(slice, ahead.at) == ahead.uptime
    }

    invariant every record in found {
      from <= record.mark.at < (next?.at else slice.size) and is_whole(slice, record)
    }

    invariant every at in from..(next?.at else slice.size) {
      if uptime_at(slice, at) is not none { has_record_at(found, at) }
    }

    following = first_mark(slice, mark.at + 1)
    end = following?.at else end_of_whole_lines(slice)
    found.push(Record { mark, text: slice[mark.at..end] })
    next = following
  }

  found
}

fn end_of_whole_lines(slice: [u8]) -> Size {
  if slice.find_last('\n') is some(newline) { newline + 1 } else { 0 }
}

// A record that's seen in a slice is a record of the log. One that the log has is seen in the
// slice, unless its first line runs past the slice's end.
pub proof fn slice_agrees(log: [u8], start: Int, end: Int, at: Int) {
  require 0 <= start <= at < end <= log.size <= 1 << 48, start == 0 or start < at
  claim if end == log.size or log[at..end].has('\n') {
    uptime_at(log[start..end], at - start) == uptime_at(log, at)
  } else {
    uptime_at(log[start..end], at - start) is none
  }
}

proof fn fraction_is_scaled(fraction: [u8], digits: [u8]) {
  require every byte in fraction { '0' <= byte <= '9' }
  require digits == fraction[..min(fraction.size, 6)]
  claim value_of_digits(digits, 10) * 10.power(6 - digits.size) == fraction_micros(fraction)

  claim value_of_digits(digits, 10) < 1_000_000
}
