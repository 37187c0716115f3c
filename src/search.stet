// Finds the records between two uptimes in one startup's log, while reading as little of it as it
// can. Positions count from the startup's first byte, and `read` returns the bytes of a span.
import ./records { Mark, Record }

// The bytes from `start` up to, but not including, `end`.
pub data Span { start: Size, end: Size } where start <= end

pub fn Span.size(self) -> Size { @end - @start }

pub type ProbeBytes = Int where it >= 1, "has to be at least 1"

pub data Query {
  log_size: Size,
  first: Duration,
  last: Duration,
  // Without this, a probe into a log in some other format would download all of it.
  max_probe_bytes: ProbeBytes,
}

// The records that were asked for, and whether the log has any on either side of them.
pub data Excerpt { records: List<Record>, has_earlier: Bool, has_later: Bool }

pub table Damage | message: LogLine {
  out_of_order   | "the log's timestamps go backward where no restart is listed"
  no_record      | "a probe read as much as --max-probe allows, and found no timestamp"
}

// A probe begins with enough for a few ordinary lines, and doubles that until it finds a record.
const first_probe_bytes = 256

// Reading a span this small costs less than another round trip to halve it.
const narrow_enough = 4096

pub fn excerpt<E>(query: Query, read: fn(Span) -> List<u8> fails E) -> Excerpt {
  var seen = List<Mark>()
  opening = narrow(query, query.first - 1us, edit seen, read)
  closing = narrow(query, query.last, edit seen, read)

  // The last record that's wanted may go on past `closing`, so read up to the next one.
  beyond = probe(query, closing.end, read)
  if beyond is some(mark) { seen.push(mark) }
  nearby = read_records(Span { start: opening.start, end: beyond?.at else query.log_size }, read)

  if not is_in_order(seen + nearby.map(record => record.mark)) { fail Damage.out_of_order }

  Excerpt {
    has_earlier: opening.start > 0 or nearby.any(record => record.mark.uptime < query.first),
    has_later: beyond is not none or nearby.any(record => record.mark.uptime > query.last),
    records: nearby.filter(record => query.first <= record.mark.uptime <= query.last),
  }
}

// Returns a small span in which the log passes `uptime`: records that begin before the span are no
// later than that, and those that begin after it are later. Each record that it meets joins `seen`.
fn narrow<E>(
  query: Query,
  uptime: Duration,
  edit seen: List<Mark>,
  read: fn(Span) -> List<u8> fails E,
) -> Span {
  var start: Size = 0, end: Size = query.log_size
  while end - start > narrow_enough {
    middle = dividing_point(Span { start, end })
    found = probe(query, middle, read)
    if found is some(mark) { seen.push(mark) }
    if found is some(mark) and mark.uptime <= uptime { start = middle } else { end = middle }
  }

  Span { start, end }
}

// Probes read from a power of two past the span's start, and not from its exact middle. Searches
// for nearby times then make the same probes even if the log has grown, and can share their
// downloads.
fn dividing_point(span: Span) -> Size {
  origin = byte_before(span.start) + 1
  var step = 1
  while origin + 2 * step < span.end { step *= 2 }
  origin + step
}

// Finds the first record that begins at or after `from`.
fn probe<E>(query: Query, from: Size, read: fn(Span) -> List<u8> fails E) -> Mark? {
  start = byte_before(from)
  var length = min(first_probe_bytes, query.max_probe_bytes)
  loop {
    end = min(start + length, query.log_size)
    if records.first_mark(read(Span { start, end }), from - start) is some(mark) {
      return Mark { ..mark, at: start + mark.at }
    }

    if end == query.log_size { return none }
    if length == query.max_probe_bytes { fail Damage.no_record }
    length = min(length * 2, query.max_probe_bytes)
  }
}

// Returns the records that begin in a span, which ends where a record begins or the log ends.
fn read_records<E>(span: Span, read: fn(Span) -> List<u8> fails E) -> List<Record> {
  start = byte_before(span.start)
  records.split(read(Span { start, end: span.end }), span.start - start)
    .map(record => Record { ..record, mark: Mark { ..record.mark, at: start + record.mark.at } })
}

// Only the byte before a position can tell whether a line begins there.
fn byte_before(position: Size) -> Size { max(position - 1, 0) }

fn is_in_order(marks: [Mark]) -> Bool {
  marks.sorted_by(mark => mark.at).map(mark => mark.uptime).is_sorted()
}
