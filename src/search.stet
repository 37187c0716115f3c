// Finds the records between two uptimes in one startup's log, while reading as little of it as it
// can. Positions count from the startup's first byte, except in the spans that `read` is asked for,
// which are of the whole log.
import ./records {
  Mark, Record, are_ascending, has_record_at, is_first, is_whole, is_whole_at, uptime_at,
}

part proofs/search

// The bytes from `start` up to, but not including, `end`.
pub data Span { start: Size, end: Size } where start <= end

pub fn Span.size(self) -> Size { @end - @start }

pub type ProbeBytes = Int where it >= 1, "has to be at least 1"

// How late a record may be: how far its timestamp may be below the highest one before it.
pub type Disorder = Duration where it >= 0s, "can't be negative"

pub data Query {
  origin: Size = 0,  // where the startup begins in the whole log
  log_size: Size,
  first: Duration,
  last: Duration,
  max_disorder: Disorder = 0s,
  // Without this, a probe into a log in some other format would download all of it.
  max_probe_bytes: ProbeBytes,
} where first <= last

// Nothing that's wanted comes before a record below `low`, or after one above `high`.
fn Query.low(self) -> Duration { @first - @max_disorder }
fn Query.high(self) -> Duration { @last + @max_disorder }

// The records that were asked for, and whether the log has any that are more than `max_disorder` to
// either side of them. If an older file is gone, the whole log's first line may be the tail of a
// message that quotes a timestamp. So it's never among the records, and no startup's first line
// counts as an earlier one.
pub data Excerpt { records: List<Record>, has_earlier: Bool, has_later: Bool, stretch: Stretch }

// The part of the whole log that could hold records in the window, all of which the search has
// read. It runs from the last record that's more than `max_disorder` before the window to the next
// that's more than that after it, or else to the startup's ends.
pub data Stretch {
  span: Span,
  first_record: Size?,        // where the first record is that begins in it or at its end
  lowest_in_order: Duration,  // A timestamp below this is later than is allowed, anywhere in it.
  low: Duration,              // `Query.low`
}

// Whether a line in the stretch that has this timestamp shows that nothing before it is in the
// window. One that's out of order doesn't, as it may be the tail of a message that quotes one.
pub fn Stretch.is_before_window(self, uptime: Duration) -> Bool {
  @lowest_in_order <= uptime < @low
}

// `position` is where in the whole log a record begins that's later than is allowed.
pub type Damage = out_of_order(position: Size, lateness: Duration) | probe_limit_reached

// A probe begins with enough for a few ordinary lines, and doubles that until it finds a record.
const first_probe_bytes = 256

// Reading a span this small costs less than another round trip to halve it.
const narrow_enough = 4096

// These bytes are at `origin` in the whole log, going by every read among them so far.
pub spec fn reads_match(log: [u8], origin: Int) -> Bool {
  every read_span(span, _) returned bytes {
    if origin <= span.start and span.end <= origin + log.size {
      bytes == log[span.start - origin..span.end - origin]
    }
  }
}

spec fn is_searching(log: [u8], query: Query) -> Bool {
  log.size == query.log_size and reads_match(log, query.origin)
}

// No record is more than `max_disorder` late.
pub spec fn is_in_order(log: [u8], max_disorder: Disorder) -> Bool {
  every later in 0..log.size {
    every earlier in 0..later {
      if uptime_at(log, earlier) is some(a) and uptime_at(log, later) is some(b) {
        a.micros() - b.micros() <= max_disorder.micros()
      }
    }
  }
}

// The log's first line is left out, as for an Excerpt.
pub spec fn has_record_before(log: [u8], first: Duration, max_disorder: Disorder) -> Bool {
  any at in 1..log.size {
    uptime_at(log, at) is some(uptime) and first.micros() - uptime.micros() > max_disorder.micros()
  }
}

// So is the whole log's, for a startup that begins at `origin` in it.
pub spec fn has_record_after(
  log: [u8],
  origin: Int,
  last: Duration,
  max_disorder: Disorder,
) -> Bool {
  any at in 0..log.size {
    origin + at > 0
      and uptime_at(log, at) is some(uptime)
      and uptime.micros() - last.micros() > max_disorder.micros()
  }
}

pub fn excerpt<E>(query: Query, read: fn(Span) -> List<u8> fails E) -> Excerpt {
  // Each record is in the window, and is a whole record of the log. None is repeated or moved.
  claim if succeeds {
    every record in result.records { query.first <= record.mark.uptime <= query.last }
  }

  claim every log: List<u8> {
    if succeeds and is_searching(log, query) {
      every record in result.records { is_whole(log, record) }
    }
  }

  claim if succeeds {
    every record in result.records { query.origin + record.mark.at > 0 }
  }

  claim if succeeds { are_ascending(result.records) }

  // No other record in the window is missed, however many tie at its edges or lie between.
  claim every log: List<u8> {
    if succeeds and is_searching(log, query) and is_in_order(log, query.max_disorder) {
      every at in 0..log.size {
        if uptime_at(log, at) is some(uptime) and query.first <= uptime <= query.last {
          query.origin + at == 0 or has_record_at(result.records, at)
        }
      }
    }
  }

  // It says that the log goes past an edge if it does, and only then.
  claim every log: List<u8> {
    if succeeds and is_searching(log, query) {
      if result.has_earlier { has_record_before(log, query.first, query.max_disorder) }
    }
  }

  claim every log: List<u8> {
    if succeeds and is_searching(log, query) and is_in_order(log, query.max_disorder) {
      result.has_earlier == has_record_before(log, query.first, query.max_disorder)
        and result.has_later == has_record_after(log, query.origin, query.last, query.max_disorder)
    }
  }

  // What lies outside this log belongs to other startups.
  claim before read_span(span, _) {
    query.origin <= span.start and span.end <= query.origin + query.log_size
  }

  var seen = List<Mark>()
  opening = narrow(query, query.low() - 1us, edit seen, read)
  closing = narrow(query, query.high(), edit seen, read)

  // The last record that's wanted may go on past `closing`, so read up to the next one.
  beyond = probe(query, closing.end, read)

  // A stray timestamp that misled the search is at one end of what it found, and only looks out of
  // order beside the record on its far side. So look at one more record at each end.
  if beyond is some(mark) {
    seen.push(mark)
    if probe(query, mark.at + 1, read) is some(following) { seen.push(following) }
  }

  // However late they are, the records that are wanted all begin from `opening` to `closing`.
  prove every log: List<u8> {
    if is_searching(log, query) and is_in_order(log, query.max_disorder) {
      every at in 0..log.size {
        if uptime_at(log, at) is some(uptime) and query.first <= uptime <= query.last {
          opening.start <= at < closing.end
        }
      }
    }
  }

  start = step_back(query, opening.start, read)
  nearby = read_records(query, Span { start, end: beyond?.at else query.log_size }, read)
    .filter(record => query.origin + record.mark.at > 0)
  if find_too_late(seen + nearby.map(record => record.mark), query.max_disorder) is some(late) {
    fail Damage.out_of_order(query.origin + late.mark.at, late.lateness)
  }

  Excerpt {
    has_earlier: opening.start > 0
      or nearby.any(record => record.mark.at > 0 and record.mark.uptime < query.low()),
    has_later: beyond is not none or nearby.any(record => record.mark.uptime > query.high()),
    records: nearby.filter(record => query.first <= record.mark.uptime <= query.last),
    stretch: stretch_among(query, nearby, beyond),
  }
}

// `beyond` is the record after those that are `nearby`.
fn stretch_among(query: Query, nearby: [Record], beyond: Mark?) -> Stretch {
  opening = nearby.find_last_where(record => record.mark.uptime < query.low())
  earlier = opening.map(index => nearby[index].mark)
  rest = nearby[(opening else 0)..]
  later = rest.first_where(record => record.mark.uptime > query.high())?.mark else beyond
  Stretch {
    span: query.in_whole_log(earlier?.at else 0, later?.at else query.log_size),
    first_record: (rest.first()?.mark else beyond).map(mark => query.origin + mark.at),
    lowest_in_order: (earlier?.uptime else 0s) - query.max_disorder,
    low: query.low(),
  }
}

// Returns a small span in which the log passes `uptime`: records that begin before the span are no
// later than that, and those that begin after it are later, give or take `max_disorder`. Each
// record that it meets joins `seen`.
fn narrow<E>(
  query: Query,
  uptime: Duration,
  edit seen: List<Mark>,
  read: fn(Span) -> List<u8> fails E,
) -> Span {
  claim if succeeds { min(1, query.log_size) <= result.end <= query.log_size }
  claim every log: List<u8> {
    if succeeds and is_searching(log, query) {
      passes_within(log, uptime, query.max_disorder, result.start, result.end)
    }
  }

  var start: Size = 0, end: Size = query.log_size
  while end - start > narrow_enough {
    // Each halving keeps the part in which the log passes `uptime`.
    invariant every log: List<u8> {
      if is_searching(log, query) { passes_within(log, uptime, query.max_disorder, start, end) }
    }

    middle = dividing_point(Span { start, end })
    found = probe(query, middle, read)
    if found is some(mark) { seen.push(mark) }
    if found is some(mark) and mark.uptime <= uptime { start = middle } else { end = middle }
  }

  Span { start, end }
}

// Probes read from a power of two past the span's start, and not from its exact middle. Searches
// for nearby times then make the same probes even if the log has grown, and can share their
// downloads.
fn dividing_point(span: Span) -> Size {
  origin = byte_before(span.start) + 1
  var step = 1
  while origin + 2 * step < span.end { step *= 2 }
  origin + step
}

// Finds the first record that begins at or after `from`.
fn probe<E>(query: Query, from: Size, read: fn(Span) -> List<u8> fails E) -> Mark? {
  require from <= query.log_size
  claim if succeeds and result is some(mark) { mark.at < query.log_size }
  claim every log: List<u8> {
    if succeeds and is_searching(log, query) { is_first(log, from, result) }
  }

  start = byte_before(from)
  var length = min(first_probe_bytes, query.max_probe_bytes)
  loop {
    end = min(start + length, query.log_size)
    slice = read_span(query.in_whole_log(start, end), read)
    found = records.first_mark(slice, from - start)
    prove every log: List<u8> {
      if is_searching(log, query) {
        if found is some(mark) {
          is_first(log, from, Mark { ..mark, at: start + mark.at })
        } else {
          end < log.size or is_first(log, from, none)
        }
      }
    } by {
      first_in_slice(log, start, end, from, found)
    }

    if found is some(mark) { return Mark { ..mark, at: start + mark.at } }
    if end == query.log_size { return none }
    if length == query.max_probe_bytes { fail Damage.probe_limit_reached }
    length = min(length * 2, query.max_probe_bytes)
  }
}

// Returns where a record begins shortly before `position`, or 0 if none does.
fn step_back<E>(query: Query, position: Size, read: fn(Span) -> List<u8> fails E) -> Size {
  require position <= query.log_size
  claim if succeeds { result <= position }

  var distance = first_probe_bytes
  while distance < position {
    found = probe(query, position - distance, read)
    if found is some(mark) and mark.at < position { return mark.at }
    distance *= 2
  }

  0
}

// Returns the records that begin in a span, which ends where a record begins or the log ends.
fn read_records<E>(query: Query, span: Span, read: fn(Span) -> List<u8> fails E) -> List<Record> {
  claim if succeeds { are_ascending(result) }
  claim every log: List<u8> {
    if succeeds and is_searching(log, query) and is_boundary(log, span.end) {
      are_all_in(log, span, result)
    }
  }

  start = byte_before(span.start)
  slice = read_span(query.in_whole_log(start, span.end), read)
  in_slice = records.split(slice, span.start - start)
  in_log = in_slice.map(record => Record {
    ..record,
    mark: Mark { ..record.mark, at: start + record.mark.at },
  })

  prove every log: List<u8> {
    if is_searching(log, query) and is_boundary(log, span.end) { are_all_in(log, span, in_log) }
  } by {
    all_in_slice(log, start, span, in_slice, in_log)
  }

  in_log
}

fn Query.in_whole_log(self, start: Size, end: Size) -> Span {
  Span { start: @origin + start, end: @origin + end }
}

// Every read goes through here, so that the claims can speak of them.
fn read_span<E>(span: Span, read: fn(Span) -> List<u8> fails E) -> List<u8> {
  bytes = read(span)
  if bytes.size != span.size() { panic("a read gives all of its span or fails") }
  bytes
}

// Only the byte before a position can tell whether a line begins there.
fn byte_before(position: Size) -> Size { max(position - 1, 0) }

data Late { mark: Mark, lateness: Duration }

// Finds the first mark in the log that's more than `max_disorder` below one before it.
fn find_too_late(marks: [Mark], max_disorder: Disorder) -> Late? {
  claim if result is some(Late { mark, lateness }) {
    marks.has(mark) and lateness > max_disorder and any other in marks {
      other.at <= mark.at and other.uptime - mark.uptime == lateness
    }
  }

  // None before it is too late, and none at all if it finds none.
  claim every later in marks {
    every earlier in marks {
      if earlier.at < later.at and earlier.uptime - later.uptime > max_disorder {
        result is some(late) and late.mark.at <= later.at
      }
    }
  }

  ordered = marks.sorted_by(mark => mark.at)
  var highest = (try ordered.first()).uptime
  for index, mark in ordered {
    invariant any i in 0..max(index, 1) { ordered[i].uptime == highest }
    invariant every i in 0..index { ordered[i].uptime <= highest }
    invariant every j in 0..index {
      every i in 0..j { ordered[i].uptime - ordered[j].uptime <= max_disorder }
    }

    lateness = highest - mark.uptime
    if lateness > max_disorder { return Late { mark, lateness } }
    highest = max(highest, mark.uptime)
  }

  none
}
