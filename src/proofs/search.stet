// Why what the search learns from slices is true of the whole log.
part of search

spec fn passes_within(
  log: [u8],
  uptime: Duration,
  max_disorder: Disorder,
  start: Int,
  end: Int,
) -> Bool {
  (start == 0 or any at in 1..log.size { uptime_at(log, at) is some(found) and found <= uptime })
    and ((every at in end..log.size { uptime_at(log, at) is none })
      or any at in 1..log.size { uptime_at(log, at) is some(found) and found > uptime })
    and if is_in_order(log, max_disorder) {
      (every at in 0..start {
        if uptime_at(log, at) is some(found) {
          found.micros() <= uptime.micros() + max_disorder.micros()
        }
      })
        and every at in end..log.size {
          if uptime_at(log, at) is some(found) {
            found.micros() > uptime.micros() - max_disorder.micros()
          }
        }
    }
}

spec fn is_boundary(log: [u8], at: Int) -> Bool { at == log.size or uptime_at(log, at) is not none }

spec fn are_all_in(log: [u8], span: Span, found: [Record]) -> Bool {
  (every record in found { is_whole(log, record) }) and every at in span.start..span.end {
    if uptime_at(log, at) is not none { has_record_at(found, at) }
  }
}

spec fn is_moved(record: Record, distance: Int, moved: Record) -> Bool {
  moved.mark.at == record.mark.at + distance
    and moved.mark.uptime == record.mark.uptime
    and moved.text == record.text
}

proof fn first_in_slice(log: [u8], start: Int, end: Int, from: Int, found: Mark?) {
  require 0 <= start <= from <= log.size <= 1 << 48,
    start <= end <= log.size,
    start == 0 or start < from
  require is_first(log[start..end], from - start, found)
  claim if found is some(mark) {
    is_first(log, from, Mark { ..mark, at: start + mark.at })
  } else {
    end < log.size or is_first(log, from, none)
  }
}

proof fn all_in_slice(log: [u8], start: Int, span: Span, in_slice: [Record], in_log: [Record]) {
  require 0 <= start <= span.start <= span.end <= log.size <= 1 << 48,
    start == 0 or start < span.start
  require is_boundary(log, span.end), in_slice.size == in_log.size
  require every i in 0..in_log.size { is_moved(in_slice[i], start, in_log[i]) }
  require every record in in_slice {
    span.start - start <= record.mark.at and is_whole(log[start..span.end], record)
  }

  require every at in span.start - start..span.end - start {
    if uptime_at(log[start..span.end], at) is not none { has_record_at(in_slice, at) }
  }

  claim are_all_in(log, span, in_log)

  prove every i in 0..in_log.size { is_whole(log, in_log[i]) }
}

// A slice of a log that goes past both ends of a window has the whole of each record in it.
pub proof fn window_is_in_slice(
  log: [u8],
  start: Int,
  end: Int,
  origin: Int,
  first: Duration,
  last: Duration,
  max_disorder: Disorder,
  at: Int,
  uptime: Duration,
) {
  require 0 <= start <= end <= log.size,
    is_in_order(log, max_disorder),
    is_in_order(log[start..end], max_disorder)
  require start == 0 or has_record_before(log[start..end], first, max_disorder)
  require end == log.size or has_record_after(log[start..end], origin, last, max_disorder)
  require uptime_at(log, at) == uptime, first <= uptime <= last
  claim uptime_at(log[start..end], at - start) == uptime
  claim every text: List<u8> {
    if is_whole_at(log[start..end], at - start, text) { is_whole_at(log, at, text) }
  }

  slice = log[start..end]
  prove every p in start..end {
    if start == 0 or start < p {
      if end == log.size or log[p..end].has('\n') {
        uptime_at(slice, p - start) == uptime_at(log, p)
      } else {
        uptime_at(slice, p - start) is none
      }
    }
  }
}
