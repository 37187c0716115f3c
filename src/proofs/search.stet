// Why what the search learns from slices is true of the whole log.
part of search

spec fn passes_within(log: [u8], uptime: Duration, start: Int, end: Int) -> Bool {
  (start == 0 or any at in 0..log.size { uptime_at(log, at) is some(found) and found <= uptime })
    and if is_sorted_by_uptime(log) {
      (every at in 0..start {
        if uptime_at(log, at) is some(found) { found <= uptime }
      })
        and every at in end..log.size {
          if uptime_at(log, at) is some(found) { found > uptime }
        }
    }
}

spec fn is_boundary(log: [u8], at: Int) -> Bool { at == log.size or uptime_at(log, at) is not none }

spec fn are_all_in(log: [u8], span: Span, found: [Record]) -> Bool {
  (every record in found { is_whole(log, record) }) and every at in span.start..span.end {
    if uptime_at(log, at) is not none { has_record_at(found, at) }
  }
}

spec fn is_moved(record: Record, distance: Int, moved: Record) -> Bool {
  moved.mark.at == record.mark.at + distance
    and moved.mark.uptime == record.mark.uptime
    and moved.text == record.text
}

proof fn first_in_slice(log: [u8], start: Int, end: Int, from: Int, found: Mark?) {
  require 0 <= start <= from <= log.size <= 1 << 48,
    start <= end <= log.size,
    start == 0 or start < from
  require is_first(log[start..end], from - start, found)
  claim if found is some(mark) {
    is_first(log, from, Mark { ..mark, at: start + mark.at })
  } else {
    end < log.size or is_first(log, from, none)
  }

  if found is some(mark) {
    records.slice_agrees(log, start, end, start + mark.at)
    prove every at in from..start + mark.at { uptime_at(log, at) is none } by {
      prove log[at..end][start + mark.at - 1 - at] == '\n'
      records.slice_agrees(log, start, end, at)
    }
  } else if end == log.size {
    prove every at in from..end { uptime_at(log, at) is none } by {
      records.slice_agrees(log, start, end, at)
    }
  }
}

proof fn agrees_up_to_boundary(log: [u8], start: Int, end: Int, at: Int) {
  require 0 <= start <= at < end <= log.size <= 1 << 48,
    start == 0 or start < at,
    is_boundary(log, end)
  claim uptime_at(log[start..end], at - start) == uptime_at(log, at)

  prove end == log.size or log[at..end][end - 1 - at] == '\n'

  records.slice_agrees(log, start, end, at)
}

proof fn whole_in_slice(log: [u8], start: Int, end: Int, record: Record, moved: Record) {
  require 0 <= start <= end <= log.size <= 1 << 48, start == 0 or record.mark.at > 0
  require is_boundary(log, end), is_whole(log[start..end], record), is_moved(record, start, moved)
  claim is_whole(log, moved)

  after = moved.mark.at + moved.text.size
  agrees_up_to_boundary(log, start, end, moved.mark.at)
  prove every at in moved.mark.at + 1..after { uptime_at(log, at) is none } by {
    agrees_up_to_boundary(log, start, end, at)
  }

  if after < end {
    agrees_up_to_boundary(log, start, end, after)
    prove log[start..end][end - 1 - start] == log[end - 1]
    prove every at in after..end { log[start..end][at - start] == log[at] }
  }
}

proof fn all_in_slice(log: [u8], start: Int, span: Span, in_slice: [Record], in_log: [Record]) {
  require 0 <= start <= span.start <= span.end <= log.size <= 1 << 48,
    start == 0 or start < span.start
  require is_boundary(log, span.end), in_slice.size == in_log.size
  require every i in 0..in_log.size { is_moved(in_slice[i], start, in_log[i]) }
  require every record in in_slice {
    span.start - start <= record.mark.at and is_whole(log[start..span.end], record)
  }

  require every at in span.start - start..span.end - start {
    if uptime_at(log[start..span.end], at) is not none { has_record_at(in_slice, at) }
  }

  claim are_all_in(log, span, in_log)

  prove every i in 0..in_log.size { is_whole(log, in_log[i]) } by {
    whole_in_slice(log, start, span.end, in_slice[i], in_log[i])
  }

  prove every at in span.start..span.end {
    if uptime_at(log, at) is not none { has_record_at(in_log, at) }
  } by {
    agrees_up_to_boundary(log, start, span.end, at)
    prove has_record_at(in_slice, at - start)
    prove every i in 0..in_slice.size {
      if in_slice[i].mark.at == at - start { in_log[i].mark.at == at and has_record_at(in_log, at) }
    }
  }
}
