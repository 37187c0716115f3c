// What it means for a clip to be right, in terms of the whole log's bytes.
part of clip

// Every read so far has given the bytes that this log has there.
pub spec fn reads_match(log: [u8]) -> Bool {
  every read_log(span, _) returned bytes {
    span.end <= log.size and bytes == log[span.start..span.end]
  }
}

spec fn bytes_of(log: [u8], startup: Startup) -> [u8] {
  if startup.span.end <= log.size { log[startup.span.start..startup.span.end] } else { [] }
}

spec fn are_inside(log: [u8], startups: [Startup]) -> Bool {
  every startup in startups { startup.span.end <= log.size }
}

spec fn are_sorted(log: [u8], startups: [Startup]) -> Bool {
  every startup in startups { is_sorted_by_uptime(bytes_of(log, startup)) }
}

spec fn is_in(window: Window, started: Moment, uptime: Duration) -> Bool {
  window.first.micros() <= started.micros() + uptime.micros() <= window.last.micros()
}

spec fn is_genuine(log: [u8], startups: [Startup], entry: Entry) -> Bool {
  startups.get(entry.startup) is some(startup)
    and is_whole(bytes_of(log, startup), entry.record)
    and entry.at.micros() == startup.at.micros() + entry.record.mark.uptime.micros()
}

// None is repeated either.
spec fn are_in_log_order(entries: [Entry]) -> Bool {
  every j in 0..entries.size {
    every i in 0..j {
      entries[i].startup < entries[j].startup
        or (entries[i].startup == entries[j].startup
          and entries[i].record.mark.at < entries[j].record.mark.at)
    }
  }
}

// Whether this startup's records could be in the window, given how far its clock may drift.
spec fn may_reach(startups: [Startup], index: Int, window: Window, tolerance: Tolerance) -> Bool {
  startups.get(index) is some(startup)
    and startup.at <= window.last
    and if startups.get(index + 1) is some(next) { next.at + tolerance.max_drift >= window.first }
}

spec fn has_entry(entries: [Entry], index: Int, at: Int) -> Bool {
  any entry in entries { entry.startup == index and entry.record.mark.at == at }
}

spec fn has_all_of(
  own: [u8],
  started: Moment,
  index: Int,
  window: Window,
  entries: [Entry],
) -> Bool {
  every at in 0..own.size {
    if uptime_at(own, at) is some(uptime) and is_in(window, started, uptime) {
      has_entry(entries, index, at)
    }
  }
}

spec fn has_its_start(
  log: [u8],
  startups: [Startup],
  index: Int,
  window: Window,
  tolerance: Tolerance,
) -> Bool {
  if may_reach(startups, index, window, tolerance)
      and startups[index].span.start == startups[0].span.start {
    search.has_record_before(bytes_of(log, startups[index]), window.first - startups[index].at)
  }
}

spec fn goes_before(log: [u8], startups: [Startup], window: Window, tolerance: Tolerance) -> Bool {
  startups.first() is some(oldest)
    and oldest.at + (if oldest.span.start > 0 { tolerance.max_drift } else { 0s }) < window.first
    and every index in 0..startups.size { has_its_start(log, startups, index, window, tolerance) }
}

spec fn goes_after(log: [u8], startups: [Startup], window: Window) -> Bool {
  startups.last() is some(newest)
    and (newest.at > window.last
      or search.has_record_after(bytes_of(log, newest), window.last - newest.at))
}
