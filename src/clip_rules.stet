// What it means for a clip to be right, in terms of the whole log's bytes.
part of clip

// Every read so far has given the bytes that this log has there.
spec fn reads_match(log: [u8]) -> Bool { search.reads_match(log, 0) }

// Each entry is a whole record in the window, with its own startup's time. If no record is too
// late, none is missed, and the clip covers each end if the log goes past it, and only then.
spec fn is_cut_from(
  clip: Clip,
  log: [u8],
  startups: [Startup],
  window: Window,
  tolerance: Tolerance,
) -> Bool {
  (every entry in clip.entries {
    window.first <= entry.at <= window.last and is_genuine(log, startups, entry)
  })
    and are_in_log_order(clip.entries)
    and if are_in_order(log, startups, tolerance) {
      (every i in 0..startups.size {
        if may_reach(startups, i, window, tolerance) {
          has_all_of(bytes_of(log, startups[i]), startups[i], i, window, clip.entries)
        }
      })
        and clip.covers_start == goes_before(log, startups, window, tolerance)
        and clip.covers_end == goes_after(log, startups, window, tolerance)
    }
}

spec fn bytes_of(log: [u8], startup: Startup) -> [u8] {
  if startup.span.end <= log.size { log[startup.span.start..startup.span.end] } else { [] }
}

spec fn are_inside(log: [u8], startups: [Startup]) -> Bool {
  every startup in startups { startup.span.end <= log.size }
}

spec fn are_in_order(log: [u8], startups: [Startup], tolerance: Tolerance) -> Bool {
  every startup in startups { is_in_order(bytes_of(log, startup), tolerance.max_disorder) }
}

spec fn is_in(window: Window, started: Moment, uptime: Duration) -> Bool {
  window.first.micros() <= started.micros() + uptime.micros() <= window.last.micros()
}

// The log's first line is never taken for a record, since its beginning may have been dropped.
spec fn is_genuine(log: [u8], startups: [Startup], entry: Entry) -> Bool {
  startups.get(entry.startup) is some(startup)
    and startup.span.start + entry.record.mark.at > 0
    and is_whole(bytes_of(log, startup), entry.record)
    and entry.at.micros() == startup.at.micros() + entry.record.mark.uptime.micros()
}

// None is repeated either.
spec fn are_in_log_order(entries: [Entry]) -> Bool {
  every j in 0..entries.size {
    every i in 0..j {
      entries[i].startup < entries[j].startup
        or (entries[i].startup == entries[j].startup
          and entries[i].record.mark.at < entries[j].record.mark.at)
    }
  }
}

// Whether this startup's records could be in the window, given how far its clock may drift.
spec fn may_reach(startups: [Startup], index: Int, window: Window, tolerance: Tolerance) -> Bool {
  startups.get(index) is some(startup)
    and startup.at <= window.last
    and if startups.get(index + 1) is some(next) { next.at + tolerance.max_drift >= window.first }
}

spec fn has_entry(entries: [Entry], index: Int, at: Int) -> Bool {
  any entry in entries { entry.startup == index and entry.record.mark.at == at }
}

spec fn has_all_of(
  own: [u8],
  startup: Startup,
  index: Int,
  window: Window,
  entries: [Entry],
) -> Bool {
  every at in 0..own.size {
    if uptime_at(own, at) is some(uptime) and is_in(window, startup.at, uptime) {
      startup.span.start + at == 0 or has_entry(entries, index, at)
    }
  }
}

// A startup that begins where the log does may have lost older records, which are only known to be
// before the window if one that's left is more than `max_disorder` before it.
spec fn has_its_start(
  log: [u8],
  startups: [Startup],
  index: Int,
  window: Window,
  tolerance: Tolerance,
) -> Bool {
  if may_reach(startups, index, window, tolerance)
      and startups[index].span.start == startups[0].span.start {
    search.has_record_before(
      bytes_of(log, startups[index]),
      window.first - startups[index].at,
      tolerance.max_disorder,
    )
  }
}

spec fn goes_before(log: [u8], startups: [Startup], window: Window, tolerance: Tolerance) -> Bool {
  startups.first() is some(oldest)
    and oldest.at + (if oldest.span.start > 0 { tolerance.max_drift } else { 0s }) < window.first
    and every index in 0..startups.size { has_its_start(log, startups, index, window, tolerance) }
}

spec fn goes_after(log: [u8], startups: [Startup], window: Window, tolerance: Tolerance) -> Bool {
  startups.last() is some(newest)
    and (newest.at > window.last
      or search.has_record_after(
        bytes_of(log, newest),
        newest.span.start,
        window.last - newest.at,
        tolerance.max_disorder,
      ))
}

// `written` is all that a startup ever logs. The server may have dropped its first `lost` bytes, if
// it begins where the log does, and may not have its end yet, if it's the newest.
spec fn is_all_written(
  written: [u8],
  lost: Int,
  log: [u8],
  startups: [Startup],
  index: Int,
) -> Bool {
  startups.get(index) is some(startup)
    and 0 <= lost <= written.size - startup.span.size()
    and written[lost..lost + startup.span.size()] == bytes_of(log, startup)
    and (lost == 0 or startup.span.start == startups[0].span.start)
    and (lost + startup.span.size() == written.size or index == startups.size - 1)
}

spec fn is_within_drift(
  startups: [Startup],
  index: Int,
  uptime: Duration,
  tolerance: Tolerance,
) -> Bool {
  if startups.get(index) is some(startup) and startups.get(index + 1) is some(next) {
    startup.at.micros() + uptime.micros() <= next.at.micros() + tolerance.max_drift.micros()
  }
}

// A complete clip has the whole of every record that the robot wrote in its window, however much of
// the log has been dropped or is still to come.
pub proof fn complete_clip_lacks_nothing(
  clip: Clip,
  log: [u8],
  startups: [Startup],
  window: Window,
  tolerance: Tolerance,
  index: Int,
  written: [u8],
  lost: Int,
  at: Int,
  uptime: Duration,
) {
  require is_cut_from(clip, log, startups, window, tolerance), clip.is_complete()
  require are_inside(log, startups), are_in_order(log, startups, tolerance)
  require is_all_written(written, lost, log, startups, index),
    is_in_order(written, tolerance.max_disorder)
  require uptime_at(written, at) == uptime
  require 0 <= index < startups.size, is_in(window, startups[index].at, uptime)
  require startups[0].span.start <= startups[index].span.start
  require is_within_drift(startups, index, uptime, tolerance)
  claim any entry in clip.entries {
    entry.startup == index
      and entry.at.micros() == startups[index].at.micros() + uptime.micros()
      and is_whole_at(written, at, entry.record.text)
  }

  startup = startups[index]
  end = lost + startup.span.size()
  first = window.first - startup.at
  last = window.last - startup.at
  search.window_is_in_slice(
    written, lost, end, startup.span.start, first, last, tolerance.max_disorder, at, uptime,
  )
  prove has_entry(clip.entries, index, at - lost)
}
