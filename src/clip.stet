// Cuts the window around a stop out of a robot's log, across all the startups that it touches.
import time
import ./manifest { Startup }
import ./records { Record, are_ascending, has_record_at, is_whole, is_whole_at, uptime_at }
import ./search { Disorder, ProbeBytes, Span, is_in_order }

part clip_rules, proofs/clip

pub type Margin = Duration where 0s <= it <= 1h, "has to be from 0s to 1h"

// How far a window reaches to either side of its stop.
pub data Margins { before: Margin, after: Margin }

// Both ends are included.
pub data Window { first: Moment, last: Moment }

pub fn Window.around(stop: Moment, margins: Margins) -> Window {
  // The stop itself is always in its window.
  claim result.first <= stop <= result.last

  Window { first: stop - margins.before, last: stop + margins.after }
}

pub fn Window.has(self, at: Moment) -> Bool { @first <= at <= @last }

// A robot's uptime drifts from the wall clock, so a startup's last records can have times after the
// next restart. `max_drift` is how far after it they're looked for.
pub data Tolerance { max_drift: Duration, max_disorder: Disorder, max_probe_bytes: ProbeBytes }

// A record of the startup that has this index, with its timestamp translated to the wall clock.
pub data Entry { at: Moment, startup: Size, record: Record }

// A startup that could reach the window, and where in it the window's records could be.
pub data Searched { startup: Startup, stretch: search.Stretch }

// A record that's no more than `max_disorder` past an edge doesn't cover that edge, since others
// inside the window may have come before it and been rotated away, or may not be written yet.
pub data Clip {
  entries: List<Entry>,
  covers_start: Bool,
  covers_end: Bool,
  searched: List<Searched>,
}

pub fn Clip.is_complete(self) -> Bool { @covers_start and @covers_end }

// `read` returns the bytes of a span of the whole log.
pub fn cut<E>(
  startups: [Startup],
  window: Window,
  tolerance: Tolerance,
  read: fn(Span) -> List<u8> fails E,
) -> Clip {
  require not startups.is_empty()
  claim if succeeds {
    every entry in result.entries { window.first <= entry.at <= window.last }
  }

  claim every log: List<u8> {
    if succeeds and reads_match(log) and are_inside(log, startups) {
      is_cut_from(result, log, startups, window, tolerance)
    }
  }

  // Any bytes before the first restart belong to a startup that isn't listed, and have no times.
  unlisted_reach = if startups[0].span.start > 0 { tolerance.max_drift } else { 0s }
  covers_start = startups[0].at + unlisted_reach < window.first

  var clip = Clip { entries: [], covers_start, covers_end: true, searched: [] }
  for index, startup in startups {
    invariant every entry in clip.entries {
      entry.startup < index and window.first <= entry.at <= window.last
    }

    invariant are_in_log_order(clip.entries)
    invariant every log: List<u8> {
      if reads_match(log) and are_inside(log, startups) {
        is_cut_before(index, covers_start, clip, log, startups, window, tolerance)
      }
    }

    next = startups.get(index + 1)
    if startup.at > window.last { continue }
    if next is some(later) and later.at + tolerance.max_drift < window.first { continue }

    found = search_startup(startup, window, tolerance, read)
    clip.searched.push(Searched { startup, stretch: found.stretch })

    // Several startups may begin where the log does, if their older files are gone.
    may_have_lost_start = startup.span.start == startups[0].span.start
    if may_have_lost_start and not found.has_earlier { clip.covers_start = false }
    if next is none and not found.has_later { clip.covers_end = false }

    clip.entries += found.records.map(record => Entry {
      at: startup.at + record.mark.uptime,
      startup: index,
      record,
    })
  }

  clip
}

// The search is only shown this startup's bytes, so it can't take another startup's record, or join
// one to a line that a power cut left unfinished.
fn search_startup<E>(
  startup: Startup,
  window: Window,
  tolerance: Tolerance,
  read: fn(Span) -> List<u8> fails E,
) -> search.Excerpt {
  claim if succeeds {
    are_ascending(result.records) and every record in result.records {
      startup.span.start + record.mark.at > 0 and is_in(window, startup.at, record.mark.uptime)
    }
  }

  claim every log: List<u8> {
    if succeeds and reads_match(log) and startup.span.end <= log.size {
      every record in result.records { is_whole(bytes_of(log, startup), record) }
    }
  }

  claim every log: List<u8> {
    own = bytes_of(log, startup)
    if succeeds
        and reads_match(log)
        and startup.span.end <= log.size
        and is_in_order(own, tolerance.max_disorder) {
      (every at in 0..own.size {
        if uptime_at(own, at) is some(uptime) and is_in(window, startup.at, uptime) {
          startup.span.start + at == 0 or has_record_at(result.records, at)
        }
      })
        and result.has_earlier
          == search.has_record_before(own, window.first - startup.at, tolerance.max_disorder)
        and result.has_later == search.has_record_after(
          own,
          startup.span.start,
          window.last - startup.at,
          tolerance.max_disorder,
        )
    }
  }

  query = search.Query {
    origin: startup.span.start,
    log_size: startup.span.size(),
    first: window.first - startup.at,
    last: window.last - startup.at,
    max_disorder: tolerance.max_disorder,
    max_probe_bytes: tolerance.max_probe_bytes,
  }

  search.excerpt(query, read)
}

// Each record is unchanged, after its time on the wall clock.
pub fn Clip.contents(self) -> List<u8> {
  @entries.flat_map(entry => concat(["{with_microseconds(entry.at)} ", entry.record.text]))
}

// `time.format` varies its number of digits, which would leave the messages out of line.
fn with_microseconds(at: Moment) -> Text {
  formatted = time.format(at)
  "{formatted.cut('.').0}.{at.micros().floor_mod(1_000_000).zero_pad(6)}Z"
}
