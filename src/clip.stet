// Cuts the minute around a stop out of a robot's log, across all the startups that it touches.
import time
import ./manifest { Startup }
import ./search { ProbeBytes, Span }

const margin: Duration = 30s

// Both ends are included.
pub data Window { first: Moment, last: Moment }

pub fn Window.around(stop: Moment) -> Window {
  Window { first: stop - margin, last: stop + margin }
}

// A robot's uptime drifts from the wall clock, so a startup's last records can have times after the
// next restart. `max_drift` is how far after it they're looked for.
pub data Tolerance { max_drift: Duration, max_probe_bytes: ProbeBytes }

// A record, with its timestamp translated to the wall clock.
pub data Entry { at: Moment, text: List<u8> }

// A record exactly at an edge doesn't cover that edge, since others that tie with it may have been
// rotated away, or may not be written yet.
pub data Clip { entries: List<Entry>, covers_start: Bool, covers_end: Bool }

pub fn Clip.is_complete(self) -> Bool { @covers_start and @covers_end }

// `read` returns the bytes of a span of the whole log.
pub fn cut<E>(
  startups: [Startup],
  window: Window,
  tolerance: Tolerance,
  read: fn(Span) -> List<u8> fails E,
) -> Clip {
  require not startups.is_empty()
  claim if succeeds {
    every entry in result.entries { window.first <= entry.at <= window.last }
  }

  // Any bytes before the first restart belong to a startup that isn't listed, and have no times.
  unlisted_reach = if startups[0].span.start > 0 { tolerance.max_drift } else { 0s }
  covers_start = startups[0].at + unlisted_reach < window.first

  var clip = Clip { entries: [], covers_start, covers_end: true }
  for index, startup in startups {
    next = startups.get(index + 1)
    if startup.at > window.last { continue }
    if next is some(later) and later.at + tolerance.max_drift < window.first { continue }

    found = search_startup(startup, window, tolerance.max_probe_bytes, read)

    // Several startups may begin where the log does, if their older files are gone.
    may_have_lost_start = startup.span.start == startups[0].span.start
    if may_have_lost_start and not found.has_earlier { clip.covers_start = false }
    if next is none and not found.has_later { clip.covers_end = false }

    for record in found.records {
      clip.entries.push(Entry { at: startup.at + record.mark.uptime, text: record.text })
    }
  }

  clip
}

// The search is only shown this startup's bytes, so it can't take another startup's record, or join
// one to a line that a power cut left unfinished.
fn search_startup<E>(
  startup: Startup,
  window: Window,
  max_probe_bytes: ProbeBytes,
  read: fn(Span) -> List<u8> fails E,
) -> search.Excerpt {
  query = search.Query {
    log_size: startup.span.size(),
    first: window.first - startup.at,
    last: window.last - startup.at,
    max_probe_bytes,
  }

  origin = startup.span.start
  search.excerpt(query, span => read(Span { start: origin + span.start, end: origin + span.end }))
}

// Each record is unchanged, after its time on the wall clock.
pub fn Clip.contents(self) -> List<u8> {
  @entries.flat_map(entry => concat(["{with_microseconds(entry.at)} ", entry.text]))
}

// `time.format` varies its number of digits, which would leave the messages out of line.
fn with_microseconds(at: Moment) -> Text {
  formatted = time.format(at)
  "{formatted.cut('.').0}.{at.micros().floor_mod(1_000_000).zero_pad(6)}Z"
}
