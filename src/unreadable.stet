// A search takes bytes with no timestamp for a time when the robot logged nothing. This finds the
// cases where they may hide the stop, nearly always from what the search has already downloaded.
import ./clip { Clip, Searched }
import ./manifest { LogFile, Manifest }
import ./records
import ./search { Span }

pub type Unreadable = gzipped(file: Text) | startup_without_records(restart: Moment)

pub fn describe(reasons: [Unreadable]) -> LogLine {
  var line: LogLine = ""
  for index, reason in reasons {
    line = if index == 0 { reason.message() } else { "{line}; {reason.message()}" }
  }

  line
}

fn Unreadable.message(self) -> LogLine {
  match self {
    :gzipped(file) => "the file {file} is gzipped, and could hold part of the window"
    :startup_without_records(restart) =>
      "the stop's startup, from the restart at {restart}, has lines but no record"
  }
}

// `begun` has the files whose first bytes have been downloaded.
pub data Context { listed: read Manifest, begun: Set<Text> }

const gzip_signature: [u8] = [0x1f, 0x8b]

// Enough of a line to hold its timestamp.
const stamp_bytes = 256

// `read` returns the bytes of a span of the whole log.
pub fn find<E>(
  found: Clip,
  stop: Moment,
  context: Context,
  read: fn(Span) -> List<u8> fails E,
) -> List<Unreadable> {
  var reasons = List<Unreadable>()
  for searched in found.searched {
    for name in gzipped_files(searched, context, read) { reasons.push_unique(:gzipped(name)) }
  }

  // The search has read all of a startup that has no record.
  if found.searched.last_where(searched => searched.startup.at <= stop) is some(own)
      and own.stretch.first_record is none
      and read(own.startup.span).has('\n') {
    reasons.push(:startup_without_records(own.startup.at))
  }

  reasons
}

// The names of the gzipped files that could hold some of this startup's records in the window.
fn gzipped_files<E>(
  searched: Searched,
  context: Context,
  read: fn(Span) -> List<u8> fails E,
) -> List<Text> {
  var names = List<Text>(), start = searched.stretch.span.start
  for piece in context.listed.pieces(searched.stretch.span) {
    span = Span { start, end: start + piece.span.size() }
    start = span.end

    // The search began partway into the first file. If that part is a log, so is the rest.
    is_worth_reading = context.begun.has(piece.file.name)
      or (not (searched.stretch.first_record is some(at) and at < span.end)
        and not is_text(read(span)))
    if is_worth_reading and is_gzipped(piece.file, span.start - piece.span.start, read) {
      names.push(piece.file.name)
    } else if not names.is_empty() {
      // A gzipped file doesn't end in a newline, so the search didn't see the line after it.
      line = read(Span { ..span, end: min(span.end, span.start + stamp_bytes) }).cut('\n').0
      if records.parse_uptime(line) is some(uptime) and searched.stretch.is_before_window(uptime) {
        names.clear()
      }
    }
  }

  names
}

// The file begins at `origin` in the whole log.
fn is_gzipped<E>(file: LogFile, origin: Size, read: fn(Span) -> List<u8> fails E) -> Bool {
  file.size >= gzip_signature.size
    and read(Span { start: origin, end: origin + gzip_signature.size }) == gzip_signature
}

fn is_text(bytes: [u8]) -> Bool { not bytes.has(0) and bytes.utf8() is not none }
