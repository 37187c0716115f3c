// A search takes bytes with no timestamp for a time when the robot logged nothing. This finds the
// cases where they may hide the stop, nearly always from what the search has already downloaded.
import ./clip { Clip }
import ./manifest { LogFile, Manifest }
import ./records
import ./search { Span, Stretch }

pub type Unreadable = gzipped(file: Text) | startup_without_records(restart: Moment)

pub fn describe(reasons: [Unreadable]) -> LogLine {
  var line: LogLine = ""
  for index, reason in reasons {
    line = if index == 0 { reason.message() } else { "{line}; {reason.message()}" }
  }

  line
}

fn Unreadable.message(self) -> LogLine {
  match self {
    :gzipped(file) => "the file {file} is gzipped, and could hold part of the window"
    :startup_without_records(restart) =>
      "the stop's startup, from the restart at {restart}, has lines but no record"
  }
}

// `begun` has the files whose first bytes have been downloaded.
pub data Context { listed: read Manifest, begun: Set<Text> }

const gzip_signature: [u8] = [0x1f, 0x8b]

// Enough of a line to hold its timestamp.
const stamp_bytes = 256

// `read` returns the bytes of a span of the whole log.
pub fn find<E>(
  found: Clip,
  stop: Moment,
  context: Context,
  read: fn(Span) -> List<u8> fails E,
) -> List<Unreadable> {
  var reasons = List<Unreadable>()
  for searched in found.searched {
    for name in gzipped_files(searched.stretch, context, read) {
      reasons.push_unique(:gzipped(name))
    }
  }

  // The search has read all of a startup that has no record.
  if found.searched.last_where(searched => searched.startup.at <= stop) is some(own)
      and own.stretch.first_record is none
      and read(own.startup.span).has('\n') {
    reasons.push(:startup_without_records(own.startup.at))
  }

  reasons
}

// What one file has of a stretch. All positions are in the whole log.
data Part { file: LogFile, file_start: Size, span: Span }

fn parts_of(stretch: Stretch, listed: Manifest) -> List<Part> {
  var parts = List<Part>()
  for piece in listed.pieces(stretch.span) {
    start = parts.last()?.span.end else stretch.span.start
    span = Span { start, end: start + piece.span.size() }
    parts.push(Part { file: piece.file, file_start: start - piece.span.start, span })
  }

  parts
}

// The names of the gzipped files that could hold some of this startup's records in the window.
// That's each one in the stretch, unless a later file there begins before the window. The search
// couldn't see that file's first line, since a gzipped file doesn't end in a newline.
fn gzipped_files<E>(
  stretch: Stretch,
  context: Context,
  read: fn(Span) -> List<u8> fails E,
) -> List<Text> {
  var gzipped = List<Part>(), plain = List<Part>()
  for part in take parts_of(stretch, context.listed) {
    if is_gzipped(part, stretch, context, read) { gzipped.push(part) } else { plain.push(part) }
  }

  first = gzipped.first() else return []
  last_before_window = plain.last_where(part => {
    part.span.start > first.span.start and begins_before_window(part, stretch, read)
  })

  earliest = last_before_window?.span.start else stretch.span.start
  gzipped.filter(part => part.span.start >= earliest).map(part => part.file.name)
}

fn is_gzipped<E>(
  part: Part,
  stretch: Stretch,
  context: Context,
  read: fn(Span) -> List<u8> fails E,
) -> Bool {
  // The search may have begun partway into the first file. If that part is a log, so is the rest,
  // and its first bytes aren't worth a download.
  has_record = stretch.first_record is some(at) and at < part.span.end
  needs_download = not context.begun.has(part.file.name)
  if needs_download and (has_record or is_text(read(part.span))) { return false }

  signature = Span { start: part.file_start, end: part.file_start + gzip_signature.size }
  part.file.size >= gzip_signature.size and read(signature) == gzip_signature
}

fn is_text(bytes: [u8]) -> Bool { not bytes.has(0) and bytes.utf8() is not none }

fn begins_before_window<E>(
  part: Part,
  stretch: Stretch,
  read: fn(Span) -> List<u8> fails E,
) -> Bool {
  opening = read(Span { ..part.span, end: min(part.span.end, part.span.start + stamp_bytes) })
  records.parse_uptime(opening.cut('\n').0) is some(uptime) and stretch.is_before_window(uptime)
}
