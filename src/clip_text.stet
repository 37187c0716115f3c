// Compares the texts of clips, as `Clip.contents` writes them, record by record.
import time
import ./clip { Clip, Window }
import ./records

// A line of a message may quote a clip's line, and the bytes alone can't tell it from a record's
// first. `quotes` has the numbers of such lines, from 0 and in order. If it's none, they aren't
// known, and each of them is taken for a record.
pub data ClipText { bytes: List<u8>, quotes: List<Int>? }

pub fn ClipText.of(found: Clip) -> ClipText {
  claim result.bytes == found.contents()

  var quotes = List<Int>(), number = 0
  for entry in found.entries {
    first = number
    for line in without_last_newline(entry.record.text).split('\n') {
      if number > first and time_of(line) is not none { quotes.push(number) }
      number += 1
    }
  }

  ClipText { bytes: found.contents(), quotes }
}

// `text` has no newline, and begins at `start` in the clip. `time` is none unless the line begins a
// record.
data Line { text: [u8], start: Size, is_quote: Bool, time: Moment? }

type Lines { bytes: [u8], quotes: Set<Int>, start: Size = 0, number: Int = 0 }

fn lines_of(bytes: [u8], take quotes: Set<Int>) -> Lines {
  Lines { bytes: without_last_newline(bytes), quotes }
}

fn ClipText.lines(self) -> Lines { lines_of(@bytes, Set.of(@quotes else [])) }

Lines is Iterator {
  fn next(edit self) -> Line? {
    if @start > @bytes.size { return none }

    text = @bytes[@start..].cut('\n').0
    is_quote = @quotes.has(@number)
    line = Line { text, start: @start, is_quote, time: if is_quote { none } else { time_of(text) } }
    @start += text.size + 1
    @number += 1
    line
  }
}

// A record's first line, with its time on the wall clock, and the lines after it.
data SavedRecord { first_line: [u8], other_lines: List<[u8]> }

// Whether this has every record that `earlier` has, each with all of its lines. A record that was
// logged twice has to be there twice.
pub fn ClipText.has_all(self, earlier: ClipText) -> Bool {
  if earlier.bytes.is_empty() or @bytes == earlier.bytes { return true }

  // Most clips have only grown, and needn't be split into records.
  if earlier.bytes.ends_with("\n")
      and @bytes.starts_with(earlier.bytes)
      and @has_quotes_of(earlier, 0) {
    return true
  }

  // A quote has to be read the same way in both, or it would look lost.
  (own_quotes, earlier_quotes) = match (@quotes, earlier.quotes) {
    (some(own), some(other)) => (Set.of(own), Set.of(other))
    else => (Set<Int>(), Set<Int>())
  }

  present = records_in(@bytes, own_quotes).group_by(record => copy record.first_line)
  records_in(earlier.bytes, earlier_quotes)
    .group_by(record => copy record.first_line)
    .all((first_line, wanted) => {
      present.get(first_line) is some(candidates) and has_in_order(candidates, wanted, has_lines_of)
    })
}

// Whether `part` is a run of this text's lines, and not just of what its messages quote.
pub fn ClipText.contains(self, part: ClipText) -> Bool {
  claim if result { @bytes.contains(part.bytes) }

  // `line` is the number of the line that has the byte at `counted`.
  var from = 0, counted = 0, line = 0
  while from <= @bytes.size and @bytes[from..].find_bytes(part.bytes) is some(offset) {
    start = from + offset
    line += newlines_in(@bytes[counted..start])
    if @has_quotes_of(part, line) { return true }

    counted = start
    from = start + 1
  }

  false
}

// Whether the lines from `first` on have their quotes where `part` does, as far as that's known.
fn ClipText.has_quotes_of(self, part: ClipText, first: Int) -> Bool {
  (some(own), some(wanted)) = (@quotes, part.quotes) else return true
  end = first + newlines_in(part.bytes)
  rest = own[own.partition_point(number => number < first)..]
  rest[..rest.partition_point(number => number < end)].map(number => number - first) == wanted
}

fn newlines_in(bytes: [u8]) -> Int { bytes.count(byte => byte == '\n') }

pub fn ClipText.is_inside(self, window: Window) -> Bool {
  @lines().all(line => if line.time is some(at) { window.has(at) } else { true })
}

// Leaves out the records that are outside the window, with their lines.
pub fn ClipText.part_in(self, window: Window) -> ClipText {
  var kept = List<u8>(), kept_quotes = List<Int>(), kept_lines = 0, is_inside = true
  for line in @lines() {
    if line.time is some(at) { is_inside = window.has(at) }
    if not is_inside { continue }

    if line.is_quote { kept_quotes.push(kept_lines) }
    kept.extend(@bytes[line.start..].first_items(line.text.size + 1))  // with any newline
    kept_lines += 1
  }

  ClipText { bytes: kept, quotes: if @quotes is none { none } else { kept_quotes } }
}

fn has_lines_of(record: SavedRecord, earlier: SavedRecord) -> Bool {
  has_in_order(record.other_lines, earlier.other_lines, (line, wanted) => line == wanted)
}

// Whether each of `wanted` is matched by an item of its own, in the same order.
fn has_in_order<T>(items: [T], wanted: [T], matches: fn(T, T) -> Bool) -> Bool {
  var matched = 0
  for item in items {
    if matched < wanted.size and matches(item, wanted[matched]) { matched += 1 }
  }

  matched == wanted.size
}

// If someone has put other text at the top of a clip, that counts as a record too.
fn records_in(bytes: [u8], take quotes: Set<Int>) -> List<SavedRecord> {
  var found = List<SavedRecord>()
  for line in lines_of(bytes, quotes) {
    if found.is_empty() or line.time is not none {
      found.push(SavedRecord { first_line: line.text, other_lines: [] })
    } else {
      found[found.size - 1].other_lines.push(line.text)
    }
  }

  found
}

fn without_last_newline(text: [u8]) -> [u8] { text.strip_suffix("\n") else text }

// This is none unless the line looks like a record's first.
fn time_of(line: [u8]) -> Moment? {
  (at, some(rest)) = line.cut(' ') else return none
  if records.parse_uptime(rest) is none { return none }
  time.parse(at.utf8_lossy())
}
