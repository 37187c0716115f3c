// Compares the texts of clips, as `Clip.contents` writes them, record by record.
import time
import ./clip { Window }
import ./records

// A record's first line, with its time on the wall clock, and the lines after it.
data SavedRecord { first_line: [u8], other_lines: List<[u8]> }

// Whether `text` has every record that `earlier` has, each with all of its lines. A record that was
// logged twice has to be there twice.
pub fn has_all(text: [u8], earlier: [u8]) -> Bool {
  // Most clips are new or have only grown, and needn't be split into records.
  if earlier.is_empty() or (earlier.ends_with("\n") and text.starts_with(earlier)) { return true }

  present = records_in(text).group_by(record => copy record.first_line)
  records_in(earlier).group_by(record => copy record.first_line).all((first_line, wanted) => {
    present.get(first_line) is some(candidates) and has_in_order(candidates, wanted, has_lines_of)
  })
}

// Leaves out the records that are outside the window, with their lines.
pub fn part_in(window: Window, text: [u8]) -> List<u8> {
  var kept = List<u8>(), is_inside = true, start = 0
  while start < text.size {
    line = text[start..min(start + text[start..].find_or_end('\n') + 1, text.size)]
    if time_of(line) is some(at) { is_inside = window.first <= at <= window.last }
    if is_inside { kept.extend(line) }
    start += line.size
  }

  kept
}

fn has_lines_of(record: SavedRecord, earlier: SavedRecord) -> Bool {
  has_in_order(record.other_lines, earlier.other_lines, (line, wanted) => line == wanted)
}

// Whether each of `wanted` is matched by an item of its own, in the same order.
fn has_in_order<T>(items: [T], wanted: [T], matches: fn(T, T) -> Bool) -> Bool {
  var matched = 0
  for item in items {
    if matched < wanted.size and matches(item, wanted[matched]) { matched += 1 }
  }

  matched == wanted.size
}

// If someone has put other text at the top of a clip, that counts as a record too.
fn records_in(text: [u8]) -> List<SavedRecord> {
  var found = List<SavedRecord>()
  for line in (text.strip_suffix("\n") else text).split('\n') {
    if found.is_empty() or time_of(line) is not none {
      found.push(SavedRecord { first_line: line, other_lines: [] })
    } else {
      found[found.size - 1].other_lines.push(line)
    }
  }

  found
}

// This is none unless the line begins a record.
fn time_of(line: [u8]) -> Moment? {
  (at, some(rest)) = line.cut(' ') else return none
  if records.parse_uptime(rest) is none { return none }
  time.parse(at.utf8_lossy())
}
