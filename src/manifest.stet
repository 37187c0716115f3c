// What the log server says about one robot: its files, and where in them it restarted.
//
// The files, joined end to end, are the robot's log. The search only sees positions in that log, so
// a rotation may fall anywhere, even inside a record.
import json { Json }
import ./search { Span }

part proofs/manifest

// `version` changes whenever the file is replaced.
pub data LogFile { name: Text, version: Text, size: Size }

// The robot's uptime was zero at `at`, and what it logged from then on begins at `offset` in
// `file`.
pub data Restart { at: Moment, file: Text, offset: Size }

// Both lists have the oldest first.
pub data Manifest is Json { files: List<LogFile>, restarts: List<Restart> }

// The part of the log whose timestamps count from `at`.
pub data Startup { at: Moment, span: Span }

// A part of one file.
pub data Piece { file: LogFile, span: Span }

// A file isn't the one that the manifest listed.
pub data Replaced {}

pub table Flaw  | message: LogLine {
  repeated_file | "it lists a file twice"
  too_large     | "its files' sizes add up to more than any disk holds"
  no_restarts   | "it lists no restart"
  stray_restart | "a restart is outside the files that it lists"
  out_of_order  | "its restarts aren't in order"
}

// For claims: the bytes of every version of every file, by name and version, once it's done
// growing.
pub type Stored = Map<(Text, Text), List<u8>>

pub spec fn contents_of(stored: Stored, name: Text, version: Text) -> [u8] {
  stored.get((name, version)) else []
}

pub spec fn are_stored(stored: Stored, files: [LogFile]) -> Bool {
  every file in files {
    file.size <= contents_of(stored, file.name, file.version).size
  }
}

pub spec fn bytes_between(stored: Stored, file: LogFile, start: Int, end: Int) -> [u8] {
  contents = contents_of(stored, file.name, file.version)
  if 0 <= start <= end <= contents.size { contents[start..end] } else { [] }
}

pub spec fn bytes_in(stored: Stored, piece: Piece) -> [u8] {
  bytes_between(stored, piece.file, piece.span.start, piece.span.end)
}

// The robot's log, as far as these files were listed.
pub spec fn log_of(stored: Stored, files: [LogFile]) -> [u8] {
  claim if are_stored(stored, files) { result.size == files.sum(file => file.size) }

  newest = files.last() else return []
  log_of(stored, files[..files.size - 1]) + bytes_between(stored, newest, 0, newest.size)
}

spec fn is_position_of(files: [LogFile], restart: Restart, position: Int) -> Bool {
  files.find_where(file => file.name == restart.file) is some(index)
    and position == files[..index].sum(file => file.size) + restart.offset
}

pub fn Manifest.startups(self) -> List<Startup> {
  // Each startup has its own restart's time, and begins where that restart says.
  claim if succeeds {
    result.size == @restarts.size and every i in 0..result.size {
      result[i].at == @restarts[i].at and is_position_of(@files, @restarts[i], result[i].span.start)
    }
  }

  // No byte belongs to two startups, and none falls between them.
  claim if succeeds {
    every i in 1..result.size { result[i - 1].span.end == result[i].span.start }
  }

  // There's at least one, and the last ends where the log does.
  claim if succeeds {
    result.last() is some(newest) and newest.span.end == @files.sum(file => file.size)
  }

  // They're in order of time, and all inside the log.
  claim if succeeds {
    every i in 1..result.size { result[i - 1].at <= result[i].at }
  }

  claim if succeeds {
    every startup in result { startup.span.end <= @files.sum(file => file.size) }
  }

  if Set.of(@files.map(file => file.name)).size < @files.size { fail Flaw.repeated_file }
  if @restarts.is_empty() { fail Flaw.no_restarts }

  var startups = List<Startup>()
  for index, restart in @restarts {
    invariant startups.size == index
    invariant if 0 < index < @restarts.size {
      is_position_of(@files, @restarts[index], startups[index - 1].span.end)
    }

    next = @restarts.get(index + 1)
    start = @position_of(restart)
    end = if next is some(later) { @position_of(later) } else { total_size(@files) }
    if end < start or (next is some(later) and later.at < restart.at) { fail Flaw.out_of_order }
    startups.push(Startup { at: restart.at, span: Span { start, end } })
  }

  startups
}

fn Manifest.position_of(self, restart: Restart) -> Size {
  index = @files.find_where(file => file.name == restart.file) else fail Flaw.stray_restart
  if restart.offset > @files[index].size { fail Flaw.stray_restart }
  Size.of(total_size(@files[..index]) + restart.offset) else fail Flaw.too_large
}

fn total_size(files: [LogFile]) -> Size {
  var total: Size = 0
  for file in files { total = Size.of(total + file.size) else fail Flaw.too_large }
  total
}

// Returns the parts of files that make up a span of the log, in order.
pub fn Manifest.pieces(self, span: Span) -> List<Piece> {
  claim every stored: Stored {
    log = log_of(stored, @files)
    if are_stored(stored, @files) and span.end <= log.size {
      result.flat_map(piece => bytes_in(stored, piece)) == log[span.start..span.end]
    }
  }

  claim every piece in result {
    @files.has(piece.file) and piece.span.start < piece.span.end <= piece.file.size
  }

  var pieces = List<Piece>(), file_start = 0
  for index, file in @files {
    invariant file_start == @files[..index].sum(each => each.size)
    invariant every stored: Stored {
      if are_stored(stored, @files) {
        pieces.flat_map(piece => bytes_in(stored, piece))
          == log_of(stored, @files[..index])[min(span.start, file_start)..min(span.end, file_start)]
      }
    }

    start = max(span.start - file_start, 0)
    end = min(span.end - file_start, file.size)
    if start < end { pieces.push(Piece { file, span: Span { start, end } }) }
    file_start += file.size
  }

  pieces
}

// Whether the log has only been added to at its end since `earlier`, with no new restart.
pub fn Manifest.continues(self, earlier: Manifest) -> Bool {
  // Every byte of the earlier log is still there, in the same place and the same startup.
  claim every stored: Stored {
    if result and are_stored(stored, @files) {
      log_of(stored, earlier.files).is_prefix_of(log_of(stored, @files))
    }
  }

  claim if result { @restarts == earlier.restarts }

  if @restarts != earlier.restarts or @files.size < earlier.files.size { return false }
  for index, before in earlier.files {
    now = @files[index]
    if now.name != before.name or now.version != before.version or now.size < before.size {
      return false
    }

    // A search of `earlier` went straight from this file's old end to the next file.
    if now.size > before.size and index < earlier.files.size - 1 { return false }
  }

  prove every stored: Stored {
    if are_stored(stored, @files) {
      log_of(stored, earlier.files).is_prefix_of(log_of(stored, @files))
    }
  } by {
    growth_keeps_log(stored, earlier.files, @files)
  }

  true
}
