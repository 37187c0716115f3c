// One robot's log on the server, with what has been downloaded from it so far.
import tasks
import ./cache { Cache, downloads_match }
import ./clip { Clip, Margins, Tolerance, Window }
import ./log_server { LogServer }
import ./manifest { Manifest, Replaced, Stored, are_stored, bytes_in, log_of }
import ./search { Span }
import ./unreadable

const max_attempts = 5

// `confirmed` is the manifest that the last search ended with, for the next one to begin with.
pub type RobotLog { server: LogServer, robot: Text, cache: Cache, confirmed: Manifest? }

pub data Damaged { message: LogLine }

pub fn RobotLog.new(server: LogServer, robot: Str) -> RobotLog {
  RobotLog { server, robot, cache: Cache(), confirmed: none }
}

// Starts again whenever a file is replaced, after a pause for the manifest to catch up.
pub fn RobotLog.cut(edit self, stop: Moment, margins: Margins, tolerance: Tolerance) -> Clip {
  // A clip is the last search's, and never one that was given up.
  claim if succeeds { last RobotLog.try_cut returned found and found == result }

  for attempt in 1..max_attempts {
    return @try_cut(stop, margins, tolerance) catch Replaced(_) {
      _ = tasks.sleep(1s * attempt)
      continue
    }
  }

  @try_cut(stop, margins, tolerance)
}

fn RobotLog.try_cut(edit self, stop: Moment, margins: Margins, tolerance: Tolerance) -> Clip {
  // A clip is only given out if, after it was cut, the server still listed the log that it's from.
  claim if succeeds {
    any RobotLog.cut_listed(_, listed, _, _, _) returned found {
      found == result and last LogServer.manifest returned latest and latest.continues(listed)
    }
  }

  claim if succeeds {
    after RobotLog.cut_listed returned _ { LogServer.manifest returned _ }
  }

  claim never uses LogServer.download except [RobotLog.cut_listed]

  listed = @confirmed.take() else @list()
  found = @cut_listed(listed, stop, margins, tolerance) catch Damaged(damaged) {
    @confirm(listed)  // A log that changed during the search may only have looked damaged.
    fail damaged
  }

  @confirm(listed)
  found
}

fn describe(damage: search.Damage, listed: Manifest) -> LogLine {
  match damage {
    :out_of_order(position, lateness) => {
      [piece] = listed.pieces(Span { start: position, end: position + 1 })
        else panic("each byte of the log is in one file")
      place: LogLine = "in {piece.file.name} at byte offset {piece.span.start}"
      seconds = "{lateness.micros() / 1_000_000}.{(lateness.micros() % 1_000_000).zero_pad(6)}"
      amount: LogLine = "by {seconds} s (see --max-disorder)"
      "the log's timestamps go backward where no restart is listed, {place}, {amount}"
    }
    :probe_limit_reached => "a probe read as much as --max-probe allows, and found no timestamp"
  }
}

// No download would notice a file that was replaced after it was last read.
fn RobotLog.confirm(edit self, listed: Manifest) {
  latest = @list()
  if not latest.continues(listed) { fail Replaced {} }
  @confirmed = latest
}

fn RobotLog.cut_listed(
  edit self,
  listed: Manifest,
  stop: Moment,
  margins: Margins,
  tolerance: Tolerance,
) -> Clip {
  window = Window.around(stop, margins)
  found = clip.cut(
    listed.startups(),
    window,
    tolerance,
    span => @read(listed, span),
  ) catch search.Damage(damage) {
    fail Damaged { message: describe(damage, listed) }
  }

  if not found.is_complete() { return found }

  begun = Set.of(listed.files.filter(file => @cache.has_start(file)).map(file => file.name))
  context = unreadable.Context { listed, begun }
  reasons = unreadable.find(found, stop, context, span => @read(listed, span))
  if not reasons.is_empty() { fail Damaged { message: unreadable.describe(reasons) } }
  found
}

// The cache is shown every manifest, since a file that shrinks may have grown back by the next one.
fn RobotLog.list(edit self) -> Manifest {
  listed = @server.manifest(@robot)
  @cache.discard_replaced(listed.files)
  listed
}

fn RobotLog.read(edit self, listed: Manifest, span: Span) -> List<u8> {
  // These are the bytes of the files that are listed, in the versions that are listed.
  claim every stored: Stored {
    if (old @cache).agrees_with(stored) and downloads_match(stored) {
      log = log_of(stored, listed.files)
      @cache.agrees_with(stored)
        and if succeeds and are_stored(stored, listed.files) and span.end <= log.size {
          result == log[span.start..span.end]
        }
    }
  }

  pieces = listed.pieces(span)
  var bytes = List<u8>()
  for index, piece in pieces {
    invariant every stored: Stored {
      if (old @cache).agrees_with(stored) and downloads_match(stored) {
        @cache.agrees_with(stored)
          and bytes == pieces[..index].flat_map(done => bytes_in(stored, done))
      }
    }

    bytes += @cache.read(piece, missing => @server.download(@robot, missing)) catch Replaced(e) {
      @cache.discard_file(piece.file.name)
      fail e
    }
  }

  bytes
}
