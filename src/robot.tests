// A robot for tests. It notes the real time of each record as it writes it, so it knows what a clip
// should hold without searching or parsing anything.
import gzip
import time
import ./manifest { LogFile, Manifest, Restart }

// Tests give times as seconds after 08:00.
pub fn at(second: Int) -> Moment {
  (time.parse("2027-03-01T08:00:00Z") else panic("this is a valid time")) + 1s * second
}

// `packed` is what the server has in place of the text.
pub data File { name: Text, version: Text = `"v1"`, text: Text = "", packed: List<u8>? = none }

pub fn File.gzipped(self) -> File {
  File { ..self, name: "{@name}.gz", packed: gzip.compress(@text) }
}

pub fn File.served(self) -> [u8] {
  if @packed is some(bytes) { bytes } else { @text.bytes }
}

// `position` counts every byte that the robot has written, even those in files that are gone.
pub data Written { second: Int, text: Text, position: Int }

pub data Robot {
  files: List<File> = [File { name: "0.log" }],
  restarts: List<Restart> = [Restart { at: at(0), file: "0.log", offset: 0 }],
  now: Int = 0,
  started: Int = 0,
  written: List<Written> = [],
  rotations: Int = 0,
  dropped_bytes: Int = 0,
}

pub fn Robot.log(edit self, message: Str) {
  record = "[{@now - @started}.000] {message}\n"
  position = @dropped_bytes + @files.sum(file => file.text.size)
  @write(record)
  @written.push(Written { second: @now, text: record, position })
}

pub fn Robot.write(edit self, text: Str) { @files[@files.size - 1].text += text }

// Logs once a second.
pub fn Robot.run_until(edit self, second: Int, message: Str = "driving along aisle 12") {
  while @now < second {
    @log(message)
    @now += 1
  }
}

// The last `carried` bytes go in the new file, as when a log is split by size.
pub fn Robot.rotate(edit self, carried: Size = 0) {
  @rotations += 1
  name = "{@rotations}.log"
  edit full = @files[@files.size - 1]
  text: Text = full.text.last_bytes(carried)
  full.text.truncate(full.text.size - text.size)
  for edit restart in @restarts {
    if restart.file == full.name and restart.offset > full.text.size {
      restart = Restart { ..restart, file: name, offset: restart.offset - full.text.size }
    }
  }

  @files.push(File { name, text })
}

// The file that's being written is never dropped.
pub fn Robot.drop_oldest_file(edit self) {
  if @files.size == 1 { return }
  gone = @files.remove(0)
  @dropped_bytes += gone.text.size
  for edit restart in @restarts {
    if restart.file == gone.name {
      restart = Restart { ..restart, file: @files[0].name, offset: 0 }
    }
  }
}

// `written` and `kept` still have the records that this loses.
pub fn Robot.empty_newest_file(edit self) {
  edit newest = @files[@files.size - 1]
  newest.text = ""
  newest.version += "+"
  for edit restart in @restarts {
    if restart.file == newest.name { restart.offset = 0 }
  }
}

pub fn Robot.restart(edit self) {
  newest = @files[@files.size - 1]
  @restarts.push(Restart { at: at(@now), file: newest.name, offset: newest.text.size })
  @started = @now
}

pub fn Robot.manifest(self) -> Manifest {
  files =
    @files.map(file => LogFile { name: file.name, version: file.version, size: file.served().size })
  Manifest { files, restarts: @restarts }
}

// What a complete clip holds, whether or not the server still has it.
pub fn Robot.expected_clip(self, stop: Int) -> Text { clip_of(@written, stop) }

// The records that the server still has the whole of, along with the byte before each.
pub fn Robot.kept(self) -> List<Written> {
  @written.filter(record => record.position > @dropped_bytes)
}

pub fn clip_of(records: [Written], stop: Int, before: Int = 30, after: Int = 30) -> Text {
  var text = ""
  for record in records {
    if -before <= record.second - stop <= after {
      text += "{at(record.second)}".replace("Z", "000Z ") + record.text
    }
  }

  text
}
