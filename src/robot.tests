// A robot for tests. It notes the real time of each record as it writes it, so it knows what a clip
// should hold without searching or parsing anything.
import time
import ./manifest { LogFile, Manifest, Restart }

// Tests give times as seconds after 08:00.
pub fn at(second: Int) -> Moment {
  (time.parse("2027-03-01T08:00:00Z") else panic("this is a valid time")) + 1s * second
}

pub data File { name: Text, version: Text = `"v1"`, text: Text = "" }

pub data Robot {
  files: List<File> = [File { name: "0.log" }],
  restarts: List<Restart> = [Restart { at: at(0), file: "0.log", offset: 0 }],
  now: Int = 0,
  started: Int = 0,
  written: List<(Int, Text)> = [],
}

pub fn Robot.log(edit self, message: Str) {
  record = "[{@now - @started}.000] {message}\n"
  @write(record)
  @written.push((@now, record))
}

pub fn Robot.write(edit self, text: Str) { @files[@files.size - 1].text += text }

// Logs once a second.
pub fn Robot.run_until(edit self, second: Int, message: Str = "driving along aisle 12") {
  while @now < second {
    @log(message)
    @now += 1
  }
}

// The last `carried` bytes go in the new file, as when a log is split by size.
pub fn Robot.rotate(edit self, carried: Size = 0) {
  edit full = @files[@files.size - 1].text
  text: Text = full.last_bytes(carried)
  full.truncate(full.size - text.size)
  @files.push(File { name: "{@files.size}.log", text })
}

pub fn Robot.restart(edit self) {
  newest = @files[@files.size - 1]
  @restarts.push(Restart { at: at(@now), file: newest.name, offset: newest.text.size })
  @started = @now
}

pub fn Robot.manifest(self) -> Manifest {
  files =
    @files.map(file => LogFile { name: file.name, version: file.version, size: file.text.size })
  Manifest { files, restarts: @restarts }
}

pub fn Robot.expected_clip(self, stop: Int) -> Text {
  var text = ""
  for (second, record) in @written {
    if (second - stop).abs() <= 30 { text += "{at(second)}".replace("Z", "000Z ") + record }
  }

  text
}
