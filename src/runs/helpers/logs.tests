// The robots and logs that the tests of whole runs share.
import /src/manifest { Restart }
import /src/robot { File, Robot, at }

// ## The busy robot

// Its log is rotated inside a record at 290 s, and it loses power at 300 s and is back at 310 s.
pub fn busy_robot(message: Str = "driving along aisle 12") -> Robot {
  var source = Robot {}
  source.run_until(290, message)
  source.rotate(carried: 9)
  source.run_until(300, message)
  source.write("[300.000] power fai")
  source.now = 310
  source.restart()
  source.run_until(320, message)
  source.rotate()
  source.run_until(700, message)
  source
}

// Every file has other contents and another version, and the restart is at another offset.
pub fn rewritten_robot(version: Int = 2) -> Robot {
  var source = busy_robot("redacted")
  for edit file in source.files { file.version = "\"v{version}\"" }
  source
}

// ## Plain robots

pub const new_year = -(59 * 24 + 8) * 3600  // 2027-01-01T00:00:00Z

// It starts up at the new year, and logs "go" to its file f once a second.
pub fn plain_robot(seconds: Int) -> Robot {
  var source = Robot { files: [File { name: "f" }], restarts: [], now: new_year }
  source.restart()
  source.run_until(new_year + seconds, "go")
  source
}

// The lines that a plain robot logs from one uptime to another, both included.
pub fn go_lines(first: Int, last: Int) -> Text {
  List.filled_by(last - first + 1, index => "[{first + index}.000] go\n").join("")
}

// A plain robot's log, with these lines after the record at this uptime.
pub fn log_with(uptime: Int, lines: Str) -> Text {
  go_lines(0, uptime) + lines + go_lines(uptime + 1, 2999)
}

pub fn go_file(name: Str, first: Int, last: Int) -> File {
  File { name, text: go_lines(first, last) }
}

pub fn restart_at(second: Int, file: Str, offset: Size = 0) -> Restart {
  Restart { at: at(new_year + second), file, offset }
}

pub fn robot_with_files(files: [File], restarts: [Restart] = [restart_at(0, "f")]) -> Robot {
  Robot { files, restarts }
}

// It starts up at the new year, and its whole log is the file f.
pub fn robot_with_log(text: Str, version: Str = `"v1"`) -> Robot {
  robot_with_files([File { name: "f", version, text }])
}
