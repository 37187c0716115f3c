// A fake of the two servers, for the tests of whole runs.
import json
import server/scenarios { FakeResponse, PeerRequest, Peers }
import ./logs { robot_with_log }
import /src/robot { Robot, at }

with Peers = Site()

pub data Download { robot: Text, file: Text, version: Text, start: Int, end: Int }

pub shared type Site {
  stops: List<Text> = [],
  answer: Text? = none,  // what's sent in place of the list of stops
  pub robots: Map<Text, Robot> = Map(),
  pub downloads: List<Download> = [],
  pub calls: Int = 0,
  // Which robot changes once there have been this many calls, and what it becomes.
  changes: Map<Int, (Text, Robot)> = Map(),
  lagging: Robot? = none,  // what every manifest lists, if not the files as they are
}

pub fn Site.new() -> Site { Site {} }

pub Site is Peers {
  fn respond(edit self, request: PeerRequest) -> FakeResponse {
    if @changes.get(@calls) is some((name, changed)) { @robots[name] = changed }
    @calls += 1
    if request.peer == "logs" and request.header("cache-control") != "no-cache" {
      panic("a proxy's copy could hide a replacement")
    }

    match request.route {
      ["GET", "incidents"] if request.peer == "incidents" => FakeResponse {
        body: @answer else "\{\"incidents\":[{@stops.join(",")}]\}",
      }
      ["GET", "robots", name, "manifest"] if @robots.get(name) is some(source) => FakeResponse {
        body: json.encode((@lagging else source).manifest()),
      }
      ["GET", "robots", name, "files", file] => @serve(name, file, request.header("range") else "")
      else => FakeResponse { status: 404 }
    }
  }
}

fn Site.serve(edit self, name: Str, file_name: Str, range: Str) -> FakeResponse {
  source = @robots.get(name) else return FakeResponse { status: 404 }
  file = source.files.first_where(each => each.name == file_name)
    else return FakeResponse { status: 404 }
  [start, last] = range.trim_prefix("bytes=").split('-').filter_map(digits => digits.to_int())
    else panic("a file is only ever asked for by range")
  bytes = file.served()
  if start >= bytes.size { return FakeResponse { status: 416 } }

  end = min(last + 1, bytes.size)
  @downloads.push(Download { robot: name, file: file.name, version: file.version, start, end })
  FakeResponse {
    status: 206,
    headers: [("etag", file.version), ("content-range", "bytes {start}-{end - 1}/{bytes.size}")],
    binary_body: copy bytes[start..end],
  }
}

pub fn entry(id: Str, name: Str, stopped_at: Str) -> Text {
  json.object().put("id", id).put("robot", name).put("stopped_at", stopped_at).finish()
}

pub fn Site.add_stop(edit self, id: Str, name: Str, second: Int) {
  @stops.push(entry(id, name, "{at(second)}"))
}

pub fn Site.set_entries(edit self, entries: [Text]) { @stops = entries }

pub fn Site.set_answer(edit self, answer: Str) { @answer = answer }

pub fn Site.set_robot(edit self, name: Str, source: Robot) { @robots[name] = source }

pub fn Site.change_after(edit self, calls: Int, name: Str, changed: Robot) {
  @changes[calls] = (name, changed)
}

pub fn Site.keep_listing(edit self, listed: Robot) { @lagging = listed }

// Serves robot r and its one incident, A, which is 1000 s after the new year.
pub fn serve(source: Robot) {
  Peers.set_robot("r", source)
  Peers.set_entries([entry("A", "r", "2027-01-01T00:16:40Z")])
}

// A's window is from uptime 970 to 1030 of this log.
pub fn serve_log(text: Str, version: Str = `"v1"`) { serve(robot_with_log(text, version)) }

pub fn expect_no_repeated_download() {
  // The download that reveals a replacement is thrown away, so that one may be made again.
  var downloads = copy Peers.downloads
  if downloads.find_where(one => one.version != `"v1"`) is some(index) {
    _ = downloads.remove(index)
  }

  for one in downloads {
    same_file =
      downloads.filter(other => Download { ..other, start: one.start, end: one.end } == one)
    expect same_file.count(other => other.start < one.end and one.start < other.end) == 1
  }
}
