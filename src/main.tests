// These tests run the real main against fakes of the two servers.
import json
import server/scenarios {
  CommandResult, FakeResponse, PeerRequest, Peers, peer_address, read_file, run_command, set_peer,
}
import ./robot { Robot, at }

with scenarios

// ## The fake servers

data Download { robot: Text, file: Text, version: Text, start: Int, end: Int }

shared type Site {
  stops: List<Text> = [],
  robots: Map<Text, Robot> = Map(),
  downloads: List<Download> = [],
}

Site is Peers {
  fn respond(edit self, request: PeerRequest) -> FakeResponse {
    match request.route {
      ["GET", "incidents"] if request.peer == "incidents" => FakeResponse {
        body: "\{\"incidents\":[{@stops.join(",")}]\}",
      }
      ["GET", "robots", name, "manifest"] if @robots.get(name) is some(source) => FakeResponse {
        body: json.encode(source.manifest()),
      }
      ["GET", "robots", name, "files", file] => @serve(name, file, request.header("range") else "")
      else => FakeResponse { status: 404 }
    }
  }
}

fn Site.serve(edit self, name: Str, file_name: Str, range: Str) -> FakeResponse {
  source = @robots.get(name) else return FakeResponse { status: 404 }
  file = source.files.first_where(each => each.name == file_name)
    else return FakeResponse { status: 404 }
  [start, last] = range.trim_prefix("bytes=").split('-').filter_map(digits => digits.to_int())
    else panic("a file is only ever asked for by range")
  if start >= file.text.size { return FakeResponse { status: 416 } }

  end = min(last + 1, file.text.size)
  @downloads.push(Download { robot: name, file: file.name, version: file.version, start, end })
  FakeResponse {
    status: 206,
    headers: [
      ("etag", file.version),
      ("content-range", "bytes {start}-{end - 1}/{file.text.size}"),
    ],
    body: file.text[start..end],
  }
}

fn Site.add_stop(edit self, id: Str, name: Str, second: Int) {
  @stops.push(
    json.object().put("id", id).put("robot", name).put("stopped_at", "{at(second)}").finish()
  )
}

fn Site.set_robot(edit self, name: Str, source: Robot) { @robots[name] = source }

with Peers = Site {}

// ## Running the tool

fn with_site(scene: fn()) {
  variables: [Str] = [
    "INCIDENTS_URL={peer_address("incidents")}",
    "LOGS_URL={peer_address("logs")}",
  ]
  scenarios.run(main, autostart: false, settings: variables, scene)
}

// Its log is rotated inside a record at 290 s, and it loses power at 300 s and is back at 310 s.
fn busy_robot(message: Str = "driving along aisle 12") -> Robot {
  var source = Robot {}
  source.run_until(290, message)
  source.rotate(carried: 9)
  source.run_until(300, message)
  source.write("[300.000] power fai")
  source.now = 310
  source.restart()
  source.run_until(320, message)
  source.rotate()
  source.run_until(700, message)
  source
}

// ## Tests

test "a clip crosses rotations and a restart" {
  with_site(() => {
    Peers.set_robot("r1", busy_robot())
    Peers.add_stop("a", "r1", 300)

    expect run_command("--out clips") == CommandResult { stdout: "a: 51 records, complete\n" }
    expect read_file("clips/a.log") == busy_robot().expected_clip(300)
  })
}

test "overlapping clips share their downloads, even when another robot's is listed between them" {
  with_site(() => {
    Peers.set_robot("r1", busy_robot())
    Peers.set_robot("r2", busy_robot("lifting"))
    Peers.add_stop("a", "r1", 300)
    Peers.add_stop("b", "r2", 300)
    Peers.add_stop("c", "r1", 280)

    expect run_command("--out clips").exit_code == 0
    expect read_file("clips/b.log") == busy_robot("lifting").expected_clip(300)
    expect read_file("clips/c.log") == busy_robot().expected_clip(280)

    downloads = Peers.downloads
    for one in downloads {
      expect downloads.count(
        other => (other.robot, other.file) == (one.robot, one.file)
          and other.start < one.end
          and one.start < other.end
      ) == 1
    }
  })
}

test "a clip that the log doesn't cover is saved under another name" {
  with_site(() => {
    Peers.set_robot("r1", busy_robot())
    Peers.add_stop("a", "r1", 690)

    expect run_command("--out clips") == CommandResult {
      exit_code: 1,
      stdout: "a: 40 records, partial, as the log doesn't go past the window yet\n",
    }

    expect read_file("clips/a.log.partial") == busy_robot().expected_clip(690)
    expect read_file("clips/a.log") is none
  })
}

test "an unknown robot or an id that leaves the folder only fails its own incident" {
  with_site(() => {
    Peers.set_robot("r1", busy_robot())
    Peers.add_stop("a", "nobody", 300)
    Peers.add_stop("../b", "r1", 300)
    Peers.add_stop("c", "r1", 300)

    outcome = run_command("--out clips")
    expect outcome.exit_code == 1 and outcome.stdout == "c: 51 records, complete\n"
    expect outcome.stderr.contains("logclips: a: ") and outcome.stderr.contains("../b")
    expect read_file("b.log") is none
  })
}

test "without a usable list of incidents, nothing is done" {
  with_site(() => {
    Peers.add_stop("a", "r1", 300)
    Peers.add_stop("A", "r1", 400)
    expect run_command("--out clips") == CommandResult {
      exit_code: 2,
      stderr: "logclips: can't list the incidents: the id A is listed twice\n",
    }

    set_peer("incidents", :status(503))
    expect run_command("--out clips").exit_code == 2
  })
}

test "a missing setting or a wrong option is refused" {
  scenarios.run(main, autostart: false, () => {
    expect run_command("--out clips")
      == CommandResult { exit_code: 2, stderr: "logclips: INCIDENTS_URL isn't set\n" }
    expect run_command("--out clips --max-probe 0").stderr.contains("--max-probe")
  })
}
