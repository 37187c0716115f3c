// These tests run the real main against fakes of the two servers. They cover a first run and the
// command line, and runs/ has a file for each other topic.
import server/scenarios {
  CommandResult, Peers, peer_address, read_file, run_command, set_peer, write_file,
}
import ./robot { Robot }
import ./runs/helpers/folder { files_in }
import ./runs/helpers/logs { busy_robot }
import ./runs/helpers/site { Site, expect_no_repeated_download }
import ./runs/helpers/tool { goes_backward, run_tool }

with scenarios
with Peers = Site()

// Runs a scene in which the tool can be started against the fake servers. Only this file can name
// main, so the tests in runs/ import this.
pub fn with_site(scene: fn()) {
  variables: [Str] = [
    "INCIDENTS_URL={peer_address("incidents")}",
    "LOGS_URL={peer_address("logs")}",
  ]
  scenarios.run(main, autostart: false, settings: variables, scene)
}

// ## A first run

test "a clip crosses rotations and a restart" {
  with_site(() => {
    Peers.set_robot("r1", busy_robot())
    Peers.add_stop("a", "r1", 300)

    expect run_tool() == CommandResult { stdout: "a: 51 records, complete\n" }
    expect read_file("clips/a.log") == busy_robot().expected_clip(300)
  })
}

test "overlapping clips share their downloads, even when another robot's is listed between them" {
  with_site(() => {
    Peers.set_robot("r1", busy_robot())
    Peers.set_robot("r2", busy_robot("lifting"))
    Peers.add_stop("a", "r1", 300)
    Peers.add_stop("b", "r2", 300)
    Peers.add_stop("c", "r1", 280)

    expect run_tool().exit_code == 0
    expect read_file("clips/b.log") == busy_robot("lifting").expected_clip(300)
    expect read_file("clips/c.log") == busy_robot().expected_clip(280)
    expect_no_repeated_download()
  })
}

test "a clip that the log doesn't cover is saved under another name" {
  with_site(() => {
    Peers.set_robot("r1", busy_robot())
    Peers.add_stop("a", "r1", 690)

    expect run_tool() == CommandResult {
      exit_code: 1,
      stdout: "a: 40 records, partial, as the log doesn't go past the window yet\n",
    }

    expect read_file("clips/a.log.partial") == busy_robot().expected_clip(690)
    expect read_file("clips/a.log") is none
  })
}

test "the user is told why a clip isn't complete" {
  with_site(() => {
    var restarted_unlisted = Robot {}
    restarted_unlisted.write("[0.0] starting up\n[50.0] before\n[1.0] after\n")
    Peers.set_robot("r1", restarted_unlisted)
    Peers.set_robot("r2", Robot { restarts: [] })
    Peers.set_robot("r3", busy_robot())
    Peers.set_robot("r4", Robot {})
    for number in 1..=4 { Peers.add_stop("stop{number}", "r{number}", 10) }

    outcome = run_tool()
    expect outcome.exit_code == 1
    expect outcome.stderr.lines() == [
      goes_backward("stop1", "0.log", 32, "49.000000"),
      "logclips: stop2: the manifest of r2 is wrong: it lists no restart",
    ]
    expect outcome.stdout.lines() == [
      "stop3: 40 records, partial, as the log doesn't go back far enough",
      "stop4: 0 records, partial, as the log goes past neither end of the window",
    ]
  })
}

test "a server that takes a minute over each call is waited for" {
  with_site(() => {
    Peers.set_robot("r1", busy_robot())
    Peers.add_stop("a", "r1", 300)
    set_peer("logs", :slow(1m))

    expect run_tool() == CommandResult { stdout: "a: 51 records, complete\n" }
  })
}

// ## The command line

test "--help lists the options" {
  help = """
    usage: logclips [options] [ID...]
    Writes the logs from around each robot stop. Set INCIDENTS_URL and LOGS_URL first.
      ID                   the incidents to clip, if not all of them
      --out FOLDER         the folder for the clips (required)
      --before TIME        how far a clip reaches before the stop, from 0s to 1h (30s by default)
      --after TIME         how far a clip reaches after the stop, from 0s to 1h (30s by default)
      --max-drift TIME     how far past a restart to look for records of the startup before it (600s by default)
      --max-disorder TIME  how far a record's timestamp may be below the highest one before it (0s by default)
      --max-probe N        give up if this many bytes of a log hold no timestamp (4194304 by default)
      -h, --help
    """
  scenarios.run(main, autostart: false, () => {
    expect run_command("--help") == CommandResult { stdout: "{help}\n" }
  })
}

test "a missing setting or a wrong option is refused" {
  scenarios.run(main, autostart: false, () => {
    expect run_tool()
      == CommandResult { exit_code: 2, stderr: "logclips: INCIDENTS_URL isn't set\n" }
    expect run_tool("--max-probe 0").stderr.contains("has to be at least 1")
  })
}

test "a run that can't begin names what's wrong, even if its clip is already complete" {
  (command, culprit) = each(
    ("A", "--out"),
    ("--out clips A", "INCIDENTS_URL"),
    ("--out clips --max-probe 0", "--max-probe"),
    ("--out clips --max-drift soon", "--max-drift"),
    ("--out clips --max-disorder 50ms", "INCIDENTS_URL"),
    ("--out clips --max-disorder 0s --max-drift 5m A", "INCIDENTS_URL"),
    ("--out clips --max-disorder soon", "--max-disorder"),
    ("--out clips --max-disorder=-5ms", "--max-disorder"),
    ("--out clips --before 5m --after 0s", "INCIDENTS_URL"),
    ("--out clips --before 1h --after 60m A", "INCIDENTS_URL"),
    ("--out clips --before=-1s", "--before"),
    ("--out clips --before 5m --after 3601s", "--after"),
    ("--out clips --max-drift=-1s", "--max-drift"),
    ("--out clips --max-probe many", "--max-probe"),
    ("--out clips --max-probe=-1", "--max-probe"),
    ("--out clips --after", "--after"),
    ("--out clips --window 1m", "--window"),
  )

  scenarios.run(main, autostart: false, () => {
    write_file("clips/A.log", "2027-01-01T00:16:40.000000Z [1000.000] go\n")
    outcome = run_command(command)
    expect outcome.exit_code == 2 and outcome.stdout == "" and outcome.stderr.contains(culprit)
  })
}

test "a run that can't begin leaves a complete clip and a partial one as they were" {
  command = each("--out clips", "--out clips --before 5m --after 0s A")
  scenarios.run(main, autostart: false, () => {
    write_file("clips/A.log", "2027-01-01T00:16:40.000000Z [1000.000] go\n")
    write_file("clips/A.log.partial", "2027-01-01T00:16:41.000000Z [1001.000] go\n")
    files = files_in("clips")

    expect run_command(command)
      == CommandResult { exit_code: 2, stderr: "logclips: INCIDENTS_URL isn't set\n" }
    expect files_in("clips") == files
  })
}

test "records are looked for ten minutes past a restart, or as far as --max-drift says" {
  var source = Robot {}
  source.run_until(800)
  source.now = 100
  source.restart()
  source.run_until(800)
  with_site(() => {
    Peers.set_robot("r1", source)
    Peers.add_stop("a", "r1", 730)
    Peers.add_stop("b", "r1", 731)

    expect run_tool().stdout.lines() == ["a: 122 records, complete", "b: 61 records, complete"]
    expect run_command("--out wider --max-drift 601s b").stdout == "b: 122 records, complete\n"
  })
}

test "a probe gives up where --max-probe says" {
  with_site(() => {
    Peers.set_robot("r1", busy_robot())
    Peers.add_stop("a", "r1", 300)

    expect run_tool("--max-probe 10") == CommandResult {
      exit_code: 1,
      stderr: "logclips: a: a probe read as much as --max-probe allows, and found no timestamp\n",
    }
  })
}
