// These tests run the real main against fakes of the two servers.
import server/scenarios {
  CommandResult, Peers, peer_address, read_file, remove_file, run_command, set_peer, write_file,
}
import ./robot { File, Robot, at, clip_of }
import ./runs/helpers/drawn { Count, TensOfSeconds, TwentiesOfSeconds }
import ./runs/helpers/folder { clip_names, clips_of, files_in, logged_in, rename_clip }
import ./runs/helpers/logs {
  busy_robot, go_file, go_lines, log_with, new_year, restart_at, robot_with_files,
}
import ./runs/helpers/site { Site, entry, expect_no_repeated_download, serve, serve_log }
import ./runs/helpers/tool {
  complete_result, expect_already_complete, failure, goes_backward, has_lost, partial_result,
  run_tool, window_changed,
}

with scenarios
with Peers = Site()

// Runs a scene in which the tool can be started against the fake servers. Only this file can name
// main, so the tests in runs/ import this.
pub fn with_site(scene: fn()) {
  variables: [Str] = [
    "INCIDENTS_URL={peer_address("incidents")}",
    "LOGS_URL={peer_address("logs")}",
  ]
  scenarios.run(main, autostart: false, settings: variables, scene)
}

test "a clip crosses rotations and a restart" {
  with_site(() => {
    Peers.set_robot("r1", busy_robot())
    Peers.add_stop("a", "r1", 300)

    expect run_tool() == CommandResult { stdout: "a: 51 records, complete\n" }
    expect read_file("clips/a.log") == busy_robot().expected_clip(300)
  })
}

test "overlapping clips share their downloads, even when another robot's is listed between them" {
  with_site(() => {
    Peers.set_robot("r1", busy_robot())
    Peers.set_robot("r2", busy_robot("lifting"))
    Peers.add_stop("a", "r1", 300)
    Peers.add_stop("b", "r2", 300)
    Peers.add_stop("c", "r1", 280)

    expect run_tool().exit_code == 0
    expect read_file("clips/b.log") == busy_robot("lifting").expected_clip(300)
    expect read_file("clips/c.log") == busy_robot().expected_clip(280)
    expect_no_repeated_download()
  })
}

test "a clip that the log doesn't cover is saved under another name" {
  with_site(() => {
    Peers.set_robot("r1", busy_robot())
    Peers.add_stop("a", "r1", 690)

    expect run_tool() == CommandResult {
      exit_code: 1,
      stdout: "a: 40 records, partial, as the log doesn't go past the window yet\n",
    }

    expect read_file("clips/a.log.partial") == busy_robot().expected_clip(690)
    expect read_file("clips/a.log") is none
  })
}

test "the user is told why a clip isn't complete" {
  with_site(() => {
    var restarted_unlisted = Robot {}
    restarted_unlisted.write("[0.0] starting up\n[50.0] before\n[1.0] after\n")
    Peers.set_robot("r1", restarted_unlisted)
    Peers.set_robot("r2", Robot { restarts: [] })
    Peers.set_robot("r3", busy_robot())
    Peers.set_robot("r4", Robot {})
    for number in 1..=4 { Peers.add_stop("stop{number}", "r{number}", 10) }

    outcome = run_tool()
    expect outcome.exit_code == 1
    expect outcome.stderr.lines() == [
      goes_backward("stop1", "0.log", 32, "49.000000"),
      "logclips: stop2: the manifest of r2 is wrong: it lists no restart",
    ]
    expect outcome.stdout.lines() == [
      "stop3: 40 records, partial, as the log doesn't go back far enough",
      "stop4: 0 records, partial, as the log goes past neither end of the window",
    ]
  })
}

test "a server that takes a minute over each call is waited for" {
  with_site(() => {
    Peers.set_robot("r1", busy_robot())
    Peers.add_stop("a", "r1", 300)
    set_peer("logs", :slow(1m))

    expect run_tool() == CommandResult { stdout: "a: 51 records, complete\n" }
  })
}

test "--help lists the options" {
  help = """
    usage: logclips [options] [ID...]
    Writes the logs from around each robot stop. Set INCIDENTS_URL and LOGS_URL first.
      ID                   the incidents to clip, if not all of them
      --out FOLDER         the folder for the clips (required)
      --before TIME        how far a clip reaches before the stop, from 0s to 1h (30s by default)
      --after TIME         how far a clip reaches after the stop, from 0s to 1h (30s by default)
      --max-drift TIME     how far past a restart to look for records of the startup before it (600s by default)
      --max-disorder TIME  how far a record's timestamp may be below the highest one before it (0s by default)
      --max-probe N        give up if this many bytes of a log hold no timestamp (4194304 by default)
      -h, --help
    """
  scenarios.run(main, autostart: false, () => {
    expect run_command("--help") == CommandResult { stdout: "{help}\n" }
  })
}

test "a missing setting or a wrong option is refused" {
  scenarios.run(main, autostart: false, () => {
    expect run_tool()
      == CommandResult { exit_code: 2, stderr: "logclips: INCIDENTS_URL isn't set\n" }
    expect run_tool("--max-probe 0").stderr.contains("has to be at least 1")
  })
}

test "a run that can't begin names what's wrong, even if its clip is already complete" {
  (command, culprit) = each(
    ("A", "--out"),
    ("--out clips A", "INCIDENTS_URL"),
    ("--out clips --max-probe 0", "--max-probe"),
    ("--out clips --max-drift soon", "--max-drift"),
    ("--out clips --max-disorder 50ms", "INCIDENTS_URL"),
    ("--out clips --max-disorder 0s --max-drift 5m A", "INCIDENTS_URL"),
    ("--out clips --max-disorder soon", "--max-disorder"),
    ("--out clips --max-disorder=-5ms", "--max-disorder"),
    ("--out clips --before 5m --after 0s", "INCIDENTS_URL"),
    ("--out clips --before 1h --after 60m A", "INCIDENTS_URL"),
    ("--out clips --before=-1s", "--before"),
    ("--out clips --before 5m --after 3601s", "--after"),
    ("--out clips --max-drift=-1s", "--max-drift"),
    ("--out clips --max-probe many", "--max-probe"),
    ("--out clips --max-probe=-1", "--max-probe"),
    ("--out clips --after", "--after"),
    ("--out clips --window 1m", "--window"),
  )

  scenarios.run(main, autostart: false, () => {
    write_file("clips/A.log", "2027-01-01T00:16:40.000000Z [1000.000] go\n")
    outcome = run_command(command)
    expect outcome.exit_code == 2 and outcome.stdout == "" and outcome.stderr.contains(culprit)
  })
}

test "a run that can't begin leaves a complete clip and a partial one as they were" {
  command = each("--out clips", "--out clips --before 5m --after 0s A")
  scenarios.run(main, autostart: false, () => {
    write_file("clips/A.log", "2027-01-01T00:16:40.000000Z [1000.000] go\n")
    write_file("clips/A.log.partial", "2027-01-01T00:16:41.000000Z [1001.000] go\n")
    files = files_in("clips")

    expect run_command(command)
      == CommandResult { exit_code: 2, stderr: "logclips: INCIDENTS_URL isn't set\n" }
    expect files_in("clips") == files
  })
}

test "records are looked for ten minutes past a restart, or as far as --max-drift says" {
  var source = Robot {}
  source.run_until(800)
  source.now = 100
  source.restart()
  source.run_until(800)
  with_site(() => {
    Peers.set_robot("r1", source)
    Peers.add_stop("a", "r1", 730)
    Peers.add_stop("b", "r1", 731)

    expect run_tool().stdout.lines() == ["a: 122 records, complete", "b: 61 records, complete"]
    expect run_command("--out wider --max-drift 601s b").stdout == "b: 122 records, complete\n"
  })
}

test "a probe gives up where --max-probe says" {
  with_site(() => {
    Peers.set_robot("r1", busy_robot())
    Peers.add_stop("a", "r1", 300)

    expect run_tool("--max-probe 10") == CommandResult {
      exit_code: 1,
      stderr: "logclips: a: a probe read as much as --max-probe allows, and found no timestamp\n",
    }
  })
}

// ## Logs that can't be read

fn gzipped_message(name: Str) -> Text {
  "the file {name} is gzipped, and could hold part of the window"
}

fn no_record_message(restart: Str) -> Text {
  "the stop's startup, from the restart at 2027-01-01T{restart}.000Z, has lines but no record"
}

test "an incident fails while a gzipped file could hold part of its window" {
  start = each(900, 990)
  (f, g, h) = (go_file("f", 0, start - 1), go_file("g", start, 1099), go_file("h", 1100, 2999))
  with_site(() => {
    serve(robot_with_files([f, g.gzipped(), h]))
    Peers.add_stop("B", "r", new_year + 2000)
    expect run_tool()
      == CommandResult { ..failure(gzipped_message("g.gz")), stdout: "B: 61 records, complete\n" }
    expect clip_names().is_empty()

    serve(robot_with_files([f, g, h]))
    expect run_tool() == complete_result(61)
  })
}

test "an incident fails if its stop's startup has lines, but no record" {
  foreign = File { name: "g", text: go_lines(0, 2999).replace("[", "<6>[") }
  with_site(() => {
    serve(
      robot_with_files(
        [go_file("f", 0, 99), foreign, go_file("h", 0, 99)],
        [restart_at(-3600, "f"), restart_at(0, "g"), restart_at(3600, "h")],
      )
    )

    expect run_tool() == failure(no_record_message("00:00:00"))
    expect clip_names().is_empty()
  })
}

test "a startup after the stop needn't have a record" {
  logged = go_lines(0, 1004)
  with_site(() => {
    serve(
      robot_with_files(
        [File { name: "f", text: logged + "booting\n" }, go_file("g", 0, 2999)],
        [restart_at(0, "f"), restart_at(1010, "f", logged.size), restart_at(1020, "g")],
      )
    )

    expect run_tool() == complete_result(46)
  })
}

type Format = plain | gzipped | foreign

// A file that has two records or more, ten seconds apart.
data Stretch { more: Count, format: Format, has_restarted: Bool }

// `startup` counts from 0, and `seconds` has the times of the file's records.
data Logged { file: File, format: Format, startup: Int, seconds: List<Int> }

type Place = Int where 0 <= it <= 15  // in tens of seconds

test "whichever files can't be read, an incident fails exactly if its stop could be hidden in them" (
  stretches: [Stretch; 4],
  place: Place,
  reach: TensOfSeconds,
  disorder: TensOfSeconds,
) {
  // The log's two ends are plain, and are beyond every window.
  edge = Stretch { more: 2, format: :plain, has_restarted: false }
  var source = Robot { files: [], restarts: [], now: new_year }, logged = List<Logged>()
  for index, stretch in [edge, edge][..] + stretches[..] + List.filled(5, edge) {
    source.files.push(File { name: "file{index}" })
    if index == 0 or stretch.has_restarted { source.restart() }
    seconds = List.filled_by(2 + stretch.more, tens => source.now + 10 * tens)
    for _ in seconds {
      source.log("go")
      source.now += 10
    }

    edit file = source.files[index]
    match stretch.format {
      :plain => {}
      :gzipped => file.packed = file.gzipped().packed
      :foreign => file.text = file.text.replace("[", "<6>[")
    }

    logged.push(Logged { file, format: stretch.format, startup: source.restarts.size - 1, seconds })
  }

  stop = new_year + 70 + 10 * place
  (first, last) = (stop - 10 * reach, stop + 10 * reach)
  readable = logged.filter(one => one.format is :plain)
  var reasons = List<Text>()
  for one in logged.filter(one => one.format is :gzipped) {
    around = readable.filter(other => other.startup == one.startup).flat_map(other => other.seconds)
    if source.restarts[one.startup].at <= at(last)
        and (source.restarts.get(one.startup + 1)?.at else at(last)) + 10s >= at(first)
        and not around.any(second => last + 10 * disorder < second < one.seconds[0])
        and not around.any(second => one.seconds[0] < second < first - 10 * disorder) {
      reasons.push(gzipped_message(one.file.name))
    }
  }

  own = source.restarts.count(restart => restart.at <= at(stop)) - 1
  if not readable.any(one => one.startup == own)
      and logged.any(one => one.startup == own and one.file.served().has('\n')) {
    reasons.push(no_record_message("{source.restarts[own].at}"[11..19]))
  }

  with_site(() => {
    Peers.set_robot("r", source)
    Peers.add_stop("A", "r", stop)
    outcome = run_tool(
      "--before {10 * reach}s --after {10 * reach}s --max-disorder {10 * disorder}s --max-drift 10s"
    )

    if not reasons.is_empty() {
      expect outcome == failure(reasons.join("; ")) and clip_names().is_empty()
    } else {
      expect outcome.exit_code == 0
    }

    // Whatever the rule above says, no gzipped file costs a complete clip a record.
    if outcome.exit_code == 0 and logged.all(one => one.format is not :foreign) {
      expect read_file("clips/A.log") == clip_of(source.written, stop, 10 * reach, 10 * reach)
    }
  })
}

test "the line after a gzipped file shows where that ends, unless it's out of order" {
  (line, is_clear) = each(("[969.999] go", true), ("[970.000] go", false), ("[5.0] quoted", false))
  rest = File { name: "h", text: "{line}\n{go_lines(970, 2999)}" }
  with_site(() => {
    serve(robot_with_files([go_file("f", 0, 899), go_file("g", 900, 968).gzipped(), rest]))
    expect run_tool()
      == if is_clear { complete_result(61) } else { failure(gzipped_message("g.gz")) }
  })
}

test "a gzipped file is found though the stop's startup begins partway into it" {
  packed = go_file("g", 0, 2999).gzipped()
  offset = each(3000, packed.served().size - 1)
  with_site(() => {
    serve(
      robot_with_files(
        [packed, go_file("h", 1100, 2999)],
        [restart_at(-9000, "g.gz"), restart_at(0, "g.gz", offset)],
      )
    )
    expect run_tool() == failure(gzipped_message("g.gz"))
  })
}

test "a file is gzipped if it begins with 1f 8b, whatever its name and its other bytes" {
  text = go_lines(960, 1099)
  start: u16 = each(0x1f8b, 0x1f8c, 0x0a8b)
  middle = File { name: "g", packed: concat([start.be_bytes(), text]) }
  with_site(() => {
    serve(robot_with_files([go_file("f", 0, 959), middle, go_file("h.gz", 1100, 2999)]))
    expect run_tool()
      == if start == 0x1f8b { failure(gzipped_message("g")) } else { complete_result(61) }
  })
}

test "the start of a plain file isn't downloaded to see whether it's gzipped" {
  (logged, booting) = (go_lines(0, 2999), each("", "booting\n", "\u{0}\n[0.0] booting\n"))
  with_site(() => {
    serve(
      robot_with_files(
        [File { name: "f", text: logged + booting }, go_file("g", 1000, 2999)],
        [restart_at(-9000, "f"), restart_at(0, "f", logged.size)],
      )
    )

    expect run_tool() == complete_result(31)
    expect not Peers.downloads.any(one => one.file == "f" and one.start == 0)
  })
}

test "a stop's startup that has no whole line logged nothing" {
  with_site(() => {
    serve(
      robot_with_files(
        [go_file("f", 0, 99), File { name: "g", text: each("", "booti") }, go_file("h", 0, 99)],
        [restart_at(-3600, "f"), restart_at(0, "g"), restart_at(3600, "h")],
      )
    )

    expect run_tool() == complete_result(0)
  })
}

test "a clip that the log doesn't cover is still saved as partial beside a gzipped file" {
  with_site(() => {
    serve(robot_with_files([
      go_file("f", 0, 899),
      go_file("g", 900, 989).gzipped(),
      go_file("h", 990, 1009),
    ]))
    expect run_tool()
      == partial_result("19 records, partial, as the log doesn't go past the window yet")
  })
}

test "a saved clip stays as it is once its log has been gzipped" {
  (f, g, h) = (go_file("f", 0, 899), go_file("g", 900, 1099), go_file("h", 1100, 2999))
  with_site(() => {
    serve(robot_with_files([f, g, h]))
    expect run_tool().exit_code == 0
    files = files_in("clips")

    serve(robot_with_files([f, g.gzipped(), h]))
    expect run_tool("--before 5m") == failure(gzipped_message("g.gz"))
    expect clip_names() == ["A.log"] and files_in("clips") == files
    expect_already_complete()
  })
}

test "a partial clip stays as it is if a gzipped file could hold the records that it has" {
  with_site(() => {
    serve_log(go_lines(0, 1009))
    expect run_tool().exit_code == 1

    f = File { ..go_file("f", 0, 899), version: `"v2"` }
    serve(robot_with_files([f, go_file("g", 900, 1099).gzipped(), go_file("h", 1100, 2999)]))
    expect run_tool() == failure(gzipped_message("g.gz"))
    expect clip_names() == ["A.log.partial"]
    expect logged_in("clips/A.log.partial") == go_lines(970, 1009)
  })
}

test "a gzipped file that ends the startup before counts as far as --max-drift says" {
  with_site(() => {
    serve(
      robot_with_files(
        [go_file("f", 0, 99), go_file("g", 100, 589).gzipped(), go_file("h", 0, 2999)],
        [restart_at(0, "f"), restart_at(600, "h")],
      )
    )

    for options in ["", "--max-drift 370s"] {
      expect run_tool(options) == failure(gzipped_message("g.gz")) and clip_names().is_empty()
    }

    expect run_tool("--max-drift 369s") == complete_result(61)
    expect logged_in("clips/A.log") == go_lines(370, 430)
  })
}

test "whenever a gzipped file is unzipped during a search, the plain one is clipped" {
  (f, g, h) = (go_file("f", 0, 899), go_file("g", 900, 1099), go_file("h", 1100, 2999))
  with_site(() => {
    serve(robot_with_files([f, g.gzipped(), h]))
    expect run_tool().exit_code == 1

    calls = Peers.calls
    Peers.change_after(calls + each(2..calls), "r", robot_with_files([f, g, h]))
    expect run_tool() == complete_result(61)
  })
}

// ## Messages that quote a clip's line

test "a line that's lost from a message is noticed, though it came after a quoted one" {
  report = "[1000.500] report:\n2027-01-01T00:00:05{each(".000000", "")}Z [5.000] map loaded\n"
  is_lost = each(true, false)
  with_site(() => {
    serve_log(log_with(1000, "{report}  cause: battery\n"))
    expect run_tool() == complete_result(62)

    if is_lost {
      serve_log(log_with(1000, report), `"v2"`)
      expect run_tool("--before 5m") == partial_result("332 records, {has_lost}")
      expect clip_names() == ["A.log.earlier-1", "A.log.partial"]
      expect read_file("clips/A.log.earlier-1") is some(text) and text.contains("cause: battery")
    } else {
      expect run_tool("--before 5m") == complete_result(332)
      expect clip_names() == ["A.log"]
    }
  })
}

test "a quoted line isn't taken for a record that the log has lost" {
  quoted = "2027-01-01T00:16:39{each(".000000", "")}Z [999.000] left wheel stalled\n"
  with_site(() => {
    serve_log(log_with(1010, "[1010.500] fault report, last event:\n{quoted}"))
    expect run_tool() == complete_result(62)
    expect run_tool("--before 5m --after 0s") == complete_result(301, window_changed)
  })
}

// What the log lacks during one run.
type Lack = nothing | quote | cause | quoted_record | report | start

// The user may first put the oldest set-aside clip back.
data QuoteRun {
  before: TwentiesOfSeconds,
  after: TwentiesOfSeconds,
  gains: Count,
  lack: Lack,
  puts_back: Bool,
}

type Near = Int where -4 <= it <= 4  // in tens of seconds from the stop

// It has a record every ten seconds, and a report with this line in it.
fn reporting_log(place: Near, quoted: Near, line: Str, end: Int, lack: Lack) -> Text {
  var log = ""
  for tens in (if lack is :start { -1 } else { -6 })..=end {
    uptime = 1000 + 10 * tens
    if tens != quoted or lack is not :quoted_record { log += go_lines(uptime, uptime) }
    if tens != place or lack is :report { continue }

    log += "[{uptime}.500] report:\n"
    if lack is not :quote { log += line }
    if lack is not :cause { log += "  cause: battery\n" }
  }

  log
}

test "over any runs, a line that quotes a clip's is treated as any other line would be" (
  place: Near,
  quoted: Near,
  runs: [QuoteRun; 4],
) {
  uptime = 1000 + 10 * quoted
  quote = "{at(new_year + uptime)}".replace("Z", "000Z ") + go_lines(uptime, uptime)
  with_site(() => {
    var end = 0
    for index, one in runs {
      end += 2 * one.gains
      outcomes = [("plain", quote.replace("[", "(")), ("quoting", quote)].map(((folder, line)) => {
        if one.puts_back
            and read_file("{folder}/A.log") is none
            and read_file("{folder}/A.log.superseded-1") is some(text) {
          write_file("{folder}/A.log", text)
          remove_file("{folder}/A.log.superseded-1")
        }

        serve_log(reporting_log(place, quoted, line, end, one.lack), "\"v{index}\"")
        outcome =
          run_command("--out {folder} --before {20 * one.before}s --after {20 * one.after}s")
        (
          CommandResult { ..outcome, stderr: outcome.stderr.replace(folder, "") },
          clips_of("A", folder),
        )
      })

      expect outcomes[1].0 == outcomes[0].0
      expect outcomes[1].1
        == Map.of_pairs(outcomes[0].1.map((name, text) => (name, text.replace("(", "["))))
    }
  })
}

// The clip of a plain run has this report, whose quote is from before any window's start.
const early_report =
  "[1000.500] report:\n2027-01-01T00:00:05.000000Z [5.000] go\n  cause: battery\n"

test "a clip whose quotes aren't on record isn't held against the same text" {
  with_site(() => {
    serve_log(go_lines(0, 1000) + early_report)
    expect run_tool().exit_code == 1
    write_file("clips/A.stop.json", `{"robot":"r","stopped_at":"2027-01-01T00:16:40Z"}`)

    serve_log(log_with(1000, early_report))
    expect run_tool() == complete_result(62)
    expect clip_names() == ["A.log"]

    // This is a copy that was cut short by hand.
    write_file("clips/A.log.partial", (read_file("clips/A.log") else "").cut_text("  cause").0)
    expect_already_complete()
  })
}

test "a clip's quotes are still known when it's put back after two corrections" {
  with_site(() => {
    serve_log(log_with(1000, early_report))
    expect run_tool().exit_code == 0
    for stopped_at in ["00:33:20", "00:16:40"] {
      Peers.set_entries([entry("A", "nobody", "2027-01-01T{stopped_at}Z")])
      expect run_tool().exit_code == 1
    }

    serve_log(log_with(1000, early_report))
    expect run_tool("--before 0s --after 0s").exit_code == 0
    remove_file("clips/A.log")
    rename_clip("A.log.superseded-1", "A.log.partial")
    expect run_tool("--before 5m") == complete_result(332)
  })
}

test "whatever fails while a clip with a quote is saved, it isn't misread" {
  with_site(() => {
    serve_log(go_lines(930, 1000) + early_report + go_lines(1001, 1099))
    _ = simulate(() => run_tool())

    expect run_tool("--before 1m") == complete_result(92)
    expect clip_names() == ["A.log"]
  })
}
