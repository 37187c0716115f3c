// Whole runs over logs that have gzipped files, or lines in another format.
import server/scenarios { CommandResult, Peers, read_file }
import ../main { with_site }
import ../robot { File, Robot, at, clip_of }
import ./helpers/drawn { Count, TensOfSeconds }
import ./helpers/folder { clip_names, files_in, logged_in }
import ./helpers/logs { go_file, go_lines, new_year, restart_at, robot_with_files }
import ./helpers/site { Site, serve, serve_log }
import ./helpers/tool {
  complete_result, expect_already_complete, failure, partial_result, run_tool,
}

with scenarios
with Peers = Site()

fn gzipped_message(name: Str) -> Text {
  "the file {name} is gzipped, and could hold part of the window"
}

fn no_record_message(restart: Str) -> Text {
  "the stop's startup, from the restart at 2027-01-01T{restart}.000Z, has lines but no record"
}

test "an incident fails while a gzipped file could hold part of its window" {
  start = each(900, 990)
  (f, g, h) = (go_file("f", 0, start - 1), go_file("g", start, 1099), go_file("h", 1100, 2999))
  with_site(() => {
    serve(robot_with_files([f, g.gzipped(), h]))
    Peers.add_stop("B", "r", new_year + 2000)
    expect run_tool()
      == CommandResult { ..failure(gzipped_message("g.gz")), stdout: "B: 61 records, complete\n" }
    expect clip_names().is_empty()

    serve(robot_with_files([f, g, h]))
    expect run_tool() == complete_result(61)
  })
}

test "an incident fails if its stop's startup has lines, but no record" {
  foreign = File { name: "g", text: go_lines(0, 2999).replace("[", "<6>[") }
  with_site(() => {
    serve(
      robot_with_files(
        [go_file("f", 0, 99), foreign, go_file("h", 0, 99)],
        [restart_at(-3600, "f"), restart_at(0, "g"), restart_at(3600, "h")],
      )
    )

    expect run_tool() == failure(no_record_message("00:00:00"))
    expect clip_names().is_empty()
  })
}

test "a startup after the stop needn't have a record" {
  logged = go_lines(0, 1004)
  with_site(() => {
    serve(
      robot_with_files(
        [File { name: "f", text: logged + "booting\n" }, go_file("g", 0, 2999)],
        [restart_at(0, "f"), restart_at(1010, "f", logged.size), restart_at(1020, "g")],
      )
    )

    expect run_tool() == complete_result(46)
  })
}

type Format = plain | gzipped | foreign

// A file that has two records or more, ten seconds apart.
data Stretch { more: Count, format: Format, has_restarted: Bool }

// `startup` counts from 0, and `seconds` has the times of the file's records.
data Logged { file: File, format: Format, startup: Int, seconds: List<Int> }

type Place = Int where 0 <= it <= 15  // in tens of seconds

test "whichever files can't be read, an incident fails exactly if its stop could be hidden in them" (
  stretches: [Stretch; 4],
  place: Place,
  reach: TensOfSeconds,
  disorder: TensOfSeconds,
) {
  // The log's two ends are plain, and are beyond every window.
  edge = Stretch { more: 2, format: :plain, has_restarted: false }
  var source = Robot { files: [], restarts: [], now: new_year }, logged = List<Logged>()
  for index, stretch in [edge, edge][..] + stretches[..] + List.filled(5, edge) {
    source.files.push(File { name: "file{index}" })
    if index == 0 or stretch.has_restarted { source.restart() }
    seconds = List.filled_by(2 + stretch.more, tens => source.now + 10 * tens)
    for _ in seconds {
      source.log("go")
      source.now += 10
    }

    edit file = source.files[index]
    match stretch.format {
      :plain => {}
      :gzipped => file.packed = file.gzipped().packed
      :foreign => file.text = file.text.replace("[", "<6>[")
    }

    logged.push(Logged { file, format: stretch.format, startup: source.restarts.size - 1, seconds })
  }

  stop = new_year + 70 + 10 * place
  (first, last) = (stop - 10 * reach, stop + 10 * reach)
  readable = logged.filter(one => one.format is :plain)
  var reasons = List<Text>()
  for one in logged.filter(one => one.format is :gzipped) {
    around = readable.filter(other => other.startup == one.startup).flat_map(other => other.seconds)
    if source.restarts[one.startup].at <= at(last)
        and (source.restarts.get(one.startup + 1)?.at else at(last)) + 10s >= at(first)
        and not around.any(second => last + 10 * disorder < second < one.seconds[0])
        and not around.any(second => one.seconds[0] < second < first - 10 * disorder) {
      reasons.push(gzipped_message(one.file.name))
    }
  }

  own = source.restarts.count(restart => restart.at <= at(stop)) - 1
  if not readable.any(one => one.startup == own)
      and logged.any(one => one.startup == own and one.file.served().has('\n')) {
    reasons.push(no_record_message("{source.restarts[own].at}"[11..19]))
  }

  with_site(() => {
    Peers.set_robot("r", source)
    Peers.add_stop("A", "r", stop)
    outcome = run_tool(
      "--before {10 * reach}s --after {10 * reach}s --max-disorder {10 * disorder}s --max-drift 10s"
    )

    if not reasons.is_empty() {
      expect outcome == failure(reasons.join("; ")) and clip_names().is_empty()
    } else {
      expect outcome.exit_code == 0
    }

    // Whatever the rule above says, no gzipped file costs a complete clip a record.
    if outcome.exit_code == 0 and logged.all(one => one.format is not :foreign) {
      expect read_file("clips/A.log") == clip_of(source.written, stop, 10 * reach, 10 * reach)
    }
  })
}

test "the line after a gzipped file shows where that ends, unless it's out of order" {
  (line, is_clear) = each(("[969.999] go", true), ("[970.000] go", false), ("[5.0] quoted", false))
  rest = File { name: "h", text: "{line}\n{go_lines(970, 2999)}" }
  with_site(() => {
    serve(robot_with_files([go_file("f", 0, 899), go_file("g", 900, 968).gzipped(), rest]))
    expect run_tool()
      == if is_clear { complete_result(61) } else { failure(gzipped_message("g.gz")) }
  })
}

test "a gzipped file is found though the stop's startup begins partway into it" {
  packed = go_file("g", 0, 2999).gzipped()
  offset = each(3000, packed.served().size - 1)
  with_site(() => {
    serve(
      robot_with_files(
        [packed, go_file("h", 1100, 2999)],
        [restart_at(-9000, "g.gz"), restart_at(0, "g.gz", offset)],
      )
    )
    expect run_tool() == failure(gzipped_message("g.gz"))
  })
}

test "a file is gzipped if it begins with 1f 8b, whatever its name and its other bytes" {
  text = go_lines(960, 1099)
  start: u16 = each(0x1f8b, 0x1f8c, 0x0a8b)
  middle = File { name: "g", packed: concat([start.be_bytes(), text]) }
  with_site(() => {
    serve(robot_with_files([go_file("f", 0, 959), middle, go_file("h.gz", 1100, 2999)]))
    expect run_tool()
      == if start == 0x1f8b { failure(gzipped_message("g")) } else { complete_result(61) }
  })
}

test "the start of a plain file isn't downloaded to see whether it's gzipped" {
  (logged, booting) = (go_lines(0, 2999), each("", "booting\n", "\u{0}\n[0.0] booting\n"))
  with_site(() => {
    serve(
      robot_with_files(
        [File { name: "f", text: logged + booting }, go_file("g", 1000, 2999)],
        [restart_at(-9000, "f"), restart_at(0, "f", logged.size)],
      )
    )

    expect run_tool() == complete_result(31)
    expect not Peers.downloads.any(one => one.file == "f" and one.start == 0)
  })
}

test "a stop's startup that has no whole line logged nothing" {
  with_site(() => {
    serve(
      robot_with_files(
        [go_file("f", 0, 99), File { name: "g", text: each("", "booti") }, go_file("h", 0, 99)],
        [restart_at(-3600, "f"), restart_at(0, "g"), restart_at(3600, "h")],
      )
    )

    expect run_tool() == complete_result(0)
  })
}

test "a clip that the log doesn't cover is still saved as partial beside a gzipped file" {
  with_site(() => {
    serve(robot_with_files([
      go_file("f", 0, 899),
      go_file("g", 900, 989).gzipped(),
      go_file("h", 990, 1009),
    ]))
    expect run_tool()
      == partial_result("19 records, partial, as the log doesn't go past the window yet")
  })
}

test "a saved clip stays as it is once its log has been gzipped" {
  (f, g, h) = (go_file("f", 0, 899), go_file("g", 900, 1099), go_file("h", 1100, 2999))
  with_site(() => {
    serve(robot_with_files([f, g, h]))
    expect run_tool().exit_code == 0
    files = files_in("clips")

    serve(robot_with_files([f, g.gzipped(), h]))
    expect run_tool("--before 5m") == failure(gzipped_message("g.gz"))
    expect clip_names() == ["A.log"] and files_in("clips") == files
    expect_already_complete()
  })
}

test "a partial clip stays as it is if a gzipped file could hold the records that it has" {
  with_site(() => {
    serve_log(go_lines(0, 1009))
    expect run_tool().exit_code == 1

    f = File { ..go_file("f", 0, 899), version: `"v2"` }
    serve(robot_with_files([f, go_file("g", 900, 1099).gzipped(), go_file("h", 1100, 2999)]))
    expect run_tool() == failure(gzipped_message("g.gz"))
    expect clip_names() == ["A.log.partial"]
    expect logged_in("clips/A.log.partial") == go_lines(970, 1009)
  })
}

test "a gzipped file that ends the startup before counts as far as --max-drift says" {
  with_site(() => {
    serve(
      robot_with_files(
        [go_file("f", 0, 99), go_file("g", 100, 589).gzipped(), go_file("h", 0, 2999)],
        [restart_at(0, "f"), restart_at(600, "h")],
      )
    )

    for options in ["", "--max-drift 370s"] {
      expect run_tool(options) == failure(gzipped_message("g.gz")) and clip_names().is_empty()
    }

    expect run_tool("--max-drift 369s") == complete_result(61)
    expect logged_in("clips/A.log") == go_lines(370, 430)
  })
}

test "whenever a gzipped file is unzipped during a search, the plain one is clipped" {
  (f, g, h) = (go_file("f", 0, 899), go_file("g", 900, 1099), go_file("h", 1100, 2999))
  with_site(() => {
    serve(robot_with_files([f, g.gzipped(), h]))
    expect run_tool().exit_code == 1

    calls = Peers.calls
    Peers.change_after(calls + each(2..calls), "r", robot_with_files([f, g, h]))
    expect run_tool() == complete_result(61)
  })
}
