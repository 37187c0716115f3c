// Whole runs over logs whose timestamps are out of order.
import tasks
import server/scenarios { CommandResult, Peers, read_file, remove_file, run_command, write_file }
import ../main { with_site }
import ../robot { File, Robot }
import ./helpers/drawn { Count, StopSecond }
import ./helpers/folder { clip_names, clips_of, files_in, logged_in }
import ./helpers/logs { go_lines, new_year, plain_robot }
import ./helpers/site { Site, entry, expect_no_repeated_download, serve, serve_log }
import ./helpers/tool {
  expect_already_complete, goes_backward, has_lost, incident_changed, partial_result, run_tool,
}

with scenarios
with Peers = Site()

// ## Timestamps that go backward

test "the user is told in which file, and where in it, the timestamps go backward" {
  (file, offset) = each(("f", 12_905), ("g", 15))
  var source = plain_robot(1000)
  if file == "g" { source.files.push(File { name: "g" }) }
  source.write("[999.5] gains:\n[0.5]\n")
  source.run_until(new_year + 3000, "go")
  with_site(() => {
    serve(source)

    expect run_tool() == CommandResult {
      exit_code: 1,
      stderr: "{goes_backward("A", file, offset, "999.000000")}\n",
    }

    expect read_file("clips/A.log") is none and read_file("clips/A.log.partial") is none
  })
}

type Carried = Int where 0 <= it <= 12

test "wherever the log was restarted and rotated, the place that's given is the stray line's" (
  stop: StopSecond,
  has_restarted: Bool,
  rotations: [Carried; 2],
) {
  var source = Robot {}
  source.run_until(100)
  if has_restarted { source.restart() }
  source.run_until(stop)
  source.write("[0.5]\n")
  for carried in rotations { source.rotate(carried) }
  source.run_until(700)

  // The line begins in the last file from which the rest of the log has all of it.
  places = List.filled_by(source.files.size, index => {
    (
      copy source.files[index].name,
      source.files[index..].map(file => file.text).join("").find_bytes("[0.5]"),
    )
  })

  some((name, some(offset))) =
    places.last_where(place => place.1 is not none) else panic("the line is in the log")
  lateness = "{stop - source.started - 2}.500000"

  with_site(() => {
    Peers.set_robot("r1", source)
    Peers.add_stop("a", "r1", stop)
    expect run_tool().stderr == "{goes_backward("a", name, offset, lateness)}\n"
  })
}

// ## Late records

test "a clip has the late records that are in its window, and none of those between them" {
  (early, late) = ("[970.000] early\n", "[1030.000] late\n  at b()\n")
  opening = go_lines(0, 969) + early + "[969.950] out\n  at a()\n"
  closing = "[1030.050] out\n".repeat(5000) + late + go_lines(1031, 2999)
  with_site(() => {
    serve_log(opening + go_lines(970, 1030) + closing)
    expect run_tool("--max-disorder 50ms") == CommandResult { stdout: "A: 63 records, complete\n" }
    expect logged_in("clips/A.log") == early + go_lines(970, 1030) + late
  })
}

test "a record that's too late is measured against the highest before it, in any file" {
  var source = plain_robot(1001)
  source.write("[999.970] a\n")
  source.files.push(File { name: "g", text: "[999.940] b\n" })
  source.run_until(new_year + 3000, "go")
  with_site(() => {
    serve(source)

    expect run_tool()
      == CommandResult { exit_code: 1, stderr: "{goes_backward("A", "f", 12_904, "0.030000")}\n" }
    expect run_tool("--max-disorder 50ms")
      == CommandResult { exit_code: 1, stderr: "{goes_backward("A", "g", 0, "0.060000")}\n" }
    expect read_file("clips/A.log") is none and read_file("clips/A.log.partial") is none

    expect run_tool("--max-disorder 60ms") == CommandResult { stdout: "A: 63 records, complete\n" }
    expect logged_in("clips/A.log")
      == go_lines(970, 1000) + "[999.970] a\n[999.940] b\n" + go_lines(1001, 1030)
  })
}

test "a clip is partial until the log goes more than --max-disorder past each end" {
  with_site(() => {
    var log = "[969.000] go\n[969.950] x\n{go_lines(970, 1030)}[1030.050] x\n"
    serve_log(log)
    expect run_tool("--max-disorder 50ms")
      == partial_result("61 records, partial, as the log goes past neither end of the window")

    log += "[1030.000] late\n[1030.001] x\n"
    serve_log(log)
    expect run_tool("--max-disorder 50ms")
      == partial_result("62 records, partial, as the log goes past neither end of the window")

    serve_log(log + "[1030.051] x\n")
    expect run_tool("--max-disorder 50ms")
      == partial_result("62 records, partial, as the log doesn't go back far enough")
  })
}

test "clips with --max-disorder still probe the log, and share their downloads" {
  with_site(() => {
    serve_log(go_lines(0, 29_999))
    Peers.add_stop("B", "r", new_year + 1010)
    expect run_tool("--max-disorder 20s").stdout
      == "A: 61 records, complete\nB: 61 records, complete\n"
    expect Peers.downloads.sum(one => one.end - one.start) < 25_000
    expect_no_repeated_download()
  })
}

// ## Clips that were cut with another --max-disorder

const unchecked = "kept its clip, which can't be checked with this --max-disorder"

// Uptime 1030 has a second record, which comes 50 ms late.
fn log_with_late_record() -> Text {
  "{go_lines(0, 1030)}[1030.050] x\n[1030.000] late\n{go_lines(1031, 1099)}"
}

// Leaves a clip that was cut with 10ms, before the late record was logged.
fn cut_too_soon() {
  serve_log("{go_lines(0, 1030)}[1030.050] x\n")
  expect run_tool("--max-disorder 10ms") == CommandResult { stdout: "A: 61 records, complete\n" }
}

test "a greater --max-disorder cuts a clip again, but doesn't cost one whose log is gone" {
  with_site(() => {
    var log = "{go_lines(0, 1030)}[1030.050] x\n"
    serve_log(log)
    expect run_tool() == CommandResult { stdout: "A: 61 records, complete\n" }

    log += "[1030.000] late\n"
    serve_log(log)
    expect run_tool("--max-disorder 50ms")
      == partial_result("62 records, partial, as the log doesn't go past the window yet")
    expect clip_names() == ["A.log.partial"]

    serve_log(log + "[1031.000] go\n")
    expect run_tool("--max-disorder 50ms") == CommandResult { stdout: "A: 62 records, complete\n" }
    expect clip_names() == ["A.log"]
    expect logged_in("clips/A.log") == go_lines(970, 1030) + "[1030.000] late\n"
    files = files_in("clips")

    serve_log(go_lines(2000, 2999), `"v2"`)
    expect run_tool("--max-disorder 1s") == partial_result(unchecked)
    expect clip_names() == ["A.log"] and files_in("clips") == files

    expect_already_complete("--max-disorder 50ms")
    expect run_tool() == CommandResult { stdout: "A: already complete\n" }
  })
}

test "a clip with no --max-disorder on record was cut with 0s" {
  has_stop = each(false, true)
  with_site(() => {
    serve_log(go_lines(0, 1099))
    write_file("clips/A.log", plain_robot(1100).expected_clip(new_year + 1000))
    if has_stop {
      write_file("clips/A.stop.json", `{"robot":"r","stopped_at":"2027-01-01T00:16:40Z"}`)
    }

    expect_already_complete("--max-disorder 0s")
    expect run_tool("--max-disorder 1us") == CommandResult { stdout: "A: 61 records, complete\n" }
    expect clip_names() == ["A.log"]
  })
}

test "a clip's --max-disorder is remembered to the microsecond" {
  (cut_with, greater) = each(("1us", "2us"), ("50001us", "50002us"), ("60000001us", "60000002us"))
  with_site(() => {
    serve_log(go_lines(0, 1099))
    expect run_tool("--max-disorder {cut_with}").exit_code == 0
    expect_already_complete("--max-disorder {cut_with}")
    expect run_tool("--max-disorder {greater}")
      == CommandResult { stdout: "A: 61 records, complete\n" }

    // A run with less doesn't lower it.
    expect_already_complete("--max-disorder {cut_with}")
    expect_already_complete("--max-disorder {greater}")
  })
}

test "a search that fails leaves a clip and its --max-disorder as they were" {
  with_site(() => {
    cut_too_soon()
    files = files_in("clips")

    serve_log(log_with_late_record())
    expect run_tool("--max-disorder 20ms")
      == CommandResult { exit_code: 1, stderr: "{goes_backward("A", "f", 13_337, "0.050000")}\n" }
    expect clip_names() == ["A.log"] and files_in("clips") == files
    expect_already_complete("--max-disorder 10ms")
  })
}

test "a clip stays if the log can't confirm it, and has nothing to add" {
  log = each(
    "{go_lines(0, 1030)}[1030.050] x\n",      // It doesn't go far enough yet.
    go_lines(1000, 1099),                     // It has lost the window's start.
    go_lines(0, 999) + go_lines(1001, 1099),  // It goes past both ends, but has lost a record.
  )

  with_site(() => {
    cut_too_soon()
    files = files_in("clips")

    serve_log(log, `"v2"`)
    expect run_tool("--max-disorder 50ms") == partial_result(unchecked)
    expect clip_names() == ["A.log"] and files_in("clips") == files
  })
}

test "a clip isn't confirmed while an earlier one has a record that the log lacks" {
  with_site(() => {
    cut_too_soon()
    write_file("clips/A.log.earlier-1", "2027-01-01T00:16:40.500000Z [1000.500] lost\n")

    serve_log(go_lines(0, 1099), `"v2"`)
    expect run_tool("--max-disorder 50ms") == partial_result(unchecked)
    expect clip_names() == ["A.log", "A.log.earlier-1"]
  })
}

test "a clip is kept as an earlier one if the log has both lost a record and gained a line" {
  gained = each("[1030.000] late\n", "  at b()\n")
  with_site(() => {
    cut_too_soon()

    serve_log(go_lines(0, 999) + go_lines(1001, 1030) + gained + go_lines(1031, 1099), `"v2"`)
    count = if gained.starts_with("[") { 61 } else { 60 }
    expect run_tool("--max-disorder 50ms") == partial_result("{count} records, {has_lost}")
    expect clip_names() == ["A.log.earlier-1", "A.log.partial"]
    expect logged_in("clips/A.log.earlier-1") == go_lines(970, 1030)
  })
}

test "a clip doesn't inherit the --max-disorder of one that was deleted" {
  with_site(() => {
    serve_log(go_lines(0, 1099))
    expect run_tool("--max-disorder 1s").exit_code == 0
    remove_file("clips/A.log")

    cut_too_soon()
    expect run_tool("--max-disorder 1s") == partial_result(unchecked)
  })
}

test "a corrected incident is set aside whatever its --max-disorder, which plays no further part" {
  with_site(() => {
    serve_log(go_lines(0, 1099))
    expect run_tool("--max-disorder 1s").exit_code == 0

    Peers.set_entries([entry("A", "r", "2027-01-01T00:16:00Z")])
    expect run_tool("--max-disorder 10ms")
      == CommandResult { stdout: "A: 61 records, complete{incident_changed}\n" }
    expect run_tool("--max-disorder 1s") == CommandResult { stdout: "A: 61 records, complete\n" }
    expect clip_names() == ["A.log", "A.log.superseded-1"]
  })
}

test "whatever fails while a clip is cut again, it isn't taken for the new one, or lost" {
  with_site(() => {
    cut_too_soon()
    serve_log(log_with_late_record())
    outcome = simulate(() => run_tool("--max-disorder 50ms"))
    expect clips_of("A").values().any(text => text.count("] go") == 61)

    rerun = run_tool("--max-disorder 50ms")
    expect rerun.exit_code == 0 and clip_names() == ["A.log"]
    expect logged_in("clips/A.log") == go_lines(970, 1030) + "[1030.000] late\n"
    expect outcome.exit_code != 0 or rerun.stdout == "A: already complete\n"
  })
}

test "whatever fails while a clip is confirmed, it stays, though the log is then gone" {
  with_site(() => {
    cut_too_soon()
    serve_log(go_lines(0, 1099), `"v2"`)
    _ = simulate(() => run_tool("--max-disorder 50ms"))

    serve_log(go_lines(2000, 2099), `"v3"`)
    expect_already_complete("--max-disorder 10ms")
    expect logged_in("clips/A.log") == go_lines(970, 1030)
  })
}

test "whatever fails, a clip that's cut with less isn't taken for one that was cut with more" {
  with_site(() => {
    serve_log(go_lines(0, 1099))
    expect run_tool("--max-disorder 50ms").exit_code == 0
    remove_file("clips/A.log")

    serve_log("{go_lines(0, 1030)}[1030.050] x\n", `"v2"`)
    _ = simulate(() => run_tool("--max-disorder 10ms"))

    serve_log(log_with_late_record(), `"v2"`)
    expect run_tool("--max-disorder 50ms") == CommandResult { stdout: "A: 62 records, complete\n" }
  })
}

test "two runs at once leave the clip that was cut with the greater --max-disorder" {
  with_site(() => {
    cut_too_soon()
    serve_log(log_with_late_record())
    outcomes = simulate(
      only: [],
      () => tasks.map_index(2, index => run_tool("--max-disorder {["50ms", "1s"][index]}")),
    )

    expect outcomes[0].exit_code == 0 and outcomes[1].stdout == "A: 62 records, complete\n"
    expect_already_complete("--max-disorder 1s")
  })
}

type TensOfMilliseconds = Int where 0 <= it <= 2

// A run, and what the log has gained and lost by then.
data Rerun { max_disorder: TensOfMilliseconds, gains: Count, has_lost_start: Bool }

test "over any runs, a clip is only reused if it was cut with enough, and no record is lost" (
  reruns: [Rerun; 5],
) {
  // None of these is more than 20 ms late.
  coming = [
    "[1030.010] x\n",
    "[1030.000] late\n",
    "[1030.020] x\n",
    "[1030.000] later\n",
    "[1030.021] x\n",
  ]

  with_site(() => {
    var logged = 0, found = Set<Text>(), cut_with: Int? = none
    for index, rerun in reruns {
      logged = min(logged + rerun.gains, coming.size)
      start = if rerun.has_lost_start { 1000 } else { 960 }
      serve_log(go_lines(start, 1030) + coming[..logged].join(""), "\"v{index}\"")
      allowed = "{10 * rerun.max_disorder}ms"
      if cut_with is some(recorded) and recorded >= rerun.max_disorder {
        expect_already_complete("--max-disorder {allowed}")
        continue
      }

      // A run on an empty folder shows what there is to find.
      fresh_exit_code = run_command("--out {index} --max-disorder {allowed}").exit_code
      fresh = read_file("{index}/A.log") else read_file("{index}/A.log.partial") else ""
      has_news = fresh.lines().any(line => not found.has(line))
      for line in fresh.lines() { found.add(line) }

      outcome = run_tool("--max-disorder {allowed}")
      expect outcome.exit_code == fresh_exit_code and not outcome.stdout.contains("already")
      if outcome.exit_code == 0 {
        cut_with = rerun.max_disorder
        expect read_file("clips/A.log") == fresh
      } else if has_news {
        cut_with = none
      }

      expect (read_file("clips/A.log") is none) == (cut_with is none)
      saved = clips_of("A").values().join("")
      expect found.all(line => saved.contains(line))
    }
  })
}
