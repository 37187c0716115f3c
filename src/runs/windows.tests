// Whole runs with --before and --after.
import tasks
import server/scenarios { CommandResult, Peers, read_file, remove_file, run_command, write_file }
import ../main { with_site }
import ../robot { File, Robot, clip_of }
import ./helpers/drawn { WindowRun }
import ./helpers/folder { clip_names, clips_of, files_in, logged_in }
import ./helpers/logs { go_lines, log_with, new_year, plain_robot }
import ./helpers/site { Site, entry, serve, serve_log }
import ./helpers/tool {
  complete_result, expect_already_complete, has_lost, incident_changed, partial_result, reported_in,
  run_tool, window_changed,
}

with scenarios
with Peers = Site()

// ## Choosing the window

test "--before and --after set the window of every incident" {
  with_site(() => {
    serve_log(go_lines(0, 2999))
    Peers.add_stop("B", "r", new_year + 2000)
    expect run_tool("--before 2m --after 5s")
      == CommandResult { stdout: "A: 126 records, complete\nB: 126 records, complete\n" }
    expect logged_in("clips/A.log") == go_lines(880, 1005)
    expect logged_in("clips/B.log") == go_lines(1880, 2005)
  })
}

test "a longer window crosses a restart and a rotation" {
  var source = plain_robot(900)
  source.files.push(File { name: "g" })
  source.now = new_year + 910
  source.restart()
  source.write(go_lines(0, 2999))
  with_site(() => {
    serve(source)
    expect run_tool("--before 2m") == CommandResult { stdout: "A: 141 records, complete\n" }
    expect logged_in("clips/A.log") == go_lines(880, 899) + go_lines(0, 120)
  })
}

test "a clip is partial until the log goes past --after" {
  with_site(() => {
    serve_log(go_lines(0, 1060))
    expect run_tool("--after 1m")
      == partial_result("91 records, partial, as the log doesn't go past the window yet")

    serve_log(go_lines(0, 1061))
    expect run_tool("--after 1m") == CommandResult { stdout: "A: 91 records, complete\n" }
    expect clip_names() == ["A.log"]
  })
}

test "a window of one instant has its late records" {
  with_site(() => {
    serve_log("{go_lines(0, 1000)}[1000.050] out\n[1000.000] late\n{go_lines(1001, 2999)}")
    expect run_tool("--before 0s --after 0s --max-disorder 50ms")
      == CommandResult { stdout: "A: 2 records, complete\n" }
    expect logged_in("clips/A.log") == "[1000.000] go\n[1000.000] late\n"
  })
}

test "a window includes both of its ends, to the microsecond" {
  inside = "[999.999999] in\n[1000.000002] in\n"
  with_site(() => {
    serve_log("{go_lines(0, 999)}[999.999998] out\n{inside}[1000.000003] out\n")
    expect run_tool("--before 1us --after 2us").exit_code == 0
    expect logged_in("clips/A.log") == inside
  })
}

test "a margin that isn't from 0s to 1h is refused before either server is called" {
  option = each("--before", "--after")
  with_site(() => {
    serve_log(go_lines(0, 1099))
    for value in ["-1us", "3600000001us", "2h", "30", "soon", ""] {
      outcome = run_tool("{option}={value}")
      expect outcome.exit_code == 2 and outcome.stdout == "" and outcome.stderr.contains(option)
    }

    expect Peers.calls == 0
  })
}

test "longer windows download little more than the records that they add, and share them" {
  with_site(() => {
    serve_log(go_lines(0, 29_999))
    Peers.set_entries([entry("A", "r", "2027-01-01T04:00:00Z")])
    Peers.add_stop("B", "r", new_year + 15_000)
    expect run_command("--out usual").exit_code == 0
    usual = copy Peers.downloads

    expect run_tool("--before 1h").stdout
      == "A: 3,631 records, complete\nB: 3,631 records, complete\n"
    longer = Peers.downloads[usual.size..]
    added = go_lines(10_800, 14_369).size + go_lines(14_431, 14_969).size
    expect longer.sum(one => one.end - one.start)
      < usual.sum(one => one.end - one.start) + added + 10_000
    expect Set.of(longer.map(one => one.start)).size == longer.size
  })
}

// ## Clips that were cut for another window

const kept_other_window = "kept its clip of another window, as the log doesn't cover this one"

test "a longer window replaces a complete clip, and is remembered to the microsecond" {
  with_site(() => {
    serve_log(go_lines(0, 1099))
    expect run_tool().exit_code == 0
    expect_already_complete("--before 30s --after 30000ms")

    expect run_tool("--before 2m") == complete_result(151)
    expect clip_names() == ["A.log"] and logged_in("clips/A.log") == go_lines(880, 1030)
    expect_already_complete("--before 120s")

    for options in ["--before 120000001us", "--before 120000001us --after 30000001us"] {
      expect run_tool(options) == complete_result(151)
      expect_already_complete(options)
    }
  })
}

test "a clip with no window on record was cut for 30 seconds each way" {
  has_stop = each(false, true)
  with_site(() => {
    serve_log(go_lines(0, 1099))
    write_file("clips/A.log", plain_robot(1100).expected_clip(new_year + 1000))
    if has_stop {
      stop = `{"robot":"r","stopped_at":"2027-01-01T00:16:40Z","max_disorder_micros":0}`
      write_file("clips/A.stop.json", stop)
    }

    expect_already_complete()
    expect run_tool("--after 1m") == complete_result(91)
  })
}

test "trying another window doesn't cost a clip whose log is gone, or can't be read" {
  options = each("--before 5m", "--before 5m --after 0s", "--after 5s")
  with_site(() => {
    serve_log(go_lines(0, 1099))
    expect run_tool().exit_code == 0
    files = files_in("clips")

    serve_log(go_lines(2000, 2999), `"v2"`)
    expect run_tool(options) == partial_result(kept_other_window)
    Peers.set_robot("r", Robot { restarts: [] })
    expect reported_in(run_tool(options)) == ["A"]

    expect clip_names() == ["A.log"] and files_in("clips") == files
    expect_already_complete()
  })
}

test "a complete clip becomes partial if a longer window adds records, but isn't covered" {
  with_site(() => {
    serve_log(go_lines(0, 1040))
    expect run_tool().exit_code == 0
    expect run_tool("--after 1m")
      == partial_result("71 records, partial, as the log doesn't go past the window yet")
    expect clip_names() == ["A.log.partial"]
  })
}

test "a clip is kept as an earlier one if a longer window has a late record among its lines" {
  with_site(() => {
    serve_log(log_with(970, "[969.990] late\n"))
    expect run_tool("--max-disorder 50ms") == complete_result(61)
    expect run_tool("--max-disorder 50ms --before 5m")
      == complete_result(332, "; also kept the earlier clip, which has other records")
    expect clip_names() == ["A.log", "A.log.earlier-1"]
    expect logged_in("clips/A.log.earlier-1") == go_lines(970, 1030)
  })
}

test "a clip of a new window doesn't inherit the old one's --max-disorder" {
  with_site(() => {
    serve_log(go_lines(0, 1099))
    expect run_tool("--max-disorder 1s").exit_code == 0
    expect run_tool("--before 1m") == complete_result(91)
    expect run_tool("--before 1m --max-disorder 1s") == complete_result(91)
    expect_already_complete("--before 1m")
  })
}

test "a clip with records outside a new window is set aside, and doesn't hold the new one back" {
  with_site(() => {
    serve_log(go_lines(0, 1099))
    expect run_tool().exit_code == 0

    expect run_tool("--before 5m --after 0s") == complete_result(301, window_changed)
    expect logged_in("clips/A.log") == go_lines(700, 1000)
    expect logged_in("clips/A.log.superseded-1") == go_lines(970, 1030)

    expect run_tool() == complete_result(61, window_changed)
    expect logged_in("clips/A.log") == go_lines(970, 1030)
    expect logged_in("clips/A.log.superseded-2") == go_lines(700, 1000)
    expect clip_names() == ["A.log", "A.log.superseded-1", "A.log.superseded-2"]
    expect_already_complete()
  })
}

test "a longer partial clip isn't taken for a sign that the log has lost records" {
  with_site(() => {
    serve_log(go_lines(0, 1010))
    expect run_tool("--before 2m").exit_code == 1
    expect run_tool() == partial_result(
      "41 records, partial, as the log doesn't go past the window yet{window_changed}"
    )

    serve_log(go_lines(0, 1099))
    expect run_tool() == complete_result(61)
    expect clip_names() == ["A.log", "A.log.superseded-1"]
    expect logged_in("clips/A.log.superseded-1") == go_lines(880, 1010)
  })
}

test "a partial clip of another window stays if the log only has some of it left" {
  with_site(() => {
    serve_log(go_lines(0, 1010))
    expect run_tool().exit_code == 1
    files = files_in("clips")

    serve_log(go_lines(990, 1099), `"v2"`)
    expect run_tool("--before 5m --after 0s")
      == partial_result("kept the earlier partial clip, as the log no longer has all of it")
    expect clip_names() == ["A.log.partial"] and files_in("clips") == files
  })
}

// Leaves a complete clip of ten seconds each way, and a log that has lost uptime 980, which only
// the clip that was set aside still has.
fn shorten_and_lose_record() {
  serve_log(go_lines(0, 1099))
  expect run_tool().exit_code == 0
  serve_log(go_lines(0, 979) + go_lines(981, 1099), `"v2"`)
  expect run_tool("--before 10s --after 10s") == complete_result(21, window_changed)
}

test "a clip that was set aside for its window shows what the log has lost, until it's deleted" {
  with_site(() => {
    shorten_and_lose_record()
    for _ in 0..2 {
      expect run_tool() == partial_result("60 records, {has_lost}")
    }

    remove_file("clips/A.log.superseded-1")
    expect run_tool() == complete_result(60)
  })
}

test "a clip that's being set aside holds back a new one that lacks a record in its window" {
  with_site(() => {
    serve_log(go_lines(0, 1099))
    expect run_tool().exit_code == 0

    serve_log(go_lines(0, 979) + go_lines(981, 1099), `"v2"`)
    expect run_tool("--after 0s") == partial_result(kept_other_window)
    expect run_tool("--before 5m --after 0s")
      == partial_result("300 records, {has_lost}{window_changed}")
    expect clip_names() == ["A.log.partial", "A.log.superseded-1"]
  })
}

test "a saved ID.stop.json still gives the window, the --max-disorder and the set-aside clips" {
  written = plain_robot(3000).written
  with_site(() => {
    serve_log(go_lines(0, 979) + go_lines(981, 2999))
    write_file("clips/A.log", clip_of(written, new_year + 1000, 10, 10))
    write_file("clips/A.log.superseded-1", clip_of(written, new_year + 1000))
    write_file(
      "clips/A.stop.json",
      `{"robot":"r","stopped_at":"2027-01-01T00:16:40.000Z","max_disorder_micros":50000,"before_micros":10000000,"after_micros":10000000,"other_windows":[1],"quotes":{}}`,
    )

    expect_already_complete("--before 10s --after 10s --max-disorder 50ms")
    expect run_tool() == partial_result("60 records, {has_lost}")
    expect clip_names() == ["A.log.partial", "A.log.superseded-1"]
  })
}

test "a corrected incident's old windows play no further part" {
  with_site(() => {
    shorten_and_lose_record()
    Peers.set_entries([entry("A", "r", "2027-01-01T00:16:41Z")])
    expect run_tool() == complete_result(60, incident_changed)
  })
}

test "without the options, all of a saved clip is compared, even what's outside the window" {
  with_site(() => {
    serve_log(go_lines(0, 1099))
    write_file("clips/A.log.partial", plain_robot(1100).expected_clip(new_year + 500))
    expect run_tool() == partial_result("61 records, {has_lost}")
  })
}

test "whatever fails while the window changes, the next run has its own window, and no loss" {
  (next, first, last) = each(("", 970, 1030), ("--before 2m --after 5s", 880, 1005))
  with_site(() => {
    serve_log(go_lines(850, 1099))
    expect run_tool().exit_code == 0
    original = read_file("clips/A.log") else panic("the run saved it")
    _ = simulate(() => run_tool("--before 2m --after 5s"))

    expect run_tool(next).exit_code == 0 and logged_in("clips/A.log") == go_lines(first, last)
    expect clips_of("A").values().has(original)
  })
}

test "whatever fails while a clip is set aside for its window, it still shows what's lost" {
  with_site(() => {
    serve_log(go_lines(950, 1099))
    expect run_tool().exit_code == 0
    _ = simulate(() => run_tool("--before 10s"))

    serve_log(go_lines(950, 979) + go_lines(981, 1099), `"v2"`)
    expect run_tool("--before 40s") == partial_result("70 records, {has_lost}")
  })
}

test "two runs at once with different windows each save their own" {
  with_site(() => {
    serve_log(go_lines(850, 1099))
    options = ["--before 2m --after 0s", "--after 1m"]
    outcomes = simulate(only: [], () => tasks.map_index(2, index => run_tool(options[index])))
    expect outcomes.all(outcome => outcome.exit_code == 0)

    clips = [go_lines(880, 1000), go_lines(970, 1060)]
    last = clips.find_where(text => logged_in("clips/A.log") == text) else panic("one is the clip")
    expect logged_in("clips/A.log.superseded-1") == clips[1 - last]
    expect_already_complete(options[last])
  })
}

test "over any windows, a complete clip is exactly the run's, and no record is lost" (
  runs: [WindowRun; 5],
) {
  with_site(() => {
    var end = 1011, found = Set<Int>(), complete_for: (Int, Int)? = none
    for index, one in runs {
      end += 15 * one.gains
      start = if one.loss is :start { 990 } else { 950 }
      served = List
        .filled_by(end - start + 1, offset => start + offset)
        .filter(uptime => uptime != 985 or one.loss is not :record)
      serve_log(served.map(uptime => go_lines(uptime, uptime)).join(""), "\"v{index}\"")

      (first, last) = (1000 - 20 * one.before, 1000 + 20 * one.after)
      options = "--before {20 * one.before}s --after {20 * one.after}s"
      if complete_for == (first, last) {
        expect_already_complete(options)
        continue
      }

      wanted = served[1..].filter(uptime => first <= uptime <= last)
      has_news = wanted.any(uptime => not found.has(uptime))
      found.extend(wanted)
      is_complete = served[1] < first
        and last < end
        and found.all(uptime => wanted.has(uptime) or uptime < first or uptime > last)

      outcome = run_tool(options)
      expect outcome.exit_code == if is_complete { 0 } else { 1 }
      if is_complete {
        complete_for = (first, last)
        expect logged_in("clips/A.log") == wanted.map(uptime => go_lines(uptime, uptime)).join("")
      } else if outcome.stdout.contains(kept_other_window) {
        expect complete_for is not none and not has_news
      } else {
        complete_for = none
      }

      expect (read_file("clips/A.log") is none) == (complete_for is none)
      saved = clips_of("A").values().join("")
      expect found.all(uptime => saved.contains(go_lines(uptime, uptime)))
    }
  })
}
