// Whole runs over logs whose messages quote a clip's line.
import server/scenarios { CommandResult, Peers, read_file, remove_file, run_command, write_file }
import ../main { with_site }
import ../robot { at }
import ./helpers/drawn { Count, TwentiesOfSeconds }
import ./helpers/folder { clip_names, clips_of, rename_clip }
import ./helpers/logs { go_lines, log_with, new_year }
import ./helpers/site { Site, entry, serve_log }
import ./helpers/tool {
  complete_result, expect_already_complete, has_lost, partial_result, run_tool, window_changed,
}

with scenarios
with Peers = Site()

test "a line that's lost from a message is noticed, though it came after a quoted one" {
  report = "[1000.500] report:\n2027-01-01T00:00:05{each(".000000", "")}Z [5.000] map loaded\n"
  is_lost = each(true, false)
  with_site(() => {
    serve_log(log_with(1000, "{report}  cause: battery\n"))
    expect run_tool() == complete_result(62)

    if is_lost {
      serve_log(log_with(1000, report), `"v2"`)
      expect run_tool("--before 5m") == partial_result("332 records, {has_lost}")
      expect clip_names() == ["A.log.earlier-1", "A.log.partial"]
      expect read_file("clips/A.log.earlier-1") is some(text) and text.contains("cause: battery")
    } else {
      expect run_tool("--before 5m") == complete_result(332)
      expect clip_names() == ["A.log"]
    }
  })
}

test "a quoted line isn't taken for a record that the log has lost" {
  quoted = "2027-01-01T00:16:39{each(".000000", "")}Z [999.000] left wheel stalled\n"
  with_site(() => {
    serve_log(log_with(1010, "[1010.500] fault report, last event:\n{quoted}"))
    expect run_tool() == complete_result(62)
    expect run_tool("--before 5m --after 0s") == complete_result(301, window_changed)
  })
}

// What the log lacks during one run.
type Lack = nothing | quote | cause | quoted_record | report | start

// The user may first put the oldest set-aside clip back.
data QuoteRun {
  before: TwentiesOfSeconds,
  after: TwentiesOfSeconds,
  gains: Count,
  lack: Lack,
  puts_back: Bool,
}

type Near = Int where -4 <= it <= 4  // in tens of seconds from the stop

// It has a record every ten seconds, and a report with this line in it.
fn reporting_log(place: Near, quoted: Near, line: Str, end: Int, lack: Lack) -> Text {
  var log = ""
  for tens in (if lack is :start { -1 } else { -6 })..=end {
    uptime = 1000 + 10 * tens
    if tens != quoted or lack is not :quoted_record { log += go_lines(uptime, uptime) }
    if tens != place or lack is :report { continue }

    log += "[{uptime}.500] report:\n"
    if lack is not :quote { log += line }
    if lack is not :cause { log += "  cause: battery\n" }
  }

  log
}

test "over any runs, a line that quotes a clip's is treated as any other line would be" (
  place: Near,
  quoted: Near,
  runs: [QuoteRun; 4],
) {
  uptime = 1000 + 10 * quoted
  quote = "{at(new_year + uptime)}".replace("Z", "000Z ") + go_lines(uptime, uptime)
  with_site(() => {
    var end = 0
    for index, one in runs {
      end += 2 * one.gains
      outcomes = [("plain", quote.replace("[", "(")), ("quoting", quote)].map(((folder, line)) => {
        if one.puts_back
            and read_file("{folder}/A.log") is none
            and read_file("{folder}/A.log.superseded-1") is some(text) {
          write_file("{folder}/A.log", text)
          remove_file("{folder}/A.log.superseded-1")
        }

        serve_log(reporting_log(place, quoted, line, end, one.lack), "\"v{index}\"")
        outcome =
          run_command("--out {folder} --before {20 * one.before}s --after {20 * one.after}s")
        (
          CommandResult { ..outcome, stderr: outcome.stderr.replace(folder, "") },
          clips_of("A", folder),
        )
      })

      expect outcomes[1].0 == outcomes[0].0
      expect outcomes[1].1
        == Map.of_pairs(outcomes[0].1.map((name, text) => (name, text.replace("(", "["))))
    }
  })
}

// The clip of a plain run has this report, whose quote is from before any window's start.
const early_report =
  "[1000.500] report:\n2027-01-01T00:00:05.000000Z [5.000] go\n  cause: battery\n"

test "a clip whose quotes aren't on record isn't held against the same text" {
  with_site(() => {
    serve_log(go_lines(0, 1000) + early_report)
    expect run_tool().exit_code == 1
    write_file("clips/A.stop.json", `{"robot":"r","stopped_at":"2027-01-01T00:16:40Z"}`)

    serve_log(log_with(1000, early_report))
    expect run_tool() == complete_result(62)
    expect clip_names() == ["A.log"]

    // This is a copy that was cut short by hand.
    write_file("clips/A.log.partial", (read_file("clips/A.log") else "").cut_text("  cause").0)
    expect_already_complete()
  })
}

test "a clip's quotes are still known when it's put back after two corrections" {
  with_site(() => {
    serve_log(log_with(1000, early_report))
    expect run_tool().exit_code == 0
    for stopped_at in ["00:33:20", "00:16:40"] {
      Peers.set_entries([entry("A", "nobody", "2027-01-01T{stopped_at}Z")])
      expect run_tool().exit_code == 1
    }

    serve_log(log_with(1000, early_report))
    expect run_tool("--before 0s --after 0s").exit_code == 0
    remove_file("clips/A.log")
    rename_clip("A.log.superseded-1", "A.log.partial")
    expect run_tool("--before 5m") == complete_result(332)
  })
}

test "whatever fails while a clip with a quote is saved, it isn't misread" {
  with_site(() => {
    serve_log(go_lines(930, 1000) + early_report + go_lines(1001, 1099))
    _ = simulate(() => run_tool())

    expect run_tool("--before 1m") == complete_result(92)
    expect clip_names() == ["A.log"]
  })
}
