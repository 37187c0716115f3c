// Whole runs during which a robot's files change.
import server/scenarios { CommandResult, Peers, read_file, run_command }
import ../main { with_site }
import ../robot { Robot }
import ./helpers/drawn { StopSecond }
import ./helpers/folder { logged_in }
import ./helpers/logs { busy_robot, go_lines, new_year, rewritten_robot, robot_with_log }
import ./helpers/site { Site, expect_no_repeated_download }
import ./helpers/tool { complete_result, run_tool }

with scenarios
with Peers = Site()

// How many calls a run makes for the busy robot's stop at 300 s. The last one confirms the clip.
const undisturbed_calls = 9

type Call = Int where 1 <= it <= 16

// Each file takes the name of the one before it, and a new one takes the newest name.
fn renamed_robot() -> Robot {
  var source = busy_robot()
  source.rotate()
  for index, edit file in source.files {
    file.name = "{index - 1}.log"
    file.version = `"moved"`
  }

  source.restarts[0].file = "-1.log"
  source.restarts[1].file = "0.log"
  source
}

// The oldest file keeps its size, so only its version gives it away.
fn robot_with_one_file_replaced() -> Robot {
  var source = busy_robot()
  source.files[0].text = source.files[0].text.replace("driving", "DRIVING")
  source.files[0].version = `"v2"`
  for edit record in source.written[..290] {
    record.text = record.text.replace("driving", "DRIVING")
  }

  source
}

// ## Files that are replaced

test "whenever files are replaced, the clip is cut from the new ones, and the rest aren't read again" {
  changed = each(rewritten_robot(), renamed_robot(), robot_with_one_file_replaced())
  calls = each(1..undisturbed_calls)
  with_site(() => {
    Peers.set_robot("r1", busy_robot())
    Peers.add_stop("a", "r1", 300)
    Peers.change_after(calls, "r1", changed)

    expect run_tool().exit_code == 0 and Peers.calls > calls
    expect read_file("clips/a.log") == changed.expected_clip(300)
    expect_no_repeated_download()
  })
}

test "a second clip of the same window takes all of its bytes from the first one's downloads" {
  with_site(() => {
    Peers.set_robot("r1", busy_robot())
    Peers.add_stop("a", "r1", 300)
    Peers.add_stop("b", "r1", 300)

    // The extra call is the manifest that confirms b.
    expect run_tool().exit_code == 0 and Peers.calls == undisturbed_calls + 1
    expect read_file("clips/b.log") == busy_robot().expected_clip(300)
  })
}

test "a file that's replaced between two incidents is noticed, though nothing had to be downloaded" {
  changed = each(rewritten_robot(), renamed_robot(), robot_with_one_file_replaced())
  with_site(() => {
    Peers.set_robot("r1", busy_robot())
    Peers.add_stop("a", "r1", 300)
    Peers.add_stop("b", "r1", 300)
    Peers.change_after(undisturbed_calls, "r1", changed)

    expect run_tool().exit_code == 0
    expect read_file("clips/a.log") == busy_robot().expected_clip(300)
    expect read_file("clips/b.log") == changed.expected_clip(300)
    expect_no_repeated_download()
  })
}

test "each clip is cut from the files that were there when it was finished" (
  stops: [StopSecond; 3],
  change_calls: [Call; 2],
) {
  states = [busy_robot(), robot_with_one_file_replaced(), rewritten_robot(3)]
  with_site(() => {
    Peers.set_robot("r1", states[0])
    for index, stop in stops { Peers.add_stop("stop{index}", "r1", stop) }
    for index, calls in change_calls.sorted() { Peers.change_after(calls, "r1", states[index + 1]) }
    expect run_tool().exit_code == 0

    // No clip mixes two states or goes back to an earlier one, and the last clip has the last one.
    var state = 0
    for index, stop in stops {
      saved = read_file("clips/stop{index}.log")
      while state < states.size and saved != states[state].expected_clip(stop) { state += 1 }
      expect state < states.size
    }

    expect read_file("clips/stop2.log") == Peers.robots.get("r1")?.expected_clip(stops[2])
  })
}

test "whenever a damaged log is replaced during its search, the new one is clipped" {
  var damaged = Robot {}
  damaged.write(each("[500.0] late\n[1.0] early\n", "no timestamp\n").repeat(500))
  with_site(() => {
    Peers.set_robot("r1", damaged)
    Peers.add_stop("a", "r1", 300)
    expect run_tool("--max-probe 1000").exit_code == 1

    // The incidents and the manifest are fetched first.
    search_downloads = Peers.downloads.size
    for downloads in 0..=search_downloads {
      Peers.set_robot("r1", damaged)
      Peers.change_after(Peers.calls + 2 + downloads, "r1", rewritten_robot())
      expect run_command("--out {downloads} --max-probe 1000").exit_code == 0
      expect read_file("{downloads}/a.log") == rewritten_robot().expected_clip(300)
    }
  })
}

test "if the files keep being replaced, no clip is written" {
  with_site(() => {
    for calls in 0..30 { Peers.change_after(calls, "r1", rewritten_robot(calls)) }
    Peers.add_stop("a", "r1", 300)

    expect run_tool() == CommandResult {
      exit_code: 1,
      stderr: "logclips: a: the files of r1 don't match its manifest\n",
    }

    expect read_file("clips/a.log") is none and read_file("clips/a.log.partial") is none
  })
}

test "an incident gets five searches" {
  replacements = each(4, 5)
  with_site(() => {
    Peers.set_robot("r1", busy_robot())
    Peers.add_stop("a", "r1", 300)

    // Each search gets a manifest, and then finds the replacement with its first download.
    for search in 1..=replacements {
      Peers.change_after(2 * search, "r1", rewritten_robot(search + 1))
    }

    expect run_tool().exit_code == if replacements < 5 { 0 } else { 1 }
  })
}

// ## Files that are edited under the same version

test "a file that has shrunk is read again, even if it has kept its version" {
  shorter = rewritten_robot(version: 1)
  with_site(() => {
    Peers.set_robot("r1", busy_robot())
    Peers.add_stop("a", "r1", 300)
    Peers.change_after(undisturbed_calls - 1, "r1", shorter)

    expect run_tool().exit_code == 0
    expect read_file("clips/a.log") == shorter.expected_clip(300)
  })
}

test "a file that was seen to be emptied is read again, even if it's soon as long as before" {
  var emptied = busy_robot(), refilled = robot_with_one_file_replaced()
  emptied.files[0].text = ""
  refilled.files[0].version = emptied.files[0].version

  // Call 3 is the second download from that file, and call 7 is the manifest that should confirm.
  calls = each(3, 7)
  with_site(() => {
    Peers.set_robot("r1", busy_robot())
    Peers.add_stop("a", "r1", 250)
    Peers.change_after(calls, "r1", emptied)
    Peers.change_after(calls + 1, "r1", refilled)

    expect run_tool().exit_code == 0
    expect read_file("clips/a.log") == refilled.expected_clip(250)
  })
}

test "a file is read again if only a download shows that it has shrunk" {
  var refilled = robot_with_one_file_replaced()
  refilled.files[0].version = busy_robot().files[0].version
  var refilling = copy refilled
  refilling.files[0].text.truncate(9000)

  // Call 6 is the last download from that file.
  with_site(() => {
    Peers.set_robot("r1", busy_robot())
    Peers.add_stop("a", "r1", 250)
    Peers.change_after(6, "r1", refilling)
    Peers.change_after(7, "r1", refilled)

    expect run_tool().exit_code == 0
    expect read_file("clips/a.log") == refilled.expected_clip(250)
  })
}

test "a file that grows and then shrinks during a search is read again" {
  secret = go_lines(0, 2999).replace("\n[5.000] go", "\n[5.000] {each("pin=1234", "pin=1")}")
  with_site(() => {
    Peers.set_robot("r", robot_with_log(secret))
    Peers.add_stop("A", "r", new_year + 960)

    // The incidents and the manifest are fetched first, and then come four downloads.
    Peers.change_after(2, "r", robot_with_log(secret + "[3000.000] go\n"))
    Peers.change_after(6, "r", robot_with_log(go_lines(0, 3000)))

    expect run_tool() == complete_result(61)
    expect logged_in("clips/A.log") == go_lines(930, 990)
  })
}

type Excess = Int where 1 <= it <= 20

test "whenever a live file's downloads show it shrinking, each clip has just what was logged" (
  stops: [StopSecond; 3],
  edit_calls: [Call; 2],
  excesses: [Excess; 2],
  is_lagging: Bool,
) {
  // Each edit shortens an early line, which moves every record, but never to below the listed size.
  lengths = [excesses[0] + excesses[1], excesses[1], 0]
  states = lengths.map(length => robot_with_log("[0.0] {"x".repeat(length)}\n{go_lines(1, 1300)}"))
  listed = robot_with_log(go_lines(0, 1299))
  with_site(() => {
    Peers.set_robot("r", listed)
    if is_lagging { Peers.keep_listing(listed) }
    Peers.change_after(2, "r", states[0])
    for index, calls in edit_calls.sorted() {
      Peers.change_after(2 + calls, "r", states[index + 1])
    }

    for index, stop in stops { Peers.add_stop("stop{index}", "r", new_year + 3 * stop) }

    expect run_tool().exit_code == 0
    for index, stop in stops {
      expect logged_in("clips/stop{index}.log") == go_lines(3 * stop - 30, 3 * stop + 30)
    }
  })
}

// ## Files that grow

test "a file that grows with every call doesn't hold up the search" {
  with_site(() => {
    var source = busy_robot()
    for calls in 0..30 {
      source.run_until(source.now + 1)
      Peers.change_after(calls, "r1", source)
    }

    Peers.add_stop("a", "r1", 660)
    expect run_tool().exit_code == 0
    expect read_file("clips/a.log") == source.expected_clip(660)
  })
}

test "a manifest that lags behind the downloads of a growing file doesn't show a replacement" {
  with_site(() => {
    Peers.keep_listing(robot_with_log(go_lines(0, 2999)))
    for calls in 0..20 {
      Peers.change_after(calls, "r", robot_with_log(go_lines(0, 2999 + calls)))
    }

    Peers.add_stop("A", "r", new_year + 1000)
    Peers.add_stop("B", "r", new_year + 1010)

    expect run_tool().stdout == "A: 61 records, complete\nB: 61 records, complete\n"
    expect Peers.calls == Peers.downloads.size + 4  // That's the list and three manifests.
    expect_no_repeated_download()
  })
}

test "records that reach a rotated file late aren't left out" {
  var lagging = busy_robot()
  edit rotated = lagging.files[1].text
  rotated.truncate(rotated.size - "[9.000] driving along aisle 12\n".size)
  with_site(() => {
    Peers.set_robot("r1", lagging)
    Peers.add_stop("a", "r1", 300)
    Peers.change_after(each(2..undisturbed_calls), "r1", busy_robot())

    expect run_tool() == CommandResult { stdout: "a: 51 records, complete\n" }
    expect read_file("clips/a.log") == busy_robot().expected_clip(300)
  })
}

test "a restart that's only listed once the search has begun doesn't fail the incident" {
  var source = Robot {}
  source.run_until(60)
  source.restart()
  source.run_until(100)
  var lagging = copy source
  _ = lagging.restarts.pop()
  with_site(() => {
    Peers.set_robot("r1", lagging)
    Peers.add_stop("a", "r1", 60)
    Peers.change_after(2, "r1", source)

    expect run_tool() == CommandResult { stdout: "a: 61 records, complete\n" }
    expect read_file("clips/a.log") == source.expected_clip(60)
  })
}
