// Whole runs on a folder that already has clips of the same stop.
import server/scenarios { CommandResult, Peers, read_file, remove_file, run_command, write_file }
import ../main { with_site }
import ../robot { File, Robot, clip_of }
import ./helpers/drawn { TensOfSeconds, WindowRun }
import ./helpers/folder { clip_names, clips_of, files_in, logged_in, rename_clip }
import ./helpers/logs { busy_robot, go_lines, new_year, plain_robot, rewritten_robot }
import ./helpers/site { Site, entry, serve_log }
import ./helpers/tool {
  complete_result, expect_already_complete, failure, has_lost, incident_changed, run_tool,
}

with scenarios
with Peers = Site()

// ## Partial clips

test "a later run completes a partial clip, and downloads nothing for a complete one" {
  with_site(() => {
    var source = busy_robot()
    Peers.set_robot("r1", source)
    Peers.add_stop("a", "r1", 690)
    expect run_tool().exit_code == 1

    source.run_until(800)
    Peers.set_robot("r1", source)
    expect run_tool() == CommandResult { stdout: "a: 61 records, complete\n" }
    expect read_file("clips/a.log") == source.expected_clip(690)
    expect read_file("clips/a.log.partial") is none

    downloads = Peers.downloads.size
    expect run_tool() == CommandResult { stdout: "a: already complete\n" }
    expect Peers.downloads.size == downloads
  })
}

test "a partial clip isn't lost when the server drops its records" {
  with_site(() => {
    Peers.set_robot("r1", busy_robot())
    Peers.add_stop("a", "r1", 690)
    expect run_tool().exit_code == 1

    var later = Robot { now: 900 }
    later.run_until(1000)
    Peers.set_robot("r1", later)
    outcome = run_tool()
    expect outcome.exit_code == 1 and outcome.stdout.contains("kept the earlier partial clip")
    expect read_file("clips/a.log.partial") == busy_robot().expected_clip(690)
  })
}

test "a partial clip isn't given up for a longer one that lacks some of its records" {
  with_site(() => {
    var source = Robot {}
    source.run_until(100)
    source.rotate()
    source.run_until(105)
    Peers.set_robot("r1", source)
    Peers.add_stop("a", "r1", 120)
    expect run_tool().exit_code == 1
    earlier = source.expected_clip(120)

    source.run_until(200)
    source.drop_oldest_file()
    Peers.set_robot("r1", source)
    expect run_tool().stdout.contains("also kept the earlier clip")
    expect read_file("clips/a.log.earlier-1") == earlier and read_file("clips/a.log") is none
    expect read_file("clips/a.log.partial") == clip_of(source.kept(), 120)
  })
}

test "a partial clip is replaced by one that has only gained records" {
  with_site(() => {
    var source = Robot {}
    Peers.add_stop("a", "r1", 10)
    for second in [20, 100] {
      source.run_until(second)
      Peers.set_robot("r1", source)
      expect run_tool().exit_code == 1
      expect read_file("clips/a.log.partial") == clip_of(source.kept(), 10)
    }
  })
}

test "a partial clip is replaced if its files were, and nothing has been dropped" {
  with_site(() => {
    Peers.add_stop("a", "r1", 690)
    for source in [busy_robot(), rewritten_robot()] {
      Peers.set_robot("r1", source)
      expect run_tool().exit_code == 1
      expect read_file("clips/a.log.partial") == source.expected_clip(690)
    }
  })
}

test "a partial clip isn't lost when the robot overwrites its newest file" {
  has_restarted = each(false, true)
  with_site(() => {
    var source = Robot {}
    source.run_until(100)
    source.rotate()
    source.run_until(125)
    Peers.set_robot("r1", source)
    Peers.add_stop("a", "r1", 120)
    expect run_tool().exit_code == 1

    source.empty_newest_file()
    source.now = 200
    if has_restarted { source.restart() }
    Peers.set_robot("r1", source)
    _ = run_tool()
    expect clips_of("a").values().has(source.expected_clip(120))
  })
}

test "the stop itself is saved, though an earlier partial clip has records that are now gone" {
  with_site(() => {
    var source = Robot {}
    source.run_until(100)
    source.rotate()
    Peers.set_robot("r1", source)
    Peers.add_stop("a", "r1", 120)
    expect run_tool().exit_code == 1

    source.run_until(120)
    source.log("left wheel stalled")
    source.drop_oldest_file()
    Peers.set_robot("r1", source)
    expect run_tool().exit_code == 1
    expect clips_of("a").values().any(text => text.contains("left wheel stalled"))
  })
}

// What happens to a robot between two runs, besides 15 seconds of logging.
data Interlude { empties_newest: Bool, rotates: Bool, restarts: Bool, drops_oldest: Bool }

test "the folder has every record that any run has found, and so does a complete clip" (
  interludes: [Interlude; 4],
) {
  with_site(() => {
    var source = Robot {}, found = Set<Text>()
    source.run_until(95)
    Peers.add_stop("a", "r1", 120)
    for index, interlude in interludes {
      if interlude.empties_newest { source.empty_newest_file() }
      if interlude.rotates { source.rotate() }
      if interlude.restarts { source.restart() }
      if interlude.drops_oldest { source.drop_oldest_file() }
      source.run_until(source.now + 15)
      Peers.set_robot("r1", source)

      // A run on an empty folder shows what there is to find.
      fresh_exit_code = run_command("--out {index}").exit_code
      fresh = read_file("{index}/a.log")
        else read_file("{index}/a.log.partial")
        else panic("a run saves a clip")
      for line in fresh.lines() { found.add(line) }

      lacks_nothing = found.all(line => fresh.contains(line))
      expect run_tool().exit_code == if lacks_nothing { fresh_exit_code } else { 1 }
      saved = clips_of("a").values().join("")
      expect found.all(line => saved.contains(line))
    }
  })
}

test "whatever fails, a clip is right or absent, and the next run finishes it" {
  source = busy_robot()
  expected = source.expected_clip(300)
  with_site(() => {
    Peers.set_robot("r1", source)
    Peers.add_stop("a", "r1", 300)
    write_file("clips/a.log.partial", "")

    outcome = simulate(() => run_tool())
    saved = read_file("clips/a.log")
    expect saved == expected or (saved is none and outcome.exit_code != 0)

    expect run_tool().exit_code == 0
    expect read_file("clips/a.log") == expected and read_file("clips/a.log.partial") is none
  })
}

test "whatever fails, earlier clips with other records are kept" {
  source = busy_robot()
  with_site(() => {
    Peers.set_robot("r1", source)
    Peers.add_stop("a", "r1", 300)
    write_file("clips/a.log.earlier-1", "from the first run\n")
    write_file("clips/a.log.partial", "from the second run\n")

    _ = simulate(() => run_tool())
    expect run_tool() == CommandResult { exit_code: 1, stdout: "a: 51 records, {has_lost}\n" }
    expect read_file("clips/a.log.partial") == source.expected_clip(300)
    expect read_file("clips/a.log.earlier-1") == "from the first run\n"
    expect read_file("clips/a.log.earlier-2") == "from the second run\n"
  })
}

// ## Records that the log has lost

test "a clip stays partial until the earlier one that has the stop is deleted" {
  var source = plain_robot(990)
  source.files.push(File { name: "g" })
  var overwritten = copy source
  source.run_until(new_year + 1001, "go")

  overwritten.empty_newest_file()
  overwritten.now = new_year + 1010
  overwritten.restart()
  overwritten.run_until(new_year + 1110, "go")

  stop = new_year + 1000
  with_site(() => {
    Peers.set_robot("r", source)
    Peers.add_stop("A", "r", stop)
    expect run_tool().stdout.starts_with("A: 31 records, partial")

    Peers.set_robot("r", overwritten)
    for _ in 0..2 {
      expect run_tool() == CommandResult { exit_code: 1, stdout: "A: 41 records, {has_lost}\n" }
      expect read_file("clips/A.log.partial") == overwritten.expected_clip(stop)
      expect read_file("clips/A.log.earlier-1") == source.expected_clip(stop)
      expect read_file("clips/A.log") is none and read_file("clips/A.log.earlier-2") is none
    }

    remove_file("clips/A.log.earlier-1")
    expect run_tool() == CommandResult { stdout: "A: 41 records, complete\n" }
  })
}

type Fate = stays | gains_first_line | gains_last_line | loses_line | is_lost | is_new

// These have so few times and messages that many are twins, or share a line with another.
data Fated { time: TensOfSeconds, has_trace: Bool, fate: Fate }

type Fates = List<Fated> where it.size <= 5

fn Fated.message(self, is_later: Bool) -> Text? {
  rest = if @has_trace { "\n  at drive" } else { "" }
  match (@fate, is_later) {
    (:is_new, false) | (:is_lost, true) => none
    (:is_new, true) => "new fault{rest}"  // A lost record's twin would make up for it.
    (:loses_line, false) => "fault{rest}\n  at drive"
    (:gains_first_line, true) => "fault\n  at lift{rest}"
    (:gains_last_line, true) => "fault{rest}\n  at lift"
    else => "fault{rest}"
  }
}

fn fated_robot(fates: [Fated], is_later: Bool) -> Robot {
  var source = Robot {}
  source.run_until(2)
  for fated in fates.sorted_by(each => each.time) {
    source.now = 100 + 10 * fated.time
    if fated.message(is_later) is some(message) { source.log(message) }
  }

  source.now = 200
  if is_later { source.log("past the window") }
  source
}

test "a clip is complete exactly if no saved record, and no line of one, has been lost" (
  fates: Fates,
) {
  is_whole = fates.all(fated => fated.fate is not :loses_line | :is_lost)
  (first, later) = (fated_robot(fates, false), fated_robot(fates, true))
  with_site(() => {
    Peers.set_robot("r1", first)
    Peers.add_stop("a", "r1", 110)
    expect run_tool().exit_code == 1

    Peers.set_robot("r1", later)
    for _ in 0..2 {
      expect run_tool().exit_code == if is_whole { 0 } else { 1 }
      if is_whole {
        expect read_file("clips/a.log") == later.expected_clip(110)
      } else {
        expect read_file("clips/a.log") is none
          and clips_of("a").values().has(first.expected_clip(110))
      }
    }
  })
}

test "a partial clip that has all of the new one is kept, though the log goes past the window" {
  fates = [Fate.stays, :is_lost].map(fate => Fated { time: 0, has_trace: false, fate })
  with_site(() => {
    Peers.set_robot("r1", fated_robot(fates, false))
    Peers.add_stop("a", "r1", 110)
    expect run_tool().exit_code == 1

    Peers.set_robot("r1", fated_robot(fates, true))
    expect run_tool() == CommandResult {
      exit_code: 1,
      stdout: "a: kept the earlier partial clip, as the log no longer has all of it\n",
    }
  })
}

test "an earlier clip with any number holds back its own incident, unless that's already complete" {
  with_site(() => {
    Peers.set_robot("r1", busy_robot())
    for id in ["a", "b", "c"] { Peers.add_stop(id, "r1", 300) }
    expect run_tool("b").exit_code == 0
    for id in ["a", "b"] {
      write_file("clips/{id}.log.earlier-2", busy_robot().expected_clip(300))
      write_file("clips/{id}.log.earlier-7", busy_robot("lifting").expected_clip(300))
    }

    expect run_tool().stdout.lines()
      == ["a: 51 records, {has_lost}", "b: already complete", "c: 51 records, complete"]
  })
}

// ## Clips that are put back

const lacks_partial =
  "kept both clips, as clips/A.log lacks a record or a line that clips/A.log.partial has"

test "a clip that's put back doesn't cost the partial one" {
  with_site(() => {
    serve_log(go_lines(0, 1009))
    expect run_tool("--before 5m --after 0s").exit_code == 0
    expect run_tool().exit_code == 1 and logged_in("clips/A.log.partial") == go_lines(970, 1009)
    rename_clip("A.log.superseded-1", "A.log")
    files = files_in("clips")

    for options in ["", "--before 5m --after 0s", "--max-disorder 1s"] {
      expect run_tool(options) == failure(lacks_partial)
      expect clip_names() == ["A.log", "A.log.partial"] and files_in("clips") == files
    }

    Peers.set_entries([entry("A", "r", "2027-01-01T00:15:00Z")])
    expect run_tool() == complete_result(61, incident_changed)
    expect logged_in("clips/A.log.superseded-1") == go_lines(700, 1000)
    expect logged_in("clips/A.log.superseded-2") == go_lines(970, 1009)
  })
}

test "a partial clip is deleted if the complete one has all of it" {
  with_site(() => {
    serve_log(go_lines(0, 1099))
    expect run_tool().exit_code == 0
    write_file("clips/A.log.partial", plain_robot(980).expected_clip(new_year + 1000))

    expect_already_complete()
    expect clip_names() == ["A.log"]
  })
}

table Slot   | file: Str {
  complete   | "A.log"
  partial    | "A.log.partial"
  earlier    | "A.log.earlier-1"
  superseded | "A.log.superseded-1"
}

type ClipIndex = Int where 0 <= it <= 2
type Milliseconds = Int where 0 <= it <= 2

// The user gives one of the folder's clips this name, if it's free, and then makes a run.
data Shuffle { clip: ClipIndex, to: Slot, run: WindowRun, disorder: Milliseconds }

test "however clips are renamed between runs, no run loses a saved record" (
  shuffles: [Shuffle; 4],
) {
  with_site(() => {
    serve_log(go_lines(950, 1009))
    expect run_tool("--before 40s --after 0s").exit_code == 0 and run_tool().exit_code == 1

    var end = 1009
    for index, Shuffle { clip, to, run, disorder } in shuffles {
      names = clip_names()
      if not names.has(to.file) { rename_clip(names[clip % names.size], to.file) }
      saved = clip_names()
        .flat_map(name => (logged_in("clips/{name}") else "").lines().map(line => "{line}"))

      end += 15 * run.gains
      start = if run.loss is :start { 990 } else { 950 }
      log = go_lines(start, end)
        .replace(if run.loss is :record { "[1005.000] go\n" } else { "?" }, "")
      serve_log(log, "\"v{index + 2}\"")
      _ = run_tool(
        "--before {20 * run.before}s --after {20 * run.after}s --max-disorder {disorder}ms"
      )

      kept = clips_of("A").values().join("")
      expect saved.all(line => kept.contains(line))
    }
  })
}
