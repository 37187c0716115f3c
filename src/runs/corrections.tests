// Whole runs after an incident's robot or time has been corrected.
import server/scenarios { CommandResult, Peers, read_file, write_file }
import ../main { with_site }
import ../robot { at, clip_of }
import ./helpers/drawn { TensOfSeconds }
import ./helpers/folder { clips_of }
import ./helpers/logs { busy_robot, new_year, plain_robot }
import ./helpers/site { Site, entry }
import ./helpers/tool { incident_changed, run_tool }

with scenarios
with Peers = Site()

test "a corrected incident is cut afresh, and its old clip is set aside" {
  source = plain_robot(3000)
  with_site(() => {
    Peers.set_robot("r", source)
    Peers.set_entries([entry("A", "r", "2027-01-01T00:16:40Z")])
    expect run_tool() == CommandResult { stdout: "A: 61 records, complete\n" }

    calls = Peers.calls
    Peers.set_entries([entry("A", "r", "2027-01-01T01:16:40+01:00")])
    expect run_tool() == CommandResult { stdout: "A: already complete\n" }
    expect Peers.calls == calls + 1  // That's the list of incidents.

    Peers.set_entries([entry("A", "r", "2027-01-01T00:33:20Z")])
    expect run_tool() == CommandResult { stdout: "A: 61 records, complete{incident_changed}\n" }
    expect read_file("clips/A.log") == source.expected_clip(new_year + 2000)
    expect read_file("clips/A.log.superseded-1") == source.expected_clip(new_year + 1000)

    Peers.set_entries([entry("A", "nobody", "2027-01-01T00:33:20Z")])
    outcome = run_tool()
    expect outcome.exit_code == 1 and outcome.stderr.ends_with("{incident_changed}\n")
    expect read_file("clips/A.log") is none
    expect read_file("clips/A.log.superseded-2") == source.expected_clip(new_year + 2000)
  })
}

data Correction { is_lifter: Bool, delay: TensOfSeconds }

test "however an incident is corrected, its clip is of the listed stop, and no old one is lost" (
  corrections: [Correction; 4],
) {
  with_site(() => {
    var clips = List<Text>()
    for correction in corrections {
      name = if correction.is_lifter { "lifter" } else { "driver" }
      stop = 300 + 10 * correction.delay
      Peers.set_robot(name, busy_robot(name))
      Peers.set_entries([entry("a", name, "{at(stop)}")])
      expected = busy_robot(name).expected_clip(stop)
      is_unchanged = clips.last() == expected

      outcome = run_tool()
      expect outcome.exit_code == 0 and read_file("clips/a.log") == expected
      expect (outcome.stdout == "a: already complete\n") == is_unchanged
      if not is_unchanged { clips.push(expected) }
      for number in 1..clips.size {
        expect read_file("clips/a.log.superseded-{number}") == clips[number - 1]
      }
    }
  })
}

test "whatever fails during a correction, the next run has the listed stop, and loses no clip" {
  source = busy_robot()
  earlier = clip_of(source.written[..280], 300)
  next_stop = each(300, 400)
  with_site(() => {
    Peers.set_robot("r1", source)
    Peers.add_stop("a", "r1", 300)
    expect run_tool().exit_code == 0
    write_file("clips/a.log.earlier-1", earlier)

    Peers.set_entries([entry("a", "r1", "{at(400)}")])
    _ = simulate(() => run_tool())

    Peers.set_entries([entry("a", "r1", "{at(next_stop)}")])
    expect run_tool().exit_code == 0
    expect read_file("clips/a.log") == source.expected_clip(next_stop)
    expect clips_of("a").values().has(source.expected_clip(300))
      and clips_of("a").values().has(earlier)
  })
}

test "whatever fails during an incident's first run, its clip isn't taken for a later stop's" {
  source = busy_robot()
  with_site(() => {
    Peers.set_robot("r1", source)
    Peers.add_stop("a", "r1", 300)
    _ = simulate(() => run_tool())

    Peers.set_entries([entry("a", "r1", "{at(400)}")])
    expect run_tool().exit_code == 0
    expect read_file("clips/a.log") == source.expected_clip(400)
  })
}

test "every kind of clip is set aside under the lowest free number, and plays no further part" {
  with_site(() => {
    Peers.set_robot("r1", busy_robot())
    Peers.add_stop("A-1", "r1", 690)
    expect run_tool().exit_code == 1
    for name in ["earlier-2", "earlier-10", "superseded-2"] {
      write_file("clips/A-1.log.{name}", name)
    }

    Peers.set_entries([entry("A-1", "r1", "{at(300)}")])
    expect run_tool() == CommandResult { stdout: "A-1: 51 records, complete{incident_changed}\n" }
    expect read_file("clips/A-1.log.superseded-1") == busy_robot().expected_clip(690)
    for index, name in ["superseded-2", "earlier-2", "earlier-10"] {
      expect read_file("clips/A-1.log.superseded-{index + 2}") == name
    }

    for name in ["partial", "earlier-2", "earlier-10"] {
      expect read_file("clips/A-1.log.{name}") is none
    }
  })
}

test "a corrected incident that had no clips doesn't say that it set any aside" {
  with_site(() => {
    Peers.set_robot("r1", busy_robot())
    Peers.add_stop("a", "nobody", 300)
    expect run_tool().exit_code == 1

    Peers.set_entries([entry("a", "r1", "{at(300)}")])
    expect run_tool() == CommandResult { stdout: "a: 51 records, complete\n" }
  })
}

test "a stop is remembered to the microsecond" {
  with_site(() => {
    Peers.set_robot("r1", busy_robot())
    Peers.add_stop("a", "r1", 420)
    expect run_tool().exit_code == 0

    Peers.set_entries([entry("a", "r1", "2027-03-01T08:07:00.000001234Z")])
    expect run_tool().stdout == "a: 60 records, complete{incident_changed}\n"
    expect run_tool().stdout == "a: already complete\n"
  })
}

test "a clip with no stop on record is of the incident as it's next listed, whichever is named" {
  named = each("a", "b")
  with_site(() => {
    Peers.set_robot("r1", busy_robot())
    for id in ["a", "b"] {
      Peers.add_stop(id, "r1", 300)
      write_file("clips/{id}.log", "an old clip\n")
    }

    expect run_tool("{named}") == CommandResult { stdout: "{named}: already complete\n" }
    expect Peers.calls == 1

    Peers.set_entries([entry("a", "r1", "{at(400)}")])
    expect run_tool().stdout == "a: 61 records, complete{incident_changed}\n"
    expect read_file("clips/a.log.superseded-1") == "an old clip\n"
  })
}

test "a clip isn't called complete if its ID.stop.json is damaged" {
  with_site(() => {
    Peers.add_stop("a", "r1", 300)
    write_file("clips/a.log", "an old clip\n")
    write_file("clips/a.stop.json", "")

    outcome = run_tool()
    expect outcome.exit_code == 1
      and outcome.stdout == ""
      and outcome.stderr.contains("a.stop.json")
    expect read_file("clips/a.log") == "an old clip\n"
  })
}
