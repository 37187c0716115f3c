// Whole runs over lists of incidents with odd entries, or with some of them named.
import json
import server/scenarios { CommandResult, Peers, read_file, set_peer, write_file }
import ../main { with_site }
import ../robot { at }
import ./helpers/folder { files_in }
import ./helpers/logs { busy_robot, go_lines, plain_robot }
import ./helpers/site { Site, entry, serve_log }
import ./helpers/tool { reported_in, run_tool }

with scenarios
with Peers = Site()

// ## The list

test "only the incidents that are named are clipped" {
  with_site(() => {
    Peers.set_robot("r1", busy_robot())
    Peers.add_stop("a", "r1", 300)
    Peers.add_stop("b", "r1", 400)

    expect run_tool("b") == CommandResult { stdout: "b: 61 records, complete\n" }
    expect run_tool("a c")
      == CommandResult { exit_code: 2, stderr: "logclips: there's no incident c\n" }
  })
}

test "without a usable list of incidents, nothing is done" {
  with_site(() => {
    for answer in [`{}`, `[]`, `{"incidents": null}`, `{"incidents": {}}`, `{"incidents": [{]}`] {
      Peers.set_answer(answer)
      outcome = run_tool()
      expect outcome.exit_code == 2 and reported_in(outcome) == ["can't list the incidents"]
    }

    set_peer("incidents", :status(503))
    expect run_tool().exit_code == 2
  })
}

// ## Ids

test "an unknown robot or an id that leaves the folder only fails its own incident" {
  with_site(() => {
    Peers.set_robot("r1", busy_robot())
    Peers.add_stop("a", "nobody", 300)
    Peers.add_stop("../b", "r1", 300)
    Peers.add_stop("c", "r1", 300)

    outcome = run_tool()
    expect outcome.exit_code == 1 and outcome.stdout == "c: 51 records, complete\n"
    expect outcome.stderr.contains("logclips: a: ") and outcome.stderr.contains("../b")
    expect read_file("b.log") is none
  })
}

test "an id can't put a clip in a subfolder" {
  with_site(() => {
    serve_log(go_lines(0, 1099))
    Peers.set_entries([entry("old/A", "r", "2027-01-01T00:16:40Z")])
    write_file("clips/old/note", "a subfolder")
    expect reported_in(run_tool()) == ["old/A"] and files_in("clips").values() == ["a subfolder"]
  })
}

test "ids that a laptop's disk would take for one name are refused, in any alphabet" {
  (one, other) = each(("ARRÊT-1", "arrêt-1"), ("СТОП", "стоп"), ("\u{e9}", "e\u{301}"))
  with_site(() => {
    Peers.set_robot("r1", busy_robot())
    Peers.add_stop(one, "r1", 300)
    Peers.add_stop(other, "r1", 400)

    outcome = run_tool()
    expect outcome.exit_code == 1 and outcome.stderr.count("is listed more than once") == 2
    expect files_in("clips").is_empty()
  })
}

// ## Entries that can't be used

test "entries that can't be read, or that share an id, fail alone" {
  with_site(() => {
    Peers.set_robot("r", plain_robot(3000))
    Peers.set_entries([
      entry("A", "r", "2027-01-01T00:16:40Z"),
      `{"id": "B", "robot": "r", "stopped_at": null}`,
      `{"id": 7, "robot": "r", "stopped_at": "2027-01-01T00:16:40Z"}`,
      entry("C", "r", "2027-01-01T00:16:40Z"),
      entry("c", "r", "2027-01-01T00:16:40Z"),
    ])

    outcome = run_tool()
    expect outcome.exit_code == 1 and outcome.stdout == "A: 61 records, complete\n"
    expect reported_in(outcome) == ["B", "entry 3 of the list", "C", "c"]
    expect files_in("clips").count((_, text) => text.contains("] go")) == 1

    expect run_tool("A") == CommandResult { stdout: "A: already complete\n" }
    for id in ["B", "C"] {
      named = run_tool("{id}")
      expect named.exit_code == 1 and named.stdout == "" and reported_in(named) == [id]
    }

    for id in ["D", "a", "7"] { expect run_tool("{id}").exit_code == 2 }
  })
}

table Form      | json: Str {
  readable      | `{"id": ID, "robot": "r1", "stopped_at": TIME, "note": [null]}`
  bad_time      | `{"id": ID, "robot": "r1", "stopped_at": "noon"}`
  no_robot      | `{"stopped_at": TIME, "id": ID}`
  two_robots    | `{"robot": "r1", "robot": "r2", "id": ID, "stopped_at": TIME}`
  id_in_list    | `{"id": [ID], "robot": "r1", "stopped_at": TIME}`
  not_an_object | `ID`
  null          | `null`
}

table Name | id: Str | key: Str {
  small_a  | "a"     | "a"
  large_a  | "A"     | "a"
  small_b  | "b"     | "b"
  small_c  | "c"     | "c"
}

data Drawn { name: Name, form: Form, is_named: Bool }

fn Drawn.has_id(self) -> Bool { @form is not :id_in_list | :not_an_object | :null }

test "whatever else is listed, each entry that's asked for is clipped or else reported" (
  others: [Drawn; 3],
  sound: Name,
) {
  drawn = others[..] + [Drawn { name: sound, form: :readable, is_named: false }]
  named = drawn.filter(one => one.is_named and one.has_id()).map(one => one.name.id)

  var clipped = List<Text>(), reported = List<Text>()
  for index, one in drawn {
    if not named.is_empty() and not (one.has_id() and named.has(one.name.id)) { continue }
    namesakes = drawn.count(other => other.has_id() and other.name.key == one.name.key)
    if one.form is :readable and namesakes == 1 {
      clipped.push(one.name.id)
    } else {
      reported.push(if one.has_id() { "{one.name.id}" } else { "entry {index + 1} of the list" })
    }
  }

  with_site(() => {
    Peers.set_robot("r1", busy_robot())
    Peers.set_entries(drawn.map(one => {
      one.form.json.replace("ID", json.quote(one.name.id)).replace("TIME", json.encode(at(300)))
    }))

    outcome = run_tool("{named.join(" ")}")
    expect outcome.exit_code == if reported.is_empty() { 0 } else { 1 }
    expect outcome.stdout == clipped.map(id => "{id}: 51 records, complete\n").join("")
    expect reported_in(outcome) == reported

    // Each has a clip, and an ID.stop.json.
    expect files_in("clips").size == 2 * clipped.size
  })
}

test "the files of an entry that can't be used are left alone, though it has changed" {
  changed = entry("a", "r2", "{at(400)}")
  with_site(() => {
    Peers.set_robot("r1", busy_robot())
    Peers.add_stop("a", "r1", 300)
    expect run_tool().exit_code == 0
    files = files_in("clips")

    Peers.set_entries([each("{changed},{changed}", entry("a", "r2", "noon"))])
    expect run_tool().exit_code == 1
    expect files_in("clips") == files and read_file("clips/a.log") is not none
  })
}
