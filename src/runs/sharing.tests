// Whole runs on a folder that something else uses, moves or protects.
import file_details
import io
import tasks
import server/scenarios {
  Peers, becomes_true, main_host, read_file, set_peer, start_command, wait, write_file,
}
import ../main { with_site }
import ./helpers/folder { clip_names, files_in, logged_in }
import ./helpers/logs { busy_robot, go_lines }
import ./helpers/site { Site, entry, expect_no_repeated_download, serve_log }
import ./helpers/tool { complete_result, expect_already_complete, reported_in, run_tool }

with scenarios
with Peers = Site()

// ## Two runs at once

test "two runs at once take turns" {
  with_site(() => {
    Peers.set_robot("r1", busy_robot())
    Peers.add_stop("a", "r1", 300)

    outputs = simulate(only: [], () => tasks.map_index(2, _ => run_tool().stdout))
    expect outputs.sorted() == ["a: 51 records, complete\n", "a: already complete\n"]
    expect_no_repeated_download()
  })
}

// ## Folders that can only be read

test "a folder that can only be read still has its complete clips" {
  with_site(() => {
    serve_log(go_lines(0, 1099))
    expect run_tool().exit_code == 0
    main_host().run_function(() => {
      file_details.set_metadata(io.Folder.open_to_edit("clips"), mode: 0o555) catch e {
        panic("can't protect the folder: {e}")
      }
    })

    expect_already_complete()
    expect reported_in(run_tool("--before 1m")) == ["A"]
  })
}

// ## Folders that are moved

fn move_folder() {
  main_host().run_function(() => {
    io.rename("clips", "clips.old") catch e { panic("can't move the folder: {e}") }
  })
}

test "a run whose folder is moved saves nothing in the one that takes its name" {
  with_site(() => {
    serve_log(go_lines(0, 2999))
    set_peer("logs", :slow(1s))
    first = start_command("--out clips")
    expect becomes_true(1m, () => Peers.downloads.size >= 3)

    move_folder()
    Peers.set_entries([entry("A", "r", "2027-01-01T00:33:20Z")])
    second = start_command("--out clips")
    expect becomes_true(1m, () => read_file("clips/A.stop.json") is not none)
    second.signal(:stop)
    expect first.wait_for_exit(1m) == 0
    second.signal(:kill)

    expect run_tool() == complete_result(61)
    expect clip_names() == ["A.log"] and logged_in("clips/A.log") == go_lines(1970, 2030)
    expect logged_in("clips.old/A.log") == go_lines(970, 1030)
  })
}

test "a run that's waiting for a folder stays with it when it's moved" {
  with_site(() => {
    serve_log(go_lines(0, 2999))
    set_peer("logs", :slow(1s))
    runs = ["", "--before 10s"].map(options => {
      started = start_command("--out clips {options}")
      wait(2s)
      started
    })

    move_folder()
    write_file("clips/note", "a new folder")
    for started in runs { expect started.wait_for_exit(1m) == 0 }
    expect files_in("clips").values() == ["a new folder"]
    expect logged_in("clips.old/A.log") == go_lines(990, 1030)
  })
}
