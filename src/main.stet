// logclips --out FOLDER [ID...]
//
// Writes the logs from around each robot stop. INCIDENTS_URL and LOGS_URL say where the two servers
// are.
import cli
import error
import io
import settings
import web
import ./clip { Clip, Margin, Margins, Tolerance }
import ./clip_folder { ClipFolder }
import ./incidents { Incident }
import ./log_server { LogServer }
import ./manifest
import ./report { Outcome }
import ./robot_log { RobotLog }
import ./search

// Writes the logs from around each robot stop. Set INCIDENTS_URL and LOGS_URL first.
data Options {
  ids: List<Text>,         // the incidents to clip, if not all of them
  out: cli.File,           // the folder for the clips
  before: Margin = 30s,    // how far a clip reaches before the stop, from 0s to 1h
  after: Margin = 30s,     // how far a clip reaches after the stop, from 0s to 1h
  max_drift: Drift = 10m,  // how far past a restart to look for records of the startup before it
  // how far a record's timestamp may be below the highest one before it
  max_disorder: search.Disorder = 0s,
  // give up if this many bytes of a log hold no timestamp
  max_probe: search.ProbeBytes = 4_194_304,
}

Options is cli.Cli { ids as "ID", out as "--out FOLDER" }

type Drift = Duration where it >= 0s, "can't be negative"

// The connection is slow, so the timeout allows for the largest download at about 10 kbit/s. Every
// call only reads, so one that fails can be made again.
fn client_for(url: Url) -> web.Client {
  retry = web.Retry { statuses: [429, 500, 502, 503, 504], first_delay: 1s, max_delay: 4s }
  web.Client { site: web.site(url), timeout: 2m, retry }
}

fn connect() -> (web.Client, LogServer) {
  incidents_url = settings.url("INCIDENTS_URL") else fail error.other("INCIDENTS_URL isn't set")
  logs_url = settings.url("LOGS_URL") else fail error.other("LOGS_URL isn't set")
  (client_for(incidents_url), LogServer { api: client_for(logs_url) })
}

// Saves one incident's clip, tells the user how it went, and returns whether it's complete.
fn clip_incident(
  incident: Incident,
  edit log: RobotLog,
  margins: Margins,
  tolerance: Tolerance,
  folder: ClipFolder,
) -> Bool {
  // No clip is looked at or saved until those of any other stop have been set aside.
  claim before cut_and_save(clipped, _, _, _, _) {
    ClipFolder.switch_to_stop(_, clipped) returned _
  }

  var was_corrected = false
  outcome = {
    was_corrected = folder.switch_to_stop(incident)
    cut_and_save(incident, edit log, margins, tolerance, folder)
  } catch e {
    Log.line(report.failure_line(incident, "{e}", was_corrected))
    return false
  }

  Console.print(report.line(incident, outcome, was_corrected))
  outcome.is_complete()
}

fn cut_and_save(
  incident: Incident,
  edit log: RobotLog,
  margins: Margins,
  tolerance: Tolerance,
  folder: ClipFolder,
) -> Outcome {
  // A clip is only called complete if it passed the check of its window and `max_disorder`, or was
  // just cut.
  claim if succeeds and result.is_complete() {
    ClipFolder.was_cut_with(_, incident.id, margins, tolerance.max_disorder) returned true
      or (last ClipFolder.offer returned saved and saved.is_complete)
  }

  claim before ClipFolder.offer(_, _, _, recorded, max_disorder) {
    recorded == margins
      and max_disorder == tolerance.max_disorder
      and RobotLog.cut(_, incident.stopped_at, margins, tolerance) returned _
  }

  if folder.has_complete(incident.id) {
    folder.remove_spare_partial(incident.id)
    if folder.was_cut_with(incident.id, margins, tolerance.max_disorder) {
      return :already_complete
    }
  }

  found = search_log(incident, edit log, margins, tolerance)
  saved = folder.offer(incident, found, margins, tolerance.max_disorder)
  :offered(found, saved)
}

// Searches the robot's log, and puts any failure in the user's terms.
fn search_log(
  incident: Incident,
  edit log: RobotLog,
  margins: Margins,
  tolerance: Tolerance,
) -> Clip {
  log.cut(incident.stopped_at, margins, tolerance) catch e {
    fail error.other(match e {
      error.Error(cause) => "can't read the log of {incident.robot}: {cause}"
      manifest.Flaw(flaw) => "the manifest of {incident.robot} is wrong: {flaw.message}"
      robot_log.Damaged(damage) => damage.message
      manifest.Replaced(_) => "the files of {incident.robot} don't match its manifest"
    })
  }
}

// Returns whether every clip is complete. One incident's failure doesn't stop the others.
fn run(options: Options) -> Bool {
  // A run only reaches files through the one folder that it opens, whatever that's called later.
  claim io.Folder.open_or_create.calls.size <= 1
  claim never uses files except [
    io.Folder.open_or_create,
    io.Folder.lock,
    io.Folder.list_names,
    io.Folder.exists,
    io.Folder.read,
    io.Folder.save,
    io.Folder.rename_new,
    io.Folder.remove,
  ]

  (incident_server, logs) = connect()
  folder = ClipFolder.open(options.out.path())
  listed = incidents.fetch(incident_server) catch e {
    fail error.other("can't list the incidents: {e}")
  }

  selected = listed.select(options.ids)
  for bad in selected.bad_entries {
    match bad.id {
      some(id) => Log.line("logclips: {id}: {bad.problem}")
      none => Log.line("logclips: entry {bad.place} of the list: {bad.problem}")
    }
  }

  // An incident may be corrected before any run reaches it, so this covers the whole list. If it
  // fails for one that's selected, that one's turn tries again and reports it.
  for incident in listed.incidents {
    folder.adopt_clips(incident) catch _ {}
  }

  margins = Margins { before: options.before, after: options.after }
  tolerance = Tolerance {
    max_drift: options.max_drift,
    max_disorder: options.max_disorder,
    max_probe_bytes: options.max_probe,
  }

  var are_all_complete = selected.bad_entries.is_empty()
  for robot, stops in selected.incidents.group_by(incident => incident.robot) {
    var log = RobotLog(logs, robot)
    for incident in stops {
      if not clip_incident(incident, edit log, margins, tolerance, folder) {
        are_all_complete = false
      }
    }
  }

  are_all_complete
}

fn main() -> u8 {
  options = cli.read<Options>("logclips") catch e { return cli.report(e) }
  are_all_complete = run(options) catch e { return io.report(2, "logclips: {e}") }
  if are_all_complete { 0 } else { 1 }
}
