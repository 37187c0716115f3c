// Words the line that the user gets for each incident.
import printf
import ./clip { Clip }
import ./clip_folder { Saved }
import ./incidents { Incident }

pub type Outcome = already_complete | offered(found: Clip, saved: Saved)

pub fn Outcome.is_complete(self) -> Bool {
  match self {
    :already_complete => true
    :offered(_, saved) => saved.is_complete
  }
}

// `was_corrected` says that clips of another stop were set aside.
pub fn line(incident: Incident, outcome: Outcome, was_corrected: Bool) -> Text {
  has_new_window = outcome is :offered(_, saved) and saved.has_set_aside
  id = printf.replace_control_chars(incident.id)
  "{id}: {summary(outcome)}{ending(has_new_window, was_corrected)}"
}

pub fn failure_line(incident: Incident, problem: LogLine, was_corrected: Bool) -> LogLine {
  "logclips: {incident.id}: {problem}{ending(false, was_corrected)}"
}

fn summary(outcome: Outcome) -> Text {
  :offered(found, saved) = outcome else return "already complete"
  match saved.action {
    :written(has_kept_earlier) => describe_written(found, saved.is_complete, has_kept_earlier)
    :kept_earlier => "kept the earlier partial clip, as the log no longer has all of it"
    :kept_unchecked => "kept its clip, which can't be checked with this --max-disorder"
    :kept_other_window => "kept its clip of another window, as the log doesn't cover this one"
  }
}

fn describe_written(found: Clip, is_complete: Bool, has_kept_earlier: Bool) -> Text {
  count = found.entries.size.with_noun("record", "records")

  // Only a saved clip can hold back one that the log covers.
  if found.is_complete() and not is_complete {
    return "{count}, partial, as the log has lost records that an earlier clip has"
  }

  extent = "{count}, {coverage(found.covers_start, found.covers_end)}"
  if has_kept_earlier {
    "{extent}; also kept the earlier clip, which has other records"
  } else {
    extent
  }
}

table coverage(covers_start: Bool, covers_end: Bool) -> Str {
  true  | true  => "complete"
  false | true  => "partial, as the log doesn't go back far enough"
  true  | false => "partial, as the log doesn't go past the window yet"
  false | false => "partial, as the log goes past neither end of the window"
}

fn ending(has_new_window: Bool, was_corrected: Bool) -> LogLine {
  var text: LogLine = ""
  if has_new_window {
    text = "; set aside its old clips, as the window has changed"
  }

  if was_corrected {
    text = "{text}; set aside its old clips, as the incident has changed"
  }

  text
}
