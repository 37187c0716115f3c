// An incident's ID.stop.json, which notes what its clips can't show for themselves. The caller
// decides when to change it, since that has to be in step with moving the clips.
import error
import io
import json { Json }
import xxh
import ./clip { Margins }
import ./clip_text { ClipText }
import ./incidents { Incident }
import ./search { Disorder }

pub data StopFile { folder: read io.Folder, path: Text }

// The defaults are how clips were cut before each field was added, and are what an old file means
// by leaving it out. They mustn't follow the options' defaults, or changing one of those would pass
// old clips off as cut with it.
data Notes {
  // Which stop the clips are of, other than the superseded ones.
  robot: Text,
  stopped_at: Moment,
  // How they were cut. The first is of ID.log alone, and means nothing while that's missing.
  max_disorder_micros: Int = 0,
  before_micros: Int = 30_000_000,
  after_micros: Int = 30_000_000,
  // The numbers of the superseded clips that are of this stop, and were set aside for their window.
  other_windows: List<Int> = [],
  // `ClipText.quotes` for each text that was ever saved under this id, by `fingerprint`. So it
  // holds for a clip whoever renames it, and whenever a run is killed.
  quotes: Map<Text, List<Int>> = Map(),
}

Notes is Json { is_saved = true }

fn Notes.new(incident: Incident) -> Notes {
  Notes { robot: incident.robot, stopped_at: incident.stopped_at }
}

fn Notes.has_margins(self, margins: Margins) -> Bool {
  @before_micros == margins.before.micros() and @after_micros == margins.after.micros()
}

// This is none if there's no file.
fn StopFile.read(self) -> Notes? {
  saved = @folder.read(@path) catch io.Error { reason: :missing, .. } { return none }
  json.decode<Notes>(saved) catch e { fail error.other("{@folder.name_of(@path)} is damaged: {e}") }
}

// Every change goes through here. A missing file is begun for the incident as it's listed. `change`
// returns whether there's anything to save, since the quotes can be too large to copy and compare.
fn StopFile.update(self, incident: Incident, change: fn(edit Notes) -> Bool) {
  var notes = @read() else Notes(incident)
  if change(edit notes) { @folder.save(@path, json.encode(notes)) }
}

// ## Which stop it is

pub fn StopFile.exists(self) -> Bool { @folder.exists(@path) }

pub type NotedStop = missing | same | other

pub fn StopFile.compare_stop(self, incident: Incident) -> NotedStop {
  notes = @read() else return :missing
  is_same = notes.robot == incident.robot and notes.stopped_at == incident.stopped_at
  if is_same { :same } else { :other }
}

// Only the quotes are kept from an old stop, as its clips may be put back.
pub fn StopFile.note_stop(self, incident: Incident) {
  @update(incident, notes => {
    notes = Notes { ..Notes(incident), quotes: notes.quotes }
    true
  })
}

// ## How its clips were cut

// Whether the clips were cut with just these margins.
pub fn StopFile.has_margins(self, incident: Incident, margins: Margins) -> Bool {
  (@read() else Notes(incident)).has_margins(margins)
}

// Whether the complete clip was cut with just these margins, and this `max_disorder` or more.
pub fn StopFile.was_cut_with(self, margins: Margins, max_disorder: Disorder) -> Bool {
  @read() is some(notes)
    and notes.has_margins(margins)
    and notes.max_disorder_micros >= max_disorder.micros()
}

pub fn StopFile.note_cut(self, incident: Incident, margins: Margins, max_disorder: Disorder) {
  @update(incident, notes => {
    if notes.has_margins(margins) and notes.max_disorder_micros == max_disorder.micros() {
      return false
    }

    notes.max_disorder_micros = max_disorder.micros()
    notes.before_micros = margins.before.micros()
    notes.after_micros = margins.after.micros()
    true
  })
}

// ## Clips that were set aside for their window

pub fn StopFile.other_windows(self) -> List<Int> { @read()?.other_windows else [] }

pub fn StopFile.note_other_window(self, incident: Incident, number: Int) {
  @update(incident, notes => {
    notes.other_windows.push_unique(number)
    true
  })
}

// ## Quotes

// This is none for a clip that was edited, or is from before quotes were noted.
pub fn StopFile.quotes_of(self, bytes: [u8]) -> List<Int>? {
  notes = try @read()
  copy notes.quotes.get(fingerprint(bytes))
}

pub fn StopFile.note_quotes(self, incident: Incident, text: ClipText) {
  quotes = text.quotes else return
  key = fingerprint(text.bytes)
  @update(incident, notes => {
    if notes.quotes.get(key) == quotes { return false }

    notes.quotes[key] = quotes
    true
  })
}

fn fingerprint(bytes: [u8]) -> Text { xxh.xxh64(bytes).hex(16) }
