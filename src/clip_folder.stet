// The folder of clips. A complete clip is ID.log, and any other is ID.log.partial. Partial clips
// that had to make way for a later clip are ID.log.earlier-1 and so on. ID.stop.json notes which
// stop and window all of those were cut for, and with which --max-disorder ID.log was. Clips of any
// other stop, or with records outside that window, are ID.log.superseded-1 and so on. ID.stop.json
// also notes which of those are of the same stop, and which lines of every clip are quotes.
import error
import io
import ./clip { Clip, Margins, Window }
import ./clip_text { ClipText }
import ./incidents { Incident, id_key }
import ./search { Disorder }
import ./stop_file { StopFile }

part clip_offer

// `files` stays with the folder if that's moved, as the lock does, and paths are relative to it.
// `earlier_numbers` has the earlier clips that were there when the run began, by `id_key`. They
// can't be found by counting up from 1, since the user may have deleted some.
pub type ClipFolder { files: io.Folder, lock: io.Lock, earlier_numbers: Map<Text, Set<Int>> }

// An id can't choose a subfolder.
fn ClipFolder.path_of(self, id: Str, extension: Str) -> Text {
  path = "{id}.{extension}"
  if id.has('/') { fail @files.error(path, :invalid) }
  path
}

fn ClipFolder.complete_path(self, id: Str) -> Text { @path_of(id, "log") }
fn ClipFolder.partial_path(self, id: Str) -> Text { @path_of(id, "log.partial") }

fn ClipFolder.stop_file(self, id: Str) -> StopFile {
  StopFile { folder: @files, path: @path_of(id, "stop.json") }
}

type Series = earlier | superseded

fn ClipFolder.numbered_path(self, id: Str, series: Series, number: Int) -> Text {
  @path_of(id, "log.{series.name}-{number}")
}

// Waits for any other run that's using the folder, so that the two don't download the same clips.
pub fn ClipFolder.open(path: Path) -> ClipFolder {
  files = io.Folder.open_or_create(path)
  lock = files.lock()

  var earlier_numbers = Map<Text, Set<Int>>()
  for name in files.list_names() {
    (stem, some(digits)) = name.cut_last('-') else continue
    id = stem.strip_suffix(".log.earlier") else continue
    number = digits.parse_digits(10) else continue
    earlier_numbers.get_or_insert(id_key(id), Set()).add(number)
  }

  ClipFolder { files, lock, earlier_numbers }
}

// Clips that have no ID.stop.json count as cut for the incident as it's listed now.
pub fn ClipFolder.adopt_clips(self, incident: Incident) {
  if not @stop_file(incident.id).exists() and not @clip_paths(incident.id).is_empty() {
    _ = @switch_to_stop(incident)
  }
}

// Sets aside any of the incident's clips that were cut for another stop, and returns whether there
// were any.
pub fn ClipFolder.switch_to_stop(self, incident: Incident) -> Bool {
  // ID.stop.json changes last, so that a run that's killed leaves no clip under the wrong stop.
  claim before io.Folder.rename_new(_, _, _, _, _) { io.Folder.save never called }
  claim before io.Folder.save(_, _, _, _, _) { io.Folder.rename_new never failed }

  noted = @stop_file(incident.id).compare_stop(incident)
  if noted is :same { return false }

  stale = if noted is :other { @clip_paths(incident.id) } else { List<Text>() }
  for path in stale {
    @files.rename_new(path, @unused_path(incident.id, :superseded))
  }

  @stop_file(incident.id).note_stop(incident)
  not stale.is_empty()
}

// The incident's clips, other than the superseded ones.
fn ClipFolder.clip_paths(self, id: Str) -> List<Text> {
  [@complete_path(id), @partial_path(id)].filter(path => @files.exists(path)) + @earlier_paths(id)
}

fn ClipFolder.earlier_paths(self, id: Str) -> List<Text> {
  numbers = @earlier_numbers.get(id_key(id)) else return []
  numbers.keys()
    .sorted()
    .map(number => @numbered_path(id, :earlier, number))
    .filter(path => @files.exists(path))
}

pub fn ClipFolder.has_complete(self, id: Str) -> Bool { @files.exists(@complete_path(id)) }

// Whether the complete clip was cut with just these margins, and this `max_disorder` or more.
pub fn ClipFolder.was_cut_with(self, id: Str, margins: Margins, max_disorder: Disorder) -> Bool {
  @stop_file(id).was_cut_with(margins, max_disorder)
}

// A run that's killed may leave a partial clip beside the complete one. But so may a user who puts
// a clip back, and this fails if the partial one is then the only copy of anything.
pub fn ClipFolder.remove_spare_partial(self, id: Str) {
  claim before io.Folder.remove(_, _, _) {
    last ClipFolder.read_partial returned partial
      and (partial.bytes.is_empty() or ClipText.has_all(_, partial) returned true)
  }

  partial = @read_partial(id)
  if not partial.bytes.is_empty() and not @read_clip(id, @complete_path(id)).has_all(partial) {
    (lacking, other) = (@files.name_of(@complete_path(id)), @files.name_of(@partial_path(id)))
    fail error.other("kept both clips, as {lacking} lacks a record or a line that {other} has")
  }

  @files.remove(@partial_path(id))
}

// Sets aside each clip that has a record outside the window, and returns their new numbers.
fn ClipFolder.set_aside_beyond(self, incident: Incident, window: Window) -> List<Int> {
  var numbers = List<Int>()
  for path in @clip_paths(incident.id) {
    if @read_clip(incident.id, path).is_inside(window) { continue }

    // The number is noted first, so that a run that's killed leaves no clip out of comparisons.
    number = @unused_number(incident.id, :superseded)
    @stop_file(incident.id).note_other_window(incident, number)
    @files.rename_new(path, @numbered_path(incident.id, :superseded, number))
    numbers.push(number)
  }

  numbers
}

fn ClipFolder.write_clip(self, incident: Incident, path: Str, text: ClipText) {
  // The quotes are noted first, so that a run that's killed leaves no clip without them.
  claim if succeeds {
    last io.Folder.save(_, saved_path, bytes, _, _) returned _
      and saved_path == path
      and bytes == text.bytes
  }

  @stop_file(incident.id).note_quotes(incident, text)
  @files.save(path, text.bytes)
}

fn ClipFolder.read_clip(self, id: Str, path: Str) -> ClipText {
  claim if succeeds {
    any io.Folder.read(_, given, _) returned bytes { given == path and result.bytes == bytes }
  }

  bytes = @files.read(path)
  quotes = @stop_file(id).quotes_of(bytes)
  ClipText { bytes, quotes }
}

// This is empty if there's no partial clip.
fn ClipFolder.read_partial(self, id: Str) -> ClipText {
  claim if succeeds {
    ClipFolder.read_clip called and every ClipFolder.read_clip returned saved { result == saved }
  }

  @read_clip(id, @partial_path(id)) catch io.Error { reason: :missing, .. } {
    ClipText { bytes: [], quotes: none }
  }
}

fn ClipFolder.unused_path(self, id: Str, series: Series) -> Text {
  @numbered_path(id, series, @unused_number(id, series))
}

fn ClipFolder.unused_number(self, id: Str, series: Series) -> Int {
  var number = 1
  while @files.exists(@numbered_path(id, series, number)) { number += 1 }
  number
}
