// The folder of clips. A complete clip is ID.log, and any other is ID.log.partial. Partial clips
// that had to make way for a later clip are ID.log.earlier-1 and so on. ID.stop.json notes which
// stop and window all of those were cut for, and with which --max-disorder ID.log was. Clips of any
// other stop, or with records outside that window, are ID.log.superseded-1 and so on. ID.stop.json
// also notes which of those are of the same stop, and which lines of every clip are quotes.
import error
import io
import ./clip { Clip, Margins, Window }
import ./clip_text { ClipText }
import ./incidents { Incident, id_key }
import ./search { Disorder }
import ./stop_file { StopFile }

// `files` stays with the folder if that's moved, as the lock does, and paths are relative to it.
// `earlier_numbers` has the earlier clips that were there when the run began, by `id_key`. They
// can't be found by counting up from 1, since the user may have deleted some.
pub type ClipFolder { files: io.Folder, lock: io.Lock, earlier_numbers: Map<Text, Set<Int>> }

pub type Action =
  | written
  | written_beside_earlier
  | kept_earlier
  | kept_unchecked
  | kept_other_window

pub data Saved { action: Action, is_complete: Bool, has_set_aside: Bool = false }

// An id can't choose a subfolder.
fn ClipFolder.path_of(self, id: Str, extension: Str) -> Text {
  path = "{id}.{extension}"
  if id.has('/') { fail @files.error(path, :invalid) }
  path
}

fn ClipFolder.complete_path(self, id: Str) -> Text { @path_of(id, "log") }
fn ClipFolder.partial_path(self, id: Str) -> Text { @path_of(id, "log.partial") }

fn ClipFolder.stop_file(self, id: Str) -> StopFile {
  StopFile { folder: @files, path: @path_of(id, "stop.json") }
}

type Series = earlier | superseded

fn ClipFolder.numbered_path(self, id: Str, series: Series, number: Int) -> Text {
  @path_of(id, "log.{series.name}-{number}")
}

// Waits for any other run that's using the folder, so that the two don't download the same clips.
pub fn ClipFolder.open(path: Path) -> ClipFolder {
  files = io.Folder.open_or_create(path)
  lock = files.lock()

  var earlier_numbers = Map<Text, Set<Int>>()
  for name in files.list_names() {
    (stem, some(digits)) = name.cut_last('-') else continue
    id = stem.strip_suffix(".log.earlier") else continue
    number = digits.parse_digits(10) else continue
    earlier_numbers.get_or_insert(id_key(id), Set()).add(number)
  }

  ClipFolder { files, lock, earlier_numbers }
}

// Clips that have no ID.stop.json count as cut for the incident as it's listed now.
pub fn ClipFolder.adopt_clips(self, incident: Incident) {
  if not @stop_file(incident.id).exists() and not @clip_paths(incident.id).is_empty() {
    _ = @switch_to_stop(incident)
  }
}

// Sets aside any of the incident's clips that were cut for another stop, and returns whether there
// were any.
pub fn ClipFolder.switch_to_stop(self, incident: Incident) -> Bool {
  // ID.stop.json changes last, so that a run that's killed leaves no clip under the wrong stop.
  claim before io.Folder.rename_new(_, _, _, _, _) { io.Folder.save never called }
  claim before io.Folder.save(_, _, _, _, _) { io.Folder.rename_new never failed }

  noted = @stop_file(incident.id).compare_stop(incident)
  if noted is :same { return false }

  stale = if noted is :other { @clip_paths(incident.id) } else { List<Text>() }
  for path in stale {
    @files.rename_new(path, @unused_path(incident.id, :superseded))
  }

  @stop_file(incident.id).note_stop(incident)
  not stale.is_empty()
}

// The incident's clips, other than the superseded ones.
fn ClipFolder.clip_paths(self, id: Str) -> List<Text> {
  [@complete_path(id), @partial_path(id)].filter(path => @files.exists(path)) + @earlier_paths(id)
}

fn ClipFolder.earlier_paths(self, id: Str) -> List<Text> {
  numbers = @earlier_numbers.get(id_key(id)) else return []
  numbers.keys()
    .sorted()
    .map(number => @numbered_path(id, :earlier, number))
    .filter(path => @files.exists(path))
}

pub fn ClipFolder.has_complete(self, id: Str) -> Bool { @files.exists(@complete_path(id)) }

// Whether the complete clip was cut with just these margins, and this `max_disorder` or more.
pub fn ClipFolder.was_cut_with(self, id: Str, margins: Margins, max_disorder: Disorder) -> Bool {
  @stop_file(id).was_cut_with(margins, max_disorder)
}

// A run that's killed may leave a partial clip beside the complete one. But so may a user who puts
// a clip back, and this fails if the partial one is then the only copy of anything.
pub fn ClipFolder.remove_spare_partial(self, id: Str) {
  claim before io.Folder.remove(_, _, _) {
    last ClipFolder.read_partial returned partial
      and (partial.bytes.is_empty() or ClipText.has_all(_, partial) returned true)
  }

  partial = @read_partial(id)
  if not partial.bytes.is_empty() and not @read_clip(id, @complete_path(id)).has_all(partial) {
    (lacking, other) = (@files.name_of(@complete_path(id)), @files.name_of(@partial_path(id)))
    fail error.other("kept both clips, as {lacking} lacks a record or a line that {other} has")
  }

  @files.remove(@partial_path(id))
}

// Saves a clip that was cut with `margins` and `max_disorder`, unless one that was cut otherwise
// has to stay.
pub fn ClipFolder.offer(
  self,
  incident: Incident,
  found: Clip,
  margins: Margins,
  max_disorder: Disorder,
) -> Saved {
  // ID.stop.json changes after the old clip goes and before the new one comes, so that a run that's
  // killed leaves neither of them under the other's window or `max_disorder`.
  claim before StopFile.note_cut(_, _, _, _) { ClipFolder.make_way returned true }
  claim before ClipFolder.save(_, _, _, _) {
    ClipFolder.make_way returned true
      and if found.is_complete() { StopFile.note_cut(_, _, margins, max_disorder) returned _ }
  }

  // A window is only noted once the clips that go beyond it are set aside.
  claim before StopFile.note_cut(_, _, _, _) {
    StopFile.has_margins(_, _, margins) returned true
      or ClipFolder.set_aside_beyond(_, _, Window.around(incident.stopped_at, margins)) returned _
  }

  // No clip is complete if it failed a comparison with those that were set aside for their window.
  claim if succeeds and result.is_complete {
    ClipFolder.has_all_aside called and every ClipFolder.has_all_aside returned has_all { has_all }
  }

  claim before ClipFolder.save(_, _, _, has_passed) {
    if has_passed {
      ClipFolder.has_all_aside called
        and every ClipFolder.has_all_aside returned has_all { has_all }
    }
  }

  stop_file = @stop_file(incident.id)
  window = Window.around(incident.stopped_at, margins)
  is_new_window = not stop_file.has_margins(incident, margins)

  // Until they're set aside, the clips of an old window may have records outside the new one.
  compared = if is_new_window { window } else { none }
  has_all_aside = @has_all_aside(incident.id, stop_file.other_windows(), window, found)
  if not @make_way(incident.id, found, has_all_aside, compared) {
    action: Action = if is_new_window { :kept_other_window } else { :kept_unchecked }
    return Saved { action, is_complete: false }
  }

  if is_new_window and @is_remnant_of_partial(incident.id, found, window) {
    return Saved { action: :kept_earlier, is_complete: false }
  }

  moved = if is_new_window { @set_aside_beyond(incident, window) } else { List<Int>() }
  if found.is_complete() or is_new_window { stop_file.note_cut(incident, margins, max_disorder) }
  saved =
    @save(incident, found, has_all_aside and @has_all_aside(incident.id, moved, window, found))
  Saved { ..saved, has_set_aside: not moved.is_empty() }
}

// Makes any complete clip the partial one, unless `found` confirms it. Returns false, and changes
// nothing, if `found` can't be called complete and adds nothing to it.
fn ClipFolder.make_way(self, id: Str, found: Clip, has_all_aside: Bool, compared: Window?) -> Bool {
  claim if succeeds and not result { io.Folder.rename_new never called }

  saved = @read_clip(id, @complete_path(id)) catch io.Error { reason: :missing, .. } { return true }
  contents = ClipText.of(found)
  is_complete = found.is_complete()
    and has_all_aside
    and has_all_in(compared, contents, saved)
    and @has_all_earlier(id, contents, compared)
  if not is_complete and saved.has_all(contents) { return false }

  if contents.bytes != saved.bytes { @files.rename_new(@complete_path(id), @partial_path(id)) }
  true
}

// Whether `found` is only what the log has left of the partial clip.
fn ClipFolder.is_remnant_of_partial(self, id: Str, found: Clip, window: Window) -> Bool {
  (earlier, contents) = (@read_partial(id), ClipText.of(found))
  earlier.contains(contents) and not has_all_in(window, contents, earlier)
}

// Sets aside each clip that has a record outside the window, and returns their new numbers.
fn ClipFolder.set_aside_beyond(self, incident: Incident, window: Window) -> List<Int> {
  var numbers = List<Int>()
  for path in @clip_paths(incident.id) {
    saved = @read_clip(incident.id, path)
    if saved.part_in(window).bytes.size == saved.bytes.size { continue }

    // The number is noted first, so that a run that's killed leaves no clip out of comparisons.
    number = @unused_number(incident.id, :superseded)
    @stop_file(incident.id).note_other_window(incident, number)
    @files.rename_new(path, @numbered_path(incident.id, :superseded, number))
    numbers.push(number)
  }

  numbers
}

fn ClipFolder.save(self, incident: Incident, found: Clip, has_all_aside: Bool) -> Saved {
  // Only a clip that's covered at both ends, and lacks nothing that the saved clips have, is given
  // a complete clip's name.
  claim before ClipFolder.complete_path(_, _) { found.covers_start and found.covers_end }
  claim before ClipFolder.complete_path(_, _) {
    has_all_aside
      and ClipFolder.has_all_earlier returned true
      and every ClipFolder.read_clip returned saved { ClipText.of(found).has_all(saved) }
  }

  // A clip is only called complete if it was given that name.
  claim if succeeds and result.is_complete { has_all_aside and ClipFolder.complete_path called }

  claim before ClipFolder.write_clip(_, _, _, text) { text.bytes == found.contents() }
  claim never uses io.Folder.save except [ClipFolder.write_clip]

  // The partial clip stays until the complete one is saved.
  claim before io.Folder.remove(_, _, _) {
    found.is_complete() and ClipFolder.complete_path called and ClipFolder.write_clip returned _
  }

  // A partial clip is only replaced by one that has all of it, or else it's renamed first.
  claim before ClipFolder.write_clip(_, _, _, text) {
    last ClipFolder.read_partial returned earlier
      and (text.bytes.contains(earlier.bytes) or io.Folder.rename_new returned _)
  }

  // What was found only goes unsaved if the partial clip has all of it.
  claim if succeeds and result.action is :kept_earlier {
    last ClipFolder.read_partial returned earlier and earlier.bytes.contains(found.contents())
  }

  id = incident.id
  contents = ClipText.of(found)

  // An earlier clip may be the only copy of records that the server has lost since, and the only
  // sign that it has.
  earlier = @read_partial(id)
  has_all_partial = contents.has_all(earlier)
  is_complete = found.is_complete()
    and has_all_aside
    and has_all_partial
    and @has_all_earlier(id, contents, none)

  must_keep_earlier = not has_all_partial or not contents.contains(earlier)
  if must_keep_earlier {
    if not is_complete and earlier.contains(contents) {
      return Saved { action: :kept_earlier, is_complete }
    }

    @files.rename_new(@partial_path(id), @unused_path(id, :earlier))
  }

  if is_complete {
    @write_clip(incident, @complete_path(id), contents)
    @files.remove(@partial_path(id))
  } else {
    @write_clip(incident, @partial_path(id), contents)
  }

  Saved { action: if must_keep_earlier { :written_beside_earlier } else { :written }, is_complete }
}

fn ClipFolder.write_clip(self, incident: Incident, path: Str, text: ClipText) {
  // The quotes are noted first, so that a run that's killed leaves no clip without them.
  claim if succeeds {
    last io.Folder.save(_, saved_path, bytes, _, _) returned _
      and saved_path == path
      and bytes == text.bytes
  }

  @stop_file(incident.id).note_quotes(incident, text)
  @files.save(path, text.bytes)
}

fn ClipFolder.read_clip(self, id: Str, path: Str) -> ClipText {
  claim if succeeds {
    any io.Folder.read(_, given, _) returned bytes { given == path and result.bytes == bytes }
  }

  bytes = @files.read(path)
  quotes = @stop_file(id).quotes_of(bytes)
  ClipText { bytes, quotes }
}

// This is empty if there's no partial clip.
fn ClipFolder.read_partial(self, id: Str) -> ClipText {
  claim if succeeds {
    ClipFolder.read_clip called and every ClipFolder.read_clip returned saved { result == saved }
  }

  @read_clip(id, @partial_path(id)) catch io.Error { reason: :missing, .. } {
    ClipText { bytes: [], quotes: none }
  }
}

fn ClipFolder.has_all_earlier(self, id: Str, contents: ClipText, compared: Window?) -> Bool {
  @earlier_paths(id).all(path => has_all_in(compared, contents, @read_clip(id, path)))
}

// Whether `found` has all that these superseded clips have in its window.
fn ClipFolder.has_all_aside(self, id: Str, numbers: [Int], window: Window, found: Clip) -> Bool {
  paths = numbers
    .map(number => @numbered_path(id, :superseded, number))
    .filter(path => @files.exists(path))
  if paths.is_empty() { return true }

  contents = ClipText.of(found)
  paths.all(path => has_all_in(window, contents, @read_clip(id, path)))
}

// With no window, all of the saved clip is compared.
fn has_all_in(compared: Window?, contents: ClipText, saved: ClipText) -> Bool {
  window = compared else return contents.has_all(saved)
  contents.has_all(saved.part_in(window))
}

fn ClipFolder.unused_path(self, id: Str, series: Series) -> Text {
  @numbered_path(id, series, @unused_number(id, series))
}

fn ClipFolder.unused_number(self, id: Str, series: Series) -> Int {
  var number = 1
  while @files.exists(@numbered_path(id, series, number)) { number += 1 }
  number
}
