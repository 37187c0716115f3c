// What becomes of a new clip, and of the saved ones that it meets.
part of clip_folder

pub type Action =
  | written
  | written_beside_earlier
  | kept_earlier
  | kept_unchecked
  | kept_other_window

pub data Saved { action: Action, is_complete: Bool, has_set_aside: Bool = false }

// Saves a clip that was cut with `margins` and `max_disorder`, unless one that was cut otherwise
// has to stay.
pub fn ClipFolder.offer(
  self,
  incident: Incident,
  found: Clip,
  margins: Margins,
  max_disorder: Disorder,
) -> Saved {
  // ID.stop.json changes after the old clip goes and before the new one comes, so that a run that's
  // killed leaves neither of them under the other's window or `max_disorder`.
  claim before StopFile.note_cut(_, _, _, _) { ClipFolder.make_way returned true }
  claim before ClipFolder.save(_, _, _, _) {
    ClipFolder.make_way returned true
      and if found.is_complete() { StopFile.note_cut(_, _, margins, max_disorder) returned _ }
  }

  // A window is only noted once the clips that go beyond it are set aside.
  claim before StopFile.note_cut(_, _, _, _) {
    StopFile.has_margins(_, _, margins) returned true
      or ClipFolder.set_aside_beyond(_, _, Window.around(incident.stopped_at, margins)) returned _
  }

  // No clip is complete if it failed a comparison with those that were set aside for their window.
  claim if succeeds and result.is_complete {
    ClipFolder.has_all_aside called and every ClipFolder.has_all_aside returned has_all { has_all }
  }

  claim before ClipFolder.save(_, _, _, has_passed) {
    if has_passed {
      ClipFolder.has_all_aside called
        and every ClipFolder.has_all_aside returned has_all { has_all }
    }
  }

  stop_file = @stop_file(incident.id)
  window = Window.around(incident.stopped_at, margins)
  is_new_window = not stop_file.has_margins(incident, margins)

  // Until they're set aside, the clips of an old window may have records outside the new one.
  compared = if is_new_window { window } else { none }
  has_all_aside = @has_all_aside(incident.id, stop_file.other_windows(), window, found)
  if not @make_way(incident.id, found, has_all_aside, compared) {
    action: Action = if is_new_window { :kept_other_window } else { :kept_unchecked }
    return Saved { action, is_complete: false }
  }

  if is_new_window and @is_remnant_of_partial(incident.id, found, window) {
    return Saved { action: :kept_earlier, is_complete: false }
  }

  moved = if is_new_window { @set_aside_beyond(incident, window) } else { List<Int>() }
  if found.is_complete() or is_new_window { stop_file.note_cut(incident, margins, max_disorder) }
  saved =
    @save(incident, found, has_all_aside and @has_all_aside(incident.id, moved, window, found))
  Saved { ..saved, has_set_aside: not moved.is_empty() }
}

// Makes any complete clip the partial one, unless `found` confirms it. Returns false, and changes
// nothing, if `found` can't be called complete and adds nothing to it.
fn ClipFolder.make_way(self, id: Str, found: Clip, has_all_aside: Bool, compared: Window?) -> Bool {
  claim if succeeds and not result { io.Folder.rename_new never called }

  saved = @read_clip(id, @complete_path(id)) catch io.Error { reason: :missing, .. } { return true }
  contents = ClipText.of(found)
  is_complete = found.is_complete()
    and has_all_aside
    and has_all_in(compared, contents, saved)
    and @has_all_earlier(id, contents, compared)
  if not is_complete and saved.has_all(contents) { return false }

  if contents.bytes != saved.bytes { @files.rename_new(@complete_path(id), @partial_path(id)) }
  true
}

// Whether `found` is only what the log has left of the partial clip.
fn ClipFolder.is_remnant_of_partial(self, id: Str, found: Clip, window: Window) -> Bool {
  (earlier, contents) = (@read_partial(id), ClipText.of(found))
  earlier.contains(contents) and not has_all_in(window, contents, earlier)
}

fn ClipFolder.save(self, incident: Incident, found: Clip, has_all_aside: Bool) -> Saved {
  // Only a clip that's covered at both ends, and lacks nothing that the saved clips have, is given
  // a complete clip's name.
  claim before ClipFolder.complete_path(_, _) { found.covers_start and found.covers_end }
  claim before ClipFolder.complete_path(_, _) {
    has_all_aside
      and ClipFolder.has_all_earlier returned true
      and every ClipFolder.read_clip returned saved { ClipText.of(found).has_all(saved) }
  }

  // A clip is only called complete if it was given that name.
  claim if succeeds and result.is_complete { has_all_aside and ClipFolder.complete_path called }

  claim before ClipFolder.write_clip(_, _, _, text) { text.bytes == found.contents() }
  claim never uses io.Folder.save except [ClipFolder.write_clip]

  // The partial clip stays until the complete one is saved.
  claim before io.Folder.remove(_, _, _) {
    found.is_complete() and ClipFolder.complete_path called and ClipFolder.write_clip returned _
  }

  // A partial clip is only replaced by one that has all of it, or else it's renamed first.
  claim before ClipFolder.write_clip(_, _, _, text) {
    last ClipFolder.read_partial returned earlier
      and (text.bytes.contains(earlier.bytes) or io.Folder.rename_new returned _)
  }

  // What was found only goes unsaved if the partial clip has all of it.
  claim if succeeds and result.action is :kept_earlier {
    last ClipFolder.read_partial returned earlier and earlier.bytes.contains(found.contents())
  }

  id = incident.id
  contents = ClipText.of(found)

  // An earlier clip may be the only copy of records that the server has lost since, and the only
  // sign that it has.
  earlier = @read_partial(id)
  has_all_partial = contents.has_all(earlier)
  is_complete = found.is_complete()
    and has_all_aside
    and has_all_partial
    and @has_all_earlier(id, contents, none)

  must_keep_earlier = not has_all_partial or not contents.contains(earlier)
  if must_keep_earlier {
    if not is_complete and earlier.contains(contents) {
      return Saved { action: :kept_earlier, is_complete }
    }

    @files.rename_new(@partial_path(id), @unused_path(id, :earlier))
  }

  if is_complete {
    @write_clip(incident, @complete_path(id), contents)
    @files.remove(@partial_path(id))
  } else {
    @write_clip(incident, @partial_path(id), contents)
  }

  Saved { action: if must_keep_earlier { :written_beside_earlier } else { :written }, is_complete }
}

fn ClipFolder.has_all_earlier(self, id: Str, contents: ClipText, compared: Window?) -> Bool {
  @earlier_paths(id).all(path => has_all_in(compared, contents, @read_clip(id, path)))
}

// Whether `found` has all that these superseded clips have in its window.
fn ClipFolder.has_all_aside(self, id: Str, numbers: [Int], window: Window, found: Clip) -> Bool {
  paths = numbers
    .map(number => @numbered_path(id, :superseded, number))
    .filter(path => @files.exists(path))
  if paths.is_empty() { return true }

  contents = ClipText.of(found)
  paths.all(path => has_all_in(window, contents, @read_clip(id, path)))
}

// With no window, all of the saved clip is compared.
fn has_all_in(compared: Window?, contents: ClipText, saved: ClipText) -> Bool {
  window = compared else return contents.has_all(saved)
  contents.has_all(saved.part_in(window))
}
