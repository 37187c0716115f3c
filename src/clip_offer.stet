// What becomes of a new clip, and of the saved ones that it meets. The rules come first, and change
// nothing. Then `offer` asks them in turn, and moves the files as they say.
part of clip_folder

// A new clip, with what's needed to compare it with the saved ones.
data Candidate {
  text: ClipText,
  window: Window,
  is_covered: Bool,  // The log goes past both ends of the window.
  scope: Scope,
  // A clip that was set aside for its window has something in this one that the candidate lacks.
  lacks_set_aside: Bool = false,
}

// How much of each of the incident's clips a candidate is compared with. Until they're set aside,
// the clips of an old window may have records outside the new one.
type Scope = whole_clip | part_in_window

fn Candidate.has_all(self, saved: ClipText) -> Bool {
  match @scope {
    :whole_clip => @text.has_all(saved)
    :part_in_window => @text.has_all(saved.part_in(@window))
  }
}

// ## Whether the new clip is complete

// A saved clip may be the only copy of records that the server has lost since, and the only sign
// that it has. `has_all_replaced` compares the candidate with the clip whose place it would take.
// That's slow, so it's only asked if it matters. This is asked beside any old ID.log, to see
// whether that stays, and then beside the partial clip, for the name to save under.
fn ClipFolder.is_complete(
  self,
  id: Str,
  candidate: Candidate,
  has_all_replaced: fn() -> Bool,
) -> Bool {
  candidate.is_covered
    and not candidate.lacks_set_aside
    and has_all_replaced()
    and @has_all_earlier(id, candidate)
}

fn ClipFolder.has_all_earlier(self, id: Str, candidate: Candidate) -> Bool {
  @earlier_paths(id).all(path => candidate.has_all(@read_clip(id, path)))
}

// Whether the candidate has all that these superseded clips have in its window.
fn ClipFolder.has_all_set_aside(self, id: Str, numbers: [Int], candidate: Candidate) -> Bool {
  numbers
    .map(number => @numbered_path(id, :superseded, number))
    .filter(path => @files.exists(path))
    .all(path => candidate.text.has_all(@read_clip(id, path).part_in(candidate.window)))
}

// ## What becomes of ID.log, which was cut with other options

type CompleteFate = is_missing | stays | is_confirmed | becomes_partial

fn ClipFolder.fate_of_complete(self, id: Str, candidate: Candidate) -> CompleteFate {
  claim never uses files except [io.Folder.exists, io.Folder.read]

  complete = @read_clip(id, @complete_path(id)) catch io.Error { reason: :missing, .. } {
    return :is_missing
  }

  // It isn't given up for a clip that can't be called complete, and adds nothing to it.
  if not @is_complete(id, candidate, () => candidate.has_all(complete))
      and complete.has_all(candidate.text) {
    return :stays
  }

  if complete.bytes == candidate.text.bytes { :is_confirmed } else { :becomes_partial }
}

// ## What becomes of ID.log.partial

// Whether the candidate is only what the log has left of the partial clip.
fn Candidate.is_remnant_of(self, partial: ClipText) -> Bool {
  claim if result { partial.bytes.contains(@text.bytes) }

  partial.contains(@text) and match @scope {
    :whole_clip => partial.bytes.size > @text.bytes.size
    :part_in_window => not @has_all(partial)
  }
}

type PartialFate = stays | is_replaced | becomes_earlier

data Plan { is_complete: Bool, partial: PartialFate }

fn ClipFolder.plan_for(self, id: Str, candidate: Candidate) -> Plan {
  // Only a clip that's covered at both ends, and lacks nothing that the saved clips have, is
  // complete.
  claim if succeeds and result.is_complete {
    candidate.is_covered
      and not candidate.lacks_set_aside
      and ClipFolder.has_all_earlier returned true
      and every ClipFolder.read_clip returned saved {
        if candidate.scope is :whole_clip { candidate.text.has_all(saved) }
      }
  }

  // A partial clip is only replaced by one that has all of it.
  claim if succeeds and result.partial is :is_replaced {
    last ClipFolder.read_partial returned partial and candidate.text.bytes.contains(partial.bytes)
  }

  // What was found only goes unsaved if the partial clip has all of it.
  claim if succeeds and result.partial is :stays {
    last ClipFolder.read_partial returned partial and partial.bytes.contains(candidate.text.bytes)
  }

  claim never uses files except [io.Folder.exists, io.Folder.read]

  partial = @read_partial(id)
  has_all_partial = candidate.has_all(partial)
  is_complete = @is_complete(id, candidate, () => has_all_partial)
  fate: PartialFate = if has_all_partial and candidate.text.contains(partial) {
    :is_replaced
  } else if not is_complete and candidate.is_remnant_of(partial) {
    :stays
  } else {
    :becomes_earlier
  }

  Plan { is_complete, partial: fate }
}

// ## Moving the files

pub type Action =
  | written(has_kept_earlier: Bool)
  | kept_earlier
  | kept_unchecked
  | kept_other_window

pub data Saved { action: Action, is_complete: Bool, has_set_aside: Bool = false }

// Any old ID.log has been confirmed, or has become the partial clip.
spec fn has_made_way() -> Bool {
  any ClipFolder.fate_of_complete returned fate {
    fate is not :stays and if fate is :becomes_partial { io.Folder.rename_new returned _ }
  }
}

spec fn has_passed_set_aside() -> Bool {
  ClipFolder.has_all_set_aside called
    and every ClipFolder.has_all_set_aside returned has_all { has_all }
}

// Saves a clip that was cut with `margins` and `max_disorder`, unless a saved one has to stay.
pub fn ClipFolder.offer(
  self,
  incident: Incident,
  found: Clip,
  margins: Margins,
  max_disorder: Disorder,
) -> Saved {
  // ID.stop.json changes after the old clip goes and before the new one comes, so that a run that's
  // killed leaves neither of them under the other's window or `max_disorder`.
  claim before StopFile.note_cut(_, _, _, _) { has_made_way() }
  claim before ClipFolder.carry_out(_, _, _, _) {
    has_made_way()
      and if found.is_complete() { StopFile.note_cut(_, _, margins, max_disorder) returned _ }
  }

  // A window is only noted once the clips that go beyond it are set aside.
  claim before StopFile.note_cut(_, _, _, _) {
    StopFile.has_margins(_, _, margins) returned true
      or ClipFolder.set_aside_beyond(_, _, Window.around(incident.stopped_at, margins)) returned _
  }

  // If ID.log stays, no clip is moved.
  claim every ClipFolder.fate_of_complete returned fate {
    if fate is :stays { io.Folder.rename_new never called }
  }

  // The plan that's carried out was made for what was found, against the whole of each saved clip.
  claim before ClipFolder.plan_for(_, _, candidate) {
    candidate.text == ClipText.of(found)
      and candidate.is_covered == found.is_complete()
      and candidate.scope is :whole_clip
  }

  claim before ClipFolder.carry_out(_, _, text, plan) {
    text.bytes == found.contents() and last ClipFolder.plan_for returned made and made == plan
  }

  // No clip is complete if it failed a comparison with those that were set aside for their window.
  claim before ClipFolder.carry_out(_, _, _, plan) {
    if plan.is_complete {
      found.covers_start and found.covers_end and has_passed_set_aside()
    }
  }

  claim if succeeds and result.is_complete { has_passed_set_aside() }

  id = incident.id
  stop_file = @stop_file(id)
  is_new_window = not stop_file.has_margins(incident, margins)
  var candidate = Candidate {
    text: ClipText.of(found),
    window: Window.around(incident.stopped_at, margins),
    is_covered: found.is_complete(),
    scope: if is_new_window { :part_in_window } else { :whole_clip },
  }

  candidate.lacks_set_aside = not @has_all_set_aside(id, stop_file.other_windows(), candidate)
  match @fate_of_complete(id, candidate) {
    :stays => return unsaved(if is_new_window { :kept_other_window } else { :kept_unchecked })
    :becomes_partial => @files.rename_new(@complete_path(id), @partial_path(id))
    :is_missing | :is_confirmed => {}
  }

  var has_set_aside = false
  if is_new_window {
    if candidate.is_remnant_of(@read_partial(id)) { return unsaved(:kept_earlier) }
    has_set_aside = @change_window(incident, edit candidate)
  }

  if candidate.is_covered or is_new_window { stop_file.note_cut(incident, margins, max_disorder) }
  plan = @plan_for(id, candidate)
  Saved { ..@carry_out(incident, candidate.text, plan), has_set_aside }
}

fn unsaved(action: Action) -> Saved { Saved { action, is_complete: false } }

// Sets aside the clips that go beyond the candidate's window, and returns whether there were any.
// The rest are all inside it.
fn ClipFolder.change_window(self, incident: Incident, edit candidate: Candidate) -> Bool {
  moved = @set_aside_beyond(incident, candidate.window)
  candidate.scope = :whole_clip
  candidate.lacks_set_aside =
    candidate.lacks_set_aside or not @has_all_set_aside(incident.id, moved, candidate)
  not moved.is_empty()
}

fn ClipFolder.carry_out(self, incident: Incident, text: ClipText, plan: Plan) -> Saved {
  // Only a complete clip is given a complete clip's name, and no other is called complete.
  claim before ClipFolder.complete_path(_, _) { plan.is_complete }
  claim if succeeds and result.is_complete { plan.is_complete and ClipFolder.complete_path called }

  // A partial clip that isn't to be replaced is renamed first.
  claim before ClipFolder.write_clip(_, _, _, written) {
    written == text and (plan.partial is :is_replaced or io.Folder.rename_new returned _)
  }

  claim never uses io.Folder.save except [ClipFolder.write_clip]

  // The partial clip stays until the complete one is saved.
  claim before io.Folder.remove(_, _, _) {
    plan.is_complete and ClipFolder.complete_path called and ClipFolder.write_clip returned _
  }

  claim if succeeds and result.action is :kept_earlier { plan.partial is :stays }

  id = incident.id
  match plan.partial {
    :stays => return unsaved(:kept_earlier)
    :becomes_earlier => @files.rename_new(@partial_path(id), @unused_path(id, :earlier))
    :is_replaced => {}
  }

  if plan.is_complete {
    @write_clip(incident, @complete_path(id), text)
    @files.remove(@partial_path(id))
  } else {
    @write_clip(incident, @partial_path(id), text)
  }

  Saved { action: :written(plan.partial is :becomes_earlier), is_complete: plan.is_complete }
}
