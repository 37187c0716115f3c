// The folder of clips. A complete clip is ID.log, and any other is ID.log.partial. Partial clips
// that had to make way for a later clip are ID.log.earlier-1 and so on.
import io
import ./clip { Clip }

pub type ClipFolder { path: Path, lock: io.Lock }

pub type Saved = written | written_beside_earlier | kept_earlier

fn ClipFolder.complete_path(self, id: Str) -> Path { "{@path}/{id}.log" }
fn ClipFolder.partial_path(self, id: Str) -> Path { "{@path}/{id}.log.partial" }

// Waits for any other run that's using the folder, so that the two don't download the same clips.
pub fn ClipFolder.open(path: Path) -> ClipFolder {
  io.make_folders(path)
  ClipFolder { path, lock: io.lock("{path}/") }
}

pub fn ClipFolder.has_complete(self, id: Str) -> Bool { io.exists(@complete_path(id)) }

pub fn ClipFolder.remove_partial(self, id: Str) { io.remove(@partial_path(id)) }

pub fn ClipFolder.save(self, id: Str, found: Clip) -> Saved {
  // Only a clip that's covered at both ends is given a complete clip's name.
  claim before ClipFolder.complete_path(_, _) { found.covers_start and found.covers_end }

  claim before io.save(_, bytes, _) { bytes == found.contents() }

  // The partial clip stays until the complete one is saved.
  claim before io.remove(_, _) { found.is_complete() and io.save returned _ }

  // A partial clip is only replaced by one that has all of it, or else it's renamed first.
  claim before io.save(_, bytes, _) {
    io.read called
      and every io.read returned earlier { bytes.contains(earlier) or io.rename_new returned _ }
  }

  // What was found only goes unsaved if the partial clip has all of it.
  claim if succeeds and result is :kept_earlier {
    last io.read returned earlier and earlier.contains(found.contents())
  }

  contents = found.contents()

  // An earlier clip may be the only copy of records that the server has lost since.
  earlier = io.read(@partial_path(id)) catch io.Error { reason: :missing, .. } { [] }
  must_keep_earlier = not contents.contains(earlier)
  if must_keep_earlier {
    if not found.is_complete() and earlier.contains(contents) { return :kept_earlier }
    io.rename_new(@partial_path(id), @unused_earlier_path(id))
  }

  if found.is_complete() {
    io.save(@complete_path(id), contents)
    @remove_partial(id)
  } else {
    io.save(@partial_path(id), contents)
  }

  if must_keep_earlier { :written_beside_earlier } else { :written }
}

fn ClipFolder.unused_earlier_path(self, id: Str) -> Path {
  var number = 1
  loop {
    path: Path = "{@path}/{id}.log.earlier-{number}"
    if not io.exists(path) { return path }
    number += 1
  }
}
