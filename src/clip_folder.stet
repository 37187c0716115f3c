// The folder of clips. A complete clip is ID.log, and any other is ID.log.partial.
import io
import ./clip { Clip }

pub type ClipFolder { path: Path, lock: io.Lock }

pub type Saved = written | kept_earlier

fn ClipFolder.complete_path(self, id: Str) -> Path { "{@path}/{id}.log" }
fn ClipFolder.partial_path(self, id: Str) -> Path { "{@path}/{id}.log.partial" }

// Waits for any other run that's using the folder, so that the two don't download the same clips.
pub fn ClipFolder.open(path: Path) -> ClipFolder {
  io.make_folders(path)
  ClipFolder { path, lock: io.lock("{path}/") }
}

pub fn ClipFolder.has_complete(self, id: Str) -> Bool { io.exists(@complete_path(id)) }

pub fn ClipFolder.remove_partial(self, id: Str) { io.remove(@partial_path(id)) }

pub fn ClipFolder.save(self, id: Str, found: Clip) -> Saved {
  // Only a clip that's covered at both ends is given a complete clip's name.
  claim before ClipFolder.complete_path(_, _) { found.covers_start and found.covers_end }

  claim before io.save(_, bytes, _) { bytes == found.contents() }

  // The partial clip stays until the complete one is saved.
  claim before io.remove(_, _) { found.is_complete() and io.save returned _ }

  contents = found.contents()
  if found.is_complete() {
    io.save(@complete_path(id), contents)
    @remove_partial(id)
    return :written
  }

  // Once the server has dropped old files, an earlier clip may be the only copy of their records.
  earlier = io.read(@partial_path(id)) catch io.Error { reason: :missing, .. } { [] }
  if not found.covers_start and not contents.starts_with(earlier) { return :kept_earlier }

  io.save(@partial_path(id), contents)
  :written
}
