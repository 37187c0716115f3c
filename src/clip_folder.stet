// The folder of clips. A complete clip is ID.log, and any other is ID.log.partial.
import io
import ./clip { Clip }

pub data ClipFolder { path: Path }

fn ClipFolder.complete_path(self, id: Str) -> Path { "{@path}/{id}.log" }
fn ClipFolder.partial_path(self, id: Str) -> Path { "{@path}/{id}.log.partial" }

pub fn ClipFolder.open(path: Path) -> ClipFolder {
  io.make_folders(path)
  ClipFolder { path }
}

pub fn ClipFolder.save(self, id: Str, found: Clip) {
  path = if found.is_complete() { @complete_path(id) } else { @partial_path(id) }
  io.save(path, found.contents())
}
