// Reads and changes the folder of clips.
import server/scenarios { main_host, read_file, read_file_bytes, remove_file, write_file }

// The text of every file in a folder, by name.
pub fn files_in(folder: Str) -> Map<Text, Text> {
  Map.of_pairs(main_host().edit_disk(disk => disk.files.filter_map((path, bytes) => {
    ("{try path.strip_prefix("{folder}/")}", bytes.utf8_lossy())
  })))
}

// The same, for just an incident's clips.
pub fn clips_of(id: Str, folder: Str = "clips") -> Map<Text, Text> {
  var files = files_in(folder)
  files.retain((name, _) => name.starts_with("{id}.log"))
  files
}

pub fn clip_names() -> List<Text> { clips_of("A").keys().sorted() }

// A clip's lines as the log had them.
pub fn logged_in(path: Str) -> Text? {
  lines = (try read_file(path)).lines().map(line => {
    if line.starts_with("2027-") and line.cut(' ').1 is some(rest) {
      "{rest}\n"
    } else {
      "{line}\n"
    }
  })

  lines.join("")
}

pub fn rename_clip(from: Str, to: Str) {
  write_file("clips/{to}", read_file_bytes("clips/{from}") else panic("the clip is there"))
  remove_file("clips/{from}")
}
