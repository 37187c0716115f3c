// Why joining files gives one log, whichever of them are looked at.
part of manifest

spec fn is_grown(before: LogFile, now: LogFile) -> Bool {
  now.name == before.name and now.version == before.version and now.size >= before.size
}

proof fn older_files_come_first(stored: Stored, files: [LogFile], count: Int) {
  require 0 <= count <= files.size
  claim log_of(stored, files[..count]).is_prefix_of(log_of(stored, files))

  if count < files.size {
    older_files_come_first(stored, files[..files.size - 1], count)
  }
}

proof fn growth_keeps_log(stored: Stored, earlier: [LogFile], later: [LogFile]) {
  require are_stored(stored, later), earlier.size <= later.size
  require every i in 0..earlier.size { is_grown(earlier[i], later[i]) }
  require every i in 0..earlier.size - 1 { later[i] == earlier[i] }
  claim log_of(stored, earlier).is_prefix_of(log_of(stored, later))

  older_files_come_first(stored, later, earlier.size)
  if earlier.size > 0 {
    prove identical(later[..earlier.size - 1], earlier[..earlier.size - 1])
  }
}
