fn file(name: Str, size: Size, version: Str = "v1") -> LogFile { LogFile { name, version, size } }

fn restart(second: u16, name: Str, offset: Size) -> Restart {
  Restart { at: Moment.from_seconds(second), file: name, offset }
}

fn three_files(restarts: [Restart]) -> Manifest {
  Manifest { files: [file("a", 100), file("empty", 0), file("b", 50)], restarts }
}

test "a startup runs across rotations until the next restart" {
  restarts = [restart(1, "a", 10), restart(2, "a", 60), restart(3, "b", 20), restart(3, "b", 20)]
  expect three_files(restarts)
      .startups()
      .map(each => (each.at.seconds(), each.span.start, each.span.end))
    == [(1, 10, 60), (2, 60, 120), (3, 120, 120), (3, 120, 150)]
}

test "a manifest that contradicts itself is refused" {
  expect three_files([]).startups() fails :no_restarts
  expect three_files([restart(1, "gone", 0)]).startups() fails :stray_restart
  expect three_files([restart(1, "a", 101)]).startups() fails :stray_restart
  expect three_files([restart(1, "b", 0), restart(2, "a", 0)]).startups() fails :out_of_order
  expect three_files([restart(2, "a", 0), restart(1, "b", 0)]).startups() fails :out_of_order

  restarts: List<Restart> = [restart(1, "a", 0)]
  expect Manifest { files: [file("a", 1), file("a", 2)], restarts }.startups() fails :repeated_file
  expect Manifest {
    files: [file("a", 1 << 56), file("b", 1)],
    restarts,
  }.startups() fails :too_large
}

test "the pieces of any span hold exactly its bytes" {
  contents: List<Text> = ["abc", "", "d", "efgh"]
  listing = Manifest { files: contents.map(text => file(text, text.size)), restarts: [] }
  for start in 0..=8 {
    for end in start..=8 {
      parts = listing.pieces(Span { start, end })
        .map(piece => "{piece.file.name[piece.span.start..piece.span.end]}")
      expect parts.join("") == "abcdefgh"[start..end] and not parts.has("")
    }
  }
}

test "a log continues if it has only grown" {
  earlier = Manifest { files: [file("a", 10)], restarts: [restart(1, "a", 0)] }
  expect Manifest { ..earlier, files: [file("a", 20), file("b", 5)] }.continues(earlier)

  changed = each(file("a", 10, "v2"), file("a", 9), file("b", 10))
  expect not Manifest { ..earlier, files: [changed] }.continues(earlier)
  expect not Manifest { ..earlier, files: [] }.continues(earlier)
  expect not Manifest { ..earlier, restarts: [restart(2, "a", 0)] }.continues(earlier)
}

test "a log doesn't continue if it has grown in the middle" {
  earlier = three_files([restart(1, "a", 0)])
  var later = copy earlier
  index = each(0..3)
  later.files[index].size += 1
  expect later.continues(earlier) == (index == 2)
}
