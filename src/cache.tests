// Each byte depends on its position and on its file's name and version.
fn bytes_of(piece: Piece) -> List<u8> {
  seed = piece.file.name[0] * 2 + Int(piece.file.version[0])
  List.filled_by(piece.span.size(), i => u8((seed + piece.span.start + i) % 251))
}

// Checks the bytes that a read gives, and returns the spans that it downloaded.
fn Cache.downloads_for(edit self, file: LogFile, start: Size, end: Size) -> List<(Int, Int)> {
  piece = Piece { file, span: Span { start, end } }
  var downloads = List<(Int, Int)>()
  bytes = @read(piece, missing => {
    downloads.push((missing.span.start, missing.span.end))
    Download { bytes: bytes_of(missing), file_size: file.size }
  })

  expect bytes == bytes_of(piece)
  downloads
}

type Position = Int where 0 <= it <= 9000

test "no byte is downloaded twice" (reads: List<(Position, Position)>) {
  file = LogFile { name: "a", version: "1", size: 9000 }
  var cache = Cache(), downloads = List<(Int, Int)>()
  for (a, b) in reads { downloads += cache.downloads_for(file, min(a, b), max(a, b)) }

  downloads.sort()
  for i in 1..downloads.size { expect downloads[i - 1].1 <= downloads[i].0 }
}

test "a long read goes around what's there, in downloads of a limited size" {
  file = LogFile { name: "a", version: "1", size: 200_000 }
  var cache = Cache()
  expect cache.downloads_for(file, 5000, 5001) == [(4096, 6144)]
  expect cache.downloads_for(file, 1, 199_999) == [(0, 4096), (6144, 137_216), (137_216, 200_000)]
}

test "a file that has grown keeps its full blocks" {
  file = LogFile { name: "a", version: "1", size: 3000 }
  var cache = Cache()
  _ = cache.downloads_for(file, 0, 3000)
  expect cache.downloads_for(LogFile { ..file, size: 5000 }, 0, 5000) == [(2048, 5000)]
}

test "other files and other versions share nothing" {
  var cache = Cache()
  for (name, version) in [("a", "1"), ("b", "1"), ("a", "2")] {
    expect cache.downloads_for(LogFile { name, version, size: 10 }, 0, 10) == [(0, 10)]
  }
}

test "only the blocks of replaced files are discarded" {
  kept = LogFile { name: "a", version: "1", size: 10 }
  replaced = LogFile { ..kept, name: "b" }
  var cache = Cache()
  for file in [kept, replaced] { _ = cache.downloads_for(file, 0, 10) }

  cache.discard_replaced([kept, LogFile { ..replaced, version: "2" }])
  expect cache.downloads_for(kept, 0, 10) == []
    and cache.downloads_for(replaced, 0, 10) == [(0, 10)]
}

test "a file is discarded once it's listed as smaller than it last was" {
  file = LogFile { name: "a", version: "1", size: 10 }
  var cache = Cache()
  cache.discard_replaced([file])
  _ = cache.downloads_for(file, 0, 10)

  cache.discard_replaced([LogFile { ..file, size: 30 }])
  expect cache.downloads_for(file, 0, 10) == []
  cache.discard_replaced([LogFile { ..file, size: 20 }])
  expect cache.downloads_for(file, 0, 10) == [(0, 10)]
}

fn Cache.read_with_size(edit self, file: LogFile, block: Size, file_size: Int?) {
  span = Span { start: block * block_bytes, end: block * block_bytes + 1 }
  _ = @read(Piece { file, span }, missing => Download { bytes: bytes_of(missing), file_size })
}

test "a download that gives a smaller size shows a replacement, until the file is discarded" {
  file = LogFile { name: "a", version: "1", size: 10_000 }
  var cache = Cache()
  cache.discard_replaced([file])
  cache.read_with_size(file, 0, 10_001)
  cache.read_with_size(file, 1, 10_009)
  cache.read_with_size(file, 2, none)
  cache.read_with_size(LogFile { ..file, name: "b" }, 0, 10_000)
  cache.discard_replaced([file])
  expect cache.read_with_size(file, 3, 10_008) fails Replaced {}

  if each(false, true) {
    cache.discard_file("a")
  } else {
    cache.discard_replaced([LogFile { ..file, size: 9999 }])
  }

  cache.read_with_size(file, 3, 10_008)
}
