// Keeps what has been downloaded from one robot's files, so that probes and clips share it.
import ./manifest { LogFile, Piece, Replaced, Stored, bytes_in, contents_of }
import ./search { Span }

// Downloads are rounded out to whole blocks. A smaller one would be mostly HTTP headers.
const block_bytes = 2048
const max_blocks_at_once = 64

// A broken connection loses no more than this.
pub const max_download_bytes = block_bytes * max_blocks_at_once

// The version is part of the key, so a block can't be mistaken for part of a replacement.
data BlockKey { name: Text, version: Text, index: Int }

// `file_size` is that of the whole file at the time, if the server gave it.
pub data Download { bytes: List<u8>, file_size: Int? }

// A manifest may lag behind the downloads, so their sizes are kept apart.
pub type Cache {
  blocks: Map<BlockKey, List<u8>>,
  listed_sizes: Map<Text, Size>,             // the latest, by name
  downloaded_sizes: Map<(Text, Text), Int>,  // the latest, by name and version
}

// Every block has the bytes that its version of its file has there.
pub spec fn Cache.agrees_with(self, stored: Stored) -> Bool {
  every held, block in @blocks {
    appears_at(contents_of(stored, held.name, held.version), block, held.index * block_bytes)
  }
}

// Every download so far has given the bytes that were asked for.
pub spec fn downloads_match(stored: Stored) -> Bool {
  every download_piece(piece, _) returned sent { sent.bytes == bytes_in(stored, piece) }
}

pub fn Cache.new() -> Cache {
  claim every stored: Stored { result.agrees_with(stored) }

  Cache { blocks: Map(), listed_sizes: Map(), downloaded_sizes: Map() }
}

// Returns a piece's bytes, and calls `download` for the parts of its file that aren't here yet.
// Fails if one of those shows that the file has shrunk since an earlier one.
pub fn Cache.read<E>(
  edit self,
  piece: Piece,
  download: fn(Piece) -> Download fails E | Replaced,
) -> List<u8> {
  // What was downloaded for other reads, files and versions makes no difference to the bytes.
  claim every stored: Stored {
    if (old self).agrees_with(stored) and downloads_match(stored) {
      @agrees_with(stored) and if succeeds { result == bytes_in(stored, piece) }
    }
  }

  Piece { file, span } = piece
  end_index = span.end.ceil_div(block_bytes)
  var bytes = List<u8>()
  for index in span.start / block_bytes..end_index {
    invariant every stored: Stored {
      if (old self).agrees_with(stored) and downloads_match(stored) {
        done = min(max(index * block_bytes, span.start), span.end)
        @agrees_with(stored)
          and bytes.size == done - span.start
          and (bytes.is_empty()
            or appears_at(contents_of(stored, file.name, file.version), bytes, span.start))
      }
    }

    if not @has(file, index) {
      missing = Piece { file, span: @missing_run(file, index, end_index) }
      sent = download_piece(missing, download)
      if sent.file_size is some(size) {
        edit known = @downloaded_sizes.get_or_insert((file.name, file.version), size)
        if size < known { fail Replaced {} }
        known = size
      }

      @store(file, index, sent.bytes)
    }

    block = @blocks.get(key(file, index)) else panic("a download fills the blocks that it's for")
    origin = index * block_bytes
    bytes.extend(block[max(span.start - origin, 0)..min(span.end - origin, block_bytes)])
  }

  bytes
}

// Every download goes through here, so that the claims can speak of them.
fn download_piece<E>(piece: Piece, download: fn(Piece) -> Download fails E | Replaced) -> Download {
  download(piece)
}

// Drops the blocks of every file that isn't one of these, or that has shrunk since it was last
// listed, which means that it was rewritten whatever its version says.
pub fn Cache.discard_replaced(edit self, files: [LogFile]) {
  claim every held, _ in @blocks {
    any file in files { held == key(file, held.index) }
  }

  claim every stored: Stored {
    if (old self).agrees_with(stored) { @agrees_with(stored) }
  }

  intact = files.filter(file => file.size >= (@listed_sizes.get(file.name) else 0))
  @blocks.retain(
    (held, _) => intact.any(file => file.name == held.name and file.version == held.version)
  )

  @downloaded_sizes.retain(
    (held, _) => intact.any(file => file.name == held.0 and file.version == held.1)
  )
  @listed_sizes = Map.of(files, file => (file.name, file.size))
}

pub fn Cache.discard_file(edit self, name: Str) {
  claim every held, _ in @blocks { held.name != name }
  claim every stored: Stored {
    if (old self).agrees_with(stored) { @agrees_with(stored) }
  }

  @blocks.retain((held, _) => held.name != name)
  @downloaded_sizes.retain((held, _) => held.0 != name)
}

// Whether the file's first bytes can be read with no download.
pub fn Cache.has_start(self, file: LogFile) -> Bool { @has(file, 0) }

fn key(file: LogFile, index: Int) -> BlockKey {
  BlockKey { name: file.name, version: file.version, index }
}

// What was the last block is too short once the file has grown.
fn Cache.has(self, file: LogFile, index: Int) -> Bool {
  @blocks.get(key(file, index)) is some(block)
    and block.size >= min(block_bytes, file.size - index * block_bytes)
}

// Returns the span of the missing blocks from `first` on, as far as one download should go.
fn Cache.missing_run(self, file: LogFile, first: Int, end_index: Int) -> Span {
  var end = first + 1
  while end < min(end_index, first + max_blocks_at_once) and not @has(file, end) { end += 1 }
  Span { start: first * block_bytes, end: min(end * block_bytes, file.size) }
}

fn Cache.store(edit self, file: LogFile, first: Int, bytes: [u8]) {
  claim every stored: Stored {
    contents = contents_of(stored, file.name, file.version)
    if (old self).agrees_with(stored)
        and (bytes.is_empty() or appears_at(contents, bytes, first * block_bytes)) {
      @agrees_with(stored)
    }
  }

  var index = first
  for block in bytes.chunks(block_bytes) {
    @blocks[key(file, index)] = block
    index += 1
  }
}
