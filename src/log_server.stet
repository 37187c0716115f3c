// The server that holds the robots' logs.
import error
import web
import ./cache { Download }
import ./manifest { Manifest, Piece, Replaced }

pub data LogServer { api: web.Client }

// A proxy's copy could hide that a file has been replaced.
const no_cache: (Str, Str) = ("cache-control", "no-cache")

pub fn LogServer.manifest(self, robot: Str) -> Manifest {
  call = web.Request { headers: [no_cache], decompress: true }
  @api.request("/robots/{robot}/manifest", call).parse_json<Manifest>()
}

// Returns exactly this piece of this version of its file, or fails.
pub fn LogServer.download(self, robot: Str, piece: Piece) -> Download {
  // `max_body` stops a server that ignores the range from sending the whole file.
  call = web.Request {
    headers: [("range", "bytes={byte_range(piece)}"), no_cache],
    max_body: cache.max_download_bytes,
  }

  sent = @api.send("/robots/{robot}/files/{piece.file.name}", call)
  if sent.status() is some(404 | 410 | 416) { fail Replaced {} }
  if sent is :too_large(200, _) { fail ranges_unsupported() }
  checked_body(sent.require_success(call), piece)
}

fn checked_body(take response: web.Response, piece: Piece) -> Download {
  claim if succeeds {
    version_of(old response) == piece.file.version and result.bytes.size == piece.span.size()
  }

  version =
    version_of(response) else fail error.other("the log server sent neither X-Log-Version nor ETag")
  if version != piece.file.version { fail Replaced {} }
  size_now = file_size(response, piece)
  if size_now is some(size) and size < piece.file.size { fail Replaced {} }

  // A server may answer a range that covers the whole file as if none had been asked for.
  is_whole_file = response.status == 200 and piece.span.size() == piece.file.size
  if response.status != 206 and not is_whole_file { fail ranges_unsupported() }

  is_right_range = is_whole_file
    or (response.header("content-range") is some(range)
      and range.starts_with("bytes {byte_range(piece)}/"))
  if not is_right_range or response.body.size != piece.span.size() {
    fail error.other("the log server sent other bytes of {piece.file.name} than were asked for")
  }

  Download { bytes: response.body, file_size: size_now }
}

// A file server's ETag changes each time that a file grows, so one that serves a live log needs the
// other header.
fn version_of(response: web.Response) -> Str? {
  response.header("x-log-version") else response.header("etag")
}

// The size of the whole file now, if the response to a request for this piece tells it.
fn file_size(response: web.Response, piece: Piece) -> Int? {
  if response.status == 200 and piece.span.start == 0 { return response.body.size }
  (_, total) = (try response.header("content-range")).cut('/')
  (try total).to_int()
}

// HTTP's ranges include their last byte.
fn byte_range(piece: Piece) -> Text { "{piece.span.start}-{piece.span.end - 1}" }

fn ranges_unsupported() -> error.Error { error.other("the log server doesn't serve byte ranges") }
