import ./manifest { LogFile }
import ./search { Span }

// Asks for a span of version v1 of a ten-byte file, and gets this reply.
fn download_with(reply: web.SendResult, span: Span = Span { start: 2, end: 5 }) -> Text {
  var http = web.FakeHttp { replies: [reply] }
  server = LogServer { api: web.Client { site: web.site("https://logs.example") } }
  piece = Piece { file: LogFile { name: "a.log", version: "v1", size: 10 }, span }
  with Http = edit http { server.download("r1", piece).bytes.utf8_lossy() }
}

fn partial(body: Str, range: Str = "bytes 2-4/10", etag: Str = "v1") -> web.SendResult {
  web.reply(206, body, [("etag", etag), ("content-range", range)])
}

fn complaint(reply: web.SendResult) -> Text {
  download_with(reply) catch error.Error(e) { e.operator_message() }
}

test "the right bytes of the right version are accepted" {
  expect download_with(partial("234")) == "234"
  expect download_with(web.reply(200, "0123456789", [("etag", "v1")]), Span { start: 0, end: 10 })
    == "0123456789"
}

test "a file that has only grown isn't taken for a replacement" {
  headers: [(Str, Str)] = [
    ("x-log-version", "v1"),
    ("etag", "v2"),
    ("content-range", "bytes 2-4/99"),
  ]
  expect download_with(web.reply(206, "234", headers)) == "234"
}

test "a file that has another version, is gone or has shrunk was replaced" {
  expect download_with(
    each(partial("234", etag: "v2"), web.reply(404), web.reply(410), web.reply(416))
  ) fails Replaced {}
}

test "whatever span is asked for, a file was replaced if it's now shorter, and only then" {
  contents: Text = "0123456789ab"[..each(1..=12)]
  for start in 0..min(contents.size, 10) {
    for end in start + 1..=10 {
      sent_end = min(end, contents.size)
      range = "bytes {start}-{sent_end - 1}/{contents.size}"
      var replies: List<web.SendResult> = [partial(contents[start..sent_end], range)]
      if sent_end - start == contents.size {
        replies.push(web.reply(200, contents, [("etag", "v1")]))
      }

      for reply in replies {
        if contents.size < 10 {
          expect download_with(reply, Span { start, end }) fails Replaced {}
        } else {
          expect download_with(reply, Span { start, end }) == contents[start..end]
        }
      }
    }
  }
}

test "other bytes than were asked for are refused" {
  reply = each(
    partial("23"),
    partial("2345"),
    partial("345", "bytes 3-5/10"),
    partial("234", "bytes 2-40/50"),
  )
  expect complaint(reply).contains("other bytes of a.log")
}

test "a server that ignores ranges or gives no version is refused" {
  expect complaint(web.reply(200, "012", [("etag", "v1")])).contains("doesn't serve byte ranges")
  expect complaint(web.reply(200, "x".repeat(1 << 20))).contains("doesn't serve byte ranges")
  expect complaint(:too_large(200, :body)).contains("doesn't serve byte ranges")
  expect complaint(web.reply(206, "234", [("content-range", "bytes 2-4/10")])).contains("ETag")
}
