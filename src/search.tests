// Searches a startup that has one byte of the whole log before it.
fn search_text(
  log: Str,
  first: Duration,
  last: Duration,
  max_probe_bytes: ProbeBytes = 1 << 20,
  max_disorder: Disorder = 0s,
) -> Excerpt {
  query = Query { origin: 1, log_size: log.size, first, last, max_disorder, max_probe_bytes }
  excerpt(query, span => copy log.bytes[span.start - 1..span.end - 1])
}

type Second = Int where 0 <= it <= 12

// Some messages are longer than a probe, and some hold what looks like a timestamp.
fn message(kind: Message) -> Text {
  match kind {
    :empty => "\n"
    :short => " wheel slip\n"
    :quoting => " {"[0.0] [99.0] ".repeat(30)}\n"
    :long => " {"x".repeat(5000)}\n"
    :trace => " panic\n{"  at drive\n".repeat(60)}"
  }
}

type Message = empty | short | quoting | long | trace
type Pause = Int where 0 <= it <= 2
type Ties = Int where 1 <= it <= 6

// Records that all have the same timestamp.
data Burst { pause: Pause, ties: Ties, message: Message }

test "the search agrees with a plain filter" (
  bursts: List<Burst>,
  first: Second,
  length: Pause,
  is_torn: Bool,
) {
  var written = List<(Int, Text)>(), second = 0
  for burst in bursts {
    second += burst.pause
    for _ in 0..burst.ties {
      written.push((second, "[{second}.0]{message(burst.message)}"))
    }
  }

  last = first + length
  log = written.map(each => each.1).join("") + if is_torn { "[{second}.0] power fai" } else { "" }
  found = search_text(log, 1s * first, 1s * last)

  expect found.records.map(record => record.text.utf8_lossy())
    == written.filter(each => first <= each.0 <= last).map(each => each.1)
  expect found.has_earlier == (written.get(1) is some(each) and each.0 < first)
  expect found.has_later == written.any(each => each.0 > last)
}

test "long runs of ties at both edges are kept, and a microsecond outside them isn't" {
  log = ["4.999999", "5.0", "6.0", "6.000001"].map(stamp => "[{stamp}] tie\n".repeat(2000)).join("")
  found = search_text(log, 5s, 6s).records
  expect found.map(record => record.mark.uptime) == List.filled(2000, 5s) + List.filled(2000, 6s)
}

test "a terabyte is searched by reading a few dozen kilobytes" {
  width = 32
  var bytes_read = 0
  query = Query {
    log_size: 1 << 40,
    first: 9_000_000_000s,
    last: 9_000_000_060s,
    max_probe_bytes: 1 << 20,
  }

  found = excerpt(query, span => {
    bytes_read += span.size()
    var lines = ""
    for line in span.start / width..=span.end / width {
      lines += "[{line}.0]".pad_end(width - 1) + "\n"
    }

    copy lines.bytes[span.start % width..][..span.size()]
  })

  expect found.records.size == 61 and bytes_read < 32_000
}

test "timestamps that start again with no restart are refused" {
  log = "[50.0] first startup\n".repeat(500) + "[1.0] second startup\n".repeat(800)
  _ = search_text(log, 0s, 30s) catch :out_of_order(position, lateness) {
    expect log[position - 1..].starts_with("[1.0]") and lateness == 49s
    return
  }

  panic("the search should have failed")
}

test "a probe that lands on a message's second line isn't sent past the window" {
  var log = List.filled_by(1000, second => "[{second}.0] driving".pad_end(31) + "\n").join("")
  log.insert(16_384, "[511.5] the wheel's gain is\n[0.5]\n")
  expect search_text(log, 270s, 330s) fails Damage.out_of_order(16_413, 511s)
}

// The stray one is never the last, as nothing could tell a late one there from a true record.
test "wherever one timestamp is out of place, the search misses no other record, or else it fails" (
  kind: Message,
  stray: Second,
  first: Second,
) {
  written = List.filled_by(39, index => "[{index / 3}.0]{message(kind)}")
  for index in 0..written.size {
    log = written[..index].join("") + "[{stray}.5]\n" + written[index..].join("")
    found = search_text(log, 1s * first, 1s * first) catch :out_of_order(_, _) { continue }
    expect found.records.map(record => record.text.utf8_lossy()) == written[first * 3..][..3]
  }
}

test "a log in some other format isn't read to its end" {
  log = "Mar 1 09:00:00 robot: hello\n".repeat(2000)
  expect search_text(log, 0s, 30s, max_probe_bytes: 10_000) fails Damage.probe_limit_reached
}

test "a search makes the same probes after the log has grown a little" {
  log = List.filled_by(5000, second => "[{second}.0] driving\n").join("")
  reads = [log.size - 1000, log.size].map(log_size => {
    var spans = List<Span>()
    _ = excerpt(Query { log_size, first: 2000s, last: 2060s, max_probe_bytes: 1000 }, span => {
      spans.push(span)
      copy log.bytes[span.start..span.end]
    })

    spans
  })

  expect reads[0] == reads[1]
}

// ## Late records

type Lateness = Int where 0 <= it <= 3

data LateBurst { burst: Burst, lateness: Lateness }

test "the search agrees with a plain filter, if no record is later than is allowed" (
  bursts: List<LateBurst>,
  first: Second,
  length: Pause,
  allowed: Lateness,
) {
  var written = List<(Int, Text)>(), clock = 0
  for LateBurst { burst, lateness } in bursts {
    clock += burst.pause
    second = max(clock - min(lateness, allowed), 0)
    for _ in 0..burst.ties {
      written.push((second, "[{second}.0]{message(burst.message)}"))
    }
  }

  last = first + length
  log = written.map(each => each.1).join("")
  found = search_text(log, 1s * first, 1s * last, max_disorder: 1s * allowed)

  expect found.records.map(record => record.text.utf8_lossy())
    == written.filter(each => first <= each.0 <= last).map(each => each.1)
  expect found.has_earlier
    == (1 < written.size and written[1..].any(each => each.0 < first - allowed))
  expect found.has_later == written.any(each => each.0 > last + allowed)
}

test "a record in the window is found beyond any number of others that are outside it" {
  runs = [("4.0", 2000), ("5.0", 1), ("4.95", 2000), ("6.05", 2000), ("6.0", 1), ("7.0", 2000)]
  log = runs.map(((stamp, count)) => "[{stamp}] go\n".repeat(count)).join("")
  found = search_text(log, 5s, 6s, max_disorder: 50ms)
  expect found.records.map(record => record.mark.uptime) == [5s, 6s]
}

test "lateness is measured from the highest timestamp so far, to the microsecond" {
  log = "[5.0] a\n[4.97] b\n[4.94] c\n"
  expect search_text(log, 0s, 9s, max_disorder: 60ms).records.size == 3
  expect search_text(log, 0s, 9s, max_disorder: 60ms - 1us) fails Damage.out_of_order(18, 60ms)
}

test "the greatest allowance finds every record in the window, and covers neither end" {
  log = "[9.0] go\n[1.0] go\n[5.0] go\n".repeat(500)
  found = search_text(log, each(-5s, 2s), 6s, max_disorder: 1us * (1 << 60))
  expect found.records.count(record => record.mark.uptime == 5s) == 500
  expect not found.has_earlier and not found.has_later
}

type Seconds = List<Second> where it.size <= 20

test "the first record that's too late is reported, with how late it is" (
  seconds: Seconds,
  allowed: Lateness,
) {
  // The search reads all of so small a log.
  log = seconds.map(second => "[{second.zero_pad(2)}.0]\n").join("")
  for index, second in seconds {
    lateness = (seconds[..index].max() else second) - second
    if lateness > allowed {
      expect search_text(log, 5s, 6s, max_disorder: 1s * allowed) fails Damage.out_of_order(
        1 + 7 * index,
        1s * lateness,
      )
      return
    }
  }

  expect search_text(log, 5s, 6s, max_disorder: 1s * allowed).records.size
    == seconds.count(second => 5 <= second <= 6)
}

// Each second's records are followed by one from the second before.
test "a timestamp that's out of place by over twice the allowance hides no other record" (
  kind: Message,
  first: Second,
  is_high: Bool,
) {
  seconds = List.filled_by(42, index => 10 + index / 3 - if index % 3 == 2 { 1 } else { 0 })
  written = seconds.map(second => "[{second}.0]{message(kind)}")
  wanted = written.filter(record => record.starts_with("[{10 + first}.0]"))
  for index in 1..written.size {
    stray = if is_high { seconds[index] + 2 } else { 10 + (index - 1) / 3 - 3 }
    log = written[..index].join("") + "[{stray}.5]\n" + written[index..].join("")
    found = search_text(
      log,
      10s + 1s * first,
      10s + 1s * first,
      max_disorder: 1s,
    ) catch :out_of_order(_, _) {
      continue
    }

    expect found.records.map(record => record.text.utf8_lossy()) == wanted
  }
}
