test parse_uptime {
  "[12.5] stalled"              => 12.5s
  "[    0.000001] booting"      => 1us
  "[3.123456789]"               => 3_123_456us
  "[3] is an index, not a time" => none
  "[3.]"                        => none
  "[.5]"                        => none
  "[-1.0]"                      => none
  "[1.0000000x]"                => none
  "[10.0.0.1] is an address"    => none
  " [1.0] is indented"          => none
  "[1.0"                        => none
  "[9223372036854.999999]"      => none
  "[99999999999999999999999.0]" => none
  ""                            => none
}

fn texts(slice: Str, from: Size) -> List<Text> {
  split(slice, from).map(record => record.text.utf8_lossy())
}

test "a timestamp inside a message doesn't begin a record" {
  expect first_mark(" [9.0] was quoted\n[2.0] b\n", 1) == Mark { at: 18, uptime: 2s }
}

test "a record that begins exactly where the search does is found" {
  expect first_mark("[1.0] a\n", 0) == Mark { at: 0, uptime: 1s }
  expect first_mark("\n[2.0] b\n", 1) == Mark { at: 1, uptime: 2s }
}

test "lines with no timestamp stay with the record above them" {
  expect texts("ace\n  at main\n[1.0] panic\n  at drive\n\n[1.0] b\r\n", 1)
    == ["[1.0] panic\n  at drive\n\n", "[1.0] b\r\n"]
}

test "an unfinished line is left out" {
  expect texts("[1.0] a\n[2.0] power fai", 0) == ["[1.0] a\n"]
  expect first_mark("[2.0] power fai", 0) is none
}

test "a slice that begins at any byte gives the whole records after it" {
  whole: List<Text> = ["[1.0] a [7.0] b\n", "[12.25] c\n  d\n", "[12.25]\n"]
  log = whole.join("")
  for from in 1..=log.size {
    skipped = [0, 16, 30].count(at => at < from)
    expect texts(log[from - 1..], 1) == whole[skipped..]
  }
}
