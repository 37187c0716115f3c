import ./robot { at }

const fault = "2027-03-01T08:00:05.000000Z [5.0] fault\n"
const tie = "2027-03-01T08:00:05.000000Z [5.0] stopping\n"

fn has_all(text: Str, earlier: Str) -> Bool { plain(text).has_all(plain(earlier)) }
fn part_in(window: Window, text: Str) -> List<u8> { plain(text).part_in(window).bytes }
fn plain(text: Str) -> ClipText { ClipText { bytes: copy text.bytes, quotes: List<Int>() } }

test "a line only counts in its own record" {
  line = each("  at drive\n", "\n", "see [4.0]\n", "2027-03-01T08:00:04Z slipped\n")
  expect has_all(fault + line + tie, fault + tie)
  expect not has_all(fault + tie + line, fault + line + tie)
  expect not has_all(fault + line + tie, fault + tie + line)
}

test "ties may change places, but a twin can't stand for two records" {
  expect has_all(tie + fault, fault + tie)
  expect not has_all(fault + tie, fault + fault)
}

test "a longer line, or the same one from another startup, is another record" {
  expect not has_all(fault.replace("fault", "fault cleared"), fault)
  expect not has_all(fault.replace("08:00:05", "08:00:25"), fault)
}

expect has_all("", "") and has_all(fault, "") and not has_all("", fault)

test "the part of a clip that's in a window has its records' lines, wherever they are" {
  window = Window { first: at(5), last: at(5) }
  outside = each(
    "2027-03-01T08:00:04.999999Z [4.999999] out\n  at lift\n",
    "2027-03-01T08:00:05.000001Z [5.000001] out\n",
  )

  inside = fault + "  at drive\n"
  expect part_in(window, outside + inside + outside + tie).utf8_lossy() == inside + tie
  expect part_in(window, outside).is_empty() and part_in(window, "").is_empty()
  expect part_in(window, "a note\n" + outside + "  unfinished").utf8_lossy() == "a note\n"
}

test "a quote is neither a record nor a run of them, unless a text's quotes aren't known" {
  quoting = ClipText { ..plain(tie + fault + tie), quotes: [1] }
  for part in [fault, tie + fault] {
    expect not quoting.has_all(plain(part)) and not quoting.contains(plain(part))

    unknown = ClipText { ..plain(part), quotes: none }
    expect quoting.has_all(unknown) and quoting.contains(unknown)
  }

  expect quoting.contains(ClipText { ..plain(tie + fault), quotes: [1] })
}

test "a run of lines can't begin at a quote, even of a record that the text has" {
  quoting = ClipText { ..plain(fault + tie + fault + tie + tie), quotes: [2] }
  expect quoting.has_all(plain(fault + tie + tie))
    and not quoting.contains(plain(fault + tie + tie))
  expect ClipText { ..plain(tie + fault + fault), quotes: [1] }.contains(plain(fault))
  expect quoting.contains(plain("")) and plain("").contains(plain(""))
}
