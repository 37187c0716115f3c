const fault = "2027-03-01T08:00:05.000000Z [5.0] fault\n"
const tie = "2027-03-01T08:00:05.000000Z [5.0] stopping\n"

test "a line only counts in its own record" {
  line = each("  at drive\n", "\n", "see [4.0]\n", "2027-03-01T08:00:04Z slipped\n")
  expect has_all(fault + line + tie, fault + tie)
  expect not has_all(fault + tie + line, fault + line + tie)
  expect not has_all(fault + line + tie, fault + tie + line)
}

test "ties may change places, but a twin can't stand for two records" {
  expect has_all(tie + fault, fault + tie)
  expect not has_all(fault + tie, fault + fault)
}

test "a longer line, or the same one from another startup, is another record" {
  expect not has_all(fault.replace("fault", "fault cleared"), fault)
  expect not has_all(fault.replace("08:00:05", "08:00:25"), fault)
}

expect has_all("", "") and has_all(fault, "") and not has_all("", fault)
