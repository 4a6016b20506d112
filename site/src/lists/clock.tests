test "the same time can be written in many ways" {
  text = each("16:05:09", " 16:05:09.25", "4:05:09 PM", "4:05:09 p. m.", "4:05:09\u{202f}p.m.")
  expect read_time(text) == 16 * 3600 + 5 * 60 + 9
}

test "a date begins with its year or its day" {
  date = each("2026-11-03T", "2026:11:03 ", "03/11/2026 ", "3/11/26 ")
  expect read_time("{date}00:00:07") == 20_760 * day + 7
}

test "without a date, the small hours come after the evening" {
  expect read_time("12:30 am") == day + 1800
  expect read_time("12:30 pm") == day / 2 + 1800
  expect read_time("04:59:59") == day + dawn - 1
  expect read_time("05:00") == dawn
}

test "what isn't a time is refused" {
  text = each(
    "",
    "16",
    "24:00",
    "16:60",
    "-1:00",
    "13:00 pm",
    "16:05.5",
    "2026-11-03",
    "31/11/2026 16:00",
  )
  expect read_time(text) is none
}

test "a time reads back as it's shown" (seconds: Seconds) {
  expect read_time(to_second(seconds)).map(read => read % day) == seconds % day
}

test "no numbers make the reader panic" (a: Int, b: Int, c: Int) {
  _ = read_time("{a}:{b}:{c} {c}:{b}:{a}")
}
