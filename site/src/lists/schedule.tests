import ./clock { read_time, to_minute }

fn at(text: Str) -> Seconds { read_time(text) else panic("that's a time") }

fn guessed(times: Str) -> Text {
  schedule = Schedule.guess(times.words().list().map(time => at(time)))
  schedule.starts.map(start => start.map(to_minute) else "-").join(" ")
}

expect guessed("00:10 16:00:30 16:20 18:00 18:10 21:00 21:05 23:30") == "16:00 18:00 21:00 23:30"
expect guessed("16:00:01 16:00:02 18:00") == "16:00 18:00 - -"
expect guessed("") == "- - - -"

test "parts can come in any order, or not at all" {
  schedule = Schedule { starts: [at("17:00"), at("12:00"), none, at("21:00")] }
  times = ["09:00", "16:59:59", "17:00", "20:59", "01:30"]
  expect times.map(time => schedule.part_at(at(time)))
    == [:portraits, :portraits, :mass, :mass, :party]
}
