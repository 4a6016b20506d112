// Times as cameras and spreadsheets write them. They're all on the camera's clock, with no zone.
import time
import ../rules/celebration_day { dawn, day, since_dawn }
import ../rules/shot { Seconds }

// Reads a time such as "16:05", "4:05:09 p. m." or "2026:11:14 16:05:09".
pub fn read_time(text: Str) -> Seconds? {
  spelled = respelled(text)
  if read_time_of_day(spelled) is some(seconds) { return dawn + since_dawn(seconds) }
  (date, hours) = spelled.trim().cut(' ')
  days = try read_date(date)
  days * day + try read_time_of_day(try hours)
}

pub fn is_a_time(cell: Str) -> Bool {
  cell.has(':') and read_time(cell.replace("\"", "").trim()) is not none
}

// Gives a time the date in another cell, as if the two were one. A spreadsheet may write 00:00
// after a date, so any time in that cell is ignored.
pub fn on_date(seconds: Seconds, cell: Str) -> Seconds? {
  (date, _) = respelled(cell).trim().cut(' ')
  days = try read_date(date)
  days * day + seconds % day
}

fn respelled(text: Str) -> Text {
  text.lower_ascii().replace("\u{a0}", " ").replace("\u{202f}", " ").replace("t", " ")
}

// Returns the days since 1970. A date begins with its year, or else with its day, as in Mexico.
fn read_date(text: Str) -> Size? {
  [first, month, last] = try read_numbers(text.replace("-", ":").replace("/", ":")) else return none
  (year, day_of_month) = if first > 31 { (first, last) } else { (last, first) }
  date = try time.Date.of(if year < 100 { 2000 + year } else { year }, month, day_of_month)
  Size.of(time.days_between(try time.Date.of(1970, 1, 1), date))
}

fn read_time_of_day(text: Str) -> Seconds? {
  squeezed = text.replace(" ", "").replace(".m.", "m").replace(".m", "m")
  if squeezed.strip_suffix("am") is some(digits) { return read_half_day(digits) }
  if squeezed.strip_suffix("pm") is some(digits) { return day / 2 + try read_half_day(digits) }
  read_digits(squeezed)
}

fn read_half_day(text: Str) -> Seconds? {
  seconds = try read_digits(text)
  if 1 <= seconds / 3600 <= 12 { seconds % (day / 2) } else { none }
}

fn read_digits(text: Str) -> Seconds? {
  (whole, fraction) = text.cut('.')
  (hour, minute, second) = match try read_numbers(whole) {
    [h, m] if fraction is none => (h, m, 0)
    [h, m, s] if (fraction else "0").parse_digits(10) is not none => (h, m, s)
    else => return none
  }

  if hour < 24 and minute < 60 and second < 60 { hour * 3600 + minute * 60 + second } else { none }
}

fn read_numbers(text: Str) -> List<Int>? {
  var numbers = List<Int>()
  for digits in text.split(':') { numbers.push(try digits.parse_digits(10)) }
  numbers
}

pub fn to_minute(seconds: Seconds) -> Text {
  "{(seconds % day / 3600).zero_pad(2)}:{(seconds / 60 % 60).zero_pad(2)}"
}

pub fn to_second(seconds: Seconds) -> Text { "{to_minute(seconds)}:{(seconds % 60).zero_pad(2)}" }
