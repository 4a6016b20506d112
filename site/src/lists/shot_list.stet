// Reads the list that the photographer pastes. A line that can't be read is reported and skipped.
import csv
import json { Json }
import unicode
import ../rules/bursts {
  BurstGap, Roll, are_near_duplicates, bursts_among, bursts_go_by_time, longest_gap,
}
import ../rules/celebration_day { day, day_of, is_undated }
import ../rules/coverage { part_after_moves }
import ../rules/part { Part }
import ../rules/plan { Plan }
import ../rules/shot { Person, Rating, Seconds, Shot, without_repeats }
import ./clock { is_a_time, on_date, read_time }
import ./columns { Columns, read_part }
import ./schedule { Schedule }

// With no schedule, one is guessed from the text as it stands.
pub data ShotList { text: Text, schedule: Schedule? = none }

pub ShotList is Json

pub data Skipped { key line: Int, why: Text }
pub data UnreadDate { key line: Int, text: Text }

// `roll` has the shots where their lines and the schedule put them, before any moment moves them.
// `uses_schedule` is false if every line names its own part.
pub type Reading {
  pub readonly roll: Roll,
  pub readonly skipped: List<Skipped>,
  pub readonly unread_columns: List<Text>,
  pub readonly unread_dates: List<UnreadDate>,
  pub readonly schedule: Schedule,
  pub readonly uses_schedule: Bool,
  lines: List<Line>,
}
  claim @lines.all_distinct(line => line.shot.name)
  claim is_permutation(@roll.shots, @lines.map(line => line.shot))

// A shot as it was listed, and then dated.
type Line { shot: Shot, names_part: Bool }

type Row {
  name: Text,
  time: Seconds,
  unread_date: Text?,
  rating: Rating,
  people: List<Person>,
  part: Part?,
}

type BadLine { why: Text }

pub fn ShotList.reading(self) -> Reading {
  // A shot that's listed twice is read once, even if its name is typed another way.
  claim result.roll.shots.all_distinct(shot => unicode.name_key(shot.name))

  // Whatever the text is, times that were kept aren't guessed again.
  claim if @schedule is some(kept) { result.schedule == kept }

  (rows, skipped, unread_columns, unread_dates) = read_rows(@text)
  schedule = @schedule else Schedule.guess(rows.map(row => row.time))
  shots = with_dates(rows.map(row => {
    part = row.part else schedule.part_at(row.time)
    Shot { name: row.name, time: row.time, part, rating: row.rating, people: row.people }
  }))

  roll = Roll(shots)
  lines =
    List.filled_by(rows.size, at => Line { shot: shots[at], names_part: rows[at].part is not none })
  uses_schedule = rows.any(row => row.part is none)
  Reading { roll, skipped, unread_columns, unread_dates, schedule, uses_schedule, lines }
}

// Returns the shots in the parts where they end up.
pub fn Reading.roll_for(self, plan: Plan) -> Roll {
  // No shot is lost or doubled, and one whose line names a part stays there.
  claim result.shots.size == @lines.size
  claim every line in @lines {
    any shot in result.shots {
      shot.name == line.shot.name
        and shot.part
          == if line.names_part { line.shot.part } else { part_after_moves(line.shot, plan) }
    }
  }

  // No moment changes a burst.
  claim every gap: BurstGap {
    every at, shot in result.shots {
      every was_at, was in @roll.shots {
        if was.name == shot.name { result.bursts(gap)[at] == @roll.bursts(gap)[was_at] }
      }
    }
  } by {
    bursts_go_by_time(result, @roll, gap, shot.time)
  }

  Roll(@lines.map(line => {
    if line.names_part {
      line.shot
    } else {
      Shot { ..line.shot, part: part_after_moves(line.shot, plan) }
    }
  }))
}

// Turns a guess into the list's own times, so that they outlast a change to its text. A list whose
// lines all name their parts has shown her no guess, and so has none to keep.
pub fn ShotList.with_times_kept(self) -> ShotList {
  claim result.text == @text
  claim if @schedule is not none { result.schedule == @schedule }
  claim if @schedule is none and @reading() returns shown {
    result.schedule == if shown.uses_schedule { some(shown.schedule) } else { none }
  }

  if @schedule is not none { return self }
  reading = @reading()
  ShotList { text: @text, schedule: if reading.uses_schedule { reading.schedule } else { none } }
}

// Undated shots that any pause could make one burst share a day. It's the day of the first one's
// part, or else of the whole list.
fn with_dates(shots: [Shot]) -> List<Shot> {
  claim result.size == shots.size
  claim every at, shot in shots {
    result[at].time % day == shot.time % day and (is_undated(shot.time) or result[at] == shot)
  }

  // Undated shots that could be in one burst stay as close as they are, whatever their parts.
  claim every at, shot in shots {
    every other_at, other in shots {
      if is_undated(shot.time)
          and is_undated(other.time)
          and are_near_duplicates(shot, other, longest_gap) {
        result[at].time - result[other_at].time == shot.time - other.time
      }
    }
  }

  days = Part.all.map(part => {
    middle_day(shots.filter(shot => shot.part == part)) else middle_day(shots) else 0
  })

  // Of two shots at one time, the one that's listed first counts.
  part_by_time = Map.of(shots.reversed(), shot => (shot.time, shot.part))
  starts = bursts_among(shots, longest_gap)
  List.filled_by(shots.size, at => {
    shot = shots[at]
    added = if is_undated(shot.time) { days[Int(part_by_time[starts[at]])] * day } else { 0 }
    Shot { ..shot, time: shot.time + added }
  })
}

fn middle_day(shots: [Shot]) -> Size? {
  days = shots.map(shot => shot.time).filter(time => not is_undated(time)).map(day_of).sorted()
  days.get(days.size / 2)
}

fn read_rows(text: Str) -> (List<Row>, List<Skipped>, List<Text>, List<UnreadDate>) {
  claim result.0.all_distinct(row => unicode.name_key(row.name))

  // Excel on a Mac can end its lines with a lone CR.
  unified = text.replace("\r\n", "\n").replace("\r", "\n")
  var columns = Columns {}, rows = Map<Text, Row>(), skipped = List<Skipped>()
  var unread_columns = Set<Text>(), unread_dates = List<UnreadDate>()
  for index, line in unified.lines() {
    invariant every id, kept in rows { unicode.name_key(kept.name) == id }

    {
      cells = read_cells(line, find_separator(line, columns))
      if cells.all(cell => cell.is_empty()) { continue }
      if not cells.any(cell => is_a_time(cell)) and Columns.from_headings(cells) is some(named) {
        columns = named
        continue
      }

      row = read_row(cells, columns)
      name_key = unicode.name_key(row.name)
      if rows.has(name_key) { fail BadLine { why: "{row.name} is already in the list" } }
      rows[name_key] = row
      for heading in columns.unread_in(cells) { unread_columns.add(heading) }
      if row.unread_date is some(date) {
        unread_dates.push(UnreadDate { line: index + 1, text: date })
      }
    } catch bad {
      skipped.push(Skipped { line: index + 1, why: bad.why })
    }
  }

  (rows.values(), skipped, unread_columns.keys(), unread_dates)
}

// Each line has its own, since she may type lines under a spreadsheet's rows. People are listed
// with commas or semicolons too, so it's the one that sets off a time. Failing that, it's the one
// that leaves no tab inside a cell, then fills the most columns, and then comes first.
fn find_separator(line: Str, columns: Columns) -> csv.Separator {
  separators: [csv.Separator; 4] = [',', '\t', ';', '|']
  separators.max_by(separator => {
    cells = line.split(separator).list()
    tabbed = cells.find_where(cell => cell.trim().has('\t'))

    // What follows such a tab is in a spreadsheet's cell, which may be a note that mentions a time.
    is_timed = cells[..tabbed else cells.size].any(cell => is_a_time(cell))
    (is_timed, tabbed is none, min(cells.size, columns.headings.size), -cells[0].size)
  }) else panic("there are four")
}

fn read_cells(line: Str, separator: csv.Separator) -> List<Text> {
  leniency = csv.Leniency { quotes: :allow_stray, trim_around_quotes: true }
  rows = csv.rows(csv.repair(line, separator, leniency: leniency), separator) catch _ {
    fail BadLine { why: "its quotation marks don't match" }
  }

  rows.flat_map(cells => cells.map(cell => Text(cell.trim())))
}

fn read_row(cells: [Text], columns: Columns) -> Row {
  name = cell_at(cells, columns.name)
  if name.is_empty() { fail BadLine { why: "it has no name" } }
  time_cell = cell_at(cells, columns.time)
  if time_cell.is_empty() { fail BadLine { why: "it has no time" } }
  time = read_time(time_cell) else fail BadLine { why: "“{time_cell}” isn't a time" }
  date_cell = cell_at(cells, columns.date_in(cells))
  dated = if not is_undated(time) or date_cell.is_empty() {
    some(time)
  } else {
    on_date(time, date_cell)
  }

  rating_cell = cell_at(cells, columns.rating)
  rating = read_rating(rating_cell)
    else fail BadLine { why: "“{rating_cell}” isn't a rating from 0 to 5" }
  part_cell = cell_at(cells, columns.part)
  part = read_part(part_cell)
  if part is none and not part_cell.is_empty() {
    fail BadLine { why: "“{part_cell}” isn't Mass, portraits, waltz or party" }
  }

  unread_date: Text? = if dated is none { date_cell } else { none }
  people = read_people(people_cell(cells, columns))
  Row { name, time: dated else time, unread_date, rating, people, part }
}

fn cell_at(cells: [Text], column: Size?) -> Str { cells.get(column else return "") else "" }

// When people come last, their names may run on into further cells.
fn people_cell(cells: [Text], columns: Columns) -> Text {
  further = cells[min(columns.headings.size, cells.size)..]
  are_people_last = columns.people.any(column => column + 1 == columns.headings.size)
  if further.any(cell => not cell.is_empty()) and not are_people_last {
    fail BadLine { why: "it has more cells than there are headings" }
  }

  (columns.people.map(column => Text(cell_at(cells, column))) + further).join(";")
}

fn read_rating(cell: Str) -> Rating? {
  stars = cell.replace("★", "*").replace("☆", "")
  Rating.of(if stars.bytes.all(byte => byte == '*') { stars.size } else { try cell.to_int() })
}

fn read_people(cell: Str) -> List<Person> {
  names = cell.replace(",", ";").replace("|", ";")
  people = names.split(';').list().map(name => Person.named(name))
  without_repeats(people.filter(person => not person.id.is_empty()))
}
