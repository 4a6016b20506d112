// Reads each line of a list as a row. A line that can't be read is reported and skipped.
import unicode
import ../rules/celebration_day { is_undated }
import ../rules/part { Part }
import ../rules/shot { Person, Rating, Seconds, without_repeats }
import ./cells { cells_in, with_plain_line_ends }
import ./clock { is_a_time, on_date, read_time }
import ./columns { Columns, read_part }

// A shot as its line gives it, which may be without a part or a date.
pub data Row { name: Text, time: Seconds, part: Part?, rating: Rating, people: List<Person> }

// Something to tell her about a line. The first line is number 1.
pub data LineNote { key line: Int, text: Text }

// What the list has that wasn't read.
pub data Unread {
  // Why each of these was skipped.
  lines: List<LineNote> = [],
  // What each of these has for a date. Its row is kept, undated.
  dates: List<LineNote> = [],
  // The headings of these.
  columns: Set<Text> = Set(),
}

pub data Sheet { rows: List<Row>, unread: Unread }

type BadLine { why: Text }

pub fn read_sheet(text: Str) -> Sheet {
  claim result.rows.all_distinct(row => unicode.name_key(row.name))

  plain = with_plain_line_ends(text)
  var columns = Columns {}, rows = Map<Text, Row>(), unread = Unread {}
  for index, line in plain.lines() {
    invariant every id, kept in rows { unicode.name_key(kept.name) == id }

    {
      cells = cells_in(line, columns.headings.size)
        else fail BadLine { why: "its quotation marks don't match" }
      if cells.all(cell => cell.is_empty()) { continue }
      if not cells.any(cell => is_a_time(cell)) and Columns.from_headings(cells) is some(named) {
        columns = named
        continue
      }

      var row = read_row(cells, columns)
      name_key = unicode.name_key(row.name)
      if rows.has(name_key) { fail BadLine { why: "{row.name} is already in the list" } }

      // A time that has its own date keeps it.
      date = cell_at(cells, columns.date_in(cells))
      if is_undated(row.time) and not date.is_empty() {
        match on_date(row.time, date) {
          some(dated) => row.time = dated
          none => unread.dates.push(LineNote { line: index + 1, text: date })
        }
      }

      rows[name_key] = row
      for heading in columns.unread_in(cells) { unread.columns.add(heading) }
    } catch bad {
      unread.lines.push(LineNote { line: index + 1, text: bad.why })
    }
  }

  Sheet { rows: rows.values(), unread }
}

// Reads all but a column of dates, since a bad date costs no line its shot.
fn read_row(cells: [Text], columns: Columns) -> Row {
  name = cell_at(cells, columns.name)
  if name.is_empty() { fail BadLine { why: "it has no name" } }
  time_cell = cell_at(cells, columns.time)
  if time_cell.is_empty() { fail BadLine { why: "it has no time" } }
  time = read_time(time_cell) else fail BadLine { why: "“{time_cell}” isn't a time" }
  rating_cell = cell_at(cells, columns.rating)
  rating = read_rating(rating_cell)
    else fail BadLine { why: "“{rating_cell}” isn't a rating from 0 to 5" }
  part_cell = cell_at(cells, columns.part)
  part = read_part(part_cell)
  if part is none and not part_cell.is_empty() {
    fail BadLine { why: "“{part_cell}” isn't Mass, portraits, waltz or party" }
  }

  Row { name, time, part, rating, people: read_people(people_cell(cells, columns)) }
}

fn cell_at(cells: [Text], column: Size?) -> Str { cells.get(column else return "") else "" }

// When people come last, their names may run on into further cells.
fn people_cell(cells: [Text], columns: Columns) -> Text {
  further = cells[min(columns.headings.size, cells.size)..]
  are_people_last = columns.people.any(column => column + 1 == columns.headings.size)
  if further.any(cell => not cell.is_empty()) and not are_people_last {
    fail BadLine { why: "it has more cells than there are headings" }
  }

  (columns.people.map(column => Text(cell_at(cells, column))) + further).join(";")
}

fn read_rating(cell: Str) -> Rating? {
  stars = cell.replace("★", "*").replace("☆", "")
  Rating.of(if stars.bytes.all(byte => byte == '*') { stars.size } else { try cell.to_int() })
}

fn read_people(cell: Str) -> List<Person> {
  names = cell.replace(",", ";").replace("|", ";")
  people = names.split(';').list().map(name => Person.named(name))
  without_repeats(people.filter(person => not person.id.is_empty()))
}
