// Which cell of a line holds what. Headings and parts may be in English or in Spanish.
import text_search
import ../rules/part { Part }
import ./clock { is_a_time }

// `date` is for dates that are apart from their times. `is_date_sure` says that the headings of
// both are plain.
pub data Columns {
  name: Size = 0,
  time: Size = 1,
  date: Size? = none,
  is_date_sure: Bool = false,
  rating: Size? = 2,
  people: List<Size> = [3],
  part: Size? = none,
  headings: List<Text> = ["name", "time", "rating", "people"],
}

// A heading is about the first of these that it mentions, so "Photo time" is about the time.
table Topic | words: Str {
  time      | "time datetime datetimeoriginal timestamp hora"
  rating    | "rating ratings stars calificacion clasificacion estrellas"
  people    | "people who personas quien quienes"
  part      | "part parte momento"
  keywords  | "keywords subject"
  taken     | "taken"
  date      | "date fecha"
  name      | "name file filename shot photo image nombre archivo foto toma"
}

// These don't change what a heading means, as "size" does in "File size".
const filler_words =
  "and appears capture in is of original the aparece aparecen captura de del el en la las y"

// A plain heading has no words but the topics' and the fillers.
type Heading { column: Size, topic: Topic, is_plain: Bool, names_a_date: Bool }

// Returns none if these cells aren't headings. Those name both a shot and its time, and at least
// two are plain. "Foto del pastel, sin hora" has the words of headings, but taking it for them
// would lose that shot without a word, and the ratings and people of every shot below it.
pub fn Columns.from_headings(cells: [Text]) -> Columns? {
  var known = List<Heading>()
  for column, cell in cells { known.push(read_heading(cell, column) else continue) }
  if known.count(heading => heading.is_plain) < 2 { return none }
  time = try column_for(known, [:time, :taken, :date])
  dates = known.filter(heading => heading.column != time and heading.names_a_date)
  date = dates.min_by(heading => not heading.is_plain)?.column
  Columns {
    name: try column_for(known, [:name]),
    time,
    date,
    is_date_sure: known.all(
      heading => heading.is_plain or (heading.column != time and heading.column != date)
    ),
    rating: column_for(known, [:rating]),
    people: with_blanks_after(column_for(known, [:people, :keywords]), cells),
    part: column_for(known, [:part]),
    headings: cells,
  }
}

// Returns the column with the date of this line's time. Under headings such as "Date taken" and
// "Modified time", a cell that has a time too is about something else.
pub fn Columns.date_in(self, cells: [Text]) -> Size? {
  cell = try cells.get(try @date)
  if @is_date_sure or not is_a_time(cell) { @date } else { none }
}

// Names the columns that aren't read, but in which this line has something.
pub fn Columns.unread_in(self, cells: [Text]) -> List<Text> {
  used = [some(@name), some(@time), @date_in(cells), @rating, @part].filter_map(column => column)
    + @people
  var unread = List<Text>()
  for column, heading in @headings {
    if used.has(column) or (cells.get(column) else "").is_empty() { continue }
    unread.push(if heading.is_empty() { "column {column + 1}" } else { heading })
  }

  unread
}

fn read_heading(cell: Str, column: Size) -> Heading? {
  words = words_in(cell)
  topic = try Topic.all.first_where(topic => words.any(word => is_among(word, topic.words)))
  is_plain = words.all(word => {
    is_among(word, filler_words) or Topic.all.any(other => is_among(word, other.words))
  })

  names_a_date = topic is :taken | :date and words.any(word => is_among(word, Topic.date.words))
  Heading { column, topic, is_plain, names_a_date }
}

// Prefers the topic that's earlier in the table, and then a plain heading.
fn column_for(headings: [Heading], topics: [Topic]) -> Size? {
  about = headings.filter(heading => topics.has(heading.topic))
  about.min_by(heading => (Int(heading.topic), not heading.is_plain))?.column
}

// A sheet may give each person a cell, with a heading over only the first.
fn with_blanks_after(column: Size?, cells: [Text]) -> List<Size> {
  var columns: List<Size> = [column else return []]
  for next in columns[0] + 1..cells.size {
    if not cells[next].is_empty() { break }
    columns.push(next)
  }

  columns
}

fn words_in(cell: Str) -> List<Text> {
  var spaced = text_search.fold(cell)
  for mark in ["_", "/", ":", "¿", "?"] { spaced = spaced.replace(mark, " ") }
  spaced.words().list().map(word => Text(word))
}

fn is_among(word: Str, words: Str) -> Bool { words.words().list().has(word) }

table words_for(part: Part) -> Str {
  :mass      => "mass church misa iglesia"
  :portraits => "portrait portraits retrato retratos sesion"
  :waltz     => "waltz vals"
  :party     => "party reception fiesta recepcion"
}

// The first word that names a part decides, as in "Retratos en la iglesia".
pub fn read_part(cell: Str) -> Part? {
  words_in(cell).flat_map(word => Part.all.filter(part => is_among(word, words_for(part)))).first()
}
