import random
import ../rules/bursts { Burst, BurstGap, Roll }
import ../rules/celebration_day { day }
import ../rules/helpers { drafted, plan_with, with_drawn_moments }
import ../rules/part { Part }
import ../rules/plan { Plan }
import ../rules/shot { Person, Rating, Seconds, names_of }
import ./clock { to_second }
import ./rows { LineNote }

fn roll_of(text: Str, schedule: Schedule? = none) -> Roll {
  ShotList { text, schedule }.reading().listing.roll()
}

fn described(text: Str, schedule: Schedule? = none) -> List<Text> {
  roll_of(text, schedule: schedule).shots.map(shot => {
    "{shot.name} {to_second(shot.time)} {shot.part.name} {shot.rating} [{names_of(shot.people)}]"
  })
}

fn complaints(text: Str) -> List<Text> {
  ShotList { text }.reading().unread.lines.map(skipped => "{skipped.line}: {skipped.text}")
}

test "cells and people can be separated in several ways" {
  text = each(
    "a,16:00:05,4,Sofía; Mamá; Papá; sofia;",
    "a, 16:00:05, 4, Sofía, Mamá, Papá",
    `a, 16:00:05, ****, "Sofía, Mamá, Papá"`,
    "\u{feff}a\t16:00:05\t★★★★☆\tSofía, Mamá, Papá\r\n\t\t\t\r\n",
    "\na;16:00:05;4;Sofía;Mamá;Papá",
    "a | 16:00:05 | 4 | Sofía, Mamá, Papá",
  )
  expect described(text) == ["a 16:00:05 mass 4 [Sofía, Mamá, Papá]"]
  expect complaints(text) == []
}

test "a stray tab doesn't make a typed line a spreadsheet's row" {
  text = each("a,\t16:00,\t4,\tAna Luz", "a, 16:00, 4, Ana Luz\t\t\t", "a, 16:00, 4, Ana\tLuz")
  expect described("{text}\nb\t16:00\t5") == ["a 16:00:00 mass 4 [Ana Luz]", "b 16:00:00 mass 5 []"]
}

test "headings give the columns' order, and a second camera's list may have its own" {
  text = """
    Quién aparece,Fecha y hora,Lente,Parte,Nombre de archivo,Calificación
    Ana,14/11/2026 21:00,50mm,El vals,a,5
    file_name,time,part
    b,16:00,Misa
    """
  expect described(text) == ["b 16:00:00 mass 0 []", "a 21:00:00 waltz 5 [Ana]"]
}

test "people run on under the blank headings that a spreadsheet adds" {
  text = "name\ttime\trating\tpeople\t\t\na\t16:00\t4\tSofía\tMamá\tPapá"
  expect described(text) == ["a 16:00:00 mass 4 [Sofía, Mamá, Papá]"]
}

test "a heading that only mentions the photo or the file isn't the shot's name" {
  text = each(
    "Hora de la foto,Archivo,Estrellas,Personas\n16:00,a,4,Ana",
    "People in photo,File,Time,Rating\nAna,a,16:00,4",
    "File size,File name,Time,Rating,People\n24 MB,a,16:00,4,Ana",
  )
  expect described(text) == ["a 16:00:00 mass 4 [Ana]"]
}

test "people can be the first column" {
  text = "People\tFile\tTime\nAna, Luz\ta\t16:00:00\nAna, Eva\tb\t16:00:10"
  expect described(text) == ["a 16:00:00 mass 0 [Ana, Luz]", "b 16:00:10 mass 0 [Ana, Eva]"]
}

test "a file from Excel's “CSV (Macintosh)” has a shot on each line" {
  text = "a,16:00:00,4,Ana\rb,16:00:10,5,Luz"
  expect described(text) == ["a 16:00:00 mass 4 [Ana]", "b 16:00:10 mass 5 [Luz]"]
}

test "a shot whose cells sound like headings is still a shot" {
  expect described("Foto 1,23:00,3,Hora loca") == ["Foto 1 23:00:00 mass 3 [Hora loca]"]
}

test "a bad line that sounds like headings is reported, and the next line keeps its columns" {
  bad = each(
    "Foto 2,sin hora,4,Ana",
    "Foto 2,sin hora",
    "Foto del pastel,sin hora,4",
    "Foto del pastel,sin hora,★★★,Ana",
  )
  text = "{bad}\nFoto 3,16:05,5,Luz"
  expect described(text) == ["Foto 3 16:05:00 mass 5 [Luz]"]
  expect complaints(text) == ["1: “sin hora” isn't a time"]
}

test "portraits in the church are portraits" {
  text = "name,time,part\na,14:00,Retratos en la iglesia"
  expect described(text) == ["a 14:00:00 portraits 0 []"]
}

test "the schedule places the shots that don't name their part" {
  schedule = Schedule { starts: [none, 12 * 3600, 20 * 3600, none] }
  expect described("name,time,part\na,13:00\nb,21:00\nc,13:05,party", schedule: schedule)
    == ["a 13:00:00 portraits 0 []", "b 21:00:00 waltz 0 []", "c 13:05:00 party 0 []"]
}

test "a shot that's typed without its date joins the others' day" {
  text =
    "name,time,part\na,2026-11-14 22:00:00,party\nb,2026-11-14 23:00:00,party\nc,23:00:01,party"
  roll = roll_of(text)
  expect roll.shots.map(shot => shot.name) == ["a", "b", "c"]
  expect roll.bursts(2) == [0, 1, 1].map(first => roll.shots[first].time)
}

test "portraits from another day stay out of a burst of the Mass only if they're dated" {
  dated = "name,time,part\nm,2026-11-14 13:00:00,mass\nr,2026-11-07 13:00:01,portraits"
  expect Set.of(roll_of(dated).bursts(2)).size == 2
  undated = dated.replace("2026-11-07 ", "")
  expect Set.of(roll_of(undated).bursts(2)).size == 1
}

test "each bad line is reported, and the others are read" {
  text = "a,16:00,3\n\n,16:01\nb\nc,soon\nd,16:02,6\ne,16:03,-1\nf,16:04,3,\"Ana\nA,16:05\ng,16:06"
  expect described(text).size == 2
  expect complaints(text) == [
    "3: it has no name",
    "4: it has no time",
    "5: “soon” isn't a time",
    "6: “6” isn't a rating from 0 to 5",
    "7: “-1” isn't a rating from 0 to 5",
    "8: its quotation marks don't match",
    "9: A is already in the list",
  ]
  expect complaints("name,time,people,part\na,16:00,Ana,lunch\nb,16:01,Ana,mass,Luz") == [
    "2: “lunch” isn't Mass, portraits, waltz or party",
    "3: it has more cells than there are headings",
  ]
}

test "a shot that's listed again is skipped, however its name is typed" {
  again = each("SOFÍA 1", "Sofi\u{301}a 1", "Sofía 1\u{a0}")
  text = "Sofía 1,16:00,3\n{again},16:10,5"
  expect described(text) == ["Sofía 1 16:00:00 mass 3 []"]
  expect complaints(text) == ["2: {again} is already in the list"]
}

// These are two files, so an accent counts in a shot's name.
expect described("Sofía 1,16:00\nSofia 1,16:10").size == 2

table Guest | spelled: Str {
  her       | "Sofía"
  mother    | "Mamá Elena"
  dancers   | "Hora loca"
}

table Separator | text: Str {
  comma         | ", "
  tab           | "\t"
  semicolon     | ";"
  bar           | " | "
}

type FileNumber = Int where 0 <= it <= 9
type Daytime = Int where 5 * 3600 <= it < 24 * 3600

type Drawn = (Daytime, Part, Rating, List<Guest>)

fn shot_for(number: Int, drawn: Drawn) -> Shot {
  (time, part, rating, guests) = drawn
  people = Set.of(guests).keys().map(guest => Person.named(guest.spelled))
  Shot { name: "Foto {number}", time, part, rating, people }
}

fn shots_for(drawn: [Drawn]) -> List<Shot> {
  List.filled_by(drawn.size, at => shot_for(at, drawn[at]))
}

// This doesn't call Roll, whose order it checks.
fn in_roll_order(shots: [Shot]) -> List<Shot> {
  shots.sorted_by(shot => (Int(shot.part), shot.time))
}

test "every line reads back as it was written, or is reported as a repeat" (
  drawn: List<(FileNumber, Drawn)>,
  separator: Separator,
) {
  var text = ["name", "time", "part", "rating", "people"].join(separator.text)
  var expected = List<Shot>(), repeats = List<Int>()
  for index, (number, line) in drawn {
    shot = shot_for(number, line)

    // The line may name a guest twice.
    (_, _, _, guests) = line
    who = guests.map(guest => guest.spelled).join("; ")
    cells: List<Text> = [shot.name, to_second(shot.time), shot.part.label, "{shot.rating}", who]
    text.add("\n{cells.join(separator.text)}")
    if expected.any(other => other.name == shot.name) {
      repeats.push(index + 2)
    } else {
      expected.push(shot)
    }
  }

  reading = ShotList { text }.reading()
  expect reading.listing.roll().shots == in_roll_order(expected)
  expect reading.unread.lines.map(skipped => skipped.line) == repeats
}

fn expect_to_read(text: Str, shots: [Shot]) {
  reading = ShotList { text }.reading()
  expect reading.unread.lines == []
  expect reading.listing.roll().shots == in_roll_order(shots)
}

test "a sheet with a cell for each person reads back, wherever those cells are" (
  drawn: List<Drawn>,
  separator: Separator,
  seed: u64,
) {
  var rng = random.new(seed)
  (people_at, width) = (rng.between(1, 4), rng.between(3, 5))
  var rows: List<(List<Text>, List<Text>)> = [(["name", "time", "part", "rating"], ["people"])]
  for shot in shots_for(drawn) {
    cells: List<Text> = [shot.name, to_second(shot.time), shot.part.label, "{shot.rating}"]
    rows.push((cells, shot.people.map(person => person.name)))
  }

  lines = rows.map(((cells, names)) => {
    padded = names + List.filled(width - names.size, Text(""))
    (cells[..people_at] + padded + cells[people_at..]).join(separator.text)
  })

  expect_to_read(lines.join("\n"), shots_for(drawn))
}

// Ways to head the name, time, part, rating and people.
const spellings: List<List<Text>> = [
  ["Name", "File name", "file_name", "Photo", "Archivo", "Nombre de la foto", "Toma"],
  ["Time", "Photo time", "Time taken", "Capture time", "Hora de la foto", "Fecha/Hora"],
  ["Part", "Part name", "Parte", "Momento de la toma"],
  ["Rating", "Photo rating", "Stars:", "Calificación de la imagen"],
  ["People", "People in photo", "Who is in the shot", "Nombre de las personas", "¿Quién aparece?"],
]

const other_headings: List<Text> = [
  "File size", "Image width", "Exposure time", "Date taken", "Keywords", "Subject distance",
  "Lente",
]

// Returns the headings and then the shots, in columns of any order, among two that mean nothing.
fn shuffled_sheet(shots: [Shot], edit rng: random.Rng) -> List<List<Text>> {
  var order = List.filled_by(7, at => at)
  rng.shuffle(edit order)
  between_people = ["; ", ", ", " | "][rng.below(3)]
  var rows: List<List<Text>> = [
    spellings.map(ways => ways[rng.below(ways.size)]) + rng.sample(other_headings, 2),
  ]
  for shot in shots {
    who = shot.people.map(person => person.name).join(between_people)
    rows.push([shot.name, to_second(shot.time), shot.part.label, "{shot.rating}", who, "x", "y"])
  }

  rows.map(cells => order.map(at => cells[at]))
}

test "a sheet reads back whatever its columns' order and wording, and however it's cut up" (
  drawn: List<Drawn>,
  separator: Separator,
  seed: u64,
) {
  var rng = random.new(seed)
  rows = shuffled_sheet(shots_for(drawn), edit rng)
  lines = rows.map(cells => {
    cells
      .map(cell => if cell.contains(separator.text) { "\"{cell}\"" } else { cell })
      .join(separator.text)
  })

  expect_to_read(lines.join(["\n", "\r\n", "\r"][rng.below(3)]), shots_for(drawn))
}

type SinceDawn = Int where 0 <= it < 24 * 3600

// Follows undated shots back, ten seconds or less at a time, and returns the first one's part.
fn first_part(time: SinceDawn, undated: [(Part, SinceDawn, Bool)]) -> Part {
  (part, earliest, _) = undated
      .filter(((_, other, _)) => time - 10 <= other <= time)
      .min_by(((_, other, _)) => other)
    else panic("it's undated itself")
  if earliest == time { part } else { first_part(earliest, undated) }
}

test "an undated shot has the day of its part, or of the part where its undated run began" (
  drawn: List<(Part, SinceDawn, Bool)>,
) {
  // The portraits were taken a week before the rest.
  var full = "name,time,part\np,2026-11-07 12:00:00,portraits\nm,2026-11-14 12:00:00,mass"
  full.add("\nw,2026-11-14 20:00:00,waltz\nf,2026-11-15 01:00:00,party")
  var mixed = copy full
  undated = drawn.filter(((_, _, has_date)) => not has_date)
  for at, (part, seconds, has_date) in drawn {
    time = 5 * 3600 + seconds
    deciding = if has_date { part } else { first_part(seconds, undated) }
    date = "2026-11-{(if deciding == :portraits { 7 } else { 14 }) + time / (24 * 3600)} "
    full.add("\ns{at},{date}{to_second(time)},{part.name}")
    mixed.add("\ns{at},{if has_date { date } else { "" }}{to_second(time)},{part.name}")
  }

  expect_to_read(mixed, roll_of(full).shots)
}

test "a shot with no time is reported, and changes nothing about the others" {
  name = each("", "IMG_7", "Foto", "Foto del pastel", "Toma grupal", "Group photo")
  time = each("", "?", "sin hora", "no time", "hora loca", "sin fecha")
  rating = each("", "4", "★★★", "***", "cinco estrellas")
  who = each("", "Ana", "Hora loca", "varias personas")
  text = "a,16:00,3,Luz\n{name},{time},{rating},{who}\nb,16:05,5,Ana"
  expect described(text) == described("a,16:00,3,Luz\nb,16:05,5,Ana")
  expect complaints(text).size == if "{name}{time}{rating}{who}".is_empty() { 0 } else { 1 }
}

test "any text can be pasted" (before: Text, cells: List<Text>) {
  _ = described("{before}\na,16:00,3,{cells.join(",")}\n{cells.join(",")}")
}

test "a moment moves no shot whose line names its part, and leaves an undated one on its day" {
  text = """
    name, time, part
    studio, 2026-11-01 19:10:00, portraits
    dinner, 2026-11-14 19:20:00, party
    toast, 19:30:00,
    dance, 2026-11-14 22:00:00,
    """
  schedule = Schedule { starts: [13 * 3600, 16 * 3600, 21 * 3600, 22 * 3600] }
  reading = ShotList { text, schedule }.reading()
  roll = reading.listing.roll_for(plan_with([drafted("Hall", times: "19:00 20:59")]))
  expect roll.shots.map(shot => "{shot.name} {shot.part.name}")
    == ["studio portraits", "toast party", "dinner party", "dance party"]
  expect reading.listing.roll_for(Plan {}) == reading.listing.roll()
}

test "two shots of one second keep the list's order when a moment brings them into one part" {
  (lines, order) = each(
    ("named, 13:30:00, party\nmoved, 13:30:00,", "named moved"),
    ("moved, 13:30:00,\nnamed, 13:30:00, party", "moved named"),
  )
  listing = ShotList { text: "name, time, part\n{lines}" }.reading().listing
  expect listing.roll().shots.map(shot => shot.name) == ["moved", "named"]
  roll = listing.roll_for(plan_with([drafted("Toast", times: "13:30 13:30")]))
  expect roll.shots.map(shot => shot.name).join(" ") == order
}

fn bursts_by_name(roll: Roll, gap: BurstGap) -> Map<Text, Burst> {
  bursts = roll.bursts(gap)
  Map.of(List.filled_by(bursts.size, at => at), at => (roll.shots[at].name, bursts[at]))
}

test "undated shots within the pause are one burst, and no moment changes any burst" (
  gap: BurstGap,
  seed: u64,
) {
  // Each part is on its own day, and all of them begin in the few minutes around midnight.
  var rng = random.new(seed), undated = List<(Text, Seconds)>()
  var text = "name,time,part,people"
  for part in Part.all {
    text.add("\n{part.name},2026-11-1{Int(part)} 12:00:00,{part.name}")
  }

  for at in 0..rng.below(60) {
    time = day - 60 + rng.below(240)
    date = if rng.below(4) == 0 { "2026-11-1{rng.below(5)} " } else { "" }
    part = if rng.below(4) == 0 { Part.all[rng.below(4)].name } else { "" }
    text.add("\ns{at},{date}{to_second(time)},{part},{["Luz", "Mamá"][rng.below(2)]}")
    if date.is_empty() { undated.push(("s{at}", time)) }
  }

  reading = ShotList { text, schedule: Schedule { starts: [day - 60, 0, 60, 120] } }.reading()
  listed = bursts_by_name(reading.listing.roll(), gap)
  expect bursts_by_name(reading.listing.roll_for(with_drawn_moments(Plan {}, edit rng)), gap)
    == listed
  for (name, time) in undated {
    for (other, other_time) in undated {
      if (time - other_time).abs() <= gap { expect listed[name] == listed[other] }
    }
  }
}

table Written | date: Str             | joined: Str {
  day_first   | "07/11/2026"          | "07/11/2026"
  year_first  | "2026-11-14"          | "2026-11-14"
  short       | "15/11/26"            | "15/11/26"
  with_a_time | "2026-11-08 00:00:00" | "2026-11-08"
  blank       | ""                    | ""
  weekday     | "sábado"              | ""
  impossible  | "11/31/2026"          | ""
  number      | "1"                   | ""
}

type Dating = (Written, Daytime, Bool)

const date_headings: List<(Text, Text)> = [
  ("Fecha", "Hora"), ("Date", "Time taken"), ("Date taken", "Time"),
  ("Fecha de la toma", "Hora de captura"),
]

test "a date's column and a time's read as one cell, and no date costs a line its shot" (
  drawn: List<Dating>,
  separator: Separator,
  is_date_first: Bool,
) {
  (date_heading, time_heading) = date_headings[drawn.size % date_headings.size]
  var rows: List<List<Text>> = [["name", date_heading, time_heading]], joined = "name,time"
  var unread = List<LineNote>()
  for at, (written, seconds, has_own_date) in drawn {
    // This takes in the small hours too.
    time = "{if has_own_date { "2026-10-31 " } else { "" }}{to_second(seconds + 3 * 3600)}"
    rows.push(["s{at}", written.date, time])
    joined.add("\ns{at},{if has_own_date { "" } else { written.joined }} {time}")
    if written is :weekday | :impossible | :number and not has_own_date {
      unread.push(LineNote { line: at + 2, text: written.date })
    }
  }

  order = if is_date_first { [0, 1, 2] } else { [2, 0, 1] }
  text = rows.map(cells => order.map(at => cells[at]).join(separator.text)).join("\n")
  expect_to_read(text, roll_of(joined).shots)
  reading = ShotList { text }.reading()
  expect reading.unread.columns.keys() == [] and reading.unread.dates == unread
}

fn times_in(text: Str) -> List<Seconds> { roll_of(text).shots.map(shot => shot.time) }

test "a column that tells of something else gives no date, and is named as unread" {
  (headings, cell, unread) = each(
    ("Date taken,Modified time", "2026-11-14 16:00:00", "Date taken"),
    ("Date modified,Time", "2026-11-20 09:00:00", "Date modified"),
    ("Taken by,Time", "Luz", "Taken by"),
  )
  time = each("18:00:00", "2026-11-21 18:00:00")
  text = "File,{headings}\na,{cell},{time}"
  reading = ShotList { text }.reading()
  expect reading.unread.columns.keys() == [unread] and reading.unread.dates == []
  expect times_in(text) == times_in("a,{time}")
}

expect times_in("Foto,Fecha del evento,Hora local,Estrellas\na,7/11/26,5:00 pm,4")
  == times_in("a,2026-11-07 17:00")

type Flaw = sound | no_time | bad_time | bad_rating

test "each line reads or is refused as it would be in a list of its own kind, however they're mixed" (
  drawn: List<(Drawn, Flaw, Separator)>,
  above: Separator,
  seed: u64,
) {
  var rng = random.new(seed), order = List.filled_by(6, at => at)
  rng.shuffle(edit order)
  headings: List<Text> = ["name", "time", "part", "rating", "people", "notes"]
  var mixed = order.map(at => headings[at]).join(above.text)
  var expected = List<Shot>(), refusals = List<Text>()
  for index, shot in shots_for(drawn.map(line => line.0)) {
    (_, flaw, separator) = drawn[index]

    // People are listed with any other separator, and a spreadsheet's note has them all.
    others = Separator.all.filter(other => other != separator and other != :tab)
    who = shot.people.map(person => person.name).join(others[rng.below(others.size)].text)
    note = if separator == :tab { "a; b | c, d, e, f, g, h, 16:00" } else { "" }
    var cells: List<Text> = [
      shot.name,
      to_second(shot.time),
      shot.part.label,
      "{shot.rating}",
      who,
      note,
    ]
    match flaw {
      :sound => expected.push(shot)
      :no_time => {
        cells[1] = ""
        refusals.push("{index + 2}: it has no time")
      }
      :bad_time => {
        cells[1] = "late"
        refusals.push("{index + 2}: “late” isn't a time")
      }
      :bad_rating => {
        cells[3] = "9"
        refusals.push("{index + 2}: “9” isn't a rating from 0 to 5")
      }
    }

    mixed.add("\n{order.map(at => cells[at]).join(separator.text)}")
  }

  expect complaints(mixed) == refusals
  expect roll_of(mixed).shots == in_roll_order(expected)
}
