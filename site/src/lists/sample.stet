// A made-up celebration, so that the page has something to show before a list is pasted.
import random
import ./clock { read_time, to_second }

// Each burst of a scene shows its `leads`, and up to `extras` people from its `crowd`.
type Scene { from: Text, minutes: Size, shots: Size, leads: Text, crowd: Text, extras: Size }

const parents = "Mamá Elena; Papá Raúl"
const godparents = "Madrina Lupe; Padrino Andrés; Madrina Chayo; Padrino Beto"
const family = "Abuela Carmen; Hermano Mateo; Tía Rosa; Tío Nacho; Prima Inés; Primo Lalo"
const escorts = "Chambelán Diego; Chambelán Iker; Chambelán Emilio"
const friends = "Dama Ximena; Dama Renata; Dama Camila; Amiga Fer; Amiga Pau; Amigo Santi"
const guests = "Maestra Olga; Don Pancho; Doña Meche; Sr. Ortega; Sra. Ortega; Toño; Lucero"

const scenes = [
  scene("13:00", 10, 36, "Sofía", parents, 2),
  scene("13:10", 25, 60, "Sofía", "Padre Miguel", 1),
  scene("13:35", 15, 50, "Sofía", godparents, 2),
  scene("13:50", 12, 32, "", family, 2),
  scene("14:03", 1, 2, "Abuelo Chuy", "", 0),
  scene("16:00", 35, 110, "Sofía", "", 0),
  scene("16:35", 20, 60, "Sofía", "{parents}; Hermano Mateo", 3),
  scene("16:55", 20, 60, "Sofía", "{escorts}; {friends}", 3),
  scene("20:30", 10, 60, "Sofía; Papá Raúl", "", 0),
  scene("20:40", 10, 50, "Sofía", "{godparents}; Mamá Elena", 1),
  scene("20:50", 12, 70, "Sofía", escorts, 3),
  scene("21:45", 15, 30, "", "", 0),
  scene("22:00", 15, 40, "Sofía", "{parents}; {godparents}", 3),
  scene("22:15", 45, 100, "", "{family}; {guests}", 3),
  scene("23:00", 90, 140, "", "Sofía; {escorts}; {friends}", 3),
]

pub const sample_text = write_list()

fn scene(from: Str, minutes: Size, shots: Size, leads: Str, crowd: Str, extras: Size) -> Scene {
  Scene { from, minutes, shots, leads, crowd, extras }
}

fn write_list() -> Text {
  var rng = random.new(15), lines = List<Text>()
  for one in scenes { lines.append(shoot(one, edit rng)) }
  var text = "name, time, rating, people\n"
  for index, line in lines { text.add("XV_{(index + 1).zero_pad(3)}, {line}\n") }
  text
}

// Returns each shot's time, rating and people.
fn shoot(one: Scene, edit rng: random.Rng) -> List<Text> {
  start = read_time(one.from) else panic("a scene begins at a time")
  var lines = List<Text>()
  while lines.size < one.shots {
    burst_start = start + lines.size * one.minutes * 60 / one.shots + rng.below(4)
    people = cast(one, edit rng)
    quality = rng.between(2, 4)
    for second in 0..min(rng.between(1, 4), one.shots - lines.size) {
      lines.push("{to_second(burst_start + second)}, {quality + rng.between(-1, 1)}, {people}")
    }
  }

  lines
}

fn cast(one: Scene, edit rng: random.Rng) -> Text {
  crowd = one.crowd.split(';').list().map(name => Text(name.trim()))
  count = rng.between(if one.leads.is_empty() { min(1, one.extras) } else { 0 }, one.extras)
  var names = rng.sample(crowd, count)
  if not one.leads.is_empty() { names.insert(0, one.leads) }
  names.join("; ")
}
