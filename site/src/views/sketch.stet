// A drawing that stands in for a photograph: its part's setting, and a figure for each person.
import ../rules/group { Group }
import ../rules/part { Part }
import ../rules/shot { Person, Shot }
import ../studio

// More figures than this would be too small to see. The caption still names everyone.
const most_figures = 9

// Someone who has none of these titles gets a plain figure, since a first name could mislead.
table Look | titles: Str {
  woman    | "mama mami mother mom madrina godmother abuela abuelita bisabuela tia prima hermana sobrina amiga dama dona senora senorita sra srta maestra grandma grandmother aunt sister mrs ms miss quinceanera festejada"
  man      | "papa papi father dad padrino godfather abuelo abuelito bisabuelo tio primo hermano sobrino amigo chambelan don senor sr maestro padre grandpa grandfather uncle brother mr"
  plain    | ""
}

// This isn't worked out for each figure, since a drag redraws a hundred sketches at every step.
const looks_by_title = Map.of(
  Look.all.flat_map(look => look.titles.words().list().map(title => (Text(title), look))),
  entry => entry,
)

fn look_of(person: Person) -> Look {
  (first_word, _) = person.id.replace(".", " ").cut(' ')
  looks_by_title.get(first_word) else :plain
}

pub view Sketch(shot: Shot) {
  live figures = line_up(shot.people.map(person => (studio.plan.group_of(person), look_of(person))))

  // The time stands in for how close the camera was, so that neighboring frames differ.
  live scale = min(0.95 + F64(shot.time / 30 % 4) * 0.15, 3.6 / F64(max(@figures.size, 1)))

  <svg
    class="sketch part-{shot.part.name}"
    viewBox="-50 -80 100 80"
    preserveAspectRatio="xMidYMax meet"
    aria-hidden="true"
  >
    <Setting part={shot.part}/>
    <rect class="floor" x="-300" y="-12" width="600" height="13"/>
    if @figures.is_empty() { <Flowers/> }
    for place, (group, look) in @figures key place {
      x = (F64(place) - F64(@figures.size - 1) / 2.0) * 24.0 * @scale
      <g
        class="figure group-{group.name} look-{look.name}"
        transform="translate({x} -5) scale({@scale})"
      >
        <Figure group={group} look={look}/>
      </g>
    }
  </svg>
}

// The quinceañera stands in the middle, with those closest to her on either side.
fn line_up(figures: [(Group, Look)]) -> List<(Group, Look)> {
  var row = List<(Group, Look)>()
  for figure in figures.sorted_by(((group, _)) => Int(group)) {
    if row.size == most_figures { break }
    row.insert(if row.size % 2 == 0 { row.size } else { 0 }, figure)
  }

  row
}

expect line_up([(:friends, :man), (:parents, :woman), (:quinceanera, :plain)])
  == [(:parents, :woman), (:quinceanera, :plain), (:friends, :man)]

view Figure(group: Group, look: Look) {
  if group == :quinceanera {
    <ellipse class="hair" cy="-37" rx="6" ry="7.5"/>
    <path class="arms" d="M-4.5-31q-4 3-6 11M4.5-31q4 3 6 11"/>
    <path d="M-4.5-32h9l-2 9C12-21 16-10 17-1Q0 3-17-1C-16-10-12-21-2.5-23z"/>
    <path class="ruffle" d="M-11-15Q0-10 11-15M-14.5-8Q0-2 14.5-8"/>
    <circle class="face" cy="-37.5" r="4.3"/>
    <path class="gold" d="M-4-43l-1-5 3 2 2-4 2 4 3-2-1 5z"/>
  } else if look == :woman {
    <path class="hair" d="M-6-38a6 6 0 0 1 12 0l1.5 10h-15z"/>
    <path class="arms" d="M-4.5-30q-3 4-4 11M4.5-30q3 4 4 11"/>
    <path d="M-4.5-31.5h9L3-22 10 0h-20l7-22z"/>
    <circle class="face" cy="-37" r="4.3"/>
  } else if look == :man {
    <circle class="hair" cy="-41" r="4.8"/>
    <path class="trousers" d="M-6-17H6L5.5 0h-4L0-13-1.5 0h-4z"/>
    <path d="M-8-15v-15q0-4 4-4h8q4 0 4 4v15z"/>
    <path class="shirt" d="M-3-34h6L0-24z"/>
    <circle class="face" cy="-39" r="4.3"/>
  } else {
    <circle class="hair" cy="-39" r="5.2"/>
    <path d="M-6 0l-2-24q0-8 8-8t8 8L6 0z"/>
    <circle class="face" cy="-37.5" r="4.3"/>
  }
}

view Flowers() {
  <path class="stem" d="M0-18V-42M0-18Q-2-30-10-35M0-18Q2-30 10-35"/>
  <path class="gold" d="M-5-5l-3-15h16L5-5z"/>
  for x in [-11, 0, 11] { <circle class="bloom" cx={x} cy={x.abs() - 46} r="5"/> }
}

// Each row of scenery is one path, since a drag redraws a hundred sketches at every step.
const arches = in_a_row(5, 62, "m-25 0v-52a25 25 0 0 1 50 0v52z")

const sparkles =
  in_a_row(6, 52, "m0-72l1 4 4 1-4 1-1 4-1-4-4-1 4-1zm19 22l1 3 3 1-3 1-1 3-1-3-3-1 3-1z")

const flags = in_a_row(11, 54, "m-7-78h14v12l-3.5-2-3.5 2-3.5-2-3.5 2zm7 2l-3 3 3 3 3-3z")

fn in_a_row(count: Size, spacing: Int, shape: Str) -> Text {
  List.filled_by(count, at => "M{(2 * at + 1 - count) * spacing / 2} 0{shape}").join("")
}

view Setting(part: Part) {
  match part {
    :mass => {
      <path class="glow" d={arches}/>
      <path class="line" d="M0-74v11M-4-70h8"/>
    }
    :portraits => {
      <circle class="glow" cx="30" cy="-62" r="11"/>
      <path class="shade" d="M-220 0q60-60 130-22q45-40 95-6q45-26 90 2q60-34 125 26z"/>
    }
    :waltz => {
      <path class="glow" d="M-4-200h8L46 0h-92z"/>
      <path class="glow" d={sparkles}/>
    }
    :party => {
      for color in 0..3 {
        <path class="flag-{color}" transform="translate({color * 18 - 18})" d={flags}/>
      }
    }
  }
}
