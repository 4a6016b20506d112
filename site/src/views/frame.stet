// One labeled frame of the album.
import icons { Icon }
import ../lists/clock { to_minute }
import ../rules/picker { Reason }
import ../rules/shot { Rating, Shot, names_of }
import ./photos { Picture }

pub view Frame(shot: Shot, reason: Reason?, ...button) {
  <button class="plain frame" ...>
    <span class="picture"><Picture shot={shot}/></span>
    match reason {
      some(:pinned) => <span class="seal pinned"><Icon name={icons.pin}/></span>
      some(:essential(_)) => <span class="seal essential"><Icon name={icons.heart}/></span>
      else => {}
    }
    <span class="facts">
      <b class="shot-name">{shot.name}</b>
      <span class="time">{to_minute(shot.time)}</span>
      <span class="stars">{stars(shot.rating)}</span>
    </span>
    <span class="who" data-tip={who_is_in(shot)}>
      for caption in captions_for(shot) {
        <span class="from-{caption.from} until-{caption.until}">
          {caption.wording.names}
          if not caption.wording.more.is_empty() {
            " " <span class="more">{caption.wording.more}</span>
          }
        </span>
      }
    </span>
  </button>
}

// A frame has a caption for each range of widths, and frame.css shows the one that suits it, so
// that nothing is measured during a drag. These widths are in letters, and that file has the same
// ones.
const widths = [0, 16, 19, 22, 26, 30, 34, 39, 46, 56, 68]

// `until` is 0 for the widest.
type Caption { key from: Int, until: Int = 0, wording: Wording }

// `more` is like "and 4 more", or else empty.
type Wording { names: Text, more: Text = "" }

fn Wording.length(self) -> Int { "{@names} {@more}".trim().char_count() }

fn captions_for(shot: Shot) -> List<Caption> {
  var choices = List<Wording>()
  for count in 1..shot.people.size {
    choices.push(Wording {
      names: names_of(shot.people[..count]),
      more: "and {shot.people.size - count} more",
    })
  }

  choices.push(Wording { names: who_is_in(shot) })
  shortest = choices.min_by(choice => choice.length()) else panic("one was just added")
  var captions = List<Caption>()
  for width in widths {
    wording = choices.last_where(choice => choice.length() <= width) else shortest
    if captions.last()?.wording == wording { continue }
    if not captions.is_empty() { captions[captions.size - 1].until = width }
    captions.push(Caption { from: width, wording })
  }

  captions
}

pub fn stars(rating: Rating) -> Text {
  if rating == 0 { "–" } else { "{rating}★" }
}

pub fn who_is_in(shot: Shot) -> Text {
  if shot.people.is_empty() { "Nobody named" } else { names_of(shot.people) }
}
