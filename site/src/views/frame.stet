// One labeled frame of the album.
import icons { Icon }
import ../lists/clock { to_minute }
import ../rules/picker { Reason }
import ../rules/shot { Rating, Shot, names_of }
import ./photos { Picture }

pub view Frame(shot: Shot, reason: Reason?, ...button) {
  <button class="plain frame" ...>
    <span class="picture"><Picture shot={shot}/></span>
    match reason {
      some(:pinned) => <span class="seal pinned"><Icon name={icons.pin}/></span>
      some(:essential(_)) => <span class="seal essential"><Icon name={icons.heart}/></span>
      else => {}
    }
    <span class="facts">
      <b class="shot-name">{shot.name}</b>
      <span class="time">{to_minute(shot.time)}</span>
      <span class="stars">{stars(shot.rating)}</span>
    </span>
    <span class="who" data-tip={who_is_in(shot)}>{who_is_in(shot)}</span>
  </button>
}

pub fn stars(rating: Rating) -> Text {
  if rating == 0 { "–" } else { "{rating}★" }
}

pub fn who_is_in(shot: Shot) -> Text {
  if shot.people.is_empty() { "Nobody named" } else { names_of(shot.people) }
}
