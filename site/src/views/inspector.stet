// A dialog about one shot, where it can be pinned or left out, and compared with its burst.
import icons { Icon }
import widgets/dialog
import widgets/toasts
import ../lists/clock { to_second }
import ../rules/coverage { moments_of }
import ../rules/plan { Mark, Plan }
import ../rules/shot { Shot }
import ../rules/standing { Standing }
import ../studio
import ./frame { Frame, stars, who_is_in }
import ./photos { Picture }

var inspected: Text? = none

pub fn inspect(name: Str) {
  if studio.roll.shots.any(shot => shot.name == name) {
    @inspected = name
  } else {
    toasts.show("{name} is no longer in the list.")
  }
}

pub view Inspector() {
  live position = studio.roll.shots.find_where(shot => shot.name == @inspected)

  if @position is some(at) {
    shot = studio.roll.shots[at]
    moments = moments_of(shot, studio.plan)
    <dialog.Dialog class="inspector" aria-label="About {shot.name}" on.close={@inspected = none}>
      <div class="stack">
        <div class="row">
          <h2>{shot.name}</h2>
          <span class="muted details">
            "{shot.part.label} · {to_second(shot.time)} · {stars(shot.rating)}"
          </span>
          <button class="ghost icon end" aria-label="Close" on.click={@inspected = none}>
            <Icon name={icons.x}/>
          </button>
        </div>
        <div class="large"><Picture shot={shot}/></div>
        <p class="people">{who_is_in(shot)}</p>
        if not moments.is_empty() {
          <p class="moments">
            if moments.size == 1 { "Moment: " } else { "Moments: " } {moments.join(", ")}
          </p>
        }
        <p class="why" role="status">{explain(studio.standings[at], shot, studio.plan)}</p>
        <div class="segmented" role="group" aria-label="What to do with this shot">
          <MarkButton name={shot.name} mark={:pinned}><Icon name={icons.pin}/>"Pin"</MarkButton>
          <MarkButton name={shot.name} mark={none}>"Automatic"</MarkButton>
          <MarkButton name={shot.name} mark={:left_out}>
            <Icon name={icons.ban}/>"Leave out"
          </MarkButton>
        </div>
        <Burst at={at}/>
      </div>
    </dialog.Dialog>
  }
}

view MarkButton(name: Str, mark: Mark?, children: view()) {
  <button
    aria-pressed={studio.plan.marks.get(name) == mark}
    on.click={studio.apply(:mark(name, mark))}
  >
    children()
  </button>
}

view Burst(at: Size) {
  live bursts = studio.roll.bursts(studio.plan.burst_gap)
  live members = List
    .filled_by(@bursts.size, other => other)
    .filter(other => @bursts[other] == @bursts[at])
    .sorted_by(other => studio.roll.shots[other].time)

  if @members.size > 1 {
    <h3>
      "One of a burst of {@members.size}. "
      <span class="muted">"Pin the one that you prefer."</span>
    </h3>
    <div class="burst contact-sheet">
      for other in @members {
        shot = studio.roll.shots[other]
        <Frame
          shot={shot}
          reason={studio.standings[other].reason()}
          aria-label="Look at {shot.name}"
          aria-current={other == at}
          on.click={inspect(shot.name)}
        />
      }
    </div>
  }
}

fn explain(standing: Standing, shot: Shot, plan: Plan) -> Text {
  match standing {
    :placed(number, :pinned) => "Pinned on page {number}. It stays however the shares move."
    :placed(number, :essential(person)) => "On page {number}, so that {person.name} appears."
    :placed(number, :moment(moment)) =>
      "On page {number}, since the moment “{moment.name}” chose it."
    :placed(number, :best_score) => "On page {number}, for its rating and who is in it."
    :left_out => "Not in the album, since you left it out."
    :too_few_stars => {
      had = if shot.rating == 0 { "it's unrated, which counts as" } else { "it has" }
      "Not in the album, since {had} {shot.stars().with_noun("star", "stars")}, and you asked for at least {plan.fewest_stars}."
    }
    :duplicate_of(name) => "Not in the album, which has {name} from the same burst."
    :no_pages => "Not in the album, since its part has no pages."
    :no_room => "Not in the album, since other shots fill its part's frames."
  }
}
