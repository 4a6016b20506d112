// What differs between two versions: their people first, and then their moments, pages and shots.
import ../rules/comparison {
  Fate, MomentShift, Shift, moment_shifts, shifts_between, shots_only_in,
}
import ../rules/part { Part }
import ../rules/shot { Shot }
import ../rules/version { Version }
import ../studio
import ./frame { Frame, who_is_in }
import ./inspector { inspect }
import ./navigation

pub view Differences(before: Version, after: Version) {
  live shifts = shifts_between(before.shots, after.shots)

  <div class="fates">
    for fate in Fate.all {
      <FateCard fate={fate} shifts={@shifts.filter(shift => shift.fate() == fate)}/>
    }
  </div>
  <MomentCard shifts={moment_shifts(before.shots, after.shots, studio.roll.shots, studio.plan)}/>
  <p class="row page-changes">
    for part in Part.all {
      (was, now) = (before.shares.of(part), after.shares.of(part))
      <span class="toned part-{part.name}">
        "{part.label} " if was != now { "{was} → " } {now.with_noun("page", "pages")}
      </span>
    }
  </p>
  <Strip verb="added" shots={shots_only_in(after.shots, before.shots)}/>
  <Strip verb="dropped" shots={shots_only_in(before.shots, after.shots)}/>
}

table heading(fate: Fate) -> Str {
  :vanishes => "Vanishes"
  :loses    => "Loses shots"
  :arrives  => "Arrives"
  :gains    => "Gains shots"
}

view FateCard(fate: Fate, shifts: [Shift]) {
  <section class="fate fate-{fate.name}">
    <h2>{heading(fate)}</h2>
    if shifts.is_empty() { <p class="muted">"Nobody"</p> }
    <ul>
      for shift in shifts key shift.person.id {
        <li>
          <span class="toned group-{studio.plan.group_of(shift.person).name}">
            {shift.person.name}
          </span>
          <b>" {shift.before} → {shift.after}"</b>
        </li>
      }
    </ul>
  </section>
}

view MomentCard(shifts: [MomentShift]) {
  if shifts.is_empty() { return }
  <section class="fate moment-changes">
    <h2>"Moments"</h2>
    <ul>
      for shift in shifts key shift.moment.name {
        <li>
          <span class="toned part-{shift.moment.part.name}">{shift.moment.name}</span>
          <b>" {shift.before} → {shift.after}"</b>
        </li>
      }
    </ul>
  </section>
}

view Strip(verb: Literal, shots: [Shot]) {
  if shots.is_empty() { return }
  <details class="shots-{verb}">
    <summary>"{shots.size.with_noun("shot", "shots")} {verb}"</summary>
    <div class="contact-sheet">
      for shot in shots {
        <Frame
          shot={shot}
          reason={none}
          aria-label="{shot.name}: {who_is_in(shot)}"
          on.click={inspect(shot.name)}
        />
      }
    </div>
  </details>
}

// One line on how the album differs from the latest version, which shows while the sliders move.
pub view SinceSaved() {
  latest = studio.versions.last() else return
  shifts = shifts_between(latest.shots, studio.chosen)

  <button class="plain since" on.click={navigation.show(:versions)}>
    "Since {latest.name}:"
    if shifts.is_empty() { " nobody gains or loses" }
    for fate in Fate.all {
      names = shifts.filter(shift => shift.fate() == fate).map(shift => shift.person.name)
      if not names.is_empty() {
        " " <b class="fate-{fate.name}">{summarize(names, fate)}</b>
      }
    }
  </button>
}

table verb_for(fate: Fate) -> Str {
  :vanishes => "vanish"
  :loses    => "lose"
  :arrives  => "arrive"
  :gains    => "gain"
}

fn summarize(names: [Text], fate: Fate) -> Text {
  match names {
    [name] => "{name} {fate.name}"
    else => "{names.size} {verb_for(fate)}"
  }
}
