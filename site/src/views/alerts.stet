// The warnings, which stay above every screen for as long as they're true.
import ../rules/part { Part }
import ../rules/shortfall { Shortage, Shortfall }
import ../rules/warnings { Cause, Warning, warnings_for }
import ../studio
import ./navigation

// Their box scrolls, so that they never hide the album. One long warning can fill it, and then only
// the count shows that there are more.
const most_warnings_uncounted = 1

pub view Alerts() {
  live warnings = warnings_for(studio.album, studio.roll, studio.plan)

  <div class="alerts" role="status">
    if studio.is_unreadable {
      <p class="alert danger">
        "The album that this browser saved couldn't be read, so this is the sample."
      </p>
    }
    for at, warning in @warnings key at {
      <p
        class="alert"
        class.danger={warning is :missing(_, _)}
        class.warning={warning is not :missing(_, _)}
      >
        <span>{describe(warning)}</span>
        <Remedy warning={warning}/>
      </p>
    }
  </div>
  if @warnings.size > most_warnings_uncounted {
    <p class="muted warning-count">"{@warnings.size} warnings in all"</p>
  }
}

view Remedy(warning: Warning) {
  match warning {
    :missing(person, cause) if cause != :in_no_shot => {
      <button
        class="link"
        aria-label="Find shots of {person.name}"
        on.click={navigation.find_shots(person.name)}
      >
        "Find shots"
      </button>
    }
    :lost_pin(name) => <button class="link" on.click={studio.apply(:mark(name, none))}>
      "Unpin {name}"
    </button>
    :lost_left_out(names) => <button class="link" on.click={studio.apply(:forget_lost_left_out)}>
      if names.size == 1 { "Forget it" } else { "Forget them" }
    </button>
    else => {}
  }
}

fn describe(warning: Warning) -> Text {
  match warning {
    :missing(person, cause) =>
      "{person.name} is essential but isn't in the album. {explain_missing(cause)}"
    :short(shortfall) => describe_short(shortfall)
    :lost_pin(name) => "{name} is pinned, but is no longer in the list."
    :lost_left_out(names) => "{describe_lost(names)} A renamed shot can be chosen again."
    :overfull(part, pins, frames) => "You pinned {pins} shots of {part.phrase}, which had {frames.with_noun("frame", "frames")}, so frames were added."
    :blank_pages(part, count, left_out, weak) => describe_blank(part, count, left_out, weak)
  }
}

// The list is blamed only if none of the part's shots is ruled out.
fn describe_blank(part: Part, count: Int, left_out: Int, weak: Int) -> Text {
  cause = if left_out == 0 and weak == 0 {
    "There are too few different shots of {part.phrase}"
  } else {
    "Too few shots of {part.phrase} can be chosen"
  }

  var text = "{cause}, which leaves {count.with_noun("page", "pages")} blank."
  if left_out > 0 { text.add(" You left out {left_out} of that part's shots.") }
  if weak > 0 { text.add(" {describe_weak(weak, "that part's")}") }
  text
}

fn describe_short(shortfall: Shortfall) -> Text {
  moment = shortfall.moment
  var text = "{moment.name} has {shortfall.placed} of {moment.wanted.with_noun("shot", "shots")}."

  // The weak shots come first, so that "the rest" and "its other shots" don't include them.
  if shortfall.weak > 0 { text.add(" {describe_weak(shortfall.weak, "its")}") }
  if explain_shortage(shortfall.cause, moment.part) is some(cause) { text.add(" {cause}") }
  text
}

// Returns none if the count of weak shots says it all.
fn explain_shortage(cause: Shortage, part: Part) -> Text? {
  match cause {
    :no_shots => "The list has no shots of it in {part.phrase}."
    :no_more_shots => "The list has no more shots of it in {part.phrase}."
    :too_few_stars => none
    :rest_left_out => "You left out the rest of its shots."
    :no_pages => "There are no pages for {part.phrase}."
    :bursts_taken(false) => "Its other shots are in bursts that the album already has."
    :bursts_taken(true) => "Its other shots are left out, or in bursts that the album already has."
    :frames_taken => "Pins, essential people and moments fill the frames of {part.phrase}."
  }
}

fn describe_weak(count: Int, whose: Str) -> Text {
  "{count} of {whose} shots {if count == 1 { "has" } else { "have" }} too few stars."
}

const most_names_shown = 5

fn describe_lost(names: [Text]) -> Text {
  shown = names[..min(names.size, most_names_shown)]
  more = if names.size > shown.size { " and {names.size - shown.size} more" } else { "" }
  subject = names.size.with_noun("shot that you left out is", "shots that you left out are")
  "{subject} no longer in the list: {shown.join(", ")}{more}."
}

fn explain_missing(cause: Cause) -> Text {
  match cause {
    :in_no_shot => "No shot in the list has that name."
    :all_left_out => "You left out every shot of them."
    :too_few_stars(false) => "Every shot of them has too few stars, so pin one."
    :too_few_stars(true) => "Every shot of them is left out or has too few stars, so pin one."
    :no_pages(part) => "Try giving a page to {part.phrase}."
    :crowded_out =>
      "Pins or other essential people took their frames or bursts, so pin a shot of them."
  }
}
