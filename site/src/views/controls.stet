// The sliders that divide the album. It's chosen again at every step of a drag.
import ../rules/bursts { longest_gap }
import ../rules/group { Group }
import ../rules/pace { Pace }
import ../rules/part { Part }
import ../rules/shares { page_count }
import ../studio
import ./essentials { Essentials }

pub view Controls() {
  <aside class="controls" aria-label="Shares and weights">
    <section>
      <h2>"Pages"</h2>
      <p class="hint">"Move one share, and the others make room."</p>
      for part in Part.all { <Share part={part}/> }
    </section>
    <section>
      <h2>"Weights"</h2>
      <p class="hint">"How much it adds to show one of these people."</p>
      for group in Group.all {
        <div class="line group-{group.name}">
          <span class="toned">{group.label}</span>
          <Slider
            label="Weight of {group.label}"
            amount={studio.plan.weight(group)}
            most={10}
            on.move={studio.preview(:weight(group, value))}
          />
          <b>"{studio.plan.weight(group)}"</b>
        </div>
      }
    </section>
    <section>
      <h2>"Essential people"</h2>
      <Essentials/>
    </section>
    <FewestStars/>
    <Repeats/>
  </aside>
}

view Share(part: Part) {
  live pages = studio.album.shares.of(part)

  <div class="line share part-{part.name}">
    <span class="toned">{part.label}</span>
    <Slider
      label="Pages for {part.phrase}"
      amount={@pages}
      most={page_count}
      on.move={studio.preview(:share(part, value))}
    />
    <b>"{@pages}"</b>
    <select
      aria-label="Frames for {part.phrase}"
      value={studio.plan.pace(part)}
      on.change={studio.apply(:pace(part, value))}
    >
      for pace in Pace.all { <option value={pace.name}>{pace.label}</option> }
    </select>
  </div>
}

view FewestStars() {
  <section>
    <h2>"Ratings"</h2>
    <p class="hint">"Weaker shots are passed over, unless you pin them."</p>
    <div class="line">
      <span>"Fewest stars"</span>
      <Slider
        label="Fewest stars"
        amount={studio.plan.fewest_stars}
        least={1}
        most={5}
        on.move={studio.preview(:fewest_stars(value))}
      />
      <b>"{studio.plan.fewest_stars}"</b>
    </div>
  </section>
}

view Repeats() {
  <section>
    <h2>"Repeats"</h2>
    <p>"A second appearance counts for " <b>"{studio.plan.repeat_percent}%"</b></p>
    <Slider
      label="Percent that a second appearance counts for"
      amount={studio.plan.repeat_percent}
      least={10}
      most={90}
      step="5"
      on.move={studio.preview(:repeat_percent(value))}
    />
    <p>
      "A burst has pauses of up to " <b>{studio.plan.burst_gap.with_noun("second", "seconds")}</b>
    </p>
    <Slider
      label="Longest pause in a burst"
      amount={studio.plan.burst_gap}
      most={longest_gap}
      on.move={studio.preview(:burst_gap(value))}
    />
  </section>
}

// A browser sends no `change` for a drag that ends where it began, so other events end one too.
view Slider(label: Str, amount: Int, least: Int = 0, most: Int, on.move: Int, ...input) {
  var is_moving = false

  fn move_to(chosen: Int) {
    @is_moving = true
    on.move(chosen)
  }

  // A press on another slider's track begins its drag before this one loses the focus.
  fn end_own_move() {
    if @is_moving { studio.settle() }
    @is_moving = false
  }

  <input
    type="range"
    aria-label={label}
    min={least}
    max={most}
    value={amount}
    on.input={move_to(value)}
    on.change={end_own_move()}
    on.pointerup={end_own_move()}
    on.blur={end_own_move()}
    ...
  />
}
