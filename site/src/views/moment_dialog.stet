// Where a moment is added or changed. Nothing is saved until it's accepted, as one step for Undo.
import widgets/dialog
import ../rules/coverage { minute_of, start_of }
import ../rules/moment { Draft, Minute, Moment, Refusal }
import ../rules/part { Part }
import ../studio
import ./time_field { TimeField }

// `original` is none for a new moment.
pub view MomentDialog(original: Moment?, on.close) {
  var draft = original?.draft() else Draft {}
  var refusal: Refusal? = none
  live heading = if original is none { "New moment" } else { "Change the moment" }

  fn accept() {
    moments = {
      match original {
        some(moment) => studio.plan.moments.with_changed(moment, @draft)
        none => studio.plan.moments.with_added(@draft)
      }
    } catch why {
      @refusal = why
      return
    }

    studio.apply(:moments(moments))
    on.close()
  }

  <dialog.AlertDialog class="moment-dialog" aria-label={@heading} on.close={on.close()}>
    <form on.submit={accept()}>
      <h2>{@heading}</h2>
      <label>"Name" <input autofocus placeholder="The last doll" value={edit @draft.name}/></label>
      <div class="pair">
        <label>
          "Part"
          <select aria-label="Part of the day" value={edit @draft.part}>
            for part in Part.all { <option value={part.name}>{part.label}</option> }
          </select>
        </label>
        <label>
          "Shots wanted" <input type="number" required min="0" max="20" value={edit @draft.wanted}/>
        </label>
      </div>
      <label>
        <input type="checkbox" checked={edit @draft.is_her_alone}/>"Only shots of her alone"
      </label>
      <div class="pair">
        <MinuteField label="First minute" minute={edit @draft.first}/>
        <MinuteField label="Last minute" minute={edit @draft.last}/>
      </div>
      <small class="muted">
        "Without times, it covers its whole part. With them, it moves the shots of those minutes to "
        "its part, unless their lines name one."
      </small>
      if @refusal is some(why) { <p class="alert danger" role="alert">{explain(why)}</p> }
      <footer>
        <button type="button" on.click={on.close()}>"Cancel"</button>
        <button class="primary">"Save the moment"</button>
      </footer>
    </form>
  </dialog.AlertDialog>
}

view MinuteField(label: Str, edit minute: Minute?) {
  <label>
    {label}
    <TimeField seconds={@minute.map(start_of)} on.change={@minute = value.map(minute_of)}/>
  </label>
}

fn explain(refusal: Refusal) -> Text {
  match refusal {
    :blank_name => "A moment needs a name."
    :name_taken(name) => "There's already a moment called “{name}”."
    :one_time => "Give both a first and a last minute, or neither."
    :ends_first => "The last minute is before the first, in a day that runs from 05:00."
    :outdated =>
      "This moment has been changed or removed since you opened it. Cancel, and look again."
  }
}
