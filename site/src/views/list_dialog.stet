// Where a list is pasted or corrected. It shows how the list reads before anything is replaced.
import router
import uploads { FileButton }
import widgets/dialog
import widgets/toasts
import ../lists/rows { LineNote }
import ../lists/schedule { Schedule }
import ../lists/shot_list { Reading, ShotList }
import ../project { Project, guess_quinceanera }
import ../rules/part { Part }
import ../rules/shot { Seconds, everyone_in }
import ../studio
import ./navigation
import ./photos
import ./time_field { TimeField }

// What the dialog's fields hold.
data Entry { title: Text, list: ShotList }

const example = """
  IMG_0412, 13:05:10, 5, Sofía; Mamá Elena
  IMG_0413, 13:05:11, 4, Sofía; Mamá Elena
  IMG_0977, 20:41:36, 4, Sofía; Padrino Beto
  """

pub view PasteDialog(on.close) {
  fn start_over(entry: Entry) {
    studio.replace_project(Project(entry.title, entry.list))
    navigation.start_over()
    photos.forget_all()
    on.close()
  }

  <ListDialog
    heading="Paste a new list"
    accept_label="Make the album"
    current={Entry { title: "", list: ShotList { text: "" } }}
    names_her={true}
    on.accept={start_over(value)}
    on.cancel={on.close()}
  >
    <p class="muted">
      "This replaces “{studio.title}”, with its pins and versions. "
      "Undo can bring it back within {studio.undo_steps} steps, but not once you leave the page "
      "or change anything in another tab."
    </p>
  </ListDialog>
}

pub view EditDialog(on.close) {
  // The sample and older celebrations were saved without their guessed times.
  live current = Entry { title: studio.title, list: studio.list.with_times_kept() }

  fn correct(entry: Entry) {
    if entry != @current { studio.correct_list(entry.title, entry.list) }
    on.close()
  }

  <ListDialog
    heading="Edit the list"
    accept_label="Use this list"
    current={@current}
    mentions_moves={studio.plan.moments.all.any(moment => moment.span is not none)}
    always_offers_guess={true}
    on.accept={correct(value)}
    on.cancel={on.close()}
  />
}

// The fields start as `current`, which another tab may change while the dialog is open. `children`
// go above the buttons.
view ListDialog(
  heading: Str,
  accept_label: Str,
  current: Entry,
  names_her: Bool = false,
  mentions_moves: Bool = false,
  always_offers_guess: Bool = false,
  on.accept: Entry,
  on.cancel,
  children: view(),
) {
  var original = current
  var title = @original.title
  var list = @original.list
  live reading = @list.reading()
  live entry = Entry { title: @title, list: @list }
  live is_edited = @entry != @original

  task keep_edits {
    run while @is_edited

    await router.ask_before_leaving("Discard what you entered?")
  }

  action accept() {
    skip if running

    if current != @original
        and not await dialog.confirm(
          "Replace what another tab saved?",
          detail: "The list or its title has changed there since you began editing.",
          accept: "Replace",
          decline: "Keep editing",
          is_destructive: true,
        ) {
      return
    }

    await on.accept(@entry)
  }

  action cancel() {
    skip if running

    if not @is_edited
        or await dialog.confirm(
          "Discard what you entered?",
          accept: "Discard",
          decline: "Keep editing",
        ) {
      await on.cancel()
    }
  }

  action open_file(file: File) {
    restart if running

    text = await Files.read_text(file) else return toasts.show(
      "That file isn't UTF-8 text. Copy its cells and paste them instead.",
      kind: :error,
    )
    @list.text = text
  }

  <dialog.AlertDialog class="list-dialog" aria-label={heading} on.close={cancel()}>
    <form on.submit={accept()}>
      <h2>{heading}</h2>
      <p class="muted">
        "Give each shot a line with its name, time, rating and people, as typed or as copied from a "
        "spreadsheet. Under headings, in English or Spanish, the columns can be in any order, and "
        "can include the part."
      </p>
      <textarea
        aria-label="List of shots"
        autofocus
        wrap="off"
        spellcheck="false"
        placeholder={example}
        value={edit @list.text}
      ></textarea>
      <Findings reading={@reading} names_her={names_her}/>
      if @reading.uses_schedule {
        <Starts
          reading={@reading}
          kept={edit @list.schedule}
          mentions_moves={mentions_moves}
          offers_guess={always_offers_guess or @list.schedule is not none}
        />
      }
      <label>"Album title" <input placeholder="Optional" value={edit @title}/></label>
      children()
      <footer>
        <FileButton
          class="ghost"
          accept=".csv,.tsv,.txt"
          multiple={false}
          on.files={for file in value { open_file(file) }}
        >
          "Open a file"
        </FileButton>
        <button type="button" on.click={cancel()}>"Cancel"</button>
        <button class="primary" disabled={@reading.listing.shots.is_empty()}>{accept_label}</button>
      </footer>
    </form>
  </dialog.AlertDialog>
}

view Findings(reading: Reading, names_her: Bool) {
  shots = reading.listing.roll().shots
  unread = reading.unread

  <p class="findings" role="status">
    "Found {shots.size.with_noun("shot", "shots")} of {everyone_in(shots).size.with_noun("person", "people")}."
    if names_her and guess_quinceanera(shots) is some(her) {
      " The quinceañera seems to be {her.name}."
    }
  </p>
  match unread.columns.keys() {
    [] => {}
    [heading] => <p class="muted">"This column isn't read: {heading}."</p>
    headings => <p class="muted">"These columns aren't read: {headings.join(", ")}."</p>
  }
  if shots.size > 1 and shots.all(shot => shot.time % 60 == 0) {
    <p class="alert warning">
      "The times have no seconds, so all the shots from one minute count as a burst."
    </p>
  }
  if not shots.is_empty() and shots.all(shot => shot.rating == 0) {
    <p class="alert warning">
      "No ratings were found, so shots will be chosen only by who is in them."
    </p>
  }
  <LineNotes
    class="unread-dates"
    heading="The page couldn't read {unread.dates.size.with_noun("date", "dates")}"
    notes={unread.dates.map(date => LineNote { ..date, text: "“{date.text}”" })}
    advice="Such a shot is kept, and its day is guessed. Write the day before the month, as in 14/11/2026."
  />
  <LineNotes
    class="skipped"
    heading="{unread.lines.size.with_noun("line", "lines")} will be skipped"
    notes={unread.lines}
  />
}

view LineNotes(heading: Str, notes: [LineNote], advice: Str = "", ...div) {
  if notes.is_empty() { return }
  <div class="alert warning line-notes" ...>
    <b>{heading}</b>
    <ul>
      for note in notes { <li>"Line {note.line}: {note.text}."</li> }
    </ul>
    {advice}
  </div>
}

// `kept` is none for as long as the times are guessed.
view Starts(reading: Reading, edit kept: Schedule?, mentions_moves: Bool, offers_guess: Bool) {
  fn set_start(part: Part, start: Seconds?) {
    var schedule = reading.schedule
    schedule.starts[Int(part)] = start
    @kept = schedule
  }

  <fieldset>
    <legend>"When did each part begin?"</legend>
    <div class="starts">
      for part in Part.all {
        <label>
          <span class="toned part-{part.name}">{part.label}</span>
          <TimeField
            aria-label="Time of {part.phrase}"
            seconds={reading.schedule.starts[Int(part)]}
            on.change={set_start(part, value)}
          />
          <small>
            {reading.listing.shots.count(shot => shot.part == part).with_noun("shot", "shots")}
          </small>
        </label>
      }
    </div>
    <small class="muted">
      "Clear a part that wasn't held. "
      if mentions_moves { "The counts are from before your moments move any shots. " }
      if @kept is none {
        "These times are guessed from the longest pauses. "
      } else {
        "These times stay as the list changes. "
      }
      if offers_guess {
        <button type="button" class="link" on.click={@kept = none}>"Guess again"</button>
      }
    </small>
  </fieldset>
}
