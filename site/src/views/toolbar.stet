import icons { Icon }
import ../lists/sample { sample_text }
import ../studio
import ./list_dialog { EditDialog, PasteDialog }
import ./versions { save_version }

type Dialog = paste | edit_list

pub view Toolbar() {
  var open: Dialog? = none

  <header>
    <hgroup>
      <p class="brand-name">"Quinceañera Album Shares"</p>
      <h1>{studio.title}</h1>
    </hgroup>
    <p class="summary">
      "{studio.chosen.size} of {studio.roll.shots.size.with_noun("shot", "shots")}"
      " on {studio.album.pages.size} pages"
      if studio.list.text == sample_text { ", from a sample list" }
    </p>
    <div class="row buttons">
      <button
        class="ghost icon"
        aria-label="Undo"
        data-tip="Undo"
        disabled={not studio.can_undo}
        on.click={studio.step_back()}
      >
        <Icon name={icons.undo_2}/>
      </button>
      <button
        class="ghost icon"
        aria-label="Redo"
        data-tip="Redo"
        disabled={not studio.can_redo}
        on.click={studio.step_forward()}
      >
        <Icon name={icons.redo_2}/>
      </button>
      <button on.click={@open = :paste}>
        <Icon name={icons.clipboard_paste}/>"Paste a new list"
      </button>
      <button on.click={@open = :edit_list}><Icon name={icons.pencil}/>"Edit the list"</button>
      <button class="primary" on.click={save_version()}>
        <Icon name={icons.bookmark}/>"Save version"
      </button>
    </div>
  </header>
  match @open {
    some(:paste) => <PasteDialog on.close={@open = none}/>
    some(:edit_list) => <EditDialog on.close={@open = none}/>
    none => {}
  }
}
