// The saved versions, and a comparison of any two.
import icons { Icon }
import widgets/toasts
import ../rules/part { Part }
import ../rules/version { Version }
import ../studio
import ./differences { Differences }

pub view Versions() {
  if studio.versions.last() is some(latest) {
    // Saving or deleting a version starts the comparison over, from the latest one.
    <Comparison key={studio.versions.map(version => version.number)} latest={latest}/>
    <h2>"Saved versions"</h2>
    <ul class="saved" tabindex="-1">
      for version in studio.versions.reversed() { <SavedVersion version={version}/> }
    </ul>
  } else {
    <div class="empty">
      <Icon name={icons.bookmark}/>
      <h2>"No versions yet"</h2>
      <p>
        "Press “Save version”, and then move a share or a weight to see who gains and who vanishes."
      </p>
    </div>
  }
}

view Comparison(latest: Version) {
  var from: Int? = latest.number
  var to: Int? = none

  <div class="row choices">
    "From" <VersionSelect label="Compare from" number={edit @from}/>
    "to" <VersionSelect label="Compare to" number={edit @to}/>
  </div>
  <Differences before={numbered(@from)} after={numbered(@to)}/>
}

fn numbered(number: Int?) -> Version {
  studio.versions.first_where(version => version.number == number) else studio.current_version
}

view VersionSelect(label: Str, edit number: Int?) {
  <select aria-label={label} value={edit @number}>
    for version in studio.versions { <option value="{version.number}">{version.name}</option> }
    <option value="">{studio.current_version.name}</option>
  </select>
}

view SavedVersion(version: Version) {
  <li class="row">
    <input
      aria-label="Name of {version.name}"
      value={version.name}
      on.change={studio.rename_version(version.number, value)}
    />
    <span class="division">
      for part in Part.all if version.shares.of(part) > 0 {
        <span
          class="part-{part.name}"
          data-tip={part.label}
          style.flex-grow={version.shares.of(part)}
        >
          "{version.shares.of(part)}"
        </span>
      }
    </span>
    <span class="muted">{version.shots.size.with_noun("shot", "shots")}</span>
    <button class="small" aria-label="Restore {version.name}" on.click={restore(version)}>
      "Restore"
    </button>
    <button
      class="small ghost icon"
      aria-label="Delete {version.name}"
      on.click={studio.delete_version(version.number)}
    >
      <Icon name={icons.trash}/>
    </button>
  </li>
}

pub fn save_version() {
  existing = copy studio.versions.first_where(version => version.is_same_as(studio.current_version))
  if existing is none { studio.add_version() } else { studio.retry_saving() }
  if studio.has_unsaved_work {
    toasts.show("This version isn't stored yet. Deleting others may make room.", kind: :error)
  } else if existing is some(same) {
    toasts.show("This album is already saved as {same.name}.")
  } else {
    toasts.show("Saved. Move a share or a weight to see who gains.", kind: :success)
  }
}

fn restore(version: Version) {
  studio.restore(version)
  var message = "Restored the settings of {version.name}."
  if version.lacks(:pinned, studio.plan) or studio.plan.essential != version.plan.essential {
    message.add(" Your other pins and essential people were kept.")
  }

  if version.lacks(:left_out, studio.plan) { message.add(" Your left-out shots were kept out.") }
  if version.plan.moments != studio.plan.moments { message.add(" Your current moments were kept.") }
  toasts.show(message)
}
