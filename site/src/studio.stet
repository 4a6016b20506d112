// The page's state: one project, and the album that follows from it.
import storage
import extra/undo { History }
import ./lists/shot_list { ShotList }
import ./project { Project }
import ./rules/album { compose }
import ./rules/change { Change }
import ./rules/shot { everyone_in }
import ./rules/standing { standings_in }
import ./rules/version { Version }

pub const undo_steps = 100

var history = History<Project>.new(max_steps: undo_steps)

// The change that a drag would make if it ended now. It's shown but not saved, and it always starts
// from the saved plan, so dragging a share away and back leaves the others as they were.
var pending: Change? = none

live saved = storage.slot("project", Project.sample(), on.outside_change: @history.clear())
live saved_plan = @saved.value.plan

pub live is_unreadable = @saved.is_unreadable
pub live has_unsaved_work = @saved.has_failed
pub live title = @saved.value.title
pub live list = @saved.value.list
live reading = @list.reading()
pub live roll = @reading.listing.roll_for(@saved_plan)

pub live everyone = everyone_in(@roll.shots)

pub live plan = if @pending is some(change) {
  change.applied_to(@saved_plan, @roll)
} else {
  @saved_plan
}

pub live album = compose(@roll, @plan)
pub live chosen = @album.shots
pub live standings = standings_in(@album, @roll, @plan)
pub live versions = @saved.value.versions

// The album as it stands, in the form of a version, so that it can be compared with saved ones.
pub live current_version = Version {
  number: 0,
  name: "The album now",
  plan: @plan,
  shares: @album.shares,
  shots: @chosen,
}

pub live can_undo = @history.can_undo()
pub live can_redo = @history.can_redo()

pub fn preview(change: Change) { @pending = change }

// Keeps the change that's being previewed, if there is one.
pub fn settle() {
  if @pending.take() is some(change) { apply(change) }
}

pub fn apply(change: Change) { update(project => project.apply(change, @roll)) }

// Saves a change as one step for Undo.
fn update(make_change: fn(edit Project)) {
  var project = copy @saved.value
  make_change(edit project)
  if project == @saved.value { return }
  @history.record(@saved.value)
  @saved.set(project)
}

pub fn retry_saving() {
  if @has_unsaved_work { @saved.set(@saved.value) }
}

pub fn step_back() {
  settle()
  var project = copy @saved.value
  if @history.undo(edit project) { @saved.set(project) }
}

pub fn step_forward() {
  settle()
  var project = copy @saved.value
  if @history.redo(edit project) { @saved.set(project) }
}

pub fn add_version() {
  settle()
  update(project => project.add_version(@roll))
}

pub fn restore(version: Version) { update(project => project.restore(version)) }

pub fn rename_version(number: Int, name: Str) {
  update(project => project.rename_version(number, name))
}

pub fn delete_version(number: Int) { update(project => project.delete_version(number)) }

pub fn replace_project(fresh: Project) { update(project => project = fresh) }

pub fn correct_list(new_title: Str, corrected: ShotList) {
  update(project => project.correct_list(new_title, corrected))
}
