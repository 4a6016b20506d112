// The page's state: one project, and the album that follows from it.
import ./project { Project }
import ./rules/album { compose }

var project = Project.sample()

pub live title = @project.title
pub live list = @project.list
pub live plan = @project.plan
pub live roll = @list.reading().roll
pub live album = compose(@roll, @plan)
pub live picks = @album.picks()
