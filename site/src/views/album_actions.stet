// Ways to see the album with its real photographs, and to take it to another program.
import browser
import icons { Icon }
import uploads { FileButton }
import widgets/toasts
import ../lists/album_sheet { write_sheet }
import ../studio
import ./photos

pub view AlbumActions() {
  <div class="row album-actions">
    <span class="muted">"Open a frame to pin it, swap it or leave it out."</span>
    <FileButton
      class="small ghost end"
      accept=".jpg,.jpeg,.png,.webp,.avif"
      on.files={show_photos(value)}
    >
      <Icon name={icons.images}/>"Show my photos"
    </FileButton>
    <button class="small ghost" on.click={copy_names()}>
      <Icon name={icons.clipboard_list}/>"Copy names"
    </button>
    <button class="small ghost" on.click={download()}>
      <Icon name={icons.download}/>"Download CSV"
    </button>
  </div>
}

fn show_photos(files: [File]) {
  matched = photos.attach(files, studio.roll.shots)
  toasts.show("File names match {matched} of the list's {studio.roll.shots.size} shots.")
}

action copy_names() {
  skip if running

  is_copied = await Clipboard.write(studio.chosen.map(shot => shot.name).join(", "))
  toasts.show(
    if is_copied { "Copied the chosen shots' names." } else { "This browser wouldn't copy them." }
  )
}

fn download() {
  Files.download(File([write_sheet(studio.album, studio.roll.shots, studio.plan)], "album.csv"))
}
