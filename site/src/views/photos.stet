// The photographs themselves, if she chooses their files. They stay on her computer, and the page
// forgets them when it's closed.
import unicode
import ../rules/shot { Shot }
import ./sketch { Sketch }

var files = Map<Text, File>()

const picture_endings = "jpg jpeg png webp avif heic heif hif tif tiff psd dng raw crw cr2 cr3 nef nrw arw srf sr2 raf orf rw2 rwl pef srw x3f 3fr fff iiq"

// A list may name the raw file while the picture is a JPEG, so a picture's ending is ignored.
fn stem(name: Str) -> Text {
  folded = unicode.name_key(name)
  (start, ending) = folded.cut_last('.')
  if picture_endings.words().list().has(ending else "") { start } else { folded }
}

expect stem("IMG_7.CR3") == stem("img_7.jpg") and stem("IMG_7") == stem("IMG_7.JPG")
expect stem("xv.1") != stem("xv.2")

// Returns how many of the shots now have a photograph.
pub fn attach(chosen: [File], shots: [Shot]) -> Int {
  for file in chosen {
    if Files.content_type(file) is "image/jpeg" | "image/png" | "image/webp" | "image/avif" {
      @files[stem(Files.name(file))] = file
    }
  }

  shots.count(shot => @files.has(stem(shot.name)))
}

pub fn forget_all() { @files.clear() }

pub view Picture(shot: Shot) {
  if @files.get(stem(shot.name)) is some(file) {
    <img file={file} alt="" loading="lazy"/>
  } else {
    <Sketch shot={shot}/>
  }
}
