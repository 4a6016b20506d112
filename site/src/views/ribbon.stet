// All forty pages in miniature, with a handle between each two parts that passes pages across.
import page
import extra/panes/divider { Divider }
import ../rules/part { Part }
import ../rules/shares { page_count }
import ../studio

// `on.open` is given the number of a part's first page.
pub view Ribbon(on.open: Int) {
  <div id="ribbon" class="ribbon">
    for part in Part.all {
      if studio.album.shares.of(part) > 0 { <Band part={part} on.open={on.open(value)}/> }
      if Part.all.get(Int(part) + 1) is some(next) { <Handle part={part} next={next}/> }
    }
  </div>
}

view Band(part: Part, on.open: Int) {
  live before = studio.album.shares.before(part)
  live leaves = studio.album.pages.filter(leaf => leaf.part == part)
  live shots = @leaves.sum(leaf => leaf.picks.size)

  <button
    class="plain band part-{part.name}"
    aria-label="Go to {part.phrase}"
    style.width="{percent(@leaves.size)}%"
    on.click={on.open(@before + 1)}
  >
    <span class="miniatures">
      for at, leaf in @leaves key at {
        <span class="miniature">
          for _frame in 0..min(leaf.picks.size, 6) { <span></span> }
        </span>
      }
    </span>
    <span class="caption">
      <b>{part.label}</b>
      <span class="amounts">
        " {@leaves.size.with_noun("page", "pages")} · {@shots.with_noun("shot", "shots")}"
      </span>
    </span>
  </button>
}

view Handle(part: Part, next: Part) {
  var page_width = 1.0
  live before = studio.album.shares.before(next)

  fn measure() {
    if page.rect("#ribbon") is some(box) { @page_width = max(box.width / F64(page_count), 1.0) }
  }

  fn drag(pixels: Int) {
    pages = (F64(pixels) / @page_width).round().to_int_clamped(-page_count, page_count)
    studio.preview(:start(next, pages))
  }

  <Divider
    class="handle"
    label="Start of {next.phrase}"
    size={@before}
    least={0}
    most={page_count}
    step={@page_width.to_int_clamped(1, 1000)}
    style.left="{percent(@before)}%"
    on.focus={measure()}
    on.grab={measure()}
    on.move={drag(value)}
    on.release={studio.settle()}
  />
}

fn percent(pages: Int) -> F64 { F64(pages) * 100.0 / F64(page_count) }
