// The album, lying open at each pair of pages.
import ../rules/shares { page_count }
import ../studio
import ./frame { Frame, who_is_in }
import ./inspector { inspect }

pub view Spreads() {
  <div class="spreads">
    for spread in 0..page_count / 2 {
      <div class="spread">
        <Leaf number={2 * spread + 1}/>
        <Leaf number={2 * spread + 2}/>
      </div>
    }
  </div>
}

view Leaf(number: Int) {
  live leaf = studio.album.pages[number - 1]
  live count = @leaf.picks.size

  <section id="page-{number}" class="leaf part-{@leaf.part.name}" aria-label="Page {number}">
    <div class="frames frames-{@count}" class.crowded={@count > 6}>
      for pick in @leaf.picks {
        shot = studio.roll.shots[pick.at]
        <Frame
          shot={shot}
          reason={pick.reason}
          aria-label="{shot.name}: {who_is_in(shot)}"
          on.click={inspect(shot.name)}
        />
      }
      if @count == 0 { <p class="blank">"No shot for this page"</p> }
    </div>
    <p class="folio">"{number} · {@leaf.part.label}"</p>
  </section>
}
