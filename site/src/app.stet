import browser
import widgets/dialog
import widgets/shortcuts { Command }
import widgets/tabs
import widgets/toasts
import widgets/tooltips
import ./studio
import ./views/album_actions { AlbumActions }
import ./views/alerts { Alerts }
import ./views/controls { Controls }
import ./views/differences { SinceSaved }
import ./views/inspector { Inspector }
import ./views/moments { MomentList }
import ./views/navigation { Screen }
import ./views/people { People }
import ./views/ribbon { Ribbon }
import ./views/shots { Shots }
import ./views/spreads { Spreads }
import ./views/toolbar { Toolbar }
import ./views/versions { Versions }

type Shortcut = undo | redo

const commands = [
  Command { id: Shortcut.undo, label: "Undo", keys: "mod+z" },
  Command { id: Shortcut.redo, label: "Redo", keys: "mod+shift+z" },
]

view Page() {
  var listener = shortcuts.Listener()

  <div
    class="app"
    on.keydown={match @listener.press(event, commands) else return {
      :undo => studio.step_back()
      :redo => studio.step_forward()
    }}
  >
    <Toolbar/>
    <Ribbon on.open={navigation.show_page(value)}/>
    <div class="desk">
      <Controls/>
      <Screens/>
    </div>
    <Inspector/>
    <dialog.ConfirmDialog/>
    <toasts.ToastList/>
    <tooltips.Tooltips/>
  </div>
}

view Screens() {
  // The tabs and the warnings stay at the top, so whatever is scrolled to has to stop below them.
  var head_height = 0.0

  fn measure(head: HTMLElement) {
    ResizeObserver(_ => @head_height = head.get_bounding_client_rect().height).observe(head)
  }

  <main id="screen" style.--head-height="{@head_height}px">
    <div class="screen-head" on.mount={measure(element)}>
      <div class="row screen-bar">
        <tabs.Tabs
          id="screens"
          class="screen-tabs"
          aria-label="Screens"
          items={Screen.all}
          selected={navigation.screen}
          on.select={navigation.show(value)}
          on.pointerup={navigation.bring_into_view()}
        >
          view label(screen) { {screen.label} }
        </tabs.Tabs>
        <SinceSaved/>
      </div>
      <Alerts/>
    </div>
    <tabs.Panel id="screens" class="screen">
      match navigation.screen {
        :album => {
          <AlbumActions/>
          <Spreads/>
        }
        :people => <div class="listing"><People/></div>
        :moments => <div class="listing"><MomentList/></div>
        :shots => <div class="listing"><Shots/></div>
        :versions => <Versions/>
      }
    </tabs.Panel>
  </main>
}
