// The page. Its parts are in page/, and the shaders that draw the board are in drawing/.
import widgets/shortcuts
import widgets/tooltips
import ./page/dialogs { Dialogs }
import ./page/panel { Panel }
import ./page/play
import ./page/slab { Slab }
import ./page/toolbar { Toolbar }

var listener = shortcuts.Listener()

view Page() {
  <main
    class="dark"
    on.keydown={
      if @listener.press(event, toolbar.commands) is some(action) { toolbar.perform(action) }
    }
  >
    <div class="bench">
      <Toolbar/>
      <Slab/>
      <footer><p class="hint">{toolbar.hint(play.brush)}</p><Dialogs/></footer>
    </div>
    <Panel/>
    <tooltips.Tooltips/>
  </main>
}
