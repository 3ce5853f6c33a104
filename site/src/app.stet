// The page. Its parts are in page/, and the shaders that draw the board are in drawing/.
import widgets/dialog
import widgets/shortcuts
import widgets/toasts
import widgets/tooltips
import ./page/brush_keys
import ./page/dialogs { Dialogs }
import ./page/links { BrowserCopier, Copier }
import ./page/panel { Panel }
import ./page/play
import ./page/slab { Slab }
import ./page/stored_board
import ./page/stored_lessons
import ./page/stored_notebook
import ./page/toolbar { Toolbar }

with Copier = BrowserCopier {}

// Nothing that's kept is lost without asking.
claim before stored_notebook.clear() { dialog.confirm returned true }
claim before stored_lessons.remove(_) { dialog.confirm returned true }

claim before stored_lessons.store(_) {
  stored_lessons.named returned none or dialog.confirm returned true
}

claim never uses Storage.set except [
  stored_lessons.store,
  stored_lessons.remove,
  stored_notebook.catch_up,
  stored_board.store_waiting,
]

var listener = shortcuts.Listener()

view Page() {
  <main
    class="dark"
    on.keydown={
      // Nothing here is typed into. The list of floor plans would keep each letter for itself.
      key = KeyEvent { ..event, in_text_field: false }
      if @listener.press(key, toolbar.commands) is some(action) { toolbar.perform(action) }
    }
  >
    <div class="bench">
      <Toolbar/>
      <Slab/>
      <footer>
        <p class="hint">{brush_keys.hint(brush_keys.grip) else toolbar.hint(play.brush)}</p>
        <Dialogs/>
      </footer>
    </div>
    <Panel/>
    <dialog.ConfirmDialog/>
    <toasts.ToastList/>
    <tooltips.Tooltips/>
  </main>
}
