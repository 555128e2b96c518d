import widgets/shortcuts
import widgets/tooltips
import ./state
import ./views/masthead { Masthead }
import ./views/outline_view { OutlineView }

type Action = undo | redo

const commands = [
  shortcuts.Command { id: Action.undo, label: "Undo", keys: "mod+z" },
  shortcuts.Command { id: Action.redo, label: "Redo", keys: "mod+shift+z" },
]

view Page() {
  var listener = shortcuts.Listener()

  fn press(key: KeyEvent) {
    command = @listener.press(key, commands) else return
    match command {
      :undo => state.step_back()
      :redo => state.step_forward()
    }
  }

  <div class="page" on.keydown={press(event)}>
    <Masthead/>
    <main><OutlineView/></main>
    <tooltips.Tooltips/>
  </div>
}
