import widgets/shortcuts
import widgets/toasts
import widgets/tooltips
import ./state
import ./views/histogram { Histogram }
import ./views/inspector { Inspector }
import ./views/lead_dialog { LeadDialog }
import ./views/lead_lists { LeadLists }
import ./views/masthead { Masthead }
import ./views/outline_view { OutlineView }
import ./views/over_time { OverTime }
import ./views/overview { Overview }
import ./views/trial_panel { TrialPanel }

type Action = undo | redo

const commands = [
  shortcuts.Command { id: Action.undo, label: "Undo", keys: "mod+z" },
  shortcuts.Command { id: Action.redo, label: "Redo", keys: "mod+shift+z" },
]

view Page() {
  var listener = shortcuts.Listener()

  fn press(key: KeyEvent) {
    command = @listener.press(key, commands) else return
    match command {
      :undo => state.step_back()
      :redo => state.step_forward()
    }
  }

  <div class="page" on.keydown={press(event)}>
    <Masthead/>
    <main>
      if state.is_saved_work_unreadable {
        <p class="alert warning" role="alert">
          "Your saved work couldn't be read, so this is the example instead."
        </p>
      }
      <Overview/>
      <div class="workbench">
        <OutlineView/>
        <aside>
          if state.selected is some(branch) { <Inspector key={branch.node.id} node={branch.node}/> }
          if state.current.baseline is some(baseline) { <TrialPanel baseline={baseline}/> }
          if state.selected is some(branch) and not state.endings.has(branch.node.id) {
            <Histogram branch={branch}/>
          }
        </aside>
      </div>
      if state.selected is some(branch)
          and not state.endings.has(branch.node.id)
          and state.first_change is some(first) {
        <OverTime id={branch.node.id} first_change={first}/>
      }
      if state.selected is some(branch) { <LeadLists branch={branch}/> }
    </main>
    if state.opened is some(history) {
      <LeadDialog history={history} on.close={state.open_lead(none)}/>
    }
    <toasts.ToastList/>
    <tooltips.Tooltips/>
  </div>
}
