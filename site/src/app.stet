import widgets/dialog { ConfirmDialog }
import widgets/shortcuts { Command }
import widgets/toasts { ToastList }
import widgets/tooltips { Tooltips }
import ./forms/editor { Editor }
import ./store
import ./views/bench { Bench }
import ./views/paper { Paper }
import ./views/toolbar { Toolbar }

// Nothing takes the place of a family's own work without a yes.
claim before store.replace_with(_, _) {
  store.has_own_work returned false or dialog.confirm returned true
}

type Shortcut = undo | redo

view Page() {
  var listener = shortcuts.Listener()
  live commands = [
    Command { id: Shortcut.undo, label: "Undo", keys: "mod+z" },
    Command { id: Shortcut.redo, label: "Redo", keys: "mod+shift+z" },
  ]

  <div class="desk" on.keydown={if @listener.press(event, @commands) is some(id) { run(id) }}>
    <header class="masthead">
      <hgroup>
        <h1>"Household Carbon Receipt"</h1>
        <p>"Ring up your year, clip on your good intentions, and see which would matter most."</p>
      </hgroup>
      <Toolbar/>
    </header>
    if store.is_unreadable {
      <p class="alert warning" role="alert">
        "The receipt that was saved here can't be read, so this is the sample family's."
      </p>
    }
    <main>
      <div class="till"><Paper/></div>
      <Bench/>
    </main>
    <Editor/>
    <ConfirmDialog/>
    <ToastList/>
    <Tooltips/>
  </div>
}

fn run(shortcut: Shortcut) {
  match shortcut {
    :undo => store.undo()
    :redo => store.redo()
  }
}
