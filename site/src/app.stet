import widgets/dialog
import widgets/shortcuts
import widgets/toasts
import widgets/tooltips
import ./design
import ./views/extra_mass { ExtraMass }
import ./views/mission { Mission }
import ./views/summary { Summary }
import ./views/top_bar { TopBar }
import ./views/unreadable_save { UnreadableSave }
import ./views/workbook { Workbook }

type Command = undo | redo

const commands = [
  shortcuts.Command { id: Command.undo, label: "Undo", keys: "mod+z" },
  shortcuts.Command { id: Command.redo, label: "Redo", keys: "mod+shift+z" },
  shortcuts.Command { id: Command.redo, label: "Redo", keys: "mod+y" },
]

view Page() {
  var listener = shortcuts.Listener()

  <div
    class="page"
    on.keydown={match @listener.press(event, commands) else return {
      :undo => design.step_back()
      :redo => design.step_forward()
    }}
  >
    <TopBar/>
    if design.unreadable.has_any { <UnreadableSave/> }
    <Summary/>
    <main>
      <Mission/>
      <Workbook/>
      <ExtraMass/>
    </main>
    <dialog.ConfirmDialog/>
    <toasts.ToastList/>
    <tooltips.Tooltips/>
  </div>
}
