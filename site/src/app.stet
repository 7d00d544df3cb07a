import icons { Icon }
import widgets/dialog
import widgets/shortcuts
import widgets/toasts
import widgets/tooltips
import ./selection
import ./views/commands { UndoButtons }
import ./views/documents { DocumentButtons }
import ./views/editor { Editor }
import ./views/printing { PrintButton, Printout }
import ./views/settings { Settings }
import ./views/stage { Stage }
import ./views/storyboard { Storyboard }
import ./views/tray { Tray }
import ./views/warnings { WarningCount, Warnings }

view Page() {
  var listener = shortcuts.Listener()

  <div
    on.keydown={if @listener.press(event, commands.keys) is some(command) { commands.run(command) }}
  >
    <div class="maker">
      <header>
        <h1><Icon name={icons.map}/>"Folded Flyer Maker"</h1>
        <WarningCount/>
        <div class="tools"><DocumentButtons/><UndoButtons/><PrintButton/></div>
      </header>
      <main><Stage/><Tray/><Storyboard/></main>
      <aside>
        if selection.selected is some(item) {
          <Editor key={item.id} item={item}/>
        } else {
          <p class="muted">
            "Click a block to change its words, or drag it to another panel. Then try another fold."
          </p>
          <Settings/>
        }
        <Warnings/>
      </aside>
      <dialog.ConfirmDialog/>
      <toasts.ToastList/>
      <tooltips.Tooltips/>
    </div>
    <Printout/>
  </div>
}
