import icons { Icon }
import widgets/shortcuts
import widgets/toasts
import widgets/tooltips
import ./studio
import ./views/commands { UndoButtons }
import ./views/documents { DocumentButtons }
import ./views/editor { Editor }
import ./views/printing { PrintButton, Printout }
import ./views/settings { Settings }
import ./views/stage { Stage }
import ./views/storyboard { Storyboard }
import ./views/tray { Tray }
import ./views/warnings { WarningCount, Warnings }

view Page() {
  var listener = shortcuts.Listener()

  <div on.keydown={if @listener.press(event, commands.keys) is some(command) { commands.run(command) }}>
    <div class="maker">
      <header>
        <h1><Icon name={icons.map}/>"Folded Flyer Maker"</h1>
        <WarningCount/>
        <DocumentButtons/>
        <UndoButtons/>
        <PrintButton/>
      </header>
      <main><Stage/><Tray/><Storyboard/></main>
      <aside>
        if studio.selected is some(item) { <Editor key={item.id} item={item}/> } else { <Settings/> }
        <Warnings/>
      </aside>
      <toasts.ToastList/>
      <tooltips.Tooltips/>
    </div>
    <Printout/>
  </div>
}
