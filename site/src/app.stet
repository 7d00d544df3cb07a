import icons { Icon }
import widgets/toasts
import ./studio
import ./views/editor { Editor }
import ./views/printing { PrintButton, Printout }
import ./views/settings { Settings }
import ./views/stage { Stage }
import ./views/storyboard { Storyboard }
import ./views/tray { Tray }
import ./views/warnings { WarningCount, Warnings }

view Page() {
  <div>
    <div class="maker">
      <header>
        <h1><Icon name={icons.map}/>"Folded Flyer Maker"</h1>
        <WarningCount/>
        <PrintButton/>
      </header>
      <main><Stage/><Tray/><Storyboard/></main>
      <aside>
        if studio.selected is some(item) { <Editor key={item.id} item={item}/> } else { <Settings/> }
        <Warnings/>
      </aside>
      <toasts.ToastList/>
    </div>
    <Printout/>
  </div>
}
