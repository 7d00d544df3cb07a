import icons { Icon }
import ./views/settings { Settings }
import ./views/stage { Stage }

view Page() {
  <div class="maker">
    <header>
      <h1><Icon name={icons.map}/>"Folded Flyer Maker"</h1>
    </header>
    <main><Stage/></main>
    <aside><Settings/></aside>
  </div>
}
