import icons { Icon }
import widgets/tooltips
import ./views/globe { Globe }
import ./views/timeline { Timeline }
import ./views/totals { Totals }

view Page() {
  <main class="dark desk">
    <header>
      <h1><Icon name={icons.satellite}/>"Lunar Orbiter " <span>"Pointing Timeline"</span></h1>
      <Totals/>
    </header>
    <Globe/>
    <Timeline/>
    <tooltips.Tooltips/>
  </main>
}
