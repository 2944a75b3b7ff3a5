import icons { Icon }
import ./plot/plot { Plot }
import ./views/verdict { VerdictPanel }

view Page() {
  <div class="app dark">
    <header class="top">
      <h1><Icon name={icons.cable}/>"Trace the Lighting Cable"</h1>
    </header>
    <main>
      <Plot/>
      <VerdictPanel/>
    </main>
  </div>
}
