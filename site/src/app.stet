import icons { Icon }
import ./plot/plot { Plot }

view Page() {
  <div class="app dark">
    <header class="top">
      <h1><Icon name={icons.cable}/>"Trace the Lighting Cable"</h1>
    </header>
    <main>
      <Plot/>
    </main>
  </div>
}
