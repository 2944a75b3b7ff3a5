import icons { Icon }
import widgets/toasts
import widgets/tooltips
import ./plot/plot { Plot }
import ./views/centered { CenteredPanel }
import ./views/verdict { VerdictPanel }

view Page() {
  <div class="app dark">
    <header class="top">
      <h1><Icon name={icons.cable}/>"Trace the Lighting Cable"</h1>
    </header>
    <main>
      <Plot/>
      <CenteredPanel/>
      <VerdictPanel/>
    </main>
    <toasts.ToastList/>
    <tooltips.Tooltips/>
  </div>
}
