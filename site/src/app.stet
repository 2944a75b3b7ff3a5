import widgets/dialog
import widgets/toasts
import widgets/tooltips
import ./plot/plot { Plot }
import ./views/centered { CenteredPanel }
import ./views/keys
import ./views/toolbar { Toolbar }
import ./views/verdict { VerdictPanel }

view Page() {
  <div class="app dark" on.keydown={keys.press(event)}>
    <Toolbar/>
    <main>
      <Plot/>
      <CenteredPanel/>
      <VerdictPanel/>
    </main>
    <dialog.ConfirmDialog/>
    <toasts.ToastList/>
    <tooltips.Tooltips/>
  </div>
}
