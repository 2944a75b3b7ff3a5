import widgets/dialog
import widgets/toasts
import widgets/tooltips
import ./plot/plot { Plot }
import ./views/centered { CenteredPanel }
import ./views/toolbar { Toolbar }
import ./views/verdict { VerdictPanel }

view Page() {
  <div class="app dark">
    <Toolbar/>
    <main>
      <Plot/>
      <CenteredPanel/>
      <VerdictPanel/>
    </main>
    <dialog.ConfirmDialog/>
    <toasts.ToastList/>
    <tooltips.Tooltips/>
  </div>
}
