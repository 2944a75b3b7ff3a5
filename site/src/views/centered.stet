// The panel under the plot, about the device that's centered.
import ../rules/devices { DeviceId }
import ../rules/findings { Status }
import ../session
import ./chains { Chains }

pub view CenteredPanel() {
  <section class="centered-panel" aria-label="Centered device" tabindex="-1">
    if session.centered is some(device) {
      <header>
        <h2>{session.rig.name(device)}</h2>
        if session.rig.kind(device).takes(:control) { <Marks device={device}/> }
      </header>
      <Chains device={device}/>
    } else {
      <p class="muted">"The rig is empty. Add a device to begin."</p>
    }
  </section>
}

view Marks(device: DeviceId) {
  <div class="marks" role="group" aria-label="What the caller sees">
    for status in Status.all {
      <button
        class="small {status.name}"
        aria-pressed={session.call.status(device) == status}
        data-tip={status.meaning}
        on.click={session.toggle_mark(device, status)}
      >
        {status.label}
      </button>
    }
  </div>
}
