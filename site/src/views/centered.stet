// The panel under the plot, about the device that's centered.
import widgets/tabs
import ../rules/devices { DeviceId }
import ../rules/findings { Finding, Status }
import ../session
import ./chains { Chains }
import ./clicks
import ./sockets { Sockets }

table Side | label: Str {
  chains   | "Follow the chains"
  sockets  | "Edit its sockets"
}

pub view CenteredPanel() {
  var side = Side.chains

  <section class="centered-panel" aria-label="Centered device" tabindex="-1">
    if session.centered is some(device) {
      <header>
        <h2>{session.rig.name(device)}</h2>
        if session.rig.kind(device).can_be_marked() { <Marks device={device}/> }
        <tabs.Tabs
          id="sides"
          class="sides"
          aria-label="View"
          items={Side.all}
          selected={@side}
          on.select={@side = value}
        >
          view label(tab) { {tab.label} }
        </tabs.Tabs>
      </header>
      <tabs.Panel id="sides" class="shown-side">
        match @side {
          :chains => <Chains device={device}/>
          :sockets => <Sockets key={device} device={device}/>
        }
      </tabs.Panel>
    } else {
      <p class="muted">"The rig is empty. Add a device to begin."</p>
    }
  </section>
}

// These buttons show which mark a device has, so pressing that one takes it off.
fn toggle_mark(device: DeviceId, status: Status) {
  mark = Finding.mark(device, status)
  session.change(it => if it.findings.has(mark) { it.forget(mark) } else { it.record(mark) })
}

view Marks(device: DeviceId) {
  <div class="marks" role="group" aria-label="What the caller sees">
    for status in Status.all {
      <button
        class="small {status.name}"
        aria-pressed={session.call.status(device) == status}
        data-tip={status.meaning}
        on.click={if clicks.is_first(event) { toggle_mark(device, status) }}
      >
        {status.label}
      </button>
    }
  </div>
}
