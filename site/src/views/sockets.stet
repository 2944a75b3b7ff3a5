// A device's back panel, where its cables are entered, and where it's renamed or removed.
import icons { Icon }
import widgets/toasts
import ../rules/devices { DeviceId, Inlet, Outlet }
import ../rules/rig { Refusal, Rig }
import ../session
import ../wording
import ./circuits_field { CircuitsField }

fn change_rig(make_change: fn(edit Rig) fails Refusal) {
  session.change(call => make_change(edit call.rig)) catch refusal {
    toasts.show(wording.refusal(refusal), kind: :warning)
  }
}

pub view Sockets(device: DeviceId) {
  name = session.rig.name(device)

  <div class="sockets">
    <label>
      "Name" <input value={name} on.change={change_rig(it => it.rename(device, value))}/>
    </label>
    if session.rig.kind(device) == :distro {
      <CircuitsField
        count={session.rig.circuits(device)}
        on.choose={session.change(call => call.set_circuits(device, value))}
      />
    }
    for inlet in session.rig.inlets(device) key inlet { <InletField inlet={inlet}/> }
    for outlet in session.rig.outlets(device) key outlet { <OutletField outlet={outlet}/> }
  </div>
  <footer>
    <small class="muted">
      "A socket holds one plug, so only empty ones are offered. To move a plug, first set its socket to Nothing."
    </small>
    <button class="ghost small" on.click={session.change(call => call.remove_device(device))}>
      <Icon name={icons.trash_2}/>"Remove {name}"
    </button>
  </footer>
}

view InletField(inlet: Inlet) {
  live choices = session.rig.possible_sources(inlet)
  live chosen: Int? = if session.rig.cables.get(inlet) is some(source) {
    @choices.find(source)
  } else {
    none
  }

  fn choose(index: Int?) {
    source = index.map(it => @choices[it])
    change_rig(it => {
      it.unplug(inlet)
      if source is some(outlet) { it.plug(outlet, inlet) }
    })
  }

  <label class="{inlet.line.name}" class.plugged={@chosen is not none}>
    "{inlet.line.label} in from"
    <select value={@chosen} on.change={choose(value)}>
      <option value="">"Nothing"</option>
      for index, outlet in @choices key index {
        <option value={index}>
          "{session.rig.name(outlet.device)}, {wording.outlet(session.rig, outlet)}"
        </option>
      }
    </select>
  </label>
}

view OutletField(outlet: Outlet) {
  live choices = session.rig.possible_targets(outlet)
  live chosen: Int? = if session.rig.fed_by(outlet) is some(target) {
    @choices.find(target)
  } else {
    none
  }

  fn choose(index: Int?) {
    target = index.map(it => @choices[it])
    change_rig(it => {
      if it.fed_by(outlet) is some(inlet) { it.unplug(inlet) }
      if target is some(inlet) { it.plug(outlet, inlet) }
    })
  }

  <label class="{session.rig.line(outlet).name}" class.plugged={@chosen is not none}>
    "{wording.outlet(session.rig, outlet)} to"
    <select value={@chosen} on.change={choose(value)}>
      <option value="">"Nothing"</option>
      for index, inlet in @choices key index {
        <option value={index}>{session.rig.name(inlet.device)}</option>
      }
    </select>
  </label>
}
