// The form for entering a device, or a whole run of lamps.
import widgets/dialog
import ../rules/batches { Batch, Count, TooFewOutlets }
import ../rules/devices { DeviceId, Kind, Line }
import ../rules/rig { Refusal }
import ../session
import ../wording

pub view AddDialog(on.close) {
  var kind = Kind.lamp
  var name = ""
  var count: Count? = 4
  var control_from = likely_source(:control)
  var power_from = likely_source(:power)
  var problem: Text? = none

  fn submit() {
    how_many: Count = if @kind == :lamp { @count else return } else { 1 }
    @problem = add(Batch {
      kind: @kind,
      name: if @name.is_blank() { @kind.label } else { @name },
      count: how_many,
      control_from: @control_from,
      power_from: @power_from,
    })

    if @problem is none { on.close() }
  }

  <dialog.Dialog aria-label="Add devices" on.close={on.close()}>
    <form on.submit={submit()} on.input={@problem = none}>
      <h2>"Add devices"</h2>
      <div class="segmented" role="group" aria-label="Kind">
        for choice in Kind.all {
          <button
            type="button"
            aria-pressed={@kind == choice}
            on.click={(@kind, @problem) = (choice, none)}
          >
            {choice.label}
          </button>
        }
      </div>
      <p class="muted">{wording.purpose(@kind)}</p>
      <div class="pair">
        <label>"Called" <input autofocus placeholder={@kind.label} value={edit @name}/></label>
        if @kind == :lamp {
          <label>"How many" <input required inputmode="numeric" value={edit @count}/></label>
        }
      </div>
      <div class="pair">
        if @kind.takes(:control) {
          <SourceField line={:control} source={edit @control_from}/>
        }
        if @kind.takes(:power) { <SourceField line={:power} source={edit @power_from}/> }
      </div>
      if @problem is some(message) { <p class="alert danger" role="alert">{message}</p> }
      <footer>
        <button type="button" on.click={on.close()}>"Cancel"</button>
        <button class="primary">"Add"</button>
      </footer>
    </form>
  </dialog.Dialog>
}

view SourceField(line: Line, edit source: DeviceId?) {
  <label>
    "{line.label} from"
    <select value={edit @source}>
      <option value="">"Not known yet"</option>
      // Another tab may remove or fill the chosen one.
      if @source is some(id) and not sources(line).has(id) {
        <option value={id}>"No longer available"</option>
      }
      for id in sources(line) {
        <option value={id}>
          "{session.rig.name(id)} ({session.rig.free_outlets(id, line).size} free)"
        </option>
      }
    </select>
  </label>
}

fn sources(line: Line) -> List<DeviceId> {
  session.rig.devices.keys().filter(id => {
    session.rig.kind(id).gives == line and not session.rig.free_outlets(id, line).is_empty()
  })
}

// A rig is usually described from its sources outward, so the newest splitter or distro is next.
fn likely_source(line: Line) -> DeviceId? {
  sources(line).last_where(id => session.rig.kind(id) != :lamp)
}

// Returns what's wrong, if the batch can't be added.
fn add(batch: Batch) -> Text? {
  var last: DeviceId = 0
  is_added = session.change(call => last = batches.add(edit call.rig, batch)) catch failure {
    return match failure {
      Refusal(reason) => wording.refusal(reason)
      TooFewOutlets(source) => "{source.name} has only {source.free.with_noun("free socket", "free sockets")}, and a socket holds one plug."
    }
  }

  if not is_added {
    return "The rig has changed. Check where these are fed from, and try again."
  }

  session.center(last)
  none
}
