// The form for entering a device, or a whole run of lamps.
import widgets/dialog
import ../rules/batches { Batch, Count, Source, TooFewOutlets }
import ../rules/devices { CircuitCount, DeviceId, Kind, Line }
import ../rules/rig { Refusal }
import ../session
import ../wording
import ./circuits_field { CircuitsField }

pub view AddDialog(on.close) {
  var kind = Kind.lamp
  var name = ""
  var count: Count? = 4
  var per_feed: Count? = 1
  var circuits: CircuitCount = 1
  var control_from = likely_source(:control)
  var power_from = likely_source(:power)
  var problem: Text? = none

  fn submit() {
    how_many: Count = if @kind == :lamp { @count else return } else { 1 }
    per_group: Count = if @kind == :lamp { @per_feed else return } else { 1 }
    @problem = add(Batch {
      kind: @kind,
      name: if @name.is_blank() { @kind.label } else { @name },
      count: how_many,
      per_feed: per_group,
      circuits: @circuits,
      control_from: @control_from,
      power_from: @power_from,
    })

    if @problem is none { on.close() }
  }

  <dialog.Dialog aria-label="Add devices" on.close={on.close()}>
    <form on.submit={submit()} on.input={@problem = none}>
      <h2>"Add devices"</h2>
      <div class="segmented" role="group" aria-label="Kind">
        for choice in Kind.all {
          <button
            type="button"
            aria-pressed={@kind == choice}
            on.click={(@kind, @problem) = (choice, none)}
          >
            {choice.label}
          </button>
        }
      </div>
      <p class="muted">{wording.purpose(@kind)}</p>
      <div class="pair">
        <label>"Called" <input autofocus placeholder={@kind.label} value={edit @name}/></label>
        if @kind == :lamp {
          <label>"How many" <input required inputmode="numeric" value={edit @count}/></label>
        } else if @kind == :distro {
          <CircuitsField count={@circuits} on.choose={@circuits = value}/>
        }
      </div>
      <div class="pair">
        if @kind.takes(:control) {
          <SourceField line={:control} source={edit @control_from}/>
        }
        if @kind.takes(:power) { <SourceField line={:power} source={edit @power_from}/> }
        if @kind == :lamp {
          <label class="per-feed">
            "Lamps per feed" <input required inputmode="numeric" value={edit @per_feed}/>
          </label>
        }
      </div>
      if @problem is some(message) { <p class="alert danger" role="alert">{message}</p> }
      <footer>
        <button type="button" on.click={on.close()}>"Cancel"</button>
        <button class="primary">"Add"</button>
      </footer>
    </form>
  </dialog.Dialog>
}

view SourceField(line: Line, edit source: Source?) {
  live choices = batches.sources(session.rig, line)
  live chosen: Text = @source.map(it => option_value(it)) else ""

  <label>
    "{line.label} from"
    <select
      value={@chosen}
      on.change={@source = @choices.first_where(it => option_value(it) == value)}
    >
      <option value="">"Not known yet"</option>
      // Another tab may remove or fill the chosen one.
      if @source is some(gone) and not @choices.has(gone) {
        <option value={@chosen}>"No longer available"</option>
      }
      for choice in @choices key choice {
        <option value={option_value(choice)}>{wording.source(session.rig, choice, line)}</option>
      }
    </select>
  </label>
}

fn option_value(source: Source) -> Text {
  if source.circuit is some(number) { "{source.device}/{number}" } else { "{source.device}" }
}

// A rig is usually described from its sources outward, so the newest splitter or distro is next.
fn likely_source(line: Line) -> Source? {
  batches.sources(session.rig, line)
    .last_where(it => it.circuit is none and session.rig.kind(it.device) != :lamp)
}

// Returns what's wrong, if the batch can't be added.
fn add(batch: Batch) -> Text? {
  var last: DeviceId = 0
  is_added = session.change(call => last = batches.add(edit call.rig, batch)) catch failure {
    return match failure {
      Refusal(reason) => wording.refusal(reason)
      TooFewOutlets(lack) => wording.shortage(session.rig, lack)
    }
  }

  if not is_added {
    return "The rig has changed. Check where these are fed from, and try again."
  }

  session.center(last)
  none
}
