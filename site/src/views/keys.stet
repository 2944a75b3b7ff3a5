// Keyboard shortcuts, for someone who has a phone in the other hand, and the palette that lists
// them and finds devices by name.
import icons { Icon }
import widgets/shortcuts { Command }
import ../rules/devices { DeviceId, Inlet, Line }
import ../rules/findings { Status }
import ../session

type Step = center(DeviceId) | mark(DeviceId, Status) | answer(is_live: Bool) | undo | redo | search

var listener = shortcuts.Listener()
var is_searching = false

live commands =
  call_commands() + (session.centered.map(id => device_commands(id)) else []) + by_name()

fn call_commands() -> List<Command<Step>> {
  var found: List<Command<Step>> = [
    Command { id: :search, label: "Find a device or a shortcut", keys: "/" },
    Command { id: :undo, label: "Undo", keys: "mod+z" },
    Command { id: :redo, label: "Redo", keys: "mod+shift+z" },
  ]

  if session.advice.asked() is not none {
    found.push(Command { id: :answer(true), label: "Answer yes", keys: "y" })
    found.push(Command { id: :answer(false), label: "Answer no", keys: "n" })
  }

  found
}

fn device_commands(device: DeviceId) -> List<Command<Step>> {
  var found = List<Command<Step>>()
  if session.rig.kind(device).can_be_marked() {
    for index, status in Status.all {
      found.push(Command {
        id: :mark(device, status),
        label: "Mark {status.name}",
        keys: "{index + 1}",
      })
    }
  }

  if source(device, :control) is some(id) {
    found.push(Command { id: :center(id), label: "Go up the control chain", keys: "[" })
  }

  if source(device, :power) is some(id) {
    found.push(Command { id: :center(id), label: "Go up the power chain", keys: "p" })
  }

  // From a lamp it's the control chain, since its Link may lead back the way that this came.
  line: Line = if session.rig.kind(device).gives(:control) { :control } else { :power }
  if session.rig.fed_inlets(device).first_where(inlet => inlet.line == line) is some(next) {
    found.push(Command { id: :center(next.device), label: "Go down the chain", keys: "]" })
  }

  found
}

fn source(device: DeviceId, line: Line) -> DeviceId? {
  session.rig.cables.get(Inlet { device, line })?.device
}

fn by_name() -> List<Command<Step>> {
  session.rig.devices.map((id, device) => Command {
    id: Step.center(id),
    label: "Center {device.name}",
  })
}

pub fn press(event: KeyEvent) {
  step = @listener.press(event, @commands) else return

  // A key that's held down would answer questions that nobody has asked.
  if event.repeat and step is :answer(_) | :mark(_, _) { return }
  run(step)
}

fn run(step: Step) {
  match step {
    :center(device) => session.center(device)
    :mark(device, status) => session.mark(device, status)
    :answer(is_live) => session.answer_test(is_live)
    :undo => session.go_back()
    :redo => session.go_forward()
    :search => @is_searching = true
  }
}

pub view Finder() {
  <button
    class="ghost icon"
    aria-label="Find a device or a shortcut"
    data-tip="Find a device or a shortcut"
    data-tip-keys="/"
    on.click={run(:search)}
  >
    <Icon name={icons.search}/>
  </button>
  if @is_searching {
    <shortcuts.Palette commands={@commands} on.run={run(value)} on.close={@is_searching = false}/>
  }
}
