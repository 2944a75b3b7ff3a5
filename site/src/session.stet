// The call that's open, and the device that's centered in it.
import storage
import extra/undo
import widgets/dialog
import widgets/toasts
import ./rules/advice { advise }
import ./rules/call_file
import ./rules/calls { Call }
import ./rules/devices { DeviceId }
import ./rules/findings { Reading, Status }
import ./samples { Sample }

const max_undo_steps = 200

live saved = storage.slot(
  "call",
  Sample.washes_out.call(),
  from_text: call_file.read,
  on.outside_change: @history.clear(),
)

var history = undo.History<Call>.new(max_steps: max_undo_steps)
var chosen: DeviceId? = none

// What asked for a device to be centered. The plot responds differently to each.
pub type Cause = click_on_plot | opening_a_call | other

// They're numbered, so that centering the same device again is a change too.
pub data Centering { number: Int, cause: Cause }

pub var last_centering = Centering { number: 0, cause: :opening_a_call }

pub live can_undo = @history.can_undo()
pub live can_redo = @history.can_redo()
pub live call = @saved.value
pub live is_unreadable = @saved.is_unreadable
pub live rig = @call.rig
pub live sample = Sample.all.first_where(it => it.call() == @call)
pub live advice = advise(@call)
pub live suspects = Set.of(@advice.suspects())

// Until someone chooses, it's the first device that was reported in trouble.
pub live centered: DeviceId? = if @chosen is some(id) and @rig.devices.has(id) {
  id
} else {
  @call.findings.first_where(finding => finding.is_trouble())?.device()
    else @rig.devices.keys().first()
}

// With none, it's as if nobody had chosen.
pub fn center(device: DeviceId?, cause: Cause = :other) {
  @chosen = device
  @last_centering = Centering { number: @last_centering.number + 1, cause }
}

// If the change fails, the call stays as it was. Returns false if another tab changed it first.
pub fn change<E>(make_change: fn(edit Call) fails E) -> ignorable Bool fails E {
  var changed = copy @call
  @history.change(edit changed, make_change)
  keep(changed)
}

pub fn go_back() {
  var earlier = copy @call
  if @history.undo(edit earlier) { keep(earlier) }
}

pub fn go_forward() {
  var later = copy @call
  if @history.redo(edit later) { keep(later) }
}

// A tab that has been frozen may not have heard of another's saves. Its change can't be made to the
// newer call instead, since that may be about another rig. Returns false if there was a newer call.
fn check_other_tabs() -> ignorable Bool {
  shown = copy @call
  @saved.read_again()
  if @call != shown {
    toasts.show("Another tab has changed this call, so that wasn't done.", kind: :warning)
    return false
  }

  true
}

fn keep(changed: Call) -> ignorable Bool {
  if not check_other_tabs() { return false }

  // A new finding mustn't move the center while someone is working there.
  @chosen = @centered
  @saved.set(changed)
  true
}

// Replaces the whole call, after asking if that would throw away someone's work.
pub action open(next: Call) {
  skip if running

  is_untouched = @call == samples.blank() or @sample is not none
  if not is_untouched {
    detail = "Its rig and its findings will go, in every tab. Undo can bring them back until you "
      + "leave the page, change the call in another tab, or make {max_undo_steps} more changes. "
      + "To keep them, cancel and save the call as a file."
    if not await dialog.confirm("Replace this call?", detail: detail, accept: "Replace") { return }
  }

  change(it => it = copy next)
  center(none, cause: :opening_a_call)
}

// If the device has this mark already, nothing is saved, since that would replace a call that
// couldn't be read.
pub fn mark(device: DeviceId, status: Status) {
  if @call.status(device) == status {
    check_other_tabs()
  } else {
    change(it => it.record(:mark(device, status)))
  }
}

// Records the result of the suggested test.
pub fn answer_test(is_live: Bool) {
  at = @advice.asked() else return
  change(it => it = it.answered(Reading { at, is_live }))
}
