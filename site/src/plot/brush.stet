// What a click on the plot does. With a mark in hand, a whole truss is marked as fast as the caller
// can list it.
import ../rules/devices { DeviceId }
import ../rules/findings { Status }
import ../session { Cause }

var held: Status? = none

pub fn apply(device: DeviceId, cause: Cause = :other) {
  session.center(device, cause: cause)
  if @held is some(status) and session.rig.kind(device).can_be_marked() {
    session.mark(device, status)
  }
}

pub view BrushBar() {
  <div class="bar">
    <span class="muted">"Click a lamp to"</span>
    <div class="segmented" role="group" aria-label="What a click on a lamp does">
      <button aria-pressed={@held is none} on.click={@held = none}>"Trace"</button>
      for status in Status.all {
        <button class="{status.name}" aria-pressed={@held == status} on.click={@held = status}>
          "Mark {status.name}"
        </button>
      }
    </div>
    <ul class="legend" aria-label="Key">
      <li class="control">"Control"</li>
      <li class="power">"Power"</li>
      <li class="suspected">"Suspect"</li>
    </ul>
  </div>
}
