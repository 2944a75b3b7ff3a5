// The call that's open, and the device that's centered in it.
import ./rules/advice { advise }
import ./rules/calls { Call }
import ./rules/devices { DeviceId }
import ./rules/findings { Finding, Status }
import ./samples { Sample }

pub var call = Sample.washes_out.call()
var chosen: DeviceId? = none

pub live rig = @call.rig
pub live outlook = advise(@call)
pub live suspects = Set.of(@outlook.suspects())

// Until someone chooses, it's the first device that was reported in trouble.
pub live centered: DeviceId? = if @chosen is some(id) and @rig.devices.has(id) {
  id
} else {
  @call.findings.first_where(finding => finding.is_trouble())?.device()
    else @rig.devices.keys().first()
}

pub fn center(device: DeviceId) { @chosen = device }

// If the change fails, the call stays as it was.
pub fn change<E>(make_change: fn(edit Call) fails E) fails E {
  var changed = @call
  make_change(edit changed)

  // A new finding mustn't move the center while someone is working there.
  @chosen = @centered
  @call = changed
}

// Giving a device the mark that it already has takes that mark off.
pub fn toggle_mark(device: DeviceId, status: Status) {
  mark = Finding.mark(device, status)
  change(it => if it.findings.has(mark) { it.forget(mark) } else { it.record(mark) })
}
