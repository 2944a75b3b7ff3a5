// A call as text, for the browser's storage and for files.
import json
import ./calls { Call }
import ./findings { dead_at }
import ./routes { exists, inside }

pub fn write(call: Call) -> Text { json.encode(call) }

// The text may have been edited by hand, so it's none unless the page could have made this call.
// Decoding checks the claims on Rig.
pub fn read(text: Str) -> Call? {
  call = try json.try_decode<Call>(text)
  if call.rig.has_good_names() and has_sound_notes(call) { call } else { none }
}

fn has_sound_notes(call: Call) -> Bool {
  var replayed = Call { ..call, findings: [], out_of_reach: [] }
  for finding in call.findings {
    subject = match finding {
      // Only lamps and splitters are marked, and only they have a control cable.
      :mark(device, _) => routes.cable(device, :control)
      :tested(reading) => reading.at
    }

    if not exists(call.rig, subject) { continue }

    // The page keeps a dark display as a mark, but a file may have it as a test. That mustn't
    // replace the lit one that Mended can leave before it.
    is_dark_display = finding == dead_at(inside(subject.device, :power))
      and call.rig.kind(subject.device).takes(:control)
    if is_dark_display and not replayed.findings.has(finding) {
      replayed.findings.push(finding)
    } else {
      replayed.record(finding)
    }
  }

  for connection in call.out_of_reach {
    if exists(call.rig, connection) { replayed.set_reachable(connection, false) }
  }

  replayed == call
}
