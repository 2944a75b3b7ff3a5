// A call as text, for the browser's storage and for files.
import json
import ./calls { Call, corrects }
import ./findings { Finding, dead_at, live_at }
import ./rig { Rig }
import ./routes { exists, inside }

pub fn write(call: Call) -> Text { json.encode(call) }

// The text may have been edited by hand, so it's none unless the call keeps the rules that the page
// relies on. It needn't be one that the page could have made. Decoding checks the claims on Rig.
pub fn read(text: Str) -> Call? {
  call = try json.try_decode<Call>(text)
  is_valid = call.rig.has_good_names()
    and call.findings.all(finding => is_about_the_rig(call.rig, finding))
    and can_stand_together(call.rig, call.findings)
    and call.out_of_reach.all(at => exists(call.rig, at))
    and Set.of(call.out_of_reach).size == call.out_of_reach.size
  if is_valid { call } else { none }
}

fn is_about_the_rig(rig: Rig, finding: Finding) -> Bool {
  match finding {
    :mark(device, _) => rig.devices.has(device) and rig.kind(device).can_be_marked()
    :tested(reading) => exists(rig, reading.at)
  }
}

// No finding may be there that a later one would have replaced. So a device has one mark at most,
// and any look at its display or its lights comes after that. A connection has one test at most,
// but for a display that's lit and then dark.
fn can_stand_together(rig: Rig, findings: [Finding]) -> Bool {
  for index, later in findings {
    for earlier in findings[..index] {
      if corrects(later, earlier) and not is_lit_then_dark(rig, earlier, later) { return false }
    }
  }

  true
}

// The page keeps a dark display as a mark, but a file may have it as a test, after an unresponsive
// mark. Mended turns that mark into a lit display, and the call has to read back with both. A
// splitter's power light counts as its display.
fn is_lit_then_dark(rig: Rig, earlier: Finding, later: Finding) -> Bool {
  display = inside(later.device(), :power)
  rig.kind(display.device).can_be_marked()
    and earlier == live_at(display)
    and later == dead_at(display)
}
