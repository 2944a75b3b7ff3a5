// This test makes the changes that the page can, in any order. Its caller may be wrong about
// anything.
import ./report
import ./rules/advice { advise }
import ./rules/call_file
import ./rules/calls { Call }
import ./rules/devices { Kind, circuit_counts }
import ./rules/findings { Reading, Status }
import ./rules/routes { connections }
import ./rules/small_rig { Additions, fixtures, pick }
import ./wording

// Each u8 chooses among the things that the step could apply to.
type Step =
  | mark(u8, Status)
  | test_cable(u8, Bool)
  | answer(Bool)
  | set_aside
  | switch_tester
  | take_back(u8)
  | mend(u8)
  | move_cable(u8, u8)
  | test_circuit(u8, Bool)
  | set_circuits(u8, u8)
  | add(Kind)
  | remove(u8)

// A step does nothing if there's nothing for it to apply to.
fn take_step(edit call: Call, step: Step, new_name: Str) {
  (devices, markable) = (call.rig.devices.keys(), fixtures(call.rig))
  distros = devices.filter(id => call.rig.kind(id) == :distro)
  cables = connections(call.rig).filter(it => it.part == :cable)
  circuits = connections(call.rig).filter(it => it.part is :circuit(_))
  match step {
    :mark(choice, status) => if markable.size > 0 {
      call.record(:mark(pick(markable, choice), status))
    }
    :test_cable(choice, is_live) => if cables.size > 0 {
      call.record(:tested(Reading { at: pick(cables, choice), is_live }))
    }
    :answer(is_live) => if advise(call).asked() is some(at) {
      call = call.answered(Reading { at, is_live })
      expect advise(call).asked() != at
    }
    :set_aside => if advise(call).asked() is some(at) { call.set_reachable(at, false) }
    :switch_tester => call.has_tester = not call.has_tester
    :take_back(choice) => if call.findings.size > 0 { call.forget(pick(call.findings, choice)) }
    :mend(choice) => {
      named = advise(call).named.keys()
      if named.is_empty() { return }
      fault = pick(named, choice)
      call.mend(fault)
      expect not advise(call).suspects().has(fault)
    }
    :move_cable(to, from) => if cables.size > 0 {
      inlet = pick(cables, to).inlet()
      call.rig.unplug(inlet)
      sources = call.rig.possible_sources(inlet)
      if sources.size > 0 { call.rig.plug(pick(sources, from), inlet) }
    }
    :test_circuit(choice, is_live) => if circuits.size > 0 {
      call.record(:tested(Reading { at: pick(circuits, choice), is_live }))
    }
    :set_circuits(choice, count) => if distros.size > 0 {
      call.set_circuits(pick(distros, choice), pick(circuit_counts, count))
    }
    :add(kind) => _ = call.rig.add(kind, new_name)
    :remove(choice) => if devices.size > 0 { call.remove_device(pick(devices, choice)) }
  }
}

test "after any changes, a call can be reloaded and written up, and its questions end" (
  additions: Additions,
  steps: [Step; 20],
  answers: u8,
) {
  var call = Call { rig: small_rig.grow(additions) }
  for index, step in steps {
    take_step(edit call, step, "New {index}")
    expect call_file.read(call_file.write(call)) == call
    notes = report.write(call)
    advice = advise(call)
    suspects = advice.suspects()
    for it in suspects {
      caveat = if advice.named.get(it) == :unconfirmed { " (Not confirmed)" } else { "" }
      expect notes.contains("- {wording.connection(call.rig, it)}{caveat}\n")
    }

    // A reader would take any other connection that's named for a broken one, unless it's listed
    // as one that can't be tested.
    set_aside = call.out_of_reach.map(it => "- {wording.connection(call.rig, it)}\n").join("")
    rest = notes.replace("Can't be tested:\n{set_aside}", "")
    for it in connections(call.rig).filter(it => not suspects.has(it)) {
      expect not rest.replace("\n", " ").contains("{wording.connection(call.rig, it)} ")
    }
  }

  var asked = List<routes.Connection>()
  while advise(call).asked() is some(at) {
    expect not asked.has(at)
    call = call.answered(Reading { at, is_live: ((answers >> (asked.size % 8)) & 1) == 1 })
    asked.push(at)
  }
}
