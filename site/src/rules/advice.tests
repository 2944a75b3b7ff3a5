// These tests play whole calls on generated rigs. The caller is a model of its own, which pushes
// power and signal forward from the sources, and shares no code with routes.stet.
import ../wording
import ./batches { Batch, Source }
import ./devices { DeviceId, Inlet, Kind, Line, Outlet }
import ./findings { Finding, Reading, Status }
import ./rig { Rig }
import ./routes { cable, circuit, inside }
import ./small_rig { Additions, a, desk, far, fixtures, grow, near, pick }

// Returns the connections that are live.
fn switch_on(rig: Rig, broken: [Connection]) -> Set<Connection> {
  var on = Set<Connection>(), giving = Set<Outlet>()

  // Power may run against the order of the devices, so this goes round until nothing more comes on.
  var known = -1
  while known < on.size {
    known = on.size
    for id, device in rig.devices {
      var has_needs = true
      for line in [Line.power, :control] {
        if device.kind.takes(line) {
          is_fed =
            rig.cables.get(Inlet { device: id, line }).map(from => giving.has(from)) else true
          if is_fed and not broken.has(cable(id, line)) {
            on.add(cable(id, line))
          } else {
            has_needs = false
          }
        }

        if broken.has(inside(id, line)) { has_needs = false }
        if has_needs { on.add(inside(id, line)) }
      }

      if device.kind == :lamp {
        (thru, link) = (Outlet { device: id, number: 1 }, Outlet { device: id, number: 2 })
        if on.has(cable(id, :control)) { giving.add(thru) }
        if on.has(cable(id, :power)) { giving.add(link) }
        continue
      }

      sockets = rig.outlets(id).chunks(device.kind.outlets() / device.circuits)
      for index, shared in sockets {
        breaker = circuit(id, index + 1)
        if not has_needs or broken.has(breaker) { continue }
        on.add(breaker)
        for outlet in shared { giving.add(outlet) }
      }
    }
  }

  on
}

fn look_at(on: Set<Connection>, device: DeviceId) -> Status {
  if on.has(inside(device, :control)) { return :working }
  if on.has(inside(device, :power)) { :unresponsive } else { :unpowered }
}

fn fits(call: Call, broken: [Connection]) -> Bool {
  on = switch_on(call.rig, broken)
  call.findings.all(finding => match finding {
    :mark(device, status) => look_at(on, device) == status
    :tested(reading) => on.has(reading.at) == reading.is_live
  })
}

fn confirmed(advice: Advice) -> List<Connection> {
  advice.named.keys().filter(fault => advice.named[fault] == :confirmed)
}

// Answers each suggested test truthfully, until there are no more.
fn follow_advice(edit call: Call, on: Set<Connection>) -> Advice {
  var advice = advise(call)
  while advice.next is :ask(question, _) {
    at = question.at()
    expect call.was_live(at) is none
    is_live = on.has(at)
    counted = advice.counted(call, is_live)
    call = call.answered(Reading { at, is_live })
    after = advise(call)
    if question is :confirm(_) {
      expect if is_live { not after.suspects().has(at) } else { confirmed(after).has(at) }
      expect after.verdict == if is_live { :several_faults } else { advice.verdict }
    } else if advice.verdict is :one_fault(_) {
      expect after.verdict == :one_fault(question.left_by(is_live))
      expect counted == after.suspects()
    } else {
      expect after.verdict == :several_faults
      if counted is some(left) {
        expect after.leads.any(lead => Set.of(lead.candidates()) == Set.of(left))
      }
    }

    advice = after
  }

  advice
}

test "the suspects and the test are those that trying everything finds" (
  additions: Additions,
  marks: [(u8, Status); 2],
  blocked: List<u8>,
  has_tester: Bool,
) {
  var call = Call { rig: grow(additions), has_tester }
  all = connections(call.rig)
  for (choice, status) in marks { call.record(:mark(pick(fixtures(call.rig), choice), status)) }
  for choice in blocked { call.set_reachable(pick(all, choice), false) }

  advice = advise(call)
  suspects = all.filter(fault => fits(call, [fault]))
  if fits(call, []) {
    expect advice == Advice { verdict: :no_fault, leads: [], named: Map(), next: :nothing_to_ask }
  } else if suspects.is_empty() {
    expect advice.verdict == :several_faults
  } else {
    expect advice.verdict == :one_fault(suspects)
    worlds = suspects.map(fault => switch_on(call.rig, [fault]))
    testable = all.filter(at => has_tester or at.part != :cable)
    gaps = testable
      .filter(at => not call.out_of_reach.has(at))
      .map(at => (2 * worlds.count(on => on.has(at)) - suspects.size).abs())
    best_gap = gaps.min() else suspects.size
    if advice.next is :ask(question, _) {
      (if_live, if_dead) = (question.left_by(true), question.left_by(false))
      expect (if_live.size - if_dead.size).abs() == best_gap
      expect if_live == suspects.filter(fault => switch_on(call.rig, [fault]).has(question.at()))
    } else {
      expect best_gap == suspects.size
    }
  }
}

test "from one dead fixture, the advice leads to the hidden fault" (
  additions: Additions,
  choice: u8,
) {
  var call = Call { rig: grow(additions) }
  fault = pick(connections(call.rig), choice)
  on = switch_on(call.rig, [fault])
  noticed = fixtures(call.rig).last_where(id => look_at(on, id) != :working) else return
  call.record(:mark(noticed, look_at(on, noticed)))
  expect follow_advice(edit call, on).verdict == :one_fault([fault])
}

// To the caller, a dead socket looks just like a break in the cable that it holds.
test "whichever socket is dead, the advice ends at a remedy that names it" (
  additions: Additions,
  choice: u8,
) {
  var call = Call { rig: grow(additions) }
  plug = pick(call.rig.cables.keys(), choice)
  socket = call.rig.cables[plug]
  on = switch_on(call.rig, [cable(plug.device, plug.line)])
  noticed = fixtures(call.rig).last_where(id => look_at(on, id) != :working) else return
  call.record(:mark(noticed, look_at(on, noticed)))
  remedies = follow_advice(edit call, on).named.keys().map(it => wording.remedy(call.rig, it))

  (source, fed) = (call.rig.devices[socket.device], call.rig.devices[plug.device])
  label: Text = match (source.kind, plug.line) {
    (:lamp, :control) => "Thru"
    (:lamp, :power) => "Link"
    else => "Out {socket.number}"
  }

  expect remedies.size == 1
  expect remedies[0].ends_with(
    ", {label} on {source.name} may be dead, so feed {fed.name} from another socket."
  )
}

test "with up to three faults, the advice ends at some that explain everything" (
  additions: Additions,
  choices: [u8; 3],
) {
  var call = Call { rig: grow(additions) }
  on = switch_on(call.rig, choices.map(choice => pick(connections(call.rig), choice)))
  for id in fixtures(call.rig) { call.record(:mark(id, look_at(on, id))) }
  advice = follow_advice(edit call, on)
  expect advice.leads.all(lead => lead.suspects.size == 1)
  expect fits(call, advice.suspects())
}

test "with only some lamps marked, and with or without a tester, the advice explains everything" (
  additions: Additions,
  choices: [u8; 3],
  seen: [u8; 5],
  has_tester: Bool,
) {
  var call = Call { rig: grow(additions), has_tester }
  on = switch_on(call.rig, choices.map(choice => pick(connections(call.rig), choice)))
  for id in seen.map(choice => pick(fixtures(call.rig), choice)) {
    call.record(:mark(id, look_at(on, id)))
  }

  advice = follow_advice(edit call, on)
  if has_tester { expect fits(call, advice.named.keys()) }

  // Without one, a lead may keep several suspects, and any of them will do.
  if advice.verdict is :several_faults {
    expect fits(call, advice.leads.map(lead => pick(lead.suspects, choices[0])))
  }
}

test "however many things are broken, the questions end at faults that really are" (
  additions: Additions,
  choices: List<u8>,
  seen: [u8; 3],
) {
  var call = Call { rig: grow(additions) }
  broken = choices.map(choice => pick(connections(call.rig), choice))
  on = switch_on(call.rig, broken)
  for id in seen.map(choice => pick(fixtures(call.rig), choice)) {
    call.record(:mark(id, look_at(on, id)))
  }

  named = follow_advice(edit call, on).named.keys()
  expect named.all(fault => broken.has(fault)) and fits(call, named)
}

test "as faults are mended in turn, the rest stay confirmed, and every finding stays true" (
  additions: Additions,
  choices: [u8; 3],
  first: u8,
) {
  var call = Call { rig: grow(additions) }
  var broken = choices.map(choice => pick(connections(call.rig), choice))
  on = switch_on(call.rig, broken)
  for id in fixtures(call.rig) { call.record(:mark(id, look_at(on, id))) }
  var waiting = confirmed(follow_advice(edit call, on))
  while not waiting.is_empty() {
    fault = pick(waiting, first)
    call.mend(fault)
    broken.retain(it => it != fault)
    waiting.retain(it => it != fault)
    expect Set.of(confirmed(advise(call))) == Set.of(waiting) and fits(call, broken)
  }
}

// Far could be out because of the desk or the mains, so it's no evidence against either.
test "a symptom that another lead could explain doesn't get a suspect named as the fault" {
  found: List<Finding> = [
    :mark(near, :unresponsive),
    :mark(far, :unresponsive),
    :mark(a, :unpowered),
  ]
  expect advise(Call { rig: small_rig.with_near_and_far(), findings: found }).named.keys() == []
}

test "the questions don't stop at a suspect that only a shared symptom favors" {
  var call = Call { rig: small_rig.with_near_and_far() }
  var seen: List<DeviceId> = [a, far]
  for name in ["Left", "Right"] {
    seen.push(batches.add(edit call.rig, Batch {
      kind: :lamp,
      name,
      count: 8,
      control_from: Source(desk),
    }))
  }

  broken = [inside(a, :power), inside(desk, :control)]
  on = switch_on(call.rig, broken)
  for id in seen { call.record(:mark(id, look_at(on, id))) }
  expect Set.of(follow_advice(edit call, on).named.keys()) == Set.of(broken)
}
