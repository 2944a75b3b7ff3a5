// The headline, and the lists of suspects, leads and findings.
import test_tabs { css, open_tab }
import ../rules/calls { Call }
import ../rules/small_rig { a, far, near }
import ../steps {
  answer, center, findings, headline, mark, named, notes, open_pars, open_washes, question,
  suspects,
}

with test_tabs

test "three answers take eight suspects down to one, which is then mended" {
  tab = open_tab("/")
  expect headline(tab) == "8 suspects"
  expect question(tab) == "Is the signal light on Splitter lit?"
  answer(tab, "Yes")
  expect suspects(tab) == [
    "Control cable from Splitter to Wash 1", "Control cable from Wash 1 to Wash 2",
    "Control cable from Wash 2 to Wash 3", "Control cable from Wash 3 to Wash 4",
  ]
  expect question(tab) == "Put a tester on the control plug going into Wash 2. Is there a signal?"
  answer(tab, "No")
  answer(tab, "Yes")
  expect headline(tab) == "One suspect left"
  expect suspects(tab) == ["Control cable from Wash 1 to Wash 2"]
  tab.click("Mended: Control cable from Wash 1 to Wash 2")
  expect headline(tab) == "Nothing is reported dead"
  expect findings(tab).size == 11
}

test "a wrong answer can be taken back" {
  tab = open_tab("/")
  answer(tab, "No")
  tab.click("Take back: The signal light on Splitter is dark")
  expect headline(tab) == "8 suspects"
  tab.click("Clear all")
  expect findings(tab).is_empty() and suspects(tab).is_empty()
}

test "Clear all takes only the findings, and can be undone and redone" {
  tab = open_tab("/")
  for label in ["They can't test that", "The caller has a cable tester", "Clear all"] {
    tab.click(label)
  }

  expect findings(tab) == [] and steps.set_aside(tab) == ["Receiver in Splitter"]
  tab.press("ctrl+z")
  expect headline(tab) == "8 suspects" and question(tab) == "Does Back 1 follow the desk?"
  tab.press("ctrl+shift+z")
  expect findings(tab) == []
  expect notes(tab) == """
    Nothing is reported dead

    The caller has no cable tester.

    Can't be tested:
    - Receiver in Splitter

    """
}

test "an unpowered splitter moves the search to its power chain" {
  tab = open_tab("/")
  mark(tab, "Splitter", "Unpowered")
  expect suspects(tab) == ["Power cable from Mains to Splitter", "Fuse in Splitter"]
}

test "a circuit is a suspect only while all the dark lamps are on it" {
  tab = open_pars()
  for name in ["Par 4", "Par 5"] { mark(tab, name, "Unpowered") }
  shared: List<Text> = ["Supply at Mains", "Power cable from Mains to Distro", "Breaker in Distro"]
  expect headline(tab) == "4 suspects" and suspects(tab) == shared + ["Circuit 2 breaker in Distro"]
  expect question(tab) == "Put a tester on the power plug going into Distro. Is there power?"
  expect tab.texts(css(".answer small")) == ["leaves 2 suspects", "leaves 2 suspects"]
  mark(tab, "Par 7", "Unpowered")
  expect suspects(tab) == shared
}

test "dark lamps at the end of a feed point at the cables before them, and not at a fuse" {
  tab = open_washes()
  for name in ["Wash 3", "Wash 4"] { mark(tab, name, "Unpowered") }
  mark(tab, "Wash 5", "Working")
  last = "Power cable from Wash 2 to Wash 3"
  expect suspects(tab)
    == ["Power cable from Distro to Wash 1", "Power cable from Wash 1 to Wash 2", last]
  mark(tab, "Wash 2", "Working")
  expect suspects(tab) == [last] and tab.texts(css(".suggestion h3")) == ["Confirm it"]
  expect question(tab) == "Put a tester on the power plug going into Wash 3. Is there power?"
  answer(tab, "No")
  expect notes(tab).contains("Suspects:\n- {last}\n")
  tab.click("Mended: {last}")
  expect findings(tab) == ["Wash 2 is working", "Wash 5 is working"]

  tab.click("Clear all")
  mark(tab, "Wash 2", "Unpowered")
  mark(tab, "Wash 3", "Working")
  expect named(tab) == ["Fuse in Wash 2"] and tab.count(css(".suggestion")) == 0
}

test "an unrelated dark lamp needs a second fault, and both are followed up" {
  tab = open_tab("/")
  mark(tab, "Front 3", "Unpowered")
  expect headline(tab) == "Several faults are needed"
  expect tab.texts(css(".symptoms")) == [
    "Front 3 is unpowered.",
    "Wash 4 is unresponsive. Wash 5 is unresponsive. Wash 6 is unresponsive.",
  ]
  expect question(tab) == "Put a tester on the power plug going into Front 3. Is there power?"
  answer(tab, "Yes")
  expect question(tab) == "Is the signal light on Splitter lit?"
  expect tab.texts(css(".suggestion h3")) == ["Test next, for lead 2"]
  tab.click("Mended: Fuse in Front 3")
  expect headline(tab) == "8 suspects"
}

test "a lead names three of its symptoms, and counts the rest" {
  tab = open_tab("/")
  mark(tab, "Wash 3", "Unresponsive")
  mark(tab, "Front 3", "Unpowered")
  expect tab.texts(css(".symptoms"))[1].ends_with("Wash 5 is unresponsive. And 1 more.")
}

test "a lead's rivals are listed under its suspects, with the reason" {
  tab = steps.open_new_call()
  steps.add_splitter(tab, "Mains (6 free)")
  steps.add_lamps(tab, "Near", 1, control_from: "Desk (3 free)", power_from: "Not known yet")
  steps.add_lamps(tab, "Far", 1, control_from: "Splitter (8 free)", power_from: "Not known yet")
  steps.add_lamps(tab, "Par", 1, control_from: "Splitter (7 free)", power_from: "Mains (5 free)")
  for name in ["Near", "Far"] { mark(tab, name, "Unresponsive") }
  mark(tab, "Par", "Unpowered")
  expect tab.texts(css(".particulars > h3, .particulars .summary, .suspects li")) == [
    "Lead 1",
    "Output of Desk",
    "Or, if another lead is behind some of that:",
    "Control cable from Desk to Near",
    "Address or receiver of Near",
    "Lead 2",
    "Supply at Mains",
    "Power cable from Mains to Par",
    "Fuse in Par",
  ]
  expect tab.texts(css(".suggestion h3")) == ["Test next, for lead 1"]
  expect question(tab) == "Put a tester on the control plug going into Near. Is there a signal?"
}

// Far could be out because of the desk, as Near could, or because of the mains, as A could.
test "a lead's only suspect is tested against its rivals before it's named" {
  tab = open_tab("/")
  steps.load_call(tab, Call {
    rig: small_rig.with_near_and_far(),
    findings: [:mark(near, :unresponsive), :mark(far, :unresponsive), :mark(a, :unpowered)],
  })

  expect suspects(tab)[..3]
    == ["Output of Desk", "Control cable from Desk to Near", "Address or receiver of Near"]
  expect tab.texts(css(".pin")) == ["Test here"] and tab.count(css(".named-fault")) == 0
  expect notes(tab).contains("some of lead 1:\n- Control cable from Desk to Near\n")
  expect tab.texts(css(".answer small")) == ["leaves 1 suspect", "leaves 2 suspects"]
  answer(tab, "Yes")
  expect named(tab) == ["Address or receiver of Near"]
  expect question(tab) == "Is the power light on Mains lit?"
  answer(tab, "No")
  expect named(tab) == ["Address or receiver of Near", "Supply at Mains"]
}

test "a dead cable that feeds working lamps is called out" {
  tab = open_tab("/")
  center(tab, "Front 1")
  tab.click("Record a test: Control cable from Desk to Front 1")
  tab.click("Tested dead at the far end")
  expect headline(tab) == "Several faults are needed"
  expect tab.has_text(css("aside .alert"), "entered wrongly")
  expect tab.texts(css(".standing"))[0] == "Dead"
  tab.click("Record a test: Control cable from Desk to Front 1")
  tab.click("Tested live at the far end")
  expect headline(tab) == "8 suspects"
}

test "a contradicted symptom names the newest finding that shows its connection live" {
  tab = open_pars()
  center(tab, "Par 1")
  tab.click("Record a test: Control cable from Desk to Par 1")
  tab.click("Tested dead at the far end")
  tab.click(css(".marks button", text: "Working"))
  mark(tab, "Par 2", "Working")

  // This one is newer, but says nothing of the signal.
  if each(false, true) { mark(tab, "Par 9", "Unpowered") }
  said = "“Par 2 is working” contradicts that test."
  expect headline(tab) == "Several faults are needed"
  expect tab.texts(css("aside .alert"))
    == ["{said} Either a fault comes and goes, or a finding or a cable was entered wrongly."]
  expect notes(tab)
    .contains("findings:\n- The control plug going into Par 1 has no signal. {said}\n")
  tab.click("Take back: Par 2 is working")
  expect tab.has_text(css("aside .alert"), "“Par 1 is working” contradicts")
}

test "a contradicted mark names the finding that contradicts it" {
  tab = open_tab("/")
  mark(tab, "Back 1", "Working")
  mark(tab, "Splitter", "Unpowered")
  expect tab.has_text(css("aside .alert"), "“Back 1 is working” contradicts that mark.")
}
