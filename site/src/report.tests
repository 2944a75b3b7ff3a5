// The notes that are copied for a ticket.
import test_tabs { css, open_tab }
import ./samples { Sample }
import ./steps { mark }

with test_tabs

test "the notes have the verdict, the suspects, the next test and the findings" {
  tab = open_tab("/")
  tab.click("Clear all")
  mark(tab, "Back 1", "Working")
  mark(tab, "Back 2", "Unpowered")
  expect steps.notes(tab) == """
    2 suspects

    Suspects:
    - Power cable from Back distro to Back 2
    - Fuse in Back 2

    Test next:
    - Put a tester on the power plug going into Back 2. Is there power?

    Findings:
    - Back 1 is working
    - Back 2 is unpowered

    """
}

test "with several faults, the notes list each lead" {
  tab = open_tab("/")
  mark(tab, "Wash 3", "Working")
  mark(tab, "Front 3", "Unresponsive")
  expect steps.notes(tab).starts_with("""
    Several faults are needed

    Lead 1:
    - Address or receiver of Front 3

    Lead 2:
    - Control cable from Wash 3 to Wash 4

    Test next:
    - Put a tester on the control plug going into Wash 4. Is there a signal?

    Findings:
    """)
}

test "the notes don't call a receiver dead just because no signal reaches it" {
  tab = open_tab("/")
  for word in ["No", "Yes", "No"] { steps.answer(tab, word) }
  expect steps.suspects(tab) == ["Control cable from Desk to Splitter"]
  expect not steps.notes(tab).contains("Receiver in Splitter")
}

test "the notes end with what the caller can't test, and the cables that aren't entered" {
  tab = steps.open_new_call()
  steps.add_lamps(tab, "Par", 2, power_from: "Not known yet")
  for name in ["Par 1", "Par 2"] { mark(tab, name, "Unpowered") }
  tab.click("They can't test that")
  tab.click("The caller has a cable tester")
  expect steps.notes(tab).ends_with("""
    Findings:
    - Par 1 is unpowered
    - Par 2 is unpowered

    The caller has no cable tester.

    Can't be tested:
    - Power feed to Par 1

    No cable is entered for 2 inputs. Until one is, an input is taken to have a feed of its own, so a shared cause could be missed.

    """)
}

test "whatever the panel says about a call, the notes say too" {
  tab = open_tab("/")
  steps.open_sample(tab, Sample.all[each(0..Sample.all.size)].title)
  has_tester = each(true, false)
  for _ in 0..each(0, 1, 3) {
    if tab.is_visible("They can't test that") { tab.click("They can't test that") }
  }

  if not has_tester { tab.click("The caller has a cable tester") }
  if each(false, true) {
    tab.click("Edit its sockets")
    tab.type("Power in from", "Nothing")
  }

  notes = steps.notes(tab)
  said = tab.texts(css("aside h2, .question")) + steps.suspects(tab) + steps.named(tab)
  expect (said + steps.findings(tab)).all(it => notes.contains(it))

  // After the newest finding come these, in this order, and nothing else.
  var ending = "- {steps.findings(tab)[0]}\n"
  if not has_tester { ending.add("\nThe caller has no cable tester.\n") }
  if tab.is_visible("Can't be tested") { ending.add("\nCan't be tested:\n") }
  for it in steps.set_aside(tab) { ending.add("- {it}\n") }
  for warning in tab.texts(css(".loose-ends")) { ending.add("\n{warning}\n") }
  expect notes.ends_with(ending)
}

test "the opening sample's notes end with its findings" {
  expect steps.notes(open_tab("/")) == """
    8 suspects

    Suspects:
    - Power cable from Mains to Splitter
    - Fuse in Splitter
    - Control cable from Desk to Splitter
    - Receiver in Splitter
    - Control cable from Splitter to Wash 1
    - Control cable from Wash 1 to Wash 2
    - Control cable from Wash 2 to Wash 3
    - Control cable from Wash 3 to Wash 4

    Test next:
    - Is the signal light on Splitter lit?

    Findings:
    - Front 1 is working
    - Front 2 is working
    - Front 3 is working
    - Front 4 is working
    - Front 5 is working
    - Front 6 is working
    - Wash 4 is unresponsive
    - Wash 5 is unresponsive
    - Wash 6 is unresponsive

    """
}
