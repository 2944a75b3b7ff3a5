// When a fault is named, what its remedy says, and what Mended does.
import test_tabs { BrowserTab, css, open_tab }
import ../steps {
  answer, center, findings, headline, mark, named, notes, open_washes, question, remedy, suspects,
}

with test_tabs

test "a cable that the last answer found dead is named at once" {
  tab = open_tab("/")
  for word in ["Yes", "Yes", "No"] { answer(tab, word) }
  expect named(tab) == ["Control cable from Wash 2 to Wash 3"]
  expect tab.count(css(".suggestion")) == 0 and not notes(tab).contains("Not confirmed")
}

test "a last suspect that can't be tested is named, as not confirmed" {
  tab = open_tab("/")
  for _ in 0..3 { answer(tab, "Yes") }
  asked = "Put a tester on the control plug going into Wash 4. Is there a signal?"
  last = "Control cable from Wash 3 to Wash 4"
  expect question(tab) == asked and named(tab) == []
  expect notes(tab).contains("- {last}\n\nTest next:\n- {asked}\n")

  (away, back) = each(
    ("The caller has a cable tester", "The caller has a cable tester"),
    ("They can't test that", "Take back: Control cable from Wash 3 to Wash 4"),
  )

  tab.click(away)
  expect named(tab) == [last, "Not confirmed"] and tab.count(css(".question")) == 0
  expect tab.texts(css(".pin text")) == ["Fix this", "Not confirmed"]
  expect tab.is_visible("Mended: {last}") and tab.is_visible("The caller has a cable tester")
  expect notes(tab).contains("Suspects:\n- {last} (Not confirmed)\n\nFindings:")
  tab.click(back)
  expect question(tab) == asked and named(tab) == []
}

test "a circuit's lit light leaves three faults, and a dark one names its breaker" {
  tab = steps.open_tripped()
  answer(tab, "Yes")
  expect headline(tab) == "Several faults are needed"
  expect tab.texts(css(".symptoms")) == [4, 5, 6].map(it => "Par {it} is unpowered.")
  expect suspects(tab)
    == [4, 5, 6].flat_map(it => ["Power cable from Distro to Par {it}", "Fuse in Par {it}"])
  expect findings(tab)[0] == "The light for circuit 2 on Distro is lit"

  breaker = "Circuit 2 breaker in Distro"
  tab.click("Undo")
  answer(tab, "No")
  expect named(tab) == [breaker]
  expect tab.texts(css(".named-fault p")) == [
    "Unplug what's on this circuit, and reset its breaker once. If it trips again, call the venue's electrician.",
  ]
  expect notes(tab).starts_with("One suspect left\n\nSuspects:\n- {breaker}\n\nFindings:")
  expect notes(tab).ends_with("- The light for circuit 2 on Distro is dark\n")
  tab.click("Mended: {breaker}")
  expect findings(tab) == [9, 8, 7, 3, 2, 1].map(it => "Par {it} is working")
}

test "a cable's remedy goes on to its socket, whether or not the cable is confirmed" {
  tab = open_tab("/")
  for word in ["Yes", "No", "No"] { answer(tab, word) }
  expect named(tab) == ["Control cable from Splitter to Wash 1"]
  expect remedy(tab)
    == "Push both plugs home. If that doesn't help, swap the cable. "
      + "If a good cable doesn't help, Out 1 on Splitter may be dead, so feed Wash 1 from another socket."

  for _ in 0..3 { tab.click("Undo") }
  tab.click("The caller has a cable tester")
  for _ in 0..3 { answer(tab, "Yes") }
  expect named(tab) == ["Control cable from Wash 3 to Wash 4", "Not confirmed"]
  expect remedy(tab).ends_with("Thru on Wash 3 may be dead, so feed Wash 4 from another socket.")
}

test "a linked cable's remedy names the Link, and one that isn't entered names no socket" {
  tab = open_washes()
  mark(tab, "Wash 2", "Working")
  for name in ["Wash 3", "Wash 4"] { mark(tab, name, "Unpowered") }
  answer(tab, "No")
  expect remedy(tab).ends_with("Link on Wash 2 may be dead, so feed Wash 3 from another socket.")

  center(tab, "Wash 3")
  tab.click("Edit its sockets")
  tab.type("Power in from", "Nothing")
  expect named(tab) == ["Power feed to Wash 3"]
  expect remedy(tab)
    == "No cable has been entered here. Ask whether it's plugged in, and what it comes from."
  tab.click("Mended: Power feed to Wash 3")
  expect findings(tab) == ["Wash 2 is working"]
}

const control_cable = "Control cable from Wash 2 to Wash 3"
const power_cable = "Power cable from Wash distro to Wash 2"

fn fronts() -> List<Text> { List.filled_by(6, index => "Front {index + 1} is working") }
fn lit(lamp: Str) -> Text { "The display on {lamp} is lit" }

fn mend_one_of_two() -> BrowserTab {
  tab = open_tab("/")
  mark(tab, "Wash 2", "Unpowered")
  for word in ["No", "Yes", "Yes", "No"] { answer(tab, word) }
  expect named(tab).sorted() == [control_cable, power_cable]
  tab.click("Mended: {control_cable}")
  tab
}

test "mending one fault leaves the other confirmed, since its lamps still show power" {
  tab = mend_one_of_two()
  expect headline(tab) == "One suspect left" and named(tab) == [power_cable]
  expect tab.texts(css(".pin")) == ["Fix this"] and tab.count(css(".question")) == 0
  expect findings(tab).size == 13

  washes: List<Text> = ["Wash 4", "Wash 5", "Wash 6"]
  expect notes(tab).contains("Findings:\n- {(fronts() + washes.map(lit)).join("\n- ")}\n")
  for name in washes { expect tab.has_text("{name} on the plot", "Not marked") }
}

test "Mended is one step to undo, and a new mark replaces the lit display that it left" {
  tab = mend_one_of_two()
  tab.click("Undo")
  expect named(tab).sorted() == [control_cable, power_cable] and findings(tab).size == 14
  tab.click("Redo")
  mark(tab, "Wash 4", "Working")
  kept = findings(tab)
  expect kept.size == 13 and not kept.has(lit("Wash 4")) and kept.has(lit("Wash 5"))
  tab.reload()
  expect findings(tab) == kept
}

test "Mended keeps that an unresponsive splitter's power light is lit" {
  tab = open_tab("/")
  steps.open_sample(tab, "Half the stage is dark")
  mark(tab, "Splitter", "Unresponsive")
  answer(tab, "No")
  expect remedy(tab).ends_with("Out 2 on Desk may be dead, so feed Splitter from another socket.")
  tab.click("Mended: Control cable from Desk to Splitter")
  expect headline(tab) == "Nothing is reported dead"

  lamps = List.filled_by(6, i => "Wash {i + 1}") + List.filled_by(5, i => "Back {i + 1}")
  expect findings(tab).reversed()
    == fronts() + lamps.map(lit) + ["The power light on Splitter is lit"]
}

test "a fault that isn't confirmed can be mended, and its test stays set aside" {
  tab = open_tab("/")
  steps.open_sample(tab, "The back truss has no power")
  answer(tab, "Yes")
  tab.click("They can't test that")
  breaker = "Breaker in Back distro"
  expect tab.texts(css(".suggestion p")) == ["They can't make the test that would settle this."]
  expect named(tab) == [breaker, "Not confirmed"]
  expect tab.texts(css(".pin text")) == ["Fix this", "Not confirmed"]

  tab.click("Mended: {breaker}")
  expect headline(tab) == "Nothing is reported dead" and findings(tab).size == 7
  expect findings(tab)[0] == "The power plug going into Back distro has power"
  expect steps.set_aside(tab) == [breaker]
}

test "a lamp that goes dark after Mended loses its lit display, and the others keep theirs" {
  tab = open_tab("/")
  for word in ["Yes", "Yes", "No"] { answer(tab, word) }
  tab.click("Mended: {control_cable}")
  center(tab, "Wash 5")
  tab.press("3")
  expect findings(tab).filter(it => it.contains("display")) == [lit("Wash 6"), lit("Wash 4")]
  expect findings(tab).size == 11
  expect suspects(tab) == ["Power cable from Wash distro to Wash 5", "Fuse in Wash 5"]
  answer(tab, "Yes")
  expect named(tab) == ["Fuse in Wash 5"] and tab.count(css(".suggestion")) == 0
}

test "a double click mends one fault, and not the next lead's too" {
  tab = open_tab("/")
  mark(tab, "Wash 3", "Working")
  for name in ["Front 2", "Front 3"] { mark(tab, name, "Unresponsive") }
  tab.double_click("Mended: Address or receiver of Front 2")
  expect suspects(tab) == ["Address or receiver of Front 3", "Control cable from Wash 3 to Wash 4"]
}
