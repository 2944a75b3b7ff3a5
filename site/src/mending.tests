// Whole calls about what Mended keeps.
import test_tabs { BrowserTab, css, open_tab }
import ./steps { answer, findings, headline, mark, named, notes }

with test_tabs

const control_cable = "Control cable from Wash 2 to Wash 3"
const power_cable = "Power cable from Wash distro to Wash 2"

fn fronts() -> List<Text> { List.filled_by(6, index => "Front {index + 1} is working") }
fn lit(lamp: Str) -> Text { "The display on {lamp} is lit" }

fn mend_one_of_two() -> BrowserTab {
  tab = open_tab("/")
  mark(tab, "Wash 2", "Unpowered")
  for word in ["No", "Yes", "Yes", "No"] { answer(tab, word) }
  expect named(tab).sorted() == [control_cable, power_cable]
  tab.click("Mended: {control_cable}")
  tab
}

test "mending one fault leaves the other confirmed, since its lamps still show power" {
  tab = mend_one_of_two()
  expect headline(tab) == "One suspect left" and named(tab) == [power_cable]
  expect tab.texts(css(".pin")) == ["Fix this"] and tab.count(css(".question")) == 0
  expect findings(tab).size == 13

  washes: List<Text> = ["Wash 4", "Wash 5", "Wash 6"]
  expect notes(tab).contains("Findings:\n- {(fronts() + washes.map(lit)).join("\n- ")}\n")
  for name in washes { expect tab.has_text("{name} on the plot", "Not marked") }
}

test "that's one step to undo, and a new mark replaces a lit display" {
  tab = mend_one_of_two()
  tab.click("Undo")
  expect named(tab).sorted() == [control_cable, power_cable] and findings(tab).size == 14
  tab.click("Redo")
  mark(tab, "Wash 4", "Working")
  kept = findings(tab)
  expect kept.size == 13 and not kept.has(lit("Wash 4")) and kept.has(lit("Wash 5"))
  tab.reload()
  expect findings(tab) == kept
}

test "an unresponsive splitter leaves its power light" {
  tab = open_tab("/")
  steps.open_sample(tab, "Half the stage is dark")
  mark(tab, "Splitter", "Unresponsive")
  answer(tab, "No")
  expect steps.remedy(tab)
    .ends_with("Out 2 on Desk may be dead, so feed Splitter from another socket.")
  tab.click("Mended: Control cable from Desk to Splitter")
  expect headline(tab) == "Nothing is reported dead"

  lamps = List.filled_by(6, i => "Wash {i + 1}") + List.filled_by(5, i => "Back {i + 1}")
  expect findings(tab).reversed()
    == fronts() + lamps.map(lit) + ["The power light on Splitter is lit"]
}
