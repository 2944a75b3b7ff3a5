import test_tabs { css, open_tab }
import ../steps { answer, center, chain, headline, mark, question, suspects }

with test_tabs

test "a lamp's two chains can be followed plug by plug to the splitter and the mains" {
  tab = open_tab("/")
  center(tab, "Back 4")
  expect chain(tab, "control")
    == "Desk, Out 2, In, Splitter, Out 2, In, Back 1, Thru, In, Back 2, "
      + "Thru, In, Back 3, Thru, In, Back 4, Thru, In, Back 5"
  expect chain(tab, "power") == "Mains, Out 4, In, Back distro, Out 4, In, Back 4"
  tab.click(css(".stop", text: "Splitter"))
  expect chain(tab, "control") == "Desk, Out 2, In, Splitter, Out 1, In, Wash 1, Out 2, In, Back 1"
  expect chain(tab, "power") == "Mains, Out 2, In, Splitter"
  tab.click(css(".stop", text: "Mains"))
  expect chain(tab, "control") == "" and tab.count(css(".marks")) == 0
}

test "marking lamps narrows the suspects, and a mark can be changed or taken off" {
  tab = open_tab("/")
  mark(tab, "Wash 2", "Working")
  expect suspects(tab)
    == ["Control cable from Wash 2 to Wash 3", "Control cable from Wash 3 to Wash 4"]
  expect tab.texts(css(".chain.control .standing")).join(" ")
    == "Live Live Live Suspect Suspect Untested Untested"
  mark(tab, "Wash 2", "Unresponsive")
  expect headline(tab) == "6 suspects"
  mark(tab, "Wash 2", "Unresponsive")
  expect headline(tab) == "8 suspects"
}

test "a double click gives a lamp its mark, and doesn't take it off again" {
  tab = open_tab("/")
  tab.double_click(css(".marks button", text: "Working"))
  expect steps.findings(tab)[0] == "Wash 4 is working"
}

test "an unpowered splitter moves the search to its power chain" {
  tab = open_tab("/")
  mark(tab, "Splitter", "Unpowered")
  expect suspects(tab) == ["Power cable from Mains to Splitter", "Fuse in Splitter"]
}

test "an unrelated dark lamp needs a second fault, and both are followed up" {
  tab = open_tab("/")
  mark(tab, "Front 3", "Unpowered")
  expect headline(tab) == "Several faults are needed"
  expect tab.texts(css(".symptoms")) == [
    "Front 3 is unpowered.",
    "Wash 4 is unresponsive. Wash 5 is unresponsive. Wash 6 is unresponsive.",
  ]
  expect question(tab) == "Put a tester on the power plug going into Front 3. Is there power?"
  answer(tab, "Yes")
  expect question(tab) == "Is the signal light on Splitter lit?"
  expect tab.texts(css(".suggestion h3")) == ["Test next, for lead 2"]
  tab.click("Mended: Fuse in Front 3")
  expect headline(tab) == "8 suspects"
}

test "a dead cable that feeds working lamps is called out" {
  tab = open_tab("/")
  center(tab, "Front 1")
  tab.click("Record a test: Control cable from Desk to Front 1")
  tab.click("Tested dead at the far end")
  expect headline(tab) == "Several faults are needed"
  expect tab.has_text(css("aside .alert"), "entered wrongly")
  expect tab.texts(css(".standing"))[0] == "Dead"
  tab.click("Record a test: Control cable from Desk to Front 1")
  tab.click("Tested live at the far end")
  expect headline(tab) == "8 suspects"
}

test "a long chain shows the stretch around the center, and can be followed further" {
  tab = steps.open_new_call()
  steps.add_lamps(tab, "", 20, power_from: "Not known yet")
  expect chain(tab, "control").starts_with("Lamp 11, Thru, In, Lamp 12,")
  tab.click("11 more")
  expect chain(tab, "control").starts_with("Lamp 6,") and chain(tab, "control").ends_with("Lamp 15")
  expect tab.texts(css(".more")) == ["6 more", "5 more"]
}

test "with no tester, a lead is narrowed by looking at a lamp that no other fault has put out" {
  tab = open_tab("/")
  tab.click("The caller has a cable tester")
  answer(tab, "Yes")
  mark(tab, "Wash 2", "Unpowered")
  expect headline(tab) == "Several faults are needed"
  expect question(tab) == "Does Wash 1 follow the desk?"
}

test "the panel shows the centered lamp's mark, and which devices on its chains are suspects" {
  tab = open_tab("/")
  expect tab.texts(css(".marks [aria-pressed=true]")) == ["Unresponsive"]
  expect tab.texts(css(".stop.suspect")) == ["Splitter"]
}

test "a lead names three of its symptoms, and counts the rest" {
  tab = open_tab("/")
  mark(tab, "Wash 3", "Unresponsive")
  mark(tab, "Front 3", "Unpowered")
  expect tab.texts(css(".symptoms"))[1].ends_with("Wash 5 is unresponsive. And 1 more.")
}
