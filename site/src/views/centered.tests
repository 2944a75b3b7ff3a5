import test_tabs { css, open_tab }
import ../steps { answer, center, chain, headline, mark, question, suspects }

with test_tabs

test "a lamp's two chains can be followed plug by plug to the splitter and the mains" {
  tab = open_tab("/")
  center(tab, "Back 4")
  expect chain(tab, "control")
    == "Desk, Out 2, In, Splitter, Out 2, In, Back 1, Thru, In, Back 2, "
      + "Thru, In, Back 3, Thru, In, Back 4, Thru, In, Back 5"
  expect chain(tab, "power") == "Mains, Out 4, In, Back distro, Out 4, In, Back 4"
  tab.click(css(".stop", text: "Splitter"))
  expect chain(tab, "control") == "Desk, Out 2, In, Splitter, Out 1, In, Wash 1, Out 2, In, Back 1"
  expect chain(tab, "power") == "Mains, Out 2, In, Splitter"
  tab.click(css(".stop", text: "Mains"))
  expect chain(tab, "control") == "" and tab.count(css(".marks")) == 0
}

test "marking lamps narrows the suspects, and a mark can be changed or taken off" {
  tab = open_tab("/")
  mark(tab, "Wash 2", "Working")
  expect suspects(tab)
    == ["Control cable from Wash 2 to Wash 3", "Control cable from Wash 3 to Wash 4"]
  expect tab.texts(css(".chain.control .standing")).join(" ")
    == "Live Live Live Suspect Suspect Untested Untested"
  mark(tab, "Wash 2", "Unresponsive")
  expect headline(tab) == "6 suspects"
  mark(tab, "Wash 2", "Unresponsive")
  expect headline(tab) == "8 suspects"
}

test "a double click gives a lamp its mark, and doesn't take it off again" {
  tab = open_tab("/")
  tab.double_click(css(".marks button", text: "Working"))
  expect steps.findings(tab)[0] == "Wash 4 is working"
}

test "a long chain shows the stretch around the center, and can be followed further" {
  tab = steps.open_new_call()
  steps.add_lamps(tab, "", 20, power_from: "Not known yet")
  expect chain(tab, "control").starts_with("Lamp 11, Thru, In, Lamp 12,")
  tab.click("11 more")
  expect chain(tab, "control").starts_with("Lamp 6,") and chain(tab, "control").ends_with("Lamp 15")
  expect tab.texts(css(".more")) == ["6 more", "5 more"]
}

test "the panel shows the centered lamp's mark, and which devices on its chains are suspects" {
  tab = open_tab("/")
  expect tab.texts(css(".marks [aria-pressed=true]")) == ["Unresponsive"]
  expect tab.texts(css(".stop.suspect")) == ["Splitter"]
}
