import test_tabs { css, open_tab }
import ../steps { headline, mark, suspects }

with test_tabs

test "marking lamps narrows the suspects, and a mark can be changed or taken off" {
  tab = open_tab("/")
  mark(tab, "Wash 2", "Working")
  expect suspects(tab)
    == ["Control cable from Wash 2 to Wash 3", "Control cable from Wash 3 to Wash 4"]
  expect tab.texts(css(".chain.control .standing")).join(" ")
    == "Live Live Live Suspect Suspect Untested Untested"
  mark(tab, "Wash 2", "Unresponsive")
  expect headline(tab) == "6 suspects"
  mark(tab, "Wash 2", "Unresponsive")
  expect headline(tab) == "8 suspects"
}

test "a double click gives a lamp its mark, and doesn't take it off again" {
  tab = open_tab("/")
  tab.double_click(css(".marks button", text: "Working"))
  expect steps.findings(tab)[0] == "Wash 4 is working"
}

test "the panel shows the centered lamp's mark, and which devices on its chains are suspects" {
  tab = open_tab("/")
  expect tab.texts(css(".marks [aria-pressed=true]")) == ["Unresponsive"]
  expect tab.texts(css(".stop.suspect")) == ["Splitter"]
}
