import test_tabs { BrowserTab, css, open_tab }
import ../steps { center, chain, findings, headline, suspects }

with test_tabs

fn open_sockets(name: Str) -> BrowserTab {
  tab = open_tab("/")
  center(tab, name)
  tab.click("Edit its sockets")
  tab
}

test "a socket is offered only if it's empty, and isn't further down the same chain" {
  tab = open_sockets("Splitter")
  expect tab.texts(css(".sockets label:nth-child(2) option"))
    == ["Nothing", "Desk, Out 2", "Desk, Out 3", "Desk, Out 4", "Front 6, Thru"]
  expect tab.texts(css(".sockets label:nth-child(4) option")) == ["Nothing", "Wash 1"]
}

test "moving a cable changes the chain and the suspects" {
  tab = open_sockets("Wash 4")
  tab.type("Control in from", "Front 6, Thru")
  expect suspects(tab) == ["Control cable from Front 6 to Wash 4"]

  // It's offered after the desk's two free outlets.
  expect tab.value("Control in from") == "2"
  tab.type("Control in from", "Nothing")
  expect suspects(tab) == ["Control feed to Wash 4"]
  center(tab, "Desk")
  tab.type("Out 1 to", "Wash 4")
  tab.click("Follow the chains")
  expect chain(tab, "control") == "Desk, Out 1, In, Wash 4, Out 2, In, Splitter"
  center(tab, "Front 1")
  expect chain(tab, "control").starts_with("Not entered, ?, In, Front 1, Thru")
}

test "a new name is refused if it's taken, and is kept by the right lamp if it's left half typed" {
  tab = open_sockets("Wash 6")
  tab.type("Name", "wash 5")
  tab.press("enter")
  expect tab.is_visible("There's already a device called Wash 5.")
  expect tab.value("Name") == "Wash 6"
  tab.type("Name", "Special")
  center(tab, "Front 1")
  expect findings(tab)[0] == "Special is unresponsive" and tab.value("Name") == "Front 1"
}

test "removing a lamp removes its finding, and a double click removes nothing more" {
  tab = open_sockets("Wash 4")
  tab.double_click("Remove Wash 4")
  expect tab.count(css(".device")) == 22 and findings(tab).size == 8
  expect suspects(tab).size == 8 and suspects(tab).last() == "Control cable from Wash 3 to Wash 5"
}
