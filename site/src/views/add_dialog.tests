import test_tabs { css, open_tab, role }
import ../steps { chain, mark, suspects }

with test_tabs

test "a rig is entered from nothing, and diagnosed" {
  tab = open_tab("/")
  tab.click("New call")
  for (kind, source) in [("Distro", "Mains (6 free)"), ("Splitter", "Mains (5 free)")] {
    tab.click("Add to the rig")
    tab.click(css(".segmented button", text: kind))
    tab.type("Power from", source)
    tab.click("Add")
  }

  tab.click("Add to the rig")
  tab.type("Called", "Par")
  tab.type("How many", "2")
  tab.click("Add")
  expect chain(tab, "control") == "Desk, Out 1, In, Splitter, Out 1, In, Par 1, Thru, In, Par 2"
  expect chain(tab, "power") == "Mains, Out 1, In, Distro, Out 2, In, Par 2"
  mark(tab, "Par 1", "Unpowered")
  mark(tab, "Splitter", "Unpowered")
  expect suspects(tab) == ["Supply at Mains"]
}

test "a run that doesn't fit adds nothing, and the form keeps what was typed" {
  tab = open_tab("/")
  tab.click("New call")
  tab.click("Add to the rig")
  for count in ["", "0", "many", "7"] {
    tab.type("How many", count)
    tab.click("Add")
    expect tab.count(css(".device")) == 2
  }

  expect tab.has_text(css("form .alert"), "Mains has only 6 free sockets")
  tab.type("Power from", "Not known yet")
  tab.click("Add")
  expect tab.count(css(".device")) == 9 and tab.count(css(".wire.loose")) == 7
  expect tab.has_text(css(".loose-ends"), "for 7 inputs.")
}

test "a form that's left half filled adds nothing" {
  tab = open_tab("/")
  tab.click("Add to the rig")
  tab.type("Called", "Par")
  tab.press("escape")
  expect tab.is_disabled("Undo")
}

test "a source that another tab has removed meanwhile is refused" {
  (tab, other) = (open_tab("/"), open_tab("/"))
  tab.click("Add to the rig")
  other.click("New call")
  expect tab.value("Control from") == "9" and tab.value("Power from") == "17"
  tab.click("Add")
  expect tab.is_visible("That socket isn't in the rig any more.")
}
