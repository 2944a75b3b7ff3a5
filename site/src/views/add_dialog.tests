import test_tabs { BrowserTab, css, open_tab, role }
import ../steps { add_lamps, center, chain, mark, open_distro, suspects }

with test_tabs

test "a rig is entered from nothing, and diagnosed" {
  tab = steps.open_new_call()
  for (kind, source) in [("Distro", "Mains (6 free)"), ("Splitter", "Mains (5 free)")] {
    tab.click("Add to the rig")
    tab.click(css(".segmented button", text: kind))
    tab.type("Power from", source)
    tab.click("Add")
  }

  add_lamps(tab, "Par", 2)
  expect chain(tab, "control") == "Desk, Out 1, In, Splitter, Out 1, In, Par 1, Thru, In, Par 2"
  expect chain(tab, "power") == "Mains, Out 1, In, Distro, Out 2, In, Par 2"
  mark(tab, "Par 1", "Unpowered")
  mark(tab, "Splitter", "Unpowered")
  expect suspects(tab) == ["Supply at Mains"]
}

test "a run that doesn't fit adds nothing, and the form keeps what was typed" {
  tab = steps.open_new_call()
  tab.click("Add to the rig")
  for count in ["", "0", "many", "7"] {
    tab.type("How many", count)
    tab.click("Add")
    expect tab.count(css(".device")) == 2
  }

  expect tab.has_text(css("form .alert"), "Mains has only 6 free sockets")
  tab.type("Power from", "Not known yet")
  tab.click("Add")
  expect tab.count(css(".device")) == 9 and tab.count(css(".wire.loose")) == 7
  expect tab.has_text(css(".loose-ends"), "for 7 inputs.")
}

test "a form that's left half filled adds nothing" {
  tab = open_tab("/")
  tab.click("Add to the rig")
  tab.type("Called", "Par")
  tab.press("escape")
  expect tab.is_disabled("Undo")
}

test "a source that another tab has removed meanwhile is refused" {
  (tab, other) = (open_tab("/"), open_tab("/"))
  tab.click("Add to the rig")
  other.click("New call")
  expect tab.value("Control from") == "9" and tab.value("Power from") == "17"
  tab.click("Add")
  expect tab.is_visible("That socket isn't in the rig any more.")
}

// The sockets of Distro that are in use, each with what it feeds.
fn feeds(tab: BrowserTab) -> List<Text> {
  center(tab, "Distro")
  (plugs, lamps) =
    (tab.texts(css(".chain ul .cable .plug:first-child")), tab.texts(css(".chain ul .stop")))
  List.filled_by(lamps.size, i => "{plugs[i]}: {lamps[i]}")
}

test "32 lamps don't fit a distro at 2 per feed, and do at 3" {
  tab = open_distro(1)
  add_lamps(tab, "Par", 32, per_feed: 2)
  expect tab.has_text(css("form .alert"), "Distro has only 12 free sockets")
  for per_feed in ["", "0", "33", "2.5"] {
    tab.type("Lamps per feed", per_feed)
    tab.click("Add")
  }

  expect tab.count(css(".device")) == 3
  tab.type("Lamps per feed", "3")
  tab.click("Add")
  expect chain(tab, "power") == "Mains, Out 1, In, Distro, Out 11, In, Par 31, Link, In, Par 32"
  expect feeds(tab) == List.filled_by(11, i => "Out {i + 1}: Par {3 * i + 1}")
}

test "a circuit of three sockets takes six lamps at 2 per feed, and not seven" {
  tab = open_distro(4)
  add_lamps(tab, "Par", 7, per_feed: 2, power_from: "Distro, circuit 3 (3 free)")
  expect tab.has_text(css("form .alert"), "Circuit 3 of Distro has only 3 free sockets")
  expect tab.count(css(".device")) == 3
  tab.type("How many", "6")
  tab.click("Add")
  expect feeds(tab) == ["Out 7: Par 1", "Out 8: Par 3", "Out 9: Par 5"]

  // The full circuit and the Links that are in use aren't offered, and it starts on the distro.
  tab.click("Add to the rig")
  expect tab.value("Power from") == "2" and tab.value("Lamps per feed") == "1"
  expect tab.texts(css("form option")) == [
    "Not known yet", "Desk (3 free)", "Par 6 (1 free)",
    "Not known yet", "Mains (5 free)", "Distro (9 free)",
    "Distro, circuit 1 (3 free)", "Distro, circuit 2 (3 free)", "Distro, circuit 4 (3 free)",
    "Par 2, Link", "Par 4, Link", "Par 6, Link",
  ]
}

test "lamps are linked even if their power isn't known yet" {
  tab = steps.open_new_call()
  add_lamps(tab, "Par", 6, per_feed: 3, power_from: "Not known yet")
  expect tab.count(css(".wire.power:not(.loose)")) == 4
  expect tab.texts(css(".loose-ends"))[0].starts_with("No cable is entered for 2 inputs.")
  expect chain(tab, "power") == "Not entered, ?, In, Par 4, Link, In, Par 5, Link, In, Par 6"
}

test "a circuit that another tab has done away with meanwhile is refused" {
  (tab, other) = (open_distro(4), open_tab("/"))
  tab.click("Add to the rig")
  tab.type("Power from", "Distro, circuit 3 (3 free)")
  center(other, "Distro")
  other.click("Edit its sockets")
  other.type("Circuits", "2")
  tab.click("Add")
  expect tab.is_visible("That socket isn't in the rig any more.") and tab.count(css(".device")) == 3
}

test "a lamp's Link feeds one group of new lamps, and not two" {
  tab = steps.open_new_call()
  add_lamps(tab, "Par", 2)
  add_lamps(tab, "Spot", 3, per_feed: 2, control_from: "Par 2 (1 free)", power_from: "Par 1, Link")
  expect tab.texts(css("form .alert"))
    == ["Par 1 has only 1 free socket, and a socket holds one plug."]
  tab.type("Lamps per feed", "3")
  tab.click("Add")
  expect tab.texts(css(".centered-panel h2")) == ["Spot 3"]
  expect chain(tab, "power")
    == "Mains, Out 1, In, Par 1, Link, In, Spot 1, Link, In, Spot 2, Link, In, Spot 3"
}

test "a name that's too long with a number is given whole to a single lamp" {
  tab = steps.open_new_call()
  add_lamps(tab, "Downstage center special", 2)
  expect tab.texts(css("form .alert")) == ["A name can have up to 24 characters, with its number."]
  tab.type("How many", "1")
  tab.click("Add")
  expect tab.texts(css(".device .name")) == ["Desk", "Downstage center special", "Mains"]
}
