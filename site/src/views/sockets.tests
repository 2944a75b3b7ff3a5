// Moving a device's cables, renaming it, changing its circuits and removing it.
import test_tabs { BrowserTab, css, open_tab, wait }
import ../steps {
  add_distro, add_lamps, answer, center, chain, findings, headline, mark, named, notes, open_washes,
  suspects,
}

with test_tabs

fn open_sockets(name: Str) -> BrowserTab {
  tab = open_tab("/")
  center(tab, name)
  tab.click("Edit its sockets")
  tab
}

test "a socket is offered only if it's empty, and isn't further down the same chain" {
  tab = open_sockets("Splitter")
  expect tab.texts(css(".sockets label:nth-child(2) option"))
    == ["Nothing", "Desk, Out 2", "Desk, Out 3", "Desk, Out 4", "Front 6, Thru"]
  expect tab.texts(css(".sockets label:nth-child(4) option")) == ["Nothing", "Wash 1"]
}

test "a Link is offered unless it would feed power back into its own chain" {
  tab = open_washes()
  center(tab, "Wash 1")
  tab.click("Edit its sockets")
  tab.type("Power in from", "Nothing")
  offered = tab.texts(css(".sockets label:nth-child(3) option"))
  expect offered.filter(it => it.contains("Wash")) == ["Wash 8, Link"]
  tab.type("Power in from", "Wash 8, Link")
  tab.reload()
  center(tab, "Wash 1")
  expect chain(tab, "power").contains("Wash 8, Link, In, Wash 1, Link")
}

test "moving a cable changes the chain and the suspects" {
  tab = open_sockets("Wash 4")
  tab.type("Control in from", "Front 6, Thru")
  expect suspects(tab) == ["Control cable from Front 6 to Wash 4"]

  // It's offered after the desk's two free outlets.
  expect tab.value("Control in from") == "2"
  tab.type("Control in from", "Nothing")
  expect suspects(tab) == ["Control feed to Wash 4"]
  center(tab, "Desk")
  tab.type("Out 1 to", "Wash 4")
  tab.click("Follow the chains")
  expect chain(tab, "control") == "Desk, Out 1, In, Wash 4, Out 2, In, Splitter"
  center(tab, "Front 1")
  expect chain(tab, "control").starts_with("Not entered, ?, In, Front 1, Thru")
}

test "a new name is refused if it's taken, and is kept by the right lamp if it's left half typed" {
  tab = open_sockets("Wash 6")
  tab.type("Name", "wash 5")
  tab.press("enter")
  expect tab.is_visible("There's already a device called Wash 5.")
  expect tab.value("Name") == "Wash 6"
  tab.type("Name", "Special")
  center(tab, "Front 1")
  expect findings(tab)[0] == "Special is unresponsive" and tab.value("Name") == "Front 1"
}

test "a new number of circuits takes only their tests, and one Undo brings both back" {
  tab = steps.open_tripped()
  breaker = "Circuit 2 breaker in Distro"
  answer(tab, "No")
  (cables, found) = (tab.texts(css(".wire title")), findings(tab))
  center(tab, "Distro")
  tab.click("Edit its sockets")
  tab.type("Circuits", "2")
  expect findings(tab) == found[1..]
    and found.size == 10
    and tab.texts(css(".wire title")) == cables
  expect headline(tab) == "Several faults are needed"
  tab.click("Undo")
  expect tab.value("Circuits") == "4" and named(tab) == [breaker]
  tab.reload()
  expect named(tab) == [breaker]
}

test "a circuit that can't be tested is named as not confirmed, until the circuits change" {
  tab = steps.open_tripped()
  breaker = "Circuit 2 breaker in Distro"
  tab.click("They can't test that")
  expect named(tab) == [breaker, "Not confirmed"]
  expect notes(tab).ends_with("Can't be tested:\n- {breaker}\n")
  center(tab, "Distro")
  tab.click("Edit its sockets")
  tab.type("Circuits", "12")
  expect tab.count(css(".out-of-reach")) == 0
}

test "removing a lamp removes its finding, and a double click removes nothing more" {
  tab = open_sockets("Wash 4")
  tab.double_click("Remove Wash 4")
  expect tab.count(css(".device")) == 22 and findings(tab).size == 8
  expect suspects(tab).size == 8 and suspects(tab).last() == "Control cable from Wash 3 to Wash 5"
}

fn remove(tab: BrowserTab, name: Str) {
  center(tab, name)
  tab.click("Edit its sockets")
  tab.click("Remove {name}")
  tab.click("Follow the chains")

  // Another device may take its place on the plot, and two clicks there at one instant would zoom.
  wait(1s)
}

// A device's control chain and its power chain.
fn chains(tab: BrowserTab, name: Str) -> (Text, Text) {
  center(tab, name)
  (chain(tab, "control"), chain(tab, "power"))
}

fn warning(tab: BrowserTab) -> Text? { tab.texts(css(".loose-ends")).first() }

// These washes as a chain shows them, each fed from this socket of the one before.
fn washes(numbers: [Int], socket: Str) -> Text {
  numbers.map(it => "In, Wash {it}").join(", {socket}, ")
}

const one_loose_end = "No cable is entered for 1 input."

test "removing a miscounted lamp keeps the suspects, and can be undone and redone" {
  tab = open_washes()
  for name in ["Wash 1", "Wash 4"] { mark(tab, name, "Unresponsive") }
  two: List<Text> = ["Output of Desk", "Control cable from Desk to Wash 1"]
  expect suspects(tab) == two
  (before, saved) = (chains(tab, "Wash 1"), steps.stored(tab))
  joined = (
    "Desk, Out 1, {washes([1, 3, 4, 5, 6, 7, 8], "Thru")}",
    "Mains, Out 1, In, Distro, Out 1, {washes([1, 3, 4], "Link")}",
  )

  remove(tab, "Wash 2")
  expect chains(tab, "Wash 1") == joined and suspects(tab) == two and warning(tab) is none
  tab.click("Undo")
  expect chains(tab, "Wash 1") == before and steps.stored(tab) == saved
  tab.click("Redo")
  expect chains(tab, "Wash 1") == joined
  tab.reload()
  expect chains(tab, "Wash 1") == joined and suspects(tab) == two and warning(tab) is none
}

test "a removal joins control and power separately, and the last lamp's leaves empty sockets" {
  tab = open_washes()
  remove(tab, "Wash 5")
  expect chains(tab, "Wash 6")
    == (
      "Desk, Out 1, {washes([1, 2, 3, 4, 6, 7, 8], "Thru")}",
      "Mains, Out 1, In, Distro, Out 2, {washes([6, 7, 8], "Link")}",
    )
  expect chains(tab, "Wash 4").1.ends_with("Out 1, {washes([1, 2, 3, 4], "Link")}")

  remove(tab, "Wash 8")
  center(tab, "Wash 7")
  tab.click("Edit its sockets")
  expect tab.value("Thru to") == "" and tab.value("Link to") == "" and warning(tab) is none
}

test "after a removal, the other devices' findings stay, and are read against the new cabling" {
  tab = open_washes()
  mark(tab, "Wash 1", "Working")
  mark(tab, "Wash 2", "Unpowered")
  tab.click("Record a test: Power cable from Wash 2 to Wash 3")
  tab.click("Tested dead at the far end")
  expect suspects(tab) == ["Power cable from Wash 1 to Wash 2"]
  found = findings(tab)
  expect found.size == 3 and found[1] == "Wash 2 is unpowered"

  remove(tab, "Wash 2")
  expect findings(tab) == [found[0], found[2]]
  expect named(tab) == ["Power cable from Wash 1 to Wash 3"]
  expect tab.has_text(css(".plot"), "Fix this")
}

test "removing a lamp that links nothing leaves its distro's socket empty" {
  tab = open_tab("/")
  remove(tab, "Wash 4")
  expect headline(tab) == "8 suspects"
  expect suspects(tab).last() == "Control cable from Wash 3 to Wash 5"
  expect chains(tab, "Wash 5").1.ends_with("Wash distro, Out 5, In, Wash 5")
  center(tab, "Wash distro")
  tab.click("Edit its sockets")
  expect tab.value("Out 4 to") == ""
}

test "a removal joins the chains even if control and power run opposite ways" {
  tab = steps.open_spots()
  remove(tab, "Splitter")
  expect chains(tab, "Spot 1")
    == ("Desk, Out 1, In, Spot 1, Thru, In, Spot 2", "Mains, Out 1, In, Spot 1, Link, In, Spot 2")
  tab.click("Undo")
  remove(tab, "Spot 2")
  expect chains(tab, "Spot 1")
    == (
      "Desk, Out 1, In, Splitter, Out 1, In, Spot 1",
      "Mains, Out 1, In, Spot 1, Link, In, Splitter",
    )
}

test "what takes a removed device's socket is on that socket's circuit" {
  tab = steps.open_distro(4)
  add_distro(tab, "Box")
  tab.click("Edit its sockets")
  tab.type("Power in from", "Distro, Out 5")
  add_lamps(tab, "Par", 2, per_feed: 2, power_from: "Box (12 free)")

  remove(tab, "Box")
  expect chains(tab, "Par 1").1.ends_with("Distro, Circuit 2, Out 5, In, Par 1, Link, In, Par 2")
  for name in ["Par 1", "Par 2"] { mark(tab, name, "Unpowered") }
  expect headline(tab) == "5 suspects"
  expect suspects(tab)[3..] == ["Circuit 2 breaker in Distro", "Power cable from Distro to Par 1"]
}

test "a removal joins nothing to a desk's place, or to an input that has no cable entered" {
  tab = open_washes()
  remove(tab, "Desk")
  warned = warning(tab) else panic("there's no warning")
  expect warned.starts_with(one_loose_end)

  remove(tab, "Wash 1")
  expect warning(tab) == warned
  expect chains(tab, "Wash 2")
    == (
      "Not entered, ?, {washes([2, 3, 4, 5, 6, 7, 8], "Thru")}",
      "Mains, Out 1, In, Distro, Out 1, {washes([2, 3, 4], "Link")}",
    )
}

test "a removed distro's socket goes to its first feed, and the page warns of the other" {
  tab = open_washes()
  remove(tab, "Distro")
  expect chains(tab, "Wash 1").1 == "Mains, Out 1, {washes([1, 2, 3, 4], "Link")}"
  expect chains(tab, "Wash 5").1 == "Not entered, ?, {washes([5, 6, 7, 8], "Link")}"
  expect warning(tab)?.starts_with(one_loose_end) == true
}

test "setting a socket to Nothing joins nothing" {
  tab = open_washes()
  center(tab, "Wash 2")
  tab.click("Edit its sockets")
  tab.type(each("Control in from", "Power in from", "Thru to", "Link to"), "Nothing")
  expect warning(tab)?.starts_with(one_loose_end) == true
}

// The saved text has the devices, the cables and the findings in their order.
test "one Undo brings back any removed device, with every cable and finding" {
  tab = open_tab("/")
  mark(tab, "Splitter", "Working")
  tab.click("They can't test that")
  expect steps.set_aside(tab) == ["Control cable from Wash 1 to Wash 2"]
  saved = steps.stored(tab)

  name = each("Desk", "Mains", "Splitter", "Wash distro", "Wash 1", "Wash 2", "Wash 6")
  remove(tab, name)
  expect steps.stored(tab) != saved
  expect tab.count(css(".out-of-reach span")) == if name == "Wash 2" { 0 } else { 1 }
  tab.click("Undo")
  expect steps.stored(tab) == saved
}
