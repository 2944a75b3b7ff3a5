// Whole calls about lamps whose power is linked.
import test_tabs { css, open_tab }
import ./steps {
  answer, center, chain, findings, headline, mark, named, open_washes, question, suspects,
}

with test_tabs

test "a power chain goes on past the centered lamp, from Link to Link" {
  tab = open_washes()
  center(tab, "Wash 2")
  expect chain(tab, "power")
    == "Mains, Out 1, In, Distro, Out 1, In, Wash 1, Link, In, Wash 2, "
      + "Link, In, Wash 3, Link, In, Wash 4"
  expect tab.count(css(".wire.traced.power")) == 5
  center(tab, "Wash 5")
  expect chain(tab, "power").starts_with("Mains, Out 1, In, Distro, Out 2, In, Wash 5, Link,")
}

test "a Link is offered unless it would feed power back into its own chain" {
  tab = open_washes()
  center(tab, "Wash 1")
  tab.click("Edit its sockets")
  tab.type("Power in from", "Nothing")
  offered = tab.texts(css(".sockets label:nth-child(3) option"))
  expect offered.filter(it => it.contains("Wash")) == ["Wash 8, Link"]
  tab.type("Power in from", "Wash 8, Link")
  tab.reload()
  center(tab, "Wash 1")
  expect chain(tab, "power").contains("Wash 8, Link, In, Wash 1, Link")
}

test "a lamp can power the splitter that controls it" {
  tab = steps.open_spots()
  expect chain(tab, "control") == "Desk, Out 1, In, Splitter, Out 1, In, Spot 1, Thru, In, Spot 2"
  expect chain(tab, "power") == "Mains, Out 1, In, Spot 1, Link, In, Spot 2, Link, In, Splitter"
  expect tab.count(css(".wire.power")) == 3 and tab.count(css(".wire.loose")) == 0

  // The key that goes down the control chain stops at its end.
  tab.press("]")
  expect tab.texts(css(".centered-panel h2")) == ["Spot 2"]

  mark(tab, "Spot 1", "Unresponsive")
  mark(tab, "Splitter", "Unpowered")
  expect headline(tab) == "3 suspects"
  expect suspects(tab) == [
    "Power cable from Spot 2 to Splitter",
    "Fuse in Splitter",
    "Power cable from Spot 1 to Spot 2",
  ]
}
