// The chains that are shown under the plot, and the tests that are recorded on them.
import test_tabs { css, open_tab }
import ../steps { center, chain, findings, headline, mark, named, open_washes, suspects }

with test_tabs

test "a lamp's two chains can be followed plug by plug to the splitter and the mains" {
  tab = open_tab("/")
  center(tab, "Back 4")
  expect chain(tab, "control")
    == "Desk, Out 2, In, Splitter, Out 2, In, Back 1, Thru, In, Back 2, "
      + "Thru, In, Back 3, Thru, In, Back 4, Thru, In, Back 5"
  expect chain(tab, "power") == "Mains, Out 4, In, Back distro, Out 4, In, Back 4"
  tab.click(css(".stop", text: "Splitter"))
  expect chain(tab, "control") == "Desk, Out 2, In, Splitter, Out 1, In, Wash 1, Out 2, In, Back 1"
  expect chain(tab, "power") == "Mains, Out 2, In, Splitter"
  tab.click(css(".stop", text: "Mains"))
  expect chain(tab, "control") == "" and tab.count(css(".marks")) == 0
}

test "a long chain shows the stretch around the center, and can be followed further" {
  tab = steps.open_new_call()
  steps.add_lamps(tab, "", 20, power_from: "Not known yet")
  expect chain(tab, "control").starts_with("Lamp 11, Thru, In, Lamp 12,")
  tab.click("11 more")
  expect chain(tab, "control").starts_with("Lamp 6,") and chain(tab, "control").ends_with("Lamp 15")
  expect tab.texts(css(".more")) == ["6 more", "5 more"]
}

test "a power chain goes on past the centered lamp, from Link to Link" {
  tab = open_washes()
  center(tab, "Wash 2")
  expect chain(tab, "power")
    == "Mains, Out 1, In, Distro, Out 1, In, Wash 1, Link, In, Wash 2, "
      + "Link, In, Wash 3, Link, In, Wash 4"
  expect tab.count(css(".wire.traced.power")) == 5
  center(tab, "Wash 5")
  expect chain(tab, "power").starts_with("Mains, Out 1, In, Distro, Out 2, In, Wash 5, Link,")
}

test "a lamp can power the splitter that controls it" {
  tab = steps.open_spots()
  expect chain(tab, "control") == "Desk, Out 1, In, Splitter, Out 1, In, Spot 1, Thru, In, Spot 2"
  expect chain(tab, "power") == "Mains, Out 1, In, Spot 1, Link, In, Spot 2, Link, In, Splitter"
  expect tab.count(css(".wire.power")) == 3 and tab.count(css(".wire.loose")) == 0

  // The key that goes down the control chain stops at its end.
  tab.press("]")
  expect tab.texts(css(".centered-panel h2")) == ["Spot 2"]

  mark(tab, "Spot 1", "Unresponsive")
  mark(tab, "Splitter", "Unpowered")
  expect headline(tab) == "3 suspects"
  expect suspects(tab) == [
    "Power cable from Spot 2 to Splitter",
    "Fuse in Splitter",
    "Power cable from Spot 1 to Spot 2",
  ]
}

test "a power chain names its circuits, and their tests can be recorded there" {
  tab = steps.open_tripped()
  breaker = "Circuit 2 breaker in Distro"
  expect chain(tab, "power") == "Mains, Out 1, In, Distro, Circuit 2, Out 4, In, Par 4"
  expect tab.texts(css(".chain.power .standing")) == ["Live", "Suspect", "Untested"]
  tab.click("Record a test: {breaker}")
  tab.click("Its light is dark")
  expect named(tab) == [breaker]

  // The distro lists each circuit with what it feeds, even if that's nothing.
  center(tab, "Distro")
  expect tab.texts(css(".chain .circuit .plug, .chain ul .stop")).join(", ")
    == "Circuit 1, Par 1, Par 2, Par 3, Circuit 2, Par 4, Par 5, Par 6, Circuit 3, Par 7, Par 8, Par 9, Circuit 4"
  tab.click("Record a test: Circuit 4 breaker in Distro")
  tab.click("Its light is lit")
  expect findings(tab)[0] == "The light for circuit 4 on Distro is lit"
  expect tab.texts(css(".circuit .standing")) == ["Live", "Suspect", "Live", "Live"]
}
