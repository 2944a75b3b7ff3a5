// Whole calls about a distro's circuits.
import test_tabs { BrowserTab, css, open_tab }
import ./steps {
  answer, center, chain, findings, headline, mark, named, notes, open_pars, open_tripped, question,
  suspects,
}

with test_tabs

const breaker = "Circuit 2 breaker in Distro"

test "a new number of circuits takes only their tests, and one Undo brings both back" {
  tab = open_tripped()
  answer(tab, "No")
  (cables, found) = (tab.texts(css(".wire title")), findings(tab))
  center(tab, "Distro")
  tab.click("Edit its sockets")
  tab.type("Circuits", "2")
  expect findings(tab) == found[1..]
    and found.size == 10
    and tab.texts(css(".wire title")) == cables
  expect headline(tab) == "Several faults are needed"
  tab.click("Undo")
  expect tab.value("Circuits") == "4" and named(tab) == [breaker]
  tab.reload()
  expect named(tab) == [breaker]
}

test "a circuit that can't be tested is named as not confirmed, until the circuits change" {
  tab = open_tripped()
  tab.click("They can't test that")
  expect named(tab) == [breaker, "Not confirmed"]
  expect notes(tab).ends_with("Can't be tested:\n- {breaker}\n")
  center(tab, "Distro")
  tab.click("Edit its sockets")
  tab.type("Circuits", "12")
  expect tab.count(css(".out-of-reach")) == 0
}

test "a power chain names its circuits, and their tests can be recorded there" {
  tab = open_tripped()
  expect chain(tab, "power") == "Mains, Out 1, In, Distro, Circuit 2, Out 4, In, Par 4"
  expect tab.texts(css(".chain.power .standing")) == ["Live", "Suspect", "Untested"]
  tab.click("Record a test: {breaker}")
  tab.click("Its light is dark")
  expect named(tab) == [breaker]

  // The distro lists each circuit with what it feeds, even if that's nothing.
  center(tab, "Distro")
  expect tab.texts(css(".chain .circuit .plug, .chain ul .stop")).join(", ")
    == "Circuit 1, Par 1, Par 2, Par 3, Circuit 2, Par 4, Par 5, Par 6, Circuit 3, Par 7, Par 8, Par 9, Circuit 4"
  tab.click("Record a test: Circuit 4 breaker in Distro")
  tab.click("Its light is lit")
  expect findings(tab)[0] == "The light for circuit 4 on Distro is lit"
  expect tab.texts(css(".circuit .standing")) == ["Live", "Suspect", "Live", "Live"]
}
