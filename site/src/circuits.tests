// Whole calls about a distro's circuits.
import test_tabs { BrowserTab, css, open_tab }
import ./steps {
  answer, center, chain, findings, headline, mark, named, notes, open_pars, open_tripped, question,
  suspects,
}

with test_tabs

const breaker = "Circuit 2 breaker in Distro"

test "three dark lamps on one circuit leave its breaker, to be confirmed with or without a tester" {
  tab = open_pars()
  for number in 1..=9 {
    mark(tab, "Par {number}", if 4 <= number <= 6 { "Unpowered" } else { "Working" })
  }

  expect tab.has_text(css(".sample"), "A circuit has tripped")
  if each(false, true) { tab.click("The caller has a cable tester") }
  expect headline(tab) == "One suspect left" and suspects(tab) == [breaker] and named(tab) == []
  expect tab.texts(css(".suggestion h3")) == ["Confirm it"]
  expect question(tab) == "Is the light for circuit 2 on Distro lit?"
}

test "a circuit is a suspect only while all the dark lamps are on it" {
  tab = open_pars()
  for name in ["Par 4", "Par 5"] { mark(tab, name, "Unpowered") }
  shared: List<Text> = ["Supply at Mains", "Power cable from Mains to Distro", "Breaker in Distro"]
  expect headline(tab) == "4 suspects" and suspects(tab) == shared + [breaker]
  expect question(tab) == "Put a tester on the power plug going into Distro. Is there power?"
  expect tab.texts(css(".answer small")) == ["leaves 2 suspects", "leaves 2 suspects"]
  mark(tab, "Par 7", "Unpowered")
  expect suspects(tab) == shared
}

test "the distro's power light tells of the main breaker, and confirms no circuit" {
  tab = open_pars()
  for name in ["Par 4", "Par 5"] { mark(tab, name, "Unpowered") }
  answer(tab, "Yes")
  expect question(tab) == "Is the power light on Distro lit?"
  (word, last, is_named) = each(("Yes", breaker, false), ("No", "Breaker in Distro", true))
  answer(tab, word)
  expect suspects(tab) == [last] and (named(tab) == [last]) == is_named
}

test "a new number of circuits takes only their tests, and one Undo brings both back" {
  tab = open_tripped()
  answer(tab, "No")
  (cables, found) = (tab.texts(css(".wire title")), findings(tab))
  center(tab, "Distro")
  tab.click("Edit its sockets")
  tab.type("Circuits", "2")
  expect findings(tab) == found[1..]
    and found.size == 10
    and tab.texts(css(".wire title")) == cables
  expect headline(tab) == "Several faults are needed"
  tab.click("Undo")
  expect tab.value("Circuits") == "4" and named(tab) == [breaker]
  tab.reload()
  expect named(tab) == [breaker]
}

test "a circuit that can't be tested is named as not confirmed, until the circuits change" {
  tab = open_tripped()
  tab.click("They can't test that")
  expect named(tab) == [breaker, "Not confirmed"]
  expect notes(tab).ends_with("Can't be tested:\n- {breaker}\n")
  center(tab, "Distro")
  tab.click("Edit its sockets")
  tab.type("Circuits", "12")
  expect tab.count(css(".out-of-reach")) == 0
}

test "a power chain names its circuits, and their tests can be recorded there" {
  tab = open_tripped()
  expect chain(tab, "power") == "Mains, Out 1, In, Distro, Circuit 2, Out 4, In, Par 4"
  expect tab.texts(css(".chain.power .standing")) == ["Live", "Suspect", "Untested"]
  tab.click("Record a test: {breaker}")
  tab.click("Its light is dark")
  expect named(tab) == [breaker]

  // The distro lists each circuit with what it feeds, even if that's nothing.
  center(tab, "Distro")
  expect tab.texts(css(".chain .circuit .plug, .chain ul .stop")).join(", ")
    == "Circuit 1, Par 1, Par 2, Par 3, Circuit 2, Par 4, Par 5, Par 6, Circuit 3, Par 7, Par 8, Par 9, Circuit 4"
  tab.click("Record a test: Circuit 4 breaker in Distro")
  tab.click("Its light is lit")
  expect findings(tab)[0] == "The light for circuit 4 on Distro is lit"
  expect tab.texts(css(".circuit .standing")) == ["Live", "Suspect", "Live", "Live"]
}
