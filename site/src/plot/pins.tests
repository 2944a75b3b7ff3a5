import test_tabs { css, open_tab }
import ../rules/findings { dead_at, live_at }
import ../rules/routes { circuit, inside }
import ../samples { Sample }
import ../steps

with test_tabs

test "the pin stands on the connection that's to be tested" {
  tab = open_tab("/")
  steps.answer(tab, "Yes")

  // The cable comes in from the left of the lamp.
  expect tab.attribute("Wash 2 on the plot", "transform") == "translate(446 256)"
  expect tab.attribute(css(".pin"), "transform") == "translate(412 256)"
  for _ in 0..2 { steps.answer(tab, "Yes") }
  expect tab.texts(css(".pin")) == ["Test here"]
  expect tab.attribute(css(".pin"), "transform") == "translate(592 256)"
  steps.answer(tab, "No")
  expect tab.texts(css(".pin")) == ["Fix this"]
  expect tab.attribute(css(".pin"), "transform") == "translate(592 256)"

  // What's left is the cable between the next two lamps, which are 90 apart.
  expect tab.attribute(css(".wire.suspect .core"), "d") == "M556 256 L606 256"
}

test "the plot shows which circuit is suspect, to be tested and to be fixed" {
  tab = steps.open_tripped()
  expect tab.texts(css(".breaker text")) == ["1", "2", "3", "4"]
  expect tab.texts(css(".breaker.suspect text")) == ["2"] and tab.count(css(".device.suspect")) == 0
  expect tab.texts(css(".pin text")) == ["Test here", "Circuit 2"]
  (pin, breaker) =
    (tab.bounding_box(css(".pin circle:not(.ripple)")), tab.bounding_box(css(".breaker.suspect")))
  expect breaker.x < pin.x and pin.x + pin.width < breaker.x + breaker.width
  steps.answer(tab, "No")
  expect tab.texts(css(".pin text")) == ["Fix this", "Circuit 2"]
}

test "pins on several circuits of a distro don't hide each other's flags" {
  var call = Sample.tripped.call()
  distro = call.rig.find("Distro") else panic("the sample has a distro")
  for number in 1..=9 { call.record(:mark(distro + number, :unpowered)) }
  call.record(live_at(inside(distro, :power)))
  call.record(dead_at(circuit(distro, 1)))
  call.set_reachable(circuit(distro, 2), false)
  tab = open_tab("/")
  steps.load_call(tab, call)
  expect tab.texts(css(".pin text"))
    == ["Fix this", "Circuit 1", "Fix this", "Circuit 2", "Not confirmed", "Test here", "Circuit 3"]

  flags = tab.bounding_boxes(css(".pin rect"))
  others = tab.bounding_boxes(css(".device .name"))
  for i, flag in flags {
    expect not (flags[..i] + others).any(it => it.overlaps(flag))
  }

  steps.answer(tab, "No")
  expect tab.texts(css(".pin .note")) == ["2 circuits", "2 circuits", "Circuit 2", "Not confirmed"]
}

test flag_x {
  1, 0 => 42
  2, 0 => 5
  2, 1 => 79
  3, 0 => -32
  3, 2 => 116
}
