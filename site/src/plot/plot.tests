import test_tabs { css, open_tab }
import ../steps

with test_tabs

test "the plot shows the marks and the suspects of the first sample" {
  tab = open_tab("/")
  expect tab.texts(css(".device.unresponsive .name")) == ["Wash 4", "Wash 5", "Wash 6"]
  expect tab.count(css(".device.working")) == 6
  expect tab.texts(css(".device.suspect .name")) == ["Splitter"]
  expect tab.count(css(".wire.suspect.control")) == 5 and tab.count(css(".wire.suspect.power")) == 1
}

test "centering a lamp lights up both its chains" {
  tab = open_tab("/")
  tab.click("Back 2 on the plot")
  expect tab.texts(css(".device.centered .name")) == ["Back 2"]
  expect tab.count(css(".wire.traced.control")) == 6 and tab.count(css(".wire.traced.power")) == 2
}

test "with a mark in hand, each click marks a lamp, but not a distro" {
  tab = open_tab("/")
  tab.click("Mark working")
  for name in ["Wash 1", "Back 2", "Front 1", "Mains"] { steps.center(tab, name) }
  tab.click("Trace")
  steps.center(tab, "Wash 2")
  expect tab.count(css(".device.working")) == 8
  expect steps.headline(tab) == "3 suspects"
}
