import test_tabs { css, open_tab }

with test_tabs

test "the plot shows the marks and the suspects of the first sample" {
  tab = open_tab("/")
  expect tab.texts(css(".device.unresponsive .name")) == ["Wash 4", "Wash 5", "Wash 6"]
  expect tab.count(css(".device.working")) == 6
  expect tab.texts(css(".device.suspect .name")) == ["Splitter"]
  expect tab.count(css(".wire.suspect.control")) == 5 and tab.count(css(".wire.suspect.power")) == 1
}

test "centering a lamp lights up both its chains" {
  tab = open_tab("/")
  tab.click("Back 2 on the plot")
  expect tab.texts(css(".device.centered .name")) == ["Back 2"]
  expect tab.count(css(".wire.traced.control")) == 6 and tab.count(css(".wire.traced.power")) == 2
}
