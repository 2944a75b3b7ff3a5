import random
import test_tabs { BrowserTab, css, open_tab }
import ../rules/rig { max_name_length }
import ../samples { Sample }
import ../steps { is_within }

with test_tabs

// The pairs of labels that run into each other, by their text.
fn collisions(tab: BrowserTab) -> List<(Text, Text)> {
  labels = css(".device .name, .device .state")
  (texts, boxes) = (tab.texts(labels), tab.bounding_boxes(labels))
  var found = List<(Text, Text)>()
  for i, one in boxes {
    for j, other in boxes[..i] {
      if one.overlaps(other) { found.push((texts[j], texts[i])) }
    }
  }

  found
}

test "long names are shown whole, and no label overlaps another" {
  set_time_limit(120s)
  tab = steps.open_new_call()
  steps.add_distro(tab, "Upstage left floor power")
  for side in ["left", "right"] { steps.add_lamps(tab, "Front truss {side}", 3) }
  steps.add_lamps(tab, "Downstagecenterspecial", 2)
  expect tab.texts(css(".device .name")) == [
    "Desk",
    "Front truss left 1", "Front truss left 2", "Front truss left 3",
    "Front truss right 1", "Front truss right 2", "Front truss right 3",
    "Downstagecenterspecial 1", "Downstagecenterspecial 2",
    "Mains", "Upstage left floor power",
  ]

  expect collisions(tab) == []
}

// The last five are among the widest that a name is likely to have.
const letters: List<Text> = ["i", "n", "H", "m", "W", "Щ", "灯", "💡"]

// Its number makes it unlike any other. Half of these are as long as a name can be.
fn any_name(edit dice: random.Rng, number: Int) -> Text {
  (letter, word_length) = (letters[dice.below(letters.size)], 2 + dice.below(12))
  var name = "{number}"
  length = min(max_name_length, dice.below(2 * max_name_length))
  for at in name.size..length {
    name.add(if at % word_length == 0 and at < length - 1 { " " } else { letter })
  }

  name
}

// Each seed names 27 devices, and takes Chromium a few seconds.
test "whatever the devices are called, each name is whole and clear of the others" {
  set_time_limit(120s)
  var call = Sample.no_power.call(), dice = random.new(u64(each(0..16)))

  // These bring the distros as close together as they ever come.
  for number in 0..4 { _ = call.rig.add(:distro, "Spare {number}") }
  for id in call.rig.devices.keys() { call.rig.rename(id, any_name(edit dice, id)) }
  tab = open_tab("/")
  steps.load_call(tab, call)
  names = call.rig.devices.map((_, device) => device.name)
  expect tab.texts(css(".device .name")).sorted() == names.sorted()
  expect collisions(tab) == []

  // None is cut off by the frame, or covered by the pin on a distro's cable or its breaker.
  (frame, shown) = (tab.bounding_box(css(".frame")), tab.bounding_boxes(css(".device .name")))
  expect shown.all(name => is_within(name, frame))
  for _ in 0..2 {
    flag = tab.bounding_box(css(".pin rect"))
    expect not shown.any(name => name.overlaps(flag))
    steps.answer(tab, "Yes")
  }
}
