import random
import test_tabs { BoundingBox, BrowserTab, css, open_tab, wait }
import ../rules/batches { Batch, add }
import ../rules/call_file
import ../rules/findings { dead_at, live_at }
import ../rules/rig { max_name_length }
import ../rules/routes { circuit, inside }
import ../samples { Sample }
import ../steps

with test_tabs

test "the plot shows the marks and the suspects of the first sample" {
  tab = open_tab("/")
  expect tab.texts(css(".device.unresponsive .name")) == ["Wash 4", "Wash 5", "Wash 6"]
  expect tab.count(css(".device.working")) == 6
  expect tab.texts(css(".device.suspect .name")) == ["Splitter"]
  expect tab.count(css(".wire.suspect.control")) == 5 and tab.count(css(".wire.suspect.power")) == 1
}

test "centering a lamp lights up both its chains" {
  tab = open_tab("/")
  tab.click("Back 2 on the plot")
  expect tab.texts(css(".device.centered .name")) == ["Back 2"]
  expect tab.count(css(".wire.traced.control")) == 6 and tab.count(css(".wire.traced.power")) == 2
}

test "with a mark in hand, each click marks a lamp, but not a distro" {
  tab = open_tab("/")
  tab.click("Mark working")
  for name in ["Wash 1", "Back 2", "Front 1", "Mains"] { steps.center(tab, name) }
  tab.click("Trace")
  steps.center(tab, "Wash 2")
  expect tab.count(css(".device.working")) == 8
  expect steps.headline(tab) == "3 suspects"
}

test "the pin stands on the connection that's to be tested" {
  tab = open_tab("/")
  steps.answer(tab, "Yes")

  // The cable comes in from the left of the lamp.
  expect tab.attribute("Wash 2 on the plot", "transform") == "translate(446 256)"
  expect tab.attribute(css(".pin"), "transform") == "translate(412 256)"
  for _ in 0..2 { steps.answer(tab, "Yes") }
  expect tab.texts(css(".pin")) == ["Test here"]
  expect tab.attribute(css(".pin"), "transform") == "translate(592 256)"
  steps.answer(tab, "No")
  expect tab.texts(css(".pin")) == ["Fix this"]
  expect tab.attribute(css(".pin"), "transform") == "translate(592 256)"

  // What's left is the cable between the next two lamps, which are 90 apart.
  expect tab.attribute(css(".wire.suspect .core"), "d") == "M556 256 L606 256"
}

test "the plot shows which circuit is suspect, to be tested and to be fixed" {
  tab = steps.open_tripped()
  expect tab.texts(css(".breaker text")) == ["1", "2", "3", "4"]
  expect tab.texts(css(".breaker.suspect text")) == ["2"] and tab.count(css(".device.suspect")) == 0
  expect tab.texts(css(".pin text")) == ["Test here", "Circuit 2"]
  (pin, breaker) =
    (tab.bounding_box(css(".pin circle:not(.ripple)")), tab.bounding_box(css(".breaker.suspect")))
  expect breaker.x < pin.x and pin.x + pin.width < breaker.x + breaker.width
  steps.answer(tab, "No")
  expect tab.texts(css(".pin text")) == ["Fix this", "Circuit 2"]
}

test "pins on several circuits of a distro don't hide each other's flags" {
  var call = Sample.tripped.call()
  distro = call.rig.find("Distro") else panic("the sample has a distro")
  for number in 1..=9 { call.record(:mark(distro + number, :unpowered)) }
  call.record(live_at(inside(distro, :power)))
  call.record(dead_at(circuit(distro, 1)))
  call.set_reachable(circuit(distro, 2), false)
  tab = open_tab("/")
  steps.load_call(tab, call)
  expect tab.texts(css(".pin text"))
    == ["Fix this", "Circuit 1", "Fix this", "Circuit 2", "Not confirmed", "Test here", "Circuit 3"]

  flags = tab.bounding_boxes(css(".pin rect"))
  others = tab.bounding_boxes(css(".device .name"))
  for i, flag in flags {
    expect not (flags[..i] + others).any(it => it.overlaps(flag))
  }

  steps.answer(tab, "No")
  expect tab.texts(css(".pin .note")) == ["2 circuits", "2 circuits", "Circuit 2", "Not confirmed"]
}

fn is_within(inner: BoundingBox, outer: BoundingBox) -> Bool {
  outer.x <= inner.x <= outer.x + outer.width - inner.width
    and outer.y <= inner.y <= outer.y + outer.height - inner.height
}

// The pairs of labels that run into each other, by their text.
fn collisions(tab: BrowserTab) -> List<(Text, Text)> {
  labels = css(".device .name, .device .state")
  (texts, boxes) = (tab.texts(labels), tab.bounding_boxes(labels))
  var found = List<(Text, Text)>()
  for i, one in boxes {
    for j, other in boxes[..i] {
      if one.overlaps(other) { found.push((texts[j], texts[i])) }
    }
  }

  found
}

test "long names are shown whole, and no label overlaps another" {
  set_time_limit(120s)
  tab = steps.open_new_call()
  steps.add_distro(tab, "Upstage left floor power")
  for side in ["left", "right"] { steps.add_lamps(tab, "Front truss {side}", 3) }
  steps.add_lamps(tab, "Downstagecenterspecial", 2)
  expect tab.texts(css(".device .name")) == [
    "Desk",
    "Front truss left 1", "Front truss left 2", "Front truss left 3",
    "Front truss right 1", "Front truss right 2", "Front truss right 3",
    "Downstagecenterspecial 1", "Downstagecenterspecial 2",
    "Mains", "Upstage left floor power",
  ]

  expect collisions(tab) == []
}

// The last five are among the widest that a name is likely to have.
const letters: List<Text> = ["i", "n", "H", "m", "W", "Щ", "灯", "💡"]

// Its number makes it unlike any other. Half of these are as long as a name can be.
fn any_name(edit dice: random.Rng, number: Int) -> Text {
  (letter, word_length) = (letters[dice.below(letters.size)], 2 + dice.below(12))
  var name = "{number}"
  length = min(max_name_length, dice.below(2 * max_name_length))
  for at in name.size..length {
    name.add(if at % word_length == 0 and at < length - 1 { " " } else { letter })
  }

  name
}

// Each seed names 27 devices, and takes Chromium a few seconds.
test "whatever the devices are called, each name is whole and clear of the others" {
  set_time_limit(120s)
  var call = Sample.no_power.call(), dice = random.new(u64(each(0..16)))

  // These bring the distros as close together as they ever come.
  for number in 0..4 { _ = call.rig.add(:distro, "Spare {number}") }
  for id in call.rig.devices.keys() { call.rig.rename(id, any_name(edit dice, id)) }
  tab = open_tab("/")
  steps.load_call(tab, call)
  names = call.rig.devices.map((_, device) => device.name)
  expect tab.texts(css(".device .name")).sorted() == names.sorted()
  expect collisions(tab) == []

  // None is cut off by the frame, or covered by the pin on a distro's cable or its breaker.
  (frame, shown) = (tab.bounding_box(css(".frame")), tab.bounding_boxes(css(".device .name")))
  expect shown.all(name => is_within(name, frame))
  for _ in 0..2 {
    flag = tab.bounding_box(css(".pin rect"))
    expect not shown.any(name => name.overlaps(flag))
    steps.answer(tab, "Yes")
  }
}

fn open_zoomed() -> BrowserTab {
  tab = open_tab("/")
  tab.resize(1440, 900)
  for _ in 0..2 { tab.click("Zoom in") }
  tab
}

// Where the whole picture is once it has stopped moving. Its size gives the zoom.
fn picture(tab: BrowserTab) -> BoundingBox {
  wait(1s)
  tab.bounding_box(css(".frame svg[role=group]"))
}

fn is_in_view(tab: BrowserTab, device: Str) -> Bool {
  wait(1s)
  is_within(tab.bounding_box(css("{device} .target")), tab.bounding_box(css(".frame")))
}

fn called(name: Str) -> Text { "[aria-label='{name} on the plot']" }

test "a zoomed plot pans to the device that's traced or found, and not for a click" {
  tab = open_zoomed()
  zoomed = picture(tab)
  expect not is_in_view(tab, called("Splitter"))
  tab.click("Trace it")
  expect is_in_view(tab, called("Splitter")) and picture(tab).width == zoomed.width
  tab.press("/")
  tab.type(css("dialog input"), "Back 5")
  tab.press("enter")
  expect is_in_view(tab, called("Back 5"))
  found = picture(tab)
  steps.center(tab, "Back 5")
  expect picture(tab) == found
}

fn drag(tab: BrowserTab, from: (F64, F64), to: (F64, F64)) {
  tab.point_at(css(".frame"), from.0, from.1)
  tab.pointer_down()
  tab.point_at(css(".frame"), to.0, to.1)
  wait(1s)
  tab.pointer_up()
}

// Only the desk is in the top left corner of the picture.
fn drag_to_corner(tab: BrowserTab) {
  for _ in 0..4 { drag(tab, (10.0, 10.0), (1000.0, 480.0)) }
}

// Each step is a key to press, some text to search for, or else a button to click.
fn take_steps(tab: BrowserTab, script: Str) {
  for step in script.split(',') {
    match step.cut(':') {
      ("key", some(key)) => tab.press(key)
      ("find", some(text)) => tab.type(css("dialog input"), text)
      else => tab.click(step)
    }
  }
}

test "however a device is centered, it comes into view, and the plot can be dragged away" {
  set_time_limit(120s)
  tab = open_zoomed()
  zoomed = picture(tab)
  (before, centering) = each(
    ("Trace", "Control cable from Wash 1 to Wash 2"),
    ("Trace", "Wash distro"),
    ("Trace", "key:]"),
    ("Trace", "key:p,key:p"),
    ("Trace", "Add to the rig,Add"),
    ("Edit its sockets", "Remove Wash 4"),
    ("Trace", "Sample calls,The back truss has no power"),
    // These center a device that already was.
    ("Trace it", "Trace it"),
    ("Wash 3 on the plot", "key:/,find:Wash 3,key:enter"),
    ("Trace", "Sample calls,The washes have stopped answering"),
  )

  take_steps(tab, before)
  drag_to_corner(tab)
  expect not is_in_view(tab, ".centered")
  take_steps(tab, centering)
  expect is_in_view(tab, ".centered") and picture(tab).width == zoomed.width

  // A finding centers nothing, so the plot stays where it was left.
  drag_to_corner(tab)
  left = picture(tab)
  tab.click("Take back: Front 1 is working")
  expect picture(tab) == left and not is_in_view(tab, ".centered")
}

test "each device comes into view as it takes the keyboard's focus" {
  set_time_limit(120s)
  tab = open_zoomed()
  if each(false, true) { tab.resize(390, 800) }
  zoomed = picture(tab)
  tab.focus(css(".zoomable-frame"))
  for _ in 0..tab.count(css(".device")) {
    tab.press("tab")
    expect is_in_view(tab, ".device:focus") and picture(tab).width == zoomed.width
  }
}

test "the device that's found is in view, though the focus goes back to another" {
  tab = open_zoomed()
  take_steps(tab, "Wash 3 on the plot,key:/,find:Back 5,key:enter")
  expect is_in_view(tab, called("Back 5")) and tab.is_focused("Wash 3 on the plot")
  tab.press("enter")
  expect is_in_view(tab, called("Wash 3"))
}

test "centering a device that's in view already doesn't move the plot" {
  tab = open_zoomed()
  tab.click("Zoom out")
  before = picture(tab)
  tab.press("]")
  expect tab.texts(css(".centered .name")) == ["Wash 5"] and picture(tab) == before
}

test "a click on a device that's half out of view doesn't move the plot" {
  tab = open_zoomed()
  take_steps(tab, each("Trace", "Mark unpowered", "Wash 3 on the plot,key:enter"))
  drag(tab, (600.0, 10.0), (450.0, 10.0))
  before = picture(tab)
  expect not is_in_view(tab, called("Wash 2"))
  tab.point_at(css(".frame"), 60.0, 250.0)
  tab.pointer_down()
  tab.pointer_up()
  expect tab.texts(css(".centered .name")) == ["Wash 2"] and picture(tab) == before
}

// Sixteen runs of twelve lamps, on two splitters and four distros. One lamp is in trouble.
fn large_call(dead: Str) -> Text {
  var call = samples.blank()
  (desk, mains) = (0, 1)
  splitters = ["Left", "Right"].map(name => add(edit call.rig, Batch {
    kind: :splitter,
    name,
    control_from: desk,
    power_from: mains,
  }))

  distros = [1, 2, 3, 4].map(it => add(edit call.rig, Batch {
    kind: :distro,
    name: "Distro {it}",
    circuits: 4,
    power_from: mains,
  }))

  for run in 0..16 {
    _ = add(edit call.rig, Batch {
      kind: :lamp,
      name: "Bar {run + 1} lamp",
      count: 12,
      per_feed: 4,
      control_from: splitters[run / 8],
      power_from: distros[run / 4],
    })
  }

  call.record(:mark(call.rig.find(dead) else panic("no such lamp"), :unpowered))
  call_file.write(call)
}

fn is_readable(tab: BrowserTab) -> Bool {
  is_in_view(tab, ".centered") and tab.bounding_box(css(".centered .name")).height >= 10.0
}

fn is_whole(tab: BrowserTab) -> Bool {
  picture(tab).width <= tab.bounding_box(css(".frame")).width + 0.5
}

test "a large rig opens zoomed in on its centered device, and a small one whole" {
  set_time_limit(120s)
  (width, height, dead) =
    each((1440, 900, "Bar 16 lamp 12"), (1440, 900, "Bar 1 lamp 1"), (390, 800, "Bar 11 lamp 7"))
  tab = open_tab("/")
  tab.resize(width, height)
  expect is_whole(tab)
  steps.open_file(tab, large_call(dead))
  expect tab.texts(css(".centered .name")) == [dead] and is_readable(tab)
  tab.reload()
  expect is_readable(tab)

  // It can be seen whole, and stays so until it's opened again.
  for _ in 0..5 {
    if not tab.is_disabled("Zoom out") { tab.click("Zoom out") }
  }

  tab.press("y")
  expect is_whole(tab)
  steps.open_file(tab, large_call(dead))
  tab.click("Replace")
  expect is_readable(tab)

  take_steps(tab, "New call,Replace")
  expect is_whole(tab)
  tab.click("Undo")
  expect is_readable(tab)
}
