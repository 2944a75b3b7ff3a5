import test_tabs { BoundingBox, BrowserTab, css, open_tab, wait }
import ../rules/batches { Batch, Source, add }
import ../rules/call_file
import ../samples
import ../steps { is_within }

with test_tabs

fn open_zoomed() -> BrowserTab {
  tab = open_tab("/")
  tab.resize(1440, 900)
  for _ in 0..2 { tab.click("Zoom in") }
  tab
}

// Where the whole picture is once it has stopped moving. Its size gives the zoom.
fn picture(tab: BrowserTab) -> BoundingBox {
  wait(1s)
  tab.bounding_box(css(".frame svg[role=group]"))
}

fn is_in_view(tab: BrowserTab, device: Str) -> Bool {
  wait(1s)
  is_within(tab.bounding_box(css("{device} .target")), tab.bounding_box(css(".frame")))
}

fn called(name: Str) -> Text { "[aria-label='{name} on the plot']" }

test "a zoomed plot pans to the device that's traced or found, and not for a click" {
  tab = open_zoomed()
  zoomed = picture(tab)
  expect not is_in_view(tab, called("Splitter"))
  tab.click("Trace it")
  expect is_in_view(tab, called("Splitter")) and picture(tab).width == zoomed.width
  tab.press("/")
  tab.type(css("dialog input"), "Back 5")
  tab.press("enter")
  expect is_in_view(tab, called("Back 5"))
  found = picture(tab)
  steps.center(tab, "Back 5")
  expect picture(tab) == found
}

fn drag(tab: BrowserTab, from: (F64, F64), to: (F64, F64)) {
  tab.point_at(css(".frame"), from.0, from.1)
  tab.pointer_down()
  tab.point_at(css(".frame"), to.0, to.1)
  wait(1s)
  tab.pointer_up()
}

// Only the desk is in the top left corner of the picture.
fn drag_to_corner(tab: BrowserTab) {
  for _ in 0..4 { drag(tab, (10.0, 10.0), (1000.0, 480.0)) }
}

// Each step is a key to press, some text to search for, or else a button to click.
fn take_steps(tab: BrowserTab, script: Str) {
  for step in script.split(',') {
    match step.cut(':') {
      ("key", some(key)) => tab.press(key)
      ("find", some(text)) => tab.type(css("dialog input"), text)
      else => tab.click(step)
    }
  }
}

test "however a device is centered, it comes into view, and the plot can be dragged away" {
  set_time_limit(120s)
  tab = open_zoomed()
  zoomed = picture(tab)
  (before, centering) = each(
    ("Trace", "Control cable from Wash 1 to Wash 2"),
    ("Trace", "Wash distro"),
    ("Trace", "key:]"),
    ("Trace", "key:p,key:p"),
    ("Trace", "Add to the rig,Add"),
    ("Edit its sockets", "Remove Wash 4"),
    ("Trace", "Sample calls,The back truss has no power"),
    // These center a device that already was.
    ("Trace it", "Trace it"),
    ("Wash 3 on the plot", "key:/,find:Wash 3,key:enter"),
    ("Trace", "Sample calls,The washes have stopped answering"),
  )

  take_steps(tab, before)
  drag_to_corner(tab)
  expect not is_in_view(tab, ".centered")
  take_steps(tab, centering)
  expect is_in_view(tab, ".centered") and picture(tab).width == zoomed.width

  // A finding centers nothing, so the plot stays where it was left.
  drag_to_corner(tab)
  left = picture(tab)
  tab.click("Take back: Front 1 is working")
  expect picture(tab) == left and not is_in_view(tab, ".centered")
}

test "each device comes into view as it takes the keyboard's focus" {
  set_time_limit(120s)
  tab = open_zoomed()
  if each(false, true) { tab.resize(390, 800) }
  zoomed = picture(tab)
  tab.focus(css(".zoomable-frame"))
  for _ in 0..tab.count(css(".device")) {
    tab.press("tab")
    expect is_in_view(tab, ".device:focus") and picture(tab).width == zoomed.width
  }
}

test "the device that's found is in view, though the focus goes back to another" {
  tab = open_zoomed()
  take_steps(tab, "Wash 3 on the plot,key:/,find:Back 5,key:enter")
  expect is_in_view(tab, called("Back 5")) and tab.is_focused("Wash 3 on the plot")
  tab.press("enter")
  expect is_in_view(tab, called("Wash 3"))
}

test "centering a device that's in view already doesn't move the plot" {
  tab = open_zoomed()
  tab.click("Zoom out")
  before = picture(tab)
  tab.press("]")
  expect tab.texts(css(".centered .name")) == ["Wash 5"] and picture(tab) == before
}

test "a click on a device that's half out of view doesn't move the plot" {
  tab = open_zoomed()
  take_steps(tab, each("Trace", "Mark unpowered", "Wash 3 on the plot,key:enter"))
  drag(tab, (600.0, 10.0), (450.0, 10.0))
  before = picture(tab)
  expect not is_in_view(tab, called("Wash 2"))
  tab.point_at(css(".frame"), 60.0, 250.0)
  tab.pointer_down()
  tab.pointer_up()
  expect tab.texts(css(".centered .name")) == ["Wash 2"] and picture(tab) == before
}

// Sixteen runs of twelve lamps, on two splitters and four distros. One lamp is in trouble.
fn large_call(dead: Str) -> Text {
  var call = samples.blank()
  (desk, mains) = (0, 1)
  splitters = ["Left", "Right"].map(name => add(edit call.rig, Batch {
    kind: :splitter,
    name,
    control_from: Source(desk),
    power_from: Source(mains),
  }))

  distros = [1, 2, 3, 4].map(it => add(edit call.rig, Batch {
    kind: :distro,
    name: "Distro {it}",
    circuits: 4,
    power_from: Source(mains),
  }))

  for run in 0..16 {
    _ = add(edit call.rig, Batch {
      kind: :lamp,
      name: "Bar {run + 1} lamp",
      count: 12,
      per_feed: 4,
      control_from: Source(splitters[run / 8]),
      power_from: Source(distros[run / 4]),
    })
  }

  call.record(:mark(call.rig.find(dead) else panic("no such lamp"), :unpowered))
  call_file.write(call)
}

fn is_readable(tab: BrowserTab) -> Bool {
  is_in_view(tab, ".centered") and tab.bounding_box(css(".centered .name")).height >= 10.0
}

fn is_whole(tab: BrowserTab) -> Bool {
  picture(tab).width <= tab.bounding_box(css(".frame")).width + 0.5
}

test "a large rig opens zoomed in on its centered device, and a small one whole" {
  set_time_limit(120s)
  (width, height, dead) =
    each((1440, 900, "Bar 16 lamp 12"), (1440, 900, "Bar 1 lamp 1"), (390, 800, "Bar 11 lamp 7"))
  tab = open_tab("/")
  tab.resize(width, height)
  expect is_whole(tab)
  steps.open_file(tab, large_call(dead))
  expect tab.texts(css(".centered .name")) == [dead] and is_readable(tab)
  tab.reload()
  expect is_readable(tab)

  // It can be seen whole, and stays so until it's opened again.
  for _ in 0..5 {
    if not tab.is_disabled("Zoom out") { tab.click("Zoom out") }
  }

  tab.press("y")
  expect is_whole(tab)
  steps.open_file(tab, large_call(dead))
  tab.click("Replace")
  expect is_readable(tab)

  take_steps(tab, "New call,Replace")
  expect is_whole(tab)
  tab.click("Undo")
  expect is_readable(tab)
}
