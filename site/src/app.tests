import test_tabs { BrowserTab, css, open_tab }
import ./rules/call_file
import ./rules/calls { Call }
import ./rules/findings { Finding }
import ./rules/small_rig { a, b, c, d }

with test_tabs

test "the page fits a phone" {
  tab = open_tab("/")
  tab.resize(390, 800)
  expect not tab.overflows_horizontally(css("html"))
  tab.click("Edit its sockets")
  expect not tab.overflows_horizontally(css("html"))
}

test "a rig can be emptied, and brought back" {
  tab = open_tab("/")
  tab.click("New call")
  tab.click("Edit its sockets")
  tab.click("Remove Desk")
  tab.click("Remove Mains")
  expect tab.is_visible("The rig is empty. Add a device to begin.")
  for _ in 0..3 { tab.click("Undo") }
  expect tab.is_visible("8 suspects")
}

fn load(tab: BrowserTab, found: List<Finding>) {
  call = Call { rig: small_rig.build(), findings: found, has_tester: false }
  tab.store(:local, "call", call_file.write(call))
  tab.reload()
}

// The first call has a question to ask, and the second has three faults to mend.
test "a double click on any button in the panels changes the call just as one click does" {
  set_time_limit(5m)
  tab = open_tab("/")
  tab.resize(1280, 1400)
  found: List<Finding> = if each(true, false) {
    [:mark(c, :unresponsive)]
  } else {
    [:mark(c, :working), :mark(a, :unresponsive), :mark(b, :unresponsive), :mark(d, :unresponsive)]
  }

  load(tab, found)
  acting_twice = tab.bounding_boxes(css("main button, main [role=button]")).filter(button => {
    saved = [false, true].map(is_double => {
      load(tab, found)
      tab.point_at(css("body"), button.x + button.width / 2.0, button.y + button.height / 2.0)
      if is_double {
        tab.double_click(css("body"))
      } else {
        tab.pointer_down()
        tab.pointer_up()
      }

      tab.stored(:local, "call")
    })

    saved[0] != saved[1]
  })

  expect acting_twice == []
}

test "nothing that someone might click makes the page panic" {
  set_time_limit(120s)
  open_tab("/").run_random_steps(300)
}
