// Steps and questions that the page tests share.
import test_tabs { BoundingBox, BrowserTab, css, open_tab }
import ./rules/call_file
import ./rules/calls { Call }

pub fn answer(tab: BrowserTab, word: Str) { tab.click(css(".answer strong", text: word)) }
pub fn headline(tab: BrowserTab) -> Text { tab.texts(css("aside h2"))[0] }
pub fn question(tab: BrowserTab) -> Text { tab.texts(css(".question"))[0] }

pub fn suspects(tab: BrowserTab) -> List<Text> {
  tab.texts(css(".suspects li, .named-fault strong"))
}

pub fn findings(tab: BrowserTab) -> List<Text> { tab.texts(css(".findings span")) }

pub fn named(tab: BrowserTab) -> List<Text> {
  tab.texts(css(".named-fault strong, .named-fault .doubt"))
}

pub fn remedy(tab: BrowserTab) -> Text { tab.texts(css(".named-fault p"))[0] }

pub fn set_aside(tab: BrowserTab) -> List<Text> { tab.texts(css(".out-of-reach span")) }

pub fn notes(tab: BrowserTab) -> Text {
  tab.click("Copy notes for a ticket")
  tab.copied() else panic("nothing was copied")
}

pub fn center(tab: BrowserTab, name: Str) { tab.click("{name} on the plot") }

pub fn mark(tab: BrowserTab, name: Str, status: Str) {
  center(tab, name)
  tab.click(css(".marks button", text: status))
}

// The devices and sockets of the "control" or the "power" chain, in order.
pub fn chain(tab: BrowserTab, line: Str) -> Text {
  tab.texts(css(".chain.{line} .stop, .chain.{line} .plug")).join(", ")
}

pub fn open_sample(tab: BrowserTab, title: Str) {
  tab.click("Sample calls")
  tab.click(title)
}

pub fn open_file(tab: BrowserTab, text: Str) {
  tab.add_file("call.json", "application/json", text.bytes)
  tab.type(css("input[type=file]"), "call.json")
}

// Starts the page again, as if the browser had kept this call.
pub fn load_call(tab: BrowserTab, call: Call) { load_text(tab, call_file.write(call)) }

pub fn load_text(tab: BrowserTab, text: Str) {
  tab.store(:local, "call", text)
  tab.reload()
}

// Another tab saves this call, and this one doesn't hear of it, as when it's frozen.
pub fn save_unheard(tab: BrowserTab, call: Call) {
  tab.store(:local, "call", call_file.write(call), is_heard: false)
}

// The text of the call that the browser is keeping.
pub fn stored(tab: BrowserTab) -> Text? { tab.stored(:local, "call") }

pub fn add_splitter(tab: BrowserTab, power_from: Str) {
  tab.click("Add to the rig")
  tab.click(css(".segmented button", text: "Splitter"))
  tab.type("Power from", power_from)
  tab.click("Add")
}

pub fn add_distro(tab: BrowserTab, name: Str, circuits: Int? = none) {
  tab.click("Add to the rig")
  tab.click(css(".segmented button", text: "Distro"))
  tab.type("Called", name)
  if circuits is some(count) { tab.type("Circuits", "{count}") }
  tab.click("Add")
}

pub fn add_lamps(
  tab: BrowserTab,
  name: Str,
  count: Int,
  per_feed: Int? = none,
  control_from: Str? = none,
  power_from: Str? = none,
) {
  tab.click("Add to the rig")
  tab.type("Called", name)
  tab.type("How many", "{count}")
  if per_feed is some(size) { tab.type("Lamps per feed", "{size}") }
  if control_from is some(source) { tab.type("Control from", source) }
  if power_from is some(source) { tab.type("Power from", source) }
  tab.click("Add")
}

pub fn open_new_call() -> BrowserTab {
  tab = open_tab("/")
  tab.click("New call")
  tab
}

// Opens a new call, with a distro on its mains.
pub fn open_distro(circuits: Int) -> BrowserTab {
  tab = open_new_call()
  add_distro(tab, "Distro", circuits: circuits)
  tab
}

// Nine pars, three to a circuit.
pub fn open_pars() -> BrowserTab {
  tab = open_distro(4)
  add_lamps(tab, "Par", 9)
  tab
}

// Eight washes, linked in fours.
pub fn open_washes() -> BrowserTab {
  tab = open_distro(1)
  add_lamps(tab, "Wash", 8, per_feed: 4)
  tab
}

// Two linked spots, the second of which powers the splitter that controls them. It's centered.
pub fn open_spots() -> BrowserTab {
  tab = open_new_call()
  add_splitter(tab, "Not known yet")
  add_lamps(tab, "Spot", 2, per_feed: 2)
  tab.click("Edit its sockets")
  tab.type("Link to", "Splitter")
  tab.click("Follow the chains")
  tab
}

pub fn open_tripped() -> BrowserTab {
  tab = open_tab("/")
  open_sample(tab, "A circuit has tripped")
  tab
}

pub fn is_within(inner: BoundingBox, outer: BoundingBox) -> Bool {
  outer.x <= inner.x <= outer.x + outer.width - inner.width
    and outer.y <= inner.y <= outer.y + outer.height - inner.height
}
