// Steps and questions that the page tests share.
import test_tabs { BrowserTab, css }

pub fn answer(tab: BrowserTab, word: Str) { tab.click(css(".answer strong", text: word)) }
pub fn headline(tab: BrowserTab) -> Text { tab.texts(css("aside h2"))[0] }
pub fn question(tab: BrowserTab) -> Text { tab.texts(css(".question"))[0] }
pub fn suspects(tab: BrowserTab) -> List<Text> { tab.texts(css(".suspects li, .culprit strong")) }
pub fn findings(tab: BrowserTab) -> List<Text> { tab.texts(css(".findings span")) }
pub fn named(tab: BrowserTab) -> List<Text> { tab.texts(css(".culprit strong, .culprit .doubt")) }

pub fn notes(tab: BrowserTab) -> Text {
  tab.click("Copy notes for a ticket")
  tab.copied() else panic("nothing was copied")
}

pub fn center(tab: BrowserTab, name: Str) { tab.click("{name} on the plot") }

pub fn mark(tab: BrowserTab, name: Str, status: Str) {
  center(tab, name)
  tab.click(css(".marks button", text: status))
}

// The devices and sockets of the "control" or the "power" chain, in order.
pub fn chain(tab: BrowserTab, line: Str) -> Text {
  tab.texts(css(".chain.{line} .stop, .chain.{line} .plug")).join(", ")
}

pub fn open_sample(tab: BrowserTab, title: Str) {
  tab.click("Sample calls")
  tab.click(title)
}

pub fn open_file(tab: BrowserTab, text: Str) {
  tab.add_file("call.json", "application/json", text.bytes)
  tab.type(css("input[type=file]"), "call.json")
}

pub fn add_distro(tab: BrowserTab, name: Str) {
  tab.click("Add to the rig")
  tab.click(css(".segmented button", text: "Distro"))
  tab.type("Called", name)
  tab.click("Add")
}

pub fn add_lamps(tab: BrowserTab, name: Str, count: Int) {
  tab.click("Add to the rig")
  tab.type("Called", name)
  tab.type("How many", "{count}")
  tab.click("Add")
}
