// What the agent does in several of the page's tests.
import test_tabs { BrowserTab, css, role }

with test_tabs

pub fn take_on(tab: BrowserTab, address: Str) {
  tab.click("Take on another house")
  tab.click(address)
}

pub fn change_address(tab: BrowserTab, address: Str) {
  tab.type("Address", address)
  tab.press("enter")
}

pub fn change_time(tab: BrowserTab, name: Str, time: Str) {
  tab.click("Time for {name}")
  option = tab.texts(role(:option)).first_where(text => text.starts_with(time))
  tab.click(role(:option, option else panic("the menu has no such time")))
}

// For these two, the household has to be booked.
pub fn offer(tab: BrowserTab, name: Str, amount: Str) {
  tab.click("Feedback from {name}")
  tab.click("Made an offer")
  tab.type("Their offer", amount)
  tab.click("Save")
}

pub fn turn_down(tab: BrowserTab, name: Str, reason: Str) {
  tab.click("Feedback from {name}")
  tab.click("Turned it down")
  tab.click(reason)
  tab.click("Save")
}

// This leaves the Register open behind the file.
pub fn open_file(tab: BrowserTab, name: Str) {
  tab.click(css("[role=tab]:nth-child(3)"))
  tab.click(css(".register .file-link", text: name))
}

pub fn close_file(tab: BrowserTab) {
  tab.click("Close")
  tab.click(css("[role=tab]:nth-child(1)"))
}

pub fn summary(tab: BrowserTab) -> Text { tab.texts(css(".summary h2")).join("") }

// Where the bar with this name ends, if there is one.
pub fn bar_end(tab: BrowserTab, name: Str) -> Text? {
  tab.texts(css(".rung .amount"))[try tab.texts(css(".rung .name")).find(Text(name))]
}

pub fn fill_in(tab: BrowserTab, name: Str, phone: Str, ceiling: Str, budget: Str = "") {
  tab.type("Name", name)
  tab.type("Phone", phone)
  tab.type("Ceiling", ceiling)
  tab.type("Budget", budget)
}

pub fn start_adding(tab: BrowserTab) {
  tab.click(css("[role=tab]:nth-child(3)"))
  tab.click("Add a buyer")
}

// They're a cash buyer with no wishes, whom any house suits up to £470,000.
pub fn add_buyer(tab: BrowserTab, name: Str, phone: Str) {
  start_adding(tab)
  fill_in(tab, name, phone, "470k")
  tab.type("Position", "Cash buyer")
  tab.click("Save")
  tab.click(css("[role=tab]:nth-child(1)"))
}

// This is for someone who registered alone, and leaves their file open.
pub fn change_entry(tab: BrowserTab, name: Str, field: Str, text: Str) {
  open_file(tab, name)
  tab.click("Change the entry for {name}")
  tab.type(field, text)
  tab.click("Save")
}
