// What the agent does in several of the page's tests.
import test_tabs { BrowserTab, role }

with test_tabs

pub fn take_on(tab: BrowserTab, address: Str) {
  tab.click("Take on another house")
  tab.click(address)
}

pub fn change_address(tab: BrowserTab, address: Str) {
  tab.type("Address", address)
  tab.press("enter")
}

pub fn change_time(tab: BrowserTab, name: Str, time: Str) {
  tab.click("Time for {name}")
  tab.click(role(:option, time))
}

// For these two, the household has to be booked.
pub fn offer(tab: BrowserTab, name: Str, amount: Str) {
  tab.click("Feedback from {name}")
  tab.click("Made an offer")
  tab.type("Their offer", amount)
  tab.click("Save")
}

pub fn turn_down(tab: BrowserTab, name: Str, reason: Str) {
  tab.click("Feedback from {name}")
  tab.click("Turned it down")
  tab.click(reason)
  tab.click("Save")
}
