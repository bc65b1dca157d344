// What the agent does and reads in several of the page's tests. A name is the short one that the
// diary has, except where a file is opened from the Register or a card is read.
import test_tabs { BrowserTab, css, role }

with test_tabs

pub fn take_on(tab: BrowserTab, address: Str) {
  tab.click("Take on another house")
  tab.click(address)
}

pub fn change_address(tab: BrowserTab, address: Str) {
  tab.type("Address", address)
  tab.press("enter")
}

pub fn change_time(tab: BrowserTab, name: Str, time: Str) {
  tab.click("Time for {name}")
  option = tab.texts(role(:option)).first_where(text => text.starts_with(time))
  tab.click(role(:option, option else panic("the menu has no such time")))
}

// She has to be asked which she means, so the old address must have some work of hers.
pub fn correct_address(tab: BrowserTab, address: Str) {
  change_address(tab, address)
  tab.click("A correction")
}

// Opens a booking's feedback form, and leaves it open with this answer chosen.
pub fn start_feedback(tab: BrowserTab, name: Str, answer: Str) {
  tab.click("Feedback from {name}")
  tab.click(answer)
}

// This and the next two edit the booking's feedback, if it has any already.
pub fn log_feedback(tab: BrowserTab, name: Str, answer: Str, reasons: [Str] = []) {
  start_feedback(tab, name, answer)
  for reason in reasons { tab.click(reason) }
  tab.click("Save")
}

pub fn turn_down(tab: BrowserTab, name: Str, reason: Str) {
  log_feedback(tab, name, "Turned it down", reasons: [reason])
}

pub fn offer(tab: BrowserTab, name: Str, amount: Str) {
  start_feedback(tab, name, "Made an offer")
  tab.type("Their offer", amount)
  tab.click("Save")
}

pub fn book_and_turn_down(tab: BrowserTab, name: Str, reason: Str) {
  tab.click("Book {name}")
  turn_down(tab, name, reason)
}

// A name in the diary opens that household's file.
pub fn open_file_from_diary(tab: BrowserTab, name: Str) {
  tab.click(css(".visitor .file-link", text: name))
}

// They have to be booked, and have just one viewing that she logged.
pub fn remove_viewing(tab: BrowserTab, name: Str) {
  open_file_from_diary(tab, name)
  tab.click("Remove this viewing")
  tab.click("Close")
}

// This leaves the Register open behind the file.
pub fn open_file(tab: BrowserTab, name: Str) {
  tab.click(css("[role=tab]:nth-child(3)"))
  tab.click(css(".register .file-link", text: name))
}

pub fn close_file(tab: BrowserTab) {
  tab.click("Close")
  tab.click(css("[role=tab]:nth-child(1)"))
}

pub fn summary(tab: BrowserTab) -> Text { tab.texts(css(".summary h2")).join("") }

// The full names on the call list, in order.
pub fn calls(tab: BrowserTab) -> List<Text> { tab.texts(css(".call h3")) }

pub fn is_called(tab: BrowserTab, name: Str) -> Bool { calls(tab).has(name) }

// The names in the diary, in order.
pub fn booked(tab: BrowserTab) -> List<Text> { tab.texts(css(".visitor b")) }

// The address of each viewing in a household's file, the latest first.
pub fn viewed_by(tab: BrowserTab, name: Str) -> List<Text> {
  open_file(tab, name)
  addresses = tab.texts(css(".viewing b"))
  close_file(tab)
  addresses
}

// A viewing as a file words it. `said` is the reaction, and all that follows it.
pub data Filed { heading: Text, house: Text, asking: Text, said: Text }

// The viewings in the file of someone who's booked, the latest first.
pub fn filed(tab: BrowserTab, name: Str) -> List<Filed> {
  open_file_from_diary(tab, name)
  viewings = List.filled_by(tab.count(css(".viewing")), at => {
    lines = tab.texts(css(".viewing:nth-of-type({at + 1}) p"))
    (house, asking) = lines[1].cut_text(", asking ")
    Filed {
      heading: lines[0],
      house,
      asking: asking else panic("a viewing has an asking price"),
      said: lines[2..].join(" "),
    }
  })

  tab.click("Close")
  viewings
}

// Where the bar with this name ends, if there is one.
pub fn bar_end(tab: BrowserTab, name: Str) -> Text? {
  tab.texts(css(".rung .amount"))[try tab.texts(css(".rung .name")).find(Text(name))]
}

pub fn fill_in(tab: BrowserTab, name: Str, phone: Str, ceiling: Str, budget: Str = "") {
  tab.type("Name", name)
  tab.type("Phone", phone)
  tab.type("Ceiling", ceiling)
  tab.type("Budget", budget)
}

pub fn start_adding(tab: BrowserTab) {
  tab.click(css("[role=tab]:nth-child(3)"))
  tab.click("Add a buyer")
}

// They're a cash buyer with no wishes, whom any house suits up to £470,000.
pub fn add_buyer(tab: BrowserTab, name: Str, phone: Str) {
  start_adding(tab)
  fill_in(tab, name, phone, "470k")
  tab.type("Position", "Cash buyer")
  tab.click("Save")
  tab.click(css("[role=tab]:nth-child(1)"))
}

// This is for someone who registered alone, and leaves their file open.
pub fn change_entry(tab: BrowserTab, name: Str, field: Str, text: Str) {
  open_file(tab, name)
  tab.click("Change the entry for {name}")
  tab.type(field, text)
  tab.click("Save")
}
