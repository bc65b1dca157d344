// A double click on anything that closes a dialog does just what one click does.
import test_tabs { BrowserTab, css, open_blank_tab, open_tab, wait }
import ./views/steps { change_address, open_file_from_diary, start_adding, summary }

with test_tabs

test "a listing that's double-clicked over the slider comes in at its own price" {
  set_time_limit(120s)
  (address, price, count) =
    each(("The Old Forge", "£495,000", 11), ("8 Signal House", "£255,000", 6))
  tab = open_tab("/")
  tab.resize(1400, 900)
  tab.click("Take on another house")
  box = tab.bounding_box(address)
  tab.point_at(
    address,
    if address == "The Old Forge" { 930.0 - box.x } else { box.width / 2.0 },
    310.0 - box.y,
  )
  tab.double_click(address)
  for _ in 0..2 {
    expect tab.value("Asking price") == price
    expect summary(tab) == "{address} suits {count} of 30 households"
    tab.reload()
  }
}

type Dialog =
  | listings
  | feedback
  | address
  | new_buyer
  | file
  | entry_over_file
  | question_over_file

// Booking scrolls the page, so this goes back to its top.
fn with_a_booking(browser: Str) -> BrowserTab {
  tab = open_tab("/", browser: browser)
  tab.resize(1400, 900)
  tab.click("Book Whitlock")
  tab.hover(css("h1"))
  tab
}

fn open_dialog(tab: BrowserTab, dialog: Dialog) {
  if dialog is :file | :entry_over_file | :question_over_file {
    open_file_from_diary(tab, "Whitlock")
  }

  match dialog {
    :listings => tab.click("Take on another house")
    :feedback => tab.click("Feedback from Whitlock")
    :address => change_address(tab, "2 New Street")
    :new_buyer => start_adding(tab)
    :file => {}
    :entry_over_file => tab.click("Change the entry for Tom Whitlock")
    :question_over_file => tab.click("Remove Tom Whitlock")
  }
}

// A press that lands on anything at all moves the focus, so that shows it whatever lies behind.
fn outcome(tab: BrowserTab) -> (Text, Text?, Text?, Int) {
  focused = if tab.count(css(":focus")) == 1 { some(tab.name_of(css(":focus"))) } else { none }
  (tab.screen(), tab.stored(:unsent, "desk"), focused, tab.count(css(":open")))
}

fn with_dialog(dialog: Dialog, browser: Str) -> BrowserTab {
  tab = with_a_booking(browser)
  open_dialog(tab, dialog)
  tab
}

test "twice on any button that closes a dialog is the same as once" {
  set_time_limit(240s)
  cancel = css("dialog footer button", text: "Cancel")
  (dialog, button): (Dialog, Text) = each(
    (:listings, "14 Orchard Lane"),
    (:listings, "Enter one yourself"),
    (:listings, cancel),
    (:feedback, "Save"),
    (:feedback, cancel),
    (:address, "A correction"),
    (:address, "Another house"),
    (:address, cancel),
    (:new_buyer, cancel),
    (:file, "Close"),
    (:entry_over_file, "Save"),
    (:entry_over_file, cancel),
    (:question_over_file, css(".confirm .danger")),
    (:question_over_file, css(".confirm button", text: "Cancel")),
  )

  (once, twice) = (with_dialog(dialog, "once"), with_dialog(dialog, "twice"))
  open_count = once.count(css("dialog"))
  once.click(button)
  twice.double_click(button)
  expect once.count(css("dialog")) == open_count - 1
  expect outcome(twice) == outcome(once)
}

test "twice beside a dialog is the same as once, whichever control is behind" {
  set_time_limit(240s)
  (dialog, behind): (Dialog, Text) = each(
    (:file, "Price slider"),
    (:file, "Area"),
    (:file, "Inferences (27)"),
    (:listings, "Time for Whitlock"),
    (:listings, "Address"),
    (:listings, "Garden"),
    (:listings, "5 bedrooms"),
  )

  outcomes = [false, true].map(is_twice => {
    tab = with_a_booking("{is_twice}")
    open_dialog(tab, dialog)
    tab.press("escape")
    spot = tab.bounding_box(behind)
    open_dialog(tab, dialog)
    box = tab.bounding_box(css("dialog"))
    tab.point_at(css("dialog"), spot.x + 8.0 - box.x, spot.y + spot.height / 2.0 - box.y)
    if is_twice {
      tab.double_click(css("dialog"))
    } else {
      tab.pointer_down()
      tab.pointer_up()
    }

    expect tab.count(css("dialog")) == 0
    outcome(tab)
  })

  expect outcomes[0] == outcomes[1]
}

test "the next click counts, and so do two quick ones that close no dialog" {
  set_time_limit(120s)
  tab = with_dialog(:listings, "tab")
  tab.double_click("14 Orchard Lane")
  tab.click("Study")
  expect tab.is_checked("Study")
  tab.double_click("Parking")
  expect not tab.is_checked("Parking")
}

test "a listing that's tapped twice over the slider comes in at its own price" {
  set_time_limit(120s)
  tab = open_blank_tab()
  tab.add_touch_screen()
  tab.visit("/")
  tab.resize(1400, 900)
  tab.click("Take on another house")
  for target in ["The Old Forge", "Price slider"] {
    box = tab.bounding_box(target)
    tab.finger_down(target, 930.0 - box.x, 310.0 - box.y)
    tab.finger_up()
  }

  expect tab.value("Asking price") == "£495,000"

  // A later touch in the same place is meant.
  wait(1s)
  slider = tab.bounding_box("Price slider")
  tab.finger_down("Price slider", 930.0 - slider.x, 310.0 - slider.y)
  tab.finger_up()
  expect tab.value("Asking price") != "£495,000"
}
