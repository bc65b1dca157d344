import test_tabs { BrowserTab, css, open_tab }
import ./steps { book_and_turn_down, booked, change_address, correct_address, take_on, viewed_by }

with test_tabs

fn with_a_typo() -> BrowserTab {
  tab = open_tab("/")
  change_address(tab, "14 Orchard Lnae")
  expect tab.count(css("dialog")) == 0
  tab.click("Not interested: Voss")
  book_and_turn_down(tab, "Solberg", "No study")
  tab
}

test "a correction carries the bookings, refusals and feedback to the new address" {
  set_time_limit(120s)
  tab = with_a_typo()
  change_address(tab, "14 Orchard Lane")
  expect tab.texts(css(".slot:first-child .feedback")) == ["Turned it down: no study"]
  tab.click("A correction")
  expect tab.is_visible("14 Orchard Lane suits 8 of 30 households")
  expect tab.texts(css(".slot:first-child .visitor > *")) == ["Solberg", "Turned it down: no study"]
  expect viewed_by(tab, "Ingrid Solberg") == ["14 Orchard Lane"]
    and tab.is_visible("Ask Voss again")

  tab.click("Feedback from Solberg")
  tab.click("Save")
  expect tab.is_visible("Inferences (27)")
    and viewed_by(tab, "Ingrid Solberg") == ["14 Orchard Lane"]
}

test "another house keeps the details and price, and leaves the rest with the old address" {
  set_time_limit(120s)
  tab = with_a_typo()
  tab.click("Step-free")
  tab.type("Asking price", "440k")
  change_address(tab, "14 Orchard Lane")
  expect tab.has_text(css("dialog"), "clears Saturday")
  tab.click("Another house")
  expect tab.value("Address") == "14 Orchard Lane" and tab.value("Asking price") == "£440,000"
  expect tab.is_checked("Step-free") and tab.is_visible("0 of 6 booked")
  expect tab.is_visible("Book Voss") and viewed_by(tab, "Ingrid Solberg") == ["14 Orchard Lnae"]

  change_address(tab, "14 Orchard Lnae")
  expect tab.is_visible("Ask Voss again")
}

test "dismissing the question leaves all as it was" {
  tab = with_a_typo()
  (shown, saved) = (tab.screen(), tab.stored(:unsent, "desk"))
  change_address(tab, "14 Orchard Lane")
  expect tab.count(css("dialog")) == 1
  if each(false, true) {
    tab.press("escape")
  } else {
    tab.click(css("dialog button", text: "Cancel"))
  }

  expect tab.screen() == shown and tab.stored(:unsent, "desk") == saved
}

test "she's asked once she has finished, and not about capitals, spacing, commas or full stops" {
  tab = with_a_typo()
  change_address(tab, " 14, ORCHARD  lnae.")
  expect tab.count(css("dialog")) == 0 and tab.value("Address") == " 14, ORCHARD  lnae."
  expect tab.texts(css(".feedback")) == ["Turned it down: no study"]
  expect tab.is_visible("Ask Voss again")

  tab.type("Address", "14 Orchard Lane")
  expect tab.count(css("dialog")) == 0
  tab.press("tab")
  expect tab.texts(css("dialog q")) == ["14, ORCHARD lnae.", "14 Orchard Lane"]
}

fn after_voss_said_no() -> BrowserTab {
  tab = open_tab("/")
  tab.click("Not interested: Voss")
  take_on(tab, "14 Orchard Lane")
  tab
}

test "typing through an address that has a refusal asks nothing, and leaves it there" {
  tab = after_voss_said_no()
  take_on(tab, "Enter one yourself")
  for text in ["14 Orchard Lane", "14 Orchard Lane N", "14 Orchard Lane North"] {
    tab.type("Address", text)
  }

  tab.press("enter")
  expect tab.count(css("dialog")) == 0 and tab.has_text(css(".summary h2"), "Lane North suits")
  take_on(tab, "14 Orchard Lane")
  expect tab.is_visible("Ask Voss again")
}

test "a correction carries an earlier refusal, and doesn't take it from the house that had it" {
  tab = after_voss_said_no()
  correct_address(tab, "41 Orchard Lane")
  expect tab.is_visible("Ask Voss again")
  take_on(tab, "14 Orchard Lane")
  expect tab.is_visible("Ask Voss again")
}

test "a correction to an address that a booked household said no to keeps both, and says so" {
  tab = after_voss_said_no()
  change_address(tab, "14 Orchard Lnae")
  tab.click("Another house")
  tab.click("Book Voss")
  correct_address(tab, "14 Orchard Lane")
  expect booked(tab) == ["Voss"] and tab.is_visible("Said no to this address before.")
  tab.click("Cancel Voss")
  expect tab.is_visible("Ask Voss again")
}

test "giving a house its first address carries its refusals, or warns that they'll be lost" {
  tab = open_tab("/")
  change_address(tab, "")
  tab.click("Not interested: Voss")
  change_address(tab, "2 New Street")
  expect tab.has_text(css("dialog"), "any refusals are lost")
  answer = each("A correction", "Another house")
  tab.click(answer)
  expect tab.is_visible("Ask Voss again") == (answer == "A correction")
}

test "an answer never renames a house that another tab has since taken on" {
  tab = open_tab("/")
  take_on(tab, "The Old Forge")
  take_on(tab, "21 Meadow Close")
  elsewhere = tab.stored(:unsent, "desk")
  take_on(tab, "14 Orchard Lane")
  tab.click("Book Voss")
  change_address(tab, "2 New Street")

  answer = each("", "A correction", "Another house")
  tab.store(:unsent, "desk", elsewhere, is_heard: answer == "")
  if answer != "" { tab.click(answer) }
  expect tab.count(css("dialog")) == 0 and tab.value("Address") == "21 Meadow Close"
  expect tab.stored(:unsent, "desk") == elsewhere
}

test "in a real browser, Enter or a click elsewhere opens the question and does nothing else" {
  tab = with_a_typo()
  tab.resize(360, 740)
  tab.type("Address", "14 Orchard Lane")
  if each(false, true) { tab.press("enter") } else { tab.click("Garden") }
  expect not tab.overflows_horizontally(css("dialog"))
  tab.click("A correction")
  expect tab.value("Address") == "14 Orchard Lane" and tab.is_checked("Garden")
}
