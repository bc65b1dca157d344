import test_tabs { BrowserTab, css, open_tab }
import ./steps { change_address, turn_down }

with test_tabs

fn with_a_typo() -> BrowserTab {
  tab = open_tab("/")
  change_address(tab, "14 Orchard Lnae")
  expect tab.count(css("dialog")) == 0
  tab.click("Not interested: Voss")
  tab.click("Book Solberg")
  turn_down(tab, "Solberg", "No study")
  tab
}

fn viewed_by_solberg(tab: BrowserTab) -> List<Text> {
  tab.click(css(".rung button", text: "Solberg"))
  addresses = tab.texts(css(".viewing b"))
  tab.click("Close")
  addresses
}

test "a correction carries the bookings, refusals and feedback to the new address" {
  tab = with_a_typo()
  change_address(tab, "14 Orchard Lane")
  expect tab.texts(css(".slot:first-child .feedback")) == ["Turned it down: no study"]
  tab.click("A correction")
  expect tab.is_visible("14 Orchard Lane suits 9 of 30 households")
  expect tab.texts(css(".slot:first-child .visitor > *")) == ["Solberg", "Turned it down: no study"]
  expect viewed_by_solberg(tab) == ["14 Orchard Lane"] and tab.is_visible("Ask Voss again")

  tab.click("Feedback from Solberg")
  tab.click("Save")
  expect tab.is_visible("Inferences (27)") and viewed_by_solberg(tab) == ["14 Orchard Lane"]
}

test "another house keeps the details and price, and leaves the rest with the old address" {
  tab = with_a_typo()
  tab.click("Step-free")
  tab.type("Asking price", "440k")
  change_address(tab, "14 Orchard Lane")
  expect tab.has_text(css("dialog"), "clears Saturday")
  tab.click("Another house")
  expect tab.value("Address") == "14 Orchard Lane" and tab.value("Asking price") == "£440,000"
  expect tab.is_checked("Step-free") and tab.is_visible("0 of 6 booked")
  expect tab.is_visible("Book Voss") and viewed_by_solberg(tab) == ["14 Orchard Lnae"]

  change_address(tab, "14 Orchard Lnae")
  expect tab.is_visible("Ask Voss again")
}

test "dismissing the question leaves all as it was" {
  tab = with_a_typo()
  (shown, saved) = (tab.screen(), tab.stored(:unsent, "desk"))
  change_address(tab, "14 Orchard Lane")
  expect tab.count(css("dialog")) == 1
  if each(false, true) {
    tab.press("escape")
  } else {
    tab.click(css("dialog button", text: "Cancel"))
  }

  expect tab.screen() == shown and tab.stored(:unsent, "desk") == saved
}
