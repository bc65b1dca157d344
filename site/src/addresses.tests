// Which house an address means, and what happens when she changes one.
import test_tabs { BrowserTab, css, open_tab, wait }
import ./views/steps {
  bar_end, book_and_turn_down, booked, calls, change_address, correct_address, is_called,
  log_feedback, offer, open_file_from_diary, remove_viewing, summary, take_on, turn_down, viewed_by,
}

with test_tabs

const longer = "14 Orchard Lane, Aldermere"

fn come_back(tab: BrowserTab) {
  for address in ["The Old Forge", "14 Orchard Lane"] { take_on(tab, address) }
}

fn with_a_typo() -> BrowserTab {
  tab = open_tab("/")
  change_address(tab, "14 Orchard Lnae")
  expect tab.count(css("dialog")) == 0
  tab.click("Not interested: Voss")
  book_and_turn_down(tab, "Solberg", "No study")
  tab
}

fn after_voss_said_no() -> BrowserTab {
  tab = open_tab("/")
  tab.click("Not interested: Voss")
  take_on(tab, "14 Orchard Lane")
  tab
}

// A house goes by its address.

test "a viewing in the register counts too, however the address is written" {
  tab = open_tab("/")
  change_address(tab, "52 albert road")
  expect summary(tab) == "52 albert road suits 8 of 30 households"
  expect not is_called(tab, "Hannah Brandt & Alex Moreau")
  change_address(tab, "14 Orchard Lane")
  expect summary(tab) == "14 Orchard Lane suits 9 of 30 households"
}

test "she stays off the list however the address is spaced, but not for another flat" {
  set_time_limit(120s)
  (first, second, count) = each(
    ("14A Orchard Lane", "14 A Orchard Lane", 8),
    ("1 J.F.K. Road", "1 JFK Road", 8),
    ("3 St Anne's Road", "3 St Anne’s Road", 8),
    ("Flat 1, 14 Orchard Lane", "Flat 1 14 Orchard Lane", 8),
    ("14A Orchard Lane", "14A\u{a0}Orchard Lane", 8),
    ("Flat 1, 14 Orchard Lane", "Flat 11, 4 Orchard Lane", 9),
  )
  tab = open_tab("/")
  change_address(tab, first)
  book_and_turn_down(tab, "Voss", "No parking")
  take_on(tab, "14 Orchard Lane")
  change_address(tab, second)
  expect summary(tab).ends_with(" suits {count} of 30 households")
  expect calls(tab).find("Eleanor Voss") == if count == 9 { some(0) } else { none }
}

// She's off this house's call list by now, so she has to be booked under a mistyped address.
fn reject_over_study_again(tab: BrowserTab, address: Str) {
  change_address(tab, "14 Orchard Lnae")
  tab.click("Another house")
  tab.click("Book Solberg")
  correct_address(tab, address)
  turn_down(tab, "Solberg", "No study")
}

test "two houses turned down for one reason reveal a need, but one house twice doesn't" {
  tab = open_tab("/")
  book_and_turn_down(tab, "Solberg", "No study")
  take_on(tab, "14 Orchard Lane")
  reject_over_study_again(tab, "14 Orchard Lane")
  expect tab.is_visible("Inferences (27)")

  take_on(tab, "21 Meadow Close")
  book_and_turn_down(tab, "Solberg", "No study")
  expect tab.is_visible("Learned about Solberg: Needs a study.")
  expect not is_called(tab, "Ingrid Solberg")
}

test "a house that's taken on again is the same house, though its details have changed" {
  set_time_limit(120s)
  tab = open_tab("/")
  book_and_turn_down(tab, "Solberg", "No study")
  take_on(tab, "14 Orchard Lane")
  tab.click("Step-free")
  reject_over_study_again(tab, each("14 Orchard Lane", " 14, orchard  lane"))
  expect tab.is_visible("Inferences (27)")
  open_file_from_diary(tab, "Solberg")
  expect tab.is_visible("2 viewings") and tab.count(css("dialog .lesson")) == 0
}

// When she's asked what a change means.

test "she's asked once she has finished, and not about capitals, spacing, commas or full stops" {
  tab = with_a_typo()
  change_address(tab, " 14, ORCHARD  lnae.")
  expect tab.count(css("dialog")) == 0 and tab.value("Address") == " 14, ORCHARD  lnae."
  expect tab.texts(css(".feedback")) == ["Turned it down: no study"]
  expect tab.is_visible("Ask Voss again")

  tab.type("Address", "14 Orchard Lane")
  expect tab.count(css("dialog")) == 0
  tab.press("tab")
  expect tab.texts(css("dialog q")) == ["14, ORCHARD lnae.", "14 Orchard Lane"]
}

test "dismissing the question leaves all as it was" {
  tab = with_a_typo()
  (shown, saved) = (tab.screen(), tab.stored(:unsent, "desk"))
  change_address(tab, "14 Orchard Lane")
  expect tab.count(css("dialog")) == 1
  if each(false, true) {
    tab.press("escape")
  } else {
    tab.click(css("dialog button", text: "Cancel"))
  }

  expect tab.screen() == shown and tab.stored(:unsent, "desk") == saved
}

test "in a real browser, Enter or a click elsewhere opens the question and does nothing else" {
  tab = with_a_typo()
  tab.resize(360, 740)
  tab.type("Address", "14 Orchard Lane")
  if each(false, true) { tab.press("enter") } else { tab.click("Garden") }
  expect not tab.overflows_horizontally(css("dialog"))
  tab.click("A correction")
  expect tab.value("Address") == "14 Orchard Lane" and tab.is_checked("Garden")
}

test "an answer never renames a house that another tab has since taken on" {
  tab = open_tab("/")
  take_on(tab, "The Old Forge")
  take_on(tab, "21 Meadow Close")
  elsewhere = tab.stored(:unsent, "desk")
  take_on(tab, "14 Orchard Lane")
  tab.click("Book Voss")
  change_address(tab, "2 New Street")

  answer = each("", "A correction", "Another house")
  tab.store(:unsent, "desk", elsewhere, is_heard: answer == "")
  if answer != "" { tab.click(answer) }
  expect tab.count(css("dialog")) == 0 and tab.value("Address") == "21 Meadow Close"
  expect tab.stored(:unsent, "desk") == elsewhere
}

test "she's asked about an address that has a viewing, though nobody is booked" {
  set_time_limit(120s)
  (answer, count, address) =
    each(("A correction", 8, longer), ("Another house", 9, "14 Orchard Lane"))
  tab = open_tab("/")
  book_and_turn_down(tab, "Voss", "No parking")
  come_back(tab)
  change_address(tab, longer)
  expect tab.has_text(css("dialog"), "A correction moves 1 viewing ")
  tab.click(answer)
  expect summary(tab) == "{longer} suits {count} of 30 households"
  expect is_called(tab, "Eleanor Voss") == (count == 9)
  expect viewed_by(tab, "Eleanor Voss")[0] == address
}

test "a viewing that Undo could still restore is one to ask about" {
  set_time_limit(120s)
  tab = open_tab("/")
  book_and_turn_down(tab, "Voss", "No parking")
  remove_viewing(tab, "Voss")
  tab.click("Cancel Voss")
  change_address(tab, longer)
  expect tab.has_text(css("dialog"), "It also moves 1 removed viewing, if you undo that.")
  tab.click("A correction")
  tab.click("Undo")
  expect summary(tab) == "{longer} suits 8 of 30 households"
}

test "of two removals that are just alike, the one that Undo could still restore is asked about" {
  set_time_limit(120s)
  tab = open_tab("/")
  tab.click("Book Voss")
  for _ in 0..2 {
    turn_down(tab, "Voss", "No parking")
    remove_viewing(tab, "Voss")
  }

  tab.click("Cancel Voss")
  wait(1m)
  expect tab.count(css(".toast")) == 2
  tab.click(css(".toast:first-child button", text: "×"))
  change_address(tab, longer)
  expect tab.has_text(css("dialog"), "It also moves 1 removed viewing, if you undo that.")
}

test "typing through an address that has a refusal asks nothing, and leaves it there" {
  tab = after_voss_said_no()
  take_on(tab, "Enter one yourself")
  for text in ["14 Orchard Lane", "14 Orchard Lane N", "14 Orchard Lane North"] {
    tab.type("Address", text)
  }

  tab.press("enter")
  expect tab.count(css("dialog")) == 0 and tab.has_text(css(".summary h2"), "Lane North suits")
  take_on(tab, "14 Orchard Lane")
  expect tab.is_visible("Ask Voss again")
}

test "typing through an address that has a viewing asks nothing, and leaves it there" {
  set_time_limit(120s)
  tab = open_tab("/")
  book_and_turn_down(tab, "Solberg", "No study")
  take_on(tab, "Enter one yourself")
  change_address(tab, longer)
  expect tab.count(css("dialog")) == 0 and summary(tab).starts_with(longer)
  expect viewed_by(tab, "Ingrid Solberg") == ["14 Orchard Lane"]
}

// When she says that it's another house.

test "another house keeps the details and price, and leaves the rest with the old address" {
  set_time_limit(120s)
  tab = with_a_typo()
  tab.click("Step-free")
  tab.type("Asking price", "440k")
  change_address(tab, "14 Orchard Lane")
  expect tab.has_text(css("dialog"), "clears Saturday")
  tab.click("Another house")
  expect tab.value("Address") == "14 Orchard Lane" and tab.value("Asking price") == "£440,000"
  expect tab.is_checked("Step-free") and tab.is_visible("0 of 6 booked")
  expect tab.is_visible("Book Voss") and viewed_by(tab, "Ingrid Solberg") == ["14 Orchard Lnae"]

  change_address(tab, "14 Orchard Lnae")
  expect tab.is_visible("Ask Voss again")
}

test "a house that's typed over the last one has feedback of its own" {
  tab = open_tab("/")
  book_and_turn_down(tab, "Solberg", "No study")
  change_address(tab, "2 New Street")
  tab.click("Another house")
  tab.click("Book Solberg")
  expect tab.texts(css(".feedback")) == ["Log feedback"]

  log_feedback(tab, "Solberg", "Liked it")
  tab.click("Ingrid Solberg")
  expect tab.texts(css(".viewing b")) == ["2 New Street", "14 Orchard Lane"]
  expect tab.texts(css(".reaction")) == ["Liked it.", "Turned it down: no study."]
  tab.click("Close")

  change_address(tab, "14 orchard lane")
  tab.click("Another house")
  tab.click(css(".spared button", text: "Solberg"))
  expect tab.texts(css("dialog .verdict")) == ["Turned this house down on 1 Mar 2027: no study."]
}

// When she says that it's a correction.

test "a correction carries the bookings, refusals and feedback to the new address" {
  set_time_limit(120s)
  tab = with_a_typo()
  change_address(tab, "14 Orchard Lane")
  expect tab.texts(css(".slot:first-child .feedback")) == ["Turned it down: no study"]
  tab.click("A correction")
  expect tab.is_visible("14 Orchard Lane suits 8 of 30 households")
  expect tab.texts(css(".slot:first-child .visitor > *")) == ["Solberg", "Turned it down: no study"]
  expect viewed_by(tab, "Ingrid Solberg") == ["14 Orchard Lane"]
    and tab.is_visible("Ask Voss again")

  tab.click("Feedback from Solberg")
  tab.click("Save")
  expect tab.is_visible("Inferences (27)")
    and viewed_by(tab, "Ingrid Solberg") == ["14 Orchard Lane"]
}

test "a correction carries an earlier refusal, and doesn't take it from the house that had it" {
  tab = after_voss_said_no()
  correct_address(tab, "41 Orchard Lane")
  expect tab.is_visible("Ask Voss again")
  take_on(tab, "14 Orchard Lane")
  expect tab.is_visible("Ask Voss again")
}

test "a correction to an address that a booked household said no to keeps both, and says so" {
  tab = after_voss_said_no()
  change_address(tab, "14 Orchard Lnae")
  tab.click("Another house")
  tab.click("Book Voss")
  correct_address(tab, "14 Orchard Lane")
  expect booked(tab) == ["Voss"] and tab.is_visible("Said no to this address before.")
  tab.click("Cancel Voss")
  expect tab.is_visible("Ask Voss again")
}

test "a booking that's still to come is flagged if a correction shows that they turned it down" {
  tab = open_tab("/")
  tab.click("Book Brandt & Moreau")
  correct_address(tab, "52 Albert Road")
  expect tab.texts(css(".lapse"))
    == ["No longer suits. Turned this house down on 3 Oct 2026: on a main road."]
}

test "a correction carries a viewing from before the house was last taken on" {
  set_time_limit(120s)
  tab = open_tab("/")
  book_and_turn_down(tab, "Marchetti", "Too expensive")
  come_back(tab)
  tab.type("Asking price", "£440,000")
  book_and_turn_down(tab, "Marchetti", "Too expensive")

  // She may clear the address before she finds the right one.
  addresses: List<Str> = each([longer], ["", longer])
  for address in addresses {
    change_address(tab, address)
    expect tab.has_text(css("dialog"), "A correction moves 2 viewings")
    tab.click("A correction")
    expect bar_end(tab, "Marchetti") == "£430,000"
  }

  expect viewed_by(tab, "Sofia Marchetti") == [longer, longer, "17 Abbey Street"]
  take_on(tab, "The Old Forge")
  tab.type("Asking price", "£460,000")
  expect summary(tab) == "The Old Forge suits 14 of 30 households"
  expect calls(tab)[1] == "Sofia Marchetti"
  expect bar_end(tab, "Marchetti") == "£510,000"
}

test "a correction makes one house of two spellings, and undoes what was inferred from two" {
  set_time_limit(120s)
  tab = open_tab("/")
  book_and_turn_down(tab, "Solberg", "No study")
  change_address(tab, "14 Orchard Ln")
  tab.click("Another house")
  book_and_turn_down(tab, "Solberg", "No study")
  expect tab.is_visible("Inferences (28)")
  expect tab.is_visible("Learned about Solberg: Needs a study.")

  is_corrected = each(true, false)
  if is_corrected {
    change_address(tab, "14 Orchard Lane")
    expect tab.has_text(css("dialog"), "A correction moves 1 viewing ")
    tab.click("A correction")
    expect tab.is_visible("Inferences (27)")
    expect viewed_by(tab, "Ingrid Solberg") == ["14 Orchard Lane", "14 Orchard Lane"]
  }

  take_on(tab, "The Old Forge")
  (count, place) = if is_corrected { (11, some(7)) } else { (10, none) }
  expect summary(tab) == "The Old Forge suits {count} of 30 households"
  expect calls(tab).find("Ingrid Solberg") == place
}

test "the register's own viewings stay where they are" {
  set_time_limit(120s)
  tab = open_tab("/")
  change_address(tab, "52 Albert Road")
  tab.click("Book Voss")
  correct_address(tab, "25 Albert Road")
  expect summary(tab) == "25 Albert Road suits 9 of 30 households"
  expect viewed_by(tab, "Hannah Brandt & Alex Moreau") == ["4 Mill Lane", "52 Albert Road"]
}

// Feedback that's off the desk during a correction.

test "a restored viewing follows a correction of its address, but not another house" {
  (answer, address) =
    each(("A correction", "41 Orchard Lane"), ("Another house", "14 Orchard Lane"))
  tab = open_tab("/")
  tab.click("Book Demir")
  offer(tab, "Demir", "445k")
  wait(24h)
  remove_viewing(tab, "Demir")
  change_address(tab, "41 Orchard Lane")
  tab.click(answer)
  tab.click("Undo")
  tab.click("Yusuf Demir")
  expect tab.texts(css(".viewing b")) == [Text(address), "25 Elm Drive"]
}

test "Undo follows a correction, even once another house has been taken on" {
  set_time_limit(120s)
  tab = open_tab("/")
  change_address(tab, "14 Orchad Lane")
  book_and_turn_down(tab, "Voss", "No parking")
  remove_viewing(tab, "Voss")
  correct_address(each(tab, open_tab("/")), "14 Orchard Lane")
  take_on(tab, "The Old Forge")
  tab.click("Undo")
  take_on(tab, "14 Orchard Lane")
  expect summary(tab) == "14 Orchard Lane suits 8 of 30 households" and bar_end(tab, "Voss") is none
}

test "Undo follows two corrections, and each question counts the removed viewing apart" {
  set_time_limit(120s)
  tab = open_tab("/")
  book_and_turn_down(tab, "Voss", "No parking")
  remove_viewing(tab, "Voss")
  book_and_turn_down(tab, "Solberg", "No study")
  for address in ["41 Orchard Lane", longer] {
    change_address(tab, address)
    expect tab.has_text(css("dialog"), "A correction moves 1 viewing ")
    expect tab.has_text(css("dialog"), "It also moves 1 removed viewing, if you undo that.")
    tab.click("A correction")
  }

  tab.click("Undo")
  expect summary(tab) == "{longer} suits 7 of 30 households"
  expect viewed_by(tab, "Eleanor Voss")[0] == longer
}

test "feedback that's open in one tab follows a correction, whatever the other then takes on" {
  set_time_limit(120s)
  (tab, other) = (open_tab("/"), open_tab("/"))
  tab.click("Book Solberg")
  tab.click("Feedback from Solberg")
  correct_address(other, longer)
  take_on(other, "The Old Forge")
  tab.click("Save")
  expect viewed_by(other, "Ingrid Solberg") == [longer]
}

// A house with no address.

test "turning down a house with no address takes her off that one, and not the next" {
  tab = open_tab("/")
  change_address(tab, "")
  book_and_turn_down(tab, "Voss", "No parking")
  expect summary(tab) == "This house suits 8 of 30 households"
  take_on(tab, "14 Orchard Lane")
  change_address(tab, "")
  expect summary(tab) == "This house suits 9 of 30 households"
}

test "having seen one house with no address doesn't keep anyone from the next" {
  tab = open_tab("/")
  tab.type("Address", "")
  book_and_turn_down(tab, "Solberg", "No study")
  take_on(tab, "14 Orchard Lane")
  tab.type("Address", "")
  tab.click("Fill from the call list")
  expect booked(tab).has("Solberg")
}

test "a viewing of a house with no address isn't cited as the house on the desk" {
  tab = open_tab("/")
  tab.type("Address", "")
  book_and_turn_down(tab, "Solberg", "No study")
  take_on(tab, "21 Meadow Close")
  book_and_turn_down(tab, "Solberg", "No study")
  open_file_from_diary(tab, "Solberg")
  expect tab.texts(css("dialog .citation b")) == ["A 3-bed semi in Riverside", "21 Meadow Close"]
  expect tab.texts(css(".viewing b")) == ["21 Meadow Close", "A 3-bed semi in Riverside"]
}

test "giving a house its first address carries its refusals, or warns that they'll be lost" {
  tab = open_tab("/")
  change_address(tab, "")
  tab.click("Not interested: Voss")
  change_address(tab, "2 New Street")
  expect tab.has_text(css("dialog"), "any refusals are lost")
  answer = each("A correction", "Another house")
  tab.click(answer)
  expect tab.is_visible("Ask Voss again") == (answer == "A correction")
}

test "giving a house its first address leaves the viewings of other houses that had none" {
  set_time_limit(120s)
  tab = open_tab("/")
  for reason in ["No study", "No parking"] {
    take_on(tab, "14 Orchard Lane")
    change_address(tab, "")
    book_and_turn_down(tab, "Solberg", reason)
  }

  correct_address(tab, longer)
  expect viewed_by(tab, "Ingrid Solberg") == [longer, "A 3-bed semi in Riverside"]
}

test "a house with no address remembers who turned it down, in filling and once it has one" {
  set_time_limit(120s)
  tab = open_tab("/")
  change_address(tab, "")
  book_and_turn_down(tab, "Voss", "Too expensive")
  tab.type("Asking price", "£440,000")
  for label in ["Cancel Voss", "Fill from the call list"] { tab.click(label) }
  expect summary(tab) == "This house suits 10 of 30 households"
  expect booked(tab) == ["Ellery", "Marchetti", "Whitlock", "Solberg", "Novak", "Nair"]

  change_address(tab, "2 New Street")
  expect tab.has_text(css("dialog"), "A correction moves 1 viewing ")
  tab.click("A correction")
  expect bar_end(tab, "Voss") == "£440,000"
}
