// Correcting an address never splits one house's viewings between two.
import test_tabs { BrowserTab, css, open_tab, wait }
import ./views/steps {
  bar_end, book_and_turn_down, booked, calls, change_address, correct_address, is_called,
  remove_viewing, summary, take_on, turn_down, viewed_by,
}

with test_tabs

const longer = "14 Orchard Lane, Aldermere"

fn come_back(tab: BrowserTab) {
  for address in ["The Old Forge", "14 Orchard Lane"] { take_on(tab, address) }
}

test "a correction carries a viewing from before the house was last taken on" {
  set_time_limit(120s)
  tab = open_tab("/")
  book_and_turn_down(tab, "Marchetti", "Too expensive")
  come_back(tab)
  tab.type("Asking price", "£440,000")
  book_and_turn_down(tab, "Marchetti", "Too expensive")

  // She may clear the address before she finds the right one.
  addresses: List<Str> = each([longer], ["", longer])
  for address in addresses {
    change_address(tab, address)
    expect tab.has_text(css("dialog"), "A correction moves 2 viewings")
    tab.click("A correction")
    expect bar_end(tab, "Marchetti") == "£430,000"
  }

  expect viewed_by(tab, "Sofia Marchetti") == [longer, longer, "17 Abbey Street"]
  take_on(tab, "The Old Forge")
  tab.type("Asking price", "£460,000")
  expect summary(tab) == "The Old Forge suits 14 of 30 households"
  expect calls(tab)[1] == "Sofia Marchetti"
  expect bar_end(tab, "Marchetti") == "£510,000"
}

test "she's asked about an address that has a viewing, though nobody is booked" {
  set_time_limit(120s)
  (answer, count, address) =
    each(("A correction", 8, longer), ("Another house", 9, "14 Orchard Lane"))
  tab = open_tab("/")
  book_and_turn_down(tab, "Voss", "No parking")
  come_back(tab)
  change_address(tab, longer)
  expect tab.has_text(css("dialog"), "A correction moves 1 viewing ")
  tab.click(answer)
  expect summary(tab) == "{longer} suits {count} of 30 households"
  expect is_called(tab, "Eleanor Voss") == (count == 9)
  expect viewed_by(tab, "Eleanor Voss")[0] == address
}

test "Undo follows a correction, even once another house has been taken on" {
  set_time_limit(120s)
  tab = open_tab("/")
  change_address(tab, "14 Orchad Lane")
  book_and_turn_down(tab, "Voss", "No parking")
  remove_viewing(tab, "Voss")
  correct_address(each(tab, open_tab("/")), "14 Orchard Lane")
  take_on(tab, "The Old Forge")
  tab.click("Undo")
  take_on(tab, "14 Orchard Lane")
  expect summary(tab) == "14 Orchard Lane suits 8 of 30 households" and bar_end(tab, "Voss") is none
}

test "a viewing that Undo could still restore is one to ask about" {
  set_time_limit(120s)
  tab = open_tab("/")
  book_and_turn_down(tab, "Voss", "No parking")
  remove_viewing(tab, "Voss")
  tab.click("Cancel Voss")
  change_address(tab, longer)
  expect tab.has_text(css("dialog"), "It also moves 1 removed viewing, if you undo that.")
  tab.click("A correction")
  tab.click("Undo")
  expect summary(tab) == "{longer} suits 8 of 30 households"
}

test "of two removals that are just alike, the one that Undo could still restore is asked about" {
  set_time_limit(120s)
  tab = open_tab("/")
  tab.click("Book Voss")
  for _ in 0..2 {
    turn_down(tab, "Voss", "No parking")
    remove_viewing(tab, "Voss")
  }

  tab.click("Cancel Voss")
  wait(1m)
  expect tab.count(css(".toast")) == 2
  tab.click(css(".toast:first-child button", text: "×"))
  change_address(tab, longer)
  expect tab.has_text(css("dialog"), "It also moves 1 removed viewing, if you undo that.")
}

test "feedback that's open in one tab follows a correction, whatever the other then takes on" {
  set_time_limit(120s)
  (tab, other) = (open_tab("/"), open_tab("/"))
  tab.click("Book Solberg")
  tab.click("Feedback from Solberg")
  correct_address(other, longer)
  take_on(other, "The Old Forge")
  tab.click("Save")
  expect viewed_by(other, "Ingrid Solberg") == [longer]
}

test "the register's own viewings stay where they are" {
  set_time_limit(120s)
  tab = open_tab("/")
  change_address(tab, "52 Albert Road")
  tab.click("Book Voss")
  correct_address(tab, "25 Albert Road")
  expect summary(tab) == "25 Albert Road suits 9 of 30 households"
  expect viewed_by(tab, "Hannah Brandt & Alex Moreau") == ["4 Mill Lane", "52 Albert Road"]
}

test "typing through an address that has a viewing asks nothing, and leaves it there" {
  set_time_limit(120s)
  tab = open_tab("/")
  book_and_turn_down(tab, "Solberg", "No study")
  take_on(tab, "Enter one yourself")
  change_address(tab, longer)
  expect tab.count(css("dialog")) == 0 and summary(tab).starts_with(longer)
  expect viewed_by(tab, "Ingrid Solberg") == ["14 Orchard Lane"]
}

test "giving a house its first address leaves the viewings of other houses that had none" {
  set_time_limit(120s)
  tab = open_tab("/")
  for reason in ["No study", "No parking"] {
    take_on(tab, "14 Orchard Lane")
    change_address(tab, "")
    book_and_turn_down(tab, "Solberg", reason)
  }

  correct_address(tab, longer)
  expect viewed_by(tab, "Ingrid Solberg") == [longer, "A 3-bed semi in Riverside"]
}

test "a correction makes one house of two spellings, and undoes what was inferred from two" {
  set_time_limit(120s)
  tab = open_tab("/")
  book_and_turn_down(tab, "Solberg", "No study")
  change_address(tab, "14 Orchard Ln")
  tab.click("Another house")
  book_and_turn_down(tab, "Solberg", "No study")
  expect tab.is_visible("Inferences (28)")
  expect tab.is_visible("Learned about Solberg: Needs a study.")

  is_corrected = each(true, false)
  if is_corrected {
    change_address(tab, "14 Orchard Lane")
    expect tab.has_text(css("dialog"), "A correction moves 1 viewing ")
    tab.click("A correction")
    expect tab.is_visible("Inferences (27)")
    expect viewed_by(tab, "Ingrid Solberg") == ["14 Orchard Lane", "14 Orchard Lane"]
  }

  take_on(tab, "The Old Forge")
  (count, place) = if is_corrected { (11, some(7)) } else { (10, none) }
  expect summary(tab) == "The Old Forge suits {count} of 30 households"
  expect calls(tab).find("Ingrid Solberg") == place
}

test "Undo follows two corrections, and each question counts the removed viewing apart" {
  set_time_limit(120s)
  tab = open_tab("/")
  book_and_turn_down(tab, "Voss", "No parking")
  remove_viewing(tab, "Voss")
  book_and_turn_down(tab, "Solberg", "No study")
  for address in ["41 Orchard Lane", longer] {
    change_address(tab, address)
    expect tab.has_text(css("dialog"), "A correction moves 1 viewing ")
    expect tab.has_text(css("dialog"), "It also moves 1 removed viewing, if you undo that.")
    tab.click("A correction")
  }

  tab.click("Undo")
  expect summary(tab) == "{longer} suits 7 of 30 households"
  expect viewed_by(tab, "Eleanor Voss")[0] == longer
}

test "a house with no address remembers who turned it down, in filling and once it has one" {
  set_time_limit(120s)
  tab = open_tab("/")
  change_address(tab, "")
  book_and_turn_down(tab, "Voss", "Too expensive")
  tab.type("Asking price", "£440,000")
  for label in ["Cancel Voss", "Fill from the call list"] { tab.click(label) }
  expect summary(tab) == "This house suits 10 of 30 households"
  expect booked(tab) == ["Ellery", "Marchetti", "Whitlock", "Solberg", "Novak", "Nair"]

  change_address(tab, "2 New Street")
  expect tab.has_text(css("dialog"), "A correction moves 1 viewing ")
  tab.click("A correction")
  expect bar_end(tab, "Voss") == "£440,000"
}
