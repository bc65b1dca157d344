import test_tabs { BrowserTab, css, open_tab, wait }
import ./steps {
  bar_end, book_and_turn_down, booked, calls, change_entry, close_file, correct_address, fill_in,
  is_called, log_feedback, offer, open_file, open_file_from_diary, start_adding, start_feedback,
  summary, take_on, turn_down,
}

with test_tabs

test "a file says why a household is out, and its switch brings them back" {
  tab = open_tab("/")
  tab.click("Adeyemi")
  expect tab.is_visible("14 Orchard Lane at £450,000 doesn't suit them")
  expect tab.texts(css("dialog .verdict")) == ["They've turned others down for this: no parking."]
  expect tab.texts(css("dialog .viewing b")) == ["17 Abbey Street", "4 Mill Lane"]
  tab.click("Adeyemi: Needs parking")
  expect tab.is_visible("14 Orchard Lane at £450,000 suits them")
  tab.click("Close")
  expect is_called(tab, "Femi Adeyemi")
}

test "an offer above the ceiling is shown, and the ceiling stands" {
  tab = open_tab("/")
  tab.click("Novak")
  expect tab.texts(css("dialog .verdict")) == ["Above their ceiling of £440,000."]
  expect tab.texts(css(".held")) == ["This was above their ceiling, which still stands."]
}

test "a couple's file has both entries" {
  tab = open_tab("/")
  tab.click("Tom & Jess Whitlock")
  expect tab.texts(css(".entry p, .entry dd")) == [
    "Tom Whitlock, 07700 900285. First-time buyer.",
    "£460,000",
    "None",
    "3+ bedrooms; Garden; Budget £440,000",
    "Jess Whitlock, 07700 900258. First-time buyer.",
    "£470,000",
    "Quiet street",
    "Garden; Budget £440,000",
  ]
  expect tab.is_visible("Nothing yet, so they're taken at their word.")
  tab.press("escape")
  expect tab.count(css("dialog")) == 0
}

test "a couple's file has both partners' viewings, the latest first" {
  tab = open_tab("/")
  tab.click("Hannah Brandt & Alex Moreau")
  expect tab.texts(css("dialog .viewing b")) == ["4 Mill Lane", "52 Albert Road"]
}

test "a file marks the ceiling as ruling the house out, a pound above it" {
  tab = open_tab("/")
  tab.type("Asking price", "440001")
  tab.click("Novak")
  expect tab.texts(css("dialog .chip:last-child"))
    == ["Ceiling £440,000 (rules it out, and never loosened)"]
}

test "whatever a chip's tooltip says is in a key beside it, on the call list and in a file" {
  tab = open_tab("/")
  name = each("", "Whitlock", "Adeyemi", "Novak", "Marchetti")
  if name != "" {
    tab.click(
      css(if name == "Adeyemi" { ".difference button" } else { ".rung button" }, text: name)
    )
  }

  place = if name == "" { "#all-lists" } else { "dialog" }
  key = tab.texts(css("{place} .marks li")).map(text => text.lower_ascii())
  notes = tab.texts(css("{place} .chip .sr-only"))
  expect not notes.is_empty()
  for note in notes {
    for part in note.replace("(", "").replace(")", "").split_text(", and ") {
      expect key.has(Text(part))
    }
  }
}

test "a need that's only inferred isn't marked as never loosened" {
  tab = open_tab("/")
  tab.click("Okafor")
  expect tab.texts(css("dialog .chip[data-mark=broken]")) == ["4+ bedrooms (rules it out)"]
}

fn after_removing_an_offer() -> BrowserTab {
  tab = open_tab("/")
  tab.click("Book Demir")
  offer(tab, "Demir", "445k")
  wait(24h)
  tab.click("Yusuf Demir")
  tab.click("Remove this viewing")
  tab
}

test "Undo brings a removed viewing back, with its date and what was learned from it" {
  tab = after_removing_an_offer()
  expect tab.count(css("dialog .lesson")) == 0
  tab.click("Undo")
  expect tab.texts(css("dialog .statement")) == ["Will live in Riverside"]
  expect tab.texts(css(".viewing:first-of-type p")) == [
    "14 Orchard Lane, 1 Mar 2027",
    "3-bed semi in Riverside, asking £450,000",
    "Offered £445,000.",
  ]
  tab.click("Close")
  expect tab.texts(css(".feedback")) == ["Offered £445,000"]
}

test "Undo can be reached over the open file, by pointer or by keyboard, however long she takes" {
  tab = after_removing_an_offer()
  tab.resize(each(360, 1280), 740)
  wait(5m)
  expect tab.bounding_box("Undo").y < 740.0
  if each(false, true) {
    tab.click("Undo")
  } else {
    for _ in 0..5 {
      if not tab.is_focused("Undo") { tab.press("tab") }
    }

    expect tab.is_focused("Undo")
    tab.press("enter")
  }

  expect tab.is_visible("2 viewings")
}

test "Undo never replaces feedback that has been logged since, and says so" {
  tab = after_removing_an_offer()
  tab.click("Close")
  turn_down(each(tab, open_tab("/")), "Demir", "Wrong area")
  saved = tab.stored(:unsent, "desk")
  tab.click("Undo")
  expect tab.is_visible("It wasn't restored, since that viewing has been logged again.")
  expect tab.stored(:unsent, "desk") == saved
  expect tab.texts(css(".feedback")) == ["Turned it down: wrong area"]
}

test "a double click removes one viewing, and not the next as well" {
  tab = open_tab("/")
  book_and_turn_down(tab, "Solberg", "No study")
  take_on(tab, "21 Meadow Close")
  tab.click("Book Solberg")
  log_feedback(tab, "Solberg", "Liked it")
  open_file_from_diary(tab, "Solberg")
  tab.double_click(css(".viewing:first-of-type button"))
  expect tab.texts(css(".viewing b")) == ["14 Orchard Lane"]
}

test "a file gives a viewing's asking price beside the offer" {
  tab = open_tab("/")
  tab.click("Sofia Marchetti")
  expect tab.texts(css(".viewing p")) == [
    "17 Abbey Street, 17 Oct 2026",
    "3-bed terrace in Old Town, asking £480,000",
    "Offered £472,000. Worth stretching for those cornices.",
  ]
}

// The Whitlocks' ceiling is £460,000.
test "an offer is marked as above the ceiling exactly when it was, whatever was asked" {
  tab = open_tab("/")
  tab.click("Book Whitlock")
  (asking, amount) = (each("£450,000", "£470,000"), each(460_000, 461_000))
  tab.click("Feedback from Whitlock")
  tab.type("Asking price at the viewing", asking)
  tab.click("Save")
  offer(tab, "Whitlock", "{amount}")
  open_file_from_diary(tab, "Whitlock")
  expect tab.is_visible("3-bed semi in Riverside, asking {asking}")
  expect tab.texts(css(".held"))
    == if amount == 461_000 { ["This was above their ceiling, which still stands."] } else { [] }
}

fn after_voss_stops_looking() -> BrowserTab {
  tab = open_tab("/")
  tab.click("Book Voss")
  open_file(tab, "Eleanor Voss")
  tab.click("Mark as no longer looking")
  close_file(tab)
  tab
}

test "someone who's no longer looking is only in the Register and the diary, until put back" {
  tab = after_voss_stops_looking()
  expect summary(tab) == "14 Orchard Lane suits 8 of 29 households" and bar_end(tab, "Voss") is none
  expect tab.count(css(".street i")) == 29 and tab.count(css(".tally li")) == 5
  expect tab.texts(css(".lapse")) == ["No longer looking."]
  expect tab.texts("Time for Voss") == ["10:00"]
  tab.click("Inferences (26)")
  expect tab.count(css(".lesson")) == 26
  tab.click("Register (30)")
  expect tab.count(css(".register tbody .file-link")) == 30
  tab.type("Search the register", "Voss")
  expect tab.texts(css(".register tbody td"))[1] == "No longer looking"

  tab.click("Fill from the call list")
  expect booked(tab) == ["Voss", "Ellery", "Marchetti", "Solberg", "Nair", "Brandt & Moreau"]

  open_file(tab, "Eleanor Voss")
  expect tab.is_visible("2 viewings")
  tab.click("Put them back")
  close_file(tab)
  expect summary(tab) == "14 Orchard Lane suits 9 of 30 households"
  expect tab.is_visible("Inferences (27)") and tab.count(css(".lapse")) == 0
  expect bar_end(tab, "Voss") == "£600,000"
}

test "their booking isn't flagged once they've come" {
  tab = after_voss_stops_looking()
  turn_down(tab, "Voss", "Wrong area")
  expect tab.count(css(".lapse")) == 0 and booked(tab) == ["Voss"]
}

test "they stay out after a reload, in a second tab and for another house" {
  tab = after_voss_stops_looking()
  tab.reload()
  take_on(tab, "The Old Forge")
  expect summary(open_tab("/")).ends_with("of 29 households") and bar_end(tab, "Voss") is none
}

test "their booking stops any price from filling Saturday, and their phone stays theirs" {
  set_time_limit(120s)
  tab = after_voss_stops_looking()
  expect not tab.has_text(css(".thresholds"), "fill Saturday")
  tab.click("Cancel Voss")
  expect tab.is_visible("The most that can fill Saturday is £475,000")

  start_adding(tab)
  fill_in(tab, "Nadia Kerr", "07700 900436", "470k")
  tab.type("Position", "Cash buyer")
  tab.click("Save")
  expect tab.texts(css("dialog [role=alert]")) == ["That's already the number of Eleanor Voss."]
}

const count_again = "Count earlier viewings again: Price"

test "a new phone sets nothing aside, and a new budget does until she counts them again" {
  tab = open_tab("/")
  change_entry(tab, "George Pickering", "Phone", "07700 900999")
  expect bar_end(tab, "Pickering") == "£430,000" and tab.count(css(".restated")) == 0

  tab.click("Close")
  change_entry(tab, "George Pickering", "Budget", "£455,000")
  expect tab.texts(css(".restated .point p")) == ["Price, restated on 1 Mar 2027"]
  expect tab.is_visible("2 viewings")
  expect tab.texts(css(".set-aside")) == ["Set aside on price.", "Set aside on price."]
  tab.reload()
  expect bar_end(tab, "Pickering") == "£490,000" and tab.is_visible("Inferences (26)")
  expect tab.count(css(".call")) == 10 and calls(tab)[4] == "George Pickering"

  open_file(tab, "George Pickering")
  tab.click(count_again)
  expect tab.count(css(".restated, .set-aside")) == 0
  tab.click("Close")
  expect bar_end(tab, "Pickering") == "£455,000" and tab.is_visible("Inferences (27)")
}

test "a new budget or ceiling sets an offer aside on price, and on nothing else" {
  (field, amount, limit) = each(("Budget", "370k", "£370,000"), ("Ceiling", "410k", "£360,000"))
  tab = open_tab("/")
  change_entry(tab, "Sam Achebe", field, amount)
  expect bar_end(tab, "Achebe") == limit
  expect tab.texts(css("dialog .statement")) == ["Will live in Station Quarter"]
  tab.click(count_again)
  expect bar_end(tab, "Achebe") == "£382,000"
}

test "each point has the day of its last restating, and is counted again by itself" {
  tab = open_tab("/")
  change_entry(tab, "Sam Achebe", "Budget", "365k")
  wait(24h)
  tab.click("Change the entry for Sam Achebe")
  tab.type("Budget", "370k")
  tab.click("Northfield")
  tab.click("Save")
  expect tab.texts(css(".restated .point p"))
    == ["Area, restated on 2 Mar 2027", "Price, restated on 2 Mar 2027"]
  expect tab.count(css("dialog .statement")) == 0 and tab.is_visible("Set aside on area and price.")
  tab.click(count_again)
  expect tab.texts(css("dialog .statement")) == ["Will stretch to £382,000"]
}

test "a wish that becomes a deal breaker, and then a wish again, is still restated" {
  set_time_limit(120s)
  tab = open_tab("/")
  open_file(tab, "Eleanor Voss")
  for label in ["Change the entry for Eleanor Voss", "Parking: Deal breaker", "Save"] {
    tab.click(label)
  }

  expect summary(tab) == "14 Orchard Lane suits 8 of 30 households"
  expect tab.texts(css(".restated .point p")) == ["Parking, restated on 1 Mar 2027"]

  for label in ["Change the entry for Eleanor Voss", "Parking: Wish", "Save"] { tab.click(label) }
  close_file(tab)
  expect summary(tab) == "14 Orchard Lane suits 9 of 30 households"
  expect tab.is_visible("Inferences (26)") and bar_end(tab, "Voss") == "£550,000"
  expect tab.texts(css(".call:nth-child(7) :is(h3, .verdict)"))
    == ["Eleanor Voss", "One compromise: no parking."]

  open_file(tab, "Eleanor Voss")
  tab.click("Count earlier viewings again: Parking")
  expect tab.is_visible("Inferences (27)") and bar_end(tab, "Voss") == "£600,000"
}

test "what's inferred about a new budget starts switched on, and another point's switch stays off" {
  set_time_limit(120s)
  tab = open_tab("/")
  open_file(tab, "Sofia Marchetti")
  for at in 1..=2 { tab.click(css("dialog .lesson:nth-child({at}) input")) }
  expect tab.texts(css("dialog .lesson.off .statement"))
    == ["Will do without a study", "Will stretch to £472,000"]

  close_file(tab)
  change_entry(tab, "Sofia Marchetti", "Budget", "£430,000")
  tab.click(count_again)
  expect tab.is_checked("Marchetti: Will stretch to £472,000")
  expect not tab.is_checked("Marchetti: Will do without a study")
  expect bar_end(tab, "Marchetti") == "£472,000"
}

fn restate_marchetti(tab: BrowserTab) {
  change_entry(tab, "Sofia Marchetti", "Budget", "£430,000")
  close_file(tab)
}

test "a viewing that's logged after the change counts, even on the same day" {
  tab = open_tab("/")
  restate_marchetti(tab)
  expect tab.texts(css(".call:nth-child(7) :is(h3, .verdict)")) == [
    "Sofia Marchetti",
    "One compromise: £20,000 over budget. Forgiven in past offers: no study.",
  ]
  expect tab.is_visible("Inferences (26)")

  tab.click("Book Marchetti")
  offer(tab, "Marchetti", "£455,000")
  expect tab.is_visible("Inferences (27)")
  open_file(tab, "Sofia Marchetti")
  expect tab.texts(css("dialog :is(.statement, .citation b)")) == [
    "Will do without a study",
    "17 Abbey Street",
    "14 Orchard Lane",
    "Will stretch to £455,000",
    "14 Orchard Lane",
  ]
}

test "a viewing from before the change isn't made later by editing it, or correcting its address" {
  tab = open_tab("/")
  tab.click("Book Marchetti")
  offer(tab, "Marchetti", "£455,000")
  restate_marchetti(tab)
  expect tab.is_visible("Inferences (26)")

  tab.click("Feedback from Marchetti")
  tab.type("In their words", "Still keen.")
  tab.click("Save")
  expect tab.is_visible("Inferences (26)")
  correct_address(tab, "41 Orchard Lane")
  expect tab.is_visible("Inferences (26)")

  // She has still seen the house.
  tab.click("Cancel Marchetti")
  tab.click("Fill from the call list")
  expect not booked(tab).has("Marchetti")
}

test "a viewing that was out of the file during the change isn't made later by Undo" {
  tab = open_tab("/")
  tab.click("Book Marchetti")
  offer(tab, "Marchetti", "£455,000")
  open_file(tab, "Sofia Marchetti")
  tab.click("Remove this viewing")
  close_file(tab)
  restate_marchetti(tab)
  tab.click("Undo")
  expect tab.texts(css(".feedback")) == ["Offered £455,000"] and tab.is_visible("Inferences (26)")
}

test "feedback that's open during another tab's change counts only if it's the first of that visit" {
  (first, second) = (open_tab("/"), open_tab("/"))
  first.click("Book Marchetti")
  story = each("new", "edited", "removed meanwhile", "logged meanwhile")
  if story is "edited" | "removed meanwhile" { offer(first, "Marchetti", "£455,000") }
  start_feedback(first, "Marchetti", "Made an offer")

  if story == "logged meanwhile" { offer(second, "Marchetti", "£455,000") }
  change_entry(second, "Sofia Marchetti", "Budget", "£430,000")
  if story == "removed meanwhile" { second.click("Remove this viewing") }
  first.click("Save")
  expect first.is_visible(if story == "new" { "Inferences (27)" } else { "Inferences (26)" })
}
