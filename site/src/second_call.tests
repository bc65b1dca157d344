// Someone who has seen the house can be rung again, and the call recorded like any other.
import test_tabs { BrowserTab, css, open_tab }
import ./views/steps {
  bar_end, book_and_turn_down, booked, calls, change_address, correct_address, filed, offer,
  open_file_from_diary, remove_viewing, summary, turn_down,
}

with test_tabs

fn after_a_cut() -> BrowserTab {
  tab = open_tab("/")
  book_and_turn_down(tab, "Voss", "Too expensive")
  tab.type("Asking price", "£440,000")
  tab
}

fn card(tab: BrowserTab) -> List<Text> {
  tab.texts(css(".call:has([aria-label^=Voss]) .outcome > *"))
}

fn asked_and_said_here(tab: BrowserTab, name: Str) -> List<Text> {
  filed(tab, name)
    .filter(viewing => viewing.heading.starts_with("14 Orchard Lane"))
    .map(viewing => "{viewing.asking} {viewing.said}")
}

const viewed = "Viewed. Turned it down: too expensive."

test "after a cut she can be booked again, and her feedback is a new viewing" {
  set_time_limit(120s)
  tab = after_a_cut()
  expect card(tab) == [viewed, "Cancel the booking"]
  tab.click("Cancel the booking for Voss")
  expect card(tab) == [viewed, "Book 10:00", "Not interested"]

  tab.click("Book Voss")
  tab.reload()
  expect tab.texts("Time for Voss") == ["10:00"] and tab.texts(css(".feedback")) == ["Log feedback"]
  expect card(tab)
    == ["Saw it on 1 Mar 2027. Turned it down: too expensive.", "Booked for 10:00", "Cancel"]
  tab.type("Asking price", "£450,000")
  expect tab.texts(css(".lapsed b")) == ["Voss"]

  tab.type("Asking price", "£440,000")
  turn_down(tab, "Voss", "Too expensive")
  expect asked_and_said_here(tab, "Voss")
    == ["£440,000 Turned it down: too expensive.", "£450,000 Turned it down: too expensive."]
  expect summary(tab) == "14 Orchard Lane suits 9 of 30 households"
  expect bar_end(tab, "Voss") == "£430,000" and tab.count(css(".lapsed")) == 0
}

test "after a cut she can say no, and filling passes her over whether she does or not" {
  set_time_limit(120s)
  tab = after_a_cut()
  tab.click("Cancel Voss")
  tab.click("Not interested: Voss")
  expect card(tab) == [viewed, "Not interested", "Ask again"]
  tab.click("Ask Voss again")
  tab.click("Fill from the call list")
  expect tab.is_visible("6 of 6 booked") and not booked(tab).has("Voss")
  expect card(tab) == [viewed, "Saturday is full", "Not interested"]
}

test "a second booking that's cancelled leaves her having seen the house" {
  set_time_limit(120s)
  tab = after_a_cut()
  for label in ["Cancel Voss", "Book Voss", "Cancel Voss", "Fill from the call list"] {
    tab.click(label)
  }

  expect not booked(tab).has("Voss")
  expect card(tab)[0] == "Saw it on 1 Mar 2027. Turned it down: too expensive."
}

test "Undo puts the first viewing back beside the second, and doesn't take it for that" {
  set_time_limit(120s)
  tab = after_a_cut()
  remove_viewing(tab, "Voss")
  for label in ["Cancel Voss", "Book Voss"] { tab.click(label) }
  is_logged_first = each(false, true)
  if not is_logged_first { tab.click("Undo") }
  expect tab.texts(css(".feedback")) == ["Log feedback"]
  tab.click("Feedback from Voss")
  tab.click("Save")
  if is_logged_first { tab.click("Undo") }
  expect asked_and_said_here(tab, "Voss")
    == ["£440,000 Liked it.", "£450,000 Turned it down: too expensive."]
  expect bar_end(tab, "Voss") == "£600,000"
}

test "a form that's open on the first viewing still edits that, once another tab books her again" {
  set_time_limit(120s)
  (tab, other) = (after_a_cut(), open_tab("/"))
  tab.click("Feedback from Voss")
  tab.type("In their words", "Steep.")
  for label in ["Cancel Voss", "Book Voss"] { other.click(label) }
  tab.click("Save")
  expect other.texts(css(".feedback")) == ["Log feedback"]
  expect asked_and_said_here(other, "Voss") == ["£450,000 Turned it down: too expensive. Steep."]
}

test "a booking and its feedback from an earlier version stay together, and she can book again" {
  set_time_limit(120s)
  tab = open_tab("/")
  house = `{"address":"14 Orchard Lane","area":"riverside","kind":"semi","bedrooms":3,"features":["garden","period","quiet","ready","dry"]}`
  saved = `{"house":HOUSE,"price":440000,"saturday":{"slots":[25,null,null,null,null,null],"declined":[]},"listing":0,"logged":[{"listing":0,"household":25,"viewing":{"date":"2027-03-01","house":HOUSE,"asking":450000,"reaction":{"rejected":["price"]},"remark":"","revision":0}}]}`
  tab.store(:unsent, "desk", saved.replace("HOUSE", house))
  tab.reload()
  expect tab.texts(css(".feedback")) == ["Turned it down: too expensive"]
  for label in ["Cancel Voss", "Book Voss", "Feedback from Voss", "Save"] { tab.click(label) }
  expect asked_and_said_here(tab, "Voss")
    == ["£440,000 Liked it.", "£450,000 Turned it down: too expensive."]
}

test "two visits that went just alike are two viewings, and removing one leaves the other" {
  set_time_limit(120s)
  tab = open_tab("/")
  for label in ["Book Solberg", "Feedback from Solberg", "Save", "Cancel Solberg"] {
    tab.click(label)
  }

  // The second may be alike from the start, or only once it has been edited or corrected.
  difference = each("none", "price", "address")
  if difference == "price" { tab.type("Asking price", "440k") }
  if difference == "address" {
    change_address(tab, "14 Orchad Lane")
    tab.click("Another house")
  }

  for label in ["Book Solberg", "Feedback from Solberg", "Save", "Feedback from Solberg"] {
    tab.click(label)
  }

  tab.type("Asking price at the viewing", "450k")
  tab.click("Save")
  if difference == "address" { correct_address(tab, "14 Orchard Lane") }

  expect asked_and_said_here(tab, "Solberg") == ["£450,000 Liked it.", "£450,000 Liked it."]
  open_file_from_diary(tab, "Solberg")
  tab.click(css(".viewing:last-of-type button"))
  tab.click("Close")
  expect asked_and_said_here(tab, "Solberg") == ["£450,000 Liked it."]
    and tab.texts(css(".feedback")) == ["Liked it"]
  tab.click("Undo")
  expect asked_and_said_here(tab, "Solberg").size == 2
}

test "an offer at a second viewing outranks the first, until it's removed" {
  set_time_limit(120s)
  tab = after_a_cut()
  for label in ["Cancel Voss", "Book Voss"] { tab.click(label) }
  offer(tab, "Voss", "£435,000")
  tab.type("Asking price", "£450,000")
  expect summary(tab) == "14 Orchard Lane suits 9 of 30 households"
  expect calls(tab)[0] == "Eleanor Voss" and bar_end(tab, "Voss") == "£600,000"
  expect tab.texts(css(".call:first-child :is(.statement, .citation b)"))
    == ["Will do without parking", "17 Abbey Street", "14 Orchard Lane"]

  tab.click("Eleanor Voss")
  expect tab.texts(css(".reaction"))[0] == "Offered £435,000."
  tab.click(css(".viewing:first-of-type button"))
  tab.click("Close")
  expect summary(tab) == "14 Orchard Lane suits 8 of 30 households"
  expect bar_end(tab, "Voss") == "£440,000"
  expect tab.texts(css(".lapsed b")) == ["Voss"] and tab.texts(css(".feedback")) == ["Log feedback"]
}
