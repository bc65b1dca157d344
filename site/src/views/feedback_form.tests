import test_tabs { BrowserTab, css, open_blank_tab, open_tab }
import ./steps {
  book_and_turn_down, booked, change_address, change_time, correct_address, is_called, log_feedback,
  offer, open_file_from_diary, start_feedback, take_on, turn_down,
}

with test_tabs

// She's off this house's call list by now, so she has to be booked under a mistyped address.
fn reject_over_study_again(tab: BrowserTab, address: Str) {
  change_address(tab, "14 Orchard Lnae")
  tab.click("Another house")
  tab.click("Book Solberg")
  correct_address(tab, address)
  turn_down(tab, "Solberg", "No study")
}

test "an offer on Saturday loosens a wish, and can be taken out of the file again" {
  tab = open_tab("/")
  tab.click("Book Demir")
  start_feedback(tab, "Demir", "Made an offer")
  tab.type("Their offer", "445k")
  tab.type("In their words", "The river won.")
  tab.click("Save")
  expect tab.is_visible("Learned about Demir: Will live in Riverside.")

  tab.reload()
  expect tab.texts(css(".feedback")) == ["Offered £445,000"]
  tab.click("Yusuf Demir")
  expect tab.texts(css("dialog .citation"))
    == ["14 Orchard Lane, 1 Mar 2027. Offered £445,000. The river won."]
  tab.click("Remove this viewing")
  expect tab.count(css("dialog .lesson")) == 0 and tab.is_visible("1 viewing")
}

test "an offer above the ceiling doesn't raise it" {
  tab = open_tab("/")
  tab.click("Book Whitlock")
  offer(tab, "Whitlock", "500k")
  tab.type("Price slider", "461000")
  expect not is_called(tab, "Tom & Jess Whitlock")
}

test "two houses turned down for one reason reveal a need, but one house twice doesn't" {
  tab = open_tab("/")
  book_and_turn_down(tab, "Solberg", "No study")
  take_on(tab, "14 Orchard Lane")
  reject_over_study_again(tab, "14 Orchard Lane")
  expect tab.is_visible("Inferences (27)")

  take_on(tab, "21 Meadow Close")
  book_and_turn_down(tab, "Solberg", "No study")
  expect tab.is_visible("Learned about Solberg: Needs a study.")
  expect not is_called(tab, "Ingrid Solberg")
}

test "editing feedback starts from what was saved, and replaces it" {
  tab = open_tab("/")
  book_and_turn_down(tab, "Solberg", "No study")
  tab.type("Price slider", "400000")
  tab.click("Study")
  tab.click("Feedback from Solberg")
  expect tab.is_checked("No study")
  tab.click("Too expensive")
  tab.click("No study")
  tab.click("Save")
  tab.click("Ingrid Solberg")
  expect tab.texts(css(".reaction")) == ["Turned it down: too expensive."]
  expect tab.is_visible("3-bed semi in Riverside, asking £450,000")
}

test "an offer that can't be read isn't saved, and cancelling saves nothing" {
  tab = open_tab("/")
  tab.click("Book Voss")
  start_feedback(tab, "Voss", "Made an offer")
  tab.type("Their offer", "lots")
  expect tab.is_disabled("Save") and tab.is_visible("Enter the offer in pounds, such as 445k.")
  tab.click(css("dialog footer button", text: "Cancel"))
  expect tab.texts(css(".feedback")) == ["Log feedback"]
}

test "filling Saturday doesn't bring back someone who has already seen the house" {
  tab = open_tab("/")
  tab.click("Book Solberg")
  log_feedback(tab, "Solberg", "Liked it")
  tab.click("Cancel Solberg")
  tab.click("Fill from the call list")
  expect booked(tab) == ["Voss", "Ellery", "Marchetti", "Nair", "Brandt & Moreau", "Reid"]
  expect tab.is_visible("Viewed. Liked it.")
}

test "a house that's taken on again is the same house, though its details have changed" {
  set_time_limit(120s)
  tab = open_tab("/")
  book_and_turn_down(tab, "Solberg", "No study")
  take_on(tab, "14 Orchard Lane")
  tab.click("Step-free")
  reject_over_study_again(tab, each("14 Orchard Lane", " 14, orchard  lane"))
  expect tab.is_visible("Inferences (27)")
  open_file_from_diary(tab, "Solberg")
  expect tab.is_visible("2 viewings") and tab.count(css("dialog .lesson")) == 0
}

test "switching the inferences back on keeps the feedback" {
  tab = open_tab("/")
  book_and_turn_down(tab, "Solberg", "No study")
  tab.click("Voss: Will do without parking")
  tab.click("Inferences (27)")
  tab.click("Switch all back on")
  expect tab.texts(css(".feedback")) == ["Turned it down: no study"]
}

test "a house that's typed over the last one has feedback of its own" {
  tab = open_tab("/")
  book_and_turn_down(tab, "Solberg", "No study")
  change_address(tab, "2 New Street")
  tab.click("Another house")
  tab.click("Book Solberg")
  expect tab.texts(css(".feedback")) == ["Log feedback"]

  log_feedback(tab, "Solberg", "Liked it")
  tab.click("Ingrid Solberg")
  expect tab.texts(css(".viewing b")) == ["2 New Street", "14 Orchard Lane"]
  expect tab.texts(css(".reaction")) == ["Liked it.", "Turned it down: no study."]
  tab.click("Close")

  change_address(tab, "14 orchard lane")
  tab.click("Another house")
  tab.click(css(".spared button", text: "Solberg"))
  expect tab.texts(css("dialog .verdict")) == ["Turned this house down on 1 Mar 2027: no study."]
}

test "filling passes over someone who saw the house when it was last taken on" {
  tab = open_tab("/")
  tab.click("Book Solberg")
  log_feedback(tab, "Solberg", "Liked it")
  take_on(tab, "14 Orchard Lane")
  tab.click("Fill from the call list")
  expect booked(tab) == ["Voss", "Ellery", "Marchetti", "Nair", "Brandt & Moreau", "Reid"]
  expect tab.texts(css(".seen")) == ["Saw it on 1 Mar 2027. Liked it."]
}

test "filling passes over those whom the register has at this house, but they can be booked" {
  tab = open_tab("/")
  tab.type("Address", "4 Mill Lane")
  tab.click("Fill from the call list")
  expect booked(tab) == ["Voss", "Marchetti", "Solberg", "Nair", "Reid", "Whitlock"]
  expect tab.texts(css(".seen"))
    == ["Saw it on 26 Sep 2026. Offered £430,000.", "Saw it on 28 Nov 2026. Liked it."]

  tab.click("Cancel Voss")
  tab.click("Book Ellery")
  expect tab.texts(css(".slot:first-child .visitor b")) == ["Ellery"]
}

test "having seen one house with no address doesn't keep anyone from the next" {
  tab = open_tab("/")
  tab.type("Address", "")
  book_and_turn_down(tab, "Solberg", "No study")
  take_on(tab, "14 Orchard Lane")
  tab.type("Address", "")
  tab.click("Fill from the call list")
  expect booked(tab).has("Solberg")
}

test "a double click removes one viewing, and not the next as well" {
  tab = open_tab("/")
  book_and_turn_down(tab, "Solberg", "No study")
  take_on(tab, "21 Meadow Close")
  tab.click("Book Solberg")
  log_feedback(tab, "Solberg", "Liked it")
  open_file_from_diary(tab, "Solberg")
  tab.double_click(css(".viewing:first-of-type button"))
  expect tab.texts(css(".viewing b")) == ["14 Orchard Lane"]
}

test "feedback that's being typed outlasts a change of time in another tab" {
  (tab, other) = (open_tab("/"), open_tab("/"))
  tab.click("Book Solberg")
  start_feedback(tab, "Solberg", "Liked it")
  tab.type("In their words", "Lovely light.")
  change_time(other, "Solberg", "14:45")
  expect tab.count(css("dialog")) == 1 and tab.value("In their words") == "Lovely light."
}

test "feedback is saved once, under its own house, whatever another tab does as it's typed" {
  (tab, other) = (open_tab("/"), open_tab("/"))
  if each(false, true) {
    book_and_turn_down(tab, "Solberg", "No study")
  } else {
    tab.click("Book Solberg")
  }

  start_feedback(tab, "Solberg", "Liked it")
  tab.type("In their words", "Lovely light.")
  var address = "14 Orchard Lane"
  match each(0..=6) {
    0 => other.type("Price slider", "400000")
    1 => {
      change_address(other, "2 New Street")
      other.click("Another house")
    }
    2 => change_time(other, "Solberg", "14:45")
    3 => other.click("Cancel Solberg")
    4 => take_on(other, "21 Meadow Close")
    5 => take_on(other, "14 Orchard Lane")
    else => {
      address = "41 Orchard Lane"
      correct_address(other, address)
    }
  }

  tab.click("Save")
  other.click("Ingrid Solberg")
  expect other.texts(css(".viewing p")) == [
    "{address}, 1 Mar 2027",
    "3-bed semi in Riverside, asking £450,000",
    "Liked it. Lovely light.",
  ]
}

test "a viewing of a house with no address isn't cited as the house on the desk" {
  tab = open_tab("/")
  tab.type("Address", "")
  book_and_turn_down(tab, "Solberg", "No study")
  take_on(tab, "21 Meadow Close")
  book_and_turn_down(tab, "Solberg", "No study")
  open_file_from_diary(tab, "Solberg")
  expect tab.texts(css("dialog .citation b")) == ["A 3-bed semi in Riverside", "21 Meadow Close"]
  expect tab.texts(css(".viewing b")) == ["21 Meadow Close", "A 3-bed semi in Riverside"]
}

test "a viewing is dated by the agent's own calendar, and a card gives the latest" {
  tab = open_blank_tab()
  tab.set_time_zone("Pacific/Pago_Pago")
  tab.visit("/")
  tab.type("Address", "4 Mill Lane")
  tab.click("Book Ellery")
  log_feedback(tab, "Ellery", "Liked it")
  take_on(tab, "14 Orchard Lane")
  tab.type("Address", "4 Mill Lane")
  expect tab.texts(css(".seen"))[0] == "Saw it on 28 Feb 2027. Liked it."
}
