import test_tabs { css, open_blank_tab, open_tab, wait }
import ./steps {
  Filed, bar_end, book_and_turn_down, change_address, change_time, correct_address, filed,
  is_called, log_feedback, offer, start_feedback, summary, take_on, turn_down,
}

with test_tabs

test "an offer on Saturday loosens a wish, and can be taken out of the file again" {
  tab = open_tab("/")
  tab.click("Book Demir")
  start_feedback(tab, "Demir", "Made an offer")
  tab.type("Their offer", "445k")
  tab.type("In their words", "The river won.")
  tab.click("Save")
  expect tab.is_visible("Learned about Demir: Will live in Riverside.")

  tab.reload()
  expect tab.texts(css(".feedback")) == ["Offered £445,000"]
  tab.click("Yusuf Demir")
  expect tab.texts(css("dialog .citation"))
    == ["14 Orchard Lane, 1 Mar 2027. Offered £445,000. The river won."]
  tab.click("Remove this viewing")
  expect tab.count(css("dialog .lesson")) == 0 and tab.is_visible("1 viewing")
}

test "an offer above the ceiling doesn't raise it" {
  tab = open_tab("/")
  tab.click("Book Whitlock")
  offer(tab, "Whitlock", "500k")
  tab.type("Price slider", "461000")
  expect not is_called(tab, "Tom & Jess Whitlock")
}

test "editing feedback starts from what was saved, and replaces it" {
  tab = open_tab("/")
  book_and_turn_down(tab, "Solberg", "No study")
  tab.type("Price slider", "400000")
  tab.click("Study")
  tab.click("Feedback from Solberg")
  expect tab.is_checked("No study")
  tab.click("Too expensive")
  tab.click("No study")
  tab.click("Save")
  tab.click("Ingrid Solberg")
  expect tab.texts(css(".reaction")) == ["Turned it down: too expensive."]
  expect tab.is_visible("3-bed semi in Riverside, asking £450,000")
}

test "an offer that can't be read isn't saved, and cancelling saves nothing" {
  tab = open_tab("/")
  tab.click("Book Voss")
  start_feedback(tab, "Voss", "Made an offer")
  tab.type("Their offer", "lots")
  expect tab.is_disabled("Save") and tab.is_visible("Enter the offer in pounds, such as 445k.")
  tab.click(css("dialog footer button", text: "Cancel"))
  expect tab.texts(css(".feedback")) == ["Log feedback"]
}

test "feedback that's being typed outlasts a change of time in another tab" {
  (tab, other) = (open_tab("/"), open_tab("/"))
  tab.click("Book Solberg")
  start_feedback(tab, "Solberg", "Liked it")
  tab.type("In their words", "Lovely light.")
  change_time(other, "Solberg", "14:45")
  expect tab.count(css("dialog")) == 1 and tab.value("In their words") == "Lovely light."
}

test "feedback is saved once, under its own house, whatever another tab does as it's typed" {
  (tab, other) = (open_tab("/"), open_tab("/"))
  if each(false, true) {
    book_and_turn_down(tab, "Solberg", "No study")
  } else {
    tab.click("Book Solberg")
  }

  start_feedback(tab, "Solberg", "Liked it")
  tab.type("In their words", "Lovely light.")
  var address = "14 Orchard Lane"
  match each(0..=6) {
    0 => other.type("Price slider", "400000")
    1 => {
      change_address(other, "2 New Street")
      other.click("Another house")
    }
    2 => change_time(other, "Solberg", "14:45")
    3 => other.click("Cancel Solberg")
    4 => take_on(other, "21 Meadow Close")
    5 => take_on(other, "14 Orchard Lane")
    else => {
      address = "41 Orchard Lane"
      correct_address(other, address)
    }
  }

  tab.click("Save")
  other.click("Ingrid Solberg")
  expect other.texts(css(".viewing p")) == [
    "{address}, 1 Mar 2027",
    "3-bed semi in Riverside, asking £450,000",
    "Liked it. Lovely light.",
  ]
}

test "a viewing is dated by the agent's own calendar, and a card gives the latest" {
  tab = open_blank_tab()
  tab.set_time_zone("Pacific/Pago_Pago")
  tab.visit("/")
  tab.type("Address", "4 Mill Lane")
  tab.click("Book Ellery")
  log_feedback(tab, "Ellery", "Liked it")
  take_on(tab, "14 Orchard Lane")
  tab.type("Address", "4 Mill Lane")
  expect tab.texts(css(".seen"))[0] == "Saw it on 28 Feb 2027. Liked it."
}

// A viewing is filed at the price that the buyer saw, wherever the slider has been left.
const asking_field = "Asking price at the viewing"

test "trying another price after a booking doesn't change the price that she turned down" {
  set_time_limit(120s)
  tab = open_tab("/")
  tab.click("Book Voss")
  tab.type("Asking price", "£480,000")
  tab.reload()
  turn_down(tab, "Voss", "Too expensive")
  expect tab.value("Asking price") == "£480,000"

  tab.type("Asking price", "£450,000")
  expect summary(tab) == "14 Orchard Lane suits 8 of 30 households"
  expect bar_end(tab, "Voss") == "£440,000"
  tab.type("Asking price", "£440,000")
  expect summary(tab) == "14 Orchard Lane suits 10 of 30 households"
  expect tab.has_text(
    css(".call:has([aria-label^=Voss]) .verdict"),
    "Turned this house down at £450,000 on 1 Mar 2027: too expensive. It's now £10,000 less.",
  )
}

test "the form shows the price of the booking, however that was made and whatever the reaction" {
  set_time_limit(120s)
  tab = open_tab("/")
  (booking, time, price) = each(
    ("Book Voss", "", "480k"),
    ("Fill from the call list", "", "480k"),
    ("Book Voss", "14:45", "480k"),
    ("Book Voss", "", "440k"),
  )
  tab.click(booking)
  tab.type("Asking price", price)
  if time != "" { change_time(tab, "Voss", time) }
  tab.reload()
  tab.click("Feedback from Voss")
  for answer in ["Liked it", "Turned it down", "Made an offer"] {
    tab.click(answer)
    expect tab.value(asking_field) == "£450,000"
  }

  expect tab.value("Their offer") == "£450,000"
}

test "an edit can change the asking price, but not to one that can't be read" {
  set_time_limit(120s)
  tab = open_tab("/")
  book_and_turn_down(tab, "Voss", "Too expensive")
  before = filed(tab, "Voss")
  wait(48h)

  tab.click("Feedback from Voss")
  tab.type(asking_field, "lots")
  tab.press("enter")
  expect tab.is_disabled("Save")
  expect tab.texts(css("dialog [role=alert]"))
    == ["Enter the asking price, from £1,000 to £5,000,000, such as 450k."]
  tab.type(asking_field, "470k")
  tab.click("Save")
  expect tab.value("Asking price") == "£450,000" and bar_end(tab, "Voss") == "£460,000"
  expect summary(tab) == "14 Orchard Lane suits 9 of 30 households"
  edited = Filed {
    heading: "14 Orchard Lane, 1 Mar 2027",
    house: "3-bed semi in Riverside",
    asking: "£470,000",
    said: "Turned it down: too expensive.",
  }

  expect filed(tab, "Voss") == [edited] + before[1..]

  tab.click("Feedback from Voss")
  expect tab.value(asking_field) == "£470,000"
}

test "a booking that was saved without its price goes by the page's" {
  set_time_limit(120s)
  tab = open_tab("/")
  tab.store(
    :unsent,
    "desk",
    `{"house":{"address":"14 Orchard Lane","area":"riverside","kind":"semi","bedrooms":3,"features":["garden","period","quiet","ready","dry"]},"price":450000,"switched_off":[],"saturday":{"slots":[25,null,null,null,null,null],"declined":[]},"listing":0,"logged":[],"earlier_refusals":[],"changed":[]}`,
  )
  tab.reload()
  tab.type("Asking price", "470k")
  tab.click("Feedback from Voss")
  expect tab.value(asking_field) == "£470,000"
}

test "booking again gives the form the new booking's price" {
  set_time_limit(120s)
  tab = open_tab("/")
  tab.click("Book Voss")
  tab.type("Asking price", "£440,000")
  for label in ["Cancel Voss", "Book Voss"] { tab.click(label) }
  tab.type("Asking price", "£480,000")
  tab.click("Feedback from Voss")
  expect tab.value(asking_field) == "£440,000"
  for label in ["Turned it down", "Too expensive", "Save"] { tab.click(label) }
  expect bar_end(tab, "Voss") == "£430,000"
}
