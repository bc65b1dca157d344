// A viewing is filed at the price that the buyer saw, wherever the slider has been left.
import test_tabs { css, open_tab, wait }
import ./views/steps { Filed, bar_end, book_and_turn_down, change_time, filed, summary, turn_down }

with test_tabs

const field = "Asking price at the viewing"

test "trying another price after a booking doesn't change the price that she turned down" {
  set_time_limit(120s)
  tab = open_tab("/")
  tab.click("Book Voss")
  tab.type("Asking price", "£480,000")
  tab.reload()
  turn_down(tab, "Voss", "Too expensive")
  expect tab.value("Asking price") == "£480,000"

  tab.type("Asking price", "£450,000")
  expect summary(tab) == "14 Orchard Lane suits 8 of 30 households"
  expect bar_end(tab, "Voss") == "£440,000"
  tab.type("Asking price", "£440,000")
  expect summary(tab) == "14 Orchard Lane suits 10 of 30 households"
  expect tab.has_text(
    css(".call:has([aria-label^=Voss]) .verdict"),
    "Turned this house down at £450,000 on 1 Mar 2027: too expensive. It's now £10,000 less.",
  )
}

test "the form shows the price of the booking, however that was made and whatever the reaction" {
  set_time_limit(120s)
  tab = open_tab("/")
  (booking, time, price) = each(
    ("Book Voss", "", "480k"),
    ("Fill from the call list", "", "480k"),
    ("Book Voss", "14:45", "480k"),
    ("Book Voss", "", "440k"),
  )
  tab.click(booking)
  tab.type("Asking price", price)
  if time != "" { change_time(tab, "Voss", time) }
  tab.reload()
  tab.click("Feedback from Voss")
  for answer in ["Liked it", "Turned it down", "Made an offer"] {
    tab.click(answer)
    expect tab.value(field) == "£450,000"
  }

  expect tab.value("Their offer") == "£450,000"
}

test "an edit can change the asking price, but not to one that can't be read" {
  set_time_limit(120s)
  tab = open_tab("/")
  book_and_turn_down(tab, "Voss", "Too expensive")
  before = filed(tab, "Voss")
  wait(48h)

  tab.click("Feedback from Voss")
  tab.type(field, "lots")
  tab.press("enter")
  expect tab.is_disabled("Save")
  expect tab.texts(css("dialog [role=alert]"))
    == ["Enter the asking price, from £1,000 to £5,000,000, such as 450k."]
  tab.type(field, "470k")
  tab.click("Save")
  expect tab.value("Asking price") == "£450,000" and bar_end(tab, "Voss") == "£460,000"
  expect summary(tab) == "14 Orchard Lane suits 9 of 30 households"
  edited = Filed {
    heading: "14 Orchard Lane, 1 Mar 2027",
    house: "3-bed semi in Riverside",
    asking: "£470,000",
    said: "Turned it down: too expensive.",
  }

  expect filed(tab, "Voss") == [edited] + before[1..]

  tab.click("Feedback from Voss")
  expect tab.value(field) == "£470,000"
}

test "a booking that was saved without its price goes by the page's" {
  set_time_limit(120s)
  tab = open_tab("/")
  tab.store(
    :unsent,
    "desk",
    `{"house":{"address":"14 Orchard Lane","area":"riverside","kind":"semi","bedrooms":3,"features":["garden","period","quiet","ready","dry"]},"price":450000,"switched_off":[],"saturday":{"slots":[25,null,null,null,null,null],"declined":[]},"listing":0,"logged":[],"earlier_refusals":[],"changed":[]}`,
  )
  tab.reload()
  tab.type("Asking price", "470k")
  tab.click("Feedback from Voss")
  expect tab.value(field) == "£470,000"
}

test "booking again gives the form the new booking's price" {
  set_time_limit(120s)
  tab = open_tab("/")
  tab.click("Book Voss")
  tab.type("Asking price", "£440,000")
  for label in ["Cancel Voss", "Book Voss"] { tab.click(label) }
  tab.type("Asking price", "£480,000")
  tab.click("Feedback from Voss")
  expect tab.value(field) == "£440,000"
  for label in ["Turned it down", "Too expensive", "Save"] { tab.click(label) }
  expect bar_end(tab, "Voss") == "£430,000"
}
