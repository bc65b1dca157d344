// Nobody is rung about a house that they have turned down.
import test_tabs { BrowserTab, css, open_tab }
import ./views/steps {
  bar_end, booked, calls, close_file, is_called, log_feedback, open_file, open_file_from_diary,
  summary, take_on, turn_down,
}

with test_tabs

fn after_voss_turns_it_down(reasons: [Str]) -> BrowserTab {
  tab = open_tab("/")
  tab.click("Book Voss")
  log_feedback(tab, "Voss", "Turned it down", reasons: reasons)
  tab
}

test "turning it down for no parking takes her off at any price, and she keeps her booking" {
  tab = after_voss_turns_it_down(["No parking"])
  expect summary(tab) == "14 Orchard Lane suits 8 of 30 households"
  expect calls(tab)[0] == "Margaret Ellery" and bar_end(tab, "Voss") is none
  expect tab.texts(css(".tally li"))[..3]
    == ["8 to call", "7 priced out", "5 ruled out by viewings"]
  expect tab.texts("Time for Voss") == ["10:00"] and tab.count(css(".lapsed")) == 0

  tab.type("Asking price", "£300,000")
  expect summary(tab) == "14 Orchard Lane suits 13 of 30 households"
  expect not is_called(tab, "Eleanor Voss")
}

test "too expensive takes her off until the price is cut by £10,000" {
  tab = after_voss_turns_it_down(["Too expensive"])
  expect summary(tab) == "14 Orchard Lane suits 8 of 30 households"
  expect bar_end(tab, "Voss") == "£440,000"
  expect tab.texts(css(".tally li"))[..3]
    == ["8 to call", "8 priced out", "4 ruled out by viewings"]
  tab.type("Asking price", "£440,001")
  expect summary(tab) == "14 Orchard Lane suits 8 of 30 households"
  tab.type("Asking price", "£440,000")
  expect summary(tab) == "14 Orchard Lane suits 10 of 30 households"
  expect is_called(tab, "Daniel Novak") and is_called(tab, "Eleanor Voss")
  tab.type("Asking price", "£460,000")
  expect not is_called(tab, "Eleanor Voss")
}

test "a cut doesn't bring her back if she gave another reason too, or none" {
  reasons: List<Str> = each(["Too expensive", "No parking"], [])
  tab = after_voss_turns_it_down(reasons)
  tab.type("Asking price", "£440,000")
  expect summary(tab) == "14 Orchard Lane suits 9 of 30 households"
  expect not is_called(tab, "Eleanor Voss")
}

test "editing the feedback, removing it and Undo each take effect at once" {
  set_time_limit(120s)
  tab = after_voss_turns_it_down(["No parking"])
  log_feedback(tab, "Voss", "Liked it")
  expect calls(tab).size == 9 and calls(tab)[0] == "Eleanor Voss"
  turn_down(tab, "Voss", "No parking")
  expect calls(tab).size == 8

  open_file_from_diary(tab, "Voss")
  tab.click("Remove this viewing")
  expect calls(tab).size == 9 and calls(tab)[0] == "Eleanor Voss"
  tab.click("Undo")
  expect summary(tab) == "14 Orchard Lane suits 8 of 30 households"
}

test "it costs her no call about another house, and is remembered when this one comes back" {
  fresh = open_tab("/", browser: "fresh")
  take_on(fresh, "The Old Forge")
  tab = after_voss_turns_it_down(["No parking"])
  take_on(tab, "The Old Forge")
  expect calls(tab) == calls(fresh) and is_called(tab, "Eleanor Voss")

  take_on(tab, "14 Orchard Lane")
  tab.reload()
  expect summary(tab) == "14 Orchard Lane suits 8 of 30 households"
  expect not is_called(tab, "Eleanor Voss")
}

test "after a cut she can be booked by hand, and liking it that same day is what counts" {
  tab = after_voss_turns_it_down(["Too expensive"])
  for address in ["The Old Forge", "14 Orchard Lane"] { take_on(tab, address) }
  tab.type("Asking price", "£440,000")
  expect is_called(tab, "Eleanor Voss")
  tab.click("Fill from the call list")
  expect tab.is_visible("6 of 6 booked") and not booked(tab).has("Voss")

  tab.click("Cancel Ellery")
  tab.click("Book Voss")
  log_feedback(tab, "Voss", "Liked it")
  expect bar_end(tab, "Voss") == "£600,000"
}

test "restating the point that she objected to doesn't bring her back" {
  set_time_limit(120s)
  tab = after_voss_turns_it_down(["No parking"])
  open_file(tab, "Eleanor Voss")
  tab.click("Change the entry for Eleanor Voss")
  tab.click("Parking: Neither")
  tab.click("Save")
  close_file(tab)
  expect summary(tab) == "14 Orchard Lane suits 8 of 30 households"
}

// Reads the standing and the reason in a household's row, and then the verdict in its file.
fn row_and_file(tab: BrowserTab, name: Str) -> List<Text> {
  tab.click(css("[role=tab]:nth-child(3)"))
  tab.type("Search the register", name)
  row = tab.texts(css(".register tbody td"))
  open_file(tab, name)
  row[1..3] + tab.texts(css("dialog .verdict"))
}

test "the Register and her file say that she turned it down, when and why" {
  set_time_limit(120s)
  (reason, standing, why) = each(
    ("No parking", "Ruled out by viewings", "Turned this house down on 1 Mar 2027: no parking."),
    ("", "Ruled out by viewings", "Turned this house down on 1 Mar 2027: no reason given."),
    (
      "Too expensive",
      "Priced out",
      "Turned this house down at £450,000 on 1 Mar 2027: too expensive.",
    ),
  )
  tab = after_voss_turns_it_down(if reason == "" { [] } else { [reason] })
  expect row_and_file(tab, "Eleanor Voss") == [Text(standing), Text(why), Text(why)]
}

test "they say so even when a deal breaker rules the house out anyway" {
  set_time_limit(120s)
  tab = after_voss_turns_it_down(["Too expensive"])
  tab.click("Quiet street")
  why =
    "Turned this house down at £450,000 on 1 Mar 2027: too expensive. Deal breaker: on a main road."
  expect row_and_file(tab, "Eleanor Voss") == ["With a deal breaker", why, why]
}

test "after a cut, her card gives the price that she turned down and how much less it is" {
  tab = after_voss_turns_it_down(["Too expensive"])
  is_taken_on_again = each(false, true)
  if is_taken_on_again { take_on(tab, "14 Orchard Lane") }
  for (price, cut) in [("440k", "£10,000"), ("412500", "£37,500")] {
    tab.type("Asking price", price)
    expect tab.texts(css(".call:has([aria-label^=Voss]) .verdict")) == [
      "Turned this house down at £450,000 on 1 Mar 2027: too expensive. It's now {cut} less. "
        + "Forgiven in past offers: no parking.",
    ]
  }

  expect tab.is_visible(
    if is_taken_on_again {
      "Saw it on 1 Mar 2027. Turned it down: too expensive."
    } else {
      "Viewed. Turned it down: too expensive."
    }
  )
}

test "three who turn it down keep their bookings, and every other bar ends where it did" {
  (tab, other) = (open_tab("/"), open_tab("/"))
  tab.click("Fill from the call list")
  gone: List<Text> = ["Voss", "Ellery", "Marchetti"]
  staying = tab.texts(css(".rung .name")).filter(name => not gone.has(name))
  (diary, ends) = (booked(tab), staying.map(name => bar_end(tab, name)))
  for at, name in gone {
    turn_down(if at == 1 { other } else { tab }, name, "No study")
  }

  expect summary(tab) == "14 Orchard Lane suits 6 of 30 households"
  expect booked(tab) == diary and tab.count(css(".lapsed")) == 0
  expect tab.texts(css(".rung .name")) == staying
  expect staying.map(name => bar_end(tab, name)) == ends
}
