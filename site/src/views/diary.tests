import random
import test_tabs { css, open_tab, role }
import ./steps { add_buyer, bar_end, booked, change_time, log_feedback, take_on }

with test_tabs

test "ringing down the list fills Saturday, passing over whoever said no" {
  tab = open_tab("/")
  tab.click("Book Reid")
  tab.click("Not interested: Ellery")
  expect tab.is_visible("The most that can fill Saturday is £475,000")
  tab.click("Fill from the call list")
  expect booked(tab) == ["Reid", "Voss", "Marchetti", "Solberg", "Nair", "Brandt & Moreau"]
  expect tab.texts(css(".visitor:has(.chain) b")) == ["Reid", "Nair", "Brandt & Moreau"]
  expect tab.is_visible("6 of 6 booked") and tab.is_disabled("Fill from the call list")
  expect tab.texts(css(".call .state")) == [
    "Booked for 10:45",
    "Not interested",
    "Booked for 11:30",
    "Booked for 12:15",
    "Booked for 14:00",
    "Booked for 14:45",
    "Booked for 10:00",
    "Saturday is full",
    "Saturday is full",
  ]

  tab.click("Cancel Solberg")
  tab.click("Ask Ellery again")
  tab.click("Book Ellery")
  tab.reload()
  expect tab.texts(css(".slot:nth-child(4) .visitor b")) == ["Ellery"]
}

test "changing a time swaps with whoever has it, and the copy has the new times" {
  tab = open_tab("/")
  for name in ["Voss", "Nair"] { tab.click("Book {name}") }
  change_time(tab, "Voss", "10:45")
  change_time(tab, "Voss", "14:45")
  tab.click("Copy the diary")
  expect tab.copied() == """
    Saturday: 14 Orchard Lane, £450,000
    10:00 Priya & Dev Nair, 07700 900148 (Must sell first: sale agreed)
    14:45 Eleanor Voss, 07700 900436 (Cash buyer)
    """
}

test "a booking that the price has overtaken is kept, and flagged" {
  tab = open_tab("/")
  tab.click("Book Reid")
  tab.type("Price slider", "476000")
  expect tab.texts(css(".lapse")) == ["No longer suits. Above their ceiling of £475,000."]
  tab.type("Price slider", "475000")
  expect tab.count(css(".lapse")) == 0 and tab.is_visible("1 of 6 booked")
}

test "a short call list leaves slots free, and there's then nobody to fill them with" {
  tab = open_tab("/")
  tab.type("Price slider", "530000")
  tab.click("Fill from the call list")
  expect tab.count(css(".free")) == 4 and tab.is_disabled("Fill from the call list")
}

test "filling Saturday doesn't bring back someone who has already seen the house" {
  tab = open_tab("/")
  tab.click("Book Solberg")
  log_feedback(tab, "Solberg", "Liked it")
  tab.click("Cancel Solberg")
  tab.click("Fill from the call list")
  expect booked(tab) == ["Voss", "Ellery", "Marchetti", "Nair", "Brandt & Moreau", "Reid"]
  expect tab.is_visible("Viewed. Liked it.")
}

test "filling passes over someone who saw the house when it was last taken on" {
  tab = open_tab("/")
  tab.click("Book Solberg")
  log_feedback(tab, "Solberg", "Liked it")
  take_on(tab, "14 Orchard Lane")
  tab.click("Fill from the call list")
  expect booked(tab) == ["Voss", "Ellery", "Marchetti", "Nair", "Brandt & Moreau", "Reid"]
  expect tab.texts(css(".seen")) == ["Saw it on 1 Mar 2027. Liked it."]
}

test "filling passes over those whom the register has at this house, but they can be booked" {
  tab = open_tab("/")
  tab.type("Address", "4 Mill Lane")
  tab.click("Fill from the call list")
  expect booked(tab) == ["Voss", "Marchetti", "Solberg", "Nair", "Reid", "Whitlock"]
  expect tab.texts(css(".seen"))
    == ["Saw it on 26 Sep 2026. Offered £430,000.", "Saw it on 28 Nov 2026. Liked it."]

  tab.click("Cancel Voss")
  tab.click("Book Ellery")
  expect tab.texts(css(".slot:first-child .visitor b")) == ["Ellery"]
}

test "taking on another house clears Saturday, after a warning" {
  tab = open_tab("/")
  tab.click("Book Voss")
  tab.click("Take on another house")
  expect tab.is_visible("Choosing one clears the 1 booking for 14 Orchard Lane.")
  tab.click("The Old Forge")
  expect tab.is_visible("0 of 6 booked")
}

test "two tabs share one Saturday" {
  (first, second) = (open_tab("/"), open_tab("/"))
  first.click("Book Voss")
  second.click("Book Nair")
  expect booked(first) == ["Voss", "Nair"]
}

test "the button names the time that it will book" {
  tab = open_tab("/")
  tab.click("Book Voss")
  expect tab.texts(role(:button, "Book Nair")) == ["Book 10:45"]
  tab.click("Book Nair")
  expect tab.texts("Time for Nair") == ["10:45"] and tab.is_visible("Booked for 10:45")
}

test "going down a booking's times moves nobody until one is confirmed, and keeps the focus" {
  tab = open_tab("/")
  for name in ["Voss", "Nair", "Reid"] { tab.click("Book {name}") }

  // Asking about layout moves this test to Chromium, where a key acts on a closed menu.
  expect not tab.overflows_horizontally(css(".diary"))
  tab.focus("Time for Voss")

  // The first press opens the times, at her own.
  for _ in 0..3 {
    tab.press("down")
    expect booked(tab) == ["Voss", "Nair", "Reid"]
  }

  tab.press("enter")
  expect booked(tab) == ["Reid", "Nair", "Voss"]
  expect tab.is_focused("Time for Voss") and tab.texts("Time for Voss") == ["11:30"]
}

test "whatever keys look through the times, only confirming one moves a booking" {
  set_time_limit(120s)
  var rng = random.new(each(0..2))
  tab = open_tab("/")
  for name in ["Voss", "Nair", "Reid"] { tab.click("Book {name}") }
  expect not tab.overflows_horizontally(css(".diary"))

  times = ["10:00", "10:45", "11:30", "12:15", "14:00", "14:45"]
  keys = ["down", "up", "left", "right", "home", "end", "pagedown", "pageup", "1", "4"]
  var slots: List<Text> = ["Voss", "Nair", "Reid", "", "", ""]
  for _ in 0..8 {
    from = rng.below(6)
    name = copy slots[from]
    if name == "" { continue }

    before = tab.stored(:unsent, "desk")
    tab.focus("Time for {name}")
    for _ in 0..3 { tab.press(keys[rng.below(keys.size)]) }
    tab.press(["escape", "tab"][rng.below(2)])
    expect tab.stored(:unsent, "desk") == before

    to = rng.below(6)
    tab.press_in("Time for {name}", "enter")
    tab.press("home")
    for _ in 0..to { tab.press("down") }
    tab.press("enter")
    slots.swap(from, to)
    expect booked(tab) == slots.filter(holder => holder != "")
    expect tab.is_focused("Time for {name}") and tab.texts("Time for {name}") == [Text(times[to])]
  }
}

test "two households called Reid read differently in the bars, the diary and the labels" {
  tab = open_tab("/")
  add_buyer(tab, "Morag Reid", "07700 900501")
  for name in ["Morag Reid", "Callum Reid"] { tab.click("Book {name}") }
  expect bar_end(tab, "Morag Reid") == "£470,000" and bar_end(tab, "Callum Reid") == "£475,000"
  expect booked(tab) == ["Morag Reid", "Callum Reid"]
  for label in ["Cancel", "Cancel the booking for", "Time for", "Feedback from"] {
    expect tab.count("{label} Morag Reid") == 1 and tab.count("{label} Callum Reid") == 1
  }

  expect tab.is_visible("Callum Reid: Will take a semi")
}

test "on a phone, the name that tells a bar from another shows whole, and no name is too wide" {
  tab = open_tab("/")
  tab.resize(360, 740)
  add_buyer(tab, "Callum Reid", "07700 900501")
  add_buyer(tab, "Ann {"Featherstonehaugh".repeat(4)}", "07700 900502")
  tab.click("Fill from the call list")
  expect bar_end(tab, "Callum Reid (07700 900833)") == "£475,000"
  expect not tab.overflows_horizontally(css(".whole button", text: "Callum Reid (07700 900501)"))
  for list in ["Call list (11)", "Register (32)"] {
    tab.click(list)
    expect not tab.overflows_horizontally(css("html"))
  }
}

test "a booking's menu names who has each time" {
  tab = open_tab("/")
  add_buyer(tab, "Morag Reid", "07700 900501")
  for name in ["Morag Reid", "Callum Reid", "Voss"] { tab.click("Book {name}") }
  change_time(tab, "Voss", "14:00")
  tab.click("Time for Morag Reid")
  expect tab.texts(css(".floating-panel [role=option]"))
    == ["10:00 Morag Reid", "10:45 Callum Reid", "11:30", "12:15", "14:00 Voss", "14:45"]
}
