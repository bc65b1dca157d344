import test_tabs { css, open_blank_tab, open_tab, wait }
import ./views/steps {
  add_buyer, bar_end, booked, change_entry, offer, summary, take_on, turn_down,
}

with test_tabs

test "README.md's example runs as shown" {
  tab = open_tab("/")
  expect summary(tab) == "14 Orchard Lane suits 9 of 30 households"
  tab.type("Asking price", "440k")
  expect summary(tab) == "14 Orchard Lane suits 10 of 30 households"
  expect bar_end(tab, "Novak") == "£440,000"

  tab.click("Not interested: Ellery")
  tab.click("Fill from the call list")
  expect booked(tab) == ["Voss", "Marchetti", "Whitlock", "Solberg", "Novak", "Nair"]

  turn_down(tab, "Voss", "Too expensive")
  expect summary(tab) == "14 Orchard Lane suits 9 of 30 households"
  expect bar_end(tab, "Voss") == "£430,000" and booked(tab)[0] == "Voss"
}

test "every list fits a phone" {
  tab = open_tab("/")
  tab.resize(360, 740)
  tab.click("Fill from the call list")
  for list in ["Call list (9)", "Inferences (27)", "Register (30)"] {
    tab.click(list)
    expect not tab.overflows_horizontally(css("html"))
  }
}

test "the slider's thumb can be dragged to the end of a bar" {
  tab = open_tab("/")
  tab.resize(1366, 850)
  slider = tab.bounding_box("Price slider")
  bar = tab.bounding_box(css(".rung:first-child .gained"))
  tab.point_at("Price slider", slider.width / 2.0, slider.height / 2.0)
  tab.pointer_down()
  tab.point_at("Price slider", bar.x + bar.width - slider.x, slider.height / 2.0)
  tab.pointer_up()
  expect tab.value("Asking price") == "£600,000"
}

test "the summary's button brings the call list into view, whichever list was open" {
  tab = open_tab("/")
  tab.resize(1280, 720)
  tab.click("Inferences (27)")
  tab.click("Who to ring")
  wait(1s)
  expect 0.0 < tab.bounding_box(css(".call:first-child")).y < 400.0
}

test "saved work that can't be read gives way to the first house" {
  tab = open_tab("/")
  tab.store(:unsent, "desk", `{"price":"high"}`)
  tab.reload()
  expect tab.count(css(".call")) == 9
}

test "she's told when saved work can't be read, and not on a first visit" {
  tab = open_tab("/")
  expect tab.count(css(".toast")) == 0
  tab.store(:unsent, "desk", `{"price":"high"}`, is_heard: false)
  tab.reload()
  wait(1m)
  expect tab.is_visible("Your saved work couldn't be read, so the page has started without it.")
}

test "the notice shows exactly when the latest saved work can't be read, until she has saved more" {
  tab = open_tab("/")
  tab.click("Book Voss")
  good = tab.stored(:unsent, "desk") else panic("the work is saved")
  latest: Text? = each(none, some(good), some(Text(good.first_bytes(40))), some(""))
  earlier: Text? = each(none, some(good), some(good.replace("[25,null", "[25,25")))
  tab.store(:unsent, "desk", latest, is_heard: false)
  tab.store(:local, "desk", earlier, is_heard: false)
  tab.reload()
  is_lost = (latest else earlier else good) != good
  expect tab.count(css(".toast")) == if is_lost { 1 } else { 0 }

  tab.click("Book Nair")
  tab.reload()
  expect tab.count(css(".toast")) == 0
}

test "a saved household that isn't in the register is dropped, and the rest of the work is kept" {
  tab = open_tab("/")
  tab.type("Address", "2 New Street")
  tab.click("Book Voss")
  tab.click("Book Nair")
  saved = tab.stored(:unsent, "desk") else panic("the work is saved")
  expect saved.contains(`"slots":[25,1,`)

  // It may be there when the page loads, or come from another tab.
  tab.store(:unsent, "desk", saved.replace(`"slots":[25,`, `"slots":[99,`))
  if each(false, true) { tab.reload() }
  expect booked(tab) == ["Nair"] and tab.is_visible("1 of 6 booked")
  expect tab.value("Address") == "2 New Street"
  tab.click("Book Reid")
  expect booked(tab) == ["Reid", "Nair"]
}

test "clicking and typing at random never breaks the page" {
  set_time_limit(120s)
  tab = open_tab("/")
  tab.click("Fill from the call list")
  tab.run_random_steps(60)
}

// Asking about layout moves this test to Chromium, whose sliders clamp their values.
test "the thumb finds a price that was off the scale, once the scale reaches it" {
  tab = open_tab("/")
  tab.type("Asking price", "750k")
  expect not tab.overflows_horizontally(css("html"))
  tab.click("4 bedrooms")
  expect tab.attribute("Price slider", "max") == "800000"
  expect tab.value("Price slider") == "750000"
}

// A test can't kill the browser, but `:unsent` is the one area that outlasts that.
test "work is saved where a crash can't take it" {
  tab = open_tab("/")
  tab.click("Book Voss")
  expect (tab.stored(:unsent, "desk") else "").contains(`"slots":[25,`)
}

test "work that an earlier version of the page saved is carried over" {
  tab = open_blank_tab()
  tab.store(
    :local,
    "desk",
    `{"house":{"address":"2 New Street","area":"riverside","kind":"semi","bedrooms":3,"features":["garden","period","quiet","ready","dry"]},"price":450000,"switched_off":[],"saturday":{"slots":[25,99,null,null,null,null],"declined":[3]},"listing":0,"logged":[]}`,
  )
  tab.visit("/")
  expect booked(tab) == ["Voss"]
  tab.click("Book Nair")
  tab.reload()
  expect booked(tab) == ["Voss", "Nair"]
  expect tab.value("Address") == "2 New Street" and tab.is_visible("Ask Ellery again")
}

test "refusals that were saved before they were kept by address open, and are then kept" {
  tab = open_tab("/")
  tab.store(
    :unsent,
    "desk",
    `{"house":{"address":"14 Orchard Lane","area":"riverside","kind":"semi","bedrooms":3,"features":["garden","period","quiet","ready","dry"]},"price":450000,"switched_off":[],"saturday":{"slots":[1,null,null,null,null,null],"declined":[25]},"listing":0,"logged":[]}`,
  )
  tab.reload()
  expect booked(tab) == ["Nair"] and tab.is_visible("Ask Voss again")
  take_on(tab, "The Old Forge")
  take_on(tab, "14 Orchard Lane")
  expect tab.is_visible("Ask Voss again")
}

// Brandt's entry comes first. She's renting and could pay £485,000, but Moreau has to sell.
test "a couple has the lower ceiling and the slower position, wherever either is shown" {
  tab = open_tab("/")
  tab.click("Book Brandt & Moreau")
  tab.click("Copy the diary")
  expect (tab.copied() else "").ends_with("07700 900696 (Must sell first: on the market)")
  expect tab.texts(css(".call:nth-child(6) .chip:last-child"))
    == ["Ceiling £480,000 (met, and never loosened)"]

  offer(tab, "Brandt & Moreau", "483k")
  expect tab.texts(css(".call:nth-child(6) .statement"))
    == ["Will stretch to their ceiling of £480,000, and no further"]

  tab.click("Register (30)")
  tab.type("Search the register", "Moreau")
  expect tab.texts(css(".register tbody td:last-child")) == ["£480,000"]
}

test "feedback that was saved before the register could be changed opens, and can be set aside" {
  tab = open_tab("/")
  house = `{"address":"14 Orchard Lane","area":"riverside","kind":"semi","bedrooms":3,"features":["garden","period","quiet","ready","dry"]}`
  saved = `{"house":HOUSE,"price":450000,"switched_off":[{"household":3,"need":{"area":["old_town"]},"shift":"loosened"}],"saturday":{"slots":[18,null,null,null,null,null],"declined":[]},"listing":0,"logged":[{"listing":0,"household":18,"viewing":{"date":"2027-03-01","house":HOUSE,"asking":450000,"reaction":{"offered":460000},"remark":""}}],"earlier_refusals":[]}`
  tab.store(:unsent, "desk", saved.replace("HOUSE", house))
  tab.reload()
  tab.click("Inferences (29)")
  expect tab.texts(css(".lesson.off .statement")) == ["Will live in Riverside"]
  change_entry(tab, "Yusuf Demir", "Budget", "440k")
  expect tab.texts(css("dialog .statement")) == ["Will live in Riverside"]
}

test "a new buyer's file or feedback closes if an older page's save loses them" {
  tab = open_tab("/")
  add_buyer(tab, "Nadia Kerr", "07700 900500")
  tab.click("Book Kerr")
  tab.click(each("Nadia Kerr", "Feedback from Kerr"))
  saved = tab.stored(:unsent, "desk") else panic("the work is saved")
  tab.store(:unsent, "desk", saved.replace(`"changed":`, `"unknown":`))
  expect tab.count(css("dialog")) == 0 and tab.count(css(".call")) == 9
  add_buyer(tab, "Ann Lee", "0123")
  expect tab.count(css("dialog")) == 0
}
