import test_tabs { css, open_tab, role }
import ./steps {
  add_buyer, bar_end, calls, change_entry, close_file, fill_in, open_file, start_adding, summary,
  take_on,
}

with test_tabs

test "a new buyer is searched, booked and remembered like any other" {
  set_time_limit(120s)
  (tab, second) = (open_tab("/"), open_tab("/"))
  start_adding(tab)
  fill_in(tab, "Nadia Kerr", "07700 900500", "£520,000", budget: "480k")
  tab.type("Position", "Cash buyer")
  for choice in ["Garden: Deal breaker", "3+ bedrooms", "Parking: Wish"] { tab.click(choice) }
  tab.click("Save")
  expect summary(tab) == "14 Orchard Lane suits 10 of 31 households"
  expect calls(second)[6..9] == ["Callum Reid", "Nadia Kerr", "Tom & Jess Whitlock"]
  expect bar_end(tab, "Kerr") == "£480,000"

  second.click("Book Kerr")
  tab.click("Feedback from Kerr")
  tab.click("Save")
  tab.reload()
  expect tab.texts("Time for Kerr") == ["10:00"] and tab.texts(css(".feedback")) == ["Liked it"]
  take_on(tab, "The Old Forge")
  open_file(tab, "Nadia Kerr")
  expect tab.texts(css(".entry dd"))
    == ["£520,000", "Garden", "3+ bedrooms; Parking; Budget £480,000"]
}

test "the form says all that's wrong, goes to the first of it, and keeps what she typed" {
  tab = open_tab("/")
  start_adding(tab)
  fill_in(tab, " \u{a0}", "ex-directory", "lots", budget: "less")
  tab.click("Study: Wish")
  tab.click("Save")
  expect tab.texts(role(:alert)) == [
    "Enter their name.",
    "Enter a phone number, with its digits.",
    "Choose their position.",
    "Enter a ceiling from £1,000 to £5,000,000, such as 450k.",
    "Enter a budget from £1,000 to £5,000,000, such as 450k, or leave it blank.",
  ]
  expect tab.is_focused("Name") and tab.value("Ceiling") == "lots" and tab.is_checked("Study: Wish")

  fill_in(tab, "Ann Lee", "1", "400k", budget: "400001")
  tab.click("Save")
  expect tab.texts(role(:alert))
    == ["Choose their position.", "The budget can't be above the ceiling."]

  tab.type("Position", "Cash buyer")
  tab.click("Save")
  expect tab.texts(role(:alert)) == ["The budget can't be above the ceiling."]
  expect tab.is_focused("Budget") and tab.stored(:unsent, "desk") is none

  tab.type("Budget", "400000")
  tab.press("enter")
  expect tab.is_visible("Register (31)") and tab.count(css("dialog")) == 0
}

test "a new buyer's position starts blank, and the form isn't saved until she chooses one" {
  set_time_limit(120s)
  tab = open_tab("/")
  start_adding(tab)
  expect tab.value("Position") == ""
  fill_in(tab, "Nadia Kerr", "07700 900500", "£520,000")
  tab.click("Save")
  expect tab.texts(role(:alert)) == ["Choose their position."] and tab.is_focused("Position")
  expect ["Name", "Phone", "Ceiling"].map(field => tab.value(field))
    == ["Nadia Kerr", "07700 900500", "£520,000"]
  expect tab.count(css(".register tbody .file-link")) == 30 and tab.stored(:unsent, "desk") is none

  tab.type("Position", "Renting")
  tab.click("Save")
  expect summary(tab) == "14 Orchard Lane suits 10 of 31 households"
  open_file(tab, "Nadia Kerr")
  expect tab.texts(css(".entry p")) == ["Nadia Kerr, 07700 900500. Renting."]
}

test "a phone that another household has isn't accepted, and its owner is named, however it's written" {
  (phone, owner) = each(
    ("07700900436", "Eleanor Voss"),
    ("(07700) 900-806", "Priya & Dev Nair"),
    ("０１２ 3", "Ann Lee"),
  )
  tab = open_tab("/")
  add_buyer(tab, "Ann Lee", "0123")
  start_adding(tab)
  fill_in(tab, "Morag Reid", phone, "470k")
  tab.type("Position", "Cash buyer")
  tab.click("Save")
  expect tab.texts(role(:alert)) == ["That's already the number of {owner}."]
  expect tab.value("Name") == "Morag Reid" and tab.value("Phone") == phone
  expect tab.is_visible("Register (31)")
}

test "choosing makes a wish, Neither clears it, and a point with nothing chosen isn't saved" {
  tab = open_tab("/")
  start_adding(tab)
  fill_in(tab, "  Ann   Lee ", "0123", "400k")
  tab.type("Position", "Cash buyer")
  for choice in ["Riverside", "Old Town", "Flat", "2+ bedrooms"] { tab.click(choice) }
  expect tab.is_checked("Areas: Wish") and tab.count(css(".unchosen")) == 0
  for choice in ["Areas: Deal breaker", "Types: Neither", "Types: Deal breaker", "4+ bedrooms"] {
    tab.click(choice)
  }

  expect not tab.is_checked("Flat") and tab.is_visible("Nothing is chosen yet, so any will do.")
  tab.click("Save")
  open_file(tab, "Ann Lee")
  expect tab.texts(css(".entry dd")) == ["£400,000", "Old Town or Riverside", "4+ bedrooms"]
}

test "two tabs that each add a buyer add two households, but not with one phone" {
  (first, second) = (open_tab("/"), open_tab("/"))
  start_adding(first)
  fill_in(first, "Ann Lee", "0123", "470k")
  first.type("Position", "Cash buyer")
  add_buyer(second, "Bob Cole", "0123")
  first.click("Save")
  expect first.texts(role(:alert)) == ["That's already the number of Bob Cole."]
  first.type("Phone", "0124")
  first.click("Save")
  expect summary(second) == "14 Orchard Lane suits 11 of 32 households"
}

test "the form fits a phone, with Save in reach" {
  tab = open_tab("/")
  tab.resize(320, 640)
  start_adding(tab)
  tab.click("Save")
  expect not tab.overflows_horizontally(css("dialog"))
  (form, save) = (tab.bounding_box(css("dialog")), tab.bounding_box("Save"))
  expect form.x >= 0.0 and form.x + form.width <= 320.0 and save.y + save.height <= 640.0
}

test "a lower ceiling needs a budget within it, and then flags the booking that it rules out" {
  tab = open_tab("/")
  tab.click("Book Voss")
  change_entry(tab, "Eleanor Voss", "Ceiling", "£445,000")
  expect tab.texts(role(:alert)) == ["The budget can't be above the ceiling."]
  expect tab.value("Budget") == "£550,000"
  tab.type("Budget", "£440,000")
  tab.click("Save")
  expect tab.texts(css("dialog .verdict")) == ["Above their ceiling of £445,000."]

  close_file(tab)
  expect summary(tab) == "14 Orchard Lane suits 8 of 30 households"
  expect bar_end(tab, "Voss") == "£445,000" and tab.texts("Time for Voss") == ["10:00"]
  expect tab.texts(css(".lapse")) == ["No longer suits. Above their ceiling of £445,000."]
  expect tab.is_visible("The most that can fill Saturday is £445,000")
}

test "the form starts from the entry, and a wish can become a deal breaker or be dropped" {
  tab = open_tab("/")
  open_file(tab, "Yusuf Demir")
  tab.click("Change the entry for Yusuf Demir")
  expect tab.value("Phone") == "07700 900477" and tab.value("Position") == "sale_agreed"
  for choice in ["3+ bedrooms", "Bedrooms: Deal breaker", "Northfield", "Garden: Wish"] {
    expect tab.is_checked(choice)
  }

  for choice in ["Areas: Deal breaker", "Garden: Neither"] { tab.click(choice) }
  tab.type("Budget", "")
  tab.type("Position", "Renting")
  tab.click("Save")
  expect tab.texts(css(".entry p, .entry dd")) == [
    "Yusuf Demir, 07700 900477. Renting.",
    "£470,000",
    "3+ bedrooms; Northfield or Station Quarter",
    "None",
  ]
  expect bar_end(tab, "Demir") is none
}

test "a form that was open in one tab undoes nothing that another has saved" {
  (first, second) = (open_tab("/"), open_tab("/"))
  open_file(first, "Ingrid Solberg")
  first.click("Change the entry for Ingrid Solberg")
  first.type("Name", "Ingrid Berg")
  first.click("Study: Wish")
  change_entry(second, "Ingrid Solberg", "Budget", "400k")
  first.click("Save")
  expect second.texts(css(".entry b, .entry dd")) == [
    "Ingrid Berg",
    "£525,000",
    "None",
    "Garden; Quiet street; Good repair; Budget £400,000; Study",
  ]
}

test "two tabs can't between them put a budget above its ceiling" {
  (first, second) = (open_tab("/"), open_tab("/"))
  open_file(first, "Ingrid Solberg")
  first.click("Change the entry for Ingrid Solberg")
  first.type("Ceiling", "500k")
  change_entry(second, "Ingrid Solberg", "Budget", "510k")
  first.click("Save")
  expect first.texts(role(:alert)) == ["The budget can't be above the ceiling."]
}
