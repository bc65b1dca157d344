import test_tabs { BrowserTab, css, open_tab, role }
import ./steps { bar_end, close_file, fill_in, open_file, summary }

with test_tabs

fn start_partner(tab: BrowserTab, name: Str) {
  open_file(tab, name)
  tab.click("Add a partner")
}

fn remove_partner(tab: BrowserTab, name: Str) {
  tab.click("Remove {name}")
  tab.click(css(".confirm .danger"))
}

test "a partner joins the household, and their two budgets are one wish" {
  tab = open_tab("/")
  start_partner(tab, "Ingrid Solberg")
  fill_in(tab, "Jon Solberg", "07700 900518", "505k", budget: "440k")
  tab.type("Position", "Must sell first: on the market")
  tab.click("Save")
  expect tab.texts(css(".entry dd:last-child"))
    == ["Garden; Quiet street; Good repair; Budget £495,000", "Budget £440,000"]
  expect tab.count("Add a partner") == 0

  close_file(tab)
  expect bar_end(tab, "Solberg") == "£505,000"
  tab.type("Asking price", "500k")
  expect summary(tab) == "14 Orchard Lane suits 5 of 30 households"
  expect tab.texts(css(".call:nth-child(5) :is(h3, .position, .verdict)")) == [
    "Ingrid & Jon Solberg",
    "Must sell first: on the market",
    "One compromise: £60,000 over budget.",
  ]
}

test "partners want the areas that they share, or else any that either wants" {
  shares_one = each(false, true)
  tab = open_tab("/")
  start_partner(tab, "Yusuf Demir")
  expect tab.value("Position") == "sale_agreed" and tab.value("Ceiling") == "£470,000"
  tab.type("Name", "Leyla Demir")
  tab.type("Phone", "07700 900502")
  tab.click("Riverside")
  if shares_one { tab.click("Station Quarter") }
  tab.click("Save")

  if shares_one {
    expect tab.texts(css("dialog .need"))[1] == "Station Quarter"
    expect bar_end(tab, "Demir") == "£450,000"
  } else {
    expect tab.texts(css("dialog .verdict")) == ["It has everything that they asked for."]
    expect bar_end(tab, "Demir") == "£470,000"
  }
}

test "when a partner is removed, the other keeps the booking and all the viewings" {
  tab = open_tab("/")
  tab.click("Book Nair")
  open_file(tab, "Priya & Dev Nair")
  tab.click("Remove Priya Nair")
  tab.click(css(".confirm button", text: "Cancel"))
  expect tab.count(css(".entry")) == 2

  remove_partner(tab, "Priya Nair")
  expect tab.is_visible("2 viewings") and tab.count("Remove Dev Nair") == 0
  expect tab.texts(css("dialog .statement")) == ["Will take 3 bedrooms"]

  tab.reload()
  expect tab.texts("Time for Nair") == ["10:00"] and bar_end(tab, "Nair") == "£500,000"
  expect tab.texts(css(".call:has(.confirmed) :is(h3, .phone)")) == ["Dev Nair", "07700 900806"]
  expect tab.is_visible("Inferences (26)")
}

test "a household's refusal outlasts the partner who's removed" {
  tab = open_tab("/")
  tab.click("Not interested: Brandt & Moreau")
  open_file(tab, "Hannah Brandt & Alex Moreau")
  remove_partner(tab, "Hannah Brandt")
  close_file(tab)
  expect tab.is_visible("Ask Moreau again")
}

test "two tabs can't remove both partners" {
  (first, second) = (open_tab("/"), open_tab("/"))
  for tab in [first, second] { open_file(tab, "Priya & Dev Nair") }
  first.click("Remove Dev Nair")
  remove_partner(second, "Priya Nair")
  first.click(css(".confirm .danger"))
  expect first.is_visible(
    "Their partner has been removed in another tab, so this entry has to stay."
  )
  expect first.texts(css(".entry b")) == ["Dev Nair"]
}

test "two tabs can't add two partners" {
  (first, second) = (open_tab("/"), open_tab("/"))
  for tab in [first, second] {
    start_partner(tab, "Ingrid Solberg")
    fill_in(tab, "Jon Solberg", "0123", "505k")
  }

  for tab in [first, second] { tab.click("Save") }
  expect second.texts(role(:alert))
    == ["They've been given a partner in another tab, so this one can't be added."]
  expect first.count(css(".entry")) == 2
}

test "a form is never saved over someone else, whoever another tab has removed or added" {
  (first, second) = (open_tab("/"), open_tab("/"))
  for tab in [first, second] { open_file(tab, "Priya & Dev Nair") }
  first.click("Change the entry for Dev Nair")
  first.type("Name", "Devan Nair")

  removed = each("Priya Nair", "Dev Nair")
  remove_partner(second, removed)
  second.click("Add a partner")
  fill_in(second, "Sam Cole", "0123", "505k")
  second.click("Save")

  first.click("Save")
  if removed == "Dev Nair" {
    expect first.texts(role(:alert)) == ["This entry has been removed in another tab."]
    expect second.texts(css(".entry b")) == ["Priya Nair", "Sam Cole"]
  } else {
    expect second.texts(css(".entry b")) == ["Devan Nair", "Sam Cole"]
  }
}
