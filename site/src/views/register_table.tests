import test_tabs { css, open_tab }

with test_tabs

test "the register says why each household is off the list" {
  tab = open_tab("/")
  tab.click("Register (30)")
  for (name, standing, why, ceiling) in [
    ("Hugo & Ana Ferreira", "With a deal breaker", "Deal breaker: no parking.", "£505,000"),
    (
      "Zoe Lindqvist",
      "Priced out",
      "Too many compromises: no parking; £15,000 over budget.",
      "£495,000",
    ),
    (
      "Joan Hartley",
      "Ruled out by viewings",
      "They've turned others down for this: stairs to climb.",
      "£400,000",
    ),
    (
      "Arthur Penhale",
      "Too far from wishes",
      "Too many compromises: a semi; in Riverside.",
      "£530,000",
    ),
  ] {
    tab.type("Search the register", name)
    expect tab.texts(css(".register tbody td")) == [name, standing, why, ceiling]
  }
}

test "an offer that broke a deal breaker is shown in the file, and the deal breaker stands" {
  tab = open_tab("/")
  tab.click("Register (30)")
  tab.type("Search the register", "Pryce")
  tab.click("Owen Pryce")
  expect tab.texts(css("dialog .verdict")) == ["Deal breaker: no parking."]
  expect tab.texts(css(".held")) == ["This broke a deal breaker (no parking), which still stands."]
}
