import test_tabs { css, open_tab }
import ./steps { calls }

with test_tabs

test "the first house's call list is in order, with each household's limit and position" {
  expected = [
    ("Eleanor Voss", "£600,000", "Cash buyer"),
    ("Margaret Ellery", "£540,000", "Cash buyer"),
    ("Sofia Marchetti", "£510,000", "Cash buyer"),
    ("Ingrid Solberg", "£525,000", "Renting"),
    ("Priya & Dev Nair", "£500,000", "Must sell first: sale agreed"),
    ("Hannah Brandt & Alex Moreau", "£480,000", "Must sell first: on the market"),
    ("Callum Reid", "£475,000", "Must sell first: not yet listed"),
    ("Tom & Jess Whitlock", "£460,000", "First-time buyer"),
    ("Yusuf Demir", "£450,000", "Must sell first: sale agreed"),
  ]
  tab = open_tab("/")
  expect calls(tab) == expected.map(row => Text(row.0))
  expect tab.texts(css(".call .limit b")) == expected.map(row => Text(row.1))
  expect tab.texts(css(".call .position")) == expected.map(row => Text(row.2))
  expect tab.count(css(".call .position.warning")) == 4
}

test "every match is explained" {
  tab = open_tab("/")
  expect tab.texts(css(".call .verdict")) == [
    "Forgiven in past offers: no parking.",
    "Forgiven in past offers: in Riverside; no study.",
    "Forgiven in past offers: no study; £30,000 over budget.",
    "It has everything that they asked for.",
    "Forgiven in past offers: only 3 bedrooms; no parking.",
    "It has everything that they asked for.",
    "Forgiven in past offers: a semi; no parking.",
    "One compromise: £10,000 over budget.",
    "One compromise: in Riverside.",
  ]
}

test "a couple's card has both partners' needs, and the lower ceiling" {
  tab = open_tab("/")
  expect tab.texts(css(".call:nth-child(8) .chip")) == [
    "Quiet street (met, and never loosened)",
    "3+ bedrooms (met)",
    "Garden (met)",
    "Budget £440,000 (a compromise)",
    "Ceiling £460,000 (met, and never loosened)",
  ]
}

test "a price that's exactly the ceiling meets it" {
  tab = open_tab("/")
  tab.type("Price slider", "600000")
  expect tab.texts(css(".call .chip:last-child")) == ["Ceiling £600,000 (met, and never loosened)"]
}

test "what a padlock means can be read without a pointer" {
  tab = open_tab("/")
  expect tab.texts(css(".marks li")).has("Never loosened")
}
