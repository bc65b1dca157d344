import test_tabs { css, open_tab }

with test_tabs

test "the summary accounts for every household" {
  tab = open_tab("/")
  expect tab.texts(css(".summary h2")) == ["14 Orchard Lane suits 9 of 30 households"]
  expect tab.texts(css(".tally li")) == [
    "9 to call",
    "7 priced out",
    "4 ruled out by viewings",
    "5 too far from wishes",
    "5 with a deal breaker",
  ]
  expect tab.count(css(".street i")) == 30
  expect tab.count(css(".street [data-standing=priced_out]")) == 7

  tab.type("Price slider", "501000")
  tab.type("Address", " ")
  expect tab.texts(css(".summary h2")) == ["This house suits 4 of 30 households"]
  expect tab.texts(css(".tally li"))[..2] == ["4 to call", "12 priced out"]
}
