import test_tabs { css, open_tab }

with test_tabs

test "it names who was added and ruled out by their viewings, at this price" {
  tab = open_tab("/")
  expect tab.texts(css(".difference p")) == [
    "At this price, past viewings add Ellery, Marchetti, Nair, Reid",
    "At this price, past viewings rule out Adeyemi, Pickering, Okafor, Calloway",
  ]
  tab.type("Price slider", "555000")
  expect tab.texts(css(".difference p"))
    == ["At this price, past viewings add Voss", "At this price, past viewings rule out Okafor"]
  tab.type("Price slider", "601000")
  expect tab.count(css(".difference")) == 0
}
