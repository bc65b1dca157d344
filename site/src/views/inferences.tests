import test_tabs { BrowserTab, css, open_tab }

with test_tabs

fn is_called(tab: BrowserTab, name: Str) -> Bool { tab.texts(css(".call h3")).has(name) }

fn open_inferences(tab: BrowserTab) { tab.click(css("[role=tab]:nth-child(2)")) }

test "a card cites the viewing behind each inference" {
  tab = open_tab("/")
  expect tab.texts(css(".call:nth-child(3) .statement"))
    == ["Will do without a study", "Will stretch to £472,000"]
  expect tab.texts(css(".call:nth-child(3) .lesson:first-child .citation"))
    == ["17 Abbey Street, 17 Oct 2026. Offered £472,000. Worth stretching for those cornices."]
}

test "every inference in the register has a citation and a switch that works" {
  tab = open_tab("/")
  open_inferences(tab)
  total = tab.count(css(".lesson"))
  expect tab.is_visible("Inferences ({total})")
  expect tab.count(css(".lesson:has(.citation)")) == total
  for household in 1..=tab.count(css(".household")) {
    card = ".household:nth-child({household})"
    for lesson in 1..=tab.count(css("{card} .lesson")) {
      tab.click(css("{card} .lesson:nth-child({lesson}) input"))
    }
  }

  expect tab.count(css(".lesson.off")) == total

  // On stated wishes alone, four households are lost and four others come back.
  tab.click("Call list (9)")
  expect tab.texts(css(".call h3")).sorted() == [
    "Ben & Grace Okafor",
    "Eleanor Voss",
    "Femi Adeyemi",
    "George Pickering",
    "Hannah Brandt & Alex Moreau",
    "Ingrid Solberg",
    "Ruth Calloway",
    "Tom & Jess Whitlock",
    "Yusuf Demir",
  ]

  open_inferences(tab)
  tab.click("Switch all back on")
  expect tab.count(css(".lesson.off")) == 0 and tab.is_disabled("Switch all back on")
}

test "a switch that takes a card off the list can be undone" {
  tab = open_tab("/")
  tab.click("Nair: Will take 3 bedrooms")
  expect is_called(tab, "Priya & Dev Nair") and not tab.is_visible("Undo")
  tab.click("Nair: Will do without parking")
  expect not is_called(tab, "Priya & Dev Nair")
  expect tab.is_visible("That takes Priya & Dev Nair off the call list.")
  tab.click("Undo")
  expect tab.is_checked("Nair: Will do without parking")
  expect not tab.is_checked("Nair: Will take 3 bedrooms")
}

test "a switch stays off after a reload" {
  tab = open_tab("/")
  open_inferences(tab)
  expect tab.is_visible("Will stretch to their ceiling of £440,000, and no further")
  tab.click("Adeyemi: Needs parking")
  tab.reload()
  expect is_called(tab, "Femi Adeyemi")
}

test "a tightened wish cites both rejections, and the badges follow the call list" {
  tab = open_tab("/")
  open_inferences(tab)
  expect tab.texts(css(".household:nth-child(3) .citation")) == [
    "4 Mill Lane, 19 Sep 2026. Turned it down: no parking. We circled for ten minutes.",
    "17 Abbey Street, 24 Oct 2026. Turned it down: no parking. Not with a baby and the shopping.",
  ]
  expect tab.texts(css(".household:has(.badge) h3"))
    == ["Priya & Dev Nair", "Margaret Ellery", "Callum Reid", "Sofia Marchetti", "Eleanor Voss"]
}
