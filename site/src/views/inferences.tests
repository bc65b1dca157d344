import test_tabs { BrowserTab, css, open_tab }
import ./steps { bar_end, book_and_turn_down, calls, change_address, is_called, take_on, turn_down }

with test_tabs

fn open_inferences(tab: BrowserTab) { tab.click(css("[role=tab]:nth-child(2)")) }

test "a card cites the viewing behind each inference" {
  tab = open_tab("/")
  expect tab.texts(css(".call:nth-child(3) .statement"))
    == ["Will do without a study", "Will stretch to £472,000"]
  expect tab.texts(css(".call:nth-child(3) .lesson:first-child .citation"))
    == ["17 Abbey Street, 17 Oct 2026. Offered £472,000. Worth stretching for those cornices."]
}

test "every inference in the register has a citation and a switch that works" {
  tab = open_tab("/")
  open_inferences(tab)
  total = tab.count(css(".lesson"))
  expect tab.is_visible("Inferences ({total})")
  expect tab.count(css(".lesson:has(.citation)")) == total
  for household in 1..=tab.count(css(".household")) {
    card = ".household:nth-child({household})"
    for lesson in 1..=tab.count(css("{card} .lesson")) {
      tab.click(css("{card} .lesson:nth-child({lesson}) input"))
    }
  }

  expect tab.count(css(".lesson.off")) == total

  // On stated wishes alone, four households are lost and four others come back.
  tab.click("Call list (9)")
  expect calls(tab).sorted() == [
    "Ben & Grace Okafor",
    "Eleanor Voss",
    "Femi Adeyemi",
    "George Pickering",
    "Hannah Brandt & Alex Moreau",
    "Ingrid Solberg",
    "Ruth Calloway",
    "Tom & Jess Whitlock",
    "Yusuf Demir",
  ]

  open_inferences(tab)
  tab.click("Switch all back on")
  expect tab.count(css(".lesson.off")) == 0 and tab.is_disabled("Switch all back on")
}

test "a switch that takes a card off the list can be undone" {
  tab = open_tab("/")
  tab.click("Nair: Will take 3 bedrooms")
  expect is_called(tab, "Priya & Dev Nair") and not tab.is_visible("Undo")
  tab.click("Nair: Will do without parking")
  expect not is_called(tab, "Priya & Dev Nair")
  expect tab.is_visible("That takes Priya & Dev Nair off the call list.")
  tab.click("Undo")
  expect tab.is_checked("Nair: Will do without parking")
  expect not tab.is_checked("Nair: Will take 3 bedrooms")
}

test "a switch stays off after a reload" {
  tab = open_tab("/")
  open_inferences(tab)
  expect tab.is_visible("Will stretch to their ceiling of £440,000, and no further")
  tab.click("Adeyemi: Needs parking")
  tab.reload()
  expect is_called(tab, "Femi Adeyemi")
}

test "switching the inferences back on keeps the feedback" {
  tab = open_tab("/")
  book_and_turn_down(tab, "Solberg", "No study")
  tab.click("Voss: Will do without parking")
  tab.click("Inferences (27)")
  tab.click("Switch all back on")
  expect tab.texts(css(".feedback")) == ["Turned it down: no study"]
}

test "a tightened wish cites both rejections, and the badges follow the call list" {
  tab = open_tab("/")
  open_inferences(tab)
  expect tab.texts(css(".household:nth-child(3) .citation")) == [
    "4 Mill Lane, 19 Sep 2026. Turned it down: no parking. We circled for ten minutes.",
    "17 Abbey Street, 24 Oct 2026. Turned it down: no parking. Not with a baby and the shopping.",
  ]
  expect tab.texts(css(".household:has(.badge) h3"))
    == ["Priya & Dev Nair", "Margaret Ellery", "Callum Reid", "Sofia Marchetti", "Eleanor Voss"]
}

// Marchetti's budget is £420,000, and she has offered £472,000. This ends next door to the house
// that she turned down, so that only what's inferred moves her bar.
fn after_marchetti_turns_down(first_price: Str, second_price: Str) -> BrowserTab {
  tab = open_tab("/")
  for (price, next) in [(first_price, "The Old Forge"), (second_price, "14 Orchard Lane")] {
    tab.type("Asking price", price)
    book_and_turn_down(tab, "Marchetti", "Too expensive")
    take_on(tab, next)
  }

  change_address(tab, "16 Orchard Lane")
  tab.click("Another house")
  tab
}

test "rejections above an offer stop a budget at that offer, and each inference has its switch" {
  tab = after_marchetti_turns_down("505k", "505k")
  expect bar_end(tab, "Marchetti") == "£472,000" and tab.is_visible("Inferences (28)")
  expect tab.is_visible("Learned about Marchetti: Won't go over £472,000.")

  tab.click(css(".rung button", text: "Marchetti"))
  expect tab.texts(css("dialog .statement"))
    == ["Will do without a study", "Will stretch to £472,000", "Won't go over £472,000"]
  expect tab.texts(css("dialog .lesson:nth-child(2) .citation b")) == ["17 Abbey Street"]
  expect tab.texts(css("dialog .lesson:nth-child(3) .citation b"))
    == ["14 Orchard Lane", "The Old Forge"]
  expect tab.texts(css("dialog .verdict"))
    == ["Forgiven in past offers: no study; £30,000 over budget."]
  expect tab.texts(css("dialog .chip")).has("Budget £420,000 (missed, but accepted before)")

  tab.click(css("dialog .lesson:nth-child(2) input"))
  expect bar_end(tab, "Marchetti") == "£420,000"
  expect tab.texts(css("dialog .statement"))[2] == "Won't go over £420,000"
  expect tab.texts(css("dialog .chip")).has("Budget £420,000 (rules it out)")

  tab.click(css("dialog .lesson:nth-child(2) input"))
  tab.click(css("dialog .lesson:nth-child(3) input"))
  expect bar_end(tab, "Marchetti") == "£510,000"
}

test "it takes two rejections that an offer would have excused to undo it" {
  (first, second, end, count) =
    each(("472k", "472k", "£420,000", 27), ("450k", "505k", "£472,000", 28))
  tab = after_marchetti_turns_down(first, second)
  expect bar_end(tab, "Marchetti") == Text(end) and tab.is_visible("Inferences ({count})")
}

test "turning down two bedrooms doesn't undo an offer on three" {
  tab = open_tab("/")
  take_on(tab, "21 Meadow Close")
  book_and_turn_down(tab, "Nair", "Too few bedrooms")
  take_on(tab, "The Old Forge")
  tab.type("Asking price", "450k")
  tab.click("Book Nair")
  tab.click("2 bedrooms")
  turn_down(tab, "Nair", "Too few bedrooms")

  take_on(tab, "14 Orchard Lane")
  expect bar_end(tab, "Nair") == "£500,000" and tab.is_checked("Nair: Needs at least 3 bedrooms")
  take_on(tab, "21 Meadow Close")
  expect bar_end(tab, "Nair") is none
}
