import random
import test_tabs { BrowserTab, css, open_tab }
import ./steps { booked, log_feedback }

with test_tabs

const limits = [
  ("Voss", 600),
  ("Ellery", 540),
  ("Solberg", 525),
  ("Marchetti", 510),
  ("Nair", 500),
  ("Brandt & Moreau", 480),
  ("Reid", 475),
  ("Whitlock", 460),
  ("Demir", 450),
  ("Novak", 440),
  ("Lindqvist", 435),
  ("Pickering", 430),
  ("Rahman", 415),
  ("Achebe", 382),
  ("Doyle", 270),
  ("Tanaka", 250),
]

fn ask(tab: BrowserTab, typed: Str) {
  tab.type("Asking price", typed)
  tab.press_in("Asking price", "enter")
}

test "each household is in at the price that its bar gives, and out at a pound more" {
  set_time_limit(120s)
  tab = open_tab("/")
  expect tab.texts(css(".rung .name")) == limits.map(row => Text(row.0))
  expect tab.texts(css(".rung .amount")) == limits.map(row => "£{row.1},000")
  for at, (_, thousands) in limits {
    ask(tab, "{thousands}000")
    expect tab.count(css(".call")) == at + 1 and tab.count(css(".rung:not(.out)")) == at + 1
    ask(tab, "{thousands}001")
    expect tab.count(css(".call")) == at and tab.count(css(".rung:not(.out)")) == at
  }
}

test "the bars and the price line are drawn to the scale" {
  tab = open_tab("/")
  expect tab.texts(css(".scale span")) == ["200k", "300k", "400k", "500k", "600k", "700k"]
  for (part, style) in [
    (".asking-line", "left: 50%;"),
    (".rung:nth-child(2) .stated", "width: 0%;"),  // Ellery is in only because of her offer.
    (".rung:nth-child(2) .gained", "width: 68%;"),
    (".rung:nth-child(4) .stated", "width: 44%;"),   // Marchetti would stop at £420,000,
    (".rung:nth-child(4) .gained", "width: 18%;"),   // but her offer takes her to £510,000.
    (".rung:nth-child(12) .stated", "width: 46%;"),  // Pickering stops at £430,000,
    (".rung:nth-child(12) .lost", "width: 12%;"),    // though his ceiling is £490,000.
  ] {
    expect tab.attribute(css(part), "style") == style
  }
}

test "the slider, the field and the nearest thresholds follow each other" {
  tab = open_tab("/")
  tab.type("Price slider", "490000")
  expect tab.value("Asking price") == "£490,000"
  expect tab.texts(css(".threshold")) == [
    "Come down to £480,000 to add Brandt & Moreau",
    "Go above £500,000 and lose Nair",
    "The most that can fill Saturday is £480,000",
  ]
  tab.click("Come down to £480,000 to add Brandt & Moreau")
  expect tab.value("Price slider") == "480000" and tab.count(css(".call")) == 6
}

test "a price that can't be read is pointed out, and changes nothing" {
  tab = open_tab("/")
  ask(tab, "half a million")
  expect tab.has_text(css(".problem"), "It's still £450,000.") and tab.count(css(".call")) == 9
  expect tab.value("Asking price") == "half a million"
  tab.type("Price slider", "460000")
  expect tab.count(css(".problem")) == 0 and tab.value("Asking price") == "£460,000"
}

test "a price takes effect as it's typed, and is tidied when the field is left" {
  tab = open_tab("/")
  tab.type("Asking price", "53")
  expect tab.count(css(".problem")) == 0 and tab.count(css(".call")) == 9
  tab.type("Asking price", "530k")
  expect tab.value("Asking price") == "530k" and tab.count(css(".call")) == 2
  tab.click("Call list (2)")
  expect tab.value("Asking price") == "£530,000"
}

test "a price beyond the slider's end is kept" {
  tab = open_tab("/")
  ask(tab, "2000k")
  tab.click("Parking")
  expect tab.value("Asking price") == "£2,000,000"
  expect tab.is_visible("Nobody on the register suits this house at this price.")
}

test "each bar's tip says what happens a pound past its end" {
  tab = open_tab("/")
  expect tab.attribute(css(".rung:nth-child(1)"), "data-tip")
    == "At £600,001: Above their ceiling of £600,000."
  expect tab.attribute(css(".rung:nth-child(11)"), "data-tip")
    == "At £435,001: Too many compromises: no parking; £1 over budget."
}

fn fill_price(tab: BrowserTab) -> List<Text> {
  tab.texts(css(".threshold")).filter_map(
    text => text.strip_prefix("The most that can fill Saturday is ").map(price => Text(price))
  )
}

test "the most that can fill Saturday leaves out someone who has seen the house and gone" {
  tab = open_tab("/")
  tab.click("Book Solberg")
  log_feedback(tab, "Solberg", each("Liked it", "Turned it down"))
  expect fill_price(tab) == ["£480,000"]  // She still holds her slot.
  tab.click("Cancel Solberg")
  expect fill_price(tab) == ["£475,000"]

  ask(tab, "475001")
  tab.click("Fill from the call list")
  expect tab.is_visible("5 of 6 booked")
  tab.click("The most that can fill Saturday is £475,000")
  tab.click("Fill from the call list")
  expect tab.is_visible("6 of 6 booked") and tab.count(css(".lapse")) == 0
}

test "the most that can fill Saturday prices out nobody who is still to come" {
  tab = open_tab("/")
  tab.click("Book Demir")
  expect fill_price(tab) == ["£450,000"]
  log_feedback(tab, "Demir", "Turned it down")
  expect fill_price(tab) == ["£500,000"]

  // No price would now suit Marchetti.
  tab.click("Book Marchetti")
  tab.click("Period character")
  expect fill_price(tab) == []
}

test "no price is offered for filling Saturday once all six have come" {
  tab = open_tab("/")
  tab.click("Fill from the call list")
  for name in booked(tab) {
    expect fill_price(tab).size == 1
    log_feedback(tab, name, "Turned it down")
  }

  expect fill_price(tab) == []
}

test "a price that can't be read changes nothing, though it was typed a key at a time" {
  tab = open_tab("/")
  steps = each(
    "£450,00 £450,0 £450, £450 £45 £4 £44 £447 £447. £447.5 £447.5k",
    "6 60 600 6000 60000 600000 6000000",
  )
  for text in steps.words() { tab.type("Asking price", text) }
  tab.press_in("Asking price", "enter")
  expect tab.texts(css(".problem"))
    == ["Enter a price from £1,000 to £5,000,000, such as 450k. It's still £450,000."]
  expect tab.count(css(".call")) == 9
}

test "after any keys, the price is what the field says, or else what it was before the typing" {
  var rng = random.new(each(0..4))
  tab = open_tab("/")
  var settled: Price = 450_000, text = "£450,000"
  for _ in 0..40 {
    match rng.below(12) {
      0 => {
        settled = 250_000 + 1000 * rng.below(400)
        tab.type("Price slider", "{settled}")
        text = tab.value("Asking price")
      }
      1 => {
        settled = parse_price(text) else settled
        tab.press_in("Asking price", "enter")
        text = tab.value("Asking price")
      }
      key => {
        text = if key < 8 {
          Text(text.first_bytes(max(text.size - 1, 0)))
        } else {
          text + ["0", "5", "k", "."][key - 8]
        }

        tab.type("Asking price", text)
      }
    }

    expect tab.value("Asking price") == text
    shown = tab.attribute("Price slider", "aria-valuetext") else panic("the slider says its price")
    expect shown.starts_with("{pounds(parse_price(text) else settled)}, ")
  }
}

test "households that drop away at the same price are named together" {
  tab = open_tab("/")
  tab.click("Step-free")
  ask(tab, "400000")
  expect tab.is_visible("Go above £400,000 and lose Frost, Hartley")
  ask(tab, "400001")
  expect tab.is_visible("Come down to £400,000 to add Frost, Hartley")
}
