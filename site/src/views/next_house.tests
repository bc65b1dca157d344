import test_tabs { css, open_tab }
import ./steps { booked, calls, take_on }

with test_tabs

test "taking on another house replaces the details and the calls, and keeps the switches" {
  tab = open_tab("/")
  tab.click("Voss: Will do without parking")
  tab.click("Take on another house")
  tab.click("3 Larch Rise")
  expect tab.value("Address") == "3 Larch Rise" and tab.is_checked("Study")
  expect calls(tab) == ["Owen Pryce", "Marcus Bell", "Lucy Ashworth"]

  tab.click("Take on another house")
  tab.click("14 Orchard Lane")
  expect not tab.is_checked("Voss: Will do without parking")
}

test "cancelling leaves the house alone, and a blank one starts empty" {
  tab = open_tab("/")
  tab.click("Take on another house")
  tab.click("Cancel")
  expect tab.value("Address") == "14 Orchard Lane"
  tab.click("Take on another house")
  tab.click("Enter one yourself")
  expect tab.value("Address") == "" and not tab.is_checked("Garden")
}

test "the drawing follows the form" {
  tab = open_tab("/")
  for (box, part) in [
    ("Parking", ".car"), ("Study", ".study"), ("Quiet street", ".bus"),
    ("Good repair", ".scaffold"), ("No flood risk", ".flood"),
  ] {
    expect tab.count(css(part)) == 0
    tab.click(box)
    expect tab.count(css(part)) == 1
  }

  expect tab.count(css(".neighbour")) == 1
  tab.type("Type", "Terrace")
  expect tab.count(css(".neighbour")) == 2
}

test "there's a warning before her details are cleared, and the refusals that have no address" {
  (address, lost) = each(
    ("2 New Street", "the details and price for 2 New Street"),
    ("", "the 1 refusal and the details and price for This house"),
  )

  tab = open_tab("/")
  tab.type("Address", address)
  tab.click("Not interested: Voss")
  tab.click("Take on another house")
  expect tab.texts(css("dialog .warning")) == ["Choosing one clears {lost}."]

  tab.click("14 Orchard Lane")
  tab.type("Address", address)
  expect tab.is_visible("Ask Voss again") == (address != "")
}

test "the warning shows exactly when taking on the same listing would lose something" {
  tab = open_tab("/")
  match each(0..=8) {
    0 => {}
    1 => tab.type("Address", "2 New Street")
    2 => tab.type("Area", "Old Town")
    3 => tab.type("Type", "Cottage")
    4 => tab.click("4 bedrooms")
    5 => tab.click("Study")
    6 => tab.type("Price slider", "400000")
    7 => tab.click("Book Voss")
    else => tab.click("Not interested: Voss")
  }

  tab.click("Voss: Will do without parking")
  before = tab.screen()
  tab.click("Take on another house")
  was_warned = tab.count(css("dialog .warning")) == 1
  tab.click("14 Orchard Lane")
  expect was_warned == (tab.screen() != before)
}

test "a refusal stays with its address until she asks again" {
  tab = open_tab("/")
  tab.click("Not interested: Voss")
  take_on(tab, "The Old Forge")
  tab.click("Book Voss")
  tab.reload()
  take_on(tab, "14 Orchard Lane")
  tab.click("Fill from the call list")
  expect booked(tab) == ["Ellery", "Marchetti", "Solberg", "Nair", "Brandt & Moreau", "Reid"]
  expect tab.texts(css(".call:first-child .outcome > *")) == ["Not interested", "Ask again"]

  tab.click("Ask Voss again")
  take_on(tab, "14 Orchard Lane")
  tab.click("Fill from the call list")
  expect booked(tab)[0] == "Voss"
}
