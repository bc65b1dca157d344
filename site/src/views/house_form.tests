import test_tabs { open_tab }
import ./steps { is_called }

with test_tabs

test "each detail of the house changes who is called" {
  tab = open_tab("/")
  expect not is_called(tab, "Femi Adeyemi")
  tab.click("Parking")
  expect is_called(tab, "Femi Adeyemi")

  expect not is_called(tab, "Ben & Grace Okafor")
  tab.click("4 bedrooms")
  expect is_called(tab, "Ben & Grace Okafor")

  expect not is_called(tab, "Ruth Calloway")
  tab.type("Area", "Old Town")
  expect is_called(tab, "Ruth Calloway")

  expect not is_called(tab, "Arthur Penhale")
  tab.type("Type", "Cottage")
  expect is_called(tab, "Arthur Penhale")

  expect is_called(tab, "Eleanor Voss")
  tab.click("Quiet street")
  expect not is_called(tab, "Eleanor Voss")
}

test "the house is still there after a reload" {
  tab = open_tab("/")
  tab.type("Address", "2 New Street")
  tab.click("Garden")
  tab.reload()
  expect tab.value("Address") == "2 New Street"
  expect not tab.is_checked("Garden") and tab.is_checked("Period character")
}

test "a tab that missed another's save changes one detail, and keeps the rest of that save" {
  tab = open_tab("/")
  tab.click("Study")
  saved = tab.stored(:unsent, "desk") else panic("the work is saved")
  tab.store(:unsent, "desk", saved.replace("14 Orchard Lane", "2 New Street"), is_heard: false)
  tab.click("Parking")
  expect tab.value("Address") == "2 New Street" and tab.is_checked("Parking")
}
