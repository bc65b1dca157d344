// A double click on anything that closes a dialog does just what one click does.
import test_tabs { BrowserTab, css, open_tab }
import ./views/steps { summary }

with test_tabs

test "a listing that's double-clicked over the slider comes in at its own price" {
  (address, price, count) =
    each(("The Old Forge", "£495,000", 11), ("8 Signal House", "£255,000", 6))
  tab = open_tab("/")
  tab.resize(1400, 900)
  tab.click("Take on another house")
  box = tab.bounding_box(address)
  tab.point_at(
    address,
    if address == "The Old Forge" { 930.0 - box.x } else { box.width / 2.0 },
    310.0 - box.y,
  )
  tab.double_click(address)
  for _ in 0..2 {
    expect tab.value("Asking price") == price
    expect summary(tab) == "{address} suits {count} of 30 households"
    tab.reload()
  }
}
