import ./fixtures { semi }

test "a price is read in the ways that agents write it" {
  for typed in ["450000", "450,000", " £450,000 ", "450k", "£450K"] {
    expect parse_price(typed) == 450_000
  }

  expect parse_price("1k") == 1000
  expect parse_price("5,000,000") == 5_000_000
}

test "what can't be the price of a house is refused" {
  for typed in ["", "£", "k", "lots", "450", "-450000", "5000001", "9223372036854775807k"] {
    expect parse_price(typed) is none
  }
}

test "setting a feature leaves the others alone" (
  house: House,
  feature: Feature,
  is_present: Bool,
) {
  var changed = copy house
  changed.set_feature(feature, is_present)
  for each in Feature.all {
    expect changed.has(each) == if each == feature { is_present } else { house.has(each) }
  }
}

test "an address is the same however it's typed, and whatever the house's details" (house: House) {
  for (first, second) in [
    ("14 Orchard Lane", "14 Orchard Lane"),
    ("14 Orchard Lane", " 14, ORCHARD  lane."),
    ("2 St. Anne's Road", "2 St Anne's Road"),
    ("Tŷ Gwyn", "TŶ GWYN"),
    ("", "  "),
  ] {
    expect semi(address: first).is_same_as(House { ..house, address: second })
  }
}

test "houses that are alike in all but their address are different houses" {
  for (first, second) in [
    ("14 Orchard Lane", "15 Orchard Lane"),
    ("14 Orchard Lane", "14a Orchard Lane"),
    ("14 Orchard Lane", "14 Orchard Close"),
    ("Flat 1, 12 High Street", "Flat 11, 2 High Street"),
    ("14 Orchard Lane", ""),
  ] {
    expect not semi(address: first).is_same_as(semi(address: second))
  }
}
