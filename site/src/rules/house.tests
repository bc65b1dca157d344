import random { Rng }
import ./fixtures { semi }

test "a price is read in the ways that agents write it" {
  for typed in ["450000", "450,000", " £450,000 ", "450k", "£450K"] {
    expect parse_price(typed) == 450_000
  }

  expect parse_price("1k") == 1000
  expect parse_price("5,000,000") == 5_000_000
}

test "what can't be the price of a house isn't read" {
  for typed in ["", "£", "k", "lots", "450", "-450000", "5000001", "9223372036854775807k"] {
    expect parse_price(typed) is none
  }
}

test "setting a feature leaves the others alone" (
  house: House,
  feature: Feature,
  is_present: Bool,
) {
  var changed = copy house
  changed.set_feature(feature, is_present)
  for each in Feature.all {
    expect changed.has(each) == if each == feature { is_present } else { house.has(each) }
  }
}

test "an address is the same however it's typed, and whatever the house's details" (house: House) {
  for (first, second) in [
    ("14 Orchard Lane", "14 Orchard Lane"),
    ("14 Orchard Lane", " 14, ORCHARD  lane."),
    ("2 St. Anne's Road", "2 St Anne's Road"),
    ("Tŷ Gwyn", "TŶ GWYN"),
    ("", "  "),
  ] {
    expect semi(address: first).is_same_as(House { ..house, address: second })
  }
}

test "houses that are alike in all but their address are different houses" {
  for (first, second) in [
    ("14 Orchard Lane", "15 Orchard Lane"),
    ("14 Orchard Lane", "14a Orchard Lane"),
    ("14 Orchard Lane", "14 Orchard Close"),
    ("14 Orchard Lane", "14 Orchard Ln"),
    ("AL1 2BC", "AL12BC"),
    ("Flat 1, 12 High Street", "Flat 11, 2 High Street"),
    ("14 Orchard Lane", ""),
  ] {
    expect not semi(address: first).is_same_as(semi(address: second))
  }
}

// What an address says, apart from how it's typed. Two numbers in a row have a gap between them.
type Part = one | two | twelve | letter_a | letter_y | apostrophe | hyphen

fn Part.is_number(self) -> Bool { self is :one | :two | :twelve }

fn Part.spellings(self) -> List<Str> {
  match self {
    :one => ["1"]
    :two => ["2"]
    :twelve => ["12"]
    :letter_a => ["a", "A"]
    :letter_y => ["ŷ", "Ŷ", "y\u{302}"]
    :apostrophe => ["'", "’", "‘"]
    :hyphen => ["-"]
  }
}

const gaps = [
  " ",
  ",",
  ".",
  "\t",
  "\n",
  "\u{a0}",
  "\u{2003}",
  "\u{2009}",
  "\u{200b}",
  "\u{202f}",
  "\u{3000}",
  "\u{feff}",
]

fn some_gap(edit rng: Rng, least: Int) -> Text {
  List.filled_by(least + rng.below(3), _ => Text(gaps[rng.below(gaps.size)])).join("")
}

fn typed_somehow(parts: [Part], edit rng: Rng) -> House {
  var address = ""
  for at, part in parts {
    parts_numbers = at > 0 and parts[at - 1].is_number() and part.is_number()
    address += some_gap(edit rng, if parts_numbers { 1 } else { 0 })
    address += part.spellings()[rng.below(part.spellings().size)]
  }

  semi(address: address + some_gap(edit rng, 0))
}

fn some_parts(edit rng: Rng) -> List<Part> {
  List.filled_by(rng.below(4), _ => Part.all[rng.below(Part.all.size)])
}

test "two addresses are one exactly when they say the same, however each is typed" (seed: u32) {
  var rng = random.new(seed)
  parts = some_parts(edit rng)
  house = typed_somehow(parts, edit rng)
  expect house.is_same_as(typed_somehow(parts, edit rng))
  expect house.has_address() == not parts.is_empty()
  for _ in 0..200 {
    other = some_parts(edit rng)
    expect house.is_same_as(typed_somehow(other, edit rng)) == (other == parts)
  }
}
