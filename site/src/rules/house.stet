// What the agent knows about a house. Its price is kept apart, since that's what she experiments
// with, and since a past viewing has a price of its own.
import json { Json }
import unicode

pub const min_readable_price = 1000
pub const max_price = 5_000_000
pub const max_bedrooms = 6

// Prices are in whole pounds.
pub type Price = Int where 0 <= it <= max_price
pub type Bedrooms = Int where 1 <= it <= max_bedrooms

pub table Area | label: Str {
  old_town     | "Old Town"
  riverside    | "Riverside"
  station      | "Station Quarter"
  northfield   | "Northfield"
  beacon_hill  | "Beacon Hill"
  villages     | "the villages"
}

pub table Kind | label: Str | noun: Str {
  flat         | "Flat"     | "flat"
  terrace      | "Terrace"  | "terrace"
  semi         | "Semi"     | "semi"
  detached     | "Detached" | "detached house"
  bungalow     | "Bungalow" | "bungalow"
  cottage      | "Cottage"  | "cottage"
}

// Each feature is something that a buyer could want, so a drawback is the lack of one.
pub table Feature | label: Str         | lack: Str {
  garden          | "Garden"           | "no garden"
  parking         | "Parking"          | "no parking"
  study           | "Study"            | "no study"
  period          | "Period character" | "no period character"
  step_free       | "Step-free"        | "stairs to climb"
  quiet           | "Quiet street"     | "on a main road"
  ready           | "Good repair"      | "needs work"
  dry             | "No flood risk"    | "in the flood zone"
}

pub data House {
  address: Text,
  area: Area,
  kind: Kind,
  bedrooms: Bedrooms,
  features: List<Feature>,
}

pub House is Json

pub fn House.has(self, feature: Feature) -> Bool { @features.has(feature) }

// A house goes by its address alone, since the agent may change any other detail between two
// viewings. Houses with no address can't be told apart, so they count as one.
pub fn House.is_same_as(self, other: House) -> Bool {
  claim if @address == other.address { result }

  @is_at(other.address)
}

pub fn House.is_at(self, address: Str) -> Bool { address_key(@address) == address_key(address) }

pub fn House.has_address(self) -> Bool { address_key(@address) != "" }

// Capitals and the shape of an apostrophe don't make another address. Nor does a gap, unless it
// parts two digits, as in "Flat 1, 14".
fn address_key(address: Str) -> Text {
  var key = "", follows_digit = false, follows_gap = false
  for char in unicode.name_key(address).chars {
    if is_gap(char) {
      follows_gap = true
      continue
    }

    is_digit = unicode.is_digit(char)
    if is_digit and follows_digit and follows_gap { key.push(' ') }
    key.push_char(if char is '‘' | '’' { '\'' } else { char })
    (follows_digit, follows_gap) = (is_digit, false)
  }

  key
}

// The last two are spaces with no width, which Unicode doesn't count as white space.
fn is_gap(char: Char) -> Bool {
  char.is_space() or char is ',' | '.' | '\u{200b}' | '\u{feff}'
}

// The features stay in the table's order, so the order of ticking never makes two houses differ.
pub fn House.set_feature(edit self, feature: Feature, is_present: Bool) {
  @features = Feature.all.filter(each => if each == feature { is_present } else { @has(each) })
}

// Reads a price as an agent would type it: "450000", "£450,000" or "450k".
pub fn parse_price(typed: Str) -> Price? {
  text = typed.trim().lower_ascii().replace(",", "")
  amount = text.strip_prefix("£") else text
  (digits, unit) = if amount.strip_suffix("k") is some(rest) { (rest, 1000) } else { (amount, 1) }
  pounds = try (try digits.to_int()).checked_mul(unit)
  if pounds < min_readable_price { none } else { Price.of(pounds) }
}
