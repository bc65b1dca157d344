// How the page puts houses, buyers and their needs into words.
import time { Date }
import unicode
import ./rules/house { House, max_price, min_readable_price }
import ./rules/households { Household, distinct }
import ./rules/saturday { Slot }
import ./rules/search { Standing }

pub fn pounds(amount: Int) -> Text { "£{amount.with_commas()}" }

// What a field for a price takes, as in "Enter a price …".
pub const readable_prices = "from {pounds(min_readable_price)} to {pounds(max_price)}, such as 450k"

const months = ["Jan", "Feb", "Mar", "Apr", "May", "Jun", "Jul", "Aug", "Sep", "Oct", "Nov", "Dec"]

pub fn date(day: Date) -> Text { "{day.day} {months[day.month - 1]} {day.year}" }

const slot_times = ["10:00", "10:45", "11:30", "12:15", "14:00", "14:45"]

pub fn slot_time(slot: Slot) -> Text { slot_times[slot] }

pub fn capitalized(text: Str) -> Text {
  first = text.first_bytes(1)
  first.upper_ascii() + (text.strip_prefix(first) else "")
}

// Joins items as in "a, b and c".
pub fn listed(items: [Text]) -> Text {
  if items.size <= 2 { return items.join(" and ") }
  "{items[..items.size - 1].join(", ")} and {items[items.size - 1]}"
}

expect listed(["a", "b", "c"]) == "a, b and c"

pub fn address(house: House) -> Text {
  if house.has_address() { house.address.trim() } else { "A {outline(house)}" }
}

pub fn outline(house: House) -> Text {
  "{house.bedrooms}-bed {house.kind.noun} in {house.area.label}"
}

pub table standing(place: Standing) -> Str {
  :to_call       => "To call"
  :priced_out    => "Priced out"
  :past_viewings => "Ruled out by viewings"
  :wishes        => "Too far from wishes"
  :deal_breaker  => "With a deal breaker"
  :not_looking   => "No longer looking"
}

// A household's short name, such as "Nair" or "Brandt & Moreau".
pub fn surname(household: Household) -> Text { surnames(household).join(" & ") }

// Partners who share a surname are "Priya & Dev Nair".
pub fn full_name(household: Household) -> Text {
  has_given_names = household.members.all(buyer => buyer.name.has(' '))
  if has_given_names and surnames(household) is [shared] {
    given = household.members.map(buyer => Text(buyer.name.cut_last(' ').0))
    "{given.join(" & ")} {shared}"
  } else {
    household.members.map(buyer => buyer.name).join(" & ")
  }
}

fn surnames(household: Household) -> List<Text> {
  distinct(household.members.map(buyer => Text(buyer.name.cut_last(' ').1 else buyer.name)))
}

pub data Names { short: Text, full: Text }

// What each household goes by, so that no two read the same. It's the surname if that's enough,
// then the full name, and then the phone too, which no other household has.
pub fn told_apart(households: [Household]) -> Map<Int, Names> {
  var users = Map<Text, Set<Int>>()
  for household in households {
    for name in [surname(household), full_name(household)] {
      users.get_or_insert(unicode.name_key(name), Set<Int>()).add(household.id)
    }
  }

  Map.of(households, household => {
    (short, long) = (surname(household), full_name(household))
    full = if is_shared(long, users) { "{long} ({household.members[0].phone})" } else { long }
    (household.id, Names { short: if is_shared(short, users) { copy full } else { short }, full })
  })
}

fn is_shared(name: Str, users: Map<Text, Set<Int>>) -> Bool {
  users.get(unicode.name_key(name)) is some(ids) and ids.size > 1
}
