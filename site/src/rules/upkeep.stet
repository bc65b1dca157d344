// The changes that the agent can make to the register.
import time { Date }
import unicode
import ./buyers { Buyer, Viewing }
import ./house { Price }
import ./households { Household, Restatement, distinct, gather }
import ./needs { Need, Topic, all_topics }

// The register as it now stands. A household that she has changed keeps its place, and those that
// she has added come last.
pub fn with_changes(register: [Buyer], changed: [Household]) -> List<Household> {
  claim result.all_distinct(household => household.id)
  claim every household: Household {
    result.has(household) == (with_id(result, household.id) == some(household))
  }

  claim every id: Int {
    identical(with_id(result, id), with_id(changed, id) else with_id(gather(register), id))
  }

  registered = gather(register)
  ids = distinct((registered + changed).map(household => household.id))
  ids.filter_map(id => with_id(changed, id) else with_id(registered, id))
}

pub fn with_id(households: [Household], id: Int) -> Household? {
  households.first_where(household => household.id == id)
}

pub type Problem =
  | blank_name
  | no_digits
  | phone_taken(household: Int)
  | no_position
  | unreadable_ceiling
  | unreadable_budget
  | budget_above_ceiling
  | has_partner
  | is_alone
  | gone  // Another tab has removed what she was changing.

pub data InvalidChange { problems: List<Problem> }

// `others` are all the households but the entry's own, since partners may share a phone.
pub fn contact_problems(name: Str, phone: Str, others: [Household]) -> List<Problem> {
  var problems = List<Problem>()
  if unicode.name_key(name) == "" { problems.push(:blank_name) }

  number = digits(phone)
  if number.is_empty() {
    problems.push(:no_digits)
  } else if others.first_where(other => has_phone(other, number)) is some(owner) {
    problems.push(:phone_taken(owner.id))
  }

  problems
}

fn has_phone(household: Household, number: [Int]) -> Bool {
  household.members.any(buyer => digits(buyer.phone) == number)
}

pub fn digits(phone: Str) -> List<Int> { phone.chars.list().filter_map(unicode.digit_value) }

pub fn budget_problems(wishes: [Need], ceiling: Price) -> List<Problem> {
  is_above = wishes.any(wish => wish is :budget(most) and most > ceiling)
  if is_above { [:budget_above_ceiling] } else { [] }
}

pub fn check_entry(entry: Buyer, others: [Household]) {
  claim succeeds == is_acceptable(entry, others)

  problems =
    contact_problems(entry.name, entry.phone, others) + budget_problems(entry.wishes, entry.ceiling)
  if not problems.is_empty() { fail InvalidChange { problems } }
}

pub spec fn is_acceptable(entry: Buyer, others: [Household]) -> Bool {
  is_phone_free = every other in others {
    every buyer in other.members { digits(buyer.phone) != digits(entry.phone) }
  }

  is_within_ceiling = every wish in entry.wishes {
    if wish is :budget(most) { most <= entry.ceiling }
  }

  unicode.name_key(entry.name) != ""
    and digits(entry.phone).size > 0
    and is_phone_free
    and is_within_ceiling
}

pub type Change =
  // These are the entry as her form began, and as she left it.
  | change_entry(opened: Buyer, saved: Buyer, today: Date)
  | count_again(Topic)
  | add_partner(Buyer)
  | remove_partner(number: Int)
  | set_looking(Bool)

pub spec fn keeps_viewings(before: Household, after: Household) -> Bool {
  every buyer in before.members {
    every viewing in buyer.viewings {
      any keeper in after.members { keeper.viewings.has(viewing) }
    }
  }
}

pub fn amended(household: Household, change: Change, others: [Household]) -> Household {
  claim if succeeds { result.id == household.id }
  claim if succeeds { keeps_viewings(household, result) }

  claim if succeeds {
    result.is_looking
      == if change is :set_looking(is_looking) { is_looking } else { household.is_looking }
  }

  // Nothing else sets a viewing aside, or counts one again.
  claim if succeeds and change is not :change_entry(..) {
    every viewing: Viewing {
      every topic: Topic {
        result.is_set_aside(viewing, topic)
          == (household.is_set_aside(viewing, topic) and change != :count_again(topic))
      }
    }
  }

  match change {
    :change_entry(opened, saved, today) =>
      with_entry_changed(household, opened, saved, today, others)
    :count_again(topic) => Household {
      ..household,
      restated: household.restated.filter(point => point.topic != topic),
    }
    :add_partner(entry) => with_partner(household, entry, others)
    :remove_partner(number) => without_partner(household, number)
    :set_looking(is_looking) => Household { ..household, is_looking }
  }
}

fn with_entry_changed(
  household: Household,
  opened: Buyer,
  saved: Buyer,
  today: Date,
  others: [Household],
) -> Household {
  claim if succeeds { result.members.size == household.members.size }
  claim if succeeds { keeps_viewings(household, result) }
  claim if succeeds {
    every buyer in result.members { household.members.has(buyer) or is_acceptable(buyer, others) }
  }

  // On a point that's restated, just the viewings so far are set aside. No other point changes.
  claim if succeeds {
    every topic: Topic {
      is_changed = any at in 0..household.members.size {
        is_restated(household.members[at], result.members[at], topic)
      }

      every viewing: Viewing {
        result.is_set_aside(viewing, topic)
          == if is_changed {
            viewing.revision <= household.revision
          } else {
            household.is_set_aside(viewing, topic)
          }
      }
    }
  }

  at = place_of(opened.number, household)
  entry = updated(household.members[at], opened, saved)
  check_entry(entry, others)

  var members = copy household.members
  members[at] = entry
  points = all_topics.filter(topic => is_restated(household.members[at], entry, topic))
  prove every topic: Topic { all_topics.has(topic) }
  prove every topic: Topic {
    points.has(topic)
      == any each in 0..members.size { is_restated(household.members[each], members[each], topic) }
  }

  restating(Household { ..household, members }, points, today)
}

fn is_restated(before: Buyer, after: Buyer, topic: Topic) -> Bool {
  not after.asks_the_same(before, topic) or (topic == :price and after.ceiling != before.ceiling)
}

// Sets aside every viewing that has been logged so far, on these points.
fn restating(household: Household, points: [Topic], today: Date) -> Household {
  claim identical(result, Household {
    ..household,
    revision: result.revision,
    restated: result.restated,
  })

  claim every topic: Topic {
    every viewing: Viewing {
      result.is_set_aside(viewing, topic)
        == if points.has(topic) {
          viewing.revision <= household.revision
        } else {
          household.is_set_aside(viewing, topic)
        }
    }
  }

  if points.is_empty() { return household }

  revision = household.revision + 1
  restated = household.restated.filter(point => not points.has(point.topic))
    + points.map(topic => Restatement { topic, date: today, revision })
  Household { ..household, revision, restated }
}

fn with_partner(household: Household, entry: Buyer, others: [Household]) -> Household {
  claim succeeds == (household.members.size == 1 and is_acceptable(entry, others))

  if household.members.size > 1 { fail InvalidChange { problems: [:has_partner] } }
  check_entry(entry, others)

  partner = Buyer { ..entry, household: household.id, number: household.next_number }
  Household { ..household, members: household.members + [partner], next_number: partner.number + 1 }
}

// Whoever stays keeps the viewings that were in the other's entry.
fn without_partner(household: Household, number: Int) -> Household {
  at = place_of(number, household)
  if household.members.size == 1 { fail InvalidChange { problems: [:is_alone] } }

  var members = copy household.members
  members.remove(at)
  members[0].viewings = household.viewings()
  Household { ..household, members }
}

fn place_of(number: Int, household: Household) -> Size {
  household.members.find_where(buyer => buyer.number == number)
    else fail InvalidChange { problems: [:gone] }
}

// Only what she changed in the form is taken from it, since another tab may have saved the rest.
fn updated(current: Buyer, opened: Buyer, saved: Buyer) -> Buyer {
  touched = all_topics.filter(topic => not saved.asks_the_same(opened, topic))
  Buyer {
    ..current,
    name: if saved.name == opened.name { current.name } else { saved.name },
    phone: if saved.phone == opened.phone { current.phone } else { saved.phone },
    position: if saved.position == opened.position { current.position } else { saved.position },
    ceiling: if saved.ceiling == opened.ceiling { current.ceiling } else { saved.ceiling },
    deal_breakers: current.deal_breakers.filter(need => not touched.has(need.topic()))
      + saved.deal_breakers.filter(need => touched.has(need.topic())),
    wishes: current.wishes.filter(need => not touched.has(need.topic()))
      + saved.wishes.filter(need => touched.has(need.topic())),
  }
}
