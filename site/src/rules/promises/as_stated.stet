// A household that's taken at its word, with no inference.
part of promises

// Whether a house suits these buyers, read straight from their entries, with no viewing counted.
spec fn suits_as_stated(household: Household, house: House, price: Price) -> Bool {
  members = household.members
  is_within_limits = every buyer in members {
    price <= buyer.ceiling and every need in buyer.deal_breakers { need.is_met(house, price) }
  }

  misses_two_wishes = any one: Need {
    any other: Need {
      one != other
        and is_wished_by(members, one)
        and is_wished_by(members, other)
        and not one.is_met(house, price)
        and not other.is_met(house, price)
    }
  }

  household.is_looking and is_within_limits and not misses_two_wishes
}

// This is the part of a bar that's marked "On what they said".
pub proof fn the_stated_limit_is_as_stated(
  household: Household,
  off: [Switch],
  house: House,
  recent: [Feedback],
  price: Price,
) {
  claim assess(household, off, house, recent).is_in_as_stated(price)
    == suits_as_stated(household, house, price)

  counting_misses_is_as_stated(household, house, price)
}

// Having turned this very house down isn't an inference, so no switch undoes that.
pub proof fn all_switched_off_is_as_stated(
  household: Household,
  off: [Switch],
  house: House,
  recent: [Feedback],
  price: Price,
) {
  require every lesson in assess(household, off, house, recent).learned {
    off.has(switch_for(household.id, lesson))
  }

  spec is_open = not (household.last_viewing_of(house, logged_for(household.id, recent))
      is some(last)
    and last.rules_out(price))
  spec missed = household.wishes().count(wish => not wish.is_met(house, price))
  claim assess(household, off, house, recent).is_in(price)
    == (is_open and household.is_looking and household.allows(house, price) and missed <= 1)
  claim assess(household, off, house, recent).is_in(price)
    == (is_open and suits_as_stated(household, house, price))

  counting_misses_is_as_stated(household, house, price)
}
