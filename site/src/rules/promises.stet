// The brief's rules, stated about the call list as a whole. Each is proved for every register,
// house, price and setting of the switches. The page never calls this file.
import ./buyers { Buyer }
import ./house { House, Price }
import ./households { Household, gather }
import ./lessons { is_founded, learn }
import ./matching { Profile, Switch, switch_for }
import ./search { assess, call_list, search }

spec fn is_called(id: Int, register: [Buyer], off: [Switch], house: House, price: Price) -> Bool {
  any call in call_list(search(register, off, house), house, price) { call.id == id }
}

// Nobody is rung about a house that they, or their partner, have said they can't or won't buy.
pub proof fn declared_limits_hold(
  register: [Buyer],
  off: [Switch],
  house: House,
  price: Price,
  buyer: Buyer,
) {
  require register.has(buyer) and is_called(buyer.household, register, off, house, price)
  claim price <= buyer.ceiling
  claim every need in buyer.deal_breakers { need.is_met(house, price) }

  everyone_suited_is_called(register, off, house, price)
  prove every household in gather(register) {
    if household.id == buyer.household {
      household.members.has(buyer) and household.allows(house, price)
    }
  }
}

pub proof fn raising_the_price_adds_nobody(
  register: [Buyer],
  off: [Switch],
  house: House,
  low: Price,
  high: Price,
  id: Int,
) {
  require low <= high and is_called(id, register, off, house, high)
  claim is_called(id, register, off, house, low)
}

pub proof fn a_household_appears_once(
  register: [Buyer],
  off: [Switch],
  house: House,
  price: Price,
) {
  claim call_list(search(register, off, house), house, price).all_distinct(call => call.id)
}

// An empty list would keep the three rules above, so this says who has to be on it.
pub proof fn everyone_suited_is_called(
  register: [Buyer],
  off: [Switch],
  house: House,
  price: Price,
) {
  claim every household in gather(register) {
    is_called(household.id, register, off, house, price)
      == Profile(household, off).suits(house, price)
  }
}

// Nothing acts on a household in secret. A lesson is in force exactly when it's listed for the
// agent and switched on, and each that's listed cites viewings that bear it out.
pub proof fn every_inference_is_cited(household: Household, off: [Switch], house: House) {
  spec prospect = assess(household, off, house)
  claim every lesson in prospect.learned { is_founded(lesson, household.viewings()) }
  claim every lesson in prospect.profile.lessons { prospect.learned.has(lesson) }
  claim every lesson in prospect.learned {
    prospect.profile.lessons.has(lesson) == not off.has(switch_for(household.id, lesson))
  }
}

// However a house was described, turning it down again and again never rules another one out.
pub proof fn one_house_tightens_nothing(household: Household, address: Text) {
  require every viewing in household.viewings() { viewing.house.address == address }
  claim every lesson in learn(household) { lesson.shift == :loosened }
}

pub proof fn all_switched_off_is_as_stated(
  household: Household,
  off: [Switch],
  house: House,
  price: Price,
) {
  require every lesson in assess(household, off, house).learned {
    off.has(switch_for(household.id, lesson))
  }

  spec missed = household.wishes().count(wish => not wish.is_met(house, price))
  claim assess(household, off, house).is_in(price)
    == (household.allows(house, price) and missed <= 1)
}
