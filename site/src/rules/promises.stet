// The brief's rules, stated about the call list as a whole. Each is proved for every register,
// house, price and setting of the switches. The page never calls this file.
import ./buyers { Buyer }
import ./house { House, Price }
import ./households { gather }
import ./matching { Profile, Switch }
import ./search { call_list, search }

spec fn is_called(id: Int, register: [Buyer], off: [Switch], house: House, price: Price) -> Bool {
  any call in call_list(search(register, off, house), house, price) { call.id == id }
}

// Nobody is rung about a house that they, or their partner, have said they can't or won't buy.
pub proof fn declared_limits_hold(
  register: [Buyer],
  off: [Switch],
  house: House,
  price: Price,
  buyer: Buyer,
) {
  require register.has(buyer) and is_called(buyer.household, register, off, house, price)
  claim price <= buyer.ceiling
  claim every need in buyer.deal_breakers { need.is_met(house, price) }

  everyone_suited_is_called(register, off, house, price)
  prove every household in gather(register) {
    if household.id == buyer.household {
      household.members.has(buyer) and household.allows(house, price)
    }
  }
}

pub proof fn raising_the_price_adds_nobody(
  register: [Buyer],
  off: [Switch],
  house: House,
  low: Price,
  high: Price,
  id: Int,
) {
  require low <= high and is_called(id, register, off, house, high)
  claim is_called(id, register, off, house, low)
}

pub proof fn a_household_appears_once(
  register: [Buyer],
  off: [Switch],
  house: House,
  price: Price,
) {
  claim call_list(search(register, off, house), house, price).all_distinct(call => call.id)
}

// An empty list would keep the three rules above, so this says who has to be on it.
pub proof fn everyone_suited_is_called(
  register: [Buyer],
  off: [Switch],
  house: House,
  price: Price,
) {
  claim every household in gather(register) {
    is_called(household.id, register, off, house, price)
      == Profile(household, off).suits(house, price)
  }
}
