// The brief's rules, stated about the call list as a whole. The page's other promises are in the
// parts, by subject. Each is proved for every register, house, price and setting of the switches.
// The page never calls this module.
import time { Date }
import ./buyers { Buyer, Viewing }
import ./feedback { Correction, Feedback, is_logged_for, logged_for, with_feedback }
import ./house { House, Price }
import ./households { Household, is_wished_by }
import ./lessons {
  Lesson, is_concession, is_founded, is_loosened_by, is_no_worse, is_unopposed, learn, loosened_by,
  rejects_one_house_at_most,
}
import ./matching { Profile, Switch, switch_for }
import ./needs { Need }
import ./search { assess, call_list, search }
import ./work { Desk }

part promises/as_stated
part promises/corrections
part promises/feedback
part promises/filling
part promises/inferences
part promises/lemmas
part promises/register
part promises/turning_down

spec fn is_called(
  id: Int,
  all: [Household],
  off: [Switch],
  house: House,
  recent: [Feedback],
  price: Price,
) -> Bool {
  any call in call_list(search(all, off, house, recent), house, price) { call.id == id }
}

// Nobody is rung who has stopped looking, or about a house that they or their partner have said
// they can't or won't buy.
pub proof fn declared_limits_hold(
  all: [Household],
  off: [Switch],
  house: House,
  recent: [Feedback],
  price: Price,
  household: Household,
  buyer: Buyer,
) {
  require all.all_distinct(each => each.id) and all.has(household) and household.members.has(buyer)
  require is_called(household.id, all, off, house, recent, price)
  claim household.is_looking and price <= buyer.ceiling
  claim every need in buyer.deal_breakers { need.is_met(house, price) }

  // Being called means that the house suits their household, and so is within each member's limits.
  everyone_suited_is_called(all, off, house, recent, price)
}

// The same goes for the list on her desk, for the register as it now stands, whatever feedback she
// has logged.
pub proof fn feedback_loosens_no_limit(
  desk: Desk,
  register: [Buyer],
  household: Household,
  at: Int,
) {
  require desk.households(register).has(household) and 0 <= at < household.members.size
  require any call in desk.calls(register) { call.id == household.id }
  claim household.is_looking and desk.price <= household.members[at].ceiling
  claim every need in household.members[at].deal_breakers { need.is_met(desk.house, desk.price) }

  spec file = with_feedback(household, desk.logged)
  spec files = desk.files(register)
  declared_limits_hold(
    files,
    desk.switched_off,
    desk.house,
    desk.recent(),
    desk.price,
    file,
    file.members[at],
  )
}

// Nothing acts on a household in secret. A lesson is in force exactly when it's listed for the
// agent and switched on, and each that's listed cites viewings that bear it out.
pub proof fn every_inference_is_cited(
  household: Household,
  off: [Switch],
  house: House,
  recent: [Feedback],
) {
  spec prospect = assess(household, off, house, recent)
  claim every lesson in prospect.learned { is_founded(lesson, household.viewings()) }
  claim every lesson in prospect.profile.lessons { prospect.learned.has(lesson) }
  claim every lesson in prospect.learned {
    prospect.profile.lessons.has(lesson) == not off.has(switch_for(household.id, lesson))
  }
}

pub proof fn raising_the_price_adds_nobody(
  all: [Household],
  off: [Switch],
  house: House,
  recent: [Feedback],
  low: Price,
  high: Price,
  id: Int,
) {
  require low <= high and is_called(id, all, off, house, recent, high)
  claim is_called(id, all, off, house, recent, low)
}

pub proof fn a_household_appears_once(desk: Desk, register: [Buyer]) {
  claim desk.calls(register).all_distinct(call => call.id)
}

// An empty list would keep the rules above, so this says who has to be on it.
pub proof fn everyone_suited_is_called(
  all: [Household],
  off: [Switch],
  house: House,
  recent: [Feedback],
  price: Price,
) {
  require all.all_distinct(each => each.id)
  claim every household in all {
    is_called(household.id, all, off, house, recent, price)
      == assess(household, off, house, recent).profile.suits(house, price)
  }
}

// The list on her desk is that one, for the saved register, house, price, switches and feedback.
pub proof fn the_desk_lists_everyone_suited(desk: Desk, register: [Buyer]) {
  claim every household in desk.files(register) {
    desk.calls(register).any(call => call.id == household.id)
      == assess(household, desk.switched_off, desk.house, desk.recent()).profile
        .suits(desk.house, desk.price)
  }

  everyone_suited_is_called(
    desk.files(register),
    desk.switched_off,
    desk.house,
    desk.recent(),
    desk.price,
  )
}
