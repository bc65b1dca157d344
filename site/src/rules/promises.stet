// The brief's rules, stated about the call list as a whole. Each is proved for every register,
// house, price and setting of the switches. The page never calls this file.
import time { Date }
import ./buyers { Buyer, Viewing }
import ./feedback { Correction, Feedback, is_logged_for, logged_for, with_feedback }
import ./house { House, Price }
import ./households { Household, is_wished_by }
import ./lessons {
  Lesson, is_concession, is_founded, is_loosened_by, is_no_worse, is_unopposed, learn, loosened_by,
  rejects_one_house_at_most,
}
import ./matching { Profile, Switch, switch_for }
import ./needs { Need }
import ./search { assess, call_list, search }
import ./work { Desk }

spec fn is_called(
  id: Int,
  all: [Household],
  off: [Switch],
  house: House,
  recent: [Feedback],
  price: Price,
) -> Bool {
  any call in call_list(search(all, off, house, recent), house, price) { call.id == id }
}

// Nobody is rung who has stopped looking, or about a house that they or their partner have said
// they can't or won't buy.
pub proof fn declared_limits_hold(
  all: [Household],
  off: [Switch],
  house: House,
  recent: [Feedback],
  price: Price,
  household: Household,
  buyer: Buyer,
) {
  require all.all_distinct(each => each.id) and all.has(household) and household.members.has(buyer)
  require is_called(household.id, all, off, house, recent, price)
  claim household.is_looking and price <= buyer.ceiling
  claim every need in buyer.deal_breakers { need.is_met(house, price) }

  // Being called means that the house suits their household, and so is within each member's limits.
  everyone_suited_is_called(all, off, house, recent, price)
}

// The same goes for the list on her desk, for the register as it now stands, whatever feedback she
// has logged.
pub proof fn feedback_loosens_no_limit(
  desk: Desk,
  register: [Buyer],
  household: Household,
  at: Int,
) {
  require desk.households(register).has(household) and 0 <= at < household.members.size
  require any call in desk.calls(register) { call.id == household.id }
  claim household.is_looking and desk.price <= household.members[at].ceiling
  claim every need in household.members[at].deal_breakers { need.is_met(desk.house, desk.price) }

  spec file = with_feedback(household, desk.logged)
  spec files = desk.files(register)
  declared_limits_hold(
    files,
    desk.switched_off,
    desk.house,
    desk.recent(),
    desk.price,
    file,
    file.members[at],
  )
}

pub proof fn raising_the_price_adds_nobody(
  all: [Household],
  off: [Switch],
  house: House,
  recent: [Feedback],
  low: Price,
  high: Price,
  id: Int,
) {
  require low <= high and is_called(id, all, off, house, recent, high)
  claim is_called(id, all, off, house, recent, low)
}

pub proof fn a_household_appears_once(desk: Desk, register: [Buyer]) {
  claim desk.calls(register).all_distinct(call => call.id)
}

// An empty list would keep the three rules above, so this says who has to be on it.
pub proof fn everyone_suited_is_called(
  all: [Household],
  off: [Switch],
  house: House,
  recent: [Feedback],
  price: Price,
) {
  require all.all_distinct(each => each.id)
  claim every household in all {
    is_called(household.id, all, off, house, recent, price)
      == assess(household, off, house, recent).profile.suits(house, price)
  }
}

// The list on her desk is that one, for the saved register, house, price, switches and feedback.
pub proof fn the_desk_lists_everyone_suited(desk: Desk, register: [Buyer]) {
  claim every household in desk.files(register) {
    desk.calls(register).any(call => call.id == household.id)
      == assess(household, desk.switched_off, desk.house, desk.recent()).profile
        .suits(desk.house, desk.price)
  }

  everyone_suited_is_called(
    desk.files(register),
    desk.switched_off,
    desk.house,
    desk.recent(),
    desk.price,
  )
}

// Nothing acts on a household in secret. A lesson is in force exactly when it's listed for the
// agent and switched on, and each that's listed cites viewings that bear it out.
pub proof fn every_inference_is_cited(
  household: Household,
  off: [Switch],
  house: House,
  recent: [Feedback],
) {
  spec prospect = assess(household, off, house, recent)
  claim every lesson in prospect.learned { is_founded(lesson, household.viewings()) }
  claim every lesson in prospect.profile.lessons { prospect.learned.has(lesson) }
  claim every lesson in prospect.learned {
    prospect.profile.lessons.has(lesson) == not off.has(switch_for(household.id, lesson))
  }
}

// What they say now outranks what they did before.
pub proof fn nothing_set_aside_is_cited(
  household: Household,
  off: [Switch],
  house: House,
  recent: [Feedback],
) {
  claim every lesson in assess(household, off, house, recent).learned {
    every viewing in lesson.evidence { not household.is_set_aside(viewing, lesson.need.topic()) }
  }
}

// A change to the register leaves the rest of the desk, and every other household, as they were
// (see `amend` and `add_buyer`). So it can't move the price at which one of those drops away.
pub proof fn others_stay_put(before: Desk, after: Desk, register: [Buyer], household: Household) {
  require identical(after, Desk { ..before, changed: after.changed })
  require before.households(register).has(household) and after.households(register).has(household)

  spec file = with_feedback(household, before.logged)
  spec prospect = assess(file, before.switched_off, before.house, before.recent())
  claim prospect.id == household.id
  claim before.prospects(register).has(prospect) and after.prospects(register).has(prospect)

  prove before.files(register).has(file) and after.files(register).has(file)
}

// A household's file, which is all that its lessons can cite, has the viewings in its members'
// entries and those logged for it, and no others.
pub proof fn a_file_has_its_own_viewings(
  household: Household,
  logged: [Feedback],
  viewing: Viewing,
) {
  spec is_registered = any buyer in household.members { buyer.viewings.has(viewing) }
  claim with_feedback(household, logged).viewings().has(viewing)
    == (is_registered or is_logged_for(household.id, viewing, logged))
}

// However alike two visits went, the file has both, and removing one isn't removing the other.
pub proof fn every_visit_is_filed(
  household: Household,
  logged: [Feedback],
  one: Feedback,
  other: Feedback,
) {
  require logged.has(one) and logged.has(other)
  require one.household == household.id and other.household == household.id
  require one.visit() != other.visit()

  spec viewings = with_feedback(household, logged).viewings()
  claim viewings.has(one.viewing) and viewings.has(other.viewing) and one.viewing != other.viewing
}

// Two viewings of one house are still that after a correction, which is all that's done to the log
// (see `correct_address`) or to feedback that comes back to it.
pub proof fn a_correction_splits_no_house(made: Correction, one: Feedback, other: Feedback) {
  spec are_its_own = one.belongs_to_house(made.listing, made.from)
    and other.belongs_to_house(made.listing, made.from)

  require one.viewing.house.is_same_as(other.viewing.house)
  require one.viewing.house.has_address() or are_its_own

  claim one.after(made).viewing.house.is_same_as(other.after(made).viewing.house)

  // They stay the house's own even if its address is cleared, and so follow the next one too.
  claim if are_its_own { one.after(made).belongs_to_house(made.listing, made.to) }
}

// A household that has made no offer is never rung about a house that its own words rule out.
pub proof fn only_an_offer_adds_a_call(
  household: Household,
  off: [Switch],
  house: House,
  recent: [Feedback],
  price: Price,
) {
  require every viewing in household.viewings() { viewing.reaction is not :offered(_) }
  require assess(household, off, house, recent).profile.suits(house, price)
  claim Profile.as_stated(household).suits(house, price)

  spec profile = assess(household, off, house, recent).profile
  prove every lesson in profile.lessons { lesson.shift != :loosened } by {
    prove not lesson.evidence[0].is_offer()
  }
}

// A household that has turned nothing down never misses a house that it asked for.
pub proof fn only_a_rejection_costs_a_call(
  household: Household,
  off: [Switch],
  house: House,
  recent: [Feedback],
  price: Price,
) {
  require every viewing in household.viewings() { viewing.reaction is not :rejected(_) }
  require Profile.as_stated(household).suits(house, price)
  claim assess(household, off, house, recent).profile.suits(house, price)

  spec profile = assess(household, off, house, recent).profile
  prove every lesson in profile.lessons { lesson.shift == :loosened } by {
    prove is_founded(lesson, household.viewings())
  }
}

// A wish stays loosened as far as an offer went, whatever they turn down beyond that.
pub proof fn an_offer_outlasts_rejections_beyond_it(
  household: Household,
  off: [Switch],
  wish: Need,
  offer: Viewing,
  house: House,
  recent: [Feedback],
  price: Price,
) {
  require household.wishes().has(wish) and household.counted_on(wish.topic()).has(offer)
  require is_unopposed(offer, wish, household.counted_on(wish.topic()), household.deal_breakers())
  require not off.has(Switch { household: household.id, need: wish, shift: :loosened })
  require is_no_worse(house, price, offer, wish)

  spec profile = assess(household, off, house, recent).profile
  claim not profile.is_compromise(wish, house, price)
  claim if profile.obstacle(house, price) is some(:lesson(lesson)) { lesson.need != wish }

  prove is_loosened_by(offer, wish, learn(household))
}

// A tightened wish rules out just the houses that miss the need which its sentence gives.
pub proof fn a_demand_acts_as_stated(profile: Profile, lesson: Lesson, house: House, price: Price) {
  require lesson.shift == :tightened and lesson.need is not :feature(_)
  claim profile.is_ruled_out_by(lesson, house, price)
    == not loosened_by(profile.lessons, lesson.need).is_met(house, price)
}

// However a house was described, turning it down again and again never rules another one out.
pub proof fn one_house_tightens_nothing(household: Household) {
  require rejects_one_house_at_most(household.viewings())
  claim every lesson in learn(household) { lesson.shift == :loosened }
}

// Their latest viewing of the house takes them off the list exactly when they turned it down,
// unless that was for its price alone and the price has since been cut by £10,000. It does nothing
// else.
pub proof fn the_latest_viewing_decides(desk: Desk, register: [Buyer], file: Household) {
  require desk.files(register).has(file)

  spec latest = file.last_viewing_of(desk.house, logged_for(file.id, desk.recent()))
  spec is_put_off = latest is some(last)
    and last.reaction is :rejected(reasons)
    and not (reasons.has(:price)
      and reasons.all(reason => reason == :price)
      and desk.price <= last.asking - 10_000)
  claim desk.calls(register).any(call => call.id == file.id)
    == (Profile(file, desk.switched_off).suits(desk.house, desk.price) and not is_put_off)

  the_desk_lists_everyone_suited(desk, register)
  a_viewing_only_rules_out(Profile(file, desk.switched_off), latest, desk.house, desk.price)
  prove is_put_off == (latest is some(last) and last.rules_out(desk.price))
}

proof fn a_viewing_only_rules_out(unseen: Profile, latest: Viewing?, house: House, price: Price) {
  require unseen.last_viewing_on_file is none

  spec seen = Profile { ..unseen, last_viewing_on_file: latest }
  claim seen.suits(house, price) == (unseen.suits(house, price) and not seen.has_turned_down(price))
}

// Nobody who has just said no is rung about the same house for the same money, or more.
pub proof fn no_means_no(desk: Desk, register: [Buyer], file: Household, no: Viewing) {
  require desk.files(register).has(file) and file.viewings().has(no)
  require no.reaction is :rejected(_)
    and no.house.is_same_as(desk.house)
    and desk.price >= no.asking
  require desk.house.has_address() or is_logged_for(file.id, no, desk.recent())
  require every other in file.viewings() {
    other == no or other.date < no.date or not other.house.is_same_as(desk.house)
  }

  claim every call in desk.calls(register) { call.id != file.id }

  the_latest_viewing_decides(desk, register, file)
  prove desk.house.has_address() or logged_for(file.id, desk.recent()).has(no)
}

// Whether they'd be giving up this wish, going by their offers and no other viewing.
spec fn is_given_up(
  wish: Need,
  file: Household,
  off: [Switch],
  house: House,
  price: Price,
) -> Bool {
  is_on = not off.has(Switch { household: file.id, need: wish, shift: :loosened })
  is_excused = any offer in file.counted_on(wish.topic()) {
    is_concession(offer, wish, file.deal_breakers()) and is_no_worse(house, price, offer, wish)
  }

  not wish.is_met(house, price) and not (is_on and is_excused)
}

proof fn only_an_offer_excuses(
  wish: Need,
  file: Household,
  off: [Switch],
  house: House,
  price: Price,
) {
  require rejects_one_house_at_most(file.viewings()) and file.wishes().has(wish)

  spec profile = Profile(file, off)
  claim profile.is_compromise(wish, house, price) == is_given_up(wish, file, off, house, price)

  spec counted = file.counted_on(wish.topic())
  prove rejects_one_house_at_most(counted)
  prove every offer in counted {
    if is_concession(offer, wish, file.deal_breakers()) { is_loosened_by(offer, wish, learn(file)) }
  }

  prove every lesson in profile.lessons {
    if lesson.excuses(wish, house, price) { not is_given_up(wish, file, off, house, price) }
  } by {
    prove learn(file).has(lesson) and is_founded(lesson, file.counted_on(lesson.need.topic()))
  }
}

proof fn only_offers_count(file: Household, off: [Switch], house: House, price: Price) {
  require rejects_one_house_at_most(file.viewings())
  claim Profile(file, off).suits(house, price)
    == (file.is_looking
      and file.allows(house, price)
      and file.wishes().count(wish => is_given_up(wish, file, off, house, price)) <= 1)

  spec profile = Profile(file, off)
  one_house_tightens_nothing(file)
  prove every wish in file.wishes() {
    profile.is_compromise(wish, house, price) == is_given_up(wish, file, off, house, price)
  } by {
    only_an_offer_excuses(wish, file, off, house, price)
  }

  count_same(
    file.wishes(),
    wish => profile.is_compromise(wish, house, price),
    wish => is_given_up(wish, file, off, house, price),
  )
}

// If they've turned down only one house, any other goes by their entries and their offers alone. A
// house with no address is another one, unless they've turned it down since it was taken on.
pub proof fn one_house_costs_no_other_call(desk: Desk, register: [Buyer], file: Household) {
  spec (off, house, price) = (desk.switched_off, desk.house, desk.price)

  require desk.files(register).has(file) and rejects_one_house_at_most(file.viewings())
  require every viewing in file.viewings() {
    if viewing.reaction is :rejected(_) and viewing.house.is_same_as(house) {
      not house.has_address() and not is_logged_for(file.id, viewing, desk.recent())
    }
  }

  claim desk.calls(register).any(call => call.id == file.id)
    == (file.is_looking
      and file.allows(house, price)
      and file.wishes().count(wish => is_given_up(wish, file, off, house, price)) <= 1)

  the_latest_viewing_decides(desk, register, file)
  only_offers_count(file, off, house, price)
  prove if file.last_viewing_of(house, logged_for(file.id, desk.recent())) is some(last) {
    last.reaction is not :rejected(_)
  }
}

// This is all that `log_feedback` does, by its claims.
spec fn has_logged(before: Desk, after: Desk, given: Feedback) -> Bool {
  kept = before.logged.filter(entry => not entry.is_same_visit(given))
  identical(after, Desk { ..before, logged: after.logged }) and after.logged == kept + [given]
}

proof fn filters_commute(
  logged: [Feedback],
  one: fn(Feedback) -> Bool,
  other: fn(Feedback) -> Bool,
) {
  claim identical(logged.filter(one).filter(other), logged.filter(other).filter(one))

  if logged.size > 0 { filters_commute(logged[..logged.size - 1], one, other) }
}

proof fn their_feedback_is_kept(before: Desk, after: Desk, given: Feedback, id: Int) {
  require has_logged(before, after, given) and id != given.household
  claim identical(logged_for(id, after.logged), logged_for(id, before.logged))
  claim identical(logged_for(id, after.recent()), logged_for(id, before.recent()))

  spec theirs = before.logged.filter(entry => entry.household == id)
  filters_commute(
    before.logged,
    entry => not entry.is_same_visit(given),
    entry => entry.household == id,
  )
  filter_all(theirs, entry => not entry.is_same_visit(given))
  prove identical(after.logged.filter(entry => entry.household == id), theirs)
  filters_commute(before.logged, entry => before.is_recent(entry), entry => entry.household == id)
  filters_commute(after.logged, entry => after.is_recent(entry), entry => entry.household == id)
  filter_same(theirs, entry => before.is_recent(entry), entry => after.is_recent(entry))
}

// Whatever is logged, every booking stays, that of whoever came isn't flagged, and each other
// household has the same prospects, and so the same bar.
pub proof fn feedback_moves_nobody_else(
  before: Desk,
  after: Desk,
  register: [Buyer],
  given: Feedback,
  household: Household,
) {
  require has_logged(before, after, given)
  require before.households(register).has(household) and household.id != given.household

  spec file = with_feedback(household, before.logged)
  spec prospect = assess(file, before.switched_off, before.house, before.recent())
  claim prospect.id == household.id
  claim before.prospects(register).has(prospect) and after.prospects(register).has(prospect)
  claim identical(after.saturday, before.saturday)
  claim every came in after.prospects(register) {
    if before.is_from_latest_booking(given, came.id) { not after.has_lapsed(came, after.price) }
  }

  their_feedback_is_kept(before, after, given, household.id)
  prove before.files(register).has(file) and after.files(register).has(file)
  prove identical(prospect, assess(file, after.switched_off, after.house, after.recent()))
}

// Whether a house suits these buyers, read straight from their entries, with no viewing counted.
spec fn suits_as_stated(household: Household, house: House, price: Price) -> Bool {
  members = household.members
  is_within_limits = every buyer in members {
    price <= buyer.ceiling and every need in buyer.deal_breakers { need.is_met(house, price) }
  }

  misses_two_wishes = any one: Need {
    any other: Need {
      one != other
        and is_wished_by(members, one)
        and is_wished_by(members, other)
        and not one.is_met(house, price)
        and not other.is_met(house, price)
    }
  }

  household.is_looking and is_within_limits and not misses_two_wishes
}

// A household's wishes have no repeats, so a count of two is two different wishes.
proof fn counting_misses_is_as_stated(household: Household, house: House, price: Price) {
  spec missed = household.wishes().filter(wish => not wish.is_met(house, price))
  claim Profile.as_stated(household).suits(house, price) == suits_as_stated(household, house, price)

  spec profile = Profile.as_stated(household)
  filter_same(
    profile.wishes,
    wish => profile.is_compromise(wish, house, price),
    wish => not wish.is_met(house, price),
  )
  prove profile.wishes.count(wish => profile.is_compromise(wish, house, price)) == missed.size
  prove missed.all_distinct(wish => wish)

  prove if missed.size > 1 {
    missed[0] != missed[1] and missed.has(missed[0]) and missed.has(missed[1])
  }
}

// This is the part of a bar that's marked "On what they said".
pub proof fn the_stated_limit_is_as_stated(
  household: Household,
  off: [Switch],
  house: House,
  recent: [Feedback],
  price: Price,
) {
  claim assess(household, off, house, recent).is_in_as_stated(price)
    == suits_as_stated(household, house, price)

  counting_misses_is_as_stated(household, house, price)
}

// Having turned this very house down isn't an inference, so no switch undoes that.
pub proof fn all_switched_off_is_as_stated(
  household: Household,
  off: [Switch],
  house: House,
  recent: [Feedback],
  price: Price,
) {
  require every lesson in assess(household, off, house, recent).learned {
    off.has(switch_for(household.id, lesson))
  }

  spec is_open = not (household.last_viewing_of(house, logged_for(household.id, recent))
      is some(last)
    and last.rules_out(price))
  spec missed = household.wishes().count(wish => not wish.is_met(house, price))
  claim assess(household, off, house, recent).is_in(price)
    == (is_open and household.is_looking and household.allows(house, price) and missed <= 1)
  claim assess(household, off, house, recent).is_in(price)
    == (is_open and suits_as_stated(household, house, price))

  counting_misses_is_as_stated(household, house, price)
}

// Filling at the price that's offered, or any below it, leaves six bookings and none that has
// lapsed. Filling at any other price doesn't.
pub proof fn the_most_that_fills_is_exact(desk: Desk, register: [Buyer], price: Price) {
  spec prospects = desk.prospects(register)
  spec day = desk.filled(prospects, price)
  spec is_filled = not day.slots.has(none) and every prospect in prospects {
    not (day.is_booked(prospect.id) and desk.has_lapsed(prospect, price))
  }

  claim is_filled == (desk.most_that_fills(prospects) is some(most) and price <= most)

  prove every prospect in prospects {
    if desk.saturday.is_booked(prospect.id) { day.is_booked(prospect.id) }
  }
}

// Filling books nobody whom the house doesn't suit, or who has said no or already come.
pub proof fn filling_books_only_the_willing(desk: Desk, register: [Buyer], id: Int) {
  require desk.filled(desk.prospects(register), desk.price).is_booked(id)
  require not desk.saturday.is_booked(id)
  claim any call in desk.calls(register) { call.id == id }
  claim not desk.has_refusal(id, desk.house) and not desk.came_in_this_listing(id)
}

// Nor does it book anyone whose file has a viewing at this address, whenever that was.
pub proof fn filling_brings_nobody_back(desk: Desk, register: [Buyer], household: Household) {
  require desk.files(register).has(household)
  require desk.filled(desk.prospects(register), desk.price).is_booked(household.id)
  require not desk.saturday.is_booked(household.id) and desk.house.has_address()
  claim every viewing in household.viewings() { not viewing.house.is_same_as(desk.house) }

  spec prospects = desk.prospects(register)
  prove any prospect in prospects {
    prospect.id == household.id and prospect.profile.last_viewing_on_file is none
  }

  spec theirs = assess(household, desk.switched_off, desk.house, desk.recent())
  prove prospects.has(theirs)
  prove every prospect in prospects { prospect.id != household.id or prospect == theirs }

  // So it's their own file that has no viewing there.
  prove theirs.profile.last_viewing_on_file is none
}

// Wherever she leaves the slider after a booking, its feedback starts out the same.
pub proof fn trying_a_price_changes_no_feedback(desk: Desk, id: Int, date: Date, tried: Price) {
  require desk.saturday.asking_for(id) is not none
  claim Desk { ..desk, price: tried }.draft_feedback(id, date) == desk.draft_feedback(id, date)
}
