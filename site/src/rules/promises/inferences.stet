// What offers and rejections can do to a household's wishes.
part of promises

// A household that has made no offer is never rung about a house that its own words rule out.
pub proof fn only_an_offer_adds_a_call(
  household: Household,
  off: [Switch],
  house: House,
  recent: [Feedback],
  price: Price,
) {
  require every viewing in household.viewings() { viewing.reaction is not :offered(_) }
  require assess(household, off, house, recent).profile.suits(house, price)
  claim Profile.as_stated(household).suits(house, price)

  spec profile = assess(household, off, house, recent).profile
  prove every lesson in profile.lessons { lesson.shift != :loosened } by {
    prove not lesson.evidence[0].is_offer()
  }
}

// A household that has turned nothing down never misses a house that it asked for.
pub proof fn only_a_rejection_costs_a_call(
  household: Household,
  off: [Switch],
  house: House,
  recent: [Feedback],
  price: Price,
) {
  require every viewing in household.viewings() { viewing.reaction is not :rejected(_) }
  require Profile.as_stated(household).suits(house, price)
  claim assess(household, off, house, recent).profile.suits(house, price)

  spec profile = assess(household, off, house, recent).profile
  prove every lesson in profile.lessons { lesson.shift == :loosened } by {
    prove is_founded(lesson, household.viewings())
  }
}

// A wish stays loosened as far as an offer went, whatever they turn down beyond that.
pub proof fn an_offer_outlasts_rejections_beyond_it(
  household: Household,
  off: [Switch],
  wish: Need,
  offer: Viewing,
  house: House,
  recent: [Feedback],
  price: Price,
) {
  require household.wishes().has(wish) and household.counted_on(wish.topic()).has(offer)
  require is_unopposed(offer, wish, household.counted_on(wish.topic()), household.deal_breakers())
  require not off.has(Switch { household: household.id, need: wish, shift: :loosened })
  require is_no_worse(house, price, offer, wish)

  spec profile = assess(household, off, house, recent).profile
  claim not profile.is_compromise(wish, house, price)
  claim if profile.obstacle(house, price) is some(:lesson(lesson)) { lesson.need != wish }

  prove is_loosened_by(offer, wish, learn(household))
}

// A tightened wish rules out just the houses that miss the need which its sentence gives.
pub proof fn a_demand_acts_as_stated(profile: Profile, lesson: Lesson, house: House, price: Price) {
  require lesson.shift == :tightened and lesson.need is not :feature(_)
  claim profile.is_ruled_out_by(lesson, house, price)
    == not loosened_by(profile.lessons, lesson.need).is_met(house, price)
}

// However a house was described, turning it down again and again never rules another one out.
pub proof fn one_house_tightens_nothing(household: Household) {
  require rejects_one_house_at_most(household.viewings())
  claim every lesson in learn(household) { lesson.shift == :loosened }
}
