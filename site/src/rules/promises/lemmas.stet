// Steps in the promises' proofs, which promise the agent nothing themselves.
part of promises

// A household's wishes have no repeats, so a count of two is two different wishes.
proof fn counting_misses_is_as_stated(household: Household, house: House, price: Price) {
  spec missed = household.wishes().filter(wish => not wish.is_met(house, price))
  claim Profile.as_stated(household).suits(house, price) == suits_as_stated(household, house, price)

  spec profile = Profile.as_stated(household)
  filter_same(
    profile.wishes,
    wish => profile.is_compromise(wish, house, price),
    wish => not wish.is_met(house, price),
  )
  prove profile.wishes.count(wish => profile.is_compromise(wish, house, price)) == missed.size
  prove missed.all_distinct(wish => wish)

  prove if missed.size > 1 {
    missed[0] != missed[1] and missed.has(missed[0]) and missed.has(missed[1])
  }
}

proof fn a_viewing_only_rules_out(unseen: Profile, latest: Viewing?, house: House, price: Price) {
  require unseen.last_viewing_on_file is none

  spec seen = Profile { ..unseen, last_viewing_on_file: latest }
  claim seen.suits(house, price) == (unseen.suits(house, price) and not seen.has_turned_down(price))
}

proof fn only_a_cut_ends_a_rejection(viewing: Viewing, price: Price) {
  claim viewing.rules_out(price)
    == (viewing.reaction is :rejected(reasons)
      and not (reasons.has(:price)
        and reasons.all(reason => reason == :price)
        and price <= viewing.asking - 10_000))
}

proof fn only_an_offer_excuses(
  wish: Need,
  file: Household,
  off: [Switch],
  house: House,
  price: Price,
) {
  require rejects_one_house_at_most(file.viewings()) and file.wishes().has(wish)

  spec profile = Profile(file, off)
  claim profile.is_compromise(wish, house, price) == is_given_up(wish, file, off, house, price)

  spec counted = file.counted_on(wish.topic())
  prove rejects_one_house_at_most(counted)
  prove every offer in counted {
    if is_concession(offer, wish, file.deal_breakers()) { is_loosened_by(offer, wish, learn(file)) }
  }

  prove every lesson in profile.lessons {
    if lesson.excuses(wish, house, price) { not is_given_up(wish, file, off, house, price) }
  } by {
    prove learn(file).has(lesson) and is_founded(lesson, file.counted_on(lesson.need.topic()))
  }
}

proof fn only_offers_count(file: Household, off: [Switch], house: House, price: Price) {
  require rejects_one_house_at_most(file.viewings())
  claim Profile(file, off).suits(house, price)
    == (file.is_looking
      and file.allows(house, price)
      and file.wishes().count(wish => is_given_up(wish, file, off, house, price)) <= 1)

  spec profile = Profile(file, off)
  one_house_tightens_nothing(file)
  prove every wish in file.wishes() {
    profile.is_compromise(wish, house, price) == is_given_up(wish, file, off, house, price)
  } by {
    only_an_offer_excuses(wish, file, off, house, price)
  }

  count_same(
    file.wishes(),
    wish => profile.is_compromise(wish, house, price),
    wish => is_given_up(wish, file, off, house, price),
  )
}

proof fn filters_commute(
  logged: [Feedback],
  one: fn(Feedback) -> Bool,
  other: fn(Feedback) -> Bool,
) {
  claim identical(logged.filter(one).filter(other), logged.filter(other).filter(one))

  if logged.size > 0 { filters_commute(logged[..logged.size - 1], one, other) }
}

proof fn their_feedback_is_kept(before: Desk, after: Desk, given: Feedback, id: Int) {
  require has_logged(before, after, given) and id != given.household
  claim identical(logged_for(id, after.logged), logged_for(id, before.logged))
  claim identical(logged_for(id, after.recent()), logged_for(id, before.recent()))

  spec theirs = before.logged.filter(entry => entry.household == id)
  filters_commute(
    before.logged,
    entry => not entry.is_same_visit(given),
    entry => entry.household == id,
  )
  filter_all(theirs, entry => not entry.is_same_visit(given))
  prove identical(after.logged.filter(entry => entry.household == id), theirs)
  filters_commute(before.logged, entry => before.is_recent(entry), entry => entry.household == id)
  filters_commute(after.logged, entry => after.is_recent(entry), entry => entry.household == id)
  filter_same(theirs, entry => before.is_recent(entry), entry => after.is_recent(entry))
}
