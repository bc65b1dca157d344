// Infers what a household really wants from its past viewings. Each inference is a lesson, which
// carries the viewings that it rests on.
import ./buyers { Viewing }
import ./house { House, Price }
import ./households { Household, distinct }
import ./needs { Need, Topic }

pub type Shift =
  | loosened   // They made an offer on a house that missed this wish.
  | tightened  // They turned down two or more houses for missing this wish.
  | revealed   // The same, for something that they never asked for.

pub data Lesson { need: Need, shift: Shift, evidence: List<Viewing> }

// Whether a lesson's evidence comes from these viewings, and shows what the lesson says it does.
pub spec fn is_founded(lesson: Lesson, viewings: [Viewing]) -> Bool {
  cited = lesson.evidence
  is_relevant = every viewing in cited { viewings.has(viewing) and viewing.missed(lesson.need) }
  if lesson.shift == :loosened {
    is_relevant and cited.size > 0 and every viewing in cited { viewing.is_offer() }
  } else {
    is_repeated = any first in cited {
      any second in cited {
        first.house.address != second.house.address and not first.house.is_same_as(second.house)
      }
    }

    is_relevant and is_repeated and every viewing in cited { viewing.blames(lesson.need.topic()) }
  }
}

// Whether a house misses a wish by no more than the one that they offered on did.
pub spec fn is_no_worse(house: House, price: Price, offer: Viewing, wish: Need) -> Bool {
  match wish {
    :bedrooms(_) => offer.house.bedrooms <= house.bedrooms
    :area(_) => offer.house.area == house.area
    :kind(_) => offer.house.kind == house.kind
    :feature(_) => true
    :budget(_) => offer.reaction is :offered(amount) and price <= amount
  }
}

// Whether this is an offer despite a wish, and broke no limit on that point.
pub spec fn is_concession(offer: Viewing, wish: Need, limits: [Need]) -> Bool {
  is_within_limits = wish is :budget(_)
    or every limit in limits { limit.topic() != wish.topic() or not offer.missed(limit) }

  offer.is_offer() and offer.missed(wish) and is_within_limits
}

pub spec fn rejects_one_house_at_most(viewings: [Viewing]) -> Bool {
  every one in viewings {
    every other in viewings {
      if one.reaction is :rejected(_) and other.reaction is :rejected(_) {
        one.house.is_same_as(other.house)
      }
    }
  }
}

// Whether it's a concession, and they've turned down one house at most, or else every house that
// they've since turned down for the wish was worse.
pub spec fn is_unopposed(offer: Viewing, wish: Need, viewings: [Viewing], limits: [Need]) -> Bool {
  is_rest_worse = every later in viewings {
    if offer.date < later.date and later.blames(wish.topic()) and later.missed(wish) {
      not is_no_worse(later.house, later.price(), offer, wish)
    }
  }

  is_concession(offer, wish, limits) and (rejects_one_house_at_most(viewings) or is_rest_worse)
}

pub spec fn is_loosened_by(offer: Viewing, wish: Need, lessons: [Lesson]) -> Bool {
  any lesson in lessons {
    lesson.need == wish and lesson.shift == :loosened and lesson.evidence.has(offer)
  }
}

pub fn learn(household: Household) -> List<Lesson> {
  claim every lesson in result {
    is_founded(lesson, household.counted_on(lesson.need.topic()))
  }

  claim every lesson in result {
    lesson.shift != :loosened or every offer in lesson.evidence {
      is_concession(offer, lesson.need, household.deal_breakers())
    }
  }

  // Only a wish is ever loosened or tightened, so never a deal breaker.
  claim every lesson in result {
    lesson.shift == :revealed or household.wishes().has(lesson.need)
  }

  claim every wish in household.wishes() {
    every offer in household.counted_on(wish.topic()) {
      if is_unopposed(offer, wish, household.counted_on(wish.topic()), household.deal_breakers()) {
        is_loosened_by(offer, wish, result)
      }
    }
  }

  wishes = household.wishes()
  limits = household.deal_breakers() + [Need.budget(household.ceiling())]
  stated = limits + wishes
  shifted = wishes.flat_map(wish => about_wish(wish, household.counted_on(wish.topic()), limits))
  prove every wish in wishes {
    every offer in household.counted_on(wish.topic()) {
      if is_unopposed(offer, wish, household.counted_on(wish.topic()), household.deal_breakers()) {
        is_loosened_by(offer, wish, shifted)
      }
    }
  }

  prove every lesson in shifted {
    wishes.has(lesson.need) and is_founded(lesson, household.counted_on(lesson.need.topic()))
  }

  prove every lesson in shifted {
    lesson.shift != :loosened
      or every offer in lesson.evidence { is_concession(offer, lesson.need, limits) }
  }

  unspoken = suspected_needs(household.viewings())
    .filter_map(need => about_unspoken(need, household.counted_on(need.topic()), stated))
  prove every lesson in unspoken {
    lesson.shift == :revealed and is_founded(lesson, household.counted_on(lesson.need.topic()))
  }

  shifted + unspoken
}

// A wish can be both loosened and tightened, and then they insist on it as far as it's loosened.
fn about_wish(wish: Need, viewings: [Viewing], limits: [Need]) -> List<Lesson> {
  claim every lesson in result { is_founded(lesson, viewings) and lesson.need == wish }
  claim every lesson in result {
    lesson.shift != :loosened
      or every offer in lesson.evidence { is_concession(offer, wish, limits) }
  }

  claim every offer in viewings {
    if is_unopposed(offer, wish, viewings, limits) { is_loosened_by(offer, wish, result) }
  }

  // An offer that broke a deal breaker on the same topic mustn't be cited as acceptable. One above
  // the ceiling does show that they'd pay up to the ceiling.
  offers = offers_despite(wish, viewings)
    .filter(offer => wish is :budget(_) or not misses_any(offer, wish.topic(), limits))
  rejections = rejections_over(wish, viewings, limits)
  standing = uncontradicted(offers, rejections, wish)
  prove if rejects_one_house_at_most(viewings) { standing == offers }

  // An offer goes only if it would have excused a later rejection, which an unopposed one wouldn't.
  prove every offer in offers {
    if is_unopposed(offer, wish, viewings, limits) { standing.has(offer) }
  }

  var drawn = List<Lesson>()
  if not standing.is_empty() {
    drawn.push(Lesson { need: wish, shift: :loosened, evidence: standing })
  }

  if is_pattern(rejections) {
    drawn.push(Lesson { need: wish, shift: :tightened, evidence: rejections })
  }

  drawn
}

// It takes rejections of two houses that the offers would have excused to undo them. Even then, an
// offer stands if all that they turned down was beyond it.
fn uncontradicted(offers: [Viewing], rejections: [Viewing], wish: Need) -> List<Viewing> {
  claim every offer in result { offers.has(offer) }
  claim result == offers or any first in rejections {
    any second in rejections { not first.house.is_same_as(second.house) }
  }

  claim every offer in offers {
    result.has(offer) or any rejection in rejections {
      goes_as_far(offer, wish, rejection.house, rejection.price())
    }
  }

  contrary = rejections.filter(
    rejection => offers.any(offer => goes_as_far(offer, wish, rejection.house, rejection.price()))
  )

  if not is_pattern(contrary) { return offers }
  offers.filter(offer => {
    not contrary.any(rejection => goes_as_far(offer, wish, rejection.house, rejection.price()))
  })
}

fn about_unspoken(need: Need, viewings: [Viewing], stated: [Need]) -> Lesson? {
  claim if result is some(lesson) { is_founded(lesson, viewings) and lesson.need == need }

  evidence = rejections_over(need, viewings, stated)
    .filter(viewing => need.topic().implied_need(viewing.house) == some(need))
  if is_pattern(evidence) { Lesson { need, shift: :revealed, evidence } } else { none }
}

// Every need that even one rejection hints at.
fn suspected_needs(viewings: [Viewing]) -> List<Need> {
  distinct(viewings.flat_map(viewing => match viewing.reaction {
    :rejected(reasons) => reasons.filter_map(topic => topic.implied_need(viewing.house))
    else => []
  }))
}

pub fn offers_despite(need: Need, viewings: [Viewing]) -> List<Viewing> {
  viewings.filter(viewing => viewing.is_offer() and viewing.missed(need))
}

// The rejections that count against a need. One doesn't if a need in `better_reasons` already
// explains it, or if they've since offered on a house that missed the same need.
fn rejections_over(need: Need, viewings: [Viewing], better_reasons: [Need]) -> List<Viewing> {
  offers = offers_despite(need, viewings)
  viewings.filter(viewing => {
    viewing.blames(need.topic())
      and viewing.missed(need)
      and not misses_any(viewing, need.topic(), better_reasons)
      and offers.all(offer => offer.date < viewing.date)
  })
}

fn misses_any(viewing: Viewing, topic: Topic, among: [Need]) -> Bool {
  among.any(need => need.topic() == topic and viewing.missed(need))
}

// Turning the same house down twice says something about that house, and not about the buyer.
fn is_pattern(rejections: [Viewing]) -> Bool {
  rejections.any(first => rejections.any(second => not first.house.is_same_as(second.house)))
}

// A wish is loosened only as far as an offer went. Someone who asked for four bedrooms and offered
// on three hasn't shown that they'd take two.
fn goes_as_far(offer: Viewing, wish: Need, house: House, price: Price) -> Bool {
  match wish {
    :bedrooms(_) => house.bedrooms >= offer.house.bedrooms
    :area(_) => house.area == offer.house.area
    :kind(_) => house.kind == offer.house.kind
    :feature(_) => true
    :budget(_) => price <= offer.price()
  }
}

pub fn Lesson.excuses(self, wish: Need, house: House, price: Price) -> Bool {
  @shift == :loosened
    and @need == wish
    and @evidence.any(offer => goes_as_far(offer, wish, house, price))
}

// What's left of a need once these lessons have loosened it. A feature has no halfway, so it's
// never both loosened and tightened.
pub fn loosened_by(lessons: [Lesson], need: Need) -> Need {
  claim need is :feature(_) or every house: House {
    every price: Price {
      result.is_met(house, price)
        == (need.is_met(house, price) or lessons.any(lesson => lesson.excuses(need, house, price)))
    }
  }

  offers = lessons
    .filter(lesson => lesson.shift == :loosened and lesson.need == need)
    .flat_map(lesson => lesson.evidence)
  match need {
    :bedrooms(least) =>
      :bedrooms(min(least, offers.map(offer => offer.house.bedrooms).min() else least))
    :area(areas) => :area(distinct(areas + offers.map(offer => offer.house.area)))
    :kind(kinds) => :kind(distinct(kinds + offers.map(offer => offer.house.kind)))
    :feature(_) => need
    :budget(most) => :budget(max(most, offers.map(offer => offer.price()).max() else most))
  }
}
