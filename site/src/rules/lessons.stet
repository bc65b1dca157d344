// Infers what a household really wants from its past viewings. Each inference is a lesson, which
// carries the viewings that it rests on.
import ./buyers { Viewing }
import ./house { House, Price }
import ./households { Household, distinct }
import ./needs { Need, Topic }

pub type Shift =
  | loosened   // They made an offer on a house that missed this wish.
  | tightened  // They turned down two or more houses for missing this wish.
  | revealed   // The same, for something that they never asked for.

pub data Lesson { need: Need, shift: Shift, evidence: List<Viewing> }

// Whether a lesson's evidence comes from these viewings, and shows what the lesson says it does.
pub spec fn is_founded(lesson: Lesson, viewings: [Viewing]) -> Bool {
  cited = lesson.evidence
  is_relevant = every viewing in cited { viewings.has(viewing) and viewing.missed(lesson.need) }
  if lesson.shift == :loosened {
    is_relevant and cited.size > 0 and every viewing in cited { viewing.is_offer() }
  } else {
    is_repeated = any first in cited {
      any second in cited {
        first.house.address != second.house.address and not first.house.is_same_as(second.house)
      }
    }

    is_relevant and is_repeated and every viewing in cited { viewing.blames(lesson.need.topic()) }
  }
}

pub fn learn(household: Household) -> List<Lesson> {
  claim every lesson in result { is_founded(lesson, household.viewings()) }

  // Only a wish is ever loosened or tightened, so never a deal breaker.
  claim every lesson in result {
    lesson.shift == :revealed or household.wishes().has(lesson.need)
  }

  viewings = household.viewings()
  wishes = household.wishes()
  limits = household.deal_breakers() + [Need.budget(household.ceiling())]
  stated = limits + wishes
  wishes.filter_map(wish => about_wish(wish, viewings, limits))
    + suspected_needs(viewings).filter_map(need => about_unspoken(need, viewings, stated))
}

fn about_wish(wish: Need, viewings: [Viewing], limits: [Need]) -> Lesson? {
  claim if result is some(lesson) { is_founded(lesson, viewings) }

  rejections = rejections_over(wish, viewings, limits)
  if is_pattern(rejections) {
    return Lesson { need: wish, shift: :tightened, evidence: rejections }
  }

  // An offer that broke a deal breaker on the same topic mustn't be cited as acceptable. One above
  // the ceiling does show that they'd pay up to the ceiling.
  offers = offers_despite(wish, viewings)
    .filter(offer => wish is :budget(_) or not misses_any(offer, wish.topic(), limits))
  if offers.is_empty() { none } else { Lesson { need: wish, shift: :loosened, evidence: offers } }
}

fn about_unspoken(need: Need, viewings: [Viewing], stated: [Need]) -> Lesson? {
  claim if result is some(lesson) { is_founded(lesson, viewings) }

  evidence = rejections_over(need, viewings, stated)
    .filter(viewing => need.topic().implied_need(viewing.house) == some(need))
  if is_pattern(evidence) { Lesson { need, shift: :revealed, evidence } } else { none }
}

// Every need that even one rejection hints at.
fn suspected_needs(viewings: [Viewing]) -> List<Need> {
  distinct(viewings.flat_map(viewing => match viewing.reaction {
    :rejected(reasons) => reasons.filter_map(topic => topic.implied_need(viewing.house))
    else => []
  }))
}

pub fn offers_despite(need: Need, viewings: [Viewing]) -> List<Viewing> {
  viewings.filter(viewing => viewing.is_offer() and viewing.missed(need))
}

// The rejections that count against a need. One doesn't if a need in `better_reasons` already
// explains it, or if they've since offered on a house that missed the same need.
fn rejections_over(need: Need, viewings: [Viewing], better_reasons: [Need]) -> List<Viewing> {
  offers = offers_despite(need, viewings)
  viewings.filter(viewing => {
    viewing.blames(need.topic())
      and viewing.missed(need)
      and not misses_any(viewing, need.topic(), better_reasons)
      and offers.all(offer => offer.date < viewing.date)
  })
}

fn misses_any(viewing: Viewing, topic: Topic, among: [Need]) -> Bool {
  among.any(need => need.topic() == topic and viewing.missed(need))
}

// Turning the same house down twice says something about that house, and not about the buyer.
fn is_pattern(rejections: [Viewing]) -> Bool {
  rejections.any(first => rejections.any(second => not first.house.is_same_as(second.house)))
}

// Whether this lesson makes the household insist on something that the house lacks.
pub fn Lesson.rules_out(self, house: House, price: Price) -> Bool {
  @shift != :loosened and not @need.is_met(house, price)
}

// A wish is loosened only as far as an offer went. Someone who asked for four bedrooms and offered
// on three hasn't shown that they'd take two.
pub fn Lesson.excuses(self, wish: Need, house: House, price: Price) -> Bool {
  @shift == :loosened and @need == wish and @evidence.any(offer => match wish {
    :bedrooms(_) => house.bedrooms >= offer.house.bedrooms
    :area(_) => house.area == offer.house.area
    :kind(_) => house.kind == offer.house.kind
    :feature(_) => true
    :budget(_) => price <= offer.price()
  })
}
