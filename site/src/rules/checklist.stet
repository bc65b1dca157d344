// Goes through everything that a household wants, and says how one house does on each.
import ./house { House, Price }
import ./matching { Profile }
import ./needs { Need }

pub type Mark =
  | met
  | excused  // It's missed, but one of their offers shows that they can live with that.
  | compromise
  | broken  // It's missed, and that alone rules the house out.

pub type Source = deal_breaker | wish | inferred

pub data Check { key need: Need, source: Source, mark: Mark }

// The budget comes last, since it's the one that changes as the price moves.
pub fn checklist(profile: Profile, house: House, price: Price) -> List<Check> {
  revealed = profile.lessons.filter(lesson => lesson.shift == :revealed).map(lesson => lesson.need)
  checks = profile.household.deal_breakers()
      .map(need => check_firm(need, :deal_breaker, house, price))
    + profile.wishes.map(wish => check_wish(wish, profile, house, price))
    + revealed.map(need => check_firm(need, :inferred, house, price))
  checks.sorted_by(check => check.need is :budget(_))
}

fn check_firm(need: Need, source: Source, house: House, price: Price) -> Check {
  Check { need, source, mark: if need.is_met(house, price) { :met } else { :broken } }
}

fn check_wish(wish: Need, profile: Profile, house: House, price: Price) -> Check {
  is_broken = profile.lessons.any(
    lesson => lesson.need == wish and profile.is_ruled_out_by(lesson, house, price)
  )

  mark: Mark = if wish.is_met(house, price) {
    :met
  } else if is_broken {
    :broken
  } else if profile.is_compromise(wish, house, price) {
    :compromise
  } else {
    :excused
  }

  Check { need: wish, source: :wish, mark }
}
