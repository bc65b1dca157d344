// Decides whether a house suits a household, and up to what price.
import json { Json }
import ./buyers { Viewing }
import ./house { House, Price }
import ./households { Household }
import ./lessons { Lesson, Shift, learn }
import ./needs { Need }

// Nobody gets all that they wish for. Paying more than the budget counts as a missed wish.
pub const max_compromises = 1

// Names one lesson of one household, so that the agent can switch it off.
pub data Switch { household: Int, need: Need, shift: Shift }
pub Switch is Json

pub fn switch_for(household: Int, lesson: Lesson) -> Switch {
  Switch { household, need: lesson.need, shift: lesson.shift }
}

// A household, with the lessons that are in force for it.
pub data Profile {
  household: Household,
  wishes: List<Need>,
  lessons: List<Lesson>,
  // When they last saw the house that's being matched, in this listing or at any time before.
  last_viewing_on_file: Viewing? = none,
}

// The household taken at its word.
pub fn Profile.as_stated(household: Household) -> Profile {
  Profile { household, wishes: household.wishes(), lessons: [] }
}

pub fn Profile.new(
  household: Household,
  switched_off: [Switch],
  last_viewing_on_file: Viewing? = none,
) -> Profile {
  lessons =
    learn(household).filter(lesson => not switched_off.has(switch_for(household.id, lesson)))
  Profile { household, wishes: household.wishes(), lessons, last_viewing_on_file }
}

pub fn Profile.has_turned_down(self, price: Price) -> Bool {
  @last_viewing_on_file is some(last) and last.rules_out(price)
}

pub fn Profile.is_compromise(self, wish: Need, house: House, price: Price) -> Bool {
  not wish.is_met(house, price) and not @lessons.any(lesson => lesson.excuses(wish, house, price))
}

// Whether this lesson makes the household insist on something that the house lacks. A tightened
// wish gives way as far as it's loosened.
pub fn Profile.is_ruled_out_by(self, lesson: Lesson, house: House, price: Price) -> Bool {
  lesson.shift != :loosened and @is_compromise(lesson.need, house, price)
}

pub fn Profile.compromises(self, house: House, price: Price) -> List<Need> {
  @wishes.filter(wish => @is_compromise(wish, house, price))
}

pub fn Profile.suits(self, house: House, price: Price) -> Bool {
  @household.is_looking
    and @household.allows(house, price)
    and not @lessons.any(lesson => @is_ruled_out_by(lesson, house, price))
    and @wishes.count(wish => @is_compromise(wish, house, price)) <= max_compromises
    and not @has_turned_down(price)
}

pub proof fn cheaper_still_suits(profile: Profile, house: House, low: Price, high: Price) {
  require low <= high and profile.suits(house, high)
  claim profile.suits(house, low)
}

// The highest price at which the house suits, or none if it wouldn't at any price.
pub fn Profile.limit(self, house: House) -> Price? {
  claim every price: Price {
    @suits(house, price) == (result is some(limit) and price <= limit)
  }

  if not @suits(house, 0) { return none }

  // A cheaper house never suits less, so the limit can be found by halving.
  var low: Price = 0
  var high = @household.ceiling()
  while low < high {
    invariant low <= high and @suits(house, low)
    invariant every price: Price {
      if price > high { not @suits(house, price) }
    }

    middle = (low + high + 1) / 2
    if @suits(house, middle) { low = middle } else { high = middle - 1 }
  }

  low
}

// Why a house doesn't suit.
pub type Obstacle =
  | not_looking
  | deal_breaker(Need)
  | ceiling(Price)
  | lesson(Lesson)
  | compromises(List<Need>)
  | turned_down(Viewing)

// What the buyers declared is named ahead of anything that was inferred.
pub fn Profile.obstacle(self, house: House, price: Price) -> Obstacle? {
  claim (result is none) == @suits(house, price)
  claim if result is some(:lesson(lesson)) { @is_ruled_out_by(lesson, house, price) }

  if not @household.is_looking { return :not_looking }
  for buyer in @household.members {
    if buyer.deal_breakers.first_where(need => not need.is_met(house, price)) is some(need) {
      return :deal_breaker(need)
    }
  }

  if price > @household.ceiling() { return :ceiling(@household.ceiling()) }
  missed = @compromises(house, price)
  if missed.size > max_compromises { return :compromises(missed) }
  if @last_viewing_on_file is some(last) and last.rules_out(price) { return :turned_down(last) }
  :lesson(try @lessons.first_where(lesson => @is_ruled_out_by(lesson, house, price)))
}
