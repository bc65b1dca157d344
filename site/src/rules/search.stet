// Searches the whole register for one house, and puts the calls in order.
import ./feedback { Feedback, logged_for }
import ./house { House, Price }
import ./households { Household }
import ./lessons { Lesson, learn }
import ./matching { Profile, Switch }

// One household's prospects for one house, at every price.
pub data Prospect {
  key id: Int,
  profile: Profile,
  learned: List<Lesson>,  // This includes the lessons that are switched off.
  limit: Price?,
  stated_limit: Price?,  // What the limit would be if no viewing counted.
}

// `recent` is the feedback that has been logged or carried along since the house was taken on.
pub fn assess(
  household: Household,
  switched_off: [Switch],
  house: House,
  recent: [Feedback],
) -> Prospect {
  last_viewing_on_file = household.last_viewing_of(house, logged_for(household.id, recent))
  profile = Profile(household, switched_off, last_viewing_on_file: last_viewing_on_file)
  Prospect {
    id: household.id,
    profile,
    learned: learn(household),
    limit: profile.limit(house),
    stated_limit: Profile.as_stated(household).limit(house),
  }
}

pub fn search(
  households: [Household],
  switched_off: [Switch],
  house: House,
  recent: [Feedback],
) -> List<Prospect> {
  claim if households.all_distinct(household => household.id) {
    result.all_distinct(prospect => prospect.id)
  }

  households.map(household => assess(household, switched_off, house, recent))
}

pub fn Prospect.is_in(self, price: Price) -> Bool { @limit is some(limit) and price <= limit }

pub fn Prospect.is_in_as_stated(self, price: Price) -> Bool {
  @stated_limit is some(limit) and price <= limit
}

// The best fit comes first, then whoever is readiest to buy, then whoever could pay most.
spec fn may_come_before(one: Prospect, other: Prospect, house: House, price: Price) -> Bool {
  given_up = one.profile.compromises(house, price).size
  other_given_up = other.profile.compromises(house, price).size
  if given_up != other_given_up { return given_up < other_given_up }

  position = one.profile.household.position()
  other_position = other.profile.household.position()
  if position != other_position { return Int(position) < Int(other_position) }

  (one.limit else 0) >= (other.limit else 0)
}

pub fn call_list(prospects: [Prospect], house: House, price: Price) -> List<Prospect> {
  claim is_permutation(result, prospects.filter(prospect => prospect.is_in(price)))
  claim every at in 1..result.size { may_come_before(result[at - 1], result[at], house, price) }

  prospects
    .filter(prospect => prospect.is_in(price))
    .sorted_by(
      prospect => (
        prospect.profile.compromises(house, price).size,
        Int(prospect.profile.household.position()),
        -(prospect.limit else 0),
      )
    )
}

// Where a household stands at one price. All but the first are why it's off the call list.
pub type Standing = to_call | priced_out | past_viewings | wishes | deal_breaker | not_looking

pub fn Prospect.standing(self, house: House, price: Price) -> Standing {
  if @is_in(price) { return :to_call }
  if @limit is not none { return :priced_out }

  // No price would help, so look for what's still in the way when the house is free.
  match @profile.obstacle(house, 0) {
    some(:not_looking) => :not_looking
    some(:deal_breaker(_)) => :deal_breaker
    some(:lesson(_)) | some(:turned_down(_)) => :past_viewings
    else => :wishes
  }
}

// The highest price that keeps this many households on the list, if any price does.
pub fn highest_price_for(count: Int, prospects: [Prospect]) -> Price? {
  require count >= 1
  claim every price: Price {
    (prospects.count(prospect => prospect.is_in(price)) >= count)
      == (result is some(most) and price <= most)
  }

  limits = prospects.filter_map(prospect => prospect.limit).sorted()
  prove every price: Price {
    (prospects.count(prospect => prospect.is_in(price)) >= count)
      == (count <= limits.size and price <= limits[limits.size - count])
  } by {
    prove prospects.count(prospect => prospect.is_in(price))
      == prospects.filter_map(prospect => prospect.limit).count(limit => price <= limit)
    the_highest_come_last(limits, price)
  }

  limits.get(limits.size - count)
}

// In a sorted list, the limits that reach a price are the last ones.
proof fn the_highest_come_last(limits: [Price], price: Price) {
  require every later in 0..limits.size {
    every earlier in 0..later { limits[earlier] <= limits[later] }
  }

  claim every at, limit in limits {
    (price <= limit) == (limits.size - at <= limits.count(each => price <= each))
  }

  if limits.size > 0 { the_highest_come_last(limits[..limits.size - 1], price) }
}
