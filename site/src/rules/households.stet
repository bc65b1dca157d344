// Buyers who would move together are one household, which gets one call and one slot.
import json { Json }
import time { Date }
import ./buyers { Buyer, Position, Viewing }
import ./house { House, Price }
import ./needs { Need, Topic }

// The last time that a household changed what it says on one point.
pub data Restatement { key topic: Topic, date: Date, revision: Int }
pub Restatement is Json

pub data Household {
  key id: Int,
  members: List<Buyer>,
  is_looking: Bool = true,
  next_number: Int = 3,  // For a new partner's entry. The register's own are 1 and 2.
  // This goes up each time that they restate anything. Dates can't say which came first on one day.
  revision: Int = 0,
  restated: List<Restatement> = [],
} where members.size > 0

pub Household is Json

// Gathers the register into households, in the order in which each first appears.
pub fn gather(register: [Buyer]) -> List<Household> {
  claim result.all_distinct(household => household.id)

  claim every household in result {
    identical(household.members, register.filter(buyer => buyer.household == household.id))
  }

  claim every buyer in register {
    any household in result { household.id == buyer.household }
  }

  var found = List<Household>()
  for entry in register {
    id = entry.household
    if found.any(household => household.id == id) { continue }
    found.push(Household { id, members: register.filter(buyer => buyer.household == id) })
  }

  found
}

// Partners can't buy a house that either of them has ruled out.
pub fn Household.allows(self, house: House, price: Price) -> Bool {
  @members.all(buyer => buyer.allows(house, price))
}

pub fn Household.ceiling(self) -> Price {
  claim every buyer in @members { result <= buyer.ceiling }
  claim any buyer in @members { result == buyer.ceiling }

  @members.map(buyer => buyer.ceiling).min() else panic("a household has a member")
}

// A household is only as ready as its least ready member.
pub fn Household.position(self) -> Position {
  claim result.must_sell == any buyer in @members { buyer.position.must_sell }

  slowest = @members.max_by(buyer => Int(buyer.position)) else panic("a household has a member")
  slowest.position
}

pub fn Household.deal_breakers(self) -> List<Need> {
  claim result.all_distinct(need => need)
  claim every need: Need {
    result.has(need) == any buyer in @members { buyer.deal_breakers.has(need) }
  }

  distinct(@members.flat_map(buyer => buyer.deal_breakers))
}

// The one wish that a member's wish becomes, along with the others on its point.
pub fn joint_wish(wish: Need, members: [Buyer]) -> Need {
  spec all = members.flat_map(buyer => buyer.wishes)
  claim result.topic() == wish.topic()
  claim if all.has(wish) {
    match result {
      :bedrooms(least) => all.has(result) and every each in all {
        if each is :bedrooms(other) { other <= least }
      }
      :budget(most) => all.has(result) and every each in all {
        if each is :budget(other) { most <= other }
      }
      :area(areas) => is_agreed(areas, all.filter_map(each => each.areas()))
      :kind(kinds) => is_agreed(kinds, all.filter_map(each => each.kinds()))
      :feature(_) => result == wish
    }
  }

  said = members.flat_map(buyer => buyer.wishes)
  match wish {
    :bedrooms(least) => :bedrooms(said.filter_map(each => each.least_bedrooms()).max() else least)
    :area(_) => :area(agreed(said.filter_map(each => each.areas())))
    :kind(_) => :kind(agreed(said.filter_map(each => each.kinds())))
    :feature(_) => wish
    :budget(most) => :budget(said.filter_map(each => each.budget_price()).min() else most)
  }
}

// What they all accept, or all that any of them does if they share nothing.
spec fn is_agreed<T: Equal + Copy>(joint: [T], accepted: [List<T>]) -> Bool {
  is_sharing = any items in accepted {
    any item in items { accepted.all(other => other.has(item)) }
  }

  every item: T {
    joint.has(item)
      == if is_sharing {
        accepted.all(items => items.has(item))
      } else {
        accepted.any(items => items.has(item))
      }
  }
}

fn agreed<T: Equal + Copy>(accepted: [List<T>]) -> List<T> {
  claim is_agreed(result, accepted)

  named = distinct(accepted.flat_map(items => items))
  shared = named.filter(item => accepted.all(items => items.has(item)))
  if shared.is_empty() { named } else { shared }
}

// One partner's wish is no longer a mere wish if it's the other's deal breaker.
pub spec fn is_wished_by(members: [Buyer], need: Need) -> Bool {
  is_wished = any buyer in members {
    any wish in buyer.wishes { joint_wish(wish, members) == need }
  }

  is_wished and every buyer in members { not buyer.deal_breakers.has(need) }
}

pub fn Household.wishes(self) -> List<Need> {
  claim result.all_distinct(wish => wish)
  claim every one in result {
    every other in result { one == other or one.topic() != other.topic() }
  }

  claim every need: Need { result.has(need) == is_wished_by(@members, need) }

  declared = @deal_breakers()
  joint = @members.flat_map(buyer => buyer.wishes).map(wish => joint_wish(wish, @members))
  distinct(joint).filter(wish => not declared.has(wish))
}

// The oldest comes first, and those of one day are in the order in which they were logged. A
// viewing that's there twice, as in both partners' entries, counts once and in its later place.
pub fn Household.viewings(self) -> List<Viewing> {
  claim every viewing: Viewing {
    result.has(viewing) == any buyer in @members { buyer.viewings.has(viewing) }
  }

  claim result.all_distinct(viewing => viewing)
  claim every at in 1..result.size { result[at - 1].date <= result[at].date }

  latest_first = distinct(@members.flat_map(buyer => buyer.viewings).reversed())
  latest_first.reversed().sorted_by(viewing => viewing.date)
}

pub fn Household.is_set_aside(self, viewing: Viewing, topic: Topic) -> Bool {
  @restated.any(point => point.topic == topic and viewing.revision < point.revision)
}

// The viewings that anything may be inferred from, on one point.
pub fn Household.counted_on(self, topic: Topic) -> List<Viewing> {
  claim every viewing: Viewing {
    result.has(viewing) == (@viewings().has(viewing) and not @is_set_aside(viewing, topic))
  }

  @viewings().filter(viewing => not @is_set_aside(viewing, topic))
}

// `recent` has their viewings that were logged or carried along since the house was taken on.
pub fn Household.last_viewing_of(self, house: House, recent: [Viewing]) -> Viewing? {
  claim if result is some(last) {
    @viewings().has(last)
      and last.house.is_same_as(house)
      and (house.has_address() or recent.has(last))
  }

  claim every viewing in @viewings() {
    if viewing.house.is_same_as(house) and (house.has_address() or recent.has(viewing)) {
      result is some(last) and viewing.date <= last.date
    }
  }

  @viewings().last_where(viewing => viewing.counts_for(house.address, recent.has(viewing)))
}

pub fn distinct<T: Equal + Copy>(take items: List<T>) -> List<T> {
  claim every item in result { items.has(item) }
  claim every item in items { result.has(item) }
  claim result.all_distinct(item => item)

  var kept = List<T>()
  for item in take items {
    if not kept.has(item) { kept.push(item) }
  }

  kept
}
