// An entry in the register: what one buyer has declared, and what they made of past viewings.
import json { Json }
import time { Date }
import ./house { House, Price }
import ./needs { Need, Topic }

// These run from the readiest to buy to the least ready.
pub table Position | label: Str                        | must_sell: Bool {
  cash             | "Cash buyer"                      | false
  first_time       | "First-time buyer"                | false
  renting          | "Renting"                         | false
  sale_agreed      | "Must sell first: sale agreed"    | true
  on_market        | "Must sell first: on the market"  | true
  unlisted         | "Must sell first: not yet listed" | true
}

// The cut in price that's worth another call to someone who only found a house too expensive.
pub const cut_worth_a_call = 10_000

pub type Reaction = offered(amount: Price) | liked | rejected(reasons: List<Topic>)

// One of a household's bookings, in one listing. Listings are numbered as they're taken on, so a
// house that's taken on again has new visits.
pub data Visit { listing: Int, booking: Int }

pub data Viewing {
  date: Date,
  house: House,
  asking: Price,
  reaction: Reaction,
  remark: Text = "",
  revision: Int = 0,  // Its household's revision when it was first logged.
  // Each viewing that she logged has one, which tells it from another that went just alike. The
  // register's own have none.
  visit: Visit? = none,
}

pub Viewing is Json

// Whether it counts as a viewing of the house that a listing has at this address. With no address
// to go by, an older viewing could be of any house, so only one from that listing counts.
pub fn Viewing.counts_for(self, address: Str, is_in_that_listing: Bool) -> Bool {
  @house.is_at(address) and (is_in_that_listing or @house.has_address())
}

pub fn Viewing.is_offer(self) -> Bool { @reaction is :offered(_) }

pub fn Viewing.blames(self, topic: Topic) -> Bool {
  @reaction is :rejected(reasons) and reasons.has(topic)
}

// Whether they turned the house down, and would still say no at this price. Only a cut ends an
// objection to the price, and never a rise.
pub fn Viewing.rules_out(self, price: Price) -> Bool {
  :rejected(reasons) = @reaction else return false
  is_only_price = not reasons.is_empty() and reasons.all(topic => topic == :price)
  not is_only_price or @asking - price < cut_worth_a_call
}

// An offer shows what a buyer would pay, which may be more or less than was asked.
pub fn Viewing.price(self) -> Price {
  if @reaction is :offered(amount) { amount } else { @asking }
}

pub fn Viewing.missed(self, need: Need) -> Bool { not need.is_met(@house, @price()) }

// Partners who registered separately have an entry each, with the same `household`.
pub data Buyer {
  household: Int,
  number: Int = 1,  // It tells this entry from their partner's, whatever else is changed.
  name: Text,
  phone: Text,
  position: Position,
  ceiling: Price,
  deal_breakers: List<Need> = [],
  wishes: List<Need> = [],
  viewings: List<Viewing> = [],
}

pub Buyer is Json

// Whether a house is within the limits that this buyer declared, which nothing may loosen.
pub fn Buyer.allows(self, house: House, price: Price) -> Bool {
  price <= @ceiling and @deal_breakers.all(need => need.is_met(house, price))
}

// Whether two entries have the same wishes and deal breakers on one point.
pub fn Buyer.asks_the_same(self, other: Buyer, topic: Topic) -> Bool {
  needs_on(topic, @wishes) == needs_on(topic, other.wishes)
    and needs_on(topic, @deal_breakers) == needs_on(topic, other.deal_breakers)
}

fn needs_on(topic: Topic, among: [Need]) -> List<Need> {
  among.filter(need => need.topic() == topic).map(need => need.tidied())
}
