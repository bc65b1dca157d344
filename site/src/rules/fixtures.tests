// Small houses, viewings and buyers, for the rules' tests to vary.
import random { Rng }
import time { Date }
import ./buyers { Buyer, Reaction, Viewing, Visit }
import ./feedback { Feedback }
import ./house { Feature, House, Price }
import ./households { Household }
import ./needs { Need }

pub fn pick<T: Copy>(edit rng: Rng, items: [T]) -> T { items[rng.below(items.size)] }

// A three-bedroom semi in Riverside, which has every feature but those listed.
pub fn semi(lacks: [Feature] = [], address: Str = "1 Test Row") -> House {
  features = Feature.all.filter(feature => not lacks.has(feature))
  House { address, area: :riverside, kind: :semi, bedrooms: 3, features }
}

// Each day's viewing is at an address of its own.
pub fn seen(day: Int, house: House, reaction: Reaction, asking: Price = 400_000) -> Viewing {
  date = Date.of(2026, 10, day) else panic("October has no such day")
  Viewing { date, house: House { ..house, address: "{day} October Road" }, asking, reaction }
}

pub fn logged_in(listing: Int, household: Int, viewing: Viewing, booking: Int = 0) -> Feedback {
  Feedback { household, viewing: Viewing { ..viewing, visit: Visit { listing, booking } } }
}

pub fn buyer(
  household: Int = 1,
  ceiling: Price = 500_000,
  deal_breakers: List<Need> = [],
  wishes: List<Need> = [],
  viewings: List<Viewing> = [],
) -> Buyer {
  Buyer {
    household,
    name: "Ann Test",
    phone: "",
    position: :cash,
    ceiling,
    deal_breakers,
    wishes,
    viewings,
  }
}

pub fn alone(member: Buyer) -> Household { Household { id: member.household, members: [member] } }
